import random
import ./calendar { Day, Span }
import ./guides
import ./model
import ./roster { Room }
import ./samples { broken_in, child, on, promised_in, small_center }

fn with_start(center: Roster, id: Int, day: Day) -> Roster {
  var moved = copy center
  edit promise = moved.children.first_where(each => each.id == id) else panic("not promised")
  promise.attends.start = day
  moved
}

fn verdict_on_move(
  center: Roster,
  moved: Roster,
  id: Int,
  guide: Guide = Map(),
  limits: Limits = Limits {},
) -> Text {
  check(center, moved, id, guide, limits) catch reason { return "{reason.name}" }
  "moved"
}

fn move_first(center: Roster, to: Str) -> Text {
  verdict_on_move(center, with_start(center, 0, on(to)), 0)
}

test "the first offer can't be moved into the place of a later one" {
  center = small_center([
    child("Bea", "2027-01-01", first_day: "2027-09-06"),
    child("Cal", "2026-12-01", first_day: "2027-03-01", last_day: "2027-05-31"),
  ])
  expect move_first(center, to: "2027-06-01") == "moved"
  expect move_first(center, to: "2027-05-31") == "no_place"
}

test "a start isn't moved if a promise that this revives would push out a third" {
  bea = child("Bea", "2027-03-01", first_day: "2027-06-07", weekdays: [:monday])
  cal = child("Cal", "2027-03-01", first_day: "2027-06-07", last_day: "2027-06-30", weekdays: [
    :monday,
    :tuesday,
  ])
  dee = child("Dee", "2027-03-01", first_day: "2027-06-08", weekdays: [:tuesday])
  expect move_first(small_center([bea, cal]), to: "2027-07-05") == "moved"
  expect move_first(small_center([bea, cal, dee]), to: "2027-07-05") == "no_place"
}

// A center with up to five promises, and often some agreed moves.
fn drawn_center(edit rng: random.Rng) -> Roster {
  var center = model.random_center(edit rng)
  if rng.chance(0.5) { center = model.with_agreements(edit rng, center) }
  for id in 20..20 + rng.between(1, 3) {
    var promise = model.random_child(edit rng, center.period, id, age_in_days: rng.below(60))
    promise.attends.start = rng.between(center.period.start, promise.attends.end - 1)
    center.children.push(promise)
  }

  center
}

// Returns a promise's id, and the center with that promise moved to any day of the child's stay.
fn drawn_move(edit rng: random.Rng, center: Roster) -> (Int, Roster) {
  promises = promised_in(center)
  Child { id, attends, .. } = promises[rng.below(promises.size)]
  (id, with_start(center, id, rng.between(center.period.start, attends.end - 1)))
}

test "a start is moved just when the slow model keeps it, and every promise that it kept before" {
  set_time_limit(120s)
  var despite_threats = 0, for_another = 0
  for seed in 0..600 {
    var rng = random.new(u64(seed))
    center = drawn_center(edit rng)
    (id, moved) = drawn_move(edit rng, center)
    (before, after) = (broken_in(center), broken_in(moved))
    works = after.all(each => each != id and before.has(each))
    if works and not after.is_empty() { despite_threats += 1 }
    if not works and not after.has(id) { for_another += 1 }

    for guide in guides.for_center(edit rng, center) {
      expect (seed, verdict_on_move(center, moved, id, guide))
        == (seed, if works { "moved" } else { "no_place" })
    }
  }

  expect despite_threats > 50 and for_another > 5
}

test "wherever a search gives up, the answer is the full search's or is undecided" {
  set_time_limit(120s)
  var undecided = 0, told_anyway = Set<Text>()
  for seed in 0..1_000 {
    var rng = random.new(u64(seed))
    center = drawn_center(edit rng)
    (id, moved) = drawn_move(edit rng, center)
    guide = guides.for_center(edit rng, center)[seed % 3]
    expected = verdict_on_move(center, moved, id, guide)

    for limits in guides.small_limits(edit rng) {
      hurried = verdict_on_move(center, moved, id, guide, limits)
      if hurried == "undecided" {
        expect not outlook.assess(center, guide, limits).is_exact()
          or not outlook.assess(moved, guide, limits).is_exact()
        undecided += 1
      } else {
        expect (seed, hurried) == (seed, expected)
        if not outlook.assess(moved, guide, limits).is_exact() { told_anyway.add(hurried) }
      }
    }
  }

  expect undecided > 500 and told_anyway.size == 2
}

test "threatened promises can be moved to the days that an outlook gives them, in any order" {
  set_time_limit(120s)
  var moved_several = 0
  for seed in 0..1_000 {
    var rng = random.new(u64(seed))
    var center = drawn_center(edit rng)
    guide = guides.for_center(edit rng, center)[seed % 3]
    ahead = outlook.assess(center, guide)
    expect ahead.is_exact()

    var movable = ahead.threats.filter(threat => threat.could_start is not none)
    rng.shuffle(edit movable)
    for threat in movable {
      moved = with_start(center, threat.child.id, threat.could_start else panic("filtered out"))
      expect (seed, verdict_on_move(center, moved, threat.child.id, guide)) == (seed, "moved")
      center = moved
    }

    expect outlook.assess(center, guide).threats.map(threat => threat.child)
      == ahead.threats.filter(threat => threat.could_start is none).map(threat => threat.child)
    if movable.size > 1 { moved_several += 1 }
  }

  expect moved_several > 20
}

// ## A period that the old start had stretched

// Returns each day that a child waits, and each agreed move that's threatened.
fn troubles_of_enrolled(center: Roster) -> Set<Text> {
  ahead = outlook.assess(center, Map())
  var troubles = Set.of(ahead.threatened_moves.map(each => "{each.name}'s move"))
  for each in ahead.plan.roster.children {
    for span in each.waits {
      for day in span.start..span.end { troubles.add("{each.name} waits on {day}") }
    }
  }

  troubles
}

test "a move that shortens the period costs no child a day in a suitable room, or an agreed move" {
  set_time_limit(120s)
  var new_waits = 0, new_threats = 0, despite_troubles = 0
  for seed in 0..3_000 {
    var rng = random.new(u64(seed))
    var center = model.with_agreements(edit rng, model.busy_center(edit rng))
    center.children.retain(each => each.room is not none)

    // The baby has a room to themselves, and each start is on the last day of its period.
    Span { start, end } = center.period
    day = end - rng.between(2, 50)
    center.rooms.push(Room { id: 99, name: "Newborns", min_age: 0, max_age: 2, capacity: 1 })
    center.children.push(Child {
      ..child("Bea", "{model.date_for(day)}"),
      attends: Span { start: end - 1, end },
    })

    moved = Roster { ..with_start(center, 99, day), period: Span { start, end: day + 1 } }

    after = troubles_of_enrolled(moved)
    added = after.difference(troubles_of_enrolled(center))
    expect (seed, verdict_on_move(center, moved, 99))
      == (seed, if added.is_empty() { "moved" } else { "no_place" })

    if added.any(each => each.contains("waits")) { new_waits += 1 }
    if added.any(each => each.contains("move")) { new_threats += 1 }
    if added.is_empty() and not after.is_empty() { despite_troubles += 1 }
  }

  expect new_waits > 5 and new_threats > 5 and despite_troubles > 1_000
}
