import random
import time { Date }
import ./calendar { Months, Weekday, date_of, day_at_age, day_of }
import ./guides
import ./ledger { days_from, months_from }
import ./model
import ./plan { room_on }
import ./roster { Room }
import ./samples {
  child, date, enrolled_in, full_rooms, infants, promised_in, small_center, toddlers,
}

// Returns the date that's offered, or why none is.
fn offered_date(roster: Roster, applicant: Child, last_plan: Guide = Map()) -> Text {
  offer = earliest(roster, applicant, last_plan) catch reason { return "{reason.name}" }
  expect offer.is_earliest
  "{date_of(offer.start)}"
}

fn bea(weekdays: [Weekday] = samples.all_week) -> Child {
  child("Bea", "2027-01-01", weekdays: weekdays)
}

test "a crib opens when the last link of the chain is ready" {
  expect offered_date(small_center(full_rooms(pias_last_day: "2027-05-31")), bea()) == "2027-06-01"

  // Here Pia leaves before Tom is old enough for her place.
  expect offered_date(small_center(full_rooms(pias_last_day: "2027-03-31")), bea()) == "2027-05-10"
}

test "the first day is one of the family's weekdays" {
  expect offered_date(small_center(full_rooms("2027-05-31")), bea([:monday, :friday]))
    == "2027-06-04"
}

test "a baby starts when they're old enough, and no sooner than the family wants" {
  expect offered_date(small_center([]), child("Unborn", "2027-07-09")) == "2027-09-09"
  expect offered_date(small_center([]), child("Bea", "2027-01-01", first_day: "2027-08-02"))
    == "2027-08-02"
  expect offered_date(small_center([]), child("Bea", "2027-01-01", first_day: "2028-03-01"))
    == "no_place"
}

test "a part-time baby takes the weekdays that another leaves free" {
  center = small_center([child("Ivy", "2026-04-15", infants, weekdays: [:monday, :tuesday])])
  expect offered_date(center, bea([:wednesday, :thursday])) == "2027-03-03"
  expect offered_date(center, bea([:tuesday, :thursday])) == "2027-04-15"
}

test "an empty crib isn't offered if the baby would outgrow it with nowhere to go" {
  // Tom can't leave the toddlers until 2027-12-01, and Cal would have to join them on 2027-11-01.
  center = small_center([child("Tom", "2025-06-01", toddlers)])
  expect offered_date(center, child("Cal", "2026-05-01")) == "2027-12-01"
}

test "a free place isn't offered if an enrolled child will need it" {
  center = small_center([child("Tom", "2024-11-10", toddlers)])
  expect offered_date(center, child("Pat", "2023-12-01")) == "no_place"
}

test "while children wait, a crib is offered once they've moved, unless a promise is threatened" {
  // Ivy and Tom wait until Pia has left.
  children = full_rooms(pias_last_day: "2027-12-31")
  expect offered_date(small_center(children), bea()) == "2028-01-03"

  cal = child("Cal", "2027-01-01", first_day: "2027-06-01", weekdays: [:monday])
  expect offered_date(small_center(children + [cal]), bea([:friday])) == "center_overfull"
}

// Returns the center with the waits that its outlook lists, which outlook.tests checks.
fn as_listed(center: Roster) -> Roster {
  enrolled = enrolled_in(outlook.assess(center, Map()).plan.roster)
  Roster { ..center, children: enrolled + promised_in(center) }
}

fn has_waits(center: Roster) -> Bool { center.children.any(each => not each.waits.is_empty()) }

test "the day that's offered is the first for which the slow model has a plan" {
  set_time_limit(120s)
  var delayed = 0, despite_waits = 0
  for seed in 0..600 {
    var rng = random.new(u64(seed))
    center = model.random_center(edit rng)
    applicant = model.random_child(edit rng, center.period, id: 99, age_in_days: seed % 90)

    listed = as_listed(center)
    expected = model.answer(listed, applicant)
    if Date.parse(expected) is some(date) and date >= date_of(center.period.start + 5) {
      delayed += 1
    }

    if Date.parse(expected) is not none and has_waits(listed) { despite_waits += 1 }

    for guide in guides.for_center(edit rng, center) {
      expect (seed, offered_date(center, applicant, guide)) == (seed, expected)
    }
  }

  expect delayed > 50 and despite_waits > 50
}

test "wherever the search gives up, its answer is the slow model's or says that it may not be" {
  set_time_limit(120s)
  var refused = 0, late = 0
  for seed in 0..300 {
    var rng = random.new(u64(seed))
    center = model.random_center(edit rng)
    applicant = model.random_child(edit rng, center.period, id: 99, age_in_days: seed % 90)
    listed = as_listed(center)
    expected = model.answer(listed, applicant)
    guide = guides.for_center(edit rng, center)[seed % 3]

    for limits in List.filled_by(24, at => Limits { units: at * 5 })
        + guides.small_limits(edit rng) {
      offer = earliest(center, applicant, guide, limits) catch reason {
        if reason is :undecided {
          refused += 1
        } else {
          expect (seed, "{reason.name}") == (seed, expected)
        }

        continue
      }

      if "{date_of(offer.start)}" != expected {
        expect (seed, offer.is_earliest) == (seed, false)
        expect model.has_plan(model.with_starter(listed, applicant, offer.start))
        late += 1
      }
    }
  }

  expect refused > 500 and late > 200
}

// Returns the days on which each child is in a room that they've outgrown, read from the routes.
fn days_too_old(plan: Plan) -> Set<(Int, Day)> {
  var days = Set<(Int, Day)>()
  for at, each in plan.roster.children {
    for day in plan.roster.period.start..plan.roster.period.end {
      room = plan.roster.rooms[room_on(plan.routes[at], day) else continue]
      if each.born_on.plus_months(room.max_age) is some(limit) and model.date_for(day) >= limit {
        days.add((each.id, day))
      }
    }
  }

  days
}

test "however hurried, an offer costs nobody a day in a suitable room, and threatens no promise" {
  set_time_limit(120s)
  var despite_waits = 0, inexact = 0
  for seed in 0..1_500 {
    var rng = random.new(u64(seed))
    center = model.random_center(edit rng)
    applicant = model.random_child(edit rng, center.period, id: 99, age_in_days: seed % 90)
    guide = guides.for_center(edit rng, center)[seed % 3]
    before = days_too_old(outlook.assess(center, guide).plan)

    for limits in [Limits {}] + guides.small_limits(edit rng) {
      if not outlook.assess(center, guide, limits).is_exact() {
        expect earliest(center, applicant, guide, limits) fails :undecided
        inexact += 1
        continue
      }

      made = earliest(center, applicant, guide, limits) catch _ { continue }
      saved = guide_from(made.plan.roster, made.plan.routes)
      after = outlook.assess(model.with_starter(center, applicant, made.start), saved)
      expect (seed, days_too_old(made.plan), days_too_old(after.plan)) == (seed, before, before)
      expect (seed, after.threats) == (seed, [])
      if not before.is_empty() { despite_waits += 1 }
    }
  }

  expect despite_waits > 200 and inexact > 200
}

// A search that may not go back stands in for a large center, where a plan is hard to find again.
test "the outlook after an offer keeps every promise without having to search for their plan" {
  set_time_limit(120s)
  hasty = Limits { moves_undone: 1 }
  var despite_waits = 0
  for seed in 0..3_000 {
    var rng = random.new(u64(seed))
    center = model.busy_center(edit rng)
    applicant = model.random_child(edit rng, center.period, id: 99, age_in_days: seed % 90)
    made = earliest(center, applicant, Map()) catch _ { continue }
    saved = guide_from(made.plan.roster, made.plan.routes)

    // The saved plan doesn't say that each wait is needed, so that still takes a search.
    enrolled = Roster { ..center, children: enrolled_in(center) }
    if not outlook.assess(enrolled, saved, hasty).is_exact() { continue }

    after = outlook.assess(model.with_starter(center, applicant, made.start), saved, hasty)
    expect (seed, after.threats) == (seed, [])
    if has_waits(after.plan.roster) { despite_waits += 1 }
  }

  expect despite_waits > 200
}

// ## Agreed moves

test "the day that's offered is the first for which the slow model keeps every agreed move too" {
  set_time_limit(120s)
  var delayed = 0, refused = 0
  for seed in 0..2_500 {
    var rng = random.new(u64(seed))
    var unagreed = model.random_center(edit rng)
    if seed % 2 == 0 { unagreed.children.retain(each => each.room is not none) }
    center = model.with_agreements(edit rng, unagreed)
    applicant = model.random_child(edit rng, center.period, id: 99, age_in_days: seed % 90)
    if center == unagreed { continue }

    var listed = as_listed(unagreed)
    for edit each in listed.children {
      each.agreement = center.children.first_where(other => other.id == each.id)?.agreement
    }

    expected = model.answer(listed, applicant)
    if expected != offered_date(unagreed, applicant) {
      if expected == "center_overfull" { refused += 1 } else { delayed += 1 }
    }

    for guide in guides.for_center(edit rng, center) {
      expect (seed, offered_date(center, applicant, guide)) == (seed, expected)
    }
  }

  expect delayed > 30 and refused > 100
}

test "the outlook after an offer keeps every agreed move without having to search for their plan" {
  set_time_limit(120s)
  hasty = Limits { moves_undone: 1 }
  var despite_waits = 0
  for seed in 0..3_000 {
    var rng = random.new(u64(seed))
    unagreed = model.busy_center(edit rng)
    drawn = model.with_agreements(edit rng, unagreed)
    applicant = model.random_child(edit rng, drawn.period, id: 99, age_in_days: seed % 90)

    // The director has ended the agreements and promises that were threatened.
    kept = outlook.assess(drawn, Map()).plan.roster
    center = Roster { ..kept, children: kept.children.map(each => Child { ..each, waits: [] }) }
    if center.children.all(each => each.agreement is none) { continue }

    made = earliest(center, applicant, Map()) catch _ { continue }
    saved = guide_from(made.plan.roster, made.plan.routes)
    enrolled = Roster { ..kept, children: enrolled_in(unagreed) }
    if not outlook.assess(enrolled, saved, hasty).is_exact() { continue }

    after = outlook.assess(model.with_starter(center, applicant, made.start), saved, hasty)
    expect (seed, after.threatened_moves, after.threats) == (seed, [], [])
    expect (seed, days_too_old(after.plan)) == (seed, days_too_old(made.plan))
    if has_waits(after.plan.roster) { despite_waits += 1 }
  }

  expect despite_waits > 200
}

// ## Large, full centers

// Each room has its ages in months, and its places.
fn four_ages(places: [Size], times: Int) -> List<(Months, Months, Size)> {
  ages: List<(Months, Months)> = [(2, 18), (12, 30), (24, 48), (36, 66)]
  List.filled_by(4 * times, at => (ages[at % 4].0, ages[at % 4].1, places[at % 4]))
}

// Today is 2027-01-09, and each room is full of children of evenly spread ages.
fn with_full_rooms(layout: [(Months, Months, Size)], months: Months) -> Roster {
  today = date("2027-01-09")
  var center = Roster {
    period: Span { start: day_of(today), end: day_at_age(today, months) },
    rooms: layout.map(((min_age, max_age, capacity)) => Room {
      id: 0,
      name: "room",
      min_age,
      max_age,
      capacity,
    }),
    children: [],
  }

  for room, (youngest, oldest, places) in layout {
    latest = months_from(date("2027-01-01"), -youngest)
    for at in 0..places {
      born_on = days_from(latest, -(at * (oldest - youngest) * 30 / places))
      center.children.push(Child {
        id: center.children.size,
        name: "child",
        born_on,
        weekdays: Weekday.all,
        room,
        attends: center.attendance(born_on, none, none),
      })
    }
  }

  center
}

fn date_for_a_baby(center: Roster) -> Text {
  baby = child("Bea", "2026-11-01")
  attends = center.attendance(baby.born_on, date("2027-02-01"), none)
  offered_date(center, Child { ..baby, id: 999, attends })
}

test "the limits on effort leave enough for the earliest date at 495 children, over a year" {
  set_time_limit(5m)

  // Many small rooms and one large one for school ages make the slowest center that's known.
  center = with_full_rooms(four_ages([5, 7, 10, 13], times: 9) + [(48, 144, 180)], months: 12)
  expect date_for_a_baby(center) == "2027-03-01"
}

test "the limits on effort leave enough for an exact plan of six years, at a hundred children" {
  center = with_full_rooms(four_ages([8, 10, 14, 20], times: 2), months: 72)
  ahead = outlook.assess(center, Map())
  expect ahead.is_exact() and ahead.plan.roster.children.sum(each => each.waits.size) == 6
  expect date_for_a_baby(center) == "2027-03-01"
}
