import random
import ./calendar { date_of }
import ./guides
import ./model
import ./offer_rule
import ./outlook
import ./roster { Child, Roster }
import ./samples { child, full_rooms, infants, small_center }

fn behind_offer(center: Roster, applicant: Child) -> List<Text> {
  made = offer_rule.earliest(center, applicant, Map())
  behind(made.plan, center.children.size).map(move => {
    to = move.to.map(room => copy center.rooms[room].name) else "home"
    "{date_of(move.day)} {made.plan.roster.children[move.child].name} to {to}"
  })
}

test "the chain behind an offer reaches back to the child who left" {
  expect behind_offer(small_center(full_rooms("2027-03-31")), child("Bea", "2027-01-01")) == [
    "2027-04-01 Pia to home",
    "2027-05-10 Tom to Preschool",
    "2027-05-10 Ivy to Toddlers",
    "2027-05-10 Bea to Infants",
  ]
}

test "a place that was free anyway depends on nobody" {
  var center = small_center([child("Ivy", "2026-10-01", infants, last_day: "2027-03-31")])
  center.rooms[infants].capacity = 2
  expect behind_offer(center, child("Bea", "2027-01-01", first_day: "2027-05-03"))
    == ["2027-05-03 Bea to Infants"]
}

test "each weekday has its own chain, and other weekdays' moves are left out" {
  center = small_center([
    child("Ida", "2026-10-01", infants, last_day: "2027-03-05", weekdays: [:friday]),
    child("Ivy", "2026-10-01", infants, last_day: "2027-03-08", weekdays: [:monday]),
    child("Ian", "2026-10-01", infants, last_day: "2027-03-16", weekdays: [:tuesday]),
  ])
  expect behind_offer(center, child("Bea", "2027-01-01", weekdays: [:monday, :tuesday]))
    == ["2027-03-09 Ivy to home", "2027-03-17 Ian to home", "2027-03-22 Bea to Infants"]
}

test "nobody moves up early when another child's move frees their weekdays too" {
  var center = small_center([
    child("Amy", "2026-01-01", infants, last_day: "2027-06-30", weekdays: [:monday]),
    child("Ben", "2026-02-01", infants, weekdays: [:monday, :tuesday]),
    child("Cy", "2026-11-01", infants, weekdays: [:tuesday]),
  ])
  for edit room in center.rooms { room.capacity = 2 }
  expect behind_offer(center, child("Bea", "2026-12-01", weekdays: [:monday, :tuesday]))
    == ["2027-03-01 Ben to Toddlers", "2027-03-01 Bea to Infants"]
}

// ## Made-up centers

// Finds the moves by comparing each day with the one before.
fn changes_of_room(plan: Plan) -> List<Move> {
  var changes = List<Move>()
  for day in plan.roster.period.start..plan.roster.period.end {
    for child, route in plan.routes {
      (from, to) = (room_on(route, day - 1), room_on(route, day))
      if from != to { changes.push(Move { day, child, from, to }) }
    }
  }

  changes
}

// Would the room be crowded after `arrival`, if nobody had left it since the day of `exit`?
fn is_crowded_without(plan: Plan, exit: Move, arrival: Move, weekday: Weekday) -> Bool {
  room = arrival.to else return false
  var count = 0
  for at, each in plan.roster.children {
    var was_there = false
    for day in exit.day - 1..=arrival.day {
      was_there = was_there or room_on(plan.routes[at], day) == room
    }

    if was_there and each.weekdays.has(weekday) { count += 1 }
  }

  count > plan.roster.rooms[room].capacity
}

// An arrival waits for the latest exits without which its room would be crowded.
fn waits_for(plan: Plan, changes: [Move], arrival: Move) -> List<Move> {
  children = plan.roster.children
  children[arrival.child].weekdays.flat_map(weekday => {
    needed = changes.filter(
      exit => exit.from == arrival.to
        and exit.day <= arrival.day
        and children[exit.child].weekdays.has(weekday)
        and is_crowded_without(plan, exit, arrival, weekday)
    )
    needed.filter(exit => needed.all(other => other.day <= exit.day))
  })
}

test "the moves behind a place are just those that it waits for, however long the chain" {
  set_time_limit(120s)
  var long_chains = 0
  for seed in 0..3_000 {
    var rng = random.new(u64(seed))
    plan = outlook.assess(model.random_center(edit rng), Map()).plan
    changes = changes_of_room(plan)
    listed = all_in(plan)
    expect (seed, listed.sorted_by(move => (move.day, move.child))) == (seed, changes)
    expect listed.map(move => move.day).is_sorted()

    for at in 0..plan.routes.size {
      var chain = changes.filter(move => move.child == at and move.to is not none), explained = 0
      own_moves = chain.size
      while explained < chain.size {
        for exit in waits_for(plan, changes, chain[explained]) { _ = chain.push_unique(exit) }
        explained += 1
      }

      expect (seed, behind(plan, at)) == (seed, listed.filter(move => chain.has(move)))
      if chain.size >= own_moves + 2 { long_chains += 1 }
    }
  }

  expect long_chains > 200
}

fn days_with_needless_moves(plan: Plan) -> List<Day> {
  changes_of_room(plan).map(move => move.day).filter(day => {
    before = plan.routes.map(route => room_on(route, day - 1))
    model.has_needless_move(plan.roster, before, plan.routes.map(route => room_on(route, day)), day)
  })
}

test "no outlook or offer moves a child who could have stayed another day" {
  set_time_limit(120s)
  var offers = 0
  for seed in 0..600 {
    var rng = random.new(u64(seed))
    center = model.busy_center(edit rng)
    applicant = model.random_child(edit rng, center.period, id: 99, age_in_days: seed % 90)

    for guide in guides.for_center(edit rng, center) {
      expect (seed, days_with_needless_moves(outlook.assess(center, guide).plan)) == (seed, [])
      made = offer_rule.earliest(center, applicant, guide) catch _ { continue }
      expect (seed, days_with_needless_moves(made.plan)) == (seed, [])
      offers += 1
    }
  }

  expect offers > 100
}

test "agreed moves don't make anyone else move who could have stayed another day" {
  set_time_limit(120s)
  for seed in 0..600 {
    var rng = random.new(u64(seed))
    unagreed = model.busy_center(edit rng)
    center = model.with_agreements(edit rng, unagreed)
    for guide in guides.for_center(edit rng, center) {
      expect (seed, days_with_needless_moves(outlook.assess(center, guide).plan)) == (seed, [])
    }
  }
}
