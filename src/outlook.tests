import random
import ./calendar { Span, date_of }
import ./guides
import ./model
import ./plan { room_on }
import ./samples { child, enrolled_in, full_rooms, promised_in, small_center }

// Describes each wait and each threatened promise.
fn waits_and_threats(roster: Roster) -> List<Text> {
  outlook = assess(roster, Map())
  expect outlook.is_exact()

  waits = outlook.plan.roster.children.flat_map(
    each => each.waits.map(
      span => "{each.name} waits from {date_of(span.start)} to {date_of(span.end)}"
    )
  )

  waits + outlook.threats.map(threat => match threat.could_start {
    some(day) => "{threat.child.name} could start on {date_of(day)}"
    none => "{threat.child.name} can't start"
  })
}

fn with_bea_promised(pias_last_day: Str) -> Roster {
  small_center(full_rooms(pias_last_day) + [child("Bea", "2027-01-01", first_day: "2027-06-01")])
}

test "a preschooler who stays one more day threatens a baby's promise" {
  expect waits_and_threats(with_bea_promised(pias_last_day: "2027-05-31")) == []
  expect waits_and_threats(with_bea_promised(pias_last_day: "2027-06-01"))
    == ["Bea could start on 2027-06-02"]
}

test "children with nowhere to move keep their places, and so hold up those below" {
  expect waits_and_threats(with_bea_promised(pias_last_day: "2027-12-31")) == [
    "Tom waits from 2027-11-10 to 2028-01-03",
    "Ivy waits from 2027-10-15 to 2028-01-03",
    "Bea could start on 2028-01-03",
  ]
}

test "of two promises for one place the earlier is kept, and one on other weekdays is safe" {
  center = small_center([
    child("Bea", "2027-01-01", first_day: "2027-09-06", weekdays: [:monday]),
    child("Cal", "2027-02-01", first_day: "2027-06-07", weekdays: [:monday]),
    child("Dee", "2027-01-01", first_day: "2027-06-04", weekdays: [:friday]),
    child("Eli", "2027-02-01", first_day: "2027-06-07", weekdays: [:monday]),
  ])
  expect waits_and_threats(center) == ["Cal could start on 2028-01-03", "Eli can't start"]
}

test "the slow model agrees about each threat, its new date, and that each wait is needed" {
  set_time_limit(120s)
  var could_start_later = 0
  for seed in 0..1_500 {
    var rng = random.new(u64(seed))
    center = model.random_center(edit rng)
    outlook = assess(center, Map())

    // A saved plan can change the moves, but not who's in trouble.
    for guide in guides.for_center(edit rng, center) {
      guided = assess(center, guide)
      expect guided.is_exact()
      expect (seed, guided.plan.roster, guided.threats)
        == (seed, outlook.plan.roster, outlook.threats)
    }

    enrolled = Roster { ..center, children: enrolled_in(center) }
    var kept = Roster { ..center, children: enrolled_in(outlook.plan.roster) }

    expect kept.children.map(each => Child { ..each, waits: [] }).sorted_by(each => each.id)
      == enrolled.children
    expect model.has_plan(enrolled) == kept.children.all(each => each.waits.is_empty())

    for at, waiting in kept.children {
      for nth, span in waiting.waits {
        for shorter in [
          Span { ..span, start: span.start + 1 },
          Span { ..span, end: span.end - 1 },
        ] {
          var tighter = copy kept
          tighter.children[at].waits[nth] = shorter
          expect (seed, model.has_plan(tighter)) == (seed, false)
        }
      }
    }

    var broken = List<Child>()
    for promised in promised_in(center) {
      with_promise = Roster { ..kept, children: kept.children + [promised] }
      if model.has_plan(with_promise) { kept = with_promise } else { broken.push(promised) }
    }

    expect (seed, outlook.threats.map(threat => threat.child)) == (seed, broken)
    expect outlook.plan.roster == kept

    // Each is offered the first day that's left by the kept promises and the threats before it.
    for threat in outlook.threats {
      start = model.first_start(kept, threat.child)
      expect (seed, threat.could_start) == (seed, start)
      kept = model.with_starter(kept, threat.child, start else continue)
      could_start_later += 1
    }
  }

  expect could_start_later > 100
}

fn days_in(spans: [Span]) -> List<Day> {
  spans.flat_map(span => List.filled_by(span.end - span.start, at => span.start + at))
}

// A day that's excused without need frees the child's rightful place, which can hide a threat.
test "a child is only said to wait on days when no plan has a room for them" {
  set_time_limit(120s)
  var waited_twice = 0
  for seed in 0..600 {
    var rng = random.new(u64(seed))
    var center = model.random_center(edit rng)
    center.children.retain(each => each.room is not none)

    // Gaps between the rooms' ages make it common to wait more than once.
    for edit room in center.rooms { room.max_age = room.min_age + rng.between(1, 2) }

    kept = assess(center, Map()).plan.roster
    for at, waiting in kept.children {
      days = days_in(waiting.waits)
      for day in days {
        var tighter = copy kept
        tighter.children[at].waits =
          days.filter(other => other != day).map(other => Span { start: other, end: other + 1 })
        expect (seed, day, model.has_plan(tighter)) == (seed, day, false)
      }

      if waiting.waits.size > 1 { waited_twice += 1 }
      for nth in 1..waiting.waits.size {
        expect waiting.waits[nth - 1].end < waiting.waits[nth].start
      }
    }
  }

  expect waited_twice > 20
}

fn planned(outlook: Outlook) -> List<Child> {
  outlook.plan.roster.children.sorted_by(each => each.id)
}

// It relies on the full search, which "the slow model agrees about each threat" checks.
test "wherever a search gives up, the outlook says so and still lists every threatened promise" {
  set_time_limit(120s)
  var inexact_with_threats = 0, certain_anyway = 0
  for seed in 0..1_500 {
    var rng = random.new(u64(seed))
    center = model.random_center(edit rng)
    full = assess(center, Map())

    for guide in guides.for_center(edit rng, center) {
      for limits in guides.small_limits(edit rng) {
        hurried = assess(center, guide, limits)
        listed = hurried.threats.map(threat => threat.child)
        expect (seed, full.threats.filter(threat => not listed.has(threat.child))) == (seed, [])
        for each in hurried.plan.roster.children {
          expect each.waits.all(span => span.start < span.end)
        }

        for threat in hurried.threats.filter(each => hurried.rules_out(each.child.id)) {
          expect (seed, full.threats.any(each => each.child == threat.child)) == (seed, true)
          if not hurried.is_exact() { certain_anyway += 1 }
        }

        if hurried.is_exact() {
          expect (seed, planned(hurried), hurried.threats) == (seed, planned(full), full.threats)
          expect hurried.threats.all(each => hurried.rules_out(each.child.id))
        } else if not full.threats.is_empty() {
          inexact_with_threats += 1
        }
      }
    }
  }

  expect inexact_with_threats > 500 and certain_anyway > 100
}

// ## Agreed moves

// Returns the enrolled children, with their waits and without their agreements.
fn enrolled_with_waits(outlook: Outlook) -> List<Child> {
  planned(outlook)
    .filter(each => each.room is not none)
    .map(each => Child { ..each, agreement: none })
}

test "the slow model agrees about which agreed moves are kept, and which promises after them" {
  set_time_limit(120s)
  var gave_way = 0, cost_a_promise = 0, despite_waits = 0
  for seed in 0..4_000 {
    var rng = random.new(u64(seed))
    unagreed = model.random_center(edit rng)
    center = model.with_agreements(edit rng, unagreed)
    if center == unagreed { continue }

    before = assess(unagreed, Map())
    waiting = Roster { ..center, children: enrolled_with_waits(before) }
    var kept = copy waiting
    threatened = model.keep_agreements(edit kept, center.children)
    for each in threatened {
      var alone = copy waiting
      if model.keep_agreements(edit alone, [each]).is_empty() { gave_way += 1 }
    }

    if kept != waiting and kept.children.any(each => not each.waits.is_empty()) {
      despite_waits += 1
    }

    var broken = List<Child>()
    for promised in promised_in(center) {
      with_promise = Roster { ..kept, children: kept.children + [promised] }
      if model.has_plan(with_promise) { kept = with_promise } else { broken.push(promised) }
    }

    if broken.size > before.threats.size { cost_a_promise += 1 }

    var later = copy kept, threats = List<Threat>()
    for promised in broken {
      could_start = model.first_start(later, promised)
      threats.push(Threat { child: promised, could_start })
      later = model.with_starter(later, promised, could_start else continue)
    }

    for guide in guides.for_center(edit rng, center) {
      outlook = assess(center, guide)
      expect outlook.is_exact() and outlook.are_moves_exact()
      expect (seed, planned(outlook), outlook.threatened_moves, outlook.threats)
        == (seed, kept.children, threatened, threats)
    }
  }

  expect gave_way > 20 and cost_a_promise > 20 and despite_waits > 100
}

// Reads the child's route a day at a time.
fn is_moved_as_agreed(plan: Plan, child: Child) -> Bool {
  agreed = child.agreement else return true
  at = plan.roster.children.find_where(each => each.id == child.id) else return false
  days_in([child.attends]).all(day => {
    room = room_on(plan.routes[at], day)
    day > agreed.day or room == if day == agreed.day { agreed.room } else { child.room }
  })
}

test "however hurried, agreements change no wait, and each is kept or listed as threatened" {
  set_time_limit(120s)
  var undecided = 0, only_promises_undecided = 0
  for seed in 0..1_500 {
    var rng = random.new(u64(seed))
    unagreed = if seed % 3 == 0 {
      model.busy_center(edit rng)
    } else {
      model.random_center(edit rng)
    }

    center = model.with_agreements(edit rng, unagreed)
    full = assess(center, Map())

    for guide in guides.for_center(edit rng, center) {
      for limits in [Limits {}] + guides.small_limits(edit rng) {
        hurried = assess(center, guide, limits)
        for each in center.children {
          expect hurried.threatened_moves.has(each) or is_moved_as_agreed(hurried.plan, each)
        }

        // An agreement can only spare a search the waits that it lists on giving up.
        if hurried.plan.roster != center {
          expect (seed, enrolled_with_waits(hurried))
            == (seed, enrolled_with_waits(assess(unagreed, guide, limits)))
        }

        expect full.threatened_moves.all(each => hurried.threatened_moves.has(each))
        expect full.threats.all(threat => hurried.threats.any(each => each.child == threat.child))
        if hurried.are_moves_exact() {
          expect (seed, hurried.threatened_moves) == (seed, full.threatened_moves)
          if not hurried.is_exact() { only_promises_undecided += 1 }
        } else {
          expect not hurried.is_exact()
          if hurried.threatened_moves != full.threatened_moves { undecided += 1 }
        }
      }
    }
  }

  expect undecided > 500 and only_promises_undecided > 100
}
