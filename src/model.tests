// A slow, plain planner to compare the real one with. It goes through the calendar a date at a
// time, keeping every way in which the children could be placed, and calls none of the planner's
// code.
import random
import time { Date }
import ./calendar { Day, Span, Weekday }
import ./roster { Agreement, Child, Room, RoomIndex, Roster }

// Where each child is.
pub type Placing = List<RoomIndex?>

// Day 0 is a Monday, and a week has five days.
pub fn date_for(day: Day) -> Date {
  Date { year: 1969, month: 12, day: 29 }.plus_days(day / 5 * 7 + day % 5) else panic("too late")
}

pub fn may_follow(rooms: [Room], before: RoomIndex?, after: RoomIndex) -> Bool {
  was = before else return true
  was == after
    or (rooms[was].max_age, rooms[was].min_age) < (rooms[after].max_age, rooms[after].min_age)
}

pub fn places_for(rooms: [Room], child: Child, before: RoomIndex?, day: Day) -> List<RoomIndex?> {
  if day < child.attends.start or day >= child.attends.end { return [none] }

  var places = List<RoomIndex?>()
  for at, room in rooms {
    old_enough = child.born_on.plus_months(room.min_age) else panic("too late")
    too_old = child.born_on.plus_months(room.max_age) else panic("too late")
    is_excused = child.waits.any(span => span.start <= day < span.end)
    if date_for(day) >= old_enough
        and (date_for(day) < too_old or is_excused)
        and may_follow(rooms, before, at)
        and is_as_agreed(child, before, at, day) {
      places.push(at)
    }
  }

  places
}

// The child stays put until the agreed day, and on that day moves to the agreed room.
fn is_as_agreed(child: Child, before: RoomIndex?, after: RoomIndex, day: Day) -> Bool {
  agreed = child.agreement else return true
  if day == agreed.day { after == agreed.room } else { day > agreed.day or before == after }
}

pub fn fits(roster: Roster, placing: Placing) -> Bool {
  var counts = Map<(Int, Weekday), Int>()
  for at, place in placing {
    room = place else continue
    for weekday in roster.children[at].weekdays { counts.increment((room, weekday)) }
  }

  counts.all((key, count) => count <= roster.rooms[key.0].capacity)
}

// Returns whether a child who changed rooms on this day could have stayed, with nobody else's place
// any different.
pub fn has_needless_move(roster: Roster, before: Placing, after: Placing, day: Day) -> Bool {
  for at, child in roster.children {
    if before[at] == after[at] { continue }

    var stayed = copy after
    stayed[at] = before[at]
    if places_for(roster.rooms, child, before[at], day).has(before[at]) and fits(roster, stayed) {
      return true
    }
  }

  false
}

pub fn has_plan(roster: Roster) -> Bool {
  var placings: List<Placing> = [roster.children.map(child => child.room)]
  for day in roster.period.start..roster.period.end {
    var next = Set<Placing>()
    for before in placings {
      var partial: List<Placing> = [[]]
      for at, child in roster.children {
        places = places_for(roster.rooms, child, before[at], day)
        partial = partial.flat_map(start => places.map(place => start + [place]))
      }

      next.extend(partial)
    }

    placings = next.keys().filter(placing => fits(roster, placing))
  }

  not placings.is_empty()
}

pub fn with_starter(roster: Roster, child: Child, start: Day) -> Roster {
  starter = Child { ..child, attends: Span { ..child.attends, start } }
  Roster { ..roster, children: roster.children + [starter] }
}

// Returns the first of the child's days from which they could be added.
pub fn first_start(roster: Roster, child: Child) -> Day? {
  for start in child.attends.start..min(child.attends.end, roster.period.end) {
    if child.weekdays.has(Weekday.all[start % 5]) and has_plan(with_starter(roster, child, start)) {
      return start
    }
  }

  none
}

// Returns the date to offer, or the code of the refusal. The center's enrolled children have the
// waits that its plan lists, so if it has no plan even then, a promise or a move is threatened.
pub fn answer(center: Roster, applicant: Child) -> Text {
  if not has_plan(center) { return "center_overfull" }
  "{date_for(first_start(center, applicant) else return "no_place")}"
}

// Adds the agreements of these children, who are in the center without them, in the order that they
// were made. Returns those that can't be kept.
pub fn keep_agreements(edit center: Roster, children: [Child]) -> List<Child> {
  var threatened = List<Child>()
  agreed = children.filter(child => child.agreement is not none)
  for child in agreed.sorted_by(each => each.agreement?.number else 0) {
    var tried = copy center
    edit planned =
      tried.children.first_where(each => each.id == child.id) else panic("not enrolled")
    planned.agreement = child.agreement
    if has_plan(tried) { center = tried } else { threatened.push(child) }
  }

  threatened
}

// Returns the ids of the promises that don't fit after the kept ones before them.
pub fn broken_promises(center: Roster, promised: [Child]) -> List<Int> {
  var kept = copy center, broken = List<Int>()
  for child in promised {
    with_promise = with_starter(kept, child, child.attends.start)
    if has_plan(with_promise) { kept = with_promise } else { broken.push(child.id) }
  }

  broken
}

// ## Made-up centers
// They're tiny and crowded, and their children grow up in a few months, so that chains are common.

pub fn random_weekdays(edit rng: random.Rng) -> List<Weekday> {
  var weekdays = copy Weekday.all[..]
  rng.shuffle(edit weekdays)
  weekdays[..rng.between(1, 5)]
}

pub fn random_child(edit rng: random.Rng, period: Span, id: Int, age_in_days: Int) -> Child {
  weekdays = random_weekdays(edit rng)
  born_on = date_for(period.start).plus_days(-age_in_days) else panic("too early")
  end = if rng.chance(0.5) { period.end } else { rng.between(period.start + 1, period.end) }
  Child {
    id,
    name: "child {id}",
    born_on,
    weekdays,
    room: none,
    attends: Span { start: period.start, end },
  }
}

// Its enrolled children come first. They're old enough for their rooms, and fit in them today.
pub fn random_center(edit rng: random.Rng) -> Roster {
  start = 15_000 + rng.below(5)
  period = Span { start, end: start + 60 }
  var roster = Roster { period, rooms: [], children: [] }
  for id in 0..rng.between(2, 4) {
    min_age = if id == 0 { 0 } else { rng.between(1, 4) }
    max_age = if id == 1 { 9 } else { min_age + rng.between(2, 4) }
    room = Room { id, name: "room {id}", min_age, max_age, capacity: rng.between(1, 2) }
    roster.rooms.push(
      if id > 1 and rng.chance(0.4) { Room { ..roster.rooms[rng.below(id)], id } } else { room }
    )
  }

  for id in 0..rng.between(2, 6) {
    room = rng.below(roster.rooms.size)
    age_in_days = roster.rooms[room].min_age * 31 + rng.below(90)
    roster.children.push(Child { ..random_child(edit rng, period, id, age_in_days), room })
    if not fits(roster, roster.children.map(child => child.room)) { _ = roster.children.pop() }
  }

  for id in 10..10 + rng.below(3) {
    age_in_days = rng.below(60)
    var child = random_child(edit rng, period, id, age_in_days)
    child.attends.start = rng.between(period.start, child.attends.end - 1)
    roster.children.push(child)
  }

  roster
}

// Its rooms are larger than the exhaustive planner could take, so that several children have to
// make way for one.
pub fn busy_center(edit rng: random.Rng) -> Roster {
  var center = random_center(edit rng)
  for edit room in center.rooms { room.capacity += 2 }
  for id in 20..40 {
    room = rng.below(center.rooms.size)
    age_in_days = center.rooms[room].min_age * 31 + rng.below(90)
    drawn = random_child(edit rng, center.period, id, age_in_days)
    center.children.push(Child { ..drawn, room })
    if not fits(center, center.children.map(each => each.room)) { _ = center.children.pop() }
  }

  center
}

// Most enrolled children get an agreed move. It's usually one that they could make if they were
// alone, but later writes can leave any other, or one that's after the child has left.
pub fn with_agreements(edit rng: random.Rng, take center: Roster) -> Roster {
  var numbers = List.filled_by(center.children.size, at => at)
  rng.shuffle(edit numbers)
  for at, child in copy center.children {
    if child.room is none or rng.chance(0.3) { continue }

    is_suitable = rng.chance(0.9)
    for _ in 0..10 {
      // Overdue moves pile up on the first day.
      day = center.period.start + max(rng.between(-5, 59), 0)
      room = rng.below(center.rooms.size)
      could_move = places_for(center.rooms, child, child.room, day).has(room)
        and (day == center.period.start
          or places_for(center.rooms, child, child.room, day - 1).has(child.room))
      if room != child.room and (could_move or not is_suitable) {
        center.children[at].agreement = Agreement {
          on: date_for(day),
          day,
          room,
          number: numbers[at],
        }

        break
      }
    }
  }

  center
}
