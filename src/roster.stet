// What the planner is told: a center's rooms, and the children who need a place in them.
import time { Date }
import ./calendar {
  Day, Months, Span, Weekday, date_at_age, day_after, day_at_age, day_of, is_after, is_before,
  weekday_of,
}

// A child may join on reaching `min_age`, and has to be out on reaching `max_age`.
pub data Room { id: Int, name: Text, min_age: Months, max_age: Months, capacity: Size }

// Children only move up. Two rooms for the same ages are side by side, so nobody moves between
// them.
pub fn Room.is_above(self, other: Room) -> Bool {
  @max_age > other.max_age or (@max_age == other.max_age and @min_age > other.min_age)
}

// Positions in a Roster's lists.
pub type RoomIndex = Size
pub type ChildIndex = Size

// An enrolled child is to stay in their present room until `day`, and then move to `room`. If they
// leave first, they only have to stay.
pub data Agreement {
  // The date that the family was told. If it has passed, `day` is the first of the period.
  on: Date,
  day: Day,
  room: RoomIndex,
  // One that was agreed earlier has a lower number.
  number: Int,
}

pub data Child {
  id: Int,
  name: Text,
  born_on: Date,
  weekdays: List<Weekday>,
  // Where an enrolled child is now. It's none for one who has yet to start.
  room: RoomIndex?,
  // For one who has yet to start, the date that they were promised or asked for. It may have
  // passed.
  starts_on: Date? = none,
  // The child holds all of their weekdays on each of these days.
  attends: Span,
  // The days on which the child may be kept in a room that they've outgrown, in order. An outlook
  // finds these, in a center that has too few places.
  waits: List<Span> = [],
  agreement: Agreement? = none,
}

pub fn Child.waits_on(self, day: Day) -> Bool { @waits.any(span => span.has(day)) }

// It's the same child, but for their waits.
pub spec fn is_same_child(a: Child, b: Child) -> Bool { a == Child { ..b, waits: a.waits } }

pub data Roster { period: Span, rooms: List<Room>, children: List<Child> }

pub spec fn has_same_shape(a: Roster, b: Roster) -> Bool {
  a.period == b.period and a.rooms == b.rooms and a.children.size == b.children.size
}

pub fn Roster.room_index(self, id: Int) -> RoomIndex {
  @rooms.find_where(room => room.id == id) else panic("a foreign key keeps a room in its center")
}

// Returns the days from now on for which a child needs a place. One who has no `last_day` leaves on
// outgrowing the last room.
pub fn Roster.attendance(self, born_on: Date, starts_on: Date?, last_day: Date?) -> Span {
  // A place is held on every day that the child is expected.
  claim every day: Int {
    if day >= @period.start and is_expected(@rooms, born_on, starts_on, last_day, day) {
      result.start <= day < result.end
    }
  }

  // It's held on no other, apart from the first day of one who has yet to start.
  claim every day in result.start..result.end {
    is_expected(@rooms, born_on, starts_on, last_day, day)
      or (starts_on is not none and day == result.start)
  }

  start = if starts_on is some(date) { max(day_of(date), @period.start) } else { @period.start }
  end = match last_day {
    some(date) => day_after(date)
    none => @rooms.map(room => day_at_age(born_on, room.max_age)).max() else start
  }

  // A child who has yet to start needs at least a day, or a promise to one who's too old for every
  // room would count as kept.
  Span { start, end: max(end, if starts_on is none { start } else { start + 1 }) }
}

pub spec fn is_expected(
  rooms: [Room],
  born_on: Date,
  starts_on: Date?,
  last_day: Date?,
  day: Int,
) -> Bool {
  if starts_on is some(first) and is_before(day, first) { return false }
  match last_day {
    some(last) => not is_after(day, last)
    none => any room in rooms { is_before(day, date_at_age(born_on, room.max_age)) }
  }
}

// Returns the days on which a child who has yet to start could do so, if there were a place.
pub fn possible_starts(period: Span, applicant: Child) -> List<Day> {
  claim every day in result {
    period.has(day) and applicant.attends.has(day) and applicant.weekdays.has(weekday_of(day))
  }

  var days = List<Day>()
  for day in period.start..period.end {
    if applicant.attends.has(day) and applicant.weekdays.has(weekday_of(day)) { days.push(day) }
  }

  days
}

pub fn with_applicant(roster: Roster, applicant: Child, start: Day) -> Roster {
  starter = Child { ..applicant, attends: Span { start, end: applicant.attends.end } }
  Roster { ..roster, children: roster.children + [starter] }
}
