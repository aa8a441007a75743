// Small rosters for the planner's tests, and helpers that those tests share.
import time { Date }
import ./calendar { Day, Span, Weekday, day_after, day_at_age, day_of }
import ./model
import ./outlook
import ./roster { Agreement, Child, Room, RoomIndex, Roster }

pub const infants = 0
pub const toddlers = 1
pub const preschool = 2

pub fn date(text: Str) -> Date { Date.parse(text) else panic("not a date") }
pub fn on(text: Str) -> Day { day_of(date(text)) }

// Three rooms whose ages overlap, with one place each, planned for a year from 2027-03-01.
pub fn small_center(children: [Child]) -> Roster {
  Roster {
    period: Span { start: on("2027-03-01"), end: on("2028-03-01") },
    rooms: [
      Room { id: 10, name: "Infants", min_age: 2, max_age: 18, capacity: 1 },
      Room { id: 11, name: "Toddlers", min_age: 12, max_age: 36, capacity: 1 },
      Room { id: 12, name: "Preschool", min_age: 30, max_age: 60, capacity: 1 },
    ],
    children: List.filled_by(children.size, id => Child { ..children[id], id }),
  }
}

pub const all_week: List<Weekday> = [:monday, :tuesday, :wednesday, :thursday, :friday]

// With no `last_day`, the child stays until their fifth birthday.
pub fn child(
  name: Str,
  born: Str,
  room: RoomIndex? = none,
  first_day: Str = "2027-03-01",
  last_day: Str? = none,
  weekdays: [Weekday] = all_week,
) -> Child {
  born_on = date(born)
  end = if last_day is some(last) { day_after(date(last)) } else { day_at_age(born_on, 60) }
  Child { id: 99, name, born_on, weekdays, room, attends: Span { start: on(first_day), end } }
}

pub fn agreeing(take enrolled: Child, day: Str, room: RoomIndex, number: Int = 0) -> Child {
  Child { ..enrolled, agreement: Agreement { on: date(day), day: on(day), room, number } }
}

// Each room is full. Ivy may move up from 2027-04-15 and Tom from 2027-05-10.
pub fn full_rooms(pias_last_day: Str) -> List<Child> {
  [
    child("Ivy", "2026-04-15", infants),
    child("Tom", "2024-11-10", toddlers),
    child("Pia", "2023-06-01", preschool, last_day: pias_last_day),
  ]
}

pub fn enrolled_in(center: Roster) -> List<Child> {
  center.children.filter(each => each.room is not none)
}

pub fn promised_in(center: Roster) -> List<Child> {
  center.children.filter(each => each.room is none)
}

// Returns the ids of the promises that the slow model can't keep. It takes the waits and the agreed
// moves from the real planner, whose answers for those are checked in outlook.tests.
pub fn broken_in(center: Roster) -> List<Int> {
  enrolled = Roster { ..center, children: enrolled_in(center) }
  model.broken_promises(outlook.assess(enrolled, Map()).plan.roster, promised_in(center))
}
