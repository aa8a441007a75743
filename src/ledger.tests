// What a director would keep on paper: the dates that they've entered, and the rules in NOTES.md.
// It calls none of the server's code, so it also checks who is read from the database, and how
// dates become the planner's days.
import json { Json }
import time { Date }
import ./calendar { Day, Span, Weekday }
import ./model { date_for }
import ./roster { Child, Room, Roster }

pub data Enrolled is Json {
  id: Int,
  born_on: Date,
  weekdays: List<Weekday>,
  room_id: Int,
  last_day: Date?,
}

pub data Asked is Json {
  id: Int,
  name: Text,  // It's the family's.
  born_on: Date,
  weekdays: List<Weekday>,
  wanted_from: Date,
  status: Text = "waiting",
  starts_on: Date? = none,
}

pub fn Asked.is_promised(self) -> Bool { @status == "offered" or @status == "accepted" }

pub data Ledger {
  today: Date,
  planning_months: Int,
  rooms: List<Room> = [],
  children: List<Enrolled> = [],
  // Those that have had an offer are in the order of their offers.
  requests: List<Asked> = [],
}

pub fn days_from(date: Date, days: Int) -> Date { date.plus_days(days) else panic("out of range") }

pub fn months_from(date: Date, months: Int) -> Date {
  date.plus_months(months) else panic("too late")
}

pub fn open_day_from(date: Date) -> Day {
  var day = date.day_number() * 5 / 7 - 5
  while date_for(day) < date { day += 1 }
  day
}

pub fn Ledger.present(self) -> List<Enrolled> {
  @children.filter(child => (child.last_day else @today) >= @today)
}

// Returns whether a write that leads here may be saved.
pub fn Ledger.is_sound_today(self) -> Bool {
  opens_on = date_for(open_day_from(@today))
  @rooms.all(room => {
    inside = @present().filter(child => child.room_id == room.id)
    inside.all(child => months_from(child.born_on, room.min_age) <= opens_on)
      and Weekday.all.all(day => inside.count(child => child.weekdays.has(day)) <= room.capacity)
  })
}

fn Ledger.period(self) -> Span {
  var end = open_day_from(months_from(@today, @planning_months))
  for request in @requests {
    if request.is_promised() {
      end = max(end, open_day_from(request.starts_on else continue) + 1)
    }
  }

  Span { start: open_day_from(@today), end }
}

fn Ledger.stay(self, born_on: Date, from: Date, last_day: Date?) -> Span {
  period = @period()
  start = max(open_day_from(from), period.start)
  var end = start
  while end < period.end {
    is_here = match last_day {
      some(last) => date_for(end) <= last
      none => @rooms.any(room => date_for(end) < months_from(born_on, room.max_age))
    }

    if not is_here { break }
    end += 1
  }

  Span { start, end }
}

// One who's too old for every room still needs a place on their first day.
pub fn Ledger.newcomer(self, request: Asked) -> Child {
  Asked { id, name, born_on, weekdays, .. } = request
  Span { start, end } = @stay(born_on, request.starts_on else request.wanted_from, none)
  Child {
    id,
    name,
    born_on,
    weekdays,
    room: none,
    attends: Span { start, end: max(end, start + 1) },
  }
}

pub fn Ledger.promised(self) -> List<Child> {
  @requests.filter(request => request.is_promised()).map(request => @newcomer(request))
}

// Returns the center with its enrolled children alone.
pub fn Ledger.enrolled(self) -> Roster {
  children = @present().map(child => Child {
    id: child.id,
    name: "",
    born_on: child.born_on,
    weekdays: child.weekdays,
    room: @rooms.find_where(room => room.id == child.room_id),
    attends: @stay(child.born_on, @today, child.last_day),
  })

  Roster { period: @period(), rooms: @rooms, children }
}

// Returns the date that a waiting request should be offered, or the code of its refusal, given the
// plan that was shown just before.
pub fn Ledger.answer(self, request: Asked, report: Report) -> Text {
  var center = @enrolled_with_waits(report)
  center.children.append(@promised())
  model.answer(center, @newcomer(request))
}

// ## Reports

pub data Named { id: Int }
pub data Threat { child: Named, promised_from: Date, could_start_on: Date? }
pub data Wait { child: Named, from: Date, through: Date }
pub data Move is Json { date: Date, child: Named, from: Named?, to: Named? }

pub data Report is Json {
  planned_through: Date,
  is_exact: Bool,
  threatened_promises: List<Threat>,
  children_without_room: List<Wait>,
  moves: List<Move>,
}

fn Ledger.enrolled_with_waits(self, report: Report) -> Roster {
  var center = @enrolled()
  for wait in report.children_without_room {
    edit child =
      center.children.first_where(each => each.id == wait.child.id) else panic("not enrolled")
    child.overstays.push(Span {
      start: open_day_from(wait.from),
      end: open_day_from(wait.through) + 1,
    })
  }

  center
}

pub fn Ledger.check_report(self, report: Report) {
  var kept = @enrolled_with_waits(report)
  expect report.is_exact and report.planned_through == date_for(kept.period.end - 1)
  expect report.children_without_room.is_empty() == model.has_plan(@enrolled())

  var broken = List<Child>()
  for child in @promised() {
    with_promise = model.with_starter(kept, child, child.attends.start)
    if model.has_plan(with_promise) { kept = with_promise } else { broken.push(child) }
  }

  follow(kept, report.moves)

  var threats = List<Threat>()
  for child in broken {
    start = model.first_start(kept, child)
    threats.push(Threat {
      child: Named { id: child.id },
      promised_from: @requests.first_where(each => each.id == child.id)?.starts_on
        else panic("not promised"),
      could_start_on: start.map(day => date_for(day)),
    })

    kept = model.with_starter(kept, child, start else continue)
  }

  expect report.threatened_promises == threats
}

// Makes the moves as a director would, and checks the rules on each open day.
fn follow(center: Roster, moves: [Move]) {
  var placing = center.children.map(child => child.room), made = 0
  for day in center.period.start..center.period.end {
    before = copy placing
    while moves.get(made) is some(move) and move.date == date_for(day) {
      child =
        center.children.find_where(each => each.id == move.child.id) else panic("a stranger moves")
      expect move.from?.id == placing[child].map(room => center.rooms[room].id)
      placing[child] = center.rooms.find_where(room => room.id == move.to?.id)
      made += 1
    }

    expect model.fits(center, placing) and not model.has_needless_move(center, before, placing, day)
    for at, child in center.children {
      expect model.places_for(center.rooms, child, before[at], day).has(placing[at])
    }
  }

  expect made == moves.size
}
