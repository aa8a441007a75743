// What a director would keep on paper: the dates that they've entered, and the rules in NOTES.md.
// It calls none of the server's code, so it also checks who is read from the database, and how
// dates become the planner's days.
import json { Json }
import time { Date }
import ./calendar { Day, Span, Weekday }
import ./model { date_for }
import ./roster { Agreement, Child, Room, Roster }

pub data Enrolled is Json {
  id: Int,
  born_on: Date,
  weekdays: List<Weekday>,
  room_id: Int,
  last_day: Date?,
  agreed_move: Agreed? = none,
}

pub data Agreed is Json { on: Date, room_id: Int }

pub data Asked is Json {
  id: Int,
  name: Text,  // It's the family's.
  born_on: Date,
  weekdays: List<Weekday>,
  wanted_from: Date,
  status: Text = "waiting",
  starts_on: Date? = none,
}

pub fn Asked.is_promised(self) -> Bool { @status == "offered" or @status == "accepted" }

pub data Ledger {
  today: Date,
  planning_months: Int,
  rooms: List<Room> = [],
  children: List<Enrolled> = [],
  // Those that have had an offer are in the order of their offers.
  requests: List<Asked> = [],
  // The child's id for each move that has been agreed, in order.
  agreed_for: List<Int> = [],
}

pub fn days_from(date: Date, days: Int) -> Date { date.plus_days(days) else panic("out of range") }

pub fn months_from(date: Date, months: Int) -> Date {
  date.plus_months(months) else panic("too late")
}

pub fn open_day_from(date: Date) -> Day {
  var day = date.day_number() * 5 / 7 - 5
  while date_for(day) < date { day += 1 }
  day
}

pub fn Ledger.present(self) -> List<Enrolled> {
  @children.filter(child => (child.last_day else @today) >= @today)
}

// Returns whether a write that leads here may be saved.
pub fn Ledger.is_sound_today(self) -> Bool {
  opens_on = date_for(open_day_from(@today))
  @rooms.all(room => {
    inside = @present().filter(child => child.room_id == room.id)
    inside.all(child => months_from(child.born_on, room.min_age) <= opens_on)
      and Weekday.all.all(day => inside.count(child => child.weekdays.has(day)) <= room.capacity)
  })
}

fn Ledger.period(self) -> Span {
  var end = open_day_from(months_from(@today, @planning_months))
  for request in @requests {
    if request.is_promised() {
      end = max(end, open_day_from(request.starts_on else continue) + 1)
    }
  }

  for child in @children {
    if child.agreed_move is some(agreed) and @is_here_on(agreed.on, child.born_on, child.last_day) {
      end = max(end, open_day_from(agreed.on) + 1)
    }
  }

  Span { start: open_day_from(@today), end }
}

fn Ledger.is_here_on(self, date: Date, born_on: Date, last_day: Date?) -> Bool {
  match last_day {
    some(last) => date <= last
    none => @rooms.any(room => date < months_from(born_on, room.max_age))
  }
}

fn Ledger.stay(self, born_on: Date, from: Date, last_day: Date?) -> Span {
  period = @period()
  start = max(open_day_from(from), period.start)
  var end = start
  while end < period.end and @is_here_on(date_for(end), born_on, last_day) { end += 1 }
  Span { start, end }
}

// One who's too old for every room still needs a place on their first day.
pub fn Ledger.newcomer(self, request: Asked) -> Child {
  Asked { id, name, born_on, weekdays, .. } = request
  Span { start, end } = @stay(born_on, request.starts_on else request.wanted_from, none)
  Child {
    id,
    name,
    born_on,
    weekdays,
    room: none,
    attends: Span { start, end: max(end, start + 1) },
  }
}

pub fn Ledger.promised(self) -> List<Child> {
  @requests.filter(request => request.is_promised()).map(request => @newcomer(request))
}

// Returns the center with its enrolled children alone, and none of their agreements.
pub fn Ledger.enrolled(self) -> Roster {
  children = @present().map(child => Child {
    id: child.id,
    name: "",
    born_on: child.born_on,
    weekdays: child.weekdays,
    room: @rooms.find_where(room => room.id == child.room_id),
    attends: @stay(child.born_on, @today, child.last_day),
  })

  Roster { period: @period(), rooms: @rooms, children }
}

// Returns the date that a waiting request should be offered, or the code of its refusal, given the
// plan that was shown just before.
pub fn Ledger.answer(self, request: Asked, report: Report) -> Text {
  var center = @enrolled_with_waits(report)
  if not @keep_agreements(edit center).is_empty() { return "center_overfull" }

  center.children.append(@promised())
  model.answer(center, @newcomer(request))
}

// ## Agreed moves

// Adds the agreements that can be kept, and returns the others.
fn Ledger.keep_agreements(self, edit center: Roster) -> List<ThreatenedMove> {
  var agreed = List<Child>()
  for child in center.children {
    Agreed { on, room_id } =
      @children.first_where(each => each.id == child.id)?.agreed_move else continue
    agreement = Agreement {
      on,
      day: open_day_from(if on < @today { @today } else { on }),
      room: @rooms.find_where(room => room.id == room_id) else panic("no such room"),
      number: @agreed_for.find_last_where(id => id == child.id) else panic("never agreed"),
    }

    agreed.push(Child { ..child, agreement })
  }

  model.keep_agreements(edit center, agreed).map(child => {
    agreement = child.agreement else panic("nothing was agreed")
    ThreatenedMove {
      child: Named { id: child.id },
      on: agreement.on,
      to: Named { id: @rooms[agreement.room].id },
    }
  })
}

// Returns the code of the refusal, if the move is wrong for this child whoever else is there.
pub fn Ledger.objection(self, child: Enrolled, move: Agreed) -> Text? {
  from = @rooms.first_where(room => room.id == child.room_id) else panic("no such room")
  to = @rooms.first_where(room => room.id == move.room_id) else panic("no such room")
  is_unsuitable = move.on < @today
    or date_for(open_day_from(move.on)) != move.on
    or move.on > (child.last_day else move.on)
    or move.on > date_for(@period().end - 1)
    or (to.max_age, to.min_age) <= (from.max_age, from.min_age)
    or move.on >= months_from(child.born_on, to.max_age)
  if is_unsuitable { return "unsuitable_move" }
  if move.on < months_from(child.born_on, to.min_age) { "too_young" } else { none }
}

// Returns whether this child's agreement can be kept, given the waits in this report.
pub fn Ledger.keeps_agreement(self, child_id: Int, report: Report) -> Bool {
  var center = @enrolled_with_waits(report)
  @keep_agreements(edit center).all(move => move.child.id != child_id)
}

pub fn Ledger.has_same_period(self, other: Ledger) -> Bool { @period() == other.period() }

// ## Moved starts

pub fn Ledger.is_suitable_start(self, request: Asked, date: Date) -> Bool {
  day = open_day_from(date)
  date >= @today
    and date >= request.wanted_from
    and date <= date_for(@period().end - 1)
    and date_for(day) == date
    and request.weekdays.has(Weekday.all[day % 5])
}

// Returns whose agreed move or promise can't be kept, given the waits in this report.
pub fn Ledger.threatened(self, report: Report) -> List<Int> {
  var center = @enrolled_with_waits(report)
  moves = @keep_agreements(edit center)
  moves.map(move => move.child.id) + model.broken_promises(center, @promised())
}

// ## Reports

pub data Named { id: Int }
pub data Threat { child: Named, promised_from: Date, could_start_on: Date? }
pub data ThreatenedMove { child: Named, on: Date, to: Named }
pub data Wait { child: Named, from: Date, through: Date }
pub data Move is Json { date: Date, child: Named, from: Named?, to: Named?, is_agreed: Bool }

pub data Report is Json {
  planned_through: Date,
  is_exact: Bool,
  threatened_promises: List<Threat>,
  threatened_moves: List<ThreatenedMove>,
  children_without_room: List<Wait>,
  moves: List<Move>,
}

pub fn Report.waits_no_more_than(self, other: Report) -> Bool {
  @children_without_room.all(
    wait => other.children_without_room.any(
      listed => listed.child == wait.child
        and listed.from <= wait.from
        and wait.through <= listed.through
    )
  )
}

fn Ledger.enrolled_with_waits(self, report: Report) -> Roster {
  var center = @enrolled()
  for wait in report.children_without_room {
    edit child =
      center.children.first_where(each => each.id == wait.child.id) else panic("not enrolled")
    child.waits.push(Span { start: open_day_from(wait.from), end: open_day_from(wait.through) + 1 })
  }

  center
}

pub fn Ledger.check_report(self, report: Report) {
  var kept = @enrolled_with_waits(report)
  expect report.is_exact and report.planned_through == date_for(kept.period.end - 1)
  expect report.children_without_room.is_empty() == model.has_plan(@enrolled())
  expect report.threatened_moves == @keep_agreements(edit kept)

  var broken = List<Child>()
  for child in @promised() {
    with_promise = model.with_starter(kept, child, child.attends.start)
    if model.has_plan(with_promise) { kept = with_promise } else { broken.push(child) }
  }

  follow(kept, report.moves)

  var threats = List<Threat>()
  for child in broken {
    start = model.first_start(kept, child)
    threats.push(Threat {
      child: Named { id: child.id },
      promised_from: @requests.first_where(each => each.id == child.id)?.starts_on
        else panic("not promised"),
      could_start_on: start.map(day => date_for(day)),
    })

    kept = model.with_starter(kept, child, start else continue)
  }

  expect report.threatened_promises == threats
}

// Makes the moves as a director would, and checks the rules on each open day.
fn follow(center: Roster, moves: [Move]) {
  var placing = center.children.map(child => child.room), made = 0
  for day in center.period.start..center.period.end {
    before = copy placing
    while moves.get(made) is some(move) and move.date == date_for(day) {
      child =
        center.children.find_where(each => each.id == move.child.id) else panic("a stranger moves")
      expect move.from?.id == placing[child].map(room => center.rooms[room].id)
      placing[child] = center.rooms.find_where(room => room.id == move.to?.id)
      expect move.is_agreed
        == (center.children[child].agreement?.day == day and move.to is not none)
      made += 1
    }

    expect model.fits(center, placing) and not model.has_needless_move(center, before, placing, day)
    for at, child in center.children {
      expect model.places_for(center.rooms, child, before[at], day).has(placing[at])
    }
  }

  expect made == moves.size
}
