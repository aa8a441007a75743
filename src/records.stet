// Reads a center's rows as the planner's Roster.
import sql { Row }
import time { Date }
import server/db { Tx }
import ./access { Director }
import ./calendar {
  Day, Months, Span, Weekday, date_at_age, day_after, day_at_age, day_of, is_after, is_before,
}
import ./centers
import ./outlook { Outlook, assess }
import ./requests { Request, Status }
import ./roster { Agreement, Child, Room, Roster, is_expected }
import ./saved_plan { SavedPlan }
import ./search { Guide }

data PlannedChild is Row {
  id: Int,
  name: Text,
  born_on: Date,
  weekdays: List<Weekday>,
  room_id: Int?,
  starts_on: Date?,
  last_day: Date?,
  agreed_on: Date? = none,
  agreed_room_id: Int? = none,
  agreement_number: Int? = none,
}

data PlannedRoom is Row {
  id: Int,
  name: Text,
  min_age_months: Months,
  max_age_months: Months,
  capacity: Size,
}

// A change to one child's row that hasn't been saved.
pub type Supposed =
  | last_day(child_id: Int, date: Date)
  | agreed_move(child_id: Int, on: Date, room_id: Int)

// All that planning depends on: a center's roster, and the plan behind its latest offer.
pub type Records { pub readonly roster: Roster, saved: SavedPlan }

pub fn Records.last_plan(self) -> Guide { @saved.guide() }
pub fn Records.outlook(self) -> Outlook { assess(@roster, @last_plan()) }

// The same, for claims. The prover can't relate a call of `Records.outlook` to a rule's own search.
pub spec fn outlook_for(center: Records) -> Outlook { assess(center.roster, center.last_plan()) }

// Returns the center as it is today, or would be with that change.
pub fn load(director: Director, edit tx: Tx, supposed: Supposed? = none) -> Records {
  roster = load_roster(director, edit tx, supposed)
  saved = saved_plan.load(director, edit tx, roster)
  Records { roster, saved }
}

// The enrolled children come first, and then the promised ones, in the order of their offers.
pub fn load_roster(director: Director, edit tx: Tx, supposed: Supposed? = none) -> Roster {
  // So the only waits that an offer can rely on are those that an outlook finds.
  claim if succeeds {
    every child in result.children { child.waits.is_empty() }
  }

  center = centers.load(director, edit tx)
  today = center.today()
  rooms = tx.all<PlannedRoom>("select * from {director.rooms()} order by id")

  // A child who has left is read if the change is theirs, since it may bring them back.
  changed_id = supposed.map(change => change.child_id())
  var children = tx.all<PlannedChild>("""
    select id, name, born_on, weekdays, room_id, null::date as starts_on, last_day,
        agreed_on, agreed_room_id, agreement_number, 0::bigint as offer_number
      from {director.children()}
      where last_day is null or last_day >= {today} or id = {changed_id}
    union all
    select id, name, born_on, weekdays, null, starts_on, null, null, null, null, offer_number
      from {director.requests()} where status not in ({Status.waiting}, {Status.enrolled})
    order by offer_number, id
    """)

  if supposed is some(change)
      and edit children.first_where(row => row.id == changed_id) is some(row) {
    row.suppose(change)
    children.retain(each => (each.last_day else today) >= today)
  }

  roster_of(today, center.planning_months, rooms, children)
}

fn Supposed.child_id(self) -> Int {
  match self {
    :last_day(id, _) | :agreed_move(id, _, _) => id
  }
}

// A new agreement comes after every saved one, whose numbers are from a counter.
const number_of_a_new_agreement = Int.max_value()

fn PlannedChild.suppose(edit self, change: Supposed) {
  match change {
    :last_day(_, date) => @last_day = date
    :agreed_move(_, on, room_id) => {
      @agreed_on = on
      @agreed_room_id = room_id
      @agreement_number = number_of_a_new_agreement
    }
  }
}

fn roster_of(
  today: Date,
  months: Months,
  rooms: [PlannedRoom],
  children: [PlannedChild],
) -> Roster {
  // Each room keeps its ages and its capacity.
  claim result.rooms.size == rooms.size and every at, row in rooms {
    result.rooms[at].id == row.id
      and result.rooms[at].min_age == row.min_age_months
      and result.rooms[at].max_age == row.max_age_months
      and result.rooms[at].capacity == row.capacity
  }

  // Each child is planned for, in the order that they were read.
  claim result.children.size == children.size
    and every at, row in children { stands_for(result, result.children[at], row) }

  // The period has each open day from today for that many months, and each promised start.
  claim every day: Int {
    if not is_before(day, today) and is_before(day, date_at_age(today, months)) {
      result.period.start <= day < result.period.end
    }
  }

  claim every row in children {
    if row.starts_on is some(date) { is_after(result.period.end, date) }
  }

  // It has each agreed move that's still to come, if the child is expected on that day.
  claim every row in children {
    if row.agreed_on is some(date)
        and day_of(date) >= result.period.start
        and is_expected(result.rooms, row.born_on, row.starts_on, row.last_day, day_of(date)) {
      day_of(date) < result.period.end
    }
  }

  claim not is_before(result.period.start, today)

  // The period reaches every promised start, even if it has been shortened since the offer.
  var end = day_at_age(today, months)
  for child in children {
    if child.starts_on is some(date) { end = max(end, day_after(date)) }
  }

  empty = Roster {
    period: Span { start: day_of(today), end },
    rooms: rooms.map(room => room.for_planner()),
    children: [],
  }

  var roster = Roster { ..empty, children: children.map(child => child.for_planner(empty)) }

  // It also reaches every agreed move that's within its child's stay.
  if roster.children.filter_map(day_of_agreed_move).max() is some(last) {
    roster.period.end = max(end, last + 1)
  }

  roster
}

// It's none if the child will have left by then.
fn day_of_agreed_move(child: Child) -> Day? {
  agreed = try child.agreement
  if child.attends.has(agreed.day) { agreed.day } else { none }
}

// The child is in the row's room, and holds its weekdays whenever they're expected.
spec fn stands_for(roster: Roster, child: Child, row: PlannedChild) -> Bool {
  is_in_saved_room = match child.room {
    some(index) => roster.rooms.get(index) is some(room) and row.room_id == room.id
    none => row.room_id is none
  }

  is_in_saved_room
    and child.id == row.id
    and child.born_on == row.born_on
    and child.weekdays == row.weekdays
    and child.starts_on == row.starts_on
    and child.waits.is_empty()
    and has_saved_agreement(roster, child, row)
    and every day in roster.period.start..roster.period.end {
      not is_expected(roster.rooms, row.born_on, row.starts_on, row.last_day, day)
        or child.attends.start <= day < child.attends.end
    }
}

// It's for the saved date, or for the first day of the period if that date has passed.
spec fn has_saved_agreement(roster: Roster, child: Child, row: PlannedChild) -> Bool {
  agreed = child.agreement else return row.agreed_on is none
  row.agreed_on == agreed.on
    and row.agreement_number == agreed.number
    and roster.rooms.get(agreed.room) is some(room)
    and row.agreed_room_id == room.id
    and agreed.day >= roster.period.start
    and not is_before(agreed.day, agreed.on)
    and (agreed.day == roster.period.start or is_before(agreed.day - 1, agreed.on))
}

// Returns the child that a waiting request would add.
pub fn applicant(roster: Roster, request: Request) -> Child {
  claim result.id == request.id.value
    and result.born_on == request.born_on
    and result.weekdays == request.weekdays
    and result.room is none
    and result.waits.is_empty()

  // They start no sooner than their family asked, and stay until they outgrow the oldest room.
  claim not is_before(result.attends.start, request.wanted_from)
  claim every day in roster.period.start..roster.period.end {
    if is_expected(roster.rooms, request.born_on, request.wanted_from, none, day) {
      result.attends.start <= day < result.attends.end
    }
  }

  Request { id, name, born_on, weekdays, wanted_from, .. } = request
  PlannedChild {
    id: id.value,
    name,
    born_on,
    weekdays,
    room_id: none,
    starts_on: wanted_from,
    last_day: none,
  }.for_planner(roster)
}

fn PlannedRoom.for_planner(self) -> Room {
  Room {
    id: @id,
    name: @name,
    min_age: @min_age_months,
    max_age: @max_age_months,
    capacity: @capacity,
  }
}

fn PlannedChild.for_planner(self, roster: Roster) -> Child {
  Child {
    id: @id,
    name: @name,
    born_on: @born_on,
    weekdays: @weekdays,
    room: @room_id.map(id => roster.room_index(id)),
    starts_on: @starts_on,
    attends: roster.attendance(@born_on, @starts_on, @last_day),
    agreement: @agreement(roster),
  }
}

fn PlannedChild.agreement(self, roster: Roster) -> Agreement? {
  on = try @agreed_on
  (some(room_id), some(number)) = (@agreed_room_id, @agreement_number)
    else panic("constraints give each agreement a room and a number")
  Agreement {
    on,
    day: max(day_of(on), roster.period.start),
    room: roster.room_index(room_id),
    number,
  }
}
