// Reads a center's rows as the planner's Roster.
import error
import sql { Row }
import time { Date }
import server/db { Tx }
import ./access { Director }
import ./calendar { Months, Span, Weekday, day_at_age, day_of }
import ./centers
import ./roster { Child, Room, RoomIndex, Roster }

const max_children = 500

data PlannedChild is Row {
  id: Int,
  name: Text,
  born_on: Date,
  weekdays: List<Weekday>,
  room_id: Int?,
  last_day: Date?,
}

data PlannedRoom is Row {
  id: Int,
  name: Text,
  min_age_months: Months,
  max_age_months: Months,
  capacity: Size,
}

pub fn load_roster(director: Director, edit tx: Tx) -> Roster {
  center = centers.load(director, edit tx)
  today = center.today()
  rooms = tx.all<PlannedRoom>("select * from {director.rooms()} order by id")
  children = tx.all<PlannedChild>("""
    select * from {director.children()} where last_day is null or last_day >= {today} order by id
    """)

  end = day_at_age(today, center.planning_months)
  var roster = Roster {
    period: Span { start: day_of(today), end },
    rooms: rooms.map(room => Room {
      id: room.id,
      name: room.name,
      min_age: room.min_age_months,
      max_age: room.max_age_months,
      capacity: room.capacity,
    }),
    children: [],
  }

  roster.children = children.map(child => Child {
    id: child.id,
    name: child.name,
    born_on: child.born_on,
    weekdays: child.weekdays,
    room: child.room_id.map(id => room_index(roster, id)),
    attends: roster.attendance(child.born_on, today, child.last_day),
  })

  roster
}

fn room_index(roster: Roster, id: Int) -> RoomIndex {
  roster.rooms.find_where(room => room.id == id)
    else panic("a foreign key keeps a room in its center")
}

// Call this after a write that could affect who's in a room today. Failing undoes the write.
// Trouble on a later day isn't refused, since a director has to be able to record that a child
// stays longer.
pub fn check_today(director: Director, edit tx: Tx) {
  roster = load_roster(director, edit tx)
  if roster.children.size > max_children {
    fail error.conflict("A center may plan for {max_children} children.", code: "too_many_children")
  }

  for at, room in roster.rooms {
    inside = roster.children.filter(child => child.room == at)
    if inside.any(child => roster.period.start < day_at_age(child.born_on, room.min_age)) {
      fail error.conflict("A child would be too young for room {room.id}.", code: "too_young")
    }

    for weekday in Weekday.all {
      if inside.count(child => child.weekdays.has(weekday)) > room.capacity {
        fail error.conflict(
          "Room {room.id} would be over its capacity on {weekday}.",
          code: "room_full",
        )
      }
    }
  }
}
