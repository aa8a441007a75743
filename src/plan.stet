// A plan says which room each child is in on each day. The search only proposes one. This module
// decides whether it keeps the rules, and is the only one that can make a Plan.
import ./calendar { Day, Span, Weekday, day_at_age }
import ./roster { Child, Room, RoomIndex, Roster }

// From this day on, a child is in this room, or has left if it's none.
pub data Step { day: Day, room: RoomIndex? }

// One child's steps, in order.
pub type Route = List<Step>

pub fn room_on(route: [Step], day: Day) -> RoomIndex? {
  step = try route.last_where(each => each.day <= day)
  step.room
}

// Returns where the child is before any step that they take on this day.
pub fn room_before(route: [Step], day: Day) -> RoomIndex? {
  claim if day > Int.min_value() { result == room_on(route, day - 1) }

  step = try route.last_where(each => each.day < day)
  step.room
}

// It has a route for each of the roster's children, in the same order.
pub type Plan { pub readonly roster: Roster, pub readonly routes: List<Route> }
  claim @routes.size == @roster.children.size

  // No room has more children than its capacity, for any weekday, on any day.
  claim every day in @roster.period.start..@roster.period.end {
    every weekday: Weekday { has_no_crowded_room(@roster, @routes, day, weekday) }
  }

  // On each day that a child attends, they have a room that suits their age.
  claim every day in @roster.period.start..@roster.period.end {
    every at, child in @roster.children {
      if child.attends.start <= day < child.attends.end {
        has_suitable_room(@roster.rooms, child, @routes[at], day)
      }
    }
  }

  // Each child sets out from the room that they're in today, and takes at most one step in a day.
  claim every at, child in @roster.children {
    room_before(@routes[at], @roster.period.start) == child.room and is_in_order(@routes[at])
  }

  // A child has no room on a day that they don't attend. From one day to the next, they stay where
  // they are or move up.
  claim every day in @roster.period.start..@roster.period.end {
    every at, child in @roster.children {
      if room_on(@routes[at], day) is some(room) {
        child.attends.start <= day < child.attends.end
          and stays_or_rises(@roster.rooms, room_before(@routes[at], day), room)
      }
    }
  }

  // A child with an agreement is in their present room on each day that they attend before it, and
  // in the agreed room on its day.
  claim every at, child in @roster.children {
    every day in @roster.period.start..@roster.period.end {
      keeps_agreement(child, @routes[at], day)
    }
  }

spec fn keeps_agreement(child: Child, route: Route, day: Day) -> Bool {
  agreed = child.agreement else return true
  if day < child.attends.start or day >= child.attends.end { return true }
  (day >= agreed.day or room_on(route, day) == child.room)
    and (day != agreed.day or room_on(route, day) == agreed.room)
}

pub spec fn is_in_order(route: [Step]) -> Bool {
  every later in 0..route.size {
    every earlier in 0..later { route[earlier].day < route[later].day }
  }
}

spec fn stays_or_rises(rooms: [Room], before: RoomIndex?, after: RoomIndex) -> Bool {
  was = before else return true
  was == after
    or (rooms.get(was) is some(from)
      and rooms.get(after) is some(to)
      and (to.max_age > from.max_age or (to.max_age == from.max_age and to.min_age > from.min_age)))
}

spec fn headcount(
  children: [Child],
  routes: [Route],
  room: Int,
  day: Day,
  weekday: Weekday,
) -> Int {
  last = children.last() else return 0
  at = children.size - 1
  is_there = last.weekdays.has(weekday)
    and routes.get(at) is some(route)
    and room_on(route, day) is some(theirs)
    and theirs == room
  headcount(children[..at], routes, room, day, weekday) + if is_there { 1 } else { 0 }
}

spec fn has_no_crowded_room(roster: Roster, routes: [Route], day: Day, weekday: Weekday) -> Bool {
  every at, room in roster.rooms {
    headcount(roster.children, routes, at, day, weekday) <= room.capacity
  }
}

spec fn has_suitable_room(rooms: [Room], child: Child, route: Route, day: Day) -> Bool {
  room_on(route, day) is some(index)
    and rooms.get(index) is some(room)
    and day >= day_at_age(child.born_on, room.min_age)
    and (day < day_at_age(child.born_on, room.max_age)
      or any span in child.waits { span.start <= day < span.end })
}

// Returns none if the routes break a rule.
pub fn Plan.of(take roster: Roster, take routes: List<Route>) -> Plan? {
  claim if result is some(plan) { plan.roster == old roster }

  if routes.size != roster.children.size { return none }

  starts_from_today = every at, child in roster.children {
    room_before(routes[at], roster.period.start) == child.room and has_steps_in_order(routes[at])
  }

  keeps_agreements = every at, child in roster.children {
    goes_as_agreed(roster.period, child, routes[at])
  }

  if not starts_from_today or not keeps_agreements { return none }

  keeps_rules = every day in roster.period.start..roster.period.end {
    everyone_has_a_room(roster, routes, day)
      and everyone_stays_or_rises(roster, routes, day)
      and Weekday.all.all(weekday => rooms_have_space(roster, routes, day, weekday))
  }

  if keeps_rules { Plan { roster, routes } } else { none }
}

fn has_steps_in_order(route: [Step]) -> Bool {
  claim result == is_in_order(route)

  every later in 0..route.size {
    every earlier in 0..later { route[earlier].day < route[later].day }
  }
}

fn everyone_stays_or_rises(roster: Roster, routes: [Route], day: Day) -> Bool {
  require routes.size == roster.children.size
  claim if result {
    every at, child in roster.children {
      if room_on(routes[at], day) is some(room) {
        child.attends.start <= day < child.attends.end
          and stays_or_rises(roster.rooms, room_before(routes[at], day), room)
      }
    }
  }

  every at, child in roster.children {
    room_on(routes[at], day) is not some(room)
      or (child.attends.has(day) and may_follow(roster.rooms, room_before(routes[at], day), room))
  }
}

fn may_follow(rooms: [Room], before: RoomIndex?, after: RoomIndex) -> Bool {
  claim result == stays_or_rises(rooms, before, after)

  was = before else return true
  was == after
    or (rooms.get(was) is some(from) and rooms.get(after) is some(to) and to.is_above(from))
}

fn goes_as_agreed(period: Span, child: Child, route: Route) -> Bool {
  claim result == every day in period.start..period.end { keeps_agreement(child, route, day) }

  agreed = child.agreement else return true
  every day in period.start..period.end {
    day > agreed.day
      or not child.attends.has(day)
      or room_on(route, day) == if day < agreed.day { child.room } else { agreed.room }
  }
}

fn everyone_has_a_room(roster: Roster, routes: [Route], day: Day) -> Bool {
  require routes.size == roster.children.size
  claim if result {
    every at, child in roster.children {
      if child.attends.start <= day < child.attends.end {
        has_suitable_room(roster.rooms, child, routes[at], day)
      }
    }
  }

  every at, child in roster.children {
    not child.attends.has(day) or is_suitable(roster.rooms, child, routes[at], day)
  }
}

fn is_suitable(rooms: [Room], child: Child, route: Route, day: Day) -> Bool {
  claim result == has_suitable_room(rooms, child, route, day)

  index = room_on(route, day) else return false
  room = rooms.get(index) else return false
  if day < day_at_age(child.born_on, room.min_age) { return false }
  day < day_at_age(child.born_on, room.max_age) or child.waits_on(day)
}

fn rooms_have_space(roster: Roster, routes: [Route], day: Day, weekday: Weekday) -> Bool {
  require routes.size == roster.children.size
  claim if result { has_no_crowded_room(roster, routes, day, weekday) }

  var counts = List.filled(roster.rooms.size, 0)
  for at, child in roster.children {
    invariant every room, count in counts {
      count == headcount(roster.children[..at], routes, room, day, weekday) and 0 <= count <= at
    }

    if child.weekdays.has(weekday) and room_on(routes[at], day) is some(room) {
      if room >= counts.size { return false }
      counts[room] += 1
    }
  }

  every at, room in roster.rooms { counts[at] <= room.capacity }
}
