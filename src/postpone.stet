// The search makes space one weekday at a time, so a child that it moved for a Monday may turn out
// not to be in the way, once another has moved for the Tuesday. This puts such moves off.
import ./calendar { Day, day_at_age }
import ./plan { Route, Step, room_on }
import ./roster { ChildIndex, RoomIndex, Roster }

// Each child stays in their room for as long as they can, and then goes to wherever `routes` has
// them on that day.
pub fn needless_moves(roster: Roster, routes: [Route]) -> List<Route> {
  var postponed = routes.map(route => route.filter(step => step.day < roster.period.start))
  for day in roster.period.start..roster.period.end {
    before = postponed.map(route => room_on(route, day))
    var after = routes.map(route => room_on(route, day))
    for (child, room) in moves_up(roster, before, after) {
      if can_stay(roster, after, child, room, day) { after[child] = room }
    }

    for child, room in after {
      if room != before[child] { postponed[child].push(Step { day, room }) }
    }
  }

  postponed
}

// Returns who moves up, and from which room. The lowest rooms come first, since a child who stays
// in one leaves a place above for another to stay in. In a room, the youngest is the first to stay.
fn moves_up(
  roster: Roster,
  before: [RoomIndex?],
  after: [RoomIndex?],
) -> List<(ChildIndex, RoomIndex)> {
  var moves = List<(ChildIndex, RoomIndex)>()
  for child, was in before {
    if was is some(from) and after[child] is some(to) and from != to { moves.push((child, from)) }
  }

  moves.sorted_by(
    ((child, from)) => (
      roster.rooms[from].max_age,
      roster.rooms[from].min_age,
      -roster.children[child].born_on.day_number(),
    )
  )
}

fn can_stay(
  roster: Roster,
  places: [RoomIndex?],
  at: ChildIndex,
  room: RoomIndex,
  day: Day,
) -> Bool {
  child = roster.children[at]
  if child.agreement?.day == day { return false }

  is_outgrown = day >= day_at_age(child.born_on, roster.rooms[room].max_age)
  if is_outgrown and not child.waits_on(day) { return false }

  child.weekdays.all(weekday => {
    var others = 0
    for other, place in places {
      if place == room and roster.children[other].weekdays.has(weekday) { others += 1 }
    }

    others < roster.rooms[room].capacity
  })
}
