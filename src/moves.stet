// Reads a plan as a list of moves, and finds the chains of moves that a child's place depends on.
import ./calendar { Day, Weekday }
import ./plan { Plan, room_before, room_on }
import ./roster { ChildIndex, RoomIndex }

// A start has no `from`, and a departure has no `to`.
pub data Move { day: Day, child: ChildIndex, from: RoomIndex?, to: RoomIndex? }

// A plan only has the agreements that it keeps.
pub fn Move.is_agreed(self, plan: Plan) -> Bool {
  agreed = plan.roster.children[@child].agreement else return false
  @day == agreed.day and @to == agreed.room
}

// On each day the oldest child is listed first, which is the order in which a chain unfolds.
pub fn all_in(plan: Plan) -> List<Move> {
  // Each move is one that the checked plan makes.
  claim every move in result { is_made(plan, move) }

  // Whenever the plan changes a child's room, a move says so.
  claim every child, route in plan.routes {
    every day in plan.roster.period.start..plan.roster.period.end {
      if room_before(route, day) != room_on(route, day) {
        any move in result { move.child == child and move.day == day }
      }
    }
  }

  var moves = List<Move>()
  for child, route in plan.routes {
    for step in route {
      if plan.roster.period.has(step.day) {
        moves.push(Move { day: step.day, child, from: room_before(route, step.day), to: step.room })
      }
    }
  }

  moves.sorted_by(move => (move.day, plan.roster.children[move.child].born_on))
}

spec fn is_made(plan: Plan, move: Move) -> Bool {
  plan.roster.period.start <= move.day < plan.roster.period.end
    and plan.routes.get(move.child) is some(route)
    and move.from == room_before(route, move.day)
    and move.to == room_on(route, move.day)
}

// Returns the child's start and moves up, the moves that open a place for each of those, the moves
// that open a place for these, and so on.
pub fn behind(plan: Plan, child: ChildIndex) -> List<Move> {
  claim every move in result { is_made(plan, move) }

  moves = all_in(plan)
  var to_explain = moves.filter(move => move.child == child and move.to is not none)
  var needed = Set<Move>()
  while to_explain.pop() is some(move) {
    if needed.has(move) { continue }
    needed.add(move)

    room = move.to else continue
    for weekday in plan.roster.children[move.child].weekdays {
      to_explain.append(openers(plan, moves, room, weekday, move.day))
    }
  }

  moves.filter(move => needed.has(move))
}

// Returns the moves out of a room that let someone join it on this day. If it then has places to
// spare, that many of the latest weren't needed. Moves on the same day count equally.
fn openers(plan: Plan, moves: [Move], room: RoomIndex, weekday: Weekday, day: Day) -> List<Move> {
  children = plan.roster.children
  var spare: Int = plan.roster.rooms[room].capacity
  for at, child in children {
    if child.weekdays.has(weekday) and room_on(plan.routes[at], day) == room { spare -= 1 }
  }

  exits = moves.filter(
    move => move.from == room and move.day <= day and children[move.child].weekdays.has(weekday)
  )
  last_needed = exits.get(exits.size - 1 - spare) else return []
  exits.filter(move => move.day == last_needed.day)
}
