// Looks for a route for every child. It goes forward in time, and moves a child only when it has
// to: when they start, outgrow their room or leave, when it was agreed, or when their room has too
// many children. That last move can crowd the room above, which is how a chain of moves is
// followed.
//
// Moving late loses no plan, since a child who could have moved up earlier can still do so. But
// which child moves, and where, does matter. So at a dead end the search goes back to the latest
// choice that helped to cause it, and tries another (conflict-directed backjumping).
import ./calendar { Day, Weekday, day_at_age }
import ./plan { Plan, Route, Step, room_on }
import ./postpone
import ./roster { Child, ChildIndex, RoomIndex, Roster }
import ./shortage { Need }

pub type Outcome = found(List<Route>) | impossible | undecided

// An earlier plan's routes, by child id. The search tries their moves first, so that a small change
// to the roster makes a small change to the plan.
pub type Guide = Map<Int, Route>

pub fn guide_from(roster: Roster, routes: [Route]) -> Guide {
  var guide = Map<Int, Route>()
  for at, child in roster.children { guide[child.id] = routes[at] }
  guide
}

// Packing weekdays into rooms is NP-hard, so a search has to be able to give up. This is the work
// that all of a request's searches may still do, where a unit is weighing one move or counting one
// child. Unlike a time limit, it gives the same answer however busy the machine is.
pub data Effort {
  left: Int = 10_000_000,
  // One search also gives up once it has undone this many moves, and leaves the rest for the next.
  max_moves_undone: Int = 20_000,
}

// With less than this left, searches give up sooner, so that a few hard questions don't leave the
// many easy ones unanswered.
const reserved_effort = 6_000_000

pub fn find_routes(roster: Roster, guide: Guide, edit effort: Effort) -> Outcome {
  if effort.left <= 0 { return :undecided }

  is_hurried = effort.left < reserved_effort
  max_moves_undone = if is_hurried { 200 } else { effort.max_moves_undone }
  var search = Search.new(roster, guide), counted_days = Set<Day>()
  while search.moves_undone < max_moves_undone {
    var choice = search.next_choice() else return :found(search.routes())
    effort.left -= 1 + choice.options.size
    if effort.left <= 0 { return :undecided }

    if choice.options.is_empty() and not counted_days.has(choice.day) {
      if search.is_short_on(choice.day, edit effort) { return :impossible }
      counted_days.add(choice.day)
    }

    while choice.options.is_empty() {
      choice = search.go_back(choice.blame) else return :impossible
    }

    search.take_best(choice)
  }

  if is_hurried { return :undecided }

  // It may have been stuck on one day, when a later one rules out every plan.
  for day in roster.period.start..roster.period.end {
    if search.is_short_on(day, edit effort) { return :impossible }
  }

  :undecided
}

// Routes that were found go through here before anyone is shown them or promised anything.
pub fn checked(take roster: Roster, routes: [Route]) -> Plan {
  needed = postpone.needless_moves(roster, routes)
  Plan.of(roster, needed) else panic("the search found routes that break a rule")
}

// ## The state of a search

// A position in `Search.trail`.
type TrailIndex = Size

// If `room` is none, the child leaves.
data Move { child: ChildIndex, room: RoomIndex? }

// One of the options has to happen on this day, unless one of the moves in `blame` is undone. The
// best option is the last.
data Choice { day: Day, options: List<Move>, blame: Set<TrailIndex> = Set() }

data Position {
  room: RoomIndex?,
  // When the child next has to start, move or leave.
  due: Day,
  moved_by: TrailIndex? = none,
}

// A move that was made, with what's needed to undo it and to try the others.
data Taken { move: Move, before: Position, rest: Choice }

type Search {
  roster: read Roster,
  guide: read Guide,
  // There's one for each child and room.
  windows: List<List<Window>>,
  positions: List<Position>,
  // For each room, who is in it, and how many of them come on each weekday.
  occupants: List<List<ChildIndex>>,
  headcounts: List<[Int; 5]>,
  trail: List<Taken> = [],
  moves_undone: Int = 0,
}

fn Search.new(roster: Roster, guide: Guide) -> Search {
  var search = Search {
    roster,
    guide,
    windows: roster.children.map(
      child => List.filled_by(roster.rooms.size, room => Window.new(roster, child, room))
    ),
    positions: roster.children.map(child => Position { room: none, due: child.attends.start }),
    occupants: List.filled(roster.rooms.size, List<ChildIndex>()),
    headcounts: List.filled(roster.rooms.size, [0; 5]),
  }

  for at, child in roster.children {
    if child.room is some(room) {
      search.put(at, Position { room, due: search.must_leave(at, room, roster.period.start) })
    }
  }

  search
}

fn Search.put(edit self, child: ChildIndex, position: Position) {
  weekdays = @roster.children[child].weekdays
  if @positions[child].room is some(room) {
    @occupants[room].retain(other => other != child)
    for weekday in weekdays { @headcounts[room][Int(weekday)] -= 1 }
  }

  if position.room is some(room) {
    @occupants[room].push(child)
    for weekday in weekdays { @headcounts[room][Int(weekday)] += 1 }
  }

  @positions[child] = position
}

fn Search.take_best(edit self, take choice: Choice) {
  move = choice.options.pop() else panic("a choice with no options is a dead end")
  due = if move.room is some(room) {
    @must_leave(move.child, room, choice.day)
  } else {
    @roster.period.end
  }

  @trail.push(Taken { move, before: @positions[move.child], rest: choice })
  @put(move.child, Position { room: move.room, due, moved_by: @trail.size - 1 })
}

// Undoes moves up to the latest one in `blame`, and returns what's left of its choice. Returns none
// if no move is to blame.
fn Search.go_back(edit self, blame: Set<TrailIndex>) -> Choice? {
  while @trail.pop() is some(taken) {
    @put(taken.move.child, taken.before)
    @moves_undone += 1
    if blame.has(@trail.size) {
      var choice = taken.rest
      choice.blame.extend(blame.filter(index => index < @trail.size).keys())
      return choice
    }
  }

  none
}

fn Search.routes(self) -> List<Route> {
  var routes = List.filled(@roster.children.size, List<Step>())
  for at, child in @roster.children {
    // A child's present room dates from before the period, since they may move on its first day.
    if child.room is some(room) {
      routes[at].push(Step { day: @roster.period.start - 1, room })
    }
  }

  for taken in @trail {
    routes[taken.move.child].push(Step { day: taken.rest.day, room: taken.move.room })
  }

  routes
}

// ## Where a child may go

// A child may be in a room from `start` up to `end`, and from `outgrown` on only if they overstay.
data Window { start: Day, outgrown: Day, end: Day }

fn Window.new(roster: Roster, child: Child, at: RoomIndex) -> Window {
  room = roster.rooms[at]
  usual = Window {
    start: day_at_age(child.born_on, room.min_age),
    outgrown: day_at_age(child.born_on, room.max_age),
    end: child.attends.end,
  }

  agreed = child.agreement else return usual
  if child.room == at {
    Window { ..usual, end: min(usual.end, agreed.day) }
  } else if agreed.room == at {
    Window { ..usual, start: max(usual.start, agreed.day) }
  } else if room.is_above(roster.rooms[agreed.room]) {
    Window { ..usual, start: max(usual.start, agreed.day + 1) }
  } else {
    Window { ..usual, start: usual.end }
  }
}

// Returns the day by which a child who's in the room on `day` has to be out of it.
fn Search.must_leave(self, child: ChildIndex, room: RoomIndex, day: Day) -> Day {
  var outgrown = max(day, @windows[child][room].outgrown)
  for span in @roster.children[child].overstays {
    if span.has(outgrown) { outgrown = span.end }
  }

  min(outgrown, @windows[child][room].end)
}

fn Search.suits(self, child: ChildIndex, room: RoomIndex, day: Day) -> Bool {
  @windows[child][room].start <= day < @must_leave(child, room, day)
}

// Returns the rooms that suit the child on this day, and that are above `from` if it's given.
fn Search.rooms_for(self, child: ChildIndex, from: RoomIndex?, day: Day) -> List<RoomIndex> {
  var rooms = List<RoomIndex>()
  for at, room in @roster.rooms {
    if from is some(current) and not room.is_above(@roster.rooms[current]) { continue }
    if @suits(child, at, day) { rooms.push(at) }
  }

  rooms
}

// Returns every room that some plan could have the child in on this day, if it had space.
fn Search.possible_rooms(self, child: ChildIndex, day: Day) -> List<RoomIndex> {
  first_room = @roster.children[child].room
  var rooms = @rooms_for(child, first_room, day)
  if first_room is some(room) and @suits(child, room, day) { rooms.push(room) }
  rooms
}

fn Search.moves_up(self, child: ChildIndex, day: Day) -> List<Move> {
  @rooms_for(child, @positions[child].room, day).map(room => Move { child, room })
}

fn Search.is_short_on(self, day: Day, edit effort: Effort) -> Bool {
  var needs = List<Need>()
  for at, child in @roster.children {
    if child.attends.has(day) {
      needs.push(Need { weekdays: child.weekdays, rooms: @possible_rooms(at, day) })
    }
  }

  effort.left -= needs.size
  shortage.is_short(@roster.rooms, needs)
}

// ## Choices

// Returns none once the whole period is planned.
fn Search.next_choice(self) -> Choice? {
  today = @trail.last()?.rest.day else @roster.period.start
  child = try @next_due()
  due = @positions[child].due

  // A room isn't crowded until everyone who's due to leave it today has gone.
  if due > today and @crowded_room() is some((room, weekday)) {
    return @make_space(room, weekday, today)
  }

  if due >= @roster.period.end { return none }
  if due >= @roster.children[child].attends.end {
    return Choice { day: due, options: [Move { child, room: none }] }
  }

  // Every room that suits a child is above one that they've outgrown, and an agreed move is their
  // first, so no earlier move is to blame.
  Choice { day: due, options: @ranked(@moves_up(child, due), due) }
}

// Of those who are due on the same day, the oldest goes first, and so makes space for the next.
fn Search.next_due(self) -> ChildIndex? {
  var next = try @positions.find_min_by(position => position.due)
  for at, position in @positions {
    if position.due == @positions[next].due
        and @roster.children[at].born_on < @roster.children[next].born_on {
      next = at
    }
  }

  next
}

fn Search.free_places(self, room: RoomIndex, weekday: Weekday) -> Int {
  @roster.rooms[room].capacity - @headcounts[room][Int(weekday)]
}

fn Search.crowded_room(self) -> (RoomIndex, Weekday)? {
  for room in 0..@roster.rooms.size {
    for weekday in Weekday.all {
      if @free_places(room, weekday) < 0 { return (room, weekday) }
    }
  }

  none
}

// One of the children who come on the crowded weekday has to move up.
fn Search.make_space(self, room: RoomIndex, weekday: Weekday, day: Day) -> Choice {
  var options = List<Move>(), blame = Set<TrailIndex>()
  for child in @occupants[room] {
    if not @roster.children[child].weekdays.has(weekday) { continue }

    moves = @moves_up(child, day)
    if @positions[child].moved_by is some(index) {
      if @had_room_no_higher(child, room, day) { blame.add(index) }

      // A child moves once in a day. Their other rooms are options of the choice that moved them.
      if @trail[index].rest.day == day {
        if not moves.is_empty() { blame.add(index) }
        continue
      }
    }

    options.append(moves)
  }

  Choice { day, options: @ranked(options, day), blame }
}

// Returns whether other choices could have left the child below this room today, or beside it.
fn Search.had_room_no_higher(self, child: ChildIndex, room: RoomIndex, day: Day) -> Bool {
  @possible_rooms(child, day)
    .any(other => other != room and not @roster.rooms[other].is_above(@roster.rooms[room]))
}

// ## Which option to try first
// This only affects which plan is found, and how soon.

fn Search.ranked(self, take options: List<Move>, day: Day) -> List<Move> {
  var ranked = options.map(move => (@rank(move, day), move))
  ranked.sort_by(((rank, _)) => rank)
  ranked.reversed().map(((_, move)) => move)
}

// Lower is better. After the guide's move comes the one whose effect ends soonest: a child who
// moves early only takes up an extra place until they would have had to move anyway.
fn Search.rank(self, move: Move, day: Day) -> (Bool, Day, Int, Int) {
  room = move.room else panic("leaving is never one of several options")
  child = @roster.children[move.child]
  is_guided = @guide.get(child.id) is some(route) and room_on(route, day) == room

  var effect_ends = day
  for at, other in @roster.rooms {
    if @roster.rooms[room].is_above(other) and @suits(move.child, at, day) {
      effect_ends = max(effect_ends, @must_leave(move.child, at, day))
    }
  }

  var full_weekdays = 0
  for weekday in child.weekdays {
    if @free_places(room, weekday) > 0 { continue }
    full_weekdays += 1
    effect_ends = max(effect_ends, @next_vacancy(room, weekday))
  }

  // Filling a room's quietest weekdays keeps whole weeks free for others.
  free_all_week = Weekday.all.sum(weekday => @free_places(room, weekday))
  unevenness = child.weekdays.sum(weekday => free_all_week - 5 * @free_places(room, weekday))

  (not is_guided, effect_ends, full_weekdays, unevenness)
}

fn Search.next_vacancy(self, room: RoomIndex, weekday: Weekday) -> Day {
  var day = @roster.period.end
  for child in @occupants[room] {
    due = @positions[child].due
    if due < day and @roster.children[child].weekdays.has(weekday) { day = due }
  }

  day
}
