// Looks for a route for every child. It goes forward in time, and moves a child only when it has
// to: when they start, outgrow their room or leave, when it was agreed, or when their room has too
// many children. That last move can crowd the room above, which is how a chain of moves is
// followed.
//
// Moving late loses no plan, since a child who could have moved up earlier can still do so. But
// which child moves, and where, does matter. So at a dead end the search goes back to the latest
// choice that helped to cause it, and tries another (conflict-directed backjumping).
import bitset { BitSet }
import masks
import time { Date }
import ./agenda { Agenda }
import ./calendar { Day, Weekday, age_on, date_of, day_at_age }
import ./effort { Effort }
import ./plan { Plan, Route, Step, room_on }
import ./postpone
import ./room_sets { RoomSet, RoomSets, each_room, just }
import ./roster { ChildIndex, RoomIndex, Roster }
import ./shortage { Need }

pub type Outcome = found(List<Route>) | impossible | undecided

// An earlier plan's routes, by child id. The search tries their moves first, so that a small change
// to the roster makes a small change to the plan.
pub type Guide = Map<Int, Route>

pub fn guide_from(roster: Roster, routes: [Route]) -> Guide {
  var guide = Map<Int, Route>()
  for at, child in roster.children { guide[child.id] = routes[at] }
  guide
}

const steps_to_set_up_a_child = 25

pub fn find_routes(roster: Roster, guide: Guide, edit effort: Effort) -> Outcome {
  if effort.is_spent() { return :undecided }

  (is_hurried, max_moves_undone) = (effort.is_hurried(), effort.max_moves_undone())
  effort.spend_steps(steps_to_set_up_a_child * roster.children.size)
  var search = Search.new(roster, guide), counted_days = Set<Day>()
  while search.moves_undone < max_moves_undone {
    var choice = search.next_choice(edit effort) else return :found(search.routes())
    effort.spend_units(1 + choice.options.size)
    if effort.is_spent() { return :undecided }

    if choice.options.is_empty() and not counted_days.has(choice.day) {
      if search.is_short_on(choice.day, edit effort) { return :impossible }
      counted_days.add(choice.day)
    }

    while choice.options.is_empty() {
      choice = search.go_back(choice.blame) else return :impossible
    }

    search.take_best(choice)
  }

  if is_hurried { return :undecided }

  // It may have been stuck on one day, when a later one rules out every plan.
  for day in roster.period.start..roster.period.end {
    if search.is_short_on(day, edit effort) { return :impossible }
  }

  :undecided
}

// Routes that were found go through here before anyone is shown them or promised anything.
pub fn checked(take roster: Roster, routes: [Route]) -> Plan {
  needed = postpone.needless_moves(roster, routes)
  Plan.of(roster, needed) else panic("the search found routes that break a rule")
}

// ## The state of a search

// A position in `Search.trail`.
type TrailIndex = Size

// If `room` is none, the child leaves.
data Move { child: ChildIndex, room: RoomIndex? }

// One of the options has to happen on this day, unless one of the moves in `blame` is undone. The
// best option is the last.
data Choice { day: Day, options: List<Move>, blame: BitSet = BitSet() }

data Position {
  room: RoomIndex?,
  // When the child next has to start, move or leave.
  due: Day,
  moved_by: TrailIndex? = none,
}

// A move that was made, with what's needed to undo it and to try the others.
data Taken { move: Move, before: Position, rest: Choice }

type Search {
  roster: read Roster,
  guide: read Guide,
  sets: RoomSets,
  positions: List<Position>,
  agenda: Agenda,
  // For each room, who is in it, and how many of them come on each weekday.
  occupants: List<List<ChildIndex>>,
  headcounts: List<[Int; 5]>,
  crowded: RoomSet = 0,
  trail: List<Taken> = [],
  moves_undone: Int = 0,
}

fn Search.new(roster: Roster, guide: Guide) -> Search {
  var search = Search {
    roster,
    guide,
    sets: RoomSets(roster.rooms),
    positions: roster.children.map(child => Position { room: none, due: child.attends.start }),
    agenda: Agenda(roster.children),
    occupants: List.filled(roster.rooms.size, List<ChildIndex>()),
    headcounts: List.filled(roster.rooms.size, [0; 5]),
  }

  for at, child in roster.children {
    if child.room is some(room) {
      search.put(at, Position { room, due: search.must_leave(at, room, roster.period.start) })
    }
  }

  search
}

fn Search.put(edit self, child: ChildIndex, position: Position) {
  if @positions[child].room is some(room) {
    _ = @occupants[room].remove(@occupants[room].find(child) else panic("they're in that room"))
    @count(child, room, -1)
  }

  if position.room is some(room) {
    @occupants[room].push(child)
    @count(child, room, 1)
  }

  @positions[child] = position
  @agenda.set(child, position.due)
}

fn Search.count(edit self, child: ChildIndex, room: RoomIndex, change: Int) {
  for weekday in @roster.children[child].weekdays { @headcounts[room][Int(weekday)] += change }
  is_crowded = @headcounts[room].any(count => count > @roster.rooms[room].capacity)
  @crowded = if is_crowded { @crowded | just(room) } else { @crowded & ~just(room) }
}

fn Search.take_best(edit self, take choice: Choice) {
  move = choice.options.pop() else panic("a choice with no options is a dead end")
  due = if move.room is some(room) {
    @must_leave(move.child, room, choice.day)
  } else {
    @roster.period.end
  }

  @trail.push(Taken { move, before: @positions[move.child], rest: choice })
  @put(move.child, Position { room: move.room, due, moved_by: @trail.size - 1 })
}

// Undoes moves up to the latest one in `blame`, and returns what's left of its choice. Returns none
// if no move is to blame.
fn Search.go_back(edit self, blame: BitSet) -> Choice? {
  while @trail.pop() is some(taken) {
    @put(taken.move.child, taken.before)
    @moves_undone += 1
    if blame.has(@trail.size) {
      var choice = taken.rest
      choice.blame.add_all(blame)
      choice.blame.remove(@trail.size)
      return choice
    }
  }

  none
}

fn Search.routes(self) -> List<Route> {
  var routes = List.filled(@roster.children.size, List<Step>())
  for at, child in @roster.children {
    // A child's present room dates from before the period, since they may move on its first day.
    if child.room is some(room) {
      routes[at].push(Step { day: @roster.period.start - 1, room })
    }
  }

  for taken in @trail {
    routes[taken.move.child].push(Step { day: taken.rest.day, room: taken.move.room })
  }

  routes
}

// ## Where a child may go

// Returns the day by which a child who's in the room on `day` has to be out of it.
fn Search.must_leave(self, at: ChildIndex, room: RoomIndex, day: Day) -> Day {
  child = @roster.children[at]
  var outgrown = max(day, day_at_age(child.born_on, @roster.rooms[room].max_age))
  for span in child.waits {
    if span.has(outgrown) { outgrown = span.end }
  }

  end = min(outgrown, child.attends.end)
  if child.agreement is some(agreed) and child.room == room { min(end, agreed.day) } else { end }
}

// Returns the rooms that suit the child on this day, and that their agreement allows. `date` is the
// day's, which is too slow to work out for each child.
fn Search.suitable_rooms(self, at: ChildIndex, day: Day, date: Date) -> RoomSet {
  child = @roster.children[at]
  if day >= child.attends.end { return 0 }

  rooms = @sets.for_age(age_on(child.born_on, date), may_wait: child.waits_on(day))
  agreed = child.agreement else return rooms
  present = just(child.room else panic("only an enrolled child has an agreement"))
  if day < agreed.day { return rooms & present }

  onward = if day == agreed.day { 0 } else { @sets.above[agreed.room] }
  rooms & (just(agreed.room) | onward) & ~present
}

// Returns those of the suitable rooms that some plan could have the child in, if they had space.
fn Search.possible_rooms(self, child: ChildIndex, suitable: RoomSet) -> RoomSet {
  first = @roster.children[child].room else return suitable
  suitable & (just(first) | @sets.above[first])
}

// Returns those of the suitable rooms that the child could move to from where they are.
fn Search.rooms_up(self, child: ChildIndex, suitable: RoomSet) -> RoomSet {
  suitable & @sets.above[@positions[child].room else return suitable]
}

fn Search.is_short_on(self, day: Day, edit effort: Effort) -> Bool {
  date = date_of(day)
  var needs = List<Need>()
  for at, child in @roster.children {
    if child.attends.has(day) {
      rooms = @possible_rooms(at, @suitable_rooms(at, day, date))
      needs.push(Need { weekdays: child.weekdays, rooms })
    }
  }

  effort.spend_units(needs.size)
  shortage.is_short(@roster.rooms, @sets, needs)
}

// ## Choices

// Returns none once the whole period is planned.
fn Search.next_choice(self, edit effort: Effort) -> Choice? {
  today = @trail.last()?.rest.day else @roster.period.start
  child = try @agenda.next()
  due = @positions[child].due

  // A room isn't crowded until everyone who's due to leave it today has gone.
  if due > today and @crowded_room() is some((room, weekday)) {
    return @make_space(room, weekday, today, edit effort)
  }

  if due >= @roster.period.end { return none }
  if due >= @roster.children[child].attends.end {
    return Choice { day: due, options: [Move { child, room: none }] }
  }

  // Every room that suits a child is above one that they've outgrown, and an agreed move is their
  // first, so no earlier move is to blame.
  var options = List<Move>()
  rooms = @rooms_up(child, @suitable_rooms(child, due, date_of(due)))
  each_room(rooms, room => options.push(Move { child, room }))
  Choice { day: due, options: @ranked(options, due, edit effort) }
}

fn Search.free_places(self, room: RoomIndex, weekday: Weekday) -> Int {
  @roster.rooms[room].capacity - @headcounts[room][Int(weekday)]
}

fn Search.crowded_room(self) -> (RoomIndex, Weekday)? {
  if @crowded == 0 { return none }
  room = masks.first_set_bit(@crowded)
  (room, try Weekday.all.first_where(weekday => @free_places(room, weekday) < 0))
}

// One of the children who come on the crowded weekday has to move up.
fn Search.make_space(
  self,
  room: RoomIndex,
  weekday: Weekday,
  day: Day,
  edit effort: Effort,
) -> Choice {
  effort.spend_steps(@occupants[room].size)

  date = date_of(day)
  no_higher = ~(just(room) | @sets.above[room])
  var options = List<Move>(), blame = BitSet()
  for child in @occupants[room] {
    if not @roster.children[child].weekdays.has(weekday) { continue }

    suitable = @suitable_rooms(child, day, date)
    rooms = suitable & @sets.above[room]
    if @positions[child].moved_by is some(index) {
      // Other choices could have left the child below this room today, or beside it.
      if (@possible_rooms(child, suitable) & no_higher) != 0 { blame.add(index) }

      // A child moves once in a day. Their other rooms are options of the choice that moved them.
      if @trail[index].rest.day == day {
        if rooms != 0 { blame.add(index) }
        continue
      }
    }

    each_room(rooms, to => options.push(Move { child, room: to }))
  }

  Choice { day, options: @ranked(options, day, edit effort), blame }
}

// ## Which option to try first
// This only affects which plan is found, and how soon.

fn Search.ranked(self, take options: List<Move>, day: Day, edit effort: Effort) -> List<Move> {
  if options.size <= 1 { return options }

  date = date_of(day)
  var vacancies = List<[Day; 5]?>.filled(@roster.rooms.size, none)
  var ranked = options.map(move => (@rank(move, day, date, edit vacancies), move))
  for room, found in vacancies {
    if found is not none { effort.spend_steps(@occupants[room].size) }
  }

  ranked.sort_by(((rank, _)) => rank)
  ranked.reversed().map(((_, move)) => move)
}

// Lower is better. After the guide's move comes the one whose effect ends soonest: a child who
// moves early only takes up an extra place until they would have had to move anyway. `vacancies`
// keeps each room's, for the next option.
fn Search.rank(
  self,
  move: Move,
  day: Day,
  date: Date,
  edit vacancies: [[Day; 5]?],
) -> (Bool, Day, Int, Int) {
  room = move.room else panic("leaving is never one of several options")
  child = @roster.children[move.child]
  is_guided = @guide.get(child.id) is some(route) and room_on(route, day) == room

  var effect_ends = day
  lower = @suitable_rooms(move.child, day, date) & @sets.below[room]
  if @sets.highest(lower) is some(last) { effect_ends = @must_leave(move.child, last, day) }

  var full_weekdays = 0
  for weekday in child.weekdays {
    if @free_places(room, weekday) > 0 { continue }
    full_weekdays += 1
    next = vacancies[room] else @next_vacancies(room)
    vacancies[room] = next
    effect_ends = max(effect_ends, next[Int(weekday)])
  }

  // Filling a room's quietest weekdays keeps whole weeks free for others.
  free_all_week = Weekday.all.sum(weekday => @free_places(room, weekday))
  unevenness = child.weekdays.sum(weekday => free_all_week - 5 * @free_places(room, weekday))

  (not is_guided, effect_ends, full_weekdays, unevenness)
}

// Returns the day on which a place next opens in this room, for each weekday.
fn Search.next_vacancies(self, room: RoomIndex) -> [Day; 5] {
  var days = [@roster.period.end; 5]
  for child in @occupants[room] {
    for weekday in @roster.children[child].weekdays {
      days[Int(weekday)] = min(days[Int(weekday)], @positions[child].due)
    }
  }

  days
}
