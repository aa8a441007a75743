// Plans for everyone who's enrolled or promised. If they don't all fit, it says who's affected.
import ./calendar { Day, Span, day_at_age }
import ./effort { Effort, Limits }
import ./offer { possible_starts, with_applicant }
import ./plan { Plan, Route }
import ./roster { Child, ChildIndex, Roster }
import ./search { Guide, find_routes, guide_from }

pub data Outlook {
  // It has every enrolled child, and the agreed moves and promises that can be kept. An enrolled
  // child who will have no suitable room has `waits` here, and so still takes up a place.
  plan: Plan,
  // The children whose agreements the plan leaves out, in the order that those were made.
  threatened_moves: List<Child>,
  threats: List<Threat>,
  gave_up: GaveUp,
}

// A promise that the plan doesn't keep, and the day on which its child could start instead.
pub data Threat { child: Child, could_start: Day? }

// The first question on which a search gave up. They're asked in this order, and every answer
// before that one is exact. From there on, things may be better than they look: each agreed move
// and promise counts as threatened, and a wait or a later start may be longer or later than it need
// be.
pub type GaveUp = on_wait | on_agreed_move | on_promise(id: Int) | on_later_start | nowhere

pub fn Outlook.is_exact(self) -> Bool { @gave_up is :nowhere }

// Returns whether the waits and the threatened moves are exact, whatever came after them.
pub fn Outlook.are_moves_exact(self) -> Bool { @gave_up is not :on_wait | :on_agreed_move }

pub fn Outlook.threatens_move(self, id: Int) -> Bool {
  @threatened_moves.any(child => child.id == id)
}

pub fn Outlook.threatens_promise(self, id: Int) -> Bool {
  @threats.any(threat => threat.child.id == id)
}

// Returns whether the search has shown that this promise can't be kept.
pub fn Outlook.rules_out(self, id: Int) -> Bool {
  claim result == is_ruled_out(self, id)

  if not @are_moves_exact() { return false }
  for threat in @threats {
    if @gave_up == :on_promise(threat.child.id) { return false }
    if threat.child.id == id { return true }
  }

  false
}

// The promise is listed, and no search gave up on it or on anything that comes before it.
pub spec fn is_ruled_out(ahead: Outlook, id: Int) -> Bool {
  any at, threat in ahead.threats {
    threat.child.id == id and match ahead.gave_up {
      :on_wait | :on_agreed_move => false
      :on_promise(undecided) => every earlier in 0..=at {
        ahead.threats[earlier].child.id != undecided
      }
      :on_later_start | :nowhere => true
    }
  }
}

// Enrolled children come first, from the oldest down. Then come agreed moves, in the order that
// they were agreed, and then promises, in the roster's order.
pub fn assess(roster: Roster, last_plan: Guide, limits: Limits = Limits {}) -> Outlook {
  // The plan covers the whole period and the real rooms.
  claim result.plan.roster.period == roster.period and result.plan.roster.rooms == roster.rooms

  // Even if a search gives up, each promise is either in the plan, unchanged, or listed as a
  // threat.
  claim every child in roster.children {
    if child.room is none {
      result.plan.roster.children.has(child)
        or result.threats.map(threat => threat.child).has(child)
    }
  }

  // No enrolled child is left out of the plan, or changed in anything but their `waits`, except
  // that an agreement may be left out if it's listed as threatened.
  claim every child in roster.children {
    if child.room is not none {
      any planned in result.plan.roster.children {
        is_planned_as(child, planned, result.threatened_moves)
      }
    }
  }

  var effort = Effort(limits)
  var outcome = find_routes(roster, last_plan, edit effort)
  if outcome is :found(routes) {
    return Outlook {
      plan: search.checked(roster, routes),
      threatened_moves: [],
      threats: [],
      gave_up: :nowhere,
    }
  }

  enrolled =
    roster.children.filter(child => child.room is not none).sorted_by(child => child.born_on)

  // Starting afresh gives the same waits as if nothing were agreed, even if a search gives up.
  if enrolled.any(child => child.agreement is not none) {
    effort = Effort(limits)
    outcome = find_routes(without_agreements(roster), last_plan, edit effort)
  }

  unagreed = without_agreements(Roster { ..roster, children: enrolled })
  var draft = if outcome is :found(routes) {
    Draft.following(unagreed, guide_from(roster, routes), effort)
  } else {
    Draft.with_needed_waits(unagreed, last_plan, effort)
  }

  threatened_moves = draft.add_agreements(enrolled, last_plan)

  // With no wait and no move left out, following the last plan would only repeat the first search.
  promised = roster.children.filter(child => child.room is none)
  keeps_all = not promised.is_empty()
    and (draft.has_waits() or not threatened_moves.is_empty())
    and draft.adopt_as_last_planned(draft.with_promises(promised), last_plan)
  broken = if keeps_all { List<Child>() } else { draft.keep_promises(promised) }
  plan = search.checked(draft.roster, draft.routes)

  var threats = List<Threat>()
  for at, child in broken {
    invariant threats.map(threat => threat.child) == broken[..at]

    threats.push(Threat { child, could_start: draft.start_later(child) })
  }

  Outlook { plan, threatened_moves, threats, gave_up: draft.gave_up }
}

// Returns the positions of the children who have agreements.
fn in_order_agreed(children: [Child]) -> List<ChildIndex> {
  claim every at, child in children { child.agreement is none or result.has(at) }

  var agreed = List<ChildIndex>()
  for at, child in children {
    if child.agreement is not none { agreed.push(at) }
  }

  agreed.sorted_by(at => children[at].agreement?.number else panic("each has an agreement"))
}

fn without_agreements(roster: Roster) -> Roster {
  claim has_same_shape(result, roster)
  claim every at, child in roster.children {
    result.children[at] == Child { ..child, agreement: none }
  }

  Roster { ..roster, children: roster.children.map(child => Child { ..child, agreement: none }) }
}

pub spec fn is_same_child(a: Child, b: Child) -> Bool { a == Child { ..b, waits: a.waits } }

spec fn is_planned_as(child: Child, planned: Child, threatened_moves: [Child]) -> Bool {
  is_same_child(planned, child)
    or (is_same_child(planned, Child { ..child, agreement: none }) and threatened_moves.has(child))
}

spec fn has_same_shape(a: Roster, b: Roster) -> Bool {
  a.period == b.period and a.rooms == b.rooms and a.children.size == b.children.size
}

spec fn differs_only_in_waits(a: Roster, b: Roster) -> Bool {
  has_same_shape(a, b) and every at, child in a.children { is_same_child(child, b.children[at]) }
}

// A roster that has routes. More is asked of it bit by bit, and each demand is kept if it can be
// met.
type Draft {
  roster: Roster,
  routes: List<Route>,
  guide: Guide,
  effort: Effort,
  gave_up: GaveUp = :nowhere,
}

// The guide has to have routes that work for this roster.
fn Draft.following(take roster: Roster, take guide: Guide, take effort: Effort) -> Draft {
  routes = roster.children.map(child => guide.get(child.id) else panic("everyone has a route"))
  Draft { roster, routes, guide, effort }
}

fn Draft.with_needed_waits(take roster: Roster, take guide: Guide, take effort: Effort) -> Draft {
  claim differs_only_in_waits(result.roster, old roster)

  var draft = Draft.with_nobody_moving(roster, guide, effort)
  draft.move_on_time(0, draft.roster.children.size)
  draft
}

fn Draft.with_nobody_moving(take roster: Roster, take guide: Guide, take effort: Effort) -> Draft {
  claim differs_only_in_waits(result.roster, old roster)

  period = roster.period
  for edit child in roster.children { child.waits = [period] }

  // This search has no choices to make, and mustn't fail for lack of effort.
  var own_effort = Effort()
  :found(routes) = find_routes(roster, guide, edit own_effort)
    else panic("enrolled children fit in their present rooms")
  Draft { roster, routes, guide, effort }
}

fn Draft.has_waits(self) -> Bool { @roster.children.any(child => not child.waits.is_empty()) }

fn Draft.has_given_up(self) -> Bool { @gave_up is not :nowhere }

// Changes to this roster if the search finds it a plan. `if_undecided` is what it means if the
// search gives up. Leave that out when trying many demands at once, if each will then be tried by
// itself.
fn Draft.adopt(edit self, take roster: Roster, if_undecided: GaveUp = :nowhere) -> Bool {
  claim @roster == if result { old roster } else { old @roster }

  outcome = find_routes(roster, @guide, edit @effort)
  if outcome is :undecided and not @has_given_up() { @gave_up = if_undecided }
  :found(routes) = take outcome else return false
  @change_to(roster, routes)
  true
}

fn Draft.change_to(edit self, take roster: Roster, take routes: List<Route>) {
  // The next search starts from these routes, or it would have to solve their tight spots again.
  for id, route in guide_from(roster, routes) { @guide[id] = route }
  @roster = roster
  @routes = routes
}

// Like `adopt`, but follows the last offer's plan, with its own effort. That offer may have been
// planned around these same waits. The draft's guide has drifted from its plan, and without it the
// search could give up on moves and promises that it's known to keep.
fn Draft.adopt_as_last_planned(edit self, take roster: Roster, last_plan: Guide) -> Bool {
  claim @roster == if result { old roster } else { old @roster }

  if @has_given_up() { return false }

  :found(routes) =
    @effort.with_own_units(own => find_routes(roster, last_plan, edit own)) else return false
  @guide = last_plan
  @change_to(roster, routes)
  true
}

// Ends the waits of the children from `first` up to `end`, or shortens those that are needed.
// Most aren't, so it tries many at once.
fn Draft.move_on_time(edit self, first: Size, end: Size) {
  claim differs_only_in_waits(@roster, old @roster)

  var punctual = @roster
  for at in first..end { punctual.children[at].waits = [] }
  if first == end or @adopt(punctual) { return }
  if end - first == 1 { return @shorten_waits(first) }

  middle = (first + end) / 2

  // allow(may-not-terminate): each call has half as many children.
  @move_on_time(first, middle)
  @move_on_time(middle, end)
}

// A child can wait each time that they outgrow a room. Once they've moved to one that suits them,
// they don't wait again until they outgrow the next. So this bisects for each wait's end.
fn Draft.shorten_waits(edit self, child: Size) {
  claim differs_only_in_waits(@roster, old @roster)

  period = @roster.period
  born_on = @roster.children[child].born_on
  outgrown = @roster.rooms.map(room => day_at_age(born_on, room.max_age))
  var bounds = [period.start] + outgrown.filter(day => period.has(day)).sorted() + [period.end]
  bounds.dedup()

  for at in reverse 1..bounds.size {
    (start, end) = (bounds[at - 1], bounds[at])
    if @adopt_no_wait(child, Span { start, end }) { continue }

    // Every later search would give up too, and there may be hundreds for each child.
    if @effort.is_spent() and @has_given_up() { return }

    days = List.filled_by(end - start - 1, later => start + 1 + later)
    _ = days.partition_point(day => not @adopt_no_wait(child, Span { start: day, end }))
  }
}

// Tries to give the child a suitable room on these days.
fn Draft.adopt_no_wait(edit self, child: Size, days: Span) -> Bool {
  claim differs_only_in_waits(@roster, old @roster)

  var changed = @roster
  changed.children[child].waits = @roster.children[child].waits.flat_map(span => span.without(days))
  @adopt(changed, if_undecided: :on_wait)
}

// `enrolled` has the draft's children in the same order, with their agreements. This adds those
// that can be kept, and returns the children whose can't.
fn Draft.add_agreements(edit self, enrolled: [Child], last_plan: Guide) -> List<Child> {
  proved require enrolled.size == @roster.children.size and every at, child in enrolled {
    is_same_child(@roster.children[at], Child { ..child, agreement: none })
  }

  claim has_same_shape(@roster, old @roster)
  claim every at, child in enrolled { is_planned_as(child, @roster.children[at], result) }

  // No agreement changes anyone's wait.
  claim every at, child in @roster.children { child.waits == (old @roster).children[at].waits }

  agreed = in_order_agreed(enrolled)
  if agreed.is_empty() or @adopt_as_last_planned(@with_agreements(enrolled, agreed), last_plan) {
    return []
  }

  @keep_agreements(enrolled, agreed).map(at => enrolled[at])
}

spec fn only_gains_agreements(after: Roster, before: Roster, enrolled: [Child]) -> Bool {
  has_same_shape(after, before) and every at, child in before.children {
    after.children[at] == child
      or (enrolled.get(at) is some(agreeing)
        and after.children[at] == Child { ..child, agreement: agreeing.agreement })
  }
}

spec fn has_agreement(roster: Roster, enrolled: [Child], at: Int) -> Bool {
  roster.children.get(at) is some(planned)
    and enrolled.get(at) is some(child)
    and planned.agreement == child.agreement
}

fn Draft.with_agreements(self, enrolled: [Child], agreed: [ChildIndex]) -> Roster {
  claim only_gains_agreements(result, @roster, enrolled)
  claim every at in agreed { has_agreement(result, enrolled, at) }

  var roster = @roster
  for at in agreed { roster.children[at].agreement = enrolled[at].agreement }
  roster
}

// Adds each of these agreements that can be kept after those before it, and returns the others.
fn Draft.keep_agreements(edit self, enrolled: [Child], agreed: [ChildIndex]) -> List<ChildIndex> {
  claim only_gains_agreements(@roster, old @roster, enrolled)
  claim every at in agreed { has_agreement(@roster, enrolled, at) or result.has(at) }

  // As with promises, none can be called safe once a search has given up.
  if agreed.is_empty() or @has_given_up() { return agreed }

  with_all = @with_agreements(enrolled, agreed)
  if agreed.size == 1 {
    return if @adopt(with_all, if_undecided: :on_agreed_move) { [] } else { agreed }
  }

  if @adopt(with_all) { return [] }

  middle = agreed.size / 2

  // allow(may-not-terminate): each call has half as many agreements.
  dropped = @keep_agreements(enrolled, agreed[..middle])
  dropped + @keep_agreements(enrolled, agreed[middle..])
}

fn Draft.with_promises(self, promised: [Child]) -> Roster {
  Roster { ..@roster, children: @roster.children + promised }
}

// Adds each of these children who fits after those before them, and returns the others.
fn Draft.keep_promises(edit self, promised: [Child]) -> List<Child> {
  claim @roster.period == (old @roster).period and @roster.rooms == (old @roster).rooms
  claim every child in (old @roster).children { @roster.children.has(child) }
  claim every child in promised { @roster.children.has(child) or result.has(child) }

  // Once a search has given up, a place may only look free because whoever comes first for it was
  // left out. So no later promise can be called safe.
  if promised.is_empty() or @has_given_up() { return promised }

  with_all = @with_promises(promised)
  if promised.size == 1 {
    return if @adopt(with_all, if_undecided: :on_promise(promised[0].id)) { [] } else { promised }
  }

  if @adopt(with_all) { return [] }

  middle = promised.size / 2

  // allow(may-not-terminate): each call has half as many children.
  broken = @keep_promises(promised[..middle])
  broken + @keep_promises(promised[middle..])
}

// Adds the child from the earliest day that works, so that the next isn't suggested the same place.
fn Draft.start_later(edit self, child: Child) -> Day? {
  before = copy @roster
  days = possible_starts(before.period, child)
  days.get(
    days.partition_point(
      day => not @adopt(with_applicant(before, child, day), if_undecided: :on_later_start)
    )
  )
}
