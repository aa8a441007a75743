// Plans for everyone who's enrolled or promised. If they don't all fit, it says who's affected.
import ./calendar { Day }
import ./commitments { add_agreements, add_promises, is_planned_as }
import ./draft { Draft, GaveUp }
import ./effort { Effort, Limits }
import ./plan { Plan }
import ./roster { Child, Roster, possible_starts, with_applicant }
import ./search { Guide, find_routes }
import ./waits

pub data Outlook {
  // It has every enrolled child, and the agreed moves and promises that can be kept. An enrolled
  // child who will have no suitable room has `waits` here, and so still takes up a place.
  plan: Plan,
  // The children whose agreements the plan leaves out, in the order that those were made.
  threatened_moves: List<Child>,
  threats: List<Threat>,
  gave_up: GaveUp,
}

// A promise that the plan doesn't keep, and the day on which its child could start instead.
pub data Threat { child: Child, could_start: Day? }

pub fn Outlook.is_exact(self) -> Bool { @gave_up is :nowhere }

// Returns whether the waits and the threatened moves are exact, whatever came after them.
pub fn Outlook.are_moves_exact(self) -> Bool { @gave_up is not :on_wait | :on_agreed_move }

pub fn Outlook.threatens_move(self, id: Int) -> Bool {
  @threatened_moves.any(child => child.id == id)
}

pub fn Outlook.threatens_promise(self, id: Int) -> Bool {
  @threats.any(threat => threat.child.id == id)
}

// Returns whether the search has shown that this promise can't be kept.
pub fn Outlook.rules_out(self, id: Int) -> Bool {
  claim result == is_ruled_out(self, id)

  if not @are_moves_exact() { return false }
  for threat in @threats {
    if @gave_up == :on_promise(threat.child.id) { return false }
    if threat.child.id == id { return true }
  }

  false
}

// The promise is listed, and no search gave up on it or on anything that comes before it.
pub spec fn is_ruled_out(ahead: Outlook, id: Int) -> Bool {
  any at, threat in ahead.threats {
    threat.child.id == id and match ahead.gave_up {
      :on_wait | :on_agreed_move => false
      :on_promise(undecided) => every earlier in 0..=at {
        ahead.threats[earlier].child.id != undecided
      }
      :on_later_start | :nowhere => true
    }
  }
}

// Enrolled children come first, from the oldest down. Then come agreed moves, in the order that
// they were agreed, and then promises, in the roster's order.
pub fn assess(roster: Roster, last_plan: Guide, limits: Limits = Limits {}) -> Outlook {
  // The plan covers the whole period and the real rooms.
  claim result.plan.roster.period == roster.period and result.plan.roster.rooms == roster.rooms

  // Even if a search gives up, each promise is either in the plan, unchanged, or listed as a
  // threat.
  claim every child in roster.children {
    if child.room is none {
      result.plan.roster.children.has(child)
        or result.threats.map(threat => threat.child).has(child)
    }
  }

  // No enrolled child is left out of the plan, or changed in anything but their `waits`, except
  // that an agreement may be left out if it's listed as threatened.
  claim every child in roster.children {
    if child.room is not none {
      any planned in result.plan.roster.children {
        is_planned_as(child, planned, result.threatened_moves)
      }
    }
  }

  var effort = Effort(limits)
  if find_routes(roster, last_plan, edit effort) is :found(routes) {
    return Outlook {
      plan: search.checked(roster, routes),
      threatened_moves: [],
      threats: [],
      gave_up: :nowhere,
    }
  }

  enrolled =
    roster.children.filter(child => child.room is not none).sorted_by(child => child.born_on)
  promised = roster.children.filter(child => child.room is none)

  var draft = waits.first_draft(roster, enrolled, last_plan, effort)
  threatened_moves = add_agreements(edit draft, enrolled, last_plan)
  left_out =
    add_promises(edit draft, promised, last_plan, keeps_every_move: threatened_moves.is_empty())

  // Later starts are only suggestions, so the plan is taken before they're added.
  plan = search.checked(draft.roster, draft.routes)
  threats = suggest_later_starts(edit draft, left_out)
  Outlook { plan, threatened_moves, threats, gave_up: draft.gave_up }
}

fn suggest_later_starts(edit draft: Draft, left_out: [Child]) -> List<Threat> {
  claim result.map(threat => threat.child) == left_out

  var threats = List<Threat>()
  for child in left_out {
    threats.push(Threat { child, could_start: start_later(edit draft, child) })
  }

  threats
}

// Adds the child from the earliest day that works, so that the next isn't suggested the same place.
fn start_later(edit draft: Draft, child: Child) -> Day? {
  before = copy draft.roster
  days = possible_starts(before.period, child)
  too_early = days.partition_point(
    day => not draft.adopt(with_applicant(before, child, day), if_undecided: :on_later_start)
  )
  days.get(too_early)
}
