// Decides whether a promised start may be moved, by comparing the outlooks from before and after.
import ./calendar { Span }
import ./effort { Limits }
import ./outlook { Outlook, is_ruled_out }
import ./roster { Child, Roster }
import ./search { Guide }

pub type Refusal =
  // The plan wouldn't keep the promise, or it would list new trouble for someone else.
  | no_place
  // A search gave up before it could tell.
  | undecided

// `moved` is the same center as `unmoved`, with another start for the promise that has this id.
pub fn check(
  unmoved: Roster,
  moved: Roster,
  id: Int,
  last_plan: Guide,
  limits: Limits = Limits {},
) {
  claim if succeeds {
    keeps_promise(outlook.assess(moved, last_plan, limits), moved, id)
  }

  claim if succeeds {
    adds_no_trouble(
      outlook.assess(moved, last_plan, limits),
      outlook.assess(unmoved, last_plan, limits),
    )
  }

  // No family loses its place: each is in the new plan, unless it was already known to have none.
  claim if succeeds {
    every child in moved.children {
      child.room is not none
        or outlook.assess(moved, last_plan, limits).plan.roster.children.has(child)
        or is_ruled_out(outlook.assess(unmoved, last_plan, limits), child.id)
    }
  }

  after = outlook.assess(moved, last_plan, limits)
  if after.threatens_promise(id) { fail refusal(is_certain: after.rules_out(id)) }

  // With no trouble at all, none can be new.
  waiting = after.plan.roster.children.filter(child => not child.waits.is_empty())
  if waiting.is_empty() and after.threatened_moves.is_empty() and after.threats.is_empty() {
    return
  }

  before = outlook.assess(unmoved, last_plan, limits)

  // Waits and agreed moves come before promises. So they only change if the old start had
  // stretched the period, and others then come first in the shorter one.
  if not waiting.all(child => already_waits(child, before))
      or not after.threatened_moves.all(child => before.threatens_move(child.id)) {
    fail refusal(is_certain: before.are_moves_exact())
  }

  for threat in after.threats {
    other = threat.child.id
    if not before.threatens_promise(other) { fail refusal(is_certain: after.rules_out(other)) }

    // If it was only listed because a search gave up, it may have had a place to lose.
    if not before.rules_out(other) { fail Refusal.undecided }
  }
}

// The plan has the promised child with this id as they are in the roster, start and all.
pub spec fn keeps_promise(ahead: Outlook, roster: Roster, id: Int) -> Bool {
  every child in roster.children {
    if child.id == id and child.room is none { ahead.plan.roster.children.has(child) }
  }
}

// Each threat was listed before, and so was each day that a child waits.
spec fn adds_no_trouble(after: Outlook, before: Outlook) -> Bool {
  no_new_threat = every threat in after.threats { is_ruled_out(before, threat.child.id) }
  no_new_threatened_move = every child in after.threatened_moves {
    any listed in before.threatened_moves { listed.id == child.id }
  }

  no_new_wait = every child in after.plan.roster.children { waits_are_listed(child, before) }
  no_new_threat and no_new_threatened_move and no_new_wait
}

spec fn waits_are_listed(child: Child, ahead: Outlook) -> Bool {
  child.waits.is_empty() or any listed in ahead.plan.roster.children {
    listed.id == child.id and every span in child.waits { is_inside_a_wait(span, listed) }
  }
}

spec fn is_inside_a_wait(span: Span, child: Child) -> Bool {
  any wait in child.waits { wait.start <= span.start and span.end <= wait.end }
}

fn refusal(is_certain: Bool) -> Refusal {
  if is_certain { :no_place } else { :undecided }
}

fn already_waits(child: Child, ahead: Outlook) -> Bool {
  claim if result { waits_are_listed(child, ahead) }

  listed = ahead.plan.roster.children.first_where(each => each.id == child.id) else return false
  child.waits.all(
    span => listed.waits.any(wait => wait.start <= span.start and span.end <= wait.end)
  )
}
