// Decides whether a promised child may be enrolled, by comparing the outlooks from before and
// after.
import ./effort { Limits }
import ./outlook { is_ruled_out }
import ./roster { Roster }
import ./search { Guide }

pub type Refusal =
  // This promise is threatened, and enrolling it would threaten another that's kept now.
  | threatened

// `after` is the same center as `before`, with the promise that has this id enrolled. It isn't
// refused if a search gives up before it can tell.
pub fn check(before: Roster, after: Roster, id: Int, last_plan: Guide, limits: Limits = Limits {}) {
  claim if succeeds { spares_others(before, after, id, last_plan, limits) }
  claim if fails { is_ruled_out(outlook.assess(before, last_plan, limits), id) }

  if after.children.all(child => child.room is not none) { return }

  now = outlook.assess(before, last_plan, limits)
  if not now.rules_out(id) { return }

  then = outlook.assess(after, last_plan, limits)
  for threat in then.threats {
    other = threat.child.id
    if then.rules_out(other) and not now.threatens_promise(other) { fail Refusal.threatened }
  }
}

// If this promise was known to be threatened, each other is in the plan afterward, unless it was
// listed already or the search gave up on it.
pub spec fn spares_others(
  before: Roster,
  after: Roster,
  id: Int,
  last_plan: Guide,
  limits: Limits,
) -> Bool {
  (now, then) =
    (outlook.assess(before, last_plan, limits), outlook.assess(after, last_plan, limits))
  not is_ruled_out(now, id) or every child in after.children {
    child.room is not none
      or then.plan.roster.children.has(child)
      or (any threat in now.threats { threat.child.id == child.id })
      or (any threat in then.threats { threat.child == child and not is_ruled_out(then, child.id) })
  }
}
