// Decides whether a promised start may be moved, by comparing the reports from before and after.
import ./outlook { Outlook, Threat }
import ./roster { Child, Roster }
import ./search { Effort, Guide }

pub type Refusal =
  // The plan wouldn't keep the promise, or it would list new trouble for someone else.
  | no_place
  // A search gave up before it could tell.
  | undecided

// `moved` is the same center as `unmoved`, with another start for the promise that has this id.
pub fn check(
  unmoved: Roster,
  moved: Roster,
  id: Int,
  last_plan: Guide,
  allowed: Effort = Effort {},
) {
  after = outlook.assess(moved, last_plan, allowed)
  if threat_to(after, id) is some(own) { fail refusal(is_certain: own.is_certain) }

  // With no trouble at all, none can be new.
  waiting = after.plan.roster.children.filter(child => not child.overstays.is_empty())
  if waiting.is_empty() and after.threatened_moves.is_empty() and after.threats.is_empty() {
    return
  }

  before = outlook.assess(unmoved, last_plan, allowed)

  // Waits and agreed moves come before promises. So they only change if the old start had
  // stretched the period, and others then come first in the shorter one.
  if not waiting.all(child => already_waits(child, before))
      or not after.threatened_moves.all(child => has_threatened_move(before, child.id)) {
    fail refusal(is_certain: before.are_moves_exact)
  }

  for threat in after.threats {
    listed = threat_to(before, threat.child.id) else fail refusal(is_certain: threat.is_certain)

    // If it was only listed because a search gave up, it may have had a place to lose.
    if not listed.is_certain { fail Refusal.undecided }
  }
}

fn refusal(is_certain: Bool) -> Refusal {
  if is_certain { :no_place } else { :undecided }
}

fn threat_to(report: Outlook, id: Int) -> read Threat? {
  report.threats.first_where(threat => threat.child.id == id)
}

fn has_threatened_move(report: Outlook, id: Int) -> Bool {
  report.threatened_moves.any(child => child.id == id)
}

fn already_waits(child: Child, report: Outlook) -> Bool {
  listed = report.plan.roster.children.first_where(each => each.id == child.id) else return false
  child.overstays.all(span => {
    every day in span.start..span.end { listed.is_overstaying(day) }
  })
}
