// Decides whether a child's move may be agreed, from the outlook that has it.
import ./outlook { Outlook }
import ./roster { Roster, is_same_child }
import ./search { Guide }

pub type Refusal =
  // The plan wouldn't keep the move.
  | no_place
  // A search gave up before it could tell.
  | undecided

// In this roster, the child with this id has the new agreement. Returns the roster's outlook.
pub fn check(roster: Roster, id: Int, last_plan: Guide) -> Outlook {
  claim if succeeds { keeps_child(outlook.assess(roster, last_plan), roster, id) }

  ahead = outlook.assess(roster, last_plan)
  if not ahead.threatens_move(id) { return ahead }
  fail if ahead.are_moves_exact() { Refusal.no_place } else { Refusal.undecided }
}

// The plan has the enrolled child with this id as they are in the roster, agreement and all.
pub spec fn keeps_child(ahead: Outlook, roster: Roster, id: Int) -> Bool {
  every child in roster.children {
    if child.id == id and child.room is not none {
      any planned in ahead.plan.roster.children { is_same_child(planned, child) }
    }
  }
}
