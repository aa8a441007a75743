// An outlook that's being worked out. A draft always has routes for its roster. More is asked of it
// bit by bit, and it adopts each demand that the search can meet.
import ./effort { Effort }
import ./plan { Route }
import ./roster { Roster }
import ./search { Guide, find_routes, guide_from }

pub type Draft {
  pub readonly roster: Roster,
  pub readonly routes: List<Route>,
  pub readonly effort: Effort,
  pub readonly gave_up: GaveUp = :nowhere,
  guide: Guide,
}

// The first question on which a search gave up. They're asked in this order, and every answer
// before that one is exact. From there on, things may be better than they look: each agreed move
// and promise counts as threatened, and a wait or a later start may be longer or later than it need
// be.
pub type GaveUp = on_wait | on_agreed_move | on_promise(id: Int) | on_later_start | nowhere

// The routes have to work for this roster.
pub fn Draft.new(
  take roster: Roster,
  take routes: List<Route>,
  take guide: Guide,
  take effort: Effort,
) -> Draft {
  Draft { roster, routes, guide, effort }
}

pub fn Draft.has_waits(self) -> Bool { @roster.children.any(child => not child.waits.is_empty()) }

pub fn Draft.has_given_up(self) -> Bool { @gave_up is not :nowhere }

// Changes to this roster if the search finds it a plan. `if_undecided` is what it means if the
// search gives up. Leave that out when trying many demands at once, if each will then be tried by
// itself.
pub fn Draft.adopt(edit self, take roster: Roster, if_undecided: GaveUp = :nowhere) -> Bool {
  claim @roster == if result { old roster } else { old @roster }

  outcome = find_routes(roster, @guide, edit @effort)
  if outcome is :undecided and not @has_given_up() { @gave_up = if_undecided }
  :found(routes) = take outcome else return false
  @change_to(roster, routes)
  true
}

// Like `adopt`, but follows the last offer's plan, with its own units. That offer may have been
// planned around these same waits. The draft's guide has drifted from its plan, and without it the
// search could give up on moves and promises that it's known to keep.
pub fn Draft.adopt_as_last_planned(edit self, take roster: Roster, last_plan: Guide) -> Bool {
  claim @roster == if result { old roster } else { old @roster }

  if @has_given_up() { return false }

  :found(routes) =
    @effort.with_own_units(own => find_routes(roster, last_plan, edit own)) else return false
  @guide = last_plan
  @change_to(roster, routes)
  true
}

fn Draft.change_to(edit self, take roster: Roster, take routes: List<Route>) {
  // The next search starts from these routes, or it would have to solve their tight spots again.
  for id, route in guide_from(roster, routes) { @guide[id] = route }
  @roster = roster
  @routes = routes
}
