// The first stage of an outlook: which enrolled children have to wait in a room that they've
// outgrown, and on which days. It begins with everyone waiting all the time, and then ends or
// shortens each child's waits in turn.
import ./calendar { Span, day_at_age }
import ./draft { Draft }
import ./effort { Effort }
import ./roster { Child, Roster, has_same_shape, is_same_child }
import ./search { Guide, find_routes, guide_from }

// Returns a draft of `enrolled` alone, with no agreements and only the waits that are needed.
// They're the roster's enrolled children, in the order in which they get rooms. `effort` is what's
// left from a search that found no plan for the whole roster.
pub fn first_draft(
  roster: Roster,
  enrolled: [Child],
  last_plan: Guide,
  take effort: Effort,
) -> Draft {
  claim differs_only_in_waits(result.roster, without_agreements(Roster {
    ..roster,
    children: enrolled,
  }))

  unagreed = without_agreements(Roster { ..roster, children: enrolled })

  // Starting afresh gives the same waits as if nothing were agreed, even if a search gives up.
  if enrolled.any(child => child.agreement is not none) {
    effort.start_afresh()
    if find_routes(without_agreements(roster), last_plan, edit effort) is :found(found) {
      guide = guide_from(roster, found)
      routes = enrolled.map(child => guide.get(child.id) else panic("everyone has a route"))
      return Draft(unagreed, routes, guide, effort)
    }
  }

  var draft = with_nobody_moving(unagreed, last_plan, effort)
  move_on_time(edit draft, 0, enrolled.size)
  draft
}

spec fn differs_only_in_waits(a: Roster, b: Roster) -> Bool {
  has_same_shape(a, b) and every at, child in a.children { is_same_child(child, b.children[at]) }
}

fn without_agreements(roster: Roster) -> Roster {
  claim has_same_shape(result, roster)
  claim every at, child in roster.children {
    result.children[at] == Child { ..child, agreement: none }
  }

  Roster { ..roster, children: roster.children.map(child => Child { ..child, agreement: none }) }
}

fn with_nobody_moving(take roster: Roster, take guide: Guide, take effort: Effort) -> Draft {
  claim differs_only_in_waits(result.roster, old roster)

  period = roster.period
  for edit child in roster.children { child.waits = [period] }

  // This search has no choices to make, and mustn't fail for lack of effort.
  var own_effort = Effort()
  :found(routes) = find_routes(roster, guide, edit own_effort)
    else panic("enrolled children fit in their present rooms")
  Draft(roster, routes, guide, effort)
}

// Ends the waits of the children from `first` up to `end`, or shortens those that are needed.
// Most aren't, so it tries many at once.
fn move_on_time(edit draft: Draft, first: Size, end: Size) {
  claim differs_only_in_waits(draft.roster, old draft.roster)

  var punctual = draft.roster
  for at in first..end { punctual.children[at].waits = [] }
  if first == end or draft.adopt(punctual) { return }
  if end - first == 1 { return shorten_waits(edit draft, first) }

  middle = (first + end) / 2

  // allow(may-not-terminate): each call has half as many children.
  move_on_time(edit draft, first, middle)
  move_on_time(edit draft, middle, end)
}

// A child can wait each time that they outgrow a room. Once they've moved to one that suits them,
// they don't wait again until they outgrow the next. So this bisects for each wait's end.
fn shorten_waits(edit draft: Draft, child: Size) {
  claim differs_only_in_waits(draft.roster, old draft.roster)

  period = draft.roster.period
  born_on = draft.roster.children[child].born_on
  outgrown = draft.roster.rooms.map(room => day_at_age(born_on, room.max_age))
  var bounds = [period.start] + outgrown.filter(day => period.has(day)).sorted() + [period.end]
  bounds.dedup()

  for at in reverse 1..bounds.size {
    (start, end) = (bounds[at - 1], bounds[at])
    if adopt_no_wait(edit draft, child, Span { start, end }) { continue }

    // Every later search would give up too, and there may be hundreds for each child.
    if draft.effort.is_spent() and draft.has_given_up() { return }

    days = List.filled_by(end - start - 1, later => start + 1 + later)
    _ = days.partition_point(day => not adopt_no_wait(edit draft, child, Span { start: day, end }))
  }
}

// Tries to give the child a suitable room on these days.
fn adopt_no_wait(edit draft: Draft, child: Size, days: Span) -> Bool {
  claim differs_only_in_waits(draft.roster, old draft.roster)

  var changed = draft.roster
  changed.children[child].waits =
    draft.roster.children[child].waits.flat_map(span => span.without(days))
  draft.adopt(changed, if_undecided: :on_wait)
}
