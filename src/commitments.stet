// The stages of an outlook that follow the waits: which agreed moves can be kept, and then which
// promises.
import ./draft { Draft }
import ./roster { Child, ChildIndex, Roster, has_same_shape, is_same_child }
import ./search { Guide }

// `enrolled` has the draft's children in the same order, with their agreements. This adds those
// that can be kept, and returns the children whose can't.
pub fn add_agreements(edit draft: Draft, enrolled: [Child], last_plan: Guide) -> List<Child> {
  proved require enrolled.size == draft.roster.children.size and every at, child in enrolled {
    is_same_child(draft.roster.children[at], Child { ..child, agreement: none })
  }

  claim has_same_shape(draft.roster, old draft.roster)
  claim every at, child in enrolled { is_planned_as(child, draft.roster.children[at], result) }

  // No agreement changes anyone's wait.
  claim every at, child in draft.roster.children {
    child.waits == (old draft.roster).children[at].waits
  }

  agreed = in_order_agreed(enrolled)
  if agreed.is_empty()
      or draft.adopt_as_last_planned(with_agreements(draft, enrolled, agreed), last_plan) {
    return []
  }

  keep_agreements(edit draft, enrolled, agreed).map(at => enrolled[at])
}

pub spec fn is_planned_as(child: Child, planned: Child, threatened_moves: [Child]) -> Bool {
  is_same_child(planned, child)
    or (is_same_child(planned, Child { ..child, agreement: none }) and threatened_moves.has(child))
}

// Returns the positions of the children who have agreements.
fn in_order_agreed(children: [Child]) -> List<ChildIndex> {
  claim every at, child in children { child.agreement is none or result.has(at) }

  var agreed = List<ChildIndex>()
  for at, child in children {
    if child.agreement is not none { agreed.push(at) }
  }

  agreed.sorted_by(at => children[at].agreement?.number else panic("each has an agreement"))
}

spec fn only_gains_agreements(after: Roster, before: Roster, enrolled: [Child]) -> Bool {
  has_same_shape(after, before) and every at, child in before.children {
    after.children[at] == child
      or (enrolled.get(at) is some(agreeing)
        and after.children[at] == Child { ..child, agreement: agreeing.agreement })
  }
}

spec fn has_agreement(roster: Roster, enrolled: [Child], at: Int) -> Bool {
  roster.children.get(at) is some(planned)
    and enrolled.get(at) is some(child)
    and planned.agreement == child.agreement
}

fn with_agreements(draft: Draft, enrolled: [Child], agreed: [ChildIndex]) -> Roster {
  claim only_gains_agreements(result, draft.roster, enrolled)
  claim every at in agreed { has_agreement(result, enrolled, at) }

  var roster = draft.roster
  for at in agreed { roster.children[at].agreement = enrolled[at].agreement }
  roster
}

// Adds each of these agreements that can be kept after those before it, and returns the others.
fn keep_agreements(edit draft: Draft, enrolled: [Child], agreed: [ChildIndex]) -> List<ChildIndex> {
  claim only_gains_agreements(draft.roster, old draft.roster, enrolled)
  claim every at in agreed { has_agreement(draft.roster, enrolled, at) or result.has(at) }

  // As with promises, none can be called safe once a search has given up.
  if agreed.is_empty() or draft.has_given_up() { return agreed }

  with_all = with_agreements(draft, enrolled, agreed)
  if agreed.size == 1 {
    return if draft.adopt(with_all, if_undecided: :on_agreed_move) { [] } else { agreed }
  }

  if draft.adopt(with_all) { return [] }

  middle = agreed.size / 2

  // allow(may-not-terminate): each call has half as many agreements.
  dropped = keep_agreements(edit draft, enrolled, agreed[..middle])
  dropped + keep_agreements(edit draft, enrolled, agreed[middle..])
}

// Adds each of these promised children who fits, and returns the others.
pub fn add_promises(
  edit draft: Draft,
  promised: [Child],
  last_plan: Guide,
  keeps_every_move: Bool,
) -> List<Child> {
  claim draft.roster.period == (old draft.roster).period
    and draft.roster.rooms == (old draft.roster).rooms
  claim every child in (old draft.roster).children { draft.roster.children.has(child) }
  claim every child in promised { draft.roster.children.has(child) or result.has(child) }

  // With no wait and no move left out, following the last plan would only repeat the first search.
  is_new_search = draft.has_waits() or not keeps_every_move
  if promised.is_empty()
      or (is_new_search
        and draft.adopt_as_last_planned(with_promises(draft, promised), last_plan)) {
    return []
  }

  keep_promises(edit draft, promised)
}

fn with_promises(draft: Draft, promised: [Child]) -> Roster {
  Roster { ..draft.roster, children: draft.roster.children + promised }
}

// Adds each of these children who fits after those before them, and returns the others.
fn keep_promises(edit draft: Draft, promised: [Child]) -> List<Child> {
  claim draft.roster.period == (old draft.roster).period
    and draft.roster.rooms == (old draft.roster).rooms
  claim every child in (old draft.roster).children { draft.roster.children.has(child) }
  claim every child in promised { draft.roster.children.has(child) or result.has(child) }

  // Once a search has given up, a place may only look free because whoever comes first for it was
  // left out. So no later promise can be called safe.
  if promised.is_empty() or draft.has_given_up() { return promised }

  with_all = with_promises(draft, promised)
  if promised.size == 1 {
    return if draft.adopt(with_all, if_undecided: :on_promise(promised[0].id)) {
      []
    } else {
      promised
    }
  }

  if draft.adopt(with_all) { return [] }

  middle = promised.size / 2

  // allow(may-not-terminate): each call has half as many children.
  broken = keep_promises(edit draft, promised[..middle])
  broken + keep_promises(edit draft, promised[middle..])
}
