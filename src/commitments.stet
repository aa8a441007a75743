// The stages of an outlook that follow the waits: which agreed moves can be kept, and then which
// promises. Both are commitments to a family, and are kept in the order that they were made.
import ./draft { Draft, GaveUp }
import ./roster { Child, ChildIndex, Roster, has_same_shape, is_same_child }
import ./search { Guide }

// `enrolled` has the draft's children in the same order, with their agreements. This adds those
// that can be kept, and returns the children whose can't.
pub fn add_agreements(edit draft: Draft, enrolled: [Child], last_plan: Guide) -> List<Child> {
  proved require enrolled.size == draft.roster.children.size and every at, child in enrolled {
    is_same_child(draft.roster.children[at], Child { ..child, agreement: none })
  }

  claim has_same_shape(draft.roster, old draft.roster)
  claim every at, child in enrolled { is_planned_as(child, draft.roster.children[at], result) }

  // No agreement changes anyone's wait.
  claim every at, child in draft.roster.children {
    child.waits == (old draft.roster).children[at].waits
  }

  moves = Commitments { kind: :agreed_move, children: enrolled }
  order = in_order_agreed(enrolled)
  if adopt_all_as_last_planned(edit draft, moves, order, last_plan) { return [] }
  keep_in_order(edit draft, moves, order).map(at => enrolled[at])
}

pub spec fn is_planned_as(child: Child, planned: Child, threatened_moves: [Child]) -> Bool {
  is_same_child(planned, child)
    or (is_same_child(planned, Child { ..child, agreement: none }) and threatened_moves.has(child))
}

// Returns the positions of the children who have agreements.
fn in_order_agreed(children: [Child]) -> List<ChildIndex> {
  claim every at, child in children { child.agreement is none or result.has(at) }

  var agreed = List<ChildIndex>()
  for at, child in children {
    if child.agreement is not none { agreed.push(at) }
  }

  agreed.sorted_by(at => children[at].agreement?.number else panic("each has an agreement"))
}

// Adds each of these promised children who fits, and returns the others.
pub fn add_promises(
  edit draft: Draft,
  promised: [Child],
  last_plan: Guide,
  keeps_every_move: Bool,
) -> List<Child> {
  claim draft.roster.period == (old draft.roster).period
    and draft.roster.rooms == (old draft.roster).rooms
  claim every child in (old draft.roster).children { draft.roster.children.has(child) }
  claim every child in promised { draft.roster.children.has(child) or result.has(child) }

  promises = Commitments { kind: :promise, children: promised }
  order = List.filled_by(promised.size, at => ChildIndex(at))

  // With no wait and no move left out, following the last plan would only repeat the first search.
  is_new_search = draft.has_waits() or not keeps_every_move
  if is_new_search and adopt_all_as_last_planned(edit draft, promises, order, last_plan) {
    return []
  }

  keep_in_order(edit draft, promises, order).map(at => promised[at])
}

// ## Either kind

type Kind = agreed_move | promise

// The functions below pick some of these children by their positions. For agreed moves, each child
// has the same position in the draft.
data Commitments { kind: Kind, children: [Child] }

// Adds each of these commitments that can be kept after those before it, and returns the others.
// Most can, so it tries many at once.
fn keep_in_order(edit draft: Draft, all: Commitments, order: [ChildIndex]) -> List<ChildIndex> {
  claim only_gains(draft.roster, old draft.roster, all)
  claim every at in order { is_kept(draft.roster, all, at) or result.has(at) }

  // Once a search has given up, a place may only look free because whoever comes first for it was
  // left out. So nothing later can be called safe.
  if order.is_empty() or draft.has_given_up() { return order }

  with_all = all.added_to(draft.roster, order)
  if order.size == 1 {
    return if draft.adopt(with_all, if_undecided: all.question(order[0])) { [] } else { order }
  }

  if draft.adopt(with_all) { return [] }

  middle = order.size / 2

  // allow(may-not-terminate): each call has half as many commitments.
  left_out = keep_in_order(edit draft, all, order[..middle])
  left_out + keep_in_order(edit draft, all, order[middle..])
}

fn adopt_all_as_last_planned(
  edit draft: Draft,
  all: Commitments,
  order: [ChildIndex],
  last_plan: Guide,
) -> Bool {
  order.is_empty() or draft.adopt_as_last_planned(all.added_to(draft.roster, order), last_plan)
}

fn Commitments.added_to(self, roster: Roster, picked: [ChildIndex]) -> Roster {
  claim only_gains(result, roster, self)
  claim every at in picked { is_kept(result, self, at) }

  var added = roster
  match @kind {
    :agreed_move => for at in picked { added.children[at].agreement = @children[at].agreement }
    :promise => added.children.append(picked.map(at => @children[at]))
  }

  added
}

fn Commitments.question(self, at: ChildIndex) -> GaveUp {
  match @kind {
    :agreed_move => :on_agreed_move
    :promise => :on_promise(@children[at].id)
  }
}

spec fn is_kept(roster: Roster, all: Commitments, at: Int) -> Bool {
  all.children.get(at) is some(child) and match all.kind {
    :agreed_move =>
      roster.children.get(at) is some(planned) and planned.agreement == child.agreement
    :promise => roster.children.has(child)
  }
}

spec fn only_gains(after: Roster, before: Roster, all: Commitments) -> Bool {
  match all.kind {
    :agreed_move => has_same_shape(after, before) and every at, child in before.children {
      after.children[at] == child
        or (all.children.get(at) is some(agreeing)
          and after.children[at] == Child { ..child, agreement: agreeing.agreement })
    }
    :promise => after.period == before.period
      and after.rooms == before.rooms
      and every child in before.children { after.children.has(child) }
  }
}
