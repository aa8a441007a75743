// The routes that show a director the plan: its moves, the moves behind one offer, and the agreed
// moves and promises that are threatened. They name other families' children, so none of them is
// for parents.
import error
import json { Json }
import time { Date }
import server/db { Tx }
import server/http
import server/verbs { Verbs }
import ./access { Director }
import ./agreements
import ./calendar { GivenDate, date_of }
import ./children { AgreedMove }
import ./edits
import ./moves { Move }
import ./offers
import ./outlook { Outlook }
import ./plan { Plan }
import ./records { Records }
import ./requests { Request }
import ./roster { Child, ChildIndex, Room, Roster }
import ./turns

pub fn add_routes(edit router: http.Router<Text>) {
  router.with(turns.planning_limits, group => {
    group.read("GET /centers/:center/plan", show_plan)
    group.read("GET /centers/:center/children/:id/what-if", show_what_if)
    group.read("GET /centers/:center/requests/:id/opening", show_opening)
  })
}

// ## The whole center

data PlanReport is Json {
  planned_through: Date,
  is_exact: Bool,
  threatened_promises: List<ShownThreat>,
  threatened_moves: List<ShownAgreement>,
  children_without_room: List<ShownWait>,
  moves: List<ShownMove>,
}

data ShownThreat { child: Named, promised_from: Date, could_start_on: Date? }
ShownThreat is Json { writes_null = true }

data ShownAgreement { child: Named, on: Date, to: Named }
data ShownWait { child: Named, from: Date, through: Date }

fn show_plan(director: Director, call: http.Request) -> PlanReport {
  center = db.snapshot(tx => records.load(director, edit tx))
  turns.plan_for_read(director, call, () => report(center.outlook()))
}

data WhatIf { last_day: GivenDate? = none, move_on: GivenDate? = none, room_id: Int? = none }
  where (last_day is none) != (move_on is none) and (move_on is none) == (room_id is none),
    "needs either last_day, or move_on and room_id"

WhatIf is http.Query { null_is_none = false }

// Shows the plan as it would be if this child had another last day, or a newly agreed move, and
// saves nothing.
fn show_what_if(director: Director, call: http.Request, id: Int, what_if: WhatIf) -> PlanReport {
  if (what_if.move_on, what_if.room_id) is (some(on), some(room_id)) {
    move = AgreedMove { on, room_id }
    center = db.snapshot(tx => agreements.load_with_move(director, edit tx, id, move))
    return turns.plan_for_read(director, call, () => report(agreements.assess_keeping(center, id)))
  }

  date = what_if.last_day else panic("a WhatIf has a move or a last day")
  center = db.snapshot(tx => load_with_last_day(director, edit tx, id, date))
  turns.plan_for_read(director, call, () => report(center.outlook()))
}

// It fails if saving that last day would, as when the child has left and someone else has their
// place.
fn load_with_last_day(director: Director, edit tx: Tx, id: Int, date: Date) -> Records {
  _ = children.load(director, edit tx, id)
  center = records.load(director, edit tx, supposed: :last_day(id, date))
  edits.check_today(center.roster)
  center
}

fn report(ahead: Outlook) -> PlanReport {
  Outlook { plan, threatened_moves, threats, .. } = ahead
  PlanReport {
    planned_through: date_of(plan.roster.period.end - 1),
    is_exact: ahead.is_exact(),
    threatened_promises: threats.map(threat => ShownThreat {
      child: named_child(threat.child),
      promised_from: threat.child.starts_on else panic("only a promise can be threatened"),
      could_start_on: threat.could_start.map(day => date_of(day)),
    }),
    threatened_moves: threatened_moves.map(child => shown_agreement(plan.roster, child)),
    children_without_room: plan.roster.children.flat_map(shown_waits),
    moves: moves.all_in(plan).map(move => shown(plan, move)),
  }
}

fn shown_agreement(roster: Roster, child: Child) -> ShownAgreement {
  agreed = child.agreement else panic("only an agreed move can be threatened")
  ShownAgreement {
    child: named_child(child),
    on: agreed.on,
    to: named_room(roster.rooms[agreed.room]),
  }
}

fn shown_waits(child: Child) -> List<ShownWait> {
  child.waits.map(span => ShownWait {
    child: named_child(child),
    from: date_of(span.start),
    through: date_of(span.end - 1),
  })
}

// ## One request

data Opening is Json { starts_on: Date, is_earliest: Bool? = none, moves: List<ShownMove> }

// Shows the moves that an offer depends on now. For a waiting request, it shows the offer that
// would be made.
fn show_opening(director: Director, call: http.Request, id: Int) -> Opening {
  (request, center) = db.snapshot(tx => {
    found = error.found(tx.find<Request>(director.requests(), id))
    (found, records.load(director, edit tx))
  })

  request.check_status([:waiting, :offered, :accepted])

  turns.plan_for_read(director, call, () => {
    // A start that's overdue is planned for today, but the promised date stays as it was.
    if request.starts_on is some(starts_on) {
      return Opening { ..promised_opening(center.outlook(), id), starts_on }
    }

    offer = offers.plan_offer(center, request)
    Opening { ..opening(offer.plan, center.roster.children.size), is_earliest: offer.is_earliest }
  })
}

fn promised_opening(ahead: Outlook, id: Int) -> Opening {
  if ahead.plan.roster.children.find_where(each => each.id == id) is some(child) {
    return opening(ahead.plan, child)
  }

  if ahead.is_exact() {
    fail error.conflict("This promise is threatened. See the center's plan.", code: "threatened")
  }

  fail error.conflict(
    "The search gave up, so this promise may be threatened. See the center's plan.",
    code: "undecided",
  )
}

fn opening(plan: Plan, child: ChildIndex) -> Opening {
  Opening {
    starts_on: date_of(plan.roster.children[child].attends.start),
    moves: moves.behind(plan, child).map(move => shown(plan, move)),
  }
}

// ## Moves

data Named { id: Int, name: Text }

data ShownMove { date: Date, child: Named, from: Named?, to: Named?, is_agreed: Bool }
ShownMove is Json { writes_null = true }

fn shown(plan: Plan, move: Move) -> ShownMove {
  ShownMove {
    date: date_of(move.day),
    child: named_child(plan.roster.children[move.child]),
    from: move.from.map(room => named_room(plan.roster.rooms[room])),
    to: move.to.map(room => named_room(plan.roster.rooms[room])),
    is_agreed: move.is_agreed(plan),
  }
}

fn named_child(child: Child) -> Named { Named { id: child.id, name: child.name } }
fn named_room(room: Room) -> Named { Named { id: room.id, name: room.name } }
