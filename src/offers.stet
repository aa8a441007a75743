// The routes that offer a family a place, and take it back. An offer holds its place from when it's
// made.
import error
import json { Json }
import time { Date }
import server/db { Tx }
import server/http { Created }
import server/verbs { Verbs }
import ./access { Director }
import ./calendar { date_of, is_before }
import ./edits
import ./offer_rule { Offer, Refusal, is_no_worse }
import ./outlook { Outlook }
import ./records { Records, outlook_for }
import ./requests { Request, Status }
import ./roster { Roster }
import ./saved_plan
import ./slow_write { Planner, Question }

pub fn add_routes(edit router: http.Router<Text>) {
  slow_write.add_route(edit router, "POST /centers/:center/requests/:id/offer", make_offer)
  router.change("DELETE /centers/:center/requests/:id/offer", take_back_offer)
}

data Terms is Json { starts_on: Date, is_earliest: Bool, planned_through: Date }

// The center is locked from before the roster is read until the offer is saved.
fn make_offer(
  director: Director,
  edit tx: Tx,
  planner: Planner<Offering>,
  id: Int,
) -> Created<Terms> {
  // The offer that's saved has a checked plan for everyone in the roster that was just read, in
  // which nobody waits unless the outlook for that roster says so.
  claim before save_offer(_, _, saved_id, saved) {
    saved_id == id
      and last records.load(supposed: none) returned loaded
      and makes_room_beside(saved, loaded.roster, outlook_for(loaded))
  }

  request = error.found(tx.find<Request>(director.requests(), id))
  request.check_status([:waiting])

  center = records.load(director, edit tx)
  made = planner.ask(Offering { center, request })

  // The offer counts toward the children that a center may have.
  edits.apply(director, edit tx, (same, _) => save_offer(director, edit same, id, made))
  Created(Terms {
    starts_on: date_of(made.start),
    is_earliest: made.is_earliest,
    planned_through: date_of(center.roster.period.end - 1),
  })
}

fn save_offer(director: Director, edit tx: Tx, request_id: Int, offer: Offer) {
  tx.must_change("""
    update {director.requests()}
    set status = {Status.offered}, starts_on = {date_of(offer.start)},
      offer_number = nextval('offer_number')
    where id = {request_id}
    """)

  saved_plan.save(director, edit tx, offer.plan)
}

// The request waits again, and can then be offered another date.
fn take_back_offer(director: Director, edit tx: Tx, id: Int) {
  request = error.found(tx.find<Request>(director.requests(), id))
  request.check_status([:offered, :accepted])
  tx.must_change("""
    update {director.requests()} set status = {Status.waiting}, starts_on = null, offer_number = null
    where id = {id}
    """)
}

// ## Planning

// What can this request be offered?
data Offering { center: Records, request: Request }

Offering is Question {
  Answer = Offer

  spec fn is_answer(self, answer: Offer) -> Bool {
    makes_room_beside(answer, @center.roster, outlook_for(@center))
  }

  fn work_out(self) -> Offer { plan_offer(@center, @request) }
}

spec fn makes_room_beside(offer: Offer, roster: Roster, ahead: Outlook) -> Bool {
  planned = offer.plan.roster
  planned.period == roster.period
    and planned.rooms == roster.rooms
    and planned.children.size == roster.children.size + 1
    and is_no_worse(planned.children[..roster.children.size], roster.children, ahead)
    and planned.children[roster.children.size].attends.start == offer.start
}

pub fn plan_offer(center: Records, request: Request) -> Offer {
  claim if succeeds {
    makes_room_beside(result, center.roster, outlook_for(center))
  }

  // The child that it adds is the request's, and starts no sooner than the family asked.
  claim if succeeds {
    result.plan.roster.children.last() is some(added)
      and added.id == request.id.value
      and added.born_on == request.born_on
      and added.weekdays == request.weekdays
      and added.waits.is_empty()
      and not is_before(result.start, request.wanted_from)
  }

  applicant = records.applicant(center.roster, request)
  offer_rule.earliest(center.roster, applicant, center.last_plan()) catch reason {
    fail refusal(reason)
  }
}

fn refusal(reason: Refusal) -> error.Error {
  error.conflict(
    match reason {
      :no_place => "No start date in the planning period keeps working."
      :center_overfull => "Take back the threatened offers, or make room for them. Change or end any threatened move. See the center's plan."
      :undecided => "The search for a start date gave up. Try a shorter planning period."
    },
    code: "{reason}",
  )
}
