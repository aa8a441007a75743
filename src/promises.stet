// The routes that promise a place to a family. An offer holds its place from when it's made.
import error
import json { Json }
import time { Date }
import server/db { Tx }
import server/http { Created }
import server/verbs { Verbs }
import ./access { Director, Member }
import ./calendar { GivenDate, Span, date_at_age, date_of, day_of, is_before, weekday_of }
import ./centers
import ./edits
import ./effort { Limits }
import ./enrollment_rule { spares_others }
import ./offer_rule { Refusal, Offer, is_no_worse }
import ./outlook { Outlook }
import ./records { Records, outlook_for }
import ./requests { Request, Status }
import ./rooms
import ./roster { Roster }
import ./saved_plan
import ./slow_write { Planner, Question }
import ./start_rule { keeps_promise }

pub fn add_routes(edit router: http.Router<Text>) {
  slow_write.add_route(edit router, "POST /centers/:center/requests/:id/offer", make_offer)
  slow_write.add_route(edit router, "PATCH /centers/:center/requests/:id/offer", move_start)
  router.change("DELETE /centers/:center/requests/:id/offer", take_back_offer)
  router.change("POST /centers/:center/requests/:id/accept", accept_offer)
  slow_write.add_route(edit router, "POST /centers/:center/requests/:id/enroll", enroll)
}

data Terms is Json { starts_on: Date, is_earliest: Bool, planned_through: Date }

// What can this request be offered?
data Offering { center: Records, request: Request }

Offering is Question {
  Answer = Offer

  spec fn is_answer(self, answer: Offer) -> Bool {
    makes_room_beside(answer, @center.roster, outlook_for(@center))
  }

  fn work_out(self) -> Offer { plan_offer(@center, @request) }
}

// The center is locked from before the roster is read until the offer is saved.
fn make_offer(
  director: Director,
  edit tx: Tx,
  planner: Planner<Offering>,
  id: Int,
) -> Created<Terms> {
  // The offer that's saved has a checked plan for everyone in the roster that was just read, in
  // which nobody waits unless the outlook for that roster says so.
  claim before save_offer(_, _, saved_id, saved) {
    saved_id == id
      and last records.load(supposed: none) returned loaded
      and makes_room_beside(saved, loaded.roster, outlook_for(loaded))
  }

  request = error.found(tx.find<Request>(director.requests(), id))
  request.check_status([:waiting])

  center = records.load(director, edit tx)
  made = planner.ask(Offering { center, request })

  // The offer counts toward the children that a center may have.
  edits.apply(director, edit tx, (same, _) => save_offer(director, edit same, id, made))
  Created(Terms {
    starts_on: date_of(made.start),
    is_earliest: made.is_earliest,
    planned_through: date_of(center.roster.period.end - 1),
  })
}

fn save_offer(director: Director, edit tx: Tx, request_id: Int, offer: Offer) {
  tx.must_change("""
    update {director.requests()}
    set status = {Status.offered}, starts_on = {date_of(offer.start)},
      offer_number = nextval('offer_number')
    where id = {request_id}
    """)

  saved_plan.save(director, edit tx, offer.plan)
}

spec fn makes_room_beside(offer: Offer, roster: Roster, ahead: Outlook) -> Bool {
  planned = offer.plan.roster
  planned.period == roster.period
    and planned.rooms == roster.rooms
    and planned.children.size == roster.children.size + 1
    and is_no_worse(planned.children[..roster.children.size], roster.children, ahead)
    and planned.children[roster.children.size].attends.start == offer.start
}

pub fn plan_offer(center: Records, request: Request) -> Offer {
  claim if succeeds {
    makes_room_beside(result, center.roster, outlook_for(center))
  }

  // The child that it adds is the request's, and starts no sooner than the family asked.
  claim if succeeds {
    result.plan.roster.children.last() is some(added)
      and added.id == request.id.value
      and added.born_on == request.born_on
      and added.weekdays == request.weekdays
      and added.waits.is_empty()
      and not is_before(result.start, request.wanted_from)
  }

  applicant = records.applicant(center.roster, request)
  offer_rule.earliest(center.roster, applicant, center.last_plan()) catch reason {
    fail refusal(reason)
  }
}

fn refusal(reason: Refusal) -> error.Error {
  error.conflict(
    match reason {
      :no_place => "No start date in the planning period keeps working."
      :center_overfull => "Take back the threatened offers, or make room for them. Change or end any threatened move. See the center's plan."
      :undecided => "The search for a start date gave up. Try a shorter planning period."
    },
    code: "{reason}",
  )
}

data NewStart is Json { starts_on: GivenDate }

// May this promise have the start that it has in `after`?
data MovingStart { before: Roster, after: Records, id: Int }

MovingStart is Question {
  Answer = ()

  spec fn is_answer(self, _answer: ()) -> Bool {
    keeps_promise(outlook_for(@after), @after.roster, @id)
  }

  fn work_out(self) {
    start_rule.check(@before, @after.roster, @id, @after.last_plan()) catch reason {
      fail refusal_to_move(reason)
    }
  }
}

// The promise keeps its place in the order of offers, and the family has to accept the new date.
fn move_start(
  director: Director,
  edit tx: Tx,
  planner: Planner<MovingStart>,
  id: Int,
  new: NewStart,
) -> Request {
  // It only succeeds after a write if the outlook for the rows, as read back, keeps this promise.
  claim if succeeds {
    after Tx.save returned _ {
      last records.load(supposed: none) returned loaded
        and keeps_promise(outlook_for(loaded), loaded.roster, id)
    }
  }

  request = error.found(tx.find<Request>(director.requests(), id))
  request.check_status([:offered, :accepted])
  if request.starts_on == new.starts_on { return request }

  before = records.load(director, edit tx).roster
  check_suitable(before.period, request, new.starts_on)

  // The rows are read back, since the period may be shorter without the old date. A refusal undoes
  // the write. The saved plan is left alone, so the next outlook is the one that was checked.
  moved = Request { ..request, status: :offered, starts_on: new.starts_on }
  tx.save(director.requests(), request, moved)
  after = records.load(director, edit tx)
  planner.ask(MovingStart { before, after, id })
  moved
}

fn check_suitable(period: Span, request: Request, date: Date) {
  day = day_of(date)
  if date_of(day) != date or not request.weekdays.has(weekday_of(day)) {
    fail unsuitable("That date isn't on one of the child's weekdays.")
  }

  if not period.has(day) {
    fail unsuitable("That date is past, or beyond the planning period.")
  }

  if date < request.wanted_from {
    fail unsuitable("That date is before the family wants a place.")
  }
}

fn unsuitable(why: error.Sentence) -> error.Error { error.conflict(why, code: "unsuitable_start") }

fn refusal_to_move(reason: start_rule.Refusal) -> error.Error {
  error.conflict(
    match reason {
      :no_place =>
        "A start on that date wouldn't keep working, or would cost another child their place."
      :undecided => "The search for a plan with that start gave up. Try a shorter planning period."
    },
    code: "{reason}",
  )
}

// The request waits again, and can then be offered another date.
fn take_back_offer(director: Director, edit tx: Tx, id: Int) {
  request = error.found(tx.find<Request>(director.requests(), id))
  request.check_status([:offered, :accepted])
  tx.must_change("""
    update {director.requests()} set status = {Status.waiting}, starts_on = null, offer_number = null
    where id = {id}
    """)
}

// The family names the date, in case it has been offered another since it looked.
data Acceptance is Json { starts_on: Date }

fn accept_offer(member: Member, edit tx: Tx, id: Int, acceptance: Acceptance) -> Request {
  request = error.found(tx.find<Request>(member.requests(), id))
  request.check_status([:offered])
  if request.starts_on != acceptance.starts_on {
    fail error.conflict("The offer is for another date.", code: "offer_changed")
  }

  accepted = Request { ..request, status: :accepted }
  tx.save(member.requests(), request, accepted)
  accepted
}

data Arrival is Json { room_id: Int }

// May this promise be enrolled, as it is in `after`?
data Enrolling { before: Roster, after: Records, id: Int }

Enrolling is Question {
  Answer = ()

  spec fn is_answer(self, _answer: ()) -> Bool {
    spares_others(@before, @after.roster, @id, @after.last_plan(), Limits {})
  }

  fn work_out(self) {
    enrollment_rule.check(@before, @after.roster, @id, @after.last_plan()) catch reason {
      fail refusal_to_enroll(reason)
    }
  }
}

fn refusal_to_enroll(reason: enrollment_rule.Refusal) -> error.Error {
  error.conflict(
    match reason {
      :threatened => "This promise is threatened, and enrolling it would take another family's place. Move or take back either offer, or make room."
    },
    code: "{reason}",
  )
}

// Records that the child has started, which turns the promise into an enrolled child.
fn enroll(
  director: Director,
  edit tx: Tx,
  planner: Planner<Enrolling>,
  id: Int,
  arrival: Arrival,
) -> Request {
  // It only succeeds if the rows, as read back after the write, spare the promises that were kept.
  claim if succeeds {
    after edits.apply returned _ { records.load(supposed: none) returned _ }
  }

  claim if succeeds {
    every records.load(_, _, supposed) returned earlier {
      supposed is none
        and last records.load(supposed: none) returned latest
        and (earlier == latest
          or spares_others(earlier.roster, latest.roster, id, latest.last_plan(), Limits {}))
    }
  }

  request = error.found(tx.find<Request>(director.requests(), id))
  request.check_status([:accepted])
  min_age = rooms.min_age(director, edit tx, arrival.room_id)

  starts_on = request.starts_on else panic("a constraint gives each offer a date")
  today = centers.load(director, edit tx).today()
  if today < starts_on {
    fail error.conflict("The start date hasn't come yet.", code: "too_early")
  }

  // After a late birth, the start date can come before the child is old enough. On a weekend,
  // `edits.apply` would miss that, since it goes by Monday's ages.
  if today < date_at_age(request.born_on, min_age) {
    fail error.conflict("A child would be too young for room {arrival.room_id}.", code: "too_young")
  }

  before = records.load(director, edit tx).roster
  enrolled = Request { ..request, status: :enrolled }
  edits.apply(director, edit tx, (same, editor) => {
    same.execute("""
      insert into {editor.children()} (id, name, born_on, weekdays, room_id)
      values ({id}, {request.name}, {request.born_on}, {request.weekdays}::text[], {arrival.room_id})
      """)
    same.save(director.requests(), request, enrolled)
  })

  // Today's refusals have come first. This one undoes the write too.
  after = records.load(director, edit tx)
  planner.ask(Enrolling { before, after, id })
  enrolled
}
