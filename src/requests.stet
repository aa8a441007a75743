// The routes for a family's requests for a place. Apart from the center's settings, these are all
// that a parent can call, and each reply is made from that family's own rows.
import error
import json { Json }
import sql { Row }
import time { Date }
import server/db { Page, Tx }
import server/http { Created }
import server/owned
import server/row
import server/row_ids { Id }
import server/verbs { Verbs }
import ./access { Requests, Member }
import ./calendar { GivenDate, Weekdays }
import ./centers { Name }
import ./database { private_id }

pub fn add_routes(edit router: http.Router<Text>) {
  router.query("GET /centers/:center/requests", list_requests)
  router.change("POST /centers/:center/requests", add_request)
  router.query("GET /centers/:center/requests/:id", show_request)
  router.change("PATCH /centers/:center/requests/:id", correct)
  router.change("DELETE /centers/:center/requests/:id", withdraw)
  router.change("POST /centers/:center/requests/:id/accept", accept_offer)
}

const max_requests_per_family = 50

pub type Status = waiting | offered | accepted | enrolled
pub Status is Json
pub Status is Row

// For a baby who isn't born yet, `born_on` is the due date.
data NewRequest is Json {
  name: Name,
  born_on: GivenDate,
  weekdays: Weekdays,
  wanted_from: GivenDate,
}

// Its id is also the child's, once they're enrolled.
pub data Request is Row {
  id: Id<Requests>,
  family_id: Int,
  name: Text,
  born_on: Date,
  weekdays: Weekdays,
  wanted_from: Date,
  status: Status,
  starts_on: Date?,
  added_at: Moment,
}

pub Request is Json { writes_null = true }

pub fn Request.check_status(self, allowed: [Status]) {
  if not allowed.has(@status) {
    fail error.conflict("That can't be done to a request that's {@status}.", code: "wrong_status")
  }
}

data Filter is http.Query { status: Status? = none }

fn list_requests(
  member: Member,
  edit tx: Tx,
  filter: Filter,
  paging: owned.Wanted<100>,
) -> Page<Request> {
  var rows = member.requests()
  if filter.status is some(status) { rows = rows.where("status = {status}") }
  tx.page<Request>(rows, "added_at, id", paging.page())
}

fn add_request(member: Member, edit tx: Tx, new: NewRequest) -> Created<Request> {
  if member.is_parent()
      and row.required(tx.one<Int>("select count(*) from {member.requests()}"))
        >= max_requests_per_family {
    fail error.conflict(
      "A family may have {max_requests_per_family} requests.",
      code: "too_many_requests",
    )
  }

  Created(row.required(tx.execute_one<Request>("""
    insert into {member.requests()} (id, status, family_id, name, born_on, weekdays, wanted_from)
    values ({private_id()}, {Status.waiting}, {member.id()}, {new.name}, {new.born_on},
      {new.weekdays}::text[], {new.wanted_from})
    returning *
    """)))
}

// Another family's request gets 404, as if it didn't exist.
fn show_request(member: Member, edit tx: Tx, id: Int) -> Request {
  error.found(tx.find<Request>(member.requests(), id))
}

data Correction is Json { name: Name, born_on: GivenDate }

// A birth is a fact, so it's saved without planning. The plan lists any promise that it threatens.
fn correct(member: Member, edit tx: Tx, id: Int, patch: http.Patch<Correction>) -> Request {
  request = error.found(tx.find<Request>(member.requests(), id))
  request.check_status(
    if member.is_parent() { [:waiting] } else { [:waiting, :offered, :accepted] }
  )

  // allow(slow-guard): a name has at most 200 characters.
  Correction { name, born_on } =
    patch.applied_to(Correction { name: request.name, born_on: request.born_on })
  corrected = Request { ..request, name, born_on }
  tx.save(member.requests(), request, corrected)
  corrected
}

// The family names the date, in case it has been offered another since it looked.
data Acceptance is Json { starts_on: Date }

fn accept_offer(member: Member, edit tx: Tx, id: Int, acceptance: Acceptance) -> Request {
  request = error.found(tx.find<Request>(member.requests(), id))
  request.check_status([:offered])
  if request.starts_on != acceptance.starts_on {
    fail error.conflict("The offer is for another date.", code: "offer_changed")
  }

  accepted = Request { ..request, status: :accepted }
  tx.save(member.requests(), request, accepted)
  accepted
}

fn withdraw(member: Member, edit tx: Tx, id: Int) {
  request = error.found(tx.find<Request>(member.requests(), id))
  request.check_status([:waiting, :offered, :accepted])
  tx.delete(member.requests(), request)
}
