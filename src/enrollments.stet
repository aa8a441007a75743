// The route by which a director records that a promised child has started.
import error
import json { Json }
import server/db { Tx }
import server/http
import ./access { Director }
import ./calendar { date_at_age }
import ./centers
import ./edits
import ./effort { Limits }
import ./enrollment_rule { Refusal, spares_others }
import ./records { Records }
import ./requests { Request }
import ./rooms
import ./roster { Roster }
import ./slow_write { Planner, Question }

pub fn add_routes(edit router: http.Router<Text>) {
  slow_write.add_route(edit router, "POST /centers/:center/requests/:id/enroll", enroll)
}

data Arrival is Json { room_id: Int }

// Turns the promise into an enrolled child.
fn enroll(
  director: Director,
  edit tx: Tx,
  planner: Planner<Enrolling>,
  id: Int,
  arrival: Arrival,
) -> Request {
  // It only succeeds if the rows, as read back after the write, spare the promises that were kept.
  claim if succeeds {
    after edits.apply returned _ { records.load(supposed: none) returned _ }
  }

  claim if succeeds {
    every records.load(_, _, supposed) returned earlier {
      supposed is none
        and last records.load(supposed: none) returned latest
        and (earlier == latest
          or spares_others(earlier.roster, latest.roster, id, latest.last_plan(), Limits {}))
    }
  }

  request = error.found(tx.find<Request>(director.requests(), id))
  request.check_status([:accepted])
  min_age = rooms.min_age(director, edit tx, arrival.room_id)

  starts_on = request.starts_on else panic("a constraint gives each offer a date")
  today = centers.load(director, edit tx).today()
  if today < starts_on {
    fail error.conflict("The start date hasn't come yet.", code: "too_early")
  }

  // After a late birth, the start date can come before the child is old enough. On a weekend,
  // `edits.apply` would miss that, since it goes by Monday's ages.
  if today < date_at_age(request.born_on, min_age) {
    fail error.conflict("A child would be too young for room {arrival.room_id}.", code: "too_young")
  }

  before = records.load(director, edit tx).roster
  enrolled = Request { ..request, status: :enrolled }
  edits.apply(director, edit tx, (same, editor) => {
    same.execute("""
      insert into {editor.children()} (id, name, born_on, weekdays, room_id)
      values ({id}, {request.name}, {request.born_on}, {request.weekdays}::text[], {arrival.room_id})
      """)
    same.save(director.requests(), request, enrolled)
  })

  // Today's refusals have come first. This one undoes the write too.
  after = records.load(director, edit tx)
  planner.ask(Enrolling { before, after, id })
  enrolled
}

// ## Planning

// May this promise be enrolled, as it is in `after`?
data Enrolling { before: Roster, after: Records, id: Int }

Enrolling is Question {
  Answer = ()

  spec fn is_answer(self, _answer: ()) -> Bool {
    spares_others(@before, @after.roster, @id, @after.last_plan(), Limits {})
  }

  fn work_out(self) {
    enrollment_rule.check(@before, @after.roster, @id, @after.last_plan()) catch reason {
      fail refusal(reason)
    }
  }
}

fn refusal(reason: Refusal) -> error.Error {
  error.conflict(
    match reason {
      :threatened => "This promise is threatened, and enrolling it would take another family's place. Move or take back either offer, or make room."
    },
    code: "{reason}",
  )
}
