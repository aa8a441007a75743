// The route by which a director moves a promised start to another date.
import error
import json { Json }
import time { Date }
import server/db { Tx }
import server/http
import ./access { Director }
import ./calendar { GivenDate, Span, date_of, day_of, weekday_of }
import ./records { Records, outlook_for }
import ./requests { Request }
import ./roster { Roster }
import ./slow_write { Planner, Question }
import ./start_rule { Refusal, keeps_promise }

pub fn add_routes(edit router: http.Router<Text>) {
  slow_write.add_route(edit router, "PATCH /centers/:center/requests/:id/offer", move_start)
}

data NewStart is Json { starts_on: GivenDate }

// The promise keeps its place in the order of offers, and the family has to accept the new date.
fn move_start(
  director: Director,
  edit tx: Tx,
  planner: Planner<MovingStart>,
  id: Int,
  new: NewStart,
) -> Request {
  // It only succeeds after a write if the outlook for the rows, as read back, keeps this promise.
  claim if succeeds {
    after Tx.save returned _ {
      last records.load(supposed: none) returned loaded
        and keeps_promise(outlook_for(loaded), loaded.roster, id)
    }
  }

  request = error.found(tx.find<Request>(director.requests(), id))
  request.check_status([:offered, :accepted])
  if request.starts_on == new.starts_on { return request }

  before = records.load(director, edit tx).roster
  check_suitable(before.period, request, new.starts_on)

  // The rows are read back, since the period may be shorter without the old date. A refusal undoes
  // the write. The saved plan is left alone, so the next outlook is the one that was checked.
  moved = Request { ..request, status: :offered, starts_on: new.starts_on }
  tx.save(director.requests(), request, moved)
  after = records.load(director, edit tx)
  planner.ask(MovingStart { before, after, id })
  moved
}

fn check_suitable(period: Span, request: Request, date: Date) {
  day = day_of(date)
  if date_of(day) != date or not request.weekdays.has(weekday_of(day)) {
    fail unsuitable("That date isn't on one of the child's weekdays.")
  }

  if not period.has(day) {
    fail unsuitable("That date is past, or beyond the planning period.")
  }

  if date < request.wanted_from {
    fail unsuitable("That date is before the family wants a place.")
  }
}

fn unsuitable(why: error.Sentence) -> error.Error { error.conflict(why, code: "unsuitable_start") }

// ## Planning

// May this promise have the start that it has in `after`?
data MovingStart { before: Roster, after: Records, id: Int }

MovingStart is Question {
  Answer = ()

  spec fn is_answer(self, _answer: ()) -> Bool {
    keeps_promise(outlook_for(@after), @after.roster, @id)
  }

  fn work_out(self) {
    start_rule.check(@before, @after.roster, @id, @after.last_plan()) catch reason {
      fail refusal(reason)
    }
  }
}

fn refusal(reason: Refusal) -> error.Error {
  error.conflict(
    match reason {
      :no_place =>
        "A start on that date wouldn't keep working, or would cost another child their place."
      :undecided => "The search for a plan with that start gave up. Try a shorter planning period."
    },
    code: "{reason}",
  )
}
