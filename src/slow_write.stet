// The kind of route for a write that has to plan first. Planning can take seconds, and in a
// transaction it would keep a core and a connection from other centers for that long.
//
// So when a handler wants an answer that it lacks, it's rolled back, the answer is worked out on a
// helper thread, and the handler is run again from the top. It only gets that answer if it asks the
// very same question, from rows that it has read with the center locked. So what it saves is right
// even if another copy of the server has changed the center in between. It then plans again, with
// the other copies held back so that it can finish.
import error
import type_parts
import server/db { Recorded, Tx }
import server/http { Input, SignedIn }
import server/marks
import server/repeats
import server/row_ids { Searchable }
import server/verbs { Outcome }
import ./access { Director }
import ./turns

// It holds all that its answer depends on.
pub trait Question: Equal + Copy + Owned {
  type Answer: Copy + Owned

  // What a handler may rely on.
  spec is_answer(self, answer: Self.Answer) -> Bool

  // It fails to refuse the request.
  pure work_out(self) -> Self.Answer fails error.Error
    claim if succeeds { @is_answer(result) }
}

pub type Planner<Q: Question> { latest: (Q, Q.Answer)? }
  claim if @latest is some((question, answer)) { question.is_answer(answer) }

pub data Unanswered<Q: Question> { question: Q }

pub fn Planner.ask(self, take question: Q) -> Q.Answer fails Unanswered<Q> {
  claim if succeeds { (old question).is_answer(result) }

  if @latest is some((asked, answer)) and asked == question { return answer }
  fail Unanswered { question }
}

pub type Handler<Q: Question, A: record of Input, R> = pure fn(
  Director,
  edit Tx,
  Planner<Q>,
  ..A,
) -> R fails error.Error | Unanswered<Q> allowing marks.InTx

// Like `Verbs.change`, for a director.
pub fn add_route<Q: Question, A: record of Input, R: Searchable + Outcome of Recorded>(
  edit router: http.Router<Text>,
  route: Route<A>,
  handler: Handler<Q, A, R>,
) {
  from handler

  router.with(turns.planning_limits, group => group.writes(route.planned, call => {
    plan_and_save<Q, A, R>(call, handler) catch Unanswered { .. } {
      turns.hold_back_other_copies(call.sent().param_int("center"), () => {
        loop {
          return plan_and_save<Q, A, R>(call, handler) catch Unanswered { .. } { continue }
        }
      })
    }
  }))
}

// It fails with Unanswered if the question has changed by the time that it has the answer.
fn plan_and_save<Q: Question, A: record of Input, R: Searchable + Outcome of Recorded>(
  call: http.Call<SignedIn<Text>>,
  handler: Handler<Q, A, R>,
) -> http.Response {
  var planner = Planner<Q> { latest: none }
  loop {
    return verbs.change_once<http.Router<Text>, Director, A, R, Unanswered<Q>>(
      call,
      repeats.key_sent(call),
      :optional,
      (director, edit tx) => handler(director, edit tx, planner, ..call.inputs<A>()),
    ) catch Unanswered { question } {
      if planner.latest is not none { fail Unanswered { question } }
      planner = call.request.compute(() => Planner<Q> { latest: (question, question.work_out()) })
      continue
    }
  }
}

// A method and a path, which are checked against the handler's inputs when the program is built.
pub type Route<A> { planned: read http.Planned<http.Writes, SignedIn<Text>> }

pub Route<A: record of Input> is FromLiteral<()> {
  fn plan(pieces: [Str], _known: [type_parts.Nothing?]) -> http.Planned<http.Writes, SignedIn<Text>>
      fails type_parts.Refused {
    http.plan<http.Writes, Text, SignedIn<Text>>(
      pieces[0],
      Director.checks,
      http.taken_by<A>,
      http.taken_by<access.InCenter>,
    )
  }

  fn fill(plan: http.Planned<http.Writes, SignedIn<Text>>, .._holes: ()) -> Route<A> {
    Route { planned: plan }
  }
}
