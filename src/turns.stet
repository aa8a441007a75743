// A center's slow work holds up only that center. Its calls wait here, where they hold no database
// connection and no thread that another center needs.
import error
import sql
import tasks
import server/db
import server/http
import server/slots
import ./access { Director }

// For the routes that plan. The search limits its own effort, so they may compute for as long as a
// request may take. With a time limit of their own, they don't use up the others' request slots.
pub const planning_limits = http.Options { time_limit: 30s, cpu: 30s }

// In each copy of the server, a center's writes run one at a time. So its rows stay as they are
// while one of them plans.
pub data WritesInTurn { max_body: Size }

pub WritesInTurn is http.Order<Text> {
  fn answer(self, edit arrived: http.Arrived<Text>, steps: http.OrderSteps<Text>) -> http.Response {
    route = arrived.require_route()
    center = arrived.values(route).first_where(((name, _)) => name == "center")?.1.to_int()
    if route.writes and center is some(id) {
      // Neither a stranger nor a client that's slow to send may keep the center waiting.
      arrived.require_caller()
      arrived.read_body(steps, @max_body)
      return in_turn("writes of {id}", () => {
        wait_for_other_copies(id)
        arrived.run(steps, route)
      })
    }

    arrived.run(steps, route)
  }
}

// Has the center's writes in other copies wait until `work` is done. It keeps a connection, so it's
// only for a write that they've already overtaken. What's saved never depends on it.
pub fn hold_back_other_copies<R>(center: Int, work: fn() -> R fails error.Error) -> R {
  tasks.cancel_when(work, () => {
    var nothing = ()
    db.long_snapshot(edit nothing, (tx, _) => {
      _ = tx.one<Int>("select 1 from pg_advisory_xact_lock({hold_on(center)})")
      _ = tasks.sleep(forever)
    }) catch failure {
      if not tasks.is_canceled() { Log.line("can't hold back other copies: {failure}") }
    }

    // Ending would cancel the work.
    _ = tasks.sleep(forever)
  })
}

// It asks again and again, since waiting for the lock would keep a connection.
fn wait_for_other_copies(center: Int) {
  while db.one<Bool>("select pg_try_advisory_xact_lock_shared({hold_on(center)})") != true {
    if tasks.sleep(50ms) is not :woke { fail too_late() }
  }
}

type LockKey {}

fn hold_on(center: Int) -> sql.Fragment<LockKey> {
  "hashtextextended(current_schema() || ' is planning', {center})"
}

// Runs a read's planning on a helper thread, once the center's earlier reads have planned.
pub fn plan_for_read<R: Copy + Owned>(
  director: Director,
  call: http.Request,
  plan: pure fn() -> R fails error.Error,
) -> R {
  in_turn("reads of {director.center_id()}", () => call.compute(plan))
}

// The wait ends at the request's time limit.
fn in_turn<R>(line: Str, work: fn() -> R fails error.Error) -> R {
  slots.run_when_free(line, () => 1, forever, work) else fail too_late()
}

fn too_late() -> error.Error {
  error.unavailable("the center's earlier calls took too long")
}
