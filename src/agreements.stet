// The routes by which a director agrees a child's next move with their family.
import error
import server/db { Tx }
import server/http
import server/verbs { Verbs }
import ./access { Director }
import ./agreement_rule { Refusal, keeps_child }
import ./calendar { date_of, day_at_age, day_of }
import ./children { AgreedMove, ShownChild }
import ./edits
import ./outlook { Outlook }
import ./records { Records, outlook_for }
import ./rooms
import ./roster { Roster }
import ./slow_write { Planner, Question }

pub fn add_routes(edit router: http.Router<Text>) {
  slow_write.add_route(edit router, "PUT /centers/:center/children/:id/agreed-move", agree_move)
  router.change("DELETE /centers/:center/children/:id/agreed-move", end_agreement)
}

// The center is locked from before the roster is read until the agreement is saved.
fn agree_move(
  director: Director,
  edit tx: Tx,
  planner: Planner<Agreeing>,
  id: Int,
  move: AgreedMove,
) -> ShownChild {
  // Nothing is saved unless the outlook for the center with this move keeps it.
  claim before edits.apply(_, _, _) {
    last load_with_move(_, _, id, move) returned loaded
      and keeps_child(outlook_for(loaded), loaded.roster, id)
  }

  center = load_with_move(director, edit tx, id, move)
  planner.ask(Agreeing { center, id })

  edits.apply(director, edit tx, (same, editor) => same.must_change("""
    update {editor.children()}
    set agreed_on = {move.on}, agreed_room_id = {move.room_id},
      agreement_number = nextval('agreement_number')
    where id = {id}
    """))
  children.load(director, edit tx, id)
}

fn end_agreement(director: Director, edit tx: Tx, id: Int) {
  edits.apply(director, edit tx, (same, editor) => same.must_change("""
    update {editor.children()} set agreed_on = null, agreed_room_id = null where id = {id}
    """))
}

// Returns the center as it would be with this move agreed, unless the move doesn't suit the child.
pub fn load_with_move(director: Director, edit tx: Tx, id: Int, move: AgreedMove) -> Records {
  _ = children.load(director, edit tx, id)
  rooms.check_exists(director, edit tx, move.room_id)

  check_suitable(records.load_roster(director, edit tx), id, move)

  // The period may be shorter without the child's old agreement, so the roster is made anew.
  records.load(director, edit tx, supposed: :agreed_move(id, move.on, move.room_id))
}

fn check_suitable(roster: Roster, id: Int, move: AgreedMove) {
  child =
    roster.children.first_where(each => each.id == id) else fail unsuitable("The child has left.")
  from = roster.rooms[child.room else panic("a child's record has a room")]
  to = roster.rooms[roster.room_index(move.room_id)]
  day = day_of(move.on)

  if date_of(day) != move.on { fail unsuitable("The center is closed on weekends.") }
  if not roster.period.has(day) {
    fail unsuitable("That date is past, or beyond the planning period.")
  }

  if not to.is_above(from) { fail unsuitable("That room isn't above the child's.") }
  if day >= day_at_age(child.born_on, to.max_age) {
    fail unsuitable("The child will have outgrown that room by then.")
  }

  if not child.attends.has(day) { fail unsuitable("That date is after the child's last day.") }
  if day < day_at_age(child.born_on, to.min_age) {
    fail error.conflict("A child would be too young for room {to.id}.", code: "too_young")
  }
}

fn unsuitable(why: error.Sentence) -> error.Error { error.conflict(why, code: "unsuitable_move") }

// ## Planning

// Does the plan keep this child's agreement?
data Agreeing { center: Records, id: Int }

Agreeing is Question {
  Answer = ()

  spec fn is_answer(self, _answer: ()) -> Bool {
    keeps_child(outlook_for(@center), @center.roster, @id)
  }

  fn work_out(self) { _ = assess_keeping(@center, @id) }
}

// Returns the outlook for a center from `load_with_move`, unless the move has to be refused.
pub fn assess_keeping(center: Records, id: Int) -> Outlook {
  claim if succeeds { keeps_child(outlook_for(center), center.roster, id) }

  agreement_rule.check(center.roster, id, center.last_plan()) catch reason { fail refusal(reason) }
}

fn refusal(reason: Refusal) -> error.Error {
  error.conflict(
    match reason {
      :no_place => "That move would leave a child without a suitable room, or break one that was agreed before."
      :undecided => "The search for a plan with that move gave up. Try a shorter planning period."
    },
    code: "{reason}",
  )
}
