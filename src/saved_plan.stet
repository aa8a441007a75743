// The plan behind a center's latest offer guides later searches. So its moves stay the same while
// they work, and a plan that was hard to find doesn't have to be found again.
import sql { Row }
import time { Date }
import server/db { Tx }
import ./access { Director }
import ./calendar { date_of, day_of }
import ./plan { Plan, Route, Step }
import ./roster { Roster }
import ./search { Guide }

data SavedStep is Row { child_id: Int, day: Date, room_id: Int }

pub fn save(director: Director, edit tx: Tx, plan: Plan) {
  var steps = List<SavedStep>()
  for at, child in plan.roster.children {
    for step in plan.routes[at] {
      room = plan.roster.rooms[step.room else continue]
      steps.push(SavedStep { child_id: child.id, day: date_of(step.day), room_id: room.id })
    }
  }

  tx.execute("delete from {director.planned_steps()}")
  _ = tx.insert_all(director.planned_steps(), steps)
}

// Each step has its child's id. `Records` keeps this in place of a Guide, for the proofs' sake. Two
// of these are only equal in the same order, unlike two Maps, so a proof can take one for the
// other.
pub data SavedPlan { steps: List<(Int, Step)> }

pub fn load(director: Director, edit tx: Tx, roster: Roster) -> SavedPlan {
  rows = tx.all<SavedStep>("select * from {director.planned_steps()} order by child_id, day")
  SavedPlan {
    steps: rows.map(
      row => (row.child_id, Step { day: day_of(row.day), room: roster.room_index(row.room_id) })
    ),
  }
}

pub fn SavedPlan.guide(self) -> Guide {
  var guide = Map<Int, Route>()
  for (id, step) in @steps { guide.get_or_insert(id, []).push(step) }
  guide
}
