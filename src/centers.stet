// The routes for a daycare center and its settings.
import json { Json }
import sql { Row }
import time { Date }
import tzdata
import server/db { Tx }
import server/http { Created }
import server/row
import server/row_ids { Id }
import server/verbs { Verbs }
import ./access { Centers, Director, Member, Operator }
import ./edits

pub fn add_routes(edit router: http.Router<Text>) {
  router.change("POST /centers", add_center)
  router.query("GET /centers/:center", show_center)
  router.change("PATCH /centers/:center", change_center)
}

pub type Name = Text
  where not it.is_blank() and it.char_count() <= 200, "must have 1 to 200 characters"

type ZoneName = Text where tzdata.load(it) is not none, "must be a time zone, such as Europe/Oslo"
type PlanningMonths = Int where 1 <= it <= 72

// Six years follow an unborn baby until school. With less, an offer can cause a shortage just
// beyond the period, which comes into view later.
data Settings is Json { name: Name, time_zone: ZoneName, planning_months: PlanningMonths = 72 }

pub data Center is Json, Row {
  id: Id<Centers>,
  name: Name,
  time_zone: ZoneName,
  planning_months: PlanningMonths,
}

pub fn Center.today(self) -> Date {
  zone = tzdata.load(@time_zone) else panic("a ZoneName names a zone")
  zone.to_local(Clock.now()).date
}

fn add_center(operator: Operator, edit tx: Tx, new: Settings) -> Created<Center> {
  Created(row.required(tx.execute_one<Center>("""
    insert into {access.all_centers(operator)} (name, time_zone, planning_months)
    values ({new.name}, {new.time_zone}, {new.planning_months}) returning *
    """)))
}

fn show_center(member: Member, edit tx: Tx) -> Center {
  row.required(tx.one<Center>("select * from {member.own_center()}"))
}

pub fn load(director: Director, edit tx: Tx) -> Center {
  row.required(tx.one<Center>("select * from {director.own_center()}"))
}

fn change_center(director: Director, edit tx: Tx, patch: http.Patch<Settings>) -> Center {
  center = load(director, edit tx)
  Settings { name, time_zone, planning_months } = patch.applied_to(Settings {
    name: center.name,
    time_zone: center.time_zone,
    planning_months: center.planning_months,
  })

  changed = Center { id: center.id, name, time_zone, planning_months }

  // It may be another date in the new time zone.
  edits.apply(director, edit tx, (same, editor) => same.save(editor.own_center(), center, changed))
  changed
}
