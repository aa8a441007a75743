// The routes for enrolled children. A director records a move by changing a child's room.
import error
import json { Json }
import sql { Row }
import server/db { Page, Tx }
import server/http { Created }
import server/owned
import server/row
import server/row_ids { Id }
import server/verbs { Verbs }
import ./access { Children, Director }
import ./calendar { GivenDate, Weekdays }
import ./centers { Name }
import ./edits
import ./rooms

pub fn add_routes(edit router: http.Router<Text>) {
  router.query("GET /centers/:center/children", list_children)
  router.change("POST /centers/:center/children", add_child)
  router.change("PATCH /centers/:center/children/:id", change_child)
  router.change("DELETE /centers/:center/children/:id", delete_child)
}

data ChildDetails is Json {
  name: Name,
  born_on: GivenDate,
  weekdays: Weekdays,
  room_id: Int,
  last_day: GivenDate? = none,
} where (last_day else born_on) >= born_on, "last_day can't be before born_on"

data ChildRow is Row {
  id: Id<Children>,
  name: Name,
  born_on: GivenDate,
  weekdays: Weekdays,
  room_id: Int,
  last_day: GivenDate?,
  added_at: Moment,
  agreed_on: GivenDate?,
  agreed_room_id: Int?,
}

pub data AgreedMove is Json { on: GivenDate, room_id: Int }

pub data ShownChild {
  id: Id<Children>,
  name: Name,
  born_on: GivenDate,
  weekdays: Weekdays,
  room_id: Int,
  last_day: GivenDate?,
  added_at: Moment,
  agreed_move: AgreedMove?,
}

pub ShownChild is Json { writes_null = true }

fn ChildRow.shown(self) -> ShownChild {
  ChildRow { id, name, born_on, weekdays, room_id, last_day, added_at, .. } = self
  ShownChild {
    id,
    name,
    born_on,
    weekdays,
    room_id,
    last_day,
    added_at,
    agreed_move: @agreed_move(),
  }
}

fn ChildRow.agreed_move(self) -> AgreedMove? {
  AgreedMove { on: try @agreed_on, room_id: try @agreed_room_id }
}

pub fn load(director: Director, edit tx: Tx, id: Int) -> ShownChild {
  error.found(tx.find<ChildRow>(director.children(), id)).shown()
}

fn list_children(director: Director, edit tx: Tx, paging: owned.Wanted<100>) -> Page<ShownChild> {
  page = tx.page<ChildRow>(director.children(), "added_at, id", paging.page())
  Page { items: page.items.map(child => child.shown()), next: page.next }
}

fn add_child(director: Director, edit tx: Tx, new: ChildDetails) -> Created<ShownChild> {
  rooms.check_exists(director, edit tx, new.room_id)
  added = edits.apply(director, edit tx, (same, editor) => same.execute_one<ChildRow>("""
    insert into {editor.children()} (name, born_on, weekdays, room_id, last_day)
    values ({new.name}, {new.born_on}, {new.weekdays}::text[], {new.room_id}, {new.last_day})
    returning *
    """))
  Created(row.required(added).shown())
}

fn change_child(
  director: Director,
  edit tx: Tx,
  id: Int,
  patch: http.Patch<ChildDetails>,
) -> ShownChild {
  child = error.found(tx.find<ChildRow>(director.children(), id))
  ChildDetails { name, born_on, weekdays, room_id, last_day } = patch.applied_to(child.details())
  rooms.check_exists(director, edit tx, room_id)

  var changed = ChildRow { ..copy child, name, born_on, weekdays, room_id, last_day }
  if room_id != child.room_id {
    changed.agreed_on = none
    changed.agreed_room_id = none
  }

  edits.apply(director, edit tx, (same, editor) => same.save(editor.children(), child, changed))
  changed.shown()
}

fn ChildRow.details(self) -> ChildDetails {
  ChildDetails {
    name: @name,
    born_on: @born_on,
    weekdays: @weekdays,
    room_id: @room_id,
    last_day: @last_day,
  }
}

fn delete_child(director: Director, edit tx: Tx, id: Int) {
  edits.apply(director, edit tx, (same, editor) => {
    same.must_change("delete from {editor.children()} where id = {id}")
    same.execute("delete from {director.requests()} where id = {id}")
  })
}
