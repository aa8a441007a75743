// The routes for a center's rooms.
import error
import json { Json }
import sql { Row }
import server/db { Page, Tx }
import server/http { Created }
import server/owned
import server/row
import server/row_ids { Id }
import server/verbs { Verbs }
import ./access { Director, Rooms }
import ./calendar { Months }
import ./centers { Name }
import ./edits

pub fn add_routes(edit router: http.Router<Text>) {
  router.query("GET /centers/:center/rooms", list_rooms)
  router.change("POST /centers/:center/rooms", add_room)
  router.change("PATCH /centers/:center/rooms/:id", change_room)
  router.change("DELETE /centers/:center/rooms/:id", delete_room)
}

const max_rooms = 40

type Capacity = Int where 0 <= it <= 500

data RoomDetails is Json {
  name: Name,
  min_age_months: Months,
  max_age_months: Months,
  capacity: Capacity,
} where min_age_months < max_age_months, "min_age_months must be less than max_age_months"

data RoomRow is Json, Row {
  id: Id<Rooms>,
  name: Name,
  min_age_months: Months,
  max_age_months: Months,
  capacity: Capacity,
}

fn list_rooms(director: Director, edit tx: Tx, paging: owned.Wanted<100>) -> Page<RoomRow> {
  tx.page<RoomRow>(director.rooms(), "id", paging.page())
}

fn add_room(director: Director, edit tx: Tx, new: RoomDetails) -> Created<RoomRow> {
  if row.required(tx.one<Int>("select count(*) from {director.rooms()}")) >= max_rooms {
    fail error.conflict("A center may have {max_rooms} rooms.", code: "too_many_rooms")
  }

  added = edits.apply(director, edit tx, (same, editor) => same.execute_one<RoomRow>("""
    insert into {editor.rooms()} (name, min_age_months, max_age_months, capacity)
    values ({new.name}, {new.min_age_months}, {new.max_age_months}, {new.capacity}) returning *
    """))
  Created(row.required(added))
}

fn change_room(
  director: Director,
  edit tx: Tx,
  id: Int,
  patch: http.Patch<RoomDetails>,
) -> RoomRow {
  room = error.found(tx.find<RoomRow>(director.rooms(), id))
  RoomDetails { name, min_age_months, max_age_months, capacity } = patch.applied_to(room.details())
  changed = RoomRow { id: room.id, name, min_age_months, max_age_months, capacity }
  edits.apply(director, edit tx, (same, editor) => same.save(editor.rooms(), room, changed))
  changed
}

fn RoomRow.details(self) -> RoomDetails {
  RoomDetails {
    name: @name,
    min_age_months: @min_age_months,
    max_age_months: @max_age_months,
    capacity: @capacity,
  }
}

fn delete_room(director: Director, edit tx: Tx, id: Int) {
  if tx.one<Int>("select id from {director.children()} where room_id = {id} limit 1") is not none {
    fail error.conflict(
      "First move or delete its children, including those who have left.",
      code: "room_in_use",
    )
  }

  if tx.one<Int>("select id from {director.children()} where agreed_room_id = {id} limit 1")
      is not none {
    fail error.conflict("First end the agreed moves to it.", code: "room_in_use")
  }

  edits.apply(director, edit tx, (same, editor) => {
    same.must_change("delete from {editor.rooms()} where id = {id}")
  })
}

// Checks the `room_id` in a request's body.
pub fn check_exists(director: Director, edit tx: Tx, id: Int) { _ = min_age(director, edit tx, id) }

// Like `check_exists`, and returns the room's minimum age.
pub fn min_age(director: Director, edit tx: Tx, id: Int) -> Months {
  error.check_field(
    "room_id",
    tx.find<RoomRow>(director.rooms(), id),
    "isn't one of this center's rooms",
  ).min_age_months
}
