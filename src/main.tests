// These tests find each route by themselves, including any that's added later.
import json
import keys
import server/access_test { Customer }
import server/request_search
import server/scenarios
import server/test_db
import server/two_worlds
import ./calendar { Weekday }
import ./scenes { full_center, test_keys, with_server }

with scenarios
with Keys, keys.KeyChecks = test_keys()

fn set_up_center(name: Str) -> Customer {
  center = scenes.open_center(name)
  center.set_planning_months(37)  // A small number would be taken for an id.
  room = center.add_room("{name} infants", 2, 18, capacity: 99).int_at("id")
  _ = center.delete("/rooms/{center.add_room("{name} annex", 2, 18).int_at("id")}")
  toddlers = center.add_room("{name} toddlers", 12, 36, capacity: 99).int_at("id")
  child = center.add_child("{name} enrolled child", "2026-10-01", room).int_at("id")
  for weekday in Weekday.all {
    _ = center.patch("/children/{child}", json.object().put("weekdays", [weekday]).finish())
  }

  _ = center.patch(
    "/children/{child}",
    json.object().put("weekdays", Weekday.all).put("last_day", "2027-12-31").finish(),
  )
  _ = center.get("/children/{child}/what-if?last_day=2027-03-15")
  _ = center.get("/children/{child}/what-if?move_on=2027-11-01&room_id={toddlers}")
  _ = center.agree(child, "2027-11-01", toddlers)

  (parent, neighbor) = (center.add_parent("{name} parent"), center.add_parent("{name} neighbor"))
  own = center.try_request("{name} own baby", parent: parent)
  family = own.int_at("family_id")
  _ = center.offer(own.int_at("id"))

  // The neighbor has a request at each stage.
  ids = [0, 1, 2, 3].map(n => center.request("{name} other baby {n}", parent: neighbor))
  for id in ids[1..] { _ = center.offer(id) }
  for id in ids[2..] { _ = center.accept(id, "2027-03-01") }

  _ = center.enroll(ids[3], room)

  for list in ["accounts", "rooms", "children", "requests"] {
    _ = center.get("/{list}?after={center.get("/{list}?limit=1").text_at("next")}")
  }

  Customer {
    people: [center.director, parent, neighbor],
    never_sees: [
      (
        [parent],
        "select name from child union select name from request where family_id <> {family}",
      ),
      ([parent], "select name from account where id <> {family}"),
    ],
    never_changes: [
      ([parent], "select * from request where family_id <> {family}"),
      ([parent], "select * from child"),
      ([parent], "select * from center"),
    ],
    refused: [
      (
        parent,
        "/centers/:center/* except /centers/:center /centers/:center/requests /centers/:center/requests/:id /centers/:center/requests/:id/accept",
      ),
    ],
  }
}

test "each route keeps centers apart, and keeps parents from other families' details" {
  set_time_limit(10m)
  access_test.run(
    with_server,
    set_up_center,
    // Only the operator can call these, as accounts.tests shows.
    [:untested("POST /centers"), :untested("POST /centers/:center/directors")],
    read_rows: test_db.rows,
  )
}

// The server panics if a plan fails its check, or if the saved rows leave it none.
test "no run of made-up requests gets a 500" (seed: request_search.Seed) {
  set_time_limit(10m)
  request_search.run(with_server, seed, set_up_center, except: [
    "POST /centers",
    "POST /centers/:center/directors",
  ])
}

test "a parent can't tell that another family has been offered a place" {
  set_time_limit(10m)
  two_worlds.run(with_server, worlds => {
    (acorn, _) = full_center("acorn")
    (ann, bo) = (acorn.add_parent("ann"), acorn.add_parent("bo"))
    _ = acorn.request("Cal", parent: bo)
    bea = acorn.request("Bea", parent: ann)
    _ = worlds.secretly(owner: ann, outsiders: [bo], () => acorn.offer(bea))
    expect acorn.accept(bea, "2027-06-01", parent: bo).status() == 404
  })
}

test "a parent can't tell that another family exists, or count its requests and children" {
  set_time_limit(10m)
  two_worlds.run(with_server, worlds => {
    acorn = scenes.open_center("acorn")
    room = acorn.add_room("Infants", 2, 18, capacity: 9).int_at("id")
    bo = acorn.add_parent("bo")
    _ = acorn.request("Cal", parent: bo)

    _ = worlds.secretly(owner: acorn.director, outsiders: [bo], () => {
      ann = acorn.add_parent("ann")
      _ = acorn.add_child("Ivy", "2026-10-01", room)
      _ = acorn.request("Ben", parent: ann)
      bea = acorn.request("Bea", parent: ann)
      _ = acorn.offer(bea)
      _ = acorn.accept(bea, "2027-03-01", parent: ann)
      enrolled = acorn.enroll(bea, room)
      expect enrolled.status() == 200
      enrolled
    })

    // Bo is shown a new request's id, and a cursor.
    _ = acorn.request("Cy", parent: bo)
    _ = acorn.request("Cat", parent: bo)
    _ = bo.get("{acorn.path}/requests?limit=2")

    // Ivy is the first child, if she's there.
    move = json.object().put("on", "2027-11-01").put("room_id", room).finish()
    expect bo.put("{acorn.path}/children/1/agreed-move", move).status() == 403
  })
}
