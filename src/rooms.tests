import keys
import server/scenarios
import ./replies { moves_in, outcome }
import ./scenes { go_to, open_center, test_keys, with_server }

with scenarios
with Keys, keys.KeyChecks = test_keys()

test "a director adds, changes and deletes rooms" {
  with_server(() => {
    acorn = open_center("acorn")
    id = acorn.add_room("Infants", 2, 18).int_at("id")
    expect acorn.patch("/rooms/{id}", `{"capacity":8}`).status() == 200
    expect acorn.get("/rooms").json_at("items.0")
      == `{"id":1,"name":"Infants","min_age_months":2,"max_age_months":18,"capacity":8}`
    expect acorn.delete("/rooms/{id}").status() == 204
    expect acorn.delete("/rooms/{id}").status() == 404
  })
}

test "a room's ages and capacity have to make sense" {
  with_server(() => {
    acorn = open_center("acorn")
    expect acorn.add_room("Empty range", 12, 12).status() == 400
    expect acorn.add_room("Unborn", -1, 12).status() == 400
    expect acorn.add_room("Negative", 0, 12, capacity: -1).status() == 400

    id = acorn.add_room("Infants", 2, 18).int_at("id")
    expect acorn.patch("/rooms/{id}", `{"min_age_months":18}`).status() == 400
  })
}

test "a room may have the largest name, ages and capacity, but no more" {
  with_server(() => {
    acorn = open_center("acorn")
    name = "é".repeat(200)
    expect acorn.add_room(name, 0, 216, capacity: 500).status() == 201
    expect acorn.add_room(name + "é", 0, 216, capacity: 500).status() == 400
    expect acorn.add_room(name, 0, 217, capacity: 500).status() == 400
    expect acorn.add_room(name, 0, 216, capacity: 501).status() == 400
  })
}

test "a room can't be deleted while it has the record of a child who has left" {
  with_server(() => {
    go_to("2027-01-11")
    acorn = open_center("acorn")
    infants = acorn.add_room("Infants", 2, 18).int_at("id")
    ivy = acorn.add_child("Ivy", "2026-03-01", infants, last_day: "2027-01-08").int_at("id")
    expect moves_in(acorn.get("/plan")) == []

    expect outcome(acorn.delete("/rooms/{infants}")) == "room_in_use"
    expect acorn.delete("/children/{ivy}").status() == 204
    expect acorn.delete("/rooms/{infants}").status() == 204
  })
}

test "a center has a quota of rooms" {
  with_server(() => {
    acorn = open_center("acorn")
    for _ in 0..40 { expect acorn.add_room("Infants", 2, 18).status() == 201 }
    expect acorn.add_room("Infants", 2, 18).text_at("code") == "too_many_rooms"
  })
}

// ## The oldest room

test "a room for older children is one that every baby needs a place in" {
  with_server(() => {
    acorn = open_center("acorn")
    _ = acorn.add_room("Nursery", 2, 60)
    opening = "/requests/{acorn.request("Bea")}/opening"
    expect acorn.get(opening).text_at("starts_on") == "2027-03-01"

    _ = acorn.add_room("After school", 60, 144, capacity: 0)
    expect acorn.get(opening).text_at("code") == "no_place"
  })
}

test "without the oldest room, a child leaves on outgrowing the next, and their place is offered" {
  with_server(() => {
    acorn = open_center("acorn")
    _ = acorn.add_child("Ivy", "2025-10-01", acorn.add_room("Infants", 2, 18).int_at("id"))
    toddlers = acorn.add_room("Toddlers", 12, 36).int_at("id")
    expect acorn.delete("/rooms/{toddlers}").status() == 204

    expect acorn.troubles() == [] and acorn.get("/plan").json_at("moves.0.to") == "null"
    expect acorn.preview_and_offer(acorn.request("Bea")) == "2027-04-01"
  })
}
