import json
import keys
import tasks
import server/scenarios
import ./ledger { Move }
import ./scenes {
  TestCenter, clashing_weeks, tangled_center, full_center, go_to, open_center, skip_days, test_keys,
  with_server,
}

with scenarios
with Keys, keys.KeyChecks = test_keys()

test "a baby is offered the day on which the chain of moves frees a crib" {
  with_server(() => {
    (acorn, _) = full_center("acorn")
    ann = acorn.add_parent("ann")
    bea = acorn.request(ann, "Bea").int_at("id")

    expect acorn.offer(bea).body
      == `{"starts_on":"2027-06-01","is_earliest":true,"planned_through":"2028-02-29"}`
    expect acorn.offer(bea).text_at("code") == "wrong_status"

    seen = ann.get("{acorn.path}/requests/{bea}")
    expect seen.text_at("status") == "offered" and seen.text_at("starts_on") == "2027-06-01"
  })
}

test "offers that are made at the same time never share a place" {
  with_server(() => {
    (acorn, _) = full_center("acorn")
    ids = ["Bea", "Cal", "Dee"].map(
      name => acorn.request(acorn.add_parent(name), name).int_at("id")
    )
    expect tasks.map_index(3, at => acorn.offer(ids[at]).status()).sorted() == [201, 409, 409]
    expect acorn.get("/requests?status=offered").int_at("items.size") == 1
  })
}

test "a place is free again once its offer is taken back, or its request withdrawn" {
  with_server(() => {
    (acorn, _) = full_center("acorn")
    ann = acorn.add_parent("ann")
    (bea, cal) = (acorn.request(ann, "Bea").int_at("id"), acorn.request(ann, "Cal").int_at("id"))
    _ = acorn.offer(bea)
    expect acorn.offer(cal).text_at("code") == "no_place"

    expect acorn.delete("/requests/{bea}/offer").status() == 204
    expect acorn.offer(cal).text_at("starts_on") == "2027-06-01"

    expect ann.delete("{acorn.path}/requests/{cal}").status() == 204
    expect acorn.offer(bea).text_at("starts_on") == "2027-06-01"
  })
}

test "a promise holds its place beyond a shortened period, and after its date has passed" {
  with_server(() => {
    acorn = open_center("acorn")
    _ = acorn.add_room("Infants", 2, 18)
    late = `{"name":"Bea","born_on":"2027-01-01","weekdays":["monday"],"wanted_from":"2027-09-06"}`
    expect acorn.offer(acorn.post("/requests", late).int_at("id")).status() == 201

    cal = acorn.request(acorn.director, "Cal").int_at("id")
    _ = acorn.patch("", `{"planning_months":1}`)
    expect acorn.offer(cal).text_at("code") == "no_place"
    skip_days(200)
    expect acorn.offer(cal).text_at("code") == "no_place"
  })
}

test "a center with no rooms offers nothing, and one that's short waits for its own children" {
  with_server(() => {
    birch = open_center("birch")
    expect birch.offer(birch.request(birch.director, "Bea").int_at("id")).text_at("code")
      == "no_place"

    (acorn, ids) = full_center("acorn")
    acorn.set_last_day(ids.pia, "2027-12-31")
    bea = acorn.request(acorn.director, "Bea").int_at("id")
    expect acorn.offer(bea).text_at("starts_on") == "2028-01-03"
  })
}

test "a family accepts its offer, and the baby is enrolled once the others have moved up" {
  with_server(() => {
    (acorn, ids) = full_center("acorn")
    ann = acorn.add_parent("ann")
    bea = acorn.request(ann, "Bea").int_at("id")
    (path, in_infants) =
      ("{acorn.path}/requests/{bea}", json.object().put("room_id", ids.infants).finish())
    expect ann.post("{path}/accept", `{"starts_on":"2027-06-01"}`).text_at("code") == "wrong_status"

    _ = acorn.offer(bea)
    expect acorn.director.post("{path}/enroll", in_infants).text_at("code") == "wrong_status"
    expect ann.post("{path}/accept", `{"starts_on":"2027-05-03"}`).text_at("code")
      == "offer_changed"
    expect ann.post("{path}/accept", `{"starts_on":"2027-06-01"}`).text_at("status") == "accepted"
    expect acorn.offer(acorn.request(ann, "Cal").int_at("id")).text_at("code") == "no_place"
    expect acorn.director.post("{path}/enroll", in_infants).text_at("code") == "too_early"

    skip_days(92)
    expect acorn.director.post("{path}/enroll", in_infants).text_at("code") == "room_full"
    expect acorn.move(ids.tom, ids.preschool).status() == 200
    expect acorn.move(ids.ivy, ids.toddlers).status() == 200
    expect acorn.director.post("{path}/enroll", in_infants).text_at("status") == "enrolled"
    expect acorn.get("/children").text_at("items.3.name") == "Bea"

    expect ann.delete(path).text_at("code") == "wrong_status"
    expect acorn.delete("/children/{bea}").status() == 204 and ann.get(path).status() == 404
  })
}

test "by default, an offer has to keep working until the baby starts school" {
  with_server(() => {
    acorn = open_center("acorn")
    nursery = acorn.add_room("Nursery", 2, 48, capacity: 2).int_at("id")
    _ = acorn.add_room("Pre-K", 48, 60)
    _ = acorn.add_child("Ivy", "2026-04-15", nursery)

    // There's a place today, but both would need Pre-K in 2031.
    bea = acorn.request(acorn.director, "Bea").int_at("id")
    expect acorn.offer(bea).text_at("starts_on") == "2031-04-15"
  })
}

test "the director is told when the search couldn't rule out an earlier date" {
  set_time_limit(120s)
  with_server(() => {
    (acorn, _) = tangled_center("acorn", room_count: 8)
    bea = acorn.request_for("Bea", "2027-01-01", clashing_weeks[2])

    opening = acorn.get("/requests/{bea}/opening")
    expect opening.text_at("starts_on") == "2027-03-15"
      and opening.json_at("is_earliest") == "false"
    expect acorn.offer(bea).body
      == `{"starts_on":"2027-03-15","is_earliest":false,"planned_through":"2027-03-31"}`
  })
}

test "a search that gives up on every date promises nothing, and doesn't say there's no place" {
  set_time_limit(120s)
  with_server(() => {
    (acorn, _) = tangled_center("acorn", room_count: 8)
    cal = acorn.request_for("Cal", "2025-09-15", clashing_weeks[2])
    expect acorn.offer(cal).text_at("code") == "undecided"
    expect acorn.get("/requests/{cal}").text_at("status") == "waiting"
  })
}

// ## Centers that are short of places

// Makes the offer, and returns its date or its refusal, which the opening has to have shown.
fn offered(center: TestCenter, id: Int) -> Text {
  opening = center.get("/requests/{id}/opening")
  reply = center.offer(id)
  field = if reply.status() == 201 { "starts_on" } else { "code" }
  expect opening.text_at(field) == reply.text_at(field)
  reply.text_at(field)
}

test "a preschooler who stays the summer doesn't stop the offer of an empty crib" {
  with_server(() => {
    go_to("2027-01-11")
    acorn = open_center("acorn")
    _ = acorn.add_room("Infants", 2, 18)
    preschool = acorn.add_room("Preschool", 18, 60, capacity: 2).int_at("id")
    acorn.set_last_day(acorn.add_child("Pia", "2022-06-15", preschool).int_at("id"), "2027-08-20")
    expect acorn.troubles() == ["Pia waits from 2027-06-15 through 2027-08-20"]

    expect offered(acorn, acorn.request_for("Bea", "2026-10-01", wanted_from: "2027-02-01"))
      == "2027-02-01"
    expect acorn.troubles() == ["Pia waits from 2027-06-15 through 2027-08-20"]
  })
}

const ivy_waits: Text = "Ivy waits from 2027-03-01 through 2027-05-31"

// Returns a center in which Ivy waits for Tom's place, and Tom's id.
fn ivy_behind_tom() -> (TestCenter, Int) {
  go_to("2027-01-11")
  acorn = open_center("acorn")
  _ = acorn.add_child("Ivy", "2026-03-01", acorn.add_room("Infants", 2, 12).int_at("id"))
  tom = acorn.add_child("Tom", "2025-06-01", acorn.add_room("Toddlers", 12, 24).int_at("id"))
  expect acorn.troubles() == [ivy_waits]
  (acorn, tom.int_at("id"))
}

test "a child who waits keeps their crib, and a threatened promise stops offers until it's remade" {
  with_server(() => {
    (acorn, tom) = ivy_behind_tom()
    bea = acorn.request_for("Bea", "2027-03-01", wanted_from: "2027-05-03")
    expect offered(acorn, bea) == "2027-06-01"
    expect acorn.troubles() == [ivy_waits]

    acorn.set_last_day(tom, "2027-06-30")
    expect acorn.troubles().last() == "Bea could start on 2027-07-01"
    cal = acorn.request_for("Cal", "2029-01-01", wanted_from: "2029-06-01")
    expect offered(acorn, cal) == "center_overfull"
    expect acorn.offer(cal).contains("Take back the threatened offers, or make room for them.")

    expect acorn.delete("/requests/{bea}/offer").status() == 204
    expect offered(acorn, bea) == "2027-07-01"
  })
}

test "no offer makes a child wait longer, or lets the new child wait" {
  with_server(() => {
    (acorn, _) = ivy_behind_tom()
    expect offered(acorn, acorn.request_for("Cal", "2025-12-01", wanted_from: "2027-02-01"))
      == "no_place"

    bea = acorn.request_for("Bea", "2026-12-01", wanted_from: "2027-02-01")
    expect offered(acorn, bea) == "2028-03-01"
    moves = json.decode<List<Move>>(acorn.get("/requests/{bea}/opening").json_at("moves"))
    expect moves.last()?.to?.id == acorn.get("/rooms").int_at("items.1.id")  // Toddlers
    expect acorn.troubles() == [ivy_waits]
  })
}

test "offers that are made at the same time in a center that's short never share a place" {
  with_server(() => {
    (acorn, _) = ivy_behind_tom()
    ids = ["Bea", "Cal", "Dee"].map(name => acorn.request_for(name, "2027-03-01"))
    expect tasks.map_index(3, at => acorn.offer(ids[at]).status()).sorted() == [201, 409, 409]
    expect acorn.troubles() == [ivy_waits]
  })
}

test "a center that's short offers nothing while its plan isn't exact" {
  set_time_limit(120s)
  with_server(() => {
    (acorn, room) = tangled_center("acorn", room_count: 9)
    _ = acorn.patch("/rooms/{room}", `{"capacity":0}`)

    // Pia is too old for every room, so the center is certainly short.
    newborns = acorn.add_room("Newborns", 0, 1).int_at("id")
    acorn.set_last_day(acorn.add_child("Pia", "2025-01-15", newborns).int_at("id"), "2027-03-05")
    expect acorn.get("/plan").json_at("is_exact") == "false"
    expect offered(acorn, acorn.request_for("Bea", "2027-01-01", [:friday])) == "undecided"
  })
}
