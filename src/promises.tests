import json
import keys
import tasks
import server/scenarios
import ./scenes {
  clashing_weeks, tangled_center, full_center, open_center, skip_days, test_keys, with_server,
}

with scenarios
with Keys, keys.KeyChecks = test_keys()

test "a baby is offered the day on which the chain of moves frees a crib" {
  with_server(() => {
    (acorn, _) = full_center("acorn")
    ann = acorn.add_parent("ann")
    bea = acorn.request(ann, "Bea").int_at("id")

    expect acorn.offer(bea).body
      == `{"starts_on":"2027-06-01","is_earliest":true,"planned_through":"2028-02-29"}`
    expect acorn.offer(bea).text_at("code") == "wrong_status"

    seen = ann.get("{acorn.path}/requests/{bea}")
    expect seen.text_at("status") == "offered" and seen.text_at("starts_on") == "2027-06-01"
  })
}

test "offers that are made at the same time never share a place" {
  with_server(() => {
    (acorn, _) = full_center("acorn")
    ids = ["Bea", "Cal", "Dee"].map(
      name => acorn.request(acorn.add_parent(name), name).int_at("id")
    )
    expect tasks.map_index(3, at => acorn.offer(ids[at]).status()).sorted() == [201, 409, 409]
    expect acorn.get("/requests?status=offered").int_at("items.size") == 1
  })
}

test "a place is free again once its offer is taken back, or its request withdrawn" {
  with_server(() => {
    (acorn, _) = full_center("acorn")
    ann = acorn.add_parent("ann")
    (bea, cal) = (acorn.request(ann, "Bea").int_at("id"), acorn.request(ann, "Cal").int_at("id"))
    _ = acorn.offer(bea)
    expect acorn.offer(cal).text_at("code") == "no_place"

    expect acorn.delete("/requests/{bea}/offer").status() == 204
    expect acorn.offer(cal).text_at("starts_on") == "2027-06-01"

    expect ann.delete("{acorn.path}/requests/{cal}").status() == 204
    expect acorn.offer(bea).text_at("starts_on") == "2027-06-01"
  })
}

test "a promise holds its place beyond a shortened period, and after its date has passed" {
  with_server(() => {
    acorn = open_center("acorn")
    _ = acorn.add_room("Infants", 2, 18)
    late = `{"name":"Bea","born_on":"2027-01-01","weekdays":["monday"],"wanted_from":"2027-09-06"}`
    expect acorn.offer(acorn.post("/requests", late).int_at("id")).status() == 201

    cal = acorn.request(acorn.director, "Cal").int_at("id")
    _ = acorn.patch("", `{"planning_months":1}`)
    expect acorn.offer(cal).text_at("code") == "no_place"
    skip_days(200)
    expect acorn.offer(cal).text_at("code") == "no_place"
  })
}

test "a center with no rooms, or with too few places for its own children, offers nothing" {
  with_server(() => {
    birch = open_center("birch")
    expect birch.offer(birch.request(birch.director, "Bea").int_at("id")).text_at("code")
      == "no_place"

    (acorn, ids) = full_center("acorn")
    acorn.set_last_day(ids.pia, "2027-12-31")
    bea = acorn.request(acorn.director, "Bea").int_at("id")
    expect acorn.offer(bea).text_at("code") == "center_overfull"
  })
}

test "a family accepts its offer, and the baby is enrolled once the others have moved up" {
  with_server(() => {
    (acorn, ids) = full_center("acorn")
    ann = acorn.add_parent("ann")
    bea = acorn.request(ann, "Bea").int_at("id")
    (path, in_infants) =
      ("{acorn.path}/requests/{bea}", json.object().put("room_id", ids.infants).finish())
    expect ann.post("{path}/accept", `{"starts_on":"2027-06-01"}`).text_at("code") == "wrong_status"

    _ = acorn.offer(bea)
    expect acorn.director.post("{path}/enroll", in_infants).text_at("code") == "wrong_status"
    expect ann.post("{path}/accept", `{"starts_on":"2027-05-03"}`).text_at("code")
      == "offer_changed"
    expect ann.post("{path}/accept", `{"starts_on":"2027-06-01"}`).text_at("status") == "accepted"
    expect acorn.offer(acorn.request(ann, "Cal").int_at("id")).text_at("code") == "no_place"
    expect acorn.director.post("{path}/enroll", in_infants).text_at("code") == "too_early"

    skip_days(92)
    expect acorn.director.post("{path}/enroll", in_infants).text_at("code") == "room_full"
    expect acorn.move(ids.tom, ids.preschool).status() == 200
    expect acorn.move(ids.ivy, ids.toddlers).status() == 200
    expect acorn.director.post("{path}/enroll", in_infants).text_at("status") == "enrolled"
    expect acorn.get("/children").text_at("items.3.name") == "Bea"

    expect ann.delete(path).text_at("code") == "wrong_status"
    expect acorn.delete("/children/{bea}").status() == 204 and ann.get(path).status() == 404
  })
}

test "by default, an offer has to keep working until the baby starts school" {
  with_server(() => {
    acorn = open_center("acorn")
    nursery = acorn.add_room("Nursery", 2, 48, capacity: 2).int_at("id")
    _ = acorn.add_room("Pre-K", 48, 60)
    _ = acorn.add_child("Ivy", "2026-04-15", nursery)

    // There's a place today, but both would need Pre-K in 2031.
    bea = acorn.request(acorn.director, "Bea").int_at("id")
    expect acorn.offer(bea).text_at("starts_on") == "2031-04-15"
  })
}

test "the director is told when the search couldn't rule out an earlier date" {
  set_time_limit(120s)
  with_server(() => {
    (acorn, _) = tangled_center("acorn", room_count: 8)
    bea = acorn.request_for("Bea", "2027-01-01", clashing_weeks[2])

    opening = acorn.get("/requests/{bea}/opening")
    expect opening.text_at("starts_on") == "2027-03-15"
      and opening.json_at("is_earliest") == "false"
    expect acorn.offer(bea).body
      == `{"starts_on":"2027-03-15","is_earliest":false,"planned_through":"2027-03-31"}`
  })
}

test "a search that gives up on every date promises nothing, and doesn't say there's no place" {
  set_time_limit(120s)
  with_server(() => {
    (acorn, _) = tangled_center("acorn", room_count: 8)
    cal = acorn.request_for("Cal", "2025-09-15", clashing_weeks[2])
    expect acorn.offer(cal).text_at("code") == "undecided"
    expect acorn.get("/requests/{cal}").text_at("status") == "waiting"
  })
}
