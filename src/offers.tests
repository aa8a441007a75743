import json
import keys
import tasks
import server/scenarios
import ./ledger { Move }
import ./replies { moves_in }
import ./scenes {
  clashing_weeks, full_center, go_to, ivy_behind_tom, ivy_waits, open_center, skip_days,
  tangled_center, test_keys, with_server,
}

with scenarios
with Keys, keys.KeyChecks = test_keys()

test "a baby is offered the day on which the chain of moves frees a crib" {
  with_server(() => {
    (acorn, _) = full_center("acorn")
    ann = acorn.add_parent("ann")
    bea = acorn.request("Bea", parent: ann)

    expect acorn.offer(bea).body
      == `{"starts_on":"2027-06-01","is_earliest":true,"planned_through":"2028-02-29"}`
    expect acorn.offer(bea).text_at("code") == "wrong_status"

    seen = ann.get("{acorn.path}/requests/{bea}")
    expect seen.text_at("status") == "offered" and seen.text_at("starts_on") == "2027-06-01"
  })
}

test "offers that are made at the same time never share a place" {
  with_server(() => {
    (acorn, _) = full_center("acorn")
    ids = ["Bea", "Cal", "Dee"].map(name => acorn.request(name, parent: acorn.add_parent(name)))
    expect tasks.map_index(3, at => acorn.offer(ids[at]).status()).sorted() == [201, 409, 409]
    expect acorn.get("/requests?status=offered").int_at("items.size") == 1
  })
}

test "a place is free again once its offer is taken back, or its request withdrawn" {
  with_server(() => {
    (acorn, _) = full_center("acorn")
    ann = acorn.add_parent("ann")
    (bea, cal) = (acorn.request("Bea", parent: ann), acorn.request("Cal", parent: ann))
    _ = acorn.offer(bea)
    expect acorn.offer(cal).text_at("code") == "no_place"

    expect acorn.delete("/requests/{bea}/offer").status() == 204
    expect acorn.offer(cal).text_at("starts_on") == "2027-06-01"

    expect ann.delete("{acorn.path}/requests/{cal}").status() == 204
    expect acorn.offer(bea).text_at("starts_on") == "2027-06-01"
  })
}

test "a promise holds its place beyond a shortened period, and after its date has passed" {
  with_server(() => {
    acorn = open_center("acorn")
    _ = acorn.add_room("Infants", 2, 18)
    expect acorn.offer(acorn.request("Bea", weekdays: [:monday], wanted_from: "2027-09-06"))
        .status()
      == 201

    cal = acorn.request("Cal")
    acorn.set_planning_months(1)
    expect acorn.offer(cal).text_at("code") == "no_place"
    skip_days(200)
    expect acorn.offer(cal).text_at("code") == "no_place"
  })
}

test "a center with no rooms offers nothing, and one that's short waits for its own children" {
  with_server(() => {
    birch = open_center("birch")
    expect birch.offer(birch.request("Bea")).text_at("code") == "no_place"

    (acorn, ids) = full_center("acorn")
    acorn.set_last_day(ids.pia, "2027-12-31")
    bea = acorn.request("Bea")
    expect acorn.offer(bea).text_at("starts_on") == "2028-01-03"
  })
}

test "by default, an offer has to keep working until the baby starts school" {
  with_server(() => {
    acorn = open_center("acorn")
    nursery = acorn.add_room("Nursery", 2, 48, capacity: 2).int_at("id")
    _ = acorn.add_room("Pre-K", 48, 60)
    _ = acorn.add_child("Ivy", "2026-04-15", nursery)

    // There's a place today, but both would need Pre-K in 2031.
    bea = acorn.request("Bea")
    expect acorn.offer(bea).text_at("starts_on") == "2031-04-15"
  })
}

test "a baby who's due on the 31st reaches each age on the last day of a shorter month" {
  with_server(() => {
    go_to("2027-01-11")
    acorn = open_center("acorn")
    _ = acorn.add_room("Infants", 2, 19)
    bea = acorn.request("Bea", "2027-07-31", wanted_from: "2027-08-02")
    expect acorn.preview_and_offer(bea) == "2027-09-30"
    expect moves_in(acorn.get("/plan"))
      == ["2027-09-30 Bea: home to Infants", "2029-02-28 Bea: Infants to home"]
  })
}

test "the director is told when the search couldn't rule out an earlier date" {
  set_time_limit(120s)
  with_server(() => {
    (acorn, _) = tangled_center("acorn", room_count: 8)
    bea = acorn.request("Bea", "2027-01-01", clashing_weeks[2])

    opening = acorn.get("/requests/{bea}/opening")
    expect opening.text_at("starts_on") == "2027-03-15"
      and opening.json_at("is_earliest") == "false"
    expect acorn.offer(bea).body
      == `{"starts_on":"2027-03-15","is_earliest":false,"planned_through":"2027-03-31"}`
  })
}

test "a search that gives up on every date promises nothing, and doesn't say there's no place" {
  set_time_limit(120s)
  with_server(() => {
    (acorn, _) = tangled_center("acorn", room_count: 8)
    cal = acorn.request("Cal", "2025-09-15", clashing_weeks[2])
    expect acorn.offer(cal).text_at("code") == "undecided"
    expect acorn.get("/requests/{cal}").text_at("status") == "waiting"
  })
}

// ## Centers that are short of places

test "a preschooler who stays the summer doesn't stop the offer of an empty crib" {
  with_server(() => {
    go_to("2027-01-11")
    acorn = open_center("acorn")
    _ = acorn.add_room("Infants", 2, 18)
    preschool = acorn.add_room("Preschool", 18, 60, capacity: 2).int_at("id")
    acorn.set_last_day(acorn.add_child("Pia", "2022-06-15", preschool).int_at("id"), "2027-08-20")
    expect acorn.troubles() == ["Pia waits from 2027-06-15 through 2027-08-20"]

    expect acorn.preview_and_offer(acorn.request("Bea", "2026-10-01", wanted_from: "2027-02-01"))
      == "2027-02-01"
    expect acorn.troubles() == ["Pia waits from 2027-06-15 through 2027-08-20"]
  })
}

test "a child who waits keeps their crib, and a threatened promise stops offers until it's remade" {
  with_server(() => {
    (acorn, tom) = ivy_behind_tom()
    bea = acorn.request("Bea", "2027-03-01", wanted_from: "2027-05-03")
    expect acorn.preview_and_offer(bea) == "2027-06-01"
    expect acorn.troubles() == [ivy_waits]

    acorn.set_last_day(tom, "2027-06-30")
    expect acorn.troubles().last() == "Bea could start on 2027-07-01"
    cal = acorn.request("Cal", "2029-01-01", wanted_from: "2029-06-01")
    expect acorn.preview_and_offer(cal) == "center_overfull"
    expect acorn.offer(cal).contains("Take back the threatened offers, or make room for them.")

    expect acorn.delete("/requests/{bea}/offer").status() == 204
    expect acorn.preview_and_offer(bea) == "2027-07-01"
  })
}

test "no offer makes a child wait longer, or lets the new child wait" {
  with_server(() => {
    (acorn, _) = ivy_behind_tom()
    expect acorn.preview_and_offer(acorn.request("Cal", "2025-12-01", wanted_from: "2027-02-01"))
      == "no_place"

    bea = acorn.request("Bea", "2026-12-01", wanted_from: "2027-02-01")
    expect acorn.preview_and_offer(bea) == "2028-03-01"
    moves = json.decode<List<Move>>(acorn.get("/requests/{bea}/opening").json_at("moves"))
    expect moves.last()?.to?.id == acorn.get("/rooms").int_at("items.1.id")  // Toddlers
    expect acorn.troubles() == [ivy_waits]
  })
}

test "offers that are made at the same time in a center that's short never share a place" {
  with_server(() => {
    (acorn, _) = ivy_behind_tom()
    ids = ["Bea", "Cal", "Dee"].map(name => acorn.request(name, "2027-03-01"))
    expect tasks.map_index(3, at => acorn.offer(ids[at]).status()).sorted() == [201, 409, 409]
    expect acorn.troubles() == [ivy_waits]
  })
}

test "a center that's short offers nothing while its plan isn't exact" {
  set_time_limit(120s)
  with_server(() => {
    (acorn, room) = tangled_center("acorn", room_count: 9)
    acorn.set_capacity(room, 0)

    // Pia is too old for every room, so the center is certainly short.
    newborns = acorn.add_room("Newborns", 0, 1).int_at("id")
    acorn.set_last_day(acorn.add_child("Pia", "2025-01-15", newborns).int_at("id"), "2027-03-05")
    expect acorn.get("/plan").json_at("is_exact") == "false"
    expect acorn.preview_and_offer(acorn.request("Bea", "2027-01-01", [:friday])) == "undecided"
  })
}
