import json
import keys
import tasks
import server/scenarios { TestClient }
import ./calendar { Weekday }
import ./ledger { Move }
import ./replies { outcome }
import ./scenes {
  TestCenter, clashing_weeks, tangled_center, full_center, go_to, open_center, skip_days, test_keys,
  with_server,
}

with scenarios
with Keys, keys.KeyChecks = test_keys()

test "a baby is offered the day on which the chain of moves frees a crib" {
  with_server(() => {
    (acorn, _) = full_center("acorn")
    ann = acorn.add_parent("ann")
    bea = acorn.request("Bea", parent: ann)

    expect acorn.offer(bea).body
      == `{"starts_on":"2027-06-01","is_earliest":true,"planned_through":"2028-02-29"}`
    expect acorn.offer(bea).text_at("code") == "wrong_status"

    seen = ann.get("{acorn.path}/requests/{bea}")
    expect seen.text_at("status") == "offered" and seen.text_at("starts_on") == "2027-06-01"
  })
}

test "offers that are made at the same time never share a place" {
  with_server(() => {
    (acorn, _) = full_center("acorn")
    ids = ["Bea", "Cal", "Dee"].map(name => acorn.request(name, parent: acorn.add_parent(name)))
    expect tasks.map_index(3, at => acorn.offer(ids[at]).status()).sorted() == [201, 409, 409]
    expect acorn.get("/requests?status=offered").int_at("items.size") == 1
  })
}

test "a place is free again once its offer is taken back, or its request withdrawn" {
  with_server(() => {
    (acorn, _) = full_center("acorn")
    ann = acorn.add_parent("ann")
    (bea, cal) = (acorn.request("Bea", parent: ann), acorn.request("Cal", parent: ann))
    _ = acorn.offer(bea)
    expect acorn.offer(cal).text_at("code") == "no_place"

    expect acorn.delete("/requests/{bea}/offer").status() == 204
    expect acorn.offer(cal).text_at("starts_on") == "2027-06-01"

    expect ann.delete("{acorn.path}/requests/{cal}").status() == 204
    expect acorn.offer(bea).text_at("starts_on") == "2027-06-01"
  })
}

test "a promise holds its place beyond a shortened period, and after its date has passed" {
  with_server(() => {
    acorn = open_center("acorn")
    _ = acorn.add_room("Infants", 2, 18)
    expect acorn.offer(acorn.request("Bea", weekdays: [:monday], wanted_from: "2027-09-06"))
        .status()
      == 201

    cal = acorn.request("Cal")
    acorn.set_planning_months(1)
    expect acorn.offer(cal).text_at("code") == "no_place"
    skip_days(200)
    expect acorn.offer(cal).text_at("code") == "no_place"
  })
}

test "a center with no rooms offers nothing, and one that's short waits for its own children" {
  with_server(() => {
    birch = open_center("birch")
    expect birch.offer(birch.request("Bea")).text_at("code") == "no_place"

    (acorn, ids) = full_center("acorn")
    acorn.set_last_day(ids.pia, "2027-12-31")
    bea = acorn.request("Bea")
    expect acorn.offer(bea).text_at("starts_on") == "2028-01-03"
  })
}

test "a family accepts its offer, and the baby is enrolled once the others have moved up" {
  with_server(() => {
    (acorn, ids) = full_center("acorn")
    ann = acorn.add_parent("ann")
    bea = acorn.request("Bea", parent: ann)
    expect acorn.accept(bea, "2027-06-01", parent: ann).text_at("code") == "wrong_status"

    _ = acorn.offer(bea)
    expect acorn.enroll(bea, ids.infants).text_at("code") == "wrong_status"
    expect acorn.accept(bea, "2027-05-03", parent: ann).text_at("code") == "offer_changed"
    expect acorn.accept(bea, "2027-06-01", parent: ann).text_at("status") == "accepted"
    expect acorn.offer(acorn.request("Cal", parent: ann)).text_at("code") == "no_place"
    expect acorn.enroll(bea, ids.infants).text_at("code") == "too_early"

    skip_days(92)
    expect acorn.enroll(bea, ids.infants).text_at("code") == "room_full"
    expect acorn.move(ids.tom, ids.preschool).status() == 200
    expect acorn.move(ids.ivy, ids.toddlers).status() == 200
    expect acorn.enroll(bea, ids.infants).text_at("status") == "enrolled"
    expect acorn.get("/children").text_at("items.3.name") == "Bea"

    path = "{acorn.path}/requests/{bea}"
    expect ann.delete(path).text_at("code") == "wrong_status"
    expect acorn.delete("/children/{bea}").status() == 204 and ann.get(path).status() == 404
  })
}

test "by default, an offer has to keep working until the baby starts school" {
  with_server(() => {
    acorn = open_center("acorn")
    nursery = acorn.add_room("Nursery", 2, 48, capacity: 2).int_at("id")
    _ = acorn.add_room("Pre-K", 48, 60)
    _ = acorn.add_child("Ivy", "2026-04-15", nursery)

    // There's a place today, but both would need Pre-K in 2031.
    bea = acorn.request("Bea")
    expect acorn.offer(bea).text_at("starts_on") == "2031-04-15"
  })
}

test "the director is told when the search couldn't rule out an earlier date" {
  set_time_limit(120s)
  with_server(() => {
    (acorn, _) = tangled_center("acorn", room_count: 8)
    bea = acorn.request("Bea", "2027-01-01", clashing_weeks[2])

    opening = acorn.get("/requests/{bea}/opening")
    expect opening.text_at("starts_on") == "2027-03-15"
      and opening.json_at("is_earliest") == "false"
    expect acorn.offer(bea).body
      == `{"starts_on":"2027-03-15","is_earliest":false,"planned_through":"2027-03-31"}`
  })
}

test "a search that gives up on every date promises nothing, and doesn't say there's no place" {
  set_time_limit(120s)
  with_server(() => {
    (acorn, _) = tangled_center("acorn", room_count: 8)
    cal = acorn.request("Cal", "2025-09-15", clashing_weeks[2])
    expect acorn.offer(cal).text_at("code") == "undecided"
    expect acorn.get("/requests/{cal}").text_at("status") == "waiting"
  })
}

// ## Centers that are short of places

test "a preschooler who stays the summer doesn't stop the offer of an empty crib" {
  with_server(() => {
    go_to("2027-01-11")
    acorn = open_center("acorn")
    _ = acorn.add_room("Infants", 2, 18)
    preschool = acorn.add_room("Preschool", 18, 60, capacity: 2).int_at("id")
    acorn.set_last_day(acorn.add_child("Pia", "2022-06-15", preschool).int_at("id"), "2027-08-20")
    expect acorn.troubles() == ["Pia waits from 2027-06-15 through 2027-08-20"]

    expect acorn.preview_and_offer(acorn.request("Bea", "2026-10-01", wanted_from: "2027-02-01"))
      == "2027-02-01"
    expect acorn.troubles() == ["Pia waits from 2027-06-15 through 2027-08-20"]
  })
}

const ivy_waits: Text = "Ivy waits from 2027-03-01 through 2027-05-31"

// Returns a center in which Ivy waits for Tom's place, and Tom's id.
fn ivy_behind_tom() -> (TestCenter, Int) {
  go_to("2027-01-11")
  acorn = open_center("acorn")
  _ = acorn.add_child("Ivy", "2026-03-01", acorn.add_room("Infants", 2, 12).int_at("id"))
  tom = acorn.add_child("Tom", "2025-06-01", acorn.add_room("Toddlers", 12, 24).int_at("id"))
  expect acorn.troubles() == [ivy_waits]
  (acorn, tom.int_at("id"))
}

test "a child who waits keeps their crib, and a threatened promise stops offers until it's remade" {
  with_server(() => {
    (acorn, tom) = ivy_behind_tom()
    bea = acorn.request("Bea", "2027-03-01", wanted_from: "2027-05-03")
    expect acorn.preview_and_offer(bea) == "2027-06-01"
    expect acorn.troubles() == [ivy_waits]

    acorn.set_last_day(tom, "2027-06-30")
    expect acorn.troubles().last() == "Bea could start on 2027-07-01"
    cal = acorn.request("Cal", "2029-01-01", wanted_from: "2029-06-01")
    expect acorn.preview_and_offer(cal) == "center_overfull"
    expect acorn.offer(cal).contains("Take back the threatened offers, or make room for them.")

    expect acorn.delete("/requests/{bea}/offer").status() == 204
    expect acorn.preview_and_offer(bea) == "2027-07-01"
  })
}

test "no offer makes a child wait longer, or lets the new child wait" {
  with_server(() => {
    (acorn, _) = ivy_behind_tom()
    expect acorn.preview_and_offer(acorn.request("Cal", "2025-12-01", wanted_from: "2027-02-01"))
      == "no_place"

    bea = acorn.request("Bea", "2026-12-01", wanted_from: "2027-02-01")
    expect acorn.preview_and_offer(bea) == "2028-03-01"
    moves = json.decode<List<Move>>(acorn.get("/requests/{bea}/opening").json_at("moves"))
    expect moves.last()?.to?.id == acorn.get("/rooms").int_at("items.1.id")  // Toddlers
    expect acorn.troubles() == [ivy_waits]
  })
}

test "offers that are made at the same time in a center that's short never share a place" {
  with_server(() => {
    (acorn, _) = ivy_behind_tom()
    ids = ["Bea", "Cal", "Dee"].map(name => acorn.request(name, "2027-03-01"))
    expect tasks.map_index(3, at => acorn.offer(ids[at]).status()).sorted() == [201, 409, 409]
    expect acorn.troubles() == [ivy_waits]
  })
}

test "a center that's short offers nothing while its plan isn't exact" {
  set_time_limit(120s)
  with_server(() => {
    (acorn, room) = tangled_center("acorn", room_count: 9)
    acorn.set_capacity(room, 0)

    // Pia is too old for every room, so the center is certainly short.
    newborns = acorn.add_room("Newborns", 0, 1).int_at("id")
    acorn.set_last_day(acorn.add_child("Pia", "2025-01-15", newborns).int_at("id"), "2027-03-05")
    expect acorn.get("/plan").json_at("is_exact") == "false"
    expect acorn.preview_and_offer(acorn.request("Bea", "2027-01-01", [:friday])) == "undecided"
  })
}

// ## Moving a start

// A center in which Ivy is in the infants' room, and Bea's family has asked for a place.
data BeasCenter {
  center: TestCenter,
  family: TestClient,
  infants: Int,
  toddlers: Int,
  ivy: Int,
  bea: Int,
}

// Today is Monday 2027-01-11.
fn bea_waiting(cribs: Int = 1, weekdays: [Weekday] = Weekday.all) -> BeasCenter {
  go_to("2027-01-11")
  center = open_center("acorn")
  infants = center.add_room("Infants", 2, 18, capacity: cribs).int_at("id")
  toddlers = center.add_room("Toddlers", 12, 36, capacity: 2 * cribs).int_at("id")
  ivy = center.add_child("Ivy", "2026-03-01", infants).int_at("id")

  family = center.add_parent("ann")
  bea = center.request("Bea", "2026-11-01", weekdays, wanted_from: "2027-02-01", parent: family)
  BeasCenter { center, family, infants, toddlers, ivy, bea }
}

fn at_acorn(weekdays: [Weekday] = Weekday.all) -> BeasCenter {
  acorn = bea_waiting(weekdays: weekdays)
  expect acorn.center.preview_and_offer(acorn.bea) == "2027-03-01"
  acorn
}

// It has a second crib, which Joe is in, and Cal was offered after Bea. Returns their ids too.
fn at_birch() -> (BeasCenter, Int, Int) {
  birch = bea_waiting(cribs: 2)
  joe = birch.center.add_child("Joe", "2026-03-01", birch.infants).int_at("id")
  cal = birch.center.request("Cal", "2026-11-01", wanted_from: "2027-02-01")
  for id in [birch.bea, cal] { expect birch.center.preview_and_offer(id) == "2027-03-01" }
  (birch, joe, cal)
}

fn BeasCenter.path(self) -> Text { "{@center.path}/requests/{@bea}" }

fn BeasCenter.accept(self, starts_on: Str) -> Text {
  outcome(@center.accept(@bea, starts_on, parent: @family))
}

// Returns Bea's status and date, or the code of the refusal. Her family has to see the same
// request, which is as it was if the move is refused.
fn BeasCenter.move_to(self, starts_on: Str) -> Text {
  before = @family.get(@path()).body
  reply = @center.move_start(@bea, starts_on)
  expect @family.get(@path()).body == if reply.status() == 200 { reply.body } else { before }
  outcome(reply)
}

fn BeasCenter.hold_back(self, child_id: Int) {
  expect @center.agree(child_id, "2027-06-01", @toddlers).status() == 200
}

test "an accepted start is moved, and the family has to accept the new date" {
  with_server(() => {
    acorn = at_acorn()
    expect acorn.accept("2027-03-01") == "accepted 2027-03-01"
    expect acorn.move_to("2027-05-03") == "offered 2027-05-03"

    opening = acorn.center.get("/requests/{acorn.bea}/opening")
    expect opening.text_at("starts_on") == "2027-05-03"
    for shown in [acorn.center.get("/plan"), opening] {
      moves = json.decode<List<Move>>(shown.json_at("moves")).first_items(2)
      expect moves.map(move => ("{move.date}", move.child.id, move.to?.id else 0))
        == [("2027-05-03", acorn.ivy, acorn.toddlers), ("2027-05-03", acorn.bea, acorn.infants)]
    }

    expect acorn.accept("2027-03-01") == "offer_changed"
    expect acorn.accept("2027-05-03") == "accepted 2027-05-03"
  })
}

test "a start can be moved back, but not to before there's a place" {
  with_server(() => {
    acorn = at_acorn()
    expect acorn.move_to("2027-05-03") == "offered 2027-05-03"
    expect acorn.move_to("2027-04-01") == "offered 2027-04-01"
    expect acorn.move_to("2027-02-26") == "no_place"
    expect outcome(acorn.family.get(acorn.path())) == "offered 2027-04-01"
  })
}

test "a threatened promise is moved to the date that the plan gives it" {
  with_server(() => {
    acorn = at_acorn()
    acorn.hold_back(acorn.ivy)
    expect acorn.center.troubles() == ["Bea could start on 2027-06-01"]
    expect acorn.move_to("2027-03-01") == "offered 2027-03-01"
    expect acorn.move_to("2027-05-31") == "no_place"
    expect acorn.move_to("2027-06-01") == "offered 2027-06-01"
    expect acorn.center.troubles() == []
  })
}

test "a refused move, or one to the same date, leaves a promise accepted" {
  with_server(() => {
    acorn = at_acorn([:monday, :wednesday])
    BeasCenter { center, family, bea, .. } = copy acorn
    expect acorn.accept("2027-03-01") == "accepted 2027-03-01"

    for date in ["2027-03-02", "2027-03-06", "2027-01-25", "2033-02-07"] {
      expect (date, acorn.move_to(date)) == (date, "unsuitable_start")
    }

    expect center.move_start(bea, "2027-02-30").status() == 400
    expect center.patch("/requests/{bea}/offer", `{}`).status() == 400
    expect family.patch("{acorn.path()}/offer", `{"starts_on":"2027-03-03"}`).status() == 403
    expect acorn.move_to("2027-02-24") == "no_place"
    expect acorn.move_to("2027-03-01") == "accepted 2027-03-01"

    expect center.delete("/requests/{bea}/offer").status() == 204
    expect acorn.move_to("2027-03-03") == "wrong_status"
  })
}

test "a moved promise keeps its place in the list and in the order of offers" {
  with_server(() => {
    (birch, joe, _) = at_birch()
    expect birch.move_to("2027-04-01") == "offered 2027-04-01"
    expect birch.center.get("/requests").text_at("items.0.name") == "Bea"

    birch.hold_back(joe)
    expect birch.center.troubles() == ["Cal could start on 2027-06-01"]
  })
}

test "two threatened promises are moved one at a time" {
  with_server(() => {
    (birch, joe, cal) = at_birch()
    for child in [birch.ivy, joe] { birch.hold_back(child) }
    expect birch.center.troubles()
      == ["Bea could start on 2027-06-01", "Cal could start on 2027-06-01"]

    expect birch.move_to("2027-06-01") == "offered 2027-06-01"
    expect birch.center.troubles() == ["Cal could start on 2027-06-01"]
    expect outcome(birch.center.move_start(cal, "2027-06-01")) == "offered 2027-06-01"
    expect birch.center.troubles() == []
  })
}

test "an overdue start is moved, and enrolling goes by the new date" {
  with_server(() => {
    acorn = at_acorn()
    expect acorn.accept("2027-03-01") == "accepted 2027-03-01"
    go_to("2027-03-03")
    expect acorn.center.move(acorn.ivy, acorn.toddlers).status() == 200

    expect acorn.move_to("2027-03-01") == "accepted 2027-03-01"
    expect acorn.move_to("2027-03-02") == "unsuitable_start"
    expect acorn.move_to("2027-03-15") == "offered 2027-03-15"
    expect acorn.accept("2027-03-15") == "accepted 2027-03-15"

    expect outcome(acorn.center.enroll(acorn.bea, acorn.infants)) == "too_early"
    go_to("2027-03-15")
    expect outcome(acorn.center.enroll(acorn.bea, acorn.infants)) == "enrolled 2027-03-15"
    expect acorn.move_to("2027-03-15") == "wrong_status"
  })
}

test "a start may be moved from the day that's wanted through the period's last" {
  with_server(() => {
    acorn = at_acorn()
    expect acorn.center.delete("/children/{acorn.ivy}").status() == 204
    expect acorn.move_to("2027-01-29") == "unsuitable_start"
    expect acorn.move_to("2027-02-01") == "offered 2027-02-01"
    expect acorn.move_to("2029-10-31") == "offered 2029-10-31"
    expect acorn.move_to("2029-11-01") == "no_place"  // She has outgrown every room.
    expect acorn.move_to("2033-01-10") == "no_place"
    expect acorn.move_to("2033-01-11") == "unsuitable_start"

    go_to("2027-03-03")
    expect acorn.move_to("2027-03-03") == "offered 2027-03-03"

    go_to("2027-03-06")  // Saturday
    for date in ["2027-03-05", "2027-03-06", "2027-03-07"] {
      expect (date, acorn.move_to(date)) == (date, "unsuitable_start")
    }

    expect acorn.center.correct(acorn.bea, "2027-02-01").status() == 200
    expect acorn.move_to("2027-03-31") == "no_place"  // She's too young.
    expect acorn.move_to("2027-04-01") == "offered 2027-04-01"
  })
}

test "the old date counts toward a shortened period, but the new one is judged without it" {
  with_server(() => {
    acorn = at_acorn()
    center = copy acorn.center
    expect acorn.move_to("2029-03-01") == "offered 2029-03-01"

    // From 2028-05-01, Bea has nowhere to go.
    expect center.delete("/children/{acorn.ivy}").status() == 204
    center.set_capacity(acorn.toddlers, 0)
    expect acorn.move_to("2027-06-01") == "no_place"

    center.set_planning_months(1)
    expect acorn.move_to("2029-03-02") == "unsuitable_start"
    expect acorn.move_to("2027-06-01") == "offered 2027-06-01"
    expect center.get("/plan").text_at("planned_through") == "2027-06-01"
    expect center.troubles() == []
    expect acorn.move_to("2027-06-02") == "unsuitable_start"
  })
}

test "a place that a move frees can be offered, and the first family can't then move back to it" {
  with_server(() => {
    acorn = at_acorn()
    expect acorn.move_to("2029-03-01") == "offered 2029-03-01"
    cal = acorn.center.request("Cal", "2026-11-01", wanted_from: "2027-02-01")
    expect acorn.center.preview_and_offer(cal) == "2027-03-01"

    expect acorn.move_to("2027-05-03") == "no_place"
    expect acorn.center.troubles() == []
  })
}

test "a start is moved while a child waits and an agreed move is threatened" {
  with_server(() => {
    (acorn, tom) = ivy_behind_tom()
    bea = acorn.request("Bea", "2027-03-01", wanted_from: "2027-05-03")
    expect acorn.preview_and_offer(bea) == "2027-06-01"
    (ivy, toddlers) =
      (acorn.get("/children").int_at("items.0.id"), acorn.get("/rooms").int_at("items.1.id"))
    expect acorn.agree(ivy, "2027-06-01", toddlers).status() == 200
    acorn.set_last_day(tom, "2027-06-30")

    expect outcome(acorn.move_start(bea, "2027-06-30")) == "no_place"
    expect outcome(acorn.move_start(bea, "2027-07-01")) == "offered 2027-07-01"
    expect acorn.troubles() == [
      "Tom waits from 2027-06-01 through 2027-06-30",
      "Ivy waits from 2027-03-01 through 2027-06-30",
      "Ivy can't move to Toddlers on 2027-06-01",
    ]
  })
}

test "a move that the search gives up on is undecided, and leaves the promise as it was" {
  set_time_limit(120s)
  with_server(() => {
    (acorn, _) = tangled_center("acorn", room_count: 8)
    bea = acorn.request("Bea", "2027-01-01", clashing_weeks[2])
    expect acorn.offer(bea).text_at("starts_on") == "2027-03-15"
    expect outcome(acorn.move_start(bea, "2027-03-08")) == "undecided"
    expect outcome(acorn.get("/requests/{bea}")) == "offered 2027-03-15"
  })
}

test "starts that are moved at the same time as each other and an offer never share a place" {
  with_server(() => {
    acorn = at_acorn()
    center = copy acorn.center
    (cal, dee) = (center.request("Cal", "2026-11-01"), center.request("Dee", "2026-11-01"))
    center.set_capacity(acorn.toddlers, 9)
    expect acorn.move_to("2028-03-01") == "offered 2028-03-01"
    expect center.preview_and_offer(cal) == "2027-03-01"
    expect outcome(center.move_start(cal, "2028-03-01")) == "offered 2028-03-01"

    replies = simulate(only: [], () => tasks.map_index(3, at => match at {
      0 => center.move_start(acorn.bea, "2027-03-01")
      1 => center.move_start(cal, "2027-03-01")
      else => center.offer(dee)
    }))

    expect replies.count(reply => reply.contains("2027-03-01")) == 1
    expect center.troubles() == []
  })
}

// The test of every route may only name the date that a promise already has.
test "no other center's director can move a start" {
  with_server(() => {
    acorn = at_acorn()
    birch = open_center("birch")
    expect birch.move_start(acorn.bea, "2027-05-03").status() == 404
    expect birch.director.patch("{acorn.path()}/offer", `{"starts_on":"2027-05-03"}`).status()
      == 404
    expect outcome(acorn.family.get(acorn.path())) == "offered 2027-03-01"
  })
}

// ## Enrolling a threatened promise

// Cal's family has accepted today, which is Monday 2027-01-11.
fn cal_accepts_today(center: TestCenter) -> Int {
  cal = center.request("Cal", "2026-11-01", wanted_from: "2027-01-11")
  expect center.preview_and_offer(cal) == "2027-01-11"
  expect center.accept(cal, "2027-01-11").status() == 200
  cal
}

data Hazel { center: TestCenter, infants: Int, bea: Int, cal: Int }

// Bea and then Cal were offered the two cribs, and now there's one.
fn at_hazel() -> Hazel {
  go_to("2027-01-11")
  center = open_center("hazel")
  infants = center.add_room("Infants", 2, 18, capacity: 2).int_at("id")
  bea = center.request("Bea", "2026-11-01", wanted_from: "2027-02-01")
  expect center.preview_and_offer(bea) == "2027-02-01"
  cal = cal_accepts_today(center)

  center.set_capacity(infants, 1)
  expect center.troubles() == ["Cal could start on no day"]
  Hazel { center, infants, bea, cal }
}

test "a threatened promise isn't enrolled into the place that the plan keeps for another" {
  with_server(() => {
    Hazel { center, infants, cal, .. } = at_hazel()
    expect outcome(center.enroll(cal, infants)) == "threatened"
    expect outcome(center.get("/requests/{cal}")) == "accepted 2027-01-11"
    expect center.get("/children").int_at("items.size") == 0
    expect center.troubles() == ["Cal could start on no day"]
  })
}

test "it's enrolled once the other offer is taken back, or there's room for both" {
  with_server(() => {
    Hazel { center, infants, bea, cal } = at_hazel()
    if each(true, false) {
      expect center.delete("/requests/{bea}/offer").status() == 204
    } else {
      center.set_capacity(infants, 2)
    }

    expect outcome(center.enroll(cal, infants)) == "enrolled 2027-01-11"
    expect center.troubles() == []
  })
}

test "a threatened promise that costs nobody else is enrolled, even to wait later on" {
  with_server(() => {
    go_to("2027-01-11")
    center = open_center("acorn")
    infants = center.add_room("Infants", 2, 18).int_at("id")
    toddlers = center.add_room("Toddlers", 12, 36).int_at("id")
    cal = cal_accepts_today(center)
    center.set_capacity(toddlers, 0)
    expect center.troubles() == ["Cal could start on no day"]

    expect outcome(center.enroll(cal, infants)) == "enrolled 2027-01-11"
    expect center.troubles() == ["Cal waits from 2028-05-01 through 2029-10-31"]
  })
}

test "today's refusals come before that one, and a child who's added directly isn't refused" {
  with_server(() => {
    Hazel { center, infants, cal, .. } = at_hazel()
    closed = center.add_room("Closed", 2, 18, capacity: 0).int_at("id")
    expect outcome(center.enroll(cal, closed)) == "room_full"
    expect center.correct(cal, "2026-11-12").status() == 200
    expect outcome(center.enroll(cal, infants)) == "too_young"

    expect center.add_child("Dee", "2026-11-01", infants).status() == 201
    expect center.troubles().has("Bea could start on no day")
  })
}

test "a child is enrolled if the search gives up on whether that takes another's place" {
  set_time_limit(120s)
  with_server(() => {
    (acorn, closed) = tangled_center("acorn", room_count: 9)
    acorn.set_capacity(closed, 0)
    go_to("2027-03-03")
    plan = acorn.get("/plan")
    expect plan.json_at("is_exact") == "false" and plan.int_at("threatened_promises.size") == 1

    last = plan.int_at("threatened_promises.0.child.id")
    expect acorn.accept(last, "2027-03-01").status() == 200
    open = acorn.get("/rooms").int_at("items.1.id")
    expect outcome(acorn.enroll(last, open)) == "enrolled 2027-03-01"
    expect acorn.get("/plan").text_at("threatened_promises.0.child.name") == "Kid 7"
  })
}

test "enrolling at the same time as a room is cut is judged before the cut or after it" {
  with_server(() => {
    Hazel { center, infants, cal, .. } = at_hazel()
    center.set_capacity(infants, 2)
    replies = simulate(only: [], () => tasks.map_index(2, at => match at {
      0 => center.enroll(cal, infants)
      else => center.try_capacity(infants, 1)
    }))

    expect replies[1].status() == 200
    expect (outcome(replies[0]), center.troubles()[0]) is (
      "enrolled 2027-01-11",
      "Bea could start on no day",
    ) | ("threatened", "Cal could start on no day")
  })
}

// ## The oldest room

test "a room for older children is one that every baby needs a place in" {
  with_server(() => {
    acorn = open_center("acorn")
    _ = acorn.add_room("Nursery", 2, 60)
    opening = "/requests/{acorn.request("Bea")}/opening"
    expect acorn.get(opening).text_at("starts_on") == "2027-03-01"

    _ = acorn.add_room("After school", 60, 144, capacity: 0)
    expect acorn.get(opening).text_at("code") == "no_place"
  })
}

test "without the oldest room, a child leaves on outgrowing the next, and their place is offered" {
  with_server(() => {
    acorn = open_center("acorn")
    _ = acorn.add_child("Ivy", "2025-10-01", acorn.add_room("Infants", 2, 18).int_at("id"))
    toddlers = acorn.add_room("Toddlers", 12, 36).int_at("id")
    expect acorn.delete("/rooms/{toddlers}").status() == 204

    expect acorn.troubles() == [] and acorn.get("/plan").json_at("moves.0.to") == "null"
    expect acorn.preview_and_offer(acorn.request("Bea")) == "2027-04-01"
  })
}
