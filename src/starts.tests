import json
import keys
import tasks
import server/scenarios { TestClient }
import ./calendar { Weekday }
import ./ledger { Move }
import ./replies { outcome }
import ./scenes {
  TestCenter, clashing_weeks, go_to, ivy_behind_tom, open_center, tangled_center, test_keys,
  with_server,
}

with scenarios
with Keys, keys.KeyChecks = test_keys()

// A center in which Ivy is in the infants' room, and Bea's family has asked for a place.
data BeasCenter {
  center: TestCenter,
  family: TestClient,
  infants: Int,
  toddlers: Int,
  ivy: Int,
  bea: Int,
}

// Today is Monday 2027-01-11.
fn bea_waiting(cribs: Int = 1, weekdays: [Weekday] = Weekday.all) -> BeasCenter {
  go_to("2027-01-11")
  center = open_center("acorn")
  infants = center.add_room("Infants", 2, 18, capacity: cribs).int_at("id")
  toddlers = center.add_room("Toddlers", 12, 36, capacity: 2 * cribs).int_at("id")
  ivy = center.add_child("Ivy", "2026-03-01", infants).int_at("id")

  family = center.add_parent("ann")
  bea = center.request("Bea", "2026-11-01", weekdays, wanted_from: "2027-02-01", parent: family)
  BeasCenter { center, family, infants, toddlers, ivy, bea }
}

// Bea has been offered the day on which Ivy is old enough to move up.
fn bea_promised(weekdays: [Weekday] = Weekday.all) -> BeasCenter {
  acorn = bea_waiting(weekdays: weekdays)
  expect acorn.center.preview_and_offer(acorn.bea) == "2027-03-01"
  acorn
}

// It has a second crib, which Joe is in, and Cal was offered after Bea. Returns their ids too.
fn two_cribs_promised() -> (BeasCenter, Int, Int) {
  acorn = bea_waiting(cribs: 2)
  joe = acorn.center.add_child("Joe", "2026-03-01", acorn.infants).int_at("id")
  cal = acorn.center.request("Cal", "2026-11-01", wanted_from: "2027-02-01")
  for id in [acorn.bea, cal] { expect acorn.center.preview_and_offer(id) == "2027-03-01" }
  (acorn, joe, cal)
}

fn BeasCenter.path(self) -> Text { "{@center.path}/requests/{@bea}" }

fn BeasCenter.accept(self, starts_on: Str) -> Text {
  outcome(@center.accept(@bea, starts_on, parent: @family))
}

// Returns Bea's status and date, or the code of the refusal. Her family has to see the same
// request, which is as it was if the move is refused.
fn BeasCenter.move_to(self, starts_on: Str) -> Text {
  before = @family.get(@path()).body
  reply = @center.move_start(@bea, starts_on)
  expect @family.get(@path()).body == if reply.status() == 200 { reply.body } else { before }
  outcome(reply)
}

fn BeasCenter.hold_back(self, child_id: Int) {
  expect @center.agree(child_id, "2027-06-01", @toddlers).status() == 200
}

test "an accepted start is moved, and the family has to accept the new date" {
  with_server(() => {
    acorn = bea_promised()
    expect acorn.accept("2027-03-01") == "accepted 2027-03-01"
    expect acorn.move_to("2027-05-03") == "offered 2027-05-03"

    opening = acorn.center.get("/requests/{acorn.bea}/opening")
    expect opening.text_at("starts_on") == "2027-05-03"
    for shown in [acorn.center.get("/plan"), opening] {
      moves = json.decode<List<Move>>(shown.json_at("moves")).first_items(2)
      expect moves.map(move => ("{move.date}", move.child.id, move.to?.id else 0))
        == [("2027-05-03", acorn.ivy, acorn.toddlers), ("2027-05-03", acorn.bea, acorn.infants)]
    }

    expect acorn.accept("2027-03-01") == "offer_changed"
    expect acorn.accept("2027-05-03") == "accepted 2027-05-03"
  })
}

test "a start can be moved back, but not to before there's a place" {
  with_server(() => {
    acorn = bea_promised()
    expect acorn.move_to("2027-05-03") == "offered 2027-05-03"
    expect acorn.move_to("2027-04-01") == "offered 2027-04-01"
    expect acorn.move_to("2027-02-26") == "no_place"
    expect outcome(acorn.family.get(acorn.path())) == "offered 2027-04-01"
  })
}

test "a threatened promise is moved to the date that the plan gives it" {
  with_server(() => {
    acorn = bea_promised()
    acorn.hold_back(acorn.ivy)
    expect acorn.center.troubles() == ["Bea could start on 2027-06-01"]
    expect acorn.move_to("2027-03-01") == "offered 2027-03-01"
    expect acorn.move_to("2027-05-31") == "no_place"
    expect acorn.move_to("2027-06-01") == "offered 2027-06-01"
    expect acorn.center.troubles() == []
  })
}

test "a refused move, or one to the same date, leaves a promise accepted" {
  with_server(() => {
    acorn = bea_promised([:monday, :wednesday])
    BeasCenter { center, family, bea, .. } = copy acorn
    expect acorn.accept("2027-03-01") == "accepted 2027-03-01"

    for date in ["2027-03-02", "2027-03-06", "2027-01-25", "2033-02-07"] {
      expect (date, acorn.move_to(date)) == (date, "unsuitable_start")
    }

    expect center.move_start(bea, "2027-02-30").status() == 400
    expect center.patch("/requests/{bea}/offer", `{}`).status() == 400
    expect family.patch("{acorn.path()}/offer", `{"starts_on":"2027-03-03"}`).status() == 403
    expect acorn.move_to("2027-02-24") == "no_place"
    expect acorn.move_to("2027-03-01") == "accepted 2027-03-01"

    expect center.delete("/requests/{bea}/offer").status() == 204
    expect acorn.move_to("2027-03-03") == "wrong_status"
  })
}

test "a moved promise keeps its place in the list and in the order of offers" {
  with_server(() => {
    (acorn, joe, _) = two_cribs_promised()
    expect acorn.move_to("2027-04-01") == "offered 2027-04-01"
    expect acorn.center.get("/requests").text_at("items.0.name") == "Bea"

    acorn.hold_back(joe)
    expect acorn.center.troubles() == ["Cal could start on 2027-06-01"]
  })
}

test "two threatened promises are moved one at a time" {
  with_server(() => {
    (acorn, joe, cal) = two_cribs_promised()
    for child in [acorn.ivy, joe] { acorn.hold_back(child) }
    expect acorn.center.troubles()
      == ["Bea could start on 2027-06-01", "Cal could start on 2027-06-01"]

    expect acorn.move_to("2027-06-01") == "offered 2027-06-01"
    expect acorn.center.troubles() == ["Cal could start on 2027-06-01"]
    expect outcome(acorn.center.move_start(cal, "2027-06-01")) == "offered 2027-06-01"
    expect acorn.center.troubles() == []
  })
}

test "an overdue start is moved, and enrolling goes by the new date" {
  with_server(() => {
    acorn = bea_promised()
    expect acorn.accept("2027-03-01") == "accepted 2027-03-01"
    go_to("2027-03-03")
    expect acorn.center.move(acorn.ivy, acorn.toddlers).status() == 200

    expect acorn.move_to("2027-03-01") == "accepted 2027-03-01"
    expect acorn.move_to("2027-03-02") == "unsuitable_start"
    expect acorn.move_to("2027-03-15") == "offered 2027-03-15"
    expect acorn.accept("2027-03-15") == "accepted 2027-03-15"

    expect outcome(acorn.center.enroll(acorn.bea, acorn.infants)) == "too_early"
    go_to("2027-03-15")
    expect outcome(acorn.center.enroll(acorn.bea, acorn.infants)) == "enrolled 2027-03-15"
    expect acorn.move_to("2027-03-15") == "wrong_status"
  })
}

test "a start may be moved from the day that's wanted through the period's last" {
  with_server(() => {
    acorn = bea_promised()
    expect acorn.center.delete("/children/{acorn.ivy}").status() == 204
    expect acorn.move_to("2027-01-29") == "unsuitable_start"
    expect acorn.move_to("2027-02-01") == "offered 2027-02-01"
    expect acorn.move_to("2029-10-31") == "offered 2029-10-31"
    expect acorn.move_to("2029-11-01") == "no_place"  // She has outgrown every room.
    expect acorn.move_to("2033-01-10") == "no_place"
    expect acorn.move_to("2033-01-11") == "unsuitable_start"

    go_to("2027-03-03")
    expect acorn.move_to("2027-03-03") == "offered 2027-03-03"

    go_to("2027-03-06")  // Saturday
    for date in ["2027-03-05", "2027-03-06", "2027-03-07"] {
      expect (date, acorn.move_to(date)) == (date, "unsuitable_start")
    }

    expect acorn.center.correct(acorn.bea, "2027-02-01").status() == 200
    expect acorn.move_to("2027-03-31") == "no_place"  // She's too young.
    expect acorn.move_to("2027-04-01") == "offered 2027-04-01"
  })
}

test "the old date counts toward a shortened period, but the new one is judged without it" {
  with_server(() => {
    acorn = bea_promised()
    center = copy acorn.center
    expect acorn.move_to("2029-03-01") == "offered 2029-03-01"

    // From 2028-05-01, Bea has nowhere to go.
    expect center.delete("/children/{acorn.ivy}").status() == 204
    center.set_capacity(acorn.toddlers, 0)
    expect acorn.move_to("2027-06-01") == "no_place"

    center.set_planning_months(1)
    expect acorn.move_to("2029-03-02") == "unsuitable_start"
    expect acorn.move_to("2027-06-01") == "offered 2027-06-01"
    expect center.get("/plan").text_at("planned_through") == "2027-06-01"
    expect center.troubles() == []
    expect acorn.move_to("2027-06-02") == "unsuitable_start"
  })
}

test "a place that a move frees can be offered, and the first family can't then move back to it" {
  with_server(() => {
    acorn = bea_promised()
    expect acorn.move_to("2029-03-01") == "offered 2029-03-01"
    cal = acorn.center.request("Cal", "2026-11-01", wanted_from: "2027-02-01")
    expect acorn.center.preview_and_offer(cal) == "2027-03-01"

    expect acorn.move_to("2027-05-03") == "no_place"
    expect acorn.center.troubles() == []
  })
}

test "a start is moved while a child waits and an agreed move is threatened" {
  with_server(() => {
    (acorn, tom) = ivy_behind_tom()
    bea = acorn.request("Bea", "2027-03-01", wanted_from: "2027-05-03")
    expect acorn.preview_and_offer(bea) == "2027-06-01"
    (ivy, toddlers) =
      (acorn.get("/children").int_at("items.0.id"), acorn.get("/rooms").int_at("items.1.id"))
    expect acorn.agree(ivy, "2027-06-01", toddlers).status() == 200
    acorn.set_last_day(tom, "2027-06-30")

    expect outcome(acorn.move_start(bea, "2027-06-30")) == "no_place"
    expect outcome(acorn.move_start(bea, "2027-07-01")) == "offered 2027-07-01"
    expect acorn.troubles() == [
      "Tom waits from 2027-06-01 through 2027-06-30",
      "Ivy waits from 2027-03-01 through 2027-06-30",
      "Ivy can't move to Toddlers on 2027-06-01",
    ]
  })
}

test "a move that the search gives up on is undecided, and leaves the promise as it was" {
  set_time_limit(120s)
  with_server(() => {
    (acorn, _) = tangled_center("acorn", room_count: 8)
    bea = acorn.request("Bea", "2027-01-01", clashing_weeks[2])
    expect acorn.offer(bea).text_at("starts_on") == "2027-03-15"
    expect outcome(acorn.move_start(bea, "2027-03-08")) == "undecided"
    expect outcome(acorn.get("/requests/{bea}")) == "offered 2027-03-15"
  })
}

test "starts that are moved at the same time as each other and an offer never share a place" {
  with_server(() => {
    acorn = bea_promised()
    center = copy acorn.center
    (cal, dee) = (center.request("Cal", "2026-11-01"), center.request("Dee", "2026-11-01"))
    center.set_capacity(acorn.toddlers, 9)
    expect acorn.move_to("2028-03-01") == "offered 2028-03-01"
    expect center.preview_and_offer(cal) == "2027-03-01"
    expect outcome(center.move_start(cal, "2028-03-01")) == "offered 2028-03-01"

    replies = simulate(only: [], () => tasks.map_index(3, at => match at {
      0 => center.move_start(acorn.bea, "2027-03-01")
      1 => center.move_start(cal, "2027-03-01")
      else => center.offer(dee)
    }))

    expect replies.count(reply => reply.contains("2027-03-01")) == 1
    expect center.troubles() == []
  })
}

// The test of every route may only name the date that a promise already has.
test "no other center's director can move a start" {
  with_server(() => {
    acorn = bea_promised()
    birch = open_center("birch")
    expect birch.move_start(acorn.bea, "2027-05-03").status() == 404
    expect birch.director.patch("{acorn.path()}/offer", `{"starts_on":"2027-05-03"}`).status()
      == 404
    expect outcome(acorn.family.get(acorn.path())) == "offered 2027-03-01"
  })
}
