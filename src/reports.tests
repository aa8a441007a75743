import keys
import random
import server/scenarios
import ./guides
import ./model
import ./replies { moves_in, troubles_in }
import ./samples { promised_in }
import ./scenes {
  TestCenter, clashing_weeks, tangled_center, full_center, open_center, skip_days, test_keys,
  with_server,
}

with scenarios
with Keys, keys.KeyChecks = test_keys()

fn chain_on(date: Str) -> List<Text> {
  [
    "{date} Pia: Preschool to home",
    "{date} Tom: Toddlers to Preschool",
    "{date} Ivy: Infants to Toddlers",
    "{date} Bea: home to Infants",
  ]
}

fn promise_bea(center: TestCenter) -> Int {
  bea = center.request("Bea", parent: center.add_parent("ann"))
  expect center.offer(bea).status() == 201
  bea
}

test "a director sees the moves behind an offer, before and after making it" {
  with_server(() => {
    (acorn, _) = full_center("acorn")
    bea = acorn.request("Bea", parent: acorn.add_parent("ann"))
    expect moves_in(acorn.get("/requests/{bea}/opening")) == chain_on("2027-06-01")
    expect not acorn.get("/plan").contains("Bea")

    _ = acorn.offer(bea)
    expect moves_in(acorn.get("/requests/{bea}/opening")) == chain_on("2027-06-01")
    expect moves_in(acorn.get("/plan")) == chain_on("2027-06-01")
  })
}

test "a director sees which promise a longer stay threatens, and offers the family a new date" {
  with_server(() => {
    (acorn, ids) = full_center("acorn")
    bea = promise_bea(acorn)

    what_if = acorn.get("/children/{ids.pia}/what-if?last_day=2027-07-30")
    threat =
      `{"child":{"id":BEA,"name":"Bea"},"promised_from":"2027-06-01","could_start_on":"2027-08-02"}`
    expect what_if.json_at("threatened_promises") == "[{threat.replace("BEA", "{bea}")}]"
    expect acorn.get("/plan").int_at("threatened_promises.size") == 0

    acorn.set_last_day(ids.pia, "2027-07-30")
    expect acorn.get("/plan").body == what_if.body
    expect acorn.get("/requests/{bea}/opening").text_at("code") == "threatened"

    _ = acorn.delete("/requests/{bea}/offer")
    expect acorn.offer(bea).text_at("starts_on") == "2027-08-02"
    expect moves_in(acorn.get("/plan")) == chain_on("2027-08-02")
  })
}

test "a director can ask about a longer stay after the child's last day has passed" {
  with_server(() => {
    (acorn, ids) = full_center("acorn")
    _ = promise_bea(acorn)
    skip_days(92)  // to the day after Pia's last

    path = "/children/{ids.pia}/what-if?last_day=2027-07-30"
    expect acorn.get(path).text_at("threatened_promises.0.could_start_on") == "2027-08-02"

    expect acorn.move(ids.tom, ids.preschool).status() == 200
    expect acorn.get(path).text_at("code") == "room_full"
  })
}

test "the plan names the enrolled children whom a longer stay leaves without a room" {
  with_server(() => {
    (acorn, ids) = full_center("acorn")
    acorn.set_last_day(ids.pia, "2027-10-29")
    expect acorn.get("/plan").json_at("children_without_room")
      == `[{"child":{"id":1,"name":"Ivy"},"from":"2027-10-15","through":"2027-10-29"}]`
  })
}

test "a child who waits twice needs a place in between, and that can threaten a promise" {
  with_server(() => {
    acorn = open_center("acorn")
    infants = acorn.add_room("Infants", 2, 18, capacity: 2).int_at("id")
    toddlers = acorn.add_room("Toddlers", 18, 36).int_at("id")
    _ = acorn.add_room("Preschool", 36, 60, capacity: 2)
    ivy = acorn.add_child("Ivy", "2025-10-01", infants).int_at("id")
    tom = acorn.add_child("Tom", "2024-12-01", toddlers).int_at("id")
    acorn.set_last_day(ivy, "2027-12-31")
    acorn.set_last_day(tom, "2027-03-31")
    _ = promise_bea(acorn)

    // Ivy waits a week for Tom's place, and stays for a month after her fifth birthday. She's still
    // a toddler when Bea outgrows the infants.
    acorn.set_last_day(tom, "2027-04-07")
    plan = acorn.get("/children/{ivy}/what-if?last_day=2030-10-31")
    expect moves_in(plan).has("2027-04-08 Ivy: Infants to Toddlers")
    expect troubles_in(plan) == [
      "Ivy waits from 2027-04-01 through 2027-04-07",
      "Ivy waits from 2030-10-01 through 2030-10-31",
      "Bea could start on 2028-10-02",
    ]
  })
}

test "moves that nobody has recorded are planned for today" {
  with_server(() => {
    (acorn, _) = full_center("acorn")
    _ = promise_bea(acorn)
    skip_days(96)  // to a Saturday
    expect moves_in(acorn.get("/plan")) == chain_on("2027-06-07")[1..]
  })
}

test "a promised date is still shown once it has passed" {
  with_server(() => {
    (acorn, ids) = full_center("acorn")
    bea = promise_bea(acorn)
    skip_days(96)
    expect acorn.get("/requests/{bea}/opening").text_at("starts_on") == "2027-06-01"

    acorn.set_last_day(ids.pia, "2027-07-30")
    expect acorn.get("/plan").text_at("threatened_promises.0.promised_from") == "2027-06-01"
  })
}

test "the later offer is the one that's threatened, even if its request came first" {
  with_server(() => {
    acorn = open_center("acorn")
    room = acorn.add_room("Infants", 2, 18, capacity: 2).int_at("id")
    cal = acorn.request("Cal")
    _ = promise_bea(acorn)
    _ = acorn.offer(cal)

    acorn.set_capacity(room, 1)
    expect acorn.get("/plan").text_at("threatened_promises.0.child.name") == "Cal"

    expect acorn.delete("/rooms/{room}").status() == 204
    expect acorn.get("/plan").int_at("threatened_promises.size") == 2
  })
}

test "a baby keeps the room that their offer planned, when another becomes as good" {
  with_server(() => {
    acorn = open_center("acorn")
    closed = acorn.add_room("Ducklings", 2, 18, capacity: 0).int_at("id")
    _ = acorn.add_room("Goslings", 2, 18)
    bea = promise_bea(acorn)

    acorn.set_capacity(closed, 1)
    expect moves_in(acorn.get("/requests/{bea}/opening")) == ["2027-03-01 Bea: home to Goslings"]
  })
}

test "the moves behind an offer stay the same in a center that's short" {
  with_server(() => {
    acorn = open_center("acorn")
    infants = acorn.add_room("Infants", 2, 18).int_at("id")
    closed = acorn.add_room("Ducklings", 12, 36, capacity: 0).int_at("id")
    _ = acorn.add_room("Goslings", 12, 36, capacity: 2)
    preschool = acorn.add_room("Preschool", 36, 60, capacity: 2).int_at("id")
    _ = acorn.add_child("Ivy", "2026-02-01", infants)
    acorn.set_last_day(acorn.add_child("Pia", "2022-06-15", preschool).int_at("id"), "2027-08-20")
    path = "/requests/{promise_bea(acorn)}/opening"
    planned = moves_in(acorn.get(path))
    expect planned.has("2027-03-01 Ivy: Infants to Goslings")

    acorn.set_capacity(closed, 3)
    expect moves_in(acorn.get(path)) == planned
  })
}

test "a report whose search gave up says so, and lists the promise that can't be kept" {
  with_server(() => {
    (acorn, room) = tangled_center("acorn", room_count: 9)
    expect acorn.get("/plan").json_at("is_exact") == "true"

    acorn.set_capacity(room, 0)
    plan = acorn.get("/plan")
    expect plan.json_at("is_exact") == "false" and plan.int_at("threatened_promises.size") == 1
    expect plan.text_at("threatened_promises.0.child.name") == "Kid 8"
  })
}

test "a promise isn't called safe because the search gave up on an earlier one" {
  with_server(() => {
    acorn = open_center("acorn")
    acorn.set_planning_months(1)
    rooms = List.filled_by(10, at => acorn.add_room("Infants {at}", 2, 18).int_at("id"))
    _ = acorn.offer(acorn.request("Ivy", "2026-01-01", clashing_weeks[0]))
    for at in 1..10 {
      _ = acorn.offer(acorn.request("Kid {at}", "2026-12-01", clashing_weeks[at % 3]))
    }

    _ = acorn.add_room("Toddlers", 12, 36)
    expect acorn.offer(acorn.request("Tom", "2025-06-01", [:monday])).status() == 201

    // They're all overdue now, and so start on the same day. Kid 9 fits if Ivy takes Tom's place,
    // but the search gives up before it tries that.
    skip_days(7)
    acorn.set_capacity(rooms[9], 0)
    plan = acorn.get("/plan")
    expect plan.json_at("is_exact") == "false"
    expect json.decode<List<ShownThreat>>(plan.json_at("threatened_promises"))
        .map(threat => threat.child.name)
      == ["Kid 9", "Tom"]

    // Nor is Kid 9's promise called threatened, since it can in fact be kept.
    kid = plan.int_at("threatened_promises.0.child.id")
    expect acorn.get("/requests/{kid}/opening").text_at("code") == "undecided"
  })
}

fn opening_verdict(found: Outlook, id: Int) -> Text {
  _ = promised_opening(found, id) catch refusal { return refusal.code }
  "kept"
}

test "wherever a search gives up, a promise's opening has the full search's verdict or none" {
  set_time_limit(120s)
  var undecided = 0
  for seed in 0..500 {
    var rng = random.new(u64(seed))
    center = model.random_center(edit rng)
    full = outlook.assess(center, Map())

    for limits in guides.small_limits(edit rng) {
      hurried = outlook.assess(center, Map(), limits)
      for promised in promised_in(center) {
        verdict = opening_verdict(hurried, promised.id)
        if verdict == "undecided" and not hurried.is_exact() {
          undecided += 1
        } else {
          is_threatened = full.threats.any(threat => threat.child == promised)
          expect (seed, verdict) == (seed, if is_threatened { "threatened" } else { "kept" })
        }
      }
    }
  }

  expect undecided > 100
}
