import keys
import tasks
import server/scenarios
import ./replies { outcome }
import ./scenes {
  TestCenter, full_center, go_to, open_center, skip_days, tangled_center, test_keys, with_server,
}

with scenarios
with Keys, keys.KeyChecks = test_keys()

test "a family accepts its offer, and the baby is enrolled once the others have moved up" {
  with_server(() => {
    (acorn, ids) = full_center("acorn")
    ann = acorn.add_parent("ann")
    bea = acorn.request("Bea", parent: ann)
    expect acorn.accept(bea, "2027-06-01", parent: ann).text_at("code") == "wrong_status"

    _ = acorn.offer(bea)
    expect acorn.enroll(bea, ids.infants).text_at("code") == "wrong_status"
    expect acorn.accept(bea, "2027-05-03", parent: ann).text_at("code") == "offer_changed"
    expect acorn.accept(bea, "2027-06-01", parent: ann).text_at("status") == "accepted"
    expect acorn.offer(acorn.request("Cal", parent: ann)).text_at("code") == "no_place"
    expect acorn.enroll(bea, ids.infants).text_at("code") == "too_early"

    skip_days(92)
    expect acorn.enroll(bea, ids.infants).text_at("code") == "room_full"
    expect acorn.move(ids.tom, ids.preschool).status() == 200
    expect acorn.move(ids.ivy, ids.toddlers).status() == 200
    expect acorn.enroll(bea, ids.infants).text_at("status") == "enrolled"
    expect acorn.get("/children").text_at("items.3.name") == "Bea"

    path = "{acorn.path}/requests/{bea}"
    expect ann.delete(path).text_at("code") == "wrong_status"
    expect acorn.delete("/children/{bea}").status() == 204 and ann.get(path).status() == 404
  })
}

// ## Enrolling a threatened promise

// Cal's family has accepted today, which is Monday 2027-01-11.
fn cal_accepts_today(center: TestCenter) -> Int {
  cal = center.request("Cal", "2026-11-01", wanted_from: "2027-01-11")
  expect center.preview_and_offer(cal) == "2027-01-11"
  expect center.accept(cal, "2027-01-11").status() == 200
  cal
}

data OneCribForTwo { center: TestCenter, infants: Int, bea: Int, cal: Int }

// Bea and then Cal were offered the two cribs, and now there's one.
fn one_crib_for_two() -> OneCribForTwo {
  go_to("2027-01-11")
  center = open_center("acorn")
  infants = center.add_room("Infants", 2, 18, capacity: 2).int_at("id")
  bea = center.request("Bea", "2026-11-01", wanted_from: "2027-02-01")
  expect center.preview_and_offer(bea) == "2027-02-01"
  cal = cal_accepts_today(center)

  center.set_capacity(infants, 1)
  expect center.troubles() == ["Cal could start on no day"]
  OneCribForTwo { center, infants, bea, cal }
}

test "a threatened promise isn't enrolled into the place that the plan keeps for another" {
  with_server(() => {
    OneCribForTwo { center, infants, cal, .. } = one_crib_for_two()
    expect outcome(center.enroll(cal, infants)) == "threatened"
    expect outcome(center.get("/requests/{cal}")) == "accepted 2027-01-11"
    expect center.get("/children").int_at("items.size") == 0
    expect center.troubles() == ["Cal could start on no day"]
  })
}

test "a threatened promise is enrolled once the other offer is taken back, or there's room for both" {
  with_server(() => {
    OneCribForTwo { center, infants, bea, cal } = one_crib_for_two()
    if each(true, false) {
      expect center.delete("/requests/{bea}/offer").status() == 204
    } else {
      center.set_capacity(infants, 2)
    }

    expect outcome(center.enroll(cal, infants)) == "enrolled 2027-01-11"
    expect center.troubles() == []
  })
}

test "a threatened promise that costs nobody else is enrolled, even to wait later on" {
  with_server(() => {
    go_to("2027-01-11")
    center = open_center("acorn")
    infants = center.add_room("Infants", 2, 18).int_at("id")
    toddlers = center.add_room("Toddlers", 12, 36).int_at("id")
    cal = cal_accepts_today(center)
    center.set_capacity(toddlers, 0)
    expect center.troubles() == ["Cal could start on no day"]

    expect outcome(center.enroll(cal, infants)) == "enrolled 2027-01-11"
    expect center.troubles() == ["Cal waits from 2028-05-01 through 2029-10-31"]
  })
}

test "a promise that's kept is enrolled, even into a room that threatens another" {
  with_server(() => {
    go_to("2027-01-11")
    center = open_center("acorn")
    _ = center.add_room("Cribs", 2, 12)
    infants = center.add_room("Infants", 2, 18).int_at("id")
    bea = center.request("Bea", "2025-12-01", wanted_from: "2027-02-01")
    expect center.preview_and_offer(bea) == "2027-02-01"
    cal = cal_accepts_today(center)
    expect center.troubles() == []

    expect outcome(center.enroll(cal, infants)) == "enrolled 2027-01-11"
    expect center.troubles() == ["Bea could start on no day"]
  })
}

test "a child is enrolled once, with the key that was refused before" {
  with_server(() => {
    OneCribForTwo { center, infants, cal, .. } = one_crib_for_two()
    keyed = center.with_key("enroll")
    expect outcome(keyed.enroll(cal, infants)) == "threatened"

    center.set_capacity(infants, 2)
    (first, repeat) = (keyed.enroll(cal, infants), keyed.enroll(cal, infants))
    expect outcome(first) == "enrolled 2027-01-11"
    expect repeat.status() == 200 and repeat.body == first.body
    expect center.get("/children").int_at("items.size") == 1

    expect outcome(center.enroll(cal, infants)) == "wrong_status"
    expect outcome(center.get("/requests/{cal}/opening")) == "wrong_status"
    expect outcome(center.delete("/requests/{cal}/offer")) == "wrong_status"
  })
}

test "today's refusals come before `threatened`, and a child who's added directly isn't refused" {
  with_server(() => {
    OneCribForTwo { center, infants, cal, .. } = one_crib_for_two()
    closed = center.add_room("Closed", 2, 18, capacity: 0).int_at("id")
    expect outcome(center.enroll(cal, closed)) == "room_full"
    expect center.correct(cal, "2026-11-12").status() == 200
    expect outcome(center.enroll(cal, infants)) == "too_young"

    expect center.add_child("Dee", "2026-11-01", infants).status() == 201
    expect center.troubles().has("Bea could start on no day")
  })
}

test "a child is enrolled if the search gives up on whether that takes another's place" {
  set_time_limit(120s)
  with_server(() => {
    (acorn, closed) = tangled_center("acorn", room_count: 9)
    acorn.set_capacity(closed, 0)
    go_to("2027-03-03")
    plan = acorn.get("/plan")
    expect plan.json_at("is_exact") == "false" and plan.int_at("threatened_promises.size") == 1

    last = plan.int_at("threatened_promises.0.child.id")
    expect acorn.accept(last, "2027-03-01").status() == 200
    open = acorn.get("/rooms").int_at("items.1.id")
    expect outcome(acorn.enroll(last, open)) == "enrolled 2027-03-01"
    expect acorn.get("/plan").text_at("threatened_promises.0.child.name") == "Kid 7"
  })
}

test "enrolling at the same time as a room is cut is judged before the cut or after it" {
  with_server(() => {
    OneCribForTwo { center, infants, cal, .. } = one_crib_for_two()
    center.set_capacity(infants, 2)
    replies = simulate(only: [], () => tasks.map_index(2, at => match at {
      0 => center.enroll(cal, infants)
      else => center.try_capacity(infants, 1)
    }))

    expect replies[1].status() == 200
    expect (outcome(replies[0]), center.troubles()[0]) is (
      "enrolled 2027-01-11",
      "Bea could start on no day",
    ) | ("threatened", "Cal could start on no day")
  })
}
