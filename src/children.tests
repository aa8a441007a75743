import keys
import tasks
import server/scenarios
import ./replies { outcome }
import ./scenes { full_center, go_to, open_center, skip_days, test_keys, with_server }

with scenarios
with Keys, keys.KeyChecks = test_keys()

test "a director changes a child's weekdays, clears their last day and deletes them" {
  with_server(() => {
    (acorn, ids) = full_center("acorn")
    expect acorn.patch("/children/{ids.pia}", `{"weekdays":["friday"],"last_day":null}`).status()
      == 200

    listed = acorn.get("/children")
    expect listed.json_at("items.2.weekdays") == `["friday"]`
    expect listed.json_at("items.2.last_day") == "null"

    expect acorn.delete("/rooms/{ids.preschool}").text_at("code") == "room_in_use"
    expect acorn.delete("/children/{ids.pia}").status() == 204
    expect acorn.delete("/rooms/{ids.preschool}").status() == 204
  })
}

test "no write puts a room over its capacity today" {
  with_server(() => {
    (acorn, ids) = full_center("acorn")
    expect acorn.add_child("Ian", "2026-10-01", ids.infants).text_at("code") == "room_full"
    expect acorn.try_capacity(ids.infants, 0).text_at("code") == "room_full"
    expect acorn.move(ids.pia, ids.toddlers).text_at("code") == "room_full"
    expect acorn.get("/children").int_at("items.size") == 3
  })
}

test "no write leaves a child too young for their room" {
  with_server(() => {
    (acorn, ids) = full_center("acorn")
    acorn.set_capacity(ids.toddlers, 5)
    for refused in [
      acorn.move(ids.ivy, ids.toddlers),
      acorn.add_child("Ian", "2026-03-02", ids.toddlers),
      acorn.patch("/children/{ids.tom}", `{"born_on":"2026-11-10"}`),
      acorn.patch("/rooms/{ids.toddlers}", `{"min_age_months":28}`),
    ] {
      expect refused.text_at("code") == "too_young"
    }

    expect acorn.add_child("Ian", "2026-03-01", ids.toddlers).status() == 201
  })
}

test "a child who's added on a weekend has to be old enough by Monday" {
  with_server(() => {
    go_to("2027-01-09")
    acorn = open_center("acorn")
    infants = acorn.add_room("Infants", 2, 18, capacity: 2).int_at("id")
    expect outcome(acorn.add_child("Ian", "2026-11-12", infants)) == "too_young"
    expect acorn.add_child("Ivy", "2026-11-11", infants).status() == 201
  })
}

test "the quota of children counts a promised child once, and not one who has left" {
  set_time_limit(120s)
  with_server(() => {
    go_to("2027-01-11")
    acorn = open_center("acorn")
    acorn.set_planning_months(1)
    large = acorn.add_room("Large", 2, 18, capacity: 500).int_at("id")
    small = acorn.add_room("Small", 2, 18).int_at("id")
    cal = acorn.request("Cal", "2026-11-01", wanted_from: "2027-01-11")
    expect acorn.preview_and_offer(cal) == "2027-01-11"
    expect acorn.accept(cal, "2027-01-11").status() == 200
    for at in 0..499 {
      expect acorn.add_child("Kid {at}", "2026-11-01", large).status() == 201
    }

    expect outcome(acorn.add_child("Ivy", "2026-11-01", small)) == "too_many_children"
    expect acorn.add_child("Ivy", "2026-11-01", small, last_day: "2027-01-08").status() == 201
    expect outcome(acorn.enroll(cal, large)) == "enrolled 2027-01-11"
  })
}

test "a place is held until the last day has ended in the center's time zone" {
  with_server(() => {
    (acorn, ids) = full_center("acorn")
    _ = acorn.patch("", `{"time_zone":"Pacific/Honolulu"}`)
    skip_days(92)  // It's 09:00 on June 1 in UTC, and still May 31 in Honolulu.
    expect acorn.move(ids.tom, ids.preschool).text_at("code") == "room_full"

    _ = acorn.patch("", `{"time_zone":"UTC"}`)
    expect acorn.move(ids.tom, ids.preschool).status() == 200
    expect acorn.patch("", `{"time_zone":"Pacific/Honolulu"}`).text_at("code") == "room_full"
  })
}

test "a child's details have to make sense" {
  with_server(() => {
    (acorn, ids) = full_center("acorn")
    for body in [
      `{"weekdays":[]}`,
      `{"weekdays":["monday","monday"]}`,
      `{"weekdays":["sunday"]}`,
      `{"born_on":"2026-02-30"}`,
      `{"last_day":"9999-12-31"}`,
      `{"last_day":"2020-01-01"}`,
      `{"room_id":99}`,
    ] {
      expect (body, acorn.patch("/children/{ids.ivy}", body).status()) == (body, 400)
    }
  })
}

test "writes at the same time can't crowd a room between them" {
  with_server(() => {
    (acorn, ids) = full_center("acorn")
    acorn.set_capacity(ids.toddlers, 2)

    // Each needs the toddlers' spare place.
    statuses = simulate(only: [], () => tasks.map_index(3, at => match at {
      0 => acorn.add_child("Ian", "2025-10-01", ids.toddlers).status()
      1 => acorn.move(ids.pia, ids.toddlers).status()
      else => acorn.try_capacity(ids.toddlers, 1).status()
    }))

    expect statuses is [201, 409, 409] | [409, 200, 409] | [409, 409, 200]
  })
}
