import json
import keys
import tasks
import server/scenarios { Reply }
import ./scenes { TestCenter, go_to, open_center, tangled_center, test_keys, with_server }

with scenarios
with Keys, keys.KeyChecks = test_keys()

data Acorn { center: TestCenter, infants: Int, toddlers: Int, ivy: Int }

// Today is Monday 2027-01-11, and Ivy is the only child.
fn open_acorn(
  infants: (Int, Int, Int) = (2, 18, 1),
  toddlers: (Int, Int, Int) = (12, 36, 2),
) -> Acorn {
  go_to("2027-01-11")
  center = open_center("acorn")
  lower = center.add_room("Infants", infants.0, infants.1, capacity: infants.2).int_at("id")
  upper = center.add_room("Toddlers", toddlers.0, toddlers.1, capacity: toddlers.2).int_at("id")
  ivy = center.add_child("Ivy", "2026-03-01", lower).int_at("id")
  Acorn { center, infants: lower, toddlers: upper, ivy }
}

// Agrees Ivy's move to the toddlers, and returns "agreed" or the code of the refusal.
fn Acorn.agree(self, on: Str) -> Text { verdict(@center.agree(@ivy, on, @toddlers)) }

fn verdict(reply: Reply) -> Text {
  if reply.status() == 200 { return "agreed" }
  expect reply.status() == 409
  reply.text_at("code")
}

fn Acorn.ivys_agreement(self) -> Text { @center.get("/children").json_at("items.0.agreed_move") }

fn Acorn.to_toddlers_on(self, on: Str) -> Text {
  json.object().put("on", on).put("room_id", @toddlers).finish()
}

fn Acorn.add_tom(self, last_day: Str) -> Int {
  tom = @center.add_child("Tom", "2025-06-01", @toddlers).int_at("id")
  @center.set_last_day(tom, last_day)
  tom
}

fn Acorn.ask_for_bea(self) -> Int {
  @center.request_for("Bea", "2026-11-01", wanted_from: "2027-02-01")
}

test "a refusal leaves an agreement as it is, and the agreed room can't be deleted" {
  with_server(() => {
    acorn = open_acorn()
    Acorn { center, ivy, infants, toddlers } = copy acorn
    expect acorn.ivys_agreement() == "null"
    expect center.agree(ivy, "2027-09-01", toddlers).json_at("agreed_move")
      == acorn.to_toddlers_on("2027-09-01")

    expect acorn.agree("2027-09-02") == "no_place"
    expect acorn.agree("2027-02-26") == "too_young"
    expect acorn.agree("2027-06-05") == "unsuitable_move"
    expect acorn.agree("2027-01-08") == "unsuitable_move"
    expect verdict(center.agree(ivy, "2027-06-01", infants)) == "unsuitable_move"
    expect center.agree(ivy, "2027-02-30", toddlers).status() == 400
    expect center.agree(ivy, "2027-06-01", 99).status() == 400

    (ann, path) = (center.add_parent("ann"), "{center.path}/children/{ivy}/agreed-move")
    expect ann.put(path, acorn.to_toddlers_on("2027-06-01")).status() == 403
    expect ann.delete(path).status() == 403
    expect center.delete("/rooms/{toddlers}").text_at("code") == "room_in_use"
    expect acorn.ivys_agreement() == acorn.to_toddlers_on("2027-09-01")

    for _ in 0..2 {
      expect center.delete("/children/{ivy}/agreed-move").status() == 204
    }

    expect acorn.ivys_agreement() == "null"
    expect center.delete("/rooms/{toddlers}").status() == 204
  })
}

test "a move may be agreed from today through the child's last day or the period's" {
  with_server(() => {
    acorn = open_acorn(infants: (2, 24, 1), toddlers: (6, 25, 1))
    expect acorn.agree("2027-01-11") == "agreed"
    expect acorn.agree("2028-03-01") == "agreed"
    expect acorn.agree("2028-03-31") == "no_place"
    expect acorn.agree("2028-04-03") == "unsuitable_move"  // She has outgrown the toddlers.

    acorn.center.set_last_day(acorn.ivy, "2027-04-29")
    expect acorn.agree("2027-04-30") == "unsuitable_move"
    expect acorn.agree("2027-04-29") == "agreed"

    // Her agreement stretches the period, until it's replaced.
    _ = acorn.center.patch("", `{"planning_months":1}`)
    expect acorn.center.get("/plan").text_at("planned_through") == "2027-04-29"
    expect acorn.agree("2027-04-29") == "agreed" and acorn.agree("2027-01-12") == "agreed"
    expect acorn.agree("2027-02-11") == "unsuitable_move" and acorn.agree("2027-02-10") == "agreed"

    acorn.center.set_last_day(acorn.ivy, "2027-01-08")
    expect acorn.agree("2027-01-11") == "unsuitable_move"
  })
}

test "only an enrolled child has an agreed move" {
  with_server(() => {
    acorn = open_acorn()
    bea = acorn.ask_for_bea()
    expect acorn.center.offer(bea).status() == 201
    expect acorn.center.agree(bea, "2028-01-03", acorn.toddlers).status() == 404
    expect acorn.center.delete("/children/{bea}/agreed-move").status() == 404
  })
}

test "a move isn't agreed if another child would wait a day" {
  with_server(() => {
    Acorn { center, toddlers, .. } = open_acorn(infants: (2, 12, 1), toddlers: (12, 30, 1))
    preschool = center.add_room("Preschool", 24, 60, capacity: 2).int_at("id")
    tom = center.add_child("Tom", "2025-01-01", toddlers).int_at("id")
    expect verdict(center.agree(tom, "2027-03-02", preschool)) == "no_place"
    expect verdict(center.agree(tom, "2027-03-01", preschool)) == "agreed"
  })
}

test "a child who waits can have their move agreed for the day that the wait ends" {
  with_server(() => {
    acorn = open_acorn(infants: (2, 12, 1), toddlers: (12, 24, 1))
    _ = acorn.center.add_child("Tom", "2025-06-01", acorn.toddlers)
    expect acorn.center.troubles() == ["Ivy waits from 2027-03-01 through 2027-05-31"]
    expect acorn.agree("2027-06-02") == "no_place" and acorn.agree("2027-06-01") == "agreed"
    expect acorn.center.troubles() == ["Ivy waits from 2027-03-01 through 2027-05-31"]
  })
}

test "recording any change of room ends an agreement, and no other change does" {
  with_server(() => {
    acorn = open_acorn()
    Acorn { center, ivy, infants, .. } = copy acorn
    expect acorn.agree("2027-06-01") == "agreed"

    renamed = center.patch("/children/{ivy}", `{"name":"Iva","weekdays":["friday"]}`)
    for reply in [renamed, center.move(ivy, infants)] {
      expect reply.json_at("agreed_move") == acorn.to_toddlers_on("2027-06-01")
    }

    expect center.move(ivy, acorn.toddlers).text_at("code") == "too_young"
    expect center.patch("/children/{ivy}", `{"agreed_move":null}`).status() == 400
    expect acorn.ivys_agreement() == acorn.to_toddlers_on("2027-06-01")

    beside = center.add_room("Ducklings", 2, 18).int_at("id")
    expect center.move(ivy, beside).json_at("agreed_move") == "null"
    expect acorn.ivys_agreement() == "null"
    expect center.add_child("Joe", "2026-02-01", infants).json_at("agreed_move") == "null"
  })
}

test "moves that are agreed at the same time never share a place" {
  with_server(() => {
    acorn = open_acorn(infants: (2, 18, 3), toddlers: (12, 36, 1))
    Acorn { center, infants, toddlers, .. } = copy acorn
    others = ["Joe", "Kim"].map(name => center.add_child(name, "2026-03-01", infants).int_at("id"))
    ids = others + [acorn.ivy]
    for id in ids { center.set_last_day(id, "2027-07-30") }

    verdicts = simulate(
      only: [],
      () => tasks.map_index(3, at => verdict(center.agree(ids[at], "2027-06-01", toddlers))),
    )
    expect verdicts.sorted() == ["agreed", "no_place", "no_place"]
  })
}

test "a move is undecided if the search gave up on it, but not if it gave up on a promise" {
  set_time_limit(120s)
  with_server(() => {
    (center, room) = tangled_center("acorn", room_count: 9)
    _ = center.patch("/rooms/{room}", `{"capacity":0}`)
    cribs = center.add_room("Cribs", 0, 1).int_at("id")
    (open, shut) = (center.add_room("Open", 0, 2), center.add_room("Shut", 0, 2, capacity: 0))
    pia = center.add_child("Pia", "2027-02-20", cribs).int_at("id")
    expect center.get("/plan").json_at("is_exact") == "false"
    expect verdict(center.agree(pia, "2027-03-10", open.int_at("id"))) == "agreed"
    expect verdict(center.agree(pia, "2027-03-10", shut.int_at("id"))) == "no_place"

    // Nine newborns outgrow their room, and no two of them can share one of the eight places.
    newborns = center.add_room("Newborns", 0, 2, capacity: 9).int_at("id")
    for at in 0..9 {
      id = center.add_child("Baby {at}", "2027-01-22", newborns).int_at("id")
      weekdays = json.object().put("weekdays", scenes.clashing_weeks[at % 3]).finish()
      expect center.patch("/children/{id}", weekdays).status() == 200
    }

    expect verdict(center.agree(pia, "2027-03-11", open.int_at("id"))) == "undecided"
  })
}
