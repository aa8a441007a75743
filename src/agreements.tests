import json
import keys
import sql
import tasks
import server/scenarios { Reply }
import server/test_db
import ./database
import ./main
import ./replies { moves_in, outcome, troubles_in }
import ./scenes { TestCenter, go_to, open_center, tangled_center, test_keys, with_server }

with scenarios
with Keys, keys.KeyChecks = test_keys()

data IvysCenter { center: TestCenter, infants: Int, toddlers: Int, ivy: Int }

// Today is Monday 2027-01-11, and Ivy is the only child.
fn ivy_alone(
  infants: (Int, Int, Int) = (2, 18, 1),
  toddlers: (Int, Int, Int) = (12, 36, 2),
) -> IvysCenter {
  go_to("2027-01-11")
  center = open_center("acorn")
  lower = center.add_room("Infants", infants.0, infants.1, capacity: infants.2).int_at("id")
  upper = center.add_room("Toddlers", toddlers.0, toddlers.1, capacity: toddlers.2).int_at("id")
  ivy = center.add_child("Ivy", "2026-03-01", lower).int_at("id")
  IvysCenter { center, infants: lower, toddlers: upper, ivy }
}

// Agrees Ivy's move to the toddlers, and returns "ok" or the code of the refusal. What-if has
// to have shown the same plan or refusal.
fn IvysCenter.agree(self, on: Str) -> Text {
  what_if = @what_if(on)
  reply = @center.agree(@ivy, on, @toddlers)
  expect what_if.body == if reply.status() == 200 { @center.get("/plan").body } else { reply.body }
  outcome(reply)
}

fn IvysCenter.what_if(self, on: Str) -> Reply {
  @center.get("/children/{@ivy}/what-if?move_on={on}&room_id={@toddlers}")
}

fn IvysCenter.ivys_agreement(self) -> Text {
  @center.get("/children").json_at("items.0.agreed_move")
}

fn IvysCenter.to_toddlers_on(self, on: Str) -> Text {
  json.object().put("on", on).put("room_id", @toddlers).finish()
}

fn IvysCenter.add_tom(self, last_day: Str) -> Int {
  tom = @center.add_child("Tom", "2025-06-01", @toddlers).int_at("id")
  @center.set_last_day(tom, last_day)
  tom
}

fn IvysCenter.ask_for_bea(self) -> Int {
  @center.request("Bea", "2026-11-01", wanted_from: "2027-02-01")
}

test "a refusal leaves an agreement as it is, and the agreed room can't be deleted" {
  with_server(() => {
    acorn = ivy_alone()
    IvysCenter { center, ivy, infants, toddlers } = copy acorn
    expect acorn.ivys_agreement() == "null"
    expect center.agree(ivy, "2027-09-01", toddlers).json_at("agreed_move")
      == acorn.to_toddlers_on("2027-09-01")

    expect acorn.agree("2027-09-02") == "no_place"
    expect acorn.agree("2027-02-26") == "too_young"
    expect acorn.agree("2027-06-05") == "unsuitable_move"
    expect acorn.agree("2027-01-08") == "unsuitable_move"
    expect outcome(center.agree(ivy, "2027-06-01", infants)) == "unsuitable_move"
    expect center.agree(ivy, "2027-02-30", toddlers).status() == 400
    expect center.agree(ivy, "2027-06-01", 99).status() == 400

    (ann, path) = (center.add_parent("ann"), "{center.path}/children/{ivy}/agreed-move")
    expect ann.put(path, acorn.to_toddlers_on("2027-06-01")).status() == 403
    expect ann.delete(path).status() == 403
    expect center.delete("/rooms/{toddlers}").text_at("code") == "room_in_use"
    expect acorn.ivys_agreement() == acorn.to_toddlers_on("2027-09-01")

    for _ in 0..2 {
      expect center.delete("/children/{ivy}/agreed-move").status() == 204
    }

    expect acorn.ivys_agreement() == "null"
    expect center.delete("/rooms/{toddlers}").status() == 204
  })
}

test "a move may be agreed from today through the child's last day or the period's" {
  with_server(() => {
    acorn = ivy_alone(infants: (2, 24, 1), toddlers: (6, 25, 1))
    expect acorn.agree("2027-01-11") == "ok"
    expect acorn.agree("2028-03-01") == "ok"
    expect acorn.agree("2028-03-31") == "no_place"
    expect acorn.agree("2028-04-03") == "unsuitable_move"  // She has outgrown the toddlers.

    acorn.center.set_last_day(acorn.ivy, "2027-04-29")
    expect acorn.agree("2027-04-30") == "unsuitable_move"
    expect acorn.agree("2027-04-29") == "ok"

    // Her agreement stretches the period, until it's replaced.
    acorn.center.set_planning_months(1)
    expect acorn.center.get("/plan").text_at("planned_through") == "2027-04-29"
    expect acorn.agree("2027-04-29") == "ok" and acorn.agree("2027-01-12") == "ok"
    expect acorn.agree("2027-02-11") == "unsuitable_move" and acorn.agree("2027-02-10") == "ok"

    acorn.center.set_last_day(acorn.ivy, "2027-01-08")
    expect acorn.agree("2027-01-11") == "unsuitable_move"
  })
}

test "only an enrolled child has an agreed move" {
  with_server(() => {
    acorn = ivy_alone()
    bea = acorn.ask_for_bea()
    expect acorn.center.offer(bea).status() == 201
    expect acorn.center.agree(bea, "2028-01-03", acorn.toddlers).status() == 404
    expect acorn.center.delete("/children/{bea}/agreed-move").status() == 404
  })
}

test "a move isn't agreed if another child would wait a day" {
  with_server(() => {
    IvysCenter { center, toddlers, .. } = ivy_alone(infants: (2, 12, 1), toddlers: (12, 30, 1))
    preschool = center.add_room("Preschool", 24, 60, capacity: 2).int_at("id")
    tom = center.add_child("Tom", "2025-01-01", toddlers).int_at("id")
    expect outcome(center.agree(tom, "2027-03-02", preschool)) == "no_place"
    expect outcome(center.agree(tom, "2027-03-01", preschool)) == "ok"
  })
}

test "a child who waits can have their move agreed for the day that the wait ends" {
  with_server(() => {
    acorn = ivy_alone(infants: (2, 12, 1), toddlers: (12, 24, 1))
    _ = acorn.center.add_child("Tom", "2025-06-01", acorn.toddlers)
    expect acorn.center.troubles() == ["Ivy waits from 2027-03-01 through 2027-05-31"]
    expect acorn.agree("2027-06-02") == "no_place" and acorn.agree("2027-06-01") == "ok"
    expect acorn.center.troubles() == ["Ivy waits from 2027-03-01 through 2027-05-31"]
  })
}

test "recording any change of room ends an agreement, and no other change does" {
  with_server(() => {
    acorn = ivy_alone()
    IvysCenter { center, ivy, infants, .. } = copy acorn
    expect acorn.agree("2027-06-01") == "ok"

    renamed = center.patch("/children/{ivy}", `{"name":"Iva","weekdays":["friday"]}`)
    for reply in [renamed, center.move(ivy, infants)] {
      expect reply.json_at("agreed_move") == acorn.to_toddlers_on("2027-06-01")
    }

    expect center.move(ivy, acorn.toddlers).text_at("code") == "too_young"
    expect center.patch("/children/{ivy}", `{"agreed_move":null}`).status() == 400
    expect acorn.ivys_agreement() == acorn.to_toddlers_on("2027-06-01")

    beside = center.add_room("Ducklings", 2, 18).int_at("id")
    expect center.move(ivy, beside).json_at("agreed_move") == "null"
    expect acorn.ivys_agreement() == "null"
    expect center.add_child("Joe", "2026-02-01", infants).json_at("agreed_move") == "null"
  })
}

test "moves that are agreed at the same time never share a place" {
  with_server(() => {
    acorn = ivy_alone(infants: (2, 18, 3), toddlers: (12, 36, 1))
    IvysCenter { center, infants, toddlers, .. } = copy acorn
    others = ["Joe", "Kim"].map(name => center.add_child(name, "2026-03-01", infants).int_at("id"))
    ids = others + [acorn.ivy]
    for id in ids { center.set_last_day(id, "2027-07-30") }

    outcomes = simulate(
      only: [],
      () => tasks.map_index(3, at => outcome(center.agree(ids[at], "2027-06-01", toddlers))),
    )
    expect outcomes.sorted() == ["no_place", "no_place", "ok"]
  })
}

test "a move is undecided if the search gave up on it, but not if it gave up on a promise" {
  set_time_limit(120s)
  with_server(() => {
    (center, room) = tangled_center("acorn", room_count: 9)
    center.set_capacity(room, 0)
    cribs = center.add_room("Cribs", 0, 1).int_at("id")
    (open, shut) = (center.add_room("Open", 0, 2), center.add_room("Shut", 0, 2, capacity: 0))
    pia = center.add_child("Pia", "2027-02-20", cribs).int_at("id")
    expect center.get("/plan").json_at("is_exact") == "false"
    expect outcome(center.agree(pia, "2027-03-10", open.int_at("id"))) == "ok"
    expect outcome(center.agree(pia, "2027-03-10", shut.int_at("id"))) == "no_place"

    // Nine newborns outgrow their room, and no two of them can share one of the eight places.
    newborns = center.add_room("Newborns", 0, 2, capacity: 9).int_at("id")
    for at in 0..9 {
      id = center.add_child("Baby {at}", "2027-01-22", newborns).int_at("id")
      weekdays = json.object().put("weekdays", scenes.clashing_weeks[at % 3]).finish()
      expect center.patch("/children/{id}", weekdays).status() == 200
    }

    expect outcome(center.agree(pia, "2027-03-11", open.int_at("id"))) == "undecided"
    expect troubles_in(center.get("/plan")).filter(each => each.contains("can't move"))
      == ["Pia can't move to Open on 2027-03-10"]
  })
}

// ## Plans, offers and what-if

test "an agreed move is planned though nobody needs the crib, and an offer waits for it" {
  with_server(() => {
    acorn = ivy_alone()
    bea = acorn.ask_for_bea()
    expect acorn.center.get("/requests/{bea}/opening").text_at("starts_on") == "2027-03-01"

    expect acorn.agree("2027-06-01") == "ok"
    expect moves_in(acorn.center.get("/plan"))
      == ["2027-06-01 Ivy: Infants to Toddlers, as agreed", "2029-03-01 Ivy: Toddlers to home"]
    expect acorn.center.offer(bea).text_at("starts_on") == "2027-06-01"
    expect moves_in(acorn.center.get("/requests/{bea}/opening"))[..2]
      == ["2027-06-01 Ivy: Infants to Toddlers, as agreed", "2027-06-01 Bea: home to Infants"]
  })
}

test "of two rooms with the same maximum age, a move is only agreed to the higher minimum" {
  with_server(() => {
    go_to("2027-01-11")
    center = open_center("acorn")
    mixed = center.add_room("Mixed", 2, 36).int_at("id")
    toddlers = center.add_room("Toddlers", 12, 36, capacity: 2).int_at("id")
    ivy = center.add_child("Ivy", "2026-03-01", mixed).int_at("id")
    tom = center.add_child("Tom", "2025-06-01", toddlers).int_at("id")
    expect outcome(center.agree(tom, "2027-06-01", mixed)) == "unsuitable_move"
    expect outcome(center.agree(ivy, "2027-06-01", toddlers)) == "ok"

    bea = center.request("Bea", "2026-11-01", wanted_from: "2027-02-01")
    expect center.preview_and_offer(bea) == "2027-06-01"
  })
}

test "holding a child back threatens a promise, which that family isn't told" {
  with_server(() => {
    acorn = ivy_alone()
    (center, ann) = (copy acorn.center, acorn.center.add_parent("ann"))
    bea = center.request("Bea", "2026-11-01", wanted_from: "2027-02-01", parent: ann)
    expect center.offer(bea).text_at("starts_on") == "2027-03-01"
    (seen, plan) = (ann.get("{center.path}/requests/{bea}"), center.get("/plan"))

    expect acorn.what_if("2027-06-01").text_at("threatened_promises.0.could_start_on")
      == "2027-06-01"
    expect acorn.ivys_agreement() == "null" and center.get("/plan").body == plan.body

    expect acorn.agree("2027-06-01") == "ok"
    expect center.troubles() == ["Bea could start on 2027-06-01"]
    expect ann.get("{center.path}/requests/{bea}").body == seen.body

    expect center.delete("/children/{acorn.ivy}/agreed-move").status() == 204
    expect center.troubles() == []
      and moves_in(center.get("/plan"))[0] == "2027-03-01 Ivy: Infants to Toddlers"
  })
}

test "a longer stay threatens an agreed move, which stops offers until it's agreed anew" {
  with_server(() => {
    acorn = ivy_alone(toddlers: (12, 36, 1))
    (center, tom) = (copy acorn.center, acorn.add_tom(last_day: "2027-05-31"))
    expect acorn.agree("2027-05-31") == "no_place" and acorn.agree("2027-06-01") == "ok"

    what_if = center.get("/children/{tom}/what-if?last_day=2027-06-30")
    expect what_if.json_at("threatened_moves")
      == `[{"child":{"id":1,"name":"Ivy"},"on":"2027-06-01","to":{"id":2,"name":"Toddlers"}}]`
    expect moves_in(what_if).has("2027-09-01 Ivy: Infants to Toddlers")

    center.set_last_day(tom, "2027-06-30")
    expect center.get("/plan").body == what_if.body
    bea = acorn.ask_for_bea()
    expect center.get("/requests/{bea}/opening").text_at("code") == "center_overfull"
    expect center.offer(bea).text_at("code") == "center_overfull"

    expect acorn.agree("2027-07-01") == "ok" and center.troubles() == []
  })
}

test "the move that was agreed first is kept, and the other is kept again once it can be" {
  with_server(() => {
    acorn = ivy_alone(infants: (2, 18, 2))
    center = copy acorn.center
    joe = center.add_child("Joe", "2026-02-01", acorn.infants).int_at("id")
    expect acorn.agree("2027-04-01") == "ok"
    expect outcome(center.agree(joe, "2027-04-01", acorn.toddlers)) == "ok"

    tom = acorn.add_tom(last_day: "2027-05-31")
    expect center.troubles() == ["Joe can't move to Toddlers on 2027-04-01"]
    expect moves_in(center.get("/plan"))[0] == "2027-04-01 Ivy: Infants to Toddlers, as agreed"

    // Agreed anew, Ivy's move would come after Joe's.
    expect acorn.agree("2027-04-01") == "no_place"

    center.set_last_day(tom, "2027-03-31")
    expect center.troubles() == []
    expect moves_in(center.get("/plan"))[1..3] == [
      "2027-04-01 Joe: Infants to Toddlers, as agreed",
      "2027-04-01 Ivy: Infants to Toddlers, as agreed",
    ]

    expect acorn.agree("2027-04-01") == "ok"
    center.set_last_day(tom, "2027-05-31")
    expect center.troubles() == ["Ivy can't move to Toddlers on 2027-04-01"]
  })
}

test "a corrected birth date threatens an agreed move, and never moves a child too young" {
  with_server(() => {
    acorn = ivy_alone()
    expect acorn.agree("2027-06-01") == "ok"
    expect acorn.center.patch("/children/{acorn.ivy}", `{"born_on":"2026-07-01"}`).status() == 200

    plan = acorn.center.get("/plan")
    expect troubles_in(plan) == ["Ivy can't move to Toddlers on 2027-06-01"]
    expect moves_in(plan)[0] == "2028-01-03 Ivy: Infants to Toddlers"
  })
}

test "a child who leaves before their agreed move stays in their room until then" {
  with_server(() => {
    acorn = ivy_alone()
    center = copy acorn.center
    expect acorn.agree("2027-06-01") == "ok"
    center.set_last_day(acorn.ivy, "2027-04-30")
    expect center.troubles() == []
    expect moves_in(center.get("/plan")) == ["2027-05-03 Ivy: Infants to home"]
    expect center.offer(acorn.ask_for_bea()).text_at("starts_on") == "2027-05-03"

    // The period only reaches her move if she's still there.
    center.set_planning_months(1)
    for (last_day, through) in [("2027-05-31", "2027-05-03"), ("2027-06-01", "2027-06-01")] {
      expect center.get("/children/{acorn.ivy}/what-if?last_day={last_day}")
          .text_at("planned_through")
        == through
    }
  })
}

test "an overdue agreed move is planned for today, until it's recorded" {
  with_server(() => {
    acorn = ivy_alone()
    center = copy acorn.center
    expect acorn.agree("2027-06-01") == "ok"

    go_to("2027-06-03")
    expect moves_in(center.get("/plan"))[0] == "2027-06-03 Ivy: Infants to Toddlers, as agreed"
    expect acorn.ivys_agreement() == acorn.to_toddlers_on("2027-06-01")

    center.set_capacity(acorn.toddlers, 0)
    expect center.troubles() == [
      "Ivy waits from 2027-09-01 through 2029-02-28",
      "Ivy can't move to Toddlers on 2027-06-01",
    ]
    center.set_capacity(acorn.toddlers, 1)
    expect center.move(acorn.ivy, acorn.toddlers).json_at("agreed_move") == "null"
  })
}

test "what-if takes a last day or a move, and nothing in between" {
  with_server(() => {
    IvysCenter { center, ivy, toddlers, .. } = ivy_alone()
    (last_day, move_on, room_id) =
      ("last_day=2027-07-30", "move_on=2027-06-01", "room_id={toddlers}")
    for query in [
      "",
      move_on,
      room_id,
      "{last_day}&{move_on}",
      "{last_day}&{room_id}",
      "{last_day}&{move_on}&{room_id}",
      "last_day=&{move_on}&{room_id}",
      "{move_on}&room_id=99",
      "move_on=2027-02-30&{room_id}",
    ] {
      expect (query, center.get("/children/{ivy}/what-if?{query}").status()) == (query, 400)
    }

    expect center.get("/children/99/what-if?{move_on}&{room_id}").status() == 404
  })
}

// The test of every route only varies what-if's first form.
test "what-if about a move reaches no other center's child or room, and isn't for parents" {
  with_server(() => {
    acorn = ivy_alone()
    (birch, ids) = scenes.full_center("birch")
    path = "/children/{acorn.ivy}/what-if?move_on=2027-06-01"
    expect birch.get("{path}&room_id={ids.toddlers}").status() == 404
    expect acorn.center.get("{path}&room_id={ids.toddlers}").status() == 400

    ann = acorn.center.add_parent("ann")
    expect ann.get("{acorn.center.path}{path}&room_id={acorn.toddlers}").status() == 403
  })
}

test "an offer that's made while a move is being agreed either waits for it or is listed" {
  with_server(() => {
    acorn = ivy_alone()
    (center, bea) = (copy acorn.center, acorn.ask_for_bea())
    answers = simulate(only: [], () => tasks.map_index(2, at => match at {
      0 => outcome(center.agree(acorn.ivy, "2027-06-01", acorn.toddlers))
      else => center.offer(bea).text_at("starts_on")
    }))

    is_offer_first = answers[1] == "2027-03-01"
    expect answers[0] == "ok" and (is_offer_first or answers[1] == "2027-06-01")
    expect center.troubles() == if is_offer_first { ["Bea could start on 2027-06-01"] } else { [] }
  })
}

test "a child from before there were agreements has none, and can be given one" {
  old_rows: [Sql] = [
    "insert into center (name, time_zone, planning_months) values ('Acorn', 'UTC', 12)",
    """
      insert into room (center_id, name, min_age_months, max_age_months, capacity)
      values (1, 'Infants', 2, 18, 1), (1, 'Toddlers', 12, 36, 1)
      """,
    """
      insert into child (center_id, name, born_on, weekdays, room_id)
      values (1, 'Ivy', '2026-03-01', array['monday'], 1)
      """,
  ]

  test_db.run(main.main, database.Migrations.steps[..12], inserts: old_rows, () => {
    token = scenes.operator().post("/centers/1/directors", `{"name":"Dana"}`).text_at("token")
    center = TestCenter { path: "/centers/1", director: scenes.with_token("dana", token) }
    acorn = IvysCenter { center, infants: 1, toddlers: 2, ivy: 1 }
    expect acorn.ivys_agreement() == "null"
    expect moves_in(acorn.center.get("/plan")) == ["2027-09-01 Ivy: Infants to Toddlers"]
    expect acorn.agree("2027-06-01") == "ok"
  })
}
