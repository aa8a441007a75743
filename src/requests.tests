import keys
import tasks
import server/scenarios
import server/test_db
import ./database
import ./main
import ./scenes {
  TestCenter, operator, with_token, full_center, go_to, open_center, test_keys, with_server,
}

with scenarios
with Keys, keys.KeyChecks = test_keys()

test "a director sees every request, and a parent only their own" {
  with_server(() => {
    (acorn, ids) = full_center("acorn")
    (ann, bo) = (acorn.add_parent("ann"), acorn.add_parent("bo"))
    path = "{acorn.path}/requests/{acorn.request("Bea", parent: ann)}"

    expect acorn.get("/requests?status=waiting").int_at("items.size") == 1
    expect acorn.get("/requests?status=enrolled").int_at("items.size") == 0
    expect acorn.get("/children").int_at("items.size") == 3
    expect bo.get("{acorn.path}/requests").int_at("items.size") == 0
    expect bo.get("{acorn.path}/requests/{ids.ivy}").status() == 404
    expect bo.get(path).status() == 404 and bo.delete(path).status() == 404

    expect ann.get(path).text_at("status") == "waiting"
    expect ann.delete(path).status() == 204 and ann.get(path).status() == 404
  })
}

test "a retry doesn't make a second request, even if a reply is lost" {
  with_server(() => {
    acorn = open_center("acorn")
    ann = acorn.add_parent("ann").with_header("idempotency-key", "k")
    _ = simulate(only: [:lost_reply], () => acorn.try_request("Bea", parent: ann))
    expect acorn.try_request("Bea", parent: ann).status() == 201
    expect acorn.get("/requests").int_at("items.size") == 1
  })
}

test "a family has a quota of requests" {
  with_server(() => {
    acorn = open_center("acorn")
    ann = acorn.add_parent("ann")
    for _ in 0..50 { expect acorn.try_request("Bea", parent: ann).status() == 201 }
    expect acorn.try_request("Bea", parent: ann).text_at("code") == "too_many_requests"
    expect acorn.try_request("Cal", parent: acorn.add_parent("bo")).status() == 201
    expect acorn.try_request("Dee").status() == 201
  })
}

data Listed is Json { name: Text }

// Reads the list a few rows at a time.
fn names_in(center: TestCenter, list: Str) -> List<Text> {
  var names = List<Text>(), after = ""
  loop {
    page = center.get("/{list}?limit=3&after={after}")
    names.append(json.decode<List<Listed>>(page.json_at("items")).map(row => row.name))
    after = json.parse(page.body).at("next").opt_text() else return names
  }
}

test "lists keep the order of arrival, though a parent's ids don't show it" {
  with_server(() => {
    acorn = open_center("acorn")
    room = acorn.add_room("Infants", 2, 18, capacity: 20).int_at("id")
    names = List.filled_by(10, at => "n{at}")
    added = names.map(name => acorn.try_request(name, parent: acorn.add_parent(name)))
    for field in ["id", "family_id"] {
      expect not added.map(reply => reply.int_at(field)).is_sorted()
    }

    for reply in added {
      id = reply.int_at("id")
      _ = acorn.offer(id)
      _ = acorn.accept(id, "2027-03-01")
      _ = acorn.enroll(id, room)
    }

    _ = acorn.add_child("Ivy", "2026-10-01", room)
    expect names_in(acorn, "requests") == names
    expect names_in(acorn, "children") == names + ["Ivy"]
    expect names_in(acorn, "accounts")[1..] == names
  })
}

test "requests from before ids were random keep their ids and their places in the list" {
  old_rows: [Sql] = [
    "insert into center (name, time_zone, planning_months) values ('Acorn', 'UTC', 12)",
    "insert into account (center_id, name, role, token_hash) values (1, 'ann', 'parent', 'x')",
    """
      insert into request (center_id, family_id, name, born_on, weekdays, wanted_from, status)
      select 1, 1, 'old ' || n, '2027-01-01', array['monday'], '2027-03-01', 'waiting'
      from generate_series(1, 4) n
      """,
  ]

  test_db.run(main.main, database.Migrations.steps[..8], inserts: old_rows, () => {
    token = operator().post("/centers/1/directors", `{"name":"Dana"}`).text_at("token")
    acorn = TestCenter { path: "/centers/1", director: with_token("dana", token) }
    _ = acorn.request("new")
    expect names_in(acorn, "requests") == ["old 1", "old 2", "old 3", "old 4", "new"]
    expect acorn.get("/requests/2").text_at("name") == "old 2"
  })
}

// ## Corrections

// Returns a center that has one empty crib, on Monday 2027-01-11, and its room.
fn one_crib() -> (TestCenter, Int) {
  go_to("2027-01-11")
  acorn = open_center("acorn")
  (acorn, acorn.add_room("Infants", 2, 12).int_at("id"))
}

test "a baby who's born late keeps their promise, which is threatened, and can't start too young" {
  with_server(() => {
    (acorn, room) = one_crib()
    ann = acorn.add_parent("ann")
    bea = acorn.request("Bea", "2027-02-01", wanted_from: "2027-04-01", parent: ann)
    expect acorn.offer(bea).text_at("starts_on") == "2027-04-01"
    _ = acorn.accept(bea, "2027-04-01", parent: ann)

    go_to("2027-02-10")
    corrected = acorn.correct(bea, "2027-02-10")
    expect corrected.status() == 200 and corrected.body == acorn.get("/requests/{bea}").body
    expect ["born_on", "status", "starts_on"].map(field => corrected.text_at(field))
      == ["2027-02-10", "accepted", "2027-04-01"]
    expect acorn.troubles() == ["Bea could start on 2027-04-12"]
    expect acorn.get("/requests/{bea}/opening").text_at("code") == "threatened"

    go_to("2027-04-01")
    expect acorn.enroll(bea, room).text_at("code") == "too_young"
    go_to("2027-04-12")
    expect acorn.enroll(bea, room).status() == 200
    expect acorn.get("/children").text_at("items.0.born_on") == "2027-02-10"
  })
}

test "a baby who's born late can't be enrolled on the weekend before they're old enough" {
  with_server(() => {
    (acorn, room) = one_crib()
    bea = acorn.request("Bea", "2027-02-01", wanted_from: "2027-04-01")
    _ = acorn.offer(bea)
    _ = acorn.accept(bea, "2027-04-01")

    go_to("2027-04-10")  // a Saturday
    for born_on in ["2027-02-12", "2027-02-11"] {
      expect acorn.correct(bea, born_on).status() == 200
      expect acorn.enroll(bea, room).text_at("code") == "too_young"
    }

    expect acorn.correct(bea, "2027-02-10").status() == 200
    expect acorn.enroll(bea, room).status() == 200
  })
}

test "a late birth can threaten the next family's promise, and that family sees no change" {
  with_server(() => {
    (acorn, _) = one_crib()
    (ann, bo) = (acorn.add_parent("ann"), acorn.add_parent("bo"))
    bea = acorn.request("Bea", "2027-02-01", wanted_from: "2027-05-03", parent: ann)
    cal = acorn.request("Cal", "2027-08-02", wanted_from: "2027-11-01", parent: bo)
    expect acorn.offer(bea).text_at("starts_on") == "2027-05-03"
    expect acorn.offer(cal).text_at("starts_on") == "2028-02-01"
    seen = bo.get("{acorn.path}/requests/{cal}").body

    expect acorn.correct(bea, "2027-02-10").status() == 200
    expect acorn.troubles() == ["Cal could start on 2028-02-10"]
    expect bo.get("{acorn.path}/requests/{cal}").body == seen

    expect acorn.correct(bea, "2027-01-25").status() == 200
    expect acorn.troubles() == []
    listed = acorn.get("/requests")
    expect [0, 1].map(at => listed.text_at("items.{at}.starts_on")) == ["2027-05-03", "2028-02-01"]
  })
}

test "a parent corrects their own request while it waits, and a director until it's enrolled" {
  with_server(() => {
    (acorn, room) = one_crib()
    (ann, bo) = (acorn.add_parent("ann"), acorn.add_parent("bo"))
    bea = acorn.request("Baby", "2027-02-01", wanted_from: "2027-04-01", parent: ann)
    path = "{acorn.path}/requests/{bea}"

    corrected = ann.patch(path, `{"name":"Bea","born_on":"2027-02-03"}`)
    expect corrected.status() == 200
    expect corrected.text_at("name") == "Bea" and corrected.text_at("born_on") == "2027-02-03"
    for body in [
      `{"weekdays":["monday"]}`,
      `{"name":"Cal","status":"accepted"}`,
      `{"name":"Cal","born_on":"2027-02-30"}`,
      `{"born_on":"3000-01-01"}`,
      `{"born_on":null}`,
      `{"name":" "}`,
    ] {
      expect (body, ann.patch(path, body).status()) == (body, 400)
    }

    expect bo.patch(path, `{"name":"Cal"}`).status() == 404
    expect ann.patch(path, "\{}").body == corrected.body and ann.get(path).body == corrected.body

    expect acorn.offer(bea).text_at("starts_on") == "2027-04-05"
    expect ann.patch(path, `{"name":"Bee"}`).text_at("code") == "wrong_status"
    expect bo.patch(path, `{"name":"Cal"}`).status() == 404
    _ = acorn.accept(bea, "2027-04-05", parent: ann)
    expect ann.patch(path, `{"name":"Bee"}`).text_at("code") == "wrong_status"
    expect acorn.director.patch(path, `{"name":"Bee"}`).text_at("born_on") == "2027-02-03"

    go_to("2027-04-05")
    _ = acorn.enroll(bea, room)
    expect acorn.correct(bea, "2027-02-04").text_at("code") == "wrong_status"
  })
}

test "a birth date is saved even if it suits no room in the planning period" {
  with_server(() => {
    (acorn, _) = one_crib()
    bea = acorn.request("Bea", "2027-02-01")
    _ = acorn.offer(bea)
    for born_on in ["1970-01-01", "2999-12-31"] {
      expect acorn.correct(bea, born_on).status() == 200
      expect acorn.troubles() == ["Bea could start on no day"]
    }
  })
}

test "a parent's correction at the same time as an offer is either planned for or refused" {
  with_server(() => {
    (acorn, _) = one_crib()
    ann = acorn.add_parent("ann")
    bea = acorn.request("Bea", "2027-02-01", wanted_from: "2027-04-01", parent: ann)
    offer_at = each(0, 1)
    replies = tasks.map_index(2, at => if at == offer_at {
      acorn.offer(bea)
    } else {
      ann.patch("{acorn.path}/requests/{bea}", `{"born_on":"2027-02-10"}`)
    })

    outcome = (replies[1 - offer_at].status(), replies[offer_at].text_at("starts_on"))
    expect outcome == (200, "2027-04-12") or outcome == (409, "2027-04-01")
    expect acorn.troubles() == []
  })
}
