import keys
import server/scenarios
import server/test_db
import ./database
import ./main
import ./scenes {
  TestCenter, operator, with_token, full_center, open_center, test_keys, with_server,
}

with scenarios
with Keys, keys.KeyChecks = test_keys()

test "a director sees every request, and a parent only their own" {
  with_server(() => {
    (acorn, ids) = full_center("acorn")
    (ann, bo) = (acorn.add_parent("ann"), acorn.add_parent("bo"))
    path = "{acorn.path}/requests/{acorn.request(ann, "Bea").int_at("id")}"

    expect acorn.get("/requests?status=waiting").int_at("items.size") == 1
    expect acorn.get("/requests?status=enrolled").int_at("items.size") == 0
    expect acorn.get("/children").int_at("items.size") == 3
    expect bo.get("{acorn.path}/requests").int_at("items.size") == 0
    expect bo.get("{acorn.path}/requests/{ids.ivy}").status() == 404
    expect bo.get(path).status() == 404 and bo.delete(path).status() == 404

    expect ann.get(path).text_at("status") == "waiting"
    expect ann.delete(path).status() == 204 and ann.get(path).status() == 404
  })
}

test "a retry doesn't make a second request, even if a reply is lost" {
  with_server(() => {
    acorn = open_center("acorn")
    ann = acorn.add_parent("ann").with_header("idempotency-key", "k")
    _ = simulate(only: [:lost_reply], () => acorn.request(ann, "Bea"))
    expect acorn.request(ann, "Bea").status() == 201
    expect acorn.get("/requests").int_at("items.size") == 1
  })
}

test "a family has a quota of requests" {
  with_server(() => {
    acorn = open_center("acorn")
    ann = acorn.add_parent("ann")
    for _ in 0..50 { expect acorn.request(ann, "Bea").status() == 201 }
    expect acorn.request(ann, "Bea").text_at("code") == "too_many_requests"
    expect acorn.request(acorn.add_parent("bo"), "Cal").status() == 201
    expect acorn.request(acorn.director, "Dee").status() == 201
  })
}

data Listed is Json { name: Text }

// Reads the list a few rows at a time.
fn names_in(center: TestCenter, list: Str) -> List<Text> {
  var names = List<Text>(), after = ""
  loop {
    page = center.get("/{list}?limit=3&after={after}")
    names.append(json.decode<List<Listed>>(page.json_at("items")).map(row => row.name))
    after = json.parse(page.body).at("next").opt_text() else return names
  }
}

test "lists keep the order of arrival, though a parent's ids don't show it" {
  with_server(() => {
    acorn = open_center("acorn")
    room = acorn.add_room("Infants", 2, 18, capacity: 20).int_at("id")
    names = List.filled_by(10, at => "n{at}")
    added = names.map(name => acorn.request(acorn.add_parent(name), name))
    for field in ["id", "family_id"] {
      expect not added.map(reply => reply.int_at(field)).is_sorted()
    }

    for reply in added {
      path = "/requests/{reply.int_at("id")}"
      _ = acorn.post("{path}/offer")
      _ = acorn.post("{path}/accept", `{"starts_on":"2027-03-01"}`)
      _ = acorn.post("{path}/enroll", json.object().put("room_id", room).finish())
    }

    _ = acorn.add_child("Ivy", "2026-10-01", room)
    expect names_in(acorn, "requests") == names
    expect names_in(acorn, "children") == names + ["Ivy"]
    expect names_in(acorn, "accounts")[1..] == names
  })
}

test "requests from before ids were random keep their ids and their places in the list" {
  old_rows: [Sql] = [
    "insert into center (name, time_zone, planning_months) values ('Acorn', 'UTC', 12)",
    "insert into account (center_id, name, role, token_hash) values (1, 'ann', 'parent', 'x')",
    """
      insert into request (center_id, family_id, name, born_on, weekdays, wanted_from, status)
      select 1, 1, 'old ' || n, '2027-01-01', array['monday'], '2027-03-01', 'waiting'
      from generate_series(1, 4) n
      """,
  ]

  test_db.run(main.main, database.Migrations.steps[..8], inserts: old_rows, () => {
    token = operator().post("/centers/1/directors", `{"name":"Dana"}`).text_at("token")
    acorn = TestCenter { path: "/centers/1", director: with_token("dana", token) }
    _ = acorn.request(acorn.director, "new")
    expect names_in(acorn, "requests") == ["old 1", "old 2", "old 3", "old 4", "new"]
    expect acorn.get("/requests/2").text_at("name") == "old 2"
  })
}
