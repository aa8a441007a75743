import keys
import server/scenarios
import ./scenes { full_center, open_center, test_keys, with_server }

with scenarios
with Keys, keys.KeyChecks = test_keys()

test "a director sees every request, and a parent only their own" {
  with_server(() => {
    (acorn, ids) = full_center("acorn")
    (ann, bo) = (acorn.add_parent("ann"), acorn.add_parent("bo"))
    path = "{acorn.path}/requests/{acorn.request(ann, "Bea").int_at("id")}"

    expect acorn.get("/requests?status=waiting").int_at("items.size") == 1
    expect acorn.get("/requests?status=enrolled").int_at("items.size") == 0
    expect acorn.get("/children").int_at("items.size") == 3
    expect bo.get("{acorn.path}/requests").int_at("items.size") == 0
    expect bo.get("{acorn.path}/requests/{ids.ivy}").status() == 404
    expect bo.get(path).status() == 404 and bo.delete(path).status() == 404

    expect ann.get(path).text_at("status") == "waiting"
    expect ann.delete(path).status() == 204 and ann.get(path).status() == 404
  })
}

test "a retry doesn't make a second request, even if a reply is lost" {
  with_server(() => {
    acorn = open_center("acorn")
    ann = acorn.add_parent("ann").with_header("idempotency-key", "k")
    _ = simulate(only: [:lost_reply], () => acorn.request(ann, "Bea"))
    expect acorn.request(ann, "Bea").status() == 201
    expect acorn.get("/requests").int_at("items.size") == 1
  })
}

test "a family has a quota of requests" {
  with_server(() => {
    acorn = open_center("acorn")
    ann = acorn.add_parent("ann")
    for _ in 0..50 { expect acorn.request(ann, "Bea").status() == 201 }
    expect acorn.request(ann, "Bea").text_at("code") == "too_many_requests"
    expect acorn.request(acorn.add_parent("bo"), "Cal").status() == 201
    expect acorn.request(acorn.director, "Dee").status() == 201
  })
}
