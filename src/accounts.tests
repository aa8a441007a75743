import keys
import server/scenarios
import ./scenes { open_center, operator, test_keys, with_server, with_token }

with scenarios
with Keys, keys.KeyChecks = test_keys()

test "only a director adds accounts, and only the operator adds centers" {
  with_server(() => {
    acorn = open_center("acorn")
    ann = acorn.add_parent("ann")
    expect ann.post("{acorn.path}/accounts", `{"name":"Eve","role":"director"}`).status() == 403
    expect acorn.post("/directors", `{"name":"Eve"}`).status() == 403
    expect acorn.director.post("/centers", `{"name":"Elm","time_zone":"UTC"}`).status() == 403
    expect operator().post("/centers/99/directors", `{"name":"Eve"}`).status() == 404
    expect acorn.get("/accounts").int_at("items.size") == 2
  })
}

test "a new token ends the last one" {
  with_server(() => {
    acorn = open_center("acorn")
    ann = acorn.add_parent("ann")
    id = acorn.get("/accounts").int_at("items.1.id")
    token = acorn.post("/accounts/{id}/token").text_at("token")
    expect ann.get(acorn.path).status() == 401
    expect with_token("ann", token).get(acorn.path).status() == 200
  })
}
