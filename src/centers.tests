import keys
import server/scenarios { anonymous }
import ./scenes { operator, test_keys, with_server }

with scenarios
with Keys, keys.KeyChecks = test_keys()

test "the operator adds a center, which plans two years ahead" {
  with_server(() => {
    body = `{"name":"Acorn","time_zone":"America/Chicago"}`
    expect anonymous().post("/centers", body).status() == 401

    added = operator().post("/centers", body)
    expect added.status() == 201 and added.int_at("planning_months") == 24
  })
}

test "a center needs a name, a real time zone and a planning period" {
  with_server(() => {
    for body in [
      `{"name":" ","time_zone":"UTC"}`,
      `{"name":"Acorn","time_zone":"Mars/Olympus"}`,
      `{"name":"Acorn","time_zone":"UTC","planning_months":0}`,
      `{"name":"Acorn","time_zone":"UTC","planning_months":61}`,
    ] {
      expect operator().post("/centers", body).status() == 400
    }
  })
}
