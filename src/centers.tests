import keys
import server/scenarios { anonymous }
import ./scenes { open_center, operator, test_keys, with_server }

with scenarios
with Keys, keys.KeyChecks = test_keys()

test "the operator adds a center, which plans six years ahead" {
  with_server(() => {
    body = `{"name":"Acorn","time_zone":"America/Chicago"}`
    expect anonymous().post("/centers", body).status() == 401

    added = operator().post("/centers", body)
    expect added.status() == 201 and added.int_at("planning_months") == 72
  })
}

test "a center needs a name, a real time zone and a planning period" {
  with_server(() => {
    for body in [
      `{"name":" ","time_zone":"UTC"}`,
      `{"name":"Acorn","time_zone":"Mars/Olympus"}`,
      `{"name":"Acorn","time_zone":"UTC","planning_months":0}`,
      `{"name":"Acorn","time_zone":"UTC","planning_months":73}`,
    ] {
      expect operator().post("/centers", body).status() == 400
    }
  })
}

test "a center is shown to its own people, and changed by its directors" {
  with_server(() => {
    (acorn, birch) = (open_center("acorn"), open_center("birch"))
    ann = acorn.add_parent("ann")
    expect acorn.patch("", `{"planning_months":36}`).status() == 200
    expect ann.patch(acorn.path, `{"planning_months":1}`).status() == 403
    expect ann.get(acorn.path).int_at("planning_months") == 36
    expect birch.director.get(acorn.path).status() == 404
    expect operator().get(acorn.path).status() == 404
  })
}
