import keys
import tasks
import server/scenarios
import ./scenes { TestCenter, full_center, test_keys, with_server }

with scenarios
with Keys, keys.KeyChecks = test_keys()

test "a write that plans is done once for each key, and a repeat gets its first reply" {
  with_server(() => {
    (acorn, ids) = full_center("acorn")
    bea = acorn.request("Bea")

    twins = tasks.map_index(2, _ => acorn.with_key("offer").offer(bea))
    expect twins.map(reply => reply.status()) == [201, 201] and twins[0].body == twins[1].body

    moved = acorn.with_key("move").move_start(bea, "2027-07-01")
    expect acorn.move_start(bea, "2027-08-02").status() == 200
    expect acorn.with_key("move").move_start(bea, "2027-07-01").body == moved.body
    expect acorn.get("/requests/{bea}").text_at("starts_on") == "2027-08-02"

    expect acorn.with_key("move").agree(ids.ivy, "2027-07-01", ids.toddlers).text_at("code")
      == "key_reused"
  })
}

test "a refusal doesn't use up its key" {
  with_server(() => {
    (acorn, ids) = full_center("acorn")
    keyed = acorn.with_key("agree")
    expect keyed.agree(ids.ivy, "2027-05-17", ids.toddlers).text_at("code") == "no_place"
    acorn.set_last_day(ids.pia, "2027-05-14")
    expect keyed.agree(ids.ivy, "2027-05-17", ids.toddlers).status() == 200
  })
}
