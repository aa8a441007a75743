// Helpers for the tests that run the real server beside an empty database, on a simulated network
// and clock. The clock starts on Monday 2027-03-01.
import json
import keys { FakeKeys }
import server/db { Schema }
import server/scenarios { Reply, TestClient, as_user, day, kill, move_clock, start, wait }
import server/test_db
import ./calendar { Weekday }
import ./database
import ./main
import ./replies { outcome, troubles_in }
import ./samples

const admin_token: Str = "the admin's token for tests"

// The test database accepts any client, so its password is empty.
pub fn test_keys() -> FakeKeys {
  FakeKeys.with_keys([("DATABASE_URL", "".bytes), ("ADMIN_TOKEN", admin_token.bytes)])
}

pub fn with_server(scene: fn()) { test_db.run(main.main, database.Migrations.steps, scene) }

pub fn with_token(name: Str, token: Str) -> TestClient {
  as_user(name).with_header("authorization", "Bearer {token}")
}

pub fn operator() -> TestClient { with_token("operator", admin_token) }

// A center, whose methods send requests as its director.
pub data TestCenter { path: Text, director: TestClient }

pub fn open_center(name: Str) -> TestCenter {
  settings = json.object().put("name", name).put("time_zone", "UTC").finish()
  path = "/centers/{operator().post("/centers", settings).int_at("id")}"
  added = operator().post("{path}/directors", json.object().put("name", "{name} director").finish())
  TestCenter { path, director: with_token("{name} director", added.text_at("token")) }
}

pub fn TestCenter.get(self, path: Str) -> Reply { @director.get("{@path}{path}") }
pub fn TestCenter.delete(self, path: Str) -> Reply { @director.delete("{@path}{path}") }

pub fn TestCenter.post(self, path: Str, body: Str = "") -> Reply {
  @director.post("{@path}{path}", body)
}

pub fn TestCenter.patch(self, path: Str, body: Str) -> Reply {
  @director.patch("{@path}{path}", body)
}

pub fn TestCenter.with_key(self, key: Str) -> TestCenter {
  TestCenter { ..self, director: @director.with_header("idempotency-key", key) }
}

pub fn TestCenter.set_planning_months(self, months: Int) {
  expect @patch("", json.object().put("planning_months", months).finish()).status() == 200
}

pub fn TestCenter.add_parent(self, name: Str) -> TestClient {
  added = @post("/accounts", json.object().put("name", name).put("role", "parent").finish())
  with_token(name, added.text_at("token"))
}

pub fn TestCenter.add_room(
  self,
  name: Str,
  min_age: Int,
  max_age: Int,
  capacity: Int = 1,
) -> Reply {
  ages = json.object().put("min_age_months", min_age).put("max_age_months", max_age)
  @post("/rooms", ages.put("name", name).put("capacity", capacity).finish())
}

pub fn TestCenter.set_capacity(self, room_id: Int, capacity: Int) {
  expect @try_capacity(room_id, capacity).status() == 200
}

pub fn TestCenter.try_capacity(self, room_id: Int, capacity: Int) -> Reply {
  @patch("/rooms/{room_id}", json.object().put("capacity", capacity).finish())
}

pub fn TestCenter.add_child(
  self,
  name: Str,
  born_on: Str,
  room_id: Int,
  last_day: Str? = none,
) -> Reply {
  var child = json.object().put("name", name).put("born_on", born_on).put("weekdays", Weekday.all)
  if last_day is some(last) { child = child.put("last_day", last) }
  @post("/children", child.put("room_id", room_id).finish())
}

pub fn TestCenter.move(self, child_id: Int, room_id: Int) -> Reply {
  @patch("/children/{child_id}", json.object().put("room_id", room_id).finish())
}

pub fn TestCenter.set_last_day(self, child_id: Int, last_day: Str) {
  expect @patch("/children/{child_id}", json.object().put("last_day", last_day).finish()).status()
    == 200
}

pub fn TestCenter.agree(self, child_id: Int, on: Str, room_id: Int) -> Reply {
  move = json.object().put("on", on).put("room_id", room_id).finish()
  @director.put("{@path}/children/{child_id}/agreed-move", move)
}

pub data Ids { infants: Int, toddlers: Int, preschool: Int, ivy: Int, tom: Int, pia: Int }

// Three rooms with one place each, all taken. Ivy may move up from 2027-04-15 and Tom from
// 2027-05-10, and Pia's last day is 2027-05-31.
pub fn full_center(name: Str) -> (TestCenter, Ids) {
  center = open_center(name)
  center.set_planning_months(12)

  infants = center.add_room("Infants", 2, 18).int_at("id")
  toddlers = center.add_room("Toddlers", 12, 36).int_at("id")
  preschool = center.add_room("Preschool", 30, 60).int_at("id")
  ivy = center.add_child("Ivy", "2026-04-15", infants).int_at("id")
  tom = center.add_child("Tom", "2024-11-10", toddlers).int_at("id")
  pia = center.add_child("Pia", "2023-06-01", preschool).int_at("id")
  center.set_last_day(pia, "2027-05-31")
  (center, Ids { infants, toddlers, preschool, ivy, tom, pia })
}

// Time passes quickest while the server is off.
pub fn skip_days(count: Int) {
  kill()
  wait(day * count)
  start([])
}

// Sets the clock, forward or back.
pub fn go_to(date: Str) {
  move_clock(day * (samples.date(date).day_number() - Clock.now().seconds() / 86_400))
}

// Asks for a place and returns the request's id. By default the director asks, for a baby who's two
// months old when the clock starts.
pub fn TestCenter.request(
  self,
  name: Str,
  born_on: Str = "2027-01-01",
  weekdays: [Weekday] = Weekday.all,
  wanted_from: Str = "2027-03-01",
  parent: TestClient? = none,
) -> Int {
  reply = @try_request(name, born_on, weekdays, wanted_from, parent)
  expect reply.status() == 201
  reply.int_at("id")
}

pub fn TestCenter.try_request(
  self,
  name: Str,
  born_on: Str = "2027-01-01",
  weekdays: [Weekday] = Weekday.all,
  wanted_from: Str = "2027-03-01",
  parent: TestClient? = none,
) -> Reply {
  baby = json.object().put("name", name).put("born_on", born_on).put("weekdays", weekdays)
  (parent else @director).post("{@path}/requests", baby.put("wanted_from", wanted_from).finish())
}

pub fn TestCenter.offer(self, request_id: Int) -> Reply { @post("/requests/{request_id}/offer") }

// Makes the offer, and returns its date or its refusal, which the opening has to have shown.
pub fn TestCenter.preview_and_offer(self, request_id: Int) -> Text {
  shown = outcome(@get("/requests/{request_id}/opening"))
  expect outcome(@offer(request_id), success: 201) == shown
  shown
}

pub fn TestCenter.move_start(self, request_id: Int, starts_on: Str) -> Reply {
  @patch("/requests/{request_id}/offer", json.object().put("starts_on", starts_on).finish())
}

pub fn TestCenter.accept(
  self,
  request_id: Int,
  starts_on: Str,
  parent: TestClient? = none,
) -> Reply {
  acceptance = json.object().put("starts_on", starts_on).finish()
  (parent else @director).post("{@path}/requests/{request_id}/accept", acceptance)
}

pub fn TestCenter.enroll(self, request_id: Int, room_id: Int) -> Reply {
  @post("/requests/{request_id}/enroll", json.object().put("room_id", room_id).finish())
}

pub fn TestCenter.correct(self, request_id: Int, born_on: Str) -> Reply {
  @patch("/requests/{request_id}", json.object().put("born_on", born_on).finish())
}

// Describes each wait, threatened move and threatened promise in the plan, which has to be exact.
pub fn TestCenter.troubles(self) -> List<Text> {
  plan = @get("/plan")
  expect plan.json_at("is_exact") == "true"
  troubles_in(plan)
}

pub const ivy_waits: Text = "Ivy waits from 2027-03-01 through 2027-05-31"

// Returns a center in which Ivy waits for Tom's place, and Tom's id. Today is Monday 2027-01-11.
pub fn ivy_behind_tom() -> (TestCenter, Int) {
  go_to("2027-01-11")
  acorn = open_center("acorn")
  _ = acorn.add_child("Ivy", "2026-03-01", acorn.add_room("Infants", 2, 12).int_at("id"))
  tom = acorn.add_child("Tom", "2025-06-01", acorn.add_room("Toddlers", 12, 24).int_at("id"))
  expect acorn.troubles() == [ivy_waits]
  (acorn, tom.int_at("id"))
}

// Each of these shares a weekday with the others.
pub const clashing_weeks: List<List<Weekday>> = [
  [:monday, :tuesday],
  [:tuesday, :wednesday],
  [:monday, :wednesday],
]

// Rooms for the same ages with one place each, which are promised to children who outgrow them on
// 2027-03-15. No two of them can share a place. But no weekday is full, so with one child more, the
// search has to try every order, and gives up. Returns the center and one of its rooms.
pub fn tangled_center(name: Str, room_count: Int) -> (TestCenter, Int) {
  center = open_center(name)
  center.set_planning_months(1)

  rooms = List.filled_by(room_count, at => center.add_room("Room {at}", 2, 18).int_at("id"))
  for at in 0..room_count {
    id = center.request("Kid {at}", "2025-09-15", clashing_weeks[at % 3])
    expect center.offer(id).json_at("is_earliest") == "true"
  }

  (center, rooms[0])
}
