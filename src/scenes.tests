// Helpers for the tests that run the real server beside an empty database, on a simulated network
// and clock. The clock starts on Monday 2027-03-01.
import json
import keys { FakeKeys }
import server/db { Schema }
import server/scenarios { Reply, TestClient, as_user }
import server/test_db
import ./database
import ./main

const admin_token: Str = "the admin's token for tests"

// The test database accepts any client, so its password is empty.
pub fn test_keys() -> FakeKeys {
  FakeKeys.with_keys([("DATABASE_URL", "".bytes), ("ADMIN_TOKEN", admin_token.bytes)])
}

pub fn with_server(scene: fn()) { test_db.run(main.main, database.Migrations.steps, scene) }

pub fn with_token(name: Str, token: Str) -> TestClient {
  as_user(name).with_header("authorization", "Bearer {token}")
}

pub fn operator() -> TestClient { with_token("operator", admin_token) }

// A center, whose methods send requests as its director.
pub data TestCenter { path: Text, director: TestClient }

pub fn open_center(name: Str) -> TestCenter {
  settings = json.object().put("name", name).put("time_zone", "UTC").finish()
  path = "/centers/{operator().post("/centers", settings).int_at("id")}"
  added = operator().post("{path}/directors", json.object().put("name", "{name} director").finish())
  TestCenter { path, director: with_token("{name} director", added.text_at("token")) }
}

pub fn TestCenter.get(self, path: Str) -> Reply { @director.get("{@path}{path}") }
pub fn TestCenter.delete(self, path: Str) -> Reply { @director.delete("{@path}{path}") }

pub fn TestCenter.post(self, path: Str, body: Str = "") -> Reply {
  @director.post("{@path}{path}", body)
}

pub fn TestCenter.patch(self, path: Str, body: Str) -> Reply {
  @director.patch("{@path}{path}", body)
}

pub fn TestCenter.add_parent(self, name: Str) -> TestClient {
  added = @post("/accounts", json.object().put("name", name).put("role", "parent").finish())
  with_token(name, added.text_at("token"))
}

pub fn TestCenter.add_room(
  self,
  name: Str,
  min_age: Int,
  max_age: Int,
  capacity: Int = 1,
) -> Reply {
  ages = json.object().put("min_age_months", min_age).put("max_age_months", max_age)
  @post("/rooms", ages.put("name", name).put("capacity", capacity).finish())
}
