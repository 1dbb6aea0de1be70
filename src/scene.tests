// Helpers for tests that run the real server beside an empty database, on a simulated clock that
// starts on 2027-03-01 at 09:00 UTC.
import json
import keys { FakeKeys }
import server/db { Schema }
import server/scenarios { TestClient, as_user }
import server/test_db
import ./database
import ./main

const admin_token: Str = "the admin's token for tests"

// The test database accepts any client, so its password is empty.
pub fn test_keys() -> FakeKeys {
  FakeKeys.with_keys([("DATABASE_URL", "".bytes), ("ADMIN_TOKEN", admin_token.bytes)])
}

pub fn with_server(scene: fn()) { test_db.run(main.main, database.Migrations.steps, scene) }

fn with_token(name: Str, token: Str) -> TestClient {
  as_user(name).with_header("authorization", "Bearer {token}")
}

pub fn manager() -> TestClient { with_token("manager", admin_token) }

pub fn hire(role: Str, name: Str = "someone") -> TestClient {
  body = json.object().text("name", name).text("role", role).finish()
  id = manager().post("/accounts", body).int_at("id")
  with_token("{role} {id}", manager().post("/accounts/{id}/token", "").text_at("token"))
}

pub fn new_tank(kind: Str, capacity_kg: Int) -> Int {
  name = "Tank {manager().get("/tanks").int_at("items.size") + 1}"
  body = json.object().text("name", name).text("kind", kind).int("capacity_kg", capacity_kg)
  manager().post("/tanks", body.finish()).int_at("id")
}
