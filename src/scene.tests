// Helpers for tests that run the real server beside an empty database, on a simulated clock that
// starts on 2027-03-01 at 09:00 UTC.
import json
import keys { FakeKeys }
import server/db { Schema }
import server/scenarios { Reply, TestClient, as_user, kill, start, wait }
import server/test_db
import ./core/goal { Allowance }
import ./database
import ./main

pub const today: Str = "2027-03-01"
pub const tomorrow: Str = "2027-03-02"

const admin_token: Str = "the admin's token for tests"

// The test database accepts any client, so its password is empty.
pub fn test_keys() -> FakeKeys {
  FakeKeys.with_keys([("DATABASE_URL", "".bytes), ("ADMIN_TOKEN", admin_token.bytes)])
}

pub fn with_server(scene: fn()) { test_db.run(main.main, database.Migrations.steps, scene) }

pub fn with_token(name: Str, token: Str) -> TestClient {
  as_user(name).with_header("authorization", "Bearer {token}")
}

pub fn manager() -> TestClient { with_token("manager", admin_token) }

pub fn hire(role: Str, name: Str = "someone") -> TestClient {
  body = json.object().text("name", name).text("role", role).finish()
  id = manager().post("/accounts", body).int_at("id")
  with_token("{role} {id}", manager().post("/accounts/{id}/token", "").text_at("token"))
}

fn tank_body(id: Int, kind: Str, capacity_kg: Int) -> Text {
  json.object()
    .text("name", "Tank {id}")
    .text("kind", kind)
    .int("capacity_kg", capacity_kg)
    .finish()
}

pub fn new_tank(kind: Str, capacity_kg: Int) -> Int {
  id = manager().get("/tanks").int_at("items.size") + 1
  manager().post("/tanks", tank_body(id, kind, capacity_kg)).int_at("id")
}

pub fn change_tank(id: Int, kind: Str, capacity_kg: Int) {
  expect manager().put("/tanks/{id}", tank_body(id, kind, capacity_kg)).status() == 200
}

pub fn new_product(fat_percent: Str) -> Int {
  body = `{"name":"Milk at ` + fat_percent + `%","fat_percent":` + fat_percent + "}"
  manager().post("/products", body).int_at("id")
}

pub fn allow(product_id: Int, percent: Allowance) {
  fat = manager().get("/products").json_at("items.{product_id - 1}.fat_percent")
  recipe =
    "\{\"name\":\"{product_id}\",\"fat_percent\":{fat},\"packing_allowance_percent\":{percent}}"
  expect manager().put("/products/{product_id}", recipe).status() == 200
}

pub fn collect(farm: Str, kg: Int) -> Int {
  manager()
    .post("/collections", json.object().text("farm", farm).int("kg", kg).finish())
    .int_at("id")
}

// The laboratory finds this much fat, and 3.3% of protein.
fn analysis(fat_percent: Str) -> Text {
  `{"protein_percent":3.3,"fat_percent":` + fat_percent + "}"
}

pub fn enter_test(collection_id: Int, fat_percent: Str) {
  expect manager().post("/collections/{collection_id}/test", analysis(fat_percent)).status() == 200
}

pub fn test_tank(tank_id: Int, fat_percent: Str) -> Reply {
  manager().post("/tanks/{tank_id}/test", analysis(fat_percent))
}

pub fn cancel(collection_id: Int) {
  expect manager().post("/collections/{collection_id}/cancel", "").status() == 200
}

// No test expects a delivery from the default farm.
pub fn tested_collection(kg: Int, fat_percent: Str, farm: Str = "Home Farm") -> Int {
  id = collect(farm, kg)
  enter_test(id, fat_percent)
  id
}

pub fn unload_into(client: TestClient, collection_id: Int, tank_id: Int) -> Reply {
  client.post("/collections/{collection_id}/unload", json.object().int("tank_id", tank_id).finish())
}

pub fn fill(tank_id: Int, kg: Int, fat_percent: Str) -> Reply {
  reply = unload_into(manager(), tested_collection(kg, fat_percent), tank_id)
  expect reply.status() == 201
  reply
}

// A tank's kilograms, and its grams of fat.
pub fn held(tank_id: Int) -> (Text, Int) {
  reply = manager().get("/tanks/{tank_id}")
  (reply.json_at("contents.kg"), reply.int_at("contents.fat_grams"))
}

// Returns the movement's id.
pub fn read_gauge(tank_id: Int, kg: Int) -> Int {
  manager().post("/tanks/{tank_id}/reading", json.object().int("kg", kg).finish()).int_at("id")
}

pub fn undo(movement_id: Int) -> Reply {
  reply = manager().post("/movements/{movement_id}/undo", `{"note":"A mistake"}`)
  expect reply.status() == 201
  reply
}

pub fn restart() {
  kill()
  start([])
}

// Time passes quickest while the server is off.
pub fn next_day() {
  kill()
  wait(24h)
  start([])
}

// ## Deliveries

// A farm, its kilograms, and its percentage of fat.
pub type Expected = (Text, Int, Text)

pub const usual_deliveries: List<Expected> = [
  ("Hill Farm", 5_000, "4.245"),
  ("Brook Farm", 4_000, "3.795"),
]

pub fn deliveries_of(listed: [Expected], tank_id: Int = 1) -> Text {
  items = listed.map(((farm, kg, fat)) => {
    "\{\"farm\":{json.quote(farm)},\"kg\":{kg},\"fat_percent\":{fat},\"tank_id\":{tank_id}}"
  })

  "\{\"deliveries\":[{items.join(",")}]}"
}

pub fn put_deliveries(day: Str, body: Str) -> Reply { manager().put("/deliveries/{day}", body) }
pub fn read_deliveries(day: Str) -> Reply { manager().get("/deliveries/{day}") }

pub fn statuses(day: Str) -> List<Text> {
  reply = read_deliveries(day)
  List.filled_by(reply.int_at("deliveries.size"), at => reply.text_at("deliveries.{at}.status"))
}
