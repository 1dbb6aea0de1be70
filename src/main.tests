// Tests that find every route by themselves, including any that's added later.
import json
import keys
import server/access_test { Customer }
import server/request_search
import server/scenarios { TestClient }
import server/test_db
import ./scene { hire, manager, with_server }

with scenarios
with keys.Keys, KeyChecks = scene.test_keys()

fn create(client: TestClient, path: Str, body: Str) -> Int { client.post(path, body).int_at("id") }

fn add_tank(name: Str, kind: Str) -> Int {
  body = json.object().text("name", "{name} {kind}").text("kind", kind).int("capacity_kg", 100)
  create(manager(), "/tanks", body.finish())
}

// Everyone does a little of their own work.
fn set_up_dairy(name: Str) -> Customer {
  (driver, lab, operator) = (hire("driver", name), hire("lab", name), hire("operator", name))
  (silo, skim, cream) = (add_tank(name, "milk"), add_tank(name, "skim"), add_tank(name, "cream"))
  product =
    create(manager(), "/products", json.object().text("name", name).int("fat_percent", 2).finish())
  analysis = `{"fat_percent":4,"protein_percent":3}`

  load = json.object().text("farm", name).int("kg", 90).finish()
  collection = create(driver, "/collections", load)
  _ = create(driver, "/collections", load)
  _ = driver.post("/collections/{create(driver, "/collections", load)}/cancel", "")
  _ = lab.post("/collections/{collection}/test", analysis)
  _ = scene.unload_into(operator, collection, silo)

  _ = create(
    operator,
    "/transfers",
    """
      \{"from_tank_id":{silo},"to_tank_id":{skim},"kg":2,"arrived_kg":1}
      """,
  )
  _ = create(
    operator,
    "/separations",
    """
      \{"from_tank_id":{silo},"kg":20,"skim_tank_id":{skim},"skim_kg":18,"skim_fat_percent":0,
       "cream_tank_id":{cream},"cream_kg":2}
      """,
  )
  blend = """
    "product_id":{product},"draws":[\{"tank_id":{silo},"kg":5},\{"tank_id":{skim},"kg":5}]
    """
  mistake = create(operator, "/batches", "\{{blend}}")
  _ = create(operator, "/movements/{mistake}/undo", `{"note":"Miscounted"}`)
  batch = create(operator, "/batches", "\{{blend},\"replaces\":{mistake}}")
  _ = create(lab, "/batches/{batch}/test", analysis)
  _ = create(lab, "/tanks/{silo}/test", analysis)
  _ = create(operator, "/tanks/{silo}/reading", `{"kg":60}`)
  spill = create(
    operator,
    "/discards",
    """
      \{"tank_id":{silo},"kg":1,"note":"Spilled"}
      """,
  )
  _ = create(operator, "/movements/{spill}/undo", `{"note":"It was water"}`)

  expected = scene.deliveries_of([(name, 30, "4")], silo)
  expect manager().put("/deliveries/2027-03-02", expected).status() == 200

  plan = """
    \{"orders":[\{"product_id":{product},"kg":50}],"separator":\{"skim_tank_id":{skim},
     "skim_fat_percent":0,"cream_tank_id":{cream},"cream_fat_percent":40}}
    """
  expect manager().put("/plans/2027-03-02", plan).status() == 200
  _ = operator.get("/plans/2027-03-02")

  Customer {
    people: [operator, lab, driver],
    staff: [manager()],
    staff_only: ["/accounts/*", "/report"],
    never_changes: [
      ([operator, lab, driver], "select id, name, kind, capacity from tank"),
      ([operator, lab, driver], "select * from product"),
      ([operator, lab, driver], "select * from delivery"),
      ([operator, lab, driver], "select * from plan_order"),
      ([operator, lab, driver], "select * from plan_separator"),
      ([operator, lab, driver], "select day, accepted from plan_steps"),
      ([operator, driver], "select id, fat_percent from collection where fat_percent is not null"),
      ([lab, driver], "select id, grams from tank"),
      ([driver], "select * from entry"),
    ],
  }
}

test "each role keeps to its own work" {
  set_time_limit(5m)
  access_test.run(with_server, set_up_dairy, [:shared("/*")], read_rows: test_db.rows)
}

// The database refuses a write that would put the books wrong, which shows here as a 500.
test "no run of requests breaks a rule" (seed: request_search.Seed) {
  set_time_limit(5m)
  request_search.run(with_server, seed, set_up_dairy, requests: 150)
}
