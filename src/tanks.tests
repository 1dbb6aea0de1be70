import keys
import server/scenarios
import ./scene { new_tank, hire, manager, with_server }

with scenarios
with keys.Keys, KeyChecks = scene.test_keys()

test "the manager sets a tank up, and anyone who works here sees it" {
  with_server(() => {
    (id, driver) = (new_tank("milk", 5_000), hire("driver"))
    silo = `{"name":"Silo","kind":"skim","capacity_kg":800.5}`
    expect driver.post("/tanks", silo).status() == 403
    expect driver.put("/tanks/{id}", silo).status() == 403
    expect manager().put("/tanks/{id}", silo).status() == 200
    expect manager().post("/tanks", silo).text_at("code") == "name_taken"
    expect manager().put("/tanks/{new_tank("milk", 1)}", silo).status() == 409
    expect driver.get("/tanks/9").status() == 404
    expect driver.get("/tanks").json_at("items.0") == driver.get("/tanks/{id}").body
    expect driver.get("/tanks/{id}").body
      == `{"id":1,"name":"Silo","kind":"skim","capacity_kg":800.500,`
        + `"contents":{"kg":0.000,"fat_grams":0,"protein_grams":0}}`
  })
}

test "a capacity is a positive number of whole grams" {
  with_server(() => {
    for capacity in ["0", "-1", "0.0001", "1000000.001", "1e400"] {
      body = `{"name":"Silo","kind":"milk","capacity_kg":` + capacity + "}"
      expect manager().post("/tanks", body).status() == 400
    }
  })
}

test "a tank can't be renamed to a name that's taken, but can keep its own" {
  with_server(() => {
    (silo, skim) = (
      `{"name":"Silo","kind":"milk","capacity_kg":10}`,
      `{"name":"Skim","kind":"skim","capacity_kg":20}`,
    )
    _ = (manager().post("/tanks", silo), manager().post("/tanks", skim))
    before = manager().get("/tanks").body
    refused = manager().put("/tanks/2", silo)
    expect refused.status() == 409 and refused.text_at("code") == "name_taken"
    expect manager().get("/tanks").body == before
    expect manager().put("/tanks/3", silo).status() == 404
    expect manager().put("/tanks/2", skim).status() == 200
  })
}

test "a tank can't be called nothing but spaces" {
  with_server(() => {
    blank = `{"name":" ","kind":"milk","capacity_kg":10}`
    expect manager().post("/tanks", blank).status() == 400
    expect manager().put("/tanks/{new_tank("milk", 10)}", blank).status() == 400
  })
}
