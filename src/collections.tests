import keys
import tasks
import server/scenarios
import ./scene { fill, held, hire, manager, new_tank, tested_collection, unload_into, with_server }

with scenarios
with keys.Keys, KeyChecks = scene.test_keys()

const hill_farm: Str = `{"farm":"Hill Farm","kg":1000}`
const rich: Str = `{"fat_percent":4.2,"protein_percent":3.4}`

test "a driver records a collection, and the laboratory tests it" {
  with_server(() => {
    (driver, lab) = (hire("driver"), hire("lab"))
    expect lab.post("/collections", hill_farm).status() == 403
    expect driver.post("/collections", hill_farm).int_at("driver_id") == 2
    expect lab.get("/collections?status=collected").int_at("items.size") == 1

    expect driver.post("/collections/1/test", rich).status() == 403
    expect lab.post("/collections/1/test", `{"fat_percent":42,"protein_percent":3.4}`).status()
      == 200
    expect lab.post("/collections/1/test", rich).text_at("status") == "tested"
    expect lab.post("/collections/1/test", `{"fat_percent":60,"protein_percent":41}`).status()
      == 400
    expect driver.get("/collections/1").json_at("fat_percent") == "4.200"
    expect lab.get("/collections?status=collected").int_at("items.size") == 0
  })
}

test "its own driver, the laboratory or the manager cancels a collection" {
  with_server(() => {
    (driver, lab) = (hire("driver"), hire("lab"))
    for who in [driver, lab, manager()] {
      id = driver.post("/collections", hill_farm).int_at("id")
      expect hire("driver").post("/collections/{id}/cancel", "").status() == 403
      expect hire("operator").post("/collections/{id}/cancel", "").status() == 403
      expect who.post("/collections/{id}/cancel", "").text_at("status") == "canceled"
      expect lab.post("/collections/{id}/test", rich).text_at("code") == "canceled"
    }
  })
}

test "an operator unloads a collection once it's been tested" {
  with_server(() => {
    (operator, silo) = (hire("operator"), new_tank("milk", 1_500))
    id = manager().post("/collections", hill_farm).int_at("id")
    expect unload_into(operator, id, silo).text_at("code") == "untested"
    _ = manager().post("/collections/{id}/test", rich)

    expect unload_into(hire("driver"), id, silo).status() == 403
    expect unload_into(operator, id, 9).status() == 404
    expect unload_into(operator, id, silo).json_at("entries")
      == `[{"account":"tank","tank_id":1,"kg":1000.000,"fat_grams":42000,"protein_grams":34000},`
        + `{"account":"intake","kg":-1000.000,"fat_grams":-42000,"protein_grams":-34000}]`

    expect manager().post("/collections/{id}/test", rich).text_at("code") == "unloaded"
    expect unload_into(operator, tested_collection(501, "4"), silo).text_at("code") == "no_room"
    _ = fill(silo, 500, "3.6")
    expect operator.get("/tanks/{silo}").json_at("contents.fat_percent") == "4.000"
    expect manager()
        .put("/tanks/{silo}", `{"name":"Silo","kind":"milk","capacity_kg":1499}`)
        .text_at("code")
      == "no_room"
  })
}

test "when two operators unload one collection at once, only one does" {
  with_server(() => {
    (operators, silos) =
      ([hire("operator"), hire("operator")], [new_tank("milk", 5_000), new_tank("milk", 5_000)])
    id = tested_collection(1_000, "4")
    statuses = tasks.map_index(2, i => unload_into(operators[i], id, silos[i]).status())
    expect statuses.sorted() == [201, 409]
    expect held(silos[0]).1 + held(silos[1]).1 == 40_000
  })
}
