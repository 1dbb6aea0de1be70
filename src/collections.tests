import keys
import server/scenarios
import ./scene { hire, manager, with_server }

with scenarios
with keys.Keys, KeyChecks = scene.test_keys()

const hill_farm: Str = `{"farm":"Hill Farm","kg":1000}`
const rich: Str = `{"fat_percent":4.2,"protein_percent":3.4}`

test "a driver records a collection, and the laboratory tests it" {
  with_server(() => {
    (driver, lab) = (hire("driver"), hire("lab"))
    expect lab.post("/collections", hill_farm).status() == 403
    expect driver.post("/collections", hill_farm).int_at("driver_id") == 2
    expect lab.get("/collections?status=collected").int_at("items.size") == 1

    expect driver.post("/collections/1/test", rich).status() == 403
    expect lab.post("/collections/1/test", `{"fat_percent":42,"protein_percent":3.4}`).status()
      == 200
    expect lab.post("/collections/1/test", rich).text_at("status") == "tested"
    expect lab.post("/collections/1/test", `{"fat_percent":60,"protein_percent":41}`).status()
      == 400
    expect driver.get("/collections/1").json_at("fat_percent") == "4.200"
    expect lab.get("/collections?status=collected").int_at("items.size") == 0
  })
}

test "its own driver, the laboratory or the manager cancels a collection" {
  with_server(() => {
    (driver, lab) = (hire("driver"), hire("lab"))
    for who in [driver, lab, manager()] {
      id = driver.post("/collections", hill_farm).int_at("id")
      expect hire("driver").post("/collections/{id}/cancel", "").status() == 403
      expect hire("operator").post("/collections/{id}/cancel", "").status() == 403
      expect who.post("/collections/{id}/cancel", "").text_at("status") == "canceled"
      expect lab.post("/collections/{id}/test", rich).text_at("code") == "canceled"
    }
  })
}
