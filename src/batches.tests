import keys
import server/scenarios
import ./scene { fill, held, hire, manager, new_product, new_tank, with_server }

with scenarios
with keys.Keys, KeyChecks = scene.test_keys()

// Product 1 has 2% of fat. Tank 1 has a tonne of 4% milk, and tank 2 a tonne of 0.1% skim.
fn with_stock(scene: fn()) {
  with_server(() => {
    _ = new_product("2")
    _ = fill(new_tank("milk", 5_000), 1_000, "4")
    _ = fill(new_tank("skim", 5_000), 1_000, "0.1")
    scene()
  })
}

const half_and_half: Str =
  `{"product_id":1,"draws":[{"tank_id":1,"kg":500},{"tank_id":2,"kg":500}],"packed_kg":990}`

test "a batch has the fat of what was blended, less what wasn't packed" {
  with_stock(() => {
    expect hire("driver").post("/batches", half_and_half).status() == 403
    made = hire("operator").post("/batches", half_and_half)
    expect made.json_at("entries.3")
      == `{"account":"loss","kg":10.000,"fat_grams":205,"protein_grams":330}`
    expect held(1) == ("500.000", 20_000) and held(2) == ("500.000", 500)

    // It keeps the target that it was made for.
    _ = manager().put("/products/1", `{"name":"Richer","fat_percent":3}`)
    batch = manager().get("/batches/{made.int_at("id")}")
    expect batch.json_at("contents.fat_percent") == "2.050"
    expect batch.int_at("surplus_fat_grams") == 495
    expect manager().get("/batches?day=2027-03-01").json_at("items") == "[{batch.body}]"
    expect manager().get("/batches/1").status() == 404
  })
}

test "a batch that can't have been made changes nothing" {
  with_stock(() => {
    for (body, status) in [
      (`{"product_id":1,"draws":[{"tank_id":1,"kg":1},{"tank_id":2,"kg":1000.001}]}`, 409),
      (`{"product_id":1,"draws":[{"tank_id":1,"kg":600},{"tank_id":1,"kg":600}]}`, 400),
      (`{"product_id":1,"draws":[{"tank_id":1,"kg":1}],"packed_kg":1.001}`, 400),
      (`{"product_id":1,"draws":[]}`, 400),
      (`{"product_id":2,"draws":[{"tank_id":1,"kg":1}]}`, 404),
    ] {
      expect manager().post("/batches", body).status() == status
    }

    expect held(1) == ("1000.000", 40_000)
  })
}
