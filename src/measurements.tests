import keys
import tasks
import server/scenarios
import ./scene { fill, held, hire, manager, new_product, new_tank, with_server }

with scenarios
with keys.Keys, KeyChecks = scene.test_keys()

const lean: Str = `{"fat_percent":3.9,"protein_percent":3.3}`

test "a gauge shows milk that's gone, or more than was thought" {
  with_server(() => {
    _ = fill(new_tank("milk", 1_100), 1_000, "4")
    operator = hire("operator")
    expect hire("lab").post("/tanks/1/reading", `{"kg":990}`).status() == 403
    expect operator.post("/tanks/1/reading", `{"kg":990}`).json_at("entries.1")
      == `{"account":"loss","kg":10.000,"fat_grams":400,"protein_grams":330}`
    expect operator.post("/tanks/1/reading", `{"kg":995}`).int_at("entries.1.fat_grams") == -200
    expect held(1) == ("995.000", 39_800)
    expect operator.post("/tanks/1/reading", `{"kg":1101}`).text_at("code") == "no_room"

    // Nothing says how rich the milk in an empty tank would be.
    expect operator.post("/tanks/1/reading", `{"kg":0}`).status() == 201
    expect operator.post("/tanks/1/reading", `{"kg":0}`).status() == 201
    expect operator.post("/tanks/1/reading", `{"kg":5}`).text_at("code") == "empty_tank"
    expect manager().post("/tanks/1/test", lean).text_at("code") == "empty_tank"
  })
}

test "a test of a tank shows fat that's gone" {
  with_server(() => {
    _ = fill(new_tank("milk", 5_000), 1_000, "4")
    expect hire("operator").post("/tanks/1/test", lean).status() == 403
    expect hire("lab").post("/tanks/1/test", lean).json_at("entries.1")
      == `{"account":"loss","kg":0.000,"fat_grams":1000,"protein_grams":0}`
    expect held(1) == ("1000.000", 39_000)
  })
}

test "a test of a batch corrects it once, even if two are entered at the same time" {
  with_server(() => {
    _ = (new_product("3.5"), fill(new_tank("milk", 5_000), 1_000, "4"))
    id = manager()
      .post("/batches", `{"product_id":1,"draws":[{"tank_id":1,"kg":1000}]}`)
      .int_at("id")
    expect hire("operator").post("/batches/{id}/test", lean).status() == 403
    expect manager().post("/batches/1/test", lean).status() == 404

    labs = [hire("lab"), hire("lab")]
    sizes = tasks.map_index(2, i => labs[i].post("/batches/{id}/test", lean).int_at("entries.size"))
    expect sizes.sorted() == [0, 2]
    expect manager().get("/batches/{id}").int_at("surplus_fat_grams") == 4_000
  })
}
