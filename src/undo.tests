import keys
import tasks
import server/scenarios { Reply, TestClient }
import ./scene { fill, held, hire, manager, new_product, new_tank, unload_into, with_server }

with scenarios
with keys.Keys, KeyChecks = scene.test_keys()

fn take_back(id: Int, who: TestClient = manager()) -> Reply {
  who.post("/movements/{id}/undo", `{"note":"Wrong tank"}`)
}

test "movements are undone latest first, by their author or the manager" {
  with_server(() => {
    (operator, silo, other) = (hire("operator"), new_tank("milk", 5_000), new_tank("milk", 5_000))
    unloading = fill(silo, 1_000, "4").int_at("id")
    transfer = operator.post(
      "/transfers",
      `{"from_tank_id":1,"to_tank_id":2,"kg":500,"arrived_kg":490}`,
    ).int_at("id")
    _ = fill(new_tank("milk", 5_000), 1, "4")

    expect take_back(unloading).text_at("code") == "built_on"
    expect take_back(transfer, hire("operator")).status() == 403
    undone = take_back(transfer, operator)
    expect undone.int_at("entries.2.fat_grams") == -400
    expect held(silo) == ("1000.000", 40_000) and held(other) == ("0.000", 0)
    expect take_back(transfer).text_at("code") == "undone"
    expect take_back(undone.int_at("id")).text_at("code") == "is_undo"

    // The collection is back in the tanker, so it can go into the right tank.
    expect take_back(unloading).status() == 201
    expect unload_into(operator, 1, other).status() == 201
    expect held(silo) == ("0.000", 0) and held(other) == ("1000.000", 40_000)
  })
}

test "a batch is undone after its tests are, and is then gone" {
  with_server(() => {
    _ = (new_product("3.5"), fill(new_tank("milk", 5_000), 1_000, "4"))
    batch =
      manager().post("/batches", `{"product_id":1,"draws":[{"tank_id":1,"kg":1000}]}`).int_at("id")
    analysis = `{"fat_percent":3.9,"protein_percent":3.3}`
    tested = manager().post("/batches/{batch}/test", analysis).int_at("id")

    expect take_back(batch).text_at("code") == "built_on"
    expect take_back(tested).status() == 201
    expect manager().get("/batches/{batch}").int_at("surplus_fat_grams") == 5_000

    // The milk has to fit back in.
    _ = manager().put("/tanks/1", `{"name":"Silo","kind":"milk","capacity_kg":999}`)
    expect take_back(batch).text_at("code") == "no_room"
    _ = manager().put("/tanks/1", `{"name":"Silo","kind":"milk","capacity_kg":1000}`)

    expect tasks.map_index(2, _ => take_back(batch).status()).sorted() == [201, 409]
    expect held(1) == ("1000.000", 40_000)
    expect manager().get("/batches").int_at("items.size") == 0
    expect manager().post("/batches/{batch}/test", analysis).status() == 404
  })
}
