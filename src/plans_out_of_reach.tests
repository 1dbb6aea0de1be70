// Plans that the milk can't fill, and the shortfalls that they state.
import json
import keys
import server/scenarios { Reply }
import ./batches { NewBatch }
import ./core/milk { Kg }
import ./dairies { with_silos, with_usual_dairy }
import ./operations { Separation }
import ./plan_scene {
  Line, is_good, make_in_full, only_shortfall, put_plan, read_plan, refusal_of, shortfalls, summary,
}
import ./scene { fill, manager, new_product, read_gauge, test_tank, today, tomorrow }

with scenarios
with keys.Keys, KeyChecks = scene.test_keys()

test "a plan that's out of reach is refused with its shortfall, and the last one stands" {
  with_usual_dairy(() => {
    accepted = put_plan(tomorrow, [(3, 1_000)])
    refused = put_plan(tomorrow, [(3, 1_200)])
    expect refused.status() == 409 and refused.text_at("code") == "shortfall"
    expect refused.json_at("shortfalls")
      == `[{"product_id":3,"short_kg":200.000,"lacks":"fat","missing_kg":0.000,`
        + `"missing_fat_grams":79900,"excess_fat_grams":0}]`

    expect read_plan(tomorrow).body == accepted.body
    expect put_plan(tomorrow, [(1, 100)], none).text_at("shortfalls.0.lacks") == "skim"
  })
}

test "a plan shrinks to what's left when milk is lost" {
  with_usual_dairy(() => {
    expect put_plan(tomorrow, [(3, 1_000)]).status() == 200
    _ = manager().post("/discards", `{"tank_id":1,"kg":4000,"note":"Sour"}`)
    plan = read_plan(tomorrow)
    expect plan.json_at("steps.0.separation.kg") == "6000.000"
    expect plan.json_at("shortfalls.0.short_kg") == "400.000"
  })
}

test "orders that are cut by just their shortfalls may need another cut" {
  with_silos(20_000, 2_000, [(6_000, "3.4")], () => {
    _ = ["4", "1.7"].map(fat => new_product(fat))
    first = put_plan(today, [(1, 5_700), (2, 1_600)])
    expect first.status() == 409
    expect shortfalls(first).map(each => (each.product_id, each.short_kg)) == [(1, 1_265), (2, 35)]

    second = put_plan(today, [(1, 4_435), (2, 1_565)])
    expect second.status() == 409
    expect shortfalls(second).map(each => (each.product_id, each.short_kg)) == [(2, 1)]

    third = put_plan(today, [(1, 4_435), (2, 1_564)])
    expect is_good(third) and summary(third)[0] == "separate 867 from 1"
  })
}

// ## Targets that are just out of reach

// Sets today's plan, separates two tonnes, and reads the plan again.
fn after_separating(orders: [Line], cream_kg: Kg) -> Reply {
  expect put_plan(today, orders).status() == 200
  run = Separation {
    from_tank_id: 1,
    kg: 2_000,
    skim_tank_id: 2,
    skim_kg: Kg.units(2_000_000 - cream_kg.units),
    skim_fat_percent: 0.05,
    cream_tank_id: 3,
    cream_kg,
  }

  expect manager().post("/separations", json.encode(run)).status() == 201
  read_plan(today)
}

test "cream that comes out as planned is packed in one batch" {
  with_usual_dairy(() => {
    plan = after_separating([(3, 200)], 200)
    expect plan.json_at("steps")
      == `[{"batch":{"product_id":3,"draws":[{"tank_id":3,"kg":200.000}]}}]`
    expect plan.json_at("shortfalls") == "[]"
  })
}

test "cream that comes out thin is short in full, and no more is separated" {
  with_usual_dairy(() => {
    plan = after_separating([(3, 200)], 201)
    expect plan.json_at("steps") == "[]"
      and plan.json_at("shortfalls") == only_shortfall(3, 200, "room")
  })
}

test "cream that comes out thin doesn't hold up another order" {
  with_usual_dairy(() => {
    plan = after_separating([(2, 3_000), (3, 200)], 201)
    expect plan.int_at("steps.size") == 1
      and plan.json_at("shortfalls") == only_shortfall(3, 200, "room")
    batch = json.decode<NewBatch>(plan.json_at("steps.0.batch"))
    expect batch.product_id == 2 and batch.draws.map(draw => draw.tank_id) == [2, 1]
    expect batch.draws.sum(draw => draw.kg.units) == 3_000_000
  })
}

test "a target just past the separator's skim or cream is refused in full" {
  with_usual_dairy(() => {
    expect refusal_of(new_product("0.04"), 100) == only_shortfall(4, 100, "skim", excess_fat: 10)
    expect refusal_of(new_product("40.1"), 100) == only_shortfall(5, 100, "fat", missing_fat: 100)
  })
}

test "thin cream in the separator's tank is a lack of room" {
  with_usual_dairy(() => {
    _ = fill(3, 300, "39.9")
    expect refusal_of(3, 20) == only_shortfall(3, 20, "room")
  })
}

// Tank 1 has one tonne. Product 4 is milk at 5%, and product 5 is cream at 18%.
fn with_little_milk(scene: fn()) {
  with_usual_dairy(() => {
    _ = (read_gauge(1, 1_000), ["5", "18"].map(fat => new_product(fat)))
    scene()
  })
}

test "old cream in the separator's tank isn't blamed on the milk" {
  with_little_milk(() => {
    _ = fill(3, 100, "38")
    refused = put_plan(each(today, tomorrow), [(3, 90), (4, 700)])
    expect refused.status() == 409
      and refused.json_at("shortfalls") == only_shortfall(3, 90, "room")

    // No tanks would do for these.
    expect put_plan(today, [(3, 120), (5, 200)]).json_at("shortfalls.0")
      == only_shortfall(3, 120, "fat", missing_fat: 5_939).trim_chars(ascii_set("[]"))
  })
}

test "a read doesn't blame old cream on the milk either" {
  with_little_milk(() => {
    _ = fill(3, 100, "40")
    day = each(today, tomorrow)
    expect put_plan(day, [(3, 90), (4, 700)]).status() == 200
    _ = test_tank(3, "38")
    expect read_plan(day).json_at("shortfalls") == only_shortfall(3, 90, "room")
  })
}

// Only 500 to 600 kg of milk will do. Less gives too little cream, and more thins it too far.
test "rich cream in the separator's tank is let down to a target that's past the setting" {
  with_usual_dairy(() => {
    _ = fill(3, 100, "48")
    orders = [(new_product("45"), 150)]
    accepted = put_plan(today, orders)
    expect accepted.status() == 200
    make_in_full(today, orders, accepted, () => {})
  })
}

test "packing most of an order off its target doesn't bring the rest within reach" {
  with_usual_dairy(() => {
    expect put_plan(today, [(3, 200)]).status() == 200
    _ = fill(3, 300, "39.99")
    batch = `{"product_id":3,"draws":[{"tank_id":3,"kg":197}]}`
    expect manager().post("/batches", batch).status() == 201
    plan = read_plan(today)
    expect plan.json_at("steps") == "[]"
      and plan.json_at("shortfalls") == only_shortfall(3, 3, "room")
  })
}
