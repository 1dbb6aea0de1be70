import keys
import tasks
import server/scenarios
import ./core/milk { Kg }
import ./scene { fill, hire, manager, new_product, new_tank, next_day, with_server }

with scenarios
with keys.Keys, KeyChecks = scene.test_keys()

const this_day: Str = "/plans/2027-03-01"
const tomorrow: Str = "/plans/2027-03-02"

const usual = Separator {
  skim_tank_id: 2,
  skim_fat_percent: 0.05,
  cream_tank_id: 3,
  cream_fat_percent: 40,
}

// Tank 1 has ten tonnes of milk, which would give one of cream. The products are whole milk,
// semi-skimmed and cream.
fn with_dairy(scene: fn()) {
  with_server(() => {
    _ = (new_tank("milk", 20_000), new_tank("skim", 10_000), new_tank("cream", 2_000))
    _ = (fill(1, 10_000, "4.045"), ["3.5", "1.7", "40"].map(fat => new_product(fat)))
    scene()
  })
}

fn plan_of(orders: [(Int, Int)], separator: Separator? = usual) -> Text {
  json.encode(NewPlan {
    orders: orders.map(((product_id, kg)) => OrderLine { product_id, kg: Kg.units(kg * 1_000) }),
    separator,
  })
}

test "an operator who follows the plan gives no fat away" {
  with_dairy(() => {
    (operator, orders) = (hire("operator"), plan_of([(1, 4_000), (2, 3_000), (3, 200)]))
    expect operator.put(tomorrow, orders).status() == 403
    accepted = manager().put(tomorrow, orders)

    // The two milks need 545.7 and 1,761.0 kg of skim, which take 2,562.9 kg of milk.
    expect accepted.json_at("steps.0.separation.kg") == "2563.000"

    next_day()
    steps = accepted.int_at("steps.size")
    for done in 0..steps {
      plan = operator.get(tomorrow)
      expect plan.int_at("steps.size") == steps - done
      expect plan.json_at("steps.0") == accepted.json_at("steps.{done}")
      (path, kind) = if done == 0 { ("/separations", "separation") } else { ("/batches", "batch") }
      expect operator.post(path, plan.json_at("steps.0.{kind}")).status() == 201
    }

    expect operator.get(tomorrow).json_at("steps") == "[]"
    report = manager().get("/report")
    expect report.int_at("balance.products.fat_grams") == 140_000 + 51_000 + 80_000
    for at in 0..3 {
      expect report.int_at("giveaway.{at}.given_away_fat_grams") == 0
      expect report.int_at("giveaway.{at}.missing_fat_grams") == 0
    }
  })
}

test "a plan that's out of reach is refused with its shortfall, and the last one stands" {
  with_dairy(() => {
    accepted = manager().put(tomorrow, plan_of([(3, 1_000)]))
    refused = manager().put(tomorrow, plan_of([(3, 1_200)]))
    expect refused.status() == 409 and refused.text_at("code") == "shortfall"
    expect refused.json_at("shortfalls")
      == `[{"product_id":3,"short_kg":200.000,"lacks":"fat","missing_kg":0.000,`
        + `"missing_fat_grams":79900,"excess_fat_grams":0}]`

    expect manager().get(tomorrow).body == accepted.body
    expect manager().put(tomorrow, plan_of([(1, 100)], none)).text_at("shortfalls.0.lacks")
      == "skim"
  })
}

test "a plan shrinks to what's left when milk is lost" {
  with_dairy(() => {
    expect manager().put(tomorrow, plan_of([(3, 1_000)])).status() == 200
    _ = manager().post("/discards", `{"tank_id":1,"kg":4000,"note":"Sour"}`)
    plan = manager().get(tomorrow)
    expect plan.json_at("steps.0.separation.kg") == "6000.000"
    expect plan.json_at("shortfalls.0.short_kg") == "400.000"
  })
}

test "tomorrow isn't promised the milk that today still needs" {
  with_dairy(() => {
    expect manager().put(this_day, plan_of([(3, 700)])).status() == 200
    expect manager().put(tomorrow, plan_of([(3, 400)])).json_at("shortfalls.0.short_kg")
      == "100.000"
    expect hire("operator").delete(this_day).status() == 403
    expect manager().delete(this_day).status() == 204
    expect manager().get(this_day).status() == 404 and manager().delete(this_day).status() == 404
    expect manager().put(tomorrow, plan_of([(3, 400)])).status() == 200
  })
}

test "a plan names real products and tanks, and a day that's at hand" {
  with_dairy(() => {
    for path in ["/plans/2027-02-28", "/plans/2027-03-03", "/plans/9999-12-31"] {
      expect manager().put(path, plan_of([(1, 1)])).text_at("code") == "wrong_day"
    }

    for (body, status) in [
      (plan_of([(1, 1), (1, 1)]), 400),
      (plan_of([(9, 1)]), 404),
      (plan_of([(1, 1)], Separator { ..usual, skim_tank_id: 9 }), 404),
      (plan_of([(1, 1)], Separator { ..usual, cream_tank_id: 2 }), 409),
      (plan_of([(1, 1)]).replace("40.000", "0.05"), 400),
    ] {
      expect manager().put(tomorrow, body).status() == status
    }

    expect manager().get(tomorrow).status() == 404
  })
}

test "when two plans are set at once, one of them stands whole" {
  with_dairy(() => {
    bodies = [plan_of([(1, 100), (2, 100)]), plan_of([(3, 100), (1, 200)])]
    managers = [manager(), hire("manager")]
    replies = tasks.map_index(2, i => managers[i].put(tomorrow, bodies[i]))
    expect replies.all(reply => reply.status() == 200)
    expect replies.map(reply => reply.body).has(manager().get(tomorrow).body)
  })
}
