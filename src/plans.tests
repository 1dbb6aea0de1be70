import json
import keys
import tasks
import server/scenarios { Reply, wait }
import server/test_db
import ./batches { NewBatch }
import ./core/milk { Kg }
import ./core/samples { MilkFat, Morning, OrderKg, SmallKg, usual }
import ./core/schedule { Separator }
import ./dairies { Wish, put_what_can_be_made, with_morning, with_usual_dairy }
import ./operations { Separation }
import ./plan_scene {
  Line, delete_plan, expect_tomorrow, finish_today, follow, is_good, make_in_full, plan_body,
  put_plan, read_plan,
}
import ./scene {
  change_tank, fill, hire, manager, new_product, new_tank, next_day, read_gauge, test_tank, today,
  tomorrow, with_server,
}

with scenarios
with keys.Keys, KeyChecks = scene.test_keys()

test "an operator who follows the plan gives no fat away" {
  with_usual_dairy(() => {
    (operator, orders) = (hire("operator"), [(1, 4_000), (2, 3_000), (3, 200)])
    expect put_plan(tomorrow, orders, by: operator).status() == 403
    accepted = put_plan(tomorrow, orders)

    // The two milks need 545.7 and 1,761.0 kg of skim, which take 2,562.9 kg of milk.
    expect accepted.json_at("steps.0.separation.kg") == "2563.000"

    next_day()
    steps = accepted.int_at("steps.size")
    for done in 0..steps {
      plan = read_plan(tomorrow, operator)
      expect plan.int_at("steps.size") == steps - done
      expect plan.json_at("steps.0") == accepted.json_at("steps.{done}")
      (path, kind) = if done == 0 { ("/separations", "separation") } else { ("/batches", "batch") }
      expect operator.post(path, plan.json_at("steps.0.{kind}")).status() == 201
    }

    expect read_plan(tomorrow, operator).json_at("steps") == "[]"
    report = manager().get("/report")
    expect report.int_at("balance.products.fat_grams") == 140_000 + 51_000 + 80_000
    for at in 0..3 {
      expect report.int_at("giveaway.{at}.given_away_fat_grams") == 0
      expect report.int_at("giveaway.{at}.missing_fat_grams") == 0
    }
  })
}

// Today's can only make a little of its cream. A new search, partway through, leaves other milk.
test "tomorrow's plan stays good while today's is followed, even if today's is short" {
  with_server(() => {
    _ = (new_tank("milk", 20_000), new_tank("skim", 20_000), new_tank("cream", 2_000))
    _ = (fill(1, 20_000, "5"), ["40", "4"].map(fat => new_product(fat)))
    expect put_plan(today, [(1, 1_800)]).status() == 200
    _ = (read_gauge(1, 2_900), fill(new_tank("milk", 1_000), 1_000, "5"))
    change_tank(2, "skim", 2_100)
    change_tank(3, "cream", 80)

    promised = put_plan(tomorrow, [(2, 1_893)])
    expect is_good(promised) and not is_good(read_plan(today))
    finish_today(() => expect_tomorrow(promised))
    next_day()
    follow(tomorrow, promised, () => {})
  })
}

test "today's short plan takes milk that comes, though tomorrow's has been shown as good" {
  with_usual_dairy(() => {
    expect put_plan(today, [(3, 1_000)]).status() == 200
    _ = read_gauge(1, 9_000)
    expect is_good(put_plan(tomorrow, [(new_product("0.05"), 5_000)]))
    expect read_plan(today).json_at("shortfalls") == short(3, 100, "fat", 39_950)
    expect refusal_of(3, 1_000) == short(3, 100, "fat", 39_950)

    _ = fill(new_tank("milk", 1_000), 1_000, "4.045")
    expect is_good(read_plan(today))
  })
}

test "richer milk in a second silo doesn't get skim refused" {
  with_usual_dairy(() => {
    change_tank(3, "cream", 500)
    (_, skim) = (fill(new_tank("milk", 20_000), 5_000, "5.5"), new_product("0.05"))
    expect refusal_of(skim, 5_000) == short(skim, 500, "room")

    little = put_plan(today, [(skim, 3_000)])
    expect little.int_at("steps.0.separation.from_tank_id") == 4
    expect little.json_at("steps.0.separation.kg") == "3474.000"

    accepted = put_plan(today, [(skim, 4_400)])
    expect accepted.int_at("steps.size") == 2
    expect accepted.int_at("steps.0.separation.from_tank_id") == 1
    expect accepted.json_at("steps.0.separation.kg") == "4889.000"
    expect accepted.json_at("steps.1.batch.draws") == `[{"tank_id":2,"kg":4400.000}]`

    // A read searches in the same way.
    _ = read_gauge(1, 9_900)
    shown = read_plan(today)
    expect shown.json_at("steps") == accepted.json_at("steps")
    follow(today, shown, () => {})
  })
}

test "a plan that's out of reach is refused with its shortfall, and the last one stands" {
  with_usual_dairy(() => {
    accepted = put_plan(tomorrow, [(3, 1_000)])
    refused = put_plan(tomorrow, [(3, 1_200)])
    expect refused.status() == 409 and refused.text_at("code") == "shortfall"
    expect refused.json_at("shortfalls")
      == `[{"product_id":3,"short_kg":200.000,"lacks":"fat","missing_kg":0.000,`
        + `"missing_fat_grams":79900,"excess_fat_grams":0}]`

    expect read_plan(tomorrow).body == accepted.body
    expect put_plan(tomorrow, [(1, 100)], none).text_at("shortfalls.0.lacks") == "skim"
  })
}

test "a plan shrinks to what's left when milk is lost" {
  with_usual_dairy(() => {
    expect put_plan(tomorrow, [(3, 1_000)]).status() == 200
    _ = manager().post("/discards", `{"tank_id":1,"kg":4000,"note":"Sour"}`)
    plan = read_plan(tomorrow)
    expect plan.json_at("steps.0.separation.kg") == "6000.000"
    expect plan.json_at("shortfalls.0.short_kg") == "400.000"
  })
}

test "tomorrow isn't promised the milk that today still needs" {
  with_usual_dairy(() => {
    expect put_plan(today, [(3, 700)]).status() == 200
    expect put_plan(tomorrow, [(3, 400)]).json_at("shortfalls.0.short_kg") == "100.000"
    expect delete_plan(today, hire("operator")).status() == 403
    expect delete_plan(today).status() == 204
    expect read_plan(today).status() == 404 and delete_plan(today).status() == 404
    expect put_plan(tomorrow, [(3, 400)]).status() == 200
  })
}

test "the manager is told when today's plan takes tomorrow's milk" {
  with_usual_dairy(() => {
    expect put_plan(today, [(3, 100)]).json_at("tomorrow_shortfalls") == "[]"
    promised = put_plan(tomorrow, [(3, 900)])

    taken = put_plan(today, [(3, 900)])
    expect taken.status() == 200 and taken.json_at("shortfalls") == "[]"
    expect taken.json_at("tomorrow_shortfalls") == short(3, 800, "fat", missing_fat: 319_600)
    expect taken.json_at("tomorrow_shortfalls") == read_plan(tomorrow).json_at("shortfalls")

    refused = put_plan(today, [(3, 1_200)])
    for other in [promised, refused, read_plan(today), read_plan(tomorrow)] {
      expect not other.contains("tomorrow_shortfalls")
    }

    expect put_plan(today, [(3, 100)]).json_at("tomorrow_shortfalls") == "[]"
    expect_tomorrow(promised)
  })
}

test "when both days are set at once, one of the replies says that the milk won't do for both" {
  with_usual_dairy(() => {
    (managers, days) = ([manager(), hire("manager")], [today, tomorrow])
    replies = tasks.map_index(2, i => put_plan(days[i], [(3, 900)], by: managers[i]))
    expect replies[0].status() == 200
    expect replies[0].int_at("tomorrow_shortfalls.size")
      == if replies[1].status() == 200 { 1 } else { 0 }
  })
}

test "a plan names real products and tanks, and a day that's at hand" {
  with_usual_dairy(() => {
    for day in ["2027-02-28", "2027-03-03", "9999-12-31"] {
      expect put_plan(day, [(1, 1)]).text_at("code") == "wrong_day"
    }

    for (body, status) in [
      (plan_body([(1, 1), (1, 1)]), 400),
      (plan_body([(9, 1)]), 404),
      (plan_body([(1, 1)], Separator { ..usual, skim_tank_id: 9 }), 404),
      (plan_body([(1, 1)], Separator { ..usual, cream_tank_id: 2 }), 409),
      (plan_body([(1, 1)]).replace("40.000", "0.05"), 400),
    ] {
      expect manager().put("/plans/{tomorrow}", body).status() == status
    }

    expect read_plan(tomorrow).status() == 404
  })
}

test "when two plans are set at once, one of them stands whole" {
  with_usual_dairy(() => {
    orders = [[(1, 100), (2, 100)], [(3, 100), (1, 200)]]
    managers = [manager(), hire("manager")]
    replies = tasks.map_index(2, i => put_plan(tomorrow, orders[i], by: managers[i]))
    expect replies.all(reply => reply.status() == 200)
    expect replies.map(reply => reply.body).has(read_plan(tomorrow).body)
  })
}

// ## Reads that race

// Three operators read the plan at once. `meanwhile` begins at each moment of their reads in turn.
fn read_during(day: Str, meanwhile: fn()) -> List<Reply> {
  (readers, delay) = (List.filled_by(3, _ => hire("operator")), 1ms * each(0..12) - 4ms)
  tasks
    .map_index(4, i => {
      wait(if i == 3 { max(delay, 0ms) } else { max(0ms - delay, 0ms) })
      if i < 3 { return some(read_plan(day, readers[i])) }
      meanwhile()
      none
    })
    .filter_map(reply => reply)
}

test "reads never bring back a plan that the manager deletes" {
  with_usual_dairy(() => {
    expect put_plan(today, [(3, 200)]).status() == 200
    _ = read_gauge(1, 9_900)
    replies = read_during(today, () => expect delete_plan(today).status() == 204)
    expect replies.all(reply => is_good(reply) or reply.status() == 404)
    expect read_plan(today).status() == 404
    expect test_db.rows("select day from plan_steps union select day from plan_list").is_empty()
  })
}

test "reads never bring back a plan that the manager replaces" {
  with_usual_dairy(() => {
    day = each(today, tomorrow)
    expect put_plan(day, [(3, 200)]).status() == 200
    _ = read_gauge(1, 9_900)
    replies = read_during(day, () => { expect put_plan(day, [(3, 300)]).status() == 200 })

    expect replies.all(reply => is_good(reply))
    expect read_plan(day).json_at("steps.0.separation.kg") == "3000.000"
    expect test_db.rows("select day from plan_list").is_empty()
  })
}

// The first reads may search before the richer milk comes, and the last one searches after it.
test "people who read a plan at once are all shown the steps that are kept" {
  with_usual_dairy(() => {
    expect put_plan(today, [(3, 200)]).status() == 200
    (other, load) = (new_tank("milk", 5_000), scene.tested_collection(5_000, "5.5"))
    _ = read_gauge(1, 9_900)
    replies = read_during(today, () => {
      expect scene.unload_into(manager(), load, other).status() == 201
      expect is_good(read_plan(today))
    })

    kept = read_plan(today)
    expect replies.all(reply => reply.body == kept.body)
  })
}

// ## Two drawn days

test "today's plan and tomorrow's can both be followed, and make just what was ordered" (
  morning: Morning,
  room_kg: (SmallKg, SmallKg)?,
  wishes: (Wish, Wish),
) {
  set_time_limit(5m)
  with_morning(morning, room_kg, () => {
    first = put_what_can_be_made(today, wishes.0)
    second = put_what_can_be_made(tomorrow, wishes.1)
    if first is some((orders, accepted)) {
      make_in_full(today, orders, accepted, () => {
        if second is some((_, promised)) { expect_tomorrow(promised) }
      })
    }

    next_day()
    if second is some((orders, accepted)) {
      make_in_full(tomorrow, orders, accepted, () => {})
    }
  })
}

test "what today's reply says of tomorrow is just what tomorrow's plan then shows" (
  morning: Morning,
  room_kg: (SmallKg, SmallKg)?,
  wishes: (Wish, Wish),
) {
  set_time_limit(5m)
  with_morning(morning, room_kg, () => {
    is_planned = put_what_can_be_made(tomorrow, wishes.1) is not none
    (_, accepted) = put_what_can_be_made(today, wishes.0) else return
    expect accepted.json_at("tomorrow_shortfalls")
      == if is_planned { read_plan(tomorrow).json_at("shortfalls") } else { "[]" }
  })
}

// Today's plan is accepted with plenty of milk and room, and then loses most of both.
test "however short today's plan is, following it leaves tomorrow's as it was shown" (
  silos: [(OrderKg, MilkFat); 2],
  room_kg: (SmallKg, SmallKg),
  wishes: (Wish, Wish),
) {
  set_time_limit(5m)
  morning = Morning {
    skim: (0, none),
    cream: (0, none),
    silos: [(5_000, silos[0].1), (5_000, silos[1].1)],
  }

  with_morning(morning, none, () => {
    if put_what_can_be_made(today, wishes.0) is none { return }
    _ = (read_gauge(1, 0), read_gauge(4, silos[0].0), read_gauge(5, silos[1].0))
    change_tank(2, "skim", 5 * room_kg.0)
    change_tank(3, "cream", room_kg.1)

    if put_what_can_be_made(tomorrow, wishes.1) is some((_, promised)) {
      finish_today(() => expect_tomorrow(promised))
    }
  })
}

// ## Targets that are just out of reach

// The JSON of a plan's only shortfall.
fn short(product_id: Int, kg: Int, lacks: Str, missing_fat: Int = 0, excess_fat: Int = 0) -> Text {
  "[\{\"product_id\":{product_id},\"short_kg\":{kg}.000,\"lacks\":\"{lacks}\",\"missing_kg\":0.000,"
    + "\"missing_fat_grams\":{missing_fat},\"excess_fat_grams\":{excess_fat}}]"
}

fn refusal_of(product_id: Int, kg: Int) -> Text {
  reply = put_plan(today, [(product_id, kg)])
  expect reply.status() == 409
  reply.json_at("shortfalls")
}

// Sets today's plan, separates two tonnes, and reads the plan again.
fn after_separating(orders: [Line], cream_kg: Kg) -> Reply {
  expect put_plan(today, orders).status() == 200
  run = Separation {
    from_tank_id: 1,
    kg: 2_000,
    skim_tank_id: 2,
    skim_kg: Kg.units(2_000_000 - cream_kg.units),
    skim_fat_percent: 0.05,
    cream_tank_id: 3,
    cream_kg,
  }

  expect manager().post("/separations", json.encode(run)).status() == 201
  read_plan(today)
}

test "cream that comes out as planned is packed in one batch" {
  with_usual_dairy(() => {
    plan = after_separating([(3, 200)], 200)
    expect plan.json_at("steps")
      == `[{"batch":{"product_id":3,"draws":[{"tank_id":3,"kg":200.000}]}}]`
    expect plan.json_at("shortfalls") == "[]"
  })
}

test "cream that comes out thin is short in full, and no more is separated" {
  with_usual_dairy(() => {
    plan = after_separating([(3, 200)], 201)
    expect plan.json_at("steps") == "[]" and plan.json_at("shortfalls") == short(3, 200, "room")
  })
}

test "cream that comes out thin doesn't hold up another order" {
  with_usual_dairy(() => {
    plan = after_separating([(2, 3_000), (3, 200)], 201)
    expect plan.int_at("steps.size") == 1 and plan.json_at("shortfalls") == short(3, 200, "room")
    batch = json.decode<NewBatch>(plan.json_at("steps.0.batch"))
    expect batch.product_id == 2 and batch.draws.map(draw => draw.tank_id) == [2, 1]
    expect batch.draws.sum(draw => draw.kg.units) == 3_000_000
  })
}

test "a target just past the separator's skim or cream is refused in full" {
  with_usual_dairy(() => {
    expect refusal_of(new_product("0.04"), 100) == short(4, 100, "skim", excess_fat: 10)
    expect refusal_of(new_product("40.1"), 100) == short(5, 100, "fat", missing_fat: 100)
  })
}

test "thin cream in the separator's tank is a lack of room" {
  with_usual_dairy(() => {
    _ = fill(3, 300, "39.9")
    expect refusal_of(3, 20) == short(3, 20, "room")
  })
}

// Tank 1 has one tonne. Product 4 is milk at 5%, and product 5 is cream at 18%.
fn with_little_milk(scene: fn()) {
  with_usual_dairy(() => {
    _ = (read_gauge(1, 1_000), ["5", "18"].map(fat => new_product(fat)))
    scene()
  })
}

test "old cream in the separator's tank isn't blamed on the milk" {
  with_little_milk(() => {
    _ = fill(3, 100, "38")
    refused = put_plan(each(today, tomorrow), [(3, 90), (4, 700)])
    expect refused.status() == 409 and refused.json_at("shortfalls") == short(3, 90, "room")

    // No tanks would do for these.
    expect put_plan(today, [(3, 120), (5, 200)]).json_at("shortfalls.0")
      == short(3, 120, "fat", missing_fat: 5_939).trim_chars(ascii_set("[]"))
  })
}

test "a read doesn't blame old cream on the milk either" {
  with_little_milk(() => {
    _ = fill(3, 100, "40")
    day = each(today, tomorrow)
    expect put_plan(day, [(3, 90), (4, 700)]).status() == 200
    _ = test_tank(3, "38")
    expect read_plan(day).json_at("shortfalls") == short(3, 90, "room")
  })
}

// Only 500 to 600 kg of milk will do. Less gives too little cream, and more thins it too far.
test "rich cream in the separator's tank is let down to a target that's past the setting" {
  with_usual_dairy(() => {
    _ = fill(3, 100, "48")
    orders = [(new_product("45"), 150)]
    accepted = put_plan(today, orders)
    expect accepted.status() == 200
    make_in_full(today, orders, accepted, () => {})
  })
}

test "an order that's larger than the skim tank is made in rounds" {
  with_usual_dairy(() => {
    change_tank(2, "skim", 900)
    plan = put_plan(today, [(new_product("0.05"), 2_250)])
    expect plan.status() == 200 and plan.int_at("steps.size") == 6
    for at, (separated, packed) in [(1_000, 900), (1_000, 900), (500, 450)] {
      expect plan.json_at("steps.{2 * at}.separation.kg") == "{separated}.000"
      expect plan.json_at("steps.{2 * at + 1}.batch.draws.0.kg") == "{packed}.000"
    }
  })
}

test "packing most of an order off its target doesn't bring the rest within reach" {
  with_usual_dairy(() => {
    expect put_plan(today, [(3, 200)]).status() == 200
    _ = fill(3, 300, "39.99")
    batch = `{"product_id":3,"draws":[{"tank_id":3,"kg":197}]}`
    expect manager().post("/batches", batch).status() == 201
    plan = read_plan(today)
    expect plan.json_at("steps") == "[]" and plan.json_at("shortfalls") == short(3, 3, "room")
  })
}
