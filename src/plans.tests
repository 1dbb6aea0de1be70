// Putting a plan and following it, and how today's and tomorrow's share the milk.
import keys
import server/scenarios
import ./core/samples { MilkFat, Morning, OrderKg, SmallKg, usual }
import ./core/schedule { Separator }
import ./dairies { Wish, put_what_can_be_made, with_morning, with_one_silo, with_usual_dairy }
import ./plan_scene {
  delete_plan, expect_tomorrow, finish_today, follow, is_good, log_all, make_in_full,
  only_shortfall, plan_body, put_plan, read_plan, refusal_of, shortfalls, summary,
}
import ./scene {
  change_tank, fill, hire, manager, new_product, new_tank, next_day, read_gauge, today, tomorrow,
  with_server,
}

with scenarios
with keys.Keys, KeyChecks = scene.test_keys()

test "an operator who follows the plan gives no fat away" {
  with_usual_dairy(() => {
    (operator, orders) = (hire("operator"), [(1, 4_000), (2, 3_000), (3, 200)])
    expect put_plan(tomorrow, orders, by: operator).status() == 403
    accepted = put_plan(tomorrow, orders)

    // The two milks need 545.7 and 1,761.0 kg of skim, which take 2,562.9 kg of milk.
    expect accepted.json_at("steps.0.separation.kg") == "2563.000"

    next_day()
    steps = accepted.int_at("steps.size")
    for done in 0..steps {
      plan = read_plan(tomorrow, operator)
      expect plan.int_at("steps.size") == steps - done
      expect plan.json_at("steps.0") == accepted.json_at("steps.{done}")
      (path, kind) = if done == 0 { ("/separations", "separation") } else { ("/batches", "batch") }
      expect operator.post(path, plan.json_at("steps.0.{kind}")).status() == 201
    }

    expect read_plan(tomorrow, operator).json_at("steps") == "[]"
    report = manager().get("/report")
    expect report.int_at("balance.products.fat_grams") == 140_000 + 51_000 + 80_000
    for at in 0..3 {
      expect report.int_at("giveaway.{at}.given_away_fat_grams") == 0
      expect report.int_at("giveaway.{at}.missing_fat_grams") == 0
    }
  })
}

test "a plan names real products and tanks, and a day that's at hand" {
  with_usual_dairy(() => {
    for day in ["2027-02-28", "2027-03-03", "9999-12-31"] {
      expect put_plan(day, [(1, 1)]).text_at("code") == "wrong_day"
    }

    for (body, status) in [
      (plan_body([(1, 1), (1, 1)]), 400),
      (plan_body([(9, 1)]), 404),
      (plan_body([(1, 1)], Separator { ..usual, skim_tank_id: 9 }), 404),
      (plan_body([(1, 1)], Separator { ..usual, cream_tank_id: 2 }), 409),
      (plan_body([(1, 1)]).replace("40.000", "0.05"), 400),
    ] {
      expect manager().put("/plans/{tomorrow}", body).status() == status
    }

    expect read_plan(tomorrow).status() == 404
  })
}

test "richer milk in a second silo doesn't get skim refused" {
  with_usual_dairy(() => {
    change_tank(3, "cream", 500)
    (_, skim) = (fill(new_tank("milk", 20_000), 5_000, "5.5"), new_product("0.05"))
    expect refusal_of(skim, 5_000) == only_shortfall(skim, 500, "room")

    little = put_plan(today, [(skim, 3_000)])
    expect little.int_at("steps.0.separation.from_tank_id") == 4
    expect little.json_at("steps.0.separation.kg") == "3474.000"

    accepted = put_plan(today, [(skim, 4_400)])
    expect accepted.int_at("steps.size") == 2
    expect accepted.int_at("steps.0.separation.from_tank_id") == 1
    expect accepted.json_at("steps.0.separation.kg") == "4889.000"
    expect accepted.json_at("steps.1.batch.draws") == `[{"tank_id":2,"kg":4400.000}]`

    // A read searches in the same way.
    _ = read_gauge(1, 9_900)
    shown = read_plan(today)
    expect shown.json_at("steps") == accepted.json_at("steps")
    follow(today, shown, () => {})
  })
}

test "an order that's larger than the skim tank is made in rounds" {
  with_usual_dairy(() => {
    change_tank(2, "skim", 900)
    plan = put_plan(today, [(new_product("0.05"), 2_250)])
    expect plan.status() == 200 and plan.int_at("steps.size") == 6
    for at, (separated, packed) in [(1_000, 900), (1_000, 900), (500, 450)] {
      expect plan.json_at("steps.{2 * at}.separation.kg") == "{separated}.000"
      expect plan.json_at("steps.{2 * at + 1}.batch.draws.0.kg") == "{packed}.000"
    }
  })
}

// ## Today and tomorrow

test "tomorrow isn't promised the milk that today still needs" {
  with_usual_dairy(() => {
    expect put_plan(today, [(3, 700)]).status() == 200
    expect put_plan(tomorrow, [(3, 400)]).json_at("shortfalls.0.short_kg") == "100.000"
    expect delete_plan(today, hire("operator")).status() == 403
    expect delete_plan(today).status() == 204
    expect read_plan(today).status() == 404 and delete_plan(today).status() == 404
    expect put_plan(tomorrow, [(3, 400)]).status() == 200
  })
}

test "the manager is told when today's plan takes tomorrow's milk" {
  with_usual_dairy(() => {
    expect put_plan(today, [(3, 100)]).json_at("tomorrow_shortfalls") == "[]"
    promised = put_plan(tomorrow, [(3, 900)])

    taken = put_plan(today, [(3, 900)])
    expect taken.status() == 200 and taken.json_at("shortfalls") == "[]"
    expect taken.json_at("tomorrow_shortfalls")
      == only_shortfall(3, 800, "fat", missing_fat: 319_600)
    expect taken.json_at("tomorrow_shortfalls") == read_plan(tomorrow).json_at("shortfalls")

    refused = put_plan(today, [(3, 1_200)])
    for other in [promised, refused, read_plan(today), read_plan(tomorrow)] {
      expect not other.contains("tomorrow_shortfalls")
    }

    expect put_plan(today, [(3, 100)]).json_at("tomorrow_shortfalls") == "[]"
    expect_tomorrow(promised)
  })
}

test "tomorrow's order is asked for again if it's packed today" {
  with_one_silo(() => {
    accepted = put_plan(tomorrow, [(new_product("4.045"), 6_000)])
    expect summary(accepted) == ["pack 6000 from 1"]
    log_all(accepted)

    plan = read_plan(tomorrow)
    expect plan.json_at("orders.0.made_kg") == "0.000"
    expect summary(plan) == ["pack 4000 from 1", "short 2000"]
      and shortfalls(plan)[0].lacks == :milk
  })
}

test "deleting today's plan can leave tomorrow's short" {
  with_one_silo(() => {
    expect is_good(put_plan(today, [(new_product("0.05"), 4_500)]))
    expect is_good(put_plan(tomorrow, [(new_product("40"), 500)], separator: none))
    expect delete_plan(today).status() == 204

    plan = read_plan(tomorrow)
    expect summary(plan) == ["short 500"] and shortfalls(plan)[0].lacks == :fat
  })
}

// Today's can only make a little of its cream. A new search, partway through, leaves other milk.
test "tomorrow's plan stays good while today's is followed, even if today's is short" {
  with_server(() => {
    _ = (new_tank("milk", 20_000), new_tank("skim", 20_000), new_tank("cream", 2_000))
    _ = (fill(1, 20_000, "5"), ["40", "4"].map(fat => new_product(fat)))
    expect put_plan(today, [(1, 1_800)]).status() == 200
    _ = (read_gauge(1, 2_900), fill(new_tank("milk", 1_000), 1_000, "5"))
    change_tank(2, "skim", 2_100)
    change_tank(3, "cream", 80)

    promised = put_plan(tomorrow, [(2, 1_893)])
    expect is_good(promised) and not is_good(read_plan(today))
    finish_today(() => expect_tomorrow(promised))
    next_day()
    follow(tomorrow, promised, () => {})
  })
}

test "today's short plan takes milk that comes, though tomorrow's has been shown as good" {
  with_usual_dairy(() => {
    expect put_plan(today, [(3, 1_000)]).status() == 200
    _ = read_gauge(1, 9_000)
    expect is_good(put_plan(tomorrow, [(new_product("0.05"), 5_000)]))
    expect read_plan(today).json_at("shortfalls") == only_shortfall(3, 100, "fat", 39_950)
    expect refusal_of(3, 1_000) == only_shortfall(3, 100, "fat", 39_950)

    _ = fill(new_tank("milk", 1_000), 1_000, "4.045")
    expect is_good(read_plan(today))
  })
}

// ## Two drawn days

test "today's plan and tomorrow's can both be followed, and make just what was ordered" (
  morning: Morning,
  room_kg: (SmallKg, SmallKg)?,
  wishes: (Wish, Wish),
) {
  set_time_limit(5m)
  with_morning(morning, room_kg, () => {
    first = put_what_can_be_made(today, wishes.0)
    second = put_what_can_be_made(tomorrow, wishes.1)
    if first is some((orders, accepted)) {
      make_in_full(today, orders, accepted, () => {
        if second is some((_, promised)) { expect_tomorrow(promised) }
      })
    }

    next_day()
    if second is some((orders, accepted)) {
      make_in_full(tomorrow, orders, accepted, () => {})
    }
  })
}

test "what today's reply says of tomorrow is just what tomorrow's plan then shows" (
  morning: Morning,
  room_kg: (SmallKg, SmallKg)?,
  wishes: (Wish, Wish),
) {
  set_time_limit(5m)
  with_morning(morning, room_kg, () => {
    is_planned = put_what_can_be_made(tomorrow, wishes.1) is not none
    (_, accepted) = put_what_can_be_made(today, wishes.0) else return
    expect accepted.json_at("tomorrow_shortfalls")
      == if is_planned { read_plan(tomorrow).json_at("shortfalls") } else { "[]" }
  })
}

// Today's plan is accepted with plenty of milk and room, and then loses most of both.
test "however short today's plan is, following it leaves tomorrow's as it was shown" (
  silos: [(OrderKg, MilkFat); 2],
  room_kg: (SmallKg, SmallKg),
  wishes: (Wish, Wish),
) {
  set_time_limit(5m)
  morning = Morning {
    skim: (0, none),
    cream: (0, none),
    silos: [(5_000, silos[0].1), (5_000, silos[1].1)],
  }

  with_morning(morning, none, () => {
    if put_what_can_be_made(today, wishes.0) is none { return }
    _ = (read_gauge(1, 0), read_gauge(4, silos[0].0), read_gauge(5, silos[1].0))
    change_tank(2, "skim", 5 * room_kg.0)
    change_tank(3, "cream", room_kg.1)

    if put_what_can_be_made(tomorrow, wishes.1) is some((_, promised)) {
      finish_today(() => expect_tomorrow(promised))
    }
  })
}
