// Plans that count on milk that's still to come.
import json
import keys
import tasks
import time { Date }
import server/scenarios { Reply, wait }
import ./core/milk { Percent }
import ./core/samples { DrawnLoad, Morning, SmallKg }
import ./dairies { Wish, put_what_can_be_made, with_morning }
import ./plan_scene {
  Line, expect_tomorrow, finish_today, follow, log_step, put_plan, read_plan, steps_in, summary,
}
import ./plan_view { LoadView, ShortfallView }
import ./scene {
  Expected, cancel, change_tank, collect, deliveries_of, enter_test, fill, held, hire, manager,
  new_product, new_tank, next_day, put_deliveries, read_deliveries, read_gauge, restart, statuses,
  tested_collection, today, tomorrow, undo, unload_into, usual_deliveries, with_server,
}

with scenarios
with keys.Keys, KeyChecks = scene.test_keys()

const cream = 1
const skim = 2

// Tank 1 has two tonnes of milk, which would give 200 kg of cream.
fn with_dairy(scene: fn()) {
  with_server(() => {
    _ = (new_tank("milk", 12_000), new_tank("skim", 20_000), new_tank("cream", 2_000))
    _ = (fill(1, 2_000, "4.045"), new_product("40"))
    scene()
  })
}

fn expect_on(day: Str, listed: [Expected], tank_id: Int = 1) {
  expect put_deliveries(day, deliveries_of(listed, tank_id)).status() == 200
}

const usual_steps: List<Text> = [
  "Hill Farm",
  "Brook Farm",
  "separate 9000 from 1",
  "pack 900 from 3",
]

// The kilograms that are short, what they lack, and the grams of fat that are missing.
fn short(reply: Reply, field: Str = "shortfalls") -> List<(Int, Text, Int)> {
  json.decode<List<ShortfallView>>(reply.json_at(field))
    .map(each => (each.short_kg.units / 1_000, "{each.lacks}", each.missing_fat_grams))
}

fn refused_kg(reply: Reply) -> Int {
  expect reply.status() == 409 and short(reply).size == 1
  short(reply)[0].0
}

fn more_kg(reply: Reply) -> Int? {
  expect reply.status() == 409
  json.parse(reply.body).at("more_milk_kg").opt_int()
}

fn books() -> List<Text> {
  ["/tanks", "/movements", "/report"].map(path => manager().get(path).body)
}

test "tomorrow's plan counts on tomorrow's milk, which is in no tank, movement or report" {
  with_dairy(() => {
    before = books()
    refused = put_plan(tomorrow, [(cream, 900)])
    expect refused_kg(refused) == 700 and more_kg(refused) is none

    expect_on(tomorrow, usual_deliveries)
    accepted = put_plan(tomorrow, [(cream, 900)])
    expect summary(accepted) == usual_steps and not accepted.contains("no_room_for")
    expect accepted.json_at("steps.0")
      == `{"delivery":{"day":"2027-03-02","farm":"Hill Farm","kg":5000.000,"fat_percent":4.245,`
        + `"tank_id":1}}`
    expect read_plan(tomorrow).body == accepted.body
    expect held(1).0 == "2000.000" and books() == before
    expect refused_kg(put_plan(today, [(cream, 900)])) == 700
  })
}

test "a plan goes by the driver's kilograms and the laboratory's fat" {
  with_dairy(() => {
    expect_on(today, usual_deliveries)
    expect put_plan(today, [(cream, 900)]).status() == 200

    id = collect("Hill Farm", 2_500)
    expect read_deliveries(today).json_at("deliveries.0.kg") == "5000.000"
    expect statuses(today) == ["collected", "expected"]
    expect read_plan(today).json_at("steps.0.delivery.kg") == "2500.000"
    expect read_plan(today).json_at("steps.0.delivery.fat_percent") == "4.245"
    expect short(read_plan(today)) == [(63, "fat", 24_974)]

    enter_test(id, "3.5")
    expect short(read_plan(today)) == [(110, "fat", 43_599)]

    cancel(id)
    expect statuses(today) == ["canceled", "expected"]
    expect not read_plan(today).contains("Hill Farm")
      and short(read_plan(today)) == [(326, "fat", 129_849)]

    again = collect("Hill Farm", 5_000)
    expect read_deliveries(today).int_at("deliveries.0.collection_id") == again
    expect summary(read_plan(today)) == usual_steps
  })
}

test "a collection that no delivery stands for isn't counted" {
  with_dairy(() => {
    expect_on(today, [("Hill Farm", 1_000, "4.045")])
    for farm in ["Hill Farm", "Hill Farm", "Mill Farm"] {
      _ = tested_collection(1_000, "4.045", farm)
    }

    expect refused_kg(put_plan(today, [(cream, 900)])) == 600
  })
}

const one_too_many: List<Expected> = [
  ("Hill Farm", 5_000, "4.045"),
  ("Brook Farm", 6_000, "4.045"),
  ("Mill Farm", 1_000, "4.045"),
]

test "a load that wouldn't fit is left out, and its farm is named" {
  with_dairy(() => {
    expect_on(today, one_too_many)
    accepted = put_plan(today, [(cream, 800)])
    expect summary(accepted)
      == ["Hill Farm", "Mill Farm", "separate 8000 from 1", "pack 800 from 3"]

    refused = put_plan(today, [(cream, 900)])
    expect refused_kg(refused) == 100 and more_kg(refused) == 1_000
    for reply in [accepted, refused, read_plan(today)] {
      expect reply.json_at("no_room_for") == `["Brook Farm"]`
    }

    // Today's plan makes room for it.
    expect summary(put_plan(tomorrow, [(cream, 600)]))
      == ["Brook Farm", "separate 6000 from 1", "pack 600 from 3"]
    expect not put_plan(today, [(cream, 200)]).contains("no_room_for")
  })
}

test "tomorrow's plan counts today's load only if today's doesn't" {
  with_dairy(() => {
    expect_on(today, [("Hill Farm", 5_000, "4.045")])
    expect_on(tomorrow, [("Hill Farm", 4_000, "4.045")])
    expect summary(put_plan(today, [(cream, 600)]))
      == ["Hill Farm", "separate 6000 from 1", "pack 600 from 3"]
    refused = put_plan(tomorrow, [(cream, 600)])
    expect refused_kg(refused) == 100 and more_kg(refused) == 1_000

    own = put_plan(tomorrow, [(cream, 500)])
    expect summary(own) == ["Hill Farm", "separate 5000 from 1", "pack 500 from 3"]
    expect own.text_at("steps.0.delivery.day") == tomorrow

    expect summary(put_plan(today, [(cream, 100)])) == ["separate 1000 from 1", "pack 100 from 3"]
    both = put_plan(tomorrow, [(cream, 600)])
    expect summary(both) == ["Hill Farm", "Hill Farm", "separate 6000 from 1", "pack 600 from 3"]
    expect [0, 1].map(at => both.text_at("steps.{at}.delivery.day")) == [today, tomorrow]

    expect short(put_plan(today, [(cream, 500)]), "tomorrow_shortfalls").is_empty()
    expect short(put_plan(today, [(cream, 600)]), "tomorrow_shortfalls") == [(100, "fat", 39_950)]
  })
}

test "a load that stays in its tanker is counted on a later day, and one that's missed isn't" {
  with_dairy(() => {
    expect_on(today, usual_deliveries)
    expect summary(put_plan(tomorrow, [(cream, 900)])) == usual_steps
    _ = tested_collection(5_000, "4.245", "Hill Farm")

    next_day()
    expect statuses(today) == ["tested", "missed"]
    expect summary(read_plan(tomorrow))[0] == "Hill Farm"
      and short(read_plan(tomorrow)) == [(175, "fat", 69_900)]

    next_day()
    expect put_plan("2027-03-03", [(cream, 700)]).text_at("steps.0.delivery.day") == today
  })
}

// ## How much more to get

test "a refusal says how much more milk would do" {
  with_dairy(() => {
    expect_on(tomorrow, usual_deliveries)
    refused = put_plan(tomorrow, [(cream, 1_150)])
    expect refused_kg(refused) == 50 and more_kg(refused) == 534

    expect_on(tomorrow, [usual_deliveries[0], ("Brook Farm", 4_533, "3.795")])
    expect more_kg(put_plan(tomorrow, [(cream, 1_150)])) == 1
    expect_on(tomorrow, [usual_deliveries[0], ("Brook Farm", 4_534, "3.795")])
    expect put_plan(tomorrow, [(cream, 1_150)]).status() == 200
    expect more_kg(put_plan(tomorrow, [(cream, 1_200)])) is none

    // Only a refusal says so.
    expect_on(tomorrow, usual_deliveries)
    expect short(read_plan(tomorrow)).size == 1 and not read_plan(tomorrow).contains("more_milk_kg")
  })
}

test "more milk comes from the day's last expected delivery, and pushes no other out" {
  with_dairy(() => {
    expect_on(today, usual_deliveries)
    expect more_kg(put_plan(tomorrow, [(cream, 1_150)])) is none

    // Hill Farm's is richer than Brook Farm's, and its tank has room for 1,000 kg more.
    _ = collect("Brook Farm", 4_000)
    expect more_kg(put_plan(today, [(cream, 1_150)])) == 477
      and more_kg(put_plan(today, [(cream, 1_205)])) == 1_000
    expect more_kg(put_plan(today, [(cream, 1_206)])) is none

    _ = collect("Hill Farm", 5_000)
    expect more_kg(put_plan(today, [(cream, 1_150)])) is none
  })
}

test "no more milk would do from a delivery that's left out" {
  with_dairy(() => {
    expect_on(today, one_too_many[..2])
    expect more_kg(put_plan(today, [(cream, 701)])) is none
  })
}

// ## Keeping steps

// Returns the unloading's id.
fn bring(farm: Str, kg: Int, fat_percent: Str, tank_id: Int = 1) -> Int {
  unload_into(manager(), tested_collection(kg, fat_percent, farm), tank_id).int_at("id")
}

test "a plan's loads can come in any order, and an undo brings one back" {
  with_dairy(() => {
    expect_on(today, usual_deliveries)
    expect summary(put_plan(today, [(cream, 150)])) == ["separate 1500 from 1", "pack 150 from 3"]
    expect summary(put_plan(today, [(cream, 900)])) == usual_steps

    _ = bring("Brook Farm", 4_000, "3.795")
    waiting = read_plan(today)
    expect summary(waiting) == ["Hill Farm", "separate 9000 from 1", "pack 900 from 3"]

    unloading = bring("Hill Farm", 5_000, "4.245")
    restart()
    expect summary(read_plan(today)) == usual_steps[2..]
    expect statuses(today) == ["unloaded", "unloaded"]

    _ = undo(unloading)
    expect statuses(today) == ["tested", "unloaded"]
    expect read_plan(today).body == waiting.body
  })
}

test "a load that's unloaded into another tank isn't counted again" {
  with_dairy(() => {
    expect_on(today, [("Hill Farm", 5_000, "4.045")])
    expect put_plan(today, [(cream, 700)]).status() == 200
    _ = bring("Hill Farm", 5_000, "4.045", new_tank("milk", 5_000))
    expect summary(read_plan(today))
      == ["separate 2000 from 1", "separate 5000 from 4", "pack 700 from 3"]
    expect refused_kg(put_plan(today, [(cream, 800)])) == 100
  })
}

test "a plan waits for its loads until it's put again, though the tanks alone would do by then" {
  with_dairy(() => {
    expect_on(today, usual_deliveries)
    accepted = summary(put_plan(today, [(cream, 500)]))
    _ = bring("Hill Farm", 5_000, "4.245")
    expect summary(read_plan(today)) == accepted[1..]

    again = put_plan(today, [(cream, 500)])
    expect not again.contains("Brook Farm") and summary(read_plan(today)) == summary(again)
  })
}

// A new search would separate the richer milk in tank 4.
test "dropping a delivery only changes a plan that still waits for it" {
  with_dairy(() => {
    expect_on(today, usual_deliveries)
    expect summary(put_plan(today, [(cream, 900)])) == usual_steps
    _ = (bring("Hill Farm", 5_000, "4.245"), fill(new_tank("milk", 5_000), 5_000, "5.5"))

    expect_on(today, usual_deliveries[1..])
    expect summary(read_plan(today)) == usual_steps[1..]
    expect_on(today, [])
    expect summary(read_plan(today))[0] == "separate 5000 from 4"
  })
}

test "steps that a read finds after a load has changed are kept" {
  with_dairy(() => {
    expect_on(today, usual_deliveries)
    expect put_plan(today, [(cream, 900)]).status() == 200
    _ = tested_collection(5_100, "4.5", "Hill Farm")
    shown = read_plan(today)
    expect short(shown).is_empty() and summary(shown) != usual_steps

    _ = fill(new_tank("milk", 5_000), 5_000, "5.5")
    for done, _ in summary(shown) {
      expect summary(read_plan(today)) == summary(shown)[done..]
      log_step(steps_in(shown)[done])
    }
  })
}

// Today's plan is 100 kg short. It has no room for Brook Farm's load until its steps are done.
fn with_short_day(scene: fn()) {
  with_dairy(() => {
    expect_on(today, [("Hill Farm", 5_000, "4.045"), ("Brook Farm", 5_000, "4.045")])
    expect put_plan(today, [(cream, 800)]).status() == 200
    _ = (collect("Brook Farm", 6_000), new_product("0.05"))
    expect short(read_plan(today)) == [(100, "fat", 39_950)]
    scene()
  })
}

test "today's short plan doesn't take a load that comes for tomorrow's" {
  with_short_day(() => {
    // Tomorrow's plan may only come to need the load once today's steps are done.
    is_put_late = each(false, true)
    expect (if is_put_late {
      put_plan(tomorrow, [(skim, 100)])
    } else {
      put_plan(tomorrow, [(cream, 600)])
    }).status() == 200

    finish_today(() => {})
    promised = if is_put_late { put_plan(tomorrow, [(cream, 600)]) } else { read_plan(tomorrow) }
    expect summary(promised) == ["Brook Farm", "separate 6000 from 1", "pack 600 from 3"]

    log_step(steps_in(promised)[0])
    for _ in 0..2 {
      expect summary(read_plan(today)) == ["short 100"]
        and summary(read_plan(tomorrow)) == summary(promised)[1..]
      expect put_plan(tomorrow, [(cream, 600)]).status() == 200
    }

    expect short(put_plan(today, [(cream, 800)]), "tomorrow_shortfalls") == [(100, "fat", 39_950)]
  })
}

test "today's short plan takes a load that tomorrow's doesn't wait for" {
  with_short_day(() => {
    if each(false, true) { expect put_plan(tomorrow, [(cream, 600)]).status() == 200 }
    expect summary(put_plan(tomorrow, [(skim, 100)])) == ["pack 100 from 2"]
    finish_today(() => {})
    enter_test(2, "4.045")
    expect unload_into(manager(), 2, 1).status() == 201
    expect summary(read_plan(today)) == ["separate 1000 from 1", "pack 100 from 3"]
  })
}

test "today's short plan takes a delivery that's added, though tomorrow's has been shown as good" {
  with_short_day(() => {
    expect put_plan(tomorrow, [(cream, 600)]).status() == 200
    expect_on(today, one_too_many)
    expect short(read_plan(today)).is_empty()
  })
}

test "people who read both days at once, while a load comes, never see it twice" {
  with_short_day(() => {
    expect put_plan(tomorrow, [(skim, 100)]).status() == 200
    finish_today(() => {})
    enter_test(2, "4.045")
    promised = summary(put_plan(tomorrow, [(cream, 600)]))

    (readers, delay) = (List.filled_by(4, _ => hire("operator")), 1ms * each(0..8))
    _ = tasks.map_index(5, i => {
      if i == 4 {
        expect unload_into(manager(), 2, 1).status() == 201
        return
      }

      wait(delay)
      shown = summary(read_plan([today, tomorrow][i % 2], readers[i]))
      expect if i % 2 == 0 {
        shown == ["short 100"]
      } else {
        shown == promised or shown == promised[1..]
      }
    })

    expect summary(read_plan(tomorrow)) == promised[1..]
  })
}

// ## Two drawn days with deliveries

// The silos only take 5,000 kg, so some loads won't fit. Returns each day's deliveries.
fn expect_loads(drawn: [[DrawnLoad; 2]; 2]) -> List<List<LoadView>> {
  for id in [4, 5] { change_tank(id, "milk", 5_000) }
  List.filled_by(2, at => {
    listed = List.filled_by(2, i => LoadView {
      day: Date { year: 2027, month: 3, day: 1 + at },
      farm: "Farm {i}",
      kg: milk.kg(drawn[at][i].0 * 1_000),
      fat_percent: Percent.units(drawn[at][i].1),
      tank_id: drawn[at][i].2,
    })

    put_loads(listed)
    listed
  })
}

fn put_loads(listed: [LoadView]) {
  items = listed.map(
    load => json.object()
      .text("farm", load.farm)
      .put("kg", load.kg)
      .put("fat_percent", load.fat_percent)
      .int("tank_id", load.tank_id)
      .finish()
  )

  body = "\{\"deliveries\":[{items.join(",")}]}"
  expect put_deliveries("{listed[0].day}", body).status() == 200
}

fn loads_in(plan: Reply) -> List<LoadView> {
  steps_in(plan).filter_map(step => if step is :delivery(load) { some(load) } else { none })
}

// The books refuse any step that overdraws a tank or overfills one, and any second unloading.
test "both days' plans can be followed with their loads, and neither counts the other's" (
  morning: Morning,
  room_kg: (SmallKg, SmallKg)?,
  drawn: [[DrawnLoad; 2]; 2],
  wishes: (Wish, Wish),
  loses_milk: Bool,
  is_unloaded_early: Bool,
) {
  set_time_limit(5m)
  with_morning(morning, room_kg, () => {
    _ = (read_gauge(1, 100), expect_loads(drawn))
    is_planned = put_what_can_be_made(today, wishes.0) is not none
    if loses_milk { _ = read_gauge(1, 0) }
    (_, promised) = put_what_can_be_made(tomorrow, wishes.1) else return
    if is_planned {
      expect not loads_in(read_plan(today)).any(load => loads_in(promised).has(load))
      finish_today(() => expect_tomorrow(promised))
    }

    // Today's loads have to be collected today, even if they're for tomorrow.
    for load in loads_in(promised).filter(load => load.day.day == 1).reversed() {
      id = tested_collection(load.kg.units / 1_000, "{load.fat_percent}", load.farm)
      if is_unloaded_early {
        expect unload_into(manager(), id, load.tank_id).status() == 201
      }
    }

    rest = read_plan(tomorrow)
    come = if is_unloaded_early { loads_in(promised).count(load => load.day.day == 1) } else { 0 }
    expect steps_in(rest) == steps_in(promised)[come..]
    next_day()
    follow(tomorrow, rest, () => {})
  })
}

test "a refusal's more milk gets the plan accepted, and a kilogram less doesn't" (
  morning: Morning,
  room_kg: (SmallKg, SmallKg)?,
  drawn: [[DrawnLoad; 2]; 2],
  wishes: (Wish, Wish),
  is_today: Bool,
) {
  set_time_limit(5m)
  with_morning(morning, room_kg, () => {
    (day, listed) = ([tomorrow, today][Int(is_today)], expect_loads(drawn)[1 - Int(is_today)])
    if not is_today { _ = put_what_can_be_made(today, wishes.0) }
    orders: List<Line> = [(1, 2 * wishes.1.0), (2, wishes.1.1), (3, 1 + wishes.1.2)]
    refused = put_plan(day, orders)
    more_kg = json.parse(refused.body).at("more_milk_kg").opt_int() else return

    for (kg, status) in [(more_kg - 1, 409), (more_kg, 200)] {
      larger = LoadView { ..listed[1], kg: milk.kg(listed[1].kg.units + kg * 1_000) }
      put_loads([listed[0], larger])
      expect put_plan(day, orders).status() == status
    }
  })
}
