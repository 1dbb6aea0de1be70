// Lists of steps that were shown as good. They stay good, even once later reads have shown others.
import keys
import server/scenarios { Reply }
import server/test_db
import ./access { Role }
import ./core/milk { Percent }
import ./core/samples { MilkFat, Morning, SmallKg }
import ./dairies {
  AllowedUnits, Change, Silo, TightDairy, Wish, allow_each, make, put_what_can_be_made,
  with_morning, with_silos, with_small_last_batches, with_tight_days, with_two_silos,
  with_usual_dairy,
}
import ./plan_scene {
  Line, filled, follow, is_good, log_all, log_step, make_in_full, put_plan, read_both, read_plan,
  steps_in, summary,
}
import ./scene {
  allow, change_tank, fill, hire, manager, new_product, new_tank, next_day, read_gauge, restart,
  test_tank, today, tomorrow, undo, with_server,
}

with scenarios
with keys.Keys, KeyChecks = scene.test_keys()

// ## Steps that are kept

// With 198 kg in tank 1, there's no milk to spare for `tight_orders`. A new search, after the first
// run of the separator, finds no way to make the 55 kg of skim.
fn with_tight_dairy(silo_kg: Int, scene: fn()) {
  with_server(() => {
    for (kind, kg, fat) in [
      ("milk", silo_kg, "3.068"),
      ("skim", 7, "0.143"),
      ("cream", 10, "40"),
      ("milk", 22, "3.359"),
    ] {
      _ = fill(new_tank(kind, 1_000), kg, fat)
    }

    _ = ["40", "0.05", "4.045"].map(fat => new_product(fat))
    scene()
  })
}

const tight_orders: [Line] = [(1, 21), (2, 55), (3, 57)]

test "a plan with no milk to spare shows the same steps to the end, even after a restart" {
  with_tight_dairy(198, () => {
    accepted = put_plan(tomorrow, tight_orders)
    next_day()
    for done in 0..accepted.int_at("steps.size") {
      plan = read_plan(tomorrow)
      expect plan.json_at("shortfalls") == "[]"
      expect plan.json_at("steps.0") == accepted.json_at("steps.{done}")
      log_step(steps_in(plan)[0])
    }

    expect read_plan(tomorrow).json_at("steps") == "[]"
  })
}

test "a plan that's read as good after a gauge reading stays good, even after a restart" {
  with_tight_dairy(200, () => {
    day = each(today, tomorrow)
    expect put_plan(day, tight_orders).status() == 200
    _ = read_gauge(1, 198)
    shown = read_plan(day, hire("operator"))
    expect shown.json_at("shortfalls") == "[]"

    if day == tomorrow { next_day() }
    follow(day, shown, () => restart())
  })
}

test "reading tomorrow's plan also keeps the steps of today's, which it starts from" {
  with_usual_dairy(() => {
    expect put_plan(today, [(3, 600)]).status() == 200
    expect put_plan(tomorrow, [(3, 300)]).status() == 200
    _ = read_gauge(1, 9_900)
    shown = read_plan(tomorrow)
    _ = fill(new_tank("milk", 5_000), 5_000, "5.5")
    expect is_good(shown) and read_plan(tomorrow).body == shown.body
  })
}

// Richest first would separate the new milk, and fill the cream tank before it had enough skim.
test "a plan stays good when the morning's milk goes into another tank" {
  with_usual_dairy(() => {
    change_tank(3, "cream", 500)
    (other, orders) = (new_tank("milk", 20_000), [(new_product("0.05"), 4_400)])
    accepted = put_plan(tomorrow, orders)

    next_day()
    _ = fill(other, 5_000, "5.5")
    expect read_plan(tomorrow).body == accepted.body
    expect put_plan(tomorrow, orders).body
      == accepted.body.trim_suffix("}") + `,"tomorrow_shortfalls":[]}`
    make_in_full(tomorrow, orders, accepted, () => {})
  })
}

test "steps that are kept when a plan is set again still draw on the same tanks" {
  with_usual_dairy(() => {
    change_tank(3, "cream", 500)
    orders = [(2, 7_000)]
    accepted = put_plan(today, orders)

    // A new search would separate the first of these, and blend with the second.
    _ = (fill(new_tank("milk", 5_000), 5_000, "5.5"), fill(new_tank("milk", 10), 10, "3"))
    expect put_plan(today, orders).body == accepted.body
    make_in_full(today, orders, accepted, () => {})
  })
}

test "cream that's bought in is only used once the plan is set again" {
  with_usual_dairy(() => {
    accepted = put_plan(tomorrow, [(3, 200)])
    _ = fill(new_tank("cream", 200), 200, "40")
    expect read_plan(tomorrow).body == accepted.body

    again = put_plan(tomorrow, [(3, 200)])
    expect again.json_at("steps")
      == `[{"batch":{"product_id":3,"draws":[{"tank_id":4,"kg":200.000}]}}]`
    expect read_plan(tomorrow).body == again.body
  })
}

test "whatever has changed, steps that a read shows as good are kept as accepted ones are" (
  morning: Morning,
  room_kg: (SmallKg, SmallKg)?,
  wishes: (Wish, Wish),
  change: Change,
  reader: Role,
  later_fat: MilkFat,
) {
  set_time_limit(5m)
  with_morning(morning, room_kg, () => {
    _ = (put_what_can_be_made(today, wishes.0), put_what_can_be_made(tomorrow, wishes.1))
    expect make(change, 1) is not none or change is :next_step
    client = hire(reader.name)
    (second, first) = (read_plan(tomorrow, client), read_plan(today, client))
    if not is_good(first) { return }

    // A new search would use this milk.
    _ = fill(new_tank("milk", 500), 500, "{Percent.units(later_fat)}")
    follow(today, first, () => {
      if is_good(second) { expect read_plan(tomorrow).body == second.body }
    })

    next_day()
    if is_good(second) {
      follow(tomorrow, second, () => {})
    }
  })
}

// ## Printed lists

// Gives these products an allowance of 5%, and has a read find new steps for today's plan.
fn print_list(orders: [(Int, Int)], allowed: [Int]) -> Reply {
  for id in allowed { allow(id, 5) }
  expect put_plan(today, orders).status() == 200
  expect manager().post("/discards", `{"tank_id":1,"kg":1,"note":"A sample"}`).status() == 201
  read_plan(today)
}

test "a printed list stays good, though a read partway has shown other steps" {
  with_silos(900, 2_000, [(10_000, "4.045")], () => {
    _ = ["18", "1", "40"].map(fat => new_product(fat))
    printed = print_list([(1, 269), (2, 1_199), (3, 97)], allowed: [1, 2])
    expect is_good(printed) and printed.int_at("steps.size") == 9

    is_read_each_time = each(false, true)
    for done in 1..=9 {
      log_step(steps_in(printed)[done - 1])
      if is_read_each_time or done is 2 | 5 { expect is_good(read_plan(today)) }
    }

    expect filled(read_plan(today)) == [true, true, true] and summary(read_plan(today)).is_empty()
  })
}

test "tomorrow's plan stays good while the list that it started from is followed" {
  with_silos(1_000, 100, [(10_000, "4.045")], () => {
    _ = ["40", "0.05", "1", "18"].map(fat => new_product(fat))
    printed = print_list([(1, 102), (2, 915), (3, 137)], allowed: [1, 2, 3])
    expect is_good(printed) and printed.int_at("steps.size") == 7
    expect put_plan(tomorrow, [(1, 121), (4, 3)]).status() == 200

    for done in 1..=7 {
      log_step(steps_in(printed)[done - 1])
      if done is 2 | 5 | 7 {
        expect is_good(read_plan(today)) and is_good(read_plan(tomorrow))
      }
    }
  })
}

test "of two lists that fit the tanks, a read shows the one that keeps tomorrow's plan good" {
  with_two_silos(() => {
    before = read_both()
    _ = read_gauge(1, 0)
    expect summary(read_plan(today))[0] == "separate 2914 from 4"

    _ = fill(1, 6_000, "4.8")
    if each(false, true) { expect read_plan(tomorrow).body == before[1].body }
    expect read_plan(today).json_at("steps") == before[0].json_at("steps")
    expect read_plan(tomorrow).body == before[1].body
  })
}

test "a day's lists outlast its midnight, and are cleared once it's long over" {
  with_two_silos(() => {
    _ = read_gauge(1, 5_999)
    shown = read_plan(tomorrow)
    log_all(read_plan(today))

    for (day, days_kept) in [(2, 2), (3, 1), (4, 0)] {
      next_day()
      expect put_plan("2027-03-0{day + 1}", [(1, 1)]).status() == 200
      days = test_db.rows("""
        select day from (select day from plan_list union select day from plan_showing) kept
        where day <= '2027-03-02'
        """)

      expect days.size == days_kept
      if day == 2 { expect read_plan(tomorrow).body == shown.body }
    }
  })
}

// For a while the separator can't use this silo, so reads may find other steps.
fn read_without(silo: Silo, reads_tomorrow: Bool) {
  change_tank(silo, "cream", 5_000)
  _ = read_plan(if reads_tomorrow { tomorrow } else { today })
  change_tank(silo, "milk", 5_000)
}

test "a list that was shown as good keeps both days good to its end, whatever has been read since" (
  dairy: TightDairy,
  allowed: [AllowedUnits; 3],
  detours: [(Silo, Bool)?; 3],
) {
  set_time_limit(5m)
  with_tight_days(dairy, wish => {
    allow_each(allowed)
    (orders, first) = put_what_can_be_made(today, wish) else return
    _ = (put_plan(today, with_small_last_batches(orders, first)), read_gauge(1, 0))

    // Tomorrow's asks for all the cream that it can get, so it has little to spare.
    is_promised = put_what_can_be_made(tomorrow, (1, 1, 400)) is not none
    printed = read_plan(today)
    if not is_good(printed) { return }

    for at, step in steps_in(printed) {
      if detours.get(at) is some(some((silo, reads_tomorrow))) {
        read_without(silo, reads_tomorrow)
        expect read_both().map(plan => is_good(plan)) == [true, is_promised]
      }

      log_step(step)
      expect read_both().map(plan => is_good(plan)) == [true, is_promised]
    }

    expect filled(read_plan(today)).all(is_filled => is_filled)
  })
}

// ## Saved lists

// Each list's id, and digests of what's saved for it.
fn saved_lists() -> List<Text> {
  rows = test_db.rows("""
    select starts_from, left(md5(accepted::text), 8) from plan_steps order by day
    """)
    + test_db.rows("""
      select list.id, starts_from, movement_id, left(md5(record::text), 8), left(md5(outline), 8)
      from plan_showing shown join plan_list list on (list.day, list.id) = (shown.day, list_id)
      order by shown.id
      """)

  rows.map(row => row.map(value => value else "none").join(" "))
}

// The rows are those that an earlier release wrote. If this one wrote others, it wouldn't know
// their lists again by their ids or their outlines.
test "lists are saved as they always were, and come back after a restart and an undo" {
  with_two_silos(() => {
    runs: List<Text> = ["separate 1777 from 1", "separate 1599 from 1"]
    expect test_tank(1, "4.7").status() == 201
    expect read_both().map(plan => summary(plan)[0]) == runs
    mistake = read_gauge(1, 0)
    _ = read_plan(today)
    expect saved_lists() == [
      "7988086497913484519 42e4e851",
      "7988086497913484519 6c2d681b",
      "942427531942869581 none 3 f6d6be66 25b16484",
      "9158799045919969046 942427531942869581 3 336dca4b b2130d4c",
      "344976077912395910 none 4 7e1cd30b 44df0c8f",
    ]

    restart()
    _ = (undo(mistake), fill(new_tank("milk", 20_000), 5_000, "5.5"))
    for at, plan in read_both() { expect is_good(plan) and summary(plan)[0] == runs[at] }
  })
}
