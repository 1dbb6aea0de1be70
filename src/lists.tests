// Lists of steps that were shown as good, when later reads have shown others.
import keys
import sql
import server/db { Schema }
import server/scenarios { Reply }
import server/test_db
import ./database
import ./main
import ./plan_scene {
  filled, is_good, log_all, log_step, put_plan, read_both, read_plan, steps_in, summary,
}
import ./scene {
  allow, deliveries_of, fill, hire, manager, new_product, new_tank, next_day, put_deliveries,
  read_gauge, restart, test_tank, today, tomorrow, undo, with_server,
}

with scenarios
with keys.Keys, KeyChecks = scene.test_keys()

// The silos are tanks 1 and 4. Each is given as its kilograms and its percentage of fat.
fn with_dairy(skim_kg: Int, cream_kg: Int, silos: [(Int, Str)], scene: fn()) {
  with_server(() => {
    _ = (new_tank("milk", 20_000), new_tank("skim", skim_kg), new_tank("cream", cream_kg))
    _ = new_tank("milk", 20_000)
    for at, (kg, fat) in silos { _ = fill(1 + 3 * at, kg, fat) }
    scene()
  })
}

// ## Printed lists

// Gives these products an allowance of 5%, and has a read find new steps for today's plan.
fn print_list(orders: [(Int, Int)], allowed: [Int]) -> Reply {
  for id in allowed { allow(id, 5) }
  expect put_plan(today, orders).status() == 200
  expect manager().post("/discards", `{"tank_id":1,"kg":1,"note":"A sample"}`).status() == 201
  read_plan(today)
}

test "a printed list stays good, though a read partway has shown other steps" {
  with_dairy(900, 2_000, [(10_000, "4.045")], () => {
    _ = ["18", "1", "40"].map(fat => new_product(fat))
    printed = print_list([(1, 269), (2, 1_199), (3, 97)], allowed: [1, 2])
    expect is_good(printed) and printed.int_at("steps.size") == 9

    is_read_each_time = each(false, true)
    for done in 1..=9 {
      log_step(steps_in(printed)[done - 1])
      if is_read_each_time or done is 2 | 5 { expect is_good(read_plan(today)) }
    }

    expect filled(read_plan(today)) == [true, true, true] and summary(read_plan(today)).is_empty()
  })
}

test "tomorrow's plan stays good while the list that it started from is followed" {
  with_dairy(1_000, 100, [(10_000, "4.045")], () => {
    _ = ["40", "0.05", "1", "18"].map(fat => new_product(fat))
    printed = print_list([(1, 102), (2, 915), (3, 137)], allowed: [1, 2, 3])
    expect is_good(printed) and printed.int_at("steps.size") == 7
    expect put_plan(tomorrow, [(1, 121), (4, 3)]).status() == 200

    for done in 1..=7 {
      log_step(steps_in(printed)[done - 1])
      if done is 2 | 5 | 7 {
        expect is_good(read_plan(today)) and is_good(read_plan(tomorrow))
      }
    }
  })
}

// Today's plan separates tank 1. If it separated tank 4, the skim tank would have no room left for
// tomorrow's.
fn with_two_silos(scene: fn()) {
  with_dairy(3_000, 2_000, [(6_000, "4.8"), (6_000, "3.3")], () => {
    _ = new_product("12")
    expect summary(put_plan(today, [(1, 1_000)]))[0] == "separate 1721 from 1"
    expect summary(put_plan(tomorrow, [(1, 900)]))[0] == "separate 1548 from 1"
    scene()
  })
}

test "of two lists that fit the tanks, a read shows the one that keeps tomorrow's plan good" {
  with_two_silos(() => {
    before = read_both()
    _ = read_gauge(1, 0)
    expect summary(read_plan(today))[0] == "separate 2914 from 4"

    _ = fill(1, 6_000, "4.8")
    if each(false, true) { expect read_plan(tomorrow).body == before[1].body }
    expect read_plan(today).json_at("steps") == before[0].json_at("steps")
    expect read_plan(tomorrow).body == before[1].body
  })
}

test "a day's lists outlast its midnight, and are cleared once it's long over" {
  with_two_silos(() => {
    _ = read_gauge(1, 5_999)
    shown = read_plan(tomorrow)
    log_all(read_plan(today))

    for (day, days_kept) in [(2, 2), (3, 1), (4, 0)] {
      next_day()
      expect put_plan("2027-03-0{day + 1}", [(1, 1)]).status() == 200
      days = test_db.rows("""
        select day from (select day from plan_list union select day from plan_showing) kept
        where day <= '2027-03-02'
        """)

      expect days.size == days_kept
      if day == 2 { expect read_plan(tomorrow).body == shown.body }
    }
  })
}

// ## Mistakes that are undone

fn bodies(replies: [Reply]) -> List<Text> { replies.map(reply => reply.body) }

test "a mistake that a driver has seen leaves both plans as they were, once it's undone" {
  with_two_silos(() => {
    before = read_both()
    mistake = read_gauge(1, 0)
    seen = read_plan(today, hire("driver"))
    expect summary(seen)[0] == "separate 2914 from 4" and seen.int_at("steps.size") == 2
    _ = undo(mistake)
    expect bodies(read_both()) == bodies(before)

    // The driver's list is still good.
    for at in 0..2 {
      log_step(steps_in(seen)[at])
      expect is_good(read_plan(today))
    }
  })
}

test "steps that a read had found come back too, even after a restart" {
  with_two_silos(() => {
    _ = test_tank(1, "4.7")
    is_read_first = each(true, false)
    before = if is_read_first { read_both() } else { [] }
    mistake = read_gauge(1, 0)
    _ = read_both()
    restart()
    _ = undo(mistake)

    expect is_good(read_plan(today)) and summary(read_plan(today))[0] == "separate 1777 from 1"
    expect is_good(read_plan(tomorrow))
      and summary(read_plan(tomorrow))[0] == "separate 1599 from 1"
    if is_read_first { expect bodies(read_both()) == bodies(before) }
  })
}

test "a plan stops waiting for a load once the mistake that made it wait is undone" {
  with_dairy(20_000, 2_000, [(10_000, "4.045")], () => {
    expected = deliveries_of([("Hill Farm", 5_000, "4.045")], tank_id: 4)
    expect put_deliveries(today, expected).status() == 200
    expect summary(put_plan(today, [(new_product("4.045"), 4_000)])) == ["pack 4000 from 1"]

    mistake = read_gauge(1, 0)
    expect summary(read_plan(today)) == ["Hill Farm", "pack 4000 from 4"]
    _ = undo(mistake)
    expect summary(read_plan(today)) == ["pack 4000 from 1"]
  })
}

// The accepted steps drew on a tank that's no longer so. Those that a read found blend two others.
const old_rows: [sql.Sql] = [
  "insert into product (name, fat_percent) values ('Whole milk', 3.5)",
  "insert into plan_order values ('2027-03-01', 0, 1, 100000)",
  `
    insert into plan_steps values ('2027-03-01',
    '{"tanks":[{"id":1,"kind":"milk","capacity":100000,"contents":{"grams":100000,"fat":3500,"protein":0}}],
      "orders":[{"product_id":1,"grams":100000,"fat_percent":3.5}],"choices":[{"blend":[1,100000]}]}',
    '{"tanks":[{"id":1,"kind":"milk","capacity":100000,"contents":{"grams":100000,"fat":3000,"protein":0}},
               {"id":2,"kind":"milk","capacity":100000,"contents":{"grams":100000,"fat":4000,"protein":0}}],
      "orders":[{"product_id":1,"grams":100000,"fat_percent":3.5}],"choices":[{"blend":[1,100000]}]}')
    `,
]

test "steps that an old release's read had found are still shown, and come back after an undo" {
  test_db.run(main.main, database.Migrations.steps, inserts: old_rows, () => {
    for fat in ["3", "4", "3.5"] { _ = fill(new_tank("milk", 100), 100, fat) }
    found = read_plan(today)
    expect summary(found) == ["pack 50.037 from 1, pack 49.963 from 2"]

    mistake = read_gauge(1, 0)
    expect summary(read_plan(today)) == ["pack 100 from 3"]
    _ = undo(mistake)
    expect read_plan(today).body == found.body
  })
}
