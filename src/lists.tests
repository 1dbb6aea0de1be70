// Lists of steps that were shown as good, when later reads have shown others.
import keys
import server/scenarios { Reply }
import server/test_db
import ./dairies { with_silos, with_two_silos }
import ./plan_scene {
  filled, is_good, log_all, log_step, put_plan, read_both, read_plan, steps_in, summary,
}
import ./scene { allow, fill, manager, new_product, next_day, read_gauge, today, tomorrow }

with scenarios
with keys.Keys, KeyChecks = scene.test_keys()

// ## Printed lists

// Gives these products an allowance of 5%, and has a read find new steps for today's plan.
fn print_list(orders: [(Int, Int)], allowed: [Int]) -> Reply {
  for id in allowed { allow(id, 5) }
  expect put_plan(today, orders).status() == 200
  expect manager().post("/discards", `{"tank_id":1,"kg":1,"note":"A sample"}`).status() == 201
  read_plan(today)
}

test "a printed list stays good, though a read partway has shown other steps" {
  with_silos(900, 2_000, [(10_000, "4.045")], () => {
    _ = ["18", "1", "40"].map(fat => new_product(fat))
    printed = print_list([(1, 269), (2, 1_199), (3, 97)], allowed: [1, 2])
    expect is_good(printed) and printed.int_at("steps.size") == 9

    is_read_each_time = each(false, true)
    for done in 1..=9 {
      log_step(steps_in(printed)[done - 1])
      if is_read_each_time or done is 2 | 5 { expect is_good(read_plan(today)) }
    }

    expect filled(read_plan(today)) == [true, true, true] and summary(read_plan(today)).is_empty()
  })
}

test "tomorrow's plan stays good while the list that it started from is followed" {
  with_silos(1_000, 100, [(10_000, "4.045")], () => {
    _ = ["40", "0.05", "1", "18"].map(fat => new_product(fat))
    printed = print_list([(1, 102), (2, 915), (3, 137)], allowed: [1, 2, 3])
    expect is_good(printed) and printed.int_at("steps.size") == 7
    expect put_plan(tomorrow, [(1, 121), (4, 3)]).status() == 200

    for done in 1..=7 {
      log_step(steps_in(printed)[done - 1])
      if done is 2 | 5 | 7 {
        expect is_good(read_plan(today)) and is_good(read_plan(tomorrow))
      }
    }
  })
}

test "of two lists that fit the tanks, a read shows the one that keeps tomorrow's plan good" {
  with_two_silos(() => {
    before = read_both()
    _ = read_gauge(1, 0)
    expect summary(read_plan(today))[0] == "separate 2914 from 4"

    _ = fill(1, 6_000, "4.8")
    if each(false, true) { expect read_plan(tomorrow).body == before[1].body }
    expect read_plan(today).json_at("steps") == before[0].json_at("steps")
    expect read_plan(tomorrow).body == before[1].body
  })
}

test "a day's lists outlast its midnight, and are cleared once it's long over" {
  with_two_silos(() => {
    _ = read_gauge(1, 5_999)
    shown = read_plan(tomorrow)
    log_all(read_plan(today))

    for (day, days_kept) in [(2, 2), (3, 1), (4, 0)] {
      next_day()
      expect put_plan("2027-03-0{day + 1}", [(1, 1)]).status() == 200
      days = test_db.rows("""
        select day from (select day from plan_list union select day from plan_showing) kept
        where day <= '2027-03-02'
        """)

      expect days.size == days_kept
      if day == 2 { expect read_plan(tomorrow).body == shown.body }
    }
  })
}
