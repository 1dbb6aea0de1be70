// Plans that were read during a mistake, which has since been undone.
import keys
import server/scenarios { Reply }
import ./dairies {
  AllowedUnits, Change, Silo, TightDairy, Wish, allow_each, make, put_what_can_be_made,
  with_one_silo, with_silos, with_small_last_batches, with_tight_days, with_two_silos,
  with_usual_dairy,
}
import ./plan_scene {
  expect_tomorrow, is_good, log_step, put_plan, read_both, read_plan, shortfalls, steps_in, summary,
}
import ./scene {
  deliveries_of, fill, hire, new_product, new_tank, put_deliveries, read_gauge, restart, test_tank,
  today, tomorrow, undo,
}

with scenarios
with keys.Keys, KeyChecks = scene.test_keys()

test "the accepted steps come back when a mistaken reading is undone" {
  with_usual_dairy(() => {
    expect put_plan(today, [(3, 200)]).status() == 200
    accepted = read_plan(today)
    _ = fill(new_tank("milk", 5_000), 5_000, "5.5")
    mistake = read_gauge(1, each(1_000, 9_000))
    expect read_plan(today).int_at("steps.0.separation.from_tank_id") == 4

    _ = read_gauge(4, 4_990)
    _ = undo(mistake)
    expect read_plan(today).body == accepted.body
  })
}

fn bodies(replies: [Reply]) -> List<Text> { replies.map(reply => reply.body) }

test "a mistake that a driver has seen leaves both plans as they were, once it's undone" {
  with_two_silos(() => {
    before = read_both()
    mistake = read_gauge(1, 0)
    seen = read_plan(today, hire("driver"))
    expect summary(seen)[0] == "separate 2914 from 4" and seen.int_at("steps.size") == 2
    _ = undo(mistake)
    expect bodies(read_both()) == bodies(before)

    // The driver's list is still good.
    for at in 0..2 {
      log_step(steps_in(seen)[at])
      expect is_good(read_plan(today))
    }
  })
}

test "steps that a read had found come back too, even after a restart" {
  with_two_silos(() => {
    _ = test_tank(1, "4.7")
    is_read_first = each(true, false)
    before = if is_read_first { read_both() } else { [] }
    mistake = read_gauge(1, 0)
    _ = read_both()
    restart()
    _ = undo(mistake)

    expect is_good(read_plan(today)) and summary(read_plan(today))[0] == "separate 1777 from 1"
    expect is_good(read_plan(tomorrow))
      and summary(read_plan(tomorrow))[0] == "separate 1599 from 1"
    if is_read_first { expect bodies(read_both()) == bodies(before) }
  })
}

test "the steps from before a mistake win, until a better list from during it is begun" {
  with_silos(3_000, 2_000, [(6_000, "4.8"), (6_000, "3.3")], () => {
    expect is_good(put_plan(tomorrow, [(new_product("4.8"), 6_000)], separator: none))
    accepted = put_plan(today, [(new_product("12"), 1_000)])
    short = read_plan(tomorrow)
    expect summary(accepted)[0] == "separate 1721 from 1"
    expect shortfalls(short).map(each => (each.short_kg, each.lacks)) == [(2_515, :fat)]

    mistake = read_gauge(1, 0)
    seen = read_plan(today)
    expect summary(seen)[0] == "separate 2914 from 4"
    _ = undo(mistake)
    expect steps_in(read_plan(today)) == steps_in(accepted)
    expect_tomorrow(short)

    log_step(steps_in(seen)[0])
    expect is_good(read_plan(today)) and steps_in(read_plan(today)) is [:batch(_)]
    expect summary(read_plan(tomorrow)) == ["pack 6000 from 1"]
  })
}

test "a plan stops waiting for a load once the mistake that made it wait is undone" {
  with_one_silo(() => {
    expected = deliveries_of([("Hill Farm", 5_000, "4.045")], tank_id: 4)
    expect put_deliveries(today, expected).status() == 200
    expect summary(put_plan(today, [(new_product("4.045"), 4_000)])) == ["pack 4000 from 1"]

    mistake = read_gauge(1, 0)
    expect summary(read_plan(today)) == ["Hill Farm", "pack 4000 from 4"]
    _ = undo(mistake)
    expect summary(read_plan(today)) == ["pack 4000 from 1"]
  })
}

// ## Two drawn days

// Some real work, and then one or two mistakes.
data Spell { work: (Change, Silo)?, mistake: Mistake, another: Mistake? }
data Mistake { change: Change, silo: Silo, reads_tomorrow: Bool }

test "once mistakes are undone, each plan that was good is as it was, whoever read it meanwhile" (
  dairy: TightDairy,
  later: Wish,
  allowed: [AllowedUnits; 3],
  spells: [Spell; 3],
) {
  set_time_limit(5m)
  with_tight_days(dairy, wish => {
    allow_each(allowed)
    (orders, first) = put_what_can_be_made(today, wish) else return
    _ = put_plan(today, with_small_last_batches(orders, first))
    _ = put_what_can_be_made(tomorrow, later)

    for spell in spells {
      if spell.work is some((change, silo)) { _ = make(change, silo) }
      before = read_both()
      mistakes = [some(spell.mistake), spell.another].filter_map(drawn => {
        Mistake { change, silo, reads_tomorrow } = try drawn
        id = make(change, silo)
        _ = read_plan(if reads_tomorrow { tomorrow } else { today })
        id
      })

      for id in reverse mistakes { _ = undo(id) }
      for at, plan in read_both() {
        if is_good(before[at]) { expect plan.body == before[at].body }
      }
    }
  })
}
