// Plans whose orders count as filled with a little still unpacked.
import json
import keys
import tasks
import server/scenarios { Reply, wait }
import ./batches { Draw, NewBatch }
import ./core/milk { Kg }
import ./core/samples { LeftoverKg, Morning, SmallKg }
import ./dairies {
  AllowedUnits, Wish, allow_each, put_what_can_be_made, with_morning, with_small_last_batches,
}
import ./plan_scene {
  delete_plan, filled, is_good, log_all, log_next, log_step, plain, post_step, put_plan, read_plan,
  shortfalls, steps_in, summary,
}
import ./plan_view { PlanView, StepView }
import ./scene {
  allow, change_tank, fill, hire, manager, new_product, new_tank, read_gauge, today, tomorrow, undo,
  with_server,
}

with scenarios
with keys.Keys, KeyChecks = scene.test_keys()

const cream = 1
const whole = 2

// Tank 1 has ten tonnes of milk, which would give one of cream. Each product's allowance is 1%.
fn with_dairy(scene: fn()) {
  with_server(() => {
    _ = (new_tank("milk", 20_000), new_tank("skim", 20_000), new_tank("cream", 2_000))
    _ = fill(1, 10_000, "4.045")
    for fat in ["40", "4.045"] { allow(new_product(fat), 1) }
    scene()
  })
}

// Returns the batch's id.
fn pack(product_id: Int, tank_id: Int, kg: Kg, packed_kg: Kg) -> Int {
  batch = NewBatch { product_id, draws: [Draw { tank_id, kg }], packed_kg }
  manager().post("/batches", json.encode(batch)).int_at("id")
}

test "orders that are packed within their allowances are filled, and what's lost is still a loss" {
  with_dairy(() => {
    accepted = put_plan(today, [(cream, 500), (whole, 2_000)])
    expect summary(accepted) == ["separate 5000 from 1", "pack 500 from 3", "pack 2000 from 1"]
    expect filled(accepted) == [false, false]

    log_step(steps_in(accepted)[0])
    _ = pack(cream, 3, 500, 497)
    expect filled(read_plan(today)) == [true, false]
      and read_plan(today).json_at("orders.0.made_kg") == "497.000"
    expect summary(read_plan(today)) == ["pack 2000 from 1"]

    _ = pack(whole, 1, 2_000, 1_988)
    expect filled(read_plan(today)) == [true, true] and summary(read_plan(today)).is_empty()
    report = manager().get("/report")
    expect report.int_at("losses.size") == 2
    for at, (kg, fat) in [("3.000", 1_200), ("12.000", 485)] {
      expect report.json_at("losses.{at}.lost.kg") == kg
      expect report.int_at("losses.{at}.lost.fat_grams") == fat
    }

    books = ["/report", "/tanks", "/movements", "/batches"]
    before = books.map(path => manager().get(path).body)
    for id in [cream, whole] { allow(id, 0) }
    expect books.map(path => manager().get(path).body) == before
  })
}

test "an allowance isn't rounded" {
  with_dairy(() => {
    is_enough = each(true, false)
    _ = (
      put_plan(today, [(whole, 2_000)]),
      pack(whole, 1, 2_000, if is_enough { 1_980 } else { 1_979.999 }),
    )
    expect filled(read_plan(today)) == [is_enough]
    expect summary(read_plan(today)) == if is_enough { [] } else { ["pack 20.001 from 1"] }
  })
}

test "a shortfall is stated in full until the order is filled, by the allowance that it has now" {
  with_dairy(() => {
    refused = put_plan(today, [(cream, 1_005)])
    expect refused.status() == 409
      and shortfalls(refused).map(each => plain(each.short_kg)) == ["5"]
    accepted = put_plan(today, [(cream, 1_000)])
    expect summary(accepted) == ["separate 10000 from 1", "pack 1000 from 3"]

    log_step(steps_in(accepted)[0])
    _ = pack(cream, 3, 1_000, 995)
    expect summary(read_plan(today)).is_empty()
    allow(cream, 0.4)
    expect filled(read_plan(today)) == [false] and summary(read_plan(today)) == ["short 5"]
    allow(cream, 0.5)
    expect filled(read_plan(today)) == [true] and summary(read_plan(today)).is_empty()
  })
}

test "a filled order keeps no milk from tomorrow's plan" {
  with_dairy(() => {
    _ = (put_plan(today, [(whole, 2_000)]), put_plan(tomorrow, [(whole, 8_000)]))
    _ = pack(whole, 1, 2_000, 1_990)
    expect summary(read_plan(tomorrow)) == ["pack 8000 from 1"]
      and filled(read_plan(tomorrow)) == [false]
  })
}

test "a plan aims at all that's left of an order, and an undo opens one again" {
  with_dairy(() => {
    _ = (put_plan(today, [(whole, 2_000)]), pack(whole, 1, 1_000, 995))
    expect summary(read_plan(today)) == ["pack 1005 from 1"]

    second = pack(whole, 1, 1_005, 1_000)
    expect filled(read_plan(today)) == [true]
      and read_plan(today).json_at("orders.0.made_kg") == "1995.000"
    _ = undo(second)
    expect filled(read_plan(today)) == [false] and summary(read_plan(today)) == ["pack 1005 from 1"]
  })
}

test "a plan may be filled as it's put, and a larger order opens it again" {
  with_dairy(() => {
    _ = pack(whole, 1, 2_000, 1_990)
    accepted = put_plan(today, [(whole, 2_000)])
    expect filled(accepted) == [true] and summary(accepted).is_empty()
    larger = put_plan(today, [(whole, 2_100)])
    expect filled(larger) == [false] and summary(larger) == ["pack 110 from 1"]
  })
}

test "with no allowance, a plan asks for the last few kilograms" {
  with_dairy(() => {
    allow(whole, 0)
    _ = (put_plan(today, [(whole, 2_000)]), pack(whole, 1, 2_000, 1_988))
    expect filled(read_plan(today)) == [false] and summary(read_plan(today)) == ["pack 12 from 1"]

    last = pack(whole, 1, 12, 12)
    expect filled(read_plan(today)) == [true]
    _ = undo(last)
    allow(whole, 1)
    expect filled(read_plan(today)) == [true] and summary(read_plan(today)).is_empty()
  })
}

// ## Orders that are filled before their last step

const skim = 3

// The skim tank only takes 900 kg, which is what a tonne of milk gives. Skim's allowance is 5%.
fn with_small_skim_tank(scene: fn()) {
  with_dairy(() => {
    change_tank(2, "skim", 900)
    allow(new_product("0.05"), 5)
    scene()
  })
}

test "the separator isn't started again for an order that's filled before its last batch" {
  with_small_skim_tank(() => {
    expect summary(put_plan(today, [(skim, 918)]))
      == ["separate 1000 from 1", "pack 900 from 2", "separate 20 from 1", "pack 18 from 2"]
    log_next(2)
    expect filled(read_plan(today)) == [true] and summary(read_plan(today)).is_empty()
  })
}

test "a filled order's last batch is left out, and the new steps are kept" {
  with_small_skim_tank(() => {
    allow(cream, 0)
    expect summary(put_plan(today, [(skim, 936), (cream, 102)]))[2..]
      == ["pack 100 from 3", "separate 40 from 1", "pack 36 from 2", "pack 2 from 3"]
    log_next(2)
    expect filled(read_plan(today)) == [true, false]
      and summary(read_plan(today)) == ["separate 20 from 1", "pack 102 from 3"]

    // A new search would use this.
    _ = fill(new_tank("cream", 2), 2, "40")
    expect summary(read_plan(today)) == ["separate 20 from 1", "pack 102 from 3"]
  })
}

test "a filled order's last batch stays while another order needs the room that it makes" {
  with_small_skim_tank(() => {
    allow(cream, 0)
    accepted = summary(put_plan(today, [(skim, 918), (cream, 202)]))
    log_next(3)
    expect filled(read_plan(today)) == [true, false] and summary(read_plan(today)) == accepted[3..]
    expect summary(put_plan(today, [(skim, 918), (cream, 202)])) == accepted[3..]

    if each(true, false) {
      log_next(accepted.size - 3)
      expect filled(read_plan(today)) == [true, true] and summary(read_plan(today)).is_empty()
    } else {
      change_tank(2, "skim", 918)
      expect summary(read_plan(today)) == ["separate 1020 from 1", "pack 102 from 3"]
    }
  })
}

test "a filled order has no steps in a plan that wasn't followed exactly, even if that's then short" {
  with_small_skim_tank(() => {
    allow(cream, 0)
    _ = put_plan(today, [(skim, 918), (cream, 202)])
    log_next(1)
    _ = pack(skim, 2, 900, 899)
    expect summary(read_plan(today)) == ["separate 1000 from 1", "pack 200 from 3", "short 2"]
  })
}

test "tomorrow's plan takes over what a filled order leaves, and its new steps are kept" {
  with_small_skim_tank(() => {
    _ = put_plan(today, [(skim, 918)])
    expect summary(put_plan(tomorrow, [(cream, 110)])) == ["separate 80 from 1", "pack 110 from 3"]
    log_next(2)
    expect summary(read_plan(today)).is_empty()

    // A new search would use this.
    _ = fill(new_tank("cream", 10), 10, "40")
    expect summary(read_plan(tomorrow)) == ["separate 100 from 1", "pack 110 from 3"]
  })
}

// Tomorrow's cream fills the skim tank, so it needs the 2 kg that come with today's last batch.
fn with_tomorrow_counting_on_it(scene: fn(Reply)) {
  with_small_skim_tank(() => {
    _ = put_plan(today, [(skim, 918)])
    promised = put_plan(tomorrow, [(cream, 202)])
    expect summary(promised) == ["separate 1000 from 1", "pack 202 from 3"]
    log_next(2)
    scene(promised)
  })
}

test "a filled order's last batch stays while tomorrow's plan needs it" {
  with_tomorrow_counting_on_it(promised => {
    last: List<Text> = ["separate 20 from 1", "pack 18 from 2"]
    for done in 0..=2 {
      expect filled(read_plan(today)) == [true] and summary(read_plan(today)) == last[done..]
      expect read_plan(tomorrow).body == promised.body
      expect put_plan(tomorrow, [(cream, 202)]).body == promised.body
      if done < 2 { log_next(1) }
    }
  })
}

test "only the separator's run stays if that's all that tomorrow's plan needs" {
  with_small_skim_tank(() => {
    _ = put_plan(today, [(skim, 918)])
    promised = put_plan(tomorrow, [(cream, 102)], separator: none)
    log_next(2)
    expect summary(read_plan(today)) == ["separate 20 from 1"]
      and read_plan(tomorrow).body == promised.body

    if each(true, false) {
      log_next(1)
      expect read_plan(tomorrow).body == promised.body
    } else {
      expect delete_plan(tomorrow).status() == 204
    }

    expect summary(read_plan(today)).is_empty()
  })
}

// The run that's left is the filled order's too, and tomorrow's plan needs the cream from it.
fn with_larger_run(scene: fn()) {
  with_small_skim_tank(() => {
    allow(cream, 0)
    _ = put_plan(today, [(skim, 936), (cream, 101)])
    expect put_plan(tomorrow, [(cream, 3)], separator: none).status() == 200
    log_next(3)
    expect filled(read_plan(today)) == [true, false]
      and summary(read_plan(today)) == ["separate 40 from 1", "pack 1 from 3"]
    scene()
  })
}

test "milk is no longer separated for a filled order once tomorrow's plan is deleted" {
  with_larger_run(() => {
    if each(false, true) { scene.restart() }
    expect delete_plan(tomorrow).status() == 204
    expect summary(read_plan(today))
      == ["separate 10 from 1", "pack 0.002 from 1, pack 0.998 from 3"]
  })
}

test "a filled order's run stays for a changed plan for tomorrow, if that needs it" {
  with_larger_run(() => {
    expect put_plan(tomorrow, [(cream, 2)], separator: none).status() == 200
    expect summary(read_plan(today)) == ["separate 40 from 1", "pack 1 from 3"]
    expect put_plan(tomorrow, [(whole, 2)], separator: none).status() == 200
    expect summary(read_plan(today))
      == ["separate 10 from 1", "pack 0.002 from 1, pack 0.998 from 3"]
  })
}

test "a filled order's last batch goes once the manager changes either plan" {
  with_tomorrow_counting_on_it(_ => {
    match each(0..3) {
      0 => expect delete_plan(tomorrow).status() == 204
      1 => expect put_plan(tomorrow, [(cream, 200)]).status() == 200
      else => {
        again = put_plan(today, [(skim, 918)])
        expect summary(again).is_empty() and shortfalls(read_plan(tomorrow)).size == 1
        expect again.json_at("tomorrow_shortfalls") == read_plan(tomorrow).json_at("shortfalls")
      }
    }

    expect summary(read_plan(today)).is_empty()
  })
}

test "an order that a kept plan leaves short is filled without a new search" {
  with_dairy(() => {
    _ = (new_product("0.05"), put_plan(today, [(cream, 1_000), (skim, 1_000)]))
    _ = manager().post("/discards", `{"tank_id":1,"kg":50,"note":"Sour"}`)
    promised = put_plan(tomorrow, [(skim, 7_000)])
    expect summary(read_plan(today)) == [
      "separate 9950 from 1",
      "pack 0.002 from 2, pack 994.998 from 3",
      "pack 1000 from 2",
      "short 5",
    ]
    log_next(2)
    expect filled(read_plan(today)) == [true, false]
      and summary(read_plan(today)) == ["pack 1000 from 2"]

    // A new search would use this, but the plan is now a good one.
    _ = fill(new_tank("skim", 1_000), 1_000, "0.01")
    expect summary(read_plan(today)) == ["pack 1000 from 2"]
      and read_plan(tomorrow).body == promised.body
  })
}

test "people who read both days at once, as an order is filled, are shown the steps that are kept" {
  with_small_skim_tank(() => {
    _ = (put_plan(today, [(skim, 936), (cream, 102)]), put_plan(tomorrow, [(cream, 10)]))
    log_next(1)
    (readers, delay) = (List.filled_by(4, _ => hire("operator")), 2ms * each(0..12))
    replies = tasks.map_index(5, i => {
      if i == 4 {
        _ = pack(skim, 2, 900, 900)
        return none
      }

      wait(delay + 500us * i)
      some(read_plan([today, tomorrow][i % 2], readers[i]))
    })

    expect summary(read_plan(today)) == ["separate 20 from 1", "pack 102 from 3"]
    for reply in replies.filter_map(reply => reply) {
      expect shortfalls(reply).is_empty()
      if filled(reply) == [true, false] { expect reply.body == read_plan(today).body }
    }
  })
}

// ## Several filled orders

// The product of each batch.
fn packed_in(reply: Reply) -> List<Int> {
  steps_in(reply).filter_map(step => if step is :batch(batch) { batch.product_id } else { none })
}

test "a filled order's last batch doesn't stay because another's has to" {
  with_small_skim_tank(() => {
    (light, _) = (new_product("18"), allow(cream, 0))
    allow(light, 5)
    _ = put_plan(today, [(skim, 918), (light, 260), (cream, 101)])
    log_next(3)
    shown = read_plan(today)
    expect filled(shown) == [true, true, false] and shortfalls(shown).is_empty()
    expect [0, 1].map(at => shown.json_at("orders.{at}.made_kg")) == ["900.000", "257.000"]
    expect summary(shown).has("pack 18 from 2") and not packed_in(shown).has(light)

    // Nor is any cream made for it.
    expect summary(shown).filter(step => step.starts_with("sep"))
      == ["separate 998 from 1", "separate 10 from 1"]
    log_all(shown)
    expect filled(read_plan(today)) == [true, true, true] and summary(read_plan(today)).is_empty()
  })
}

// Each order is 20 kg short, and either's last batch would make room for the cream's second run.
test "if either of two filled orders' batches would do, only one stays" {
  with_small_skim_tank(() => {
    other = new_product("0.050")
    for id in [skim, other, cream] { allow(id, 0) }
    _ = fill(2, 800, "0.05")
    _ = (pack(skim, 2, 400, 400), pack(other, 2, 400, 400))
    expect put_plan(today, [(skim, 420), (other, 420), (cream, 101)]).status() == 200

    for id in [skim, other] { allow(id, 5) }
    shown = read_plan(today)
    expect shortfalls(shown).is_empty() and packed_in(shown).count(id => id != cream) == 1
    expect read_plan(today).body == shown.body
  })
}

// ## Drawn orders that are filled early

type Over = Int where 1 <= it <= 45  // What the skim tank can't take of an order, in kilograms.
type FewKg = Int where 1 <= it <= 4

fn separated_grams(reply: Reply) -> Int {
  steps_in(reply).sum(step => if step is :separation(run) { run.kg.units } else { 0 })
}

test "once tomorrow's plan has gone, a read separates no more than putting today's again does" (
  over: Over,
  cream_kg: (FewKg, FewKg),
  steps: FewKg,
) {
  set_time_limit(5m)
  with_small_skim_tank(() => {
    allow(cream, 0)
    orders = [(skim, 900 + over), (cream, 99 + cream_kg.0)]
    expect put_plan(today, orders).status() == 200
    _ = put_plan(tomorrow, [(cream, cream_kg.1)], separator: none)
    for _ in 0..steps {
      if not summary(read_plan(today)).is_empty() { log_next(1) }
    }

    _ = (read_plan(today), delete_plan(tomorrow))
    shown = read_plan(today)
    expect shortfalls(shown).is_empty()
    expect separated_grams(shown) <= separated_grams(put_plan(today, orders))
  })
}

// Whether the books take every step but this product's batches. Any that they take are undone.
fn can_do_without(steps: [StepView], product_id: Int) -> Bool {
  var logged = List<Int>(), is_refused = false
  for step in steps {
    if step is :batch(batch) and batch.product_id == product_id { continue }
    reply = post_step(step)
    is_refused = reply.status() != 201
    if is_refused { break }
    logged.push(reply.int_at("id"))
  }

  for id in reverse logged { _ = undo(id) }
  not is_refused
}

// The cream needs more room than the skim tank has, which the other orders' last batches make.
test "a filled order only has a batch if the other steps can't be taken without it" (
  left_kg: [Over; 4],
  more_cream_kg: FewKg,
) {
  set_time_limit(5m)
  with_small_skim_tank(() => {
    ids = [skim] + ["0.050", "1", "18"].map(fat => new_product(fat))
    for id in ids + [cream] { allow(id, 0) }
    for id in ids { _ = pack(id, 1, 900, 900) }
    orders = List.filled_by(4, i => (ids[i], 900 + left_kg[i])) + [(cream, 100 + more_cream_kg)]
    if put_plan(today, orders).status() != 200 { return }

    for id in ids { allow(id, 5) }
    shown = read_plan(today)
    expect shortfalls(shown).is_empty()
    for id in ids.filter(id => packed_in(shown).has(id)) {
      expect not can_do_without(steps_in(shown), id)
    }

    expect read_plan(today).body == shown.body
  })
}

// ## Two drawn days with allowances

test "whenever today's orders are filled, both days' good plans stay good" (
  morning: Morning,
  room_kg: (SmallKg, SmallKg),
  wishes: (Wish, Wish),
  allowed: [AllowedUnits; 3],
  loses_milk: Bool,
) {
  set_time_limit(5m)
  expect_good_with_allowances(morning, room_kg, wishes, allowed, loses_milk)
}

// The lean milk takes two rounds or more, and its last batch may make room for the cream's run.
test "both days' good plans stay good when an order is filled and the skim tank is full" (
  skim_room: SmallKg,
  cream_kg: LeftoverKg,
  later: Wish,
  loses_milk: Bool,
) {
  set_time_limit(5m)
  morning = Morning { skim: (0, none), cream: (0, none), silos: [(5_000, 4_000), (5_000, 3_500)] }
  wishes: (Wish, Wish) = ((1, 2_000, cream_kg), later)
  expect_good_with_allowances(morning, (skim_room, 200), wishes, [0, 5_000, 0], loses_milk)
}

fn expect_good_with_allowances(
  morning: Morning,
  room_kg: (SmallKg, SmallKg),
  wishes: (Wish, Wish),
  allowed: [AllowedUnits],
  loses_milk: Bool,
) {
  with_morning(morning, room_kg, () => {
    allow_each(allowed)
    (orders, first) = put_what_can_be_made(today, wishes.0) else return
    _ = put_plan(today, with_small_last_batches(orders, first))
    if loses_milk { _ = read_gauge(1, 0) }
    is_promised = put_what_can_be_made(tomorrow, wishes.1) is not none

    var before = read_plan(today)
    while not steps_in(before).is_empty() {
      log_step(steps_in(before)[0])
      plan = read_plan(today)
      expect is_good(plan) or not is_good(before)
      expect is_good(read_plan(tomorrow)) == is_promised

      unmet = shortfalls(plan)
      for order in json.decode<PlanView>(plan.body).orders {
        least = order.kg.units * (100_000 - allowed[order.product_id - 1])
        expect order.filled == (order.made_kg.units * 100_000 >= least)
        if not order.filled { continue }
        expect not unmet.any(each => each.product_id == order.product_id)

        // It's only packed for a good plan's sake. A new search may move such a batch, but none of
        // these dairies has needed that, so the steps are expected to be the ones that were shown.
        if steps_in(plan)
            .any(step => step is :batch(made) and made.product_id == order.product_id) {
          expect steps_in(plan) == steps_in(before)[1..] and (is_promised or is_good(plan))
        }
      }

      before = plan
    }
  })
}
