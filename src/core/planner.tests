import ./model { Lot }
import ./samples { LeftoverKg, MilkFat, Morning, OrderKg, SmallKg, SomeKg, WhichFat }
import ./samples {
  cut_down, left_after, log, no_cream, no_skim, order_of, part_of, silo, tank_of, usual, usual_fats,
}
import ./tank { Kind }

fn runs_in_kg(plan: Plan) -> List<Int> {
  plan.schedule.steps.filter_map(step => if step is :separate(run) {
    some(run.grams / 1_000)
  } else {
    none
  })
}

test "no more is separated than the orders need" {
  tanks = [silo, no_skim, no_cream]
  expect runs_in_kg(make_plan(tanks, [order_of(5_000, 4.045)], usual)).is_empty()
  expect runs_in_kg(make_plan(tanks, [order_of(200, 40)], usual)) == [2_000]
  expect runs_in_kg(make_plan(tanks, [order_of(200, 40), order_of(2_700, 0.05)], usual)) == [3_000]

  stocked = [silo, no_skim, tank_of(3, :cream, 200, 40)]
  expect runs_in_kg(make_plan(stocked, [order_of(200, 40)], usual)).is_empty()
}

test "what can't be reached is left unmet" {
  tanks = [silo, no_skim, no_cream]
  expect make_plan(tanks, [order_of(1_200, 40)], usual).unmet == [part_of(200, 40)]
  expect make_plan(tanks, [order_of(100, 45)], usual).unmet == [order_of(100, 45)]
  expect make_plan(tanks, [order_of(100, 40)], none).unmet == [order_of(100, 40)]
  expect make_plan(tanks, [order_of(9_000, 4.045), order_of(200, 40)], usual).unmet
    == [part_of(100, 40)]
  expect make_plan([], [order_of(1, 3.5)], usual).unmet == [order_of(1, 3.5)]
}

test "the richest milk is separated first, unless the leanest leaves less unmade" {
  (cream_room_kg, order, feed_id) = each(
    (500, order_of(3_000, 0.05), 4),
    (500, order_of(5_000, 0.05), 1),
    (5_000, order_of(20_000, 0.05), 4),
  )

  tanks = [silo, no_skim, tank_of(3, :cream, 0, 0, cream_room_kg), tank_of(4, :milk, 5_000, 5.5)]
  expect make_plan(tanks, [order], usual).schedule.steps[0] is :separate(run)
    and run.from_tank_id == feed_id
}

test "a small skim tank is filled and emptied several times" {
  plan = make_plan(
    [silo, tank_of(2, :skim, 0, 0, capacity_kg: 900), no_cream],
    [order_of(2_250, 0.05)],
    usual,
  )
  expect plan.unmet.is_empty() and runs_in_kg(plan) == [1_000, 1_000, 500]
}

test "an outlet that's been relabeled as a milk tank doesn't stop the separator" {
  tanks = [silo, no_skim, tank_of(3, :milk, 100, 40)]
  plan = make_plan(tanks, [order_of(900, 0.05)], usual)
  expect plan.unmet.is_empty() and runs_in_kg(plan) == [1_000]
}

test "rich cream is packed before the separator can thin it" {
  orders = [order_of(900, 0.05), order_of(100, 48)]
  expect make_plan([silo, no_skim, tank_of(3, :cream, 100, 48)], orders, usual).unmet.is_empty()
}

type Hundredths = Int where 0 <= it <= 5_000

test "an operator can log every step of a plan, and gets just what it promised" (
  stock: [(SomeKg, Hundredths, SomeKg); 4],
  wanted: [(SomeKg, Hundredths); 3],
) {
  kinds: [Kind; 4] = [:milk, :skim, :cream, :milk]
  start = List.filled_by(4, i => {
    (kg, fat, room) = stock[i]
    tank_of(
      i + 1,
      kinds[i],
      kg,
      Percent.units(fat * if kinds[i] == :cream { 10 } else { 1 }),
      kg + room,
    )
  })

  plan = make_plan(start, wanted.map(((kg, fat)) => order_of(kg, Percent.units(fat * 3))), usual)
  var tanks = Map.of(start, tank => (tank.id, tank))
  for step in plan.schedule.steps { log(edit tanks, step) }
  expect tanks == Map.of(plan.schedule.tanks, tank => (tank.id, tank))
}

type Target = Int where 5 <= it <= 4_000

// Once all of it is separated, milk is so much 40% cream and so much 0.05% skim, and so is any
// product. That says whether the orders can be met, without planning anything.
test "orders are met if the milk has the cream and the skim for them, and not otherwise" (
  silos: [(SomeKg, MilkFat); 3],
  wanted: [(SomeKg, Target); 3],
) {
  tanks = [no_skim, no_cream]
    + List.filled_by(3, i => tank_of(i + 4, :milk, silos[i].0 * 4, Percent.units(silos[i].1)))
  orders = wanted.map(((kg, fat)) => order_of(kg, Percent.units(fat * 10)))
  spare_cream =
    silos.sum(((kg, fat)) => kg * 4 * (fat - 50)) - wanted.sum(((kg, fat)) => kg * (fat * 10 - 50))
  spare_skim = silos.sum(((kg, fat)) => kg * 4 * (40_000 - fat))
    - wanted.sum(((kg, fat)) => kg * (40_000 - fat * 10))

  // These are in 39,950ths of a kilogram, and 50 g of cream covers the rounding of every draw.
  is_met = make_plan(tanks, orders, usual).unmet.is_empty()
  if min(spare_cream, spare_skim) >= 2_000 { expect is_met }
  if min(spare_cream, spare_skim) <= -2_000 { expect not is_met }
}

// ## Yesterday's skim and cream

// The most kilograms of the last order that one of these stocks can fill along with the others.
fn most_of_last(stocks: [List<Lot>], orders: [Order], allowed_miss: F64) -> Int? {
  var most: Int? = none, low = 0, high = 20_000
  while low <= high {
    kg = (low + high) / 2
    lots = with_last_at(orders, kg).map(order => model.lot_for(order))
    if stocks.any(stock => model.miss(stock, lots) <= allowed_miss) {
      (most, low) = (kg, kg + 1)
    } else {
      high = kg - 1
    }
  }

  most
}

fn with_last_at(orders: [Order], kg: Int) -> List<Order> {
  var changed = copy orders
  changed[orders.size - 1].grams = kg * 1_000
  changed
}

test "with yesterday's skim and cream, orders are met as far as the milk allows, and no further" (
  morning: Morning,
  wanted: [(LeftoverKg, Target); 3],
) {
  tanks = morning.tanks()
  orders = wanted.map(((kg, fat)) => order_of(kg, Percent.units(fat * 10)))
  milk_kg = morning.silos.sum(((kg, _)) => kg)
  stocks = List.filled_by(41, i => model.after_separating(tanks, usual, milk_kg * i / 40 * 1_000))

  // A kilogram more of each order covers the rounding.
  generous = orders.map(order => Order { ..order, grams: order.grams + 1_000 })
  if most_of_last(stocks, generous, 0.000_001) is some(kg) and kg > 0 {
    expect make_plan(tanks, with_last_at(orders, kg - 1), usual).unmet == []
  }

  too_much = (most_of_last([model.at_best(tanks, usual)], orders, 20.0) else 0) + 1
  expect make_plan(tanks, with_last_at(orders, too_much), usual).unmet != []
}

// ## Targets that are just out of reach

type Thousandths = Int where 0 <= it <= 50
type FarOff = Int where 0 <= it <= 500

// One of the separator's two ends. `outward` is the direction in which it can go no further.
table End | tank_id: Int | kind: Kind | setting: Int | outward: Int {
  lean    | 2            | :skim      | 50           | -1
  rich    | 3            | :cream     | 40_000       | 1
}

// The fat content that's this many thousandths of a percent past the separator's setting.
fn End.past(self, by: Int) -> Percent { Percent.units(@setting + @outward * by) }

// A dairy whose milk is all on one side of an order's target, however much is separated.
data NearMiss {
  end: End,
  target_past: Thousandths,
  order_kg: OrderKg,
  leftover_kg: LeftoverKg,  // In that end's tank.
  leftover_off: FarOff,     // How far that falls short of the setting, in thousandths.
  room_kg: SomeKg,
  silos: [(SomeKg, MilkFat); 3],
}
  // Rounding could make up a few grams.
  where target_past > 0 or leftover_kg * leftover_off >= 600

fn NearMiss.order(self) -> Order { order_of(@order_kg, @end.past(@target_past)) }

fn NearMiss.plan(self) -> Plan {
  outlet = tank_of(
    @end.tank_id,
    @end.kind,
    @leftover_kg,
    @end.past(-@leftover_off),
    @leftover_kg + @room_kg,
  )
  tanks = [outlet, if @end == :lean { no_cream } else { no_skim }]
    + List.filled_by(3, i => tank_of(i + 4, :milk, @silos[i].0, Percent.units(@silos[i].1)))
  make_plan(tanks, [@order()], usual)
}

test "an order that no milk can reach is one batch within its rounding, or has no steps" (
  near: NearMiss,
) {
  plan = near.plan()
  if plan.unmet.is_empty() {
    expect plan.schedule.steps.count(step => step is :blend(_)) == 1
  } else {
    expect plan.schedule.steps.is_empty() and plan.unmet == [near.order()]
  }
}

type OneToFive = Int where 1 <= it <= 5

test "stock that's past the separator's setting goes as far as Pearson's square says" (
  end: End,
  stock_hundreds_kg: OneToFive,
  a: OneToFive,
  b: OneToFive,
) {
  (target_past, stock_past) = (10 * min(a, b), 10 * max(a, b))
  stock = tank_of(4, end.kind, 100 * stock_hundreds_kg, end.past(stock_past))
  tanks = [tank_of(1, :milk, 50_000, 4.045), no_skim, no_cream, stock]
  plan = make_plan(tanks, [order_of(4_000, end.past(target_past))], usual)
  made = 4_000_000 - plan.unmet_grams()
  expect (made - stock.contents.grams * stock_past / target_past).abs() < 1_000
  expect plan.schedule.steps.count(step => step is :blend(_)) == 1
}

// `stock_kg` is what's in the separator's own tank, and in another.
test "a target that's past the separator's setting is met if some amount of separating meets it" (
  end: End,
  stock_kg: (LeftoverKg, LeftoverKg?),
  a: OneToFive,
  b: OneToFive,
  separated_kg: SomeKg,
) {
  step = if end == :lean { 8 } else { 2_000 }
  (target, stock) = (end.past(step * min(a, b)), end.past(step * max(a, b)))
  tanks = [
    tank_of(1, :milk, 50_000, 4.045),
    if end == :lean { no_cream } else { no_skim },
    tank_of(end.tank_id, end.kind, stock_kg.0, stock),
    tank_of(4, end.kind, stock_kg.1 else 0, stock),
  ]

  // The model rounds nothing, so each tank of its stock is two grams of fat nearer to the setting.
  var nearer = copy tanks
  for edit tank in nearer[2..] {
    tank.contents.fat = (tank.contents.fat - 2 * end.outward).clamp(0, tank.contents.grams)
  }

  after = model.after_separating(nearer, usual, separated_kg * 1_000)
  if most_of_last([after], [order_of(0, target)], 0.000_001) is some(kg) and kg > 1 {
    expect make_plan(tanks, [order_of(kg - 1, target)], usual).unmet == []
  }
}

// Only one of the separator's two products is ordered, so the other fills its tank and stays there.
test "skim or cream is made as far as the room allows, whichever silos are richer" (
  end: End,
  silos: [(SomeKg, MilkFat); 3],
  room_kg: OrderKg,
) {
  other: End = if end == :lean { :rich } else { :lean }
  tanks = [tank_of(end.tank_id, end.kind, 0, 0), tank_of(other.tank_id, other.kind, 0, 0, room_kg)]
    + List.filled_by(3, i => tank_of(i + 4, :milk, silos[i].0, Percent.units(silos[i].1)))

  most = model.most_output(tanks, usual, of_skim: end == :lean, room: F64(room_kg * 1_000))
  plan = make_plan(tanks, [order_of(20_000, end.past(0))], usual)

  // Each silo's run is cut to a whole kilogram, and so is the batch.
  expect (F64(20_000_000 - plan.unmet_grams()) - most).abs() <= 4_000.0
}

test "a whole order may be off by its rounding, but the rest of a larger one may not" {
  tanks = [silo, no_skim, no_cream]
  expect make_plan(tanks, [order_of(20, 4.05)], none).unmet.is_empty()
  expect make_plan(tanks, [order_of(10, 0.04)], usual).unmet.is_empty()
  expect make_plan(tanks, [part_of(20, 4.05)], none).schedule.steps.is_empty()
  expect make_plan(tanks, [part_of(10, 0.04)], usual).schedule.steps.is_empty()
}

test "a drop of richer cream is no reason to pack scraps of the separator's" {
  drop = tank_of(4, :cream, each(3, 4), each(40, 40.01, 40.025))
  plan =
    make_plan([silo, no_skim, tank_of(3, :cream, 200, 40), drop], [order_of(100, 40.01)], usual)
  expect plan.schedule.steps.all(
    step => step is :blend(made) and made.draws.any(draw => draw.tank_id == 4)
  )
  expect plan.schedule.steps.size
    <= if drop.contents.fat > drop.contents.grams * 2 / 5 { 1 } else { 0 }
}

test "the last of an order is blended even if it needs no more separation" {
  tanks = [
    tank_of(1, :milk, 17_092, 3.674),
    tank_of(2, :skim, 0, 0, capacity_kg: 20),
    tank_of(3, :cream, 2, 40),
    tank_of(4, :milk, 4_861, 4.173),
    tank_of(5, :milk, 37, 4.273),
  ]
  expect make_plan(tanks, [Order { ..order_of(0, 3.5), grams: 1_643_070 }], usual).unmet.is_empty()
}

test "thin cream isn't topped up until its miss rounds away" {
  (held_kg, fat_percent, order_kg) =
    each((201, Percent.units(39_801), 3), (200, Percent.units(39_997), 200))
  tanks = [silo, no_skim, tank_of(3, :cream, held_kg, fat_percent)]
  plan = make_plan(tanks, [order_of(order_kg, 40)], usual)
  expect runs_in_kg(plan) == [] and plan.unmet == [order_of(order_kg, 40)]
}

test "milk is only separated for an order that the separator's own output would do for" (
  near: NearMiss,
) {
  // Both are in 100ths of a gram of fat.
  (miss, leftover_miss) = (near.order_kg * near.target_past, near.leftover_kg * near.leftover_off)
  if miss > 200 or leftover_miss >= 600 { expect runs_in_kg(near.plan()).is_empty() }
}

// ## Reading a plan again

// Logs each of the plan's steps, and expects that a plan made after it has no shortfall.
fn expect_searches_stay_good(plan: Plan, orders: [Order]) {
  var tanks = Map.of(plan.schedule.start, tank => (tank.id, tank))
  for at, step in plan.schedule.steps {
    log(edit tanks, step)
    left = left_after(orders, plan.schedule.steps[..at + 1])
    expect make_plan(tanks.values(), left, usual).unmet == []
  }
}

test "a plan that's read between two runs of the separator stays good" {
  // The first run empties a tank of 100.5 kg. Making 435 kg of skim would fill the cream tank.
  heel = Tank { ..silo, id: 4, contents: tank_of(4, :milk, 1, 5).contents.scaled_to(100_500) }
  tanks = [silo, no_skim, tank_of(3, :cream, 0, 0, capacity_kg: 51), heel]
  orders = [order_of(each(434, 435), 0.05)]
  plan = make_plan(tanks, orders, usual)
  if orders[0].grams == 434_000 { expect plan.unmet.is_empty() }
  if plan.unmet.is_empty() { expect_searches_stay_good(plan, orders) }
}

test "a plan stays good when two tanks come to be equally lean" {
  drop = Tank { ..silo, id: 4, contents: silo.contents.scaled_to(1) }
  tanks = [
    silo,
    tank_of(2, :skim, 0, 0, capacity_kg: 360),
    tank_of(3, :cream, 0, 0, capacity_kg: 87),
    drop,
  ]
  orders = [order_of(each(1_332, 1_333), 1.7), order_of(5, 3.5)]
  plan = make_plan(tanks, orders, usual)
  if orders[0].grams == 1_332_000 { expect plan.unmet.is_empty() }
  if plan.unmet.is_empty() { expect_searches_stay_good(plan, orders) }
}

type HeelGrams = Int where 0 <= it <= 300_000

// The orders are cut down to what can be made, since a plan with room to spare hides a slip.
test "a plan that's followed exactly stays good to its last step" (
  heels: [(HeelGrams, MilkFat); 2],
  skim_room_kg: SmallKg,
  cream_room_kg: SmallKg,
  wanted: [(OrderKg, WhichFat); 2],
) {
  tanks = [
    silo,
    tank_of(2, :skim, 0, 0, 10 * skim_room_kg),
    tank_of(3, :cream, 0, 0, cream_room_kg),
  ]
    + List.filled_by(2, i => {
      heel = tank_of(i + 4, :milk, 100, Percent.units(heels[i].1))
      Tank { ..heel, contents: heel.contents.scaled_to(heels[i].0) }
    })

  asked = samples.drawn_orders(wanted)

  orders = cut_down(tanks, asked)
  plan = make_plan(tanks, orders, usual)
  if plan.unmet.is_empty() { expect_searches_stay_good(plan, orders) }
}
