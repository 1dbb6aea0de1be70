import ./milk { Percent }
import ./model
import ./planner
import ./samples { DrawnLoad, Morning, OrderKg, SmallKg, WhichFat, usual_fats }
import ./samples { no_cream, no_skim, order_of, part_of, silo, tank_of, usual }

fn refusal(tanks: [Tank], orders: [Order], separator: Separator? = usual) -> List<Shortfall> {
  planned = day_plan.make(Supply { tanks: copy tanks, loads: [] }, orders, separator)
  shortfalls(planned, orders, separator)
}

// Returns the unmet kilograms, what's lacking, the missing mass and fat, and the excess fat.
fn why(
  tanks: [Tank],
  kg: Int,
  fat_percent: Percent,
  separator: Separator? = usual,
) -> (Int, Lack, Int, Int, Int) {
  found = refusal(tanks, [order_of(kg, fat_percent)], separator)
  [only] = found else panic("there's one order, and it's unmet")
  (only.unmet.grams / 1_000, only.lacks, only.missing_grams, only.missing_fat, only.excess_fat)
}

test "a shortfall says what's lacking, and how much" {
  tanks = [silo, no_skim, no_cream]
  expect why(tanks, 10_500, 4.045) == (500, :milk, 500_000, 20_225, 0)

  // The last 200 kg would be skim, with 100 g of fat in place of 80 kg.
  expect why(tanks, 1_200, 40) == (200, :fat, 0, 79_900, 0)
  expect why(tanks, 100, 45) == (100, :fat, 0, 5_000, 0)
  expect why(tanks, 9_500, 0.05) == (500, :skim, 0, 0, 199_750)
  expect why(tanks, 1_000, 2, none) == (1_000, :skim, 0, 0, 20_450)
}

test "a full cream tank isn't blamed on the milk" {
  tanks = [silo, no_skim, tank_of(3, :cream, 0, 0, capacity_kg: 50)]
  expect why(tanks, 900, 0.05) == (450, :room, 0, 0, 0)
}

test "the rounding of many small tanks doesn't pass a miss off as a lack of room" {
  heels = List.filled_by(2, i => tank_of(i + 4, :milk, 6, 2))
  expect why([tank_of(2, :skim, 62, 0.05), no_cream] + heels, 54, 0.04).1 == :skim

  // The separator's own skim would do for this much.
  expect why([silo, tank_of(2, :skim, 0, 0, capacity_kg: 0), no_cream], 10, 0.04).1 == :room
}

test "a miss of under a gram still has its direction" {
  expect why([silo], 17, 4.035, none).1 == :skim
  expect why([silo], 18, 4.055, none).1 == :fat
}

test "a miss of under a gram is stated as one gram" {
  for (rest, expected) in [
    (part_of(2, 4.05), (Lack.fat, 1, 0)),
    (part_of(2, 4.04), (Lack.skim, 0, 1)),
  ] {
    found = refusal([silo], [rest], none)
    expect found.map(each => (each.lacks, each.missing_fat, each.excess_fat)) == [expected]
  }
}

// The dairy with two more tanks, and a separator that leads into those.
fn with_spare_tanks(tanks: [Tank]) -> (List<Tank>, Separator) {
  (
    tanks + [tank_of(8, :skim, 0, 0), tank_of(9, :cream, 0, 0)],
    Separator { ..usual, skim_tank_id: 8, cream_tank_id: 9 },
  )
}

// The orders are cut down to what spare tanks would allow, so there's little milk left over.
test "orders that empty tanks would do for only ever lack room" (
  morning: Morning,
  room_kg: (SmallKg, SmallKg)?,
  wanted: [(OrderKg, WhichFat); 3],
) {
  (tanks, spare) = with_spare_tanks(morning.tanks(room_kg))
  asked = samples.drawn_orders(wanted)

  orders = samples.cut_down(tanks, asked, spare)
  if not planner.make_plan(tanks, orders, spare).unmet.is_empty() { return }
  for found in refusal(morning.tanks(room_kg), orders) {
    expect found.lacks == :room
    expect (found.missing_grams, found.missing_fat, found.excess_fat) == (0, 0, 0)
  }
}

test "orders that empty tanks would do for only lack room, whether that's with the loads or not" (
  morning: Morning,
  room_kg: (SmallKg, SmallKg)?,
  drawn: [DrawnLoad; 3],
  wanted: [(OrderKg, WhichFat); 3],
  needs_loads: Bool,
) {
  supply = morning.supply(room_kg, drawn)
  (tanks, spare) =
    with_spare_tanks(if needs_loads { supply.with_loads().tanks } else { supply.tanks })
  orders = samples.cut_down(tanks, samples.drawn_orders(wanted), spare)
  if not planner.make_plan(tanks, orders, spare).unmet.is_empty() { return }
  for found in shortfalls(day_plan.make(supply, orders, usual), orders, usual) {
    expect found.lacks == :room
    expect (found.missing_grams, found.missing_fat, found.excess_fat) == (0, 0, 0)
  }
}

// The load is richer, so less of it can be separated before the cream tank is full.
test "orders lack room if empty tanks would do with a load that the plan doesn't count" {
  tanks = [tank_of(1, :milk, 1_000, 4.045), no_skim, tank_of(3, :cream, 0, 0, capacity_kg: 50)]
  (supply, orders) =
    (Supply { tanks, loads: [samples.load_of("Hill", 1_000, 6)] }, [order_of(1_500, 0.05)])
  planned = day_plan.make(supply, orders, usual)
  expect planned.intake.counted.is_empty()
  expect shortfalls(planned, orders, usual).map(each => (each.lacks, each.missing_grams))
    == [(:room, 0)]
}

type AnyTarget = Int where 0 <= it <= 5_000

test "a shortfall agrees with a plain model on what's lacking, and how much" (
  morning: Morning,
  room_kg: (SmallKg, SmallKg)?,
  wanted: [(OrderKg, AnyTarget); 3],
) {
  orders = wanted.map(((kg, fat)) => order_of(3 * kg, Percent.units(10 * fat)))
  plan = planner.make_plan(morning.tanks(room_kg), orders, usual)
  stock = model.at_best(plan.schedule.tanks, usual).sorted_by(lot => lot.fat)
  (more_tanks, spare) = with_spare_tanks(morning.tanks(room_kg))
  would_do = planner.make_plan(more_tanks, orders, spare).unmet.is_empty()
  for found in refusal(morning.tanks(room_kg), orders) {
    if would_do {
      expect (found.lacks, found.missing_fat, found.excess_fat) == (:room, 0, 0)
      continue
    }

    order = model.lot_for(found.unmet)
    missing = order.grams * order.fat - model.fat_in_first(stock.reversed(), order.grams)
    excess = model.fat_in_first(stock, order.grams) - order.grams * order.fat
    expect (F64(found.missing_fat) - max(missing, 0.0)).abs() <= 5.0
    expect (F64(found.excess_fat) - max(excess, 0.0)).abs() <= 5.0

    if found.unmet.grams > plan.schedule.tanks.sum(tank => tank.contents.grams) {
      expect found.lacks == :milk
    } else if missing > 5.0 {
      expect found.lacks == :fat
    } else if excess > 5.0 {
      expect found.lacks == :skim
    } else if max(missing, excess) < -5.0 {
      expect found.lacks == :room
    }
  }
}
