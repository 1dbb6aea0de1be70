import ./samples { DrawnLoad, Morning, OrderKg, SmallKg, WhichFat }
import ./samples { load_of, no_cream, no_skim, order_of, tank_of, usual }

// Tank 1 has room for ten tonnes more.
fn supply_of(loads: [Load]) -> Supply {
  Supply { tanks: [tank_of(1, :milk, 2_000, 4.045, 12_000), no_skim, no_cream], loads: copy loads }
}

test "a plan only waits for loads if the tanks alone won't do" {
  supply = supply_of([load_of("Hill", 5_000, 4.045), load_of("Brook", 6_000, 4.045)])
  small = make(supply, [order_of(200, 40)], usual)
  expect small.is_good() and small.intake == supply.tanks_alone()
  expect small.intake.no_room_for().is_empty()

  large = make(supply, [order_of(201, 40)], usual)
  expect large.is_good() and large.intake.counted == supply.loads[..1]
  expect large.intake.no_room_for() == ["Brook"]
  expect large.leaves([]).loads == supply.loads[1..]
}

test "a plan doesn't count loads that leave more unmade, but does on a tie" {
  spoiled = make(supply_of([load_of("Hill", 5_000, 3)]), [order_of(2_001, 4.045)], none)
  expect spoiled.intake.counted.is_empty() and spoiled.plan.unmet_grams() == 1_000

  no_help = make(supply_of([load_of("Hill", 5_000, 3)]), [order_of(100, 5)], none)
  expect no_help.intake.counted.size == 1 and no_help.plan.unmet_grams() == 100_000
}

test "a farm with two loads that don't fit is named once, even if no load does" {
  load = load_of("Hill", 10_001, 4)
  supply = supply_of([load, Load { ..load, day: load.day.with_day(2) }])
  expect make(supply, [order_of(201, 40)], usual).intake.no_room_for() == ["Hill"]
}

test "a plan starts from the tanks as the books would have them, if its loads were unloaded" (
  morning: Morning,
  room_kg: (SmallKg, SmallKg)?,
  drawn: [DrawnLoad; 4],
  wanted: [(OrderKg, WhichFat); 3],
) {
  supply = morning.supply(room_kg, drawn)
  var tanks = Map.of(supply.tanks, tank => (tank.id, tank)), refused = List<Text>()
  for load in supply.loads {
    samples.unload(edit tanks, load, protein_percent: 0) catch _ { refused.push(load.farm) }
  }

  orders = samples.drawn_orders(wanted)
  alone = planner.make_plan(supply.tanks, orders, usual)
  waiting = planner.make_plan(tanks.values(), orders, usual)
  found = make(supply, orders, usual)
  if alone.unmet.is_empty() or waiting.unmet_grams() > alone.unmet_grams() {
    expect (found.plan.schedule.steps, found.plan.unmet) == (alone.schedule.steps, alone.unmet)
    expect found.intake.counted.is_empty() and found.intake.no_room_for().is_empty()
  } else {
    expect (found.plan.schedule.steps, found.plan.unmet) == (waiting.schedule.steps, waiting.unmet)
    expect found.plan.schedule.start == tanks.values() and found.intake.no_room_for() == refused
    expect found.intake.counted == supply.loads.filter(load => not refused.has(load.farm))
  }
}
