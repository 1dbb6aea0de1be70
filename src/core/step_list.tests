import ./milk { Percent }
import ./planner { make_plan }
import ./samples { DrawnLoad, Morning, OrderKg, SmallKg, SomeKg, WhichFat }
import ./schedule { Step }
import ./samples {
  cut_down, left_after, load_of, log, no_cream, no_skim, order_of, part_of, silo, tank_of, usual,
  usual_fats,
}

// These two are for a dairy with no deliveries.
fn list_of(plan: Plan, orders: [Order]) -> StepList {
  intake = Supply { tanks: plan.schedule.start, loads: [] }.tanks_alone()
  StepList(DayPlan { intake, plan }, orders, usual)
}

fn StepList.resume_on(self, tanks: [Tank], orders: [Order], separator: Separator?) -> Plan? {
  @resume_by_outline(
    Supply { tanks: copy tanks, loads: [] },
    Goal { ..goal_of(orders), separator },
  )?.plan
}

// An outline must never rule out a plan that would be resumed.
fn StepList.resume_by_outline(self, supply: Supply, goal: Goal) -> DayPlan? {
  rest = try @resume(supply, goal)
  expect @outline().could_fit(outline.State(supply, goal))
  rest
}

fn goal_of(orders: [Order], let_off: [Order] = []) -> Goal {
  Goal { orders: copy orders, let_off: copy let_off, separator: usual }
}

// Logs each step of the plan, and expects that it's then read as the very steps that are left.
fn expect_resumed_to_end(plan: Plan, orders: [Order]) {
  list = json.decode<StepList>(json.encode(list_of(plan, orders)))
  steps = plan.schedule.steps
  var tanks = Map.of(plan.schedule.start, tank => (tank.id, tank))
  for at, step in steps {
    rest = list.resume_on(tanks.values(), left_after(orders, steps[..at]), usual)
    expect rest is some(again) and again.schedule.steps == steps[at..]
    log(edit tanks, step)
  }
}

test "a plan that starts with yesterday's skim and cream stays good to its last step" (
  morning: Morning,
  room_kg: (SmallKg, SmallKg)?,
  wanted: [(OrderKg, WhichFat); 3],
) {
  tanks = morning.tanks(room_kg)
  orders = cut_down(tanks, samples.drawn_orders(wanted))
  plan = make_plan(tanks, orders, usual)
  if plan.unmet.is_empty() { expect_resumed_to_end(plan, orders) }
}

// What other work puts in a tank. Its fat is in hundredths of a percent.
type OtherMilk = (SomeKg, Hundredths)
type Hundredths = Int where 0 <= it <= 5_000

fn draws_on(step: Step, id: Int) -> Bool {
  match step {
    :separate(run) => run.from_tank_id == id
    :blend(made) => made.draws.any(draw => draw.tank_id == id)
  }
}

// A step as an operator is shown it.
fn shown(step: Step) -> Text {
  match step {
    :separate(run) => "{run}"
    :blend(made) => "{made.order} {made.draws}"
  }
}

test "a plan keeps its steps through any work that leaves them their milk and their room" (
  morning: Morning,
  room_kg: (SmallKg, SmallKg)?,
  wanted: [(OrderKg, WhichFat); 3],
  others: [OtherMilk?; 7],
) {
  orders = cut_down(morning.tanks(room_kg), samples.drawn_orders(wanted))
  plan = make_plan(morning.tanks(room_kg), orders, usual)
  if not plan.unmet.is_empty() { return }

  (list, steps) = (list_of(plan, orders), plan.schedule.steps)
  var tanks = Map.of(plan.schedule.start, tank => (tank.id, tank))
  for at, step in steps {
    // Tanks 6 and 7 are new to the dairy.
    for id in 2..=7 {
      (kg, fat) = others[(id + 3 * at) % others.size] else continue
      if not steps[at..].any(later => draws_on(later, id)) {
        tanks[id] = tank_of(id, tanks.get(id)?.kind else :milk, kg, Percent.units(10 * fat))
      } else if edit tanks.get(id) is some(tank) {
        tank.capacity = min(tank.capacity + kg, milk.max_grams)
        tank.contents.protein = min(kg, tank.contents.grams - tank.contents.fat)
      }
    }

    rest = list.resume_on(tanks.values(), left_after(orders, steps[..at]), usual)
    expect rest?.schedule.steps.map(each => shown(each)) == steps[at..].map(each => shown(each))
    log(edit tanks, step)
  }
}

// A new search, partway through each of these, comes out short by 5 kg, 55 kg and 1 kg.
test "a plan with no milk to spare stays good" {
  (morning, orders) = each(
    (
      Morning { skim: (5, 0), cream: (0, none), silos: [(3, 3_984), (0, 2_000)] },
      samples.orders_of([(3, 4.045), (5, 0.05)]),
    ),
    (
      Morning { skim: (7, 143), cream: (10, none), silos: [(198, 3_068), (22, 3_359)] },
      samples.orders_of([(21, 40), (55, 0.05), (57, 4.045)]),
    ),
    (
      Morning { skim: (98, 143), cream: (51, none), silos: [(2_133, 3_559), (699, 3_798)] },
      samples.orders_of([(251, 35), (1_692, 1.7), (147, 4.045)]),
    ),
  )

  plan = make_plan(morning.tanks(), orders, usual)
  expect plan.unmet.is_empty()
  expect_resumed_to_end(plan, orders)
}

test "a short plan is resumed to its end, but only while no tank has changed" {
  (tanks, orders) = ([silo, no_skim, no_cream], [order_of(1_200, 40)])
  plan = make_plan(tanks, orders, usual)
  expect_resumed_to_end(plan, orders)

  list = list_of(plan, orders)
  expect list.resume_on(tanks, orders, usual)?.unmet == plan.unmet
  expect list.resume_on(plan.schedule.tanks, plan.unmet, usual)?.unmet == plan.unmet
  expect list.resume_on(tanks + [tank_of(4, :milk, 1, 4)], orders, usual) is none
}

test "a plan isn't resumed once the milk, the orders or the separator have changed" {
  (tanks, orders) = ([silo, no_skim, no_cream], [order_of(200, 40)])
  list = list_of(make_plan(tanks, orders, usual), orders)
  expect list.resume_on(tanks.reversed(), orders, usual) is not none
  expect list.resume_on([silo, no_skim, tank_of(3, :cream, 1, 40)], orders, usual) is none
  expect list.resume_on(tanks, [Order { ..orders[0], fat_percent: 39 }], usual) is none
  expect list.resume_on(tanks, orders, Separator { ..usual, cream_fat_percent: 41 }) is none
}

test "a plan isn't resumed if its separator has lost its room, or its feed is no longer for milk" {
  (tanks, orders) = ([silo, no_skim, no_cream], [order_of(200, 40)])
  list = list_of(make_plan(tanks, orders, usual), orders)
  expect list.resume_on([silo, tank_of(2, :skim, 1, 1, 1_801), no_cream], orders, usual) is not none
  expect list.resume_on([silo, tank_of(2, :skim, 2, 1, 1_801), no_cream], orders, usual) is none
  expect list.resume_on([Tank { ..silo, kind: :skim }, no_skim, no_cream], orders, usual) is none
}

// ## Filled orders

test "a filled order's last batch is resumed only if just that much is unpacked" {
  tanks = [silo, tank_of(2, :skim, 0, 0, 900), no_cream]
  plan = make_plan(tanks, [order_of(918, 0.05)], usual)
  var now = Map.of(tanks, tank => (tank.id, tank))
  for step in plan.schedule.steps[..2] { log(edit now, step) }

  (list, supply) = (list_of(plan, [order_of(918, 0.05)]), Supply { tanks: now.values(), loads: [] })
  expect list.resume_by_outline(supply, goal_of([], let_off: [
    part_of(18, 0.05),
  ]))?.plan.schedule.steps == plan.schedule.steps[2..]
  expect list.resume_by_outline(supply, goal_of([], let_off: [part_of(19, 0.05)])) is none
}

// ## Loads

fn Supply.unload(edit self, load: Load) {
  var tanks = Map.of(@tanks, tank => (tank.id, tank))
  samples.unload(edit tanks, load)
  @tanks = tanks.values()
  @loads.retain(other => other != load)
  @unloaded.push(load)
}

test "a plan, good or short, shows the same steps to its end, in whatever order its loads come" (
  morning: Morning,
  room_kg: (SmallKg, SmallKg)?,
  drawn: [DrawnLoad; 4],
  wanted: [(OrderKg, WhichFat); 3],
  is_cut_down: Bool,
  picks: [u8; 4],
) {
  var supply = morning.supply(room_kg, drawn), orders = samples.drawn_orders(wanted)
  if is_cut_down { orders = cut_down(supply.with_loads().tanks, orders) }
  planned = day_plan.make(supply, orders, usual)
  list = json.decode<StepList>(json.encode(StepList(planned, orders, usual)))
  steps = planned.plan.schedule.steps

  var awaited = copy planned.intake.counted
  for pick in picks {
    if awaited.is_empty() { break }
    rest = list.resume_by_outline(supply, goal_of(orders))
    expect rest?.intake.counted == awaited
    expect rest?.intake.no_room_for() == planned.intake.no_room_for()
    expect rest?.plan.schedule.steps.map(each => shown(each)) == steps.map(each => shown(each))
    supply.unload(awaited.remove(Int(pick) % awaited.size))
  }

  var tanks = Map.of(supply.tanks, tank => (tank.id, tank))
  for at, step in steps {
    now = Supply { ..supply, tanks: tanks.values() }
    rest = list.resume_by_outline(now, goal_of(left_after(orders, steps[..at])))
    expect rest?.intake.counted.is_empty() == true
    expect rest?.plan.schedule.steps.map(each => shown(each))
      == steps[at..].map(each => shown(each))
    log(edit tanks, step)
  }
}

test "a plan isn't resumed once a load changes, goes or has no room, though no step draws on it" {
  (needed, spare) = (load_of("Hill", 5_000, 5), load_of("Brook", 100, 3, tank_id: 4))
  (tanks, orders) = ([silo, no_skim, no_cream], [order_of(1_100, 40)])
  supply = Supply { tanks: tanks + [tank_of(4, :milk, 0, 0, 100)], loads: [needed, spare] }
  list = StepList(day_plan.make(supply, orders, usual), orders, usual)
  expect list.resume_by_outline(supply, goal_of(orders))?.intake.counted == supply.loads

  for changed in [
    Supply { ..supply, loads: [needed] },
    Supply { ..supply, loads: [needed, Load { ..spare, grams: 99_999 }] },
    Supply { ..supply, loads: [needed, Load { ..spare, fat_percent: 3.001 }] },
    Supply { ..supply, loads: [needed, Load { ..spare, tank_id: 2 }] },
    Supply { ..supply, tanks: tanks + [tank_of(4, :milk, 1, 3, 100)] },
  ] {
    expect list.resume_by_outline(changed, goal_of(orders)) is none
  }
}

test "only a short plan stops for a load that's added" {
  (kg, is_resumed) = each((1_100, true), (2_000, false))
  supply = Supply { tanks: [silo, no_skim, no_cream], loads: [load_of("Hill", 5_000, 5)] }
  orders = [order_of(kg, 40)]
  list = StepList(day_plan.make(supply, orders, usual), orders, usual)
  more = Supply { ..supply, loads: supply.loads + [load_of("Brook", 100, 3)] }
  expect list.resume_by_outline(more, goal_of(orders))?.intake.counted
    == if is_resumed { some(supply.loads) } else { none }
}

// ## Outlines

fn Outline.fits_tanks(self, tanks: [Tank], orders: [Order]) -> Bool {
  @could_fit(outline.State(Supply { tanks: copy tanks, loads: [] }, goal_of(orders)))
}

test "an outline rules a good plan out once a gram has gone from an order, or from a tank it needs" (
  morning: Morning,
  wanted: [(OrderKg, WhichFat); 3],
) {
  tanks = morning.tanks()
  orders = cut_down(tanks, samples.drawn_orders(wanted))
  plan = make_plan(tanks, orders, usual)
  if not plan.unmet.is_empty() { return }

  found = list_of(plan, orders).outline()
  for at, tank in tanks {
    if tank.contents.grams == 0 { continue }
    var less = copy tanks
    _ = less[at].draw(1)
    expect not found.fits_tanks(less, orders)
      or not plan.schedule.steps.any(step => draws_on(step, tank.id))
  }

  for at, order in orders {
    var smaller = copy orders
    smaller[at].grams = order.grams - 1
    expect not found.fits_tanks(tanks, smaller)
  }
}

test "a short plan's outline still fits at its end, before and after a promised load comes" {
  load = load_of("Brook", 6_000, 4)
  (tanks, orders) =
    ([tank_of(1, :milk, 2_000, 4.045, 7_000), no_skim, no_cream], [order_of(300, 40)])
  var supply = Supply { tanks, loads: [load] }
  planned = day_plan.make(supply, orders, usual)
  list = StepList(planned, orders, usual).promising([load], supply)

  supply.tanks = planned.plan.schedule.tanks
  expect list.resume_by_outline(supply, goal_of(planned.plan.unmet)) is not none
  supply.unload(load)
  expect list.resume_by_outline(supply, goal_of(planned.plan.unmet)) is not none
}
