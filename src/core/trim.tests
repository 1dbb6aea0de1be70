import time { Date }
import ./goal { Progress }
import ./milk { Percent }
import ./samples { no_cream, no_skim, order_of, part_of, silo, tank_of, usual }

test "a plan is cut to its other orders, with and without its last runs" {
  (skim, cream) = (order_of(918, 0.05), order_of(50, 40))
  supply = Supply { tanks: [silo, tank_of(2, :skim, 0, 0, 900), no_cream], loads: [] }
  planned = day_plan.make(supply, [skim, cream], usual)
  expect planned.plan.schedule.steps.size == 5

  // The last run has no room unless the skim is packed.
  expect without(planned, skim, [cream]).map(cut => (cut.is_good(), cut.plan.schedule.steps.size))
    == [(true, 2)]

  roomy = day_plan.make(Supply { ..supply, tanks: [silo, no_skim, no_cream] }, [cream], usual)
  expect without(roomy, cream, []).map(cut => cut.plan.schedule.runs()) == [0, 1]
}

fn without(planned: DayPlan, filled: Order, orders: [Order]) -> List<DayPlan> {
  left = Trial { orders: [filled] }.steps_left(planned.plan.schedule.steps)
  cuts(planned, left, Goal { orders: copy orders, let_off: [filled], separator: usual })
}

fn packed_kg(plan: DayPlan) -> List<Int> {
  plan.plan.schedule.steps.filter_map(step => {
    if step is :blend(made) { made.order.grams / 1_000 } else { none }
  })
}

// It has no separator.
fn tomorrow_with(orders: [Order]) -> Day {
  Day {
    date: Date { year: 2027, month: 3, day: 2 },
    orders: orders.map(order => Progress {
      product_id: order.product_id,
      fat_percent: order.fat_percent,
      allowance: 0,
      grams: order.grams,
      made_grams: 0,
    }),
  }
}

test "of a filled order's last batches, only those that are needed stay" {
  skim = part_of(2_700, 0.05)
  supply = Supply { tanks: [silo, tank_of(2, :skim, 0, 0, 900), no_cream], loads: [] }
  planned = day_plan.make(supply, [skim], usual)
  expect packed_kg(planned) == [900, 900, 900]

  // The next day needs the cream of two runs, and only one batch has to come between those.
  goal = Goal { orders: [], let_off: [skim], separator: usual }
  left = trimmed(planned, goal, tomorrow_with([order_of(200, 40)]))
  expect packed_kg(left) == [900] and left.separated_grams() == 2_000_000
}

test "however many orders are filled, a read only makes so many of the largest searches" {
  filled = samples.orders_of(List.filled_by(100, i => (20 + i, Percent.units(4_045))))
  tanks = [silo] + List.filled_by(199, i => tank_of(i + 2, :milk, 0, 0))
  planned = day_plan.make(Supply { tanks, loads: [] }, filled, none)

  // There's no cream, so every search for tomorrow's steps fails.
  tomorrow = tomorrow_with(samples.orders_of(List.filled(100, (1, Percent.units(40_000)))))
  var effort = Effort {}
  left = trimmed_within(
    planned,
    Goal { orders: [], let_off: filled, separator: none },
    tomorrow,
    edit effort,
  )
  expect packed_kg(left).size == 100 and effort.refused.size == 20
}
