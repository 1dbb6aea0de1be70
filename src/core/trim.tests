import ./samples { no_cream, no_skim, order_of, part_of, silo, tank_of, usual }

test "a plan is cut to its other orders, with and without its last runs" {
  (skim, cream) = (order_of(918, 0.05), order_of(50, 40))
  supply = Supply { tanks: [silo, tank_of(2, :skim, 0, 0, 900), no_cream], loads: [] }
  planned = day_plan.make(supply, [skim, cream], usual)
  expect planned.plan.schedule.steps.size == 5

  // The last run has no room unless the skim is packed.
  expect without(planned, skim, [cream]).map(cut => (cut.is_good(), cut.plan.schedule.steps.size))
    == [(true, 2)]

  roomy = day_plan.make(Supply { ..supply, tanks: [silo, no_skim, no_cream] }, [cream], usual)
  expect without(roomy, cream, []).map(cut => cut.plan.schedule.runs()) == [0, 1]
}

fn without(planned: DayPlan, filled: Order, orders: [Order]) -> List<DayPlan> {
  left = Trial { orders: [filled] }.steps_left(planned.plan.schedule.steps)
  cuts(planned, left, Goal { orders: copy orders, let_off: [filled], separator: usual })
}

fn packed_kg(plan: DayPlan) -> List<Int> {
  plan.plan.schedule.steps.filter_map(step => {
    if step is :blend(made) { made.order.grams / 1_000 } else { none }
  })
}

test "of a filled order's last batches, only those that are needed stay" {
  skim = part_of(2_700, 0.05)
  supply = Supply { tanks: [silo, tank_of(2, :skim, 0, 0, 900), no_cream], loads: [] }
  planned = day_plan.make(supply, [skim], usual)
  expect packed_kg(planned) == [900, 900, 900]

  // The next day needs the cream of two runs, and only one batch has to come between those.
  goal = Goal { orders: [], let_off: [skim], separator: usual }
  left = trimmed(planned, goal, _ => 0, plan => plan.separated_grams() >= 2_000_000)
  expect packed_kg(left) == [900] and left.separated_grams() == 2_000_000
}

test "however many orders are filled, a read only makes so many of the largest searches" {
  filled = List.filled_by(100, id => Order { ..order_of(20 + id, 4.045), product_id: id })
  tanks = [silo] + List.filled_by(199, i => tank_of(i + 2, :milk, 0, 0))
  planned = day_plan.make(Supply { tanks, loads: [] }, filled, none)
  var searches = 0
  left = trimmed(
    planned,
    Goal { orders: [], let_off: filled, separator: none },
    _ => 100,
    _ => {
      searches += 1
      false
    },
  )

  expect packed_kg(left).size == 100 and searches == 20
}
