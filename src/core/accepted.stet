// Keeps a plan good while it's followed.
//
// The planner's search isn't exhaustive, and a plan with no milk to spare leans on the rounding of
// its own batches. So a search that starts halfway may not find the steps that are left. These are
// remembered for as long as the tanks are just as the earlier steps leave them.
import json { Json }
import ./blend { Order, find_blend }
import ./milk { Grams }
import ./planner { Plan }
import ./schedule { Schedule, Separator }
import ./tank { Tank }

// What was chosen at a step. The rest of the step follows from the tanks, and is worked out again.
type Choice = separate(tank_id: Int, grams: Grams) | blend(product_id: Int, grams: Grams)

pub type Accepted {
  tanks: List<Tank>,
  orders: List<Order>,
  separator: Separator?,
  choices: List<Choice>,
}

pub Accepted is Json

pub fn Accepted.new(plan: Plan, orders: [Order], separator: Separator?) -> Accepted {
  choices = plan.schedule.steps.map(step => match step {
    :separate(run) => Choice.separate(run.from_tank_id, run.grams)
    :blend(made) => Choice.blend(made.order.product_id, made.order.grams)
  })

  Accepted { tanks: plan.schedule.start, orders: copy orders, separator, choices }
}

// Returns the rest of the plan, or none if its first steps don't lead to these tanks and orders.
pub fn Accepted.resume(self, tanks: [Tank], orders: [Order], separator: Separator?) -> Plan? {
  claim if result is some(plan) { plan.is_for(tanks, orders) and plan.unmet.is_empty() }

  if separator != @separator { return none }
  done = try @steps_taken(tanks, orders)
  var plan = Plan { schedule: Schedule(tanks), unmet: copy orders }
  for choice in @choices[done..] { plan = try with_step(plan, choice, separator) }
  if plan.unmet.is_empty() { plan } else { none }
}

fn Accepted.steps_taken(self, tanks: [Tank], orders: [Order]) -> Size? {
  now = by_id(tanks)
  var then = Plan { schedule: Schedule(@tanks), unmet: @orders }
  for at, choice in @choices {
    if then.unmet == orders and by_id(then.schedule.tanks) == now { return at }
    then = try with_step(then, choice, @separator)
  }

  none
}

fn by_id(tanks: [Tank]) -> List<Tank> { tanks.sorted_by(tank => tank.id) }

fn with_step(take plan: Plan, choice: Choice, separator: Separator?) -> Plan? {
  claim if result is some(next) { next.continues(old plan) }

  match choice {
    :separate(tank_id, grams) => {
      if grams == 0 or not plan.schedule.add_run(try separator, tank_id, grams) { return none }
    }
    :blend(product_id, grams) => {
      at = try plan.unmet.find_where(order => order.product_id == product_id)
      order = plan.unmet[at]
      if not 0 < grams <= order.grams { return none }
      plan.schedule.add_blend(try find_blend(plan.schedule.tanks, Order { ..order, grams }))
      if grams == order.grams {
        _ = plan.unmet.remove(at)
      } else {
        plan.unmet[at] = Order { ..order, grams: order.grams - grams, is_part: true }
      }
    }
  }

  plan
}
