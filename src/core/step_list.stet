// A list of steps, in the form in which it's saved and later resumed. That keeps a plan good while
// it's followed.
//
// The planner's search isn't exhaustive, and a plan with no milk to spare leans on the rounding of
// its own batches. So a search that starts halfway, or with more milk, may not find the steps that
// are left. These are kept for as long as the tanks that they draw on are as the plan expects. A
// tank is taken with the loads that it still waits for, so those can come in any order.
//
// A short plan's steps can be kept too, for the sake of a plan that starts from what they leave.
// It could use any milk or room that comes, so those only last while every tank and every load is
// as expected.
//
// An order may be filled before its last batch, and later steps may depend on that one.
import json { Json }
import ./blend { Draw, Order, find_blend, repeat_blend }
import ./day_plan { DayPlan }
import ./goal { Goal }
import ./loads { Intake, Load, Supply }
import ./milk { Grams }
import ./outline { Outline, Stage }
import ./planner { Plan }
import ./schedule { Schedule, Separator, Step }
import ./tank { Kind, Tank }

// What was chosen at a step. The rest of the step follows from the tanks, and is worked out again.
type Choice = separate(tank_id: Int, grams: Grams) | blend(product_id: Int, grams: Grams)

// Its id is a digest of its JSON, so its fields keep their names and their order.
pub type StepList {
  tanks: List<Tank>,  // As the counted loads leave them.
  orders: List<Order>,
  separator: Separator?,
  choices: List<Choice>,
  is_short: Bool = false,
  waits: Bool = false,
  counted: List<Load> = [],
  others: List<Load> = [],    // Those that a short plan could have counted, but didn't.
  promised: List<Load> = [],  // Those of the others that the next day's plan counts.
  pub readonly is_cut: Bool = false,
}

pub StepList is Json

// The plan has to be one that the planner found for these very tanks.
pub fn StepList.new(planned: DayPlan, orders: [Order], separator: Separator?) -> StepList {
  DayPlan { intake, plan, is_cut } = planned
  StepList {
    tanks: plan.schedule.start,
    orders: copy orders,
    separator,
    choices: plan.schedule.steps.map(step => choice_of(step)),
    is_short: not planned.is_good(),
    waits: intake.waits,
    counted: intake.counted,
    others: if planned.is_good() { [] } else { intake.others },
    is_cut,
  }
}

pub fn StepList.id(self) -> Int { outline.id_of(json.encode(self)) }

pub fn StepList.outline(self) -> Outline {
  (steps, stages) = @replayed() else ([], [])
  Outline(steps, stages, @counted, @promised)
}

// `resume` has to be told which of these have been unloaded.
pub fn StepList.loads(self) -> List<Load> { @counted + @promised }

// To unload one of these is to follow the next day's plan, so it mustn't set off a new search for a
// short plan, which would take the milk. Any that have already come that way stay promised.
pub fn StepList.promising(self, awaited: [Load], supply: Supply) -> StepList {
  come = @promised_in(supply)
  StepList { ..self, promised: @others.filter(load => awaited.has(load) or come.has(load)) }
}

fn StepList.promised_in(self, supply: Supply) -> List<Load> {
  @promised.filter(load => supply.unloaded.has(load))
}

// Whether any of its loads has come, or any step been taken, given what's left of them.
pub fn StepList.is_begun(self, rest: DayPlan) -> Bool {
  rest.intake.counted.size < @counted.size or rest.plan.schedule.steps.size < @choices.size
}

// Whether these could be its last steps. It's much quicker to ask than to resume.
pub fn StepList.ends_as(self, planned: DayPlan) -> Bool {
  steps = planned.plan.schedule.steps
  @choices.last_items(steps.size) == steps.map(step => choice_of(step))
}

fn choice_of(step: Step) -> Choice {
  match step {
    :separate(run) => :separate(run.from_tank_id, run.grams)
    :blend(made) => :blend(made.order.product_id, made.order.grams)
  }
}

// Returns the rest of the list, or none if its first steps don't lead to this goal, and to the milk
// that the rest draw on. The rest still has any batches for filled orders.
pub fn StepList.resume(self, supply: Supply, goal: Goal) -> DayPlan? {
  claim if result is some(rest) {
    rest.serves(supply, goal) and rest.is_good() != @is_still_short(goal)
  }

  if goal.separator != @separator { return none }
  list = StepList { ..self, is_short: @is_still_short(goal) }
  intake = try list.loads_left(supply)
  var plan = Plan { schedule: Schedule(intake.tanks), unmet: goal.unpacked() }
  for step in try list.steps_left(intake, goal) {
    plan = try with_step(plan, choice_of(step), goal.separator, step.draws())
  }

  prove plan.is_for(intake.tanks, goal.orders + goal.let_off)
  plan.let_off(goal.let_off)
  if plan.unmet.is_empty() != list.is_short {
    DayPlan { intake, plan, is_cut: @is_cut }
  } else {
    none
  }
}

// A short list turns good once every order that it leaves short is filled.
fn StepList.is_still_short(self, goal: Goal) -> Bool {
  claim if goal.let_off.is_empty() or not @is_short { result == @is_short }

  if goal.let_off.is_empty() or not @is_short { return @is_short }
  @orders.any(order => not order.is_among(goal.let_off) and @grams_for(order) < order.grams)
}

fn StepList.grams_for(self, order: Order) -> Int {
  @choices.sum(choice => if choice is :blend(id, grams) and id == order.product_id {
    grams
  } else {
    0
  })
}

// Each blend is found again, so that the result can be kept.
pub fn replay(intake: Intake, steps: [Step], goal: Goal) -> DayPlan? {
  claim if result is some(again) { again.serves(intake.supply, goal) }

  var plan = Plan { schedule: Schedule(intake.tanks), unmet: goal.unpacked() }
  for step in steps {
    plan = try with_step(plan, choice_of(step), goal.separator, none)
  }

  prove plan.is_for(intake.tanks, goal.orders + goal.let_off)
  plan.let_off(goal.let_off)
  DayPlan { intake, plan }
}

// Each load that was counted has to have come as it was, or else still be on its way and fit.
fn StepList.loads_left(self, supply: Supply) -> Intake? {
  awaited = @counted.filter(load => not supply.unloaded.has(load))
  intake = if @waits { supply.counting(awaited) } else { supply.tanks_alone() }
  if not awaited.all(load => intake.counted.has(load)) { return none }
  come = @promised_in(supply)
  if @is_short and intake.others != @others.filter(load => not come.has(load)) { return none }
  intake
}

// It only matters how much of a filled order is unpacked if the rest would pack more of it.
fn has_orders(stage: Stage, goal: Goal, rest: [Step]) -> Bool {
  Goal { orders, let_off, .. } = goal
  if stage.orders.filter(order => not order.is_among(let_off)) != orders { return false }
  strayed = stage.orders.filter(order => order.is_among(let_off) and not let_off.has(order))
  not rest.any(step => step.packs_any(strayed))
}

// Every step, and each stage at which the plan can be resumed.
fn StepList.replayed(self) -> (List<Step>, List<Stage>)? {
  var plan = Plan { schedule: Schedule(@tanks), unmet: @orders }, stages = List<Stage>()
  for choice in @choices {
    stages.push(Stage { tanks: plan.schedule.tanks, orders: plan.unmet })
    plan = try with_step(plan, choice, @separator, none)
  }

  if @is_short {
    stages.push(Stage { tanks: plan.schedule.tanks, orders: plan.unmet })
  }

  (plan.schedule.steps, stages)
}

fn StepList.steps_left(self, intake: Intake, goal: Goal) -> List<Step>? {
  (steps, stages) = try @replayed()
  for at, stage in stages {
    rest = steps[at..]
    if has_orders(stage, goal, rest) and @are_as_expected(rest, intake, stage.tanks) {
      return copy rest
    }
  }

  none
}

fn StepList.are_as_expected(self, rest: [Step], intake: Intake, expected: [Tank]) -> Bool {
  ids = Set.of(rest.flat_map(step => step.draws()).map(draw => draw.tank_id))
  if milk_in(intake.tanks, ids) != milk_in(expected, ids) { return false }
  if not @is_short { return true }

  with_promised = Supply { tanks: copy expected, loads: @promised_in(intake.supply) }.with_loads()
  @as_compared(intake.tanks) == @as_compared(with_promised.tanks)
}

// A load is counted without its protein, so a plan with loads can't say how much to expect.
fn StepList.as_compared(self, tanks: [Tank]) -> List<Tank> {
  var sorted = tanks.sorted_by(tank => tank.id)
  if not @loads().is_empty() {
    for edit tank in sorted { tank.contents.protein = 0 }
  }

  sorted
}

// All that a step's amounts depend on. No plan aims at protein, and a run checks its own room.
fn milk_in(tanks: [Tank], ids: Set<Int>) -> Map<Int, (Kind, Grams, Grams)> {
  Map.of(
    tanks.filter(tank => ids.has(tank.id)),
    tank => (tank.id, (tank.kind, tank.contents.grams, tank.contents.fat)),
  )
}

// A blend's draws are searched for, unless they're `known`.
fn with_step(take plan: Plan, choice: Choice, separator: Separator?, known: [Draw]?) -> Plan? {
  claim if result is some(next) { next.continues(old plan) }

  match choice {
    :separate(tank_id, grams) => {
      if grams == 0 or not plan.schedule.add_run(try separator, tank_id, grams) { return none }
    }
    :blend(product_id, grams) => {
      at = try plan.unmet.find_where(order => order.product_id == product_id)
      order = plan.unmet[at]
      if not 0 < grams <= order.grams { return none }
      part = Order { ..order, grams }
      mix = match known {
        some(draws) => repeat_blend(plan.schedule.tanks, part, draws)
        none => find_blend(plan.schedule.tanks, part)
      }

      plan.schedule.add_blend(try mix)
      if grams == order.grams {
        _ = plan.unmet.remove(at)
      } else {
        plan.unmet[at] = Order { ..order, grams: order.grams - grams, is_part: true }
      }
    }
  }

  plan
}
