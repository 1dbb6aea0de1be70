// Decides whether a day's plan waits for loads.
import ./blend { Order }
import ./goal { Goal }
import ./loads { Intake, Load, Supply }
import ./planner { Plan }
import ./schedule { Separator }

// The loads that are unloaded first, and the plan for the tanks that they leave.
pub data DayPlan {
  intake: Intake,
  plan: Plan,
  is_cut: Bool = false,  // A filled order's batches were left out, so its runs may be too large.
}

pub spec fn DayPlan.is_for(self, supply: Supply, orders: [Order]) -> Bool {
  @intake.supply == supply and @plan.is_for(@intake.tanks, orders)
}

// With no order let off, this is just `is_for`.
pub spec fn DayPlan.serves(self, supply: Supply, goal: Goal) -> Bool {
  @is_for(supply, goal.orders)
    or (@intake.supply == supply and @plan.lets_off(@intake.tanks, goal.orders, goal.let_off))
}

pub fn DayPlan.is_good(self) -> Bool { @plan.unmet.is_empty() }

pub fn DayPlan.packs(self, order: Order) -> Bool {
  @plan.schedule.steps.any(step => step.packs_any([order]))
}

pub fn DayPlan.separated_grams(self) -> Int {
  @plan.schedule.steps.sum(step => if step is :separate(run) { run.grams } else { 0 })
}

// What the next day's plan can draw on, given that day's own loads.
pub fn DayPlan.leaves(self, next_loads: [Load]) -> Supply {
  Supply {
    tanks: @plan.schedule.tanks,
    loads: @intake.others + next_loads,
    unloaded: @intake.supply.unloaded + @intake.counted,
  }
}

// Waits for loads only if the tanks alone won't do, and the loads leave no more unmade.
pub fn make(supply: Supply, orders: [Order], separator: Separator?) -> DayPlan {
  claim result.is_for(supply, orders)
  claim {
    alone = planner.make_plan(supply.tanks, orders, separator)
    if alone.unmet.is_empty() {
      result.is_good() and result.intake.counted.is_empty()
    } else {
      result.plan.unmet_grams() <= alone.unmet_grams()
        and result.is_good() == make_from(supply.with_loads(), orders, separator).is_good()
    }
  }

  alone = make_from(supply.tanks_alone(), orders, separator)
  if alone.is_good() { return alone }
  intake = supply.with_loads()
  if intake.counted.is_empty() { return DayPlan { ..alone, intake } }
  waiting = make_from(intake, orders, separator)
  if waiting.plan.unmet_grams() <= alone.plan.unmet_grams() { waiting } else { alone }
}

// A manager who sets the same plan again gets the use of any milk that has come since. But good
// steps aren't given up for the planner's second choice, unless that saves waiting. `rest` has
// what's left of those.
pub fn make_again(rest: DayPlan, orders: [Order], separator: Separator?) -> DayPlan {
  claim identical(result, rest) or result.is_for(rest.intake.supply, orders)
  claim if rest.is_good() { result.is_good() }

  supply = rest.intake.supply
  var intake = supply.tanks_alone()
  if not rest.intake.counted.is_empty() {
    alone = make_from(intake, orders, separator)
    if alone.is_good() { return alone }
    intake = supply.with_loads()
  }

  plan = planner.plan_with(intake.tanks, orders, separator, :richest)
  if plan.unmet.is_empty() { DayPlan { intake, plan } } else { rest }
}

pub fn make_from(intake: Intake, orders: [Order], separator: Separator?) -> DayPlan {
  DayPlan { intake, plan: planner.make_plan(intake.tanks, orders, separator) }
}
