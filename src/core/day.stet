// One day's plan. It shows the rest of a kept list if one fits, and otherwise searches.
import time { Date }
import ./day_plan { DayPlan }
import ./goal { Goal, Progress }
import ./history { History, KeptList }
import ./loads { Load, Supply }
import ./more_milk
import ./planner
import ./schedule { Separator }
import ./step_list { StepList }

// It has no orders if it has no plan.
pub data Day {
  date: Date,
  orders: List<Progress> = [],
  separator: Separator? = none,
  is_being_put: Bool = false,  // The orders and the separator are then the new ones.
  history: History = History { showings: [], lists: [], last_movement: none },
  loads: List<Load> = [],       // Still to come. Today's include any of earlier days.
  last_expected: Load? = none,  // Of its own deliveries that haven't been collected.
}

pub fn Day.has_plan(self) -> Bool { not @orders.is_empty() }
pub fn Day.goal(self) -> Goal { Goal(@orders, @separator) }

// Whether it may have lists to choose between, or steps to trim.
pub fn Day.has_choices(self) -> Bool {
  @history.showings.size > 1
    or not @goal().let_off.is_empty()
    or @history.lists.any(kept => kept.list.is_cut)
}

// ## Choosing its steps

pub fn Day.rest_of(self, kept: KeptList, supply: Supply) -> DayPlan? {
  claim if result is some(planned) { planned.serves(supply, @goal()) }

  kept.list.resume(supply, @goal())
}

pub fn Day.rest_of_last(self, supply: Supply) -> DayPlan? {
  last = try @history.lists.first()
  if last.is_withdrawn { none } else { @rest_of(last, supply) }
}

// Whether the rest of the list fits, and fills every order.
pub spec fn Day.can_finish(self, kept: KeptList, supply: Supply) -> Bool {
  @rest_of(kept, supply) is some(rest) and rest.is_good()
}

// Whether someone could be following a good list that stands, or that they've begun.
pub spec fn Day.is_followed(self, supply: Supply) -> Bool {
  @history.lists.any(
    kept => @rest_of(kept, supply) is some(rest)
      and rest.is_good()
      and (not kept.is_withdrawn or kept.list.is_begun(rest))
  )
}

// The rest of the good list that was last shown, of those that fit. A short one is only resumed
// until another is shown, and a withdrawn one only if someone has begun it.
pub fn Day.resume(self, supply: Supply) -> DayPlan? {
  claim if result is some(planned) { planned.serves(supply, @goal()) }
  claim if result is some(planned) and planned.is_good() {
    @history.lists.any(kept => @can_finish(kept, supply))
  }

  claim if @is_followed(supply) { result is some(planned) and planned.is_good() }

  var short: DayPlan? = none
  for at, kept in @history.lists {
    rest = @rest_of(kept, supply) else continue
    if kept.is_withdrawn and not kept.list.is_begun(rest) { continue }
    if rest.is_good() { return rest }
    if at == 0 { short = rest }
  }

  short
}

// The rest of any good list that fits, even a withdrawn one.
pub fn Day.any_good(self, supply: Supply) -> DayPlan? {
  claim if result is some(planned) { planned.serves(supply, @goal()) and planned.is_good() }
  claim (result is not none) == @history.lists.any(kept => @can_finish(kept, supply))

  for kept in @history.lists {
    if @rest_of(kept, supply) is some(rest) and rest.is_good() { return rest }
  }

  none
}

pub fn Day.plan(self, supply: Supply) -> DayPlan {
  claim result.serves(supply, @goal())

  // Whatever else has been shown, a good list that's being followed keeps the plan good.
  claim if @is_followed(supply) { result.is_good() }
  claim if @resume(supply) is none and @any_good(supply) is none {
    result.is_for(supply, @goal().orders)
  }

  orders = @goal().orders
  if @resume(supply) is some(rest) {
    if not @is_being_put { return rest }
    if rest.is_good() { return day_plan.make_again(rest, orders, @separator) }
  }

  // A withdrawn list is still better than a shortfall.
  found = day_plan.make(supply, orders, @separator)
  if found.is_good() { found } else { @any_good(supply) else found }
}

// The list to keep for these steps. If they're the rest of a kept list it's that one, which has the
// tanks that their draws were found in.
pub fn Day.list_of(self, planned: DayPlan) -> StepList {
  same = @history.lists.first_where(
    kept => kept.list.ends_as(planned)
      and @rest_of(kept, planned.intake.supply) is some(rest)
      and rest.is_cut == planned.is_cut
      and rest.intake == planned.intake
      and rest.plan.schedule.steps == planned.plan.schedule.steps
  )

  if same is some(kept) { return kept.list }
  Goal { orders, let_off, separator } = @goal()
  StepList(planned, orders + let_off.filter(order => planned.packs(order)), separator)
}

// ## Starting from the day before

pub fn Day.supply_after(self, earlier: DayPlan) -> Supply { earlier.leaves(@loads) }
pub fn Day.plan_after(self, earlier: DayPlan) -> DayPlan { @plan(@supply_after(earlier)) }
pub fn Day.is_good_after(self, earlier: DayPlan) -> Bool { @plan_after(earlier).is_good() }

// Whether any of its good lists starts from what these steps leave.
pub fn Day.counts_on(self, earlier: DayPlan) -> Bool {
  @any_good(@supply_after(earlier)) is not none
}

// How many orders it would have to search for after these steps. That's none if a list still fits.
pub fn Day.orders_to_search(self, earlier: DayPlan) -> Int {
  if @resume(@supply_after(earlier)) is none { @orders.size } else { 0 }
}

// ## Refusals

// How much larger the last expected delivery would have to be, if this plan is being refused.
pub fn Day.more_milk_kg(self, planned: DayPlan) -> Int? {
  if planned.is_good() or not @is_being_put { return none }
  more_milk.more_kg(planned.intake.supply, try @last_expected, more => @loads_would_do(more))
}

// Whether orders that the tanks alone can't fill would be accepted.
fn Day.loads_would_do(self, supply: Supply) -> Bool {
  require @is_being_put
  claim if @plan(supply) returns planned {
    if not planner.make_plan(supply.tanks, @goal().orders, @separator).unmet.is_empty() {
      result == planned.is_good()
    }
  }

  @any_good(supply) is not none
    or day_plan.make_from(supply.with_loads(), @goal().orders, @separator).is_good()
}
