// An order may be filled before its last batch. This drops what was only planned for such orders,
// and keeps whatever a good plan can't do without.
import ./blend { Order }
import ./day { Day }
import ./day_plan { DayPlan }
import ./goal { Goal }
import ./loads { Supply }
import ./old_releases
import ./schedule { Step }
import ./step_list { replay }

// A search takes time in proportion to its tanks and its orders. This allows twenty of the largest,
// which take several seconds, and far more than a smaller dairy can use.
const max_effort = 20 * 200 * 100

// Whether there's anything to trim: a batch for a filled order, or a run that may have been for
// one.
pub fn has_spare_steps(planned: DayPlan, goal: Goal) -> Bool {
  goal.let_off.any(order => planned.packs(order)) or has_spare_runs(planned, goal)
}

// Cutting a batch out leaves the runs as they were, so they may give more than the rest needs.
fn has_spare_runs(planned: DayPlan, goal: Goal) -> Bool {
  (planned.is_cut or old_releases.looks_cut(planned, goal)) and planned.separated_grams() > 0
}

// If `tomorrow` is given, any change has to leave its plan good. Otherwise only today's matters.
pub fn trimmed(untrimmed: DayPlan, goal: Goal, tomorrow: read Day? = none) -> DayPlan {
  var effort = Effort {}
  trimmed_within(untrimmed, goal, tomorrow, edit effort)
}

fn trimmed_within(
  untrimmed: DayPlan,
  goal: Goal,
  tomorrow: read Day?,
  edit effort: Effort,
) -> DayPlan {
  claim identical(result, untrimmed) or result.serves(untrimmed.intake.supply, goal)
  claim if untrimmed.is_good() { result.is_good() }
  claim if tomorrow is some(next) { identical(result, untrimmed) or next.is_good_after(result) }

  var plan = untrimmed, is_trimmed = true

  // One order's batch may only have been needed for another's.
  while is_trimmed {
    is_trimmed = false
    for trial in trials(plan, goal.let_off) {
      for other in plans_to_try(plan, goal, trial, edit effort) {
        if plan.is_good() and not other.is_good() { continue }
        if not is_leaner(other, plan, goal.let_off) { continue }
        if tomorrow is some(next) and not effort.finds_good(next, other) { continue }
        plan = other
        is_trimmed = true
        break
      }
    }
  }

  plan
}

// Leaves out these orders' batches, or just one batch of them. With no orders, it's the runs that
// are in question.
data Trial { orders: List<Order>, batch: Int? = none, searches: Bool = false }

// Most often they can all go. Otherwise cuts, which are quick, are tried before more searches.
fn trials(plan: DayPlan, let_off: [Order]) -> List<Trial> {
  steps = plan.plan.schedule.steps
  packed = still_packed(steps, let_off).reversed()
  var all = [Trial { orders: packed, searches: true }] + halves(packed)
  all.push(Trial { orders: [], searches: true })
  all += packed.map(order => Trial { orders: [order], searches: true })
  for order in packed {
    batches = steps.count(step => step.packs_any([order]))
    if batches == 1 { continue }
    for batch in reverse 0..batches { all.push(Trial { orders: [order], batch }) }
  }

  all
}

// Each half, and then its own halves, so that a few orders among many are found in a few trials.
fn halves(orders: [Order]) -> List<Trial> {
  var all = List<Trial>(), pending: List<List<Order>> = [copy orders]
  while pending.pop() is some(group) {
    if group.size < orders.size { all.push(Trial { orders: group }) }
    if group.size < 2 { continue }
    pending.push(copy group[group.size / 2..])
    pending.push(copy group[..group.size / 2])
  }

  all
}

fn Trial.steps_left(self, steps: [Step]) -> List<Step> {
  var left = List<Step>(), batches = 0
  for step in steps {
    is_in_question = step.packs_any(@orders)
    if not is_in_question or (@batch is some(dropped) and dropped != batches) { left.push(step) }
    if is_in_question { batches += 1 }
  }

  left
}

// What these steps pack of each filled order that they have a batch for.
fn still_packed(steps: [Step], let_off: [Order]) -> List<Order> {
  let_off.filter_map(order => {
    grams = steps.sum(step => if step is :blend(made) and made.order.is_among([order]) {
      made.order.grams
    } else {
      0
    })

    if grams == 0 { none } else { Order { ..order, grams } }
  })
}

// Each change packs less for filled orders, or else separates less, so trimming comes to an end.
fn is_leaner(other: DayPlan, plan: DayPlan, let_off: [Order]) -> Bool {
  (after, before) = (filled_grams(other, let_off), filled_grams(plan, let_off))
  if after != before { return after < before }
  other.separated_grams() < plan.separated_grams()
    and other.plan.unmet_grams() <= plan.plan.unmet_grams()
    and other.intake.counted.size <= plan.intake.counted.size
}

fn filled_grams(plan: DayPlan, let_off: [Order]) -> Int {
  still_packed(plan.plan.schedule.steps, let_off).sum(order => order.grams)
}

// What could take the plan's place, with the best first.
fn plans_to_try(plan: DayPlan, goal: Goal, trial: Trial, edit effort: Effort) -> List<DayPlan> {
  claim every other in result { other.serves(plan.intake.supply, goal) }

  steps = plan.plan.schedule.steps
  left = trial.steps_left(steps)
  if left.size == steps.size and not (trial.orders.is_empty() and has_spare_runs(plan, goal)) {
    return []
  }

  var others = cuts(plan, left, goal)
  staying = still_packed(left, goal.let_off)
  if trial.searches and effort.allows_search(plan, goal.orders + staying) {
    found = day_plan.make(plan.intake.supply, goal.orders + staying, goal.separator)
    if replay(found.intake, found.plan.schedule.steps, goal) is some(other) {
      others.insert(0, other)
    }
  }

  others.sorted_by(other => (other.plan.unmet_grams(), other.intake.counted.size))
}

// The steps that are left, with no run after their last batch, and then with every run, since the
// next day may need what those give.
fn cuts(plan: DayPlan, left: [Step], goal: Goal) -> List<DayPlan> {
  claim every cut in result { cut.serves(plan.intake.supply, goal) }

  end = (left.find_last_where(step => step is :blend(_)) else -1) + 1
  ends: List<Int> = if end < left.size { [end, left.size] } else { [end] }
  ends.filter_map(size => DayPlan { ..try replay(plan.intake, left[..size], goal), is_cut: true })
}

// What one read has tried, so that it doesn't try that again, and how much more it can.
data Effort {
  left: Int = max_effort,
  searched: List<List<Order>> = [],
  refused: List<Supply> = [],  // What was left by steps after which tomorrow's plan was short.
}

fn Effort.allows_search(edit self, plan: DayPlan, orders: [Order]) -> Bool {
  if @searched.any(earlier => earlier == orders) { return false }
  @searched.push(copy orders)
  @spend(plan, orders.size)
}

// Whether tomorrow's plan is good after these steps. It's false if there's too little left to tell.
fn Effort.finds_good(edit self, tomorrow: Day, todays: DayPlan) -> Bool {
  claim if result { tomorrow.is_good_after(todays) }

  left = todays.leaves([])
  if @refused.has(left) or not @spend(todays, tomorrow.orders_to_search(todays)) { return false }
  if tomorrow.is_good_after(todays) { return true }
  @refused.push(left)
  false
}

fn Effort.spend(edit self, plan: DayPlan, orders: Int) -> Bool {
  cost = plan.intake.tanks.size * orders
  if cost > @left { return false }
  @left -= cost
  true
}
