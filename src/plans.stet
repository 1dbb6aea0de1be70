// The production plan for today or tomorrow. Its steps are worked out whenever it's read, from what
// the tanks hold then and the loads that are still to come, so they're never out of date. While
// it's followed exactly, they're the ones that were last shown as good.
import error
import format { Flat }
import json { Json }
import sql { Row }
import time { Date }
import server/db { Tx }
import server/http { SignedIn, Staff }
import server/verbs { Verbs }
import ./access
import ./batches
import ./books
import ./calendar
import ./core/accepted { Accepted }
import ./core/blend { Order }
import ./core/day_plan { DayPlan }
import ./core/loads { Load, Supply, times_in }
import ./core/more_milk
import ./core/planner
import ./core/schedule { Separator }
import ./core/shortfall
import ./core/tank { Kind, Tank }
import ./deliveries
import ./plan_view { PlanView, Progress, ShortfallView }
import ./products
import ./wire { PositiveKg }

const max_orders = 100

// The largest plan takes seconds to work out, so that's done outside any transaction.
pub fn add_routes(edit router: http.Router<Text>) {
  // A read may save steps, but is of no use once its client has gone.
  router.with(http.Options { cpu: 30s, cancel_on_disconnect: true }, group => {
    group.write("GET /plans/:day", show_plan)
  })

  // A refusal may take twenty more searches, to say how much more milk would do.
  router.with(http.Options { cpu: 60s, time_limit: 2m }, group => {
    group.write("PUT /plans/:day", set_plan)
  })

  router.change("DELETE /plans/:day", drop_plan)
}

data OrderLine is Row { product_id: Int, kg: PositiveKg }
type NewOrders = List<OrderLine> where 1 <= it.size <= max_orders
data NewPlan is Json { orders: NewOrders, separator: Separator? = none }
data Wanted { orders: List<OrderLine>, separator: Separator?, is_being_set: Bool = false }
data AcceptedView is Json { plan: Flat<PlanView>, tomorrow_shortfalls: List<ShortfallView>? }

// If the plan is refused, the day keeps any that it had.
fn set_plan(manager: Staff<Text>, request: http.Request, day: Date, new: NewPlan) -> http.Response {
  claim before save(_, _, _, _, saved) {
    last work_out(_, _) returned worked
      and worked.view.shortfalls.is_empty()
      and saved == worked.record
  }

  if Set.of(new.orders.map(order => order.product_id)).size < new.orders.size {
    fail error.bad_request("A product is ordered twice.", code: "same_product")
  }

  loop {
    facts = db.snapshot(tx => gather_new(edit tx, day, new))
    Worked { view, record, found, later_shortfalls, more_milk_kg } = work_out(request, facts)
    if not view.shortfalls.is_empty() { return refusal(view, more_milk_kg) }
    db.transaction(tx => {
      // Of two days that are set at once, one has to allow for the other.
      if facts.other_day() is some(seen) and not saved_work(edit tx, seen.day).is_same_plan(seen) {
        fail Overtaken {}
      }

      keep(edit tx, found)
      save(manager, edit tx, day, new, record)
    }) catch Overtaken(_) {
      continue
    }

    reply = AcceptedView { plan: Flat(view), tomorrow_shortfalls: later_shortfalls }
    return http.json(200, json.encode(reply))
  }
}

data Refusal is Json {
  error: Text,
  code: Text,
  shortfalls: List<ShortfallView>,
  no_room_for: List<Text>?,
  more_milk_kg: Int?,
}

fn refusal(plan: PlanView, more_milk_kg: Int?) -> http.Response {
  body = Refusal {
    error: "The milk, skim and cream can't fill every order.",
    code: "shortfall",
    shortfalls: plan.shortfalls,
    no_room_for: plan.no_room_for,
    more_milk_kg,
  }

  http.json(409, json.encode(body))
}

fn show_plan(_: SignedIn<Text>, request: http.Request, day: Date) -> PlanView {
  claim save never called and clear never called
  claim if succeeds {
    last work_out(_, _) returned worked
      and result == worked.view
      and (worked.found.is_empty() or last keep(_, worked.found) returned _)
  }

  loop {
    facts = db.snapshot(tx => gather(edit tx, day, load(edit tx, day)))
    if facts.work.orders.is_empty() { fail error.not_found("That day has no plan.") }
    Worked { view, found, .. } = work_out(request, facts)
    if not found.is_empty() {
      db.transaction(tx => keep(edit tx, found)) catch Overtaken(_) { continue }
    }

    return view
  }
}

fn drop_plan(manager: Staff<Text>, edit tx: Tx, day: Date) {
  if not clear(manager, edit tx, day) { fail error.not_found() }
}

// ## Working a plan out

// A day's orders, and how far they've come.
data Work {
  day: Date,
  orders: List<Progress>,
  separator: Separator?,
  kept: List<Accepted>,  // Any steps that a read last found, and then those that were accepted.
  is_being_set: Bool,
}

fn Work.left_to_make(self) -> List<Order> { plan_view.left_to_make(@orders) }
fn Work.let_off(self) -> List<Order> { plan_view.let_off(@orders) }

spec fn Work.is_served_by(self, planned: DayPlan, supply: Supply) -> Bool {
  planned.serves(supply, @left_to_make(), @let_off())
}

fn Work.resume(self, supply: Supply) -> DayPlan? {
  claim if result is some(planned) { @is_served_by(planned, supply) }

  for record in @kept {
    if record.resume(supply, @left_to_make(), @separator, @let_off()) is some(rest) { return rest }
  }

  none
}

fn Work.plan(self, supply: Supply) -> DayPlan {
  claim @is_served_by(result, supply)
  claim if @resume(supply) is none { result.is_for(supply, @left_to_make()) }

  kept = @resume(supply) else return day_plan.make(supply, @left_to_make(), @separator)
  if not @is_being_set { return kept }
  if not kept.is_good() { return day_plan.make(supply, @left_to_make(), @separator) }

  day_plan.make_again(kept, @left_to_make(), @separator)
}

// The rest of the kept steps, if any are still for an order that's been filled.
fn Work.overrun(self, supply: Supply) -> DayPlan? {
  if @let_off().is_empty() { return none }
  kept = try @resume(supply)
  if kept.overruns(@let_off()) { kept } else { none }
}

// What could take the place of kept steps that overrun, with the best first.
fn Work.without_filled(self, kept: DayPlan) -> List<DayPlan> {
  claim every other in result { other.is_for(kept.intake.supply, @left_to_make()) }

  var others = accepted.cuts(kept, @left_to_make(), @separator)
  others.insert(0, day_plan.make(kept.intake.supply, @left_to_make(), @separator))
  others.sorted_by(other => (other.plan.unmet_grams(), other.intake.counted.size))
}

// Steps that are kept need their old record, which has the tanks that their draws were found in.
fn Work.record_of(self, planned: DayPlan) -> Accepted {
  (intake, orders) = (planned.intake, @left_to_make())
  @kept.first_where(
    record => record.resume(intake.supply, orders, @separator, @let_off()) is some(rest)
      and rest.intake == intake
      and rest.plan.schedule.steps == planned.plan.schedule.steps
  ) else Accepted(planned, orders, @separator)
}

fn Work.view(self, planned: DayPlan) -> PlanView {
  plan_view.of(@day, @orders, @separator, planned)
}

data Facts {
  supply: Supply,  // What today's plan can draw on.
  tomorrows_loads: List<Load>,
  last_expected: Load?,  // On the day of `work`.
  earlier: Work?,        // Today's, if `work` is tomorrow's.
  work: Work,
  later: Work?,  // Tomorrow's, if today's is being set or has let an order off.
}

fn Facts.other_day(self) -> Work? { @earlier else @later }

fn Facts.today(self) -> read Work {
  if @earlier is some(today) { today } else { @work }
}

// Kept steps may go on packing an order that's been filled. Those are dropped, unless a plan that
// was shown as good can't stay good without them.
fn Facts.todays_plan(self) -> DayPlan {
  claim @today().is_served_by(result, @supply)
  claim if @today().resume(@supply) is none { result.is_for(@supply, @today().left_to_make()) }

  // Dropping steps never leaves a good plan short, today's or tomorrow's.
  claim if @today().plan(@supply).is_good() { result.is_good() }
  claim {
    before = @today().plan(@supply)
    if @counting_on(before) is some(next) and next.plan(before.leaves(@tomorrows_loads)).is_good() {
      next.plan(result.leaves(@tomorrows_loads)).is_good()
    }
  }

  kept = @today().plan(@supply)
  if not kept.overruns(@today().let_off()) { return kept }

  tomorrow = @counting_on(kept)
  for other in @today().without_filled(kept) {
    if kept.is_good() and not other.is_good() { continue }
    if tomorrow is some(next) and not next.plan(other.leaves(@tomorrows_loads)).is_good() {
      continue
    }

    return other
  }

  kept
}

// Tomorrow's work, if its kept steps start from what these leave. A manager who sets today's plan
// may take its milk.
fn Facts.counting_on(self, todays: DayPlan) -> Work? {
  if @today().is_being_set { return none }
  tomorrow = if @earlier is none { try @later } else { @work }
  if tomorrow.resume(todays.leaves(@tomorrows_loads)) is none { none } else { tomorrow }
}

data Worked {
  view: PlanView,
  record: Accepted,    // What to save if the plan is accepted.
  found: List<Found>,  // What has to be kept before `view` is shown.
  later_shortfalls: List<ShortfallView>?,
  more_milk_kg: Int?,
}

// Returns any plan of the earlier work, and the day's own. Tomorrow gets what today's plan will
// leave, so that no milk is promised twice.
fn Facts.plans(self) -> (DayPlan?, DayPlan) {
  claim if @earlier is none {
    @work.is_served_by(result.1, @supply)
  } else {
    @work.is_served_by(result.1, @todays_plan().leaves(@tomorrows_loads))
  }

  // No load is counted by both days, or twice by one.
  claim if result.0 is some(first) {
    every each: Load {
      times_in(first.intake.counted, each) + times_in(result.1.intake.counted, each)
        <= times_in(@supply.loads + @tomorrows_loads, each)
    }
  }

  first = @todays_plan()
  if @earlier is none { return (none, first) }
  (some(first), @work.plan(first.leaves(@tomorrows_loads)))
}

fn work_out(request: http.Request, facts: Facts) -> Worked {
  claim if succeeds {
    result.view.shows(facts.plans().1) and result.view.reports(facts.work.orders)
  }

  claim if succeeds {
    work = facts.work
    every i, found in shortfall.shortfalls(facts.plans().1, work.left_to_make(), work.separator) {
      result.view.shortfalls[i].states(found)
    }
  }

  request.compute(() => {
    (work, (first, planned)) = (facts.work, facts.plans())
    Worked {
      view: work.view(planned),
      record: work.record_of(planned),
      found: facts.to_keep(first, planned),
      later_shortfalls: facts.later_shortfalls(planned),
      more_milk_kg: facts.more_milk_kg(planned),
    }
  })
}

// What a read of the later work would show, once this plan was accepted.
fn Facts.later_shortfalls(self, planned: DayPlan) -> List<ShortfallView>? {
  tomorrow = try @later
  if not planned.is_good() or not @work.is_being_set { return none }
  tomorrow.view(tomorrow.plan(planned.leaves(@tomorrows_loads))).shortfalls
}

fn Facts.more_milk_kg(self, planned: DayPlan) -> Int? {
  if planned.is_good() or not @work.is_being_set { return none }
  more_milk.more_kg(planned.intake.supply, try @last_expected, more => @work.loads_would_do(more))
}

// Whether orders that the tanks alone can't fill would be accepted.
fn Work.loads_would_do(self, supply: Supply) -> Bool {
  require @is_being_set
  claim if @plan(supply) returns planned {
    if not planner.make_plan(supply.tanks, @left_to_make(), @separator).unmet.is_empty() {
      result == planned.is_good()
    }
  }

  (@resume(supply) is some(kept) and kept.is_good())
    or day_plan.make_from(supply.with_loads(), @left_to_make(), @separator).is_good()
}

fn gather_new(edit tx: Tx, day: Date, new: NewPlan) -> Facts {
  if new.separator is some(separator) {
    check_outlet(edit tx, separator.skim_tank_id, :skim)
    check_outlet(edit tx, separator.cream_tank_id, :cream)
  }

  gather(edit tx, day, Wanted { orders: new.orders, separator: new.separator, is_being_set: true })
}

fn check_outlet(edit tx: Tx, tank_id: Int, kind: Kind) {
  if books.find_tank(edit tx, tank_id).kind != kind {
    fail error.conflict("Tank {tank_id} isn't a {kind} tank.", code: "wrong_tank")
  }
}

fn gather(edit tx: Tx, day: Date, wanted: Wanted) -> Facts {
  // The milk for any later day isn't known yet.
  (today, tomorrow) = calendar.today_and_tomorrow()
  if day != today and day != tomorrow {
    fail error.conflict("A plan is for today or tomorrow.", code: "wrong_day")
  }

  tanks = tx.all<Tank>("select * from {access.tanks()} order by id")
  earlier = if day > today { some(saved_work(edit tx, today)) } else { none }
  work = work_on(edit tx, day, wanted)
  later = if day == today and (wanted.is_being_set or not work.let_off().is_empty()) {
    some(saved_work(edit tx, tomorrow))
  } else {
    none
  }

  to_come = deliveries.to_come(edit tx, today)
  kept = [earlier, some(work), later].filter_map(each => each?.kept).flat_map(records => records)
  Facts {
    supply: Supply {
      tanks,
      loads: to_come.loads.filter(each => each.day <= today),
      unloaded: deliveries.unloaded(edit tx, kept.flat_map(record => record.loads())),
    },
    tomorrows_loads: to_come.loads.filter(each => each.day == tomorrow),
    last_expected: to_come.expected.last_where(each => each.day == day),
    earlier,
    work,
    later,
  }
}

fn saved_work(edit tx: Tx, day: Date) -> Work { work_on(edit tx, day, load(edit tx, day)) }

fn work_on(edit tx: Tx, day: Date, wanted: Wanted) -> Work {
  made = batches.made_for(edit tx, day)
  orders = wanted.orders.map(order => {
    product = products.find(edit tx, order.product_id)
    Progress {
      product_id: order.product_id,
      fat_percent: product.fat_percent,
      allowance: product.packing_allowance_percent,
      grams: order.kg.units,
      made_grams: made.first_where(each => each.product_id == order.product_id)?.grams else 0,
    }
  })

  kept = tx.all<KeptSteps>("select * from {access.steps()} where day = {day}")
  Work {
    day,
    orders,
    separator: wanted.separator,
    kept: kept.flat_map(row => [row.found, row.accepted].filter_map(steps => steps?.value)),
    is_being_set: wanted.is_being_set,
  }
}

// ## Keeping the steps that a read finds

// `work` is as it was when the steps were found. If they aren't new, the record only differs in the
// loads that it promises to tomorrow.
data Found { work: Work, record: Accepted, are_steps_new: Bool }

// A good plan's steps are kept. Tomorrow's start from today's, so those are kept with them, even if
// today's plan is short.
fn Facts.to_keep(self, first: DayPlan?, planned: DayPlan) -> List<Found> {
  // If a filled order's steps are dropped, tomorrow's have to start from what today's now leave.
  if @later is not none
      and @work.overrun(@supply) is some(before)
      and @counting_on(before) is some(tomorrow) {
    next = tomorrow.plan(planned.leaves(@tomorrows_loads))
    return @work.to_keep(planned, later_loads: next.intake.counted) + tomorrow.to_keep(next)
  }

  var found = List<Found>()
  if not planned.is_good() { return found }
  if (@earlier, first) is (some(today), some(steps)) {
    found += today.to_keep(steps, later_loads: planned.intake.counted)
  }

  if not @work.is_being_set { found += @work.to_keep(planned) }
  found
}

fn Work.to_keep(self, planned: DayPlan, later_loads: [Load] = []) -> List<Found> {
  steps = @record_of(planned)
  record = steps.promising(later_loads, planned.intake.supply)

  // A new search would find no steps either, unless a filled order's were cut out of a short plan.
  if planned.plan.schedule.steps.is_empty() and record.loads().is_empty() {
    if planned.is_good() or @overrun(planned.intake.supply) is none { return [] }
  }

  if @kept.first() == some(record) { return [] }
  [Found { work: self, record, are_steps_new: @kept.first() != some(steps) }]
}

// The plan has moved on since it was worked out, so that has to be done again.
type Overtaken {}

fn keep(edit tx: Tx, found: [Found]) {
  for each in found {
    Found { work, record, .. } = each
    if gather(edit tx, work.day, load(edit tx, work.day)).overtakes(each) { fail Overtaken {} }

    // A plan that was saved before steps were has no row.
    tx.execute("""
      insert into {access.steps_to_keep()} (day, accepted) values ({work.day}, {json.AsText(record)})
      on conflict (day) do update set found = excluded.accepted
      """)
  }
}

// Whether the plan has been replaced or deleted since it was seen, or has steps that fit the tanks
// now, which someone else may be following. Other work doesn't count, or a read might never end.
fn Facts.overtakes(self, found: Found) -> Bool {
  seen = found.work
  if not @work.is_same_plan(seen) { return true }

  // Steps that overrun do fit the tanks, but are the ones being replaced.
  if not found.are_steps_new or @today().overrun(@supply) is not none {
    return @work.kept != seen.kept
  }

  supply = @start_without_search() else return @work.kept != seen.kept
  @work.kept.first()?.resume(supply, @work.left_to_make(), @work.separator, @work.let_off())
    is not none
}

// Whether the manager has asked for the same in both.
fn Work.is_same_plan(self, other: Work) -> Bool {
  @separator == other.separator
    and @orders.map(order => (order.product_id, order.grams))
      == other.orders.map(order => (order.product_id, order.grams))
}

fn Facts.start_without_search(self) -> Supply? {
  today = @earlier else return @supply
  first = if today.left_to_make().is_empty() {
    today.plan(@supply)
  } else {
    try today.resume(@supply)
  }

  first.leaves(@tomorrows_loads)
}

// ## Saved orders

data SavedOrder is Row { day: Date, position: Int, product_id: Int, grams: Int }
data SavedSeparator is Row { day: Date, separator: Separator }
data SavedSteps is Row { day: Date, accepted: json.AsText<Accepted> }
data KeptSteps is Row { accepted: json.AsText<Accepted>, found: json.AsText<Accepted>? }

// It has no orders if the day has no plan.
fn load(edit tx: Tx, day: Date) -> Wanted {
  Wanted {
    orders: tx.all<OrderLine>("""
      select product_id, grams * 0.001 as kg from {access.orders()} where day = {day} order by position
      """),
    separator: tx.one<Separator>("select * from {access.separators()} where day = {day}"),
  }
}

fn save(manager: Staff<Text>, edit tx: Tx, day: Date, new: NewPlan, record: Accepted) {
  _ = clear(manager, edit tx, day)
  saved = List.filled_by(new.orders.size, position => {
    order = new.orders[position]
    SavedOrder { day, position, product_id: order.product_id, grams: order.kg.units }
  })

  _ = tx.insert_all(access.orders_for(manager), saved)
  tx.insert(access.steps_for(manager), SavedSteps { day, accepted: json.AsText(record) })
  if new.separator is some(separator) {
    tx.insert(access.separators_for(manager), SavedSeparator { day, separator })
  }
}

// Returns false if the day had no plan.
fn clear(manager: Staff<Text>, edit tx: Tx, day: Date) -> Bool {
  tx.execute("delete from {access.steps_for(manager)} where day = {day}")
  tx.execute("delete from {access.separators_for(manager)} where day = {day}")
  tx.execute_and_count("delete from {access.orders_for(manager)} where day = {day}") > 0
}
