// The production plan for today or tomorrow. Its steps are worked out whenever it's read, from what
// the tanks hold then and the loads that are still to come, so they're never out of date. While
// a list that was shown as good is followed exactly, they stay good.
import error
import format { Flat }
import json { Json }
import time { Date }
import server/db { Tx }
import server/http { SignedIn, Staff }
import server/verbs { Verbs }
import ./access
import ./batches
import ./books
import ./calendar
import ./core/step_list { StepList }
import ./core/day { Day }
import ./core/day_plan { DayPlan }
import ./core/goal { Progress }
import ./core/history { KeptList }
import ./core/loads { Load, Supply, times_in }
import ./core/more_milk
import ./core/outline { State }
import ./core/planner
import ./core/schedule { Separator }
import ./core/shortfall
import ./core/tank { Kind, Tank }
import ./core/trim
import ./deliveries
import ./lists { Lookup }
import ./plan_orders { OrderLine, Wanted }
import ./plan_view { PlanView, ShortfallView }
import ./products

const max_orders = 100

// The largest plan takes seconds to work out, so that's done outside any transaction.
pub fn add_routes(edit router: http.Router<Text>) {
  // A read may save steps, but is of no use once its client has gone.
  router.with(http.Options { cpu: 60s, time_limit: 2m, cancel_on_disconnect: true }, group => {
    group.write("GET /plans/:day", show_plan)
  })

  // A refusal may take twenty more searches, to say how much more milk would do.
  router.with(http.Options { cpu: 60s, time_limit: 2m }, group => {
    group.write("PUT /plans/:day", set_plan)
  })

  router.change("DELETE /plans/:day", drop_plan)
}

type NewOrders = List<OrderLine> where 1 <= it.size <= max_orders
data NewPlan is Json { orders: NewOrders, separator: Separator? = none }
data AcceptedView is Json { plan: Flat<PlanView>, tomorrow_shortfalls: List<ShortfallView>? }

// If the plan is refused, the day keeps any that it had.
fn set_plan(manager: Staff<Text>, request: http.Request, day: Date, new: NewPlan) -> http.Response {
  claim before plan_orders.save(_, _, _, _, saved, _) {
    last work_out(_, _) returned worked
      and worked.view.shortfalls.is_empty()
      and saved == worked.list
  }

  if Set.of(new.orders.map(order => order.product_id)).size < new.orders.size {
    fail error.bad_request("A product is ordered twice.", code: "same_product")
  }

  wanted = Wanted { orders: new.orders, separator: new.separator, is_being_put: true }
  var older = List<Int>()
  loop {
    facts = db.snapshot(tx => gather_new(edit tx, day, wanted, older))
    Worked { view, list, starts_from, found, lookups, later_shortfalls, more_milk_kg } =
      work_out(request, facts)
    if finds_more(edit older, lookups) { continue }
    if not view.shortfalls.is_empty() { return refusal(view, more_milk_kg) }
    db.transaction(tx => {
      // Of two days that are set at once, one has to allow for the other.
      if facts.other_day() is some(seen)
          and not plan_orders.load(edit tx, seen.date).is_same_as(seen) {
        fail Overtaken {}
      }

      keep(edit tx, found)
      plan_orders.save(manager, edit tx, day, wanted, list, starts_from)
    }) catch Overtaken(_) {
      continue
    }

    reply = AcceptedView { plan: Flat(view), tomorrow_shortfalls: later_shortfalls }
    return http.json(200, json.encode(reply))
  }
}

data Refusal is Json {
  error: Text,
  code: Text,
  shortfalls: List<ShortfallView>,
  no_room_for: List<Text>?,
  more_milk_kg: Int?,
}

fn refusal(plan: PlanView, more_milk_kg: Int?) -> http.Response {
  body = Refusal {
    error: "The milk, skim and cream can't fill every order.",
    code: "shortfall",
    shortfalls: plan.shortfalls,
    no_room_for: plan.no_room_for,
    more_milk_kg,
  }

  http.json(409, json.encode(body))
}

fn show_plan(_: SignedIn<Text>, request: http.Request, day: Date) -> PlanView {
  claim plan_orders.save never called and plan_orders.clear never called
  claim if succeeds {
    last work_out(_, _) returned worked
      and result == worked.view
      and (worked.found.is_empty() or last keep(_, worked.found) returned _)
  }

  var older = List<Int>()
  loop {
    facts = db.snapshot(tx => gather(edit tx, day, plan_orders.load(edit tx, day), older))
    if facts.work.orders.is_empty() { fail error.not_found("That day has no plan.") }
    Worked { view, found, lookups, .. } = work_out(request, facts)
    if finds_more(edit older, lookups) { continue }
    if not found.is_empty() {
      db.transaction(tx => keep(edit tx, found)) catch Overtaken(_) { continue }
    }

    return view
  }
}

fn drop_plan(manager: Staff<Text>, edit tx: Tx, day: Date) {
  if not plan_orders.clear(manager, edit tx, day) { fail error.not_found() }
}

// ## Working a plan out

data Facts {
  supply: Supply,  // What today's plan can draw on.
  tomorrows_loads: List<Load>,
  last_expected: Load?,  // On the day of `work`.
  earlier: Day?,         // Today's, if `work` is tomorrow's.
  work: Day,
  later: Day?,  // Tomorrow's, if today's is being set or has steps to choose between.
}

fn Facts.other_day(self) -> Day? { @earlier else @later }

fn Facts.today(self) -> read Day {
  if @earlier is some(today) { today } else { @work }
}

// Tomorrow's work, if today's steps have to allow for it. A manager who sets today's plan may take
// its milk.
fn Facts.tomorrow(self) -> read Day? {
  if @today().is_being_put { return none }
  if @earlier is not none { return @work }
  if @later is some(tomorrow) { tomorrow } else { none }
}

// Whether any of tomorrow's lists starts from what these steps leave.
fn Facts.is_counted_on(self, todays: DayPlan) -> Bool {
  @tomorrow() is some(next) and next.any_good(todays.leaves(@tomorrows_loads)) is not none
}

fn Facts.leaves_enough(self, todays: DayPlan) -> Bool {
  @tomorrow() is some(next) and next.plan(todays.leaves(@tomorrows_loads)).is_good()
}

// Whether tomorrow's plan has to stay good when these steps are trimmed. Runs that have been kept
// once also stay for a plan that has changed since.
fn Facts.protects_tomorrow(self, todays: DayPlan) -> Bool {
  @is_counted_on(todays)
    or (todays.is_cut and @tomorrow()?.orders.is_empty() == false and @leaves_enough(todays))
}

// Several of today's lists may fit the tanks, and there's no telling which is being followed. So if
// the usual one would leave tomorrow's plan short, this takes one that a good plan started from.
fn Facts.todays_untrimmed(self) -> DayPlan {
  claim result.serves(@supply, @today().goal())
  claim if @today().plan(@supply).is_good() { result.is_good() }

  usual = @today().plan(@supply)
  if @is_counted_on(usual) { return usual }
  other = @promised_steps(usual.is_good()) else return usual
  if @leaves_enough(@trimmed(usual)) { usual } else { other }
}

// The rest of a list of today's, if it and one of tomorrow's that started from it both still fit.
// Two that were withdrawn don't displace what was shown before the mistake, until they're begun.
fn Facts.promised_steps(self, has_to_be_good: Bool) -> DayPlan? {
  claim if result is some(rest) {
    rest.serves(@supply, @today().goal()) and (rest.is_good() or not has_to_be_good)
  }

  (today, tomorrow) = (@today(), try @tomorrow())
  was_shown = today.goal().orders.is_empty() or today.resume(@supply) is not none
  for showing in tomorrow.history.showings {
    next = tomorrow.history.find(showing.list_id) else continue
    first = today.history.find(showing.starts_from else continue) else continue
    rest = today.rest_of(first, @supply) else continue
    if has_to_be_good and not rest.is_good() { continue }
    if showing.is_withdrawn and was_shown and not first.list.is_begun(rest) { continue }
    if tomorrow.rest_of(next, rest.leaves(@tomorrows_loads)) is not none { return rest }
  }

  none
}

// Kept steps may go on packing an order that's been filled. Those are dropped, unless a plan that
// was shown as good can't stay good without them.
fn Facts.trimmed(self, todays: DayPlan) -> DayPlan {
  claim identical(result, todays) or result.serves(todays.intake.supply, @today().goal())

  // Dropping steps never leaves a good plan short, today's or tomorrow's.
  claim if todays.is_good() { result.is_good() }
  claim if @is_counted_on(todays) and @leaves_enough(todays) { @leaves_enough(result) }

  goal = @today().goal()
  if not trim.has_spare_steps(todays, goal) { return todays }
  if not @protects_tomorrow(todays) { return trim.trimmed(todays, goal, _ => 0, _ => true) }
  trim.trimmed(todays, goal, other => @orders_to_search(other), other => @leaves_enough(other))
}

fn Facts.orders_to_search(self, todays: DayPlan) -> Int {
  next = @tomorrow() else return 0
  if next.resume(todays.leaves(@tomorrows_loads)) is none { next.orders.size } else { 0 }
}

data Worked {
  view: PlanView,
  list: StepList,      // What to save if the plan is accepted.
  starts_from: Int?,   // The list of today's that it would start from.
  found: List<Found>,  // What has to be kept before `view` is shown.
  lookups: List<Lookup>,
  later_shortfalls: List<ShortfallView>?,
  more_milk_kg: Int?,
}

data Plans {
  untrimmed: DayPlan,  // Today's, with any steps for filled orders still in it.
  todays: DayPlan,
  own: DayPlan,  // That of the day that was asked for.
}

// Tomorrow gets what today's plan will leave, so that no milk is promised twice.
fn Facts.plans(self) -> Plans {
  claim result.todays.serves(@supply, @today().goal())
  claim if @today().is_followed(@supply) or @today().plan(@supply).is_good() {
    result.todays.is_good()
  }

  claim if @is_counted_on(result.untrimmed) and @leaves_enough(result.untrimmed) {
    @leaves_enough(result.todays)
  }

  claim if @earlier is none {
    result.own.serves(@supply, @work.goal())
  } else {
    result.own.serves(result.todays.leaves(@tomorrows_loads), @work.goal())
  }

  // No load is counted by both days, or twice by one.
  claim if @earlier is not none {
    every each: Load {
      times_in(result.todays.intake.counted, each) + times_in(result.own.intake.counted, each)
        <= times_in(@supply.loads + @tomorrows_loads, each)
    }
  }

  untrimmed = @todays_untrimmed()
  todays = @trimmed(untrimmed)
  own = if @earlier is none { todays } else { @work.plan(todays.leaves(@tomorrows_loads)) }
  Plans { untrimmed, todays, own }
}

fn work_out(request: http.Request, facts: Facts) -> Worked {
  claim if succeeds and facts.worked() returns worked { identical(result, worked) }

  request.compute(() => facts.worked())
}

fn Facts.worked(self) -> Worked {
  claim result.view.shows(@plans().own) and result.view.reports(@work.orders)
  claim every i, found in shortfall.shortfalls(@plans().own, @work.goal().orders, @work.separator) {
    result.view.shortfalls[i].states(found)
  }

  plans = @plans()
  (found, starts_from) = @to_keep(plans)
  Worked {
    view: view_of(@work, plans.own),
    list: @work.list_of(plans.own),
    starts_from,
    found,
    lookups: @lookups(plans),
    later_shortfalls: @later_shortfalls(plans.own),
    more_milk_kg: @more_milk_kg(plans.own),
  }
}

fn view_of(day: Day, planned: DayPlan) -> PlanView {
  plan_view.of(day.date, day.orders, day.separator, planned)
}

// What a read of the later work would show, once this plan was accepted.
fn Facts.later_shortfalls(self, planned: DayPlan) -> List<ShortfallView>? {
  tomorrow = try @later
  if not planned.is_good() or not @work.is_being_put { return none }
  view_of(tomorrow, tomorrow.plan(planned.leaves(@tomorrows_loads))).shortfalls
}

fn Facts.more_milk_kg(self, planned: DayPlan) -> Int? {
  if planned.is_good() or not @work.is_being_put { return none }
  more_milk.more_kg(planned.intake.supply, try @last_expected, more => @work.loads_would_do(more))
}

fn gather_new(edit tx: Tx, day: Date, new: Wanted, older: [Int]) -> Facts {
  if new.separator is some(separator) {
    check_outlet(edit tx, separator.skim_tank_id, :skim)
    check_outlet(edit tx, separator.cream_tank_id, :cream)
  }

  gather(edit tx, day, new, older)
}

fn check_outlet(edit tx: Tx, tank_id: Int, kind: Kind) {
  if books.find_tank(edit tx, tank_id).kind != kind {
    fail error.conflict("Tank {tank_id} isn't a {kind} tank.", code: "wrong_tank")
  }
}

// `older` has the ids of any lists to read, besides the last that each day showed.
fn gather(edit tx: Tx, day: Date, wanted: Wanted, older: [Int] = []) -> Facts {
  // The milk for any later day isn't known yet.
  (today, tomorrow) = calendar.today_and_tomorrow()
  if day != today and day != tomorrow {
    fail error.conflict("A plan is for today or tomorrow.", code: "wrong_day")
  }

  tanks = tx.all<Tank>("select * from {access.tanks()} order by id")
  earlier = if day > today { some(saved_work(edit tx, today, older)) } else { none }
  work = work_on(edit tx, day, wanted, older)
  later = if day == today and (wanted.is_being_put or work.has_choices()) {
    some(saved_work(edit tx, tomorrow, older))
  } else {
    none
  }

  to_come = deliveries.to_come(edit tx, today)
  kept = [earlier, some(work), later].filter_map(each => each).flat_map(each => each.history.lists)
  Facts {
    supply: Supply {
      tanks,
      loads: to_come.loads.filter(each => each.day <= today),
      unloaded: deliveries.unloaded(
        edit tx,
        Set.of(kept.flat_map(each => each.list.loads())).keys(),
      ),
    },
    tomorrows_loads: to_come.loads.filter(each => each.day == tomorrow),
    last_expected: to_come.expected.last_where(each => each.day == day),
    earlier,
    work,
    later,
  }
}

fn saved_work(edit tx: Tx, day: Date, older: [Int]) -> Day {
  work_on(edit tx, day, plan_orders.load(edit tx, day), older)
}

fn work_on(edit tx: Tx, day: Date, wanted: Wanted, older: [Int]) -> Day {
  made = batches.made_for(edit tx, day)
  orders = wanted.orders.map(order => {
    product = products.find(edit tx, order.product_id)
    Progress {
      product_id: order.product_id,
      fat_percent: product.fat_percent,
      allowance: product.packing_allowance_percent,
      grams: order.kg.units,
      made_grams: made.first_where(each => each.product_id == order.product_id)?.grams else 0,
    }
  })

  Day {
    date: day,
    orders,
    separator: wanted.separator,
    history: lists.history_of(edit tx, day, older),
    is_being_put: wanted.is_being_put,
  }
}

// ## Looking for older lists

// No other list matters while each day's last one fits.
fn Facts.lookups(self, plans: Plans) -> List<Lookup> {
  (today, tomorrow) = (@today(), if @earlier is none { @later } else { some(@work) })
  has_strayed = tomorrow is some(next)
    and not next.history.showings.is_empty()
    and next.rest_of_last(plans.todays.leaves(@tomorrows_loads)) is none
  if not has_strayed and today.rest_of_last(@supply) is some(rest) and rest.is_good() { return [] }

  var found = lookups_for(today, [@supply])
  if has_strayed and tomorrow is some(work) {
    rests = today.history.lists.filter_map(kept => today.rest_of(kept, @supply)) + [plans.todays]
    found += lookups_for(work, rests.map(rest => rest.leaves(@tomorrows_loads)))
  }

  found
}

fn lookups_for(day: Day, supplies: [Supply]) -> List<Lookup> {
  known = day.history.lists.map(kept => kept.id)
  if day.history.showings.all(showing => known.has(showing.list_id)) { return [] }
  states = supplies.map(supply => State(supply, day.goal()))
  [Lookup { day: day.date, known, states }]
}

// Adds any lists that could fit, but weren't read. The plan then has to be worked out with them.
fn finds_more(edit older: List<Int>, lookups: [Lookup]) -> Bool {
  if lookups.is_empty() { return false }
  more = db.snapshot(tx => lookups.flat_map(lookup => lists.look_up(edit tx, lookup)))
  older.extend(more)
  not more.is_empty()
}

// ## Keeping the steps that a read finds

// `work` is as it was when the list was found.
data Found { work: Day, kept: KeptList, starts_from: Int? }

// A good plan's steps are kept. Tomorrow's start from today's, so those are kept with them, even if
// today's plan is short. This also returns the id of today's list.
fn Facts.to_keep(self, plans: Plans) -> (List<Found>, Int?) {
  Plans { untrimmed, todays, own } = plans
  had_spare_steps = trim.has_spare_steps(untrimmed, @today().goal())

  // If a filled order's steps are dropped, tomorrow's have to start from what today's now leave.
  next = if @later is some(tomorrow) and had_spare_steps and @protects_tomorrow(untrimmed) {
    some(tomorrow.plan(todays.leaves(@tomorrows_loads)))
  } else if not own.is_good() {
    return ([], none)
  } else if @earlier is none {
    none
  } else {
    some(copy own)
  }

  first = kept_list_of(@today(), todays, had_spare_steps, later_loads: next?.intake.counted else [])
  var found = new_showings(@today(), first, none)
  if @tomorrow() is some(tomorrow) and next is some(planned) {
    found += new_showings(tomorrow, kept_list_of(tomorrow, planned), first?.id)
  }

  (found, first?.id)
}

// It's none if there's nothing to keep.
fn kept_list_of(
  day: Day,
  planned: DayPlan,
  had_spare_steps: Bool = false,
  later_loads: [Load] = [],
) -> KeptList? {
  list = day.list_of(planned).promising(later_loads, planned.intake.supply)

  // A new search would find no steps either, unless a filled order's were cut out of a short plan.
  if planned.plan.schedule.steps.is_empty() and list.loads().is_empty() {
    if planned.is_good() or not had_spare_steps { return none }
  }

  KeptList(list)
}

fn new_showings(day: Day, shown: KeptList?, starts_from: Int?) -> List<Found> {
  kept = shown else return []
  is_last_shown = day.history.showings.first() is some(last)
    and not last.is_withdrawn
    and last.list_id == kept.id
    and (starts_from is none or last.starts_from == starts_from)
  if day.is_being_put or is_last_shown { [] } else { [Found { work: day, kept, starts_from }] }
}

// The plan has moved on since it was worked out, so that has to be done again.
type Overtaken {}

fn keep(edit tx: Tx, found: [Found]) {
  for each in found {
    Found { work, kept, starts_from } = each
    wanted = plan_orders.load(edit tx, work.date)
    if not wanted.is_same_as(work) or gather(edit tx, work.date, wanted).overtakes(work) {
      fail Overtaken {}
    }

    lists.show(edit tx, work.date, kept, starts_from, work.history.last_movement)
  }
}

// Whether another list has been shown since the work was seen, and may fit the tanks now. Other
// work doesn't count, or a read might never end.
fn Facts.overtakes(self, seen: Day) -> Bool {
  if @work.history.showings == seen.history.showings { return false }
  supply = @start_without_search() else return true
  @work.rest_of_last(supply) is not none
}

fn Facts.start_without_search(self) -> Supply? {
  today = @earlier else return @supply
  first = if today.goal().orders.is_empty() {
    today.plan(@supply)
  } else {
    try today.resume(@supply)
  }

  first.leaves(@tomorrows_loads)
}
