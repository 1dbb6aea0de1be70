// The production plan for today or tomorrow. Its steps are worked out whenever it's read, from what
// the tanks hold then and the loads that are still to come, so they're never out of date. While
// a list that was shown as good is followed exactly, they stay good.
import error
import format { Flat }
import json { Json }
import time { Date }
import server/db { Tx }
import server/http { SignedIn, Staff }
import server/verbs { Verbs }
import ./access
import ./batches
import ./books
import ./calendar
import ./core/day { Day }
import ./core/day_plan { DayPlan }
import ./core/goal { Progress }
import ./core/keeping { NewShowing, ToKeep }
import ./core/loads { Supply }
import ./core/lookups { Lookup }
import ./core/more_milk
import ./core/planner
import ./core/schedule { Separator }
import ./core/shortfall
import ./core/step_list { StepList }
import ./core/tank { Kind, Tank }
import ./core/trim
import ./core/two_days { TwoDays, Which }
import ./deliveries { ToCome }
import ./lists
import ./plan_orders { OrderLine, Wanted }
import ./plan_view { PlanView, ShortfallView }
import ./products

const max_orders = 100

// The largest plan takes seconds to work out, so that's done outside any transaction.
pub fn add_routes(edit router: http.Router<Text>) {
  // A read may save steps, but is of no use once its client has gone.
  router.with(http.Options { cpu: 60s, time_limit: 2m, cancel_on_disconnect: true }, group => {
    group.write("GET /plans/:day", show_plan)
  })

  // A refusal may take twenty more searches, to say how much more milk would do.
  router.with(http.Options { cpu: 60s, time_limit: 2m }, group => {
    group.write("PUT /plans/:day", set_plan)
  })

  router.change("DELETE /plans/:day", drop_plan)
}

type NewOrders = List<OrderLine> where 1 <= it.size <= max_orders
data NewPlan is Json { orders: NewOrders, separator: Separator? = none }
data AcceptedView is Json { plan: Flat<PlanView>, tomorrow_shortfalls: List<ShortfallView>? }

// If the plan is refused, the day keeps any that it had.
fn set_plan(manager: Staff<Text>, request: http.Request, day: Date, new: NewPlan) -> http.Response {
  claim before plan_orders.save(_, _, _, _, saved, _) {
    last work_out(_, _) returned worked
      and worked.view.shortfalls.is_empty()
      and saved == worked.list
  }

  if Set.of(new.orders.map(order => order.product_id)).size < new.orders.size {
    fail error.bad_request("A product is ordered twice.", code: "same_product")
  }

  wanted = Wanted { orders: new.orders, separator: new.separator, is_being_put: true }
  var older = List<Int>()
  loop {
    days = db.snapshot(tx => gather_new(edit tx, day, wanted, older))
    Worked { view, list, starts_from, showings, lookups, tomorrow_shortfalls, more_milk_kg } =
      work_out(request, days)
    if finds_more(edit older, lookups) { continue }
    if not view.shortfalls.is_empty() { return refusal(view, more_milk_kg) }
    db.transaction(tx => {
      // Of two days that are set at once, one has to allow for the other.
      seen = days.other_day()
      if not plan_orders.load(edit tx, seen.date).is_same_as(seen) { fail Overtaken {} }

      keep(edit tx, showings)
      plan_orders.save(manager, edit tx, day, wanted, list, starts_from)
    }) catch Overtaken(_) {
      continue
    }

    reply = AcceptedView { plan: Flat(view), tomorrow_shortfalls }
    return http.json(200, json.encode(reply))
  }
}

data Refusal is Json {
  error: Text,
  code: Text,
  shortfalls: List<ShortfallView>,
  no_room_for: List<Text>?,
  more_milk_kg: Int?,
}

fn refusal(plan: PlanView, more_milk_kg: Int?) -> http.Response {
  body = Refusal {
    error: "The milk, skim and cream can't fill every order.",
    code: "shortfall",
    shortfalls: plan.shortfalls,
    no_room_for: plan.no_room_for,
    more_milk_kg,
  }

  http.json(409, json.encode(body))
}

fn show_plan(_: SignedIn<Text>, request: http.Request, day: Date) -> PlanView {
  claim plan_orders.save never called and plan_orders.clear never called
  claim if succeeds {
    last work_out(_, _) returned worked
      and result == worked.view
      and (worked.showings.is_empty() or last keep(_, worked.showings) returned _)
  }

  var older = List<Int>()
  loop {
    days = db.snapshot(tx => gather(edit tx, day, plan_orders.load(edit tx, day), older))
    if not days.asked_day().has_plan() { fail error.not_found("That day has no plan.") }
    Worked { view, showings, lookups, .. } = work_out(request, days)
    if finds_more(edit older, lookups) { continue }
    if not showings.is_empty() {
      db.transaction(tx => keep(edit tx, showings)) catch Overtaken(_) { continue }
    }

    return view
  }
}

fn drop_plan(manager: Staff<Text>, edit tx: Tx, day: Date) {
  if not plan_orders.clear(manager, edit tx, day) { fail error.not_found() }
}

// ## Working a plan out

data Worked {
  view: PlanView,
  list: StepList,              // What to save if the plan is accepted.
  starts_from: Int?,           // The list of today's that it would start from.
  showings: List<NewShowing>,  // What has to be kept before `view` is shown.
  lookups: List<Lookup>,
  tomorrow_shortfalls: List<ShortfallView>?,
  more_milk_kg: Int?,
}

fn work_out(request: http.Request, days: TwoDays) -> Worked {
  claim if succeeds and worked_out(days) returns worked { identical(result, worked) }

  request.compute(() => worked_out(days))
}

fn worked_out(days: TwoDays) -> Worked {
  claim result.view.shows(days.plans().asked) and result.view.reports(days.asked_day().orders)
  claim {
    goal = days.asked_day().goal()
    every i, found in shortfall.shortfalls(days.plans().asked, goal.orders, goal.separator) {
      result.view.shortfalls[i].states(found)
    }
  }

  day = days.asked_day()
  plans = days.plans()
  ToKeep { showings, todays_list_id } = take keeping.to_keep(days, plans)
  Worked {
    view: view_of(day, plans.asked),
    list: day.list_of(plans.asked),
    starts_from: todays_list_id,
    showings,
    lookups: lookups.needed(days, plans),
    tomorrow_shortfalls: shortfalls_after(days, plans.todays),
    more_milk_kg: day.more_milk_kg(plans.asked),
  }
}

fn view_of(day: Day, planned: DayPlan) -> PlanView {
  plan_view.of(day.date, day.orders, day.separator, planned)
}

// What a read of tomorrow's plan would show, once today's was accepted with these steps.
fn shortfalls_after(days: TwoDays, todays: DayPlan) -> List<ShortfallView>? {
  if not days.today.is_being_put or not todays.is_good() { return none }
  view_of(days.tomorrow, days.tomorrow.plan_after(todays)).shortfalls
}

fn gather_new(edit tx: Tx, day: Date, new: Wanted, older: [Int]) -> TwoDays {
  if new.separator is some(separator) {
    check_outlet(edit tx, separator.skim_tank_id, :skim)
    check_outlet(edit tx, separator.cream_tank_id, :cream)
  }

  gather(edit tx, day, new, older)
}

fn check_outlet(edit tx: Tx, tank_id: Int, kind: Kind) {
  if books.find_tank(edit tx, tank_id).kind != kind {
    fail error.conflict("Tank {tank_id} isn't a {kind} tank.", code: "wrong_tank")
  }
}

// `wanted` is that date's plan. `older` has the ids of any lists to read, besides the last that
// each day showed.
fn gather(edit tx: Tx, date: Date, wanted: Wanted, older: [Int] = []) -> TwoDays {
  // The milk for any later day isn't known yet.
  (first, second) = calendar.today_and_tomorrow()
  asked: Which = if date == first {
    :today
  } else if date == second {
    :tomorrow
  } else {
    fail error.conflict("A plan is for today or tomorrow.", code: "wrong_day")
  }

  (due_today, due_tomorrow) = deliveries.to_come(edit tx, first)
  todays_orders = if asked == :today { wanted } else { plan_orders.load(edit tx, first) }
  today = read_day(edit tx, first, todays_orders, older, due_today)
  tomorrow = if asked == :tomorrow {
    read_day(edit tx, second, wanted, older, due_tomorrow)
  } else if today.is_being_put or today.has_choices() {
    read_day(edit tx, second, plan_orders.load(edit tx, second), older, due_tomorrow)
  } else {
    // Tomorrow's plan can't change this read, so it's left unread.
    Day { date: second }
  }

  counted = Set.of(today.history.loads() + tomorrow.history.loads())
  TwoDays {
    tanks: tx.all<Tank>("select * from {access.tanks()} order by id"),
    unloaded: deliveries.unloaded(edit tx, counted.keys()),
    today,
    tomorrow,
    asked,
  }
}

fn read_day(edit tx: Tx, date: Date, wanted: Wanted, older: [Int], to_come: ToCome) -> Day {
  made = batches.made_for(edit tx, date)
  orders = wanted.orders.map(order => {
    product = products.find(edit tx, order.product_id)
    Progress {
      product_id: order.product_id,
      fat_percent: product.fat_percent,
      allowance: product.packing_allowance_percent,
      grams: order.kg.units,
      made_grams: made.first_where(each => each.product_id == order.product_id)?.grams else 0,
    }
  })

  Day {
    date,
    orders,
    separator: wanted.separator,
    is_being_put: wanted.is_being_put,
    history: lists.history_of(edit tx, date, older),
    loads: to_come.loads,
    last_expected: to_come.last_expected,
  }
}

// ## Looking for older lists

// Adds any lists that could fit, but weren't read. The plan then has to be worked out with them.
fn finds_more(edit older: List<Int>, lookups: [Lookup]) -> Bool {
  if lookups.is_empty() { return false }
  more = db.snapshot(tx => lookups.flat_map(lookup => lists.look_up(edit tx, lookup)))
  older.extend(more)
  not more.is_empty()
}

// ## Keeping the steps that a read finds

// The plan has moved on since it was worked out, so that has to be done again.
type Overtaken {}

fn keep(edit tx: Tx, showings: [NewShowing]) {
  for each in showings {
    NewShowing { seen, kept, starts_from } = each
    wanted = plan_orders.load(edit tx, seen.date)
    if not wanted.is_same_as(seen) or overtakes(gather(edit tx, seen.date, wanted), seen) {
      fail Overtaken {}
    }

    lists.show(edit tx, seen.date, kept, starts_from, seen.history.last_movement)
  }
}

// Whether another list has been shown since the day was seen, and may fit the tanks now. Other
// work doesn't count, or a read might never end.
fn overtakes(now: TwoDays, seen: Day) -> Bool {
  day = now.asked_day()
  if day.history.showings == seen.history.showings { return false }
  supply = start_without_search(now) else return true
  day.rest_of_last(supply) is not none
}

// What the day that was asked for can draw on. It's none if only a search could tell.
fn start_without_search(days: TwoDays) -> Supply? {
  supply = days.supply()
  if days.asked == :today { return supply }
  todays = if days.today.goal().orders.is_empty() {
    days.today.plan(supply)
  } else {
    try days.today.resume(supply)
  }

  days.tomorrow.supply_after(todays)
}
