// The production plan for today or tomorrow. Its steps are worked out whenever it's read, from what
// the tanks hold then and the loads that are still to come, so they're never out of date. While
// a list that was shown as good is followed exactly, they stay good.
//
// A request gathers its facts (plan_facts.stet), works out what they come to (plan_outcome.stet),
// and saves what it has to, unless another has overtaken it (plan_races.stet).
import error
import format { Flat }
import json { Json }
import time { Date }
import server/db { Tx }
import server/http { SignedIn, Staff }
import server/verbs { Verbs }
import ./core/schedule { Separator }
import ./core/two_days { TwoDays }
import ./plan_facts { Question }
import ./plan_orders { OrderLine, Wanted }
import ./plan_outcome { Outcome }
import ./plan_races { Overtaken }
import ./plan_view { PlanView, ShortfallView }

const max_orders = 100

// The largest plan takes seconds to work out, so that's done outside any transaction.
pub fn add_routes(edit router: http.Router<Text>) {
  // A read may save steps, but is of no use once its client has gone.
  router.with(http.Options { cpu: 60s, time_limit: 2m, cancel_on_disconnect: true }, group => {
    group.write("GET /plans/:day", show_plan)
  })

  // A refusal may take twenty more searches, to say how much more milk would do.
  router.with(http.Options { cpu: 60s, time_limit: 2m }, group => {
    group.write("PUT /plans/:day", set_plan)
  })

  router.change("DELETE /plans/:day", drop_plan)
}

type NewOrders = List<OrderLine> where 1 <= it.size <= max_orders
data NewPlan is Json { orders: NewOrders, separator: Separator? = none }
data AcceptedView is Json { plan: Flat<PlanView>, tomorrow_shortfalls: List<ShortfallView>? }

// If the plan is refused, the day keeps any that it had.
fn set_plan(manager: Staff<Text>, request: http.Request, day: Date, new: NewPlan) -> http.Response {
  claim before plan_orders.save(_, _, _, _, saved, _) {
    last work_out(_, _) returned outcome
      and outcome.view.shortfalls.is_empty()
      and saved == outcome.list
  }

  if Set.of(new.orders.map(order => order.product_id)).size < new.orders.size {
    fail error.bad_request("A product is ordered twice.", code: "same_product")
  }

  wanted = Wanted { orders: new.orders, separator: new.separator, is_being_put: true }
  var question = Question { date: day, new: wanted }
  loop {
    (days, outcome) = answer(request, edit question)
    if not outcome.view.shortfalls.is_empty() { return refusal(outcome) }
    db.transaction(tx => {
      // Of two days that are put at once, one has to allow for the other.
      _ = plan_races.check_orders(edit tx, days.other_day())
      plan_races.keep(edit tx, outcome.showings)
      plan_orders.save(manager, edit tx, day, wanted, outcome.list, outcome.starts_from)
    }) catch Overtaken(_) {
      continue
    }

    Outcome { view, tomorrow_shortfalls, .. } = take outcome
    return http.json(200, json.encode(AcceptedView { plan: Flat(view), tomorrow_shortfalls }))
  }
}

data Refusal is Json {
  error: Text,
  code: Text,
  shortfalls: List<ShortfallView>,
  no_room_for: List<Text>?,
  more_milk_kg: Int?,
}

fn refusal(outcome: Outcome) -> http.Response {
  body = Refusal {
    error: "The milk, skim and cream can't fill every order.",
    code: "shortfall",
    shortfalls: outcome.view.shortfalls,
    no_room_for: outcome.view.no_room_for,
    more_milk_kg: outcome.more_milk_kg,
  }

  http.json(409, json.encode(body))
}

fn show_plan(_: SignedIn<Text>, request: http.Request, day: Date) -> PlanView {
  claim plan_orders.save never called and plan_orders.clear never called
  claim if succeeds {
    last work_out(_, _) returned outcome
      and result == outcome.view
      and (outcome.showings.is_empty() or last plan_races.keep(_, outcome.showings) returned _)
  }

  var question = Question { date: day }
  loop {
    (_, outcome) = answer(request, edit question)
    if not outcome.showings.is_empty() {
      db.transaction(tx => plan_races.keep(edit tx, outcome.showings)) catch Overtaken(_) {
        continue
      }
    }

    return outcome.view
  }
}

fn drop_plan(manager: Staff<Text>, edit tx: Tx, day: Date) {
  if not plan_orders.clear(manager, edit tx, day) { fail error.not_found() }
}

// Works the plan out, and does so again for as long as it finds older lists that could fit.
fn answer(request: http.Request, edit question: Question) -> (TwoDays, Outcome) {
  loop {
    days = db.snapshot(tx => question.gather(edit tx))
    if not days.asked_day().has_plan() { fail error.not_found("That day has no plan.") }
    outcome = work_out(request, days)
    if not question.finds_more(outcome.lookups) { return (days, outcome) }
  }
}

fn work_out(request: http.Request, days: TwoDays) -> Outcome {
  claim if succeeds and plan_outcome.of(days) returns outcome { identical(result, outcome) }

  request.compute(() => plan_outcome.of(days))
}
