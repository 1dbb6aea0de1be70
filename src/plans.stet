// The production plan for today or tomorrow. Only its orders are saved. Its steps are worked out
// whenever it's read, from what the tanks hold then, so they're never out of date.
import error
import json { Json }
import sql { Row }
import time { Date }
import server/db { Tx }
import server/http { SignedIn, Staff }
import server/verbs { Verbs }
import ./access
import ./batches
import ./books
import ./calendar
import ./core/planner { Plan }
import ./core/schedule { Separator }
import ./core/tank { Kind, Tank }
import ./plan_view { PlanView, Progress }
import ./products
import ./wire { PositiveKg }

const max_orders = 100

pub fn add_routes(edit router: http.Router<Text>) {
  router.with(http.Options { cpu: 10s }, group => {
    group.query("GET /plans/:day", show_plan)
    group.change("PUT /plans/:day", set_plan, key: :ignored)
  })

  router.change("DELETE /plans/:day", drop_plan)
}

data NewOrder { product_id: Int, kg: PositiveKg }
type NewOrders = List<NewOrder> where 1 <= it.size <= max_orders
data NewPlan is Json { orders: NewOrders, separator: Separator? = none }

data SavedOrder is Row { day: Date, position: Int, product_id: Int, grams: Int }
data SavedSeparator is Row { day: Date, separator: Separator }

// A refusal is rolled back, so the day keeps any plan that it had.
fn set_plan(manager: Staff<Text>, edit tx: Tx, day: Date, new: NewPlan) -> http.Response {
  today = calendar.day_of(Clock.now())
  check_day(day, today)
  if Set.of(new.orders.map(order => order.product_id)).size < new.orders.size {
    fail error.bad_request("A product is ordered twice.", code: "same_product")
  }

  for order in new.orders { _ = products.find(edit tx, order.product_id) }
  _ = clear(manager, edit tx, day)
  saved = List.filled_by(new.orders.size, position => {
    order = new.orders[position]
    SavedOrder { day, position, product_id: order.product_id, grams: order.kg.units }
  })

  _ = tx.insert_all(access.orders_for(manager), saved)
  if new.separator is some(separator) {
    check_outlet(edit tx, separator.skim_tank_id, :skim)
    check_outlet(edit tx, separator.cream_tank_id, :cream)
    tx.insert(access.separators_for(manager), SavedSeparator { day, separator })
  }

  reply_to_new_plan(work_out(edit tx, day, today))
}

fn reply_to_new_plan(plan: PlanView) -> http.Response {
  claim (result.status == 200) == plan.shortfalls.is_empty()

  if plan.shortfalls.is_empty() { return http.json(200, json.encode(plan)) }
  refusal = json.object()
    .text("error", "The milk, skim and cream can't fill every order.")
    .text("code", "shortfall")
    .put("shortfalls", plan.shortfalls)

  http.json(409, refusal.finish())
}

// The milk for any later day isn't in the tanks yet.
fn check_day(day: Date, today: Date) {
  if not 0 <= time.days_between(today, day) <= 1 {
    fail error.conflict("A plan is for today or tomorrow.", code: "wrong_day")
  }
}

fn check_outlet(edit tx: Tx, tank_id: Int, kind: Kind) {
  if books.find_tank(edit tx, tank_id).kind != kind {
    fail error.conflict("Tank {tank_id} isn't a {kind} tank.", code: "wrong_tank")
  }
}

// Returns false if the day had no plan.
fn clear(manager: Staff<Text>, edit tx: Tx, day: Date) -> Bool {
  tx.execute("delete from {access.separators_for(manager)} where day = {day}")
  tx.execute_and_count("delete from {access.orders_for(manager)} where day = {day}") > 0
}

fn drop_plan(manager: Staff<Text>, edit tx: Tx, day: Date) {
  if not clear(manager, edit tx, day) { fail error.not_found() }
}

fn show_plan(_: SignedIn<Text>, edit tx: Tx, day: Date) -> PlanView {
  today = calendar.day_of(Clock.now())
  check_day(day, today)
  plan = work_out(edit tx, day, today)
  if plan.orders.is_empty() { fail error.not_found("That day has no plan.") }
  plan
}

// Tomorrow gets what today's plan will leave, so that no milk is promised twice.
fn work_out(edit tx: Tx, day: Date, today: Date) -> PlanView {
  var tanks = tx.all<Tank>("select * from {access.tanks()} order by id")
  if day > today { tanks = load(edit tx, today).plan(tanks).schedule.tanks }
  wanted = load(edit tx, day)
  plan_view.of(day, wanted.orders, wanted.separator, wanted.plan(tanks))
}

data Wanted { orders: List<Progress>, separator: Separator? }

fn Wanted.plan(self, tanks: [Tank]) -> Plan {
  planner.make_plan(tanks, @orders.filter_map(order => order.left_to_make()), @separator)
}

fn load(edit tx: Tx, day: Date) -> Wanted {
  orders = tx.all<Progress>("""
    select plan_order.product_id, product.fat_percent, plan_order.grams,
      coalesce(made.grams, 0)::bigint as made_grams
    from {access.orders()} join {access.products()} on product.id = plan_order.product_id
      left join (
        select product_id, sum(grams) as grams from (select * from {batches.all()}) batch
        where day = {day} group by product_id
      ) made on made.product_id = plan_order.product_id
    where plan_order.day = {day} order by plan_order.position
    """)

  Wanted {
    orders,
    separator: tx.one<Separator>("select * from {access.separators()} where day = {day}"),
  }
}
