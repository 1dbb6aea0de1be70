// Helpers for tests that put plans on the real server, read them and follow them.
import json
import server/scenarios { Reply, TestClient }
import ./core/milk { Kg }
import ./core/samples { usual }
import ./core/schedule { Separator }
import ./plan_view { LoadView, ShortfallView, StepView }
import ./scene { collect, enter_test, manager, today, tomorrow, unload_into }

// ## Putting a plan

// A product and its kilograms.
pub type Line = (Int, Int)

pub fn plan_body(orders: [Line], separator: Separator? = usual) -> Text {
  lines = orders.map(((id, kg)) => json.object().int("product_id", id).int("kg", kg).finish())
  setting = if separator is some(settings) { ",\"separator\":{json.encode(settings)}" } else { "" }
  "\{\"orders\":[{lines.join(",")}]{setting}}"
}

pub fn put_plan(
  day: Str,
  orders: [Line],
  separator: Separator? = usual,
  by: TestClient = manager(),
) -> Reply {
  by.put("/plans/{day}", plan_body(orders, separator))
}

pub fn delete_plan(day: Str, by: TestClient = manager()) -> Reply { by.delete("/plans/{day}") }

// The shortfalls of today's plan for just this order, which has to be refused.
pub fn refusal_of(product_id: Int, kg: Int) -> Text {
  reply = put_plan(today, [(product_id, kg)])
  expect reply.status() == 409
  reply.json_at("shortfalls")
}

// ## Reading a plan

pub fn read_plan(day: Str, by: TestClient = manager()) -> Reply { by.get("/plans/{day}") }
pub fn read_both() -> List<Reply> { [today, tomorrow].map(day => read_plan(day)) }

pub fn is_good(plan: Reply) -> Bool { plan.status() == 200 and plan.json_at("shortfalls") == "[]" }

pub fn steps_in(plan: Reply) -> List<StepView> {
  json.decode<List<StepView>>(plan.json_at("steps"))
}

pub fn plain(kg: Kg) -> Text { kg.text().without_trailing_zeros() }

// A few words for each step, and then for each shortfall.
pub fn summary(reply: Reply) -> List<Text> {
  steps_in(reply).map(step => match step {
    :delivery(load) => load.farm
    :separation(run) => "separate {plain(run.kg)} from {run.from_tank_id}"
    :batch(batch) => batch.draws.map(draw => "pack {plain(draw.kg)} from {draw.tank_id}").join(", ")
  }) + shortfalls(reply).map(each => "short {plain(each.short_kg)}")
}

pub fn shortfalls(reply: Reply) -> List<ShortfallView> {
  json.decode<List<ShortfallView>>(reply.json_at("shortfalls"))
}

// The JSON of a plan's only shortfall.
pub fn only_shortfall(
  product_id: Int,
  kg: Int,
  lacks: Str,
  missing_fat: Int = 0,
  excess_fat: Int = 0,
) -> Text {
  "[\{\"product_id\":{product_id},\"short_kg\":{kg}.000,\"lacks\":\"{lacks}\",\"missing_kg\":0.000,"
    + "\"missing_fat_grams\":{missing_fat},\"excess_fat_grams\":{excess_fat}}]"
}

pub fn filled(reply: Reply) -> List<Bool> {
  json.parse(reply.body).at("orders").items().map(order => order.at("filled").bool())
}

// ## Following a plan

// Collects and tests the load just as it was counted, unless that's been done, and unloads it.
fn deliver(load: LoadView) -> Reply {
  listed = json.parse(scene.read_deliveries("{load.day}").body)
  delivery = listed.at("deliveries")
      .items()
      .first_where(each => each.at("farm").text() == load.farm)
    else panic("a step is for a real delivery")
  id = delivery.at("collection_id").opt_int() else collect(load.farm, load.kg.units / 1_000)
  enter_test(id, "{load.fat_percent}")
  unload_into(manager(), id, load.tank_id)
}

// The books may refuse it.
pub fn post_step(step: StepView) -> Reply {
  match step {
    :delivery(load) => deliver(load)
    :separation(run) => manager().post("/separations", json.encode(run))
    :batch(batch) => manager().post("/batches", json.encode(batch))
  }
}

pub fn log_step(step: StepView) { expect post_step(step).status() == 201 }

// As an operator with a printed list would, who doesn't read the plan again.
pub fn log_all(printed: Reply) {
  for step in steps_in(printed) { log_step(step) }
}

// Logs the first of today's steps this many times, each from a new read.
pub fn log_next(count: Int) {
  for _ in 0..count { log_step(steps_in(read_plan(today))[0]) }
}

// Goes on like that until today's plan has no steps. `meanwhile` runs before each read.
pub fn finish_today(meanwhile: fn()) {
  loop {
    meanwhile()
    log_step(steps_in(read_plan(today)).first() else return)
  }
}

// Logs a good plan's steps. Before each, a read has to show just those that are left, and
// `meanwhile` runs.
pub fn follow(day: Str, shown: Reply, meanwhile: fn()) {
  steps = steps_in(shown)
  for done in 0..=steps.size {
    plan = read_plan(day)
    expect is_good(plan) and steps_in(plan) == steps[done..]
    meanwhile()
    if done < steps.size { log_step(steps[done]) }
  }
}

// Follows the plan, and expects that each order was made in full, within its batches' rounding, and
// that nothing was lost.
pub fn make_in_full(day: Str, orders: [Line], accepted: Reply, meanwhile: fn()) {
  follow(day, accepted, meanwhile)
  steps = steps_in(accepted)
  report = manager().get("/report")
  expect report.json_at("losses") == "[]" and report.int_at("giveaway.size") == orders.size
  for at in 0..orders.size {
    id = report.int_at("giveaway.{at}.product_id")
    draws = steps.sum(step => if step is :batch(batch) and batch.product_id == id {
      batch.draws.size
    } else {
      0
    })

    expect orders.any(
      order => order.0 == id and report.json_at("giveaway.{at}.kg") == "{order.1}.000"
    )
    expect report.int_at("giveaway.{at}.given_away_fat_grams")
        + report.int_at("giveaway.{at}.missing_fat_grams")
      <= draws
  }
}

// Tomorrow's plan has to read just as it did.
pub fn expect_tomorrow(promised: Reply) { expect read_plan(tomorrow).body == promised.body }
