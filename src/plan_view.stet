// A plan as callers see it. A separation or a batch has the very request that an operator sends to
// log it.
import json { Json }
import time { Date }
import ./batches { Draw, NewBatch }
import ./core/day_plan { DayPlan }
import ./core/goal { Progress, left_to_make }
import ./core/loads { Load }
import ./core/milk { Kg, Percent, kg }
import ./core/schedule { Separator, Step }
import ./core/shortfall { Lack, Shortfall }
import ./operations { Separation }
import ./wire { SignedKg }

pub data OrderView {
  product_id: Int,
  fat_percent: Percent,
  kg: Kg,
  made_kg: SignedKg,
  filled: Bool,
}

pub data LoadView { day: Date, farm: Text, kg: Kg, fat_percent: Percent, tank_id: Int }
pub type StepView = delivery(LoadView) | separation(Separation) | batch(NewBatch)
pub StepView is Json

pub data ShortfallView {
  product_id: Int,
  short_kg: Kg,
  lacks: Lack,
  missing_kg: Kg,
  missing_fat_grams: Int,
  excess_fat_grams: Int,
}

pub ShortfallView is Json

pub data PlanView {
  day: Date,
  orders: List<OrderView>,
  separator: Separator?,
  steps: List<StepView>,
  shortfalls: List<ShortfallView>,
  no_room_for: List<Text>?,
}

pub PlanView is Json

// Whether this request, read as its route reads it, is for just that step.
spec fn StepView.logs(self, step: Step) -> Bool {
  match (self, step) {
    (:separation(body), :separate(run)) => body.from_tank_id == run.from_tank_id
      and body.kg.units == run.grams
      and body.skim_tank_id == run.separator.skim_tank_id
      and body.skim_kg.units == run.skim_grams
      and body.skim_fat_percent == run.separator.skim_fat_percent
      and body.cream_tank_id == run.separator.cream_tank_id
      and body.cream_kg.units == run.cream_grams
    (:batch(body), :blend(made)) => body.product_id == made.order.product_id
      and body.packed_kg is none
      and body.replaces is none
      and body.draws.map(draw => (draw.tank_id, draw.kg.units))
        == made.draws.map(draw => (draw.tank_id, Int(draw.grams)))
    else => false
  }
}

spec fn StepView.delivers(self, load: Load) -> Bool {
  self is :delivery(shown)
    and shown.day == load.day
    and shown.farm == load.farm
    and shown.kg.units == load.grams
    and shown.fat_percent == load.fat_percent
    and shown.tank_id == load.tank_id
}

pub spec fn ShortfallView.states(self, found: Shortfall) -> Bool {
  @lacks == found.lacks
    and @missing_kg.units == found.missing_grams
    and @missing_fat_grams == found.missing_fat
    and @excess_fat_grams == found.excess_fat
}

// Whether this has each load that's counted, then every other step in order, and every order that
// they leave unmet.
pub spec fn PlanView.shows(self, planned: DayPlan) -> Bool {
  (loads, plan) = (planned.intake.counted, planned.plan)
  @steps.size == loads.size + plan.schedule.steps.size
    and (every i, load in loads { @steps[i].delivers(load) })
    and (every i, step in plan.schedule.steps { @steps[loads.size + i].logs(step) })
    and @shortfalls.size == plan.unmet.size
    and every i, order in plan.unmet {
      @shortfalls[i].product_id == order.product_id and @shortfalls[i].short_kg.units == order.grams
    }
}

// Whether this says of each order what's really been packed, and whether that fills it.
pub spec fn PlanView.reports(self, orders: [Progress]) -> Bool {
  @orders.size == orders.size and every i, order in orders {
    @orders[i].product_id == order.product_id
      and @orders[i].kg.units == order.grams
      and @orders[i].made_kg.units == order.made_grams
      and @orders[i].filled == order.is_filled()
  }
}

pub fn of(day: Date, orders: [Progress], separator: Separator?, planned: DayPlan) -> PlanView {
  claim result.shows(planned) and result.reports(orders)
  claim every i, found in shortfall.shortfalls(planned, left_to_make(orders), separator) {
    result.shortfalls[i].states(found)
  }

  no_room_for = planned.intake.no_room_for()
  PlanView {
    day,
    orders: orders.map(order => order_view(order)),
    separator,
    steps: planned.intake.counted.map(load => delivery_view(load))
      + planned.plan.schedule.steps.map(step => step_view(step)),
    shortfalls: shortfall.shortfalls(planned, left_to_make(orders), separator)
      .map(each => shortfall_view(each)),
    no_room_for: if no_room_for.is_empty() { none } else { some(no_room_for) },
  }
}

fn order_view(order: Progress) -> OrderView {
  OrderView {
    product_id: order.product_id,
    fat_percent: order.fat_percent,
    kg: kg(order.grams),
    made_kg: SignedKg.units(order.made_grams),
    filled: order.is_filled(),
  }
}

fn delivery_view(load: Load) -> StepView {
  claim result.delivers(load)

  Load { day, farm, grams, fat_percent, tank_id } = load
  :delivery(LoadView { day, farm, kg: kg(grams), fat_percent, tank_id })
}

fn step_view(step: Step) -> StepView {
  claim result.logs(step)

  match step {
    :separate(run) => :separation(Separation {
      from_tank_id: run.from_tank_id,
      kg: kg(run.grams),
      skim_tank_id: run.separator.skim_tank_id,
      skim_kg: kg(run.skim_grams),
      skim_fat_percent: run.separator.skim_fat_percent,
      cream_tank_id: run.separator.cream_tank_id,
      cream_kg: kg(run.cream_grams),
    })
    :blend(made) => :batch(NewBatch {
      product_id: made.order.product_id,
      draws: made.draws.map(draw => Draw { tank_id: draw.tank_id, kg: kg(draw.grams) }),
    })
  }
}

fn shortfall_view(found: Shortfall) -> ShortfallView {
  claim result.states(found)

  ShortfallView {
    product_id: found.unmet.product_id,
    short_kg: kg(found.unmet.grams),
    lacks: found.lacks,
    missing_kg: kg(found.missing_grams),
    missing_fat_grams: found.missing_fat,
    excess_fat_grams: found.excess_fat,
  }
}
