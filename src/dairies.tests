// Dairies that the server's tests of plans start from, and orders to draw for them.
import server/scenarios { Reply }
import ./batches { Draw, NewBatch }
import ./core/milk { Kg, Percent }
import ./core/samples { LeftoverKg, MilkFat, Morning, OrderKg, SmallKg }
import ./plan_scene { Line, post_step, put_plan, read_plan, shortfalls, steps_in }
import ./scene { fill, new_product, new_tank, read_gauge, test_tank, today, with_server }

// ## Drawn dairies

// The silos are tanks 1, 4 and 5.
pub fn with_morning(morning: Morning, room_kg: (SmallKg, SmallKg)?, scene: fn()) {
  with_server(() => {
    for tank in [samples.tank_of(1, :milk, 1_500, 3.917)] + morning.tanks(room_kg) {
      id = new_tank(tank.kind.name, tank.capacity / 1_000)
      if milk.as_percent(tank.contents.fat, tank.contents.grams) is some(fat) {
        _ = fill(id, tank.contents.grams / 1_000, "{fat}")
      }
    }

    _ = ["3.5", "0.1", "38"].map(fat => new_product(fat))
    scene()
  })
}

pub type Wish = (OrderKg, OrderKg, LeftoverKg)

// Puts the plan, cut down by its shortfalls until it's accepted. Returns the orders and the plan.
pub fn put_what_can_be_made(day: Str, wish: Wish) -> (List<Line>, Reply)? {
  var orders: List<Line> = [(1, wish.0), (2, wish.1), (3, wish.2)]
  loop {
    orders.retain(order => order.1 > 0)
    if orders.is_empty() { return none }
    reply = put_plan(day, orders)
    if reply.status() == 200 { return (orders, reply) }
    for found in shortfalls(reply) {
      for edit order in orders {
        if order.0 == found.product_id { order.1 -= found.short_kg.units.ceil_div(1_000) }
      }
    }
  }
}

pub type AllowedUnits = Int where 0 <= it <= 5_000

// Cuts each order that takes several batches, so that its last is only a kilogram or so.
pub fn with_small_last_batches(orders: [Line], plan: Reply) -> List<Line> {
  orders.map(((id, kg)) => {
    sizes = steps_in(plan).filter_map(step => {
      :batch(batch) = step else return none
      if batch.product_id == id { some(batch.draws.sum(draw => draw.kg.units)) } else { none }
    })

    (id, if sizes.size > 1 { sizes[..sizes.size - 1].sum() / 1_000 + 1 } else { kg })
  })
}

pub type Change =
  | gauge(OrderKg)
  | sample(MilkFat)
  | batch(SmallKg)
  | unloading(OrderKg, MilkFat)  // Always into tank 1.
  | next_step                    // Of today's plan.

// Changes what's in the silo. Returns the movement's id, unless there's none.
pub fn make(change: Change, silo: Int) -> Int? {
  reply = match change {
    :gauge(kg) => return read_gauge(silo, kg)
    :sample(fat) => test_tank(silo, "{Percent.units(fat)}")
    :batch(kg) => post_step(:batch(NewBatch {
      product_id: 1,
      draws: [Draw { tank_id: silo, kg: Kg.units(kg * 1_000) }],
    }))
    :unloading(kg, fat) => fill(1, kg, "{Percent.units(fat)}")
    :next_step => {
      plan = read_plan(today)
      if plan.status() == 404 { return none }
      post_step(try steps_in(plan).first())
    }
  }

  if reply.status() == 201 { reply.int_at("id") } else { none }
}
