// Dairies that the server's tests of plans start from, and orders to draw for them.
import server/scenarios { Reply }
import ./batches { Draw, NewBatch }
import ./core/goal { Allowance }
import ./core/milk { Kg, Percent }
import ./core/samples { LeftoverKg, MilkFat, Morning, OrderKg, SmallKg, SomeKg }
import ./plan_scene { Line, post_step, put_plan, read_plan, shortfalls, steps_in, summary }
import ./scene {
  allow, fill, held, new_product, new_tank, read_gauge, test_tank, today, tomorrow, with_server,
}

// Tank 1 has ten tonnes of milk, which would give one of cream. The products are whole milk,
// semi-skimmed and cream.
pub fn with_usual_dairy(scene: fn()) {
  with_server(() => {
    _ = (new_tank("milk", 20_000), new_tank("skim", 10_000), new_tank("cream", 2_000))
    _ = (fill(1, 10_000, "4.045"), ["3.5", "1.7", "40"].map(fat => new_product(fat)))
    scene()
  })
}

// The silos are tanks 1 and 4. Each is given as its kilograms and its percentage of fat.
pub fn with_silos(skim_kg: Int, cream_kg: Int, silos: [(Int, Str)], scene: fn()) {
  with_server(() => {
    _ = (new_tank("milk", 20_000), new_tank("skim", skim_kg), new_tank("cream", cream_kg))
    _ = new_tank("milk", 20_000)
    for at, (kg, fat) in silos { _ = fill(1 + 3 * at, kg, fat) }
    scene()
  })
}

// Tank 1 has ten tonnes of milk, and there's room to separate all of it. There are no products.
pub fn with_one_silo(scene: fn()) { with_silos(20_000, 2_000, [(10_000, "4.045")], scene) }

// Today's plan separates tank 1. If it separated tank 4, the skim tank would have no room left for
// tomorrow's.
pub fn with_two_silos(scene: fn()) {
  with_silos(3_000, 2_000, [(6_000, "4.8"), (6_000, "3.3")], () => {
    _ = new_product("12")
    expect summary(put_plan(today, [(1, 1_000)]))[0] == "separate 1721 from 1"
    expect summary(put_plan(tomorrow, [(1, 900)]))[0] == "separate 1548 from 1"
    scene()
  })
}

// ## Drawn dairies

// The kilograms that are ordered of each product.
pub type Wish = (OrderKg, OrderKg, LeftoverKg)

// The silos are tanks 1, 4 and 5.
pub fn with_morning(morning: Morning, room_kg: (SmallKg, SmallKg)?, scene: fn()) {
  with_server(() => {
    for tank in [samples.tank_of(1, :milk, 1_500, 3.917)] + morning.tanks(room_kg) {
      id = new_tank(tank.kind.name, tank.capacity / 1_000)
      if milk.as_percent(tank.contents.fat, tank.contents.grams) is some(fat) {
        _ = fill(id, tank.contents.grams / 1_000, "{fat}")
      }
    }

    _ = ["3.5", "0.1", "38"].map(fat => new_product(fat))
    scene()
  })
}

pub type Silo = Int where 4 <= it <= 5

// The silos differ in richness and the skim tank is small, so it matters which is separated.
pub data TightDairy {
  rich: RichFat,
  lean: LeanFat,
  skim_room: SmallKg,
  wish: (OrderKg, OrderKg, SmallKg),
}

pub type RichFat = Int where 4_500 <= it <= 6_000
pub type LeanFat = Int where 3_000 <= it <= 4_000

pub fn with_tight_days(dairy: TightDairy, scene: fn(Wish)) {
  silos: [(SomeKg, MilkFat); 2] = [(5_000, dairy.rich), (5_000, dairy.lean)]
  morning = Morning { skim: (0, none), cream: (0, none), silos }
  with_morning(morning, (dairy.skim_room, 200), () => {
    scene((dairy.wish.0, dairy.wish.1, dairy.wish.2 / 4))
  })
}

// Puts the plan, cut down by its shortfalls until it's accepted. Returns the orders and the plan.
pub fn put_what_can_be_made(day: Str, wish: Wish) -> (List<Line>, Reply)? {
  var orders: List<Line> = [(1, wish.0), (2, wish.1), (3, wish.2)]
  loop {
    orders.retain(order => order.1 > 0)
    if orders.is_empty() { return none }
    reply = put_plan(day, orders)
    if reply.status() == 200 { return (orders, reply) }
    for found in shortfalls(reply) {
      for edit order in orders {
        if order.0 == found.product_id { order.1 -= found.short_kg.units.ceil_div(1_000) }
      }
    }
  }
}

pub type AllowedUnits = Int where 0 <= it <= 5_000

pub fn allow_each(allowed: [AllowedUnits]) {
  for at, units in allowed { allow(at + 1, Allowance.units(units)) }
}

// Cuts each order that takes several batches, so that its last is only a kilogram or so.
pub fn with_small_last_batches(orders: [Line], plan: Reply) -> List<Line> {
  orders.map(((id, kg)) => {
    sizes = steps_in(plan).filter_map(step => {
      :batch(batch) = step else return none
      if batch.product_id == id { some(batch.draws.sum(draw => draw.kg.units)) } else { none }
    })

    (id, if sizes.size > 1 { sizes[..sizes.size - 1].sum() / 1_000 + 1 } else { kg })
  })
}

pub type Change =
  | gauge(OrderKg)
  | sample(MilkFat)
  | batch(SmallKg)
  | unloading(OrderKg, MilkFat)  // Always into tank 1.
  | next_step                    // Of today's plan.

// Changes what's in the silo. Returns the movement's id, unless there's none.
pub fn make(change: Change, silo: Int) -> Int? {
  reply = match change {
    // A tank that's empty in the books can't be read as holding anything.
    :gauge(_) if held(silo).0 == "0.000" => return none
    :gauge(kg) => return read_gauge(silo, kg)
    :sample(fat) => test_tank(silo, "{Percent.units(fat)}")
    :batch(kg) => post_step(:batch(NewBatch {
      product_id: 1,
      draws: [Draw { tank_id: silo, kg: Kg.units(kg * 1_000) }],
    }))
    :unloading(kg, fat) => fill(1, kg, "{Percent.units(fat)}")
    :next_step => {
      plan = read_plan(today)
      if plan.status() == 404 { return none }
      post_step(try steps_in(plan).first())
    }
  }

  if reply.status() == 201 { reply.int_at("id") } else { none }
}
