// Tanks, orders and an operator for the tests of planning.
import time { Date }
import ./blend { Order }
import ./loads { Load, Supply }
import ./milk { Analysis, Grams, Percent }
import ./movement { Flow, Movement }
import ./planner
import ./schedule { Separator, Step }
import ./tank { Kind, Tank }

pub const usual = Separator {
  skim_tank_id: 2,
  skim_fat_percent: 0.05,
  cream_tank_id: 3,
  cream_fat_percent: 40,
}

pub fn tank_of(
  id: Int,
  kind: Kind,
  kg: Int,
  fat_percent: Percent,
  capacity_kg: Int = 1_000_000,
) -> Tank {
  contents = Analysis { fat_percent, protein_percent: 0 }.of_mass(kg * 1_000)
  Tank { id, kind, capacity: capacity_kg * 1_000, contents }
}

pub fn order_of(kg: Int, fat_percent: Percent) -> Order {
  Order { product_id: fat_percent.units, grams: kg * 1_000, fat_percent }
}

// Each order is for a product of its own, even if two have the same fat.
pub fn orders_of(wanted: [(Int, Percent)]) -> List<Order> {
  List.filled_by(wanted.size, i => Order { ..order_of(wanted[i].0, wanted[i].1), product_id: i })
}

// What's left of an order that's been started.
pub fn part_of(kg: Int, fat_percent: Percent) -> Order {
  Order { ..order_of(kg, fat_percent), is_part: true }
}

pub fn load_of(farm: Str, kg: Int, fat_percent: Percent, tank_id: Int = 1) -> Load {
  day = Date { year: 2027, month: 3, day: 1 }
  Load { day, farm, grams: kg * 1_000, fat_percent, tank_id }
}

// A kilogram of this milk gives 100 g of cream and 900 g of skim.
pub const silo = tank_of(1, :milk, 10_000, 4.045)
pub const no_skim = tank_of(2, :skim, 0, 0)
pub const no_cream = tank_of(3, :cream, 0, 0)

// ## Drawn dairies

pub type SomeKg = Int where 0 <= it <= 5_000
pub type MilkFat = Int where 2_000 <= it <= 7_000
pub type LeftoverKg = Int where 0 <= it <= 400
pub type OrderKg = Int where 1 <= it <= 2_000
pub type SmallKg = Int where 20 <= it <= 200
pub const usual_fats: [Percent] = [0.05, 0.1, 1.7, 3.5, 4.045, 35, 40]
pub type WhichFat = Int where 0 <= it < 7
pub type SkimFat = Int where 0 <= it <= 500
pub type CreamFat = Int where 3_000 <= it <= 5_000

// The fat of a leftover is none if it's on the separator's setting.
pub data Morning {
  skim: (SomeKg, SkimFat?),
  cream: (LeftoverKg, CreamFat?),
  silos: [(SomeKg, MilkFat); 2],
}

// `room` is what's free in the skim tank, in tens of kilograms, and in the cream tank.
pub fn Morning.tanks(self, room: (SmallKg, SmallKg)? = none) -> List<Tank> {
  (skim_room, cream_room) = if room is some((a, b)) { (Int(a), Int(b)) } else { (10_000, 100_000) }
  [
    tank_of(2, :skim, @skim.0, Percent.units(@skim.1 else 50), @skim.0 + 10 * skim_room),
    tank_of(3, :cream, @cream.0, Percent.units(10 * (@cream.1 else 4_000)), @cream.0 + cream_room),
  ] + List.filled_by(2, i => tank_of(i + 4, :milk, @silos[i].0, Percent.units(@silos[i].1)))
}

// Its kilograms, its fat, and its tank, which may be one of the separator's.
pub type DrawnLoad = (OrderKg, MilkFat, WhichTank)
pub type WhichTank = Int where 2 <= it <= 5

// The silos only take 5,000 kg, so some loads won't fit.
pub fn Morning.supply(self, room: (SmallKg, SmallKg)?, drawn: [DrawnLoad]) -> Supply {
  Supply {
    tanks: @tanks(room)
      .map(tank => if tank.kind == :milk { Tank { ..tank, capacity: 5_000_000 } } else { tank }),
    loads: List.filled_by(drawn.size, i => {
      (kg, fat, tank_id) = drawn[i]
      load_of("Farm {i}", kg, Percent.units(fat), tank_id)
    }),
  }
}

pub fn drawn_orders(wanted: [(OrderKg, WhichFat)]) -> List<Order> {
  orders_of(wanted.map(((kg, fat)) => (Int(kg), usual_fats[fat])))
}

// As much of each order as can be made, which is what a manager asks for after a refusal.
pub fn cut_down(tanks: [Tank], asked: [Order], separator: Separator = usual) -> List<Order> {
  short = planner.make_plan(tanks, asked, separator).unmet
  asked
    .map(order => Order {
      ..order,
      grams: order.grams
        - short.sum(each => if each.product_id == order.product_id { each.grams } else { 0 }),
    })
    .filter(order => order.grams > 0)
}

// ## Following a plan

fn book(edit tanks: Map<Int, Tank>, moved: Movement) {
  expect moved.lost == movement.nothing
  for change in moved.changes {
    tanks[change.tank.id] = Tank { ..change.tank, contents: change.after }
  }
}

fn flow(tanks: Map<Int, Tank>, id: Int, grams: Grams) -> Flow {
  Flow { tank: tanks.get(id) else panic("a step names a real tank"), grams }
}

// Fails if the load doesn't fit.
pub fn unload(edit tanks: Map<Int, Tank>, load: Load, protein_percent: Percent = 3.3) {
  milk = Analysis { fat_percent: load.fat_percent, protein_percent }.of_mass(load.grams)
  book(edit tanks, movement.unload(milk, flow(tanks, load.tank_id, 0).tank))
}

// Books a step as an operator's request would be.
pub fn log(edit tanks: Map<Int, Tank>, step: Step) {
  match step {
    :separate(run) => {
      (skim, cream) = (flow(tanks, 2, run.skim_grams), flow(tanks, 3, run.cream_grams))
      book(
        edit tanks,
        movement.separate(flow(tanks, run.from_tank_id, run.grams), skim, cream, 0.05),
      )
    }
    :blend(made) => {
      moved = movement.pack(made.draws.map(draw => flow(tanks, draw.tank_id, draw.grams)), none)
      expect moved.made.fat == made.milk.fat and moved.made.grams == made.order.grams
      book(edit tanks, moved)
    }
  }
}

// What's left of each order once these steps have been taken.
pub fn left_after(orders: [Order], steps: [Step]) -> List<Order> {
  orders.filter_map(order => {
    made = steps.sum(
      step => if step is :blend(batch) and batch.order.product_id == order.product_id {
        batch.order.grams
      } else {
        0
      }
    )
    if made == order.grams { return none }
    some(Order { ..order, grams: order.grams - made, is_part: made > 0 })
  })
}
