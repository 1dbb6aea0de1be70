// What's still to be made on a day, and which orders count as filled with a little unpacked.
import ./blend { Order }
import ./milk { Grams, Percent, whole_units }
import ./schedule { Separator }

// How much of an order may be left unpacked, since a little of every batch stays in the pipes.
pub type Allowance = Decimal(3) where 0 <= it <= 5

// An order, and how much of its product has been packed that day.
pub data Progress {
  product_id: Int,
  fat_percent: Percent,
  allowance: Allowance,
  grams: Grams,
  made_grams: Int,
}

pub fn Progress.is_filled(self) -> Bool {
  claim result == (@made_grams * 100_000 >= @grams * (100_000 - @allowance.units))

  // No customer is left more than a twentieth short, or short at all of a product with no
  // allowance.
  claim if result {
    20 * @made_grams >= 19 * @grams and (@allowance > 0 or @made_grams >= @grams)
  }

  @made_grams >= @grams or (@grams - @made_grams) * whole_units <= @grams * @allowance.units
}

fn Progress.unpacked(self) -> Order? {
  claim match result {
    some(left) => left.product_id == @product_id
      and left.fat_percent == @fat_percent
      and left.grams > 0
      and left.grams + @made_grams == @grams
      and left.is_part == (left.grams < @grams)
    none => @made_grams >= @grams
  }

  if @made_grams >= @grams { return none }
  Order {
    product_id: @product_id,
    grams: @grams - @made_grams,
    fat_percent: @fat_percent,
    is_part: @made_grams > 0,
  }
}

// All that's unpacked of each order that isn't filled.
pub fn left_to_make(orders: [Progress]) -> List<Order> {
  claim every order in orders {
    order.is_filled() or (order.unpacked() is some(left) and result.has(left))
  }

  claim every left in result {
    orders.any(order => not order.is_filled() and order.unpacked() == left)
  }

  orders.filter_map(order => if order.is_filled() { none } else { order.unpacked() })
}

// The little that's unpacked of each order that only its allowance fills.
fn let_off(orders: [Progress]) -> List<Order> {
  claim every left in result {
    orders.any(order => order.is_filled() and order.unpacked() == left)
  }

  orders.filter_map(order => if order.is_filled() { order.unpacked() } else { none })
}

// A plan has to make all of `orders`, or report it as short. It needn't make any of `let_off`, and
// none of that is ever short. But it may have a batch for one, which other steps depend on.
pub data Goal { orders: List<Order>, let_off: List<Order> = [], separator: Separator? }

pub fn Goal.new(ordered: [Progress], separator: Separator?) -> Goal {
  Goal { orders: left_to_make(ordered), let_off: let_off(ordered), separator }
}

// All that a plan may pack.
pub fn Goal.unpacked(self) -> List<Order> { @orders + @let_off }
