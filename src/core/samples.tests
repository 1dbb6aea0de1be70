// Tanks and orders for the tests of planning.
import ./blend { Order }
import ./milk { Analysis, Percent }
import ./schedule { Separator }
import ./tank { Kind, Tank }

pub const usual = Separator {
  skim_tank_id: 2,
  skim_fat_percent: 0.05,
  cream_tank_id: 3,
  cream_fat_percent: 40,
}

pub fn tank_of(
  id: Int,
  kind: Kind,
  kg: Int,
  fat_percent: Percent,
  capacity_kg: Int = 1_000_000,
) -> Tank {
  contents = Analysis { fat_percent, protein_percent: 0 }.of_mass(kg * 1_000)
  Tank { id, kind, capacity: capacity_kg * 1_000, contents }
}

pub fn order_of(kg: Int, fat_percent: Percent) -> Order {
  Order { product_id: fat_percent.units, grams: kg * 1_000, fat_percent }
}

// What's left of an order that's been started.
pub fn part_of(kg: Int, fat_percent: Percent) -> Order {
  Order { ..order_of(kg, fat_percent), is_part: true }
}

// A kilogram of this milk gives 100 g of cream and 900 g of skim.
pub const silo = tank_of(1, :milk, 10_000, 4.045)
pub const no_skim = tank_of(2, :skim, 0, 0)
pub const no_cream = tank_of(3, :cream, 0, 0)
