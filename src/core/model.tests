// A slow, plain account of what some milk can be made into. It shares no code with the planner, and
// rounds nothing.
import ./blend { Order }
import ./schedule { Separator }
import ./tank { Tank }

// `fat` is a fraction of the mass.
pub data Lot { grams: F64, fat: F64 }

pub fn lot_in(tank: Tank) -> Lot {
  grams = F64(tank.contents.grams)
  Lot { grams, fat: F64(tank.contents.fat) / max(grams, 1.0) }
}

pub fn lot_for(order: Order) -> Lot {
  Lot { grams: F64(order.grams), fat: F64(order.fat_percent.units) / 100_000.0 }
}

fn total(lots: [Lot], of: fn(Lot) -> F64) -> F64 {
  var sum = 0.0
  for lot in lots { sum += of(lot) }
  sum
}

// The grams of fat by which no blends of this stock can fill these orders, or else zero.
//
// Blending only averages. So for any mark, the orders can't have more fat above it than the stock
// does, nor be short of it by more. If that holds of every mark, some blends fill them.
pub fn miss(stock: [Lot], orders: [Lot]) -> F64 {
  var worst = 0.0
  for mark in stock.map(lot => lot.fat) + orders.map(lot => lot.fat) + [0.0, 1.0] {
    for side in [1.0, -1.0] {
      wanted = total(orders, lot => lot.grams * max(side * (lot.fat - mark), 0.0))
      held = total(stock, lot => lot.grams * max(side * (lot.fat - mark), 0.0))
      worst = max(worst, wanted - held)
    }
  }

  worst
}

// The skim and the cream that this milk gives, or none if it's outside the separator's settings.
fn split(milk: Lot, separator: Separator) -> (Lot, Lot)? {
  lean = F64(separator.skim_fat_percent.units) / 100_000.0
  rich = F64(separator.cream_fat_percent.units) / 100_000.0
  if not lean <= milk.fat <= rich { return none }
  cream = milk.grams * (milk.fat - lean) / (rich - lean)
  (Lot { grams: milk.grams - cream, fat: lean }, Lot { grams: cream, fat: rich })
}

// The most that any plan could have to work with: all of the milk separated, and nothing mixed.
pub fn at_best(tanks: [Tank], separator: Separator) -> List<Lot> {
  tanks.flat_map(tank => {
    if tank.kind == :milk and split(lot_in(tank), separator) is some((skim, cream)) {
      [skim, cream]
    } else {
      [lot_in(tank)]
    }
  })
}

fn mixed(a: Lot, b: Lot) -> Lot {
  grams = a.grams + b.grams
  if grams == 0.0 {
    a
  } else {
    Lot { grams, fat: (a.grams * a.fat + b.grams * b.fat) / grams }
  }
}

// What the tanks hold once this many grams, richest first, have been separated into the two that
// the separator names. Those have to have room.
pub fn after_separating(tanks: [Tank], separator: Separator, grams: Int) -> List<Lot> {
  var lots = Map.of(tanks, tank => (tank.id, lot_in(tank))), left = F64(grams)
  for tank in tanks.filter(tank => tank.kind == :milk).sorted_by(tank => -lot_in(tank).fat) {
    held = lot_in(tank)
    feed = Lot { ..held, grams: min(held.grams, left) }
    (skim, cream) = split(feed, separator) else continue
    left -= feed.grams
    lots[tank.id] = Lot { ..held, grams: held.grams - feed.grams }
    for (id, added) in [(separator.skim_tank_id, skim), (separator.cream_tank_id, cream)] {
      lots[id] = mixed(lots.get(id) else panic("the separator's tanks are there"), added)
    }
  }

  lots.values()
}

// The most grams of skim, or of cream, that any order of the silos gives before the other has
// filled this much room.
pub fn most_output(tanks: [Tank], separator: Separator, of_skim: Bool, room: F64) -> F64 {
  var most = 0.0
  for at, tank in tanks {
    if tank.kind != :milk { continue }
    (skim, cream) = split(lot_in(tank), separator) else continue
    (wanted, other) = if of_skim { (skim.grams, cream.grams) } else { (cream.grams, skim.grams) }
    rest = tanks[..at] + tanks[at + 1..]
    most = max(
      most,
      if other > room {
        wanted * room / other
      } else {
        wanted + most_output(rest, separator, of_skim, room - other)
      },
    )
  }

  most
}

// The grams of fat in the first grams of these lots, or in all of them if that's less.
pub fn fat_in_first(lots: [Lot], grams: F64) -> F64 {
  var left = grams, fat = 0.0
  for lot in lots {
    fat += min(left, lot.grams) * lot.fat
    left -= min(left, lot.grams)
  }

  fat
}
