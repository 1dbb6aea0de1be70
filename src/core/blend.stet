// Finds the draws that make one product.
//
// Picture all of the milk laid out in a line, from the leanest tank to the richest. A blend is one
// unbroken stretch of that line, which is slid along until it has the right fat. That takes the
// milk that's nearest to the target, and saves the leanest and the richest. So serving one order
// never spoils a later one that some other blend would have left within reach.
import ./extremes { fat_up_to, is_lined_up, least_fat, mass_of, most_fat, rounds }
import ./milk { Grams, Milk, Percent, max_grams, no_milk, percent_of }
import ./search { turning_point }
import ./tank { Tank, finds_each, have_own_ids, order_is_ignored, tank_in }

// `is_part` means that some of the order is already in other batches, packed or planned.
pub data Order { product_id: Int, grams: Grams, fat_percent: Percent, is_part: Bool = false }

pub fn Order.fat(self) -> Grams { percent_of(@grams, @fat_percent) }

pub fn Order.is_among(self, orders: [Order]) -> Bool {
  orders.any(other => other.product_id == @product_id)
}

pub data Draw { tank_id: Int, grams: Grams }
pub data Blend { order: Order, draws: List<Draw>, milk: Milk }

// Each draw's fat is rounded, so a blend may be off by a gram for each.
fn Blend.is_on_target(self) -> Bool {
  @milk.grams == @order.grams and (@milk.fat - @order.fat()).abs() <= @draws.size
}

// The draws add up to the order, and the fat is right to a gram for each draw, and half a gram.
pub spec fn Blend.fills_its_order(self) -> Bool {
  @draws.sum(draw => draw.grams) == @order.grams
    and @milk.grams == @order.grams
    and (@milk.fat * 100_000 - @order.grams * @order.fat_percent.units).abs()
      <= @draws.size * 100_000 + 50_000
}

pub spec fn held(tanks: [Tank], id: Int) -> Int {
  tanks.sum(tank => if tank.id == id { tank.contents.grams } else { 0 })
}

pub spec fn drawn(draws: [Draw], id: Int) -> Int {
  draws.sum(draw => if draw.tank_id == id { draw.grams } else { 0 })
}

pub spec fn Draw.milk(self, tanks: [Tank]) -> Milk { tank_in(tanks, @tank_id).divided(@grams).0 }

// Whether the blend is just what its draws take from the first tanks, and the second are just what
// they leave.
pub spec fn Blend.leads(self, before: [Tank], after: [Tank]) -> Bool {
  (every draw in @draws {
    0 < draw.grams <= tank_in(before, draw.tank_id).contents.grams
  })
    and (every i in 0..@draws.size, j in 0..i { @draws[i].tank_id != @draws[j].tank_id })
    and @milk.fat == @draws.sum(draw => draw.milk(before).fat)
    and @milk.protein == @draws.sum(draw => draw.milk(before).protein)
    and have_own_ids(after)
    and every id: Int {
      tank_in(after, id) == tank_in(before, id).less(drawn(@draws, id))
    }
}

// A blend, and the tanks after it's been drawn.
pub data Mix { blend: Blend, left: List<Tank> }

pub spec fn Mix.comes_from(self, tanks: [Tank]) -> Bool {
  (every id: Int { held(@left, id) == held(tanks, id) - drawn(@blend.draws, id) })
    and @blend.milk.grams == @blend.draws.sum(draw => draw.grams)
    and @blend.milk.fat + @left.sum(tank => tank.contents.fat)
      == tanks.sum(tank => tank.contents.fat)
}

// Draws the stretch that begins `start` grams along the line. It's short if the line ends first.
fn stretch(line: [Tank], order: Order, start: Int) -> Mix {
  claim result.comes_from(line) and result.blend.order == order
  claim if have_own_ids(line) { result.blend.leads(line, result.left) }
  claim if start >= 0 {
    rounds(result.blend.milk.fat, fat_along(line, start, order.grams), line.size + 2)
  }

  prove if have_own_ids(line) {
    every each in line { tank_in(line, each.id) == each }
  } by {
    finds_each(line)
  }

  var left = List<Tank>(), draws = List<Draw>(), blended = no_milk, ahead = start
  for at, tank in line {
    invariant left.size == at and ahead == start - mass_of(line[..at])
    invariant every id: Int { held(left, id) == held(line[..at], id) - drawn(draws, id) }
    invariant blended.grams == draws.sum(draw => draw.grams)
    invariant blended.fat + left.sum(each => each.contents.fat)
      == line[..at].sum(each => each.contents.fat)
    invariant if have_own_ids(line) { is_drawn_so_far(line, left, draws, blended) }
    invariant if start >= 0 {
      off = blended.fat * 1_000_000_000 - fat_along(line[..at], start, order.grams)
      blended.grams == min(max(-ahead, 0), order.grams)
        and -at * 500_000_000 <= off <= at * 500_000_000 + blended.grams
    }

    var after = tank
    wanted = min(tank.contents.grams - max(ahead, 0), order.grams - blended.grams)
    prove if have_own_ids(line) { drawn(draws, tank.id) == 0 }
    prove if start >= 0 {
      fat_along(line[..at + 1], start, order.grams)
        == fat_along(line[..at], start, order.grams) + max(wanted, 0) * richness(tank.contents)
    }

    if wanted > 0 {
      proof draw_is_near_richness(tank.contents, wanted)
      blended = blended.plus(after.draw(wanted))
      draws.push(Draw { tank_id: tank.id, grams: wanted })
    }

    ahead -= tank.contents.grams
    left.push(after)
  }

  prove if have_own_ids(line) {
    every i in 0..line.size { left[i].id == line[i].id }
  }

  prove if have_own_ids(line) {
    every id: Int {
      tank_in(left, id) == tank_in(line, id).less(drawn(draws, id))
    }
  }

  Mix { blend: Blend { order, draws, milk: blended }, left }
}

// In billionths.
pub fn richness(of: Milk) -> Int {
  claim of.grams == 0 or result * of.grams <= of.fat * 1_000_000_000 < (result + 1) * of.grams

  if of.grams == 0 { 0 } else { of.fat * max_grams / of.grams }
}

// Ties go by id, so that a plan which is read again halfway draws on the same tanks.
pub fn leanest_first(tanks: [Tank]) -> List<Tank> {
  claim is_permutation(result, tanks) and is_lined_up(result)

  tanks.sorted_by(tank => (richness(tank.contents), tank.id))
}

pub fn total_grams(tanks: [Tank]) -> Int { tanks.sum(tank => tank.contents.grams) }

// The fat that `stretch` would draw. The search asks this very often, so it copies no tank, and
// goes straight to the first that it needs. `starts` says how far along the line each tank begins.
fn fat_of_stretch(line: [Tank], starts: [Int], order: Order, start: Int) -> Int {
  first = starts.partition_point(each => each <= start) - 1
  var fat = 0, left = order.grams, ahead = start - starts[first]
  for tank in line[first..] {
    if left == 0 { break }
    wanted = min(tank.contents.grams - max(ahead, 0), left)
    if wanted > 0 {
      fat += tank.contents.draw(wanted).0.fat
      left -= wanted
    }

    ahead -= tank.contents.grams
  }

  fat
}

// Returns the start of the stretch that comes nearest to the target.
fn best_start(line: [Tank], order: Order) -> Int {
  // If one tank will do, don't send an operator to another for a few grams.
  var start = 0, starts = List<Int>()
  starts.reserve(line.size)
  for tank in line {
    if order.grams <= tank.contents.grams
        and tank.contents.scaled_to(order.grams).fat == order.fat() {
      return start
    }

    starts.push(start)
    start += tank.contents.grams
  }

  last = total_grams(line) - order.grams
  if last <= 0 or fat_of_stretch(line, starts, order, 0) >= order.fat() { return 0 }
  if fat_of_stretch(line, starts, order, last) <= order.fat() { return last }

  // Sliding by a gram adds at most a gram of fat, so this is exact.
  turning_point(0, last, at => fat_of_stretch(line, starts, order, at) >= order.fat())
}

// Returns none if these tanks can't make all of the order.
pub fn find_blend(tanks: [Tank], order: Order) -> Mix? {
  claim if result is some(mix) {
    mix.comes_from(tanks) and mix.blend.order == order and mix.blend.fills_its_order()
  }

  claim if result is some(mix) and have_own_ids(tanks) { mix.blend.leads(tanks, mix.left) }

  line = leanest_first(tanks)
  prove if have_own_ids(tanks) {
    have_own_ids(line) and every id: Int { tank_in(line, id) == tank_in(tanks, id) }
  } by {
    order_is_ignored(line, tanks)
  }

  mix = stretch(line, order, best_start(line, order))
  if mix.blend.is_on_target() { mix } else { none }
}

// Takes the draws that `find_blend` once found, whatever is now in the other tanks. Returns none if
// they no longer make the order.
pub fn repeat_blend(tanks: [Tank], order: Order, draws: [Draw]) -> Mix? {
  claim if result is some(mix) {
    mix.comes_from(tanks) and mix.blend.order == order and mix.blend.fills_its_order()
  }

  claim if result is some(mix) and have_own_ids(tanks) { mix.blend.leads(tanks, mix.left) }
  claim if result is some(mix) { mix.blend.draws == draws }

  // With their tanks first in the line, the draws are a stretch that begins in the first of them.
  line = tanks.sorted_by(tank => draws.find_where(draw => draw.tank_id == tank.id) else draws.size)
  prove if have_own_ids(tanks) {
    have_own_ids(line) and every id: Int { tank_in(line, id) == tank_in(tanks, id) }
  }

  mix = stretch(line, order, (try line.first()).contents.grams - (try draws.first()).grams)
  if mix.blend.draws == draws and mix.blend.is_on_target() { mix } else { none }
}

// The least and the most fat that the order's mass could have, or all there is if that's less.
pub fn fat_range(tanks: [Tank], order: Order) -> (Grams, Grams) {
  claim rounds(result.0, least_fat(tanks, order.grams), tanks.size + 2)
  claim rounds(result.1, most_fat(tanks, order.grams), tanks.size + 2)

  line = leanest_first(tanks)
  last = max(total_grams(line) - order.grams, 0)

  // The last stretch of the line is the richest blend.
  prove fat_along(line, last, order.grams) == most_fat(tanks, order.grams)
  (stretch(line, order, 0).blend.milk.fat, stretch(line, order, last).blend.milk.fat)
}

// ## For the proof of `stretch`

spec fn fat_along(line: [Tank], start: Int, grams: Int) -> Int {
  fat_up_to(line, start + grams) - fat_up_to(line, start)
}

// `left` has the first tanks of the line as the draws leave them, and the others are untouched.
spec fn is_drawn_so_far(line: [Tank], left: [Tank], draws: [Draw], blended: Milk) -> Bool {
  left.size <= line.size
    and (every i in 0..left.size { left[i] == line[i].less(drawn(draws, line[i].id)) })
    and (every i in left.size..line.size, draw in draws { draw.tank_id != line[i].id })
    and (every draw in draws { 0 < draw.grams <= tank_in(line, draw.tank_id).contents.grams })
    and (every i in 0..draws.size, j in 0..i { draws[i].tank_id != draws[j].tank_id })
    and blended.fat == draws.sum(draw => draw.milk(line).fat)
    and blended.protein == draws.sum(draw => draw.milk(line).protein)
}

// A draw's fat is rounded to the gram, and `richness` is rounded down to the billionth.
proof fn draw_is_near_richness(of: Milk, grams: Grams) {
  require 0 < grams <= of.grams
  claim -500_000_000
    <= of.draw(grams).0.fat * 1_000_000_000 - grams * richness(of)
    <= 500_000_000 + grams

  prove 0 <= grams * (of.fat * 1_000_000_000 - richness(of) * of.grams) <= grams * of.grams
}
