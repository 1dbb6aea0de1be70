// Works out how much to separate and blend for some orders.
//
// A round separates as little as it can, and then blends what it can of each order in turn. One
// round is usually enough. More are needed if the blends have to make room for the separator.
import ./blend { Mix, Order, find_blend, richness }
import ./milk { Grams, Percent, percent_of }
import ./reach { Reach, surplus }
import ./schedule { Schedule, Separator, Step }
import ./search { turning_point }
import ./tank { Tank, have_own_ids }

// Nobody would fill and empty the separator's tanks more often than this in a day.
const max_rounds = 20

// Fresh cream is mixed with what's in its tank, and so is skim. So separating more doesn't always
// help, and this many amounts are tried before the search narrows.
const amounts_tried = 16

// `unmet` has what's left of each order that the schedule doesn't fill.
pub data Plan { schedule: Schedule, unmet: List<Order> }

pub fn Plan.unmet_grams(self) -> Int { @unmet.sum(order => order.grams) }

spec fn grams_for(order: Order, product_id: Int, fat: Percent) -> Int {
  if order.product_id == product_id and order.fat_percent == fat { order.grams } else { 0 }
}

spec fn ordered(orders: [Order], product_id: Int, fat: Percent) -> Int {
  orders.sum(order => grams_for(order, product_id, fat))
}

spec fn blended(steps: [Step], product_id: Int, fat: Percent) -> Int {
  steps.sum(step => if step is :blend(made) { grams_for(made.order, product_id, fat) } else { 0 })
}

// The plan starts from these tanks. Every gram that's ordered is either blended, for its own fat
// content, or reported as unmet.
pub spec fn Plan.is_for(self, tanks: [Tank], orders: [Order]) -> Bool {
  @schedule.start == tanks and every id: Int, fat: Percent {
    blended(@schedule.steps, id, fat) + ordered(@unmet, id, fat) == ordered(orders, id, fat)
  }
}

// The same, except for the filled orders in `let_off`. None of those is reported as unmet, and no
// more of one is blended than is unpacked.
pub spec fn Plan.lets_off(self, tanks: [Tank], orders: [Order], let_off: [Order]) -> Bool {
  @schedule.start == tanks and every id: Int, fat: Percent {
    if let_off.any(order => order.product_id == id) {
      ordered(@unmet, id, fat) == 0
        and blended(@schedule.steps, id, fat) <= ordered(orders + let_off, id, fat)
    } else {
      blended(@schedule.steps, id, fat) + ordered(@unmet, id, fat) == ordered(orders, id, fat)
    }
  }
}

// Whether this plan starts from the same tanks as the other, and is for the same orders.
pub spec fn Plan.continues(self, other: Plan) -> Bool {
  @schedule.start == other.schedule.start and every id: Int, fat: Percent {
    blended(@schedule.steps, id, fat) + ordered(@unmet, id, fat)
      == blended(other.schedule.steps, id, fat) + ordered(other.unmet, id, fat)
  }
}

// Takes filled orders out of what the plan reports as unmet.
pub fn Plan.let_off(edit self, filled: [Order]) {
  claim identical(@schedule, old @schedule)
  claim every orders: [Order] {
    if (old self).is_for(@schedule.start, orders + filled) {
      @lets_off(@schedule.start, orders, filled)
    }
  }

  @unmet.retain(order => not order.is_among(filled))
}

// Which milk is separated first. The richest gives the most cream, and the leanest the most skim
// for the room that its cream takes.
pub type First = richest | leanest

// Leaves as little mass unmet as it can. Where orders compete for the same milk, earlier ones are
// served first. With no separator, the plan only blends.
pub fn make_plan(tanks: [Tank], orders: [Order], separator: Separator?) -> Plan {
  claim result.is_for(tanks, orders)

  plan = plan_with(tanks, orders, separator, :richest)
  if plan.unmet.is_empty() { return plan }
  better(plan, plan_with(tanks, orders, separator, :leanest))
}

pub fn plan_with(tanks: [Tank], orders: [Order], separator: Separator?, first: First) -> Plan {
  claim result.is_for(tanks, orders)

  empty = Plan { schedule: Schedule(tanks), unmet: copy orders }
  way = Way { separator: separator else return serve(empty, none), first }
  first_kg = kg_to_separate(empty, way, feed_kg(empty, way))
  var plan = in_rounds(empty, way, first_kg)

  // The separator may have spoiled what an order needed, such as cream that's richer than its own.
  // So try blending first, and then separating only as much as that stock can bear.
  if not plan.unmet.is_empty() and first_kg > 0 { plan = better(plan, in_rounds(empty, way, 0)) }

  if not plan.unmet.is_empty() and kg_before_spoiling(empty, way) is some(most) {
    plan = better(plan, in_rounds(empty, way, kg_to_separate(empty, way, most)))
  }

  plan
}

// How one search separates.
data Way { separator: Separator, first: First }

// On a tie, the first plan stands.
fn better(take plan: Plan, take other: Plan) -> Plan {
  if other.unmet_grams() < plan.unmet_grams() { other } else { plan }
}

fn in_rounds(empty: Plan, way: Way, first_kg: Int) -> Plan {
  claim result.continues(empty)

  var plan = round(empty, way, first_kg)
  for _ in 1..max_rounds {
    kg = kg_to_separate(plan, way, feed_kg(plan, way))
    plan = round(plan, way, kg)
    if kg == 0 { break }
  }

  plan
}

fn round(take plan: Plan, way: Way, kg: Int) -> Plan {
  claim result.continues(old plan)

  serve(separated(plan, way, kg), way.separator)
}

// All that there is to separate.
fn feed_kg(plan: Plan, way: Way) -> Int {
  milk_tanks(plan.schedule.tanks, way).sum(tank => tank.contents.grams.ceil_div(1_000))
}

// The most that can be separated while every order that's past the separator's settings can still
// use all that's in its outlet. It's none if no amount would spoil one.
fn kg_before_spoiling(plan: Plan, way: Way) -> Int? {
  at_risk = plan.unmet.filter(order => slack(plan.schedule.tanks, order, way.separator) > 0)
  most = feed_kg(plan, way)
  if most == 0 or not spoils(plan, way, most, at_risk) { return none }
  turning_point(0, most, kg => spoils(plan, way, kg, at_risk)) - 1
}

fn spoils(plan: Plan, way: Way, kg: Int, orders: [Order]) -> Bool {
  after = separated(copy plan, way, kg).schedule.tanks
  orders.any(order => slack(after, order, way.separator) < 0)
}

// For a target that's past one of the settings, how much further past it a blend would be of that
// outlet and every tank that's past it. For any other target it's zero.
fn slack(tanks: [Tank], order: Order, separator: Separator) -> Int {
  (outlet_id, outward) = if order.fat_percent > separator.cream_fat_percent {
    (separator.cream_tank_id, 1)
  } else if order.fat_percent < separator.skim_fat_percent {
    (separator.skim_tank_id, -1)
  } else {
    return 0
  }

  tanks.sum(tank => {
    past = outward * surplus(tank.contents, order.fat_percent)
    if tank.id == outlet_id { past } else { max(past, 0) }
  })
}

// A whole order's rounding may save some separation, but is never a reason for more. Otherwise the
// plan would top up a tank that misses the target, until a batch's share of the miss rounded away.
fn kg_to_separate(plan: Plan, way: Way, most: Int) -> Int {
  kg = least_kg(plan, way, most)
  if kg == 0 { return 0 }

  strict = Plan { ..plan, unmet: plan.unmet.map(order => without_rounding(order, way.separator)) }
  if unmet_after(strict, way, kg) <= unmet_after(plan, way, kg) { return kg }
  least_kg(plan, way, least_kg(strict, way, most))
}

// The order, to be judged as a part is. If the separator's own skim or cream would do for the whole
// of it, then that's what it has to reach.
pub fn without_rounding(order: Order, separator: Separator) -> Order {
  nearest = min(max(order.fat_percent, separator.skim_fat_percent), separator.cream_fat_percent)
  would_do = not order.is_part and (percent_of(order.grams, nearest) - order.fat()).abs() <= 1
  Order { ..order, fat_percent: if would_do { nearest } else { order.fat_percent }, is_part: true }
}

fn unmet_after(plan: Plan, way: Way, kg: Int) -> Int { round(copy plan, way, kg).unmet_grams() }

// The least that leaves as little unmet as any amount up to `most` does.
fn least_kg(plan: Plan, way: Way, most: Int) -> Int {
  var tried = Tried()
  var least_unmet = tried.unmet_after(plan, way, 0), too_little = 0, enough = 0
  for step in 1..=amounts_tried {
    if least_unmet == 0 { break }
    kg = most * step / amounts_tried
    unmet = tried.unmet_after(plan, way, kg)
    if unmet < least_unmet {
      least_unmet = unmet
      too_little = most * (step - 1) / amounts_tried
      enough = kg
    }
  }

  if enough == 0 { return 0 }
  turning_point(too_little, enough, kg => tried.unmet_after(plan, way, kg) <= least_unmet)
}

// What one plan's next round leaves unmet, by the runs that it begins with. Every amount that
// overfills an outlet comes to the same runs, so their blends are only worked out once.
type Tried { rounds: List<(List<Step>, Int)> }

fn Tried.new() -> Tried { Tried { rounds: [] } }

fn Tried.unmet_after(edit self, plan: Plan, way: Way, kg: Int) -> Int {
  after = separated(copy plan, way, kg)
  runs = copy after.schedule.steps[plan.schedule.steps.size..]
  if @rounds.first_where(each => each.0 == runs) is some((_, unmet)) { return unmet }
  unmet = serve(after, way.separator).unmet_grams()
  @rounds.push((runs, unmet))
  unmet
}

// The tanks that can feed the separator, in the order that they do.
fn milk_tanks(tanks: [Tank], way: Way) -> List<Tank> {
  (separator, sign) = (way.separator, if way.first == :richest { -1 } else { 1 })
  tanks
    .filter(
      tank => tank.kind == :milk
        and tank.id != separator.skim_tank_id
        and tank.id != separator.cream_tank_id
        and tank.contents.grams > 0
        and separator.split(tank.contents) is not none
    )
    .sorted_by(tank => (sign * richness(tank.contents), tank.id))
}

// Whether the separator's two tanks could take all that this feed would give.
fn has_room_for(tanks: [Tank], feed: [Tank], separator: Separator) -> Bool {
  parts = feed.filter_map(tank => separator.split(tank.contents))
  skim = parts.sum(part => part.0.grams)
  cream = parts.sum(part => part.1.grams)
  tanks.any(tank => tank.id == separator.skim_tank_id and skim <= tank.room())
    and tanks.any(tank => tank.id == separator.cream_tank_id and cream <= tank.room())
}

// Separates this much milk, or as much as there is, or as much as the outlets have room for.
fn separated(take plan: Plan, way: Way, kg: Int) -> Plan {
  claim result.continues(old plan)

  // A plan that's read between two runs starts again in whole kilograms. If room is short, that has
  // to give the very same runs, so a tank that's emptied counts as whole kilograms too.
  (separator, feed) = (way.separator, milk_tanks(plan.schedule.tanks, way))
  unit = if has_room_for(plan.schedule.tanks, feed, separator) { 1 } else { 1_000 }
  var left = kg * 1_000
  for tank in feed {
    if left <= 0 { break }
    grams = min(left, tank.contents.grams)
    if not plan.schedule.add_run(separator, tank.id, grams) {
      fitting = most_kg(grams, part => plan.schedule.can_run(separator, tank.id, part))
      if fitting > 0 { _ = plan.schedule.add_run(separator, tank.id, fitting) }
      break
    }

    left -= grams.round_up(unit)
  }

  plan
}

// Blends what it can of each unmet order.
fn serve(plan: Plan, separator: Separator?) -> Plan {
  claim result.continues(plan)

  runs = plan.schedule.runs()
  var schedule = plan.schedule, unmet = List<Order>()
  for order in plan.unmet {
    var left = order.grams
    reach = Reach(schedule.tanks, order, separator, runs)
    if largest_blend(schedule.tanks, order, reach) is some(mix) {
      left -= mix.blend.order.grams
      schedule.add_blend(mix)
    }

    if left > 0 {
      unmet.push(Order { ..order, grams: left, is_part: order.is_part or left < order.grams })
    }
  }

  Plan { schedule, unmet }
}

fn largest_blend(tanks: [Tank], order: Order, reach: Reach) -> Mix? {
  claim if result is some(mix) {
    mix.comes_from(tanks)
      and mix.blend.fills_its_order()
      and mix.blend.order.grams <= order.grams
      and mix.blend.order == Order { ..order, grams: mix.blend.order.grams }
  }

  claim if result is some(mix) and have_own_ids(tanks) { mix.blend.leads(tanks, mix.left) }

  if reach.allows_all() and find_blend(tanks, order) is some(mix) { return mix }
  grams = most_kg(
    order.grams,
    part => reach.allows_part(part)
      and find_blend(tanks, Order { ..order, grams: part }) is not none,
  )

  if grams == 0 { return none }
  mix = try find_blend(tanks, Order { ..order, grams })

  // A small part may round to its target without the milk that put it within reach. That milk would
  // still be there to allow another, each time that the plan was read.
  if reach.is_spanned_by(mix.blend.draws) { mix } else { none }
}

// The most grams, in whole kilograms and fewer than `too_many`, that `works` accepts, or else 0.
fn most_kg(too_many: Grams, works: fn(Grams) -> Bool) -> Grams {
  claim result <= too_many

  if too_many <= 1_000 or not works(1_000) { return 0 }
  (turning_point(1, too_many.ceil_div(1_000), kg => not works(kg * 1_000)) - 1) * 1_000
}
