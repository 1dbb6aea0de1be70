// Says why a plan leaves an order unmet, and by how much.
import json { Json }
import ./blend { Order, fat_range, find_blend, total_grams }
import ./day_plan { DayPlan }
import ./extremes { least_fat, mass_of, most_fat, rounds }
import ./loads { Supply }
import ./milk { Grams, max_grams, no_milk }
import ./planner { without_rounding }
import ./reach { Reach }
import ./schedule { Separator }
import ./tank { Tank }

// `room` means that the milk would do, if the separator's tanks were larger or empty.
pub type Lack = milk | fat | skim | room
pub Lack is Json

// The figures compare the unmet part of the order with all that the plan leaves over, as if every
// drop of milk had been separated. They're zero if empty tanks would do for all of the orders.
pub type Shortfall {
  pub readonly unmet: Order,
  pub readonly lacks: Lack,
  pub readonly missing_grams: Grams,
  pub readonly missing_fat: Int,  // What even the richest blend lacks.
  pub readonly excess_fat: Int,   // What even the leanest blend has too much of.
}
  // There's an amount for whatever is lacking.
  claim match @lacks {
    :milk => @missing_grams > 0
    :fat => @missing_fat > 0
    :skim => @excess_fat > 0
    :room => true
  }

// Whether the missing mass is exact, and the fat is right for the best that these tanks could do,
// to within half a gram for each tank and two and a half more.
spec fn Shortfall.is_right_for(self, tanks: [Tank]) -> Bool {
  wanted = @unmet.grams * @unmet.fat_percent.units * 10_000
  @missing_grams == max(@unmet.grams - mass_of(tanks), 0)
    and (@lacks == :milk) == (@unmet.grams > mass_of(tanks))
    and rounds(@missing_fat, max(wanted - most_fat(tanks, @unmet.grams), 0), tanks.size + 5)
    and rounds(@excess_fat, max(least_fat(tanks, @unmet.grams) - wanted, 0), tanks.size + 5)
}

spec fn Shortfall.only_lacks_room(self) -> Bool {
  @lacks == :room and @missing_grams == 0 and @missing_fat == 0 and @excess_fat == 0
}

// The plan is for these orders.
pub fn shortfalls(planned: DayPlan, orders: [Order], separator: Separator?) -> List<Shortfall> {
  claim result.map(shortfall => shortfall.unmet) == planned.plan.unmet
  claim every each in result {
    if empty_tanks_would_do(planned.intake.supply, orders, separator) {
      each.only_lacks_room()
    } else if separator is some(settings) {
      each.is_right_for(all_separated(planned.plan.schedule.tanks, settings))
    } else {
      each.is_right_for(planned.plan.schedule.tanks)
    }
  }

  plan = planned.plan
  if plan.unmet.is_empty() { return [] }

  // What's left over would mislead, since the plan's own steps mixed good cream or skim with old.
  if empty_tanks_would_do(planned.intake.supply, orders, separator) {
    return plan.unmet.map(unmet => Shortfall {
      unmet,
      lacks: :room,
      missing_grams: 0,
      missing_fat: 0,
      excess_fat: 0,
    })
  }

  left = plan.schedule.tanks
  at_best = if separator is some(settings) { all_separated(left, settings) } else { left }
  runs = plan.schedule.runs()
  plan.unmet.map(order => shortfall(order, left, at_best, separator, runs))
}

// Whether the orders would be accepted with two new tanks, as large as any, as the separator's.
// Those may change whether it's best to wait for the loads.
fn empty_tanks_would_do(supply: Supply, orders: [Order], separator: Separator?) -> Bool {
  settings = separator else return false
  last_id = supply.tanks.map(tank => tank.id).max() else 0
  skim = Tank { id: last_id + 1, kind: :skim, capacity: max_grams, contents: no_milk }
  cream = Tank { ..skim, id: last_id + 2, kind: :cream }
  into_those = Separator { ..settings, skim_tank_id: skim.id, cream_tank_id: cream.id }
  day_plan.make(Supply { ..supply, tanks: supply.tanks + [skim, cream] }, orders, into_those)
    .is_good()
}

fn shortfall(
  unmet: Order,
  left: [Tank],
  at_best: [Tank],
  separator: Separator?,
  runs: Int,
) -> Shortfall {
  claim result.unmet == unmet and result.is_right_for(at_best)

  (leanest, richest) = fat_range(at_best, unmet)
  missing_grams = max(unmet.grams - total_grams(at_best), 0)
  missing_fat = max(unmet.fat() - richest, 0)
  excess_fat = max(leanest - unmet.fat(), 0)
  lacks: Lack = if missing_grams > 0 {
    :milk
  } else if would_do(at_best, unmet, separator, runs)
      and not can_make(left, unmet, separator, runs) {
    :room
  } else if excess_fat > 0
      or (missing_fat == 0 and Reach(at_best, unmet, separator, runs).is_too_rich()) {
    :skim
  } else {
    :fat
  }

  // What's lacking may be less than a gram, and is then stated as one.
  Shortfall {
    unmet,
    lacks,
    missing_grams,
    missing_fat: if lacks == :fat { max(missing_fat, 1) } else { missing_fat },
    excess_fat: if lacks == :skim { max(excess_fat, 1) } else { excess_fat },
  }
}

// Each imagined tank adds to a batch's rounding, which mustn't be what brings the order within
// reach.
fn would_do(at_best: [Tank], order: Order, separator: Separator?, runs: Int) -> Bool {
  settings = separator else return false
  can_make(at_best, order, settings, runs)
    and Reach(at_best, without_rounding(order, settings), settings, runs).allows_all()
}

fn can_make(tanks: [Tank], order: Order, separator: Separator?, runs: Int) -> Bool {
  Reach(tanks, order, separator, runs).allows_all() and find_blend(tanks, order) is not none
}

spec fn separated(tank: Tank, separator: Separator) -> [Tank] {
  match (tank.kind, separator.split(tank.contents)) {
    (:milk, some((skim, cream))) => [
      Tank { ..tank, contents: skim },
      Tank { ..tank, contents: cream },
    ]
    else => [tank]
  }
}

// Imagines each tank of milk as one of skim and one of cream.
fn all_separated(tanks: [Tank], separator: Separator) -> List<Tank> {
  claim result == tanks.flat_map(tank => separated(tank, separator))
  claim mass_of(result) == mass_of(tanks)
  claim result.sum(tank => tank.contents.fat) == tanks.sum(tank => tank.contents.fat)

  var parts = List<Tank>()
  for tank in tanks {
    if tank.kind == :milk and separator.split(tank.contents) is some((skim, cream)) {
      parts.push(Tank { ..tank, contents: skim })
      parts.push(Tank { ..tank, contents: cream })
    } else {
      parts.push(tank)
    }
  }

  parts
}
