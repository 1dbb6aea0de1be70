// Says why a plan leaves an order unmet, and by how much.
import json { Json }
import ./blend { Order, fat_range, find_blend, total_grams }
import ./milk { Grams }
import ./planner { Plan }
import ./reach { Reach }
import ./schedule { Separator }
import ./tank { Tank }

// `room` means that the milk would do, if the separator's tanks were larger or empty.
pub type Lack = milk | fat | skim | room
pub Lack is Json

// The figures compare the unmet part of the order with all that the plan leaves over, as if every
// drop of milk had been separated.
pub type Shortfall {
  pub readonly unmet: Order,
  pub readonly lacks: Lack,
  pub readonly missing_grams: Grams,
  pub readonly missing_fat: Int,  // What even the richest blend lacks.
  pub readonly excess_fat: Int,   // What even the leanest blend has too much of.
}
  // There's an amount for whatever is lacking.
  claim match @lacks {
    :milk => @missing_grams > 0
    :fat => @missing_fat > 0
    :skim => @excess_fat > 0
    :room => true
  }

pub fn shortfalls(plan: Plan, separator: Separator?) -> List<Shortfall> {
  claim result.map(shortfall => shortfall.unmet) == plan.unmet

  left = plan.schedule.tanks
  at_best = if separator is some(settings) { all_separated(left, settings) } else { left }
  runs = plan.schedule.runs()
  plan.unmet.map(order => shortfall(order, left, at_best, separator, runs))
}

fn shortfall(
  unmet: Order,
  left: [Tank],
  at_best: [Tank],
  separator: Separator?,
  runs: Int,
) -> Shortfall {
  (leanest, richest) = fat_range(at_best, unmet)
  missing_grams = max(unmet.grams - total_grams(at_best), 0)
  missing_fat = max(unmet.fat() - richest, 0)
  excess_fat = max(leanest - unmet.fat(), 0)
  lacks: Lack = if missing_grams > 0 {
    :milk
  } else if can_make(at_best, unmet, separator, runs)
      and not can_make(left, unmet, separator, runs) {
    :room
  } else if excess_fat > 0
      or (missing_fat == 0 and Reach(at_best, unmet, separator, runs).is_too_rich()) {
    :skim
  } else {
    :fat
  }

  // What's lacking may be less than a gram, and is then stated as one.
  Shortfall {
    unmet,
    lacks,
    missing_grams,
    missing_fat: if lacks == :fat { max(missing_fat, 1) } else { missing_fat },
    excess_fat: if lacks == :skim { max(excess_fat, 1) } else { excess_fat },
  }
}

fn can_make(tanks: [Tank], order: Order, separator: Separator?, runs: Int) -> Bool {
  Reach(tanks, order, separator, runs).allows_all() and find_blend(tanks, order) is not none
}

// Imagines each tank of milk as one of skim and one of cream.
fn all_separated(tanks: [Tank], separator: Separator) -> List<Tank> {
  var parts = List<Tank>()
  for tank in tanks {
    if tank.kind == :milk and separator.split(tank.contents) is some((skim, cream)) {
      parts.push(Tank { ..tank, contents: skim })
      parts.push(Tank { ..tank, contents: cream })
    } else {
      parts.push(tank)
    }
  }

  parts
}
