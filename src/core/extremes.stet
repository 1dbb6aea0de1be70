// Says, for claims, how lean and how rich some of the milk could be at best. Fat is counted in
// billionths of a gram.
import ./blend { leanest_first, richness }
import ./movement { Flow }
import ./tank { Tank }

pub spec fn mass_of(tanks: [Tank]) -> Int { tanks.sum(tank => tank.contents.grams) }

spec fn fat_of(tanks: [Tank]) -> Int {
  tanks.sum(tank => tank.contents.grams * richness(tank.contents))
}

// The fat in the first grams of these tanks, emptied in order.
pub spec fn fat_up_to(line: [Tank], grams: Int) -> Int {
  claim if grams >= mass_of(line) { result == fat_of(line) }
  claim if grams <= 0 { result == 0 }

  last = line.last() else return 0
  earlier = line[..line.size - 1]
  taken = min(max(grams - mass_of(earlier), 0), last.contents.grams)
  fat_up_to(earlier, grams) + taken * richness(last.contents)
}

// The fat of the leanest grams, or of all there is if that's less.
pub spec fn least_fat(tanks: [Tank], grams: Int) -> Int { fat_up_to(leanest_first(tanks), grams) }

// The richest grams are what's left once the leanest have gone.
pub spec fn most_fat(tanks: [Tank], grams: Int) -> Int {
  fat_of(tanks) - least_fat(tanks, mass_of(tanks) - grams)
}

// Whether these whole grams are that much fat, give or take this many half grams.
pub spec fn rounds(grams: Int, billionths: Int, halves: Int) -> Bool {
  2 * (grams * 1_000_000_000 - billionths).abs() <= halves * 1_000_000_000
}

spec fn fat_drawn(draws: [Flow]) -> Int {
  draws.sum(draw => draw.grams * richness(draw.tank.contents))
}

// No other way to draw the same mass from these tanks is leaner or richer.
pub proof fn no_blend_does_better(tanks: [Tank], draws: [Flow]) {
  require draws.map(draw => draw.tank) == tanks
  require every draw in draws { draw.grams <= draw.tank.contents.grams }
  claim {
    grams = draws.sum(draw => draw.grams)
    least_fat(tanks, grams) <= fat_drawn(draws) <= most_fat(tanks, grams)
  }

  grams = draws.sum(draw => draw.grams)
  line = leanest_first(tanks)
  prove 0 <= grams <= mass_of(tanks) and mass_of(line) == mass_of(tanks)
  low = mark_at(line, grams)
  high = mark_at(line, mass_of(tanks) - grams)
  leanest_meets_the_mark(line, grams)

  // Draws are richest when what they leave is leanest.
  leanest_meets_the_mark(line, mass_of(tanks) - grams)
  prove under(line, low) == under(tanks, low) and under(line, high) == under(tanks, high)
  no_draws_beat_a_mark(draws, low)
  no_draws_beat_a_mark(draws, high)
}

// ## Why
//
// Pick any richness as a mark. Draws can only fall short of it by as much as the tanks do, and the
// leanest grams fall short of their own last gram's richness by just that much.

spec fn under(tanks: [Tank], mark: Int) -> Int {
  tanks.sum(tank => tank.contents.grams * max(mark - richness(tank.contents), 0))
}

pub spec fn is_lined_up(line: [Tank]) -> Bool {
  every i in 0..line.size, j in 0..i { richness(line[j].contents) <= richness(line[i].contents) }
}

spec fn mark_at(line: [Tank], grams: Int) -> Int {
  claim line.is_empty() or any tank in line { result == richness(tank.contents) }

  last = line.last() else return 0
  earlier = line[..line.size - 1]
  if earlier.is_empty() or grams > mass_of(earlier) {
    richness(last.contents)
  } else {
    mark_at(earlier, grams)
  }
}

proof fn leanest_meets_the_mark(line: [Tank], grams: Int) {
  require is_lined_up(line), 0 <= grams <= mass_of(line)
  claim fat_up_to(line, grams) == mark_at(line, grams) * grams - under(line, mark_at(line, grams))

  if line.last() is some(last) {
    earlier = line[..line.size - 1]
    mark = mark_at(line, grams)
    prove mark <= richness(last.contents)
    prove under(line, mark) == under(earlier, mark)
    if earlier.is_empty() or grams > mass_of(earlier) {
      all_under(earlier, mark)
    } else {
      leanest_meets_the_mark(earlier, grams)
    }
  }
}

proof fn all_under(tanks: [Tank], mark: Int) {
  require every tank in tanks { richness(tank.contents) <= mark }
  claim under(tanks, mark) == mark * mass_of(tanks) - fat_of(tanks)

  if not tanks.is_empty() { all_under(tanks[..tanks.size - 1], mark) }
}

// That goes for the draws, and for what they leave.
proof fn no_draws_beat_a_mark(draws: [Flow], mark: Int) {
  require every draw in draws { draw.grams <= draw.tank.contents.grams }
  claim {
    (tanks, grams) = (draws.map(draw => draw.tank), draws.sum(draw => draw.grams))
    fat_drawn(draws) >= mark * grams - under(tanks, mark)
      and fat_of(tanks) - fat_drawn(draws) >= mark * (mass_of(tanks) - grams) - under(tanks, mark)
  }

  if draws.last() is some(last) {
    no_draws_beat_a_mark(draws[..draws.size - 1], mark)
    (held, gap) = (last.tank.contents.grams, mark - richness(last.tank.contents))
    prove last.grams * gap <= held * max(gap, 0) and (held - last.grams) * gap <= held * max(gap, 0)
  }
}
