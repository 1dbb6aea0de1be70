// Says how much of an order the milk really can give.
//
// A batch may miss its target by a gram or so, which any milk can manage if the batch is small
// enough. So this goes by the richness of whole tanks, which doesn't depend on a batch's size.
import ./blend { Draw, Order, richness }
import ./milk { Grams, Milk, Percent, as_percent, max_grams, whole_units }
import ./schedule { Separator }
import ./tank { Tank }

// A tank, and how much richer than the order's target it is, in billionths.
data Source { tank_id: Int, grams: Grams, gap: Int }

pub type Reach {
  order: Order,
  sources: List<Source>,
  lean_enough: Int,  // The most grams of the order that can be no richer than its target.
  rich_enough: Int,  // The most that can be no leaner.
}

// `runs` is how often the plan has run the separator so far.
pub fn Reach.new(tanks: [Tank], order: Order, separator: Separator?, runs: Int) -> Reach {
  target = order.fat_percent
  sources = tanks
    .filter(tank => tank.contents.grams > 0)
    .map(tank => Source {
      tank_id: tank.id,
      grams: tank.contents.grams,
      gap: true_richness(tank, target, separator, runs) - billionths(target),
    })
    .sorted_by(source => source.gap)

  lean_enough = most_balanced(sources, order.grams, source => source.gap)
  rich_enough = most_balanced(sources.reversed(), order.grams, source => -source.gap)
  Reach { order, sources, lean_enough, rich_enough }
}

// Takes from each source in turn, for as long as the earlier ones make up for its excess.
fn most_balanced(sources: [Source], wanted: Grams, excess: fn(Source) -> Int) -> Int {
  var taken = 0, spare = 0
  for source in sources {
    var grams = min(source.grams, wanted - taken)
    if excess(source) > 0 { grams = min(grams, spare / excess(source)) }
    if grams == 0 { break }
    taken += grams
    spare -= grams * excess(source)
  }

  taken
}

// Parts are cut in whole kilograms, so this goes by the nearest one.
pub fn Reach.allows_part(self, grams: Grams) -> Bool {
  most = min(@lean_enough, @rich_enough)
  most > 0 and grams <= most + 500
}

// Whether what's left of the order may be one batch. For a whole order, its rounding decides.
pub fn Reach.allows_all(self) -> Bool { not @order.is_part or @allows_part(@order.grams) }

// Whether these draws have milk from both sides of the target, or from right on it.
pub fn Reach.is_spanned_by(self, draws: [Draw]) -> Bool {
  drawn = @sources.filter(source => draws.any(draw => draw.tank_id == source.tank_id))
  drawn.any(source => source.gap <= 0) and drawn.any(source => source.gap >= 0)
}

pub fn Reach.is_too_rich(self) -> Bool { @lean_enough < @rich_enough }

// ## Telling a tank's richness from its rounding

// The books count whole grams, so a tank that's on a mark seldom has just the fat for it.
fn true_richness(tank: Tank, target: Percent, separator: Separator?, runs: Int) -> Int {
  if separator is some(settings) and setting_held(tank, settings, runs) is some(setting) {
    return billionths(setting)
  }

  if is_about(tank.contents, target) { billionths(target) } else { richness(tank.contents) }
}

fn billionths(percent: Percent) -> Int { percent.units * (max_grams / whole_units) }

// A gram of `surplus`, and what a batch from one tank may be off by.
const gram = whole_units
const one_draw = gram + gram / 2

// The fat that this milk has over that percentage, in 100,000ths of a gram.
pub fn surplus(contents: Milk, percent: Percent) -> Int {
  contents.fat * whole_units - contents.grams * percent.units
}

// In a small tank, a whole gram is a real difference, which the laboratory would see.
fn is_about(contents: Milk, percent: Percent) -> Bool {
  miss = surplus(contents, percent).abs()
  miss < gram or (miss <= one_draw and as_percent(contents.fat, contents.grams) == some(percent))
}

// The separator's setting, if this tank holds just what that gives. Each run rounds up to a gram of
// fat from the skim into the cream, so a small one seems to beat both settings.
fn setting_held(tank: Tank, separator: Separator, runs: Int) -> Percent? {
  Separator { skim_tank_id, skim_fat_percent, cream_tank_id, cream_fat_percent } = separator
  for (outlet_id, setting, outward) in [
    (skim_tank_id, skim_fat_percent, -1),
    (cream_tank_id, cream_fat_percent, 1),
  ] {
    beaten_by = outward * surplus(tank.contents, setting)
    if tank.id == outlet_id and -one_draw <= beaten_by < (1 + runs) * gram { return setting }
    if beaten_by.abs() < gram { return setting }
  }

  none
}
