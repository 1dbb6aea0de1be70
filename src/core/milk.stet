// Milk, skim and cream, counted in whole grams. Dividing some rounds one part and leaves the rest
// to the other, so rounding never makes or loses a gram.
must only panic explicitly

import json { Json }
import sql { Row }

// A thousand tonnes, which is more than any tank or tanker holds.
pub const max_grams = 1_000_000_000

pub type Grams = Int where 0 <= it <= max_grams

// A mass as people write it. Its `units` are grams.
pub type Kg = Decimal(3) where 0 <= it <= 1_000_000

pub fn kg(grams: Grams) -> Kg { Kg.units(grams) }

// A share of a mass, to a thousandth of a percent.
pub type Percent = Decimal(3) where 0 <= it <= 100

// The `units` of 100%.
pub const whole_units = 100_000

// What the laboratory finds in a sample.
pub data Analysis { fat_percent: Percent, protein_percent: Percent }
  where fat_percent + protein_percent <= 100, "has more than 100% of fat and protein"

pub Analysis is Json

// Some milk, skim or cream. `grams` is its whole mass, with the fat and the protein.
pub data Milk { grams: Grams, fat: Grams, protein: Grams } where fat + protein <= grams

pub Milk is Row

pub const no_milk = Milk { grams: 0, fat: 0, protein: 0 }

// `grams` times the fraction `part / whole`, to the nearest gram. A half rounds up.
fn share(grams: Grams, part: Grams, whole: Grams) -> Grams {
  require part <= whole
  claim result <= grams
  claim 2 * (result * whole - grams * part).abs() <= whole
  claim if grams <= whole { result <= part and grams - result <= whole - part }

  if whole == 0 { 0 } else { (2 * grams * part + whole) / (2 * whole) }
}

pub fn percent_of(grams: Grams, percent: Percent) -> Grams {
  claim result <= grams
  claim 2 * (result * 100_000 - grams * percent.units).abs() <= 100_000

  share(grams, percent.units, whole_units)
}

// Returns none if `whole` is nothing.
pub fn as_percent(part: Grams, whole: Grams) -> Percent? {
  require part <= whole

  if whole == 0 { none } else { Percent.units(share(whole_units, part, whole)) }
}

// Whether this milk has the fat and the protein that were found, each to the nearest gram.
pub spec fn Analysis.describes(self, milk: Milk) -> Bool {
  2 * (milk.fat * 100_000 - milk.grams * @fat_percent.units).abs() <= 100_000
    and 2 * (milk.protein * 100_000 - milk.grams * @protein_percent.units).abs() <= 100_000
}

pub fn Analysis.of_mass(self, grams: Grams) -> Milk {
  claim result.grams == grams and result.fat == percent_of(grams, @fat_percent)
  claim @describes(result)

  fat = percent_of(grams, @fat_percent)

  // If the two make up the whole mass, they can't both round up.
  Milk { grams, fat, protein: min(percent_of(grams, @protein_percent), grams - fat) }
}

// Whether `whole` is exactly `a` and `b` together.
pub spec fn is_sum(whole: Milk, a: Milk, b: Milk) -> Bool {
  whole.grams == a.grams + b.grams
    and whole.fat == a.fat + b.fat
    and whole.protein == a.protein + b.protein
}

pub fn Milk.plus(self, other: Milk) -> Milk {
  require @grams + other.grams <= max_grams
  claim is_sum(result, self, other)

  Milk { grams: @grams + other.grams, fat: @fat + other.fat, protein: @protein + other.protein }
}

// Whether `part` has as much protein as `whole` for its mass that isn't fat, to the nearest gram.
pub spec fn shares_protein(part: Milk, whole: Milk) -> Bool {
  watery = whole.grams - whole.fat
  2 * (part.protein * watery - (part.grams - part.fat) * whole.protein).abs() <= watery
}

// Takes out a part with this mass and fat, and returns it and the rest. Protein is in the watery
// phase, so it's divided as the mass that isn't fat is.
fn Milk.divide(self, grams: Grams, fat: Grams) -> (Milk, Milk) {
  require fat <= @fat, 0 <= grams - fat <= @grams - @fat
  claim is_sum(self, result.0, result.1)
  claim result.0.grams == grams and result.0.fat == fat
  claim shares_protein(result.0, self) and shares_protein(result.1, self)

  protein = share(grams - fat, @protein, @grams - @fat)
  rest = Milk { grams: @grams - grams, fat: @fat - fat, protein: @protein - protein }
  (Milk { grams, fat, protein }, rest)
}

// Whether `part` is as rich as `whole`, to the nearest gram of fat.
pub spec fn is_as_rich(part: Milk, whole: Milk) -> Bool {
  2 * (part.fat * whole.grams - part.grams * whole.fat).abs() <= whole.grams
}

// Whether `part` is the same milk as `whole`, in both fat and protein.
pub spec fn is_like(part: Milk, whole: Milk) -> Bool {
  is_as_rich(part, whole) and shares_protein(part, whole)
}

// Returns some of this milk, well stirred, and the rest.
pub fn Milk.draw(self, grams: Grams) -> (Milk, Milk) {
  require grams <= @grams
  claim is_sum(self, result.0, result.1)
  claim result.0.grams == grams and is_like(result.0, self) and is_like(result.1, self)

  @divide(grams, share(grams, @fat, @grams))
}

// Another mass of the same milk, which may be more than there is.
pub fn Milk.scaled_to(self, grams: Grams) -> Milk {
  claim result.grams == grams and is_like(result, self)

  fat = share(grams, @fat, @grams)
  Milk { grams, fat, protein: share(grams - fat, @protein, @grams - @fat) }
}

// Takes out skim of this mass and richness, and returns it and the cream. The cream has the rest
// of the fat. Returns none if the skim would be richer than this milk, or the cream would have
// more fat than mass.
pub fn Milk.separate(self, skim_grams: Grams, skim_percent: Percent) -> (Milk, Milk)? {
  require skim_grams <= @grams
  claim if result is some((skim, cream)) {
    is_sum(self, skim, cream)
      and skim.grams == skim_grams
      and skim.fat == skim_grams * skim_percent.units / 100_000
      and shares_protein(skim, self)
      and shares_protein(cream, self)
  }

  // It's allowed if the skim is no richer than this milk, and the cream can hold the rest of the
  // fat.
  claim if skim_percent.units * @grams <= @fat * 100_000
      and @fat - skim_grams * skim_percent.units / 100_000 <= @grams - skim_grams {
    result is not none
  }

  // Rounding down means that skim is never richer, and cream never leaner, than was asked for.
  fat = skim_grams * skim_percent.units / whole_units
  if fat > share(skim_grams, @fat, @grams) or skim_grams - fat > @grams - @fat { return none }
  @divide(skim_grams, fat)
}
