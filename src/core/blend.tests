import ./milk { Analysis }

fn tank_of(id: Int, kg: Int, fat_percent: Percent) -> Tank {
  contents = Analysis { fat_percent, protein_percent: 0 }.of_mass(kg * 1_000)
  Tank { id, kind: :milk, capacity: max_grams, contents }
}

const stock: List<Tank> = [
  tank_of(1, 100, 40),
  tank_of(2, 1_000, 4),
  tank_of(3, 1_000, 0),
  tank_of(4, 0, 0),
]

fn draws_for(kg: Int, fat_percent: Percent) -> List<(Int, Int)>? {
  mix = try find_blend(stock, Order { product_id: 1, grams: kg * 1_000, fat_percent })
  mix.blend.draws.map(draw => (draw.tank_id, (draw.grams + 50) / 100 * 100))
}

test "a blend is Pearson's square of the two tanks nearest its target" {
  expect draws_for(1_000, 3) == [(3, 250_000), (2, 750_000)]
  expect draws_for(200, 13) == [(2, 150_000), (1, 50_000)]
  expect draws_for(2_100, 3.81) is none
  expect draws_for(2_000, 3) == [(3, 950_000), (2, 1_000_000), (1, 50_000)]
}

test "a tank that's just right is used by itself, and for no more than it holds" {
  expect draws_for(1_000, 4) == [(2, 1_000_000)]
  expect draws_for(100, 40) == [(1, 100_000)]
  expect draws_for(101, 40) is none
  expect draws_for(1_001, 0) is none
}

type Which = Int where 0 <= it < 5
type Tenths = Int where 0 <= it <= 500
type Portion = Int where 1 <= it <= 300

// Each order is four equal portions from any of the tanks, which hold just those and their spare.
test "any orders that some blends could fill are filled" (
  richness_of: [Tenths; 5],
  spare_kg: [u8; 5],
  recipes: [(Portion, [Which; 4]); 4],
) {
  var tanks = List.filled_by(5, i => {
    needed = recipes.sum(((kg, sources)) => kg * sources.count(source => source == i))
    tank_of(i, needed + spare_kg[i], Percent.units(richness_of[i] * 100))
  })

  for (kg, sources) in recipes {
    fat_percent = Percent.units(sources.sum(source => richness_of[source]) * 25)
    order = Order { product_id: 1, grams: 4_000 * kg, fat_percent }
    mix = find_blend(tanks, order) else panic("{order} can be made")
    expect (mix.blend.milk.fat - mix.blend.order.fat()).abs() <= 5
    tanks = mix.left
  }
}

test "a blend that can be exact is, so no stray grams pile up for the last order" {
  var tanks: List<Tank> = [tank_of(1, 13, 0), tank_of(2, 3, 0.1)]
  for fat_percent in [Percent.units(25), Percent.units(25), Percent.units(25), Percent.units(0)] {
    mix = find_blend(tanks, Order { product_id: 1, grams: 4_000, fat_percent })
      else panic("it can be made")
    expect mix.blend.milk.fat == mix.blend.order.fat()
    tanks = mix.left
  }
}

type SomeGrams = Int where 0 <= it <= 20_000

test "the search sees the very fat that a stretch draws" (
  lots: [(SomeGrams, Percent); 4],
  grams: SomeGrams,
  start: SomeGrams,
) {
  line = List.filled_by(4, i => {
    full = tank_of(i, 100, lots[i].1)
    Tank { ..full, contents: full.contents.scaled_to(lots[i].0) }
  })

  order = Order { product_id: 1, grams, fat_percent: 0 }
  starts = List.filled_by(line.size, at => total_grams(line[..at]))
  expect fat_of_stretch(line, starts, order, start) == stretch(line, order, start).blend.milk.fat
}
