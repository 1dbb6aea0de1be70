import ./samples { order_of, silo, tank_of, usual }

fn kg_allowed(tanks: [Tank], fat_percent: Percent, runs: Int = 0) -> Int {
  reach = Reach(tanks, order_of(1_000, fat_percent), usual, runs)
  List.filled_by(1_000, i => (i + 1) * 1_000).count(grams => reach.allows_part(grams))
}

fn holding(id: Int, grams: Grams, fat: Grams) -> Tank {
  Tank { id, kind: :milk, capacity: grams, contents: Milk { grams, fat, protein: 0 } }
}

test "a part is as large as the scarcer side of its target allows" {
  expect kg_allowed([silo, tank_of(2, :skim, 100, 0.045)], 2.045) == 200
  expect kg_allowed([silo, tank_of(3, :cream, 100, 40.045)], 13.045) == 400
  expect kg_allowed([silo], 4.045) == 1_000
  expect kg_allowed([silo], 4.046) == 0 and kg_allowed([], 0) == 0
}

test "a tank that's only off the target by the books' rounding is on it" {
  expect kg_allowed([holding(1, 10_010, 350)], 3.5) == 10
  expect kg_allowed([holding(1, 500_000, 17_499)], 3.5) == 500
  expect kg_allowed([holding(1, 500_000, 17_498)], 3.5) == 0
  expect kg_allowed([tank_of(4, :skim, 10, 0.05)], 0.04) == 0
}

test "a small run of the separator is no leaner or richer than its setting" {
  expect kg_allowed([holding(2, 1_800, 0)], 0.04) == 0
  expect kg_allowed([holding(2, 5_400, 0)], 0.04, runs: 3) == 0
  expect kg_allowed([holding(3, 1_001, 401)], 40.01) == 0
  expect kg_allowed([tank_of(2, :skim, 10, 0.04)], 0.04) == 10
}
