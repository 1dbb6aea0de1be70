import ./milk { Percent }
import ./planner
import ./samples { no_cream, no_skim, order_of, part_of, silo, tank_of, usual }

// Returns the unmet kilograms, what's lacking, the missing mass and fat, and the excess fat.
fn why(
  tanks: [Tank],
  kg: Int,
  fat_percent: Percent,
  separator: Separator? = usual,
) -> (Int, Lack, Int, Int, Int) {
  found = shortfalls(planner.make_plan(tanks, [order_of(kg, fat_percent)], separator), separator)
  [only] = found else panic("there's one order, and it's unmet")
  (only.unmet.grams / 1_000, only.lacks, only.missing_grams, only.missing_fat, only.excess_fat)
}

test "a shortfall says what's lacking, and how much" {
  tanks = [silo, no_skim, no_cream]
  expect why(tanks, 10_500, 4.045) == (500, :milk, 500_000, 20_225, 0)

  // The last 200 kg would be skim, with 100 g of fat in place of 80 kg.
  expect why(tanks, 1_200, 40) == (200, :fat, 0, 79_900, 0)
  expect why(tanks, 100, 45) == (100, :fat, 0, 5_000, 0)
  expect why(tanks, 9_500, 0.05) == (500, :skim, 0, 0, 199_750)
  expect why(tanks, 1_000, 2, none) == (1_000, :skim, 0, 0, 20_450)
}

test "a full cream tank isn't blamed on the milk" {
  tanks = [silo, no_skim, tank_of(3, :cream, 0, 0, capacity_kg: 50)]
  expect why(tanks, 900, 0.05) == (450, :room, 0, 0, 0)
}

test "a miss of under a gram still has its direction" {
  expect why([silo], 17, 4.035, none).1 == :skim
  expect why([silo], 18, 4.055, none).1 == :fat
}

test "a miss of under a gram is stated as one gram" {
  for (rest, expected) in [
    (part_of(2, 4.05), (Lack.fat, 1, 0)),
    (part_of(2, 4.04), (Lack.skim, 0, 1)),
  ] {
    found = shortfalls(planner.make_plan([silo], [rest], none), none)
    expect found.map(each => (each.lacks, each.missing_fat, each.excess_fat)) == [expected]
  }
}
