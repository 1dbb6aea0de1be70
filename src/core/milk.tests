const tonne = Milk { grams: 1_000_000, fat: 41_000, protein: 33_000 }

expect Analysis { fat_percent: 4.1, protein_percent: 3.3 }.of_mass(1_000_000) == tonne

expect Analysis { fat_percent: 50, protein_percent: 50 }.of_mass(1)
  == Milk { grams: 1, fat: 1, protein: 0 }

expect as_percent(2, 3) == 66.667 and as_percent(0, 0) is none

expect tonne.draw(250_000).0 == Milk { grams: 250_000, fat: 10_250, protein: 8_250 }
expect tonne.draw(1_000_000) == (tonne, no_milk)
expect no_milk.draw(0) == (no_milk, no_milk)

test "a draw has its share of the protein, to within a gram" (milk: Milk, grams: Grams) {
  wanted = grams % (milk.grams + 1)
  (drawn, left) = milk.draw(wanted)
  expect drawn.plus(left) == milk
  expect (drawn.protein * milk.grams - wanted * milk.protein).abs() <= milk.grams
}

test "a tank that's drained a little at a time stays as rich as it was" {
  var left = tonne
  for _ in 0..900 { left = left.draw(1_001).1 }

  // Each draw rounds the same way, by less than half a gram.
  expect (left.fat - percent_of(left.grams, 4.1)).abs() <= 50
}

test "separating leaves the protein with the water" {
  expect tonne.separate(900_000, 0.05)
    == (
      Milk { grams: 900_000, fat: 450, protein: 30_954 },
      Milk { grams: 100_000, fat: 40_550, protein: 2_046 },
    )

  expect tonne.separate(900_000, 4.2) is none
  expect tonne.separate(960_000, 0) is none
}
