import ./milk { no_milk }

const tonne = Milk { grams: 1_000_000, fat: 40_000, protein: 33_000 }

fn tank_of(id: Int, contents: Milk) -> Tank {
  Tank { id, kind: :milk, capacity: 2_000_000, contents }
}

fn afterward(movement: Movement) -> List<Milk> { movement.changes.map(change => change.after) }

test "a load mixes with what's in the tank, if there's room" {
  lean = Milk { grams: 1_000_000, fat: 30_000, protein: 35_000 }
  expect afterward(unload(lean, tank_of(1, tonne)))
    == [Milk { grams: 2_000_000, fat: 70_000, protein: 68_000 }]
  expect unload(Milk { ..lean, grams: 1_000_001 }, tank_of(1, tonne)) fails error.Error {
    code: "no_room",
    ..,
  }
}

test "what stays in the pipe is lost, with its fat and protein" {
  moved = transfer(tank_of(1, tonne), tank_of(2, no_milk), 500_000, 498_000)
  expect moved.lost == Amount { grams: 2_000, fat: 80, protein: 66 }
  expect afterward(moved) == [
    Milk { grams: 500_000, fat: 20_000, protein: 16_500 },
    Milk { grams: 498_000, fat: 19_920, protein: 16_434 },
  ]
}

test "a whole tank can be thrown away, and no more" {
  expect discard(tank_of(1, tonne), 1_000_000).lost == amount(tonne)
  expect discard(tank_of(1, tonne), 1_000_001) fails error.Error { code: "overdrawn", .. }
}
