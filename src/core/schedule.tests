import ./blend { Order }
import ./milk { no_milk }

const usual = Separator {
  skim_tank_id: 2,
  skim_fat_percent: 0.05,
  cream_tank_id: 3,
  cream_fat_percent: 40,
}

const tonne = Milk { grams: 1_000_000, fat: 40_450, protein: 33_000 }

fn dairy() -> Schedule {
  Schedule([
    Tank { id: 1, kind: :milk, capacity: 1_000_000, contents: tonne },
    Tank { id: 2, kind: :skim, capacity: 450_000, contents: no_milk },
    Tank { id: 3, kind: :cream, capacity: 100_000, contents: no_milk },
  ])
}

test "the separator's settings decide how much cream there is" {
  expect usual.split(tonne)
    is some((Milk { grams: 900_000, fat: 450, .. }, Milk { grams: 100_000, fat: 40_000, .. }))
  expect usual.split(Milk { ..tonne, fat: 499 }) is none
  expect usual.split(Milk { ..tonne, fat: 400_001 }) is none
}

test "a run needs room for its skim, which a blend can make" {
  var schedule = dairy()
  expect not schedule.add_run(usual, 1, 501_000) and schedule.steps.is_empty()
  expect schedule.add_run(usual, 1, 500_000)
  expect not schedule.can_run(usual, 1, 500_000)

  skimmed = Order { product_id: 1, grams: 450_000, fat_percent: 0.05 }
  schedule.add_blend(blend.find_blend(schedule.tanks, skimmed) else panic("the skim is there"))
  expect not schedule.can_run(usual, 1, 500_001)
  expect schedule.add_run(usual, 1, 500_000)
  expect schedule.tanks.sorted_by(tank => tank.id).map(tank => tank.contents.grams)
    == [0, 450_000, 100_000]
}
