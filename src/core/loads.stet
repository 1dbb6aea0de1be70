// Milk that's still to come. Only this module can count a load into the tanks that a plan starts
// from, so none is counted twice, and none overfills its tank.
import json { Json }
import time { Date }
import ./blend { held }
import ./milk { Analysis, Grams, Milk, Percent, percent_of }
import ./tank { Tank }

// A farm has one delivery a day, so no two loads have both the same `day` and the same `farm`.
pub data Load { day: Date, farm: Text, grams: Grams, fat_percent: Percent, tank_id: Int }
pub Load is Json

// Its protein isn't known until it's tested, and no step's amounts depend on that.
pub fn Load.milk(self) -> Milk {
  Analysis { fat_percent: @fat_percent, protein_percent: 0 }.of_mass(@grams)
}

// What a plan can draw on.
pub data Supply {
  tanks: List<Tank>,
  loads: List<Load>,          // Still to come, by day and then as they're listed.
  unloaded: List<Load> = [],  // Those of any kept steps that have come just as they were counted.
}

// Which of its supply's loads a plan counts.
pub type Intake {
  pub readonly supply: Supply,
  pub readonly waits: Bool,  // False if the plan goes by the tanks alone.
  pub readonly counted: List<Load>,
  pub readonly others: List<Load>,
  pub readonly tanks: List<Tank>,  // As the counted loads leave them.
}
  // Each load is either counted or left for a later plan, and never both.
  claim every load: Load {
    times_in(@counted, load) + times_in(@others, load) == times_in(@supply.loads, load)
  }

  // The tanks are the same ones, so none is overfilled, and each gains just its own loads.
  claim are_same_tanks(@tanks, @supply.tanks)
  claim every id: Int {
    held(@tanks, id) == held(@supply.tanks, id) + grams_for(@counted, id)
      and fat_held(@tanks, id) == fat_held(@supply.tanks, id) + fat_for(@counted, id)
  }

pub spec fn times_in(loads: [Load], load: Load) -> Int { loads.count(each => each == load) }

spec fn are_same_tanks(a: [Tank], b: [Tank]) -> Bool {
  a.size == b.size and every i in 0..a.size {
    a[i].id == b[i].id and a[i].kind == b[i].kind and a[i].capacity == b[i].capacity
  }
}

spec fn fat_held(tanks: [Tank], id: Int) -> Int {
  tanks.sum(tank => if tank.id == id { tank.contents.fat } else { 0 })
}

spec fn grams_for(loads: [Load], id: Int) -> Int {
  loads.sum(load => if load.tank_id == id { load.grams } else { 0 })
}

spec fn fat_for(loads: [Load], id: Int) -> Int {
  loads.sum(load => if load.tank_id == id { percent_of(load.grams, load.fat_percent) } else { 0 })
}

pub fn Supply.tanks_alone(self) -> Intake {
  Intake { supply: self, waits: false, counted: [], others: @loads, tanks: @tanks }
}

pub fn Supply.with_loads(self) -> Intake { @counting(@loads) }

// Counts each of the chosen loads that's still to come, if it fits whole into its tank after those
// before it.
pub fn Supply.counting(self, chosen: [Load]) -> Intake {
  claim result.supply == self
  claim if result.counted.is_empty() { identical(result.tanks, @tanks) }

  // A chosen load is only left out if its tank hasn't room for it beside those that are counted.
  claim every load in result.others, tank in result.tanks {
    if chosen.has(load) and tank.id == load.tank_id { load.grams > tank.room() }
  }

  var tanks = @tanks, counted = List<Load>(), others = List<Load>()
  for load in @loads {
    if chosen.has(load) and place_for(tanks, load) is some(at) {
      tanks[at].fill(load.milk())
      counted.push(load)
    } else {
      others.push(load)
    }
  }

  Intake { supply: self, waits: true, counted, others, tanks }
}

// The position of the load's tank, if that has room for all of it.
fn place_for(tanks: [Tank], load: Load) -> Size? {
  tanks.find_where(tank => tank.id == load.tank_id and load.grams <= tank.room())
}

// The farms whose loads are left out because they wouldn't fit.
pub fn Intake.no_room_for(self) -> List<Text> {
  if not @waits { return [] }
  Set.of(@others.filter(load => place_for(@tanks, load) is none).map(load => load.farm)).keys()
}
