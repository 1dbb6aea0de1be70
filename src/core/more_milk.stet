// Says how much larger one load would have to be for a refused plan to be accepted.
import ./loads { Load, Supply }
import ./search { turning_point }

// Returns whole kilograms that would do where one fewer wouldn't, given that the supply as it is
// won't. It's none if the load doesn't fit, or if filling its tank wouldn't do.
pub fn more_kg(supply: Supply, load: Load, would_do: fn(Supply) -> Bool) -> Int? {
  claim if result is some(kg) {
    kg >= 1
      and would_do(with_more(supply, load, kg))
      and (kg == 1 or not would_do(with_more(supply, load, kg - 1)))
  }

  most = try spare_kg(supply, load)
  if most == 0 or not would_do(with_more(supply, load, most)) { return none }
  turning_point(0, most, kg => would_do(with_more(supply, load, kg)))
}

// The room in the load's tank beside all of the loads that fit, so that none is pushed out.
fn spare_kg(supply: Supply, load: Load) -> Int? {
  intake = supply.with_loads()
  if not intake.counted.has(load) { return none }
  (try intake.tanks.first_where(tank => tank.id == load.tank_id)).room() / 1_000
}

fn with_more(supply: Supply, load: Load, kg: Int) -> Supply {
  larger = Load { ..load, grams: load.grams + kg * 1_000 }
  Supply { ..supply, loads: supply.loads.map(each => if each == load { larger } else { each }) }
}
