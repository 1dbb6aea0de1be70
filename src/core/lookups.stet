// A request begins with just each day's last list and its accepted one, since a large dairy may
// have thousands. This decides when to look among the older ones, and what they'd have to fit.
import time { Date }
import ./day { Day }
import ./loads { Supply }
import ./outline { State }
import ./two_days { Plans, TwoDays }

// Asks for any of the day's lists that could fit one of the states, other than the `known` ones.
pub data Lookup { day: Date, known: List<Int>, states: List<State> }

// No other list matters while each day's last one fits.
pub fn needed(days: TwoDays, plans: Plans) -> List<Lookup> {
  TwoDays { today, tomorrow, .. } = days
  supply = days.supply()
  has_strayed = not tomorrow.history.showings.is_empty()
    and tomorrow.rest_of_last(tomorrow.supply_after(plans.todays)) is none
  if not has_strayed and today.rest_of_last(supply) is some(rest) and rest.is_good() { return [] }

  var found = for_day(today, [supply])
  if has_strayed {
    rests = today.history.lists.filter_map(kept => today.rest_of(kept, supply)) + [plans.todays]
    found += for_day(tomorrow, rests.map(rest => tomorrow.supply_after(rest)))
  }

  found
}

fn for_day(day: Day, supplies: [Supply]) -> List<Lookup> {
  known = day.history.lists.map(kept => kept.id)
  if day.history.showings.all(showing => known.has(showing.list_id)) { return [] }
  states = supplies.map(supply => State(supply, day.goal()))
  [Lookup { day: day.date, known, states }]
}
