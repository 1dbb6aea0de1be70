// A plan is worked out between two transactions, so the second has to check that no other request
// has overtaken it.
import server/db { Tx }
import ./core/day { Day }
import ./core/keeping { NewShowing }
import ./core/loads { Supply }
import ./core/two_days { TwoDays }
import ./lists
import ./plan_facts
import ./plan_orders { Wanted }

// The plan has moved on since it was worked out, so that has to be done again.
pub type Overtaken {}

// Returns the day's saved orders, which have to be the ones that were seen.
pub fn check_orders(edit tx: Tx, seen: Day) -> Wanted {
  wanted = plan_orders.load(edit tx, seen.date)
  if not wanted.is_same_as(seen) { fail Overtaken {} }
  wanted
}

pub fn keep(edit tx: Tx, showings: [NewShowing]) {
  for each in showings {
    NewShowing { seen, kept, starts_from } = each
    wanted = check_orders(edit tx, seen)
    if overtakes(plan_facts.gather(edit tx, seen.date, wanted), seen) { fail Overtaken {} }
    lists.show(edit tx, seen.date, kept, starts_from, seen.history.last_movement)
  }
}

// Whether another list has been shown since the day was seen, and may fit the tanks now. Other
// work doesn't count, or a read might never end.
fn overtakes(now: TwoDays, seen: Day) -> Bool {
  day = now.asked_day()
  if day.history.showings == seen.history.showings { return false }
  supply = start_without_search(now) else return true
  day.rest_of_last(supply) is not none
}

// What the day that was asked for can draw on. It's none if only a search could tell.
fn start_without_search(days: TwoDays) -> Supply? {
  supply = days.supply()
  if days.asked == :today { return supply }
  todays = if days.today.goal().orders.is_empty() {
    days.today.plan(supply)
  } else {
    try days.today.resume(supply)
  }

  days.tomorrow.supply_after(todays)
}
