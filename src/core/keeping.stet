// Decides which lists have to be kept before a plan is shown. A good plan's steps are kept.
// Tomorrow's start from today's, so those are kept with them, even if today's plan is short.
import ./day { Day }
import ./day_plan { DayPlan }
import ./history { KeptList }
import ./loads { Load }
import ./trim
import ./two_days { Plans, TwoDays }

// `seen` is the day as it was when the list was worked out.
pub data NewShowing { seen: Day, kept: KeptList, starts_from: Int? }

// A day that's being put has no showing here, since its list is saved with its orders.
pub data ToKeep { showings: List<NewShowing> = [], todays_list_id: Int? = none }

pub fn to_keep(days: TwoDays, plans: Plans) -> ToKeep {
  TwoDays { today, tomorrow, asked, .. } = days
  had_spare_steps = trim.has_spare_steps(plans.untrimmed, today.goal())

  // If a filled order's steps are dropped, tomorrow's have to start from what today's now leave.
  tomorrows = if asked == :today and had_spare_steps and days.protects_tomorrow(plans.untrimmed) {
    some(tomorrow.plan_after(plans.todays))
  } else if not plans.asked.is_good() {
    return ToKeep {}
  } else if asked == :tomorrow {
    some(copy plans.asked)
  } else {
    none
  }

  first = list_for(today, plans.todays, had_spare_steps, tomorrows?.intake.counted else [])
  var showings = new_showings(today, first, none)
  if tomorrows is some(planned) {
    showings += new_showings(tomorrow, list_for(tomorrow, planned), first?.id)
  }

  ToKeep { showings, todays_list_id: first?.id }
}

// It's none if there's nothing to keep. `later_loads` are those that the next day's plan counts.
fn list_for(
  day: Day,
  planned: DayPlan,
  had_spare_steps: Bool = false,
  later_loads: [Load] = [],
) -> KeptList? {
  list = day.list_of(planned).promising(later_loads, planned.intake.supply)

  // A new search would find no steps either, unless a filled order's were cut out of a short plan.
  if planned.plan.schedule.steps.is_empty() and list.loads().is_empty() {
    if planned.is_good() or not had_spare_steps { return none }
  }

  KeptList(list)
}

// To show the same list twice running is one showing.
fn new_showings(day: Day, shown: KeptList?, starts_from: Int?) -> List<NewShowing> {
  kept = shown else return []
  is_last_shown = day.history.showings.first() is some(last)
    and not last.is_withdrawn
    and last.list_id == kept.id
    and (starts_from is none or last.starts_from == starts_from)
  if day.is_being_put or is_last_shown { [] } else { [NewShowing { seen: day, kept, starts_from }] }
}
