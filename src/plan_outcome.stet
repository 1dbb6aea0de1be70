// What a request for a plan comes to: what to answer, and what to save first. This does no I/O.
import ./core/day { Day }
import ./core/day_plan { DayPlan }
import ./core/keeping { NewShowing, ToKeep }
import ./core/lookups { Lookup }
import ./core/shortfall
import ./core/step_list { StepList }
import ./core/two_days { TwoDays }
import ./plan_view { PlanView, ShortfallView }

pub data Outcome {
  view: PlanView,
  list: StepList,              // What to save if the plan is accepted.
  starts_from: Int?,           // The list of today's that it would start from.
  showings: List<NewShowing>,  // What has to be kept before `view` is shown.
  lookups: List<Lookup>,       // If these find any list, the rest doesn't count.
  tomorrow_shortfalls: List<ShortfallView>?,
  more_milk_kg: Int?,
}

pub fn of(days: TwoDays) -> Outcome {
  claim result.view.shows(days.plans().asked) and result.view.reports(days.asked_day().orders)
  claim {
    goal = days.asked_day().goal()
    every i, found in shortfall.shortfalls(days.plans().asked, goal.orders, goal.separator) {
      result.view.shortfalls[i].states(found)
    }
  }

  day = days.asked_day()
  plans = days.plans()
  ToKeep { showings, todays_list_id } = take keeping.to_keep(days, plans)
  Outcome {
    view: view_of(day, plans.asked),
    list: day.list_of(plans.asked),
    starts_from: todays_list_id,
    showings,
    lookups: lookups.needed(days, plans),
    tomorrow_shortfalls: shortfalls_after(days, plans.todays),
    more_milk_kg: day.more_milk_kg(plans.asked),
  }
}

fn view_of(day: Day, planned: DayPlan) -> PlanView {
  plan_view.of(day.date, day.orders, day.separator, planned)
}

// What a read of tomorrow's plan would show, once today's was accepted with these steps.
fn shortfalls_after(days: TwoDays, todays: DayPlan) -> List<ShortfallView>? {
  if not days.today.is_being_put or not todays.is_good() { return none }
  view_of(days.tomorrow, days.tomorrow.plan_after(todays)).shortfalls
}
