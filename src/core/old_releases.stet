// What's only here for plans that were saved by a release from before the table plan_list.
//
// A plan can only be read until its day is over. So this module can go, along with
// src/old_releases.tests, at the second midnight after the last such server has stopped. A release
// after that one can drop the column plan_steps.found.
import json
import sql { Row }
import ./day_plan { DayPlan }
import ./goal { Goal }
import ./step_list { StepList }

// Those releases only kept the last list that a read had found, beside the accepted one.
pub data LastFound { found: json.AsText<StepList>? }
pub LastFound is Row

pub fn LastFound.lists(self) -> List<StepList> {
  if @found is some(saved) { [saved.value] } else { [] }
}

// They didn't mark a list that they'd cut for a filled order, but only a cut one ends with a run.
pub fn looks_cut(planned: DayPlan, goal: Goal) -> Bool {
  not goal.let_off.is_empty() and planned.plan.schedule.steps.last() is some(:separate(_))
}
