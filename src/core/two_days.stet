// Chooses the steps of today's plan and tomorrow's together. Today's comes first, and tomorrow's
// gets what that will leave, so no milk is promised twice.
import ./day { Day }
import ./day_plan { DayPlan }
import ./loads { Load, Supply, times_in }
import ./tank { Tank }
import ./trim

pub type Which = today | tomorrow

// All that a request's plan depends on. If today's is being read and has no choices, tomorrow's
// can't change it, and is taken to have no plan.
pub data TwoDays {
  tanks: List<Tank>,
  unloaded: List<Load>,  // Those of either day's lists that have come just as they were counted.
  today: Day,
  tomorrow: Day,
  asked: Which,  // The day that's being read or put.
}

pub fn TwoDays.asked_day(self) -> read Day {
  if @asked == :today { @today } else { @tomorrow }
}

pub fn TwoDays.other_day(self) -> read Day {
  if @asked == :today { @tomorrow } else { @today }
}

// What today's plan can draw on.
pub fn TwoDays.supply(self) -> Supply {
  Supply { tanks: @tanks, loads: @today.loads, unloaded: @unloaded }
}

// Today's steps have to allow for tomorrow's plan, unless the manager is putting today's, which may
// take its milk.
fn TwoDays.allows_for_tomorrow(self) -> Bool { not @today.is_being_put }

// Whether tomorrow's plan has to stay good when these steps are trimmed. Runs that have been kept
// once also stay for a plan that has changed since.
pub fn TwoDays.protects_tomorrow(self, todays: DayPlan) -> Bool {
  if not @allows_for_tomorrow() { return false }
  @tomorrow.counts_on(todays)
    or (todays.is_cut and @tomorrow.has_plan() and @tomorrow.is_good_after(todays))
}

pub data Plans {
  untrimmed: DayPlan,  // Today's, with any steps for filled orders still in it.
  todays: DayPlan,
  asked: DayPlan,  // That of the day that was asked for.
}

pub fn TwoDays.plans(self) -> Plans {
  claim result.todays.serves(@supply(), @today.goal())
  claim if @today.is_followed(@supply()) or @today.plan(@supply()).is_good() {
    result.todays.is_good()
  }

  claim if @allows_for_tomorrow()
      and @tomorrow.counts_on(result.untrimmed)
      and @tomorrow.is_good_after(result.untrimmed) {
    @tomorrow.is_good_after(result.todays)
  }

  claim match @asked {
    :today => result.asked.serves(@supply(), @today.goal())
    :tomorrow => result.asked.serves(result.todays.leaves(@tomorrow.loads), @tomorrow.goal())
  }

  // No load is counted by both days, or twice by one.
  claim if @asked == :tomorrow {
    every each: Load {
      times_in(result.todays.intake.counted, each) + times_in(result.asked.intake.counted, each)
        <= times_in(@today.loads + @tomorrow.loads, each)
    }
  }

  untrimmed = @todays_untrimmed()
  todays = @trimmed(untrimmed)
  asked = if @asked == :today { todays } else { @tomorrow.plan_after(todays) }
  Plans { untrimmed, todays, asked }
}

// Several of today's lists may fit the tanks, and there's no telling which is being followed. So if
// the usual one would leave tomorrow's plan short, this takes one that a good plan started from.
fn TwoDays.todays_untrimmed(self) -> DayPlan {
  claim result.serves(@supply(), @today.goal())
  claim if @today.plan(@supply()).is_good() { result.is_good() }

  usual = @today.plan(@supply())
  if not @allows_for_tomorrow() or @tomorrow.history.showings.is_empty() { return usual }
  if @tomorrow.counts_on(usual) { return usual }
  other = @promised_steps(usual.is_good()) else return usual
  if @tomorrow.is_good_after(@trimmed(usual)) { usual } else { other }
}

// The rest of a list of today's, if it and one of tomorrow's that started from it both still fit.
// Two that were withdrawn don't displace what was shown before the mistake, until they're begun.
fn TwoDays.promised_steps(self, has_to_be_good: Bool) -> DayPlan? {
  claim if result is some(rest) {
    rest.serves(@supply(), @today.goal()) and (rest.is_good() or not has_to_be_good)
  }

  supply = @supply()
  was_shown = @today.goal().orders.is_empty() or @today.resume(supply) is not none
  for showing in @tomorrow.history.showings {
    next = @tomorrow.history.find(showing.list_id) else continue
    first = @today.history.find(showing.starts_from else continue) else continue
    rest = @today.rest_of(first, supply) else continue
    if has_to_be_good and not rest.is_good() { continue }
    if showing.is_withdrawn and was_shown and not first.list.is_begun(rest) { continue }
    if @tomorrow.rest_of(next, @tomorrow.supply_after(rest)) is not none { return rest }
  }

  none
}

// A list may go on packing an order that's been filled. Those steps are dropped, unless a plan that
// was shown as good can't stay good without them.
fn TwoDays.trimmed(self, todays: DayPlan) -> DayPlan {
  claim identical(result, todays) or result.serves(todays.intake.supply, @today.goal())

  // Dropping steps never leaves a good plan short, today's or tomorrow's.
  claim if todays.is_good() { result.is_good() }
  claim if @allows_for_tomorrow()
      and @tomorrow.counts_on(todays)
      and @tomorrow.is_good_after(todays) {
    @tomorrow.is_good_after(result)
  }

  goal = @today.goal()
  if not trim.has_spare_steps(todays, goal) { return todays }
  if not @protects_tomorrow(todays) { return trim.trimmed(todays, goal) }
  trim.trimmed(todays, goal, @tomorrow)
}
