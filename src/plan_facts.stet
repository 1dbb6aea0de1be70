// Reads all that a plan depends on from the database.
import error
import time { Date }
import server/db { Tx }
import ./access
import ./batches
import ./books
import ./calendar
import ./core/day { Day }
import ./core/goal { Progress }
import ./core/lookups { Lookup }
import ./core/tank { Kind, Tank }
import ./core/two_days { TwoDays, Which }
import ./deliveries { ToCome }
import ./lists
import ./plan_orders { Wanted }
import ./products

// A request to read a day's plan, or to put a `new` one. `older` has the ids of the lists that it
// has looked up so far.
pub data Question { date: Date, new: Wanted? = none, older: List<Int> = [] }

pub fn Question.gather(self, edit tx: Tx) -> TwoDays {
  if @new?.separator is some(separator) {
    check_outlet(edit tx, separator.skim_tank_id, :skim)
    check_outlet(edit tx, separator.cream_tank_id, :cream)
  }

  gather(edit tx, @date, @new else plan_orders.load(edit tx, @date), @older)
}

fn check_outlet(edit tx: Tx, tank_id: Int, kind: Kind) {
  if books.find_tank(edit tx, tank_id).kind != kind {
    fail error.conflict("Tank {tank_id} isn't a {kind} tank.", code: "wrong_tank")
  }
}

// Adds any lists that could fit, but weren't read. The plan then has to be worked out with them.
pub fn Question.finds_more(edit self, lookups: [Lookup]) -> Bool {
  if lookups.is_empty() { return false }
  more = db.snapshot(tx => lookups.flat_map(lookup => lists.look_up(edit tx, lookup)))
  @older.extend(more)
  not more.is_empty()
}

// `wanted` is that date's plan. `older` has the ids of any lists to read, besides the last that
// each day showed.
pub fn gather(edit tx: Tx, date: Date, wanted: Wanted, older: [Int] = []) -> TwoDays {
  // The milk for any later day isn't known yet.
  (first, second) = calendar.today_and_tomorrow()
  asked: Which = if date == first {
    :today
  } else if date == second {
    :tomorrow
  } else {
    fail error.conflict("A plan is for today or tomorrow.", code: "wrong_day")
  }

  (due_today, due_tomorrow) = deliveries.to_come(edit tx, first)
  todays_orders = if asked == :today { wanted } else { plan_orders.load(edit tx, first) }
  today = read_day(edit tx, first, todays_orders, older, due_today)
  tomorrow = if asked == :tomorrow {
    read_day(edit tx, second, wanted, older, due_tomorrow)
  } else if today.is_being_put or today.has_choices() {
    read_day(edit tx, second, plan_orders.load(edit tx, second), older, due_tomorrow)
  } else {
    // Tomorrow's plan can't change this read, so it's left unread.
    Day { date: second }
  }

  counted = Set.of(today.history.loads() + tomorrow.history.loads())
  TwoDays {
    tanks: tx.all<Tank>("select * from {access.tanks()} order by id"),
    unloaded: deliveries.unloaded(edit tx, counted.keys()),
    today,
    tomorrow,
    asked,
  }
}

fn read_day(edit tx: Tx, date: Date, wanted: Wanted, older: [Int], to_come: ToCome) -> Day {
  made = batches.made_for(edit tx, date)
  orders = wanted.orders.map(order => {
    product = products.find(edit tx, order.product_id)
    Progress {
      product_id: order.product_id,
      fat_percent: product.fat_percent,
      allowance: product.packing_allowance_percent,
      grams: order.kg.units,
      made_grams: made.first_where(each => each.product_id == order.product_id)?.grams else 0,
    }
  })

  Day {
    date,
    orders,
    separator: wanted.separator,
    is_being_put: wanted.is_being_put,
    history: lists.history_of(edit tx, date, older),
    loads: to_come.loads,
    last_expected: to_come.last_expected,
  }
}
