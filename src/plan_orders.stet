// What the manager has ordered for a day. Only the manager can save or clear that, and the day's
// lists go with it.
import sql { Row }
import time { Date }
import server/db { Tx }
import server/http { Staff }
import ./access
import ./core/day { Day }
import ./core/schedule { Separator }
import ./core/step_list { StepList }
import ./lists
import ./wire { PositiveKg }

pub data OrderLine { product_id: Int, kg: PositiveKg }
pub OrderLine is Row

pub data Wanted { orders: List<OrderLine>, separator: Separator?, is_being_put: Bool = false }

// Whether the day's plan is for just this.
pub fn Wanted.is_same_as(self, day: Day) -> Bool {
  @separator == day.separator
    and @orders.map(order => (order.product_id, order.kg.units))
      == day.orders.map(order => (order.product_id, Int(order.grams)))
}

data SavedOrder is Row { day: Date, position: Int, product_id: Int, grams: Int }
data SavedSeparator is Row { day: Date, separator: Separator }

// It has no orders if the day has no plan.
pub fn load(edit tx: Tx, day: Date) -> Wanted {
  Wanted {
    orders: tx.all<OrderLine>("""
      select product_id, grams * 0.001 as kg from {access.orders()} where day = {day} order by position
      """),
    separator: tx.one<Separator>("select * from {access.separators()} where day = {day}"),
  }
}

pub fn save(
  manager: Staff<Text>,
  edit tx: Tx,
  day: Date,
  new: Wanted,
  accepted: StepList,
  starts_from: Int?,
) {
  _ = clear(manager, edit tx, day)
  saved = List.filled_by(new.orders.size, position => {
    order = new.orders[position]
    SavedOrder { day, position, product_id: order.product_id, grams: order.kg.units }
  })

  _ = tx.insert_all(access.orders_for(manager), saved)
  lists.accept(manager, edit tx, day, accepted, starts_from)
  if new.separator is some(separator) {
    tx.insert(access.separators_for(manager), SavedSeparator { day, separator })
  }
}

// Returns false if the day had no plan.
pub fn clear(manager: Staff<Text>, edit tx: Tx, day: Date) -> Bool {
  lists.clear(manager, edit tx, day)
  tx.execute("delete from {access.separators_for(manager)} where day = {day}")
  tx.execute_and_count("delete from {access.orders_for(manager)} where day = {day}") > 0
}
