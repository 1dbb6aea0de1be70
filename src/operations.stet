// What operators do with the milk in the tanks.
import json { Json }
import server/db { Tx }
import server/http { Created }
import server/verbs { Verbs }
import ./access { Operator }
import ./books { About, Posted }
import ./core/milk { Kg, Percent }
import ./core/movement { Flow }
import ./wire { Note, PositiveKg }

pub fn add_routes(edit router: http.Router<Text>) {
  router.change("POST /transfers", transfer)
  router.change("POST /discards", discard)
  router.change("POST /separations", separate)
}

data Transfer is Json {
  from_tank_id: Int,
  to_tank_id: Int,
  kg: PositiveKg,
  arrived_kg: Kg? = none,  // All of it, if this is left out.
}

fn transfer(operator: Operator, edit tx: Tx, done: Transfer) -> Created<Posted> {
  from = books.find_tank(edit tx, done.from_tank_id)
  to = books.find_tank(edit tx, done.to_tank_id)
  moved = movement.transfer(from, to, done.kg.units, (done.arrived_kg else done.kg).units)
  Created(books.post(edit tx, operator.author, About { kind: :transfer, tank_id: from.id }, moved))
}

data Discard is Json { tank_id: Int, kg: PositiveKg, note: Note }

fn discard(operator: Operator, edit tx: Tx, done: Discard) -> Created<Posted> {
  moved = movement.discard(books.find_tank(edit tx, done.tank_id), done.kg.units)
  about = About { kind: :discard, tank_id: done.tank_id, note: done.note }
  Created(books.post(edit tx, operator.author, about, moved))
}

pub data Separation {
  from_tank_id: Int,
  kg: PositiveKg,
  skim_tank_id: Int,
  skim_kg: Kg,
  skim_fat_percent: Percent,
  cream_tank_id: Int,
  cream_kg: Kg,
}

pub Separation is Json

fn flow(edit tx: Tx, tank_id: Int, kg: Kg) -> Flow {
  Flow { tank: books.find_tank(edit tx, tank_id), grams: kg.units }
}

fn separate(operator: Operator, edit tx: Tx, done: Separation) -> Created<Posted> {
  feed = flow(edit tx, done.from_tank_id, done.kg)
  skim = flow(edit tx, done.skim_tank_id, done.skim_kg)
  cream = flow(edit tx, done.cream_tank_id, done.cream_kg)
  moved = movement.separate(feed, skim, cream, done.skim_fat_percent)
  about = About { kind: :separation, tank_id: done.from_tank_id }
  Created(books.post(edit tx, operator.author, about, moved))
}
