// Measurements are how unseen losses come to light. Each sets the books to what was found, and
// books the difference as a loss, which is negative if more was found than expected.
import error
import json { Json }
import server/db { Tx }
import server/http { Created }
import server/verbs { Verbs }
import ./access { Lab, Operator }
import ./batches { Batch }
import ./books { About, Posted }
import ./core/milk { Analysis, Kg }
import ./core/movement

pub fn add_routes(edit router: http.Router<Text>) {
  router.change("POST /tanks/:id/reading", read_gauge)
  router.change("POST /tanks/:id/test", test_tank)
  router.change("POST /batches/:id/test", test_batch)
}

data Reading is Json { kg: Kg }

fn read_gauge(operator: Operator, edit tx: Tx, id: Int, reading: Reading) -> Created<Posted> {
  moved = movement.read_gauge(books.find_tank(edit tx, id), reading.kg.units)
  Created(books.post(edit tx, operator.author, About { kind: :reading, tank_id: id }, moved))
}

fn test_tank(lab: Lab, edit tx: Tx, id: Int, found: Analysis) -> Created<Posted> {
  moved = movement.test_tank(books.find_tank(edit tx, id), found)
  Created(books.post(edit tx, lab.author, About { kind: :tank_test, tank_id: id }, moved))
}

fn test_batch(lab: Lab, edit tx: Tx, id: Int, found: Analysis) -> Created<Posted> {
  batch = error.found(tx.find<Batch>(batches.all(), id))
  about = About { kind: :batch_test, product_id: batch.product_id, batch_id: id }
  Created(books.post(edit tx, lab.author, about, movement.test_batch(batch.contents, found)))
}
