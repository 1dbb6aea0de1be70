// A movement that was logged by mistake is undone by booking its opposite.
import error
import json { Json }
import server/db { Tx }
import server/http { Created, SignedIn }
import server/verbs { Verbs }
import ./access
import ./books { About, Posted }
import ./collections
import ./core/movement { Booked, Entry, amount_in }
import ./wire { Note }

pub fn add_routes(edit router: http.Router<Text>) {
  router.change("POST /movements/:id/undo", undo)
}

data Reason is Json { note: Note }

fn undo(caller: SignedIn<Text>, edit tx: Tx, id: Int, reason: Reason) -> Created<Posted> {
  heading = books.find_heading(edit tx, id)
  author = access.may_undo(caller, heading.author_id)
  was = heading.about
  if was.undoes_id is not none {
    fail error.conflict("An undo can't be undone.", code: "is_undo")
  }

  if books.is_undone(edit tx, id) {
    fail error.conflict("That movement has been undone.", code: "undone")
  }

  entries = tx.all<Entry>("select * from {access.entries()} where movement_id = {id} order by id")
  batch_id = if was.kind == :batch { some(id) } else { was.batch_id }
  if last_to_follow(edit tx, id, entries.filter_map(entry => entry.tank_id), batch_id)
      is some(later) {
    fail error.conflict("Movement {later} builds on that one, so undo it first.", code: "built_on")
  }

  in_tanks = entries.filter_map(entry => {
    Booked { tank: books.find_tank(edit tx, try entry.tank_id), amount: entry.amount }
  })

  moved = movement.undo(
    in_tanks,
    amount_in(entries, :intake),
    amount_in(entries, :products),
    amount_in(entries, :loss),
  )
  if was.collection_id is some(collection) { collections.put_back(edit tx, author, collection) }
  about = About { ..was, batch_id, undoes_id: id, replaces: none, note: reason.note }
  Created(books.post(edit tx, author, about, moved))
}

// Finds a later movement of these tanks or this batch that still stands. Its fat was worked out
// from what the earlier one left, so it would be wrong without that.
fn last_to_follow(edit tx: Tx, id: Int, tank_ids: [Int], batch_id: Int?) -> Int? {
  tx.one<Int>("""
    select later.id from {access.movements()} later
    where later.id > {id} and later.undoes_id is null
      and not exists (select 1 from {access.movements()} undo where undo.undoes_id = later.id)
      and (later.batch_id = {batch_id} or exists (
        select 1 from {access.entries()}
        where entry.movement_id = later.id and entry.tank_id = any({tank_ids})))
    order by later.id desc limit 1
    """)
}
