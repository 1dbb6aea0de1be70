// The books are kept by double entry. Each movement of milk is a few entries that add up to zero,
// and a tank holds the sum of its entries. `post` is the only code that writes either.
import error
import format { Flat }
import json { Json }
import sql { Row }
import time { Date }
import server/db { Page, Tx }
import server/http { SignedIn }
import server/row
import server/row_ids { Id }
import server/verbs { Verbs }
import ./access { Author, Movements }
import ./calendar
import ./core/milk { Percent }
import ./core/movement { Account, Entry, Movement }
import ./core/tank { Tank }
import ./wire { Figures, Paging }

pub fn add_routes(edit router: http.Router<Text>) {
  router.query("GET /movements", list_movements)
  router.query("GET /movements/:id", show_movement)
}

pub type Kind =
  | unloading
  | transfer
  | discard
  | separation
  | batch
  | reading
  | tank_test
  | batch_test

pub Kind is Json
pub Kind is Row

// What a movement was. A loss is put down to its `tank_id` or its `product_id`.
pub data About {
  kind: Kind,
  tank_id: Int? = none,
  collection_id: Int? = none,
  product_id: Int? = none,
  target_fat_percent: Percent? = none,
  batch_id: Int? = none,  // The batch that this corrects.
  undoes_id: Int? = none,
  replaces: Int? = none,  // The undone batch that this one is logged in place of.
  note: Text? = none,
}

pub data Heading is Row {
  id: Id<Movements>,
  day: Date,
  recorded_at: Moment,
  author_id: Int,
  about: About,
}

data SavedEntry is Row { movement_id: Int, entry: Entry }

pub data EntryView { account: Account, tank_id: Int?, amount: Flat<Figures> }

pub data Posted {
  id: Id<Movements>,
  day: Date,
  recorded_at: Moment,
  author_id: Int,
  about: Flat<About>,
  entries: List<EntryView>,
}

pub Posted is Json
pub Posted is row_ids.Searchable { skip about }

fn Heading.with_entries(self, entries: [Entry]) -> Posted {
  Posted {
    id: @id,
    day: @day,
    recorded_at: @recorded_at,
    author_id: @author_id,
    about: Flat(@about),
    entries: entries.map(entry => EntryView {
      account: entry.account,
      tank_id: entry.tank_id,
      amount: Flat(wire.figures(entry.amount)),
    }),
  }
}

pub fn find_tank(edit tx: Tx, id: Int) -> Tank {
  tx.find<Tank>(access.tanks(), id) else fail error.not_found("There's no tank {id}.")
}

pub fn find_heading(edit tx: Tx, id: Int) -> Heading {
  error.found(tx.find<Heading>(access.movements(), id))
}

pub fn is_undone(edit tx: Tx, id: Int) -> Bool {
  tx.one<Int>("select id from {access.movements()} where undoes_id = {id}") is not none
}

// The last movement that isn't an undo, and hasn't been undone.
pub fn last_standing(edit tx: Tx) -> Int? {
  tx.one<Int>("""
    select last.id from {access.movements()} last
    where last.undoes_id is null
      and not exists (select 1 from {access.movements()} undo where undo.undoes_id = last.id)
    order by last.id desc limit 1
    """)
}

// The movement's tanks have to have been read through `tx`.
pub fn post(edit tx: Tx, author: Author, about: About, movement: Movement) -> Posted {
  // Every movement locks its tanks in the same order, so that no two can deadlock.
  for change in movement.changes.sorted_by(change => change.tank.id) {
    tx.save(access.tanks_to_fill(author), change.tank, Tank {
      ..change.tank,
      contents: change.after,
    })
  }

  // This is read after the tanks were, so each tank's movements are dated in their order.
  now = Clock.now()
  heading = row.required(tx.execute_one<Heading>("""
    insert into {access.movements_for(author)}
      (day, recorded_at, author_id, kind, tank_id, collection_id, product_id, target_fat_percent,
       batch_id, undoes_id, replaces, note)
    values ({calendar.day_of(now)}, {now}, {author.id}, {about.kind}, {about.tank_id},
      {about.collection_id}, {about.product_id}, {about.target_fat_percent}, {about.batch_id},
      {about.undoes_id}, {about.replaces}, {about.note})
    returning *
    """))

  entries = movement.entries()
  saved = entries.map(entry => SavedEntry { movement_id: heading.id.value, entry })
  _ = tx.insert_all(access.entries_for(author), saved)
  heading.with_entries(entries)
}

fn with_entries(edit tx: Tx, headings: [Heading]) -> List<Posted> {
  ids = headings.map(heading => heading.id.value)
  saved = tx.all<SavedEntry>(
    "select * from {access.entries()} where movement_id = any({ids}) order by id"
  )

  headings.map(heading => {
    own = saved.filter(each => each.movement_id == heading.id.value)
    heading.with_entries(own.map(each => each.entry))
  })
}

data Filter is http.Query { day: Date? = none, tank_id: Int? = none }

fn list_movements(_: SignedIn<Text>, edit tx: Tx, filter: Filter, paging: Paging) -> Page<Posted> {
  var rows = access.movements()
  if filter.day is some(day) { rows = rows.where("day = {day}") }
  if filter.tank_id is some(id) {
    rows = rows.where(
      "id in (select entry.movement_id from {access.entries()} where entry.tank_id = {id})"
    )
  }

  page = tx.page<Heading>(rows, "id desc", paging.page())
  Page { items: with_entries(edit tx, page.items), next: page.next }
}

fn show_movement(_: SignedIn<Text>, edit tx: Tx, id: Int) -> Posted {
  with_entries(edit tx, [find_heading(edit tx, id)])[0]
}
