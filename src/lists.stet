// Every list of steps that's been shown for a day since its plan was last put. Someone may be
// following any of them, so a read only ever adds one.
import json
import sql { Row }
import time { Date }
import server/db { Tx }
import server/http { Staff }
import ./access
import ./calendar
import ./core/accepted { Accepted }

// A list's id follows from what's in it, so it's known before the list is saved.
pub data Kept { id: Int, record: Accepted }

pub fn Kept.new(take record: Accepted) -> Kept { Kept { id: record.id(), record } }

// A list of tomorrow's starts from one of today's, unless today's had no steps left.
pub data Showing { list_id: Int, starts_from: Int? }
pub Showing is Row

// Both are in the order that a read tries them, which is the last shown first.
pub data History { showings: List<Showing>, lists: List<Kept> }

pub fn History.find(self, id: Int) -> read Kept? { @lists.first_where(list => list.id == id) }

// Only an old release wrote `found`, which has the last steps that a read had found.
data KeptSteps is Row {
  accepted: json.AsText<Accepted>,
  found: json.AsText<Accepted>?,
  starts_from: Int?,
}

data SavedSteps is Row { day: Date, accepted: json.AsText<Accepted>, starts_from: Int? }
data SavedList is Row { id: Int, record: json.AsText<Accepted> }

pub fn history(edit tx: Tx, day: Date) -> History {
  var showings =
    tx.all<Showing>("select * from {access.showings()} where day = {day} order by id desc")
  saved = tx.all<SavedList>("select id, record from {access.lists()} where day = {day}")
  var records = Map.of(saved, row => (row.id, row.record.value))

  // A plan that was saved before steps were has no row.
  if tx.one<KeptSteps>("select * from {access.steps()} where day = {day}") is some(put) {
    for record in [put.found?.value, some(put.accepted.value)].filter_map(record => record) {
      showings.push(Showing { list_id: record.id(), starts_from: put.starts_from })
      records[record.id()] = record
    }
  }

  ids = Set.of(showings.map(showing => showing.list_id)).keys()
  History {
    showings,
    lists: ids.filter_map(id => Kept { id, record: try records.swap_remove(id) }),
  }
}

pub fn show(edit tx: Tx, day: Date, list: Kept, starts_from: Int?) {
  tx.execute("""
    insert into {access.lists_to_keep()} (day, id, record)
    values ({day}, {list.id}, {json.AsText(list.record)}) on conflict (day, id) do nothing
    """)

  tx.execute("""
    insert into {access.showings_to_keep()} (day, list_id, starts_from)
    values ({day}, {list.id}, {starts_from})
    """)
}

// The day has to have been cleared.
pub fn accept(manager: Staff<Text>, edit tx: Tx, day: Date, record: Accepted, starts_from: Int?) {
  tx.insert(access.steps_for(manager), SavedSteps {
    day,
    accepted: json.AsText(record),
    starts_from,
  })
}

// Lists take a lot of room, so this also clears those of days that are long over.
pub fn clear(manager: Staff<Text>, edit tx: Tx, day: Date) {
  over = calendar.day_of(Clock.now() - 48h)
  tx.execute("delete from {access.steps_for(manager)} where day = {day}")
  tx.execute("delete from {access.showings_for(manager)} where day = {day} or day <= {over}")
  tx.execute("delete from {access.lists_for(manager)} where day = {day} or day <= {over}")
}
