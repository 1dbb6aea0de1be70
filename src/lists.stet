// Every list of steps that's been shown for a day since its plan was last put. Someone may be
// following any of them, so a read only ever adds one.
//
// A showing is withdrawn if the last movement before it is undone, since its list may only have
// been found for that mistake. The showings that stand are then just those from before the mistake.
import bytes
import json
import sql { Row }
import time { Date }
import server/db { Tx }
import server/http { Staff }
import ./access
import ./books
import ./calendar
import ./core/step_list { StepList }
import ./core/outline { Outline, State }

// A list that the database has, or is about to. Its id follows from what's in it, so it's known
// before the list is saved. It's withdrawn if all of its showings are.
pub data KeptList { id: Int, list: StepList, is_withdrawn: Bool = false }

pub fn KeptList.new(take list: StepList) -> KeptList { KeptList { id: list.id(), list } }

// A list of tomorrow's starts from one of today's, unless today's had no steps left.
pub data Showing { list_id: Int, starts_from: Int?, is_withdrawn: Bool }
pub Showing is Row

// A read tries the last shown first, and any that are withdrawn after the rest. Both are in that
// order.
pub data History { showings: List<Showing>, lists: List<KeptList>, last_movement: Int? }

pub fn History.find(self, id: Int) -> read KeptList? { @lists.first_where(kept => kept.id == id) }

// Only an old release wrote `found`, which has the last steps that a read had found.
data AcceptedRow is Row {
  accepted: json.AsText<StepList>,
  found: json.AsText<StepList>?,
  starts_from: Int?,
}

data NewAcceptedRow is Row { day: Date, accepted: json.AsText<StepList>, starts_from: Int? }
data SavedList is Row { id: Int, record: json.AsText<StepList> }

// It has every showing, but only the first list, the accepted one and any that are `wanted`.
pub fn history(edit tx: Tx, day: Date, wanted: [Int]) -> History {
  var showings = tx.all<Showing>("""
    select list_id, starts_from,
      exists (select 1 from {access.movements()} where undoes_id = shown.movement_id) as is_withdrawn
    from {access.showings()} shown where day = {day} order by id desc
    """)

  ids = showings
    .filter(showing => not showing.is_withdrawn)
    .first_items(1)
    .map(last => last.list_id)
  saved = tx.all<SavedList>(
    "select id, record from {access.lists()} where day = {day} and id = any({ids + wanted})"
  )

  var records = Map.of(saved, row => (row.id, row.record.value))

  // A plan that was saved before steps were has no row.
  if tx.one<AcceptedRow>("select * from {access.accepted_lists()} where day = {day}") is some(put) {
    for record in [put.found?.value, some(put.accepted.value)].filter_map(record => record) {
      showings.push(Showing {
        list_id: record.id(),
        starts_from: put.starts_from,
        is_withdrawn: false,
      })

      records[record.id()] = record
    }
  }

  showings.sort_by(showing => showing.is_withdrawn)
  lists = showings.filter_map(showing => KeptList {
    id: showing.list_id,
    list: try records.swap_remove(showing.list_id),
    is_withdrawn: showing.is_withdrawn,
  })

  History { showings, lists, last_movement: books.last_standing(edit tx) }
}

// A question about the lists that a history left out.
pub data Lookup { day: Date, known: List<Int>, states: List<State> }

data SavedOutline is Row { id: Int, outline: List<u8>? }

// Returns the ids of those that could fit any of the states.
pub fn look_up(edit tx: Tx, lookup: Lookup) -> List<Int> {
  saved = tx.all<SavedOutline>("""
    select id, outline from {access.lists()} where day = {lookup.day} and id <> all({lookup.known})
    """)

  saved.filter_map(row => {
    found = bytes.try_decode<Outline>(row.outline else return row.id)
      else panic("an outline is read as it was saved")
    if lookup.states.any(state => found.could_fit(state)) { row.id } else { none }
  })
}

// `movement_id` is the last that stood when the list was worked out.
pub fn show(edit tx: Tx, day: Date, kept: KeptList, starts_from: Int?, movement_id: Int?) {
  tx.execute("""
    insert into {access.lists_to_keep()} (day, id, record, outline)
    values ({day}, {kept.id}, {json.AsText(kept.list)}, {bytes.encode(kept.list.outline())})
    on conflict (day, id) do nothing
    """)

  tx.execute("""
    insert into {access.showings_to_keep()} (day, list_id, starts_from, movement_id)
    values ({day}, {kept.id}, {starts_from}, {movement_id})
    """)
}

// The day has to have been cleared.
pub fn accept(manager: Staff<Text>, edit tx: Tx, day: Date, list: StepList, starts_from: Int?) {
  tx.insert(access.accepted_lists_for(manager), NewAcceptedRow {
    day,
    accepted: json.AsText(list),
    starts_from,
  })
}

// Lists take a lot of room, so this also clears those of days that are long over.
pub fn clear(manager: Staff<Text>, edit tx: Tx, day: Date) {
  over = calendar.day_of(Clock.now() - 48h)
  tx.execute("delete from {access.accepted_lists_for(manager)} where day = {day}")
  tx.execute("delete from {access.showings_for(manager)} where day = {day} or day <= {over}")
  tx.execute("delete from {access.lists_for(manager)} where day = {day} or day <= {over}")
}
