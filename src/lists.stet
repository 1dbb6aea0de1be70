// Saves and reads each day's lists of steps. The one that was accepted is in plan_steps, and those
// that reads have shown are in plan_list and plan_showing. A read only ever adds to them.
import bytes
import json
import sql { Row }
import time { Date }
import server/db { Tx }
import server/http { Staff }
import ./access
import ./books
import ./calendar
import ./core/history { History, KeptList, Showing }
import ./core/lookups { Lookup }
import ./core/old_releases { LastFound }
import ./core/outline { Outline }
import ./core/step_list { StepList }

// It has the accepted list, the last that was shown, and any `older` ones with these ids.
pub fn history_of(edit tx: Tx, day: Date, older: [Int]) -> History {
  var showings = shown_by_reads(edit tx, day)
  last =
    showings.filter(showing => not showing.is_withdrawn).first_items(1).map(each => each.list_id)
  var by_id = lists_by_id(edit tx, day, last + older)
  for (showing, list) in take shown_when_put(edit tx, day) {
    by_id[showing.list_id] = list
    showings.push(showing)
  }

  History(showings, by_id, books.last_standing(edit tx))
}

fn shown_by_reads(edit tx: Tx, day: Date) -> List<Showing> {
  tx.all<Showing>("""
    select list_id, starts_from,
      exists (select 1 from {access.movements()} where undoes_id = shown.movement_id) as is_withdrawn
    from {access.showings()} shown where day = {day} order by id desc
    """)
}

data SavedList is Row { id: Int, record: json.AsText<StepList> }

fn lists_by_id(edit tx: Tx, day: Date, ids: [Int]) -> Map<Int, StepList> {
  saved = tx.all<SavedList>(
    "select id, record from {access.lists()} where day = {day} and id = any({ids})"
  )

  Map.of(saved, row => (row.id, row.record.value))
}

data AcceptedRow is Row {
  accepted: json.AsText<StepList>,
  starts_from: Int?,
  old_release: LastFound,
}

// The day's first showing is that of the accepted list, and it's never withdrawn. The oldest
// releases saved a plan with no list.
fn shown_when_put(edit tx: Tx, day: Date) -> List<(Showing, StepList)> {
  row = tx.one<AcceptedRow>("select * from {access.accepted_lists()} where day = {day}")
    else return []
  (row.old_release.lists() + [row.accepted.value]).map(list => {
    (Showing { list_id: list.id(), starts_from: row.starts_from, is_withdrawn: false }, list)
  })
}

data SavedOutline is Row { id: Int, outline: List<u8>? }

// Returns the ids of those that could fit any of the states.
pub fn look_up(edit tx: Tx, lookup: Lookup) -> List<Int> {
  saved = tx.all<SavedOutline>("""
    select id, outline from {access.lists()} where day = {lookup.day} and id <> all({lookup.known})
    """)

  saved.filter_map(row => {
    found = bytes.try_decode<Outline>(row.outline else return row.id)
      else panic("an outline is read as it was saved")
    if lookup.states.any(state => found.could_fit(state)) { row.id } else { none }
  })
}

// `movement_id` is the last that stood when the list was worked out.
pub fn show(edit tx: Tx, day: Date, kept: KeptList, starts_from: Int?, movement_id: Int?) {
  tx.execute("""
    insert into {access.lists_to_keep()} (day, id, record, outline)
    values ({day}, {kept.id}, {json.AsText(kept.list)}, {bytes.encode(kept.list.outline())})
    on conflict (day, id) do nothing
    """)

  tx.execute("""
    insert into {access.showings_to_keep()} (day, list_id, starts_from, movement_id)
    values ({day}, {kept.id}, {starts_from}, {movement_id})
    """)
}

data NewAcceptedRow is Row { day: Date, accepted: json.AsText<StepList>, starts_from: Int? }

// The day has to have been cleared.
pub fn accept(manager: Staff<Text>, edit tx: Tx, day: Date, list: StepList, starts_from: Int?) {
  tx.insert(access.accepted_lists_for(manager), NewAcceptedRow {
    day,
    accepted: json.AsText(list),
    starts_from,
  })
}

// Lists take a lot of room, so this also clears those of days that are long over.
pub fn clear(manager: Staff<Text>, edit tx: Tx, day: Date) {
  over = calendar.day_of(Clock.now() - 48h)
  tx.execute("delete from {access.accepted_lists_for(manager)} where day = {day}")
  tx.execute("delete from {access.showings_for(manager)} where day = {day} or day <= {over}")
  tx.execute("delete from {access.lists_for(manager)} where day = {day} or day <= {over}")
}
