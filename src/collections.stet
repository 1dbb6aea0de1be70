// Milk on its way in. A driver records a collection, the laboratory tests it, and an operator
// unloads it into a tank.
import error
import json { Json }
import sql { Row }
import time { Date }
import server/db { Page, Tx }
import server/http { Created, SignedIn }
import server/row
import server/row_ids { Id }
import server/verbs { Verbs }
import ./access { Author, Collections, Driver, Lab, Operator }
import ./books { About, Posted }
import ./calendar
import ./core/milk { Analysis, Kg, Percent }
import ./core/movement
import ./wire { Name, Paging, PositiveKg }

pub fn add_routes(edit router: http.Router<Text>) {
  router.read("GET /collections", list_collections)
  router.read("GET /collections/:id", show_collection)
  router.change("POST /collections", collect)
  router.change("POST /collections/:id/test", enter_test)
  router.change("POST /collections/:id/cancel", cancel)
  router.change("POST /collections/:id/unload", unload)
}

pub type Status = collected | tested | unloaded | canceled
Status is Json
Status is Row

pub data Collection is Json, Row {
  id: Id<Collections>,
  farm: Text,
  kg: Kg,
  status: Status,
  driver_id: Int,
  recorded_at: Moment,
  fat_percent: Percent?,
  protein_percent: Percent?,
  tested_by: Int?,
}

data Filter is http.Query { status: Status? = none }

fn list_collections(_: SignedIn<Text>, filter: Filter, paging: Paging) -> Page<Collection> {
  var rows = access.collections()
  if filter.status is some(status) { rows = rows.where("status = {status}") }
  db.page<Collection>(rows, "id desc", paging.page())
}

fn show_collection(_: SignedIn<Text>, id: Int) -> Collection {
  error.found(db.find<Collection>(access.collections(), id))
}

// These farms' collections of one day, in the order that they were recorded.
pub fn recorded_on(edit tx: Tx, day: Date, farms: [Text]) -> List<Collection> {
  (start, end) = (calendar.start_of(day), calendar.start_of(calendar.day_after(day)))
  tx.all<Collection>("""
    select * from {access.collections()}
    where recorded_at >= {start} and recorded_at < {end} and farm = any({farms}) order by id
    """)
}

// The days whose collections haven't all left their tankers.
pub fn days_in_tankers(edit tx: Tx) -> Set<Date> {
  moments = tx.all<Moment>("""
    select recorded_at from {access.collections()}
    where status in ({Status.collected}, {Status.tested})
    """)

  Set.of(moments.map(moment => calendar.day_of(moment)))
}

data NewCollection is Json { farm: Name, kg: PositiveKg }

fn collect(driver: Driver, edit tx: Tx, new: NewCollection) -> Created<Collection> {
  Created(row.required(tx.execute_one<Collection>("""
    insert into {access.collections_for(driver.author)} (farm, kg, status, driver_id)
    values ({new.farm}, {new.kg}, {Status.collected}, {driver.author.id}) returning *
    """)))
}

// Finds a collection that's still in the tanker.
fn find_waiting(edit tx: Tx, id: Int) -> Collection {
  collection = error.found(tx.find<Collection>(access.collections(), id))
  match collection.status {
    :collected | :tested => collection
    :unloaded => fail error.conflict("That collection has been unloaded.", code: "unloaded")
    :canceled => fail error.conflict("That collection has been canceled.", code: "canceled")
  }
}

// A second test replaces the first.
fn enter_test(lab: Lab, edit tx: Tx, id: Int, found: Analysis) -> Collection {
  before = find_waiting(edit tx, id)
  after = Collection {
    ..before,
    status: :tested,
    fat_percent: found.fat_percent,
    protein_percent: found.protein_percent,
    tested_by: lab.author.id,
  }

  tx.save(access.collections_for(lab.author), before, after)
  after
}

// For a collection that was entered by mistake, or that the laboratory turns away.
fn cancel(caller: SignedIn<Text>, edit tx: Tx, id: Int) -> Collection {
  before = find_waiting(edit tx, id)
  after = Collection { ..before, status: :canceled }
  tx.save(access.collections_for(access.may_cancel(caller, before.driver_id)), before, after)
  after
}

data Unloading is Json { tank_id: Int }

fn unload(operator: Operator, edit tx: Tx, id: Int, into: Unloading) -> Created<Posted> {
  collection = find_waiting(edit tx, id)
  (some(fat_percent), some(protein_percent)) = (collection.fat_percent, collection.protein_percent)
    else fail error.conflict("The laboratory hasn't tested that collection.", code: "untested")

  load = Analysis { fat_percent, protein_percent }.of_mass(collection.kg.units)
  moved = movement.unload(load, books.find_tank(edit tx, into.tank_id))
  tx.save(access.collections_for(operator.author), collection, Collection {
    ..collection,
    status: :unloaded,
  })

  about = About { kind: :unloading, tank_id: into.tank_id, collection_id: id }
  Created(books.post(edit tx, operator.author, about, moved))
}

// For when its unloading is undone.
pub fn put_back(edit tx: Tx, author: Author, id: Int) {
  tx.must_change(
    "update {access.collections_for(author)} set status = {Status.tested} where id = {id}"
  )
}
