// The milk that the manager expects on a day. How far a delivery has come isn't stored, but read
// from the collections, so the two can't disagree.
import error
import format { Flat }
import json { Json }
import sql { Row }
import time { Date }
import server/db { Tx }
import server/http { SignedIn, Staff }
import server/row_ids
import server/verbs { Verbs }
import ./access
import ./books
import ./calendar
import ./collections { Collection }
import ./core/loads { Load }
import ./core/milk { Percent }
import ./wire { Name, PositiveKg }

const max_deliveries = 100

pub fn add_routes(edit router: http.Router<Text>) {
  router.query("GET /deliveries/:day", show_deliveries)

  // JSON may take twelve bytes for each character of a farm's name.
  router.with(http.Options { max_body: 262_144 }, group => {
    group.change("PUT /deliveries/:day", set_deliveries)
  })
}

data Delivery is Row { farm: Name, kg: PositiveKg, fat_percent: Percent, tank_id: Int }
type Listed = List<Delivery> where it.size <= max_deliveries
data NewDeliveries is Json { deliveries: Listed }
data SavedDelivery is Row { day: Date, position: Int, delivery: Delivery }

type Status = expected | collected | tested | unloaded | canceled | missed
Status is Json

data DeliveryView { delivery: Flat<Delivery>, status: Status, collection_id: Int? }
data DayView is Json { day: Date, deliveries: List<DeliveryView> }
DayView is row_ids.Searchable { skip deliveries }

fn set_deliveries(manager: Staff<Text>, edit tx: Tx, day: Date, new: NewDeliveries) -> DayView {
  listed = new.deliveries
  if Set.of(listed.map(delivery => delivery.farm)).size < listed.size {
    fail error.bad_request("A farm is listed twice.", code: "same_farm")
  }

  (today, tomorrow) = calendar.today_and_tomorrow()
  if day != today and day != tomorrow {
    fail error.conflict("Deliveries are for today or tomorrow.", code: "wrong_day")
  }

  for delivery in listed { _ = books.find_tank(edit tx, delivery.tank_id) }

  rows = access.deliveries_for(manager)
  tx.execute("delete from {rows} where day = {day}")
  saved = List.filled_by(listed.size, position => SavedDelivery {
    day,
    position,
    delivery: listed[position],
  })

  _ = tx.insert_all(rows, saved)
  view_of(edit tx, day)
}

fn show_deliveries(_: SignedIn<Text>, edit tx: Tx, day: Date) -> DayView { view_of(edit tx, day) }

fn view_of(edit tx: Tx, day: Date) -> DayView {
  deliveries = track(edit tx, day, calendar.day_of(Clock.now())).map(each => DeliveryView {
    delivery: Flat(each.delivery),
    status: each.status,
    collection_id: each.collection?.id.value,
  })

  DayView { day, deliveries }
}

// A delivery, and any collection that it stands for.
data Tracked { day: Date, delivery: Delivery, status: Status, collection: Collection? }

// Returns the day's deliveries as they're listed.
fn track(edit tx: Tx, day: Date, today: Date) -> List<Tracked> {
  listed =
    tx.all<Delivery>("select * from {access.deliveries()} where day = {day} order by position")
  if listed.is_empty() { return [] }

  recorded = collections.recorded_on(edit tx, day, listed.map(delivery => delivery.farm))
  listed.map(delivery => {
    collection = standing_for(recorded, delivery.farm)
    status: Status = match collection?.status {
      some(:collected) => :collected
      some(:tested) => :tested
      some(:unloaded) => :unloaded
      _ if recorded.any(each => each.farm == delivery.farm) => :canceled
      _ => if day < today { :missed } else { :expected }
    }

    Tracked { day, delivery, status, collection }
  })
}

// `recorded` has one day's collections, in order.
fn standing_for(recorded: [Collection], farm: Str) -> Collection? {
  recorded.first_where(each => each.farm == farm and each.status != :canceled)
}

// ## Loads

// The driver's kilograms and the laboratory's fat replace the manager's.
fn Tracked.load(self) -> Load {
  Load {
    day: @day,
    farm: @delivery.farm,
    grams: (@collection?.kg else @delivery.kg).units,
    fat_percent: @collection?.fat_percent else @delivery.fat_percent,
    tank_id: @delivery.tank_id,
  }
}

pub data ToCome {
  loads: List<Load>,     // By day, and then as they're listed.
  last_expected: Load?,  // The last of them that hasn't been collected yet.
}

// The loads of today or earlier, and those of tomorrow.
pub fn to_come(edit tx: Tx, today: Date) -> (ToCome, ToCome) {
  likely = collections.days_in_tankers(edit tx).keys() + [today, calendar.day_after(today)]
  days = tx.all<Date>(
    "select distinct day from {access.deliveries()} where day = any({likely}) order by day"
  )

  coming = days
    .flat_map(day => track(edit tx, day, today))
    .filter(each => each.status is :expected | :collected | :tested)

  (
    loads_of(coming.filter(each => each.day <= today)),
    loads_of(coming.filter(each => each.day == calendar.day_after(today))),
  )
}

fn loads_of(coming: [Tracked]) -> ToCome {
  ToCome {
    loads: coming.map(each => each.load()),
    last_expected: coming.last_where(each => each.status == :expected)?.load(),
  }
}

// Those of the loads that have been unloaded, with just this mass and fat. It goes by the
// collections alone, since the manager may drop a delivery once it has come.
pub fn unloaded(edit tx: Tx, counted: [Load]) -> List<Load> {
  var found = List<Load>()
  for day, of_day in counted.group_by(load => load.day) {
    recorded = collections.recorded_on(edit tx, day, of_day.map(load => load.farm))
    found += of_day.filter(
      load => standing_for(recorded, load.farm) is some(collection)
        and collection.status == :unloaded
        and collection.kg.units == load.grams
        and collection.fat_percent == some(load.fat_percent)
    )
  }

  found
}
