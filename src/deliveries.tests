import json
import keys
import tasks
import server/db { Schema }
import server/scenarios { wait }
import server/test_db
import ./database
import ./main
import ./plan_scene { put_plan }
import ./scene {
  cancel, collect, deliveries_of, enter_test, hire, manager, new_tank, next_day, put_deliveries,
  read_deliveries, statuses, today, tomorrow, undo, usual_deliveries, with_server,
}

with scenarios
with keys.Keys, KeyChecks = scene.test_keys()

fn with_usual_deliveries(scene: fn()) {
  with_server(() => {
    _ = new_tank("milk", 20_000)
    expect put_deliveries(today, deliveries_of(usual_deliveries)).status() == 200
    scene()
  })
}

fn farms(count: Int, name: Str = "") -> Text {
  deliveries_of(List.filled_by(count, i => ("{name}{i}", 1, "4")))
}

test "the manager sets a day's deliveries, and anyone reads them" {
  with_usual_deliveries(() => {
    put = put_deliveries(tomorrow, deliveries_of(usual_deliveries))
    expect put.body
      == `{"day":"2027-03-02","deliveries":[`
        + `{"farm":"Hill Farm","kg":5000.000,"fat_percent":4.245,"tank_id":1,"status":"expected"},`
        + `{"farm":"Brook Farm","kg":4000.000,"fat_percent":3.795,"tank_id":1,"status":"expected"}]}`
    expect hire("driver").get("/deliveries/{tomorrow}").body == put.body

    expect put_deliveries(today, deliveries_of([])).json_at("deliveries") == "[]"
    for day in ["2027-03-01", "2027-02-28", "0001-01-01", "9999-12-31"] {
      expect read_deliveries(day).body == "\{\"day\":\"{day}\",\"deliveries\":[]}"
    }

    expect read_deliveries(tomorrow).body == put.body
  })
}

test "deliveries that are refused change nothing" {
  with_usual_deliveries(() => {
    (before, one) = (read_deliveries(today), deliveries_of([("Mill Farm", 1, "4")]))
    for role in ["driver", "operator", "lab"] {
      expect hire(role).put("/deliveries/{today}", one).status() == 403
    }

    twice = put_deliveries(today, deliveries_of([("Hill Farm", 1, "4"), ("Hill Farm", 2, "5")]))
    expect twice.status() == 400 and twice.text_at("code") == "same_farm"
    for (body, status) in [
      (deliveries_of([(" \t", 1, "4")]), 400),
      (deliveries_of([("Mill Farm", 0, "4")]), 400),
      (farms(101), 400),
      (deliveries_of([("Mill Farm", 1, "4")], tank_id: 9), 404),
    ] {
      expect put_deliveries(today, body).status() == status
    }

    for day in ["2027-02-28", "2027-03-03"] {
      refused = put_deliveries(day, one)
      expect refused.status() == 409 and refused.text_at("code") == "wrong_day"
      expect statuses(day).is_empty()
    }

    expect hire("driver").get("/deliveries/{today}").body == before.body
  })
}

test "a hundred farms can have the longest names" {
  with_usual_deliveries(() => {
    escaped = farms(100, "?".repeat(98)).replace("?", `\ud83d\udc04`)
    expect put_deliveries(today, escaped).int_at("deliveries.size") == 100
  })
}

test "a delivery follows its farm's first collection of the day that isn't canceled" {
  with_usual_deliveries(() => {
    _ = (collect("hill farm", 1), collect("Hill Farm ", 1))
    expect statuses(today) == ["expected", "expected"]

    (first, second) = (collect("Hill Farm", 2_500), collect("Hill Farm", 10))
    enter_test(second, "4")
    expect read_deliveries(today).json_at("deliveries.0")
      == `{"farm":"Hill Farm","kg":5000.000,"fat_percent":4.245,"tank_id":1,"status":"collected",`
        + `"collection_id":3}`

    cancel(first)
    expect read_deliveries(today).int_at("deliveries.0.collection_id") == second
    expect statuses(today) == ["tested", "expected"]
    cancel(second)
    expect statuses(today) == ["canceled", "expected"]
    expect not read_deliveries(today).contains("collection_id")

    next_day()
    _ = (collect("Hill Farm", 1), collect("Brook Farm", 1))
    expect statuses(today) == ["canceled", "missed"]
  })
}

test "a collection's day goes by the dairy's own clocks" {
  test_db.run(
    main.main,
    database.Migrations.steps,
    settings: ["TIME_ZONE=Pacific/Honolulu"],
    () => {
      // It's 23:00 there.
      days = ["2027-02-28", "2027-03-01"]
      _ = new_tank("milk", 1)
      for day in days {
        expect put_deliveries(day, deliveries_of(usual_deliveries)).status() == 200
      }

      _ = collect("Hill Farm", 1)
      wait(1h)
      _ = collect("Brook Farm", 1)
      expect statuses(days[0]) == ["collected", "missed"]
      expect statuses(days[1]) == ["expected", "collected"]
    },
  )
}

test "when two lists are put at once, one of them stands whole" {
  with_usual_deliveries(() => {
    (day, managers) = (each(today, tomorrow), [manager(), hire("manager")])
    replies =
      tasks.map_index(2, i => managers[i].put("/deliveries/{day}", farms(2 + i, each("", "{i}"))))
    expect replies.all(reply => reply.status() == 200)
    expect replies.map(reply => reply.body).has(read_deliveries(day).body)
  })
}

// ## Against a plain model

type Farm = hill | brook

// Those with a number act on one of the collections so far.
type Event =
  | list([Farm?; 2], Bool)
  | record(Farm)
  | test(u8)
  | cancel(u8)
  | unload(u8)
  | undo(u8)
  | midnight

data Recorded { id: Int, day: Int, farm: Farm, status: Text, unloading: Int = 0 }

// A delivery is 100 kg at 4%, and a collection is its own id in kilograms, at 5%.
data Model { today: Int = 1, listed: Map<Int, List<Farm>> = Map(), recorded: List<Recorded> = [] }

fn date(day: Int) -> Text { "2027-03-{day.zero_pad(2)}" }

fn Model.apply(edit self, event: Event) {
  match event {
    :list(farms, is_tomorrow) => {
      (day, listed) = (@today + Int(is_tomorrow), Set.of(farms.filter_map(farm => farm)).keys())
      body = deliveries_of(listed.map(farm => (farm.name, 100, "4")))
      expect put_deliveries(date(day), body).status() == 200
      @listed[day] = listed
    }
    :record(farm) => {
      id = collect(farm.name, @recorded.size + 1)
      @recorded.push(Recorded { id, day: @today, farm, status: "collected" })
    }
    :midnight => {
      next_day()
      @today += 1
    }
    :test(n) | :cancel(n) | :unload(n) | :undo(n) => if not @recorded.is_empty() {
      at = Int(n) % @recorded.size
      @recorded[at].apply(event)
    }
  }
}

fn Recorded.apply(edit self, event: Event) {
  if @status == "unloaded" and event is :undo(_) {
    undone = manager().post("/movements/{@unloading}/undo", `{"note":"Too soon"}`)
    if undone.status() == 201 { @status = "tested" }
  } else if @status == "unloaded" or @status == "canceled" {
    return
  } else if event is :cancel(_) {
    cancel(@id)
    @status = "canceled"
  } else {
    enter_test(@id, "5")
    @status = "tested"
    if event is :unload(_) {
      @unloading = scene.unload_into(manager(), @id, 1).int_at("id")
      @status = "unloaded"
    }
  }
}

// A delivery's status, and the kilograms of it that are still to come.
fn Model.state(self, day: Int, farm: Farm) -> (Text, Int) {
  own = @recorded.filter(each => each.day == day and each.farm == farm)
  if own.first_where(each => each.status != "canceled") is some(first) {
    return (first.status, if first.status == "unloaded" { 0 } else { first.id })
  }

  if not own.is_empty() {
    ("canceled", 0)
  } else if day < @today {
    ("missed", 0)
  } else {
    ("expected", 100)
  }
}

// The order is far too large, so what's missing shows how much was counted.
fn counted_kg(day: Int) -> F64 {
  refused = put_plan(date(day), [(1, 100_000)], none)
  100_000.0 - json.parse(refused.body).at("shortfalls").item(0).at("missing_kg").float()
}

test "whatever happens to them, deliveries have the right status, and their milk is counted once" (
  events: [Event; 12],
) {
  set_time_limit(5m)
  with_server(() => {
    _ = (new_tank("milk", 20_000), scene.new_product("90"))
    var model = Model {}
    model.apply(:list([:hill, :brook], false))
    for event in events {
      model.apply(event)
      var kg = model.recorded.filter(each => each.status == "unloaded").sum(each => each.id)
      for day in 1..=model.today + 1 {
        states = (model.listed.get(day) else []).map(farm => model.state(day, farm))
        expect statuses(date(day)) == states.map(state => state.0)
        kg += states.sum(state => state.1)
        if day >= model.today { expect counted_kg(day) == F64(kg) }
      }
    }
  })
}
