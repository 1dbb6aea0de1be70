import keys
import tasks
import server/db { Schema }
import server/scenarios { wait }
import server/test_db
import ./database
import ./main
import ./scene { cancel, collect, enter_test, hire, manager, new_tank, next_day, with_server }
import ./scene { deliveries_of, statuses, usual_deliveries }

with scenarios
with keys.Keys, KeyChecks = scene.test_keys()

const this_day: Str = "/deliveries/2027-03-01"
const tomorrow: Str = "/deliveries/2027-03-02"

fn with_usual_deliveries(scene: fn()) {
  with_server(() => {
    _ = new_tank("milk", 20_000)
    expect manager().put(this_day, deliveries_of(usual_deliveries)).status() == 200
    scene()
  })
}

fn farms(count: Int, name: Str = "") -> Text {
  deliveries_of(List.filled_by(count, i => ("{name}{i}", 1, "4")))
}

test "the manager sets a day's deliveries, and anyone reads them" {
  with_usual_deliveries(() => {
    put = manager().put(tomorrow, deliveries_of(usual_deliveries))
    expect put.body
      == `{"day":"2027-03-02","deliveries":[`
        + `{"farm":"Hill Farm","kg":5000.000,"fat_percent":4.245,"tank_id":1,"status":"expected"},`
        + `{"farm":"Brook Farm","kg":4000.000,"fat_percent":3.795,"tank_id":1,"status":"expected"}]}`
    expect hire("driver").get(tomorrow).body == put.body

    expect manager().put(this_day, deliveries_of([])).json_at("deliveries") == "[]"
    for day in ["2027-03-01", "2027-02-28", "0001-01-01", "9999-12-31"] {
      expect manager().get("/deliveries/{day}").body == "\{\"day\":\"{day}\",\"deliveries\":[]}"
    }

    expect manager().get(tomorrow).body == put.body
  })
}

test "deliveries that are refused change nothing" {
  with_usual_deliveries(() => {
    (before, one) = (manager().get(this_day), deliveries_of([("Mill Farm", 1, "4")]))
    for role in ["driver", "operator", "lab"] {
      expect hire(role).put(this_day, one).status() == 403
    }

    twice = manager().put(this_day, deliveries_of([("Hill Farm", 1, "4"), ("Hill Farm", 2, "5")]))
    expect twice.status() == 400 and twice.text_at("code") == "same_farm"
    for (body, status) in [
      (deliveries_of([(" \t", 1, "4")]), 400),
      (deliveries_of([("Mill Farm", 0, "4")]), 400),
      (farms(101), 400),
      (deliveries_of([("Mill Farm", 1, "4")], tank_id: 9), 404),
    ] {
      expect manager().put(this_day, body).status() == status
    }

    for path in ["/deliveries/2027-02-28", "/deliveries/2027-03-03"] {
      refused = manager().put(path, one)
      expect refused.status() == 409 and refused.text_at("code") == "wrong_day"
      expect statuses(path).is_empty()
    }

    expect hire("driver").get(this_day).body == before.body
  })
}

test "a hundred farms can have the longest names" {
  with_usual_deliveries(() => {
    escaped = farms(100, "?".repeat(98)).replace("?", `\ud83d\udc04`)
    expect manager().put(this_day, escaped).int_at("deliveries.size") == 100
  })
}

test "a delivery follows its farm's first collection of the day that isn't canceled" {
  with_usual_deliveries(() => {
    _ = (collect("hill farm", 1), collect("Hill Farm ", 1))
    expect statuses(this_day) == ["expected", "expected"]

    (first, second) = (collect("Hill Farm", 2_500), collect("Hill Farm", 10))
    enter_test(second, "4")
    expect manager().get(this_day).json_at("deliveries.0")
      == `{"farm":"Hill Farm","kg":5000.000,"fat_percent":4.245,"tank_id":1,"status":"collected",`
        + `"collection_id":3}`

    cancel(first)
    expect manager().get(this_day).int_at("deliveries.0.collection_id") == second
    expect statuses(this_day) == ["tested", "expected"]
    cancel(second)
    expect statuses(this_day) == ["canceled", "expected"]
    expect not manager().get(this_day).contains("collection_id")

    next_day()
    _ = (collect("Hill Farm", 1), collect("Brook Farm", 1))
    expect statuses(this_day) == ["canceled", "missed"]
  })
}

test "a collection's day goes by the dairy's own clocks" {
  test_db.run(
    main.main,
    database.Migrations.steps,
    settings: ["TIME_ZONE=Pacific/Honolulu"],
    () => {
      // It's 23:00 there.
      paths = ["/deliveries/2027-02-28", "/deliveries/2027-03-01"]
      _ = new_tank("milk", 1)
      for path in paths {
        expect manager().put(path, deliveries_of(usual_deliveries)).status() == 200
      }

      _ = collect("Hill Farm", 1)
      wait(1h)
      _ = collect("Brook Farm", 1)
      expect statuses(paths[0]) == ["collected", "missed"]
      expect statuses(paths[1]) == ["expected", "collected"]
    },
  )
}

test "when two lists are put at once, one of them stands whole" {
  with_usual_deliveries(() => {
    (path, managers) = (each(this_day, tomorrow), [manager(), hire("manager")])
    replies = tasks.map_index(2, i => managers[i].put(path, farms(2 + i, each("", "{i}"))))
    expect replies.all(reply => reply.status() == 200)
    expect replies.map(reply => reply.body).has(manager().get(path).body)
  })
}
