import keys
import tasks
import server/scenarios
import ./dairies { with_one_silo }
import ./scene { fill, held, hire, manager, new_product, new_tank, next_day, undo, with_server }

with scenarios
with keys.Keys, KeyChecks = scene.test_keys()

fn record(path: Str, body: Str) -> Int {
  reply = manager().post(path, body)
  expect reply.status() == 201
  reply.int_at("id")
}

// Returns the grams of fat that were in stock, received, made, left and lost, which have to
// balance.
fn fat_balance(query: Str) -> List<Int> {
  reply = manager().get("/report{query}")
  lines = ["opening", "received", "products", "closing", "losses"]
  for figure in ["kg", "fat_grams", "protein_grams"] {
    values = lines.map(
      line => SignedKg.read(reply.json_at("balance.{line}.{figure}")) else panic("it's a number")
    )
    expect values[0] + values[1] == values[2] + values[3] + values[4]
  }

  lines.map(line => reply.int_at("balance.{line}.fat_grams"))
}

test "the manager sees where each day's fat went" {
  with_server(() => {
    _ = (new_tank("milk", 5_000), new_tank("skim", 5_000), new_tank("cream", 500), new_product("2"))
    _ = fill(1, 3_000, "4")
    _ = record(
      "/separations",
      """
        \{"from_tank_id":1,"kg":1000,"skim_tank_id":2,"skim_kg":900,"skim_fat_percent":0,
         "cream_tank_id":3,"cream_kg":95}
        """,
    )
    rich =
      record("/batches", `{"product_id":1,"draws":[{"tank_id":1,"kg":510},{"tank_id":2,"kg":490}]}`)
    _ = record("/batches", `{"product_id":1,"draws":[{"tank_id":1,"kg":48},{"tank_id":2,"kg":52}]}`)
    _ = record("/tanks/1/reading", `{"kg":1432}`)
    mistake = record("/discards", `{"tank_id":3,"kg":1,"note":"Spilled"}`)
    _ = record("/movements/{mistake}/undo", `{"note":"It was water"}`)

    first = manager().get("/report")
    expect fat_balance("") == [0, 120_000, 22_320, 97_080, 600]
    expect first.json_at("losses")
      == `[{"kind":"reading","tank_id":1,"name":"Tank 1","lost":{"kg":10.000,"fat_grams":400,"protein_grams":330}},`
        + `{"kind":"separation","tank_id":1,"name":"Tank 1","lost":{"kg":5.000,"fat_grams":200,"protein_grams":165}}]`
    expect first.json_at("giveaway")
      == `[{"product_id":1,"name":"Milk at 2%","batches":2,"kg":1100.000,`
        + `"given_away_fat_grams":400,"missing_fat_grams":80}]`

    next_day()
    _ = fill(1, 100, "5")
    _ = record("/batches/{rich}/test", `{"fat_percent":2.03,"protein_percent":3.3}`)
    expect fat_balance("") == [97_080, 5_000, -100, 102_080, 100]
    expect fat_balance("?from=2027-03-01") == [0, 125_000, 22_220, 102_080, 700]
    expect manager().get("/report").text_at("losses.0.name") == "Milk at 2%"

    // The first day's balance stands, but its giveaway goes by the latest test.
    again = manager().get("/report?to=2027-03-01")
    expect again.json_at("balance") == first.json_at("balance")
    expect again.int_at("giveaway.0.given_away_fat_grams") == 300
  })
}

// Separates a tonne, which gives 900 kg of skim.
fn separate(cream_kg: Int) -> Int {
  record(
    "/separations",
    """
      \{"from_tank_id":1,"kg":1000,"skim_tank_id":2,"skim_kg":900,"skim_fat_percent":0.05,
       "cream_tank_id":3,"cream_kg":{cream_kg}}
      """,
  )
}

fn expect_only_loss(kg: Str, fat_grams: Int) {
  report = manager().get("/report")
  expect report.int_at("losses.size") == 1 and report.json_at("losses.0.lost.kg") == kg
  expect report.int_at("losses.0.lost.fat_grams") == fat_grams
}

test "spilled cream is lost as whole milk, unless it's logged as a discard" {
  with_one_silo(() => {
    spilled = separate(cream_kg: 50)
    expect_only_loss("50.000", 2_023)
    expect manager().get("/tanks/3").json_at("contents.fat_percent") == "75.954"

    _ = (undo(spilled), separate(cream_kg: 100))
    _ = record("/discards", `{"tank_id":3,"kg":50,"note":"Spilled"}`)
    expect_only_loss("50.000", 20_000)
    expect manager().get("/tanks/3").json_at("contents.fat_percent") == "40.000"
  })
}

test "only the manager has reports, and for any period that runs forward" {
  with_server(() => {
    expect hire("operator").get("/report").status() == 403
    expect manager().get("/report?from=2027-03-02&to=2027-03-01").status() == 400
    expect fat_balance("?from=0001-01-01&to=9999-12-31") == [0, 0, 0, 0, 0]
  })
}

test "a report balances while people work, and through crashes and lost replies" {
  set_time_limit(5m)
  with_server(() => {
    _ = (new_tank("milk", 5_000), new_tank("milk", 5_000), new_product("3.5"))
    _ = (fill(1, 1_000, "4.123"), fill(2, 1_000, "3.217"))
    work = [
      ("/transfers", `{"from_tank_id":1,"to_tank_id":2,"kg":700.001,"arrived_kg":699.333}`),
      ("/batches", `{"product_id":1,"draws":[{"tank_id":2,"kg":333.333},{"tank_id":1,"kg":400}]}`),
      ("/tanks/2/test", `{"fat_percent":3.333,"protein_percent":3.111}`),
    ]

    _ = tasks.map_index(4, i => {
      if work.get(i) is some((path, body)) {
        _ = manager().post(path, body)
      } else {
        _ = fat_balance("")
      }
    })

    _ = simulate(
      () => manager()
        .post("/transfers", `{"from_tank_id":2,"to_tank_id":1,"kg":77.7,"arrived_kg":77}`)
    )
    expect fat_balance("")[3] == held(1).1 + held(2).1
  })
}
