import keys
import tasks
import server/scenarios
import ./scene { fill, held, hire, new_tank, with_server }

with scenarios
with keys.Keys, KeyChecks = scene.test_keys()

// Tank 1 has a tonne of 4% milk, and tanks 2 and 3 are empty.
fn with_tanks(scene: fn()) {
  with_server(() => {
    _ = fill(new_tank("milk", 5_000), 1_000, "4")
    _ = (new_tank("skim", 800), new_tank("cream", 200))
    scene()
  })
}

test "a transfer carries its fat, and what doesn't arrive is a loss" {
  with_tanks(() => {
    body = `{"from_tank_id":1,"to_tank_id":2,"kg":500,"arrived_kg":498}`
    expect hire("driver").post("/transfers", body).status() == 403
    expect hire("operator").post("/transfers", body).json_at("entries.2")
      == `{"account":"loss","kg":2.000,"fat_grams":80,"protein_grams":66}`
    expect held(1) == ("500.000", 20_000) and held(2) == ("498.000", 19_920)
  })
}

test "a transfer that can't have happened changes nothing" {
  with_tanks(() => {
    operator = hire("operator")
    for (body, code) in [
      (`{"from_tank_id":1,"to_tank_id":2,"kg":1000.001,"arrived_kg":1}`, "overdrawn"),
      (`{"from_tank_id":1,"to_tank_id":2,"kg":800.001}`, "no_room"),
      (`{"from_tank_id":1,"to_tank_id":1,"kg":1}`, "same_tank"),
      (`{"from_tank_id":1,"to_tank_id":2,"kg":1,"arrived_kg":1.001}`, "too_much_out"),
    ] {
      expect operator.post("/transfers", body).text_at("code") == code
    }

    expect held(1) == ("1000.000", 40_000) and held(2) == ("0.000", 0)
  })
}

test "a discard says why" {
  with_tanks(() => {
    operator = hire("operator")
    expect operator.post("/discards", `{"tank_id":1,"kg":25}`).status() == 400
    id = operator.post("/discards", `{"tank_id":1,"kg":25,"note":"Burst hose"}`).int_at("id")
    expect operator.get("/movements/{id}").text_at("note") == "Burst hose"
    expect held(1) == ("975.000", 39_000)
  })
}

test "operators who draw from one tank at once can't overdraw it" {
  with_tanks(() => {
    operators = List.filled_by(4, _ => hire("operator"))
    body = `{"tank_id":1,"kg":400,"note":"Sour"}`
    statuses = tasks.map_index(4, i => operators[i].post("/discards", body).status())
    expect statuses.sorted() == [201, 201, 409, 409]
    expect held(1) == ("200.000", 8_000)
  })
}

test "a retry doesn't move the milk twice, even if a reply is lost" {
  with_tanks(() => {
    operator = hire("operator").with_header("idempotency-key", "k")
    body = `{"from_tank_id":1,"to_tank_id":2,"kg":100}`
    _ = simulate(only: [:lost_reply], () => operator.post("/transfers", body))
    expect operator.post("/transfers", body).status() == 201
    expect held(1) == ("900.000", 36_000) and held(2) == ("100.000", 4_000)
  })
}

fn separation(
  skim_kg: Kg,
  cream_kg: Kg,
  skim_fat_percent: Percent = 0.05,
  cream_tank_id: Int = 3,
) -> Text {
  json.encode(Separation {
    from_tank_id: 1,
    kg: 800,
    skim_tank_id: 2,
    skim_kg,
    skim_fat_percent,
    cream_tank_id,
    cream_kg,
  })
}

test "the cream has the fat that isn't in the skim or lost" {
  with_tanks(() => {
    expect hire("lab").post("/separations", separation(720, 78)).status() == 403
    expect hire("operator").post("/separations", separation(720, 78)).int_at("entries.3.fat_grams")
      == 80
    expect held(1) == ("200.000", 8_000)
    expect held(2) == ("720.000", 360) and held(3) == ("78.000", 31_560)
  })
}

test "a separation that can't have happened changes nothing" {
  with_tanks(() => {
    operator = hire("operator")
    for (body, code) in [
      (separation(720, 81), "too_much_out"),
      (separation(599, 201), "no_room"),
      (separation(780, 20), "impossible_split"),
      (separation(720, 80, 4.1), "impossible_split"),
      (separation(720, 80, cream_tank_id: 1), "same_tank"),
      (separation(720, 80, cream_tank_id: 2), "same_tank"),
    ] {
      expect operator.post("/separations", body).text_at("code") == code
    }

    expect held(1) == ("1000.000", 40_000)
  })
}
