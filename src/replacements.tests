// Batches that are undone, and logged again in their place.
import keys
import tasks
import server/scenarios { Reply, TestClient }
import ./dairies { with_one_silo }
import ./plan_scene { put_plan, read_plan, summary }
import ./scene {
  allow, fill, hire, manager, new_product, new_tank, next_day, today, tomorrow, undo, with_server,
}

with scenarios
with keys.Keys, KeyChecks = scene.test_keys()

// Tank 1 has ten tonnes of milk. Product 1 is that milk as it is, with an allowance of 1%.
fn with_dairy(scene: fn()) {
  with_server(() => {
    _ = fill(new_tank("milk", 20_000), 10_000, "4.045")
    allow(new_product("4.045"), 1)
    scene()
  })
}

// Draws two tonnes.
fn pack(packed_kg: Int = 2_000, replaces: Int? = none, by: TestClient = manager()) -> Reply {
  field = if replaces is some(id) { ",\"replaces\":{id}" } else { "" }
  by.post(
    "/batches",
    `{"product_id":1,"draws":[{"tank_id":1,"kg":2000}],"packed_kg":` + "{packed_kg}{field}}",
  )
}

test "correcting yesterday's batch leaves today's order as it was" {
  with_dairy(() => {
    first = pack().int_at("id")
    next_day()
    expect put_plan(tomorrow, [(1, 2_000)], none).status() == 200
    before = read_plan(tomorrow)
    expect before.json_at("orders.0.made_kg") == "0.000"
    expect before.json_at("orders.0.filled") == "false"
    expect before.json_at("steps")
      == `[{"batch":{"product_id":1,"draws":[{"tank_id":1,"kg":2000.000}]}}]`

    _ = undo(first)
    second = pack(1_990, replaces: first)
    expect second.status() == 201 and read_plan(tomorrow).body == before.body

    // It's still booked, listed and reported today.
    id = second.int_at("id")
    batch = manager().get("/batches/{id}")
    for shown in [second, batch, manager().get("/movements/{id}")] {
      expect shown.int_at("replaces") == first and shown.text_at("day") == "2027-03-02"
    }

    expect manager().get("/batches?day=2027-03-02").json_at("items") == "[{batch.body}]"
    report = manager().get("/report")
    expect report.json_at("balance.products.kg") == "-10.000"
    expect report.json_at("balance.losses.kg") == "10.000"
    expect report.int_at("balance.losses.fat_grams") == 404

    expect not undo(id).contains("replaces")
    expect pack(1_985, replaces: id).status() == 201
    expect read_plan(tomorrow).body == before.body
  })
}

fn expect_refusal(replaces: Int, status: Int) {
  books: List<Text> = ["/tanks", "/movements", "/report"]
  before = books.map(path => manager().get(path).body)
  reply = pack(replaces: replaces)
  expect reply.status() == status
  if status == 409 { expect reply.text_at("code") == "not_replaceable" }
  expect books.map(path => manager().get(path).body) == before
}

test "only a batch that's been undone can be replaced, and by one batch at a time" {
  with_dairy(() => {
    expect put_plan(today, [(1, 2_000)], none).status() == 200
    first = pack().int_at("id")
    expect_refusal(first, 409)

    analysis = `{"fat_percent":4,"protein_percent":3.3}`
    tested = manager().post("/batches/{first}/test", analysis).int_at("id")
    (_, undone) = (undo(tested), undo(first).int_at("id"))
    second = pack(1_990, replaces: first).int_at("id")
    plan = read_plan(today)
    expect plan.json_at("orders.0.filled") == "true"
    expect plan.json_at("orders.0.made_kg") == "1990.000"

    expect_refusal(first, 409)
    for other in [1, tested, undone, 999, 0, -1] { expect_refusal(other, 404) }

    _ = undo(second)
    expect pack(replaces: first).status() == 201
  })
}

test "only a batch's own replacements stop it from being replaced" {
  with_one_silo(() => {
    expect put_plan(today, [(new_product("4.045"), 2_000)]).status() == 200
    first = pack(500).int_at("id")
    _ = undo(first)
    second = pack(490, replaces: first).int_at("id")
    _ = undo(second)
    expect pack(480, replaces: second).status() == 201

    expect pack(100, replaces: first).status() == 201
    plan = read_plan(today)
    expect plan.json_at("orders.0.made_kg") == "580.000" and summary(plan) == ["pack 1420 from 1"]
    for id in [first, second] { expect_refusal(id, 409) }
  })
}

test "of operators who replace one batch at once, only one does" {
  with_dairy(() => {
    first = pack().int_at("id")
    _ = undo(first)
    operators = List.filled_by(3, _ => hire("operator"))
    statuses = tasks.map_index(3, i => pack(replaces: first, by: operators[i]).status())
    expect statuses.sorted() == [201, 409, 409]
  })
}

// ## Drawn days

type ProductId = Int where 1 <= it <= 2
type BatchKg = Int where 1 <= it <= 100
type Back = Int where 0 <= it <= 3  // How many batches before the last.

// A correction undoes the batch first, unless that's been done or is refused.
type Action = pack(ProductId, BatchKg) | undo(Back) | correct(Back, ProductId, BatchKg) | end_day

// `for_day` is the day on which the packing was really done.
data Packed { id: Int, product_id: Int, kg: Int, for_day: Int, replaces: Int?, stands: Bool = true }
data Diary { day: Int = 1, batches: List<Packed> = [] }

fn Diary.position(self, back: Int) -> Size? {
  if @batches.is_empty() { none } else { some(@batches.size - 1 - back % @batches.size) }
}

fn Diary.log(edit self, product_id: Int, kg: Int, earlier: Packed?) {
  field = if earlier is some(old) { ",\"replaces\":{old.id}" } else { "" }
  body = "\{\"product_id\":{product_id},\"draws\":[\{\"tank_id\":1,\"kg\":{kg}}]{field}}"
  reply = manager().post("/batches", body)
  is_refused = earlier is some(old)
    and (old.stands or @batches.any(each => each.stands and each.replaces == old.id))
  expect reply.status() == if is_refused { 409 } else { 201 }
  if is_refused { return }

  for_day = earlier?.for_day else @day
  @batches.push(Packed { id: reply.int_at("id"), product_id, kg, for_day, replaces: earlier?.id })
}

fn Diary.undo(edit self, at: Size) {
  reply = manager().post("/movements/{@batches[at].id}/undo", `{"note":"A mistake"}`)
  if reply.status() == 201 { @batches[at].stands = false }
}

test "however batches are corrected, each counts toward the day that it was first packed for" (
  actions: [Action; 12],
) {
  set_time_limit(5m)
  with_server(() => {
    // A whole kilogram of this has whole grams of fat, so no batch changes what's left.
    _ = (fill(new_tank("milk", 20_000), 10_000, "4"), ["4", "4.0"].map(fat => new_product(fat)))
    var diary = Diary {}
    for action in [Action.pack(1, 50)] + actions[..] {
      match action {
        :pack(product_id, kg) => diary.log(product_id, kg, none)
        :undo(back) => diary.undo(diary.position(back) else continue)
        :correct(back, product_id, kg) => {
          at = diary.position(back) else continue
          diary.undo(at)
          diary.log(product_id, kg, copy diary.batches[at])
        }
        :end_day => {
          next_day()
          diary.day += 1
        }
      }

      plan = put_plan("2027-03-{diary.day.zero_pad(2)}", [(1, 2_000), (2, 2_000)], none)
      for id in 1..=2 {
        todays = diary.batches.filter(each => each.stands and each.for_day == diary.day)
        kg = todays.sum(each => if each.product_id == id { each.kg } else { 0 })
        expect plan.json_at("orders.{id - 1}.made_kg") == "{kg}.000"
      }
    }
  })
}
