import keys
import server/db { Schema }
import server/scenarios { kill, start }
import server/test_db
import ./database
import ./main
import ./scene { fill, held, manager, new_product, new_tank, with_server }

with scenarios
with keys.Keys, KeyChecks = scene.test_keys()

test "movements are listed by day and by tank, and outlast a restart" {
  with_server(() => {
    (first, second) = (new_tank("milk", 5_000), new_tank("milk", 5_000))
    posted = fill(first, 1_000, "4.1")
    _ = fill(second, 500, "3.9")
    kill()
    start([])

    expect manager().get("/movements/1").body == posted.body
    expect manager().get("/movements?tank_id={first}").json_at("items") == "[{posted.body}]"
    expect manager().get("/movements?day=2027-03-01").int_at("items.size") == 2
    expect manager().get("/movements?day=2027-03-02").int_at("items.size") == 0
    expect held(first) == ("1000.000", 41_000)
  })
}

test "a day is the dairy's own" {
  test_db.run(
    main.main,
    database.Migrations.steps,
    settings: ["TIME_ZONE=Pacific/Honolulu"],
    () => {
      expect fill(new_tank("milk", 5_000), 1_000, "4.1").text_at("day") == "2027-02-28"
    },
  )
}

test "the database refuses any write that would put the books wrong" {
  with_server(() => {
    _ = fill(new_tank("milk", 5_000), 1_000, "4.1")
    with db.Pool = db.new_pool(), db.Db = test_db.of_scene() {
      expect db.execute("update tank set capacity = 2000000") == 1
      expect db.execute("update tank set capacity = 999999") fails error.Error { .. }
      expect db.execute("update tank set fat = fat + 1") fails error.Error { .. }
      expect db.execute("update collection set status = 'tested'") fails error.Error { .. }
      expect db.execute("update movement set day = day - 1") fails error.Error { .. }
      expect db.execute(
        "update entry set account = 'loss' where account = 'intake'"
      ) fails error.Error { .. }
      expect db.execute("""
        insert into entry (movement_id, account, grams, fat, protein) values (1, 'loss', 0, 1, 0)
        """) fails error.Error { .. }
    }
  })
}

// A batch's test touches no tank, and has no entries if it finds what the books had. So no other
// rule would miss one.
test "the database refuses to delete what's been booked" {
  with_server(() => {
    _ = (new_product("4"), fill(new_tank("milk", 5_000), 1_000, "4"))
    _ = manager().post("/batches", `{"product_id":1,"draws":[{"tank_id":1,"kg":1000}]}`)
    lean = `{"fat_percent":3.9,"protein_percent":3.3}`
    expect [2, 0].all(
      size => manager().post("/batches/2/test", lean).int_at("entries.size") == size
    )
    with db.Pool = db.new_pool(), db.Db = test_db.of_scene() {
      expect db.execute("delete from entry where movement_id = 3") fails error.Error { .. }
      expect db.execute("delete from movement where id = 4") fails error.Error { .. }
    }
  })
}
