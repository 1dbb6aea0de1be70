// Plans that an earlier release saved. core/old_releases.stet says when these tests can go.
import keys
import sql
import server/db { Schema }
import server/scenarios
import server/test_db
import ./batches { Draw, NewBatch }
import ./database
import ./main
import ./plan_scene { delete_plan, follow, log_step, read_plan, summary }
import ./scene { fill, new_tank, read_gauge, today, tomorrow, undo }

with scenarios
with keys.Keys, KeyChecks = scene.test_keys()

test "a read keeps the steps of a plan that an old release saved without any" {
  stored: [sql.Sql] = [
    "insert into product (name, fat_percent) values ('Whole milk', 3.5)",
    "insert into plan_order values ('2027-03-01', 0, 1, 100000)",
  ]

  test_db.run(main.main, database.Migrations.steps, inserts: stored, () => {
    _ = (fill(new_tank("milk", 100), 100, "3"), fill(new_tank("milk", 100), 100, "4"))
    shown = read_plan(today)
    _ = fill(new_tank("milk", 100), 100, "3.5")
    follow(today, shown, () => {})
  })
}

// The accepted steps drew on a tank that's no longer so. Those that a read found blend two others.
const old_rows: [sql.Sql] = [
  "insert into product (name, fat_percent) values ('Whole milk', 3.5)",
  "insert into plan_order values ('2027-03-01', 0, 1, 100000)",
  `
    insert into plan_steps values ('2027-03-01',
    '{"tanks":[{"id":1,"kind":"milk","capacity":100000,"contents":{"grams":100000,"fat":3500,"protein":0}}],
      "orders":[{"product_id":1,"grams":100000,"fat_percent":3.5}],"choices":[{"blend":[1,100000]}]}',
    '{"tanks":[{"id":1,"kind":"milk","capacity":100000,"contents":{"grams":100000,"fat":3000,"protein":0}},
               {"id":2,"kind":"milk","capacity":100000,"contents":{"grams":100000,"fat":4000,"protein":0}}],
      "orders":[{"product_id":1,"grams":100000,"fat_percent":3.5}],"choices":[{"blend":[1,100000]}]}')
    `,
]

test "steps that an old release's read had found are still shown, and come back after an undo" {
  test_db.run(main.main, database.Migrations.steps, inserts: old_rows, () => {
    for fat in ["3", "4", "3.5"] { _ = fill(new_tank("milk", 100), 100, fat) }
    found = read_plan(today)
    expect summary(found) == ["pack 50.037 from 1, pack 49.963 from 2"]

    mistake = read_gauge(1, 0)
    expect summary(read_plan(today)) == ["pack 100 from 3"]
    _ = undo(mistake)
    expect read_plan(today).body == found.body
  })
}

// Today's one run was for the skim's last batch, which has been cut out. Tomorrow's plan packs its
// cream.
const unmarked_cut: [sql.Sql] = [
  """
    insert into product (name, fat_percent, packing_allowance_percent)
    values ('Skim', 0.05, 5), ('Cream', 40, 0)
    """,
  """
    insert into tank (name, kind, capacity)
    values ('Silo', 'milk', 1000000), ('Skim', 'skim', 1000000), ('Cream', 'cream', 1000000)
    """,
  "insert into plan_order values ('2027-03-01', 0, 1, 918000), ('2027-03-02', 0, 2, 2000)",
  "insert into plan_separator values ('2027-03-01', 2, 0.05, 3, 40)",
  `
    insert into plan_steps values ('2027-03-01',
    '{"tanks":[{"id":1,"kind":"milk","capacity":1000000,"contents":{"grams":100000,"fat":4045,"protein":0}},
               {"id":2,"kind":"skim","capacity":1000000,"contents":{"grams":0,"fat":0,"protein":0}},
               {"id":3,"kind":"cream","capacity":1000000,"contents":{"grams":0,"fat":0,"protein":0}}],
      "separator":{"skim_tank_id":2,"skim_fat_percent":0.05,"cream_tank_id":3,"cream_fat_percent":40},
      "orders":[],"choices":[{"separate":[1,20000]}]}'),
    ('2027-03-02',
    '{"tanks":[{"id":3,"kind":"cream","capacity":1000000,"contents":{"grams":2000,"fat":800,"protein":0}}],
      "orders":[{"product_id":2,"grams":2000,"fat_percent":40}],"choices":[{"blend":[2,2000]}]}')
    `,
]

test "a run that an old release kept for a filled order goes once nothing needs it" {
  test_db.run(main.main, database.Migrations.steps, inserts: unmarked_cut, () => {
    _ = fill(1, 1_000, "4.045")
    log_step(:batch(NewBatch { product_id: 1, draws: [Draw { tank_id: 1, kg: 900 }] }))
    expect summary(read_plan(today)) == ["separate 20 from 1"]
    expect delete_plan(tomorrow).status() == 204 and summary(read_plan(today)).is_empty()
  })
}
