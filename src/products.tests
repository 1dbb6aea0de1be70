import keys
import sql
import server/db { Schema }
import server/scenarios
import server/test_db
import ./database
import ./main
import ./scene { hire, manager, with_server }

with scenarios
with Keys, keys.KeyChecks = scene.test_keys()

test "the manager adds a product, under a name of its own" {
  with_server(() => {
    whole = `{"name":"Whole milk","fat_percent":3.5}`
    expect hire("operator").post("/products", whole).status() == 403
    expect manager().post("/products", whole).body
      == `{"id":1,"name":"Whole milk","fat_percent":3.500,"packing_allowance_percent":0.000}`
    expect manager().post("/products", whole).text_at("code") == "name_taken"
    expect manager().post("/products", `{"name":"Odd","fat_percent":100.001}`).status() == 400
  })
}

test "the manager changes a product, and anyone who works here sees it" {
  with_server(() => {
    _ = manager().post("/products", `{"name":"Whole milk","fat_percent":35}`)
    (mended, lab) = (`{"name":"Whole milk","fat_percent":3.5}`, hire("lab"))
    expect lab.put("/products/1", mended).status() == 403
    expect manager().put("/products/2", mended).status() == 404
    expect manager().put("/products/1", mended).status() == 200
    expect lab.get("/products").json_at("items.0.fat_percent") == "3.500"
  })
}

test "a product can't be renamed to a name that's taken, but can keep its own" {
  with_server(() => {
    (whole, skim) = (`{"name":"Whole","fat_percent":3.5}`, `{"name":"Skim","fat_percent":0.1}`)
    _ = (manager().post("/products", whole), manager().post("/products", skim))
    before = manager().get("/products").body
    refused = manager().put("/products/2", whole)
    expect refused.status() == 409 and refused.text_at("code") == "name_taken"
    expect manager().get("/products").body == before
    expect manager().put("/products/3", whole).status() == 404
    expect manager().put("/products/2", skim).status() == 200
  })
}

fn allowing(percent: Str, name: Str = "Whole") -> Text {
  "\{\"name\":\"{name}\",\"fat_percent\":3.5,\"packing_allowance_percent\":{percent}}"
}

test "a packing allowance is from 0 to 5, and is 0 if it's left out" {
  with_server(() => {
    field = "packing_allowance_percent"
    expect manager().post("/products", allowing("5")).json_at(field) == "5.000"
    for wrong in ["5.001", "-1", "0.0001", "null"] {
      expect manager().post("/products", allowing(wrong, "Other")).status() == 400
      expect manager().put("/products/1", allowing(wrong)).status() == 400
    }

    listed = manager().get("/products")
    expect listed.int_at("items.size") == 1 and listed.json_at("items.0.{field}") == "5.000"
    expect manager().put("/products/1", allowing("0.125")).json_at(field) == "0.125"
    expect manager().put("/products/1", `{"name":"Whole","fat_percent":3.5}`).json_at(field)
      == "0.000"
  })
}

test "a product that an old release saved has no allowance" {
  stored: [sql.Sql] = ["insert into product (name, fat_percent) values ('Whole', 3.5)"]
  test_db.run(main.main, database.Migrations.steps, inserts: stored, () => {
    expect manager().get("/products").json_at("items.0.packing_allowance_percent") == "0.000"
  })
}
