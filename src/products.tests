import keys
import server/scenarios
import ./scene { hire, manager, with_server }

with scenarios
with Keys, keys.KeyChecks = scene.test_keys()

test "the manager adds a product, under a name of its own" {
  with_server(() => {
    whole = `{"name":"Whole milk","fat_percent":3.5}`
    expect hire("operator").post("/products", whole).status() == 403
    expect manager().post("/products", whole).body
      == `{"id":1,"name":"Whole milk","fat_percent":3.500}`
    expect manager().post("/products", whole).text_at("code") == "name_taken"
    expect manager().post("/products", `{"name":"Odd","fat_percent":100.001}`).status() == 400
  })
}

test "the manager changes a product, and anyone who works here sees it" {
  with_server(() => {
    _ = manager().post("/products", `{"name":"Whole milk","fat_percent":35}`)
    (mended, lab) = (`{"name":"Whole milk","fat_percent":3.5}`, hire("lab"))
    expect lab.put("/products/1", mended).status() == 403
    expect manager().put("/products/2", mended).status() == 404
    expect manager().put("/products/1", mended).status() == 200
    expect lab.get("/products").json_at("items.0.fat_percent") == "3.500"
  })
}

test "a product can't be renamed to a name that's taken, but can keep its own" {
  with_server(() => {
    (whole, skim) = (`{"name":"Whole","fat_percent":3.5}`, `{"name":"Skim","fat_percent":0.1}`)
    _ = (manager().post("/products", whole), manager().post("/products", skim))
    before = manager().get("/products").body
    refused = manager().put("/products/2", whole)
    expect refused.status() == 409 and refused.text_at("code") == "name_taken"
    expect manager().get("/products").body == before
    expect manager().put("/products/3", whole).status() == 404
    expect manager().put("/products/2", skim).status() == 200
  })
}
