import keys
import server/scenarios
import ./scene { hire, manager, with_server }

with scenarios
with Keys, keys.KeyChecks = scene.test_keys()

test "the manager adds a product, under a name of its own" {
  with_server(() => {
    whole = `{"name":"Whole milk","fat_percent":3.5}`
    expect hire("operator").post("/products", whole).status() == 403
    expect manager().post("/products", whole).body
      == `{"id":1,"name":"Whole milk","fat_percent":3.500}`
    expect manager().post("/products", whole).text_at("code") == "name_taken"
    expect manager().post("/products", `{"name":"Odd","fat_percent":100.001}`).status() == 400
  })
}
