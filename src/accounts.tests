import keys
import server/scenarios
import ./scene { hire, manager, with_server }

with scenarios
with Keys, keys.KeyChecks = scene.test_keys()

test "only a manager hands out tokens, and a new token ends the last one" {
  with_server(() => {
    operator = hire("operator")
    expect operator.post("/accounts/2/token", "").status() == 403
    expect manager().post("/accounts/2/token", "").status() == 201
    expect operator.post("/accounts/2/token", "").status() == 401
  })
}

test "the manager sees who works here, and shuts out someone who leaves" {
  with_server(() => {
    driver = hire("driver", "Ann")
    expect driver.get("/accounts").status() == 403
    expect manager().get("/accounts").json_at("items.1") == `{"id":2,"name":"Ann","role":"driver"}`
    expect driver.delete("/accounts/1/token").status() == 403
    expect manager().delete("/accounts/2/token").status() == 204
    expect driver.get("/tanks").status() == 401
  })
}

test "the admin's token isn't said to be revoked while it still works" {
  with_server(() => {
    expect hire("manager").delete("/accounts/1/token").status() == 409
    expect manager().get("/accounts").status() == 200
  })
}
