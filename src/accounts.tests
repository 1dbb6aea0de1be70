import keys
import server/scenarios
import ./scene { hire, manager, with_server }

with scenarios
with Keys, keys.KeyChecks = scene.test_keys()

test "only a manager hands out tokens, and a new token ends the last one" {
  with_server(() => {
    operator = hire("operator")
    expect operator.post("/accounts/2/token", "").status() == 403
    expect manager().post("/accounts/2/token", "").status() == 201
    expect operator.post("/accounts/2/token", "").status() == 401
  })
}
