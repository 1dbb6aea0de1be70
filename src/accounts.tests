import keys
import server/scenarios { TestClient }
import ./scene { hire, manager, with_server, with_token }

with scenarios
with Keys, keys.KeyChecks = scene.test_keys()

test "only a manager hands out tokens, and a new token ends the last one" {
  with_server(() => {
    operator = hire("operator")
    expect operator.post("/accounts/2/token", "").status() == 403
    expect manager().post("/accounts/2/token", "").status() == 201
    expect operator.post("/accounts/2/token", "").status() == 401
  })
}

test "the manager sees who works here, and shuts out someone who leaves" {
  with_server(() => {
    driver = hire("driver", "Ann")
    expect driver.get("/accounts").status() == 403
    expect manager().get("/accounts").json_at("items.1") == `{"id":2,"name":"Ann","role":"driver"}`
    expect driver.delete("/accounts/1/token").status() == 403
    expect manager().delete("/accounts/2/token").status() == 204
    expect driver.get("/tanks").status() == 401
  })
}

test "the admin's token isn't said to be revoked while it still works" {
  with_server(() => {
    expect hire("manager").delete("/accounts/1/token").status() == 409
    expect manager().get("/accounts").status() == 200
  })
}

type AccountId = Int where 1 <= it <= 3
type TokenChange = replace(AccountId) | revoke(AccountId)

test "a token works until its account's is said to be replaced or revoked, and never after" (
  changes: [TokenChange; 4],
) {
  set_time_limit(5m)
  with_server(() => {
    // Each has its account's id, and whether it should still work.
    var holders: List<(Int, TestClient, Bool)> = [
      (1, manager(), true),
      (2, hire("manager"), true),
      (3, hire("lab"), true),
    ]
    boss = hire("manager")
    for change in changes {
      (id, reply) = match change {
        :replace(id) => (id, boss.post("/accounts/{id}/token", ""))
        :revoke(id) => (id, boss.delete("/accounts/{id}/token"))
      }

      expect reply.status() < 300 or id == 1
      for edit holder in holders {
        if holder.0 == id and reply.status() < 300 { holder.2 = false }
      }

      if reply.status() == 201 {
        holders.push((id, with_token("holder {holders.size}", reply.text_at("token")), true))
      }

      for (_, client, works) in holders {
        expect client.get("/tanks").status() == if works { 200 } else { 401 }
      }
    }
  })
}
