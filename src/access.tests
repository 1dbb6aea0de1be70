import keys
import server/scenarios { Reply, TestClient }
import ./scene { hire, with_server }

with scenarios
with keys.Keys, KeyChecks = scene.test_keys()

// Whose job each route is, as README.md lists them. Undoing and canceling go by the author too, and
// have tests of their own.
const jobs: List<(Text, Role)> = [
  ("POST /collections", :driver),
  ("POST /collections/9/test", :lab),
  ("POST /tanks/9/test", :lab),
  ("POST /batches/9/test", :lab),
  ("POST /collections/9/unload", :operator),
  ("POST /transfers", :operator),
  ("POST /separations", :operator),
  ("POST /batches", :operator),
  ("POST /discards", :operator),
  ("POST /tanks/9/reading", :operator),
  ("POST /tanks", :manager),
  ("PUT /tanks/9", :manager),
  ("POST /products", :manager),
  ("PUT /products/9", :manager),
  ("PUT /deliveries/2027-03-01", :manager),
  ("PUT /plans/2027-03-01", :manager),
  ("DELETE /plans/2027-03-01", :manager),
  ("GET /report", :manager),
  ("GET /accounts", :manager),
  ("POST /accounts", :manager),
  ("POST /accounts/9/token", :manager),
  ("DELETE /accounts/9/token", :manager),
]

fn send(client: TestClient, route: Str) -> Reply {
  match route.cut(' ') {
    ("GET", some(path)) => client.get(path)
    ("PUT", some(path)) => client.put(path, `{}`)
    ("POST", some(path)) => client.post(path, `{}`)
    (_, path) => client.delete(path else panic("a route has a path"))
  }
}

test "each job is open to its own role and the manager, and to nobody else" {
  with_server(() => {
    for role in Role.all {
      client = hire(role.name)
      refused = jobs.filter(((route, _)) => send(client, route).status() == 403)
      expect refused == jobs.filter(((_, owner)) => role != owner and role != :manager)
    }

    expect jobs.all(((route, _)) => send(scenarios.anonymous(), route).status() == 401)
  })
}
