// People who put, read and delete plans at the same time.
import keys
import tasks
import server/scenarios { Reply, wait }
import server/test_db
import ./dairies { with_usual_dairy }
import ./plan_scene { delete_plan, is_good, put_plan, read_plan }
import ./scene { hire, manager, new_tank, read_gauge, today, tomorrow }

with scenarios
with keys.Keys, KeyChecks = scene.test_keys()

test "when two plans are set at once, one of them stands whole" {
  with_usual_dairy(() => {
    orders = [[(1, 100), (2, 100)], [(3, 100), (1, 200)]]
    managers = [manager(), hire("manager")]
    replies = tasks.map_index(2, i => put_plan(tomorrow, orders[i], by: managers[i]))
    expect replies.all(reply => reply.status() == 200)
    expect replies.map(reply => reply.body).has(read_plan(tomorrow).body)
  })
}

test "when both days are set at once, one of the replies says that the milk won't do for both" {
  with_usual_dairy(() => {
    (managers, days) = ([manager(), hire("manager")], [today, tomorrow])
    replies = tasks.map_index(2, i => put_plan(days[i], [(3, 900)], by: managers[i]))
    expect replies[0].status() == 200
    expect replies[0].int_at("tomorrow_shortfalls.size")
      == if replies[1].status() == 200 { 1 } else { 0 }
  })
}

// ## Reads that race

// Three operators read the plan at once. `meanwhile` begins at each moment of their reads in turn.
fn read_during(day: Str, meanwhile: fn()) -> List<Reply> {
  (readers, delay) = (List.filled_by(3, _ => hire("operator")), 1ms * each(0..12) - 4ms)
  tasks
    .map_index(4, i => {
      wait(if i == 3 { max(delay, 0ms) } else { max(0ms - delay, 0ms) })
      if i < 3 { return some(read_plan(day, readers[i])) }
      meanwhile()
      none
    })
    .filter_map(reply => reply)
}

test "reads never bring back a plan that the manager deletes" {
  with_usual_dairy(() => {
    expect put_plan(today, [(3, 200)]).status() == 200
    _ = read_gauge(1, 9_900)
    replies = read_during(today, () => expect delete_plan(today).status() == 204)
    expect replies.all(reply => is_good(reply) or reply.status() == 404)
    expect read_plan(today).status() == 404
    expect test_db.rows("select day from plan_steps union select day from plan_list").is_empty()
  })
}

test "reads never bring back a plan that the manager replaces" {
  with_usual_dairy(() => {
    day = each(today, tomorrow)
    expect put_plan(day, [(3, 200)]).status() == 200
    _ = read_gauge(1, 9_900)
    replies = read_during(day, () => { expect put_plan(day, [(3, 300)]).status() == 200 })

    expect replies.all(reply => is_good(reply))
    expect read_plan(day).json_at("steps.0.separation.kg") == "3000.000"
    expect test_db.rows("select day from plan_list").is_empty()
  })
}

// The first reads may search before the richer milk comes, and the last one searches after it.
test "people who read a plan at once are all shown the steps that are kept" {
  with_usual_dairy(() => {
    expect put_plan(today, [(3, 200)]).status() == 200
    (other, load) = (new_tank("milk", 5_000), scene.tested_collection(5_000, "5.5"))
    _ = read_gauge(1, 9_900)
    replies = read_during(today, () => {
      expect scene.unload_into(manager(), load, other).status() == 201
      expect is_good(read_plan(today))
    })

    kept = read_plan(today)
    expect replies.all(reply => reply.body == kept.body)
  })
}
