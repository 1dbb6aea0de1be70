// Every route that's given a name.
import json
import keys
import sql
import tasks
import server/db { Schema }
import server/scenarios { Reply }
import server/test_db
import ./database
import ./main
import ./scene { manager, with_server }

with scenarios
with keys.Keys, KeyChecks = scene.test_keys()

// A thing that's unique can be renamed too.
table Thing | path: Str      | field: Str | rest: Str                       | is_unique: Bool {
  tank      | "/tanks"       | "name"     | `"kind":"milk","capacity_kg":9` | true
  product   | "/products"    | "name"     | `"fat_percent":3.5`             | true
  account   | "/accounts"    | "name"     | `"role":"lab"`                  | false
  farm      | "/collections" | "farm"     | `"kg":9`                        | false
}

fn Thing.body(self, name: Str) -> Text { "\{\"{@field}\":{json.quote(name)},{@rest}}" }

fn Thing.add(self, name: Str) -> Reply { manager().post(@path, @body(name)) }

fn Thing.rename(self, id: Int, name: Str) -> Reply { manager().put("{@path}/{id}", @body(name)) }

table Name | text: Str   | is_blank: Bool {
  silo     | "Silo"      | false
  hill     | "Hill Farm" | false
  padded   | " \tSilo "  | false
  empty    | ""          | true
  space    | " "         | true
  tab      | "\t"        | true
  mixed    | " \t  \t"   | true
}

// A step renames one of the things that have been added, or else adds another.
test "a name is accepted unless it's blank or another's, and the refusal says which" (
  thing: Thing,
  steps: [(Name, u8?); 8],
) {
  set_time_limit(5m)
  with_server(() => {
    var names = Map<Int, Name>()
    for (name, which) in steps {
      ids = names.keys()
      id = if thing.is_unique { which.map(n => ids.get(n % 3)) else none } else { none }
      reply = if id is some(old_id) {
        thing.rename(old_id, name.text)
      } else {
        thing.add(name.text)
      }

      if name.is_blank {
        expect reply.status() == 400
      } else if thing.is_unique and names.any((other, its) => its == name and id != other) {
        expect reply.status() == 409 and reply.text_at("code") == "name_taken"
      } else {
        expect reply.status() == if id is none { 201 } else { 200 }
        names[reply.int_at("id")] = name
      }
    }
  })
}

test "when several ask for one name at once, all but one are told that it's taken" {
  with_server(() => {
    thing = each(Thing.tank, Thing.product)
    ids = ["A", "B"].map(name => thing.add(name).int_at("id"))
    replies =
      tasks.map_index(3, i => if i < 2 { thing.rename(ids[i], "C") } else { thing.add("C") })
    expect replies.filter(reply => reply.status() > 201).map(reply => reply.text_at("code"))
      == ["name_taken", "name_taken"]
  })
}

test "nothing can be given a blank name" {
  with_server(() => {
    for thing in Thing.all {
      id = thing.add("Hill Farm").int_at("id")
      expect thing.add(" ").status() == 400
      if thing.is_unique { expect thing.rename(id, " ").status() == 400 }
    }
  })
}

test "a blank name that's already stored can be read, and put right" {
  stored: [Sql] = [
    "insert into tank (name, kind, capacity) values (' ', 'milk', 1000)",
    "insert into product (name, fat_percent) values (' ', 3.5)",
    "insert into account (name, role) values (' ', 'driver')",
    "insert into collection (farm, kg, status, driver_id) values (' ', 1, 'collected', 2)",
  ]

  test_db.run(main.main, database.Migrations.steps, inserts: stored, () => {
    expect manager().post("/collections/1/cancel", "").text_at("farm") == " "
    for thing in Thing.all {
      at = if thing == :account { 1 } else { 0 }
      expect manager().get(thing.path).text_at("items.{at}.{thing.field}") == " "
      if thing.is_unique { expect thing.rename(1, "Silo").status() == 200 }
    }
  })
}
