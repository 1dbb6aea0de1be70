// The manager sets tanks up, and anyone who works here can see what's in them.
import error
import json { Json }
import sql { Row }
import server/db { Tx }
import server/http { Created, SignedIn, Staff }
import server/row
import server/row_ids { Id }
import server/verbs { Verbs }
import ./access { Tanks }
import ./core/milk { Kg, kg }
import ./core/tank { Kind, Tank }
import ./wire { Contents, Name, PositiveKg }

// A plan looks at every tank many times over.
pub const max_tanks = 200

pub fn add_routes(edit router: http.Router<Text>) {
  router.read("GET /tanks", list_tanks)
  router.read("GET /tanks/:id", show_tank)
  router.change("POST /tanks", add_tank)
  router.change("PUT /tanks/:id", replace_tank)
}

data NamedTank is Row { name: Text, tank: Tank }
data TankView is Json { id: Id<Tanks>, name: Text, kind: Kind, capacity_kg: Kg, contents: Contents }

fn NamedTank.view(self) -> TankView {
  TankView {
    id: Id<Tanks>(@tank.id),
    name: @name,
    kind: @tank.kind,
    capacity_kg: kg(@tank.capacity),
    contents: wire.contents(@tank.contents),
  }
}

data TankList is Json { items: List<TankView> }

fn list_tanks(_: SignedIn<Text>) -> TankList {
  found = db.all<NamedTank>("select * from {access.tanks()} order by id")
  TankList { items: found.map(each => each.view()) }
}

fn show_tank(_: SignedIn<Text>, id: Int) -> TankView {
  error.found(db.find<NamedTank>(access.tanks(), id)).view()
}

data Setup is Json { name: Name, kind: Kind, capacity_kg: PositiveKg }

fn name_taken() -> error.Error {
  error.conflict("Another tank has that name.", code: "name_taken")
}

fn add_tank(manager: Staff<Text>, edit tx: Tx, setup: Setup) -> Created<TankView> {
  if row.required(tx.one<Int>("select count(*) from {access.tanks()}")) >= max_tanks {
    fail error.conflict("A dairy can have {max_tanks} tanks.", code: "too_many_tanks")
  }

  added = tx.execute_one<NamedTank>("""
    insert into {access.tanks_for(manager)} (name, kind, capacity)
    values ({setup.name}, {setup.kind}, {setup.capacity_kg.units})
    on conflict (name) do nothing returning *
    """)
    else fail name_taken()

  Created(added.view())
}

fn replace_tank(manager: Staff<Text>, edit tx: Tx, id: Int, setup: Setup) -> TankView {
  tanks = access.tanks_for(manager)
  held = error.found(tx.find_for_update<Tank>(tanks, id)).contents.grams
  if setup.capacity_kg.units < held {
    fail error.conflict("The tank holds {kg(held)} kg.", code: "no_room")
  }

  changed = tx.execute_one<NamedTank>("""
    update {tanks} set name = {setup.name}, kind = {setup.kind}, capacity = {setup.capacity_kg.units}
    where id = {id} returning *
    """) catch error.Error { cause: :duplicate(_), .. } {
    fail name_taken()
  }

  row.required(changed).view()
}
