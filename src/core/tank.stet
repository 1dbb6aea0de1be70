// A tank, and what's in it.
must only panic explicitly

import json { Json }
import sql { Row }
import ./milk { Grams, Milk, is_as_rich, is_sum, no_milk }

// What a tank is kept for. Any tank can hold any richness.
pub type Kind = milk | skim | cream
pub Kind is Json
pub Kind is Row

pub data Tank { id: Int, kind: Kind, capacity: Grams, contents: Milk }
  where contents.grams <= capacity

pub Tank is Row

pub fn Tank.room(self) -> Grams { @capacity - @contents.grams }

pub fn Tank.draw(edit self, grams: Grams) -> Milk {
  require grams <= @contents.grams
  proved require grams <= @contents.grams
  claim self == Tank { ..old self, contents: @contents }
  claim is_sum(old @contents, result, @contents)
  claim result.grams == grams and is_as_rich(result, old @contents)

  (drawn, left) = @contents.draw(grams)
  @contents = left
  drawn
}

pub fn Tank.fill(edit self, added: Milk) {
  require added.grams <= @room()
  proved require added.grams <= @room()
  claim self == Tank { ..old self, contents: @contents }
  claim is_sum(@contents, old @contents, added)

  @contents = @contents.plus(added)
}

// ## Looking tanks up, in claims

// This is true of the dairy's tanks, since the id is their table's key.
pub spec fn have_own_ids(tanks: [Tank]) -> Bool {
  every i in 0..tanks.size, j in 0..i { tanks[i].id != tanks[j].id }
}

// A tank that isn't there holds nothing.
pub spec fn tank_in(tanks: [Tank], id: Int) -> Tank {
  claim result.id == id

  at = tanks.find_where(tank => tank.id == id)
    else return Tank { id, kind: :milk, capacity: 0, contents: no_milk }
  tanks[at]
}

// What a draw of this mass takes from the tank, and what it leaves.
pub spec fn Tank.divided(self, grams: Int) -> (Milk, Milk) {
  if 0 < grams <= @contents.grams { @contents.draw(grams) } else { (no_milk, @contents) }
}

pub spec fn Tank.less(self, grams: Int) -> Tank { Tank { ..self, contents: @divided(grams).1 } }

pub spec fn Tank.is_filled(self, before: Tank, added: Milk) -> Bool {
  @id == before.id
    and @kind == before.kind
    and @capacity == before.capacity
    and is_sum(@contents, before.contents, added)
}

pub proof fn finds_each(tanks: [Tank]) {
  require have_own_ids(tanks)
  claim every tank in tanks { tank_in(tanks, tank.id) == tank }
}

pub proof fn order_is_ignored(a: [Tank], b: [Tank]) {
  require is_permutation(a, b), have_own_ids(b)
  claim have_own_ids(a) and every id: Int { tank_in(a, id) == tank_in(b, id) }
}
