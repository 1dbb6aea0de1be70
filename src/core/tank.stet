// A tank, and what's in it.
must only panic explicitly

import json { Json }
import sql { Row }
import ./milk { Grams, Milk, is_as_rich, is_sum }

// What a tank is kept for. Any tank can hold any richness.
pub type Kind = milk | skim | cream
pub Kind is Json
pub Kind is Row

pub data Tank { id: Int, kind: Kind, capacity: Grams, contents: Milk }
  where contents.grams <= capacity

pub Tank is Row

pub fn Tank.room(self) -> Grams { @capacity - @contents.grams }

pub fn Tank.draw(edit self, grams: Grams) -> Milk {
  require grams <= @contents.grams
  proved require grams <= @contents.grams
  claim self == Tank { ..old self, contents: @contents }
  claim is_sum(old @contents, result, @contents)
  claim result.grams == grams and is_as_rich(result, old @contents)

  (drawn, left) = @contents.draw(grams)
  @contents = left
  drawn
}

pub fn Tank.fill(edit self, added: Milk) {
  require added.grams <= @room()
  proved require added.grams <= @room()
  claim self == Tank { ..old self, contents: @contents }
  claim is_sum(@contents, old @contents, added)

  @contents = @contents.plus(added)
}
