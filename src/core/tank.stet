// A tank, and what's in it.
must only panic explicitly

import json { Json }
import sql { Row }
import ./milk { Grams, Milk }

// What a tank is kept for. Any tank can hold any richness.
pub type Kind = milk | skim | cream
pub Kind is Json
pub Kind is Row

pub data Tank { id: Int, kind: Kind, capacity: Grams, contents: Milk }
  where contents.grams <= capacity

pub Tank is Row

pub fn Tank.room(self) -> Grams { @capacity - @contents.grams }
