// Rules out most of a day's lists without reading or replaying them. A large dairy may have
// thousands by the evening, and few of those fit.
//
// For each step, an outline has a checksum of the tanks and orders that the rest of the list needs.
// A match only means that the list is worth resuming.
import bytes { Bytes }
import json
import sha256
import ./blend { Order }
import ./goal { Goal }
import ./loads { Load, Supply }
import ./schedule { Step }
import ./tank { Tank }

// A tank's id, or a product's negated.
type Key = Int

pub type Outline {
  keys: List<Key>,            // Those that are needed last come first.
  checks: List<(Size, u32)>,  // How many of the keys the rest needs, from the last step back.
  counted: List<Int>,         // The ids of its loads.
  promised: List<Int>,
  unmet: List<Key>,  // The orders that it leaves short.
  end: u32?,  // Of every tank, with the promised loads. Only a short list is resumed at its end.
}

pub Outline is Bytes

// How things stand before a step.
pub data Stage { tanks: List<Tank>, orders: List<Order> }

// A short list has one more stage than it has steps.
pub fn Outline.new(steps: [Step], stages: [Stage], counted: [Load], promised: [Load]) -> Outline {
  var needed = Set<Key>(), checks = List<(Size, u32)>()
  for at, step in reverse steps {
    needed.extend(step.draws().map(draw => draw.tank_id))
    if step is :blend(made) { needed.add(-made.order.product_id) }
    terms = terms_of(stages[at].tanks, stages[at].orders)
    checks.push((needed.size, checksum(total(needed.keys().filter_map(key => terms.get(key))))))
  }

  Outline {
    keys: needed.keys(),
    checks,
    counted: counted.map(load => id_of(json.encode(load))),
    promised: promised.map(load => id_of(json.encode(load))),
    unmet: (stages.get(steps.size)?.orders else []).map(order => -order.product_id),
    end: stages.get(steps.size).map(last => {
      checksum(total(terms_of(last.tanks, []).values() + promised.map(load => load_term(load))))
    }),
  }
}

// A day's supply and what's unpacked of its orders, ready to be compared with many outlines.
pub type State { terms: Map<Key, u64>, open: Set<Key>, all_tanks: u64, loads: Map<Int, (Key, u64)> }

pub fn State.new(supply: Supply, goal: Goal) -> State {
  State {
    terms: terms_of(supply.tanks, goal.unpacked()),
    open: Set.of(goal.orders.map(order => -order.product_id)),
    all_tanks: total(terms_of(supply.tanks, []).values()),
    loads: Map.of(
      supply.loads,
      load => (id_of(json.encode(load)), (load.tank_id, load_term(load))),
    ),
  }
}

pub fn Outline.could_fit(self, state: State) -> Bool {
  var awaited = Map<Key, u64>()
  for id in @counted {
    (key, more) = state.loads.get(id) else continue
    awaited[key] = (awaited.get(key) else 0) +% more
  }

  // The rest also has to see to every order that's still open.
  var unserved = state.open.difference(Set.of(@unmet)), sum: u64 = 0, summed = 0
  for (count, expected) in @checks {
    for key in @keys[summed..count] {
      sum = sum +% (state.terms.get(key) else 0) +% (awaited.get(key) else 0)
      _ = unserved.swap_remove(key)
    }

    if unserved.is_empty() and checksum(sum) == expected { return true }
    summed = count
  }

  to_come = (@counted + @promised).filter_map(id => state.loads.get(id)?.1)
  @end == checksum(state.all_tanks +% total(to_come))
}

pub fn id_of(text: Str) -> Int {
  Int((sha256.sha256(text).be64(0) else panic("a digest has 32 bytes")) >> 1)
}

// ## Checksums
//
// Outlines are saved, so to change how these are worked out, first set the saved ones to null.

const odd: u64 = 0x9e37_79b9_7f4a_7c15

// A tank's term and a load's add up to that of the tank with the load in it.
fn term(key: Key, grams: Int, fat: Int) -> u64 {
  mixed = (u64.wrap(key) +% odd) *% odd
  ((mixed ^ (mixed >> 32)) *% odd) *% (u64.wrap(grams) *% odd +% u64.wrap(fat))
}

fn load_term(load: Load) -> u64 { term(load.tank_id, load.grams, load.milk().fat) }

fn terms_of(tanks: [Tank], orders: [Order]) -> Map<Key, u64> {
  var terms =
    Map.of(tanks, tank => (tank.id, term(tank.id, tank.contents.grams, tank.contents.fat)))
  for order in orders {
    terms[-order.product_id] = term(-order.product_id, order.grams, order.fat_percent.units)
  }

  terms
}

fn total(terms: [u64]) -> u64 {
  var sum: u64 = 0
  for each in terms { sum = sum +% each }
  sum
}

fn checksum(sum: u64) -> u32 { u32(sum >> 32) }
