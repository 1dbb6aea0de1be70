// Everything that can happen to milk in the dairy. Only this module can make a Movement, and the
// books accept nothing else.
must only panic explicitly

import error
import json { Json }
import sql { Row }
import ./milk {
  Analysis, Grams, Milk, Percent, is_as_rich, is_like, kg, shares_protein, max_grams, no_milk,
}
import ./tank { Tank }

pub type SignedGrams = Int where -max_grams <= it <= max_grams

// A change in mass, fat and protein.
pub data Amount { grams: SignedGrams, fat: SignedGrams, protein: SignedGrams }
pub Amount is Row

pub const nothing = Amount { grams: 0, fat: 0, protein: 0 }

fn amount(of: Milk) -> Amount { Amount { grams: of.grams, fat: of.fat, protein: of.protein } }

fn difference(to: Milk, from: Milk) -> Amount {
  Amount {
    grams: to.grams - from.grams,
    fat: to.fat - from.fat,
    protein: to.protein - from.protein,
  }
}

// A tank as it was, and what it holds afterward.
pub data Change { tank: Tank, after: Milk } where after.grams <= tank.capacity

fn Change.amount(self) -> Amount { difference(@after, @tank.contents) }

pub type Movement {
  pub readonly changes: List<Change>,
  pub readonly received: Amount = nothing,
  pub readonly made: Amount = nothing,
  pub readonly lost: Amount = nothing,
}
  // What came in, and what the tanks held, is now in products, in those tanks or in the loss.
  claim @received.fat + @changes.sum(change => change.tank.contents.fat)
    == @made.fat + @changes.sum(change => change.after.fat) + @lost.fat
  claim @received.protein + @changes.sum(change => change.tank.contents.protein)
    == @made.protein + @changes.sum(change => change.after.protein) + @lost.protein
  claim @received.grams + @changes.sum(change => change.tank.contents.grams)
    == @made.grams + @changes.sum(change => change.after.grams) + @lost.grams

  // No tank is counted twice.
  claim every i in 0..@changes.size, j in 0..i { @changes[i].tank.id != @changes[j].tank.id }

// Milk comes from `intake`, so an entry there is negative.
pub type Account = intake | tank | products | loss
pub Account is Json
pub Account is Row

pub data Entry { account: Account, tank_id: Int? = none, amount: Amount }
pub Entry is Row

fn Amount.negated(self) -> Amount { Amount { grams: -@grams, fat: -@fat, protein: -@protein } }

pub fn Movement.entries(self) -> List<Entry> {
  claim result.sum(entry => entry.amount.fat) == 0
  claim result.sum(entry => entry.amount.protein) == 0
  claim result.sum(entry => entry.amount.grams) == 0

  // Each amount is in its own account, and each tank has its own change.
  claim amount_in(result, :intake) == @received.negated()
  claim amount_in(result, :products) == @made and amount_in(result, :loss) == @lost
  claim result.size >= @changes.size and every i, entry in result {
    if i < @changes.size {
      entry == Entry { account: :tank, tank_id: @changes[i].tank.id, amount: @changes[i].amount() }
    } else {
      entry.account != :tank and entry.tank_id is none
    }
  }

  claim every i in @changes.size..result.size, j in @changes.size..i {
    result[i].account != result[j].account
  }

  var entries = @changes.map(change => Entry {
    account: :tank,
    tank_id: change.tank.id,
    amount: change.amount(),
  })

  if @received != nothing {
    entries.push(Entry { account: :intake, amount: @received.negated() })
  }

  if @made != nothing { entries.push(Entry { account: :products, amount: @made }) }
  if @lost != nothing { entries.push(Entry { account: :loss, amount: @lost }) }
  entries
}

// A movement has at most one entry in each account but the tanks'.
pub fn amount_in(entries: [Entry], account: Account) -> Amount {
  entries.first_where(entry => entry.account == account)?.amount else nothing
}

// Whether any fat that the tanks gain or lose between them shows in the loss.
spec fn Movement.stays_in_tanks(self) -> Bool { @received == nothing and @made == nothing }

// Whether `part` has the fat that its mass of `source` holds, give or take this many half grams.
spec fn has_fat_of(part: Amount, source: Milk, halves: Int) -> Bool {
  2 * (part.fat * source.grams - part.grams * source.fat).abs() <= halves * source.grams
}

// The same for protein, which goes with the mass that isn't fat.
spec fn has_protein_of(part: Amount, source: Milk, halves: Int) -> Bool {
  watery = source.grams - source.fat
  2 * (part.protein * watery - (part.grams - part.fat) * source.protein).abs() <= halves * watery
}

// Whether a loss has just the fat and protein of its mass of `source`, so that none is hidden in
// it.
spec fn is_fair_loss(lost: Amount, source: Milk) -> Bool {
  has_fat_of(lost, source, 1) and has_protein_of(lost, source, 1)
}

// Whether this tank gives this mass, with its share of fat and protein.
spec fn Change.gives(self, tank: Tank, grams: Grams, halves: Int) -> Bool {
  @tank == tank
    and @amount().grams == -grams
    and has_fat_of(@amount(), tank.contents, halves)
    and has_protein_of(@amount(), tank.contents, halves)
}

spec fn Change.takes(self, tank: Tank, grams: Grams) -> Bool {
  @tank == tank and @amount().grams == grams
}

fn check_holds(tank: Tank, grams: Grams) {
  held = tank.contents.grams
  if grams > held {
    fail error.conflict(
      "Tank {tank.id} holds {kg(held)} kg, which is {kg(grams - held)} kg too little.",
      code: "overdrawn",
    )
  }
}

fn check_room(tank: Tank, grams: Grams) {
  if grams > tank.room() {
    fail error.conflict("Tank {tank.id} only has room for {kg(tank.room())} kg.", code: "no_room")
  }
}

fn into(tank: Tank, added: Milk) -> Change {
  check_room(tank, added.grams)
  Change { tank, after: tank.contents.plus(added) }
}

// A tanker is emptied into a tank.
pub fn unload(load: Milk, tank: Tank) -> Movement {
  claim fails == (load.grams + tank.contents.grams > tank.capacity)
  claim if succeeds {
    result.received == amount(load) and result.made == nothing and result.lost == nothing
  }

  claim if succeeds {
    result.changes is [only] and only.tank == tank and only.amount() == amount(load)
  }

  Movement { changes: [into(tank, load)], received: amount(load) }
}

// A spill, a rinse, or milk that's thrown away.
pub fn discard(tank: Tank, grams: Grams) -> Movement {
  claim if succeeds { result.stays_in_tanks() }
  claim fails == (grams > tank.contents.grams)
  claim if succeeds {
    result.lost.grams == grams and is_fair_loss(result.lost, tank.contents)
  }

  claim if succeeds { result.changes is [only] and only.gives(tank, grams, 1) }

  check_holds(tank, grams)
  (spilled, after) = tank.contents.draw(grams)
  Movement { changes: [Change { tank, after }], lost: amount(spilled) }
}

fn check_apart(a: Tank, b: Tank) {
  if a.id == b.id {
    fail error.bad_request("Tank {a.id} is named twice.", code: "same_tank")
  }
}

fn check_yield(sent: Grams, arrived: Int) {
  if arrived > sent {
    fail error.bad_request(
      "More came out than the {kg(sent)} kg that went in.",
      code: "too_much_out",
    )
  }
}

// Draws `sent` from a tank, and returns the part that `arrived` and the part that didn't.
fn pump(tank: Tank, sent: Grams, arrived: Int) -> (Change, Milk, Milk) {
  require arrived >= 0
  claim succeeds == (arrived <= sent <= tank.contents.grams)
  claim if succeeds {
    (source, delivered, lost) = result
    source.gives(tank, sent, 2)
      and difference(tank.contents, source.after) == amount(delivered.plus(lost))
      and delivered.grams == arrived
      and has_fat_of(amount(delivered), tank.contents, 2)
      and has_protein_of(amount(delivered), tank.contents, 2)
      and is_fair_loss(amount(lost), tank.contents)
  }

  check_yield(sent, arrived)
  check_holds(tank, sent)
  (lost, rest) = tank.contents.draw(sent - arrived)
  (delivered, after) = rest.draw(arrived)
  proof rounds_again(delivered, rest, tank.contents, 1)
  proof rounds_again(after, rest, tank.contents, 1)
  (Change { tank, after }, delivered, lost)
}

// What was sent and didn't arrive is lost.
pub fn transfer(from: Tank, to: Tank, sent: Grams, arrived: Grams) -> Movement {
  claim if succeeds { result.stays_in_tanks() }
  claim succeeds
    == (from.id != to.id and arrived <= sent <= from.contents.grams and arrived <= to.room())
  claim if succeeds {
    result.lost.grams == sent - arrived and is_fair_loss(result.lost, from.contents)
  }

  // What arrives is the first tank's milk, to within a gram of fat and of protein.
  claim if succeeds {
    result.changes is [source, target]
      and source.gives(from, sent, 2)
      and target.takes(to, arrived)
      and has_fat_of(target.amount(), from.contents, 2)
      and has_protein_of(target.amount(), from.contents, 2)
  }

  check_apart(from, to)
  (source, delivered, lost) = pump(from, sent, arrived)
  Movement { changes: [source, into(to, delivered)], lost: amount(lost) }
}

// A tank, and how much goes into it or comes out of it.
pub data Flow { tank: Tank, grams: Grams }

// What was fed in and didn't come out as skim or cream is lost as whole milk.
pub fn separate(feed: Flow, skim: Flow, cream: Flow, skim_percent: Percent) -> Movement {
  claim if succeeds { result.stays_in_tanks() }
  claim if succeeds {
    result.lost.grams == feed.grams - skim.grams - cream.grams
      and is_fair_loss(result.lost, feed.tank.contents)
  }

  // The skim has its stated fat, rounded down, so the cream has the rest. Each has its share of the
  // protein, to within a gram and a half.
  claim if succeeds {
    result.changes is [source, lean, rich]
      and source.gives(feed.tank, feed.grams, 2)
      and lean.takes(skim.tank, skim.grams)
      and rich.takes(cream.tank, cream.grams)
      and lean.amount().fat == skim.grams * skim_percent.units / 100_000
      and has_protein_of(lean.amount(), feed.tank.contents, 3)
      and has_protein_of(rich.amount(), feed.tank.contents, 3)
  }

  check_apart(feed.tank, skim.tank)
  check_apart(feed.tank, cream.tank)
  check_apart(skim.tank, cream.tank)
  (source, delivered, lost) = pump(feed.tank, feed.grams, skim.grams + cream.grams)
  (lean, rich) = delivered.separate(skim.grams, skim_percent)
    else fail error.conflict("That milk can't give such skim and cream.", code: "impossible_split")

  proof rounds_again(lean, delivered, feed.tank.contents, 2)
  proof rounds_again(rich, delivered, feed.tank.contents, 2)
  Movement { changes: [source, into(skim.tank, lean), into(cream.tank, rich)], lost: amount(lost) }
}

pub spec fn Flow.milk(self) -> Milk { @tank.divided(@grams).0 }

// No tank is named twice, or gives more than it holds.
pub spec fn can_draw(draws: [Flow]) -> Bool {
  (every draw in draws { draw.grams <= draw.tank.contents.grams })
    and every i in 0..draws.size, j in 0..i { draws[i].tank.id != draws[j].tank.id }
}

// Whether this is what `Milk.draw` leaves of the flow's tank.
spec fn Change.draws(self, flow: Flow) -> Bool {
  @gives(flow.tank, flow.grams, 1) and @after == flow.tank.divided(flow.grams).1
}

spec fn is_split(whole: Milk, a: Amount, b: Amount) -> Bool {
  whole.grams == a.grams + b.grams
    and whole.fat == a.fat + b.fat
    and whole.protein == a.protein + b.protein
}

// Blends the draws into a product. What isn't `packed` is lost, and none means that all of it was.
pub fn pack(draws: [Flow], packed: Grams?) -> Movement {
  claim if succeeds {
    result.received == nothing
      and result.made.grams == (packed else draws.sum(draw => draw.grams))
      and result.made.grams + result.lost.grams == draws.sum(draw => draw.grams)
  }

  claim succeeds
    == (can_draw(draws) and (packed else 0) <= draws.sum(draw => draw.grams) <= max_grams)

  // Each tank gives its own milk, to the nearest gram of fat and of protein.
  claim if succeeds {
    result.changes.size == draws.size and every i, draw in draws { result.changes[i].draws(draw) }
  }

  // What's packed and what's lost are the same blend, which is all that the tanks gave.
  claim if succeeds {
    result.made.fat + result.lost.fat == draws.sum(draw => draw.milk().fat)
      and result.made.protein + result.lost.protein == draws.sum(draw => draw.milk().protein)
  }

  claim if succeeds and packed is none { result.lost == nothing }
  claim if succeeds {
    any blend: Milk {
      is_split(blend, result.made, result.lost) and is_fair_loss(result.lost, blend)
    }
  }

  var changes = List<Change>(), blend = no_milk
  for at, draw in draws {
    invariant changes.size == at and can_draw(draws[..at])
    invariant every i in 0..at { changes[i].draws(draws[i]) }
    invariant blend.grams == draws[..at].sum(each => each.grams)
    invariant blend.fat == draws[..at].sum(each => each.milk().fat)
    invariant blend.protein == draws[..at].sum(each => each.milk().protein)
    invariant blend.grams
      == changes.sum(each => each.tank.contents.grams) - changes.sum(each => each.after.grams)
    invariant blend.fat
      == changes.sum(each => each.tank.contents.fat) - changes.sum(each => each.after.fat)
    invariant blend.protein
      == changes.sum(each => each.tank.contents.protein) - changes.sum(each => each.after.protein)

    for earlier in changes { check_apart(earlier.tank, draw.tank) }
    check_holds(draw.tank, draw.grams)
    if blend.grams + draw.grams > max_grams {
      fail error.bad_request("A batch can't be over {kg(max_grams)} kg.", code: "too_large")
    }

    (drawn, after) = draw.tank.contents.draw(draw.grams)
    changes.push(Change { tank: draw.tank, after })
    blend = blend.plus(drawn)
  }

  grams = packed else blend.grams
  check_yield(blend.grams, grams)
  (made, lost) = blend.draw(grams)
  Movement { changes, made: amount(made), lost: amount(lost) }
}

fn corrected(tank: Tank, found: Milk) -> Movement {
  require found.grams <= tank.capacity

  Movement { changes: [Change { tank, after: found }], lost: difference(tank.contents, found) }
}

fn check_not_empty(tank: Tank) {
  if tank.contents.grams == 0 {
    fail error.conflict("The books have nothing in tank {tank.id}.", code: "empty_tank")
  }
}

// The tank turns out to hold this mass, which is taken to be as rich as the books said.
pub fn read_gauge(tank: Tank, grams: Grams) -> Movement {
  claim if succeeds { result.stays_in_tanks() }
  claim if succeeds {
    result.lost.grams == tank.contents.grams - grams and is_fair_loss(result.lost, tank.contents)
  }

  claim succeeds == (grams <= tank.capacity and (grams == 0 or tank.contents.grams > 0))
  claim if succeeds {
    result.changes is [only]
      and only.tank == tank
      and only.after.grams == grams
      and is_like(only.after, tank.contents)
  }

  if grams > tank.contents.grams {
    check_not_empty(tank)
    check_room(tank, grams - tank.contents.grams)
  }

  corrected(tank, tank.contents.scaled_to(grams))
}

pub fn test_tank(tank: Tank, found: Analysis) -> Movement {
  claim if succeeds { result.stays_in_tanks() }
  claim succeeds == (tank.contents.grams > 0)
  claim if succeeds {
    result.changes is [only] and only.takes(tank, 0) and found.describes(only.after)
  }

  check_not_empty(tank)
  corrected(tank, found.of_mass(tank.contents.grams))
}

pub fn test_batch(booked: Milk, found: Analysis) -> Movement {
  claim result.received == nothing and result.changes.is_empty()

  // With this correction, the batch has what was found.
  claim result.made.grams == 0 and any now: Milk {
    is_split(now, amount(booked), result.made) and found.describes(now)
  }

  tested = found.of_mass(booked.grams)
  Movement { changes: [], made: difference(tested, booked), lost: difference(booked, tested) }
}

// A tank as it is now, and what an earlier movement added to it.
pub data Booked { tank: Tank, amount: Amount }

fn taken_back(booked: Booked) -> Milk {
  Booked { tank, amount } = booked
  grams = tank.contents.grams - amount.grams
  fat = tank.contents.fat - amount.fat
  protein = tank.contents.protein - amount.protein
  if grams > tank.contents.grams { check_room(tank, -amount.grams) }
  if fat < 0 or protein < 0 or fat + protein > grams {
    panic("the tank is as the movement left it")
  }

  Milk { grams, fat, protein }
}

spec fn Change.takes_back(self, booked: Booked) -> Bool {
  @tank == booked.tank and @amount() == booked.amount.negated()
}

// No tank is named twice, and each has room for what it gave.
spec fn can_take_back(in_tanks: [Booked]) -> Bool {
  (every booked in in_tanks { -booked.amount.grams <= booked.tank.room() })
    and every i in 0..in_tanks.size, j in 0..i { in_tanks[i].tank.id != in_tanks[j].tank.id }
}

// The opposite of the movement that had these entries. Its tanks have to be as it left them.
pub fn undo(in_tanks: [Booked], intake: Amount, products: Amount, loss: Amount) -> Movement {
  require in_tanks.sum(each => each.amount.grams) + intake.grams + products.grams + loss.grams == 0
  require in_tanks.sum(each => each.amount.fat) + intake.fat + products.fat + loss.fat == 0
  require in_tanks.sum(each => each.amount.protein)
      + intake.protein
      + products.protein
      + loss.protein
    == 0
  claim if succeeds {
    result.received == intake
      and result.made == products.negated()
      and result.lost == loss.negated()
  }

  claim if succeeds {
    result.changes.size == in_tanks.size
      and every i, booked in in_tanks { result.changes[i].takes_back(booked) }
  }

  claim succeeds == can_take_back(in_tanks)

  var changes = List<Change>()
  for at, booked in in_tanks {
    invariant changes.size == at and can_take_back(in_tanks[..at])
    invariant every i in 0..at { changes[i].takes_back(in_tanks[i]) }
    invariant changes.sum(each => each.tank.contents.grams) - changes.sum(each => each.after.grams)
      == in_tanks[..at].sum(each => each.amount.grams)
    invariant changes.sum(each => each.tank.contents.fat) - changes.sum(each => each.after.fat)
      == in_tanks[..at].sum(each => each.amount.fat)
    invariant changes.sum(each => each.tank.contents.protein)
        - changes.sum(each => each.after.protein)
      == in_tanks[..at].sum(each => each.amount.protein)

    for earlier in changes { check_apart(earlier.tank, booked.tank) }
    changes.push(Change { tank: booked.tank, after: taken_back(booked) })
  }

  Movement { changes, received: intake, made: products.negated(), lost: loss.negated() }
}

// Undoing a movement from its entries puts every tank back as it was, and cancels the other
// accounts. `in_tanks` has its tanks as it left them.
pub proof fn undo_restores(moved: Movement, in_tanks: [Booked]) {
  require in_tanks.size == moved.changes.size
  require every i, change in moved.changes {
    in_tanks[i].tank.contents == change.after and in_tanks[i].amount == change.amount()
  }

  claim if moved.entries() returns entries
      and undo(
        in_tanks,
        amount_in(entries, :intake),
        amount_in(entries, :products),
        amount_in(entries, :loss),
      ) returns back {
    back.received == moved.received.negated()
      and back.made == moved.made.negated()
      and back.lost == moved.lost.negated()
      and every i, change in moved.changes { back.changes[i].after == change.tank.contents }
  }
}

// ## Lemmas

// A part of a part is off its share by at most half a gram more.
proof fn rounds_again(part: Milk, middle: Milk, source: Milk, halves: Int) {
  require halves >= 0, part.grams <= middle.grams
  require part.grams - part.fat <= middle.grams - middle.fat
  claim if is_as_rich(part, middle) and has_fat_of(amount(middle), source, halves) {
    has_fat_of(amount(part), source, halves + 1)
  }

  claim if shares_protein(part, middle) and has_protein_of(amount(middle), source, halves) {
    has_protein_of(amount(part), source, halves + 1)
  }

  share_of_share(part.fat, part.grams, middle.fat, middle.grams, source.fat, source.grams, halves)
  share_of_share(
    part.protein,
    part.grams - part.fat,
    middle.protein,
    middle.grams - middle.fat,
    source.protein,
    source.grams - source.fat,
    halves,
  )
}

// The fraction x / a is near y / b, which is near z / c.
proof fn share_of_share(x: Int, a: Int, y: Int, b: Int, z: Int, c: Int, halves: Int) {
  require 0 <= x <= a <= b, c >= 0, halves >= 0
  claim if 2 * (x * b - a * y).abs() <= b and 2 * (y * c - b * z).abs() <= halves * c {
    2 * (x * c - a * z).abs() <= (halves + 1) * c
  }

  if b > 0 and 2 * (x * b - a * y).abs() <= b and 2 * (y * c - b * z).abs() <= halves * c {
    // The whole error is the second rounding, and a fraction of the first.
    prove b * (x * c - a * z) == c * (x * b - a * y) + a * (y * c - b * z)
    prove -b * c <= 2 * c * (x * b - a * y) <= b * c
    prove -a * halves * c <= 2 * a * (y * c - b * z) <= a * halves * c
  }
}
