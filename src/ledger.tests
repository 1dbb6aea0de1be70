// Runs drawn days of work on the server and on a plain list of what happened, and compares the
// tanks and the reports. The list gets each movement's arithmetic from core/, which is proved. What
// it checks is the rest: the routes, saving, undoing, and the report's SQL.
import error
import json { Json }
import keys
import server/scenarios { Reply }
import ./core/milk { Analysis, Kg, Milk, Percent, kg, no_milk }
import ./core/movement { Amount, Change, Flow, Movement, nothing }
import ./core/tank { Tank }
import ./scene { manager, new_product, new_tank, next_day, unload_into, with_server }
import ./wire { Figures, SignedKg }

with scenarios
with keys.Keys, KeyChecks = scene.test_keys()

// ## The plain list

// What a loss is put down to.
data Cause { kind: Text, tank_id: Int? = none, product_id: Int? = none }

// Its id is one more than its position.
data Line {
  day: Int,
  cause: Cause,
  changes: List<Change>,
  received: Amount,
  made: Amount,
  lost: Amount,
  target: Percent? = none,  // If it made a batch.
  batch_id: Int? = none,    // The batch that it made or corrected.
  stands: Bool = true,      // It's not an undo, and hasn't been undone.
}

type Ledger {
  day: Int = 1,
  tanks: List<Tank>,
  targets: List<Percent>,
  lines: List<Line> = [],
  closings: List<Figures> = [],  // What the tanks held as each day ended.
}

fn total(amounts: [Amount]) -> Figures {
  Figures {
    kg: SignedKg.units(amounts.sum(each => each.grams)),
    fat_grams: amounts.sum(each => each.fat),
    protein_grams: amounts.sum(each => each.protein),
  }
}

fn Ledger.in_tanks(self) -> Figures {
  total(@tanks.map(tank => Amount {
    grams: tank.contents.grams,
    fat: tank.contents.fat,
    protein: tank.contents.protein,
  }))
}

fn Ledger.batch(self, id: Int) -> Milk {
  sum = total(@lines.filter(line => line.batch_id == id).map(line => line.made))
  Milk { grams: sum.kg.units, fat: sum.fat_grams, protein: sum.protein_grams }
}

// Expects the server to have accepted a request just if there's a movement for it.
fn Ledger.book(edit self, reply: Reply, cause: Cause, moved: Movement?, batch_id: Int? = none) {
  expect reply.status() < 500 and (reply.status() == 201) == (moved is not none)
  some(done) = moved else return
  expect reply.int_at("id") == @lines.size + 1
  for change in done.changes { @tanks[change.tank.id - 1].contents = change.after }
  @lines.push(Line {
    day: @day,
    cause,
    changes: done.changes,
    received: done.received,
    made: done.made,
    lost: done.lost,
    target: if cause.kind == "batch" { @targets.get((cause.product_id else 0) - 1) } else { none },
    batch_id,
  })
}

fn minus(of: Amount) -> Amount {
  Amount { grams: -of.grams, fat: -of.fat, protein: -of.protein }
}

fn Line.builds_on(self, earlier: Line) -> Bool {
  (@batch_id is not none and @batch_id == earlier.batch_id)
    or @changes.any(mine => earlier.changes.any(theirs => mine.tank.id == theirs.tank.id))
}

fn Ledger.undo(edit self, at: Size) {
  line = @lines[at]
  can = line.stands and not @lines[at + 1..].any(later => later.stands and later.builds_on(line))
  expect manager().post("/movements/{at + 1}/undo", `{"note":"A slip"}`).status()
    == if can { 201 } else { 409 }
  if not can { return }

  for change in line.changes { @tanks[change.tank.id - 1] = change.tank }
  @lines[at].stands = false
  @lines.push(Line {
    ..line,
    day: @day,
    received: minus(line.received),
    made: minus(line.made),
    lost: minus(line.lost),
    stands: false,
  })
}

// ## A day's work

type TankId = Int where 1 <= it <= 3
type ProductId = Int where 1 <= it <= 2
type Back = Int where 0 <= it <= 3          // How far from the latest.
type Tenths = Int where 1 <= it <= 11       // Of what a tank holds, so it may be too much.
type Spill = Int where 0 <= it <= 2_000     // In grams.
type Richness = Int where 0 <= it <= 8_000  // In thousandths of a percent.

type Action =
  | unload(TankId, Tenths, Richness)
  | transfer(TankId, TankId, Tenths, Spill)
  | discard(TankId, Tenths)
  | separate(Tenths, Spill)
  | pack(ProductId, Tenths, Tenths, Spill)
  | read_gauge(TankId, Tenths)
  | test_tank(TankId, Richness)
  | test_batch(Back, Richness)
  | undo(Back)
  | set_target(ProductId, Richness)
  | end_day

fn Ledger.flow(self, id: Int, tenths: Int) -> Flow {
  tank = @tanks[id - 1]
  Flow { tank, grams: max(tank.contents.grams * tenths / 10, 1) }
}

fn analysis(fat: Int) -> Analysis {
  Analysis { fat_percent: Percent.units(fat), protein_percent: Percent.units(3_000 + fat % 700) }
}

fn if_allowed(make: fn() -> Movement fails error.Error) -> Movement? {
  some(make()) catch _ { none }
}

fn post(path: Str, members: Str) -> Reply {
  manager().post(path, "\{{members}}".replace("'", "\""))
}

fn Ledger.act(edit self, action: Action) {
  match action {
    :unload(id, tenths, fat) => {
      grams = tenths * 100_003
      collection = post("/collections", "'farm':'Hill Farm','kg':{kg(grams)}").int_at("id")
      _ = manager().post("/collections/{collection}/test", json.encode(analysis(fat)))
      moved = if_allowed(() => movement.unload(analysis(fat).of_mass(grams), @tanks[id - 1]))
      @book(unload_into(manager(), collection, id), Cause { kind: "unloading", tank_id: id }, moved)
    }
    :transfer(from, to, tenths, spill) => {
      sent = @flow(from, tenths)
      arrived = max(sent.grams - spill, 0)
      reply = post(
        "/transfers",
        "'from_tank_id':{from},'to_tank_id':{to},'kg':{kg(sent.grams)},'arrived_kg':{kg(arrived)}",
      )
      moved = if_allowed(() => movement.transfer(sent.tank, @tanks[to - 1], sent.grams, arrived))
      @book(reply, Cause { kind: "transfer", tank_id: from }, moved)
    }
    :discard(id, tenths) => {
      sour = @flow(id, tenths)
      reply = post("/discards", "'tank_id':{id},'kg':{kg(sour.grams)},'note':'Sour'")
      @book(
        reply,
        Cause { kind: "discard", tank_id: id },
        if_allowed(() => movement.discard(sour.tank, sour.grams)),
      )
    }
    :separate(tenths, spill) => {
      feed = @flow(1, tenths)
      cream = Flow { tank: @tanks[2], grams: feed.grams / 8 }
      skim = Flow { tank: @tanks[1], grams: max(feed.grams - cream.grams - spill, 0) }
      reply = post(
        "/separations",
        "'from_tank_id':1,'kg':{kg(feed.grams)},'skim_tank_id':2,'skim_kg':{kg(skim.grams)},"
          + "'skim_fat_percent':0.07,'cream_tank_id':3,'cream_kg':{kg(cream.grams)}",
      )
      @book(
        reply,
        Cause { kind: "separation", tank_id: 1 },
        if_allowed(() => movement.separate(feed, skim, cream, 0.07)),
      )
    }
    :pack(product_id, lean, whole, spill) => {
      draws = [@flow(2, lean), @flow(1, whole)]
      packed = max(draws.sum(draw => draw.grams) - spill, 1)
      listed = draws.map(draw => "\{'tank_id':{draw.tank.id},'kg':{kg(draw.grams)}}").join(",")
      reply =
        post("/batches", "'product_id':{product_id},'draws':[{listed}],'packed_kg':{kg(packed)}")
      @book(
        reply,
        Cause { kind: "batch", product_id },
        if_allowed(() => movement.pack(draws, packed)),
        @lines.size + 1,
      )
    }
    :read_gauge(id, tenths) => {
      found = @flow(id, tenths)
      reply = post("/tanks/{id}/reading", "'kg':{kg(found.grams)}")
      @book(
        reply,
        Cause { kind: "reading", tank_id: id },
        if_allowed(() => movement.read_gauge(found.tank, found.grams)),
      )
    }
    :test_tank(id, fat) => {
      reply = manager().post("/tanks/{id}/test", json.encode(analysis(fat)))
      @book(
        reply,
        Cause { kind: "tank_test", tank_id: id },
        if_allowed(() => movement.test_tank(@tanks[id - 1], analysis(fat))),
      )
    }
    :test_batch(back, fat) => {
      batches = @lines.filter(line => line.target is not none).reversed()
      line = batches.get(back % max(batches.size, 1)) else return
      id = line.batch_id else panic("a batch has an id")
      reply = manager().post("/batches/{id}/test", json.encode(analysis(fat)))
      moved = if line.stands { some(movement.test_batch(@batch(id), analysis(fat))) } else { none }
      @book(reply, Cause { ..line.cause, kind: "batch_test" }, moved, id)
    }
    :undo(back) => @undo(max(@lines.size - 1 - back, 0))
    :set_target(id, fat) => {
      @targets[id - 1] = Percent.units(fat)
      body = "\{\"name\":\"Product {id}\",\"fat_percent\":{@targets[id - 1]}}"
      expect manager().put("/products/{id}", body).status() == 200
    }
    :end_day => if @day < 3 {
      @closings.push(@in_tanks())
      @day += 1
      next_day()
    }
  }
}

// ## What the manager should see

data Held is Json { kg: Kg, fat_grams: Int, protein_grams: Int }
data Loss is Json { kind: Text, tank_id: Int? = none, product_id: Int? = none, lost: Figures }

data Giveaway is Json {
  product_id: Int,
  batches: Int,
  kg: SignedKg,
  given_away_fat_grams: Int,
  missing_fat_grams: Int,
}

data Balance is Json {
  opening: Figures,
  received: Figures,
  products: Figures,
  closing: Figures,
  losses: Figures,
}

fn losses(lines: [Line]) -> List<Loss> {
  Set.of(lines.map(line => line.cause))
    .map(cause => Loss {
      kind: cause.kind,
      tank_id: cause.tank_id,
      product_id: cause.product_id,
      lost: total(lines.filter(line => line.cause == cause).map(line => line.lost)),
    })
    .filter(loss => loss.lost != total([]))
    .sorted_by(
      loss => (-loss.lost.fat_grams, loss.kind[..], loss.tank_id else 0, loss.product_id else 0)
    )
}

fn Ledger.giveaway(self, lines: [Line], product_id: Int) -> Giveaway {
  batches = lines.filter_map(line => {
    if not line.stands or line.cause.product_id != product_id { return none }
    (target, held) = (try line.target, @batch(try line.batch_id))
    some((held.grams, held.fat - (held.grams * target.units + 50_000) / 100_000))
  })

  Giveaway {
    product_id,
    batches: batches.size,
    kg: SignedKg.units(batches.sum(((grams, _)) => grams)),
    given_away_fat_grams: batches.sum(((_, surplus)) => max(surplus, 0)),
    missing_fat_grams: batches.sum(((_, surplus)) => max(-surplus, 0)),
  }
}

fn Ledger.check_report(self, from: Int, to: Int) {
  report = manager().get("/report?from=2027-03-0{from}&to=2027-03-0{to}")
  lines = @lines.filter(line => from <= line.day <= to)
  expect json.decode<Balance>(report.json_at("balance")) == Balance {
    opening: @closings.get(from - 2) else total([]),
    received: total(lines.map(line => line.received)),
    products: total(lines.map(line => line.made)),
    closing: @closings.get(to - 1) else @in_tanks(),
    losses: total(lines.map(line => line.lost)),
  }

  expect json.decode<List<Loss>>(report.json_at("losses")) == losses(lines)
  expect json.decode<List<Giveaway>>(report.json_at("giveaway"))
    == [@giveaway(lines, 1), @giveaway(lines, 2)]
      .filter(each => each.batches > 0)
      .sorted_by(each => -each.given_away_fat_grams)
}

test "the tanks and every period's report agree with a plain list of what happened" (
  actions: [Action; 24],
) {
  set_time_limit(5m)
  with_server(() => {
    var ledger = Ledger {
      tanks: List.filled_by(3, _ => Tank {
        id: new_tank("milk", 2_000),
        kind: :milk,
        capacity: 2_000_000,
        contents: no_milk,
      }),
      targets: [3.5, 1.7],
    }

    _ = ["3.5", "1.7"].map(fat => new_product(fat))
    opening: List<Action> = [:unload(1, 11, 4_123), :unload(2, 3, 61), :pack(1, 2, 2, 300)]
    for action in opening + actions[..] {
      ledger.act(action)
      listed = manager().get("/tanks")
      for at, tank in ledger.tanks {
        expect json.decode<Held>(listed.json_at("items.{at}.contents")) == Held {
          kg: kg(tank.contents.grams),
          fat_grams: tank.contents.fat,
          protein_grams: tank.contents.protein,
        }
      }
    }

    for to in 1..=ledger.day {
      for from in 1..=to { ledger.check_report(from, to) }
    }
  })
}
