// The manager's view of one or more days: where the fat came from, and where it went.
import error
import json { Json }
import sql { Row, Sql }
import time { Date }
import server/db { Tx }
import server/http { Staff }
import server/row
import server/verbs { Verbs }
import ./access
import ./batches
import ./books { Kind }
import ./calendar
import ./core/movement { Account }
import ./wire { Figures, SignedKg }

pub fn add_routes(edit router: http.Router<Text>) { router.query("GET /report", report) }

// Each is added up from its own entries, and none is worked out from the others.
data Balance {
  opening: Figures,
  received: Figures,
  products: Figures,
  closing: Figures,
  losses: Figures,
}

// `name` is the tank's or the product's.
data Loss is Row { kind: Kind, tank_id: Int?, product_id: Int?, name: Text?, lost: Figures }

// Rich batches and lean ones are counted apart, so that neither hides the other.
data Giveaway is Row {
  product_id: Int,
  name: Text,
  batches: Int,
  kg: SignedKg,
  given_away_fat_grams: Int,
  missing_fat_grams: Int,
}

data Report is Json {
  from: Date,
  to: Date,
  balance: Balance,
  losses: List<Loss>,
  giveaway: List<Giveaway>,
}

data Period is http.Query { from: Date? = none, to: Date? = none }

fn report(_: Staff<Text>, edit tx: Tx, period: Period) -> Report {
  to = period.to else calendar.day_of(Clock.now())
  from = period.from else to
  if from > to { fail error.bad_request("`from` is after `to`.") }

  Report {
    from,
    to,
    balance: balance(edit tx, from, to),
    losses: losses(edit tx, from, to),
    giveaway: giveaway(edit tx, from, to),
  }
}

const totals: Sql = """
  coalesce(sum(entry.grams), 0) * 0.001 as kg,
  coalesce(sum(entry.fat), 0)::bigint as fat_grams,
  coalesce(sum(entry.protein), 0)::bigint as protein_grams
  """

type Days {}

fn total(edit tx: Tx, account: Account, days: sql.Fragment<Days>) -> Figures {
  row.required(tx.one<Figures>("""
    select {totals}
    from {access.movements()} join {access.entries()} on entry.movement_id = movement.id
    where entry.account = {account} and {days}
    """))
}

fn balance(edit tx: Tx, from: Date, to: Date) -> Balance {
  during: sql.Fragment<Days> = "movement.day between {from} and {to}"
  intake = total(edit tx, :intake, during)
  Balance {
    opening: total(edit tx, :tank, "movement.day < {from}"),
    received: Figures {
      kg: -intake.kg,
      fat_grams: -intake.fat_grams,
      protein_grams: -intake.protein_grams,
    },
    products: total(edit tx, :products, during),
    closing: total(edit tx, :tank, "movement.day <= {to}"),
    losses: total(edit tx, :loss, during),
  }
}

fn losses(edit tx: Tx, from: Date, to: Date) -> List<Loss> {
  tx.all<Loss>("""
    select movement.kind, movement.tank_id, movement.product_id,
      coalesce(tank.name, product.name) as name, {totals}
    from {access.movements()} join {access.entries()} on entry.movement_id = movement.id
      left join {access.tanks()} on tank.id = movement.tank_id
      left join {access.products()} on product.id = movement.product_id
    where entry.account = 'loss' and movement.day between {from} and {to}
    group by 1, 2, 3, 4
    having (sum(entry.grams), sum(entry.fat), sum(entry.protein)) <> (0, 0, 0)
    order by fat_grams desc, 1, 2, 3
    """)
}

fn giveaway(edit tx: Tx, from: Date, to: Date) -> List<Giveaway> {
  tx.all<Giveaway>("""
    select product.id as product_id, product.name, count(*) as batches,
      sum(batch.grams) * 0.001 as kg,
      sum(greatest(batch.surplus_fat, 0))::bigint as given_away_fat_grams,
      sum(greatest(-batch.surplus_fat, 0))::bigint as missing_fat_grams
    from (select * from {batches.all()}) batch join {access.products()} on product.id = batch.product_id
    where batch.day between {from} and {to}
    group by product.id, product.name
    order by given_away_fat_grams desc, product.id
    """)
}
