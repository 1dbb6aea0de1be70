// A batch is a product that's been blended from the tanks and packed. Its id is that of the
// movement that made it.
import error
import json { Json }
import sql { Row }
import time { Date }
import server/db { Page, Tx }
import server/http { Created, SignedIn }
import server/verbs { Verbs }
import ./access { Operator }
import ./books { About, Heading, Posted }
import ./core/milk { Milk, Percent }
import ./core/movement { Flow }
import ./products
import ./tanks { max_tanks }
import ./wire { Contents, Paging, PositiveKg }

pub fn add_routes(edit router: http.Router<Text>) {
  router.read("GET /batches", list_batches)
  router.read("GET /batches/:id", show_batch)
  router.change("POST /batches", make_batch)
}

pub data Batch {
  id: Int,
  day: Date,
  product_id: Int,
  target_fat_percent: Percent,
  contents: Milk,
  surplus_fat: Int,  // Over the target, so it's negative in a batch that's too lean.
  replaces: Int?,
}

pub Batch is Row

// A batch holds what was packed, as corrected by any later movements. One that's been undone holds
// nothing, and is left out.
pub fn all() -> sql.Rows<Batch> {
  """
    select made.id, made.day, made.product_id, made.target_fat_percent, made.replaces,
      packed.grams, packed.fat, packed.protein,
      packed.fat - round(packed.grams * made.target_fat_percent / 100)::bigint as surplus_fat
    from (select * from {access.movements()} where kind = 'batch' and undoes_id is null) made,
      lateral (
        select coalesce(sum(entry.grams), 0)::bigint as grams,
          coalesce(sum(entry.fat), 0)::bigint as fat,
          coalesce(sum(entry.protein), 0)::bigint as protein
        from {access.movements()} join {access.entries()} on entry.movement_id = movement.id
        where entry.account = 'products' and (movement.id = made.id or movement.batch_id = made.id)
      ) packed
    where packed.grams > 0 and made.product_id is not null and made.target_fat_percent is not null
    """
}

pub data Made is Row { product_id: Int, grams: Int }

// What counts toward the day's plan. A replacement counts where the batch that it replaces did.
pub fn made_for(edit tx: Tx, day: Date) -> List<Made> {
  tx.all<Made>("""
    with recursive counted as (
      select id from {access.movements()} where day = {day} and kind = 'batch' and replaces is null
      union all
      select movement.id from {access.movements()} join counted on movement.replaces = counted.id)
    select product_id, sum(grams)::bigint as grams from (select * from {all()}) batch
    where id = any(array(select id from counted)) group by product_id
    """)
}

data BatchView is Json {
  id: Int,
  day: Date,
  product_id: Int,
  target_fat_percent: Percent,
  contents: Contents,
  surplus_fat_grams: Int,
  replaces: Int?,
}

fn Batch.view(self) -> BatchView {
  BatchView {
    id: @id,
    day: @day,
    product_id: @product_id,
    target_fat_percent: @target_fat_percent,
    contents: wire.contents(@contents),
    surplus_fat_grams: @surplus_fat,
    replaces: @replaces,
  }
}

data Filter is http.Query { day: Date? = none }

fn list_batches(_: SignedIn<Text>, filter: Filter, paging: Paging) -> Page<BatchView> {
  var rows = all()
  if filter.day is some(day) { rows = rows.where("day = {day}") }
  page = db.page<Batch>(rows, "id desc", paging.page())
  Page { items: page.items.map(batch => batch.view()), next: page.next }
}

fn show_batch(_: SignedIn<Text>, id: Int) -> BatchView {
  error.found(db.find<Batch>(all(), id)).view()
}

pub data Draw { tank_id: Int, kg: PositiveKg }
pub type Draws = List<Draw> where 1 <= it.size <= max_tanks

pub data NewBatch {
  product_id: Int,
  draws: Draws,
  packed_kg: PositiveKg? = none,  // All that was drawn, if this is left out.
  replaces: Int? = none,
}

pub NewBatch is Json

// A batch that misses its target is still recorded, since it was still made.
fn make_batch(operator: Operator, edit tx: Tx, done: NewBatch) -> Created<Posted> {
  product = products.find(edit tx, done.product_id)
  if done.replaces is some(id) { check_replaceable(edit tx, id) }
  draws = done.draws.map(draw => Flow {
    tank: books.find_tank(edit tx, draw.tank_id),
    grams: draw.kg.units,
  })

  moved = movement.pack(draws, done.packed_kg?.units)
  about = About {
    kind: :batch,
    product_id: done.product_id,
    target_fat_percent: product.fat_percent,
    replaces: done.replaces,
  }

  Created(books.post(edit tx, operator.author, about, moved))
}

fn check_replaceable(edit tx: Tx, id: Int) {
  was = tx.find<Heading>(access.movements(), id)?.about
  if was?.kind != some(:batch) or was?.undoes_id is not none {
    fail error.not_found("There's no batch {id}.")
  }

  if not books.is_undone(edit tx, id) {
    fail error.conflict("Batch {id} hasn't been undone.", code: "not_replaceable")
  }

  if tx.one<Int>("select id from (select * from {all()}) batch where replaces = {id}")
      is some(other) {
    fail error.conflict("Batch {other} has replaced batch {id}.", code: "not_replaceable")
  }
}
