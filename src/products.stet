// What the dairy makes. Each product has a fixed fat content.
import error
import json { Json }
import sql { Row }
import server/db { Page, Tx }
import server/http { Created, SignedIn, Staff }
import server/row_ids { Id }
import server/verbs { Verbs }
import ./access { Products }
import ./core/goal { Allowance }
import ./core/milk { Percent }
import ./wire { Name, Paging }

pub fn add_routes(edit router: http.Router<Text>) {
  router.read("GET /products", list_products)
  router.change("POST /products", add_product)
  router.change("PUT /products/:id", replace_product)
}

pub data Product is Json, Row {
  id: Id<Products>,
  name: Text,
  fat_percent: Percent,
  packing_allowance_percent: Allowance,
}

data Recipe is Json { name: Name, fat_percent: Percent, packing_allowance_percent: Allowance = 0 }

pub fn find(edit tx: Tx, id: Int) -> Product {
  tx.find<Product>(access.products(), id) else fail error.not_found("There's no product {id}.")
}

fn list_products(_: SignedIn<Text>, paging: Paging) -> Page<Product> {
  db.page<Product>(access.products(), "id", paging.page())
}

fn name_taken() -> error.Error {
  error.conflict("Another product has that name.", code: "name_taken")
}

fn add_product(manager: Staff<Text>, edit tx: Tx, recipe: Recipe) -> Created<Product> {
  Created(
    tx.execute_one<Product>("""
      insert into {access.products_for(manager)} (name, fat_percent, packing_allowance_percent)
      values ({recipe.name}, {recipe.fat_percent}, {recipe.packing_allowance_percent})
      on conflict (name) do nothing returning *
      """)
      else fail name_taken()
  )
}

fn replace_product(manager: Staff<Text>, edit tx: Tx, id: Int, recipe: Recipe) -> Product {
  changed = tx.execute_one<Product>("""
    update {access.products_for(manager)}
    set name = {recipe.name}, fat_percent = {recipe.fat_percent},
      packing_allowance_percent = {recipe.packing_allowance_percent}
    where id = {id} returning *
    """) catch error.Error { cause: :duplicate(_), .. } {
    fail name_taken()
  }

  error.found(changed)
}
