// What the dairy makes. Each product has a fixed fat content.
import error
import json { Json }
import sql { Row }
import server/db { Tx }
import server/http { Created, Staff }
import server/row_ids { Id }
import server/verbs { Verbs }
import ./access { Products }
import ./core/milk { Percent }
import ./wire { Name }

pub fn add_routes(edit router: http.Router<Text>) { router.change("POST /products", add_product) }

pub data Product is Json, Row { id: Id<Products>, name: Text, fat_percent: Percent }
data NewProduct is Json { name: Name, fat_percent: Percent }

fn add_product(manager: Staff<Text>, edit tx: Tx, new: NewProduct) -> Created<Product> {
  Created(
    tx.execute_one<Product>("""
      insert into {access.products_for(manager)} (name, fat_percent)
      values ({new.name}, {new.fat_percent}) on conflict (name) do nothing returning *
      """)
      else fail error.conflict("Another product has that name.", code: "name_taken")
  )
}
