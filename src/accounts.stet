// The manager adds accounts, and hands out their tokens.
import error
import json { Json }
import sql { Row }
import server/auth
import server/db { Page, Tx }
import server/http { Created, Staff }
import server/row
import server/verbs { Verbs }
import ./access { Role }
import ./wire { Name, Paging }

pub fn add_routes(edit router: http.Router<Text>) {
  router.read("GET /accounts", list_accounts)
  router.change("POST /accounts", add_account)

  // A token is never stored, so a retry can't be sent the same one. It gets a new one.
  router.change("POST /accounts/:id/token", replace_token, key: :ignored)
  router.change("DELETE /accounts/:id/token", revoke_token)
}

data Account is Json, Row { id: Int, name: Text, role: Role }

fn list_accounts(manager: Staff<Text>, paging: Paging) -> Page<Account> {
  db.page<Account>(access.accounts_for(manager), "id", paging.page())
}

data NewAccount is Json { name: Name, role: Role }
data Added is Json, Row { id: Int }

fn add_account(manager: Staff<Text>, edit tx: Tx, new: NewAccount) -> Created<Added> {
  Created(row.required(tx.execute_one<Added>("""
    insert into {access.accounts_for(manager)} (name, role) values ({new.name}, {new.role})
    returning *
    """)))
}

// No request can end the admin's token, so none may say that it has.
fn check_token_is_stored(id: Int) {
  if id == access.admin_id {
    fail error.conflict("That account's token is the setting ADMIN_TOKEN.", code: "admin_token")
  }
}

// The account's last token stops working. `must_change` fails with 404 if no row matches.
fn replace_token(manager: Staff<Text>, edit tx: Tx, id: Int) -> http.Response {
  check_token_is_stored(id)
  token = auth.new_token()
  tx.must_change(
    "update {access.accounts_for(manager)} set token_hash = {token.hash} where id = {id}"
  )
  http.json_with_token(201, "token", token)
}

// The account itself stays, since the books name it.
fn revoke_token(manager: Staff<Text>, edit tx: Tx, id: Int) {
  check_token_is_stored(id)
  tx.must_change("update {access.accounts_for(manager)} set token_hash = null where id = {id}")
}
