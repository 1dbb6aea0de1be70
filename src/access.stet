// Who is calling, and which rows they may reach. A statement takes each table from one of these
// functions, and those that allow a write ask for a caller who may make it.

import error
import json { Json }
import keys
import sql { Row }
import server/auth
import server/http { SignedIn, Staff }
import server/row_ids
import server/tables
import server/verbs

// ## Callers

// The library knows a role by its number, and takes the last, the manager, as its Staff.
pub type Role = driver | lab | operator | manager
pub Role is Json
pub Role is Row

// The first migration adds this account, which is a manager.
pub const admin_id = 1

data TokenOwner is Row { id: Int, role: Role }

// The admin's token is a setting. Every other is stored, as its hash.
pub fn sign_in(request: http.SignInRequest, admin_token: keys.Key) -> auth.SignIn<Text> {
  proof = auth.verify_key("ADMIN_TOKEN", request.bearer(), admin_token) catch e {
    return auth.key_unavailable(e)
  }

  if proof is not none {
    return auth.by_proof_lookup(proof, _ => :found("{admin_id}", Int(Role.manager)))
  }

  auth.by_hash(request.bearer(), hash => {
    owner = Accounts.whole().find_by_token<TokenOwner>("token_hash", hash) else return :unknown
    :found("{owner.id}", Int(owner.role))
  })
}

// The account of someone who may make the record at hand.
pub check Author { pub readonly id: Int }

fn author(caller: SignedIn<Text>) -> Author {
  Author { id: caller.id.to_int() else panic("sign_in gives an account's id") }
}

// The manager can stand in for anyone.
fn can_act_as(caller: SignedIn<Text>, role: Role) -> Bool {
  caller.role == Int(role) or caller.role == Int(Role.manager)
}

fn acting_as(caller: SignedIn<Text>, role: Role) -> Author {
  if not can_act_as(caller, role) { fail error.forbidden("That takes the role {role}.") }
  author(caller)
}

pub check Driver { pub readonly author: Author }

pub Driver is verbs.Caller<Text> {
  checks = ["driver"]
  fn admit(take by: SignedIn<Text>, _given: (), edit _tx: verbs.NoDatabase) -> Driver {
    Driver { author: acting_as(by, :driver) }
  }
}

pub check Lab { pub readonly author: Author }

pub Lab is verbs.Caller<Text> {
  checks = ["lab"]
  fn admit(take by: SignedIn<Text>, _given: (), edit _tx: verbs.NoDatabase) -> Lab {
    Lab { author: acting_as(by, :lab) }
  }
}

pub check Operator { pub readonly author: Author }

pub Operator is verbs.Caller<Text> {
  checks = ["operator"]
  fn admit(take by: SignedIn<Text>, _given: (), edit _tx: verbs.NoDatabase) -> Operator {
    Operator { author: acting_as(by, :operator) }
  }
}

// A collection can be canceled by the driver who recorded it, or by the laboratory.
pub fn may_cancel(caller: SignedIn<Text>, driver_id: Int) -> Author {
  if author(caller).id == driver_id { author(caller) } else { acting_as(caller, :lab) }
}

pub fn may_undo(caller: SignedIn<Text>, author_id: Int) -> Author {
  if author(caller).id == author_id { author(caller) } else { acting_as(caller, :manager) }
}

// ## Tables

pub type Accounts {}

Accounts is tables.OfMember {
  name = "account"
  member_column = "id"
}

pub fn accounts_for(manager: Staff<Text>) -> sql.Writable<Accounts, sql.Everyone> {
  Accounts.whole().for_staff(manager)
}

pub type Products {}
Products is tables.Shared { name = "product" }

pub Products is row_ids.Table {
  Key = Int
  fn column() -> row_ids.Column { Products.whole().ids_in("id") }
}

pub fn products_for(_manager: Staff<Text>) -> sql.Writable<Products, sql.Everyone> {
  Products.rows()
}

pub fn products() -> sql.Rows<Products> { Products.rows().read_only() }

pub type Tanks {}
Tanks is tables.Shared { name = "tank" }

pub Tanks is row_ids.Table {
  Key = Int
  fn column() -> row_ids.Column { Tanks.whole().ids_in("id") }
}

pub fn tanks() -> sql.Rows<Tanks> { Tanks.rows().read_only() }
pub fn tanks_for(_manager: Staff<Text>) -> sql.Writable<Tanks, sql.Everyone> { Tanks.rows() }

pub type Collections {}

Collections is tables.Shared {
  name = "collection"
  fixed = ["farm", "kg", "driver_id"]
}

pub Collections is row_ids.Table {
  Key = Int
  fn column() -> row_ids.Column { Collections.whole().ids_in("id") }
}

pub fn collections() -> sql.Rows<Collections> { Collections.rows().read_only() }
pub fn collections_for(_: Author) -> sql.Writable<Collections, sql.Everyone> { Collections.rows() }

pub type Deliveries {}
Deliveries is tables.Shared { name = "delivery" }

pub fn deliveries() -> sql.Rows<Deliveries> { Deliveries.rows().read_only() }

pub fn deliveries_for(_manager: Staff<Text>) -> sql.Writable<Deliveries, sql.Everyone> {
  Deliveries.rows()
}

pub type Movements {}
Movements is tables.Shared { name = "movement" }

pub Movements is row_ids.Table {
  Key = Int
  fn column() -> row_ids.Column { Movements.whole().ids_in("id") }
}

pub type Entries {}
Entries is tables.Shared { name = "entry" }

pub fn movements() -> sql.Rows<Movements> { Movements.rows().read_only() }
pub fn entries() -> sql.Rows<Entries> { Entries.rows().read_only() }

// package.stet lets only books.stet call these.
pub fn movements_for(_: Author) -> sql.Writable<Movements, sql.Everyone> { Movements.rows() }
pub fn entries_for(_: Author) -> sql.Writable<Entries, sql.Everyone> { Entries.rows() }
pub fn tanks_to_fill(_: Author) -> sql.Writable<Tanks, sql.Everyone> { Tanks.rows() }

pub type Orders {}
Orders is tables.Shared { name = "plan_order" }

pub type Separators {}
Separators is tables.Shared { name = "plan_separator" }

pub fn orders() -> sql.Rows<Orders> { Orders.rows().read_only() }
pub fn orders_for(_manager: Staff<Text>) -> sql.Writable<Orders, sql.Everyone> { Orders.rows() }

pub fn separators() -> sql.Rows<Separators> { Separators.rows().read_only() }

pub fn separators_for(_manager: Staff<Text>) -> sql.Writable<Separators, sql.Everyone> {
  Separators.rows()
}

pub type AcceptedLists {}

AcceptedLists is tables.Shared {
  name = "plan_steps"
  fixed = ["accepted"]
}

pub fn accepted_lists() -> sql.Rows<AcceptedLists> { AcceptedLists.rows().read_only() }

pub fn accepted_lists_for(_manager: Staff<Text>) -> sql.Writable<AcceptedLists, sql.Everyone> {
  AcceptedLists.rows()
}

pub type Lists {}
Lists is tables.Shared { name = "plan_list" }

pub type Showings {}
Showings is tables.Shared { name = "plan_showing" }

pub fn lists() -> sql.Rows<Lists> { Lists.rows().read_only() }
pub fn lists_for(_manager: Staff<Text>) -> sql.Writable<Lists, sql.Everyone> { Lists.rows() }

pub fn showings() -> sql.Rows<Showings> { Showings.rows().read_only() }

pub fn showings_for(_manager: Staff<Text>) -> sql.Writable<Showings, sql.Everyone> {
  Showings.rows()
}

// Anyone's read keeps the steps that it shows, beside those that were accepted.
pub fn lists_to_keep() -> sql.Writable<Lists, sql.Everyone> { Lists.rows() }
pub fn showings_to_keep() -> sql.Writable<Showings, sql.Everyone> { Showings.rows() }
