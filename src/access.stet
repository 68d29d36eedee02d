// Who is calling, and which rows they may reach. A statement takes each table from one of these
// functions, and the library adds the owner's condition, so a handler can't forget it.

import error
import json { Json }
import keys
import sql { Row }
import server/auth
import server/db { Tx }
import server/http { MaybeStaff, SignedIn, Staff }
import server/row_ids { Id }
import server/tables

// ## Callers

// In order of rank, since the library knows a role by its number.
pub type Role = customer | staff
pub Role is Json
pub Role is Row

// The first migration adds this account, which is staff.
pub const admin_id = 1

data TokenOwner is Row { id: Int, role: Role }

// The admin's token is a setting. Every other is stored, as its hash.
pub fn sign_in(request: http.SignInRequest, admin_token: keys.Key) -> auth.SignIn<Text> {
  // A caller is account 1 exactly when they sent the admin's token, whatever the database holds.
  claim auth.verify_key(given: request.bearer(), k: admin_token) called
  claim (result is :known(caller) and caller.caller_id == "1")
    == (auth.verify_key(given: request.bearer(), k: admin_token) returned some(_))

  proof = auth.verify_key("ADMIN_TOKEN", request.bearer(), admin_token) catch e {
    return auth.key_unavailable(e)
  }

  if proof is not none {
    return auth.by_proof_lookup(proof, _ => :found("{admin_id}", Int(Role.staff)))
  }

  auth.by_hash(request.bearer(), hash => {
    owner = Accounts.whole().find_by_token<TokenOwner>("token_hash", hash) else return :unknown
    if owner.id == admin_id { return :unknown }  // An older database may hold a token for it.
    :found("{owner.id}", Int(owner.role))
  })
}

pub fn account_id(caller_id: Str) -> Int {
  caller_id.to_int() else panic("sign_in only gives ids that are numbers")
}

// A caller is signed in before their transaction begins, so their token may have been ended since.
// If it hasn't, the lock makes anyone who ends it wait for this transaction.
pub fn refuse_if_locked_out(staff: Staff<Text>, edit tx: Tx) {
  id = account_id(staff.id)
  if id == admin_id { return }

  locked = tx.one<Int>("""
    select id from {accounts_for_staff(staff)} where id = {id} and token_hash is not null for update
    """)
  if locked is none { fail error.new(401, "your token has been ended") }
}

// ## Tables

pub type Accounts {}

Accounts is tables.OfMember {
  name = "account"
  member_column = "id"
}

pub type Sails {}

Sails is tables.Shared { name = "sail" }

// A change that replies with a row's text needs its `Id`, so that the reply isn't repeated after
// the row has been deleted.
pub Sails is row_ids.Table {
  Key = Int
  fn column() -> row_ids.Column { Sails.whole().ids_in("id") }
}

pub type PriceList {}

PriceList is tables.Shared { name = "price_list" }

pub type Boats {}

Boats is tables.OfMember {
  name = "boat"
  member_column = "owner_id"
}

pub Boats is row_ids.Table {
  Key = Int
  fn column() -> row_ids.Column { Boats.whole().ids_in("id") }
}

pub type Orders {}

// It's `Shared` because everyone may learn that a sail is held.
Orders is tables.Shared { name = "sail_order" }

pub Orders is row_ids.Table {
  Key = Int
  fn column() -> row_ids.Column { Orders.whole().ids_in("id") }
}

pub fn own_account(user: SignedIn<Text>) -> sql.Rows<Accounts> { Accounts.readable(user.owner()) }

pub fn accounts_for_staff(staff: Staff<Text>) -> sql.Writable<Accounts, sql.Everyone> {
  Accounts.whole().for_staff(staff)
}

pub fn sails(_: SignedIn<Text>) -> sql.Rows<Sails> { Sails.rows().read_only() }

pub fn sails_for_staff(_: Staff<Text>) -> sql.Writable<Sails, sql.Everyone> { Sails.rows() }

pub fn price_list(_: SignedIn<Text>) -> sql.Rows<PriceList> { PriceList.rows().read_only() }

pub fn price_list_for_staff(_: Staff<Text>) -> sql.Writable<PriceList, sql.Everyone> {
  PriceList.rows()
}

pub fn own_boats(user: SignedIn<Text>) -> sql.Writable<Boats> { Boats.writable(user.owner()) }

pub fn own_orders(user: SignedIn<Text>) -> sql.Writable<Orders, sql.Everyone> {
  Orders.rows().restrict_to("customer_id = {account_id(user.id)}")
}

pub fn orders_for_staff(_: Staff<Text>) -> sql.Writable<Orders, sql.Everyone> { Orders.rows() }

pub fn orders(user: MaybeStaff<Text>) -> sql.Writable<Orders, sql.Everyone> {
  if user.staff is some(staff) { orders_for_staff(staff) } else { own_orders(user.caller) }
}

pub data Hold is Row { sail_id: Int }

// The sails that orders hold, with nothing about whose orders those are.
pub fn holds() -> sql.Rows<Hold> {
  "select sail_id from {Orders.rows()} where status in ('placed', 'in_work', 'ready')"
}
