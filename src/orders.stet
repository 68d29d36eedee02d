// The routes for orders. To a customer, anyone else's gets 404, as if it didn't exist.
import error
import format
import json { Json }
import sql { Row }
import server/db { Page, Tx }
import server/http { Created, MaybeStaff, SignedIn, Staff }
import server/owned
import server/row
import server/row_ids { Id }
import server/verbs { Verbs }
import ./access { Boats, Orders, Role, Sails }
import ./boats { SavedBoat }
import ./order { Refusal, Seen, Status, Step, Terms }
import ./quote { Rates }
import ./sail { Fittings }
import ./sails { Stocked }
import ./shape { Edges }

pub fn add_routes(edit router: http.Router<Text>) {
  router.read("GET /orders", list_orders)
  router.read("GET /orders/:id", show_order)
  router.change("POST /orders", place_order)
  router.change("POST /orders/:id/start", start_order)
  router.change("POST /orders/:id/finish", finish_order)
  router.change("POST /orders/:id/collect", collect_order)
  router.change("POST /orders/:id/cancel", cancel_order)
  router.change("POST /orders/:id/reopen", reopen_order)
}

data Order is Json, Row {
  id: Id<Orders>,
  status: Status,
  customer_id: Int,
  customer_name: Text,
  terms: format.Flat<Terms>,
}

// The terms are in the order's own row, so a retry still gets them once the sail has left the
// stock.
Order is row_ids.Searchable { skip terms }

data Filter is http.Query { status: Status? }

fn list_orders(user: MaybeStaff<Text>, filter: Filter, paging: owned.Wanted<100>) -> Page<Order> {
  var orders = access.orders(user)
  if filter.status is some(status) { orders = orders.where("status = {status}") }
  db.page<Order>(orders, "id", paging.page())
}

fn show_order(user: MaybeStaff<Text>, id: Id<Orders>) -> Order {
  error.found(db.find<Order>(access.orders(user), id))
}

// This repeats `Seen`'s fields because a `format.Flat<Seen>` would be checked before the ids. The
// 400 for an empty order would then name `total_cents`, where clients are told `boat_id`.
data NewOrder is Json {
  boat_id: Id<Boats>,
  sail_id: Id<Sails>,
  total_cents: Int,
  edges: Edges?,
  cloth_gsm: Int?,
  fittings: Fittings?,
}

fn NewOrder.seen(self) -> Seen {
  Seen { total_cents: @total_cents, edges: @edges, cloth_gsm: @cloth_gsm, fittings: @fittings }
}

// Everything is read through `tx`, so that it's all still true when the order is saved.
fn place_order(user: SignedIn<Text>, edit tx: Tx, new: NewOrder) -> Created<Order> {
  orders = access.own_orders(user)
  boat = error.found(tx.find<SavedBoat>(access.own_boats(user), new.boat_id)).boat
  stocked = error.found(tx.find<Stocked>(sails.with_availability(access.sails(user)), new.sail_id))
  rates = row.required(tx.one<Rates>("select * from {access.price_list(user)}"))
  placed = row.required(tx.one<Int>("select count(*) from {orders} where status = 'placed'"))

  terms = Terms(stocked, boat, rates, new.seen(), already_placed: placed) catch Refusal(reason) {
    fail error.conflict(code: reason.code)
  }

  Created(row.required(tx.execute_one<Order>("""
    insert into {orders} (status, customer_id, customer_name, boat_name, sail_id, sail, offer)
    values ('placed', {access.account_id(user.id)}, (select name from {access.own_account(user)}),
      {terms.boat_name}, {stocked.id}, {terms.sail_copy}, {terms.match_copy})
    returning *
    """)))
}

fn start_order(staff: Staff<Text>, edit tx: Tx, id: Id<Orders>) -> Order {
  take_step(staff, edit tx, id, :start)
}

fn finish_order(staff: Staff<Text>, edit tx: Tx, id: Id<Orders>) -> Order {
  take_step(staff, edit tx, id, :finish)
}

fn collect_order(staff: Staff<Text>, edit tx: Tx, id: Id<Orders>) -> Order {
  take_step(staff, edit tx, id, :collect)
}

fn cancel_order(user: MaybeStaff<Text>, edit tx: Tx, id: Id<Orders>) -> Order {
  if user.staff is some(staff) { return take_step(staff, edit tx, id, :cancel) }

  // A customer's step never takes the sail out of the stock, as order.stet proves.
  orders = access.own_orders(user.caller)
  before = error.found(tx.find<Order>(orders, id))
  status = next_status(:cancel, :customer, before.status)
  save_status(edit tx, orders, id, status)
  Order { ..before, status }
}

fn reopen_order(staff: Staff<Text>, edit tx: Tx, id: Id<Orders>) -> Order {
  // No order is reopened unless its sail has passed the check.
  claim if succeeds { Terms.refusal_to_reopen returned none }

  orders = access.orders_for_staff(staff)
  before = error.found(tx.find<Order>(orders, id))
  status = next_status(:reopen, :staff, before.status)

  terms = before.terms.value
  stocked = sails.find_for_staff(staff, edit tx, terms.sail_id())
  if terms.refusal_to_reopen(stocked) is some(reason) { fail error.conflict(code: reason.code) }

  save_status(edit tx, orders, id, status)
  Order { ..before, status }
}

// Staff move an open order on, or cancel it. Either may take its sail out of the stock.
fn take_step(staff: Staff<Text>, edit tx: Tx, id: Id<Orders>, step: Step) -> Order {
  proved require step != :reopen  // That needs `reopen_order`'s check of the sail.

  orders = access.orders_for_staff(staff)
  before = error.found(tx.find<Order>(orders, id))
  status = next_status(step, :staff, before.status)
  save_status(edit tx, orders, id, status)

  terms = before.terms.value
  if order.sail_leaves_stock(before.status, status, terms.agreed_offer().kind) {
    tx.must_change("delete from {access.sails_for_staff(staff)} where id = {terms.sail_id()}")
  }

  Order { ..before, status }
}

fn next_status(step: Step, role: Role, status: Status) -> Status {
  order.status_after(step, role, status) else fail error.conflict(code: "wrong_status")
}

fn save_status(
  edit tx: Tx,
  orders: sql.Writable<Orders, sql.Everyone>,
  id: Id<Orders>,
  status: Status,
) {
  tx.must_change("update {orders} set status = {status} where id = {id}")
}
