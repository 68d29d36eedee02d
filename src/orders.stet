// The routes for orders. To a customer, anyone else's gets 404, as if it didn't exist.
import error
import format
import json { Json }
import sql { Row }
import server/db { Page, Tx }
import server/http { Created, MaybeStaff, SignedIn, Staff }
import server/owned
import server/row
import server/row_ids { Id }
import server/verbs { Verbs }
import ./access { Boats, Orders, Sails }
import ./boats { SavedBoat }
import ./order { Refusal, Seen, Status, Step, Terms }
import ./quote { Rates }
import ./sail { Fittings }
import ./sails { Stocked }
import ./shape { Edges }

pub fn add_routes(edit router: http.Router<Text>) {
  router.read("GET /orders", list_orders)
  router.read("GET /orders/:id", show_order)
  router.change("POST /orders", place_order)
  router.change("POST /orders/:id/start", start_order)
  router.change("POST /orders/:id/finish", finish_order)
  router.change("POST /orders/:id/collect", collect_order)
  router.change("POST /orders/:id/cancel", cancel_order)
  router.change("POST /orders/:id/reopen", reopen_order)
}

data Order is Json, Row {
  id: Id<Orders>,
  status: Status,
  customer_id: Int,
  customer_name: Text,
  terms: format.Flat<Terms>,
}

// The terms are in the order's own row, so a retry still gets them once the sail has left the
// stock.
Order is row_ids.Searchable { skip terms }

data Filter is http.Query { status: Status? }

fn list_orders(user: MaybeStaff<Text>, filter: Filter, paging: owned.Wanted<100>) -> Page<Order> {
  var orders = access.orders(user)
  if filter.status is some(status) { orders = orders.where("status = {status}") }
  db.page<Order>(orders, "id", paging.page())
}

fn show_order(user: MaybeStaff<Text>, id: Id<Orders>) -> Order {
  error.found(db.find<Order>(access.orders(user), id))
}

data NewOrder is Json {
  boat_id: Id<Boats>,
  sail_id: Id<Sails>,
  total_cents: Int,
  edges: Edges?,
  cloth_gsm: Int?,
  fittings: Fittings?,
}

// Everything is read through `tx`, so that it's all still true when the order is saved.
fn place_order(user: SignedIn<Text>, edit tx: Tx, new: NewOrder) -> Created<Order> {
  orders = access.own_orders(user)
  boat = error.found(tx.find<SavedBoat>(access.own_boats(user), new.boat_id)).boat
  stocked = error.found(tx.find<Stocked>(sails.with_availability(access.sails(user)), new.sail_id))
  rates = row.required(tx.one<Rates>("select * from {access.price_list(user)}"))
  placed = row.required(tx.one<Int>("select count(*) from {orders} where status = 'placed'"))

  NewOrder { total_cents, edges, cloth_gsm, fittings, .. } = new
  seen = Seen { total_cents, edges, cloth_gsm, fittings }
  terms = Terms(stocked, boat, rates, seen, already_placed: placed) catch Refusal(reason) {
    fail error.conflict(code: reason.code)
  }

  Created(row.required(tx.execute_one<Order>("""
    insert into {orders} (status, customer_id, customer_name, boat_name, sail_id, sail, offer)
    values ('placed', {access.account_id(user.id)}, (select name from {access.own_account(user)}),
      {terms.boat_name}, {stocked.id}, {terms.sail}, {terms.offer})
    returning *
    """)))
}

fn start_order(staff: Staff<Text>, edit tx: Tx, id: Id<Orders>) -> Order {
  take_step(staff, edit tx, access.orders_for_staff(staff), id, :start)
}

fn finish_order(staff: Staff<Text>, edit tx: Tx, id: Id<Orders>) -> Order {
  take_step(staff, edit tx, access.orders_for_staff(staff), id, :finish)
}

fn collect_order(staff: Staff<Text>, edit tx: Tx, id: Id<Orders>) -> Order {
  take_step(staff, edit tx, access.orders_for_staff(staff), id, :collect)
}

fn cancel_order(user: MaybeStaff<Text>, edit tx: Tx, id: Id<Orders>) -> Order {
  take_step(user.staff, edit tx, access.orders(user), id, :cancel)
}

fn reopen_order(staff: Staff<Text>, edit tx: Tx, id: Id<Orders>) -> Order {
  take_step(staff, edit tx, access.orders_for_staff(staff), id, :reopen)
}

// `staff` is none if the caller is a customer.
fn take_step(
  staff: Staff<Text>?,
  edit tx: Tx,
  orders: sql.Writable<Orders, sql.Everyone>,
  id: Id<Orders>,
  step: Step,
) -> Order {
  // No order is reopened unless its sail has passed the check.
  claim if succeeds and step == :reopen { Terms.refusal_to_reopen returned none }

  before = error.found(tx.find<Order>(orders, id))
  status = order.status_after(step, access.role_of(staff), before.status)
    else fail error.conflict(code: "wrong_status")

  ordered = before.terms.value.offer.value
  if step == :reopen {
    reopener = staff else panic("only staff reopen an order")
    stocked = sails.find_for_staff(reopener, edit tx, ordered.sail_id)
    if before.terms.value.refusal_to_reopen(stocked) is some(reason) {
      fail error.conflict(code: reason.code)
    }
  }

  tx.must_change("update {orders} set status = {status} where id = {id}")
  if order.sail_leaves_stock(before.status, status, ordered.offer.value.kind) {
    remover = staff else panic("a customer only cancels before the work starts")
    tx.must_change("delete from {access.sails_for_staff(remover)} where id = {ordered.sail_id}")
  }

  Order { ..before, status }
}
