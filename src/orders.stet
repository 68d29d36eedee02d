// The routes for orders. To a customer, anyone else's gets 404, as if it didn't exist.
import error
import format
import json { Json }
import sql { Row }
import server/db { Page, Tx }
import server/http { Created, MaybeStaff, SignedIn }
import server/owned
import server/row
import server/row_ids { Id }
import server/verbs { Verbs }
import ./access { Boats, Orders, Sails }
import ./boats { SavedBoat }
import ./order { Refusal, Status, Terms }
import ./quote { Rates }
import ./sails { Stocked }

pub fn add_routes(edit router: http.Router<Text>) {
  router.read("GET /orders", list_orders)
  router.read("GET /orders/:id", show_order)
  router.change("POST /orders", place_order)
}

data Order is Json, Row {
  id: Id<Orders>,
  status: Status,
  customer_id: Int,
  customer_name: Text,
  terms: format.Flat<Terms>,
}

// The terms are in the order's own row, so a retry still gets them once the sail has left the
// stock.
Order is row_ids.Searchable { skip terms }

data Filter is http.Query { status: Status? }

fn list_orders(user: MaybeStaff<Text>, filter: Filter, paging: owned.Wanted<100>) -> Page<Order> {
  var orders = access.orders(user)
  if filter.status is some(status) { orders = orders.where("status = {status}") }
  db.page<Order>(orders, "id", paging.page())
}

fn show_order(user: MaybeStaff<Text>, id: Id<Orders>) -> Order {
  error.found(db.find<Order>(access.orders(user), id))
}

data NewOrder is Json { boat_id: Id<Boats>, sail_id: Id<Sails>, total_cents: Int }

// Everything is read through `tx`, so that it's all still true when the order is saved.
fn place_order(user: SignedIn<Text>, edit tx: Tx, new: NewOrder) -> Created<Order> {
  orders = access.own_orders(user)
  boat = error.found(tx.find<SavedBoat>(access.own_boats(user), new.boat_id)).boat
  stocked = error.found(tx.find<Stocked>(sails.with_availability(access.sails(user)), new.sail_id))
  rates = row.required(tx.one<Rates>("select * from {access.price_list(user)}"))
  placed = row.required(tx.one<Int>("select count(*) from {orders} where status = 'placed'"))
  terms = Terms(
    stocked,
    boat,
    rates,
    new.total_cents,
    already_placed: placed,
  ) catch Refusal(reason) {
    fail error.conflict(code: reason.code)
  }

  Created(row.required(tx.execute_one<Order>("""
    insert into {orders} (status, customer_id, customer_name, boat_name, sail_id, sail, offer)
    values ('placed', {access.account_id(user.id)}, (select name from {access.own_account(user)}),
      {terms.boat_name}, {stocked.id}, {terms.sail}, {terms.offer})
    returning *
    """)))
}
