// A sail loft's service, which matches used sails to boats. Any number of copies can share the
// database.
//
// This is what must never happen, and what stops it. The numbers are those of NOTES.md's rules.
//
// Sails and offers
// 1. A sail is stocked whose edges can't form a triangle. `shape.Edges` can't hold such lengths,
//    and the table has a constraint too. Nor can `sail.NewSail` hold an area well off its sail.
// 2. A recut sail goes outside its old outline, or its cut crosses an uncuttable area. Each cut has
//    to pass `Cut.applied_to`, and cut_safety.stet proves that it then does neither.
// 3. A quote differs from the sail's price plus its alterations. That's a claim on `quote.Quote`.
// 4. A sail is offered that doesn't fit or is of the other type, or with a cut when raising would
//    do, or with work left off its quote or wrongly priced, or it's turned down for a false reason.
//    Those are claims on `Offer.new`.
//
// Orders
// 5. A sail is promised or sold twice. The index `sail_is_promised_once` refuses that, and
//    test/two_copies.py races orders between two servers. A claim in order.stet keeps a sail that
//    was sold, or may have been altered, from going back on offer.
// 6. An order isn't the true offer, or differs from what its customer sent. Those are claims on
//    `order.Terms.new`, whose inputs are read in the transaction that saves the order. Afterwards,
//    database.stet's rules let only its status change, refuse to remove it, and refuse to correct
//    or remove the sail that it holds.
// 7. An order is reopened for a sail that has gone, or that differs from the order's copy in more
//    than its name and price. That's a claim on `Terms.refusal_to_reopen`, whose sail is read in
//    the transaction that reopens the order.
//
// Access
// 8. A customer changes the stock or the rates, or reaches another's boat. A statement can only
//    name a table through access.stet, the claims below cover every route, and access.tests tries
//    each.
// 9. A customer reopens an order, or sees or changes another's. The claims below keep reopening to
//    staff, a customer only reaches orders by `access.own_orders`, and access.tests tries each
//    route.
// 10. Anything but the current ADMIN_TOKEN signs in as account 1, or a token works after it's been
//    ended or replaced. `access.sign_in` has a claim against the first, and reads an account's one
//    hash afresh. Each change of a token calls `access.refuse_if_locked_out`, so staff whose own
//    has ended can't get another by a request that was on its way. accounts.tests races the two.
// 11. An account can sign in without the list showing it. The list reads the same hash as sign-in
//    does, and accounts.tests compares both with a model.
//
// Nor may sails with many uncuttable areas make every customer's matches time out.
// test/large_loft.py checks that the search's time grows only in step with them.

import cores
import keys
import settings
import system
import server/config
import server/db { Db, Tx }
import server/http
import server/owned
import server/tables
import ./access { Role }
import ./accounts
import ./boats
import ./database
import ./matches
import ./orders
import ./rates
import ./sails

// Staff outrank customers, and the server lets only their rank into a staff route.
claim before http.serve(_, _, served, _, _, _) {
  served.staff_role == Int(Role.staff) and Int(Role.customer) < Int(Role.staff)
}

// The stock, the rates and the orders are only reached through these. Those that can write take a
// `Staff`, apart from `own_orders`.
claim never uses tables.Shared.rows except [
  access.sails,
  access.sails_for_staff,
  access.price_list,
  access.price_list_for_staff,
  access.own_orders,
  access.orders_for_staff,
  access.holds,
]

// Being staff opens no owned table but the accounts, so boats are only reached as their owner.
claim never uses owned.Whole.for_staff except [access.accounts_for_staff]

fn add_routes(edit router: http.Router<Text>) {
  // Only the health check is public. A customer can only change boats, and place or cancel orders.
  claim before http.Router.adds(_, route, _) {
    is_signed_in = route.entry is :credential | :maybe_staff
    route.entry is :staff
      or is_signed_in and not route.writes
      or is_signed_in and ["POST /boats", "PUT /boats/:id", "DELETE /boats/:id"].has(route.text)
      or is_signed_in and ["POST /orders", "POST /orders/:id/cancel"].has(route.text)
      or route.text == "GET /healthz" and not route.writes
  }

  // Only staff read the accounts.
  claim before http.Router.adds(_, route, _) {
    route.entry is :staff or not route.text.starts_with("GET /accounts")
  }

  accounts.add_routes(edit router)
  sails.add_routes(edit router)
  boats.add_routes(edit router)
  rates.add_routes(edit router)
  matches.add_routes(edit router)
  orders.add_routes(edit router)
  router.health("/healthz", () => true)
}

// HOSTS lists the names that the server answers to, and DATABASE_URL names the database.
fn main() {
  system.private_file_modes()  // so that this machine's other users can't read what it saves
  host = settings.host("HOST") else "127.0.0.1"
  port = settings.port("PORT") else 8080
  admin_token = Keys.get("ADMIN_TOKEN") else fail config.invalid("ADMIN_TOKEN", "it isn't set")
  if not keys.has_min_size(admin_token, 16) {
    fail config.invalid("ADMIN_TOKEN", "it's under 16 bytes, so it could be guessed")
  }

  http_config = http.Config { max_body: 65_536, staff_role: Int(Role.staff) }

  // Check the settings first, since a migration can't be undone.
  http_config.validate(host)

  // Transactions behave as if they ran one at a time, across all copies of the server. So what a
  // handler has checked is still true when it commits.
  var opened = db.open_from_settings(db.all_serializable())
  opened.migrate<database.Migrations>()

  // Up to four cores serve requests. They share what's created above, and the database's
  // connections. Each has its own copy of anything that's created inside this call.
  cores.each(config.core_count(port), _ => {
    with Db = opened {
      http.serve(
        host,
        port,
        http_config,
        request => access.sign_in(request, admin_token),
        http.json_errors,
        add_routes,
      )
    }
  })
}
