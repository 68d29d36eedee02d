// Orders and their steps, through the real server. Reopening has its own tests, in reopening.tests.
import keys
import tasks
import server/scenarios { TestClient, anonymous, kill, start, wait }
import ./scenes {
  add_boat_owner, add_customer, add_sails_like_2, add_staff, admin, boat, edges, ints_in,
  listed_orders, matching_sails, open_loft, outcome, place, raised_mm, rates_with, sail, send_step,
  stock, with_server,
}

with scenarios

with Keys, keys.KeyChecks = scenes.server_keys()

// ## Placing an order

test "an order is refused unless it's for one's own boat and a sail that matches, at its quote" {
  with_server(() => {
    (buyer, rival) = open_loft()
    for total in [71_315, 71_317, 0, -71_316, Int.max_value()] {
      expect outcome(place(buyer, 1, 1, total)) == "quote_changed"
    }

    for total in [10_000, 1] { expect outcome(place(buyer, 1, 4, total)) == "no_match" }

    expect place(buyer, 1, 99, 71_316).status() == 404
    expect place(buyer, 2, 1, 71_316).status() == 404
    expect place(admin(), 1, 1, 71_316).status() == 404
    expect place(anonymous(), 1, 1, 71_316).status() == 401
    expect buyer.post("/orders", `{"boat_id": 1, "sail_id": 1}`).status() == 400
    expect buyer.post("/orders", `{}`).text_at("field") == "boat_id"

    expect listed_orders(admin()).is_empty()
    expect matching_sails(buyer, 1) == [3, 2, 1] and matching_sails(rival, 2) == [3, 2, 1]
  })
}

test "an order has the sail and the offer that its customer was shown, and holds the sail" {
  with_server(() => {
    (buyer, rival) = open_loft()
    offer = buyer.get("/boats/1/matches").json_at("items.2")
    shown = buyer.get("/sails/1").body.replace(`,"available":true`, "")

    keyed = buyer.with_header("idempotency-key", "k")
    placed = place(keyed, 1, 1, 71_316)
    expect placed.status() == 201
    expect placed.body
      == `{"id":1,"status":"placed","customer_id":2,"customer_name":"Buyer",`
        + "\"boat_name\":\"Petrel\",\"sail\":{shown},\"offer\":{offer}}"
    expect placed.int_at("sail.edges.luff_mm") == 9000
    for at, cents in [18_816, 9000, 3500] {
      expect placed.int_at("offer.quote.alterations.{at}.cost_cents") == cents
    }

    expect place(keyed, 1, 1, 71_316).body == placed.body
    expect outcome(place(buyer, 1, 1, 71_316)) == "sail_taken"
    expect outcome(place(rival, 2, 1, 1)) == "sail_taken"
    expect place(rival, 1, 1, 71_316).status() == 404
    expect stock(rival) == [(1, false), (2, true), (3, true), (4, true)]
    expect rival.get("/sails/1").body.replace(`,"available":false`, "") == shown
  })
}

test "a raised sail may need new fittings, and its order keeps how far it's raised" {
  with_server(() => {
    buyer = add_boat_owner("Buyer", boat(head: "headboard", luff: "slides"))
    _ = admin().post("/sails", sail(edges(7990, 8540, 2995), luff: "bolt_rope"))
    found = buyer.get("/boats/1/matches/1")
    expect found.text_at("offer.kind") == "new_fittings" and raised_mm(found) == 6

    expect outcome(place(buyer, 1, 1, 51_186)) == "placed"
    expect send_step(buyer, 1, "cancel") == "cancelled"
    expect send_step(admin(), 1, "reopen") == "placed"
    kill()
    start([])
    expect buyer.get("/orders/1").json_at("offer") == found.json_at("offer")
  })
}

test "a quote that's over the highest price of a sail can be ordered" {
  with_server(() => {
    (buyer, _) = open_loft()
    _ = admin().put("/sails/1", sail(edges(9000, 9657, 3500), price: 100_000_000))
    expect outcome(place(buyer, 1, 1, 100_031_316)) == "placed"
  })
}

test "a sail that's corrected after it was shown isn't sold as it was, even at the same total" {
  with_server(() => {
    buyer = add_boat_owner("Buyer", boat(head: "headboard", luff: "slides"))
    _ = admin().post("/sails", sail())
    shown = buyer.get("/boats/1/matches/1")
    (lengths, fittings) = (shown.json_at("offer.edges"), shown.json_at("offer.fittings"))
    cloth_gsm = 280

    for corrected in [
      sail(edges(6800, 7262, 2550)),
      sail(cloth_gsm: 150),
      sail(tack: "webbing_loop"),
    ] {
      expect admin().put("/sails/1", corrected).status() == 200
      expect buyer.get("/boats/1/matches/1").int_at("offer.quote.total_cents") == 40_000
      expect outcome(place(buyer, 1, 1, 40_000, lengths, cloth_gsm, fittings)) == "quote_changed"
      expect listed_orders(admin()).is_empty() and stock(buyer) == [(1, true)]
    }

    _ = admin().put("/sails/1", sail(name: "Old main"))
    expect outcome(place(buyer, 1, 1, 40_000, lengths, cloth_gsm, fittings)) == "placed"
  })
}

test "an order's edges are the finished sail's, and it sends each part whole or not at all" {
  with_server(() => {
    buyer = add_boat_owner("Buyer", boat(head: "headboard", luff: "slides"))
    _ = admin().post("/sails", sail(edges(9000, 9657, 3500)))
    expect outcome(place(buyer, 1, 1, 71_316, lengths: edges(9000, 9657, 3500))) == "quote_changed"
    expect outcome(place(buyer, 1, 1, 71_316, cloth_gsm: 0)) == "quote_changed"

    expect outcome(place(buyer, 1, 1, 71_316, lengths: `{"luff_mm": 8000}`)) == "400"
    expect outcome(place(buyer, 1, 1, 71_316, lengths: edges(8000, 5000, 3000))) == "400"
    expect outcome(place(buyer, 1, 1, 71_316, fittings: `{"luff": "slides"}`)) == "400"

    expect outcome(place(buyer, 1, 1, 71_316, lengths: edges(8000, 8544, 3000))) == "placed"
    expect send_step(buyer, 1, "cancel") == "cancelled"
    expect outcome(place(buyer, 1, 1, 71_316)) == "placed"
  })
}

test "an order's fittings are the finished sail's, and a null counts as left out" {
  with_server(() => {
    buyer = add_boat_owner("Buyer", boat(luff: "hanks"))
    for _ in 0..2 { _ = admin().post("/sails", sail()) }
    shown = buyer.get("/boats/1/matches/1")
    expect shown.int_at("offer.quote.total_cents") == 49_600
    expect shown.text_at("offer.fittings.luff") == "hanks"

    with_slides = buyer.get("/sails/1").json_at("fittings")
    expect outcome(place(buyer, 1, 1, 49_600, fittings: with_slides)) == "quote_changed"
    expect outcome(place(buyer, 1, 1, 49_600, cloth_gsm: -1)) == "quote_changed"
    expect place(buyer, 1, 1, 49_600, fittings: shown.json_at("offer.fittings")).status() == 201

    with_nulls = """
      \{"boat_id": 1, "sail_id": 2, "total_cents": 49600,
        "edges": null, "cloth_gsm": null, "fittings": null}
      """
    expect buyer.post("/orders", with_nulls).status() == 201
  })
}

test "a held sail is in nobody's matches, and can't be corrected or removed" {
  with_server(() => {
    (buyer, rival) = open_loft()
    _ = place(buyer, 1, 1, 71_316)
    expect matching_sails(buyer, 1) == [3, 2] and matching_sails(rival, 2) == [3, 2]

    // Its cloth is too light for boat 3 as well.
    _ = rival.post("/boats", boat(min_cloth_gsm: 300))
    for (customer, boat_id) in [(buyer, 1), (rival, 2), (rival, 3)] {
      expect customer.get("/boats/{boat_id}/matches/1").body == `{"matches":false,"reason":"taken"}`
      expect outcome(place(customer, boat_id, 1, 71_316)) == "sail_taken"
    }

    before = admin().get("/sails").body
    expect outcome(admin().put("/sails/1", sail())) == "sail_taken"
    expect outcome(admin().put("/sails/1", sail(edges(9000, 9657, 3500)))) == "sail_taken"
    expect outcome(admin().delete("/sails/1")) == "sail_taken"
    expect admin().get("/sails").body == before
  })
}

test "only orders that are still placed count toward the five, and a filtered list is paged" {
  with_server(() => {
    (buyer, _) = open_loft()
    add_sails_like_2(5)
    for sail_id in 5..=9 { expect outcome(place(buyer, 1, sail_id, 50_000)) == "placed" }

    expect outcome(place(buyer, 1, 5, 50_000)) == "sail_taken"
    expect outcome(place(buyer, 1, 4, 10_000)) == "no_match"
    expect outcome(place(buyer, 1, 2, 49_999)) == "quote_changed"
    expect outcome(place(buyer, 1, 2, 50_000)) == "too_many_orders"
    expect send_step(admin(), 1, "start") == "in_work"
    expect outcome(place(buyer, 1, 2, 50_000)) == "placed"

    path = "/orders?status=placed&limit=2"
    for reader in [buyer, admin()] {
      first = reader.get(path)
      second = reader.get("{path}&after={first.text_at("next")}")
      third = reader.get("{path}&after={second.text_at("next")}")
      expect ints_in(first, "sail.id") == [6, 7] and ints_in(second, "sail.id") == [8, 9]
      expect ints_in(third, "sail.id") == [2] and not third.body.contains(`"next"`)
    }
  })
}

// ## Who may see and change one

test "staff see every order, and to a customer another's is just like one that doesn't exist" {
  with_server(() => {
    (buyer, rival) = open_loft()
    placed = place(buyer, 1, 1, 71_316).body
    for reader in [buyer, admin(), add_staff("clerk")] {
      expect reader.get("/orders/1").body == placed
      expect reader.get("/orders").body == "\{\"items\":[{placed}]}"
    }

    expect admin().get("/boats/1").status() == 404
    for path in ["/orders", "/orders/1"] { expect anonymous().get(path).status() == 401 }

    hidden = rival.get("/orders/1")
    expect hidden.status() == 404 and hidden.body == rival.get("/orders/999").body
    expect listed_orders(rival).is_empty()

    _ = place(rival, 2, 2, 50_000)
    for query in ["", "?status=placed"] {
      expect listed_orders(buyer, query) == [1] and listed_orders(rival, query) == [2]
      expect listed_orders(admin(), query) == [1, 2]
    }

    expect listed_orders(admin(), "?status=ready").is_empty()
    for bad in ["status=lost", "limit=101"] { expect admin().get("/orders?{bad}").status() == 400 }
  })
}

test "a customer can't cancel another's order, or take any other step whatever the id" {
  with_server(() => {
    (buyer, rival) = open_loft()
    placed = place(buyer, 1, 1, 71_316).body
    for step in ["start", "finish", "collect", "reopen"] {
      for (caller, status) in [(buyer, 403), (rival, 403), (anonymous(), 401)] {
        for id in ["1", "999", "-1", "mine"] {
          expect caller.post("/orders/{id}/{step}", "").status() == status
        }
      }

      expect send_step(admin(), 999, step) == "404"
    }

    missing = admin().post("/orders/999/cancel", "")
    expect missing.status() == 404 and rival.post("/orders/1/cancel", "").body == missing.body
    expect send_step(rival, 1, "cancel") == "404" and buyer.get("/orders/1").body == placed

    expect send_step(admin(), 1, "start") == "in_work" and send_step(rival, 1, "cancel") == "404"
  })
}

// ## Its steps

test "a sail is ordered, cancelled, ordered at a new price and collected, and both orders stay as they were" {
  with_server(() => {
    (buyer, rival) = open_loft()
    first = place(buyer, 1, 1, 71_316)
    expect admin().put("/rates", rates_with("cut_cents", 7000)).int_at("cut_cents") == 7000
    expect buyer.put("/boats/1", boat(name: "Fulmar", luff: "slides")).status() == 200
    expect buyer.get("/orders/1").body == first.body

    expect send_step(buyer, 1, "cancel") == "cancelled"
    expect send_step(buyer, 1, "cancel") == "wrong_status"
    expect stock(rival).has((1, true))
    for (customer, boat_id) in [(buyer, 1), (rival, 2)] {
      expect customer.get("/boats/{boat_id}/matches").int_at("items.2.quote.total_cents") == 72_316
    }

    expect outcome(place(rival, 2, 1, 71_316)) == "quote_changed"
    second = place(rival, 2, 1, 72_316)
    expect second.status() == 201 and second.int_at("offer.quote.total_cents") == 72_316

    expect rival.delete("/boats/2").status() == 204
    for step in ["finish", "collect"] { expect send_step(admin(), 2, step) == "wrong_status" }
    expect send_step(admin(), 2, "start") == "in_work"
    expect send_step(rival, 2, "cancel") == "wrong_status"
    expect send_step(admin(), 2, "finish") == "ready"
    expect send_step(admin(), 2, "collect") == "collected"
    expect send_step(admin(), 2, "cancel") == "wrong_status"
    expect buyer.get("/sails/1").status() == 404 and place(buyer, 1, 1, 72_316).status() == 404

    kill()
    start([])
    expect buyer.get("/orders/1").body == first.body.replace("placed", "cancelled")
    expect rival.get("/orders/2").body == second.body.replace("placed", "collected")
    expect listed_orders(admin(), "?status=collected") == [2]
    expect listed_orders(buyer, "?status=collected").is_empty()
  })
}

test "once work has started, cancelling puts a sail back on offer only if it needed none" {
  is_finished = each(false, true)
  with_server(() => {
    (buyer, _) = open_loft()
    for (id, total) in [(1, 71_316), (2, 50_000), (3, 41_200)] {
      expect place(buyer, 1, id, total).int_at("id") == id
      expect send_step(admin(), id, "start") == "in_work"
      if is_finished { expect send_step(admin(), id, "finish") == "ready" }
      expect stock(buyer).has((id, false))
      expect send_step(admin(), id, "cancel") == "cancelled"
    }

    expect stock(buyer) == [(2, true), (4, true)] and matching_sails(buyer, 1) == [2]
    expect buyer.get("/sails/3").status() == 404
    expect buyer.get("/orders/3").text_at("sail.fittings.luff") == "bolt_rope"
  })
}

// ## Races and retries

test "when a sail is ordered just as staff correct or remove it, only one of them succeeds" {
  set_time_limit(5m)

  // An order sends more statements, so it only wins with a head start.
  (method, head_start) = (each("PUT", "DELETE"), each(0s, 1ms, 5ms, 1s))
  with_server(() => {
    (buyer, _) = open_loft()
    (placed, changed) = simulate(
      only: [],
      () => tasks.all(
        () => place(buyer, 1, 2, 50_000),
        () => {
          wait(head_start)
          admin().call(method, "/sails/2", sail(price: 60_000))
        },
      ),
    )
    if placed.status() == 201 {
      expect outcome(changed) == "sail_taken"
      expect buyer.get("/sails/2").int_at("price_cents") == 50_000
    } else if method == "PUT" {
      expect outcome(placed) == "quote_changed" and changed.status() == 200
    } else {
      expect placed.status() == 404 and changed.status() == 204
    }
  })
}

test "when ten customers order one sail at once, one of them gets it" {
  with_server(() => {
    add_sails_like_2(1)
    customers = List.filled_by(10, at => add_customer("customer {at}"))
    for customer in customers { _ = customer.post("/boats", boat(luff: "slides")) }

    outcomes = tasks.map_index(10, at => outcome(place(customers[at], at + 1, 1, 50_000)))
    expect outcomes.filter(got => got != "sail_taken") == ["placed"]
    expect listed_orders(admin()).size == 1
  })
}

test "when a customer orders two sails at once, only one gets the last of their five places" {
  with_server(() => {
    (buyer, rival) = open_loft()
    add_sails_like_2(6)
    for sail_id in 5..=8 { expect outcome(place(buyer, 1, sail_id, 50_000)) == "placed" }

    outcomes = tasks.map_index(2, at => outcome(place(buyer, 1, 9 + at, 50_000)))
    expect outcomes.sorted() == ["placed", "too_many_orders"]

    // Staff see those five, but they don't count against them.
    _ = admin().post("/boats", boat())
    expect outcome(place(admin(), 3, 2, 50_000)) == "placed"
    expect outcome(place(rival, 2, 3, 41_200)) == "placed"
  })
}

test "when a customer cancels just as staff start the work, only one of them succeeds" {
  set_time_limit(5m)
  with_server(() => {
    (buyer, _) = open_loft()
    _ = place(buyer, 1, 1, 71_316)
    (cancelled, started) = simulate(
      only: [],
      () => tasks.all(() => send_step(buyer, 1, "cancel"), () => send_step(admin(), 1, "start")),
    )
    status = outcome(buyer.get("/orders/1"))
    expect [cancelled, started].filter(got => got != "wrong_status") == [status]
    expect stock(buyer).has((1, status == "cancelled"))
  })
}

test "a retry gets the order, and not `sail_taken`, even if a reply is lost" {
  with_server(() => {
    buyer = open_loft().0.with_header("idempotency-key", "k")
    _ = simulate(only: [:lost_reply], () => place(buyer, 1, 2, 50_000))
    expect outcome(place(buyer, 1, 2, 50_000)) == "placed"
    expect listed_orders(admin()).size == 1
  })
}

test "a retry gets its first reply even after the boat and the sail have gone" {
  with_server(() => {
    (buyer, rival) = open_loft()
    (keyed, staff) =
      (buyer.with_header("idempotency-key", "k"), admin().with_header("idempotency-key", "k"))
    placed = place(keyed, 1, 2, 50_000).body
    expect buyer.delete("/boats/1").status() == 204
    for step in ["start", "finish"] { _ = send_step(admin(), 1, step) }
    for _ in 0..2 { expect send_step(staff, 1, "collect") == "collected" }

    expect place(keyed, 1, 2, 50_000).body == placed
    expect outcome(place(keyed, 1, 3, 41_200)) == "key_reused"
    expect place(rival.with_header("idempotency-key", "k"), 1, 2, 50_000).status() == 404
  })
}

// ## A plain model

// Buyer, Rival and the admin, who have boats 1, 2 and 3.
type Person = Int where 0 <= it <= 2
type SailId = Int where 1 <= it <= 4
type Action = order_sail(Person, SailId) | step(Person, which: u8, order.Step) | remove_sail(SailId)
type Actions = List<Action> where it.size <= 16

const quoted_totals = [71_316, 50_000, 41_200, 10_000]

// This follows README.md's rules for orders and the stock, and calls none of the code that it
// checks.
data ModelOrder { id: Int, customer: Person, sail_id: Int, status: Text }
data ModelLoft { people: List<TestClient>, sail_ids: List<Int>, orders: List<ModelOrder> = [] }

fn ModelLoft.is_held(self, sail_id: Int) -> Bool {
  @orders.any(made => made.sail_id == sail_id and ["placed", "in_work", "ready"].has(made.status))
}

fn ModelLoft.refusal_for(self, sail_id: Int) -> Str? {
  if not @sail_ids.has(sail_id) { "404" } else if @is_held(sail_id) { "sail_taken" } else { none }
}

fn ModelLoft.order_sail(edit self, customer: Person, sail_id: SailId) {
  reply = place(@people[customer], customer + 1, sail_id, quoted_totals[sail_id - 1])
  expect outcome(reply)
    == (@refusal_for(sail_id) else if sail_id == 4 { "no_match" } else { "placed" })
  if reply.status() == 201 {
    @orders.push(ModelOrder { id: reply.int_at("id"), customer, sail_id, status: "placed" })
  }
}

fn ModelOrder.outcome_of(self, sender: Person, step: order.Step, loft: ModelLoft) -> Str {
  is_staff = sender == 2
  match step {
    :start | :finish | :collect | :reopen if not is_staff => "403"
    :cancel if not is_staff and sender != @customer => "404"
    :start if @status == "placed" => "in_work"
    :finish if @status == "in_work" => "ready"
    :collect if @status == "ready" => "collected"
    :cancel if @status == "placed" or is_staff and ["in_work", "ready"].has(@status) => "cancelled"
    :reopen if @status != "cancelled" => "wrong_status"
    :reopen if not loft.sail_ids.has(@sail_id) => "sail_gone"
    :reopen => if loft.is_held(@sail_id) { "sail_taken" } else { "placed" }
    else => "wrong_status"
  }
}

fn ModelLoft.step(edit self, sender: Person, at: Int, step: order.Step) {
  before = @orders[at]
  got = send_step(@people[sender], before.id, step.name)
  expect got == before.outcome_of(sender, step, self)
  if ["403", "404", "wrong_status", "sail_gone", "sail_taken"].has(got) { return }

  @orders[at].status = got
  is_direct = before.sail_id == 2
  if got == "collected" or got == "cancelled" and not (before.status == "placed" or is_direct) {
    @sail_ids.retain(id => id != before.sail_id)
  }
}

fn ModelLoft.remove_sail(edit self, sail_id: SailId) {
  got = outcome(admin().delete("/sails/{sail_id}"))
  expect got == (@refusal_for(sail_id) else "204")
  if got == "204" { @sail_ids.retain(id => id != sail_id) }
}

fn ModelLoft.compare_with_server(self) {
  for person, client in @people {
    expect stock(client) == @sail_ids.map(id => (id, not @is_held(id)))
    expect matching_sails(client, person + 1) == [3, 2, 1].filter(id => @refusal_for(id) is none)

    visible = @orders.filter(made => person == 2 or made.customer == person)
    listed = client.get("/orders")
    expect ints_in(listed, "id") == visible.map(made => made.id)
    for at, made in visible { expect listed.text_at("items.{at}.status") == made.status }
  }
}

test "orders, their steps and the stock agree with a plain model" (actions: Actions) {
  set_time_limit(5m)
  with_server(() => {
    (buyer, rival) = open_loft()
    _ = admin().post("/boats", boat(name: "Launch", luff: "slides"))
    var model = ModelLoft { people: [buyer, rival, admin()], sail_ids: [1, 2, 3, 4] }

    // Chance seldom gets an order as far as `ready`, so it starts with one at each stage.
    for at in 0..3 {
      model.order_sail(at % 2, at + 1)
      for step in order.Step.all[..at] { model.step(2, at, step) }
    }

    // It also has a cancelled one, whose sail has been ordered again.
    model.step(0, 0, :cancel)
    model.order_sail(1, 1)

    for action in actions {
      match action {
        :order_sail(customer, sail_id) => model.order_sail(customer, sail_id)
        :step(sender, which, step) => model.step(sender, Int(which) % model.orders.size, step)
        :remove_sail(sail_id) => model.remove_sail(sail_id)
      }

      model.compare_with_server()
    }
  })
}
