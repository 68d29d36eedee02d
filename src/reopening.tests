// Reopening a cancelled order, through the real server. The model in orders.tests covers it too.
import keys
import tasks
import server/scenarios { kill, start, wait }
import ./scenes {
  add_boat_owner, add_sails_like_2, admin, boat, edges, listed_orders, matching_sails, open_loft,
  outcome, patch, place, raised_mm, rates_with, sail, send_step, stock, with_server,
}

with scenarios

with Keys, keys.KeyChecks = scenes.server_keys()

// ## What's reopened

test "staff reopen an order just as it was placed, whatever has become of the rates and the boat" {
  with_server(() => {
    (buyer, rival) = open_loft()
    placed = place(buyer, 1, 1, 71_316).body
    expect send_step(admin(), 1, "reopen") == "wrong_status"
    expect send_step(buyer, 1, "cancel") == "cancelled"
    for customer in [buyer, rival] { expect send_step(customer, 1, "reopen") == "403" }
    expect outcome(buyer.get("/orders/1")) == "cancelled" and stock(buyer).has((1, true))

    expect admin().put("/rates", rates_with("cut_cents", 7000)).int_at("cut_cents") == 7000
    expect buyer.get("/boats/1/matches/1").int_at("offer.quote.total_cents") == 72_316
    expect buyer.put("/boats/1", boat(name: "Fulmar", luff: "slides")).status() == 200
    reopened = admin().post("/orders/1/reopen", "")
    expect reopened.status() == 200 and reopened.body == placed
    expect send_step(admin(), 1, "reopen") == "wrong_status"

    expect buyer.get("/orders").body == "\{\"items\":[{placed}]}"
    expect listed_orders(buyer, "?status=placed") == [1]
    expect listed_orders(buyer, "?status=cancelled").is_empty()
    expect stock(buyer).has((1, false))
    expect matching_sails(buyer, 1) == [3, 2] and matching_sails(rival, 2) == [3, 2]

    expect send_step(buyer, 1, "cancel") == "cancelled" and buyer.delete("/boats/1").status() == 204
    keyed = admin().with_header("idempotency-key", "k")
    for _ in 0..2 { expect send_step(keyed, 1, "reopen") == "placed" }
    for step in ["start", "finish", "collect"] {
      expect admin().post("/orders/1/{step}", "").status() == 200
      expect send_step(admin(), 1, "reopen") == "wrong_status"
    }

    expect buyer.get("/sails/1").status() == 404
    kill()
    start([])
    expect buyer.get("/orders/1").body == placed.replace("placed", "collected")
  })
}

test "an order that was cancelled in work is reopened as `placed`, unless its sail left the stock" {
  with_server(() => {
    (_, rival) = open_loft()
    for (sail_id, total) in [(2, 50_000), (3, 41_200)] {
      id = place(rival, 2, sail_id, total).int_at("id")
      for step in ["start", "cancel"] { _ = send_step(admin(), id, step) }
    }

    expect send_step(admin(), 1, "reopen") == "placed"
    expect send_step(admin(), 2, "reopen") == "sail_gone"
    expect outcome(rival.get("/orders/2")) == "cancelled" and rival.get("/sails/3").status() == 404
  })
}

test "raising isn't work, so only a raised sail with new fittings is lost by cancelling in work" {
  with_server(() => {
    (buyer, low) = (add_boat_owner("Buyer", boat(luff: "slides")), edges(7990, 8540, 2995))
    for (id, luff, total) in [(1, "slides", 40_000), (2, "bolt_rope", 51_186)] {
      _ = admin().post("/sails", sail(low, luff: luff))
      expect outcome(place(buyer, 1, id, total)) == "placed"
      expect send_step(admin(), id, "start") == "in_work"
      expect send_step(admin(), id, "cancel") == "cancelled"
    }

    expect raised_mm(buyer.get("/boats/1/matches/1")) == 6
    expect admin().post("/orders/1/reopen", "").status() == 200

    for path in ["/sails/2", "/boats/1/matches/2"] { expect buyer.get(path).status() == 404 }
    expect send_step(admin(), 2, "reopen") == "sail_gone"
  })
}

test "a reopened order counts toward its customer's five, but isn't stopped by them" {
  with_server(() => {
    (_, rival) = open_loft()
    _ = place(rival, 2, 2, 50_000)
    expect send_step(rival, 1, "cancel") == "cancelled"
    add_sails_like_2(6)
    for sail_id in 5..=9 { expect outcome(place(rival, 2, sail_id, 50_000)) == "placed" }

    expect send_step(admin(), 1, "reopen") == "placed"
    expect listed_orders(rival, "?status=placed").size == 6
    for (id, then) in [(2, "too_many_orders"), (3, "placed")] {
      expect send_step(rival, id, "cancel") == "cancelled"
      expect outcome(place(rival, 2, 10, 50_000)) == then
    }
  })
}

// ## A sail that has gone, is held or has changed

test "an order isn't reopened while another holds its sail, or once that's sold or removed" {
  with_server(() => {
    (buyer, rival) = open_loft()
    for (id, total) in [(1, 71_316), (2, 50_000)] {
      _ = place(buyer, 1, id, total)
      expect send_step(buyer, id, "cancel") == "cancelled"
    }

    _ = place(rival, 2, 1, 71_316)
    for step in ["start", "finish", "collect"] {
      expect send_step(admin(), 1, "reopen") == "sail_taken"
      expect admin().post("/orders/3/{step}", "").status() == 200
    }

    expect send_step(admin(), 1, "reopen") == "sail_gone"

    expect admin().delete("/sails/2").status() == 204
    add_sails_like_2(1)
    expect send_step(admin(), 2, "reopen") == "sail_gone"
    expect listed_orders(buyer, "?status=cancelled") == [1, 2]
  })
}

test "any correction to its sail but a new name or price stops a reopening, until it's put back" {
  with_server(() => {
    (buyer, rival) = open_loft()
    placed = place(buyer, 1, 1, 71_316).body
    expect send_step(buyer, 1, "cancel") == "cancelled"

    lengths = edges(9000, 9657, 3500)
    harmless = sail(lengths, name: "Old main", price: 90_000)
    across_cut = patch([(1400, 3900), (1600, 3900), (1500, 4200)])
    at_tack = [(0, 0), (400, 0), (0, 600)]
    for changed in [
      sail(lengths, areas: [across_cut]),
      sail(lengths, areas: [patch(at_tack)]),
      sail(lengths, areas: [patch(at_tack, uncuttable: false)]),
      sail(lengths, areas: [patch([(0, 0), (400, 0), (0, 400)])]),
      sail(),  // This one needs no cut.
      sail(edges(9600, 10_400, 4000)),
      sail(lengths, head: "ring"),
      sail(edges(7000, 7826, 3500)),
      sail(lengths, luff: "hanks"),
      sail(lengths, cloth_gsm: 281),
      sail(lengths, sail_type: "main"),
    ] {
      expect admin().put("/sails/1", changed).status() == 200
      expect send_step(admin(), 1, "reopen") == "sail_changed"
      expect outcome(buyer.get("/orders/1")) == "cancelled"
      expect stock(buyer) == [(1, true), (2, true), (3, true), (4, true)]

      expect admin().put("/sails/1", harmless).status() == 200
      reopened = admin().post("/orders/1/reopen", "")
      expect reopened.status() == 200 and reopened.body == placed
      expect send_step(buyer, 1, "cancel") == "cancelled"
    }

    // A sail that's both corrected and held gets `sail_taken`.
    expect admin().put("/sails/1", sail(lengths, cloth_gsm: 281)).status() == 200
    _ = place(rival, 2, 1, 71_316)
    expect send_step(admin(), 1, "reopen") == "sail_taken"
    expect send_step(rival, 2, "cancel") == "cancelled"

    expect admin().put("/sails/1", harmless).status() == 200
    expect admin().post("/orders/1/reopen", "").body == placed
  })
}

test "an order isn't reopened to charge for a fitting that its sail now has" {
  with_server(() => {
    buyer = add_boat_owner("Buyer", boat(head: "headboard", luff: "slides"))
    _ = admin().post("/sails", sail(luff: "bolt_rope"))
    _ = place(buyer, 1, 1, 51_200)
    expect send_step(buyer, 1, "cancel") == "cancelled"

    _ = admin().put("/sails/1", sail())
    expect send_step(admin(), 1, "reopen") == "sail_changed"
    expect outcome(place(buyer, 1, 1, 40_000)) == "placed"
    expect send_step(admin(), 1, "reopen") == "sail_taken"
  })
}

test "renaming an area, or reordering the areas or their points, stops a reopening" {
  with_server(() => {
    buyer = add_boat_owner("Buyer")
    at_tack = [(0, 0), (400, 0), (0, 400)]
    a = patch(at_tack, name: "A")
    b = patch([(1000, 1000), (1200, 1000), (1000, 1200)], name: "B", uncuttable: false)
    _ = admin().post("/sails", sail(areas: [a, b]))
    expect outcome(place(buyer, 1, 1, 40_000)) == "placed"
    expect send_step(buyer, 1, "cancel") == "cancelled"

    for changed in [
      sail(areas: [b, a]),
      sail(areas: [patch(at_tack, name: "tack patch"), b]),
      sail(areas: [patch(at_tack.reversed(), name: "A"), b]),
    ] {
      expect admin().put("/sails/1", changed).status() == 200
      expect send_step(admin(), 1, "reopen") == "sail_changed"
    }

    expect admin().put("/sails/1", sail(areas: [a, b])).status() == 200
    expect admin().post("/orders/1/reopen", "").status() == 200
  })
}

test "reopening compares the sail's type with the order's copy, and not with the boat's" {
  with_server(() => {
    buyer = add_boat_owner("Buyer", boat(sail_type: "jib"))
    _ = admin().post("/sails", sail(sail_type: "jib"))
    expect outcome(place(buyer, 1, 1, 40_000)) == "placed"
    expect send_step(buyer, 1, "cancel") == "cancelled"

    expect buyer.put("/boats/1", boat(sail_type: "main")).status() == 200
    expect buyer.get("/boats/1/matches/1").text_at("reason") == "wrong_type"

    expect admin().put("/sails/1", sail()).status() == 200
    expect send_step(admin(), 1, "reopen") == "sail_changed"

    expect admin().put("/sails/1", sail(sail_type: "jib")).status() == 200
    expect admin().post("/orders/1/reopen", "").status() == 200
    expect buyer.get("/boats/1").text_at("sail_type") == "main"
  })
}

// ## Races and retries

test "when an order is reopened just as its sail is ordered, corrected or removed, only one succeeds" {
  set_time_limit(5m)
  (method, head_start) = (each("POST", "PUT", "DELETE"), each(0s, 1ms, 1s))
  with_server(() => {
    (buyer, rival) = open_loft()
    _ = place(buyer, 1, 2, 50_000)
    _ = send_step(buyer, 1, "cancel")
    (reopened, other) = simulate(
      only: [],
      () => tasks.all(
        () => send_step(admin(), 1, "reopen"),
        () => {
          wait(head_start)
          if method == "POST" { return place(rival, 2, 2, 50_000) }
          admin().call(method, "/sails/2", sail(edges(9000, 9657, 3500)))
        },
      ),
    )
    if reopened == "placed" {
      expect outcome(other) == "sail_taken"
    } else {
      expect (reopened, other.status()) == match method {
        "POST" => ("sail_taken", 201)
        "PUT" => ("sail_changed", 200)
        else => ("sail_gone", 204)
      }
    }

    expect outcome(buyer.get("/orders/1"))
      == if reopened == "placed" { "placed" } else { "cancelled" }
  })
}

test "a retry doesn't reopen an order that has been cancelled again" {
  with_server(() => {
    (buyer, _) = open_loft()
    _ = place(buyer, 1, 2, 50_000)
    _ = send_step(buyer, 1, "cancel")

    keyed = admin().with_header("idempotency-key", "k")
    _ = simulate(only: [:lost_reply], () => keyed.post("/orders/1/reopen", ""))
    expect send_step(keyed, 1, "reopen") == "placed"

    expect send_step(buyer, 1, "cancel") == "cancelled"
    expect send_step(keyed, 1, "reopen") == "placed"
    expect outcome(buyer.get("/orders/1")) == "cancelled"
  })
}
