// These tests run the real server beside an empty database, on a simulated network and clock.
import server/access_test { Customer }
import server/request_search
import server/scenarios { TestClient, anonymous, kill, start }
import server/test_db
import server/two_worlds
import ./scenes {
  add_customer, add_staff, admin, boat, edges, is_saved, patch, place, rates_with, sail,
  with_server,
}

with scenarios

with Keys, keys.KeyChecks = scenes.server_keys()

test "the database refuses such a sail too" {
  with_server(() => {
    _ = admin().post("/sails", sail())
    with db.Pool = db.new_pool(), db.Db = test_db.of_scene() {
      db.transaction(tx => tx.execute(db.unchecked("update sail set leech_mm = 10999")))
      expect db.transaction(
        tx => tx.execute(db.unchecked("update sail set leech_mm = 11000"))
      ) fails _
    }

    expect admin().get("/sails/1").int_at("edges.leech_mm") == 10_999
  })
}

test "the database refuses a sail or a space that lies flat, whichever edge is the longest" {
  with_server(() => {
    _ = admin().post("/sails", sail())
    _ = add_customer("ann").post("/boats", boat())
    with db.Pool = db.new_pool(), db.Db = test_db.of_scene() {
      for longest in [7999, 8000] {
        for (luff, leech, foot) in [
          (longest, 5000, 3000),
          (3000, longest, 5000),
          (5000, 3000, longest),
        ] {
          expect is_saved("update sail set luff_mm = {luff}, leech_mm = {leech}, foot_mm = {foot}")
            == (longest == 7999)
          expect is_saved("update boat set luff_mm = {luff}, leech_mm = {leech}, foot_mm = {foot}")
            == (longest == 7999)
        }
      }
    }
  })
}

test "the stock, the boats and the rates outlast a restart" {
  with_server(() => {
    ann = add_customer("ann")
    _ = admin().post("/sails", sail(edges(9000, 9657, 3500)))
    _ = admin().put("/rates", rates_with("ring_cents", 4000))
    _ = ann.post("/boats", boat())

    kill()
    start([])
    expect ann.get("/boats/1/matches").int_at("items.0.quote.total_cents") == 71_816
  })
}

test "a sail that an earlier build saved with an area past its head is still matched and corrected" {
  with_server(() => {
    ann = add_customer("ann")
    _ = admin().post("/sails", sail(areas: [patch([(0, 7500), (100, 7500), (-25, 7777)])]))
    _ = ann.post("/boats", boat())
    with db.Pool = db.new_pool(), db.Db = test_db.of_scene() {
      db.transaction(
        tx => tx.execute(
          db.unchecked(
            "update sail set reinforced_areas = replace(reinforced_areas::text, '7777', '8130')::jsonb"
          )
        )
      )
    }

    expect ann.get("/sails").int_at("items.0.reinforced_areas.0.outline.2.y_mm") == 8130
    expect ann.get("/boats/1/matches").int_at("total") == 1
    expect admin().put("/sails/1", sail()).status() == 200
  })
}

test "the sails that fit a boat are listed, cheapest first, and the rest say why not" {
  with_server(() => {
    ann = add_customer("ann")
    _ = admin().post("/sails", sail(price: 50_000))
    _ = admin().post("/sails", sail(edges(4000, 4272, 1500)))
    _ = admin().post("/sails", sail(edges(7600, 8099, 2800), price: 30_000))
    path = "/boats/{ann.post("/boats", boat()).int_at("id")}/matches"

    listed = ann.get(path)
    expect listed.int_at("total") == 2 and listed.text_at("items.0.kind") == "direct"
    expect listed.int_at("items.0.sail_id") == 3 and listed.int_at("items.1.sail_id") == 1
    expect ann.get("{path}?offset=1&limit=1").json_at("items") == "[{listed.json_at("items.1")}]"
    expect ann.get("{path}?offset=9").int_at("items.size") == 0

    expect ann.get("{path}/3").json_at("offer") == listed.json_at("items.0")
    expect ann.get("{path}/2").body == `{"matches":false,"reason":"too_small"}`

    _ = admin().delete("/sails/3")
    expect ann.get(path).int_at("total") == 1 and ann.get("{path}/3").status() == 404
    expect add_customer("bo").get(path).status() == 404
  })
}

test "new fittings are quoted at today's rates" {
  with_server(() => {
    ann = add_customer("ann")
    _ = admin().post("/sails", sail())
    _ = ann.post("/boats", boat(head: "ring"))
    expect ann.get("/boats/1/matches").int_at("items.0.quote.total_cents") == 43_500

    _ = admin().put("/rates", rates_with("ring_cents", 4000))
    listed = ann.get("/boats/1/matches")
    expect listed.text_at("items.0.kind") == "new_fittings"
    expect listed.int_at("items.0.quote.price_cents") == 40_000
    expect listed.int_at("items.0.quote.alterations.size") == 1
    expect listed.int_at("items.0.quote.alterations.0.cost_cents") == 4000
    expect listed.int_at("items.0.quote.total_cents") == 44_000
  })
}

test "an oversized sail is listed with its cut, until staff mark an area that's in the way" {
  with_server(() => {
    (ann, oversized) = (add_customer("ann"), edges(9000, 9657, 3500))
    _ = admin().post("/sails", sail(oversized))
    _ = ann.post("/boats", boat())

    listed = ann.get("/boats/1/matches")
    expect listed.text_at("items.0.kind") == "recut"
    expect listed.text_at("items.0.cut.kept_corner") == "tack"
    expect listed.json_at("items.0.cut.from") == `{"edge":"foot","from_kept_corner_mm":3000}`
    expect listed.json_at("items.0.cut.to") == `{"edge":"luff","from_kept_corner_mm":8000}`
    expect listed.int_at("items.0.quote.total_cents") == 71_316

    _ = admin().put("/sails/1", sail(oversized, areas: [patch([(0, 8900), (3400, 0), (0, 0)])]))
    expect ann.get("/boats/1/matches").int_at("total") == 0
    expect ann.get("/boats/1/matches/1").text_at("reason") == "no_cut_fits"
  })
}

test "a stock of several batches is searched to its end" {
  with_server(() => {
    ann = add_customer("ann")
    for number in 0..401 { _ = admin().post("/sails", sail(price: 1000 - number)) }
    _ = ann.post("/boats", boat())

    listed = ann.get("/boats/1/matches")
    expect listed.int_at("total") == 401 and listed.int_at("items.size") == 50
    expect listed.int_at("items.0.sail_id") == 401
  })
}

test "matches that cost the same are in the order that they were recorded, across batches and pages" {
  with_server(() => {
    ann = add_customer("ann")

    // Every third costs less. The rest come to 71,316 cents, with a recut or without one.
    kinds = [sail(price: 71_315), sail(price: 71_316), sail(edges(9000, 9657, 3500))]
    for id in 1..=120 { _ = admin().post("/sails", kinds[id % 3]) }
    _ = ann.post("/boats", boat())

    // Postgres moves a row that's corrected, but it keeps its place here.
    expect admin().put("/sails/1", sail(name: "Nylon main", price: 71_316)).status() == 200

    var listed = List<Int>()
    for offset in 0..120 by 30 {
      page = ann.get("/boats/1/matches?limit=30&offset={offset}")
      for at in 0..page.int_at("items.size") { listed.push(page.int_at("items.{at}.sail_id")) }
    }

    ids = List.filled_by(120, at => at + 1)
    expect listed == ids.filter(id => id % 3 == 0) + ids.filter(id => id % 3 != 0)
  })
}

// The stock is everyone's, so it's there before either customer is.
fn with_stock(scene: fn()) {
  with_server(() => {
    for _ in 0..2 { _ = admin().post("/sails", sail()) }
    scene()
  })
}

// Staff record a sail, and the customer orders it for their first boat. Returns the order's path.
fn order_new_sail(staff: TestClient, customer: TestClient) -> Text {
  boat_id = customer.get("/boats").int_at("items.0.id")
  sail_id = staff.post("/sails", sail()).int_at("id")
  "/orders/{place(customer, boat_id, sail_id, 40_000).int_at("id")}"
}

// This leaves the same sails available as it found, or the other customer's matches would change.
fn set_up_customer(name: Str) -> Customer {
  (customer, clerk) = (add_customer(name), add_staff("clerk"))
  for _ in 0..2 { _ = customer.post("/boats", boat(name: name)) }

  collected = order_new_sail(clerk, customer)
  for step in ["start", "finish", "collect"] { _ = clerk.post("{collected}/{step}", "") }

  reopened = order_new_sail(clerk, customer)
  for step in ["cancel", "reopen"] { _ = clerk.post("{reopened}/{step}", "") }

  cancelled = customer.post("{reopened}/cancel", "")
  _ = clerk.delete("/sails/{cancelled.int_at("sail.id")}")
  _ = clerk.put("/sails/2", sail())
  _ = order_new_sail(clerk, customer)

  _ = customer.get("/sails")
  _ = customer.get("/orders?after={customer.get("/orders?limit=1").text_at("next")}")
  _ = customer.get("/boats?after={customer.get("/boats?limit=1").text_at("next")}")
  Customer {
    people: [customer],
    staff: [clerk],
    staff_only: [
      "/accounts/*",
      "POST PUT DELETE /sails/*",
      "PUT /rates",
      "/orders/:id/start",
      "/orders/:id/finish",
      "/orders/:id/collect",
      "/orders/:id/reopen",
    ],
    never_changes: [
      ([customer], "select * from sail"),
      ([customer], "select * from price_list"),
      ([customer], "select * from sail_order where status not in ('placed', 'cancelled')"),
      ([customer], "select id, name, role, token_hash::text from account"),
    ],
  }
}

// This finds each route by itself, and fails if one customer can see or change another's data.
test "each route keeps customers apart" {
  set_time_limit(5m)
  access_test.run(
    with_stock,
    set_up_customer,
    [
      :shared("/sails/*"),
      :shared("/rates"),
      :shared_input("GET /boats/:id/matches/:sail_id", "sail_id"),  // The stock is everyone's.
      :shared_input("POST /orders", "sail_id"),
    ],
    read_rows: test_db.rows,
  )
}

test "nothing that others are sent depends on a customer's boat" {
  set_time_limit(5m)
  two_worlds.run(with_stock, worlds => {
    (ann, bo) = (add_customer("ann"), add_customer("bo"))
    _ = bo.post("/boats", boat(name: "Tern"))
    _ = worlds.secretly_either(
      owner: ann,
      outsiders: [bo, add_staff("clerk"), anonymous()],
      () => ann.post("/boats", boat()),
      () => ann.post("/boats", boat(edges(5000, 5385, 2000), name: "Tern", min_cloth_gsm: 300)),
    )
  })
}

// Boats are numbered in one series, so a new one's id does tell how many there have been.
test "nor can they tell that she has one, unless they add their own" {
  set_time_limit(5m)
  two_worlds.run(
    with_stock,
    worlds => {
      (ann, bo) = (add_customer("ann"), add_customer("bo"))
      _ = bo.post("/boats", boat(name: "Tern"))
      outsiders: List<TestClient> = [bo, add_staff("clerk"), anonymous()]
      _ = worlds.secretly(owner: ann, outsiders, () => ann.post("/boats", boat()))
      worlds.also_get(["/boats?limit=1"])
    },
    except: ["POST /boats"],
  )
}

test "nothing tells a customer who else holds a sail" {
  set_time_limit(5m)
  two_worlds.run(with_stock, worlds => {
    (ann, bo, cy) = (add_customer("ann"), add_customer("bo"), add_customer("cy"))
    for customer in [ann, bo, cy] { _ = customer.post("/boats", boat(name: customer.name)) }
    _ = worlds.secretly_either(
      owner: ann,
      outsiders: [cy, anonymous()],
      () => place(ann, 1, 1, 40_000),
      () => place(bo, 2, 1, 40_000),
    )
    for sail_id in [1, 2] { _ = place(cy, 3, sail_id, 40_000) }
  })
}

fn set_up_with_staff(name: Str) -> Customer {
  customer = set_up_customer(name)
  Customer { people: customer.staff + customer.people }
}

// Each seed takes about 12 s, however few requests it's asked for.
type SearchSeed = u8 where it < 24

test "generated requests from staff and customers never get a 500" (seed: SearchSeed) {
  set_time_limit(5m)
  request_search.run(with_stock, seed, set_up_with_staff)
}
