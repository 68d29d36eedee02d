// These try every route of the real server, for what one customer can learn or change of another's.
import server/access_test { Customer }
import server/scenarios { TestClient, anonymous }
import server/test_db
import server/two_worlds
import ./scenes { add_customer, add_staff, admin, boat, edges, place, sail, with_server }

with scenarios

with Keys, keys.KeyChecks = scenes.server_keys()

// The stock is everyone's, so it's there before either customer is.
pub fn with_stock(scene: fn()) {
  with_server(() => {
    for _ in 0..2 { _ = admin().post("/sails", sail()) }
    scene()
  })
}

// Staff record a sail, and the customer orders it for their first boat. Returns the order's path.
fn order_new_sail(staff: TestClient, customer: TestClient) -> Text {
  boat_id = customer.get("/boats").int_at("items.0.id")
  sail_id = staff.post("/sails", sail()).int_at("id")
  "/orders/{place(customer, boat_id, sail_id, 40_000).int_at("id")}"
}

// This leaves the same sails available as it found, or the other customer's matches would change.
pub fn set_up_customer(name: Str) -> Customer {
  (customer, clerk) = (add_customer(name), add_staff("clerk"))
  for _ in 0..2 { _ = customer.post("/boats", boat(name: name)) }

  collected = order_new_sail(clerk, customer)
  for step in ["start", "finish", "collect"] { _ = clerk.post("{collected}/{step}", "") }

  reopened = order_new_sail(clerk, customer)
  for step in ["cancel", "reopen"] { _ = clerk.post("{reopened}/{step}", "") }

  cancelled = customer.post("{reopened}/cancel", "")
  _ = clerk.delete("/sails/{cancelled.int_at("sail.id")}")
  _ = clerk.put("/sails/2", sail())
  _ = order_new_sail(clerk, customer)

  _ = customer.get("/sails")
  _ = customer.get("/orders?after={customer.get("/orders?limit=1").text_at("next")}")
  _ = customer.get("/boats?after={customer.get("/boats?limit=1").text_at("next")}")
  Customer {
    people: [customer],
    staff: [clerk],
    staff_only: [
      "/accounts/*",
      "POST PUT DELETE /sails/*",
      "PUT /rates",
      "/orders/:id/start",
      "/orders/:id/finish",
      "/orders/:id/collect",
      "/orders/:id/reopen",
    ],
    never_changes: [
      ([customer], "select * from sail"),
      ([customer], "select * from price_list"),
      ([customer], "select * from sail_order where status not in ('placed', 'cancelled')"),
      ([customer], "select id, name, role, token_hash::text from account"),
    ],
  }
}

// This finds each route by itself, and fails if one customer can see or change another's data.
test "each route keeps customers apart" {
  set_time_limit(5m)
  access_test.run(
    with_stock,
    set_up_customer,
    [
      :shared("/sails/*"),
      :shared("/rates"),
      :shared_input("GET /boats/:id/matches/:sail_id", "sail_id"),  // The stock is everyone's.
      :shared_input("POST /orders", "sail_id"),
    ],
    read_rows: test_db.rows,
  )
}

test "nothing that others are sent depends on a customer's boat" {
  set_time_limit(5m)
  two_worlds.run(with_stock, worlds => {
    (ann, bo) = (add_customer("ann"), add_customer("bo"))
    _ = bo.post("/boats", boat(name: "Tern"))
    _ = worlds.secretly_either(
      owner: ann,
      outsiders: [bo, add_staff("clerk"), anonymous()],
      () => ann.post("/boats", boat()),
      () => ann.post("/boats", boat(edges(5000, 5385, 2000), name: "Tern", min_cloth_gsm: 300)),
    )
  })
}

// Boats are numbered in one series, so a new one's id does tell how many there have been.
test "nor can they tell that she has one, unless they add their own" {
  set_time_limit(5m)
  two_worlds.run(
    with_stock,
    worlds => {
      (ann, bo) = (add_customer("ann"), add_customer("bo"))
      _ = bo.post("/boats", boat(name: "Tern"))
      outsiders: List<TestClient> = [bo, add_staff("clerk"), anonymous()]
      _ = worlds.secretly(owner: ann, outsiders, () => ann.post("/boats", boat()))
      worlds.also_get(["/boats?limit=1"])
    },
    except: ["POST /boats"],
  )
}

test "nothing tells a customer who else holds a sail" {
  set_time_limit(5m)
  two_worlds.run(with_stock, worlds => {
    (ann, bo, cy) = (add_customer("ann"), add_customer("bo"), add_customer("cy"))
    for customer in [ann, bo, cy] { _ = customer.post("/boats", boat(name: customer.name)) }
    _ = worlds.secretly_either(
      owner: ann,
      outsiders: [cy, anonymous()],
      () => place(ann, 1, 1, 40_000),
      () => place(bo, 2, 1, 40_000),
    )
    for sail_id in [1, 2] { _ = place(cy, 3, sail_id, 40_000) }
  })
}
