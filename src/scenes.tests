// The helpers that the tests of routes share. Those tests run the real server beside an empty
// database, on a simulated network and clock.
import json { Json }
import keys { FakeKeys }
import server/db { Schema }
import server/scenarios { Reply, TestClient, as_user }
import server/test_db
import ./database
import ./main

// ## The server and its clients

const admin_token: Str = "the admin's token for tests"

// The test database accepts any client, so its password is empty.
pub fn server_keys() -> FakeKeys {
  FakeKeys.with_keys([("DATABASE_URL", "".bytes), ("ADMIN_TOKEN", admin_token.bytes)])
}

pub fn with_server(scene: fn()) { test_db.run(main.main, database.Migrations.steps, scene) }

pub fn with_token(name: Str, token: Str) -> TestClient {
  as_user(name).with_header("authorization", "Bearer {token}")
}

pub fn admin() -> TestClient { with_token("admin", admin_token) }

pub fn account(name: Str, role: Str) -> Text {
  json.object().text("name", name).text("role", role).finish()
}

pub fn add_account(name: Str, role: Str, added_by: TestClient = admin()) -> TestClient {
  id = added_by.post("/accounts", account(name, role)).int_at("id")
  with_token(name, added_by.post("/accounts/{id}/token", "").text_at("token"))
}

pub fn add_customer(name: Str) -> TestClient { add_account(name, "customer") }

pub fn add_staff(name: Str) -> TestClient { add_account(name, "staff") }

// Adds a customer, who enters that boat.
pub fn add_boat_owner(name: Str, owned_boat: Str = boat()) -> TestClient {
  customer = add_customer(name)
  expect customer.post("/boats", owned_boat).status() == 201
  customer
}

// ## Requests

pub fn edges(luff: Int, leech: Int, foot: Int) -> Text {
  json.object().int("luff_mm", luff).int("leech_mm", leech).int("foot_mm", foot).finish()
}

// Each value is JSON, and a member whose value is none is left out.
fn object_of(members: [(Str, Text?)]) -> Text {
  var object = json.object()
  for (name, value) in members {
    if value is some(given) { object = object.raw(name, given) }
  }

  object.finish()
}

fn encoded<T: Json>(value: T?) -> Text? { json.encode(try value) }

pub fn sail(
  lengths: Str = edges(8000, 8544, 3000),
  name: Str = "Dacron main",
  sail_type: Text? = none,
  price: Int = 40_000,
  cloth_gsm: Int = 280,
  head: Str = "headboard",
  tack: Str = "ring",
  luff: Str = "slides",
  foot: Str = "plain",
  areas: [Text] = [],
) -> Text {
  fittings = json.object()
    .text("head", head)
    .text("tack", tack)
    .text("clew", "ring")
    .text("luff", luff)
    .text("foot", foot)
  object_of([
    ("name", json.quote(name)),
    ("sail_type", encoded(sail_type)),
    ("price_cents", "{price}"),
    ("cloth_gsm", "{cloth_gsm}"),
    ("edges", lengths),
    ("fittings", fittings.finish()),
    ("reinforced_areas", "[{areas.join(",")}]"),
  ])
}

pub fn patch(outline: [(Int, Int)], name: Str = "patch", uncuttable: Bool? = true) -> Text {
  points = outline.map(((x, y)) => json.object().int("x_mm", x).int("y_mm", y).finish())
  object_of([
    ("name", json.quote(name)),
    ("uncuttable", encoded(uncuttable)),
    ("outline", "[{points.join(",")}]"),
  ])
}

// `head`, `luff` and `foot` are the fittings that it insists on.
pub fn boat(
  space: Str = edges(8000, 8544, 3000),
  name: Str = "Petrel",
  sail_type: Text? = none,
  min_cloth_gsm: Int? = none,
  max_cloth_gsm: Int? = none,
  head: Text? = none,
  luff: Text? = none,
  foot: Text? = none,
) -> Text {
  fittings = object_of([("head", encoded(head)), ("luff", encoded(luff)), ("foot", encoded(foot))])
  object_of([
    ("name", json.quote(name)),
    ("sail_type", encoded(sail_type)),
    ("space", space),
    ("min_cloth_gsm", encoded(min_cloth_gsm)),
    ("max_cloth_gsm", encoded(max_cloth_gsm)),
    ("fittings", if fittings == `{}` { none } else { fittings }),
  ])
}

// Today's rates, with one of them changed.
pub fn rates_with(rate: Str, cents: Int) -> Text {
  var rates = json.decode<Map<Text, Int>>(admin().get("/rates").body)
  expect rates.has(rate)
  rates[rate] = cents
  json.encode(rates)
}

// The last three are the parts of the offer that an order may send with its total.
pub fn place(
  customer: TestClient,
  boat_id: Int,
  sail_id: Int,
  total: Int,
  lengths: Text? = none,
  cloth_gsm: Int? = none,
  fittings: Text? = none,
) -> Reply {
  body = object_of([
    ("boat_id", "{boat_id}"),
    ("sail_id", "{sail_id}"),
    ("total_cents", "{total}"),
    ("edges", lengths),
    ("cloth_gsm", encoded(cloth_gsm)),
    ("fittings", fittings),
  ])
  customer.post("/orders", body)
}

pub fn send_step(sender: TestClient, id: Int, step: Str) -> Text {
  outcome(sender.post("/orders/{id}/{step}", ""))
}

// ## Reading replies

// The order's status, or the code of a 409, or else the HTTP status.
pub fn outcome(reply: Reply) -> Text {
  match reply.status() {
    200 | 201 => reply.text_at("status")
    409 => reply.text_at("code")
    else => "{reply.status()}"
  }
}

pub fn ints_in(listed: Reply, field: Str) -> List<Int> {
  List.filled_by(listed.int_at("items.size"), at => listed.int_at("items.{at}.{field}"))
}

pub fn matching_sails(customer: TestClient, boat_id: Int) -> List<Int> {
  listed = customer.get("/boats/{boat_id}/matches")
  expect listed.int_at("total") == listed.int_at("items.size")
  ints_in(listed, "sail_id")
}

pub fn listed_orders(reader: TestClient, query: Str = "") -> List<Int> {
  ints_in(reader.get("/orders{query}"), "id")
}

// Each sail's id, and whether it's available.
pub fn stock(reader: TestClient) -> List<(Int, Bool)> {
  listed = reader.get("/sails")
  List.filled_by(listed.int_at("items.size"), at => {
    (listed.int_at("items.{at}.id"), listed.json_at("items.{at}.available") == "true")
  })
}

// Of the offer in an order, or in the reply about one sail.
pub fn raised_mm(reply: Reply) -> Int? {
  if reply.contains("raised_mm") { reply.int_at("offer.raised_mm") } else { none }
}

// ## A loft to order from

// For either boat, sail 1 is a recut at 71,316, 2 is direct at 50,000, 3 needs new fittings at
// 41,200, and 4 is too small. Returns Buyer, who has boat 1, and Rival, who has boat 2.
pub fn open_loft() -> (TestClient, TestClient) {
  buyer = add_boat_owner("Buyer", boat(name: "Petrel", luff: "slides"))
  rival = add_boat_owner("Rival", boat(name: "Tern", luff: "slides"))
  _ = admin().post("/sails", sail(edges(9000, 9657, 3500)))
  _ = admin().post("/sails", sail(price: 50_000))
  _ = admin().post("/sails", sail(price: 30_000, luff: "bolt_rope"))
  _ = admin().post("/sails", sail(edges(4000, 4272, 1500), price: 10_000))
  (buyer, rival)
}

pub fn add_sails_like_2(count: Int) {
  for _ in 0..count { _ = admin().post("/sails", sail(price: 50_000)) }
}
