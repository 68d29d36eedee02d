// The server, clients and request bodies that the tests of routes share.
import json
import keys { FakeKeys }
import sql
import server/db { Schema }
import server/scenarios { TestClient, as_user }
import server/test_db
import ./database
import ./main

const admin_token: Str = "the admin's token for tests"

// The test database accepts any client, so its password is empty.
pub fn server_keys() -> FakeKeys {
  FakeKeys.with_keys([("DATABASE_URL", "".bytes), ("ADMIN_TOKEN", admin_token.bytes)])
}

pub fn with_server(scene: fn()) { test_db.run(main.main, database.Migrations.steps, scene) }

pub fn with_token(name: Str, token: Str) -> TestClient {
  as_user(name).with_header("authorization", "Bearer {token}")
}

pub fn admin() -> TestClient { with_token("admin", admin_token) }

pub fn account(name: Str, role: Str) -> Text {
  json.object().text("name", name).text("role", role).finish()
}

pub fn add_account(name: Str, role: Str, added_by: TestClient = admin()) -> TestClient {
  id = added_by.post("/accounts", account(name, role)).int_at("id")
  with_token(name, added_by.post("/accounts/{id}/token", "").text_at("token"))
}

pub fn add_customer(name: Str) -> TestClient { add_account(name, "customer") }

pub fn add_staff(name: Str) -> TestClient { add_account(name, "staff") }

pub fn edges(luff: Int, leech: Int, foot: Int) -> Text {
  json.object().int("luff_mm", luff).int("leech_mm", leech).int("foot_mm", foot).finish()
}

pub fn sail(lengths: Str = edges(8000, 8544, 3000), price: Int = 40_000, areas: Str = "") -> Text {
  """
    \{"name": "Dacron main", "price_cents": {price}, "cloth_gsm": 280, "edges": {lengths},
      "fittings": \{"head": "headboard", "tack": "ring", "clew": "ring",
        "luff": "slides", "foot": "plain"},
      "reinforced_areas": [{areas}]}
    """
}

pub fn uncuttable(outline: [(Int, Int)]) -> Text {
  points = outline.map(((x, y)) => json.object().int("x_mm", x).int("y_mm", y).finish())
  "\{\"name\":\"patch\",\"uncuttable\":true,\"outline\":[{points.join(",")}]}"
}

pub fn boat(space: Str = edges(8000, 8544, 3000), more: Str = "", name: Str = "Petrel") -> Text {
  "\{\"name\": \"{name}\", \"space\": {space}{more}}"
}

// Adds a type to a sail's or a boat's body.
pub fn of_type(sail_type: Str, body: Str) -> Text {
  "\{\"sail_type\": {json.quote(sail_type)}, {body.trim_prefix("\{")}"
}

pub fn new_order(boat_id: Int, sail_id: Int, total: Int) -> Text {
  json.object().int("boat_id", boat_id).int("sail_id", sail_id).int("total_cents", total).finish()
}

pub fn is_saved(update: Sql) -> Bool {
  db.transaction(tx => tx.execute(db.unchecked(update))) catch _ { return false }
  true
}
