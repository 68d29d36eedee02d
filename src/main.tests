// These tests run the real server beside an empty database, on a simulated network and clock.
import json
import sql
import tasks
import server/access_test { Customer }
import server/db { Schema }
import server/request_search
import server/scenarios { Reply, TestClient, anonymous, as_user, kill, start, wait }
import server/test_db
import server/two_worlds
import ./scenes {
  account, add_account, add_customer, add_staff, admin, boat, edges, is_saved, patch, place,
  rates_with, sail, with_server, with_token,
}

with scenarios

with Keys, KeyChecks = scenes.server_keys()

test "only staff hand out tokens, and a new token ends the last one" {
  with_server(() => {
    ann = add_customer("ann")
    expect ann.post("/accounts/2/token", "").status() == 403
    expect admin().post("/accounts/2/token", "").status() == 201
    expect ann.post("/accounts/2/token", "").status() == 401
  })
}

test "only staff add an account, and it has to be given a role" {
  with_server(() => {
    ann = add_customer("ann")
    for role in ["customer", "staff"] {
      expect ann.post("/accounts", account("eve", role)).status() == 403
      expect anonymous().post("/accounts", account("eve", role)).status() == 401
    }

    for bad in [`{"name": "eve"}`, account("eve", "admin")] {
      expect admin().post("/accounts", bad).status() == 400
    }

    expect test_db.rows("select id from account").size == 2
  })
}

test "staff who were added by the route can do all that the first can, until their token ends" {
  with_server(() => {
    clerk = add_staff("clerk")
    expect clerk.post("/sails", sail()).status() == 201
    expect clerk.put("/sails/1", sail(price: 1)).status() == 200
    expect clerk.put("/rates", rates_with("ring_cents", 4000)).status() == 200

    ann = add_account("ann", "customer", added_by: clerk)
    expect ann.get("/sails/1").int_at("price_cents") == 1
    expect ann.get("/rates").int_at("ring_cents") == 4000
    expect ann.delete("/sails/1").status() == 403
    expect add_account("mate", "staff", added_by: clerk).delete("/sails/1").status() == 204

    expect admin().post("/accounts/2/token", "").status() == 201
    expect clerk.post("/sails", sail()).status() == 401
  })
}

// Returns a client who has the new token.
fn restart_with_admin_token(token: Str) -> TestClient {
  Keys.put("ADMIN_TOKEN", token.bytes)
  start([])
  with_token("admin", token)
}

test "staff can't issue a token for account 1, which would outlast their own" {
  with_server(() => {
    for staff in [admin(), add_staff("clerk")] {
      refused = staff.post("/accounts/1/token", "")
      expect refused.status() == 409 and refused.text_at("code") == "admin_token_is_a_setting"
    }

    expect admin().get("/rates").status() == 200
  })
}

const tokens_of_earlier_build: Sql = """
  update account set token_hash = sha256('issued for account 1') where id = 1;
  insert into account (name, role, token_hash)
    values ('clerk', 'staff', sha256('issued for clerk')), ('ann', 'customer', sha256('issued for ann'))
  """

test "of the tokens that an earlier build issued, only account 1's stops working" {
  test_db.run(main, database.Migrations.steps, inserts: [tokens_of_earlier_build], () => {
    expect with_token("clerk", "issued for clerk").post("/sails", sail()).status() == 201
    expect with_token("ann", "issued for ann").get("/sails/1").status() == 200
    expect admin().delete("/sails/1").status() == 204

    leaver = with_token("leaver", "issued for account 1")
    expect leaver.get("/rates").status() == 401

    _ = restart_with_admin_token("the admin's second token")
    expect leaver.post("/accounts", account("eve", "staff")).status() == 401
  })
}

// Adds accounts 2 to 5, and returns those that have tokens: 2, 3 and 5.
fn add_bench_buyer_and_spare() -> (TestClient, TestClient, TestClient) {
  (bench, buyer) = (add_staff("Bench"), add_customer("Buyer"))
  _ = admin().post("/accounts", account("Walk-in", "customer"))
  (bench, buyer, add_account("Spare", "staff", added_by: bench))
}

fn listed_account(id: Int, name: Str, role: Str, can_sign_in: Bool) -> Text {
  json.object()
    .int("id", id)
    .text("name", name)
    .text("role", role)
    .put("can_sign_in", can_sign_in)
    .finish()
}

test "only staff list the accounts, in order of id and a page at a time" {
  with_server(() => {
    (bench, buyer, _) = add_bench_buyer_and_spare()
    expect buyer.get("/accounts").status() == 403 and anonymous().get("/accounts").status() == 401

    // Postgres moves a row that's changed, but it keeps its place here.
    expect admin().post("/accounts/3/token", "").status() == 201

    items = [
      listed_account(1, "admin", "staff", can_sign_in: true),
      listed_account(2, "Bench", "staff", can_sign_in: true),
      listed_account(3, "Buyer", "customer", can_sign_in: true),
      listed_account(4, "Walk-in", "customer", can_sign_in: false),
      listed_account(5, "Spare", "staff", can_sign_in: true),
    ]
    for staff in [admin(), bench] {
      expect staff.get("/accounts").body == "\{\"items\":[{items.join(",")}]}"
    }

    first = admin().get("/accounts?limit=2")
    second = admin().get("/accounts?limit=2&after={first.text_at("next")}")
    third = admin().get("/accounts?limit=2&after={second.text_at("next")}")
    expect first.json_at("items") == "[{items[..2].join(",")}]"
    expect second.json_at("items") == "[{items[2..4].join(",")}]"
    expect third.body == "\{\"items\":[{items[4]}]}"
  })
}

test "a page has up to 100 accounts" {
  with_server(() => {
    for _ in 0..100 { _ = admin().post("/accounts", account("ann", "customer")) }

    first = admin().get("/accounts")
    expect first.int_at("items.size") == 100
    expect admin().get("/accounts?after={first.text_at("next")}").int_at("items.0.id") == 101
    expect admin().get("/accounts?limit=101").status() == 400
  })
}

fn ids_that_can_sign_in() -> List<Int> {
  listed = admin().get("/accounts")
  var ids = List<Int>()
  for at in 0..listed.int_at("items.size") {
    if listed.json_at("items.{at}.can_sign_in") == "true" {
      ids.push(listed.int_at("items.{at}.id"))
    }
  }

  ids
}

test "staff can't end account 1's token" {
  with_server(() => {
    for staff in [admin(), add_staff("clerk")] {
      refused = staff.delete("/accounts/1/token")
      expect refused.status() == 409 and refused.text_at("code") == "admin_token_is_a_setting"
    }

    expect ids_that_can_sign_in() == [1, 2]
  })
}

test "a customer or a stranger can't issue or end a token, whatever the id" {
  with_server(() => {
    (_, buyer, _) = add_bench_buyer_and_spare()
    before = admin().get("/accounts").body
    for (caller, status) in [(buyer, 403), (anonymous(), 401)] {
      for id in ["1", "2", "3", "999", "-1", "99999999999999999999", "me"] {
        expect caller.post("/accounts/{id}/token", "").status() == status
        expect caller.delete("/accounts/{id}/token").status() == status
      }
    }

    expect admin().get("/accounts").body == before
  })
}

test "staff end a token, even their own, and no other token ends" {
  with_server(() => {
    (bench, buyer, spare) = add_bench_buyer_and_spare()
    ended = admin().delete("/accounts/2/token")
    expect ended.status() == 204 and ended.body == ""
    expect bench.get("/rates").status() == 401
    expect bench.post("/accounts/2/token", "").status() == 401
    expect ids_that_can_sign_in() == [1, 3, 5] and spare.get("/rates").status() == 200

    for id in [2, 4] {
      expect admin().delete("/accounts/{id}/token").status() == 204
    }

    expect admin().delete("/accounts/999/token").status() == 404

    expect spare.delete("/accounts/5/token").status() == 204
    expect spare.get("/rates").status() == 401
    expect ids_that_can_sign_in() == [1, 3] and buyer.get("/rates").status() == 200
  })
}

test "a new token lets a customer back to their boat, and ended tokens stay so after a restart" {
  with_server(() => {
    (bench, buyer, spare) = add_bench_buyer_and_spare()
    expect buyer.post("/boats", boat()).status() == 201
    for id in [2, 5, 3] {
      expect admin().delete("/accounts/{id}/token").status() == 204
    }

    expect buyer.get("/boats").status() == 401

    returned = with_token("Buyer", admin().post("/accounts/3/token", "").text_at("token"))
    expect returned.get("/boats").text_at("items.0.name") == "Petrel"
    expect buyer.get("/boats").status() == 401

    new_admin = restart_with_admin_token("the admin's second token")
    for ended in [admin(), bench, buyer, spare] { expect ended.get("/rates").status() == 401 }
    for current in [new_admin, returned] { expect current.get("/rates").status() == 200 }
  })
}

test "an idempotency key neither keeps a token from ending nor gets a reply for an ended one" {
  with_server(() => {
    _ = add_staff("clerk")
    for _ in 0..2 {
      token = admin().post("/accounts/2/token", "").text_at("token")
      clerk = with_token("clerk", token).with_header("idempotency-key", "k")
      expect clerk.post("/sails", sail()).status() == 201
      expect admin().with_header("idempotency-key", "k").delete("/accounts/2/token").status() == 204
      expect clerk.post("/sails", sail()).status() == 401
    }
  })
}

test "when a leaver renews their token just as it's ended, neither the old nor the new one works" {
  with_server(() => {
    leaver = add_staff("leaver")
    (ended, renewed) = simulate(
      only: [],
      () => tasks.all(
        () => admin().delete("/accounts/2/token"),
        () => leaver.post("/accounts/2/token", ""),
      ),
    )
    expect ended.status() == 204 and leaver.get("/rates").status() == 401

    if renewed.status() != 401 {
      expect with_token("leaver", renewed.text_at("token")).get("/rates").status() == 401
    }

    expect ids_that_can_sign_in() == [1]
  })
}

test "a leaver who holds a request open while their token is ended doesn't get a new one" {
  with_server(() => {
    leaver = add_staff("leaver").with_slow_body(2s)
    (ended, renewed) = tasks.all(
      () => {
        wait(1s)
        admin().delete("/accounts/2/token")
      },
      () => leaver.post("/accounts/2/token", "\{}"),
    )
    expect ended.status() == 204 and renewed.status() == 401
    expect ids_that_can_sign_in() == [1]
  })
}

fn token_hashes() -> List<List<Text?>> {
  test_db.rows("select token_hash::text from account order by id")
}

test "once a leaver's token has ended, no request that they'd begun changes anyone's" {
  set_time_limit(5m)
  (method, id, sending_time) = (each("POST", "DELETE"), each(2..=5), each(0s, 2s, 10s))
  with_server(() => {
    (bench, _, _) = add_bench_buyer_and_spare()
    leaver = bench.with_slow_body(sending_time)
    (when_ended, _) = simulate(
      only: [],
      () => tasks.all(
        () => {
          wait(sending_time / 2)
          expect admin().delete("/accounts/2/token").status() == 204
          token_hashes()
        },
        () => leaver.call(method, "/accounts/{id}/token", "\{}"),
      ),
    )
    expect token_hashes() == when_ended and not ids_that_can_sign_in().has(2)
  })
}

type AccountId = Int where 1 <= it <= 5
type AccountChange = add(Role) | issue_token(AccountId) | end_token(AccountId)
type AccountStep = send(sender: u8, change: AccountChange) | change_admin_token
type AccountSteps = List<AccountStep> where it.size <= 12

// A plain model of who may sign in. Account n has `roles[n - 1]`, and `tokens` has all that there
// have ever been, including the admin's.
data ModelToken { client: TestClient, id: Int, works: Bool = true }
data ModelLoft { roles: List<Role>, tokens: List<ModelToken> }

fn ModelLoft.set_token(edit self, id: Int, holder: TestClient?) {
  for edit token in @tokens {
    if token.id == id { token.works = false }
  }

  if holder is some(client) { @tokens.push(ModelToken { client, id }) }
}

fn ModelLoft.status_for(self, sender: ModelToken, change: AccountChange) -> Int {
  if not sender.works { return 401 }
  if @roles[sender.id - 1] is :customer { return 403 }

  match change {
    :issue_token(1) | :end_token(1) => 409
    :issue_token(id) | :end_token(id) if id > @roles.size => 404
    :add(_) | :issue_token(_) => 201
    :end_token(_) => 204
  }
}

fn ModelLoft.send(edit self, sender: ModelToken, change: AccountChange) {
  reply = match change {
    :add(role) => sender.client.post("/accounts", account("added", role.name))
    :issue_token(id) => sender.client.post("/accounts/{id}/token", "")
    :end_token(id) => sender.client.delete("/accounts/{id}/token")
  }

  expect reply.status() == @status_for(sender, change)
  if reply.status() >= 400 { return }

  match change {
    :add(role) => @roles.push(role)
    :issue_token(id) => @set_token(id, with_token("account {id}", reply.text_at("token")))
    :end_token(id) => @set_token(id, none)
  }
}

// Asks for the list with each token.
fn ModelLoft.compare_with_server(self) {
  for token in @tokens {
    listed = token.client.get("/accounts")
    is_staff = @roles[token.id - 1] is :staff
    expect listed.status() == if not token.works { 401 } else if is_staff { 200 } else { 403 }
    if listed.status() != 200 { continue }

    expect listed.int_at("items.size") == @roles.size
    for at, role in @roles {
      can_sign_in = @tokens.any(held => held.works and held.id == at + 1)
      expect listed.int_at("items.{at}.id") == at + 1
      expect listed.text_at("items.{at}.role") == role.name
      expect listed.json_at("items.{at}.can_sign_in") == "{can_sign_in}"
    }
  }
}

test "only an account's latest token works, until it's ended, and the list agrees" (
  steps: AccountSteps,
) {
  set_time_limit(5m)
  with_server(() => {
    var model = ModelLoft { roles: [:staff, :staff, :customer], tokens: [] }
    for at, client in [admin(), add_staff("clerk"), add_customer("ann")] {
      model.set_token(at + 1, client)
    }

    for at, step in steps {
      match step {
        :send(sender, change) => model.send(model.tokens[Int(sender) % model.tokens.size], change)
        :change_admin_token =>
          model.set_token(1, restart_with_admin_token("the admin's token from step {at}"))
      }

      model.compare_with_server()
    }
  })
}

test "only staff record a sail" {
  with_server(() => {
    expect anonymous().post("/sails", sail()).status() == 401
    expect add_customer("ann").post("/sails", sail()).status() == 403
    added = admin().post("/sails", sail())
    expect added.status() == 201 and added.int_at("edges.leech_mm") == 8544
  })
}

test "a sail whose edges can't form a triangle is refused" {
  with_server(() => {
    for flat in [edges(8000, 5000, 3000), edges(3000, 8000, 5000), edges(5000, 2000, 8000)] {
      refused = admin().post("/sails", sail(flat))
      expect refused.status() == 400 and refused.contains("can't form a triangle")
    }

    for bad in [edges(0, 5000, 5000), edges(-1, 5000, 5000), edges(100_001, 99_000, 9000)] {
      expect admin().post("/sails", sail(bad)).status() == 400
    }

    expect admin().post("/sails", sail(price: -1)).status() == 400
    expect test_db.rows("select id from sail").is_empty()
    expect admin().post("/sails", sail(edges(8000, 5001, 3000))).status() == 201
  })
}

test "the database refuses such a sail too" {
  with_server(() => {
    _ = admin().post("/sails", sail())
    with db.Pool = db.new_pool(), db.Db = test_db.of_scene() {
      db.transaction(tx => tx.execute(db.unchecked("update sail set leech_mm = 10999")))
      expect db.transaction(
        tx => tx.execute(db.unchecked("update sail set leech_mm = 11000"))
      ) fails _
    }

    expect admin().get("/sails/1").int_at("edges.leech_mm") == 10_999
  })
}

test "the database refuses a sail or a space that lies flat, whichever edge is the longest" {
  with_server(() => {
    _ = admin().post("/sails", sail())
    _ = add_customer("ann").post("/boats", boat())
    with db.Pool = db.new_pool(), db.Db = test_db.of_scene() {
      for longest in [7999, 8000] {
        for (luff, leech, foot) in [
          (longest, 5000, 3000),
          (3000, longest, 5000),
          (5000, 3000, longest),
        ] {
          expect is_saved("update sail set luff_mm = {luff}, leech_mm = {leech}, foot_mm = {foot}")
            == (longest == 7999)
          expect is_saved("update boat set luff_mm = {luff}, leech_mm = {leech}, foot_mm = {foot}")
            == (longest == 7999)
        }
      }
    }
  })
}

test "the stock, the boats and the rates outlast a restart" {
  with_server(() => {
    ann = add_customer("ann")
    _ = admin().post("/sails", sail(edges(9000, 9657, 3500)))
    _ = admin().put("/rates", rates_with("ring_cents", 4000))
    _ = ann.post("/boats", boat())

    kill()
    start([])
    expect ann.get("/boats/1/matches").int_at("items.0.quote.total_cents") == 71_816
  })
}

test "a retry doesn't stock a sail twice, even if a reply is lost" {
  with_server(() => {
    staff = admin().with_header("idempotency-key", "k")
    _ = simulate(only: [:lost_reply], () => staff.post("/sails", sail()))
    expect staff.post("/sails", sail()).status() == 201
    expect test_db.rows("select id from sail").size == 1
  })
}

test "a customer sees each sail's shape, and only staff correct or remove it" {
  with_server(() => {
    ann = add_customer("ann")
    path = "/sails/{admin().post("/sails", sail()).int_at("id")}"
    shown = ann.get(path)
    expect shown.json_at("shape.clew") == `{"x_mm":3000,"y_mm":0}`
    expect shown.json_at("area_m2") == "12.00"
    expect anonymous().get(path).status() == 401

    expect ann.put(path, sail(price: 1)).status() == 403 and ann.delete(path).status() == 403
    expect admin().put(path, sail(edges(8000, 5000, 3000))).status() == 400
    expect admin().put(path, sail(edges(8000, 5000, 5000))).status() == 200
    expect ann.get("/sails").json_at("items.0.shape.clew") == `{"x_mm":3000,"y_mm":4000}`

    expect admin().delete(path).status() == 204
    expect ann.get(path).status() == 404 and admin().put(path, sail()).status() == 404
  })
}

test "a sail's fittings and reinforced areas are kept, and an area has to be on the sail" {
  with_server(() => {
    corners = [(-10, -10), (400, 0), (0, 600)]
    at_tack = patch(corners)
    path = "/sails/{admin().post("/sails", sail(areas: [at_tack])).int_at("id")}"
    expect admin().get(path).json_at("reinforced_areas.0") == at_tack
    expect admin().get(path).text_at("fittings.luff") == "slides"

    swapped = patch([(7000, 0), (7000, 300), (8000, 0)])
    refused = admin().put(path, sail(areas: [swapped]))
    expect refused.status() == 400 and refused.contains("off the sail")

    for bad in [patch([(0, 0), (9, 9)]), patch(corners, uncuttable: none)] {
      expect admin().put(path, sail(areas: [bad])).status() == 400
    }

    expect admin().put(path, sail(head: "hanks")).status() == 400
    expect admin().put(path, sail()).status() == 200
    expect admin().get(path).int_at("reinforced_areas.size") == 0
  })
}

test "an area may be 25 mm past an edge or a corner, and no more" {
  with_server(() => {
    _ = admin().post("/sails", sail())
    for (near, far) in [
      ((-25, 4000), (-26, 4000)),    // the luff
      ((1500, -25), (1500, -26)),    // the foot
      ((1525, 4000), (1526, 4000)),  // the leech
      ((0, 8025), (0, 8026)),        // the head
      ((-15, -20), (-15, -21)),      // the tack
      ((3020, -15), (3021, -15)),    // the clew
      ((-7, 8024), (-25, 8130)),     // This is within 25 mm of the luff's line and the leech's.
    ] {
      allowed = sail(areas: [patch([(100, 100), (200, 100), near])])
      expect admin().post("/sails", allowed).status() == 201
      expect admin().put("/sails/1", allowed).status() == 200

      mistyped = sail(areas: [patch([(100, 100), (200, 100), far])])
      for refused in [admin().post("/sails", mistyped), admin().put("/sails/1", mistyped)] {
        expect refused.status() == 400 and refused.contains("off the sail")
      }
    }
  })
}

test "a sail that an earlier build saved with an area past its head is still matched and corrected" {
  with_server(() => {
    ann = add_customer("ann")
    _ = admin().post("/sails", sail(areas: [patch([(0, 7500), (100, 7500), (-25, 7777)])]))
    _ = ann.post("/boats", boat())
    with db.Pool = db.new_pool(), db.Db = test_db.of_scene() {
      db.transaction(
        tx => tx.execute(
          db.unchecked(
            "update sail set reinforced_areas = replace(reinforced_areas::text, '7777', '8130')::jsonb"
          )
        )
      )
    }

    expect ann.get("/sails").int_at("items.0.reinforced_areas.0.outline.2.y_mm") == 8130
    expect ann.get("/boats/1/matches").int_at("total") == 1
    expect admin().put("/sails/1", sail()).status() == 200
  })
}

test "a sail may have 32 areas of 16 points, and no more" {
  with_server(() => {
    for (areas, points, status) in [(32, 16, 201), (33, 16, 400), (32, 17, 400)] {
      area = patch(List.filled_by(points, at => (10 * at, at * at)))
      sent = sail(areas: List.filled(areas, area))
      expect admin().post("/sails", sent).status() == status
    }
  })
}

test "a customer enters, corrects and removes a boat" {
  with_server(() => {
    ann = add_customer("ann")
    path = "/boats/{ann.post("/boats", boat(luff: "hanks")).int_at("id")}"
    expect ann.get(path).json_at("fittings") == `{"luff":"hanks"}`
    expect ann.get(path).int_at("min_fill_percent") == 70

    expect ann.put(path, boat(edges(8000, 5000, 3000))).status() == 400
    expect ann.put(path, boat(min_cloth_gsm: 9, max_cloth_gsm: 8)).status() == 400
    expect ann.put(path, boat(edges(7000, 7500, 3000))).status() == 200
    expect ann.get("/boats").int_at("items.0.space.luff_mm") == 7000
    expect ann.get(path).json_at("fittings") == "\{}"

    expect ann.delete(path).status() == 204 and ann.get(path).status() == 404
  })
}

fn body_for(path: Str, sail_type: Text?) -> Text {
  if path == "/sails" { sail(sail_type: sail_type) } else { boat(sail_type: sail_type) }
}

test "a sail or a boat may give a type, which is shown only while it does" {
  path = each("/sails", "/boats")
  with_server(() => {
    expect admin().post(path, body_for(path, "spinnaker")).status() == 400
    expect admin().post(path, body_for(path, "jib")).text_at("sail_type") == "jib"
    expect not admin().post(path, body_for(path, none)).contains("sail_type")

    expect admin().put("{path}/2", body_for(path, "spinnaker")).status() == 400
    expect admin().put("{path}/2", body_for(path, "main")).text_at("sail_type") == "main"
    expect admin().put("{path}/1", body_for(path, none)).status() == 200

    listed = admin().get(path)
    expect not listed.json_at("items.0").contains("sail_type")
    expect listed.text_at("items.1.sail_type") == "main"
  })
}

test "to staff and to another customer, a boat is just like one that doesn't exist" {
  with_server(() => {
    ann = add_customer("ann")
    _ = admin().post("/sails", sail())
    _ = ann.post("/boats", boat())
    before = ann.get("/boats").body

    for other in [admin(), add_staff("clerk"), add_customer("bo")] {
      expect other.get("/boats").int_at("items.size") == 0

      missing = other.get("/boats/9").body
      for refused in [
        other.get("/boats/1"),
        other.get("/boats/1/matches"),
        other.get("/boats/1/matches/1"),
        other.put("/boats/1", boat(name: "Taken")),
        other.delete("/boats/1"),
      ] {
        expect refused.status() == 404 and refused.body == missing
      }
    }

    expect ann.get("/boats").body == before and ann.get("/boats/1/matches").int_at("total") == 1
  })
}

test "a customer who repeats another's idempotency key isn't sent their boat" {
  with_server(() => {
    ann = add_customer("ann").with_header("idempotency-key", "k")
    bo = add_customer("bo").with_header("idempotency-key", "k")
    expect ann.post("/boats", boat()).int_at("id") == 1
    expect bo.post("/boats", boat()).int_at("id") == 2
  })
}

test "when a customer adds two boats at once, only one gets the last of their 100 places" {
  with_server(() => {
    ann = add_customer("ann")
    for _ in 0..99 { expect ann.post("/boats", boat()).status() == 201 }

    expect tasks.map_index(2, _ => ann.post("/boats", boat()).status()).sorted() == [201, 409]
    expect add_customer("bo").post("/boats", boat()).status() == 201
  })
}

test "only staff change the rates" {
  with_server(() => {
    ann = add_customer("ann")
    expect ann.put("/rates", rates_with("ring_cents", 0)).status() == 403
    expect admin().put("/rates", rates_with("ring_cents", -1)).status() == 400
    expect admin().put("/rates", rates_with("ring_cents", 4000)).status() == 200
    expect ann.get("/rates").int_at("ring_cents") == 4000
  })
}

test "when staff set the rates at once, one price list is left" {
  with_server(() => {
    lists = [rates_with("ring_cents", 1), rates_with("ring_cents", 2)]
    expect tasks.map_index(2, i => admin().put("/rates", lists[i]).status()) == [200, 200]
    expect lists.has(admin().get("/rates").body)
  })
}

test "the sails that fit a boat are listed, cheapest first, and the rest say why not" {
  with_server(() => {
    ann = add_customer("ann")
    _ = admin().post("/sails", sail(price: 50_000))
    _ = admin().post("/sails", sail(edges(4000, 4272, 1500)))
    _ = admin().post("/sails", sail(edges(7600, 8099, 2800), price: 30_000))
    path = "/boats/{ann.post("/boats", boat()).int_at("id")}/matches"

    listed = ann.get(path)
    expect listed.int_at("total") == 2 and listed.text_at("items.0.kind") == "direct"
    expect listed.int_at("items.0.sail_id") == 3 and listed.int_at("items.1.sail_id") == 1
    expect ann.get("{path}?offset=1&limit=1").json_at("items") == "[{listed.json_at("items.1")}]"
    expect ann.get("{path}?offset=9").int_at("items.size") == 0

    expect ann.get("{path}/3").json_at("offer") == listed.json_at("items.0")
    expect ann.get("{path}/2").body == `{"matches":false,"reason":"too_small"}`

    _ = admin().delete("/sails/3")
    expect ann.get(path).int_at("total") == 1 and ann.get("{path}/3").status() == 404
    expect add_customer("bo").get(path).status() == 404
  })
}

test "new fittings are quoted at today's rates" {
  with_server(() => {
    ann = add_customer("ann")
    _ = admin().post("/sails", sail())
    _ = ann.post("/boats", boat(head: "ring"))
    expect ann.get("/boats/1/matches").int_at("items.0.quote.total_cents") == 43_500

    _ = admin().put("/rates", rates_with("ring_cents", 4000))
    listed = ann.get("/boats/1/matches")
    expect listed.text_at("items.0.kind") == "new_fittings"
    expect listed.int_at("items.0.quote.price_cents") == 40_000
    expect listed.int_at("items.0.quote.alterations.size") == 1
    expect listed.int_at("items.0.quote.alterations.0.cost_cents") == 4000
    expect listed.int_at("items.0.quote.total_cents") == 44_000
  })
}

test "an oversized sail is listed with its cut, until staff mark an area that's in the way" {
  with_server(() => {
    (ann, oversized) = (add_customer("ann"), edges(9000, 9657, 3500))
    _ = admin().post("/sails", sail(oversized))
    _ = ann.post("/boats", boat())

    listed = ann.get("/boats/1/matches")
    expect listed.text_at("items.0.kind") == "recut"
    expect listed.text_at("items.0.cut.kept_corner") == "tack"
    expect listed.json_at("items.0.cut.from") == `{"edge":"foot","from_kept_corner_mm":3000}`
    expect listed.json_at("items.0.cut.to") == `{"edge":"luff","from_kept_corner_mm":8000}`
    expect listed.int_at("items.0.quote.total_cents") == 71_316

    _ = admin().put("/sails/1", sail(oversized, areas: [patch([(0, 8900), (3400, 0), (0, 0)])]))
    expect ann.get("/boats/1/matches").int_at("total") == 0
    expect ann.get("/boats/1/matches/1").text_at("reason") == "no_cut_fits"
  })
}

test "a stock of several batches is searched to its end" {
  with_server(() => {
    ann = add_customer("ann")
    for number in 0..401 { _ = admin().post("/sails", sail(price: 1000 - number)) }
    _ = ann.post("/boats", boat())

    listed = ann.get("/boats/1/matches")
    expect listed.int_at("total") == 401 and listed.int_at("items.size") == 50
    expect listed.int_at("items.0.sail_id") == 401
  })
}

test "matches that cost the same are in the order that they were recorded, across batches and pages" {
  with_server(() => {
    ann = add_customer("ann")

    // Every third costs less. The rest come to 71,316 cents, with a recut or without one.
    kinds = [sail(price: 71_315), sail(price: 71_316), sail(edges(9000, 9657, 3500))]
    for id in 1..=120 { _ = admin().post("/sails", kinds[id % 3]) }
    _ = ann.post("/boats", boat())

    // Postgres moves a row that's corrected, but it keeps its place here.
    expect admin().put("/sails/1", sail(name: "Nylon main", price: 71_316)).status() == 200

    var listed = List<Int>()
    for offset in 0..120 by 30 {
      page = ann.get("/boats/1/matches?limit=30&offset={offset}")
      for at in 0..page.int_at("items.size") { listed.push(page.int_at("items.{at}.sail_id")) }
    }

    ids = List.filled_by(120, at => at + 1)
    expect listed == ids.filter(id => id % 3 == 0) + ids.filter(id => id % 3 != 0)
  })
}

// The stock is everyone's, so it's there before either customer is.
fn with_stock(scene: fn()) {
  with_server(() => {
    for _ in 0..2 { _ = admin().post("/sails", sail()) }
    scene()
  })
}

// Staff record a sail, and the customer orders it for their first boat. Returns the order's path.
fn order_new_sail(staff: TestClient, customer: TestClient) -> Text {
  boat_id = customer.get("/boats").int_at("items.0.id")
  sail_id = staff.post("/sails", sail()).int_at("id")
  "/orders/{place(customer, boat_id, sail_id, 40_000).int_at("id")}"
}

// This leaves the same sails available as it found, or the other customer's matches would change.
fn set_up_customer(name: Str) -> Customer {
  (customer, clerk) = (add_customer(name), add_staff("clerk"))
  for _ in 0..2 { _ = customer.post("/boats", boat(name: name)) }

  collected = order_new_sail(clerk, customer)
  for step in ["start", "finish", "collect"] { _ = clerk.post("{collected}/{step}", "") }

  reopened = order_new_sail(clerk, customer)
  for step in ["cancel", "reopen"] { _ = clerk.post("{reopened}/{step}", "") }

  cancelled = customer.post("{reopened}/cancel", "")
  _ = clerk.delete("/sails/{cancelled.int_at("sail.id")}")
  _ = clerk.put("/sails/2", sail())
  _ = order_new_sail(clerk, customer)

  _ = customer.get("/sails")
  _ = customer.get("/orders?after={customer.get("/orders?limit=1").text_at("next")}")
  _ = customer.get("/boats?after={customer.get("/boats?limit=1").text_at("next")}")
  Customer {
    people: [customer],
    staff: [clerk],
    staff_only: [
      "/accounts/*",
      "POST PUT DELETE /sails/*",
      "PUT /rates",
      "/orders/:id/start",
      "/orders/:id/finish",
      "/orders/:id/collect",
      "/orders/:id/reopen",
    ],
    never_changes: [
      ([customer], "select * from sail"),
      ([customer], "select * from price_list"),
      ([customer], "select * from sail_order where status not in ('placed', 'cancelled')"),
      ([customer], "select id, name, role, token_hash::text from account"),
    ],
  }
}

// This finds each route by itself, and fails if one customer can see or change another's data.
test "each route keeps customers apart" {
  set_time_limit(5m)
  access_test.run(
    with_stock,
    set_up_customer,
    [
      :shared("/sails/*"),
      :shared("/rates"),
      :shared_input("GET /boats/:id/matches/:sail_id", "sail_id"),  // The stock is everyone's.
      :shared_input("POST /orders", "sail_id"),
    ],
    read_rows: test_db.rows,
  )
}

test "nothing that others are sent depends on a customer's boat" {
  set_time_limit(5m)
  two_worlds.run(with_stock, worlds => {
    (ann, bo) = (add_customer("ann"), add_customer("bo"))
    _ = bo.post("/boats", boat(name: "Tern"))
    _ = worlds.secretly_either(
      owner: ann,
      outsiders: [bo, add_staff("clerk"), anonymous()],
      () => ann.post("/boats", boat()),
      () => ann.post("/boats", boat(edges(5000, 5385, 2000), name: "Tern", min_cloth_gsm: 300)),
    )
  })
}

// Boats are numbered in one series, so a new one's id does tell how many there have been.
test "nor can they tell that she has one, unless they add their own" {
  set_time_limit(5m)
  two_worlds.run(
    with_stock,
    worlds => {
      (ann, bo) = (add_customer("ann"), add_customer("bo"))
      _ = bo.post("/boats", boat(name: "Tern"))
      outsiders: List<TestClient> = [bo, add_staff("clerk"), anonymous()]
      _ = worlds.secretly(owner: ann, outsiders, () => ann.post("/boats", boat()))
      worlds.also_get(["/boats?limit=1"])
    },
    except: ["POST /boats"],
  )
}

test "nothing tells a customer who else holds a sail" {
  set_time_limit(5m)
  two_worlds.run(with_stock, worlds => {
    (ann, bo, cy) = (add_customer("ann"), add_customer("bo"), add_customer("cy"))
    for customer in [ann, bo, cy] { _ = customer.post("/boats", boat(name: customer.name)) }
    _ = worlds.secretly_either(
      owner: ann,
      outsiders: [cy, anonymous()],
      () => place(ann, 1, 1, 40_000),
      () => place(bo, 2, 1, 40_000),
    )
    for sail_id in [1, 2] { _ = place(cy, 3, sail_id, 40_000) }
  })
}

fn set_up_with_staff(name: Str) -> Customer {
  customer = set_up_customer(name)
  Customer { people: customer.staff + customer.people }
}

// Each seed takes about 12 s, however few requests it's asked for.
type SearchSeed = u8 where it < 24

test "generated requests from staff and customers never get a 500" (seed: SearchSeed) {
  set_time_limit(5m)
  request_search.run(with_stock, seed, set_up_with_staff)
}
