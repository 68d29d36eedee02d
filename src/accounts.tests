// Accounts and their tokens, through the real server.
import keys
import tasks
import server/db { Schema }
import server/scenarios { TestClient, anonymous, start, wait }
import server/test_db
import ./database
import ./main
import ./scenes {
  account, add_customer, add_staff, admin, boat, rates_with, sail, with_server, with_token,
}

with scenarios

with Keys, keys.KeyChecks = scenes.server_keys()

// Returns a client who has the new token.
fn restart_with_admin_token(token: Str) -> TestClient {
  Keys.put("ADMIN_TOKEN", token.bytes)
  start([])
  with_token("admin", token)
}

// Adds accounts 2 to 5, and returns those that have tokens: 2, 3 and 5.
fn add_bench_buyer_and_spare() -> (TestClient, TestClient, TestClient) {
  (bench, buyer) = (add_staff("Bench"), add_customer("Buyer"))
  _ = admin().post("/accounts", account("Walk-in", "customer"))
  (bench, buyer, scenes.add_account("Spare", "staff", added_by: bench))
}

fn ids_that_can_sign_in() -> List<Int> {
  listed = admin().get("/accounts")
  var ids = List<Int>()
  for at in 0..listed.int_at("items.size") {
    if listed.json_at("items.{at}.can_sign_in") == "true" {
      ids.push(listed.int_at("items.{at}.id"))
    }
  }

  ids
}

// ## Adding and listing accounts

test "only staff add an account, and it has to be given a role" {
  with_server(() => {
    ann = add_customer("ann")
    for role in ["customer", "staff"] {
      expect ann.post("/accounts", account("eve", role)).status() == 403
      expect anonymous().post("/accounts", account("eve", role)).status() == 401
    }

    for bad in [`{"name": "eve"}`, account("eve", "admin")] {
      expect admin().post("/accounts", bad).status() == 400
    }

    expect test_db.rows("select id from account").size == 2
  })
}

test "staff who were added by the route can do all that the first can, until their token ends" {
  with_server(() => {
    clerk = add_staff("clerk")
    expect clerk.post("/sails", sail()).status() == 201
    expect clerk.put("/sails/1", sail(price: 1)).status() == 200
    expect clerk.put("/rates", rates_with("ring_cents", 4000)).status() == 200

    ann = scenes.add_account("ann", "customer", added_by: clerk)
    expect ann.get("/sails/1").int_at("price_cents") == 1
    expect ann.get("/rates").int_at("ring_cents") == 4000
    expect ann.delete("/sails/1").status() == 403
    expect scenes.add_account("mate", "staff", added_by: clerk).delete("/sails/1").status() == 204

    expect admin().post("/accounts/2/token", "").status() == 201
    expect clerk.post("/sails", sail()).status() == 401
  })
}

fn listed_account(id: Int, name: Str, role: Str, can_sign_in: Bool) -> Text {
  json.object()
    .int("id", id)
    .text("name", name)
    .text("role", role)
    .put("can_sign_in", can_sign_in)
    .finish()
}

test "only staff list the accounts, in order of id and a page at a time" {
  with_server(() => {
    (bench, buyer, _) = add_bench_buyer_and_spare()
    expect buyer.get("/accounts").status() == 403 and anonymous().get("/accounts").status() == 401

    // Postgres moves a row that's changed, but it keeps its place here.
    expect admin().post("/accounts/3/token", "").status() == 201

    items = [
      listed_account(1, "admin", "staff", can_sign_in: true),
      listed_account(2, "Bench", "staff", can_sign_in: true),
      listed_account(3, "Buyer", "customer", can_sign_in: true),
      listed_account(4, "Walk-in", "customer", can_sign_in: false),
      listed_account(5, "Spare", "staff", can_sign_in: true),
    ]
    for staff in [admin(), bench] {
      expect staff.get("/accounts").body == "\{\"items\":[{items.join(",")}]}"
    }

    first = admin().get("/accounts?limit=2")
    second = admin().get("/accounts?limit=2&after={first.text_at("next")}")
    third = admin().get("/accounts?limit=2&after={second.text_at("next")}")
    expect first.json_at("items") == "[{items[..2].join(",")}]"
    expect second.json_at("items") == "[{items[2..4].join(",")}]"
    expect third.body == "\{\"items\":[{items[4]}]}"
  })
}

test "a page has up to 100 accounts" {
  with_server(() => {
    for _ in 0..100 { _ = admin().post("/accounts", account("ann", "customer")) }

    first = admin().get("/accounts")
    expect first.int_at("items.size") == 100
    expect admin().get("/accounts?after={first.text_at("next")}").int_at("items.0.id") == 101
    expect admin().get("/accounts?limit=101").status() == 400
  })
}

// ## Issuing and ending tokens

test "only staff hand out tokens, and a new token ends the last one" {
  with_server(() => {
    ann = add_customer("ann")
    expect ann.post("/accounts/2/token", "").status() == 403
    expect admin().post("/accounts/2/token", "").status() == 201
    expect ann.post("/accounts/2/token", "").status() == 401
  })
}

test "a customer or a stranger can't issue or end a token, whatever the id" {
  with_server(() => {
    (_, buyer, _) = add_bench_buyer_and_spare()
    before = admin().get("/accounts").body
    for (caller, status) in [(buyer, 403), (anonymous(), 401)] {
      for id in ["1", "2", "3", "999", "-1", "99999999999999999999", "me"] {
        expect caller.post("/accounts/{id}/token", "").status() == status
        expect caller.delete("/accounts/{id}/token").status() == status
      }
    }

    expect admin().get("/accounts").body == before
  })
}

test "staff end a token, even their own, and no other token ends" {
  with_server(() => {
    (bench, buyer, spare) = add_bench_buyer_and_spare()
    ended = admin().delete("/accounts/2/token")
    expect ended.status() == 204 and ended.body == ""
    expect bench.get("/rates").status() == 401
    expect bench.post("/accounts/2/token", "").status() == 401
    expect ids_that_can_sign_in() == [1, 3, 5] and spare.get("/rates").status() == 200

    for id in [2, 4] {
      expect admin().delete("/accounts/{id}/token").status() == 204
    }

    expect admin().delete("/accounts/999/token").status() == 404

    expect spare.delete("/accounts/5/token").status() == 204
    expect spare.get("/rates").status() == 401
    expect ids_that_can_sign_in() == [1, 3] and buyer.get("/rates").status() == 200
  })
}

test "a new token lets a customer back to their boat, and ended tokens stay so after a restart" {
  with_server(() => {
    (bench, buyer, spare) = add_bench_buyer_and_spare()
    expect buyer.post("/boats", boat()).status() == 201
    for id in [2, 5, 3] {
      expect admin().delete("/accounts/{id}/token").status() == 204
    }

    expect buyer.get("/boats").status() == 401

    returned = with_token("Buyer", admin().post("/accounts/3/token", "").text_at("token"))
    expect returned.get("/boats").text_at("items.0.name") == "Petrel"
    expect buyer.get("/boats").status() == 401

    new_admin = restart_with_admin_token("the admin's second token")
    for ended in [admin(), bench, buyer, spare] { expect ended.get("/rates").status() == 401 }
    for current in [new_admin, returned] { expect current.get("/rates").status() == 200 }
  })
}

test "an idempotency key neither keeps a token from ending nor gets a reply for an ended one" {
  with_server(() => {
    _ = add_staff("clerk")
    for _ in 0..2 {
      token = admin().post("/accounts/2/token", "").text_at("token")
      clerk = with_token("clerk", token).with_header("idempotency-key", "k")
      expect clerk.post("/sails", sail()).status() == 201
      expect admin().with_header("idempotency-key", "k").delete("/accounts/2/token").status() == 204
      expect clerk.post("/sails", sail()).status() == 401
    }
  })
}

// ## Account 1's token

test "staff can't issue a token for account 1, which would outlast their own" {
  with_server(() => {
    for staff in [admin(), add_staff("clerk")] {
      refused = staff.post("/accounts/1/token", "")
      expect refused.status() == 409 and refused.text_at("code") == "admin_token_is_a_setting"
    }

    expect admin().get("/rates").status() == 200
  })
}

test "staff can't end account 1's token" {
  with_server(() => {
    for staff in [admin(), add_staff("clerk")] {
      refused = staff.delete("/accounts/1/token")
      expect refused.status() == 409 and refused.text_at("code") == "admin_token_is_a_setting"
    }

    expect ids_that_can_sign_in() == [1, 2]
  })
}

const tokens_of_earlier_build: Sql = """
  update account set token_hash = sha256('issued for account 1') where id = 1;
  insert into account (name, role, token_hash)
    values ('clerk', 'staff', sha256('issued for clerk')), ('ann', 'customer', sha256('issued for ann'))
  """

test "of the tokens that an earlier build issued, only account 1's stops working" {
  test_db.run(main.main, database.Migrations.steps, inserts: [tokens_of_earlier_build], () => {
    expect with_token("clerk", "issued for clerk").post("/sails", sail()).status() == 201
    expect with_token("ann", "issued for ann").get("/sails/1").status() == 200
    expect admin().delete("/sails/1").status() == 204

    leaver = with_token("leaver", "issued for account 1")
    expect leaver.get("/rates").status() == 401

    _ = restart_with_admin_token("the admin's second token")
    expect leaver.post("/accounts", account("eve", "staff")).status() == 401
  })
}

// ## Requests that are on their way when a token ends

test "when a leaver renews their token just as it's ended, neither the old nor the new one works" {
  with_server(() => {
    leaver = add_staff("leaver")
    (ended, renewed) = simulate(
      only: [],
      () => tasks.all(
        () => admin().delete("/accounts/2/token"),
        () => leaver.post("/accounts/2/token", ""),
      ),
    )
    expect ended.status() == 204 and leaver.get("/rates").status() == 401

    if renewed.status() != 401 {
      expect with_token("leaver", renewed.text_at("token")).get("/rates").status() == 401
    }

    expect ids_that_can_sign_in() == [1]
  })
}

test "a leaver who holds a request open while their token is ended doesn't get a new one" {
  with_server(() => {
    leaver = add_staff("leaver").with_slow_body(2s)
    (ended, renewed) = tasks.all(
      () => {
        wait(1s)
        admin().delete("/accounts/2/token")
      },
      () => leaver.post("/accounts/2/token", "\{}"),
    )
    expect ended.status() == 204 and renewed.status() == 401
    expect ids_that_can_sign_in() == [1]
  })
}

fn token_hashes() -> List<List<Text?>> {
  test_db.rows("select token_hash::text from account order by id")
}

test "once a leaver's token has ended, no request that they'd begun changes anyone's" {
  set_time_limit(5m)
  (method, id, sending_time) = (each("POST", "DELETE"), each(2..=5), each(0s, 2s, 10s))
  with_server(() => {
    (bench, _, _) = add_bench_buyer_and_spare()
    leaver = bench.with_slow_body(sending_time)
    (when_ended, _) = simulate(
      only: [],
      () => tasks.all(
        () => {
          wait(sending_time / 2)
          expect admin().delete("/accounts/2/token").status() == 204
          token_hashes()
        },
        () => leaver.call(method, "/accounts/{id}/token", "\{}"),
      ),
    )
    expect token_hashes() == when_ended and not ids_that_can_sign_in().has(2)
  })
}

// ## A plain model

type AccountId = Int where 1 <= it <= 5
type AccountChange = add(Role) | issue_token(AccountId) | end_token(AccountId)
type AccountStep = send(sender: u8, change: AccountChange) | change_admin_token
type AccountSteps = List<AccountStep> where it.size <= 12

// A plain model of who may sign in. Account n has `roles[n - 1]`, and `tokens` has all that there
// have ever been, including the admin's.
data ModelToken { client: TestClient, id: Int, works: Bool = true }
data ModelLoft { roles: List<Role>, tokens: List<ModelToken> }

fn ModelLoft.set_token(edit self, id: Int, holder: TestClient?) {
  for edit token in @tokens {
    if token.id == id { token.works = false }
  }

  if holder is some(client) { @tokens.push(ModelToken { client, id }) }
}

fn ModelLoft.status_for(self, sender: ModelToken, change: AccountChange) -> Int {
  if not sender.works { return 401 }
  if @roles[sender.id - 1] is :customer { return 403 }

  match change {
    :issue_token(1) | :end_token(1) => 409
    :issue_token(id) | :end_token(id) if id > @roles.size => 404
    :add(_) | :issue_token(_) => 201
    :end_token(_) => 204
  }
}

fn ModelLoft.send(edit self, sender: ModelToken, change: AccountChange) {
  reply = match change {
    :add(role) => sender.client.post("/accounts", account("added", role.name))
    :issue_token(id) => sender.client.post("/accounts/{id}/token", "")
    :end_token(id) => sender.client.delete("/accounts/{id}/token")
  }

  expect reply.status() == @status_for(sender, change)
  if reply.status() >= 400 { return }

  match change {
    :add(role) => @roles.push(role)
    :issue_token(id) => @set_token(id, with_token("account {id}", reply.text_at("token")))
    :end_token(id) => @set_token(id, none)
  }
}

// Asks for the list with each token.
fn ModelLoft.compare_with_server(self) {
  for token in @tokens {
    listed = token.client.get("/accounts")
    is_staff = @roles[token.id - 1] is :staff
    expect listed.status() == if not token.works { 401 } else if is_staff { 200 } else { 403 }
    if listed.status() != 200 { continue }

    expect listed.int_at("items.size") == @roles.size
    for at, role in @roles {
      can_sign_in = @tokens.any(held => held.works and held.id == at + 1)
      expect listed.int_at("items.{at}.id") == at + 1
      expect listed.text_at("items.{at}.role") == role.name
      expect listed.json_at("items.{at}.can_sign_in") == "{can_sign_in}"
    }
  }
}

test "only an account's latest token works, until it's ended, and the list agrees" (
  steps: AccountSteps,
) {
  set_time_limit(5m)
  with_server(() => {
    var model = ModelLoft { roles: [:staff, :staff, :customer], tokens: [] }
    for at, client in [admin(), add_staff("clerk"), add_customer("ann")] {
      model.set_token(at + 1, client)
    }

    for at, step in steps {
      match step {
        :send(sender, change) => model.send(model.tokens[Int(sender) % model.tokens.size], change)
        :change_admin_token =>
          model.set_token(1, restart_with_admin_token("the admin's token from step {at}"))
      }

      model.compare_with_server()
    }
  })
}
