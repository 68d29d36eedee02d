// A customer's boats, through the real server.
import keys
import tasks
import server/scenarios
import ./scenes { add_customer, add_staff, admin, boat, edges, sail, with_server }

with scenarios

with Keys, keys.KeyChecks = scenes.server_keys()

test "a customer enters, corrects and removes a boat" {
  with_server(() => {
    ann = add_customer("ann")
    path = "/boats/{ann.post("/boats", boat(luff: "hanks")).int_at("id")}"
    expect ann.get(path).json_at("fittings") == `{"luff":"hanks"}`
    expect ann.get(path).int_at("min_fill_percent") == 70

    expect ann.put(path, boat(edges(8000, 5000, 3000))).status() == 400
    expect ann.put(path, boat(min_cloth_gsm: 9, max_cloth_gsm: 8)).status() == 400
    expect ann.put(path, boat(edges(7000, 7500, 3000))).status() == 200
    expect ann.get("/boats").int_at("items.0.space.luff_mm") == 7000
    expect ann.get(path).json_at("fittings") == "\{}"

    expect ann.delete(path).status() == 204 and ann.get(path).status() == 404
  })
}

test "to staff and to another customer, a boat is just like one that doesn't exist" {
  with_server(() => {
    ann = add_customer("ann")
    _ = admin().post("/sails", sail())
    _ = ann.post("/boats", boat())
    before = ann.get("/boats").body

    for other in [admin(), add_staff("clerk"), add_customer("bo")] {
      expect other.get("/boats").int_at("items.size") == 0

      missing = other.get("/boats/9").body
      for refused in [
        other.get("/boats/1"),
        other.get("/boats/1/matches"),
        other.get("/boats/1/matches/1"),
        other.put("/boats/1", boat(name: "Taken")),
        other.delete("/boats/1"),
      ] {
        expect refused.status() == 404 and refused.body == missing
      }
    }

    expect ann.get("/boats").body == before and ann.get("/boats/1/matches").int_at("total") == 1
  })
}

test "a customer who repeats another's idempotency key isn't sent their boat" {
  with_server(() => {
    ann = add_customer("ann").with_header("idempotency-key", "k")
    bo = add_customer("bo").with_header("idempotency-key", "k")
    expect ann.post("/boats", boat()).int_at("id") == 1
    expect bo.post("/boats", boat()).int_at("id") == 2
  })
}

test "when a customer adds two boats at once, only one gets the last of their 100 places" {
  with_server(() => {
    ann = add_customer("ann")
    for _ in 0..99 { expect ann.post("/boats", boat()).status() == 201 }

    expect tasks.map_index(2, _ => ann.post("/boats", boat()).status()).sorted() == [201, 409]
    expect add_customer("bo").post("/boats", boat()).status() == 201
  })
}
