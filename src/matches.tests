// The matches for a boat, through the real server.
import keys
import server/scenarios { Reply, TestClient }
import ./scenes {
  add_boat_owner, add_customer, admin, boat, edges, ints_in, matching_sails, outcome, patch, place,
  raised_mm, rates_with, sail, with_server,
}

with scenarios

with Keys, keys.KeyChecks = scenes.server_keys()

fn record_and_match(customer: TestClient, body: Str) -> Reply {
  customer.get("/boats/1/matches/{admin().post("/sails", body).int_at("id")}")
}

// ## The list

test "the sails that fit a boat are listed, cheapest first, and the rest say why not" {
  with_server(() => {
    ann = add_customer("ann")
    _ = admin().post("/sails", sail(price: 50_000))
    _ = admin().post("/sails", sail(edges(4000, 4272, 1500)))
    _ = admin().post("/sails", sail(edges(7600, 8099, 2800), price: 30_000))
    path = "/boats/{ann.post("/boats", boat()).int_at("id")}/matches"

    listed = ann.get(path)
    expect listed.int_at("total") == 2 and listed.text_at("items.0.kind") == "direct"
    expect listed.int_at("items.0.sail_id") == 3 and listed.int_at("items.1.sail_id") == 1
    expect ann.get("{path}?offset=1&limit=1").json_at("items") == "[{listed.json_at("items.1")}]"
    expect ann.get("{path}?offset=9").int_at("items.size") == 0

    expect ann.get("{path}/3").json_at("offer") == listed.json_at("items.0")
    expect ann.get("{path}/2").body == `{"matches":false,"reason":"too_small"}`

    _ = admin().delete("/sails/3")
    expect ann.get(path).int_at("total") == 1 and ann.get("{path}/3").status() == 404
    expect add_customer("bo").get(path).status() == 404
  })
}

test "a page's limit is from 1 to 200, and its offset isn't negative" {
  with_server(() => {
    ann = add_boat_owner("ann")
    expect ann.get("/boats/1/matches?limit=200").status() == 200
    for bad in ["limit=201", "limit=0", "offset=-1"] {
      expect ann.get("/boats/1/matches?{bad}").status() == 400
    }
  })
}

test "a stock of several batches is searched to its end" {
  with_server(() => {
    ann = add_customer("ann")
    for number in 0..401 { _ = admin().post("/sails", sail(price: 1000 - number)) }
    _ = ann.post("/boats", boat())

    listed = ann.get("/boats/1/matches")
    expect listed.int_at("total") == 401 and listed.int_at("items.size") == 50
    expect listed.int_at("items.0.sail_id") == 401
  })
}

test "matches that cost the same are in the order that they were recorded, across batches and pages" {
  with_server(() => {
    ann = add_customer("ann")

    // Every third costs less. The rest come to 71,316 cents, with a recut or without one.
    kinds = [sail(price: 71_315), sail(price: 71_316), sail(edges(9000, 9657, 3500))]
    for id in 1..=120 { _ = admin().post("/sails", kinds[id % 3]) }
    _ = ann.post("/boats", boat())

    // Postgres moves a row that's corrected, but it keeps its place here.
    expect admin().put("/sails/1", sail(name: "Nylon main", price: 71_316)).status() == 200

    var listed = List<Int>()
    for offset in 0..120 by 30 {
      page = ann.get("/boats/1/matches?limit=30&offset={offset}")
      for at in 0..page.int_at("items.size") { listed.push(page.int_at("items.{at}.sail_id")) }
    }

    ids = List.filled_by(120, at => at + 1)
    expect listed == ids.filter(id => id % 3 == 0) + ids.filter(id => id % 3 != 0)
  })
}

// ## Offers and reasons

test "new fittings are quoted at today's rates" {
  with_server(() => {
    ann = add_customer("ann")
    _ = admin().post("/sails", sail())
    _ = ann.post("/boats", boat(head: "ring"))
    expect ann.get("/boats/1/matches").int_at("items.0.quote.total_cents") == 43_500

    _ = admin().put("/rates", rates_with("ring_cents", 4000))
    listed = ann.get("/boats/1/matches")
    expect listed.text_at("items.0.kind") == "new_fittings"
    expect listed.int_at("items.0.quote.price_cents") == 40_000
    expect listed.int_at("items.0.quote.alterations.size") == 1
    expect listed.int_at("items.0.quote.alterations.0.cost_cents") == 4000
    expect listed.int_at("items.0.quote.total_cents") == 44_000
  })
}

test "an oversized sail is listed with its cut, until staff mark an area that's in the way" {
  with_server(() => {
    (ann, oversized) = (add_customer("ann"), edges(9000, 9657, 3500))
    _ = admin().post("/sails", sail(oversized))
    _ = ann.post("/boats", boat())

    listed = ann.get("/boats/1/matches")
    expect listed.text_at("items.0.kind") == "recut"
    expect listed.text_at("items.0.cut.kept_corner") == "tack"
    expect listed.json_at("items.0.cut.from") == `{"edge":"foot","from_kept_corner_mm":3000}`
    expect listed.json_at("items.0.cut.to") == `{"edge":"luff","from_kept_corner_mm":8000}`
    expect listed.int_at("items.0.quote.total_cents") == 71_316

    _ = admin().put("/sails/1", sail(oversized, areas: [patch([(0, 8900), (3400, 0), (0, 0)])]))
    expect ann.get("/boats/1/matches").int_at("total") == 0
    expect ann.get("/boats/1/matches/1").text_at("reason") == "no_cut_fits"
  })
}

// The offer's kind, what each alteration costs, and its total.
fn quoted(found: Reply) -> (Text, List<Int>, Int) {
  costs = List.filled_by(found.int_at("offer.quote.alterations.size"), at => {
    found.int_at("offer.quote.alterations.{at}.cost_cents")
  })

  (found.text_at("offer.kind"), costs, found.int_at("offer.quote.total_cents"))
}

test "a new foot gets its bolt rope again, unless the boat insists on a plain one" {
  with_server(() => {
    ann = add_boat_owner("ann")
    too_long = record_and_match(ann, sail(edges(8001, 8545, 3000), foot: "bolt_rope"))
    expect too_long.text_at("offer.cut.new_edge") == "foot"
    expect too_long.json_at("offer.edges") == edges(8000, 8544, 3000)
    expect quoted(too_long) == ("recut", [10_500, 3500, 3500, 5400], 62_900)
    expect quoted(record_and_match(ann, sail(foot: "bolt_rope"))) == ("direct", [], 40_000)

    // A cut leaves a plain edge, so only the uncut sail is charged for one.
    expect ann.put("/boats/1", boat(foot: "plain")).status() == 200
    expect quoted(ann.get("/boats/1/matches/1")) == ("recut", [10_500, 3500, 3500], 57_500)
    expect quoted(ann.get("/boats/1/matches/2")) == ("new_fittings", [1800], 41_800)
  })
}

test "of the reasons for no match, the type comes first, then the cloth and then the size" {
  with_server(() => {
    ann = add_boat_owner("ann", boat(sail_type: "main", max_cloth_gsm: 279))
    small = edges(4000, 4272, 1500)
    expect record_and_match(ann, sail(small, sail_type: "jib")).text_at("reason") == "wrong_type"
    expect record_and_match(ann, sail(small)).text_at("reason") == "cloth_too_heavy"
    expect record_and_match(ann, sail(small, cloth_gsm: 279)).text_at("reason") == "too_small"
  })
}

test "a jib is neither offered nor sold as a mainsail, unless it or the boat gives no type" {
  with_server(() => {
    buyer = add_boat_owner("Buyer", boat(head: "headboard", luff: "slides"))
    for body in [
      sail(sail_type: "main"),
      sail(sail_type: "jib", head: "ring", luff: "hanks"),
      sail(head: "ring", luff: "hanks"),
    ] {
      expect admin().post("/sails", body).status() == 201
    }

    expect matching_sails(buyer, 1) == [1, 2, 3]
    expect ints_in(buyer.get("/boats/1/matches"), "quote.total_cents") == [40_000, 60_200, 60_200]

    typed = boat(sail_type: "main", head: "headboard", luff: "slides")
    expect buyer.put("/boats/1", typed).status() == 200
    expect matching_sails(buyer, 1) == [1, 3]
    expect buyer.get("/boats/1/matches/2").body == `{"matches":false,"reason":"wrong_type"}`
    expect outcome(place(buyer, 1, 2, 60_200)) == "no_match"

    heavier = boat(sail_type: "main", min_cloth_gsm: 300, head: "headboard", luff: "slides")
    _ = buyer.put("/boats/1", heavier)
    expect buyer.get("/boats/1/matches/2").text_at("reason") == "wrong_type"
    expect buyer.get("/boats/1/matches/1").text_at("reason") == "cloth_too_light"

    rival = add_boat_owner("Rival", boat(head: "headboard", luff: "slides"))
    expect place(rival, 2, 2, 60_200).text_at("sail.sail_type") == "jib"
    expect buyer.get("/boats/1/matches/2").text_at("reason") == "taken"
  })
}

// ## Raising

test "a sail that hangs a little low is raised by the least that will do, at no charge" {
  with_server(() => {
    buyer = add_boat_owner("Buyer", boat(head: "headboard", luff: "slides"))
    cases: List<(Text, Int?)> = [
      (edges(7800, 8330, 2900), 7),
      (edges(7997, 8544, 3000), 1),
      (edges(7990, 8540, 2995), 6),
      (edges(7998, 8544, 3000), none),
      (edges(7800, 8417, 2901), 100),
      (edges(7994, 8511, 2900), 6),  // Its head is then at the space's.
    ]
    for (lengths, least) in cases {
      for body in [sail(lengths, areas: [patch([(0, 0), (400, 0), (0, 400)])]), sail(lengths)] {
        found = record_and_match(buyer, body)
        expect found.text_at("offer.kind") == "direct" and raised_mm(found) == least
        expect found.json_at("offer.edges") == lengths and not found.body.contains(`"cut"`)
        expect found.int_at("offer.quote.total_cents") == 40_000
      }
    }

    expect buyer.get("/boats/1/matches/1").int_at("offer.fill_percent") == 94
  })
}

test "a sail is still recut if it would have to go up over 100 mm, or past the space's head" {
  (lengths, total) = each((edges(7800, 8418, 2902), 57_293), (edges(7995, 8512, 2900), 57_346))
  with_server(() => {
    buyer = add_boat_owner("Buyer", boat(head: "headboard", luff: "slides"))
    found = record_and_match(buyer, sail(lengths))
    expect found.text_at("offer.cut.new_edge") == "foot" and raised_mm(found) is none
    expect found.int_at("offer.quote.total_cents") == total
  })
}
