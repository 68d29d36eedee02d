// The loft's stock, through the real server.
import keys
import server/scenarios { anonymous }
import server/test_db
import ./scenes { add_customer, admin, boat, edges, patch, sail, with_server }

with scenarios

with Keys, keys.KeyChecks = scenes.server_keys()

// ## Recording, correcting and removing a sail

test "only staff record a sail" {
  with_server(() => {
    expect anonymous().post("/sails", sail()).status() == 401
    expect add_customer("ann").post("/sails", sail()).status() == 403
    added = admin().post("/sails", sail())
    expect added.status() == 201 and added.int_at("edges.leech_mm") == 8544
  })
}

test "a sail whose edges can't form a triangle is refused" {
  with_server(() => {
    for flat in [edges(8000, 5000, 3000), edges(3000, 8000, 5000), edges(5000, 2000, 8000)] {
      refused = admin().post("/sails", sail(flat))
      expect refused.status() == 400 and refused.contains("can't form a triangle")
    }

    for bad in [edges(0, 5000, 5000), edges(-1, 5000, 5000), edges(100_001, 99_000, 9000)] {
      expect admin().post("/sails", sail(bad)).status() == 400
    }

    expect admin().post("/sails", sail(price: -1)).status() == 400
    expect test_db.rows("select id from sail").is_empty()
    expect admin().post("/sails", sail(edges(8000, 5001, 3000))).status() == 201
  })
}

test "a retry doesn't stock a sail twice, even if a reply is lost" {
  with_server(() => {
    staff = admin().with_header("idempotency-key", "k")
    _ = simulate(only: [:lost_reply], () => staff.post("/sails", sail()))
    expect staff.post("/sails", sail()).status() == 201
    expect test_db.rows("select id from sail").size == 1
  })
}

test "a customer sees each sail's shape, and only staff correct or remove it" {
  with_server(() => {
    ann = add_customer("ann")
    path = "/sails/{admin().post("/sails", sail()).int_at("id")}"
    shown = ann.get(path)
    expect shown.json_at("shape.clew") == `{"x_mm":3000,"y_mm":0}`
    expect shown.json_at("area_m2") == "12.00"
    expect anonymous().get(path).status() == 401

    expect ann.put(path, sail(price: 1)).status() == 403 and ann.delete(path).status() == 403
    expect admin().put(path, sail(edges(8000, 5000, 3000))).status() == 400
    expect admin().put(path, sail(edges(8000, 5000, 5000))).status() == 200
    expect ann.get("/sails").json_at("items.0.shape.clew") == `{"x_mm":3000,"y_mm":4000}`

    expect admin().delete(path).status() == 204
    expect ann.get(path).status() == 404 and admin().put(path, sail()).status() == 404
  })
}

fn body_for(path: Str, sail_type: Text?) -> Text {
  if path == "/sails" { sail(sail_type: sail_type) } else { boat(sail_type: sail_type) }
}

test "a sail or a boat may give a type, which is shown only while it does" {
  path = each("/sails", "/boats")
  with_server(() => {
    expect admin().post(path, body_for(path, "spinnaker")).status() == 400
    expect admin().post(path, body_for(path, "jib")).text_at("sail_type") == "jib"
    expect not admin().post(path, body_for(path, none)).contains("sail_type")

    expect admin().put("{path}/2", body_for(path, "spinnaker")).status() == 400
    expect admin().put("{path}/2", body_for(path, "main")).text_at("sail_type") == "main"
    expect admin().put("{path}/1", body_for(path, none)).status() == 200

    listed = admin().get(path)
    expect not listed.json_at("items.0").contains("sail_type")
    expect listed.text_at("items.1.sail_type") == "main"
  })
}

// ## Reinforced areas

test "a sail's fittings and reinforced areas are kept, and an area has to be on the sail" {
  with_server(() => {
    corners = [(-10, -10), (400, 0), (0, 600)]
    at_tack = patch(corners)
    path = "/sails/{admin().post("/sails", sail(areas: [at_tack])).int_at("id")}"
    expect admin().get(path).json_at("reinforced_areas.0") == at_tack
    expect admin().get(path).text_at("fittings.luff") == "slides"

    swapped = patch([(7000, 0), (7000, 300), (8000, 0)])
    refused = admin().put(path, sail(areas: [swapped]))
    expect refused.status() == 400 and refused.contains("off the sail")

    for bad in [patch([(0, 0), (9, 9)]), patch(corners, uncuttable: none)] {
      expect admin().put(path, sail(areas: [bad])).status() == 400
    }

    expect admin().put(path, sail(head: "hanks")).status() == 400
    expect admin().put(path, sail()).status() == 200
    expect admin().get(path).int_at("reinforced_areas.size") == 0
  })
}

test "an area may be 25 mm past an edge or a corner, and no more" {
  with_server(() => {
    _ = admin().post("/sails", sail())
    for (near, far) in [
      ((-25, 4000), (-26, 4000)),    // the luff
      ((1500, -25), (1500, -26)),    // the foot
      ((1525, 4000), (1526, 4000)),  // the leech
      ((0, 8025), (0, 8026)),        // the head
      ((-15, -20), (-15, -21)),      // the tack
      ((3020, -15), (3021, -15)),    // the clew
      ((-7, 8024), (-25, 8130)),     // This is within 25 mm of the luff's line and the leech's.
    ] {
      allowed = sail(areas: [patch([(100, 100), (200, 100), near])])
      expect admin().post("/sails", allowed).status() == 201
      expect admin().put("/sails/1", allowed).status() == 200

      mistyped = sail(areas: [patch([(100, 100), (200, 100), far])])
      for refused in [admin().post("/sails", mistyped), admin().put("/sails/1", mistyped)] {
        expect refused.status() == 400 and refused.contains("off the sail")
      }
    }
  })
}

test "a sail may have 32 areas of 16 points, and no more" {
  with_server(() => {
    for (areas, points, status) in [(32, 16, 201), (33, 16, 400), (32, 17, 400)] {
      area = patch(List.filled_by(points, at => (10 * at, at * at)))
      sent = sail(areas: List.filled(areas, area))
      expect admin().post("/sails", sent).status() == status
    }
  })
}
