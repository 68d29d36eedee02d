// The rules that the database itself enforces, and the data that earlier builds left in it.
import keys
import sql
import server/db { Schema }
import server/scenarios
import server/test_db
import ./main
import ./scenes {
  add_customer, admin, boat, open_loft, patch, place, raised_mm, sail, send_step, stock,
  with_server,
}

with scenarios

with Keys, keys.KeyChecks = scenes.server_keys()

// ## Rules

fn is_saved(update: Sql) -> Bool {
  db.transaction(tx => tx.execute(db.unchecked(update))) catch _ { return false }
  true
}

test "the database refuses such a sail too" {
  with_server(() => {
    _ = admin().post("/sails", sail())
    with db.Pool = db.new_pool(), db.Db = test_db.of_scene() {
      db.transaction(tx => tx.execute(db.unchecked("update sail set leech_mm = 10999")))
      expect db.transaction(
        tx => tx.execute(db.unchecked("update sail set leech_mm = 11000"))
      ) fails _
    }

    expect admin().get("/sails/1").int_at("edges.leech_mm") == 10_999
  })
}

test "the database refuses a sail or a space that lies flat, whichever edge is the longest" {
  with_server(() => {
    _ = admin().post("/sails", sail())
    _ = add_customer("ann").post("/boats", boat())
    with db.Pool = db.new_pool(), db.Db = test_db.of_scene() {
      for longest in [7999, 8000] {
        for (luff, leech, foot) in [
          (longest, 5000, 3000),
          (3000, longest, 5000),
          (5000, 3000, longest),
        ] {
          expect is_saved("update sail set luff_mm = {luff}, leech_mm = {leech}, foot_mm = {foot}")
            == (longest == 7999)
          expect is_saved("update boat set luff_mm = {luff}, leech_mm = {leech}, foot_mm = {foot}")
            == (longest == 7999)
        }
      }
    }
  })
}

const second_order_of_each_sail: Sql = """
  insert into sail_order (status, customer_id, customer_name, boat_name, sail_id, sail, offer)
  select 'placed', 3, 'Rival', 'Tern', sail_id, sail, offer from sail_order
  """

test "the database itself refuses to promise, correct or remove a held sail" {
  with_server(() => {
    _ = place(open_loft().0, 1, 1, 71_316)
    with db.Pool = db.new_pool(), db.Db = test_db.of_scene() {
      expect not is_saved(second_order_of_each_sail)

      for id in [1, 2] {
        expect is_saved("update sail set price_cents = 1 where id = {id}") == (id == 2)
        expect is_saved("delete from sail where id = {id}") == (id == 2)
      }
    }
  })
}

test "the database itself refuses to remove an order, or to change more than its status" {
  with_server(() => {
    _ = place(open_loft().0, 1, 1, 71_316)
    with db.Pool = db.new_pool(), db.Db = test_db.of_scene() {
      expect not is_saved("delete from sail_order")
      expect not is_saved("update sail_order set id = 2")
      expect not is_saved("update sail_order set customer_id = 3")
      expect not is_saved("update sail_order set customer_name = 'Rival'")
      expect not is_saved("update sail_order set boat_name = 'Tern'")
      expect not is_saved("update sail_order set sail_id = 2")
      expect not is_saved("update sail_order set sail = offer")
      expect not is_saved("update sail_order set offer = sail")

      // A sail that's been sold can't be promised again either.
      expect is_saved("update sail_order set status = 'collected'")
      expect not is_saved(second_order_of_each_sail)
    }
  })
}

// ## Data from earlier builds

// The last build without orders ran the migrations as far as `create_price_list`.
const step_count_before_orders = 6

// The last build without sail types or raising ran them as far as `order_is_never_removed`.
const step_count_before_raising = 11

test "a sail that an earlier build saved with an area past its head is still matched and corrected" {
  with_server(() => {
    ann = add_customer("ann")
    _ = admin().post("/sails", sail(areas: [patch([(0, 7500), (100, 7500), (-25, 7777)])]))
    _ = ann.post("/boats", boat())
    with db.Pool = db.new_pool(), db.Db = test_db.of_scene() {
      db.transaction(
        tx => tx.execute(
          db.unchecked(
            "update sail set reinforced_areas = replace(reinforced_areas::text, '7777', '8130')::jsonb"
          )
        )
      )
    }

    expect ann.get("/sails").int_at("items.0.reinforced_areas.0.outline.2.y_mm") == 8130
    expect ann.get("/boats/1/matches").int_at("total") == 1
    expect admin().put("/sails/1", sail()).status() == 200
  })
}

const sail_of_earlier_build: Sql = """
  insert into sail (name, price_cents, cloth_gsm, luff_mm, leech_mm, foot_mm,
    head, tack, clew, luff, foot, reinforced_areas)
  values ('Old main', 50000, 280, 8000, 8544, 3000, 'headboard', 'ring', 'ring', 'slides', 'plain',
    '[\{"name": "past the head", "uncuttable": true, "outline":
      [\{"x_mm": 0, "y_mm": 7500}, \{"x_mm": 100, "y_mm": 7500}, \{"x_mm": -25, "y_mm": 8130}]}]')
  """

test "a sail from before there were orders is available, even one that staff couldn't record now" {
  old_steps = Migrations.steps[..step_count_before_orders]
  test_db.run(main.main, old_steps, inserts: [sail_of_earlier_build], () => {
    expect stock(admin()) == [(1, true)]

    _ = admin().post("/boats", boat())
    expect place(admin(), 1, 1, 50_000).int_at("sail.reinforced_areas.0.outline.2.y_mm") == 8130
  })
}

// These two are as the last build that didn't raise sails sent them.
const old_copy_of_sail: Text = `{"id":1,"name":"Dacron main","price_cents":40000,"cloth_gsm":280,`
  + `"edges":{"luff_mm":7997,"leech_mm":8544,"foot_mm":3000},`
  + `"fittings":{"head":"headboard","tack":"ring","clew":"ring","luff":"slides","foot":"plain"},`
  + `"reinforced_areas":[],"shape":{"tack":{"x_mm":0,"y_mm":0},"head":{"x_mm":0,"y_mm":7997},`
  + `"clew":{"x_mm":3000,"y_mm":-3}},"area_m2":12.00}`

const old_offer: Text = `{"sail_id":1,"name":"Dacron main","cloth_gsm":280,"kind":"recut",`
  + `"cut":{"new_edge":"foot","kept_corner":"head",`
  + `"from":{"edge":"luff","from_kept_corner_mm":7997},`
  + `"to":{"edge":"leech","from_kept_corner_mm":8540}},`
  + `"edges":{"luff_mm":7997,"leech_mm":8540,"foot_mm":2999},"area_m2":11.99,"fill_percent":99,`
  + `"fittings":{"head":"headboard","tack":"ring","clew":"ring","luff":"slides","foot":"plain"},`
  + `"quote":{"price_cents":40000,"alterations":[`
  + `{"work":"cut","cost_cents":10499,"edge":"foot","length_mm":2999},`
  + `{"work":"corner_fitting","cost_cents":3500,"corner":"tack","fitting":"ring"},`
  + `{"work":"corner_fitting","cost_cents":3500,"corner":"clew","fitting":"ring"}],`
  + `"total_cents":57499}}`

const loft_before_raising: Sql = """
  insert into sail (name, price_cents, cloth_gsm, luff_mm, leech_mm, foot_mm,
    head, tack, clew, luff, foot, reinforced_areas)
  select 'Dacron main', 40000, 280, 7997, 8544, 3000, 'headboard', 'ring', 'ring', 'slides', 'plain', '[]'
  from generate_series(1, 2);
  insert into boat (owner_id, name, luff_mm, leech_mm, foot_mm,
    min_fill_percent, min_cloth_gsm, max_cloth_gsm, head, luff)
  values (1, 'Petrel', 8000, 8544, 3000, 70, 1, 2000, 'headboard', 'slides')
  """

const order_before_raising: Sql = """
  insert into sail_order (status, customer_id, customer_name, boat_name, sail_id, sail, offer)
  values ('placed', 1, 'admin', 'Petrel', 1, {old_copy_of_sail}::jsonb, {old_offer}::jsonb)
  """

test "an order from before sails were raised keeps its cut, and a sail like it in stock is raised" {
  old_rows = [loft_before_raising, order_before_raising]
  old_steps = Migrations.steps[..step_count_before_raising]
  test_db.run(main.main, old_steps, inserts: old_rows, () => {
    placed = admin().get("/orders/1")
    expect placed.json_at("sail") == old_copy_of_sail and placed.json_at("offer") == old_offer
    expect send_step(admin(), 1, "cancel") == "cancelled"
    expect admin().post("/orders/1/reopen", "").body == placed.body

    for path in ["/sails/1", "/sails/2", "/boats/1"] {
      shown = admin().get(path)
      expect shown.status() == 200 and not shown.contains("sail_type")
    }

    found = admin().get("/boats/1/matches/2")
    expect found.text_at("offer.kind") == "direct" and raised_mm(found) == 1
    expect found.int_at("offer.quote.total_cents") == 40_000
  })
}
