// The routes for the loft's stock.
import error
import format
import json { Json }
import sql { Row }
import server/db { Page, Tx }
import server/http { Created, SignedIn, Staff }
import server/owned
import server/row
import server/row_ids { Id }
import server/verbs { Verbs }
import ./access { Sails }
import ./sail { NewSail, Sail }
import ./shape { Shape, SquareMetres }

pub fn add_routes(edit router: http.Router<Text>) {
  router.read("GET /sails", list_sails)
  router.read("GET /sails/:id", show_sail)
  router.change("POST /sails", add_sail)
  router.change("PUT /sails/:id", correct_sail)
  router.change("DELETE /sails/:id", remove_sail)
}

// Just the table's columns, for saving a sail, or reading many without looking up each one's hold.
pub data SailRow is Row { id: Id<Sails>, sail: Sail }

// What matching and ordering decide from. A sail is available unless an order holds it.
pub data Stocked is Row { id: Id<Sails>, sail: Sail, available: Bool }

// This looks up each sail's hold. With `not exists`, Postgres reads all the holds for every page.
pub fn with_availability(sails: sql.Rows<Sails>) -> sql.Rows<Stocked> {
  """
    select sail.*, (select 1 from {access.holds()} hold where hold.sail_id = sail.id) is null as available
    from {sails}
    """
}

// The reply about a sail. Orders keep an `order.SailCopy` instead, so this can change without them.
data StockView is Json {
  id: Id<Sails>,
  sail: format.Flat<Sail>,
  shape: Shape,
  area_m2: SquareMetres,
  available: Bool,
}

// The sail's text is all from the row that `id` names.
StockView is row_ids.Searchable { skip sail }

fn Stocked.view(self) -> StockView {
  shape = @sail.edges.shape()
  StockView {
    id: @id,
    sail: format.Flat(@sail),
    shape,
    area_m2: shape.area_m2(),
    available: @available,
  }
}

fn list_sails(user: SignedIn<Text>, paging: owned.Wanted<100>) -> Page<StockView> {
  page = db.page<Stocked>(with_availability(access.sails(user)), "id", paging.page())
  Page { items: page.items.map(stocked => stocked.view()), next: page.next }
}

pub fn find(user: SignedIn<Text>, id: Id<Sails>) -> Stocked {
  error.found(db.find<Stocked>(with_availability(access.sails(user)), id))
}

fn show_sail(user: SignedIn<Text>, id: Id<Sails>) -> StockView { find(user, id).view() }

fn add_sail(staff: Staff<Text>, edit tx: Tx, sent: NewSail) -> Created<StockView> {
  new = sent.sail.value
  (edges, fittings) = (new.edges, new.fittings)
  added = tx.execute_one<Stocked>("""
    insert into {access.sails_for_staff(staff)}
      (name, sail_type, price_cents, cloth_gsm, luff_mm, leech_mm, foot_mm,
        head, tack, clew, luff, foot, reinforced_areas)
    values ({new.name}, {new.sail_type}, {new.price_cents}, {new.cloth_gsm},
      {edges.luff_mm}, {edges.leech_mm}, {edges.foot_mm},
      {fittings.head}, {fittings.tack}, {fittings.clew}, {fittings.luff}, {fittings.foot},
      {new.reinforced_areas})
    returning *, true as available
    """)
  Created(row.required(added).view())
}

pub fn find_for_staff(staff: Staff<Text>, edit tx: Tx, id: Id<Sails>) -> Stocked? {
  tx.find<Stocked>(with_availability(access.sails_for_staff(staff).read_only()), id)
}

fn find_unheld(staff: Staff<Text>, edit tx: Tx, id: Id<Sails>) -> SailRow {
  stocked = error.found(find_for_staff(staff, edit tx, id))
  if not stocked.available { fail error.conflict(code: "sail_taken") }
  SailRow { id, sail: stocked.sail }
}

fn correct_sail(staff: Staff<Text>, edit tx: Tx, id: Id<Sails>, sent: NewSail) -> StockView {
  (before, new) = (find_unheld(staff, edit tx, id), sent.sail.value)
  tx.save(access.sails_for_staff(staff), before, SailRow { id, sail: new })
  Stocked { id, sail: new, available: true }.view()
}

// For a sail that's been sold without an order, or that its owner has taken back.
fn remove_sail(staff: Staff<Text>, edit tx: Tx, id: Id<Sails>) {
  removed = find_unheld(staff, edit tx, id)
  tx.delete(access.sails_for_staff(staff), removed)
}
