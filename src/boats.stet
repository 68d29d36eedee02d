// The routes for a customer's own boats. Anyone else's gets 404, as if it didn't exist.
import error
import format
import json { Json }
import sql { Row }
import server/db { Page, Tx }
import server/http { Created, SignedIn }
import server/owned
import server/row
import server/row_ids { Id }
import server/verbs { Verbs }
import ./access { Boats }
import ./boat { Boat }

const max_boats_per_customer = 100

pub fn add_routes(edit router: http.Router<Text>) {
  router.read("GET /boats", list_boats)
  router.read("GET /boats/:id", show_boat)
  router.change("POST /boats", add_boat)
  router.change("PUT /boats/:id", correct_boat)
  router.change("DELETE /boats/:id", remove_boat)
}

pub data SavedBoat is Row { id: Id<Boats>, boat: Boat }
data BoatView is Json { id: Id<Boats>, boat: format.Flat<Boat> }

fn SavedBoat.view(self) -> BoatView { BoatView { id: @id, boat: format.Flat(@boat) } }

fn list_boats(user: SignedIn<Text>, paging: owned.Wanted<100>) -> Page<BoatView> {
  page = db.page<SavedBoat>(access.own_boats(user), "id", paging.page())
  Page { items: page.items.map(saved => saved.view()), next: page.next }
}

pub fn find(user: SignedIn<Text>, id: Id<Boats>) -> SavedBoat {
  error.found(db.find<SavedBoat>(access.own_boats(user), id))
}

fn show_boat(user: SignedIn<Text>, id: Id<Boats>) -> BoatView { find(user, id).view() }

fn add_boat(user: SignedIn<Text>, edit tx: Tx, new: Boat) -> Created<BoatView> {
  boats = access.own_boats(user)
  if row.required(tx.one<Int>("select count(*) from {boats}")) >= max_boats_per_customer {
    fail error.conflict(code: "too_many_boats")
  }

  (space, fittings) = (new.space, new.fittings)
  added = tx.execute_one<SavedBoat>("""
    insert into {boats}
      (name, sail_type, luff_mm, leech_mm, foot_mm, min_fill_percent, min_cloth_gsm, max_cloth_gsm,
        head, tack, clew, luff, foot)
    values ({new.name}, {new.sail_type}, {space.luff_mm}, {space.leech_mm}, {space.foot_mm},
      {new.min_fill_percent}, {new.min_cloth_gsm}, {new.max_cloth_gsm},
      {fittings.head}, {fittings.tack}, {fittings.clew}, {fittings.luff}, {fittings.foot})
    returning *
    """)
  Created(row.required(added).view())
}

fn correct_boat(user: SignedIn<Text>, edit tx: Tx, id: Id<Boats>, new: Boat) -> BoatView {
  boats = access.own_boats(user)
  corrected = SavedBoat { id, boat: new }
  tx.save(boats, error.found(tx.find<SavedBoat>(boats, id)), corrected)
  corrected.view()
}

fn remove_boat(user: SignedIn<Text>, edit tx: Tx, id: Id<Boats>) {
  tx.must_change("delete from {access.own_boats(user)} where id = {id}")
}
