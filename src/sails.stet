// The routes for the loft's stock.
import format
import json { Json }
import sql { Row }
import server/db { Tx }
import server/http { Created, Staff }
import server/row
import server/row_ids { Id }
import server/verbs { Verbs }
import ./access { Sails }
import ./sail { Sail }

pub fn add_routes(edit router: http.Router<Text>) { router.change("POST /sails", add_sail) }

data Stocked is Row { id: Id<Sails>, sail: Sail }
data SailView is Json { id: Id<Sails>, sail: format.Flat<Sail> }

fn Stocked.view(self) -> SailView { SailView { id: @id, sail: format.Flat(@sail) } }

fn add_sail(staff: Staff<Text>, edit tx: Tx, new: Sail) -> Created<SailView> {
  added = tx.execute_one<Stocked>("""
    insert into {access.sails_for_staff(staff)}
      (name, price_cents, cloth_gsm, luff_mm, leech_mm, foot_mm)
    values ({new.name}, {new.price_cents}, {new.cloth_gsm},
      {new.edges.luff_mm}, {new.edges.leech_mm}, {new.edges.foot_mm})
    returning *
    """)
  Created(row.required(added).view())
}
