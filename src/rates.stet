// The routes for the loft's price list, which is a table with one row.
import server/db { Tx }
import server/http { SignedIn, Staff }
import server/row
import server/verbs { Verbs }
import ./access
import ./quote { Rates }

pub fn add_routes(edit router: http.Router<Text>) {
  router.read("GET /rates", current_rates)
  router.change("PUT /rates", set_rates)
}

pub fn current_rates(user: SignedIn<Text>) -> Rates {
  row.required(db.one<Rates>("select * from {access.price_list(user)}"))
}

fn set_rates(staff: Staff<Text>, edit tx: Tx, new: Rates) -> Rates {
  price_list = access.price_list_for_staff(staff)
  tx.execute("delete from {price_list}")
  tx.insert(price_list, new)
  new
}
