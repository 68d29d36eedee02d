// The routes that match the stock to a customer's boat.
import format
import json { Json }
import server/db
import server/http { SignedIn }
import server/row_ids { Id }
import server/verbs { Verbs }
import ./access { Boats, Sails }
import ./boat { Boat }
import ./boats
import ./offer { Mismatch, Offer }
import ./quote { Rates }
import ./rates
import ./sail { Name }
import ./sails { SailRow, Stocked }

pub fn add_routes(edit router: http.Router<Text>) {
  // A thousand sails take all of a request's usual CPU time. With a time limit of its own, the
  // route's CPU limit applies to each batch instead.
  router.with(http.Options { time_limit: 30s }, group => {
    group.read("GET /boats/:id/matches", list_matches)
  })

  router.read("GET /boats/:id/matches/:sail_id", try_one_sail)
}

// This is a reply, but an order also saves one. So it has to go on reading what earlier builds
// saved.
pub data Match is Json { sail_id: Id<Sails>, name: Name, cloth_gsm: Int, offer: format.Flat<Offer> }

pub fn Match.new(stocked: Stocked, boat: Boat, prices: Rates) -> Match {
  claim (fails Mismatch.taken) == not stocked.available

  if not stocked.available { fail Mismatch.taken }

  offer = format.Flat(Offer(stocked.sail, boat, prices))
  Match { sail_id: stocked.id, name: stocked.sail.name, cloth_gsm: stocked.sail.cloth_gsm, offer }
}

type PageSize = Int where 1 <= it <= 200
data Window is http.Query { offset: Size = 0, limit: PageSize = 50 }
data Matches is Json { boat_name: Name, total: Int, items: List<Match> }

// The stock is read in batches, so that a large loft holds neither a core nor a connection.
const batch_size = 50

fn list_matches(
  user: SignedIn<Text>,
  request: http.Request,
  id: Id<Boats>,
  window: Window,
) -> Matches {
  (boat, prices) = (boats.find(user, id).boat, rates.current_rates(user))

  // For the whole stock, this is quicker than looking up each sail's hold.
  held = Set.of(db.all<Id<Sails>>("select sail_id from {access.holds()}"))

  var found = List<Match>(), after: Text? = none
  loop {
    batch = db.page<SailRow>(access.sails(user), "id", db.PageRequest { after, limit: batch_size })
    stock = batch.items.map(saved => {
      Stocked { id: saved.id, sail: saved.sail, available: not held.has(saved.id) }
    })

    found.append(request.compute(() => matches_among(stock, boat, prices)))
    after = batch.next else break
  }

  sort_cheapest_first(edit found)
  rest = found[min(window.offset, found.size)..]
  Matches { boat_name: boat.name, total: found.size, items: copy rest.first_items(window.limit) }
}

fn matches_among(stock: [Stocked], boat: Boat, prices: Rates) -> List<Match> {
  // Each match is an available sail's own offer, and no available sail that has one is left out.
  claim every found in result {
    any stocked in stock { is_match_of(found, stocked, boat, prices) }
  }

  claim every stocked in stock {
    if stocked.available and Offer(stocked.sail, boat, prices) returns _ {
      any found in result { found.sail_id == stocked.id }
    }
  }

  stock.filter_map(stocked => Match(stocked, boat, prices) catch Mismatch(_) { none })
}

pub spec fn is_match_of(found: Match, stocked: Stocked, boat: Boat, prices: Rates) -> Bool {
  stocked.available
    and found.sail_id == stocked.id
    and found.name == stocked.sail.name
    and found.cloth_gsm == stocked.sail.cloth_gsm
    and Offer(stocked.sail, boat, prices) returns made
    and found.offer.value == made
}

// The stock is read in the order that it was recorded, so sails that cost the same stay in that
// order.
fn sort_cheapest_first(edit found: List<Match>) {
  claim found.sorted(is_cheaper), keeps_ties(found, old found, is_cheaper)

  found.sort_by(each => each.offer.value.quote.total_cents)
}

spec fn is_cheaper(a: Match, b: Match) -> Bool {
  a.offer.value.quote.total_cents < b.offer.value.quote.total_cents
}

// It has either the match, or the reason that there's none.
data Verdict is Json { matches: Bool, offer: Match? = none, reason: Mismatch? = none }

fn try_one_sail(user: SignedIn<Text>, id: Id<Boats>, sail_id: Id<Sails>) -> Verdict {
  (boat, stocked) = (boats.find(user, id).boat, sails.find(user, sail_id))
  found = Match(stocked, boat, rates.current_rates(user)) catch Mismatch(reason) {
    return Verdict { matches: false, reason }
  }

  Verdict { matches: true, offer: found }
}
