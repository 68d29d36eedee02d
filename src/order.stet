// The rules of an order: when it may be placed, and what it then records.
import error
import json { Json }
import sql { Row }
import ./boat { Boat }
import ./matches { Match }
import ./offer { Mismatch, Offer }
import ./quote { Rates }
import ./sail { Name }
import ./sails { SailView, Stocked }

const max_placed_per_customer = 5

pub type Status = placed | in_work | ready | collected | cancelled
pub Status is Json
pub Status is Row

pub table Refusal | code: error.Sentence {
  sail_taken      | "sail_taken"
  no_match        | "no_match"
  quote_changed   | "quote_changed"
  too_many_orders | "too_many_orders"
}

// What was agreed. These are copies, since the boat and the rates may change, and the sail may go.
pub type Terms {
  pub readonly boat_name: Name,
  pub readonly sail: json.AsText<SailView>,
  pub readonly offer: json.AsText<Match>,
}

pub Terms is Json
pub Terms is Row

pub fn Terms.new(
  stocked: Stocked,
  boat: Boat,
  rates: Rates,
  total_cents: Int,
  already_placed: Int,
) -> Terms {
  // It's the true offer for this boat and this sail, at the total that the customer sent.
  claim if succeeds {
    matches.is_match_of(result.offer.value, stocked, boat, rates)
  }

  claim if succeeds {
    result.offer.value.offer.value.quote.total_cents == total_cents
  }

  claim if succeeds {
    result.boat_name == boat.name
      and result.sail.value.id == stocked.id
      and result.sail.value.sail.value == stocked.sail
  }

  // Whatever total they send, nobody gets a sail for less than its owner asked.
  claim if succeeds { total_cents >= stocked.sail.price_cents }

  // It's refused for the first reason that applies, and never without one.
  spec has_offer = Offer(stocked.sail, boat, rates) returns _
  spec is_at_quote =
    Offer(stocked.sail, boat, rates) returns made and made.quote.total_cents == total_cents
  claim (fails Refusal.sail_taken) == not stocked.available
  claim (fails Refusal.no_match) == (stocked.available and not has_offer)
  claim (fails Refusal.quote_changed) == (stocked.available and has_offer and not is_at_quote)
  claim succeeds == (stocked.available and is_at_quote and already_placed < 5)

  found = Match(stocked, boat, rates) catch Mismatch(reason) {
    fail if reason is :taken { Refusal.sail_taken } else { Refusal.no_match }
  }

  if found.offer.value.quote.total_cents != total_cents { fail Refusal.quote_changed }
  if already_placed >= max_placed_per_customer { fail Refusal.too_many_orders }

  Terms { boat_name: boat.name, sail: json.AsText(stocked.sail_view()), offer: json.AsText(found) }
}
