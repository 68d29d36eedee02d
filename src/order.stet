// The rules of an order: when it may be placed, what it then records, and the steps of its work.
import error
import format
import json { Json }
import sql { Row }
import server/row_ids { Id }
import ./access { Role, Sails }
import ./boat { Boat }
import ./matches { Match }
import ./offer { Kind, Mismatch, Offer }
import ./quote { Rates }
import ./sail { Fittings, Name, Sail }
import ./sails { Stocked }
import ./shape { Edges, Shape, SquareMetres }

const max_placed_per_customer = 5

pub type Status = placed | in_work | ready | collected | cancelled
pub Status is Json
pub Status is Row

pub table Refusal | code: error.Sentence {
  sail_taken      | "sail_taken"
  no_match        | "no_match"
  quote_changed   | "quote_changed"
  too_many_orders | "too_many_orders"
  sail_gone       | "sail_gone"
  sail_changed    | "sail_changed"
}

// The offer as its customer saw it. A part that they leave out isn't compared.
pub data Seen { total_cents: Int, edges: Edges?, cloth_gsm: Int?, fittings: Fittings? }

fn Seen.differs_from(self, today: Match) -> Bool {
  offered = today.offer.value
  @total_cents != offered.quote.total_cents
    or @edges is some(edges) and edges != offered.edges
    or @cloth_gsm is some(cloth_gsm) and cloth_gsm != today.cloth_gsm
    or @fittings is some(fittings) and fittings != offered.fittings
}

// The sail as it was when it was ordered. A saved order is never rewritten, so this has to go on
// reading what every earlier build saved.
pub data SailCopy is Json {
  id: Id<Sails>,
  sail: format.Flat<Sail>,
  shape: Shape,
  area_m2: SquareMetres,
}

fn SailCopy.new(stocked: Stocked) -> SailCopy {
  shape = stocked.sail.edges.shape()
  SailCopy { id: stocked.id, sail: format.Flat(stocked.sail), shape, area_m2: shape.area_m2() }
}

// What was agreed. These are copies, since the boat and the rates may change, and the sail may go.
pub type Terms {
  pub readonly boat_name: Name,
  pub readonly sail_copy: json.AsText<SailCopy>,
  pub readonly match_copy: json.AsText<Match>,
}

// These are the names that a reply and the table give them.
pub Terms is Json {
  sail_copy as "sail"
  match_copy as "offer"
}

pub Terms is Row {
  sail_copy as "sail"
  match_copy as "offer"
}

pub fn Terms.sail_id(self) -> Id<Sails> { @match_copy.value.sail_id }

fn Terms.ordered_sail(self) -> read Sail { @sail_copy.value.sail.value }

pub fn Terms.agreed_offer(self) -> read Offer { @match_copy.value.offer.value }

pub fn Terms.new(
  stocked: Stocked,
  boat: Boat,
  rates: Rates,
  seen: Seen,
  already_placed: Int,
) -> Terms {
  // It's the true offer for this boat and this sail, at the total that the customer sent.
  claim if succeeds {
    matches.is_match_of(result.match_copy.value, stocked, boat, rates)
  }

  claim if succeeds { result.agreed_offer().quote.total_cents == seen.total_cents }
  claim if succeeds {
    result.boat_name == boat.name
      and result.sail_id() == stocked.id
      and result.sail_copy.value.id == stocked.id
      and result.ordered_sail() == stocked.sail
  }

  // Nobody is sold a sail that differs from what their order sent.
  claim if succeeds {
    is_as_seen(result.agreed_offer(), stocked.sail.cloth_gsm, seen)
  }

  // Whatever total they send, nobody gets a sail for less than its owner asked.
  claim if succeeds { seen.total_cents >= stocked.sail.price_cents }

  // It's refused for the first reason that applies, and never without one.
  spec has_offer = Offer(stocked.sail, boat, rates) returns _
  spec is_at_quote = Offer(stocked.sail, boat, rates) returns made
    and made.quote.total_cents == seen.total_cents
    and is_as_seen(made, stocked.sail.cloth_gsm, seen)
  claim (fails Refusal.sail_taken) == not stocked.available
  claim (fails Refusal.no_match) == (stocked.available and not has_offer)
  claim (fails Refusal.quote_changed) == (stocked.available and has_offer and not is_at_quote)
  claim (fails Refusal.too_many_orders)
    == (stocked.available and is_at_quote and already_placed >= 5)
  claim succeeds == (stocked.available and is_at_quote and already_placed < 5)

  found = Match(stocked, boat, rates) catch Mismatch(reason) {
    fail if reason is :taken { Refusal.sail_taken } else { Refusal.no_match }
  }

  if seen.differs_from(found) { fail Refusal.quote_changed }
  if already_placed >= max_placed_per_customer { fail Refusal.too_many_orders }

  spec lines = found.offer.value.quote.alterations
  prove every line in lines { line.cost_cents >= 0 }
  prove lines.sum(line => line.cost_cents) >= 0

  Terms {
    boat_name: boat.name,
    sail_copy: json.AsText(SailCopy(stocked)),
    match_copy: json.AsText(found),
  }
}

spec fn is_as_seen(sold: Offer, cloth_gsm: Int, seen: Seen) -> Bool {
  sold.edges == (seen.edges else sold.edges)
    and cloth_gsm == (seen.cloth_gsm else cloth_gsm)
    and sold.fittings == (seen.fittings else sold.fittings)
}

// A cancelled order doesn't hold its sail, so that may since have been sold, ordered or corrected.
// `stocked` is none if it has left the stock.
pub fn Terms.refusal_to_reopen(self, stocked: Stocked?) -> Refusal? {
  // It's refused for the first reason that applies, and never without one.
  spec copied = @ordered_sail()
  claim result == match stocked {
    none => some(Refusal.sail_gone)
    some(now) if not now.available => some(Refusal.sail_taken)
    some(now) if is_copy_of(copied, now.sail) => none
    else => some(Refusal.sail_changed)
  }

  today = stocked else return :sail_gone
  if not today.available { return :sail_taken }

  ordered = @ordered_sail()
  relabelled = Sail { ..today.sail, name: ordered.name, price_cents: ordered.price_cents }
  if relabelled != ordered { return :sail_changed }
  none
}

// The copy that staff work from is the sail in stock, apart from its name and its price.
spec fn is_copy_of(copied: Sail, in_stock: Sail) -> Bool {
  in_stock == Sail { ..copied, name: in_stock.name, price_cents: in_stock.price_cents }
}

// A reopened order charges for just the work that the sail in stock needs, and staff aren't sent to
// make a cut that isn't allowed. cut_safety.stet proves that an allowed one does no harm.
pub proof fn reopened_work_is_right(
  then: Stocked,
  now: Stocked,
  boat: Boat,
  rates: Rates,
  seen: Seen,
  already_placed: Int,
) {
  claim if Terms(then, boat, rates, seen, already_placed) returns terms
      and terms.refusal_to_reopen(now) is none {
    agreed = terms.agreed_offer()
    left = if agreed.cut is some(made) { made.applied_to(now.sail) } else { some(now.sail.edges) }
    left == agreed.edges and offer.lists_just_needed_work(agreed, now.sail)
  }
}

// Any order can be reopened if its sail is free, and at most its name and its price have changed.
pub proof fn is_reopened_at_any_price(
  then: Stocked,
  now: Stocked,
  boat: Boat,
  rates: Rates,
  seen: Seen,
) {
  require now.available, now.sail.cloth_gsm == then.sail.cloth_gsm
  require now.sail.edges == then.sail.edges, now.sail.fittings == then.sail.fittings
  require now.sail.reinforced_areas == then.sail.reinforced_areas
  require now.sail.sail_type == then.sail.sail_type
  claim every already_placed: Int {
    if Terms(then, boat, rates, seen, already_placed) returns terms {
      terms.refusal_to_reopen(now) is none
    }
  }
}

pub type Step = start | finish | collect | cancel | reopen

// It's none if someone in that role can't take the step from that status.
pub table status_after(step: Step, role: Role, status: Status) -> Status? {
  :start   | :staff | :placed            => :in_work
  :finish  | :staff | :in_work           => :ready
  :collect | :staff | :ready             => :collected
  :cancel  | _      | :placed            => :cancelled
  :cancel  | :staff | :in_work or :ready => :cancelled
  :reopen  | :staff | :cancelled         => :placed
  _        | _      | _                  => none
}

// A sail that work has begun on may no longer be as it was recorded, so it isn't offered again.
pub table sail_leaves_stock(before: Status, after: Status, kind: Kind) -> Bool {
  _                  | :collected | _                       => true
  :in_work or :ready | :cancelled | :new_fittings or :recut => true
  _                  | _          | _                       => false
}

// All that a customer can do is to cancel before the work starts, and they always can.
claim every step: Step, status: Status {
  status_after(step, :customer, status)
    == if step == :cancel and status == :placed { some(Status.cancelled) } else { none }
}

// A customer never takes a sail out of the stock.
claim every step: Step, before: Status, kind: Kind {
  if status_after(step, :customer, before) is some(after) {
    not sail_leaves_stock(before, after, kind)
  }
}

// Staff can end any order that's open. One that has ended never changes, except that staff can
// reopen one that was cancelled.
claim every step: Step, role: Role, status: Status {
  if status == :cancelled and step == :reopen and role == :staff {
    status_after(step, role, status) == Status.placed
  } else if status is :collected | :cancelled {
    status_after(step, role, status) is none
  } else {
    status_after(:cancel, :staff, status) == Status.cancelled
  }
}

// No sail goes back on offer that was sold or may have been altered, and no other is lost.
claim every step: Step, role: Role, before: Status, kind: Kind {
  if status_after(step, role, before) is some(after) {
    is_as_recorded = before == :placed or kind == :direct
    sail_leaves_stock(before, after, kind)
      == (after == :collected or after == :cancelled and not is_as_recorded)
  }
}
