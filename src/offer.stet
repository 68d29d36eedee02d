// Decides whether one sail can be offered for one boat, with what work, and at what cost.
import json { Json }
import ./boat { Boat }
import ./cut { Cut }
import ./quote { CornerWork, CutWork, EdgeWork, Quote, Rates, Work }
import ./sail { Fittings, Sail }
import ./search
import ./shape { Corner, Edge, Edges, Raise, SquareMetres }

pub type Kind = direct | new_fittings | recut

// The edges, the area and the fittings are the sail's once the work is done.
pub data Offer is Json {
  kind: Kind,
  cut: Cut?,
  raised_mm: Raise? = none,  // It's left out if the sail needs no raising.
  edges: Edges,
  area_m2: SquareMetres,
  fill_percent: Int,
  fittings: Fittings,
  quote: Quote,
}

// `taken` is for a sail that an order holds, which `Offer.new` doesn't know about.
pub type Mismatch = taken | wrong_type | cloth_too_light | cloth_too_heavy | too_small | no_cut_fits
pub Mismatch is Json

pub fn Offer.new(sail: Sail, boat: Boat, rates: Rates) -> Offer {
  claim if succeeds { is_honest(result, sail, boat) }
  claim if succeeds { boat.min_cloth_gsm <= sail.cloth_gsm <= boat.max_cloth_gsm }
  claim if succeeds { suits(result.edges, result.raised_mm else 0, boat) }
  claim if succeeds { is_measured(result, boat) }
  claim if succeeds { quote.is_at_rates(result.quote, rates) }
  claim if succeeds and result.cut is some(made) { made.applied_to(sail) == result.edges }

  // Nobody is offered a jib for a mainsail, or a mainsail for a jib.
  claim if succeeds and sail.sail_type is some(recorded) and boat.sail_type is some(wanted) {
    recorded == wanted
  }

  spec is_type_right =
    sail.sail_type is none or boat.sail_type is none or sail.sail_type == boat.sail_type
  spec is_wanted = is_type_right and boat.min_cloth_gsm <= sail.cloth_gsm <= boat.max_cloth_gsm
  spec is_large_enough = shape.fills(sail.edges.shape(), boat.space.shape(), boat.min_fill_percent)

  // A sail that fits uncut, raised or not, always gets an offer. It's never cut, or raised further
  // than it has to be.
  claim every mm in 0..=100 {
    if is_wanted and is_large_enough and fits(sail.edges, mm, boat) {
      succeeds and result.cut is none and (result.raised_mm else 0) <= mm
    }
  }

  // Only an uncut sail is raised, and never so far that its head is above the space's.
  claim if succeeds and result.raised_mm is some(mm) {
    result.cut is none and 1 <= mm <= 100 and sail.edges.luff_mm + mm <= boat.space.luff_mm
  }

  // Of the cuts that the search finds, it's the cheapest that leaves nearly the most sail.
  claim if succeeds and result.cut is not none {
    is_best_among(result, all_recuts(sail, boat, rates))
  }

  // The reason for no match is true. For `no_cut_fits` that's as far as the search can tell.
  claim never (fails Mismatch.taken)
  claim (fails Mismatch.wrong_type) == not is_type_right
  claim (fails Mismatch.cloth_too_light) == (is_type_right and sail.cloth_gsm < boat.min_cloth_gsm)
  claim (fails Mismatch.cloth_too_heavy) == (is_type_right and sail.cloth_gsm > boat.max_cloth_gsm)
  claim (fails Mismatch.too_small) == (is_wanted and not is_large_enough)
  claim (fails Mismatch.no_cut_fits)
    == (is_wanted
      and is_large_enough
      and every mm in 0..=100 { not fits(sail.edges, mm, boat) }
      and every edge: Edge { not has_recut(edge, sail, boat) })

  // This doesn't take the search's word. A sail that can be cut to the very measurements that the
  // customer entered is never turned down for want of a cut.
  claim every made: Cut {
    if made.applied_to(sail) == boat.space { never (fails Mismatch.no_cut_fits) }
  }

  if sail.sail_type is some(recorded) and boat.sail_type is some(wanted) and recorded != wanted {
    fail Mismatch.wrong_type
  }

  if sail.cloth_gsm < boat.min_cloth_gsm { fail Mismatch.cloth_too_light }
  if sail.cloth_gsm > boat.max_cloth_gsm { fail Mismatch.cloth_too_heavy }

  if not fills_enough(sail.edges, boat) { fail Mismatch.too_small }
  if offer_with(none, sail, boat, rates) is some(uncut) { return uncut }

  prove suits(boat.space, 0, boat)  // So a cut that leaves exactly the space will do.
  best_of(all_recuts(sail, boat, rates)) else fail Mismatch.no_cut_fits
}

fn all_recuts(sail: Sail, boat: Boat, rates: Rates) -> List<Offer> {
  claim every edge: Edge {
    if recut(edge, sail, boat, rates) is some(offer) { result.has(offer) }
  } by {
    cases edge
  }

  claim result.is_empty() == every edge: Edge { not has_recut(edge, sail, boat) }
  claim every offer in result {
    offer.cut is some(made)
      and made.applied_to(sail) == offer.edges
      and is_honest(offer, sail, boat)
      and offer.raised_mm is none
      and suits(offer.edges, 0, boat)
      and is_measured(offer, boat)
      and quote.is_at_rates(offer.quote, rates)
  }

  Edge.all.filter_map(edge => recut(edge, sail, boat, rates))
}

fn recut(new_edge: Edge, sail: Sail, boat: Boat, rates: Rates) -> Offer? {
  claim (result is not none) == has_recut(new_edge, sail, boat)

  offer_with(try search.largest_cut(sail, boat.space, new_edge), sail, boat, rates)
}

// The claims above call this too, so it has its own. `Shape.fits_in` says what a fit is.
fn suits(edges: Edges, raised_mm: Raise, boat: Boat) -> Bool {
  spec is_large_enough = shape.fills(edges.shape(), boat.space.shape(), boat.min_fill_percent)
  claim result == (fits(edges, raised_mm, boat) and is_large_enough)

  edges.shape().raised_by(raised_mm).fits_in(boat.space.shape()) and fills_enough(edges, boat)
}

spec fn fits(edges: Edges, raised_mm: Raise, boat: Boat) -> Bool {
  edges.shape().raised_by(raised_mm).fits_in(boat.space.shape())
}

fn fills_enough(edges: Edges, boat: Boat) -> Bool {
  claim result == shape.fills(edges.shape(), boat.space.shape(), boat.min_fill_percent)

  edges.shape().percent_of(boat.space.shape()) >= boat.min_fill_percent
}

// The search finds a cut for this edge, and what that leaves will do.
spec fn has_recut(new_edge: Edge, sail: Sail, boat: Boat) -> Bool {
  search.largest_cut(sail, boat.space, new_edge) is some(found)
    and found.applied_to(sail) is some(left)
    and suits(left, 0, boat)
}

// The area and the share are the finished sail's, and it fills as much as the customer asked for.
spec fn is_measured(offer: Offer, boat: Boat) -> Bool {
  (finished, space) = (offer.edges.shape(), boat.space.shape())
  shape.is_area_of(offer.area_m2, finished)
    and shape.is_share_of(offer.fill_percent, finished, space)
    and offer.fill_percent >= boat.min_fill_percent
}

// The offer is at the sail's own price, has the fittings that the boat needs and otherwise its own,
// and lists all of the work that it takes to get there, and no other.
spec fn is_honest(offer: Offer, sail: Sail, boat: Boat) -> Bool {
  (needed, fitted) = (boat.fittings, offer.fittings)
  offer.quote.price_cents == sail.price_cents
    and (offer.cut is not none or offer.edges == sail.edges)
    and (offer.kind == :direct) == offer.quote.alterations.is_empty()
    and (offer.kind == :recut) == (offer.cut is not none)
    and fitted.head == (needed.head else sail.fittings.head)
    and fitted.tack == (needed.tack else sail.fittings.tack)
    and fitted.clew == (needed.clew else sail.fittings.clew)
    and fitted.luff == (needed.luff else sail.fittings.luff)
    and fitted.foot == (needed.foot else sail.fittings.foot)
    and lists_just_needed_work(offer, sail)
}

pub spec fn lists_just_needed_work(offer: Offer, sail: Sail) -> Bool {
  listed = offer.quote.alterations.map(line => line.work.value)
  every job: Work {
    is_due = is_needed(job, sail.fittings, offer.fittings, offer.cut?.new_edge, offer.edges)
    listed.count_of(job) == if is_due { 1 } else { 0 }
  }
}

spec fn is_needed(
  job: Work,
  had: Fittings,
  wanted: Fittings,
  new_edge: Edge?,
  edges: Edges,
) -> Bool {
  match job {
    :cut(work) => new_edge == work.edge and work.length_mm == edges.length(work.edge)
    :corner_fitting(work) => {
      is_cut_off = new_edge is some(edge) and (work.corner == edge.start or work.corner == edge.end)
      work.fitting == wanted.at(work.corner) and (is_cut_off or work.fitting != had.at(work.corner))
    }
    :edge_fitting(work) => {
      present = if new_edge == work.edge { :plain } else { had.along(work.edge) }
      work.fitting == wanted.along(work.edge)
        and work.fitting != present
        and work.length_mm == edges.length(work.edge)
    }
  }
}

// The largest, unless a cheaper one is within 1% of its area. Nobody wants to pay for a new luff to
// gain a few square centimetres.
fn best_of(recuts: [Offer]) -> Offer? {
  claim if result is some(best) { recuts.has(best) }
  claim (result is none) == recuts.is_empty()
  claim if result is some(best) { is_best_among(best, recuts) }

  largest = try recuts.map(offer => offer.twice_area()).max()
  near_largest = recuts.filter(offer => 100 * offer.twice_area() >= 99 * largest)
  near_largest.min_by(offer => offer.quote.total_cents)
}

fn Offer.twice_area(self) -> Int {
  claim result == shape.twice_area_of(@edges.shape())

  @edges.shape().twice_area()
}

spec fn is_best_among(best: Offer, recuts: [Offer]) -> Bool {
  is_near_largest(best, recuts) and every other in recuts {
    if is_near_largest(other, recuts) { best.quote.total_cents <= other.quote.total_cents }
  }
}

// It falls short of no other's area by more than a hundredth of that area.
spec fn is_near_largest(offer: Offer, recuts: [Offer]) -> Bool {
  every other in recuts {
    100 * (other.twice_area() - offer.twice_area()) <= other.twice_area()
  }
}

// Every offer is made here, and nothing that the search says about its cut is taken on trust.
fn offer_with(cut: Cut?, sail: Sail, boat: Boat, rates: Rates) -> Offer? {
  claim if result is some(offer) {
    offer.cut == cut
      and is_honest(offer, sail, boat)
      and suits(offer.edges, offer.raised_mm else 0, boat)
  }

  claim if result is some(offer) {
    is_measured(offer, boat) and quote.is_at_rates(offer.quote, rates)
  }

  claim if result is some(offer) and cut is some(made) { made.applied_to(sail) == offer.edges }
  claim if result is some(offer) and offer.raised_mm is some(mm) { cut is none and mm > 0 }
  claim every mm: Raise {
    if cut is none and suits(sail.edges, mm, boat) {
      result is some(offer) and (offer.raised_mm else 0) <= mm
    }
  }

  claim if cut is some(made) and made.applied_to(sail) is some(left) and suits(left, 0, boat) {
    result is not none
  }

  edges = if cut is some(made) { try made.applied_to(sail) } else { sail.edges }
  raised_mm = if cut is none { try edges.shape().least_raise_into(boat.space.shape()) } else { 0 }
  if not suits(edges, raised_mm, boat) { return none }

  fittings = boat.fittings.or_else(sail.fittings)
  work = work_needed(sail.fittings, fittings, cut?.new_edge, edges)
  Offer {
    kind: if cut is not none { :recut } else if work.is_empty() { :direct } else { :new_fittings },
    cut,
    raised_mm: if raised_mm > 0 { raised_mm } else { none },
    edges,
    area_m2: edges.shape().area_m2(),
    fill_percent: edges.shape().percent_of(boat.space.shape()),
    fittings,
    quote: Quote(sail.price_cents, work, rates),
  }
}

// A cut leaves a plain edge, with a bare corner at each end.
fn work_needed(had: Fittings, wanted: Fittings, new_edge: Edge?, edges: Edges) -> List<Work> {
  claim every job: Work {
    result.count_of(job) == if is_needed(job, had, wanted, new_edge, edges) { 1 } else { 0 }
  }

  claim if new_edge is not none { not result.is_empty() }

  var work = List<Work>()
  if new_edge is some(edge) {
    work.push(:cut(CutWork { edge, length_mm: edges.length(edge) }))
  }

  for corner in Corner.all {
    fitting = wanted.at(corner)
    is_bare = new_edge is some(edge) and corner != edge.opposite
    if is_bare or fitting != had.at(corner) {
      work.push(:corner_fitting(CornerWork { corner, fitting }))
    }
  }

  for edge in Edge.all {
    fitting = wanted.along(edge)
    present = if new_edge == edge { :plain } else { had.along(edge) }
    if fitting != present {
      work.push(:edge_fitting(EdgeWork { edge, fitting, length_mm: edges.length(edge) }))
    }
  }

  work
}
