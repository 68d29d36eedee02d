// Decides whether one sail can be offered for one boat, with what work, and at what cost.
import json { Json }
import ./boat { Boat }
import ./cut { Cut }
import ./quote { CornerWork, CutWork, EdgeWork, Quote, Rates, Work }
import ./sail { Fittings, Sail }
import ./search
import ./shape { Corner, Edge, Edges, Raise, SquareMetres }

pub type Kind = direct | new_fittings | recut

// The edges, the area and the fittings are the sail's once the work is done.
pub data Offer is Json {
  kind: Kind,
  cut: Cut?,
  raised_mm: Raise? = none,  // Claims read this through `raise`.
  edges: Edges,
  area_m2: SquareMetres,
  fill_percent: Int,
  fittings: Fittings,
  quote: Quote,
}

// How far the sail is raised, which is 0 if it isn't. The field is optional only because replies
// and saved orders leave a 0 out.
spec fn Offer.raise(self) -> Raise { @raised_mm else 0 }

// `taken` is for a sail that an order holds, which `Offer.new` doesn't know about.
pub type Mismatch = taken | wrong_type | cloth_too_light | cloth_too_heavy | too_small | no_cut_fits
pub Mismatch is Json

pub fn Offer.new(sail: Sail, boat: Boat, rates: Rates) -> Offer {
  claim if succeeds { is_honest(result, sail, boat) }
  claim if succeeds { boat.min_cloth_gsm <= sail.cloth_gsm <= boat.max_cloth_gsm }
  claim if succeeds { fits_and_fills(result.edges, boat, result.raise()) }
  claim if succeeds { is_measured(result, boat) }
  claim if succeeds { quote.is_at_rates(result.quote, rates) }
  claim if succeeds and result.cut is some(made) { made.applied_to(sail) == result.edges }

  // Nobody is offered a jib for a mainsail, or a mainsail for a jib.
  claim if succeeds and sail.sail_type is some(recorded) and boat.sail_type is some(wanted) {
    recorded == wanted
  }

  spec is_type_right =
    sail.sail_type is none or boat.sail_type is none or sail.sail_type == boat.sail_type
  spec is_wanted = is_type_right and boat.min_cloth_gsm <= sail.cloth_gsm <= boat.max_cloth_gsm
  spec is_large_enough = shape.fills(sail.edges.shape(), boat.space.shape(), boat.min_fill_percent)

  // A sail that fits uncut, raised or not, always gets an offer. It's never cut, or raised further
  // than it has to be.
  claim every mm in 0..=100 {
    if is_wanted and is_large_enough and fits_space(sail.edges, boat, mm) {
      succeeds and result.cut is none and result.raise() <= mm
    }
  }

  // Only an uncut sail is raised, and never so far that its head is above the space's.
  claim if succeeds and result.raise() > 0 {
    result.cut is none
      and result.raise() <= 100
      and sail.edges.luff_mm + result.raise() <= boat.space.luff_mm
  }

  // No reply says that a sail is raised by 0 mm.
  claim if succeeds { result.raised_mm != 0 }

  // Of the cuts that the search finds, it's the cheapest that leaves nearly the most sail.
  claim if succeeds and result.cut is not none {
    is_best_among(result, all_recuts(sail, boat, rates))
  }

  // The reason for no match is true. For `no_cut_fits` that's as far as the search can tell.
  claim never (fails Mismatch.taken)
  claim (fails Mismatch.wrong_type) == not is_type_right
  claim (fails Mismatch.cloth_too_light) == (is_type_right and sail.cloth_gsm < boat.min_cloth_gsm)
  claim (fails Mismatch.cloth_too_heavy) == (is_type_right and sail.cloth_gsm > boat.max_cloth_gsm)
  claim (fails Mismatch.too_small) == (is_wanted and not is_large_enough)
  claim (fails Mismatch.no_cut_fits)
    == (is_wanted
      and is_large_enough
      and every mm in 0..=100 { not fits_space(sail.edges, boat, mm) }
      and every edge: Edge { not has_recut(edge, sail, boat) })

  // This doesn't take the search's word. A sail that can be cut to the very measurements that the
  // customer entered is never turned down for want of a cut.
  claim every made: Cut {
    if made.applied_to(sail) == boat.space { never (fails Mismatch.no_cut_fits) }
  }

  if sail.sail_type is some(recorded) and boat.sail_type is some(wanted) and recorded != wanted {
    fail Mismatch.wrong_type
  }

  if sail.cloth_gsm < boat.min_cloth_gsm { fail Mismatch.cloth_too_light }
  if sail.cloth_gsm > boat.max_cloth_gsm { fail Mismatch.cloth_too_heavy }

  if not fills_enough(sail.edges, boat) { fail Mismatch.too_small }
  if uncut_offer(sail, boat, rates) is some(uncut) { return uncut }

  prove fits_and_fills(boat.space, boat)  // So a cut that leaves exactly the space will do.
  best_of(all_recuts(sail, boat, rates)) else fail Mismatch.no_cut_fits
}

// The sail is raised by the least that makes it fit, and it's none if no raising does.
fn uncut_offer(sail: Sail, boat: Boat, rates: Rates) -> Offer? {
  proved require fills_enough(sail.edges, boat)
  claim if result is some(offer) { offer.cut is none and is_sound(offer, sail, boat, rates) }
  claim every mm: Raise {
    if fits_space(sail.edges, boat, mm) { result is some(offer) and offer.raise() <= mm }
  }

  (finished, space) = (sail.edges.shape(), boat.space.shape())
  raise = try finished.least_raise_into(space)

  fittings = boat.fittings.or_else(sail.fittings)
  work = work_needed(sail.fittings, fittings, none, sail.edges)
  Offer {
    kind: if work.is_empty() { :direct } else { :new_fittings },
    cut: none,
    raised_mm: if raise > 0 { raise } else { none },
    edges: sail.edges,
    area_m2: finished.area_m2(),
    fill_percent: finished.percent_of(space),
    fittings,
    quote: Quote(sail.price_cents, work, rates),
  }
}

// Every recut is offered from here, and nothing that the search says about its cut is taken on
// trust.
fn recut_offer(cut: Cut, sail: Sail, boat: Boat, rates: Rates) -> Offer? {
  claim if result is some(offer) {
    offer.cut == cut
      and cut.applied_to(sail) == offer.edges
      and offer.raise() == 0
      and is_sound(offer, sail, boat, rates)
  }

  claim if cut.applied_to(sail) is some(left) and fits_and_fills(left, boat) { result is not none }

  edges = try cut.applied_to(sail)
  if not fits_and_fills(edges, boat) { return none }

  fittings = boat.fittings.or_else(sail.fittings)
  work = work_needed(sail.fittings, fittings, cut.new_edge, edges)
  Offer {
    kind: :recut,
    cut,
    edges,
    area_m2: edges.shape().area_m2(),
    fill_percent: edges.shape().percent_of(boat.space.shape()),
    fittings,
    quote: Quote(sail.price_cents, work, rates),
  }
}

fn all_recuts(sail: Sail, boat: Boat, rates: Rates) -> List<Offer> {
  claim every edge: Edge {
    if largest_recut(edge, sail, boat, rates) is some(offer) { result.has(offer) }
  } by {
    cases edge
  }

  claim result.is_empty() == every edge: Edge { not has_recut(edge, sail, boat) }
  claim every offer in result {
    offer.cut is some(made)
      and made.applied_to(sail) == offer.edges
      and offer.raise() == 0
      and is_sound(offer, sail, boat, rates)
  }

  Edge.all.filter_map(edge => largest_recut(edge, sail, boat, rates))
}

fn largest_recut(new_edge: Edge, sail: Sail, boat: Boat, rates: Rates) -> Offer? {
  claim (result is not none) == has_recut(new_edge, sail, boat)

  recut_offer(try search.largest_cut(sail, boat.space, new_edge), sail, boat, rates)
}

// The sail stays inside the boat's space, and fills enough of it. The claims above call this too,
// so it has its own.
fn fits_and_fills(edges: Edges, boat: Boat, raise: Raise = 0) -> Bool {
  spec is_large_enough = shape.fills(edges.shape(), boat.space.shape(), boat.min_fill_percent)
  claim result == (fits_space(edges, boat, raise) and is_large_enough)

  edges.shape().raised_by(raise).fits_in(boat.space.shape()) and fills_enough(edges, boat)
}

// This is true however little of the space the sail fills. `Shape.fits_in` says what a fit is.
spec fn fits_space(edges: Edges, boat: Boat, raise: Raise) -> Bool {
  edges.shape().raised_by(raise).fits_in(boat.space.shape())
}

fn fills_enough(edges: Edges, boat: Boat) -> Bool {
  claim result == shape.fills(edges.shape(), boat.space.shape(), boat.min_fill_percent)

  edges.shape().percent_of(boat.space.shape()) >= boat.min_fill_percent
}

// The search finds a cut for this edge, and what that leaves will do.
spec fn has_recut(new_edge: Edge, sail: Sail, boat: Boat) -> Bool {
  search.largest_cut(sail, boat.space, new_edge) is some(found)
    and found.applied_to(sail) is some(left)
    and fits_and_fills(left, boat)
}

// What's true of every offer, with a cut or without one.
spec fn is_sound(offer: Offer, sail: Sail, boat: Boat, rates: Rates) -> Bool {
  is_honest(offer, sail, boat)
    and fits_and_fills(offer.edges, boat, offer.raise())
    and offer.raised_mm != 0
    and is_measured(offer, boat)
    and quote.is_at_rates(offer.quote, rates)
}

// The area and the share are the finished sail's, and it fills as much as the customer asked for.
spec fn is_measured(offer: Offer, boat: Boat) -> Bool {
  (finished, space) = (offer.edges.shape(), boat.space.shape())
  shape.is_area_of(offer.area_m2, finished)
    and shape.is_share_of(offer.fill_percent, finished, space)
    and offer.fill_percent >= boat.min_fill_percent
}

// The offer is at the sail's own price, has the fittings that the boat needs and otherwise its own,
// and lists all of the work that it takes to get there, and no other.
spec fn is_honest(offer: Offer, sail: Sail, boat: Boat) -> Bool {
  (needed, fitted) = (boat.fittings, offer.fittings)
  offer.quote.price_cents == sail.price_cents
    and (offer.cut is not none or offer.edges == sail.edges)
    and (offer.kind == :direct) == offer.quote.alterations.is_empty()
    and (offer.kind == :recut) == (offer.cut is not none)
    and fitted.head == (needed.head else sail.fittings.head)
    and fitted.tack == (needed.tack else sail.fittings.tack)
    and fitted.clew == (needed.clew else sail.fittings.clew)
    and fitted.luff == (needed.luff else sail.fittings.luff)
    and fitted.foot == (needed.foot else sail.fittings.foot)
    and lists_just_needed_work(offer, sail)
}

pub spec fn lists_just_needed_work(offer: Offer, sail: Sail) -> Bool {
  listed = offer.quote.alterations.map(line => line.work.value)
  every job: Work {
    is_due = is_needed(job, sail.fittings, offer.fittings, offer.cut?.new_edge, offer.edges)
    listed.count_of(job) == if is_due { 1 } else { 0 }
  }
}

spec fn is_needed(
  job: Work,
  had: Fittings,
  wanted: Fittings,
  new_edge: Edge?,
  edges: Edges,
) -> Bool {
  match job {
    :cut(work) => new_edge == work.edge and work.length_mm == edges.length(work.edge)
    :corner_fitting(work) => {
      is_cut_off = new_edge is some(edge) and (work.corner == edge.start or work.corner == edge.end)
      work.fitting == wanted.at(work.corner) and (is_cut_off or work.fitting != had.at(work.corner))
    }
    :edge_fitting(work) => {
      present = if new_edge == work.edge { :plain } else { had.along(work.edge) }
      work.fitting == wanted.along(work.edge)
        and work.fitting != present
        and work.length_mm == edges.length(work.edge)
    }
  }
}

// The largest, unless a cheaper one is within 1% of its area. Nobody wants to pay for a new luff to
// gain a few square centimetres.
fn best_of(recuts: [Offer]) -> Offer? {
  claim if result is some(best) { recuts.has(best) }
  claim (result is none) == recuts.is_empty()
  claim if result is some(best) { is_best_among(best, recuts) }

  largest = try recuts.map(offer => offer.twice_area()).max()
  near_largest = recuts.filter(offer => 100 * offer.twice_area() >= 99 * largest)
  near_largest.min_by(offer => offer.quote.total_cents)
}

fn Offer.twice_area(self) -> Int {
  claim result == shape.twice_area_of(@edges.shape())

  @edges.shape().twice_area()
}

spec fn is_best_among(best: Offer, recuts: [Offer]) -> Bool {
  is_near_largest(best, recuts) and every other in recuts {
    if is_near_largest(other, recuts) { best.quote.total_cents <= other.quote.total_cents }
  }
}

// It falls short of no other's area by more than a hundredth of that area.
spec fn is_near_largest(offer: Offer, recuts: [Offer]) -> Bool {
  every other in recuts {
    100 * (other.twice_area() - offer.twice_area()) <= other.twice_area()
  }
}

// A cut leaves a plain edge, with a bare corner at each end.
fn work_needed(had: Fittings, wanted: Fittings, new_edge: Edge?, edges: Edges) -> List<Work> {
  claim every job: Work {
    result.count_of(job) == if is_needed(job, had, wanted, new_edge, edges) { 1 } else { 0 }
  }

  claim if new_edge is not none { not result.is_empty() }

  var work = List<Work>()
  if new_edge is some(edge) {
    work.push(:cut(CutWork { edge, length_mm: edges.length(edge) }))
  }

  for corner in Corner.all {
    fitting = wanted.at(corner)
    is_bare = new_edge is some(edge) and corner != edge.opposite
    if is_bare or fitting != had.at(corner) {
      work.push(:corner_fitting(CornerWork { corner, fitting }))
    }
  }

  for edge in Edge.all {
    fitting = wanted.along(edge)
    present = if new_edge == edge { :plain } else { had.along(edge) }
    if fitting != present {
      work.push(:edge_fitting(EdgeWork { edge, fitting, length_mm: edges.length(edge) }))
    }
  }

  work
}
