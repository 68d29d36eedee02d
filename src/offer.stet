// Decides whether one sail can be offered for one boat, with what work, and at what cost.
import json { Json }
import ./boat { Boat }
import ./cut { Cut }
import ./quote { CornerWork, CutWork, EdgeWork, Quote, Rates, Work }
import ./sail { Fittings, Sail }
import ./search
import ./shape { Corner, Edge, Edges, SquareMetres }

pub type Kind = direct | new_fittings | recut

// The edges, the area and the fittings are the sail's once the work is done.
pub data Offer is Json {
  kind: Kind,
  cut: Cut?,
  edges: Edges,
  area_m2: SquareMetres,
  fill_percent: Int,
  fittings: Fittings,
  quote: Quote,
}

pub type Mismatch = cloth_too_light | cloth_too_heavy | too_small | no_cut_fits
pub Mismatch is Json

pub fn Offer.new(sail: Sail, boat: Boat, rates: Rates) -> Offer {
  if sail.cloth_gsm < boat.min_cloth_gsm { fail Mismatch.cloth_too_light }
  if sail.cloth_gsm > boat.max_cloth_gsm { fail Mismatch.cloth_too_heavy }

  space = boat.space.shape()
  if sail.edges.shape().percent_of(space) < boat.min_fill_percent { fail Mismatch.too_small }
  if offer_with(none, sail, boat, rates) is some(uncut) { return uncut }

  recuts = Edge.all.filter_map(edge => {
    offer_with(try search.largest_cut(sail, space, edge), sail, boat, rates)
  })

  best_of(recuts) else fail Mismatch.no_cut_fits
}

// The largest, unless a cheaper one is within 1% of its area. Nobody wants to pay for a new luff to
// gain a few square centimetres.
fn best_of(recuts: [Offer]) -> Offer? {
  largest = try recuts.map(offer => offer.twice_area()).max()
  near_largest = recuts.filter(offer => 100 * offer.twice_area() >= 99 * largest)
  near_largest.min_by(offer => offer.quote.total_cents)
}

fn Offer.twice_area(self) -> Int { @edges.shape().twice_area() }

// Every offer is made here, and nothing that the search says about its cut is taken on trust.
fn offer_with(cut: Cut?, sail: Sail, boat: Boat, rates: Rates) -> Offer? {
  edges = if cut is some(made) { try made.applied_to(sail) } else { sail.edges }
  (finished, space) = (edges.shape(), boat.space.shape())
  fill_percent = finished.percent_of(space)
  if not finished.fits_in(space) or fill_percent < boat.min_fill_percent { return none }

  fittings = boat.fittings.or_else(sail.fittings)
  work = work_needed(sail.fittings, fittings, cut?.new_edge, edges)
  Offer {
    kind: if cut is not none { :recut } else if work.is_empty() { :direct } else { :new_fittings },
    cut,
    edges,
    area_m2: finished.area_m2(),
    fill_percent,
    fittings,
    quote: Quote(sail.price_cents, work, rates),
  }
}

// A cut leaves a plain edge, with a bare corner at each end.
fn work_needed(had: Fittings, wanted: Fittings, new_edge: Edge?, edges: Edges) -> List<Work> {
  var work = List<Work>()
  if new_edge is some(edge) {
    work.push(:cut(CutWork { edge, length_mm: edges.length(edge) }))
  }

  for corner in Corner.all {
    fitting = wanted.at(corner)
    is_bare = new_edge is some(edge) and corner != edge.opposite
    if is_bare or fitting != had.at(corner) {
      work.push(:corner_fitting(CornerWork { corner, fitting }))
    }
  }

  for edge in Edge.all {
    fitting = wanted.along(edge)
    present = if new_edge == edge { :plain } else { had.along(edge) }
    if fitting != present {
      work.push(:edge_fitting(EdgeWork { edge, fitting, length_mm: edges.length(edge) }))
    }
  }

  work
}
