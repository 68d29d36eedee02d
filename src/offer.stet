// Decides whether one sail can be offered for one boat, with what work, and at what cost.
import json { Json }
import ./boat { Boat }
import ./quote { CornerWork, EdgeWork, Quote, Rates, Work }
import ./sail { Fittings, Sail }
import ./shape { Corner, Edge, Edges, SquareMetres }

pub type Kind = direct | new_fittings

// The edges, the area and the fittings are the sail's once the work is done.
pub data Offer is Json {
  kind: Kind,
  edges: Edges,
  area_m2: SquareMetres,
  fill_percent: Int,
  fittings: Fittings,
  quote: Quote,
}

pub type Mismatch = cloth_too_light | cloth_too_heavy | too_small | does_not_fit
pub Mismatch is Json

pub fn Offer.new(sail: Sail, boat: Boat, rates: Rates) -> Offer {
  if sail.cloth_gsm < boat.min_cloth_gsm { fail Mismatch.cloth_too_light }
  if sail.cloth_gsm > boat.max_cloth_gsm { fail Mismatch.cloth_too_heavy }

  edges = sail.edges
  (finished, space) = (edges.shape(), boat.space.shape())
  fill_percent = finished.percent_of(space)
  if fill_percent < boat.min_fill_percent { fail Mismatch.too_small }
  if not finished.fits_in(space) { fail Mismatch.does_not_fit }

  fittings = boat.fittings.or_else(sail.fittings)
  work = work_needed(sail.fittings, fittings, edges)
  Offer {
    kind: if work.is_empty() { :direct } else { :new_fittings },
    edges,
    area_m2: finished.area_m2(),
    fill_percent,
    fittings,
    quote: Quote(sail.price_cents, work, rates),
  }
}

fn work_needed(had: Fittings, wanted: Fittings, edges: Edges) -> List<Work> {
  var work = List<Work>()
  for corner in Corner.all {
    fitting = wanted.at(corner)
    if fitting != had.at(corner) { work.push(:corner_fitting(CornerWork { corner, fitting })) }
  }

  for edge in Edge.all {
    fitting = wanted.along(edge)
    if fitting != had.along(edge) {
      work.push(:edge_fitting(EdgeWork { edge, fitting, length_mm: edges.length(edge) }))
    }
  }

  work
}
