// Sails, boats and rates that several modules' tests start from.
import json
import ./boat { Boat }
import ./quote { Rates }
import ./sail { Fittings, ReinforcedArea, Sail }
import ./shape { Edges, Length, Point }

pub const sample_rates = Rates {
  cut_cents: 6000,
  cut_cents_per_metre: 1500,
  ring_cents: 3500,
  webbing_loop_cents: 2500,
  headboard_cents: 9000,
  plain_cents_per_metre: 600,
  bolt_rope_cents_per_metre: 1800,
  slides_cents_per_metre: 1400,
  hanks_cents_per_metre: 1200,
  furling_tape_cents_per_metre: 2200,
}

pub fn triangle(luff_mm: Length, leech_mm: Length, foot_mm: Length) -> Edges {
  Edges { luff_mm, leech_mm, foot_mm }
}

pub fn patch(corners: [(Int, Int)]) -> ReinforcedArea {
  outline = corners.map(((x_mm, y_mm)) => Point { x_mm, y_mm })
  ReinforcedArea { name: "patch", uncuttable: true, outline }
}

pub fn mainsail(edges: Edges, areas: [ReinforcedArea] = []) -> Sail {
  Sail {
    name: "Dacron main",
    price_cents: 40_000,
    cloth_gsm: 280,
    edges,
    fittings: Fittings { head: :headboard, tack: :ring, clew: :ring, luff: :slides, foot: :plain },
    reinforced_areas: json.AsText(copy areas),
  }
}

// Its space has a right angle at the tack.
pub fn sloop() -> Boat { Boat { name: "Petrel", space: triangle(8000, 8544, 3000) } }
