// What staff record about a sail.
import format
import json { Json }
import sql { Row }
import ./shape { Corner, Edge, Edges, Point }

pub type Name = Text where 1 <= it.char_count() <= 100
pub type Price = Int where 0 <= it <= 100_000_000

// In grams per square metre.
pub type ClothWeight = Int where 1 <= it <= 2000

pub type SailType = main | jib
pub SailType is Json
pub SailType is Row

pub type CornerFitting = ring | webbing_loop | headboard
pub CornerFitting is Json
pub CornerFitting is Row

// A plain edge is just hemmed, as a loose foot is.
pub type EdgeFitting = plain | bolt_rope | slides | hanks | furling_tape
pub EdgeFitting is Json
pub EdgeFitting is Row

// A leech is never attached to the boat, so it has no fitting.
pub data Fittings is Json, Row {
  head: CornerFitting,
  tack: CornerFitting,
  clew: CornerFitting,
  luff: EdgeFitting,
  foot: EdgeFitting,
}

pub fn Fittings.at(self, corner: Corner) -> CornerFitting {
  match corner {
    :head => @head
    :tack => @tack
    :clew => @clew
  }
}

pub fn Fittings.along(self, edge: Edge) -> EdgeFitting {
  match edge {
    :luff => @luff
    :leech => :plain
    :foot => @foot
  }
}

// The claims about an offer's work call these too, so a slip in one wouldn't show there.
claim every fittings: Fittings {
  fittings.at(:head) == fittings.head
    and fittings.at(:tack) == fittings.tack
    and fittings.at(:clew) == fittings.clew
    and fittings.along(:luff) == fittings.luff
    and fittings.along(:foot) == fittings.foot
    and fittings.along(:leech) == :plain
}

pub type Outline = List<Point> where 3 <= it.size <= 16

// A patch, a batten pocket or a reef band. `uncuttable` has no default, so it can't be forgotten.
pub data ReinforcedArea is Json { name: Name, uncuttable: Bool, outline: Outline }

pub type ReinforcedAreas = List<ReinforcedArea> where it.size <= 32

pub data Sail is Json, Row {
  name: Name,
  sail_type: SailType? = none,
  price_cents: Price,
  cloth_gsm: ClothWeight,
  edges: Edges,
  fittings: Fittings,
  reinforced_areas: json.AsText<ReinforcedAreas>,
} where are_loosely_on_sail(reinforced_areas.value, edges), "a reinforced area is off the sail"

// What staff may record now. To them, this check and `Sail`'s are one rule, so they share an error.
pub data NewSail is Json { sail: format.Flat<Sail> }
  where no_area_overshoots_a_corner(sail.value), "a reinforced area is off the sail"

// An area at an edge or a corner may be measured this far past it. One that's further off was
// probably mistyped, and the real one would then go unprotected.
const overhang_mm = 25

// This lets an area go well past a sharp corner. Don't tighten it: earlier builds saved such areas,
// and one row that fails it would make the whole stock unreadable.
fn are_loosely_on_sail(areas: [ReinforcedArea], edges: Edges) -> Bool {
  outline = edges.shape()
  areas.all(area => area.outline.all(point => outline.covers(point, overhang_mm)))
}

fn no_area_overshoots_a_corner(sail: Sail) -> Bool {
  (areas, outline) = (sail.reinforced_areas.value, sail.edges.shape())
  areas.all(area => area.outline.all(point => outline.comes_near(point, overhang_mm)))
}
