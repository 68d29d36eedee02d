// What a customer enters about a boat.
import json { Json }
import sql { Row }
import ./sail { ClothWeight, CornerFitting, EdgeFitting, Fittings, Name, SailType }
import ./shape { Edges }

pub type Percent = Int where 1 <= it <= 100

// The fittings that the boat's rig takes. Where one is left out, any will do.
pub data NeededFittings is Json, Row {
  head: CornerFitting? = none,
  tack: CornerFitting? = none,
  clew: CornerFitting? = none,
  luff: EdgeFitting? = none,
  foot: EdgeFitting? = none,
}

// What a sail that has `present` should have when it goes on the boat.
pub fn NeededFittings.or_else(self, present: Fittings) -> Fittings {
  Fittings {
    head: @head else present.head,
    tack: @tack else present.tack,
    clew: @clew else present.clew,
    luff: @luff else present.luff,
    foot: @foot else present.foot,
  }
}

// `space` is the triangle that the sail has to stay inside.
pub data Boat is Json, Row {
  name: Name,
  sail_type: SailType? = none,
  space: Edges,
  min_fill_percent: Percent = 70,
  min_cloth_gsm: ClothWeight = 1,
  max_cloth_gsm: ClothWeight = 2000,
  fittings: NeededFittings = NeededFittings {},
} where min_cloth_gsm <= max_cloth_gsm, "min_cloth_gsm is more than max_cloth_gsm"
