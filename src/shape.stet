// The geometry of a triangular sail, in whole millimetres.
import json { Json }
import sql { Row }

// 100 m, which is longer than the luff of any yacht's sail.
pub const max_length = 100_000

pub type Length = Int where 1 <= it <= max_length

// The luff runs from the tack to the head, the leech from the head to the clew, and the foot from
// the tack to the clew.
pub data Edges is Json, Row { luff_mm: Length, leech_mm: Length, foot_mm: Length }
  where is_triangle(luff_mm, leech_mm, foot_mm), "can't form a triangle"

fn is_triangle(a: Length, b: Length, c: Length) -> Bool {
  claim result == (2 * max(a, max(b, c)) < a + b + c)

  a < b + c and b < a + c and c < a + b
}
