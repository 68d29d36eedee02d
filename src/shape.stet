// The geometry of a triangular sail, in whole millimetres. This file lays a sail out from its
// edges.
part shape_area, shape_edges, shape_fit, shape_nearness

import json { Json }
import sql { Row }
import ./roots { is_nearest_root, nearest_root, square }

// The margin is for points that were measured a little off a sail's edge.
pub type Coordinate = Int where -max_length - 1000 <= it <= max_length + 1000

// A position on a sail. The tack is at 0, 0, y runs up the luff, and x runs aft, square to it.
pub data Point is Json { x_mm: Coordinate, y_mm: Coordinate }

pub data Shape is Json { tack: Point, head: Point, clew: Point }

pub fn Shape.corner(self, corner: Corner) -> Point {
  match corner {
    :head => @head
    :tack => @tack
    :clew => @clew
  }
}

// The claims about cuts call this too, so a slip in it wouldn't show there.
claim every shape: Shape {
  shape.corner(:head) == shape.head
    and shape.corner(:tack) == shape.tack
    and shape.corner(:clew) == shape.clew
}

// Lays the triangle out, with its clew on the nearest millimetre.
pub fn Edges.shape(self) -> Shape {
  claim result.tack == Point { x_mm: 0, y_mm: 0 }, result.head == Point { x_mm: 0, y_mm: @luff_mm }
  claim is_nearest_clew(self, result.clew)

  // However thin it is, it has some area, so there's no space that a share can't be taken of.
  claim result.clew.x_mm >= 1

  // The law of cosines gives y, and Pythagoras then gives x. Both are scaled to stay whole.
  scale = 2 * @luff_mm
  scaled_y = @luff_mm * @luff_mm + @foot_mm * @foot_mm - @leech_mm * @leech_mm
  scaled_foot = i128(scale * @foot_mm)
  scaled_x_squared = scaled_foot * scaled_foot - i128(scaled_y) * scaled_y
  proof is_never_flat(@luff_mm, @leech_mm, @foot_mm)

  Shape {
    tack: Point { x_mm: 0, y_mm: 0 },
    head: Point { x_mm: 0, y_mm: @luff_mm },
    clew: Point {
      x_mm: nearest_root(scaled_x_squared, scale * scale),
      y_mm: (scaled_y + @luff_mm).floor_div(scale),
    },
  }
}

// Each coordinate is within half a millimetre of the exact clew's.
spec fn is_nearest_clew(edges: Edges, clew: Point) -> Bool {
  luff = edges.luff_mm
  (2 * clew.y_mm - 1) * luff <= exact_y(edges) <= (2 * clew.y_mm + 1) * luff
    and is_nearest_root(clew.x_mm, exact_x_squared(edges), square(2 * luff))
}

// The exact clew X, Y is a foot from the tack and a leech from the head, so X² + Y² = foot² and
// X² + (Y - luff)² = leech². This is 2 × luff × Y.
pub spec fn exact_y(edges: Edges) -> Int {
  square(edges.luff_mm) + square(edges.foot_mm) - square(edges.leech_mm)
}

// This is (2 × luff × X)².
pub spec fn exact_x_squared(edges: Edges) -> Int {
  square(2 * edges.luff_mm * edges.foot_mm) - square(exact_y(edges))
}

// The luff runs straight up from 0, 0, and the clew isn't forward of it. That's true of every shape
// that `Edges.shape` returns, until it's raised.
pub spec fn is_laid_out(shape: Shape) -> Bool {
  shape.tack == Point { x_mm: 0, y_mm: 0 }
    and shape.head.x_mm == 0
    and shape.head.y_mm >= 0
    and shape.clew.x_mm >= 0
}

// By Heron's formula, the clew is at least half a millimetre from the luff.
proof fn is_never_flat(luff: Int, leech: Int, foot: Int) {
  require luff < leech + foot, leech < luff + foot, foot < luff + leech
  claim square(2 * luff * foot) - square(square(luff) + square(foot) - square(leech))
    >= square(luff)

  (a, b) = (luff + leech - foot, luff + foot - leech)
  (c, whole) = (leech + foot - luff, luff + leech + foot)

  // Heron's formula. The two factors of each pair add up to twice the luff or more, and none is 0.
  prove square(2 * luff * foot) - square(square(luff) + square(foot) - square(leech))
    == (a * b) * (c * whole)
  product_is_at_least_square(a * b, c * whole, luff)
}

proof fn product_is_at_least_square(a: Int, b: Int, least: Int) {
  require 0 <= least, least <= a, least <= b
  claim a * b >= square(least)
}
