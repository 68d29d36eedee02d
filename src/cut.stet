// One straight cut across a sail, and the check that decides whether it may be made.
//
// To leave a triangle, a cut has to keep one corner and replace the edge opposite it. So it's given
// by two marks, which a sailmaker measures from that corner along the edges that meet there.
part cut_length, cut_safety

import json { Json }
import ./roots { square }
import ./sail { ReinforcedArea, Sail }
import ./shape { Corner, Edge, Edges, Length, Point, Shape }

// A cut stays this far from an uncuttable area, which also covers the rounding of the sail's clew.
pub const clearance_mm = 5

pub data Mark is Json { edge: Edge, from_kept_corner_mm: Length }

pub type Cut {
  pub readonly new_edge: Edge,
  pub readonly kept_corner: Corner,
  pub readonly from: Mark,
  pub readonly to: Mark,
}
  claim @kept_corner == @new_edge.opposite
  claim @from.edge == @new_edge.previous(), @to.edge == @new_edge.next()

pub Cut is Json

pub fn Cut.new(new_edge: Edge, from_mm: Length, to_mm: Length) -> Cut {
  Cut {
    new_edge,
    kept_corner: new_edge.opposite,
    from: Mark { edge: new_edge.previous(), from_kept_corner_mm: from_mm },
    to: Mark { edge: new_edge.next(), from_kept_corner_mm: to_mm },
  }
}

// Returns the edges that the cut leaves. It's none if a mark is past the end of its edge, if the
// cut comes too near an uncuttable area, or if what's left is too thin to measure as a triangle.
pub fn Cut.applied_to(self, sail: Sail) -> Edges? {
  claim if result is some(left) {
    left.length(@from.edge) == @from.from_kept_corner_mm
      and left.length(@to.edge) == @to.from_kept_corner_mm
  }

  claim if result is some(left) { is_length_of_cut(left.length(@new_edge), self, sail.edges) }
  claim if result is not none { is_safe(self, sail, sail.edges.shape()) }

  if not @is_marked_on(sail.edges) { return none }

  line = @line_on(sail.edges, sail.edges.shape())
  for area in sail.reinforced_areas.value {
    if area.uncuttable and not line.clears(area.outline) { return none }
  }

  (from, to) = (@from.from_kept_corner_mm, @to.from_kept_corner_mm)
  length = @length_on(sail.edges)
  match @new_edge {
    :luff => Edges.of(luff_mm: length, leech_mm: from, foot_mm: to)
    :leech => Edges.of(luff_mm: to, leech_mm: length, foot_mm: from)
    :foot => Edges.of(luff_mm: from, leech_mm: to, foot_mm: length)
  }
}

fn Cut.is_marked_on(self, edges: Edges) -> Bool {
  @from.from_kept_corner_mm <= edges.length(@from.edge)
    and @to.from_kept_corner_mm <= edges.length(@to.edge)
}

// The kept corner's angle doesn't change, so the law of cosines gives the cut's length.
fn Cut.length_on(self, edges: Edges) -> Int {
  claim is_length_of_cut(result, self, edges)

  (a, b, c) = (edges.length(@from.edge), edges.length(@to.edge), edges.length(@new_edge))
  (p, q) = (@from.from_kept_corner_mm, @to.from_kept_corner_mm)
  scaled_square = i128(p * p + q * q) * (a * b) - i128(p * q) * (a * a + b * b - c * c)
  length = roots.nearest_root(scaled_square, a * b)
  proof cosines_give_length(length, scaled_square, self, edges)
  length
}

// A mark falls between whole millimetres, so it's kept exactly, as x / scale and y / scale.
data Position { x: Int, y: Int, scale: Int }

fn Cut.position_of(self, mark: Mark, edges: Edges, outline: Shape) -> Position {
  claim marked(mark, @kept_corner, edges, outline) is Spot { x, y, scale }
    and result.x == x
    and result.y == y
    and result.scale == scale

  (near, far) = (outline.corner(@kept_corner), outline.corner(mark.edge.other_end(@kept_corner)))
  (along, scale) = (mark.from_kept_corner_mm, edges.length(mark.edge))
  Position {
    x: near.x_mm * (scale - along) + far.x_mm * along,
    y: near.y_mm * (scale - along) + far.y_mm * along,
    scale,
  }
}

// The points where a × x + b × y + c is 0.
data Line { a: Int, b: Int, c: i128 }

fn Cut.line_on(self, edges: Edges, outline: Shape) -> Line {
  claim is_line_through(
    result,
    marked(@from, @kept_corner, edges, outline),
    marked(@to, @kept_corner, edges, outline),
  )

  (from, to) = (@position_of(@from, edges, outline), @position_of(@to, edges, outline))
  Line {
    a: from.y * to.scale - to.y * from.scale,
    b: to.x * from.scale - from.x * to.scale,
    c: i128(from.x) * to.y - i128(from.y) * to.x,
  }
}

// A cut runs right across the sail, so it misses an area only if that is all on one side of it. It
// may be either side, since an area can go with the offcut.
fn Line.clears(self, outline: [Point]) -> Bool {
  claim every from: Spot, to: Spot {
    if is_line_through(self, from, to) { result == is_clear(from, to, outline) }
  }

  margin = clearance_mm * (@a.abs() + @b.abs())
  outline.all(point => @side_of(point) > margin) or outline.all(point => @side_of(point) < -margin)
}

fn Line.side_of(self, point: Point) -> i128 { i128(@a) * point.x_mm + i128(@b) * point.y_mm + @c }
