// The geometry of a triangular sail, in whole millimetres.
import json { Json }
import sql { Row }

// 100 m, which is longer than the luff of any yacht's sail.
pub const max_length = 100_000

pub type Length = Int where 1 <= it <= max_length

pub type Corner = head | tack | clew
pub Corner is Json

pub table Edge | start: Corner | end: Corner | opposite: Corner {
  foot         | :tack         | :clew       | :head
  leech        | :clew         | :head       | :tack
  luff         | :head         | :tack       | :clew
}

pub Edge is Json

// Going around a sail, this is the edge that ends where `self` starts.
pub table Edge.previous(self) -> Edge {
  :foot  => :luff
  :leech => :foot
  :luff  => :leech
}

pub fn Edge.next(self) -> Edge { @previous().previous() }

pub fn Edge.other_end(self, corner: Corner) -> Corner {
  if corner == @start { @end } else { @start }
}

// The claims about cuts call these too, so a slip in one wouldn't show there.
claim every edge: Edge {
  edge.previous().end == edge.start
    and edge.previous().start == edge.opposite
    and edge.next().start == edge.end
    and edge.next().end == edge.opposite
    and edge.other_end(edge.start) == edge.end
    and edge.other_end(edge.end) == edge.start
}

claim Edge.luff.opposite == :clew, Edge.leech.opposite == :tack, Edge.foot.opposite == :head

pub data Edges is Json, Row { luff_mm: Length, leech_mm: Length, foot_mm: Length }
  where is_triangle(luff_mm, leech_mm, foot_mm), "can't form a triangle"

pub fn Edges.of(luff_mm: Int, leech_mm: Int, foot_mm: Int) -> Edges? {
  (luff, leech, foot) = (try Length.of(luff_mm), try Length.of(leech_mm), try Length.of(foot_mm))
  if not is_triangle(luff, leech, foot) { return none }
  Edges { luff_mm: luff, leech_mm: leech, foot_mm: foot }
}

pub fn Edges.length(self, edge: Edge) -> Length {
  match edge {
    :luff => @luff_mm
    :leech => @leech_mm
    :foot => @foot_mm
  }
}

fn is_triangle(a: Length, b: Length, c: Length) -> Bool {
  claim result == (2 * max(a, max(b, c)) < a + b + c)

  a < b + c and b < a + c and c < a + b
}

// The margin is for points that were measured a little off a sail's edge.
pub type Coordinate = Int where -max_length - 1000 <= it <= max_length + 1000

// A position on a sail. The tack is at 0, 0, y runs up the luff, and x runs aft, square to it.
pub data Point is Json { x_mm: Coordinate, y_mm: Coordinate }

pub data Shape is Json { tack: Point, head: Point, clew: Point }

pub fn Shape.corner(self, corner: Corner) -> Point {
  match corner {
    :head => @head
    :tack => @tack
    :clew => @clew
  }
}

// The claims about cuts call these too, so a slip in one wouldn't show there.
claim every shape: Shape {
  shape.corner(:head) == shape.head
    and shape.corner(:tack) == shape.tack
    and shape.corner(:clew) == shape.clew
}

claim every edges: Edges {
  edges.length(:luff) == edges.luff_mm
    and edges.length(:leech) == edges.leech_mm
    and edges.length(:foot) == edges.foot_mm
}

// Lays the triangle out, with its clew on the nearest millimetre.
pub fn Edges.shape(self) -> Shape {
  claim result.tack == Point { x_mm: 0, y_mm: 0 }, result.head == Point { x_mm: 0, y_mm: @luff_mm }
  claim is_nearest_clew(self, result.clew)

  // However thin it is, it has some area, so there's no space that a share can't be taken of.
  claim result.clew.x_mm >= 1

  // The law of cosines gives y, and Pythagoras then gives x. Both are scaled to stay whole.
  scale = 2 * @luff_mm
  scaled_y = @luff_mm * @luff_mm + @foot_mm * @foot_mm - @leech_mm * @leech_mm
  scaled_foot = i128(scale * @foot_mm)
  scaled_x_squared = scaled_foot * scaled_foot - i128(scaled_y) * scaled_y
  proof is_never_flat(@luff_mm, @leech_mm, @foot_mm)

  Shape {
    tack: Point { x_mm: 0, y_mm: 0 },
    head: Point { x_mm: 0, y_mm: @luff_mm },
    clew: Point {
      x_mm: nearest_root(scaled_x_squared, scale * scale),
      y_mm: (scaled_y + @luff_mm).floor_div(scale),
    },
  }
}

// Each coordinate is within half a millimetre of the exact clew's.
spec fn is_nearest_clew(edges: Edges, clew: Point) -> Bool {
  luff = edges.luff_mm
  (2 * clew.y_mm - 1) * luff <= exact_y(edges) <= (2 * clew.y_mm + 1) * luff
    and is_nearest_root(clew.x_mm, exact_x_squared(edges), square(2 * luff))
}

// The exact clew X, Y is a foot from the tack and a leech from the head, so X² + Y² = foot² and
// X² + (Y - luff)² = leech². This is 2 × luff × Y.
pub spec fn exact_y(edges: Edges) -> Int {
  square(edges.luff_mm) + square(edges.foot_mm) - square(edges.leech_mm)
}

// This is (2 × luff × X)².
pub spec fn exact_x_squared(edges: Edges) -> Int {
  square(2 * edges.luff_mm * edges.foot_mm) - square(exact_y(edges))
}

// The whole number that's nearest to the square root of a fraction.
pub fn nearest_root(numerator: i128, denominator: Int) -> Int {
  require numerator >= 0, denominator > 0
  claim is_nearest_root(result, numerator, denominator)

  quadruple = Int(4 * numerator / denominator)
  (quadruple.isqrt() + 1) / 2
}

pub spec fn is_nearest_root(root: Int, numerator: Int, denominator: Int) -> Bool {
  root >= 0
    and square(max(2 * root - 1, 0)) * denominator <= 4 * numerator
    and 4 * numerator < square(2 * root + 1) * denominator
}

pub spec fn square(n: Int) -> Int { n * n }

// In square millimetres. It's doubled so that it's a whole number.
pub fn Shape.twice_area(self) -> Int {
  claim if is_hoisted(self) { result == twice_area_of(self) }

  @head.y_mm * @clew.x_mm
}

// From all three corners, by the shoelace formula.
pub spec fn twice_area_of(shape: Shape) -> Int {
  twice_signed_area(shape.tack, shape.clew, shape.head).abs()
}

// This is true of every shape that `Edges.shape` returns.
spec fn is_hoisted(shape: Shape) -> Bool {
  shape.tack == Point { x_mm: 0, y_mm: 0 }
    and shape.head.x_mm == 0
    and shape.head.y_mm >= 1
    and shape.clew.x_mm >= 1
}

pub type SquareMetres = Decimal(2)

pub fn Shape.area_m2(self) -> SquareMetres {
  claim if is_hoisted(self) { is_area_of(result, self) }

  SquareMetres.units((@twice_area() + 10_000) / 20_000)
}

// To the nearest hundredth of a square metre, which is 10,000 square millimetres.
pub spec fn is_area_of(area: SquareMetres, shape: Shape) -> Bool {
  (2 * area.units - 1) * 10_000 <= twice_area_of(shape) < (2 * area.units + 1) * 10_000
}

// Rounded down.
pub fn Shape.percent_of(self, space: Shape) -> Int {
  claim if is_hoisted(self) and is_hoisted(space) { is_share_of(result, self, space) }

  100 * @twice_area() / space.twice_area()
}

// It's the highest whole percentage of the space that the sail fills.
pub spec fn is_share_of(percent: Int, sail: Shape, space: Shape) -> Bool {
  fills(sail, space, percent) and not fills(sail, space, percent + 1)
}

pub spec fn fills(sail: Shape, space: Shape, percent: Int) -> Bool {
  100 * twice_area_of(sail) >= percent * twice_area_of(space)
}

// A longer lashing at the tack takes a sail this far up the space's luff.
const max_raise_mm = 100

pub type Raise = Int where 0 <= it <= max_raise_mm

pub fn Shape.raised_by(self, mm: Raise) -> Shape {
  // The claims about a fit call this too, so a slip in it wouldn't show there.
  claim every corner: Corner {
    result.corner(corner).x_mm == @corner(corner).x_mm
      and result.corner(corner).y_mm == @corner(corner).y_mm + mm
  }

  Shape { tack: @tack.raised_by(mm), head: @head.raised_by(mm), clew: @clew.raised_by(mm) }
}

fn Point.raised_by(self, mm: Raise) -> Point { Point { ..self, y_mm: @y_mm + mm } }

// Both clews were rounded to a millimetre, which mustn't turn away a sail that fits exactly.
pub const fit_slack_mm = 2

// The sail's luff is along the space's, with its tack at the space's tack unless it's been raised.
pub fn Shape.fits_in(self, space: Shape) -> Bool {
  claim if result { is_inside(self, space, 2) }
  claim if result {
    is_inside(self, space, 0) or is_beside_outline(space, @clew, 2)
  }

  claim if is_inside(self, space, 0) { result }

  @head.y_mm <= space.head.y_mm
    and space.covers(@clew, fit_slack_mm)
    and space.comes_near(@clew, fit_slack_mm)
}

// It's none if the sail doesn't fit however it's raised.
pub fn Shape.least_raise_into(self, space: Shape) -> Raise? {
  claim if result is some(least) { @raised_by(least).fits_in(space) }
  claim every mm: Raise {
    if @raised_by(mm).fits_in(space) { result is some(least) and least <= mm }
  }

  for mm in 0..=max_raise_mm {
    if @raised_by(mm).fits_in(space) { return mm }
  }

  none
}

spec fn is_inside(sail: Shape, space: Shape, slack_mm: Int) -> Bool {
  sail.head.y_mm <= space.head.y_mm
    and is_at_most_right_of(space.tack, space.clew, sail.clew, slack_mm)
    and is_at_most_right_of(space.clew, space.head, sail.clew, slack_mm)
    and is_at_most_right_of(space.head, space.tack, sail.clew, slack_mm)
}

// Some point of the outline is within the distance.
spec fn is_beside_outline(shape: Shape, point: Point, distance_mm: Int) -> Bool {
  is_beside_edge(shape.tack, shape.clew, point, distance_mm)
    or is_beside_edge(shape.clew, shape.head, point, distance_mm)
    or is_beside_edge(shape.head, shape.tack, point, distance_mm)
}

spec fn is_beside_edge(a: Point, b: Point, point: Point, distance_mm: Int) -> Bool {
  any part: Fraction { is_beside(a, b, part, point, distance_mm) }
}

spec data Fraction { top: Int, bottom: Int }

// The point is within the distance of the place that's `part` of the way from a to b.
spec fn is_beside(a: Point, b: Point, part: Fraction, point: Point, distance_mm: Int) -> Bool {
  aft = (point.x_mm - a.x_mm) * part.bottom - (b.x_mm - a.x_mm) * part.top
  up = (point.y_mm - a.y_mm) * part.bottom - (b.y_mm - a.y_mm) * part.top
  0 <= part.top <= part.bottom
    and part.bottom > 0
    and square(aft) + square(up) <= square(distance_mm * part.bottom)
}

// A point's distance from a line is twice the area of the triangle that they make, over its base.
spec fn is_at_most_right_of(a: Point, b: Point, point: Point, distance_mm: Int) -> Bool {
  twice_area = twice_signed_area(a, b, point)
  base_squared = square(b.x_mm - a.x_mm) + square(b.y_mm - a.y_mm)
  twice_area >= 0 or distance_mm > 0 and square(twice_area) <= square(distance_mm) * base_squared
}

spec fn twice_signed_area(a: Point, b: Point, c: Point) -> Int {
  a.x_mm * (b.y_mm - c.y_mm) + b.x_mm * (c.y_mm - a.y_mm) + c.x_mm * (a.y_mm - b.y_mm)
}

// Whether the point is inside, or no more than `distance_mm` from the outline.
pub fn Shape.comes_near(self, point: Point, distance_mm: u8) -> Bool {
  @covers(point, 0)
    or is_near_edge(@tack, @clew, point, distance_mm)
    or is_near_edge(@clew, @head, point, distance_mm)
    or is_near_edge(@head, @tack, point, distance_mm)
}

// The edge's nearest point is one of its ends, or else is square to the given point.
fn is_near_edge(from: Point, to: Point, point: Point, distance_mm: u8) -> Bool {
  claim if result { is_beside_edge(from, to, point, distance_mm) }

  (across, up) = (to.x_mm - from.x_mm, to.y_mm - from.y_mm)
  (x, y) = (point.x_mm - from.x_mm, point.y_mm - from.y_mm)
  (along, whole) = (x * across + y * up, across * across + up * up)
  limit = Int(distance_mm) * distance_mm
  proof place_is_witness(from, to, Fraction { top: 0, bottom: 1 }, point, distance_mm)
  proof place_is_witness(from, to, Fraction { top: 1, bottom: 1 }, point, distance_mm)
  proof place_is_witness(from, to, Fraction { top: along, bottom: whole }, point, distance_mm)
  proof square_to_edge(x, y, across, up, distance_mm)
  if along <= 0 { return x * x + y * y <= limit }
  if along >= whole {
    return (x - across) * (x - across) + (y - up) * (y - up) <= limit
  }

  turn = i128(across * y - up * x)
  turn * turn <= limit * whole
}

// Whether the point is inside, or no more than `slack_mm` beyond any edge's line. Past a sharp
// corner, that's true of points that are much further than that from the outline.
pub fn Shape.covers(self, point: Point, slack_mm: u8) -> Bool {
  is_left_of(@tack, @clew, point, slack_mm)
    and is_left_of(@clew, @head, point, slack_mm)
    and is_left_of(@head, @tack, point, slack_mm)
}

// The slack is measured along x or y, whichever is shorter, so the true distance is never more.
fn is_left_of(from: Point, to: Point, point: Point, slack_mm: u8) -> Bool {
  claim if result { is_at_most_right_of(from, to, point, slack_mm) }
  claim if twice_signed_area(from, to, point) >= 0 { result }

  (across, up) = (to.x_mm - from.x_mm, to.y_mm - from.y_mm)
  turn = across * (point.y_mm - from.y_mm) - up * (point.x_mm - from.x_mm)
  proof longer_side_is_within_length(turn, slack_mm, across, up)
  turn + slack_mm * max(across.abs(), up.abs()) >= 0
}

proof fn longer_side_is_within_length(turn: Int, slack: Size, across: Int, up: Int) {
  claim if -slack * max(across.abs(), up.abs()) <= turn < 0 {
    square(turn) <= square(slack) * (square(across) + square(up))
  }
}

proof fn place_is_witness(a: Point, b: Point, part: Fraction, point: Point, distance_mm: Int) {
  claim if is_beside(a, b, part, point, distance_mm) { is_beside_edge(a, b, point, distance_mm) }
}

proof fn square_to_edge(x: Int, y: Int, across: Int, up: Int, distance: Int) {
  spec along = x * across + y * up
  spec whole = across * across + up * up
  claim if square(across * y - up * x) <= square(distance) * whole {
    square(x * whole - across * along) + square(y * whole - up * along) <= square(distance * whole)
  }

  prove square(x * whole - across * along) + square(y * whole - up * along)
    == square(across * y - up * x) * whole
}

// By Heron's formula, the clew is at least half a millimetre from the luff.
proof fn is_never_flat(luff: Int, leech: Int, foot: Int) {
  require luff < leech + foot, leech < luff + foot, foot < luff + leech
  claim square(2 * luff * foot) - square(square(luff) + square(foot) - square(leech))
    >= square(luff)

  (a, b) = (luff + leech - foot, luff + foot - leech)
  (c, whole) = (leech + foot - luff, luff + leech + foot)

  // Heron's formula. The two factors of each pair add up to twice the luff or more, and none is 0.
  prove square(2 * luff * foot) - square(square(luff) + square(foot) - square(leech))
    == (a * b) * (c * whole)
  product_is_at_least_square(a * b, c * whole, luff)
}

proof fn product_is_at_least_square(a: Int, b: Int, least: Int) {
  require 0 <= least, least <= a, least <= b
  claim a * b >= square(least)
}
