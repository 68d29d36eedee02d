// The proofs that an allowed cut does no harm. They're about every point of the cloth, and not
// just the corners that `Cut.applied_to` looks at.
part of cut

// The point x / scale, y / scale, which may be between whole millimetres.
spec data Spot { x: Int, y: Int, scale: Int }

spec fn spot(point: Point) -> Spot { Spot { x: point.x_mm, y: point.y_mm, scale: 1 } }

// A weighted average. As the weights vary, this reaches all of the line from a to b.
spec fn between(a: Spot, a_weight: Int, b: Spot, b_weight: Int) -> Spot {
  Spot {
    x: a.x * a_weight + b.x * b_weight,
    y: a.y * a_weight + b.y * b_weight,
    scale: a.scale * a_weight + b.scale * b_weight,
  }
}

// Likewise, this reaches all of the triangle.
spec fn among(a: Spot, b: Spot, c: Spot, weights: Weights) -> Spot {
  between(between(a, weights.a, b, weights.b), 1, c, weights.c)
}

pub spec data Weights { a: Int, b: Int, c: Int }

spec fn are_weights(weights: Weights) -> Bool {
  weights.a >= 0 and weights.b >= 0 and weights.c >= 0 and weights.a + weights.b + weights.c > 0
}

// Where a tape measure puts a mark.
spec fn marked(mark: Mark, kept: Corner, edges: Edges, outline: Shape) -> Spot {
  (near, far) = (outline.corner(kept), outline.corner(mark.edge.other_end(kept)))
  along = mark.from_kept_corner_mm
  between(spot(near), edges.length(mark.edge) - along, spot(far), along)
}

// It's positive if c is to the left of the line from a to b, and 0 if it's on it.
spec fn turn(a: Spot, b: Spot, c: Spot) -> Int {
  (a.y * b.scale - b.y * a.scale) * c.x
    + (b.x * a.scale - a.x * b.scale) * c.y
    + (a.x * b.y - a.y * b.x) * c.scale
}

spec fn is_within(outline: Shape, place: Spot) -> Bool {
  (tack, clew, head) = (spot(outline.tack), spot(outline.clew), spot(outline.head))
  turn(tack, clew, place) >= 0 and turn(clew, head, place) >= 0 and turn(head, tack, place) >= 0
}

spec fn is_same_place(a: Spot, b: Spot) -> Bool {
  a.x * b.scale == b.x * a.scale and a.y * b.scale == b.y * a.scale
}

spec fn is_near(point: Point, corner: Point) -> Bool {
  (point.x_mm - corner.x_mm).abs() <= 5 and (point.y_mm - corner.y_mm).abs() <= 5
}

// Every point of a recut sail is within its original outline.
pub proof fn stays_within_outline(cut: Cut, sail: Sail, outline: Shape, weights: Weights) {
  require cut.applied_to(sail) is not none, outline == sail.edges.shape(), are_weights(weights)
  claim is_within(
    outline,
    among(
      spot(outline.corner(cut.kept_corner)),
      marked(cut.from, cut.kept_corner, sail.edges, outline),
      marked(cut.to, cut.kept_corner, sail.edges, outline),
      weights,
    ),
  )

  kept = spot(outline.corner(cut.kept_corner))
  from = marked(cut.from, cut.kept_corner, sail.edges, outline)
  to = marked(cut.to, cut.kept_corner, sail.edges, outline)

  // Both marks are on the outline.
  mark_is_within(cut.from, cut.kept_corner, sail.edges, outline)
  mark_is_within(cut.to, cut.kept_corner, sail.edges, outline)

  // A triangle is convex, so it has all that lies between them and the kept corner.
  outline_is_convex(outline, kept, weights.a, from, weights.b)
  outline_is_convex(outline, between(kept, weights.a, from, weights.b), 1, to, weights.c)
}

// No point of a cut is in an uncuttable area, or within 5 mm of one. Each such point would be in a
// triangle a, b, c whose corners are within 5 mm of three of the area's.
pub proof fn never_crosses_uncuttable_area(
  cut: Cut,
  sail: Sail,
  outline: Shape,
  area: ReinforcedArea,
  a: Point,
  b: Point,
  c: Point,
  in_area: Weights,
  from_weight: Size,
  to_weight: Size,
) {
  require cut.applied_to(sail) is not none, outline == sail.edges.shape()
  require sail.reinforced_areas.value.has(area), area.uncuttable
  require any corner in area.outline { is_near(a, corner) }
  require any corner in area.outline { is_near(b, corner) }
  require any corner in area.outline { is_near(c, corner) }
  require are_weights(in_area), from_weight + to_weight > 0
  claim not is_same_place(
    among(spot(a), spot(b), spot(c), in_area),
    between(
      marked(cut.from, cut.kept_corner, sail.edges, outline),
      from_weight,
      marked(cut.to, cut.kept_corner, sail.edges, outline),
      to_weight,
    ),
  )

  from = marked(cut.from, cut.kept_corner, sail.edges, outline)
  to = marked(cut.to, cut.kept_corner, sail.edges, outline)
  are_on_one_side(from, to, area.outline, a, b, c)
  triangle_is_off_line(from, to, spot(a), spot(b), spot(c), in_area)
  line_has_only_its_points(
    from,
    from_weight,
    to,
    to_weight,
    among(spot(a), spot(b), spot(c), in_area),
  )
}

// ## Lemmas

// What `Cut.applied_to` checks, from which the rules above follow.
pub spec fn is_safe(cut: Cut, sail: Sail, outline: Shape) -> Bool {
  from = marked(cut.from, cut.kept_corner, sail.edges, outline)
  to = marked(cut.to, cut.kept_corner, sail.edges, outline)
  cut.from.from_kept_corner_mm <= sail.edges.length(cut.from.edge)
    and cut.to.from_kept_corner_mm <= sail.edges.length(cut.to.edge)
    and every area in sail.reinforced_areas.value {
      if area.uncuttable { is_clear(from, to, area.outline) }
    }
}

spec fn is_clear(from: Spot, to: Spot, corners: [Point]) -> Bool {
  opaque
  (every corner in corners { turn(from, to, spot(corner)) > leeway(from, to) })
    or every corner in corners { turn(from, to, spot(corner)) < -leeway(from, to) }
}

// The most that `turn` changes if its point moves 5 mm in x and in y.
spec fn leeway(from: Spot, to: Spot) -> Int {
  5 * (
    (from.y * to.scale - to.y * from.scale).abs() + (to.x * from.scale - from.x * to.scale).abs()
  )
}

spec fn is_line_through(line: Line, from: Spot, to: Spot) -> Bool {
  line.a == from.y * to.scale - to.y * from.scale
    and line.b == to.x * from.scale - from.x * to.scale
    and line.c == from.x * to.y - from.y * to.x
}

proof fn turn_is_linear(from: Spot, to: Spot, a: Spot, a_weight: Int, b: Spot, b_weight: Int) {
  claim turn(from, to, between(a, a_weight, b, b_weight))
    == a_weight * turn(from, to, a) + b_weight * turn(from, to, b)
}

proof fn outline_is_convex(outline: Shape, a: Spot, a_weight: Int, b: Spot, b_weight: Int) {
  require is_within(outline, a), is_within(outline, b), a_weight >= 0, b_weight >= 0
  claim is_within(outline, between(a, a_weight, b, b_weight))

  (tack, clew, head) = (spot(outline.tack), spot(outline.clew), spot(outline.head))
  turn_is_linear(tack, clew, a, a_weight, b, b_weight)
  turn_is_linear(clew, head, a, a_weight, b, b_weight)
  turn_is_linear(head, tack, a, a_weight, b, b_weight)
}

proof fn mark_is_within(mark: Mark, kept: Corner, edges: Edges, outline: Shape) {
  require shape.is_laid_out(outline), mark.from_kept_corner_mm <= edges.length(mark.edge)
  claim is_within(outline, marked(mark, kept, edges, outline))

  (far, along) = (mark.edge.other_end(kept), mark.from_kept_corner_mm)
  rest = edges.length(mark.edge) - along
  outline_is_convex(outline, spot(outline.corner(kept)), rest, spot(outline.corner(far)), along)
}

proof fn nearby_is_on_same_side(from: Spot, to: Spot, point: Point, corner: Point) {
  require is_near(point, corner)
  claim (turn(from, to, spot(point)) - turn(from, to, spot(corner))).abs() <= leeway(from, to)

  (a, b) = (from.y * to.scale - to.y * from.scale, to.x * from.scale - from.x * to.scale)
  (aft, up) = (point.x_mm - corner.x_mm, point.y_mm - corner.y_mm)
  small_multiple(a, aft)
  small_multiple(b, up)
}

proof fn small_multiple(number: Int, times: Int) {
  require times.abs() <= 5
  claim (number * times).abs() <= 5 * number.abs()
}

spec fn corner_near(point: Point, corners: [Point]) -> Point {
  corners.first_where(corner => is_near(point, corner)) else point
}

proof fn are_on_one_side(from: Spot, to: Spot, corners: [Point], a: Point, b: Point, c: Point) {
  require is_clear(from, to, corners)
  require any corner in corners { is_near(a, corner) }
  require any corner in corners { is_near(b, corner) }
  require any corner in corners { is_near(c, corner) }
  claim have_one_sign(turn(from, to, spot(a)), turn(from, to, spot(b)), turn(from, to, spot(c)))

  nearby_is_on_same_side(from, to, a, corner_near(a, corners))
  nearby_is_on_same_side(from, to, b, corner_near(b, corners))
  nearby_is_on_same_side(from, to, c, corner_near(c, corners))
}

spec fn have_one_sign(a: Int, b: Int, c: Int) -> Bool {
  min(a, min(b, c)) > 0 or max(a, max(b, c)) < 0
}

proof fn triangle_is_off_line(from: Spot, to: Spot, a: Spot, b: Spot, c: Spot, weights: Weights) {
  require are_weights(weights)
  require have_one_sign(turn(from, to, a), turn(from, to, b), turn(from, to, c))
  claim turn(from, to, among(a, b, c, weights)) != 0

  turn_is_linear(from, to, a, weights.a, b, weights.b)
  turn_is_linear(from, to, between(a, weights.a, b, weights.b), 1, c, weights.c)
}

proof fn line_has_only_its_points(
  from: Spot,
  from_weight: Size,
  to: Spot,
  to_weight: Size,
  place: Spot,
) {
  require from.scale > 0, to.scale > 0, from_weight + to_weight > 0, turn(from, to, place) != 0
  claim not is_same_place(place, between(from, from_weight, to, to_weight))

  on_line = between(from, from_weight, to, to_weight)
  prove on_line.scale > 0
  prove turn(from, to, place) * on_line.scale - turn(from, to, on_line) * place.scale
    == (from.y * to.scale - to.y * from.scale) * (place.x * on_line.scale - on_line.x * place.scale)
      + (to.x * from.scale - from.x * to.scale) * (
        place.y * on_line.scale - on_line.y * place.scale
      )
}
