// Two ways to tell whether a point is on a shape, or nearly so. A spec function with `truly` in its
// name gives the exact geometry that the code's claims are judged by.
part of shape

// ## By its distance from the outline

// Whether the point is inside, or no more than `distance_mm` from the outline.
pub fn Shape.comes_near(self, point: Point, distance_mm: u8) -> Bool {
  @covers(point, 0)
    or is_near_edge(@tack, @clew, point, distance_mm)
    or is_near_edge(@clew, @head, point, distance_mm)
    or is_near_edge(@head, @tack, point, distance_mm)
}

// The edge's nearest point is one of its ends, or else is square to the given point.
fn is_near_edge(from: Point, to: Point, point: Point, distance_mm: u8) -> Bool {
  claim if result { is_truly_near_edge(from, to, point, distance_mm) }

  (across, up) = (to.x_mm - from.x_mm, to.y_mm - from.y_mm)
  (x, y) = (point.x_mm - from.x_mm, point.y_mm - from.y_mm)
  (along, whole) = (x * across + y * up, across * across + up * up)
  limit = Int(distance_mm) * distance_mm
  proof place_is_witness(from, to, Fraction { top: 0, bottom: 1 }, point, distance_mm)
  proof place_is_witness(from, to, Fraction { top: 1, bottom: 1 }, point, distance_mm)
  proof place_is_witness(from, to, Fraction { top: along, bottom: whole }, point, distance_mm)
  proof square_to_edge(x, y, across, up, distance_mm)
  if along <= 0 { return x * x + y * y <= limit }
  if along >= whole {
    return (x - across) * (x - across) + (y - up) * (y - up) <= limit
  }

  turn = i128(across * y - up * x)
  turn * turn <= limit * whole
}

// Some point of the outline is within the distance.
spec fn is_truly_near_outline(shape: Shape, point: Point, distance_mm: Int) -> Bool {
  is_truly_near_edge(shape.tack, shape.clew, point, distance_mm)
    or is_truly_near_edge(shape.clew, shape.head, point, distance_mm)
    or is_truly_near_edge(shape.head, shape.tack, point, distance_mm)
}

// This specifies `is_near_edge`: some place on the edge is within the distance.
spec fn is_truly_near_edge(a: Point, b: Point, point: Point, distance_mm: Int) -> Bool {
  any part: Fraction { is_near_place(a, b, part, point, distance_mm) }
}

spec data Fraction { top: Int, bottom: Int }

// The point is within the distance of the place that's `part` of the way from a to b.
spec fn is_near_place(a: Point, b: Point, part: Fraction, point: Point, distance_mm: Int) -> Bool {
  aft = (point.x_mm - a.x_mm) * part.bottom - (b.x_mm - a.x_mm) * part.top
  up = (point.y_mm - a.y_mm) * part.bottom - (b.y_mm - a.y_mm) * part.top
  0 <= part.top <= part.bottom
    and part.bottom > 0
    and square(aft) + square(up) <= square(distance_mm * part.bottom)
}

proof fn place_is_witness(a: Point, b: Point, part: Fraction, point: Point, distance_mm: Int) {
  claim if is_near_place(a, b, part, point, distance_mm) {
    is_truly_near_edge(a, b, point, distance_mm)
  }
}

proof fn square_to_edge(x: Int, y: Int, across: Int, up: Int, distance: Int) {
  spec along = x * across + y * up
  spec whole = across * across + up * up
  claim if square(across * y - up * x) <= square(distance) * whole {
    square(x * whole - across * along) + square(y * whole - up * along) <= square(distance * whole)
  }

  prove square(x * whole - across * along) + square(y * whole - up * along)
    == square(across * y - up * x) * whole
}

// ## By its distance from each edge's line

// Whether the point is inside, or no more than `slack_mm` beyond any edge's line. Past a sharp
// corner, that's true of points that are much further than that from the outline.
pub fn Shape.covers(self, point: Point, slack_mm: u8) -> Bool {
  is_inside_line(@tack, @clew, point, slack_mm)
    and is_inside_line(@clew, @head, point, slack_mm)
    and is_inside_line(@head, @tack, point, slack_mm)
}

// A shape's inside is on the left of each edge, going from the tack to the clew to the head. The
// slack is measured along x or y, whichever is shorter, so the true distance is never more.
fn is_inside_line(from: Point, to: Point, point: Point, slack_mm: u8) -> Bool {
  claim if result { is_truly_inside_line(from, to, point, slack_mm) }
  claim if twice_signed_area(from, to, point) >= 0 { result }

  (across, up) = (to.x_mm - from.x_mm, to.y_mm - from.y_mm)
  turn = across * (point.y_mm - from.y_mm) - up * (point.x_mm - from.x_mm)
  proof longer_side_is_within_length(turn, slack_mm, across, up)
  turn + slack_mm * max(across.abs(), up.abs()) >= 0
}

// This specifies `is_inside_line`: the point is left of the line, or at most that far to its right.
// A point's distance from a line is twice the area of the triangle that they make, over its base.
spec fn is_truly_inside_line(a: Point, b: Point, point: Point, distance_mm: Int) -> Bool {
  twice_area = twice_signed_area(a, b, point)
  base_squared = square(b.x_mm - a.x_mm) + square(b.y_mm - a.y_mm)
  twice_area >= 0 or distance_mm > 0 and square(twice_area) <= square(distance_mm) * base_squared
}

proof fn longer_side_is_within_length(turn: Int, slack: Size, across: Int, up: Int) {
  claim if -slack * max(across.abs(), up.abs()) <= turn < 0 {
    square(turn) <= square(slack) * (square(across) + square(up))
  }
}
