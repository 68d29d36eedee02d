// A sail's area, and the share of a boat's space that it fills.
part of shape

// In square millimetres. It's doubled so that it's a whole number.
pub fn Shape.twice_area(self) -> Int {
  claim if is_laid_out(self) { result == twice_area_of(self) }

  @head.y_mm * @clew.x_mm
}

// From all three corners, by the shoelace formula.
pub spec fn twice_area_of(shape: Shape) -> Int {
  twice_signed_area(shape.tack, shape.clew, shape.head).abs()
}

// It's positive if c is to the left of the line from a to b.
spec fn twice_signed_area(a: Point, b: Point, c: Point) -> Int {
  a.x_mm * (b.y_mm - c.y_mm) + b.x_mm * (c.y_mm - a.y_mm) + c.x_mm * (a.y_mm - b.y_mm)
}

pub type SquareMetres = Decimal(2)

pub fn Shape.area_m2(self) -> SquareMetres {
  claim if is_laid_out(self) { is_area_of(result, self) }

  SquareMetres.units((@twice_area() + 10_000) / 20_000)
}

// To the nearest hundredth of a square metre, which is 10,000 square millimetres.
pub spec fn is_area_of(area: SquareMetres, shape: Shape) -> Bool {
  (2 * area.units - 1) * 10_000 <= twice_area_of(shape) < (2 * area.units + 1) * 10_000
}

// Rounded down.
pub fn Shape.percent_of(self, space: Shape) -> Int {
  claim if is_laid_out(self) and is_laid_out(space) { is_share_of(result, self, space) }

  100 * @twice_area() / space.twice_area()
}

// It's the highest whole percentage of the space that the sail fills.
pub spec fn is_share_of(percent: Int, sail: Shape, space: Shape) -> Bool {
  fills(sail, space, percent) and not fills(sail, space, percent + 1)
}

pub spec fn fills(sail: Shape, space: Shape, percent: Int) -> Bool {
  100 * twice_area_of(sail) >= percent * twice_area_of(space)
}
