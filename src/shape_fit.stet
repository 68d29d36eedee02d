// Whether a sail fits a boat's space, and how far it has to be raised for that.
part of shape

// A longer lashing at the tack takes a sail this far up the space's luff.
const max_raise_mm = 100

pub type Raise = Int where 0 <= it <= max_raise_mm

pub fn Shape.raised_by(self, mm: Raise) -> Shape {
  // The claims about a fit call this too, so a slip in it wouldn't show there.
  claim every corner: Corner {
    result.corner(corner).x_mm == @corner(corner).x_mm
      and result.corner(corner).y_mm == @corner(corner).y_mm + mm
  }

  Shape { tack: @tack.raised_by(mm), head: @head.raised_by(mm), clew: @clew.raised_by(mm) }
}

fn Point.raised_by(self, mm: Raise) -> Point { Point { ..self, y_mm: @y_mm + mm } }

// Both clews were rounded to a millimetre, which mustn't turn away a sail that fits exactly.
pub const fit_slack_mm = 2

// The sail's luff is along the space's, with its tack at the space's tack unless it's been raised.
pub fn Shape.fits_in(self, space: Shape) -> Bool {
  claim if result { is_inside(self, space, 2) }
  claim if result {
    is_inside(self, space, 0) or is_truly_near_outline(space, @clew, 2)
  }

  claim if is_inside(self, space, 0) { result }

  // Each test of the clew refuses some that the other allows. `covers` is the stricter beside a
  // slanting edge, and `comes_near` is the stricter past a corner.
  @head.y_mm <= space.head.y_mm
    and space.covers(@clew, fit_slack_mm)
    and space.comes_near(@clew, fit_slack_mm)
}

// It's none if the sail doesn't fit however it's raised.
pub fn Shape.least_raise_into(self, space: Shape) -> Raise? {
  claim if result is some(least) { @raised_by(least).fits_in(space) }
  claim every mm: Raise {
    if @raised_by(mm).fits_in(space) { result is some(least) and least <= mm }
  }

  for mm in 0..=max_raise_mm {
    if @raised_by(mm).fits_in(space) { return mm }
  }

  none
}

spec fn is_inside(sail: Shape, space: Shape, slack_mm: Int) -> Bool {
  sail.head.y_mm <= space.head.y_mm
    and is_truly_inside_line(space.tack, space.clew, sail.clew, slack_mm)
    and is_truly_inside_line(space.clew, space.head, sail.clew, slack_mm)
    and is_truly_inside_line(space.head, space.tack, sail.clew, slack_mm)
}
