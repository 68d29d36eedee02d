// Looks for the cut that leaves the most of a sail, for one choice of the edge to replace.
//
// Parallel cuts leave triangles of one shape and different sizes, so for each direction the largest
// size can be worked out directly. This sweeps through the directions, and then looks closely
// around the best. It works in floats and only proposes: the exact checks decide whether a cut is
// allowed.
import ./cut { Cut, clearance_mm }
import ./sail { Sail }
import ./shape { Edge, Edges, Length, Point, Shape, fit_slack_mm }

// A direction is that of a cut from one end of the old edge, and is numbered by how many of these
// parts it takes off at the other end. 0 is parallel to the old edge, and the sign says which end.
const parts = 32_768
const coarse_step = 32

pub fn largest_cut(sail: Sail, space: Edges, new_edge: Edge) -> Cut? {
  claim every made: Cut {
    if made.new_edge == new_edge and made.applied_to(sail) == space { result == made }
  }

  // A cut that fills the space has nothing to spare, so the sweep would usually miss it.
  room = space.shape()
  full = Cut(new_edge, space.length(new_edge.previous()), space.length(new_edge.next()))
  prove room.fits_in(room)  // So a cut that leaves exactly the space passes this test.
  if full.applied_to(sail) is some(left) {
    if left.shape().fits_in(room) and left.shape().twice_area() >= room.twice_area() { return full }
  }

  best_by_sweep(sail, room, new_edge)
}

fn best_by_sweep(sail: Sail, space: Shape, new_edge: Edge) -> Cut? {
  var sweep = Sweep { wedge: Wedge(sail, new_edge), new_edge }
  for tilt in 0..parts by coarse_step {
    sweep.consider(tilt, sail, space)
    sweep.consider(-tilt, sail, space)
  }

  around = (try sweep.best).direction
  for direction in max(around - coarse_step, 1 - parts)..min(around + coarse_step, parts) {
    sweep.consider(direction, sail, space)
  }

  sweep.best?.cut
}

// The product of the cut's two distances is proportional to the area that it leaves.
data Candidate { cut: Cut, direction: Int, product: Int }
data Sweep { wedge: Wedge, new_edge: Edge, best: Candidate? = none }

fn Sweep.consider(edit self, direction: Int, sail: Sail, space: Shape) {
  from = @wedge.from_mm * F64(parts - max(direction, 0)) / F64(parts)
  to = @wedge.to_mm * F64(parts + min(direction, 0)) / F64(parts)
  to_beat = @best?.product else 0

  // A triangle that's any smaller than this can't beat the best so far.
  least_scale = (F64(to_beat) / (from * to)).sqrt()
  if least_scale >= 1.0 { return }

  fitting = min(1.0, largest_scale(@wedge.hoisted(@new_edge, from, to), space, @new_edge))
  scale = @wedge.largest_clear_scale(from, to, least_scale, fitting) else return
  from_mm = whole_mm(scale * from) else return
  to_mm = whole_mm(scale * to) else return
  if from_mm * to_mm <= to_beat { return }

  proposed = Cut(@new_edge, from_mm, to_mm)
  if proposed.applied_to(sail) is some(edges) and edges.shape().fits_in(space) {
    @best = Candidate { cut: proposed, direction, product: from_mm * to_mm }
  }
}

// Rounds down, but not from a hair under a whole number. It's none if there's no length left.
fn whole_mm(length: F64) -> Length? { Length.of(try (length + 0.000_001).floor().to_int()) }

// A position, as distances from the kept corner along the cut's `from` and `to` edges.
data Slanted { from: F64, to: F64 }

// The sail as it's seen from the kept corner.
data Wedge {
  from_mm: F64,
  to_mm: F64,
  cosine: F64,
  sine: F64,
  step_aft: Slanted,  // What a millimetre along x adds to a point.
  step_up: Slanted,
  uncuttable: List<List<Slanted>>,
}

fn Wedge.new(sail: Sail, new_edge: Edge) -> Wedge {
  outline = sail.edges.shape()
  kept = outline.corner(new_edge.opposite)
  (from_x, from_y) = offset(kept, outline.corner(new_edge.start))
  (to_x, to_y) = offset(kept, outline.corner(new_edge.end))

  from_mm = F64(sail.edges.length(new_edge.previous()))
  to_mm = F64(sail.edges.length(new_edge.next()))
  old_mm = F64(sail.edges.length(new_edge))
  cosine = (from_mm * from_mm + to_mm * to_mm - old_mm * old_mm) / (2.0 * from_mm * to_mm)

  twice_area = F64(outline.twice_area())
  step_aft = Slanted { from: from_mm * to_y / twice_area, to: -to_mm * from_y / twice_area }
  step_up = Slanted { from: -from_mm * to_x / twice_area, to: to_mm * from_x / twice_area }
  uncuttable = sail.reinforced_areas.value.filter(area => area.uncuttable).map(area => {
    area.outline.map(point => {
      (x, y) = offset(kept, point)
      Slanted { from: x * step_aft.from + y * step_up.from, to: x * step_aft.to + y * step_up.to }
    })
  })

  sine = (1.0 - cosine * cosine).sqrt()
  Wedge { from_mm, to_mm, cosine, sine, step_aft, step_up, uncuttable }
}

fn offset(from: Point, to: Point) -> (F64, F64) {
  (F64(to.x_mm - from.x_mm), F64(to.y_mm - from.y_mm))
}

data Hoisted { luff: F64, clew_x: F64, clew_y: F64 }

fn Wedge.hoisted(self, new_edge: Edge, from: F64, to: F64) -> Hoisted {
  length = (from * from + to * to - 2.0 * from * to * @cosine).sqrt()
  (luff, leech, foot) = match new_edge {
    :luff => (length, from, to)
    :leech => (to, length, from)
    :foot => (from, to, length)
  }

  Hoisted {
    luff,
    clew_x: from * to * @sine / luff,
    clew_y: (luff * luff + foot * foot - leech * leech) / (2.0 * luff),
  }
}

// Enough that an exact fit isn't rounded down to one that's short.
const rounding_mm = 0.25

// How much the sail can be scaled about its tack before its head passes the top of the space, or
// its clew passes the space's leech or foot.
fn largest_scale(sail: Hoisted, space: Shape, new_edge: Edge) -> F64 {
  (top, x, y) = (F64(space.head.y_mm), F64(space.clew.x_mm), F64(space.clew.y_mm))
  var scale = top / sail.luff

  toward_leech = x * sail.clew_y + (top - y) * sail.clew_x
  room = top * x + rounding_mm * max(x, (top - y).abs())
  if toward_leech > 0.0 { scale = min(scale, room / toward_leech) }

  // A new leech can't lift the foot, so it gets all of the slack that an uncut sail would.
  slack = if new_edge is :leech { F64(fit_slack_mm) } else { rounding_mm }
  below_foot = y * sail.clew_x - x * sail.clew_y
  if below_foot > 0.0 { scale = min(scale, slack * max(x, y.abs()) / below_foot) }

  scale
}

// The largest scale in the range at which the cut clears every uncuttable area. An area that's in
// the way goes with the offcut. This runs for every direction, so it measures each area only once.
fn Wedge.largest_clear_scale(self, from: F64, to: F64, above: F64, at_most: F64) -> F64? {
  weights = Slanted { from: 1.0 / from, to: 1.0 / to }
  margin = F64(clearance_mm) * (@step_aft.dot(weights).abs() + @step_up.dot(weights).abs())
  var scale = at_most, kept = List<Blocked>()
  for outline in @uncuttable {
    if scale <= above { return none }

    blocked = Blocked(outline, weights, margin)
    scale = blocked.passed_from(scale)
    if above < blocked.high < scale { kept.push(blocked) }
  }

  // Passing a later area may have moved the cut onto one of these. Going from the outside in, one
  // more look at each is enough.
  kept.sort_by(blocked => -blocked.low)
  for blocked in kept { scale = blocked.passed_from(scale) }

  if scale > above { scale } else { none }
}

// The scales at which a cut would come too near one uncuttable area.
data Blocked { low: F64, high: F64 }

fn Blocked.new(outline: [Slanted], weights: Slanted, margin: F64) -> Blocked {
  var low = F64.infinity(), high = -F64.infinity()
  for point in outline {
    reached_at = point.dot(weights)  // The scale at which the cut goes through the point.
    low = min(low, reached_at)
    high = max(high, reached_at)
  }

  Blocked { low: low - margin, high: high + margin }
}

fn Blocked.passed_from(self, scale: F64) -> F64 {
  if @low <= scale <= @high { @low - 0.000_001 } else { scale }
}

fn Slanted.dot(self, other: Slanted) -> F64 { @from * other.from + @to * other.to }
