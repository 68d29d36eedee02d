import json
import ./samples { triangle }

expect triangle(4000, 5000, 3000).shape().clew == Point { x_mm: 3000, y_mm: 0 }
expect triangle(4000, 5000, 3000).shape().area_m2() == 6.00

// A clew may be lower than the tack, or higher than the head.
expect triangle(11_000, 20_000, 13_000).shape().clew == Point { x_mm: 12_000, y_mm: -5000 }
expect triangle(11_000, 13_000, 20_000).shape().clew == Point { x_mm: 12_000, y_mm: 16_000 }

// The largest triangle, and the thinnest.
expect triangle(100_000, 100_000, 100_000).shape().clew == Point { x_mm: 86_603, y_mm: 50_000 }
expect triangle(100_000, 100_000, 1).shape().clew == Point { x_mm: 1, y_mm: 0 }
expect triangle(1, 100_000, 100_000).shape().clew == Point { x_mm: 100_000, y_mm: 1 }

fn distance(a: Point, b: Point) -> F64 { F64(a.x_mm - b.x_mm).hypot(F64(a.y_mm - b.y_mm)) }

test "a shape has the edges that were measured, and some area" (measured: Edges) {
  Shape { tack, head, clew } = measured.shape()
  expect (distance(tack, clew) - F64(measured.foot_mm)).abs() < 0.71
  expect (distance(head, clew) - F64(measured.leech_mm)).abs() < 0.71
  expect measured.shape().twice_area() > 0
}

test "lengths are read only if the longest is shorter than the other two together" {
  (luff, leech, foot) = (each(0..6), each(0..6), each(0..6))
  text = json.object().int("luff_mm", luff).int("leech_mm", leech).int("foot_mm", foot).finish()
  sorted = [luff, leech, foot].sorted()
  expect (json.try_decode<Edges>(text) is not none) == (sorted[2] < sorted[0] + sorted[1])
}

test "a shape covers what's inside it or within the slack, on each side" {
  shape = triangle(4000, 5000, 3000).shape()
  expect shape.covers(each(shape.tack, shape.head, shape.clew, Point { x_mm: 9, y_mm: 9 }), 0)

  // Each of these is 1 mm outside.
  (x_mm, y_mm) = each((-1, 2000), (1500, -1), (1501, 2000))
  expect not shape.covers(Point { x_mm, y_mm }, 0) and shape.covers(Point { x_mm, y_mm }, 1)
}

test "the distance past a corner is measured from the corner, however sharp that is" {
  shape = triangle(20_000, 20_100, 2000).shape()
  (x_mm, y_mm, is_near) = each(
    (0, 20_025, true),
    (0, 20_026, false),
    (-15, 20_020, true),
    (-16, 20_020, false),
    (-25, 20_490, false),
    (-15, -20, true),
    (-15, -21, false),
    (2025, 0, true),
    (2026, 0, false),
  )
  expect shape.comes_near(Point { x_mm, y_mm }, 25) == is_near
}

fn distance_to_edge(from: Point, to: Point, point: Point) -> F64 {
  (across, up) = (F64(to.x_mm - from.x_mm), F64(to.y_mm - from.y_mm))
  (x, y) = (F64(point.x_mm - from.x_mm), F64(point.y_mm - from.y_mm))
  share = ((x * across + y * up) / (across * across + up * up)).clamp(0.0, 1.0)
  (x - share * across).hypot(y - share * up)
}

test "a point is near a shape if it's inside, or that close to an edge" (edges: Edges) {
  shape = edges.shape()
  corner = shape.corner(each(Corner.all))
  for aft in -60..=60 by 5 {
    for up in -60..=60 by 5 {
      point = Point { x_mm: corner.x_mm + aft, y_mm: corner.y_mm + up }
      gaps = Edge.all.map(edge => {
        distance_to_edge(shape.corner(edge.start), shape.corner(edge.end), point)
      })

      if gaps.any(gap => gap <= 17.0) { expect shape.covers(point, 25) }
      if gaps.any(gap => gap < 24.999) { expect shape.comes_near(point, 25) }
      if gaps.all(gap => gap > 25.001) {
        expect shape.comes_near(point, 25) == shape.covers(point, 0)
      }
    }
  }
}

fn fits(sail: Edges, space: Edges = triangle(8000, 8544, 3000)) -> Bool {
  sail.shape().fits_in(space.shape())
}

expect not fits(triangle(8001, 8065, 1000))

// Every edge of these is shorter than the space's, but one hangs below the boom, and the other's
// clew is high and outside the leech.
expect not fits(triangle(7000, 8000, 2800))
expect not fits(triangle(7000, 6000, 2900))

// This foot is longer than the space's, but it rises steeply enough to stay inside.
expect fits(triangle(8000, 4123, 4123))

// The clews of these are 2 mm and 3 mm past the end of the boom.
expect fits(triangle(8000, 8545, 3002)) and not fits(triangle(8000, 8545, 3003))

// The first of these clews is 30 mm past a sharp corner, but within 2 mm of both of its edges'
// lines.
expect not fits(triangle(1000, 10_030, 10_030), triangle(1000, 10_000, 10_000))
expect not fits(triangle(1000, 10_003, 10_003), triangle(1000, 10_000, 10_000))
expect fits(triangle(1000, 10_002, 10_002), triangle(1000, 10_000, 10_000))

test "a clew that's 1.8 mm past a slanting leech doesn't fit, as that's over 2 mm in x and in y" {
  (sail, space) = (triangle(4000, 2503, 2501), triangle(4000, 5000, 3000))
  expect space.shape().comes_near(sail.shape().clew, 2) and not fits(sail, space)
}

test "a sail fits a space of its own shape, at the same size or larger" (sail: Edges) {
  times = min(each(1, 2, 3, 7), max_length / max(sail.luff_mm, max(sail.leech_mm, sail.foot_mm)))
  expect fits(sail, triangle(sail.luff_mm * times, sail.leech_mm * times, sail.foot_mm * times))
}

fn least_raise(sail: Edges, space: Edges = triangle(8000, 8544, 3000)) -> Raise? {
  sail.shape().least_raise_into(space.shape())
}

// Raising doesn't help a luff that's too long, or a clew that's behind the leech.
expect least_raise(each(triangle(8001, 8065, 1000), triangle(7000, 6000, 2900))) is none

// This clew is 49 mm below the end of the boom. It only fits as it passes that corner.
expect least_raise(triangle(7800, 8403, 3000)) == 47

expect not triangle(7800, 8403, 3000)
  .shape()
  .raised_by(100)
  .fits_in(triangle(8000, 8544, 3000).shape())

// There's room to raise a clew that's 100 m up.
expect least_raise(triangle(50_001, 50_000, 100_000)) is none
