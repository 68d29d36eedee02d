import random
import ./boat { Boat, Percent }
import ./offer { Offer }
import ./sail { ReinforcedArea }
import ./samples { mainsail, patch, sample_rates, sloop, triangle }
import ./shape { Edges }

fn best_left(sail: Sail, new_edge: Edge, space: Edges = sloop().space) -> Edges? {
  (try largest_cut(sail, space, new_edge)).applied_to(sail)
}

expect best_left(mainsail(triangle(9000, 9657, 3500)), :leech) == sloop().space
expect best_left(mainsail(triangle(16_000, 17_088, 6000)), each(Edge.all)) == sloop().space

test "a cut takes all of an uncuttable reef band off, if it can't leave it on" {
  reef = patch([(0, 1500), (3000, 1500), (2800, 2100), (0, 2100)])
  sail = mainsail(triangle(10_000, 10_680, 3750), [reef])
  left = best_left(sail, :foot) else panic("there's a cut")
  expect 7880 <= left.luff_mm <= 7895
}

test "a new leech doesn't help a foot that hangs below the boom" {
  // Only a scrap of foot is within the slack.
  left = best_left(mainsail(triangle(9000, 10_500, 3500)), :leech) else panic("there's a cut")
  expect left.foot_mm < 20
}

fn random_triangle(edit rng: random.Rng, least_luff: Int) -> Edges {
  luff = least_luff + rng.below(4000)
  foot = luff * (25 + rng.below(50)) / 100
  cosine = (55.0 + 45.0 * rng.float()).to_radians().cos()
  leech = (F64(luff * luff + foot * foot) - F64(2 * luff * foot) * cosine).sqrt()
  triangle(luff, leech.to_int_clamped(1, 100_000), foot)
}

fn random_patch(edit rng: random.Rng, outline: Shape) -> ReinforcedArea {
  loop {
    (x, y) = (rng.below(outline.clew.x_mm), rng.below(outline.head.y_mm))
    area = patch(List.filled_by(3, _ => (x + rng.below(900) - 450, y + rng.below(900) - 450)))
    if area.outline.all(point => outline.covers(point, 0)) { return area }
  }
}

// The cut is allowed, and fits without the slack that's there for rounding.
fn is_good(cut: Cut, sail: Sail, space: Shape) -> Bool {
  left = (cut.applied_to(sail) else return false).shape()
  left.head.y_mm <= space.head.y_mm and space.covers(left.clew, 0)
}

// Tries every pair of marks on a 40 mm grid. A pair counts if either mark, or both, could also be
// 10 mm further out, which is a little more than a coarse step on these sails. Returns the largest
// product of the two.
fn best_by_trying_all(sail: Sail, space: Shape, new_edge: Edge) -> Int {
  var best = 0
  for from_row in reverse 1..=sail.edges.length(new_edge.previous()) / 40 {
    for to_row in reverse 1..=sail.edges.length(new_edge.next()) / 40 {
      (from, to) = (from_row * 40 - 10, to_row * 40 - 10)
      if from * to <= best { break }

      nearby = [(from, to), (from + 10, to), (from, to + 10), (from + 10, to + 10)]
      if nearby.all(((a, b)) => is_good(Cut(new_edge, a, b), sail, space)) { best = from * to }
    }
  }

  best
}

test "the sweep does as well as any cut that has a centimetre to spare" (seed: u64) {
  var rng = random.new(seed)
  (edges, space) = (random_triangle(edit rng, 5000), random_triangle(edit rng, 4000))
  sail = mainsail(edges, List.filled_by(rng.below(6), _ => random_patch(edit rng, edges.shape())))
  for new_edge in Edge.all {
    found = largest_cut(sail, space, new_edge)
        .map(cut => cut.from.from_kept_corner_mm * cut.to.from_kept_corner_mm)
      else 0
    expect found >= best_by_trying_all(sail, space.shape(), new_edge)
  }
}

// The customer asks for as much as the grid's best cut leaves, so there's little room to miss it.
test "no customer is told that no cut fits, if one has a centimetre to spare" (seed: u64) {
  var rng = random.new(seed)
  (edges, space) = (random_triangle(edit rng, 5000), random_triangle(edit rng, 4000))
  sail = mainsail(edges, List.filled_by(rng.below(6), _ => random_patch(edit rng, edges.shape())))
  for new_edge in Edge.all {
    uncut = edges.length(new_edge.previous()) * edges.length(new_edge.next())
    kept = F64(best_by_trying_all(sail, space.shape(), new_edge)) / F64(uncut)
    share = kept * F64(edges.shape().twice_area()) / F64(space.shape().twice_area())
    min_fill_percent = Percent.of((100.0 * share).floor().to_int_clamped(0, 100)) else continue
    expect Offer(sail, Boat { name: "any", space, min_fill_percent }, sample_rates) succeeds
  }
}

test "whatever the two triangles are, a cut that's found fits" (sail: Edges, space: Edges) {
  if largest_cut(mainsail(sail), space, each(Edge.all)) is some(found) {
    expect found.applied_to(mainsail(sail)) is some(left) and left.shape().fits_in(space.shape())
  }
}
