// The proof that a new edge is as long as the cut that makes it. The code uses the law of cosines,
// so this measures another way, from where the two marks are on the cloth.
part of cut

// It's the whole millimetre that's nearest to the true distance between the marks.
pub spec fn is_length_of_cut(length_mm: Int, cut: Cut, edges: Edges) -> Bool {
  opaque
  roots.is_nearest_root(length_mm, scaled_gap_squared(cut, edges), square(gap_scale(cut, edges)))
}

spec fn gap_scale(cut: Cut, edges: Edges) -> Int {
  2 * edges.luff_mm * edges.length(cut.from.edge) * edges.length(cut.to.edge)
}

// The square of `gap_scale` times the distance. A place on the sail is some share of the way to the
// head, which is at 0, luff, plus some share of the way to the exact clew X, Y, which isn't
// rounded.
spec fn scaled_gap_squared(cut: Cut, edges: Edges) -> Int {
  (head, clew) = (share_gained(:head, cut, edges), share_gained(:clew, cut, edges))
  up = head * 2 * square(edges.luff_mm) + clew * shape.exact_y(edges)
  square(clew) * shape.exact_x_squared(edges) + square(up)
}

// How much more of a corner is in the `to` mark than in the `from` mark, times both edges' lengths.
spec fn share_gained(corner: Corner, cut: Cut, edges: Edges) -> Int {
  weight_of(corner, cut.to, cut.kept_corner, edges) * edges.length(cut.from.edge)
    - weight_of(corner, cut.from, cut.kept_corner, edges) * edges.length(cut.to.edge)
}

// A mark is a weighted average of its edge's two ends.
spec fn weight_of(corner: Corner, mark: Mark, kept: Corner, edges: Edges) -> Int {
  if corner == kept { return edges.length(mark.edge) - mark.from_kept_corner_mm }
  if corner == mark.edge.opposite { 0 } else { mark.from_kept_corner_mm }
}

// ## Lemmas

spec fn by_cosines(a: Int, b: Int, c: Int, p: Int, q: Int) -> Int {
  (p * p + q * q) * (a * b) - (p * q) * (a * a + b * b - c * c)
}

proof fn cosines_give_length(length: Int, scaled_square: Int, cut: Cut, edges: Edges) {
  spec (a, b) = (edges.length(cut.from.edge), edges.length(cut.to.edge))
  spec (p, q) = (cut.from.from_kept_corner_mm, cut.to.from_kept_corner_mm)

  require scaled_square == by_cosines(a, b, edges.length(cut.new_edge), p, q)
  require roots.is_nearest_root(length, scaled_square, a * b)

  claim is_length_of_cut(length, cut, edges)

  (luff, leech, foot) = (edges.luff_mm, edges.leech_mm, edges.foot_mm)
  (head, clew) = (share_gained(:head, cut, edges), share_gained(:clew, cut, edges))
  gap = gap_squared(luff, leech, foot, head, clew)
  by_pythagoras(luff, foot, shape.exact_y(edges), head, clew)
  prove scaled_gap_squared(cut, edges) == gap * square(2 * luff)

  prove gap == scaled_square * (a * b) by {
    match cut.new_edge {
      :luff => new_luff(luff, leech, foot, p, q, head, clew)
      :leech => new_leech(luff, leech, foot, p, q, head, clew)
      :foot => new_foot(luff, leech, foot, p, q, head, clew)
    }
  }

  scaling_keeps_root(length, scaled_square, a * b, a * b)
  scaling_keeps_root(length, gap, square(a * b), square(2 * luff))
}

// The square of the length of `head` luffs plus `clew` feet, laid end to end.
spec fn gap_squared(luff: Int, leech: Int, foot: Int, head: Int, clew: Int) -> Int {
  square(head * luff)
    + square(clew * foot)
    + head * clew * (square(luff) + square(foot) - square(leech))
}

proof fn by_pythagoras(luff: Int, foot: Int, y: Int, head: Int, clew: Int) {
  claim square(clew) * (square(2 * luff * foot) - square(y))
      + square(head * 2 * square(luff) + clew * y)
    == (square(head * luff) + square(clew * foot) + head * clew * y) * square(2 * luff)
}

proof fn new_luff(luff: Int, leech: Int, foot: Int, p: Int, q: Int, head: Int, clew: Int) {
  require head == -p * foot, clew == p * foot - q * leech
  claim gap_squared(luff, leech, foot, head, clew)
    == by_cosines(leech, foot, luff, p, q) * (leech * foot)
}

proof fn new_leech(luff: Int, leech: Int, foot: Int, p: Int, q: Int, head: Int, clew: Int) {
  require head == q * foot, clew == -p * luff
  claim gap_squared(luff, leech, foot, head, clew)
    == by_cosines(foot, luff, leech, p, q) * (foot * luff)
}

proof fn new_foot(luff: Int, leech: Int, foot: Int, p: Int, q: Int, head: Int, clew: Int) {
  require head == p * leech - q * luff, clew == q * luff
  claim gap_squared(luff, leech, foot, head, clew)
    == by_cosines(luff, leech, foot, p, q) * (luff * leech)
}

proof fn scaling_keeps_root(root: Int, numerator: Int, denominator: Int, scale: Int) {
  require roots.is_nearest_root(root, numerator, denominator), scale > 0
  claim roots.is_nearest_root(root, numerator * scale, denominator * scale)
}
