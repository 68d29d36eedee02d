// A triangle's corners and edges, and the three lengths that staff or a customer measure.
part of shape

// 100 m, which is longer than the luff of any yacht's sail.
pub const max_length = 100_000

pub type Length = Int where 1 <= it <= max_length

pub type Corner = head | tack | clew
pub Corner is Json

pub table Edge | start: Corner | end: Corner | opposite: Corner {
  foot         | :tack         | :clew       | :head
  leech        | :clew         | :head       | :tack
  luff         | :head         | :tack       | :clew
}

pub Edge is Json

// Going around a sail, this is the edge that ends where `self` starts.
pub table Edge.previous(self) -> Edge {
  :foot  => :luff
  :leech => :foot
  :luff  => :leech
}

pub fn Edge.next(self) -> Edge { @previous().previous() }

pub fn Edge.other_end(self, corner: Corner) -> Corner {
  if corner == @start { @end } else { @start }
}

// The claims about cuts call these too, so a slip in one wouldn't show there.
claim every edge: Edge {
  edge.previous().end == edge.start
    and edge.previous().start == edge.opposite
    and edge.next().start == edge.end
    and edge.next().end == edge.opposite
    and edge.other_end(edge.start) == edge.end
    and edge.other_end(edge.end) == edge.start
}

claim Edge.luff.opposite == :clew, Edge.leech.opposite == :tack, Edge.foot.opposite == :head

pub data Edges is Json, Row { luff_mm: Length, leech_mm: Length, foot_mm: Length }
  where is_triangle(luff_mm, leech_mm, foot_mm), "can't form a triangle"

pub fn Edges.of(luff_mm: Int, leech_mm: Int, foot_mm: Int) -> Edges? {
  (luff, leech, foot) = (try Length.of(luff_mm), try Length.of(leech_mm), try Length.of(foot_mm))
  if not is_triangle(luff, leech, foot) { return none }
  Edges { luff_mm: luff, leech_mm: leech, foot_mm: foot }
}

pub fn Edges.length(self, edge: Edge) -> Length {
  match edge {
    :luff => @luff_mm
    :leech => @leech_mm
    :foot => @foot_mm
  }
}

fn is_triangle(a: Length, b: Length, c: Length) -> Bool {
  claim result == (2 * max(a, max(b, c)) < a + b + c)

  a < b + c and b < a + c and c < a + b
}

// The claims about cuts call this too, so a slip in it wouldn't show there.
claim every edges: Edges {
  edges.length(:luff) == edges.luff_mm
    and edges.length(:leech) == edges.leech_mm
    and edges.length(:foot) == edges.foot_mm
}
