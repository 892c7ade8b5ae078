// The sheet, and the pieces that it has been cut into. A piece keeps the coordinates that it had
// in the uncut sheet, however often it's flipped. layout.stet works out where it lies now.
import ./grid { Edge, Point, edges_along, side, units_per_mm }
import ./outline { arcs, backward, double_area, is_closed, square, swept, winding }
import ./refusal { Refusal }

// A cut's number has to fit in its badge on the guide.
pub const max_cuts = 99

// Checking a cut takes a time that grows with the square of its points.
pub const max_points = 1500

const shortest_hinge = 2 * units_per_mm
const smallest_area = 4 * units_per_mm * units_per_mm

// `holder` is the piece that the freed one hangs from.
pub data Cut { path: List<Point>, hinge: Edge, holder: Size }

// Piece 0 is what's left of the square, and piece n was freed by cut n, which is `cuts[n - 1]`.
pub type Sheet { pub readonly pieces: List<List<Edge>>, pub readonly cuts: List<Cut> }
  claim @pieces.size == @cuts.size + 1
  // No paper is lost or made, and no piece is open, empty or inside out.
  claim @pieces.sum(piece => swept(piece)) == 2 * side * side
  claim every piece in @pieces { is_closed(piece) and swept(piece) > 0 }
  // Between them, the outlines go round each point of the sheet exactly once.
  claim every point: Point {
    if point.x < side and point.y < side { @pieces.sum(piece => winding(piece, point)) == 1 }
  }

pub fn Sheet.new() -> Sheet { Sheet { pieces: [square()], cuts: [] } }

// Cuts along a path whose two ends are exactly on the edge of a piece.
pub fn Sheet.cut(edit self, path: [Point]) fails Refusal {
  claim if fails { identical(self, old self) } else { @cuts.size == old @cuts.size + 1 }

  // The new piece hinges between the two ends of its cut, on one straight edge of its holder.
  claim if succeeds { is_hinged(@cuts[@cuts.size - 1], path, old @pieces) }

  if @cuts.size >= max_cuts { fail Refusal.sheet_full }
  if path.size > max_points { fail Refusal.too_long }
  if path.size < 3 { fail Refusal.misses_paper }
  holder = @pieces.find_where(piece => winding(piece, path[1]) != 0) else fail Refusal.misses_paper
  cut = hinged_cut(@pieces[holder], holder, path) else fail Refusal.two_edges
  (kept, freed) = divide(@pieces[holder], cut)

  // A door takes along whatever hangs from it, so cutting round a gap flips that gap's flap back.
  for edit earlier in @cuts {
    if earlier.holder == holder and has_both_ends(freed, earlier.hinge) {
      earlier.holder = @pieces.size
    }
  }

  @pieces[holder] = kept
  @pieces.push(freed)
  @cuts.push(cut)
}

spec fn is_hinged(cut: Cut, path: [Point], pieces: [List<Edge>]) -> Bool {
  from = path.first() else return false
  to = path.last() else return false
  between = Edge { from, to }
  piece = pieces.get(cut.holder) else return false
  (cut.hinge == between or cut.hinge == between.reversed())
    and (any edge in piece { edge.has(between.from) and cut.hinge.is_in_line_with(edge) })
    and (any edge in piece { edge.has(between.to) and cut.hinge.is_in_line_with(edge) })
}

// A path may be drawn in either direction. The cut runs the same way as the edge that it hinges on.
fn hinged_cut(piece: [Edge], holder: Size, path: [Point]) -> Cut? {
  hinge = Edge { from: try path.first(), to: try path.last() }
  if offers(piece, hinge) { return Cut { path, hinge, holder } }
  if not offers(piece, hinge.reversed()) { return none }
  Cut { path: path.reversed(), hinge: hinge.reversed(), holder }
}

// The two ends may be on separate stretches of one straight edge, with earlier gaps between them.
fn offers(piece: [Edge], hinge: Edge) -> Bool {
  piece.any(edge => edge.has(hinge.from) and hinge.is_in_line_with(edge))
    and piece.any(edge => edge.has(hinge.to) and hinge.is_in_line_with(edge))
}

// Returns the outline that stays, and then the one that's freed.
fn divide(piece: [Edge], cut: Cut) -> (List<Edge>, List<Edge>) fails Refusal {
  proved require is_closed(piece) and cut.hinge.from != cut.hinge.to
  proved require cut.path.first() == cut.hinge.from and cut.path.last() == cut.hinge.to
  claim if succeeds { is_closed(result.0) and is_closed(result.1) }
  claim if succeeds { swept(result.0) + swept(result.1) == swept(piece) }

  claim if succeeds { swept(result.0) > 0 and swept(result.1) > 0 }
  claim if succeeds {
    every point: Point {
      winding(result.0, point) + winding(result.1, point) == winding(piece, point)
    }
  }

  seam = edges_along(cut.path)
  ends = [cut.hinge.from, cut.hinge.to]
  if crosses_itself(seam) { fail Refusal.crosses_itself }
  if seam.any(step => piece.any(edge => step.meets(edge, allowed: ends))) {
    fail Refusal.leaves_paper
  }

  (near, far) = arcs(piece, cut.hinge.from, cut.hinge.to)
  if near.any(edge => cut.hinge.turn(edge.to) < 0) { fail Refusal.blocked_hinge }
  (kept, freed) = (seam + far, near + backward(seam))
  if cut.hinge.is_shorter_than(shortest_hinge) { fail Refusal.too_small }
  if min(double_area(kept), double_area(freed)) < 2 * smallest_area { fail Refusal.too_small }
  (kept, freed)
}

fn crosses_itself(seam: [Edge]) -> Bool {
  for at, step in seam {
    if step.from == step.to { return true }
    if at == 0 { continue }
    if step.meets(seam[at - 1], allowed: [step.from]) { return true }
    if seam[..at - 1].any(earlier => step.meets(earlier)) { return true }
  }

  false
}

fn has_both_ends(piece: [Edge], hinge: Edge) -> Bool {
  piece.any(edge => edge.from == hinge.from) and piece.any(edge => edge.from == hinge.to)
}
