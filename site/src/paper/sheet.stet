// The sheet, and the pieces that it has been cut into. A piece keeps the coordinates that it had
// in the uncut sheet, however often it's flipped. layout.stet works out where it lies now.
import ./crossings { crosses_itself, touch }
import ./grid { Edge, Point, edges_along, side, units_per_mm }
import ./outline {
  arcs, backward, double_area, is_clockwise, is_closed, is_untangled, leads, square, swept, winding,
}
import ./refusal { Refusal }

part proofs/holders

// A cut's number has to fit in its badge on the guide.
pub const max_cuts = 99

// At worst, checking a cut takes a time that grows with the square of its points.
pub const max_points = 1500

pub const shortest_hinge = 2 * units_per_mm
pub const smallest_area = 4 * units_per_mm * units_per_mm

// `holder` is the piece that the freed one hangs from.
pub data Cut { path: List<Point>, hinge: Edge, holder: Size }

// Piece 0 is what's left of the square, and piece n was freed by cut n, which is `cuts[n - 1]`.
pub type Sheet { pub readonly pieces: List<List<Edge>>, pub readonly cuts: List<Cut> }
  claim @pieces.size == @cuts.size + 1
  // No paper is lost or made, and no piece is open, empty or inside out.
  claim @pieces.sum(piece => swept(piece)) == 2 * side * side
  claim every piece in @pieces { is_closed(piece) and swept(piece) > 0 }
  // No outline crosses or touches itself, or goes round any point the wrong way.
  claim every piece in @pieces { is_untangled(piece) and is_clockwise(piece) }
  // Between them, the outlines go round each point of the sheet exactly once.
  claim every point: Point {
    if point.x < side and point.y < side { @pieces.sum(piece => winding(piece, point)) == 1 }
  }
  // Following the holders always ends at the square.
  claim hangs_from_square(@cuts)
  // These are README.md's limits, written out again so that a slip in a constant is caught.
  claim @cuts.size <= 99
  claim every cut in @cuts {
    cut.path.size <= 1500 and not cut.hinge.is_shorter_than(2 * units_per_mm)
  }
  claim every piece in @pieces { swept(piece) >= 2 * 4 * units_per_mm * units_per_mm }

// Every scrap of the sheet is in exactly one piece.
pub proof fn each_scrap_appears_once(sheet: Sheet, point: Point) {
  require point.x < side and point.y < side
  claim sheet.pieces.count(piece => winding(piece, point) != 0) == 1
}

// Each piece is one step further from the square than its holder, so no holders go round in a ring.
pub spec fn hangs_from_square(cuts: [Cut]) -> Bool {
  every at, cut in cuts {
    cut.holder <= cuts.size
      and depth(cuts, at + 1, cuts.size) == depth(cuts, cut.holder, cuts.size) + 1
  }
}

// How many hinges there are between a piece and the square, counting no further than `limit`.
pub spec fn depth(cuts: [Cut], piece: Int, limit: Int) -> Int {
  claim 0 <= result <= max(limit, 0)
  decreases max(limit, 0)

  if limit <= 0 or piece < 1 or piece > cuts.size { return 0 }
  1 + depth(cuts, cuts[piece - 1].holder, limit - 1)
}

pub fn Sheet.new() -> Sheet { Sheet { pieces: [square()], cuts: [] } }

// Cuts along a path whose two ends are exactly on the edge of a piece.
pub fn Sheet.cut(edit self, path: [Point]) fails Refusal {
  claim if fails { identical(self, old self) } else { @cuts.size == old @cuts.size + 1 }

  // The new piece hinges between the two ends of its cut, on one straight edge that its holder has
  // or that earlier cuts have used up.
  claim if succeeds {
    is_hinged(@cuts[@cuts.size - 1], path, old @pieces, old @cuts)
  }

  // The cut is the path that was given, and it frees what lies between that path and the hinge.
  claim if succeeds { follows(@cuts[@cuts.size - 1], path) }
  claim if succeeds { frees_one_piece(@cuts[@cuts.size - 1], old @pieces, @pieces) }

  // Earlier cuts keep their paths and hinges, and the new door takes just the flaps that it holds.
  claim if succeeds {
    every at, earlier in old @cuts {
      (now, cut, door) = (@cuts[at], @cuts[@cuts.size - 1], @cuts.size)
      is_taken = earlier.holder == cut.holder
        and is_carried(earlier.hinge.from, cut, @pieces[cut.holder], @pieces[door])
        and is_carried(earlier.hinge.to, cut, @pieces[cut.holder], @pieces[door])
      now.path == earlier.path
        and now.hinge == earlier.hinge
        and now.holder == (if is_taken { door } else { earlier.holder })
    }
  }

  if @cuts.size >= max_cuts { fail Refusal.sheet_full }
  if path.size > max_points { fail Refusal.too_long }
  if path.size < 3 { fail Refusal.misses_paper }
  holder = @pieces.find_where(piece => winding(piece, path[1]) != 0) else fail Refusal.misses_paper
  cut = @hinged_cut(holder, path) else fail Refusal.two_edges
  (kept, freed) = divide(@pieces[holder], cut)

  // A door takes along whatever hangs from it, so cutting round a gap flips that gap's flap back.
  for edit earlier in @cuts {
    if earlier.holder == holder
        and goes_with(earlier.hinge.from, cut, kept, freed)
        and goes_with(earlier.hinge.to, cut, kept, freed) {
      earlier.holder = @pieces.size
    }
  }

  @pieces[holder] = kept
  @pieces.push(freed)
  @cuts.push(cut)
  proof door_keeps_hanging(old @cuts, @cuts)
}

spec fn follows(cut: Cut, path: [Point]) -> Bool {
  (cut.path == path or cut.path == path.reversed())
    and cut.path.first() == cut.hinge.from
    and cut.path.last() == cut.hinge.to
}

// The holder is divided, the freed piece is added at the end, and no other piece changes.
spec fn frees_one_piece(cut: Cut, was: [List<Edge>], now: [List<Edge>]) -> Bool {
  cut.holder < was.size
    and now.size == was.size + 1
    and is_divided(was[cut.holder], cut, now[cut.holder], now[was.size])
    and every at, piece in was { at == cut.holder or now[at] == piece }
}

// The kept outline begins with the cut, and the freed one ends with the cut's other side. The rest
// of the freed one goes from end to end of the hinge, and never behind it.
spec fn is_divided(piece: [Edge], cut: Cut, kept: [Edge], freed: [Edge]) -> Bool {
  steps = cut.path.size - 1
  if steps < 1 or kept.size < steps or freed.size < steps { return false }
  (near, far) = (freed[..freed.size - steps], kept[steps..])
  (every at in 0..steps {
    step = Edge { from: cut.path[at], to: cut.path[at + 1] }
    kept[at] == step and freed[freed.size - 1 - at] == step.reversed()
  })
    and leads(near, cut.hinge.from, cut.hinge.to)
    and leads(far, cut.hinge.to, cut.hinge.from)
    and (every edge in near { cut.hinge.turn(edge.to) >= 0 })
    and every point: Point {
      winding(kept, point) + winding(freed, point) == winding(piece, point)
    }
}

// The point is a corner of the door, or else it's a corner of neither piece, and the cut and its
// hinge go round it.
spec fn is_carried(point: Point, cut: Cut, kept: [Edge], freed: [Edge]) -> Bool {
  opaque

  turns = winding(edges_along(cut.path), point) + cut.hinge.reversed().crossing(point)
  (any edge in freed { edge.from == point })
    or (turns != 0 and every edge in kept { edge.from != point })
}

spec fn is_hinged(cut: Cut, path: [Point], pieces: [List<Edge>], earlier: [Cut]) -> Bool {
  from = path.first() else return false
  to = path.last() else return false
  between = Edge { from, to }
  piece = pieces.get(cut.holder) else return false
  (cut.hinge == between or cut.hinge == between.reversed())
    and is_hinge(cut.hinge, piece, pieces, earlier)
}

// Both ends are on the piece's paper along the hinge. Or else an end may be at a tip, but then the
// edge has to have been there all the way from one end to the other.
spec fn is_hinge(hinge: Edge, piece: [Edge], pieces: [List<Edge>], earlier: [Cut]) -> Bool {
  opaque

  (is_on_paper(hinge.from, hinge, piece) and is_on_paper(hinge.to, hinge, piece))
    or ((is_on_paper(hinge.from, hinge, piece) or is_at_tip(hinge.from, hinge, piece, earlier))
      and (is_on_paper(hinge.to, hinge, piece) or is_at_tip(hinge.to, hinge, piece, earlier))
      and is_unbroken(hinge, pieces, earlier))
}

spec fn is_on_paper(end: Point, hinge: Edge, piece: [Edge]) -> Bool {
  any edge in piece { edge.has(end) and hinge.is_in_line_with(edge) }
}

// A tip is a corner of the piece where an earlier hinge ends. It may be all that's left of an edge.
spec fn is_at_tip(end: Point, hinge: Edge, piece: [Edge], earlier: [Cut]) -> Bool {
  (any edge in piece { edge.from == end }) and any cut in earlier {
    hinge.is_in_line_with(cut.hinge) and (cut.hinge.from == end or cut.hinge.to == end)
  }
}

// Each step of the hinge is along an edge of some piece, or along an earlier hinge.
spec fn is_unbroken(hinge: Edge, pieces: [List<Edge>], earlier: [Cut]) -> Bool {
  every step in 0..hinge.progress(hinge.to) {
    (any piece in pieces {
      any edge in piece { hinge.is_in_line_with(edge) and runs_past(edge, step, hinge) }
    })
      or any cut in earlier {
        hinge.is_in_line_with(cut.hinge) and runs_past(cut.hinge, step, hinge)
      }
  }
}

spec fn runs_past(edge: Edge, step: Int, hinge: Edge) -> Bool {
  hinge.progress(edge.from) <= step < hinge.progress(edge.to)
}

// A path may be drawn in either direction. The cut runs the same way as the edge that it hinges on.
fn Sheet.hinged_cut(self, holder: Size, path: [Point]) -> Cut? {
  hinge = Edge { from: try path.first(), to: try path.last() }
  forward = Cut { path, hinge, holder }
  back = Cut { path: path.reversed(), hinge: hinge.reversed(), holder }

  // Where both sides of a cut are used up, either way is offered. The path is on the paper's side.
  is_on_right = double_area(edges_along(path)) < hinge.sweep()
  (likely, other) = if is_on_right { (forward, back) } else { (back, forward) }
  if @offers(holder, likely.hinge) { return likely }
  if @offers(holder, other.hinge) { return other }
  none
}

// The two ends may be on separate stretches of one straight edge, with earlier gaps between them.
// Where those gaps have used the edge up, the tips that they've left will do.
pub fn Sheet.offers(self, holder: Size, hinge: Edge) -> Bool {
  claim result == is_hinge(hinge, @pieces[holder], @pieces, @cuts)

  piece = @pieces[holder]
  off_paper = [hinge.from, hinge.to].filter(end => not has_paper_at(piece, end, hinge))
  off_paper.is_empty()
    or (off_paper.all(end => @has_tip_at(holder, end, hinge)) and @had_edge(hinge))
}

pub fn Sheet.has_only_a_tip(self, holder: Size, end: Point, hinge: Edge) -> Bool {
  @has_tip_at(holder, end, hinge)
    and not [hinge, hinge.reversed()].any(way => has_paper_at(@pieces[holder], end, way))
}

fn has_paper_at(piece: [Edge], end: Point, hinge: Edge) -> Bool {
  piece.any(edge => edge.has(end) and hinge.is_in_line_with(edge))
}

fn Sheet.has_tip_at(self, holder: Size, end: Point, hinge: Edge) -> Bool {
  @cuts.any(
    cut => (cut.hinge.from == end or cut.hinge.to == end) and hinge.is_in_line_with(cut.hinge)
  ) and @pieces[holder].any(edge => edge.from == end)
}

// A stretch of an edge that's been cut away is still an edge of the piece that took it.
fn Sheet.had_edge(self, hinge: Edge) -> Bool {
  claim result == is_unbroken(hinge, @pieces, @cuts)

  stretches = @pieces.flat_map(piece => piece.filter(edge => hinge.is_in_line_with(edge)))
    + @cuts.map(cut => cut.hinge).filter(edge => hinge.is_in_line_with(edge))
  prove every stretch in stretches {
    hinge.is_in_line_with(stretch)
      and ((any piece in @pieces {
        any edge in piece { edge == stretch }
      }) or any cut in @cuts { cut.hinge == stretch })
  }

  prove every piece in @pieces {
    every edge in piece {
      if hinge.is_in_line_with(edge) { stretches.has(edge) }
    }
  }

  prove every cut in @cuts {
    if hinge.is_in_line_with(cut.hinge) { stretches.has(cut.hinge) }
  }

  leave_no_gap(stretches, hinge)
}

fn leave_no_gap(stretches: [Edge], hinge: Edge) -> Bool {
  claim result == (every step in 0..hinge.progress(hinge.to) {
    any edge in stretches { runs_past(edge, step, hinge) }
  })

  in_order = stretches.sorted_by(edge => hinge.progress(edge.from))
  var reached = 0
  for at, stretch in in_order {
    invariant reached >= 0
    invariant every step in 0..reached {
      any edge in stretches { runs_past(edge, step, hinge) }
    }

    invariant every edge in in_order[..at] { hinge.progress(edge.to) <= reached }

    if hinge.progress(stretch.from) > reached { break }
    reached = max(reached, hinge.progress(stretch.to))
  }

  reached >= hinge.progress(hinge.to)
}

// Returns the outline that stays, and then the one that's freed.
fn divide(piece: [Edge], cut: Cut) -> (List<Edge>, List<Edge>) fails Refusal {
  proved require is_closed(piece) and is_untangled(piece)
  proved require cut.path.size >= 3 and cut.hinge.from != cut.hinge.to
  proved require winding(piece, cut.path[1]) > 0 or winding(piece, cut.path[cut.path.size - 2]) > 0
  proved require cut.path.first() == cut.hinge.from and cut.path.last() == cut.hinge.to
  claim if succeeds { is_closed(result.0) and is_closed(result.1) }
  claim if succeeds { is_untangled(result.0) and is_untangled(result.1) }
  claim if succeeds { is_clockwise(result.0) and is_clockwise(result.1) }
  claim if succeeds { swept(result.0) + swept(result.1) == swept(piece) }

  claim if succeeds { min(swept(result.0), swept(result.1)) >= 2 * smallest_area }
  claim if succeeds { not cut.hinge.is_shorter_than(shortest_hinge) }
  claim if succeeds { is_divided(piece, cut, result.0, result.1) }

  seam = edges_along(cut.path)
  ends = [cut.hinge.from, cut.hinge.to]
  if crosses_itself(seam) { fail Refusal.crosses_itself }
  (near, far) = arcs(piece, cut.hinge.from, cut.hinge.to)
  if touch(seam, near, ends) or touch(seam, far, ends) { fail Refusal.leaves_paper }
  if near.any(edge => cut.hinge.turn(edge.to) < 0) { fail Refusal.blocked_hinge }
  other_side = backward(seam)
  proof outline.seam_closes_both(seam, other_side, near, far, cut.hinge)
  (kept, freed) = (seam + far, near + other_side)
  if cut.hinge.is_shorter_than(shortest_hinge) { fail Refusal.too_small }
  if min(double_area(kept), double_area(freed)) < 2 * smallest_area { fail Refusal.too_small }
  spec on_paper = if winding(piece, cut.path[1]) > 0 { 1 } else { cut.path.size - 2 }
  proof outline.both_go_clockwise(kept, freed, on_paper)
  (kept, freed)
}

// Whether an end of an earlier hinge goes with the door that this cut frees. An end is on neither
// piece if another door has carried off its paper, and then it goes if the cut surrounds it.
fn goes_with(end: Point, cut: Cut, kept: [Edge], freed: [Edge]) -> Bool {
  require cut.path.size >= 3
  claim result == is_carried(end, cut, kept, freed)

  if freed.any(edge => edge.from == end) { return true }
  winding(edges_along(cut.path), end) != cut.hinge.crossing(end)
    and not kept.any(edge => edge.from == end)
}
