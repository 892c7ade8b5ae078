// Turns a line that was drawn on the table into an exact path on the sheet. It finds the piece
// under the line and the edge that both ends share, and forgives an end that overshoots that edge
// or stops just short. This file only proposes a path, and Sheet.cut decides.
import ./curves { flats_of, in_short_steps }
import ./gaps { runs_in_gap }
import ./grain { exact_path, grain_mm }
import ./grid { Edge, Point, edges_along }
import ./lattice { point_along }
import ./layout { Piece, lay_out }
import ./plane { Line, Spot, bounds_of, depth_in, line_of, sides_of, spot_of, surrounds }
import ./refusal { Refusal }
import ./sheet { Sheet }
import ./straight { straight_edges }
import ./strokes { longest_stroke, reach, sampled }
import ./wedge { way_in }

// `edges` are the ones to point at, on the table, while the reason is explained.
pub data Miss { reason: Refusal, edges: List<Line> = [] }

// `depth` is how far the spot is inside the piece, and is negative outside it.
data Sample { home: Spot, depth: F64 }

// One end of the stretch that's cut. `crossed` is none if the line stops on the paper. `tail` is
// the rest of the line, from there to its very end.
data Shore { spot: Spot, crossed: Edge?, tail: List<Sample> }

// The stretch of a line that's on its piece, where that piece was in the uncut sheet. `flats`
// has the stretches where a curve doesn't bend, and is none for any other line.
data Course { piece: Piece, start: Shore, middle: List<Spot>, end: Shore, flats: List<Line>? }

data Landing { edge: Edge, point: Point, gap: F64 }

// A refused line that runs in a gap is told so, whatever its ends ran into.
pub fn cut_along(edit sheet: Sheet, stroke: [Spot], is_curve: Bool = false, uses_tips: Bool = true)
    fails Miss {
  claim if fails { identical(sheet, old sheet) } else { sheet.cuts.size == old sheet.cuts.size + 1 }

  cut_course(edit sheet, course_of(sheet, stroke, is_curve), uses_tips) catch miss {
    fail if runs_in_gap(lay_out(sheet), stroke) { Miss { ..miss, reason: :in_gap } } else { miss }
  }
}

// A line is joined to a tip only if it can't be cut from the paper along an edge.
fn cut_course(edit sheet: Sheet, course: Course, uses_tips: Bool) fails Miss {
  claim if fails { identical(sheet, old sheet) } else { sheet.cuts.size == old sheet.cuts.size + 1 }

  cut_from_edges(edit sheet, course) catch miss {
    if not uses_tips { fail miss }
    hinge = hinge_at_tips(sheet, course) else fail miss
    cut_from_tips(edit sheet, course, hinge) catch reason {
      // The first reason stands, unless it was that the line had no hinge.
      fail if miss.reason is :two_edges | :curved_edge { Miss { reason } } else { miss }
    }
  }
}

// Whether the line has been on the paper, and has now reached an edge or gone past one.
pub fn has_come_out(pieces: [Piece], stroke: [Spot]) -> Bool {
  (_, samples) = follow(pieces, stroke)
  samples.any(it => it.is_on_paper()) and not samples[samples.size - 1].is_on_paper()
}

// Whether the line began on an edge that's no hinge, and is within reach of that edge's cut again.
pub fn is_back_without_hinge(sheet: Sheet, pieces: [Piece], stroke: [Spot]) -> Bool {
  // Following the line can be slow, and most pins are near no edge.
  last = stroke.last() else return false
  if pieces.all(piece => depth_in(sides_of(piece.corners), last).abs() > reach) { return false }
  course = course_of(sheet, stroke, false) catch _ { return false }
  Course { piece, start, end, .. } = course
  start.landings(straight_edges(sheet, piece.number)).is_empty()
    and course.tips(sheet, start).is_empty()
    and sheet.cuts.any(cut => {
      [start.spot, end.spot].all(spot => edge_in_reach(edges_along(cut.path), spot) is not none)
    })
}

pub fn piece_under(pieces: [Piece], stroke: [Spot]) -> Piece { follow(pieces, stroke).0 }

fn course_of(sheet: Sheet, stroke: [Spot], is_curve: Bool) -> Course fails Miss {
  if strokes.length(stroke) > longest_stroke { fail Miss { reason: :too_long } }
  (piece, samples) = follow(lay_out(sheet), stroke)
  (first, last) = passage(samples)
  outline = sheet.pieces[piece.number]
  Course {
    piece,
    start: shore(outline, samples[first], samples[..first].reversed()),
    middle: samples[first..last + 1].map(sample => sample.home),
    end: shore(outline, samples[last], samples[last + 1..]),
    flats: if is_curve { flats_of(stroke.map(spot => piece.to_home(spot))) } else { none },
  }
}

fn Course.stepped(self, path: [Point]) -> List<Point> {
  if @flats is some(flats) { in_short_steps(path, flats) } else { path }
}

fn cut_from_edges(edit sheet: Sheet, course: Course) fails Miss {
  Course { piece, start, middle, end, .. } = course
  edges = straight_edges(sheet, piece.number)
  hinge = hinges_of(pairs_in_line(start.landings(edges), end.landings(edges))).first()
    else fail why_no_hinge(sheet, piece, start.spot, end.spot)
  if hinge.from == hinge.to { fail Miss { reason: :too_small } }
  sheet.cut(course.stepped(exact_path(hinge.from, middle, hinge.to))) catch reason {
    fail Miss { reason }
  }
}

// The line is cut as it was drawn if it can be, and is otherwise steered in at its ends.
fn cut_from_tips(edit sheet: Sheet, course: Course, hinge: Edge) fails Refusal {
  sheet.cut(course.stepped(exact_path(hinge.from, course.middle, hinge.to))) catch _ {
    outline = sheet.pieces[course.piece.number]
    sheet.cut(course.stepped(steered_path(outline, hinge.from, course.middle, hinge.to)))
  }
}

// One end is at a tip, and the other is on the same edge, either on paper or at another tip.
fn hinge_at_tips(sheet: Sheet, course: Course) -> Edge? {
  Course { piece, start, end, .. } = course
  (first, last) = (course.tips(sheet, start), course.tips(sheet, end))
  edges = straight_edges(sheet, piece.number)
  pairs =
    pairs_in_line(first, last + end.landings(edges)) + pairs_in_line(start.landings(edges), last)
  hinges_of(pairs).first_where(hinge => {
    sheet.offers(piece.number, hinge) or sheet.offers(piece.number, hinge.reversed())
  })
}

// Scissors cut one piece at a time: the one that has most of the line, or the top one in a tie.
fn follow(pieces: [Piece], stroke: [Spot]) -> (Piece, List<Sample>) {
  spots = sampled(stroke)
  piece = pieces.max_by(piece => {
    (bounds, sides) = (bounds_of(piece.corners), sides_of(piece.corners))
    (spots.count(spot => bounds.has(spot) and surrounds(sides, spot)), piece.number)
  }) else panic("a sheet has at least one piece")

  sides = sides_of(piece.home)
  homes = spots.map(spot => piece.to_home(spot))
  (piece, homes.map(home => Sample { home, depth: depth_in(sides, home) }))
}

fn Sample.is_on_paper(self) -> Bool { @depth > grain_mm }

// The first and last sample of each stretch that's on the paper.
fn stretches(samples: [Sample]) -> List<(Int, Int)> {
  var found = List<(Int, Int)>(), first = 0
  for at, sample in samples {
    if not sample.is_on_paper() {
      first = at + 1
    } else if at + 1 == samples.size or not samples[at + 1].is_on_paper() {
      found.push((first, at))
    }
  }

  found
}

// The one stretch that's cut. A hand may graze the edge on its way, but not go in a second time.
fn passage(samples: [Sample]) -> (Int, Int) fails Miss {
  all = stretches(samples)
  deep = all.filter(((first, last)) => samples[first..last + 1].any(it => it.depth > reach / 2.0))
  if deep.size > 1 { fail Miss { reason: :leaves_paper } }
  if deep.size == 1 { return deep[0] }
  all.max_by(((first, last)) => last - first) else fail Miss { reason: :misses_paper }
}

// Where the line meets the edge between two samples, or where it stops if it never gets there.
fn shore(outline: [Edge], on_paper: Sample, tail: [Sample]) -> Shore {
  off_paper = tail.first() else return Shore { spot: on_paper.home, crossed: none, tail }
  share = min(1.0, on_paper.depth / (on_paper.depth - off_paper.depth))
  spot = on_paper.home.toward(off_paper.home, share)
  Shore { spot, crossed: edge_in_reach(outline, spot), tail }
}

// A line that crosses one edge is joined to another only if it has just missed that one's corner.
fn Shore.may_join(self, edge: Edge) -> Bool {
  crossed = @crossed else return true
  crossed.is_in_line_with(edge)
    or [edge.from, edge.to].any(corner => spot_of(corner).distance(@spot) <= reach)
}

fn Shore.landings(self, edges: [Edge]) -> List<Landing> {
  landings(edges.filter(edge => @may_join(edge)), @spot)
}

// The tips that one end may be joined to. The paper narrows toward a tip, so a line that ends
// within reach of one may only meet the paper further on. But it can't stray, or be mostly off the
// paper.
fn Course.tips(self, sheet: Sheet, shore: Shore) -> List<Landing> {
  is_by_paper = shore.tail.size <= @middle.size / 2 and shore.tail.all(it => it.depth >= -reach)
  end = if is_by_paper and shore.tail.last() is some(last) { last.home } else { shore.spot }
  sheet.cuts.flat_map(cut => [cut.hinge.from, cut.hinge.to].filter_map(point => {
    gap = min(shore.spot.distance(spot_of(point)), end.distance(spot_of(point)))
    is_joined = gap <= reach
      and (sheet.has_only_a_tip(@piece.number, point, cut.hinge)
        or shore.keeps_to_paper_until(point))
    if is_joined { some(Landing { edge: cut.hinge, point, gap }) } else { none }
  }))
}

// A band of a tight fan runs so close beside its neighbor that it seems to have crossed that edge.
fn Shore.keeps_to_paper_until(self, point: Point) -> Bool {
  end = @tail.last() else return false
  end.home.distance(spot_of(point)) < grain_mm
    and @tail[..@tail.size - 1].all(sample => sample.depth > 1e-6)
}

// Near a corner an end is within reach of two edges, so this looks for those that suit both ends.
fn pairs_in_line(starts: [Landing], ends: [Landing]) -> List<(Landing, Landing)> {
  starts.flat_map(
    from => ends.filter(to => from.edge.is_in_line_with(to.edge)).map(to => (from, to))
  )
}

// Each hinge comes once, and the closest is first.
fn hinges_of(pairs: [(Landing, Landing)]) -> List<Edge> {
  var hinges = List<Edge>()
  for (from, to) in pairs.sorted_by(((from, to)) => from.gap + to.gap) {
    hinge = Edge { from: from.point, to: to.point }
    if not hinges.has(hinge) { hinges.push(hinge) }
  }

  hinges
}

fn landings(edges: [Edge], spot: Spot) -> List<Landing> {
  edges.filter_map(edge => {
    gap = line_of(edge).distance(spot)
    if gap <= reach { some(Landing { edge, point: point_on(edge, spot), gap }) } else { none }
  })
}

// The edge's closest whole point. Within a millimeter of a corner it's that, to leave no sliver.
fn point_on(edge: Edge, spot: Spot) -> Point {
  line = line_of(edge)
  nearest = line.nearest(spot.rounded(grain_mm))
  if nearest.distance(line.from) < 1.0 { return edge.from }
  if nearest.distance(line.to) < 1.0 { return edge.to }
  point_along(edge, line.share(nearest)) else panic("it's on the edge")
}

fn why_no_hinge(sheet: Sheet, piece: Piece, start: Spot, end: Spot) -> Miss {
  outline = sheet.pieces[piece.number]
  (first, second) = (edge_in_reach(outline, start), edge_in_reach(outline, end))
  straight = straight_edges(sheet, piece.number)
  reason: Refusal = match (first, second) {
    (none, none) => :island
    (none, some(_)) => :starts_inside
    (some(_), none) => :ends_inside
    (some(a), some(b)) => if straight.has(a) and straight.has(b) {
      :two_edges
    } else {
      :curved_edge
    }
  }

  reached = [first, second].filter_map(edge => edge)
  Miss { reason, edges: reached.map(edge => piece.line_to_table(line_of(edge))) }
}

fn edge_in_reach(outline: [Edge], spot: Spot) -> Edge? {
  nearest = try outline.min_by(edge => line_of(edge).distance(spot))
  if line_of(nearest).distance(spot) <= reach { nearest } else { none }
}

// The same, but within reach of each end it's steered between the edges that meet there.
fn steered_path(outline: [Edge], from: Point, middle: [Spot], to: Point) -> List<Point> {
  first = middle.find_where(spot => spot.distance(spot_of(from)) > reach) else 0
  last = middle.find_last_where(spot => spot.distance(spot_of(to)) > reach) else 0
  if first >= last { return exact_path(from, middle, to) }
  (head, tail) =
    (way_in(outline, from, middle[first]), way_in(outline, to, middle[last]).reversed())
  head[..head.size - 1]
    + exact_path(head[head.size - 1], middle[first..last + 1], tail[0])
    + tail[1..]
}
