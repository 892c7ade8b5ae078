// Finds the hinge for a line, by joining both of its ends to one straight edge. An end may
// overshoot that edge or stop just short, and where earlier cuts have used it up, a tip will do.
import ./course { Course, Shore }
import ./grain { grain_mm }
import ./grid { Edge, Point }
import ./lattice { point_along }
import ./plane { Spot, line_of, spot_of }
import ./sheet { Sheet }
import ./straight { straight_edges }
import ./strokes { reach }

// A point that an end may be joined to, with the edge that it's on and how far off it is.
data Landing { edge: Edge, point: Point, gap: F64 }

// Both ends are on the paper along the edge.
pub fn hinge_on_edges(sheet: Sheet, course: Course) -> Edge? {
  edges = straight_edges(sheet, course.piece.number)
  hinges_of(pairs_in_line(landings_on(edges, course.start), landings_on(edges, course.end))).first()
}

// One end is at a tip, and the other is on the same edge, either on paper or at another tip.
pub fn hinge_at_tips(sheet: Sheet, course: Course) -> Edge? {
  Course { piece, start, end, .. } = course
  (first, last) = (landings_at_tips(sheet, course, start), landings_at_tips(sheet, course, end))
  edges = straight_edges(sheet, piece.number)
  pairs = pairs_in_line(first, last + landings_on(edges, end))
    + pairs_in_line(landings_on(edges, start), last)
  hinges_of(pairs).first_where(hinge => {
    sheet.offers(piece.number, hinge) or sheet.offers(piece.number, hinge.reversed())
  })
}

// Whether there's a straight edge or a tip to join the line's start to.
pub fn may_start_hinge(sheet: Sheet, course: Course) -> Bool {
  not landings_on(straight_edges(sheet, course.piece.number), course.start).is_empty()
    or not landings_at_tips(sheet, course, course.start).is_empty()
}

fn landings_on(edges: [Edge], shore: Shore) -> List<Landing> {
  edges.filter_map(edge => {
    gap = line_of(edge).distance(shore.spot)
    if gap > reach or not may_join(shore, edge) { return none }
    some(Landing { edge, point: point_on(edge, shore.spot), gap })
  })
}

// A line that crosses one edge is joined to another only if it has just missed that one's corner.
fn may_join(shore: Shore, edge: Edge) -> Bool {
  crossed = shore.crossed else return true
  crossed.is_in_line_with(edge)
    or [edge.from, edge.to].any(corner => spot_of(corner).distance(shore.spot) <= reach)
}

// The edge's closest whole point. Within a millimeter of a corner it's that, to leave no sliver.
fn point_on(edge: Edge, spot: Spot) -> Point {
  line = line_of(edge)
  nearest = line.nearest(spot.rounded(grain_mm))
  if nearest.distance(line.from) < 1.0 { return edge.from }
  if nearest.distance(line.to) < 1.0 { return edge.to }
  point_along(edge, line.share(nearest)) else panic("it's on the edge")
}

// The tips that one end may be joined to. The paper narrows toward a tip, so a line that ends
// within reach of one may only meet the paper further on. But it can't stray, or be mostly off the
// paper.
fn landings_at_tips(sheet: Sheet, course: Course, shore: Shore) -> List<Landing> {
  is_by_paper =
    shore.tail.size <= course.middle.size / 2 and shore.tail.all(it => it.depth >= -reach)
  end = if is_by_paper and shore.tail.last() is some(last) { last.home } else { shore.spot }
  sheet.cuts.flat_map(cut => [cut.hinge.from, cut.hinge.to].filter_map(point => {
    gap = min(shore.spot.distance(spot_of(point)), end.distance(spot_of(point)))
    is_joined = gap <= reach
      and (sheet.has_only_a_tip(course.piece.number, point, cut.hinge)
        or keeps_to_paper_until(shore, point))
    if is_joined { some(Landing { edge: cut.hinge, point, gap }) } else { none }
  }))
}

// A band of a tight fan runs so close beside its neighbor that it seems to have crossed that edge.
fn keeps_to_paper_until(shore: Shore, point: Point) -> Bool {
  end = shore.tail.last() else return false
  end.home.distance(spot_of(point)) < grain_mm
    and shore.tail[..shore.tail.size - 1].all(sample => sample.depth > 1e-6)
}

// Near a corner an end is within reach of two edges, so this looks for those that suit both ends.
fn pairs_in_line(starts: [Landing], ends: [Landing]) -> List<(Landing, Landing)> {
  starts.flat_map(
    from => ends.filter(to => from.edge.is_in_line_with(to.edge)).map(to => (from, to))
  )
}

// Each hinge comes once, and the closest is first.
fn hinges_of(pairs: [(Landing, Landing)]) -> List<Edge> {
  var hinges = List<Edge>()
  for (from, to) in pairs.sorted_by(((from, to)) => from.gap + to.gap) {
    hinge = Edge { from: from.point, to: to.point }
    if not hinges.has(hinge) { hinges.push(hinge) }
  }

  hinges
}
