// Turns a line that was drawn on the table into an exact path on the sheet. It finds the piece
// under the line and the edge that both ends share, and forgives an end that overshoots that edge
// or stops just short. This file only proposes a path, and Sheet.cut decides.
import ./grid { Edge, Point, side, units_per_mm }
import ./layout { Piece, lay_out }
import ./plane { Line, Spot, bounds_of, depth_in, line_of, sides_of, spot_of, surrounds }
import ./refusal { Refusal }
import ./sheet { Sheet }
import ./strokes { sampled, simplified }

// An end that's within this many millimeters of an edge is joined to it.
pub const reach = 4.0

// Curves are made of edges that are shorter than this.
const shortest_straight = 8 * units_per_mm
const longest_stroke = 5000.0

// Corners are rounded to a grain of 1,000 units. An edge between two such corners passes through
// at least 1,000 whole points, whatever its slope, so a later cut can end exactly on it.
const grain = 1000
const grain_mm = F64(grain) / F64(units_per_mm)

// `edges` are the ones to point at, on the table, while the reason is explained.
pub data Miss { reason: Refusal, edges: List<Line> = [] }

// `depth` is how far the spot is inside the piece, and is negative outside it.
data Sample { home: Spot, depth: F64 }

// One end of the stretch that's cut. `crossed` is none if the line stops on the paper.
data Shore { spot: Spot, crossed: Edge? }

data Landing { edge: Edge, point: Point, gap: F64 }

pub fn cut_along(edit sheet: Sheet, stroke: [Spot]) fails Miss {
  claim if fails { identical(sheet, old sheet) } else { sheet.cuts.size == old sheet.cuts.size + 1 }

  path = propose(sheet, stroke)
  sheet.cut(path) catch reason { fail Miss { reason } }
}

// Whether the line has been on the paper, and has now reached an edge or gone past one.
pub fn has_come_out(pieces: [Piece], stroke: [Spot]) -> Bool {
  (_, samples) = follow(pieces, stroke)
  samples.any(it => it.is_on_paper()) and not samples[samples.size - 1].is_on_paper()
}

fn propose(sheet: Sheet, stroke: [Spot]) -> List<Point> fails Miss {
  if strokes.length(stroke) > longest_stroke { fail Miss { reason: :too_long } }
  (piece, samples) = follow(lay_out(sheet), stroke)
  (first, last) = passage(samples)
  outline = sheet.pieces[piece.number]
  start = shore(outline, samples, first, first - 1)
  end = shore(outline, samples, last, last + 1)
  (from, to) = hinge_between(straight_edges(sheet, piece.number), start, end)
    else fail why_no_hinge(sheet, piece, start.spot, end.spot)
  if from == to { fail Miss { reason: :too_small } }
  exact_path(from, samples[first..last + 1].map(sample => sample.home), to)
}

// Scissors cut one piece at a time: the one that has most of the line, or the top one in a tie.
fn follow(pieces: [Piece], stroke: [Spot]) -> (Piece, List<Sample>) {
  spots = sampled(stroke)
  piece = pieces.max_by(piece => {
    (bounds, sides) = (bounds_of(piece.corners), sides_of(piece.corners))
    (spots.count(spot => bounds.has(spot) and surrounds(sides, spot)), piece.number)
  }) else panic("a sheet has at least one piece")

  sides = sides_of(piece.home)
  homes = spots.map(spot => piece.to_home(spot))
  (piece, homes.map(home => Sample { home, depth: depth_in(sides, home) }))
}

fn Sample.is_on_paper(self) -> Bool { @depth > grain_mm }

// The first and last sample of each stretch that's on the paper.
fn stretches(samples: [Sample]) -> List<(Int, Int)> {
  var found = List<(Int, Int)>(), first = 0
  for at, sample in samples {
    if not sample.is_on_paper() {
      first = at + 1
    } else if at + 1 == samples.size or not samples[at + 1].is_on_paper() {
      found.push((first, at))
    }
  }

  found
}

// The one stretch that's cut. A hand may graze the edge on its way, but not go in a second time.
fn passage(samples: [Sample]) -> (Int, Int) fails Miss {
  all = stretches(samples)
  deep = all.filter(((first, last)) => samples[first..last + 1].any(it => it.depth > reach / 2.0))
  if deep.size > 1 { fail Miss { reason: :leaves_paper } }
  if deep.size == 1 { return deep[0] }
  all.max_by(((first, last)) => last - first) else fail Miss { reason: :misses_paper }
}

// Where the line meets the edge between two samples, or where it stops if it never gets there.
fn shore(outline: [Edge], samples: [Sample], inside: Int, outside: Int) -> Shore {
  on_paper = samples[inside]
  off_paper = samples.get(outside) else return Shore { spot: on_paper.home, crossed: none }
  share = min(1.0, on_paper.depth / (on_paper.depth - off_paper.depth))
  spot = on_paper.home.toward(off_paper.home, share)
  Shore { spot, crossed: edge_in_reach(outline, spot) }
}

// A line that crosses one edge is joined to another only if it has just missed that one's corner.
fn Shore.may_join(self, edge: Edge) -> Bool {
  crossed = @crossed else return true
  crossed.is_in_line_with(edge)
    or [edge.from, edge.to].any(corner => spot_of(corner).distance(@spot) <= reach)
}

// A short edge counts as straight if it's what earlier cuts have left of a long one.
pub fn straight_edges(sheet: Sheet, piece: Int) -> List<Edge> {
  sheet.pieces[piece].filter(edge => {
    not edge.is_shorter_than(shortest_straight)
      or sheet.cuts.any(cut => cut.hinge.is_in_line_with(edge))
  })
}

// Near a corner an end is within reach of two edges, so this looks for one that suits both ends.
fn hinge_between(edges: [Edge], start: Shore, end: Shore) -> (Point, Point)? {
  var pairs = List<(Landing, Landing)>()
  for from in landings(edges.filter(edge => start.may_join(edge)), start.spot) {
    for to in landings(edges.filter(edge => end.may_join(edge)), end.spot) {
      if from.edge.is_in_line_with(to.edge) { pairs.push((from, to)) }
    }
  }

  closest = try pairs.min_by(((from, to)) => from.gap + to.gap)
  (closest.0.point, closest.1.point)
}

fn landings(edges: [Edge], spot: Spot) -> List<Landing> {
  edges.filter_map(edge => {
    gap = line_of(edge).distance(spot)
    if gap <= reach { some(Landing { edge, point: point_on(edge, spot), gap }) } else { none }
  })
}

// The edge's closest whole point. Within a millimeter of a corner it's that, to leave no sliver.
fn point_on(edge: Edge, spot: Spot) -> Point {
  line = line_of(edge)
  nearest = line.nearest(spot.rounded(grain_mm))
  if nearest.distance(line.from) < 1.0 { return edge.from }
  if nearest.distance(line.to) < 1.0 { return edge.to }
  (across, down) = (edge.to.x - edge.from.x, edge.to.y - edge.from.y)
  steps = across.gcd(down)
  step = (line.share(nearest) * F64(steps)).round().to_int_clamped()
  Point { x: edge.from.x + across / steps * step, y: edge.from.y + down / steps * step }
}

fn why_no_hinge(sheet: Sheet, piece: Piece, start: Spot, end: Spot) -> Miss {
  outline = sheet.pieces[piece.number]
  (first, second) = (edge_in_reach(outline, start), edge_in_reach(outline, end))
  straight = straight_edges(sheet, piece.number)
  reason: Refusal = match (first, second) {
    (none, none) => :island
    (none, some(_)) => :starts_inside
    (some(_), none) => :ends_inside
    (some(a), some(b)) => if straight.has(a) and straight.has(b) {
      :two_edges
    } else {
      :curved_edge
    }
  }

  reached = [first, second].filter_map(edge => edge)
  Miss { reason, edges: reached.map(edge => piece.line_to_table(line_of(edge))) }
}

fn edge_in_reach(outline: [Edge], spot: Spot) -> Edge? {
  landings(outline, spot).min_by(landing => landing.gap)?.edge
}

// An end that's off the grain gets a short edge of its own, so that the long ones stay on it.
fn exact_path(from: Point, middle: [Spot], to: Point) -> List<Point> {
  var line: List<Spot> = middle
  if is_on_grain(from) { line.insert(0, spot_of(from)) }
  if is_on_grain(to) { line.push(spot_of(to)) }
  var path: List<Point> = [from]
  for point in simplified(line, grain_mm).map(on_grain) + [to] {
    if path.last() != point { path.push(point) }
  }

  path
}

fn is_on_grain(point: Point) -> Bool { point.x % grain == 0 and point.y % grain == 0 }

fn on_grain(spot: Spot) -> Point {
  x = (spot.x / grain_mm).round().to_int_clamped(0, side / grain)
  y = (spot.y / grain_mm).round().to_int_clamped(0, side / grain)
  Point { x: x * grain, y: y * grain }
}
