// Stretches a group of cuts as one drawing, and puts it back on whole points. This file only
// proposes the lines, and Sheet.cut decides.
//
// Rounding each point by itself won't do. A hinge has to be exactly on its edge, edges that share a
// hinge have to stay exactly in line, and a straight edge needs plenty of whole points for a later
// hinge. Nor should level edges tilt, or lines creep from one change to the next. So the steps are:
//
// 1. Sketch where each cut would run if nothing were rounded. If the size is kept and that's all on
//    whole points, it's the answer.
// 2. Find the Rails, which are the lines of the hinges that reach from one edge to another.
// 3. Add the cuts to a Drawing in order, so that each one's edge is already in place. Its two ends
//    go on that edge, and a Draft then rounds its corners: first those on a rail, and then the
//    rest, each to suit the neighbors that are in place.
// 4. Give an extra corner to any long edge that's still short of whole points.
import ./fault { Fault }
import ./followers { support_of }
import ./grain { on_grain }
import ./grid { Edge, Point, edges_along, side_mm }
import ./lattice { corner_near, is_coarse, is_whole, point_along }
import ./plane { Bounds, Spot, float_error, line_of, nearest_point, spot_of }
import ./sheet { Cut }
import ./sizes { depth_of }
import ./straight { is_long, shortest_straight_mm }
import ./stretch { Change, Stretch, stretch_for }

const paper = Bounds {
  low: Spot(-float_error, -float_error),
  high: Spot(1.0, 1.0) * (F64(side_mm) + float_error),
}

// Rounding moves a point by a few hundredths of a millimeter. It would take more than this only on
// an edge with hardly any whole points, such as a file could have.
const farthest_rounding = 0.5

// An edge this long could count as straight once it's rounded.
const straight_mm = shortest_straight_mm - farthest_rounding

// Tidy rounding moves points onto the grain where it can, which stops them from creeping. That can
// push together two bands that are a hair apart. So if cuts that moved come out crossing each
// other, adjust.stet tries once more with close rounding, which keeps as near the sketch as it can.
// `swing` is how far an edge may be turned to put its end on the grain, in radians.
pub table Rounding | swing: F64 {
  tidy             | 0.004
  close            | 0.0
}

// The stretch that the picked cut will really get. Rounding changes its depth a little, and if the
// cuts that go along were scaled by the depth that was asked for, they would creep away from it.
pub fn attainable(cuts: [Cut], picked: Int, change: Change, rounding: Rounding) -> Stretch
    fails Fault {
  cut = cuts[picked - 1]
  if is_coarse(cut.hinge) and change is not :depth(_) | :mirror { fail Fault.loses_hinge(picked) }
  var stretch = stretch_for(cut, change) else fail Fault.inside_out(picked)
  if change is not :depth(_) { return stretch }

  // The new scale can round another way, but it soon settles.
  for _ in 0..3 {
    path = redrawn(cuts, [picked], stretch, rounding)[picked]
    stretch.scale = depth_of(Cut { ..cut, path }) / depth_of(cut)
  }

  stretch
}

// The group, while its cuts are added. `lines` has those that are in place, by their numbers.
type Drawing {
  cuts: [Cut],
  group: [Int],
  stretch: Stretch,
  rounding: Rounding,
  rails: List<Rail>,
  lines: Map<Int, List<Point>> = Map(),
}

// The line of a hinge that reaches from one edge to another. Those have to stay exactly in line.
// `now` is none until a cut has placed it.
data Rail { was: Edge, now: Edge? }

// The new line of each cut in the group, by its number.
pub fn redrawn(
  cuts: [Cut],
  group: [Int],
  stretch: Stretch,
  rounding: Rounding,
) -> Map<Int, List<Point>> fails Fault {
  claim if succeeds {
    every number, _ in result { group.has(number) }
  }

  sketches = Map.of(group, number => (number, stretch.sketch(cuts[number - 1])))
  for number, sketch in sketches {
    if not sketch.all(spot => paper.has(spot)) { fail Fault.leaves_paper(number) }
  }

  if stretch.keeps_size() and sketches.all((_, sketch) => sketch.all(is_whole)) {
    return Map.of(group, number => (number, sketches[number].map(nearest_point)))
  }

  var drawing = Drawing { cuts, group, stretch, rounding, rails: rails_of(cuts, group, stretch) }
  for number in group.sorted() { drawing.add(number, sketches[number]) }
  Map.of(group, number => (number, drawing.finished(number)))
}

// A rail that the stretch leaves where it was may have edges on it that don't go along.
fn rails_of(cuts: [Cut], group: [Int], stretch: Stretch) -> List<Rail> {
  var rails = List<Rail>()
  for number in group {
    was = cuts[number - 1].hinge
    if rails.any(rail => rail.was.has_on_its_line(was)) { continue }
    if support_of(cuts, number, was.from).edge.has(was.to) { continue }
    stays = [was.from, was.to].all(end => line_of(was).passes(stretch.moved(spot_of(end))))
    rails.push(Rail { was, now: if stays { was } else { none } })
  }

  rails
}

fn Drawing.add(edit self, number: Int, sketch: [Spot]) fails Fault {
  Cut { path, hinge, .. } = @cuts[number - 1]
  (from, to) = (@new_end(number, hinge.from), @new_end(number, hinge.to))
  var draft = Draft {
    was: copy path,
    sketch,
    rounding: @rounding,
    spots: pulled_to(from, to, sketch, @rounding),
    has_hinge: @edges_with_hinges(number),
    points: List.filled(path.size, none),
  }

  (draft.points[0], draft.points[path.size - 1]) = (from, to)
  for edit rail in @rails { draft.follow(edit rail) }
  line = List.filled_by(path.size, at => draft.place(at))
  for at, spot in sketch {
    if spot_of(line[at]).distance(spot) > farthest_rounding { fail Fault.loses_hinge(number) }
  }

  @lines[number] = line
}

// Says of each of the cut's edges whether a hinge is on its line.
fn Drawing.edges_with_hinges(self, number: Int) -> List<Bool> {
  edges_along(@cuts[number - 1].path).map(edge => {
    @group.any(other => @cuts[other - 1].hinge.has_on_its_line(edge))
  })
}

// Now and then a long edge can't be suited at both ends. As the scissors do, it then gets a short
// edge at one of them, so that it can take a hinge later.
fn Drawing.finished(self, number: Int) -> List<Point> {
  var line: List<Point> = [@lines[number][0]]
  for at, edge in edges_along(@lines[number]) {
    if is_long(edge) and is_coarse(edge) and not @edges_with_hinges(number)[at] {
      line.push(corner_near(line_of(edge.reversed()).at(0.5), [edge.from], 0.0))
    }

    line.push(edge.to)
  }

  line
}

// Where an end of a hinge goes, on the edge that it was on.
fn Drawing.new_end(self, number: Int, end: Point) -> Point fails Fault {
  support = support_of(@cuts, number, end)
  (was, spot) = (line_of(support.edge), @stretch.moved(spot_of(end)))
  slack = if was.foot(spot).is_at(spot_of(end)) { 0.0 } else { @slack_at(end) }
  if @lines.get(support.number) is some(line) {
    edge = Edge { from: line[support.at], to: line[support.at + 1] }
    if edge.from == edge.to { fail Fault.too_small(number) }

    // Keeping its share of the edge stops an end from creeping. But on a level or upright edge it's
    // rounded as a corner is, to stay in line with those.
    is_square = edge.from.x == edge.to.x or edge.from.y == edge.to.y
    is_corner = end == support.edge.from or end == support.edge.to
    share = if is_square and not is_corner {
      line_of(edge).share(spot)
    } else {
      was.share(spot_of(end))
    }

    return point_along(edge, share.clamp(0.0, 1.0), slack: slack) else panic("it's on the edge")
  }

  // The edge stays where it is. An end that leaves its line can only hope to land on another.
  is_exact = [spot_of(end), @stretch.now.from, @stretch.now.to].any(it => it.is_at(spot))
  if is_exact or not was.passes(spot) { return nearest_point(spot) }
  point_along(support.edge, was.share(spot), slack: slack) else fail Fault.leaves_paper(number)
}

// How far an end may move to be on the grain. Bands can share an end, so the shortest edge that any
// of them has there counts for all.
fn Drawing.slack_at(self, end: Point) -> F64 {
  var shortest = F64.infinity()
  for number in @group {
    path = @cuts[number - 1].path
    for (own, next) in [(path[0], path[1]), (path[path.size - 1], path[path.size - 2])] {
      if own == end {
        shortest = min(shortest, spot_of(own).distance(spot_of(next)))
      }
    }
  }

  shortest * @rounding.swing
}

// One cut, while its points are rounded. `spots` is where they're wanted, which is the sketch
// pulled to the new ends, and `points` has those that are in place. `has_hinge` is for each edge.
data Draft {
  was: List<Point>,
  sketch: List<Spot>,
  rounding: Rounding,
  spots: List<Spot>,
  has_hinge: List<Bool>,
  points: List<Point?>,
}

// Puts the edges that were on the rail back on it. The first cut that has any says where it runs.
fn Draft.follow(edit self, edit rail: Rail) {
  var corners = List<Int>()
  for at, edge in edges_along(@was) {
    if rail.was.has_on_its_line(edge) { corners += [at, at + 1] }
  }

  if corners.is_empty() { return }
  if rail.now is none {
    corners.sort_by(at => rail.was.progress(@was[at]))
    (first, last) = (corners[0], corners[corners.size - 1])
    from = @place(first, across: @points[last])
    rail.now = Edge { from, to: @place(last, across: from) }
  }

  now = rail.now else panic("it's just been placed")
  if now.from == now.to { return }
  for at in corners {
    if @points[at] is none {
      @points[at] = point_along(now, line_of(now).share(@squared(at)))
    }
  }
}

// Rounds a corner to suit those of its neighbors that are in place, and the point `across` a rail.
fn Draft.place(edit self, at: Int, across: Point? = none) -> Point {
  if @points[at] is some(point) { return point }
  var anchors = [across].filter_map(it => it), slack = F64.infinity()
  for other in [at - 1, at + 1] {
    slack = min(slack, @spots[at].distance(@spots[other]) * @rounding.swing)
    neighbor = @points[other] else continue
    if @is_straight(at, other) { anchors.push(neighbor) }
    if @is_square(at, other) { slack = 0.0 }
  }

  corner = corner_near(@squared(at), anchors, slack)
  @points[at] = corner
  corner
}

// Where a corner is wanted, once its level and upright edges are kept so. Long ones go on the
// grain, which keeps them in line with each other.
fn Draft.squared(self, at: Int) -> Spot {
  others = [at - 1, at + 1].filter(other => @is_square(at, other))
  is_on_long_edge = others.any(other => @is_straight(at, other))
  var spot = if is_on_long_edge { grained(@sketch[at], spot_of(@was[at])) } else { @spots[at] }
  for other in others {
    (neighbor, run) = (spot_of(@points[other] else continue), @sketch[at] - @sketch[other])
    spot = if run.x.abs() < run.y.abs() {
      Spot(neighbor.x, spot.y)
    } else {
      Spot(spot.x, neighbor.y)
    }
  }

  spot
}

// A coordinate that the stretch hasn't changed is left alone, since it may be in line with others.
fn grained(spot: Spot, was: Spot) -> Spot {
  tidy = spot_of(on_grain(spot_of(nearest_point(spot))))
  Spot(
    if spot.x.is_near(was.x, float_error) { was.x } else { tidy.x },
    if spot.y.is_near(was.y, float_error) { was.y } else { tidy.y },
  )
}

// Whether the edge has a hinge or could take one, and so needs plenty of whole points.
fn Draft.is_straight(self, at: Int, other: Int) -> Bool {
  @has_hinge[min(at, other)] or @sketch[at].distance(@sketch[other]) >= straight_mm
}

// Whether the edge is level or upright.
fn Draft.is_square(self, at: Int, other: Int) -> Bool {
  run = @sketch[at] - @sketch[other]
  min(run.x.abs(), run.y.abs()) < float_error
}

// Rounding has moved the ends a little. The rest goes with them, to keep clear of the edge and of
// any band that shares an end. A point's share is by its index, so the opposite change undoes this.
fn pulled_to(from: Point, to: Point, sketch: [Spot], rounding: Rounding) -> List<Spot> {
  last = sketch.size - 1

  // A band beside this one may have had its end moved the other way along the edge. So close
  // rounding only follows the edge itself.
  hinge = line_of(Edge { from, to })
  (first, second) = match rounding {
    :tidy => (hinge.from, hinge.to)
    :close => (hinge.foot(sketch[0]), hinge.foot(sketch[last]))
  }

  (start, end) = (first - sketch[0], second - sketch[last])
  List.filled_by(sketch.size, at => sketch[at] + start.toward(end, F64(at) / F64(last)))
}
