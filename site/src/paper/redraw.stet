// Stretches a group of cuts as one drawing, and puts it back on whole points with every hinge
// exactly on its edge. This file only proposes the lines, and Sheet.cut decides.
import ./fault { Fault }
import ./followers { support_of }
import ./grid { Edge, Point, edges_along, side_mm, units_per_mm }
import ./lattice { corner_near, is_whole, point_along }
import ./plane { Bounds, Spot, line_of, nearest_point, spot_of }
import ./scissors { shortest_straight }
import ./sheet { Cut }
import ./stretch { Stretch }

const paper = Bounds { low: Spot(-1e-9, -1e-9), high: Spot(1.0, 1.0) * (F64(side_mm) + 1e-9) }

const straight_mm = F64(shortest_straight) / F64(units_per_mm)

// Rounding moves a point by a few hundredths of a millimeter. It would take more than this only on
// an edge with hardly any whole points, such as a file could have.
const farthest_rounding = 0.5

// Bands in a tight fan would cross if rounding swung their edges by more than this, in radians.
const widest_swing = 0.0025

// The new line of each cut in the group, by its number.
pub fn redrawn(cuts: [Cut], group: [Int], stretch: Stretch) -> Map<Int, List<Point>> fails Fault {
  sketches = Map.of(group, number => (number, stretch.sketch(cuts[number - 1])))
  for number, sketch in sketches {
    if not sketch.all(spot => paper.has(spot)) { fail Fault.leaves_paper(number) }
  }

  var lines = Map<Int, List<Point>>()
  if stretch.keeps_size() and sketches.all((_, sketch) => sketch.all(is_whole)) {
    for number, sketch in sketches { lines[number] = sketch.map(nearest_point) }
    return lines
  }

  // A cut comes after those that it hinges on, so its edge is already in place.
  hinges = group.map(number => cuts[number - 1].hinge)
  for number in group.sorted() {
    cut = cuts[number - 1]
    from = new_end(cuts, number, cut.hinge.from, stretch, lines)
    to = new_end(cuts, number, cut.hinge.to, stretch, lines)
    line = line_between(from, to, cut, sketches[number], hinges)
    for at, spot in sketches[number] {
      if spot_of(line[at]).distance(spot) > farthest_rounding { fail Fault.loses_hinge(number) }
    }

    lines[number] = line
  }

  lines
}

fn new_end(
  cuts: [Cut],
  number: Int,
  end: Point,
  stretch: Stretch,
  lines: Map<Int, List<Point>>,
) -> Point fails Fault {
  support = support_of(cuts, number, end)
  (was, spot) = (line_of(support.edge), stretch.moved(spot_of(end)))
  if lines.get(support.number) is some(line) {
    edge = Edge { from: line[support.at], to: line[support.at + 1] }
    if edge.from == edge.to { fail Fault.too_small(number) }
    return point_along(edge, was.share(spot_of(end))) else panic("it's between the edge's ends")
  }

  // The edge stays where it is. An end that leaves its line can only hope to land on another.
  if spot.distance(spot_of(end)) < 1e-9 { return end }
  if was.foot(spot).distance(spot) > 1e-9 { return nearest_point(spot) }
  point_along(support.edge, was.share(spot)) else fail Fault.leaves_paper(number)
}

fn line_between(from: Point, to: Point, cut: Cut, sketch: [Spot], hinges: [Edge]) -> List<Point> {
  spots = pulled_to(from, to, cut, sketch)
  last = spots.size - 1
  may_hinge = edges_along(cut.path).map(edge => hinges.any(hinge => hinge.has_on_its_line(edge)))
  var line: List<Point?> = List.filled(spots.size, none)
  (line[0], line[last]) = (from, to)
  for at in 1..last {
    var anchors = List<Point>(), slack = F64.infinity()
    for other in [at - 1, at + 1] {
      length = spots[at].distance(spots[other])
      slack = min(slack, length * widest_swing)
      is_straight = length >= straight_mm or may_hinge[min(at, other)]
      if is_straight and line[other] is some(anchor) { anchors.push(anchor) }
    }

    line[at] = corner_near(spots[at], anchors, slack)
  }

  line.filter_map(point => point)
}

// Rounding has moved the ends a little. The rest goes with them, to keep clear of the edge and of
// any band that shares an end.
fn pulled_to(from: Point, to: Point, cut: Cut, sketch: [Spot]) -> List<Spot> {
  (first, last) = (spot_of(from) - sketch[0], spot_of(to) - sketch[sketch.size - 1])
  hinge = line_of(cut.hinge)
  List.filled_by(sketch.size, at => {
    sketch[at] + first.toward(last, hinge.share(spot_of(cut.path[at])).clamp(0.0, 1.0))
  })
}
