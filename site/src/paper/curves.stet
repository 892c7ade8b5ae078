// A curve is no hinge, but where it's gentle it would be cut as edges that are long enough to count
// as straight. So those are divided into short steps.
import ./grain { grain_mm }
import ./grid { Point, edges_along }
import ./lattice { point_along }
import ./plane { Line, Spot, line_of }
import ./straight { shortest_straight_mm }

// This many millimeters leaves some room to stretch a step before it counts as straight.
const longest_step = 5.0

// The stretches where a curve doesn't bend at all, and that are long enough to be a hinge.
pub fn flats_of(curve: [Spot]) -> List<Line> {
  List
    .filled_by(curve.size - 1, at => Line { from: curve[at], to: curve[at + 1] })
    .filter(line => line.length() >= shortest_straight_mm)
}

// The curve's path, with its long edges divided wherever it bends. It keeps its exact shape.
pub fn in_short_steps(path: [Point], flats: [Line]) -> List<Point> {
  var points: List<Point> = [path[0]]
  for edge in edges_along(path) {
    line = line_of(edge)
    is_flat = flats.any(flat => flat.distance(line.middle()) <= 2.0 * grain_mm)
    wanted = if is_flat { 1 } else { (line.length() / longest_step).ceil().to_int_clamped() }
    steps = min(wanted, edge.steps())
    for step in 1..=steps {
      points.push(point_along(edge, F64(step) / F64(steps)) else panic("it's on the edge"))
    }
  }

  points
}
