// Sample cuts, and ways to make them, for the tests to share. Their arguments are measured in
// millimeters.
import ../grid { Point, side, units_per_mm }
import ../miss { Miss }
import ../plane { Spot }
import ../refusal { Refusal }
import ../scissors { cut_along }
import ../sheet { Sheet }
import ../strokes { Stroke }

pub fn path(corners: [(Int, Int)]) -> List<Point> {
  corners.map(((x, y)) => Point { x: x * units_per_mm, y: y * units_per_mm })
}

pub const two_peaks: List<List<(Int, Int)>> = [
  [(20, 0), (35, 30), (50, 0)],
  [(70, 0), (85, 30), (100, 0)],
]

// A rectangle that's cut from the top edge.
pub fn notch(left: Int, right: Int, depth: Int) -> List<Point> {
  path([(left, 0), (left, depth), (right, depth), (right, 0)])
}

// Nested bands with wobbly bottoms, which have as many points as long freehand cuts.
pub fn wobbly_band(number: Int, steps: Int = 100) -> List<Point> {
  (left, depth) = (10_000 * (number + 1), 2_000_000 - 15_000 * number)
  step = (side - 2 * left) / steps
  bottom = List.filled_by(steps + 1, i => Point { x: left + i * step, y: depth + i % 2 * 5000 })
  [Point { x: left, y: 0 }] + bottom + [Point { x: side - left, y: 0 }]
}

// Such bands from the inside out, which all run from one top corner to the other.
pub fn corner_band(number: Int) -> List<Point> {
  band = wobbly_band(98 - number, steps: 1497)
  [Point { x: 0, y: 0 }] + band[1..band.size - 1] + [Point { x: side, y: 0 }]
}

// One of 100 narrow teeth along the top and bottom, with all the points that a cut can have.
pub fn jagged_tooth(number: Int) -> List<Point> {
  wall = List.filled_by(750, i => Point { x: 60_000 * (number % 50) + i % 2 * 5000, y: 1800 * i })
  tooth = wall.map(point => Point { ..point, x: point.x + 2000 })
    + wall.reversed().map(point => Point { ..point, x: point.x + 47_000 })
  if number < 50 { tooth } else { tooth.map(point => Point { ..point, y: side - point.y }) }
}

// The line on another side of the square, going clockwise.
pub fn turn(line: [Point], quarters: Int) -> List<Point> {
  if quarters == 0 { return line }
  turn(line.map(point => Point { x: side - point.y, y: point.x }), quarters - 1)
}

pub fn all_round(line: [Point]) -> List<List<Point>> { List.filled_by(4, at => turn(line, at)) }

pub fn sheet_with(paths: [List<Point>]) -> Sheet {
  var made = Sheet()
  for each_path in paths {
    made.cut(each_path) catch reason { panic("{reason.title}") }
  }

  made
}

pub fn after_cutting(take sheet: Sheet, stroke: Stroke) -> Sheet fails Miss {
  cut_along(edit sheet, stroke)
  sheet
}

// Why the scissors refuse the line. It's none if they cut it.
pub fn reason_for(take sheet: Sheet, stroke: Stroke) -> Refusal? {
  cut_along(edit sheet, stroke) catch miss { return miss.reason }
  none
}

pub fn spots(corners: [(Int, Int)]) -> List<Spot> { corners.map(((x, y)) => Spot(F64(x), F64(y))) }

pub fn line_through(corners: [(Int, Int)]) -> Stroke { Stroke.plain(spots(corners)) }

// The corners to the nearest millimeter, sorted, so that it doesn't matter where a ring starts.
pub fn whole_corners(corners: [Spot]) -> List<(Int, Int)> {
  var found = List<(Int, Int)>()
  for corner in corners {
    whole = (corner.x.round().to_int_clamped(), corner.y.round().to_int_clamped())
    if not found.has(whole) { found.push(whole) }
  }

  found.sorted()
}
