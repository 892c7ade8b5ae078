// A line that's drawn on the table, and ways to tidy it before it's cut.
import ./plane { Line, Spot }

// An end that's within this many millimeters of an edge is joined to it.
pub const reach = 4.0

// A line can be up to this many millimeters long.
pub const longest_stroke = 5000.0

// A line to cut. It says whether it's a curve, since the scissors keep a curve from being a hinge.
pub data Stroke { spots: List<Spot>, is_curve: Bool }

// A freehand or straight line, whose edges count as straight wherever they're long enough.
pub fn Stroke.plain(take spots: List<Spot>) -> Stroke { Stroke { spots, is_curve: false } }

pub fn Stroke.curve(pins: [Spot]) -> Stroke {
  Stroke { spots: curve_through(pins), is_curve: true }
}

// The same kind of line, somewhere else.
pub fn Stroke.along(self, take spots: List<Spot>) -> Stroke {
  Stroke { spots, is_curve: @is_curve }
}

pub fn length(line: [Spot]) -> F64 {
  var total = 0.0
  for at in 1..line.size { total += line[at - 1].distance(line[at]) }
  total
}

// The same line, with a spot at least every millimeter.
pub fn sampled(line: [Spot]) -> List<Spot> {
  var samples: List<Spot> = [line.first() else return []]
  for at in 1..line.size {
    (from, to) = (line[at - 1], line[at])
    steps = from.distance(to).ceil().to_int_clamped()
    for step in 1..=steps { samples.push(from.toward(to, F64(step) / F64(steps))) }
  }

  samples
}

// Takes the tremble out of a freehand line, and leaves its ends where they are.
pub fn steadied(line: [Spot]) -> List<Spot> { blurred(blurred(blurred(sampled(line)))) }

fn blurred(spots: [Spot]) -> List<Spot> {
  List.filled_by(spots.size, at => {
    if at == 0 or at == spots.size - 1 { return spots[at] }
    (spots[at - 1] + spots[at] * 2.0 + spots[at + 1]) / 4.0
  })
}

// Drops the spots that are within `tolerance` of a straight line between the ones that are kept.
pub fn simplified(line: [Spot], tolerance: F64) -> List<Spot> {
  if line.size < 3 { return line }
  var kept: List<Spot> = [line[0]], anchor = 0
  for at in 2..line.size {
    shortcut = Line { from: line[anchor], to: line[at] }
    if line[anchor..at].any(spot => shortcut.distance(spot) > tolerance) {
      anchor = at - 1
      kept.push(line[anchor])
    }
  }

  kept + [line[line.size - 1]]
}

// A smooth line through all of the pins. A stretch that doesn't bend at all has only its two ends.
fn curve_through(pins: [Spot]) -> List<Spot> {
  var curve: List<Spot> = [pins.first() else return []]
  for at in 1..pins.size {
    (from, to) = (pins[at - 1], pins[at])
    gap = from.distance(to)

    // Handles that grow with the gap keep a short span from looping between two long ones.
    leaving = from + heading(pins, at - 1) * (gap * 0.37)
    arriving = to - heading(pins, at) * (gap * 0.37)
    steps = gap.ceil().to_int_clamped()
    for step in 1..=steps {
      curve.push(bezier(from, leaving, arriving, to, F64(step) / F64(steps)))
    }
  }

  simplified(curve, 1e-6)
}

// The curve passes a pin halfway between the directions in and out.
fn heading(pins: [Spot], at: Int) -> Spot {
  if pins.size == 2 { return unit(pins[1] - pins[0]) }
  if at == 0 { return matching(heading(pins, 1), pins[1] - pins[0]) }
  if at == pins.size - 1 {
    return matching(heading(pins, at - 1), pins[at] - pins[at - 1])
  }

  unit(unit(pins[at] - pins[at - 1]) + unit(pins[at + 1] - pins[at]))
}

// The first and last spans bend as much at one end as at the other, like an arc of a circle.
fn matching(other_end: Spot, span: Spot) -> Spot {
  Line { from: Spot(0.0, 0.0), to: span }.mirror(other_end)
}

fn unit(direction: Spot) -> Spot {
  size = direction.dot(direction).sqrt()
  if size == 0.0 { direction } else { direction / size }
}

fn bezier(a: Spot, b: Spot, c: Spot, d: Spot, t: F64) -> Spot {
  (ab, bc, cd) = (a.toward(b, t), b.toward(c, t), c.toward(d, t))
  ab.toward(bc, t).toward(bc.toward(cd, t), t)
}
