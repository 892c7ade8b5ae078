// The ways to change a cut, and where each one sends the points of the uncut sheet.
import ./grain { grain_mm }
import ./plane { Line, Spot, float_error, line_of, spot_of }
import ./sheet { Cut }
import ./sizes { depth_of, width_of }

// These are in millimeters. A slide or a move goes along the hinge, from its start toward its end.
pub type Change = slide(F64) | move_start(F64) | move_end(F64) | width(F64) | depth(F64) | mirror

// The ends of `was` go to those of `now`, which is on the same line, and each point's distance from
// that line is multiplied by `scale`.
pub data Stretch { was: Line, now: Line, scale: F64 }

pub table Measure | label: Str {
  width           | "Width"
  depth           | "Depth"
}

// In millimeters, to the nearest tenth.
pub fn Measure.shown(self, cut: Cut) -> Text {
  "{(if self == :width { width_of(cut) } else { depth_of(cut) }).round_to(1)}"
}

// This is none unless what was typed is a positive number. Some keypads have a comma for the point.
pub fn Measure.change_to(self, typed: Str) -> Change? {
  size = try typed.trim().replace(",", ".").to_float()
  if size <= 0.0 { return none }
  if self == :width { :width(size) } else { :depth(size) }
}

// This is none if the change would flatten the cut or turn it inside out.
pub fn stretch_for(cut: Cut, change: Change) -> Stretch? {
  (hinge, width) = (line_of(cut.hinge), width_of(cut))

  // The ends can only go from one whole point of the hinge's line to another.
  step = width / F64(cut.hinge.steps())
  (start, growth, scale) = match change {
    :slide(by) => (in_steps(by, step), 0.0, 1.0)
    :move_start(by) => (in_steps(by, step), -in_steps(by, step), 1.0)
    :move_end(by) => (0.0, in_steps(by, step), 1.0)
    :width(wanted) => {
      more = in_steps(in_steps(wanted - width, grain_mm), step)
      (in_steps(in_steps(-more / 2.0, grain_mm), step), more, 1.0)
    }
    :depth(wanted) => (0.0, 0.0, wanted / depth_of(cut))
    :mirror => return Stretch { was: hinge, now: line_of(cut.hinge.reversed()), scale: 1.0 }
  }

  if not (width + growth > float_error and scale > 0.0) { return none }
  now = Line { from: hinge.at(start), to: hinge.at(start + width + growth) }
  Stretch { was: hinge, now, scale }
}

fn in_steps(distance: F64, step: F64) -> F64 { (distance / step).round() * step }

pub fn Stretch.keeps_size(self) -> Bool {
  @now.length().is_near(@was.length(), float_error) and @scale.is_near(1.0, float_error)
}

pub fn Stretch.moved(self, spot: Spot) -> Spot {
  @now.from.toward(@now.to, @was.share(spot)) + (spot - @was.foot(spot)) * @scale
}

// Where the cut would run if no point had to be rounded.
pub fn Stretch.sketch(self, cut: Cut) -> List<Spot> {
  cut.path.map(point => @moved(spot_of(point)))
}
