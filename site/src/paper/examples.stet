// Designs to start from. Each is cut as the page is built, with the scissors that a person uses.
// The lines are written for the top edge, where a negative y is on a flap, and are then turned.
import ./grid { side_mm }
import ./pattern { Pattern, pattern_of }
import ./plane { Spot }
import ./scissors { cut_along }
import ./sheet { Sheet }
import ./strokes { Stroke }
import ./symmetry { turned }

pub data Example { key name: Text, pattern: Pattern }

// This is what a first visit shows. Its left side is free, for a first cut along `first_cut`.
pub const starter = pattern_from([tulip(), sun(), waves()])
pub const first_cut = turned(curve([(52, -8), (57, 20), (75, 32), (93, 20), (98, -8)]).spots, 3)

pub const all: List<Example> = [
  Example { name: "Garden", pattern: starter },
  Example { name: "Lotus", pattern: pattern_from(List.filled(4, lotus())) },
  Example { name: "Whirlpool", pattern: pattern_from(List.filled(4, breaker())) },
  Example { name: "Shutters", pattern: pattern_from([shutters(), peaks(), shutters(), peaks()]) },
]

// The lines for each side in turn, clockwise from the top.
fn pattern_from(sides: [List<Stroke>]) -> Pattern {
  var made = Sheet()
  for quarters, lines in sides {
    for at, line in lines {
      cut_along(edit made, line.along(turned(line.spots, quarters))) catch miss {
        panic("line {at} of side {quarters}: {miss.reason.title}")
      }
    }
  }

  pattern_of(made)
}

fn spots_of(pins: [(Int, Int)]) -> List<Spot> { pins.map(((x, y)) => Spot(F64(x), F64(y))) }

fn straight(corners: [(Int, Int)]) -> Stroke { Stroke.plain(spots_of(corners)) }

fn curve(pins: [(Int, Int)]) -> Stroke { Stroke.curve(spots_of(pins)) }

// Two curves that meet at a point.
fn pointed(first: [(Int, Int)], second: [(Int, Int)]) -> Stroke {
  Stroke { spots: curve(first).spots + curve(second).spots, is_curve: true }
}

fn mirrored(line: Stroke) -> Stroke {
  line.along(line.spots.map(spot => Spot(F64(side_mm) - spot.x, spot.y)))
}

fn symmetric(left_half: Stroke) -> Stroke {
  left_half.along(left_half.spots + mirrored(left_half).spots.reversed())
}

// A negative radius puts it on the flap.
fn half_circle(middle: F64, radius: F64) -> Stroke {
  spots = List.filled_by(91, step => {
    angle = (2.0 * F64(step)).to_radians()
    Spot(middle + radius * angle.cos(), radius * angle.sin())
  })

  Stroke { spots, is_curve: true }
}

fn tulip() -> List<Stroke> {
  leaf = pointed([(24, 0), (20, 14), (24, 34)], [(24, 34), (37, 17), (38, 0)])
  [
    symmetric(curve([(50, 0), (47, 17), (57, 33), (69, 43), (75, 56)])),
    symmetric(curve([(58, 0), (55, -16), (63, -28), (71, -35), (75, -42)])),
    symmetric(curve([(66, 0), (64, 14), (75, 29)])),
    leaf,
    mirrored(leaf),
  ]
}

fn sun() -> List<Stroke> {
  [40.0, -31.0, 22.0, -12.0].map(radius => half_circle(75.0, radius))
}

fn waves() -> List<Stroke> {
  wave = pointed([(0, 0), (6, 18), (20, 29), (36, 24)], [(36, 24), (24, 20), (22, 9), (32, 0)])
  [14.0, 54.0, 94.0].map(x => wave.along(wave.spots.map(spot => spot + Spot(x, 0.0))))
}

fn lotus() -> List<Stroke> {
  petal = pointed([(12, 0), (20, 12), (38, 28)], [(38, 28), (33, 13), (34, 0)])
  [
    symmetric(curve([(42, 0), (44, 22), (58, 40), (70, 52), (75, 65)])),
    symmetric(curve([(50, 0), (52, -19), (63, -33), (71, -42), (75, -50)])),
    symmetric(curve([(58, 0), (60, 16), (69, 27), (75, 36)])),
    symmetric(curve([(67, 0), (68, -11), (75, -21)])),
    petal,
    mirrored(petal),
  ]
}

fn breaker() -> List<Stroke> {
  [
    pointed(
      [(34, 0), (48, 30), (76, 53), (102, 46), (104, 26)],
      [(104, 26), (94, 34), (82, 28), (84, 11), (104, 0)],
    ),
    pointed([(46, 0), (57, -26), (84, -44)], [(84, -44), (71, -25), (76, 0)]),
    pointed([(55, 0), (58, 11), (64, 23)], [(64, 23), (64, 11), (67, 0)]),
    half_circle(120.0, 8.0),
    half_circle(138.0, 4.0),
  ]
}

// The small doors hinge on the big one's sides, and the last two collide in the gap that it left.
fn shutters() -> List<Stroke> {
  wing = straight([(50, -12), (68, -45), (50, -45)])
  door = straight([(50, 24), (16, 30), (50, 44)])
  [
    symmetric(straight([(50, 0), (50, 50), (75, 65)])),
    symmetric(straight([(60, 0), (75, -20)])),
    wing,
    mirrored(wing),
    door,
    mirrored(door),
  ]
}

fn peaks() -> List<Stroke> {
  [(40, 40), (52, -26), (64, 13)].map(((x, y)) => symmetric(straight([(x, 0), (75, y)])))
}
