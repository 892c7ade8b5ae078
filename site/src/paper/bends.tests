// Which edges can be a hinge, judged by the line that was drawn and not by the steps that were cut.
import random

import ./examples
import ./grid { edges_along }
import ./layout { lay_out }
import ./plane { Line, Spot, line_of }
import ./refusal { Refusal }
import ./samples { notch, path, sheet_with, spots }
import ./scissors { cut_along, straight_edges }
import ./sheet { Sheet }
import ./strokes { curve_through, sampled }
import ./symmetry { cut_repeated, turned }

// The pins of an arch on the top edge, which may be as shallow as 6 mm in 150.
fn random_arch(edit rng: random.Rng) -> List<Spot> {
  (left, right) = (30.0 * rng.float(), 150.0 - 30.0 * rng.float())
  (depth, count) = (6.0 + 24.0 * rng.float(), 2 + rng.below(3))
  List.filled_by(count + 1, at => {
    share = F64(at) / F64(count)
    height = 4.0 * share * (1.0 - share) * depth * (0.9 + 0.2 * rng.float())
    Spot(left + (right - left) * share, height)
  })
}

// A door into the square, between two spots of a line that runs from left to right.
fn door_between(from: Spot, to: Spot) -> List<Spot> {
  [from, Line { from, to }.middle() + Line { from, to }.inward() * 12.0, to]
}

// Its ends keep clear of the line's own, which are on the square's straight edge.
fn random_door(line: [Spot], edit rng: random.Rng) -> List<Spot> {
  width = 3 + rng.below(30)
  first = 25 + rng.below(line.size - 50 - width)
  door_between(line[first], line[first + width])
}

fn reason_for(take sheet: Sheet, door: [Spot]) -> Refusal? {
  cut_along(edit sheet, door) catch miss { return miss.reason }
  none
}

fn with_curve(take sheet: Sheet, curve: [Spot]) -> Sheet {
  cut_along(edit sheet, curve)
  sheet
}

test "any door on a curve is refused as too curved, and so is one on Repeat's copy" (seed: u32) {
  var rng = random.new(seed), sheet = Sheet()
  curve = curve_through(random_arch(edit rng))
  expect cut_repeated(edit sheet, curve, :opposite).is_empty()
  for _ in 0..10 {
    door = random_door(curve, edit rng)
    for quarters in [0, 2] {
      expect reason_for(sheet, turned(door, quarters)) == :curved_edge
    }
  }
}

test "so is one on a curve whose top is in line with an earlier hinge" {
  sheet = sheet_with([notch(2, 12, 15), path([(2, 15), (7, 20), (12, 15)])])
  curve = curve_through(spots([(each(15..35), 0), (85, 15), (each(140, 145, 150), 0)]))
  for width in 2..6 {
    door = door_between(Spot(F64(85 - width), 15.0), Spot(F64(85 + width), 15.0))
    expect reason_for(with_curve(sheet, curve), door) == :curved_edge
  }
}

test "the only straight edges of the curved examples are the square's" {
  example = examples.all[each(0, 1, 2)]
  sheet = example.pattern.cut_out()
  for piece in 0..sheet.pieces.size {
    for edge in straight_edges(sheet, piece) {
      expect Sheet().pieces[0].any(side => side.has_on_its_line(edge))
    }
  }
}

test "each line that's clicked with Straight is a hinge, however little it turns" (seed: u32) {
  var rng = random.new(seed), sheet = Sheet()
  pins = random_arch(edit rng)
  cut_along(edit sheet, sampled(pins))
  for at in 1..pins.size {
    door = door_between(pins[at - 1].toward(pins[at], 0.4), pins[at - 1].toward(pins[at], 0.6))
    expect reason_for(sheet, door) is none
  }
}
