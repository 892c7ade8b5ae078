// Which edges can be a hinge, judged by the line that was drawn and not by the steps that were cut.
import random

import ./adjust { adjust }
import ./examples
import ./grid { Edge, edges_along }
import ./helpers/samples {
  after_cutting, line_through, notch, path, reason_for, sheet_with, spots, whole_corners,
}
import ./layout { lay_out }
import ./plane { Line, Spot, line_of, spot_of }
import ./scissors { cut_along }
import ./sheet { Sheet }
import ./sizes { depth_of }
import ./straight { straight_edges }
import ./stretch { Change }
import ./strokes { Stroke, sampled }
import ./symmetry { cut_repeated, turned }

// The pins of an arch on the top edge, which may be as shallow as 6 mm in 150.
fn random_arch(edit rng: random.Rng) -> List<Spot> {
  (left, right) = (30.0 * rng.float(), 150.0 - 30.0 * rng.float())
  (depth, count) = (6.0 + 24.0 * rng.float(), 2 + rng.below(3))
  List.filled_by(count + 1, at => {
    share = F64(at) / F64(count)
    height = 4.0 * share * (1.0 - share) * depth * (0.9 + 0.2 * rng.float())
    Spot(left + (right - left) * share, height)
  })
}

// A door into the square, between two spots of a line that runs from left to right.
fn door_between(from: Spot, to: Spot) -> Stroke {
  Stroke.plain([from, Line { from, to }.middle() + Line { from, to }.inward() * 12.0, to])
}

// Its ends keep clear of the line's own, which are on the square's straight edge.
fn random_door(line: [Spot], edit rng: random.Rng) -> Stroke {
  width = 3 + rng.below(30)
  first = 25 + rng.below(line.size - 50 - width)
  door_between(line[first], line[first + width])
}

test "any door on a curve is refused as too curved, and so is one on Repeat's copy" (seed: u32) {
  var rng = random.new(seed), sheet = Sheet()
  curve = Stroke.curve(random_arch(edit rng))
  expect cut_repeated(edit sheet, curve, :opposite).is_empty()
  for _ in 0..10 {
    door = random_door(curve.spots, edit rng)
    for quarters in [0, 2] {
      expect reason_for(sheet, door.along(turned(door.spots, quarters))) == :curved_edge
    }
  }
}

test "a door is refused on a curve whose top is in line with an earlier hinge" {
  sheet = sheet_with([notch(2, 12, 15), path([(2, 15), (7, 20), (12, 15)])])
  curve = Stroke.curve(spots([(each(15..35), 0), (85, 15), (each(140, 145, 150), 0)]))
  for width in 2..6 {
    door = door_between(Spot(F64(85 - width), 15.0), Spot(F64(85 + width), 15.0))
    expect reason_for(after_cutting(sheet, curve), door) == :curved_edge
  }
}

test "a curve gets no hinge by being mirrored, or stretched by half" (seed: u32) {
  var rng = random.new(seed), sheet = after_cutting(Sheet(), Stroke.curve(random_arch(edit rng)))
  for change in [Change.mirror, :depth(1.5 * depth_of(sheet.cuts[0]))] {
    adjust(edit sheet, 1, change)
    expect straight_edges(sheet, 1).size == 1
  }
}

test "a curve gets no hinge by being copied without an overshoot that lay on other paper" (
  seed: u32,
) {
  var rng = random.new(seed)
  var sheet = sheet_with([path([(40, 150), (40, 80), (110, 80), (110, 150)])])
  overshoot = spots([(45, -65), (105, -55), (45, -45), (105, -35), (-20, -10), (-20, 20)])
  arch = Stroke.curve(random_arch(edit rng))
  curve = arch.along(overshoot + turned(arch.spots, 3).reversed())
  expect cut_repeated(edit sheet, curve, :opposite).is_empty()
  expect straight_edges(sheet, 2).size == 1 and straight_edges(sheet, 3).size == 1
}

test "dividing a curve's steps leaves its shape as it was" (seed: u32) {
  var rng = random.new(seed), undivided = Sheet()
  curve = Stroke.curve(random_arch(edit rng))
  cut_along(edit undivided, Stroke.plain(curve.spots))
  divided = after_cutting(Sheet(), curve)
  expect undivided.cuts[0].path.all(point => divided.cuts[0].path.has(point))
  expect lay_out(divided)[1].area == lay_out(undivided)[1].area
}

test "a stretch of a curve that doesn't bend at all is still a hinge" {
  pins = spots([(20, 0), (30, 30), (40, 40), (50, 40), (100, 40), (110, 40), (120, 30), (130, 0)])
  door = line_through([(55, 40), (75, 60), (95, 40)])
  var sheet = after_cutting(Sheet(), Stroke.curve(pins))
  cut_along(edit sheet, door)
  Edge { from, to } = sheet.cuts[1].hinge
  expect whole_corners([spot_of(from), spot_of(to)]) == [(55, 40), (95, 40)]
}

test "the short stretch of a side that's left between two shallow curves is still a hinge" {
  var sheet = Sheet()
  for left in [0, 77] {
    sheet = after_cutting(sheet, Stroke.curve(spots([(left, 0), (left + 35, 2), (left + 70, 0)])))
  }

  expect reason_for(sheet, line_through([(71, 0), (73, 30), (76, 0)])) is none
}

test "the only straight edges of the curved examples are the square's" {
  example = examples.all[each(0, 1, 2)]
  sheet = example.pattern.cut_out()
  for piece in 0..sheet.pieces.size {
    for edge in straight_edges(sheet, piece) {
      expect Sheet().pieces[0].any(side => side.has_on_its_line(edge))
    }
  }
}

test "each line that's clicked with Straight is a hinge, however little it turns" (seed: u32) {
  expect_clicked_hinges(seed)
}

test "each part of a clicked line that has an unseen corner is a hinge" {
  expect_clicked_hinges(1_912_106_911)
}

// Rounding an end can give the line a corner that nobody clicked, as README.md's limits say.
fn expect_clicked_hinges(seed: u32) {
  var rng = random.new(seed), sheet = Sheet()
  pins = random_arch(edit rng)
  cut_along(edit sheet, Stroke.plain(sampled(pins)))
  expect pins.size <= sheet.cuts[0].path.size <= pins.size + 2
  for line in edges_along(sheet.cuts[0].path).map(line_of) {
    if line.length() < 15.0 { continue }
    door = door_between(line.from.toward(line.to, 0.4), line.from.toward(line.to, 0.6))
    expect reason_for(sheet, door) is none
  }
}
