import random

import ./grid { Point, side }
import ./helpers/random_sheets { Style, random_sheet, random_stroke }
import ./helpers/samples { line_through, path, sheet_with, spots }
import ./layout { lay_out }
import ./pattern { stages }
import ./plane { spot_of }
import ./strokes { steadied }

// Where the newest cut ran on the table, found from the sheet as it lay before that cut.
fn line_cut(before: Sheet, after: Sheet) -> List<Spot> {
  cut = after.cuts[before.cuts.size]
  holder = lay_out(before)[cut.holder]
  cut.path.map(point => holder.to_table(spot_of(point)))
}

fn is_near(a: Spot, b: Spot) -> Bool { a.distance(b) <= 1.001 }

fn stays_by(line: [Spot], other: [Spot]) -> Bool {
  steps = List.filled_by(other.size - 1, at => Line { from: other[at], to: other[at + 1] })
  sampled(line).all(spot => steps.any(step => is_near(step.nearest(spot), spot)))
}

fn are_alike(a: [Spot], b: [Spot]) -> Bool {
  (a_ends, b_ends) = ([a[0], a[a.size - 1]], [b[0], b[b.size - 1]])
  a_ends.all(end => b_ends.any(other => is_near(end, other))) and stays_by(a, b) and stays_by(b, a)
}

test "each copy is the drawn cut turned to a side of its own, and every other side is counted" (
  style: Style,
  seed: u32,
  repeat: Repeat,
) {
  sheet = random_sheet(style, seed, cuts: 8)
  var rng = random.new(seed), lines = 0
  while lines < 6 {
    var next = copy sheet, alone = copy sheet
    stroke = random_stroke(sheet, edit rng)
    skipped = cut_repeated(edit next, stroke, repeat) catch _ { continue }
    lines += 1
    cut_along(edit alone, stroke)
    made = stages(next)[sheet.cuts.size..]
    expect made[0] == alone and made.size + skipped.size == repeat.sides

    var sides_left = repeat.copies(line_cut(sheet, alone))
    for at in 1..made.size {
      repeated = line_cut(made[at - 1], made[at])
      expect sides_left.any(line => are_alike(line, repeated))
      sides_left.retain(line => not are_alike(line, repeated))
    }
  }
}

const notch_line = line_through([(50, 0), (50, 30), (80, 30), (80, 0)])

test "a copy may be 1 mm off, and no more" {
  for (depth, count) in [(20_000, 3), (22_000, 2)] {
    floor = path([(30, 150), (120, 150)]).map(point => Point { ..point, y: side - depth })
    var sheet = sheet_with([path([(30, 150)]) + floor + path([(120, 150)])])
    skipped = cut_repeated(edit sheet, notch_line, :opposite)
    expect sheet.cuts.size == count and skipped == List.filled(3 - count, Refusal.different_cut)
  }
}

test "a copy is made even if the line's overshoot lies on other paper there" {
  var sheet = sheet_with([path([(105, 150), (105, 80), (145, 80), (145, 150)])])
  line = Stroke.plain(spots([(10, -60), (40, -60), (10, -40), (40, -10)]) + notch_line.spots)
  expect cut_repeated(edit sheet, line, :opposite).is_empty()
  expect sheet.cuts[2].path == path([(100, 150), (100, 120), (70, 120), (70, 150)])
}

test "a copy is made on a side where its edge is used up" {
  var sheet = sheet_with([path([(0, 150), (75, 140), (150, 150)])])
  expect cut_repeated(edit sheet, line_through([(0, 0), (75, 30), (150, 0)]), :opposite).is_empty()
  expect lay_out(sheet).map(piece => piece.area) == [18_000.0, 750.0, 2250.0, 1500.0]
}

test "a sheet that's alike on every side takes every copy" (seed: u32) {
  var rng = random.new(seed), sheet = Sheet()

  // Each line is a little inside the last, and so is on the paper that that one flipped.
  for (width, depth) in [(40.0, 30.0), (30.0, -22.0), (20.0, 14.0)] {
    pins = [Spot(75.0 - width, 0.0), Spot(75.0, depth), Spot(75.0 + width, 0.0)].map(
      spot => spot + Spot(rng.float() - 0.5, rng.float() - 0.5) * 4.0
    )
    line = Stroke.plain(if rng.below(2) == 0 { steadied(pins) } else { pins })
    expect cut_repeated(edit sheet, line, :all_round).is_empty()
  }

  expect sheet.cuts.size == 12
}
