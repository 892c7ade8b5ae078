import random

import ./layout { lay_out }
import ./pattern { stages }
import ./plane { Line, spot_of }
import ./samples { notch, path, sheet_with, spots }
import ./sessions { Style, random_sheet, random_stroke }
import ./strokes { sampled }

// Where the newest cut ran on the table, found from the sheet as it lay before that cut.
fn line_cut(before: Sheet, after: Sheet) -> List<Spot> {
  cut = after.cuts[before.cuts.size]
  holder = lay_out(before)[cut.holder]
  cut.path.map(point => holder.to_table(spot_of(point)))
}

fn is_near(a: Spot, b: Spot) -> Bool { a.distance(b) <= 1.001 }

fn stays_by(line: [Spot], other: [Spot]) -> Bool {
  steps = List.filled_by(other.size - 1, at => Line { from: other[at], to: other[at + 1] })
  sampled(line).all(spot => steps.any(step => is_near(step.nearest(spot), spot)))
}

fn are_alike(a: [Spot], b: [Spot]) -> Bool {
  (a_ends, b_ends) = ([a[0], a[a.size - 1]], [b[0], b[b.size - 1]])
  a_ends.all(end => b_ends.any(other => is_near(end, other))) and stays_by(a, b) and stays_by(b, a)
}

test "each copy is the drawn cut turned to a side of its own, and every other side is counted" (
  style: Style,
  seed: u32,
  repeat: Repeat,
) {
  sheet = random_sheet(style, seed, cuts: 8)
  var rng = random.new(seed), lines = 0
  while lines < 6 {
    var next = copy sheet, alone = copy sheet
    stroke = random_stroke(sheet, edit rng)
    skipped = cut_repeated(edit next, stroke, repeat) catch _ { continue }
    lines += 1
    cut_along(edit alone, stroke)
    made = stages(next)[sheet.cuts.size..]
    expect made[0] == alone and made.size + skipped.size == repeat.sides

    var sides_left = repeat.copies(line_cut(sheet, alone))
    for at in 1..made.size {
      repeated = line_cut(made[at - 1], made[at])
      expect sides_left.any(line => are_alike(line, repeated))
      sides_left.retain(line => not are_alike(line, repeated))
    }
  }
}
