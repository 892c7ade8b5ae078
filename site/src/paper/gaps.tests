import random

import ./helpers/random_sheets { Style, random_sheet, random_stroke }
import ./helpers/samples { line_through, notch, path, sheet_with, spots }
import ./layout { lay_out }
import ./miss { Miss }
import ./scissors { cut_along }
import ./sheet { Sheet }
import ./strokes { Stroke, steadied }
import ./symmetry { turned }

fn is_sent_to_flap(take sheet: Sheet, stroke: Stroke) -> Bool {
  cut_along(edit sheet, stroke) catch Miss { reason, .. } {
    return reason.title == "That line doesn't cut into the paper."
      and reason.advice.contains("flap")
  }

  false
}

// The last of the bands leaves a gap of 60 by 40 mm, in the square or in a flap.
fn nested(bands: Int, quarters: Int) -> Sheet {
  var sheet = Sheet()
  for at in 0..bands {
    (margin, side) = (5 * (bands - 1 - at), [1, -1][at % 2])
    (left, right, depth) = (45 - margin, 105 + margin, (40 + margin) * side)
    cut_along(
      edit sheet,
      Stroke.plain(turned(spots([(left, 0), (left, depth), (right, depth), (right, 0)]), quarters)),
    )
  }

  sheet
}

test "a band in any gap is sent to the flap, unless it overshoots by more than 4 mm" (seed: u32) {
  var rng = random.new(seed)
  (bands, quarters) = (1 + rng.below(4), rng.below(4))
  (left, right, depth) =
    (50.0 + 15.0 * rng.float(), 85.0 + 15.0 * rng.float(), 10.0 + 20.0 * rng.float())
  (start, end) = (rng.float() * 8.0 - 3.0, rng.float() * 8.0 - 3.0)
  side = if bands % 2 == 1 { 1.0 } else { -1.0 }
  corners = [(left, -start), (left, depth), (right, depth), (right, -end)]
  line = Stroke.plain(turned(corners.map(((x, y)) => Spot(x, y * side)), quarters))

  // The scissors' grain is a twentieth of a millimeter.
  if 4.0 < max(start, end) < 4.1 { return }
  expect is_sent_to_flap(nested(bands, quarters), line) == (max(start, end) <= 4.0)
}

test "a line in a gap may overshoot by a grain more than 4 mm, and no more" {
  (overshoot, is_sent) = each((4.04, true), (4.06, false))
  line = Stroke.plain([Spot(60.0, -overshoot), Spot(60.0, 60.0)])
  expect is_sent_to_flap(sheet_with([notch(30, 120, 60)]), line) == is_sent
}

test "a line that's sent to the flap is never on paper away from its ends, or out on the table" (
  style: Style,
  seed: u32,
) {
  sheet = random_sheet(style, seed, cuts: 6)
  outlines = lay_out(sheet).map(piece => sides_of(piece.corners))
  var rng = random.new(seed)
  for _ in 0..20 {
    // This is a line for the sheet as it was, so its paper may have flipped since.
    stroke = random_stroke(sheet_with(sheet.cuts[..rng.below(6)].map(cut => cut.path)), edit rng)
    expect not is_sent_to_flap(Sheet(), stroke)
    if not is_sent_to_flap(sheet, stroke) { continue }
    line = stroke.spots
    for spot in sampled(line) {
      is_by_end = min(spot.distance(line[0]), spot.distance(line[line.size - 1])) <= 4.05
      expect is_by_end or outlines.all(sides => depth_in(sides, spot) < 0.0)
    }
  }
}

test "a line may begin and end anywhere round a gap, or inside it" {
  sheet = sheet_with([notch(30, 120, 60)])
  line = spots(
    each(
      [(27, 30), (123, 30)],
      [(60, -4), (60, 64)],
      [(70, 30), (73, 32)],
      [(27, 20), (60, 30), (27, 40)],
    )
  )
  expect is_sent_to_flap(sheet, Stroke.plain(each(line, steadied(line))))
}

test "the gap that a door leaves in a flap counts, and the table round that flap doesn't" {
  sheet = sheet_with([notch(30, 120, 60), path([(30, 10), (70, 30), (30, 50)])])
  expect is_sent_to_flap(sheet, line_through([(28, -20), (50, -30), (28, -40)]))
  expect not is_sent_to_flap(sheet, line_through([(117, -20), (140, -30), (117, -40)]))
}

test "a line along a gap's edge, or a tiny door that starts in one, keeps its own reason" {
  sheet = sheet_with([notch(30, 120, 60)])
  expect not is_sent_to_flap(sheet, line_through(each([(40, 0), (110, 0)], [(40, 60), (110, 60)])))
  expect not is_sent_to_flap(sheet, line_through([(60, 2), (61, -2), (62, 2)]))
}
