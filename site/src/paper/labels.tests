import ./layout { lay_out }
import ./plane { surrounds }
import ./samples { notch, path, sheet_with }
import ./sessions { Style, random_sheet }

const thin_bands = [notch(30, 120, 60), notch(32, 118, 58), notch(34, 116, 56)]

test "the numbers of close bands stay on their own lines, and clear of each other" {
  [a, b, c] = on_cuts(sheet_with(thin_bands)) else panic("there are three cuts")
  expect a == Spot(75.0, 60.0) and b.y == 58.0 and c.y == 56.0
  expect a.distance(b) >= 8.0 and a.distance(c) >= 8.0 and b.distance(c) >= 8.0
}

test "a thin band's number is on the band" {
  for piece in lay_out(sheet_with(thin_bands)) {
    expect surrounds(sides_of(piece.corners), inside(piece.corners))
  }
}

test "a number doesn't hide the tip of a point" {
  peak = sheet_with([path([(40, 0), (70, 40), (100, 0)])])
  expect on_cuts(peak)[0].distance(Spot(70.0, 40.0)) > 6.0
}

test "two flaps that swing opposite ways from one stretch of a cut have their hinge marked" {
  flaps = [50, 20].map(y => path([(50, 30), (60, y), (70, 30)]))
  marks = outer_hinges(sheet_with([notch(40, 100, 30)] + flaps))
  expect marks.any(mark => mark.has(flaps[0][0]) and mark.has(flaps[0][2]))
}

test "every hinge is marked from end to end, and nothing else is" (style: Style, seed: u32) {
  sheet = random_sheet(style, seed)
  (hinges, marks) = (sheet.cuts.map(cut => cut.hinge), outer_hinges(sheet))
  for hinge in hinges {
    expect marks.any(mark => mark.has(hinge.from) and mark.has(hinge.to))
  }

  expect marks.all(mark => hinges.has(mark))
}
