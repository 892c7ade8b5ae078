import ./helpers/random_sheets { Style, random_sheet }
import ./helpers/samples { notch, path, sheet_with }
import ./layout { lay_out }
import ./plane { surrounds }

const thin_bands = [notch(30, 120, 60), notch(32, 118, 58), notch(34, 116, 56)]

test "the numbers of close bands stay on their own lines, and clear of each other" {
  [a, b, c] = on_cuts(sheet_with(thin_bands)) else panic("there are three cuts")
  expect a == Spot(75.0, 60.0) and b.y == 58.0 and c.y == 56.0
  expect a.distance(b) >= 8.0 and a.distance(c) >= 8.0 and b.distance(c) >= 8.0
}

test "each of a nest of bands has its number on it, clear of the other numbers" {
  (count, width, is_pointed) = (each(2..=8), each(1..=5), each(false, true))
  bands = List.filled_by(count, band => {
    (left, right, depth) = (10 + band * width, 140 - band * width, 70 - band * width)
    if is_pointed { path([(left, 0), (75, depth), (right, 0)]) } else { notch(left, right, depth) }
  })

  pieces = lay_out(sheet_with(each(bands, bands.reversed())))[1..]
  numbers = on_pieces(pieces)
  for at, piece in pieces {
    expect surrounds(sides_of(piece.corners), numbers[at])
    expect numbers[..at].all(other => other.distance(numbers[at]) >= 10.0)
  }
}

test "a piece's number is on that piece, whatever its shape" (style: Style, seed: u32) {
  pieces = lay_out(random_sheet(style, seed))
  for at, spot in on_pieces(pieces) { expect surrounds(sides_of(pieces[at].corners), spot) }
}

test "a number doesn't hide the tip of a point" {
  peak = sheet_with([path([(40, 0), (70, 40), (100, 0)])])
  expect on_cuts(peak)[0].distance(Spot(70.0, 40.0)) > 6.0
}

test "two flaps that swing opposite ways from one stretch of a cut have their hinge marked" {
  flaps = [50, 20].map(y => path([(50, 30), (60, y), (70, 30)]))
  marks = outer_hinges(sheet_with([notch(40, 100, 30)] + flaps))
  expect marks.any(mark => mark.has(flaps[0][0]) and mark.has(flaps[0][2]))
}

test "every hinge is marked from end to end, and nothing else is" (style: Style, seed: u32) {
  sheet = random_sheet(style, seed)
  (hinges, marks) = (sheet.cuts.map(cut => cut.hinge), outer_hinges(sheet))
  for hinge in hinges {
    expect marks.any(mark => mark.has(hinge.from) and mark.has(hinge.to))
  }

  expect marks.all(mark => hinges.has(mark))
}
