import ./helpers/samples { notch, path, sheet_with }

fn areas(sheet: Sheet) -> List<Int> {
  sheet.pieces.map(piece => double_area(piece) / (2 * units_per_mm * units_per_mm))
}

fn refusal_of(take sheet: Sheet, corners: [(Int, Int)]) -> Refusal? {
  sheet.cut(path(corners)) catch reason { return reason }
  none
}

test "a cut frees the same piece whichever way it's drawn" {
  sheet = sheet_with([notch(40, 100, 30)])
  expect areas(sheet) == [20_700, 1800]
  expect [sheet.cuts[0].hinge.from, sheet.cuts[0].hinge.to] == path([(40, 0), (100, 0)])
  expect sheet == sheet_with([notch(40, 100, 30).reversed()])
}

test "a cut may run from corner to corner, or start where another one ended" {
  expect areas(sheet_with([path([(0, 0), (40, 75), (0, 150)])])) == [19_500, 3000]
  teeth = [path([(0, 0), (10, 20), (20, 0)]), path([(20, 0), (30, 10), (40, 0)])]
  expect areas(sheet_with(teeth)) == [22_200, 200, 100]
}

test "a cut inside a piece hangs from that piece" {
  sheet = sheet_with([notch(40, 100, 30), notch(50, 90, 20), notch(60, 80, 10)])
  expect areas(sheet) == [20_700, 1000, 600, 200]
  expect sheet.cuts.map(cut => cut.holder) == [0, 1, 2]
}

test "a cut round a gap takes over that gap's flap, and no other" {
  sheet = sheet_with([notch(50, 90, 20), notch(110, 120, 10), notch(40, 100, 30)])
  expect areas(sheet) == [20_600, 800, 100, 1000]
  expect sheet.cuts.map(cut => cut.holder) == [3, 0, 0]
}

test "a cut with no single straight hinge is refused" {
  expect refusal_of(Sheet(), [(30, 0), (20, 20), (0, 30)]) == :two_edges
  expect refusal_of(Sheet(), [(30, 0), (40, 70), (30, 150)]) == :two_edges
  expect refusal_of(Sheet(), [(30, 0), (40, 20), (20, 20), (30, 0)]) == :two_edges
  expect refusal_of(Sheet(), [(30, 0), (60, 40), (30, 40), (60, 0)]) == :crosses_itself
  expect refusal_of(Sheet(), [(30, 0), (40, 20), (50, 0), (60, 20), (70, 0)]) == :leaves_paper
  expect refusal_of(Sheet(), [(30, 0), (60, 0)]) == :misses_paper
}

test "a cut may end at a point that's left of its edge, but only if its other end is on that edge" {
  sheet = sheet_with([path([(0, 0), (40, 20), (100, 0)])])
  expect refusal_of(sheet, [(0, 0), (40, 50), (120, 0)]) is none
  expect refusal_of(sheet, [(0, 0), (40, 50), (150, 50)]) == :two_edges
  expect refusal_of(sheet, [(0, 0), (30, 50), (40, 20)]) is none
  expect refusal_of(sheet, [(0, 0), (40, 50), (70, 10)]) == :two_edges
  expect refusal_of(sheet, [(0, 0), (120, 60), (20, 60), (120, 0)]) == :crosses_itself
}

test "two used-up edges that are in line are no hinge, if there was never an edge between them" {
  step = path([(20, 0), (20, 30), (50, 30), (50, 40), (80, 40), (80, 30), (110, 30), (110, 0)])
  (left, right) = (path([(20, 30), (35, 35), (50, 30)]), path([(80, 30), (95, 35), (110, 30)]))
  across = [(20, 30), (65, 90), (110, 30)]
  expect refusal_of(sheet_with([step]), across) is none
  expect refusal_of(sheet_with([step, left]), across) == :two_edges
  expect refusal_of(sheet_with([step, left, right]), across) == :two_edges

  // A hinge that was made while they had paper has joined them into one.
  expect refusal_of(sheet_with([step, path([(20, 30), (65, 70), (110, 30)])]), across) is none
}

test "two cuts that run on in line leave one edge, which stays a hinge when it's used up" {
  next_door = path([(100, 30), (130, 30), (100, 10)])
  sheet = sheet_with([notch(40, 100, 30), next_door, path([(40, 30), (60, 40), (80, 30)])])
  expect refusal_of(sheet, [(40, 30), (60, 70), (120, 30)]) is none
}

test "a cut from a used-up edge keeps the same limits" {
  var sheet = sheet_with([path([(0, 0), (10, 5), (150, 0)])])
  thin = [Point { x: 0, y: 0 }, Point { x: 200_000, y: 101_000 }, Point { x: side, y: 0 }]
  expect sheet.cut(thin) fails :too_small
}

test "a cut can't pass through a gap" {
  sheet = sheet_with([notch(50, 90, 40)])
  expect refusal_of(sheet, [(40, 0), (40, 30), (100, 30), (100, 0)]) == :leaves_paper
}

test "a hinge can't pass through the stem of a mushroom" {
  mushroom = path([(70, 0), (70, 20), (40, 20), (75, 70), (110, 20), (80, 20), (80, 0)])
  expect refusal_of(sheet_with([mushroom]), [(60, 20), (75, 40), (90, 20)]) == :blocked_hinge
}

test "a piece needs 4 square millimeters, and a hinge of 2" {
  expect refusal_of(Sheet(), [(30, 0), (31, 4), (32, 0)]) is none
  expect refusal_of(Sheet(), [(30, 0), (31, 3), (32, 0)]) == :too_small
  expect refusal_of(Sheet(), [(30, 0), (31, 40), (31, 0)]) == :too_small
}

test "a sheet holds 99 cuts" {
  nested = List.filled_by(70, i => notch(1 + i, 149 - i, 100 - i))
  teeth = List.filled_by(29, i => path([(5 * i, 150), (5 * i + 2, 140), (5 * i + 4, 150)]))
  expect refusal_of(sheet_with(nested + teeth), [(0, 110), (20, 120), (0, 130)]) == :sheet_full
}

test "a cut has at most 1,500 points" {
  for (size, is_cut) in [(1500, true), (1501, false)] {
    zigzag = List.filled_by(size - 2, i => Point { x: 1000 * (i + 1), y: 90_000 + i % 2 * 1000 })
    var sheet = Sheet()
    sheet.cut(path([(0, 0)]) + zigzag + path([(150, 0)])) catch :too_long {}
    expect (sheet.cuts.size == 1) == is_cut
  }
}

type Step = Int where 0 <= it <= 10

// On so coarse a grid, cuts often touch, overlap and share their ends.
test "every scrap is in exactly one piece" (
  cuts: List<(Bool, Step, Step, Step, Step, Step, Step)>,
) {
  var sheet = Sheet()
  for (is_on_left, start, x1, y1, x2, y2, end) in cuts {
    corners = [(start, 0), (x1, y1), (x2, y2), (end, 0)]
    scaled = corners.map(((x, y)) => if is_on_left { (y * 15, x * 15) } else { (x * 15, y * 15) })
    sheet.cut(path(scaled)) catch _ {}
  }

  for x in 7001..side by 199_999 {
    for y in 3001..side by 199_999 {
      windings = sheet.pieces.map(piece => winding(piece, Point { x, y }))
      expect windings.filter(turns => turns != 0) == [1]
    }
  }

  for piece in sheet.pieces {
    for at, edge in piece { expect edge.to == piece[(at + 1) % piece.size].from }
  }
}
