import ./examples
import ./helpers/random_sheets { Style, random_sheet }
import ./helpers/samples { notch, path, sheet_with }
import ./layout { lay_out }
import ./pattern { pattern_of }

// The cuts' old numbers in their new order, once it's checked that nothing else has changed.
fn new_order(sheet: Sheet) -> List<Int> {
  Renumbered { sheet: now, old_numbers } = renumbered(sheet)
  expect old_numbers.sorted() == List.filled_by(sheet.pieces.size, number => number)
  expect now == sheet_with(old_numbers[1..].map(number => sheet.cuts[number - 1].path))
  expect pattern_of(now).cut_out() == now
  before = lay_out(sheet)
  for piece in lay_out(now) {
    was = before[old_numbers[piece.number]]
    expect piece.area == was.area
    expect piece.corners.sorted_by(it => (it.x, it.y)) == was.corners.sorted_by(it => (it.x, it.y))
  }

  again = renumbered(now)
  expect again.sheet == now and again.changed() == 0
  old_numbers[1..]
}

test "a whole sheet, and one that's in order, keep their numbers" {
  expect new_order(Sheet()) == []
  expect new_order(sheet_with([notch(10, 20, 10), notch(30, 50, 20)])) == [1, 2]
}

test "only the cuts whose numbers differ are counted" {
  sheet = sheet_with([notch(70, 80, 10), notch(40, 50, 10), notch(10, 20, 10)])
  expect new_order(sheet) == [3, 2, 1] and renumbered(sheet).changed() == 2
}

test "bands that were cut from the inside out are numbered from the outside in" {
  bands = [20, 40, 60].map(depth => path([(0, 0), (75, depth), (150, 0)]))
  expect new_order(sheet_with(bands)) == [3, 2, 1]
}

test "a door waits for the edge that it hinges on, and no longer" {
  gap = path([(40, 0), (20, 60), (80, 60), (80, 0)])
  door = path([(35, 15), (20, 20), (30, 30)])
  sheet = sheet_with([notch(100, 120, 10), gap, door, notch(5, 15, 10)])
  expect round_the_square(sheet.cuts) == [4, 3, 2, 1]
  expect new_order(sheet) == [4, 2, 3, 1]
}

test "a door that's nearest to another side waits for its edge, as does a door on that door" {
  gap = path([(90, 150), (90, 30), (60, 30), (60, 150)])
  (door, tab) = ([(85, 30), (85, 20), (65, 20), (65, 30)], [(70, 20), (75, 10), (80, 20)])
  left = path([(0, 100), (20, 110), (0, 120)])
  sheet = sheet_with([left, gap, path(door), path(tab), notch(120, 130, 10)])
  expect round_the_square(sheet.cuts) == [3, 4, 5, 2, 1]
  expect new_order(sheet) == [5, 2, 3, 4, 1]
}

test "a band waits for a cut across two edges, if it would use up that cut's end" {
  gap = path([(20, 0), (20, 80), (50, 80), (50, 90), (100, 90), (100, 80), (130, 80), (130, 0)])
  across = path([(20, 80), (75, 140), (130, 80)])
  band = path([(110, 80), (115, 85), (130, 80)])
  expect not can_cut([gap, band, across])
  sheet = sheet_with([gap, across, band, notch(135, 145, 5), notch(5, 15, 5)])
  expect round_the_square(sheet.cuts) == [5, 1, 4, 3, 2]
  expect new_order(sheet) == [5, 1, 4, 2, 3]

  // A band that leaves some of the edge there needn't wait.
  expect new_order(sheet_with([gap, across, path([(110, 80), (115, 85), (125, 80)])])) == [1, 3, 2]
}

test "two doors keep their order, if the other one would move a flap" {
  gap = path([(10, 0), (10, 50), (25, 50), (25, 80), (40, 80), (40, 60), (30, 60), (30, 0)])
  flap = path([(40, 60), (50, 60), (50, 40), (90, 40), (90, 50), (70, 50), (70, 70), (40, 70)])
  large = path([(15, 50), (15, 100), (80, 100), (80, 50)])
  small = path([(35, 60), (40, 55), (45, 60)])

  // Once the small door has carried off an end of the flap's hinge, the large one takes the flap.
  expect sheet_with([gap, flap, small, large]).cuts[1].holder == 4
  sheet = sheet_with([gap, flap, large, small, notch(120, 130, 5)])
  expect sheet.cuts[1].holder == 0 and round_the_square(sheet.cuts) == [1, 5, 2, 4, 3]
  expect new_order(sheet) == [1, 5, 2, 3, 4]
}

test "each example keeps its design" {
  for example in examples.all { _ = new_order(example.pattern.cut_out()) }
}

fn can_cut(paths: [List<Point>]) -> Bool {
  var sheet = Sheet()
  for line in paths {
    sheet.cut(line) catch _ { return false }
  }

  true
}

// A slow model. Of the cuts that could come next and still leave the others to be cut, it takes
// the first round the square.
fn best_order(cuts: [Cut]) -> List<Int> {
  var order = List<Int>()
  aim = round_the_square(cuts)
  for _ in cuts {
    next = aim.first_where(number => {
      rest = aim.sorted().filter(other => other != number and not order.has(other))
      not order.has(number) and can_cut((order + [number] + rest).map(it => cuts[it - 1].path))
    })

    order.push(next else panic("the present order can be cut"))
  }

  order
}

test "on random sheets, the design stays, and no cut waits longer than it has to" (
  style: Style,
  seed: u32,
) {
  sheet = random_sheet(style, seed, cuts: 10)
  expect new_order(sheet) == best_order(sheet.cuts)
}
