import ./adjust { adjust }
import ./examples
import ./fault { Fault }
import ./grid { Point }
import ./helpers/samples { all_round, notch, path, sheet_with, turn }
import ./layout { lay_out }

const lopsided = path([(50, 0), (60, 30), (100, 0)])

test "each twin gets the same change, turned" {
  change =
    each(Change.slide(5.0), :move_start(-10.0), :move_end(5.0), :width(33.0), :depth(41.0), :mirror)
  var alone = sheet_with([lopsided]), sheet = sheet_with(all_round(lopsided))
  adjust(edit alone, 1, change)
  expect adjust(edit sheet, each(1, 4), change, repeat: :all_round).sides_without_twin == 0
  expect sheet == sheet_with(all_round(alone.cuts[0].path))
}

test "only Repeat's own sides are changed, and those with no twin are counted" {
  cuts = [lopsided, turn(lopsided, 1), turn(notch(50, 100, 30), 2)]
  (repeat, moved, without) = each((Repeat.once, 1, 0), (:opposite, 1, 1), (:all_round, 2, 2))
  var sheet = sheet_with(cuts)
  report = adjust(edit sheet, 1, :depth(20.0), repeat: repeat)
  expect report.moved == [1, 2][..moved] and report.sides_without_twin == without
  expect sheet.cuts[moved..] == sheet_with(cuts).cuts[moved..]
}

test "a twin may be 1 mm off, and no more" {
  for (depth, count) in [(620_000, 1), (622_000, 0)] {
    other = notch(50, 100, 30).map(point => Point { ..point, y: point.y.sign() * depth })
    cuts = sheet_with([notch(50, 100, 30), turn(other, 2)]).cuts
    expect twins_by_side(cuts, 1, :opposite)[0].size == count
  }
}

test "a mirror image is no twin" {
  cuts = sheet_with([lopsided, turn(path([(50, 0), (90, 30), (100, 0)]), 2)]).cuts
  expect twins_by_side(cuts, 1, :opposite) == [[]]
}

test "a twin takes along its own bands, and if it's refused then so is the whole change" {
  band = turn(path([(60, 0), (65, 10), (80, 0)]), 2)
  var sheet = sheet_with([lopsided, turn(lopsided, 2), band, turn(notch(110, 120, 10), 2)])
  expect adjust(edit sheet, 1, :slide(10.0), repeat: :opposite).moved.sorted() == [1, 2, 3]
  was = copy sheet
  expect adjust(edit sheet, 1, :slide(5.0), repeat: :opposite) fails Fault.crosses(2, 4)
  expect sheet == was
}

test "twins that would cross where they end up are refused, and not where one has yet to move" {
  var sheet = sheet_with(all_round(path([(50, 0), (75, 30), (100, 0)])))
  expect adjust(edit sheet, 1, :depth(80.0), repeat: :all_round) fails Fault.crosses(_, _)
  var pair = sheet_with([notch(40, 70, 100), turn(notch(40, 70, 100), 2)])
  adjust(edit pair, 1, :slide(40.0), repeat: :opposite)
  expect pair == sheet_with([notch(80, 110, 100), turn(notch(80, 110, 100), 2)])
}

test "two twins on one side, one inside the other, are changed as one drawing" {
  inner = path([(51, 0), (75, 29), (99, 0)])
  var sheet = sheet_with([path([(50, 0), (75, 30), (100, 0)]), turn(inner, 2)])
  sheet.cut(turn(sheet.cuts[0].path, 2))
  adjust(edit sheet, 1, :depth(60.0), repeat: :opposite)
  expect sheet.cuts[1].path == turn(path([(51, 0), (75, 58), (99, 0)]), 2)
}

test "a sliver's twin may be on the other side of its edge, and still slides the same way" {
  gaps = [notch(30, 120, 40), turn(notch(30, 120, 40), 2)]
  slivers = [8000, -8000].map(
    off => path([(50, 40)]) + [Point { x: 1_500_000, y: 800_000 + off }] + path([(100, 40)])
  )
  var sheet = sheet_with(gaps + [slivers[0], turn(slivers[1], 2)])
  adjust(edit sheet, 3, :move_end(10.0), repeat: :opposite)
  expect sheet.cuts[3].hinge.to == turn(path([(50, 40)]), 2)[0]
  expect sheet.cuts[3].hinge.from == turn([sheet.cuts[2].hinge.to], 2)[0]
}

test "a door that hinges on two twins can't follow both" {
  wing = path([(60, 40), (40, 40), (40, 110), (60, 110)])
  door = path([(50, 110), (75, 130), (100, 110)])
  var sheet = sheet_with([notch(60, 90, 110), wing, turn(wing, 2), door])
  expect adjust(edit sheet, 2, :depth(30.0), repeat: :opposite) fails Fault.pulled_two_ways(4)
}

test "Lotus's four petals get shallower with their bands" {
  lotus = examples.all[1].pattern.cut_out()
  var sheet = copy lotus
  expect adjust(edit sheet, 1, :depth(40.0), repeat: :all_round).moved.size == 16
  for at, cut in sheet.cuts { expect (cut == lotus.cuts[at]) == (at % 6 >= 4) }
  pieces = lay_out(sheet)
  expect pieces[0].area.is_near(13_435.0, 5.0) and pieces[1].area.is_near(636.0, 1.0)
}
