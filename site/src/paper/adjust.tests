import ./collisions { collisions_among }
import ./helpers/samples { notch, path, sheet_with }
import ./layout { lay_out }

fn after(take sheet: Sheet, picked: Int, changes: [Change]) -> Sheet fails Fault {
  for change in changes { adjust(edit sheet, picked, change) }
  sheet
}

fn fault_for(sheet: Sheet, picked: Int, change: Change) -> Fault? {
  var tried = copy sheet
  adjust(edit tried, picked, change) catch fault {
    expect tried == sheet
    return fault
  }

  none
}

fn areas(sheet: Sheet) -> List<F64> { lay_out(sheet).map(piece => piece.area) }

fn peak(left: Int, right: Int, depth: Int) -> List<Point> {
  path([(left, 0), ((left + right) / 2, depth), (right, 0)])
}

test "a cut is slid, given a width and a depth, and stretched from one end" {
  slid = after(sheet_with([peak(30, 70, 40)]), 1, [:slide(25.0)])
  expect slid == sheet_with([peak(55, 95, 40)])
  sized = after(slid, 1, [:width(60.0), :depth(20.0)])
  expect sized == sheet_with([peak(45, 105, 20)])
  expect after(sized, 1, [:move_end(20.0)]) == sheet_with([peak(45, 125, 20)])
}

test "a fan is mirrored and made shallower as one drawing" {
  fan = sheet_with([peak(40, 110, 60), peak(40, 80, 15), peak(40, 100, 40)])
  mirrored = after(fan, 1, [:mirror])
  expect mirrored == sheet_with([peak(40, 110, 60), peak(70, 110, 15), peak(50, 110, 40)])
  shallow = after(after(mirrored, 1, [:depth(30.0)]), 3, [:depth(10.0)])
  expect areas(shallow) == [21_450.0, 750.0, 75.0, 225.0]
  expect fault_for(shallow, 3, :depth(40.0)) == Fault.crosses(3, 1)
}

test "a door goes along with the edge that it hinges on" {
  door = path([(60, 10), (100, 10), (100, 30), (60, 30)])
  slid = after(sheet_with([notch(30, 60, 40), door]), 1, [:slide(10.0)])
  expect slid.cuts[1].path == path([(70, 30), (110, 30), (110, 10), (70, 10)])
  expect collisions_among(lay_out(slid)).map(it => it.area) == [200.0]
  shallow = after(slid, 2, [:depth(30.0)])
  expect areas(shallow) == [20_700.0, 1200.0, 600.0]
    and collisions_among(lay_out(shallow)).is_empty()
  expect fault_for(shallow, 1, :slide(55.0)) == Fault.leaves_paper(2)
  expect fault_for(shallow, 1, :slide(50.0)) == Fault.leaves_paper(2)
}

test "a cut may end up beside another or past it, but not across it" {
  sheet = sheet_with([peak(20, 50, 30), peak(70, 100, 30)])
  expect fault_for(sheet, 1, :slide(each(35.0, 50.0))) == Fault.crosses(1, 2)
  expect fault_for(sheet, 2, :slide(-35.0)) == Fault.crosses(2, 1)
  expect after(sheet, 1, [:slide(20.0), :slide(70.0)])
    == sheet_with([peak(110, 140, 30), peak(70, 100, 30)])
}

test "a piece that's slid into a flap becomes its band, and flips outward when it's slid out" {
  sheet = sheet_with([peak(100, 120, 20), peak(20, 80, 60)])
  inside = after(sheet, 1, [:slide(-60.0)])
  expect areas(inside) == [20_700.0, 200.0, 1600.0] and lay_out(inside)[1].is_in_place()
  expect after(inside, 1, [:slide(60.0)]) == sheet
}

test "a door on a slanted edge stays on it through many changes" {
  drawn = sheet_with([path([(30, 0), (90, 80), (90, 0)]), path([(45, 20), (40, 55), (75, 60)])])
  expect after(drawn, 1, [:depth(60.0)]).cuts[1].path.map(point => (point.x, point.y))
    == [(900_000, 300_000), (800_000, 825_000), (1_500_000, 900_000)]
  expect after(drawn, 1, List.filled_by(40, at => Change.depth([37.0, 80.0][at % 2]))) == drawn
}

test "a size that's too small, too large or inside out is refused" {
  sheet = sheet_with([peak(20, 50, 30)])
  expect fault_for(sheet, 1, each(Change.width(1.0), :depth(0.2), :depth(1e-9)))
    == Fault.too_small(1)
  expect fault_for(sheet, 1, :width(2.0)) is none
  expect fault_for(sheet, 1, :move_end(-30.0)) == Fault.inside_out(1)
  for change in [Change.width(71.0), :width(1e308), :depth(150.0), :depth(1e308), :slide(-21.0)] {
    expect fault_for(sheet, 1, change) == Fault.leaves_paper(1)
  }
}

test "a band can't be squeezed to under 4 mm²" {
  sheet = sheet_with([peak(40, 80, 30), peak(40, 80, 20)])
  expect fault_for(sheet, 2, :depth(29.9)) == Fault.too_small(2)
}

test "a door can't slide off its edge, or be left on one of under 8 mm" {
  sheet = sheet_with([notch(30, 60, 40), path([(60, 10), (100, 20), (60, 30)])])
  expect fault_for(sheet, 2, :slide(-15.0)) == Fault.loses_hinge(2)
  expect fault_for(sheet, 1, :depth(7.9)) == Fault.loses_hinge(2)
  expect fault_for(sheet, 1, :depth(8.0)) is none
}

test "a cut can't be stretched to over 5 m" {
  teeth = List.filled_by(100, at => (20 + at, [40, 10][at % 2]))
  sheet = sheet_with([path([(20, 0)] + teeth + [(120, 0)])])
  expect fault_for(sheet, 1, :depth(65.0)) is none
  expect fault_for(sheet, 1, :depth(70.0)) == Fault.too_long(1)
}

test "a cut from a file that's on a short edge can still be moved" {
  sheet = sheet_with([notch(30, 60, 6), path([(60, 1), (70, 3), (60, 5)])])
  expect fault_for(sheet, 1, :slide(10.0)) is none
}
