import ./helpers/samples { path, sheet_with, spots }

const peak = path([(30, 0), (40, 40), (70, 0)])

fn sketched(cut: Cut, change: Change) -> List<Spot>? {
  (try stretch_for(cut, change)).sketch(cut).map(spot => spot.rounded(0.125))
}

test "each change moves the points as it should" {
  cut = sheet_with([peak]).cuts[0]
  expect sketched(cut, :slide(25.0)) == spots([(55, 0), (65, 40), (95, 0)])
  expect sketched(cut, :move_start(-20.0)) == spots([(10, 0), (25, 40), (70, 0)])
  expect sketched(cut, :move_end(-20.0)) == spots([(30, 0), (35, 40), (50, 0)])
  expect sketched(cut, :width(80.0)) == spots([(10, 0), (30, 40), (90, 0)])
  expect sketched(cut, :depth(10.0)) == spots([(30, 0), (40, 10), (70, 0)])
  expect sketched(cut, :mirror) == spots([(70, 0), (60, 40), (30, 0)])
}

test "a change can't flatten a cut or turn it inside out" {
  change = each(Change.move_start(40.0), :move_end(-45.0), :width(0.0), :depth(0.0), :depth(-10.0))
  expect stretch_for(sheet_with([peak]).cuts[0], change) is none
}

test "a cut on a slanted edge is measured along that edge and square to it" {
  cuts = [path([(30, 0), (90, 80), (90, 0)]), path([(45, 20), (40, 55), (75, 60)])]
  cut = sheet_with(cuts).cuts[1]
  expect width_of(cut).is_near(50.0, 1e-9) and depth_of(cut).is_near(25.0, 1e-9)
  expect sketched(cut, :slide(5.0)) == spots([(48, 24), (43, 59), (78, 64)])
  expect sketched(cut, :depth(50.0)) == spots([(45, 20), (20, 70), (75, 60)])
}

test "depth counts on both sides of the hinge's line" {
  gap = path([(60, 0), (60, 40), (140, 40), (140, 0)])
  hook = path([(60, 10), (50, 10), (50, 60), (120, 60), (120, 50), (55, 50), (60, 30)])
  expect depth_of(sheet_with([gap, hook]).cuts[1]) == 60.0
}

test "a size has to be a positive number" {
  expect Measure.width.change_to(each(" 12.5 ", "12,5")) == Change.width(12.5)
  expect Measure.depth.change_to("40") == Change.depth(40.0)
  expect ["", "0", "-10", "wide", "inf", "nan", "1e999"].all(
    it => Measure.depth.change_to(it) is none
  )
}
