import ./samples { notch, path, sheet_with, whole_corners }

test "a piece flips outward over whichever side it was cut from" {
  pieces = lay_out(sheet_with([
    path([(40, 0), (50, 30), (80, 0)]),
    path([(150, 40), (130, 45), (150, 70)]),
    path([(40, 150), (50, 140), (80, 150)]),
    path([(0, 40), (25, 45), (0, 70)]),
  ]))
  expect whole_corners(pieces[1].corners) == [(40, 0), (50, -30), (80, 0)]
  expect whole_corners(pieces[2].corners) == [(150, 40), (150, 70), (170, 45)]
  expect whole_corners(pieces[3].corners) == [(40, 150), (50, 160), (80, 150)]
  expect whole_corners(pieces[4].corners) == [(-25, 45), (0, 40), (0, 70)]
  expect extent(pieces) == 105.0
}

test "nested bands alternate, in whatever order they're cut" {
  (outer, middle, inner) = (notch(30, 120, 60), notch(45, 105, 45), notch(60, 90, 15))
  cuts = each([outer, middle, inner], [inner, middle, outer], [inner, outer, middle])
  pieces = lay_out(sheet_with(cuts)).sorted_by(piece => -piece.area)
  expect pieces.map(piece => piece.area) == [17_100.0, 2700.0, 2250.0, 450.0]
  expect pieces.map(piece => piece.is_in_place()) == [true, false, true, false]
  expect percent_flipped(pieces) == 14
}

test "a piece that's cut from a flap's slanted edge swings over that edge" {
  peak = path([(20, 0), (70, 50), (120, 0)])
  piece = lay_out(sheet_with([peak, path([(30, 10), (50, 10), (50, 30)])]))[2]
  expect whole_corners(piece.corners) == [(30, -30), (30, -10), (50, -30)]
  expect not piece.is_in_place()
  expect piece.to_home(Spot(30.0, -30.0)).distance(Spot(50.0, 10.0)) < 1e-9
}

test "a door starts shut, stands on its hinge halfway, and ends flat" {
  [square, flap] = lay_out(sheet_with([path([(40, 0), (60, 30), (80, 0)])])) else panic("one cut")
  expect whole_corners(flap.corners_during(1, 0.0)) == [(40, 0), (60, 30), (80, 0)]
  expect whole_corners(flap.corners_during(1, 0.5)) == [(40, 0), (60, 0), (80, 0)]
  expect whole_corners(flap.corners_during(1, 1.0)) == [(40, 0), (60, -30), (80, 0)]
  expect square.corners_during(1, 0.5) == square.corners
}
