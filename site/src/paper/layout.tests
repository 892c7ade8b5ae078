import ./grid { Point }
import ./helpers/random_sheets { Style, random_sheet }
import ./helpers/samples { notch, path, sheet_with, whole_corners }

test "a piece flips outward over whichever side it was cut from" {
  pieces = lay_out(sheet_with([
    path([(40, 0), (50, 30), (80, 0)]),
    path([(150, 40), (130, 45), (150, 70)]),
    path([(40, 150), (50, 140), (80, 150)]),
    path([(0, 40), (25, 45), (0, 70)]),
  ]))
  expect whole_corners(pieces[1].corners) == [(40, 0), (50, -30), (80, 0)]
  expect whole_corners(pieces[2].corners) == [(150, 40), (150, 70), (170, 45)]
  expect whole_corners(pieces[3].corners) == [(40, 150), (50, 160), (80, 150)]
  expect whole_corners(pieces[4].corners) == [(-25, 45), (0, 40), (0, 70)]
  expect extent(pieces) == 105.0
}

test "nested bands alternate, in whatever order they're cut" {
  (outer, middle, inner) = (notch(30, 120, 60), notch(45, 105, 45), notch(60, 90, 15))
  cuts = each([outer, middle, inner], [inner, middle, outer], [inner, outer, middle])
  pieces = lay_out(sheet_with(cuts)).sorted_by(piece => -piece.area)
  expect pieces.map(piece => piece.area) == [17_100.0, 2700.0, 2250.0, 450.0]
  expect pieces.map(piece => piece.is_in_place()) == [true, false, true, false]
  expect percent_flipped(pieces) == 14
}

test "a piece that's cut from a flap's slanted edge swings over that edge" {
  peak = path([(20, 0), (70, 50), (120, 0)])
  piece = lay_out(sheet_with([peak, path([(30, 10), (50, 10), (50, 30)])]))[2]
  expect whole_corners(piece.corners) == [(30, -30), (30, -10), (50, -30)]
  expect not piece.is_in_place()
  expect piece.to_home(Spot(30.0, -30.0)).distance(Spot(50.0, 10.0)) < 1e-9
}

test "a door starts shut, stands on its hinge halfway, and ends flat" {
  [square, flap] = lay_out(sheet_with([path([(40, 0), (60, 30), (80, 0)])])) else panic("one cut")
  expect whole_corners(flap.corners_during(1, 0.0)) == [(40, 0), (60, 30), (80, 0)]
  expect whole_corners(flap.corners_during(1, 0.5)) == [(40, 0), (60, 0), (80, 0)]
  expect whole_corners(flap.corners_during(1, 1.0)) == [(40, 0), (60, -30), (80, 0)]
  expect square.corners_during(1, 0.5) == square.corners
}

// Twice the triangle's area. Its sign says which side of the line from `a` to `b` has `c`.
fn side_of(a: Spot, b: Spot, c: Spot) -> F64 {
  (b.x - a.x) * (c.y - a.y) - (b.y - a.y) * (c.x - a.x)
}

// A mirror image is as far from each end of the hinge as the original is, and on its other side.
test "each piece is the mirror image of the gap that it left in its holder" (
  style: Style,
  seed: u32,
) {
  sheet = random_sheet(style, seed)
  pieces = lay_out(sheet)
  expect pieces[0].corners == sheet.pieces[0].map(edge => spot_of(edge.from))
  for at, cut in sheet.cuts {
    (piece, holder) = (pieces[at + 1], pieces[cut.holder])
    (from, to) = (holder.to_table(spot_of(cut.hinge.from)), holder.to_table(spot_of(cut.hinge.to)))
    expect piece.corners.size == sheet.pieces[at + 1].size
    for corner, edge in sheet.pieces[at + 1] {
      home = spot_of(edge.from)
      (shut, open) = (holder.to_table(home), piece.corners[corner])
      expect [from, to].all(end => open.distance(end).is_near(shut.distance(end), 1e-6))
      expect side_of(from, to, open).is_near(-side_of(from, to, shut), 1e-6)
      expect piece.to_table(home) == open and piece.to_home(open).distance(home) < 1e-6
    }
  }
}

test "the newest door swings from its gap to where it lands, with all that it holds" (
  style: Style,
  seed: u32,
) {
  sheet = random_sheet(style, seed)
  (pieces, newest) = (lay_out(sheet), sheet.cuts.size)
  earlier = lay_out(sheet_with(sheet.cuts[..newest - 1].map(cut => cut.path)))
  for piece in pieces {
    was = earlier[if piece.number == newest { sheet.cuts[newest - 1].holder } else { piece.number }]
    (shut, flat) = (piece.corners_during(newest, 0.0), piece.corners_during(newest, 1.0))
    for at, home in piece.home {
      expect shut[at].distance(was.to_table(home)) < 1e-6
      expect flat[at].distance(piece.corners[at]) < 1e-6
    }
  }
}

test "even a sliver counts as flipped" {
  sliver =
    path([(0, 0)]) + [Point { x: 75 * units_per_mm, y: units_per_mm / 10 }] + path([(150, 0)])
  expect not lay_out(sheet_with([sliver]))[1].is_in_place()
}
