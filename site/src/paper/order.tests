import ./helpers/random_sheets { Style, random_sheet }
import ./helpers/samples { path }
import ./plane { Line, Spot, line_of, spot_of }
import ./sizes { depth_of, width_of }

// Where a cut goes doesn't depend on whether it could be made, so these needn't be on a sheet.
fn order_of(lines: [List<(Int, Int)>]) -> List<Int> {
  round_the_square(lines.map(line => {
    points = path(line)
    Cut { path: points, hinge: Edge { from: points[0], to: points[points.size - 1] }, holder: 0 }
  }))
}

test "the sides go top, right, bottom, left, and each is walked clockwise" {
  expect order_of([]) == []
  expect order_of([
    [(0, 20), (9, 25), (0, 30)],
    [(0, 80), (9, 85), (0, 90)],
    [(20, 150), (25, 140), (30, 150)],
    [(80, 150), (85, 140), (90, 150)],
    [(150, 80), (140, 85), (150, 90)],
    [(150, 20), (140, 25), (150, 30)],
    [(80, 0), (85, 9), (90, 0)],
    [(20, 0), (25, 9), (30, 0)],
  ]) == [8, 7, 6, 5, 4, 3, 2, 1]
}

test "a hinge's middle decides its side, and a tie goes to the first" {
  for (ends, nearest) in [
    ([(70, 75), (80, 75)], Side.top),
    ([(10, 20), (30, 20)], :top),
    ([(10, 21), (30, 21)], :left),
    ([(120, 20), (140, 20)], :top),
    ([(120, 130), (140, 130)], :right),
    ([(10, 130), (30, 130)], :bottom),
    ([(10, 0), (10, 60)], :left),
    ([(0, 40), (100, 40)], :top),
  ] {
    expect side_of(Edge { from: path(ends)[0], to: path(ends)[1] }) == nearest
  }
}

test "a cut is placed by the end that's met first, and not by its middle or its overhang" {
  expect order_of([[(50, 0), (5, 20), (60, 0)], [(140, 0), (90, 9), (40, 0)]]) == [2, 1]
}

test "of cuts that start together, the wider is first, then the deeper, and then the earlier" {
  expect order_of([
    [(40, 0), (50, 20), (80, 0)],
    [(40, 0), (70, 20), (80, 0)],
    [(40, 0), (60, 30), (80, 0)],
    [(40, 0), (60, 10), (90, 0)],
  ]) == [4, 3, 1, 2]
}

// A slow model of README.md's order for Renumber, in millimeters.
fn comes_before(a: Cut, b: Cut) -> Bool {
  for at, figure in figures_of(a) {
    other = figures_of(b)[at]
    if not figure.is_near(other, 1e-10) { return figure < other }
  }

  false
}

fn figures_of(cut: Cut) -> List<F64> {
  corners = [Spot(0.0, 0.0), Spot(150.0, 0.0), Spot(150.0, 150.0), Spot(0.0, 150.0)]
  sides = List.filled_by(4, at => Line { from: corners[at], to: corners[(at + 1) % 4] })
  var nearest = 0
  for at, line in sides {
    middle = line_of(cut.hinge).middle()
    if line.distance(middle) < sides[nearest].distance(middle) - 1e-10 { nearest = at }
  }

  shares = [cut.hinge.from, cut.hinge.to].map(end => sides[nearest].share(spot_of(end)))
  [F64(nearest), min(shares[0], shares[1]), -width_of(cut), -plain_depth(cut)]
}

// The page's Depth shares its formula with the order, so the model has its own.
fn plain_depth(cut: Cut) -> F64 {
  var depth = 0.0
  for spot in cut.path.map(spot_of) {
    depth = max(depth, line_of(cut.hinge).foot(spot).distance(spot))
  }

  depth
}

test "on random sheets, the order is the one that the page's own measures give" (
  style: Style,
  seed: u32,
) {
  cuts = random_sheet(style, seed).cuts
  var expected = List.filled_by(cuts.size, at => at + 1)
  expected.sort_with((a, b) => comes_before(cuts[a - 1], cuts[b - 1]))
  expect round_the_square(cuts) == expected
  expect cuts.all(cut => depth_of(cut).is_near(plain_depth(cut), 1e-10))
}
