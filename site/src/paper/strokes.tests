import ./helpers/samples { spots, whole_corners }

test "simplifying a sampled line gives its corners back" {
  corners = spots([(0, 0), (7, 30), (50, 30), (41, 2)])
  expect sampled(corners).size == 1 + 31 + 43 + 30
  expect whole_corners(simplified(sampled(corners), 0.05)) == whole_corners(corners)
}

test "steadying flattens a tremble, and keeps the ends" {
  shaky = List.filled_by(41, i => Spot(F64(i) * 0.8, F64(i % 2) * 0.4))
  steady = steadied(shaky)
  expect steady.first() == shaky.first() and steady.last() == shaky.last()
  expect steady[5..35].all(spot => spot.y.is_near(0.2, 1e-9))
}

test "a curve passes through its pins, and bulges between them" {
  pins = spots([(0, 0), (30, 40), (60, 0)])
  curve = Stroke.curve(pins).spots
  expect pins.all(pin => curve.any(spot => spot.distance(pin) < 1e-9))
  expect curve.all(spot => spot.y <= 40.0)
  expect length(pins) == 100.0 and length(curve) > 103.0
}

test "a line with no length is left alone" {
  stroke = spots(each([], [(3, 4)]))
  expect steadied(stroke) == stroke and curve_through(stroke + stroke) == stroke
}
