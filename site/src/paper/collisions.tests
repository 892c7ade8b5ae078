import ./layout { lay_out }
import ./samples { notch, path, sheet_with }

test "nested bands and neighbors that touch don't collide" {
  slanted = [path([(0, 150), (40, 100), (30, 150)]), path([(30, 150), (70, 100), (60, 150)])]
  sheet = sheet_with([notch(30, 120, 60), notch(45, 105, 45), notch(60, 90, 15)] + slanted)
  expect collisions_among(lay_out(sheet)).is_empty()
}

test "a flap that just fills a gap doesn't collide, and a longer one does" {
  for (left, area) in [(20, 0.0), (10, 200.0)] {
    sideways = path([(40, 20), (left, 20), (left, 40), (40, 40)])
    found = collisions_among(lay_out(sheet_with([notch(40, 60, 60), sideways])))
    expect found.size == (if area > 0.0 { 1 } else { 0 })
    expect found.all(it => it == Collision { under: 0, over: 2, area })
  }
}

test "two flaps that swing into one gap collide with each other" {
  from_left = path([(50, 10), (20, 10), (20, 40), (50, 40)])
  from_right = path([(100, 30), (130, 30), (130, 50), (100, 50)])
  found = collisions_among(lay_out(sheet_with([notch(50, 100, 60), from_left, from_right])))
  expect found == [Collision { under: 2, over: 3, area: 100.0 }]
  expect found[0].sentence() == "Piece 3 collides with piece 2."
}
