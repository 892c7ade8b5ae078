import ./helpers/random_sheets { Style, random_sheet }
import ./helpers/samples { notch, path, sheet_with }

fn group_of(paths: [List<Point>], picked: Int) -> List<Int> {
  going_along(sheet_with(paths).cuts, picked).sorted()
}

test "the bands inside a cut go along, whether they were made before or after it" {
  middle = path([(30, 0), (40, 30), (100, 30), (100, 0)])
  bands = [notch(60, 90, 10), notch(30, 120, 60), middle, notch(130, 140, 10)]
  expect group_of(bands, 1) == [1] and group_of(bands, 2) == [1, 2, 3]
  expect group_of(bands, 3) == [1, 3] and group_of(bands, 4) == [4]
}

test "the doors on both sides of a cut's edges go along, with whatever those take along" {
  cuts = [
    notch(40, 80, 60),
    path([(80, 20), (100, 30), (80, 40)]),
    path([(80, 10), (120, 10), (120, 50), (80, 50)]),
    path([(120, 20), (130, 30), (120, 40)]),
    path([(40, 20), (50, 30), (40, 40)]),
    path([(10, 0), (20, 20), (40, 0)]),
  ]
  expect group_of(cuts, 1) == [1, 2, 3, 4, 5]
  expect group_of(cuts, 3) == [2, 3, 4] and group_of(cuts, 6) == [6]
}

test "a door whose hinge is on the edges of two cuts goes along with either" {
  beside = path([(60, 10), (90, 10), (90, 40), (60, 40)])
  cuts = [notch(30, 60, 40), beside, path([(40, 40), (60, 70), (80, 40)])]
  expect group_of(cuts, 1) == [1, 2, 3] and group_of(cuts, 2) == [2, 3]
}

test "a cut doesn't take along the one that it hinges on, though part of that is inside it" {
  arch = path([(30, 0), (30, 40), (50, 40), (50, 20), (70, 20), (70, 40), (90, 40), (90, 0)])
  door = path([(each(40, 50), 40), (40, 10), (80, 10), (70, 40)])
  expect group_of([arch, door], 2) == [2] and group_of([arch, door], 1) == [1, 2]
}

test "a hinge that only ends where an edge in line with it begins isn't on that edge" {
  below = path([(60, 40), (60, 60), (40, 40)])
  beside = path([(60, 10), (80, 20), (60, 40)])
  expect group_of([notch(30, 60, 40), below, beside], 2) == [2]
}

test "a cut is inside another just if all of its points are" (style: Style, seed: u32) {
  cuts = random_sheet(style, seed).cuts
  for at, outer in cuts {
    ring = edges_along(outer.path + [outer.hinge.from])
    for cut in cuts[..at] + cuts[at + 1..] {
      expect is_inside(cut, outer) == cut.path.all(point => is_within(point, ring))
    }
  }
}
