import ./layout { lay_out }
import ./samples { notch, path, sheet_with }

fn journeys(sheet: Sheet) -> List<Text> { lay_out(sheet)[1..].map(piece => journey(sheet, piece)) }

test "each side of the sheet is named" {
  sheet = sheet_with([
    path([(0, 0), (50, 10), (150, 0)]),
    path([(150, 0), (140, 50), (150, 150)]),
    path([(0, 150), (50, 140), (150, 150)]),
    path([(0, 0), (10, 50), (0, 150)]),
  ])
  expect journeys(sheet)
    == ["top", "right", "bottom", "left"].map(it => "flipped over the {it} edge")
}

test "flips that cancel are left out, and the rest are given in order" {
  from_flap = path([(50, 60), (60, 50), (70, 60)])
  sheet = sheet_with([notch(30, 120, 60), notch(45, 105, 45), notch(60, 90, 15), from_flap])
  expect journeys(sheet) == [
    "flipped over the top edge",
    "flipped back into place",
    "flipped over the top edge",
    "flipped over an edge of cut 1, then over the top edge",
  ]
}
