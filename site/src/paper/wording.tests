import ./helpers/random_sheets { Style, random_sheet }
import ./helpers/samples { notch, path, sheet_with }
import ./layout { lay_out }

fn journeys(sheet: Sheet) -> List<Text> { lay_out(sheet)[1..].map(piece => journey(sheet, piece)) }

test "each side of the sheet is named" {
  sheet = sheet_with([
    path([(0, 0), (50, 10), (150, 0)]),
    path([(150, 0), (140, 50), (150, 150)]),
    path([(0, 150), (50, 140), (150, 150)]),
    path([(0, 0), (10, 50), (0, 150)]),
  ])
  expect journeys(sheet)
    == ["top", "right", "bottom", "left"].map(it => "flipped over the {it} edge")
}

test "flips that cancel are left out, and the rest are given in order" {
  from_flap = path([(50, 60), (60, 50), (70, 60)])
  sheet = sheet_with([notch(30, 120, 60), notch(45, 105, 45), notch(60, 90, 15), from_flap])
  expect journeys(sheet) == [
    "flipped over the top edge",
    "flipped back into place",
    "flipped over the top edge",
    "flipped over an edge of cut 1, then over the top edge",
  ]
}

test "an inner hinge is named for its own cut, and not for another that's in line with it" {
  sheet =
    sheet_with([notch(10, 50, 30), notch(80, 120, 30), path([(90, 30), (100, 50), (110, 30)])])
  expect journeys(sheet)[2] == "flipped over an edge of cut 2"
}

test "an inner hinge isn't named for a cut whose edge only ends where the hinge begins" {
  next_door = path([(100, 30), (130, 30), (100, 10)])
  sheet = sheet_with([notch(40, 100, 30), next_door, path([(100, 30), (110, 50), (120, 30)])])
  expect journeys(sheet)[2] == "flipped over an edge of cut 2"
}

test "a piece's route agrees with whether it's in place" (style: Style, seed: u32) {
  sheet = random_sheet(style, seed)
  for piece in lay_out(sheet) {
    flips = route(sheet, piece).split_text("over ").list().size - 1
    if flips == 0 { expect piece.is_in_place() }

    // An odd number of flips leaves a piece face down.
    if flips % 2 == 1 { expect not piece.is_in_place() }
  }
}

test "a hinge that lies along one edge of a cut is named for that cut" (style: Style, seed: u32) {
  sheet = random_sheet(style, seed)
  for at, cut in sheet.cuts {
    for edge in edges_along(cut.path) {
      for later in sheet.cuts.filter(it => edge.has(it.hinge.from) and edge.has(it.hinge.to)) {
        expect hinge_name(sheet, later.hinge) == "an edge of cut {at + 1}"
      }
    }
  }
}
