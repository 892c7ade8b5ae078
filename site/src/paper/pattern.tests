import ./samples { notch, path, sheet_with }

test "a sheet comes back from its saved text" {
  sheet = sheet_with([notch(45, 105, 45), notch(30, 120, 60), path([(0, 90), (9, 99), (0, 120)])])
  expect json.decode<Pattern>(json.encode(pattern_of(sheet))).cut_out() == sheet
}

test "saved text can't smuggle in a cut with no hinge, or a point that's off the sheet" {
  expect json.decode<Pattern>(`{"cuts":[[],[[0,900000],[800000,800000],[900000,0]]]}`).cut_out()
    == Sheet()
  expect json.try_decode<Pattern>(`{"cuts":[[[0,-1]]]}`) is none
}

test "removing a cut keeps the bands inside it, but not the flaps on its edge" {
  on_edge = path([(50, 60), (60, 80), (70, 60)])
  sheet = sheet_with([notch(30, 120, 60), notch(45, 105, 45), on_edge])
  expect without_cut(sheet, 1) == sheet_with([notch(45, 105, 45)])
  expect without_cut(sheet, 2) == sheet_with([notch(30, 120, 60), on_edge])
}
