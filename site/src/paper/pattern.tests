import ./grid { edges_along }
import ./helpers/random_sheets { Style, random_sheet }
import ./helpers/samples { notch, path, sheet_with }
import ./outline { square }

test "a sheet comes back from its saved text" {
  sheet = sheet_with([notch(45, 105, 45), notch(30, 120, 60), path([(0, 90), (9, 99), (0, 120)])])
  expect json.decode<Pattern>(json.encode(pattern_of(sheet))).cut_out() == sheet
}

test "saved text can't smuggle in a cut with no hinge, or a point that's off the sheet" {
  expect json.decode<Pattern>(`{"cuts":[[],[[0,900000],[800000,800000],[900000,0]]]}`).cut_out()
    == Sheet()
  expect json.try_decode<Pattern>(`{"cuts":[[[0,-1]]]}`) is none
}

test "removing a cut keeps the bands inside it, but not the flaps on its edge" {
  on_edge = path([(50, 60), (60, 80), (70, 60)])
  sheet = sheet_with([notch(30, 120, 60), notch(45, 105, 45), on_edge])
  expect without_cut(sheet, 1) == sheet_with([notch(45, 105, 45)])
  expect without_cut(sheet, 2) == sheet_with([notch(30, 120, 60), on_edge])
}

test "removing a band keeps the others that share its ends" {
  bands = [20, 60, 40].map(depth => path([(0, 0), (75, depth), (150, 0)]))
  removed = each(0..3)
  expect without_cut(sheet_with(bands), removed + 1)
    == sheet_with(bands[..removed] + bands[removed + 1..])
}

// The cuts that still have an edge under each end of their hinge, once one cut has gone.
fn survivors(sheet: Sheet, removed: Int) -> List<List<Point>> {
  var edges = square(), paths = List<List<Point>>()
  for at, cut in sheet.cuts {
    in_line = edges.filter(edge => cut.hinge.turn(edge.from) == 0 and cut.hinge.turn(edge.to) == 0)
    is_held = [cut.hinge.from, cut.hinge.to].all(end => in_line.any(edge => edge.has(end)))
    if at + 1 == removed or not is_held { continue }
    paths.push(cut.path)
    edges += edges_along(cut.path)
  }

  paths
}

test "removing any cut takes just the cuts that lose their hinge" (style: Style, seed: u32) {
  sheet = random_sheet(style, seed)
  for number in 1..=sheet.cuts.size {
    expect without_cut(sheet, number) == sheet_with(survivors(sheet, number))
  }
}

test "a replay passes through each earlier sheet, and ends at this one" (style: Style, seed: u32) {
  sheet = random_sheet(style, seed)
  paths = sheet.cuts.map(cut => cut.path)
  expect stages(sheet) == List.filled_by(paths.size, at => sheet_with(paths[..at + 1]))
  expect stages(sheet).last() == sheet
}
