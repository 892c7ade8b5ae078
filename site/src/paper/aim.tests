import ./helpers/samples { notch, sheet_with, spots, whole_corners }
import ./layout { lay_out }

fn entered_by(sheet: Sheet, corners: [(Int, Int)]) -> List<(Int, Int)> {
  pieces = lay_out(sheet)
  hinge = entry_hinge(pieces, possible_hinges(sheet, pieces), spots(corners)) else return []
  whole_corners([hinge.from, hinge.to])
}

test "the hinge is the edge that the line came in by, wherever it has got to" {
  expect entered_by(Sheet(), [(50, -40), (50, 40), (149, 60)]) == [(0, 0), (150, 0)]
  expect entered_by(Sheet(), [(0, 0), (30, 30), (5, 90)]) == [(0, 0), (0, 150)]
  flap = sheet_with([notch(40, 100, 30)])
  expect entered_by(flap, [(60, -50), (60, -20)]) == [(40, -30), (100, -30)]
}

test "no hinge is guessed for a line that's off the paper, or began in the middle of it" {
  expect entered_by(Sheet(), [(50, -40), (50, -10)]).is_empty()
  expect entered_by(Sheet(), [(50, 40), (50, -10)]).is_empty()
}

test "a pin snaps to a slanted edge that's off the grid" {
  slope = [Line { from: Spot(0.0, 2.0), to: Spot(50.0, 52.0) }]
  expect whole_corners([snapped(slope, Spot(20.0, 21.0), true)]) == [(19, 21)]
  expect snapped(slope, Spot(31.0, 12.0), true) == Spot(30.0, 10.0)
  expect snapped(slope, Spot(31.0, 12.0), false) == Spot(31.0, 12.0)
}
