import ./layout { lay_out }
import ./samples { notch, sheet_with, spots }

test "a copy cuts whatever its line crosses, even if that's only the line's overshoot" {
  var sheet = sheet_with([notch(30, 120, 60)])
  on_flap = spots([(42, 3), (50, 0), (50, -20), (80, -20), (80, 0)])
  expect cut_repeated(edit sheet, on_flap, :opposite).is_empty()
  expect lay_out(sheet)[2..].map(piece => piece.area.round()) == [600.0, 12.0]
}
