// A design as it's saved, which is just its cuts. Reading one back makes each cut again, so saved
// text can never give a sheet that breaks the rules.
import json { Json }

import ./grid { Coordinate, Point }
import ./sheet { Sheet, max_cuts }

pub data Pattern { cuts: List<List<(Coordinate, Coordinate)>> } where cuts.size <= max_cuts
pub Pattern is Json

pub fn pattern_of(sheet: Sheet) -> Pattern {
  Pattern { cuts: sheet.cuts.map(cut => cut.path.map(point => (point.x, point.y))) }
}

// A cut that the sheet refuses is left out.
pub fn Pattern.cut_out(self) -> Sheet {
  var made = Sheet()
  for path in @cuts {
    made.cut(path.map(((x, y)) => Point { x, y })) catch _ { continue }
  }

  made
}

// The sheet as if one cut had never been made. Any cut that hinged on its edge goes with it.
pub fn without_cut(sheet: Sheet, number: Int) -> Sheet {
  var cuts = pattern_of(sheet).cuts
  _ = cuts.remove(number - 1)
  Pattern { cuts }.cut_out()
}

// The sheet as it was after each of its cuts, in order.
pub fn stages(sheet: Sheet) -> List<Sheet> {
  var made = Sheet(), found = List<Sheet>()
  for cut in sheet.cuts {
    made.cut(cut.path) catch _ { panic("each of these cuts has been made before") }
    found.push(made)
  }

  found
}
