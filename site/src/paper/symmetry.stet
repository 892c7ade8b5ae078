// Makes one line on several sides of the sheet, by turning it about the middle.
import ./layout { center }
import ./plane { Spot }
import ./refusal { Refusal }
import ./scissors { Miss, cut_along }
import ./sheet { Sheet }

pub table Repeat | label: Str   | sides: Int {
  once           | "One side"   | 1
  opposite       | "Two sides"  | 2
  all_round      | "Four sides" | 4
}

// The line's copies, going clockwise. The line itself isn't among them.
pub fn Repeat.copies(self, stroke: [Spot]) -> List<List<Spot>> {
  List.filled_by(@sides - 1, at => turned(stroke, (at + 1) * 4 / @sides))
}

pub fn turned(stroke: [Spot], quarters: Int) -> List<Spot> {
  stroke.map(spot => {
    var offset = spot - center
    for _ in 0..quarters { offset = Spot(-offset.y, offset.x) }
    center + offset
  })
}

// Nothing is cut unless the line itself can be. Returns a reason for each copy that couldn't.
pub fn cut_repeated(edit sheet: Sheet, stroke: [Spot], repeat: Repeat) -> List<Refusal> fails Miss {
  claim if fails { identical(sheet, old sheet) }

  cut_along(edit sheet, stroke)
  var skipped = List<Refusal>()
  for line in repeat.copies(stroke) {
    cut_along(edit sheet, line) catch miss { skipped.push(miss.reason) }
  }

  skipped
}
