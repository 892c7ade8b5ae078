// Makes one cut on several sides of the sheet, by turning it about the middle.
import ./layout { center, last_cut }
import ./miss { Miss }
import ./plane { Line, Spot }
import ./refusal { Refusal }
import ./scissors { cut_along }
import ./sheet { Sheet }
import ./strokes { Stroke, sampled }

// A copy may be a millimeter off. The hair is for rounding, so that exactly 1 mm always counts.
const tolerance = 1.000001

pub table Repeat | label: Str   | sides: Int {
  once           | "One side"   | 1
  opposite       | "Two sides"  | 2
  all_round      | "Four sides" | 4
}

// The line's copies, going clockwise. The line itself isn't among them.
pub fn Repeat.copies(self, line: [Spot]) -> List<List<Spot>> {
  List.filled_by(@sides - 1, at => turned(line, (at + 1) * 4 / @sides))
}

pub fn turned(line: [Spot], quarters: Int) -> List<Spot> {
  line.map(spot => {
    var offset = spot - center
    for _ in 0..quarters { offset = Spot(-offset.y, offset.x) }
    center + offset
  })
}

// Nothing is cut unless the line itself can be. Returns a reason for each copy that couldn't.
pub fn cut_repeated(edit sheet: Sheet, stroke: Stroke, repeat: Repeat) -> List<Refusal> fails Miss {
  claim if fails { identical(sheet, old sheet) }
  claim if succeeds {
    sheet.cuts.size + result.size == old sheet.cuts.size + repeat.sides
  }

  cut_along(edit sheet, stroke)
  wanted = repeat.copies(last_cut(sheet))
  var skipped = List<Refusal>()
  for at, line in repeat.copies(stroke.spots) {
    invariant sheet.cuts.size + skipped.size == old sheet.cuts.size + 1 + at

    // The line as it was drawn gives the truest copy, unless its overshoot runs into other paper.
    cut_copy(edit sheet, stroke.along(line), wanted[at]) catch _ {
      cut_copy(edit sheet, stroke.along(wanted[at]), wanted[at]) catch miss {
        skipped.push(miss.reason)
      }
    }
  }

  skipped
}

fn cut_copy(edit sheet: Sheet, stroke: Stroke, wanted: [Spot]) fails Miss {
  claim if fails { identical(sheet, old sheet) } else { sheet.cuts.size == old sheet.cuts.size + 1 }
  claim if succeeds { are_same_cut(last_cut(sheet), wanted) }

  var tried = copy sheet
  cut_along(edit tried, stroke)
  if not are_same_cut(last_cut(tried), wanted) { fail Miss { reason: :different_cut } }
  sheet = tried
}

// A cut runs the way that its edge does, so on a flipped piece it's the other way round.
pub fn are_same_cut(a: [Spot], b: [Spot]) -> Bool {
  (share_ends(a, b) or share_ends(a, b.reversed())) and keeps_by(a, b) and keeps_by(b, a)
}

fn share_ends(a: [Spot], b: [Spot]) -> Bool {
  a[0].distance(b[0]) <= tolerance and a[a.size - 1].distance(b[b.size - 1]) <= tolerance
}

fn keeps_by(line: [Spot], other: [Spot]) -> Bool {
  steps = List.filled_by(other.size - 1, at => Line { from: other[at], to: other[at + 1] })
  sampled(line).all(spot => steps.any(step => step.distance(spot) <= tolerance))
}
