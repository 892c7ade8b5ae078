// Finds the cuts that Repeat changes along with the picked one.
import ./plane { Spot, spot_of }
import ./sheet { Cut }
import ./stretch { Change }
import ./symmetry { Repeat, are_same_cut }

// `is_reversed` is true if its hinge runs the other way from the picked cut's, once that's turned.
pub data Twin { number: Int, is_reversed: Bool = false }

// The twins on each of Repeat's other sides, going clockwise.
pub fn twins_by_side(cuts: [Cut], picked: Int, repeat: Repeat) -> List<List<Twin>> {
  repeat.copies(cuts[picked - 1].path.map(spot_of)).map(wanted => {
    var twins = List<Twin>()
    for at, cut in cuts {
      line = cut.path.map(spot_of)
      if are_same_cut(line, wanted) {
        twins.push(Twin { number: at + 1, is_reversed: run_of(line).dot(run_of(wanted)) < 0.0 })
      }
    }

    twins
  })
}

fn run_of(line: [Spot]) -> Spot { line[line.size - 1] - line[0] }

// The same change, as it's measured along this twin's hinge.
pub fn Twin.version_of(self, change: Change) -> Change {
  if not @is_reversed { return change }
  match change {
    :slide(by) => :slide(-by)
    :move_start(by) => :move_end(-by)
    :move_end(by) => :move_start(-by)
    else => change
  }
}
