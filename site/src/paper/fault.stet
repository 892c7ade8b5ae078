// Each reason for refusing to adjust a cut, with what a student is told about it.
import ./stretch { Measure }

// `cut` is the number of the cut that's at fault.
pub type Fault =
  | crosses(cut: Int, other: Int)
  | leaves_paper(cut: Int)
  | loses_hinge(cut: Int)
  | pulled_two_ways(cut: Int)
  | too_small(cut: Int)
  | too_long(cut: Int)
  | inside_out(cut: Int)
  | not_a_size(cut: Int, measure: Measure)

// The cuts to point at, while the reason is explained.
pub fn Fault.cuts(self) -> List<Int> {
  match self {
    :crosses(cut, other) => [cut, other]
    :leaves_paper(cut) | :loses_hinge(cut) | :pulled_two_ways(cut) => [cut]
    :too_small(cut) | :too_long(cut) | :inside_out(cut) => [cut]
    :not_a_size(_, _) => []
  }
}

pub fn Fault.title(self) -> Text {
  match self {
    :crosses(cut, other) =>
      "Cut {cut} would cross {if other == cut { "itself" } else { "cut {other}" }}."
    :leaves_paper(cut) => "Cut {cut} would leave the paper."
    :loses_hinge(cut) => "Cut {cut} would lose its straight hinge."
    :pulled_two_ways(cut) => "Cut {cut} would have to go two ways at once."
    :too_small(cut) => "Cut {cut} would leave a piece or a hinge too small to flip."
    :too_long(cut) => "Cut {cut} would be too long."
    :inside_out(cut) => "Cut {cut} would be flattened or turned inside out."
    :not_a_size(cut, measure) => "The {measure.label} of cut {cut} has to be a positive number."
  }
}

pub fn Fault.advice(self) -> Str {
  match self {
    :crosses(_, _) => "Cuts may share an end, but can't touch anywhere else."
    :leaves_paper(_) => "All but its two ends has to stay inside the square."
    :loses_hinge(_) => "Both of its ends have to be on one straight edge of 8 mm or more."
    :pulled_two_ways(_) => "It goes along with two of the twins, so change one side at a time."
    :too_small(_) => "A hinge needs 2 mm, and a piece needs 4 mm²."
    :too_long(_) => "A cut can be up to 5 m long."
    :inside_out(_) => "Its Width and Depth have to stay above zero."
    :not_a_size(_, _) => "Type it in millimeters, such as 40 or 12.5."
  }
}
