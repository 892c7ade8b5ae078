// The order round the square that Renumber aims for. It looks only at the lines on the uncut sheet,
// and works in whole numbers so that ties are exact.
import ./grid { Edge, Point, side }
import ./sheet { Cut }
import ./sizes { depth_times_width }

type Side = top | right | bottom | left

// The numbers of the cuts, in that order.
pub fn round_the_square(cuts: [Cut]) -> List<Int> {
  places = cuts.map(place_of)
  List.filled_by(cuts.size, at => at + 1).sorted_by(number => (places[number - 1], number))
}

pub fn is_in_order(cuts: [Cut]) -> Bool {
  numbers = round_the_square(cuts)
  numbers == numbers.sorted()
}

// The side, how far along it the first end is, and then the Width and Depth, greatest first.
fn place_of(cut: Cut) -> (Int, Int, Int, Int) {
  hinge = cut.hinge
  nearest = side_of(hinge)
  start = min(nearest.progress(hinge.from), nearest.progress(hinge.to))

  // The Width squared, and the Depth times the Width, sort just as the sizes do.
  (Int(nearest), start, -hinge.progress(hinge.to), -depth_times_width(cut))
}

fn side_of(hinge: Edge) -> Side {
  Side.all.min_by(it => (it.distance(hinge.from) + it.distance(hinge.to), Int(it)))
    else panic("there are four")
}

fn Side.distance(self, point: Point) -> Int {
  match self {
    :top => point.y
    :right => side - point.x
    :bottom => side - point.y
    :left => point.x
  }
}

// How far along the side the point is, going clockwise.
fn Side.progress(self, point: Point) -> Int {
  match self {
    :top => point.x
    :right => point.y
    :bottom => side - point.x
    :left => side - point.y
  }
}
