// Finds the pieces that have landed on one another. It slices the table into thin rows and compares
// the pieces row by row, so edges that only touch never count as a collision.
import ./layout { Piece }
import ./plane { sides_of }

const row_height = 0.125
const smallest_overlap = 0.25

// `under` is the earlier piece, and `area` is in square millimeters.
pub data Collision { under: Int, over: Int, area: F64 }

// Each row lists where the paper starts and stops, from left to right.
data Slices { first_row: Int, rows: List<List<F64>> }

pub fn collisions_among(pieces: [Piece]) -> List<Collision> {
  sliced = pieces.map(slice)
  var found = List<Collision>()
  for over in 0..pieces.size {
    for under in 0..over {
      area = shared_area(sliced[under], sliced[over])
      if area >= smallest_overlap { found.push(Collision { under, over, area }) }
    }
  }

  found
}

fn row_of(y: F64) -> Int { (y / row_height).floor().to_int_clamped() }

fn slice(piece: Piece) -> Slices {
  levels = piece.corners.map(corner => row_of(corner.y)).sorted()
  first_row = levels[0]
  var rows = List.filled(levels[levels.size - 1] - first_row + 1, List<F64>())
  for line in sides_of(piece.corners) {
    for row in row_of(min(line.from.y, line.to.y))..=row_of(max(line.from.y, line.to.y)) {
      if line.x_at((F64(row) + 0.5) * row_height) is some(x) { rows[row - first_row].push(x) }
    }
  }

  for edit row in rows { row.sort() }
  Slices { first_row, rows }
}

fn shared_area(a: Slices, b: Slices) -> F64 {
  var width = 0.0
  end_row = min(a.first_row + a.rows.size, b.first_row + b.rows.size)
  for row in max(a.first_row, b.first_row)..end_row {
    width += shared_width(a.rows[row - a.first_row], b.rows[row - b.first_row])
  }

  width * row_height
}

fn shared_width(a: [F64], b: [F64]) -> F64 {
  var width = 0.0
  for i in 0..a.size by 2 {
    for j in 0..b.size by 2 { width += max(0.0, min(a[i + 1], b[j + 1]) - max(a[i], b[j])) }
  }

  width
}

pub fn Collision.sentence(self) -> Text {
  "Piece {@over} collides with {if @under == 0 { "the square" } else { "piece {@under}" }}."
}
