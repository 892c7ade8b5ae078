// The parts of a picked piece that can be held, and where they are on the table.
import ./layout { Piece }
import ./plane { Spot, sides_of, surrounds }

// The number of the top piece at the spot. It's none on the square or the bare table.
pub fn offcut_at(pieces: [Piece], spot: Spot) -> Int? {
  pieces[1..].last_where(piece => surrounds(sides_of(piece.corners), spot))?.number
}
