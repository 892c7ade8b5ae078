// Tells whether a line was drawn in a gap, which is a place that paper has flipped out of.
import ./grain { grain_mm }
import ./layout { Piece }
import ./plane { Bounds, Spot, bounds_of, depth_in, sides_of, surrounds }
import ./strokes { reach, sampled }

// A spot that's this many millimeters from an edge is on it, but for rounding.
const hair = 1e-6

// The line's middle is in a gap, and it touches paper only within reach of its ends.
pub fn runs_in_gap(pieces: [Piece], stroke: [Spot]) -> Bool {
  spots = sampled(stroke)
  middle = spots.get(spots.size / 2) else return false
  not touches_paper(pieces, [middle])
    and pieces.any(piece => has_flipped_from(piece, middle))
    and not touches_paper(pieces, away_from_ends(spots))
}

// Whether the piece would lie on the spot if its own door were shut, or that and the next few.
fn has_flipped_from(piece: Piece, spot: Spot) -> Bool {
  sides = sides_of(piece.home)
  var home = spot
  for flip in reverse piece.flips {
    if surrounds(sides, home) { return true }
    home = flip.hinge.mirror(home)
  }

  false
}

fn touches_paper(pieces: [Piece], spots: [Spot]) -> Bool {
  if spots.is_empty() { return false }
  Bounds { low, high } = bounds_of(spots)
  pieces.any(piece => {
    bounds = bounds_of(piece.corners)

    // A side that's above or below all of the spots can't touch one or help to surround it.
    sides = sides_of(piece.corners).filter(
      it => max(it.from.y, it.to.y) > low.y - hair and min(it.from.y, it.to.y) < high.y + hair
    )
    spots.any(spot => bounds.has(spot) and depth_in(sides, spot) > -hair)
  })
}

// The spots that are out of reach of both ends, and those where the line leaves that reach.
fn away_from_ends(spots: [Spot]) -> List<Spot> {
  (first, last) = (spots[0], spots[spots.size - 1])
  beyond = spots.map(spot => min(spot.distance(first), spot.distance(last)) - (reach + grain_mm))
  var away = List<Spot>()
  for at in 1..spots.size {
    (before, now) = (beyond[at - 1], beyond[at])
    if (before > 0.0) != (now > 0.0) {
      away.push(spots[at - 1].toward(spots[at], before / (before - now)))
    }

    if now > 0.0 { away.push(spots[at]) }
  }

  away
}
