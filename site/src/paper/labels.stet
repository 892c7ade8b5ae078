// Where the numbers and the hinge marks go on the cutting guide.
import ./grid { Edge }
import ./layout { Piece }
import ./plane { Line, Spot, depth_in, sides_of, spot_of }
import ./sheet { Sheet }
import ./strokes { sampled }

// Two numbers that are this many millimeters apart don't crowd each other.
const room_on_cuts = 8.0
const room_on_pieces = 10.5

// A spot on each cut's line, as near to its middle as the earlier numbers and its corners allow.
pub fn on_cuts(sheet: Sheet) -> List<Spot> {
  var placed = List<Spot>()
  for cut in sheet.cuts {
    line = sampled(cut.path.map(spot_of))
    best = List.filled_by(line.size, at => at).max_by(at => {
      (
        room_at(line[at], placed, room_on_cuts),
        is_plain_at(line, at),
        -(2 * at + 1 - line.size).abs(),
      )
    })

    placed.push(line[best else panic("a cut has points")])
  }

  placed
}

// A number dims the line under it, which matters least where that runs nearly straight.
fn is_plain_at(line: [Spot], at: Int) -> Bool {
  if at < 10 or at + 10 >= line.size { return false }
  chord = Line { from: line[at - 10], to: line[at + 10] }
  line[at - 10..at + 10].all(spot => chord.distance(spot) < 1.5)
}

fn room_at(spot: Spot, placed: [Spot], enough: F64) -> F64 {
  var room = enough
  for other in placed { room = min(room, other.distance(spot)) }
  room
}

// A spot on each piece, as far inside it as the earlier numbers allow.
pub fn on_pieces(pieces: [Piece]) -> List<Spot> {
  var placed = List<Spot>()
  for piece in pieces {
    sides = sides_of(piece.corners)
    best = beside_outline(piece.corners).max_by(spot => {
      depth = depth_in(sides, spot)
      (depth > 0.0, room_at(spot, placed, room_on_pieces), depth)
    })

    placed.push(best else panic("an outline has edges"))
  }

  placed
}

// Spots all round the outline, so some are inside even a thin band round an empty middle.
fn beside_outline(corners: [Spot]) -> List<Spot> {
  ring = sampled(corners + [corners[0]])
  var found = List<Spot>()
  for at in 1..ring.size by ring.size / 40 + 1 {
    step = Line { from: ring[at - 1], to: ring[at] }
    for depth in [0.01, 0.5, 2.0, 5.0, 10.0] {
      // A flipped piece has its paper on the other side of each edge.
      found += [step.middle() + step.inward() * depth, step.middle() - step.inward() * depth]
    }
  }

  found
}

// The hinges of nested bands lie along one another, so only the outermost is marked.
pub fn outer_hinges(sheet: Sheet) -> List<Edge> {
  hinges = sheet.cuts.map(cut => cut.hinge)
  hinges.filter(inner => not hinges.any(outer => covers(outer, inner) and not covers(inner, outer)))
}

fn covers(outer: Edge, inner: Edge) -> Bool { outer.has(inner.from) and outer.has(inner.to) }
