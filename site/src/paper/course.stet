// Follows a line across the table, to find the piece that it's on and where it enters and leaves.
import ./curves { flats_of }
import ./grain { grain_mm }
import ./grid { Edge }
import ./layout { Piece, lay_out }
import ./plane { Line, Spot, bounds_of, depth_in, line_of, sides_of, surrounds }
import ./refusal { Refusal }
import ./sheet { Sheet }
import ./strokes { Stroke, longest_stroke, reach, sampled }

// `depth` is how far the spot is inside the piece, and is negative outside it.
pub data Sample { home: Spot, depth: F64 }

// One end of the stretch that's cut. `crossed` is none if the line stops on the paper. `tail` is
// the rest of the line, from there to its very end.
pub data Shore { spot: Spot, crossed: Edge?, tail: List<Sample> }

// The stretch of a line that's on its piece, where that piece was in the uncut sheet. `flats`
// has the stretches where a curve doesn't bend, and is none for any other line.
pub data Course { piece: Piece, start: Shore, middle: List<Spot>, end: Shore, flats: List<Line>? }

pub fn course_of(sheet: Sheet, stroke: Stroke) -> Course fails Refusal {
  Stroke { spots, is_curve } = stroke
  if strokes.length(spots) > longest_stroke { fail Refusal.too_long }
  (piece, samples) = follow(lay_out(sheet), spots)
  (first, last) = passage(samples)
  outline = sheet.pieces[piece.number]
  Course {
    piece,
    start: shore(outline, samples[first], samples[..first].reversed()),
    middle: samples[first..last + 1].map(sample => sample.home),
    end: shore(outline, samples[last], samples[last + 1..]),
    flats: if is_curve { flats_of(spots.map(spot => piece.to_home(spot))) } else { none },
  }
}

// Whether the line has been on the paper, and has now reached an edge or gone past one.
pub fn has_come_out(pieces: [Piece], line: [Spot]) -> Bool {
  (_, samples) = follow(pieces, line)
  samples.any(it => it.is_on_paper()) and not samples[samples.size - 1].is_on_paper()
}

pub fn piece_under(pieces: [Piece], line: [Spot]) -> Piece { follow(pieces, line).0 }

// Scissors cut one piece at a time: the one that has most of the line, or the top one in a tie.
fn follow(pieces: [Piece], line: [Spot]) -> (Piece, List<Sample>) {
  spots = sampled(line)
  piece = pieces.max_by(piece => {
    (bounds, sides) = (bounds_of(piece.corners), sides_of(piece.corners))
    (spots.count(spot => bounds.has(spot) and surrounds(sides, spot)), piece.number)
  }) else panic("a sheet has at least one piece")

  sides = sides_of(piece.home)
  homes = spots.map(spot => piece.to_home(spot))
  (piece, homes.map(home => Sample { home, depth: depth_in(sides, home) }))
}

fn Sample.is_on_paper(self) -> Bool { @depth > grain_mm }

// The first and last sample of each stretch that's on the paper.
fn stretches(samples: [Sample]) -> List<(Int, Int)> {
  var found = List<(Int, Int)>(), first = 0
  for at, sample in samples {
    if not sample.is_on_paper() {
      first = at + 1
    } else if at + 1 == samples.size or not samples[at + 1].is_on_paper() {
      found.push((first, at))
    }
  }

  found
}

// The one stretch that's cut. A hand may graze the edge on its way, but not go in a second time.
fn passage(samples: [Sample]) -> (Int, Int) fails Refusal {
  all = stretches(samples)
  deep = all.filter(((first, last)) => samples[first..last + 1].any(it => it.depth > reach / 2.0))
  if deep.size > 1 { fail Refusal.leaves_paper }
  if deep.size == 1 { return deep[0] }
  all.max_by(((first, last)) => last - first) else fail Refusal.misses_paper
}

// Where the line meets the edge between two samples, or where it stops if it never gets there.
fn shore(outline: [Edge], on_paper: Sample, tail: [Sample]) -> Shore {
  off_paper = tail.first() else return Shore { spot: on_paper.home, crossed: none, tail }
  share = min(1.0, on_paper.depth / (on_paper.depth - off_paper.depth))
  spot = on_paper.home.toward(off_paper.home, share)
  Shore { spot, crossed: edge_in_reach(outline, spot), tail }
}

pub fn edge_in_reach(outline: [Edge], spot: Spot) -> Edge? {
  nearest = try outline.min_by(edge => line_of(edge).distance(spot))
  if line_of(nearest).distance(spot) <= reach { nearest } else { none }
}
