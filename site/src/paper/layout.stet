// Where each piece lies on the table, once it has swung over its hinge.
import math { pi }

import ./grid { side_mm, units_per_mm }
import ./outline { double_area }
import ./plane { Line, Spot, line_of, spot_of }
import ./sheet { Sheet, depth }

pub const center = Spot(F64(side_mm) / 2.0, F64(side_mm) / 2.0)

// How far above the table a swinging piece is seen from, in millimeters.
const eye_height = 700.0

pub data Flip { number: Int, hinge: Line }

pub data Piece {
  key number: Int,
  // The piece turns over its own hinge, then over its holder's, and so on up to the square.
  flips: List<Flip>,
  // Its corners in the uncut sheet, and its corners on the table.
  home: List<Spot>,
  corners: List<Spot>,
  area: F64,
}

pub fn lay_out(sheet: Sheet) -> List<Piece> {
  // Each piece is laid out once.
  claim result.size == sheet.pieces.size
  claim every at, piece in result { piece.number == at }

  // It turns over its own hinge, and then over each of its holders' hinges up to the square.
  claim every at, piece in result { climbs(sheet, piece.flips, at, 0) }
  claim terminates

  // Every corner of its outline makes just those flips.
  claim every at, piece in result {
    identical(piece.corners, sheet.pieces[at].map(edge => flipped(spot_of(edge.from), piece.flips)))
  }

  List.filled_by(sheet.pieces.size, number => lay(sheet, number))
}

// Whether the flips are over the hinges that join piece `from` to piece `to`, in order.
spec fn climbs(sheet: Sheet, flips: [Flip], from: Int, to: Int) -> Bool {
  (flips.first()?.number else to) == from and every at, flip in flips {
    sheet.cuts.get(flip.number - 1) is some(cut)
      and identical(flip.hinge, line_of(cut.hinge))
      and (flips.get(at + 1)?.number else to) == cut.holder
  }
}

fn lay(sheet: Sheet, number: Int) -> Piece {
  flips = flips_of(sheet, number)
  home = sheet.pieces[number].map(edge => spot_of(edge.from))
  corners = home.map(spot => flipped(spot, flips))
  area = F64(double_area(sheet.pieces[number])) / F64(2 * units_per_mm * units_per_mm)
  Piece { number, flips, home, corners, area }
}

fn flips_of(sheet: Sheet, piece: Int) -> List<Flip> {
  require 0 <= piece < sheet.pieces.size
  claim climbs(sheet, result, piece, 0)
  claim terminates

  var flips = List<Flip>(), number = piece
  while number != 0 {
    invariant climbs(sheet, flips, piece, number)
    decreases depth(sheet.cuts, number, sheet.cuts.size)

    cut = sheet.cuts[number - 1]
    flips.push(Flip { number, hinge: line_of(cut.hinge) })
    number = cut.holder
  }

  flips
}

fn flipped(home: Spot, flips: [Flip]) -> Spot {
  var spot = home
  for flip in flips { spot = flip.hinge.mirror(spot) }
  spot
}

// Where the newest cut runs on the table, along the piece that it was cut from.
pub fn last_cut(sheet: Sheet) -> List<Spot> {
  cut = sheet.cuts.last() else panic("the sheet is whole")
  flips = flips_of(sheet, cut.holder)
  cut.path.map(point => flipped(spot_of(point), flips))
}

pub fn Piece.to_table(self, home: Spot) -> Spot { flipped(home, @flips) }

// A mirrored edge is turned round, so that it still has its paper on the right.
pub fn Piece.line_to_table(self, home: Line) -> Line {
  (from, to) = (@to_table(home.from), @to_table(home.to))
  if @flips.size % 2 == 0 { Line { from, to } } else { Line { from: to, to: from } }
}

pub fn Piece.to_home(self, on_table: Spot) -> Spot {
  var spot = on_table
  for flip in reverse @flips { spot = flip.hinge.mirror(spot) }
  spot
}

// Two flips over one line bring a piece back to where it was.
pub fn Piece.is_in_place(self) -> Bool {
  for at, corner in @corners {
    if corner.distance(@home[at]) > 0.001 { return false }
  }

  true
}

// Whether cut `first`, or any later one, moved the piece.
pub fn Piece.swings_since(self, first: Int) -> Bool { @flips.any(flip => flip.number >= first) }

// Where the corners are seen while the doors from cut `first` on open, from shut at 0 to flat at 1.
pub fn Piece.corners_during(self, first: Int, progress: F64) -> List<Spot> {
  if not @swings_since(first) { return @corners }
  @home.map(home => {
    var spot = home
    for flip in @flips {
      spot = swung(spot, flip.hinge, if flip.number >= first { progress * pi } else { pi })
    }

    spot
  })
}

// The part of a door that's nearer the eye looks wider.
fn swung(spot: Spot, hinge: Line, angle: F64) -> Spot {
  foot = hinge.foot(spot)
  height = foot.distance(spot) * angle.sin()
  flat = foot.toward(spot, angle.cos())
  hinge.middle().toward(flat, 1.0 + height / eye_height)
}

// How far the design reaches from the middle of the sheet, across or down.
pub fn extent(pieces: [Piece]) -> F64 {
  var farthest = center.x
  for piece in pieces {
    for corner in piece.corners {
      farthest = max(farthest, max((corner.x - center.x).abs(), (corner.y - center.y).abs()))
    }
  }

  farthest
}

// The share of the paper that's flipped, to the nearest percent.
pub fn percent_flipped(pieces: [Piece]) -> Int {
  area = math.sum_of(pieces, piece => if piece.is_in_place() { 0.0 } else { piece.area })
  (100.0 * area / F64(side_mm * side_mm)).round().to_int_clamped(0, 100)
}
