// Guesses at the hinge of a line that isn't finished yet, to help whoever is drawing it.
import ./layout { Piece }
import ./plane { Line, Spot, line_of, sides_of, surrounds }
import ./scissors { reach, straight_edges }
import ./sheet { Sheet }
import ./strokes { sampled }

pub const grid_mm = 5.0

// Every edge on the table that could be a hinge.
pub fn possible_hinges(sheet: Sheet, pieces: [Piece]) -> List<Line> {
  pieces.flat_map(piece => {
    straight_edges(sheet, piece.number).map(edge => piece.line_to_table(line_of(edge)))
  })
}

pub fn hinge_near(hinges: [Line], spot: Spot) -> Line? {
  hinges.filter(line => line.distance(spot) <= reach).min_by(line => line.distance(spot))
}

// The edge by which the line came onto the paper. At a corner, it's the one nearer the line's tip.
pub fn entry_hinge(pieces: [Piece], hinges: [Line], stroke: [Spot]) -> Line? {
  tip = try stroke.last()
  outlines = pieces.map(piece => sides_of(piece.corners))
  entry = try sampled(stroke).first_where(spot => outlines.any(sides => surrounds(sides, spot)))
  close = hinges.filter(line => line.distance(entry) <= reach)
  close.min_by(line => line.distance(entry) + line.distance(tip) / 20.0)
}

// Where a pin goes. A straight edge draws it more strongly than the grid does.
pub fn snapped(hinges: [Line], spot: Spot, uses_grid: Bool) -> Spot {
  on_grid = if uses_grid { spot.rounded(grid_mm) } else { spot }
  edge = hinge_near(hinges, spot) else return on_grid
  if edge.distance(spot) <= grid_mm / 2.0 { edge.nearest(on_grid) } else { on_grid }
}
