// Guesses at the hinge of a line that isn't finished yet, to help whoever is drawing it.
import ./course { course_of, edge_in_reach, piece_under }
import ./grid { edges_along }
import ./landings { may_start_hinge }
import ./layout { Piece }
import ./plane { Line, Spot, depth_in, line_of, sides_of, spot_of, surrounds }
import ./scissors { cut_along }
import ./sheet { Sheet }
import ./straight { straight_edges }
import ./strokes { Stroke, reach, sampled }

pub const grid_mm = 5.0

// Every edge on the table that could be a hinge.
pub fn possible_hinges(sheet: Sheet, pieces: [Piece]) -> List<Line> {
  pieces.flat_map(piece => {
    straight_edges(sheet, piece.number).map(edge => piece.line_to_table(line_of(edge)))
  })
}

pub fn hinge_near(hinges: [Line], spot: Spot) -> Line? {
  hinges.filter(line => line.distance(spot) <= reach).min_by(line => line.distance(spot))
}

// The edge by which the line came onto the paper. At a corner, it's the one nearer the line's tip.
pub fn entry_hinge(pieces: [Piece], hinges: [Line], stroke: [Spot]) -> Line? {
  tip = try stroke.last()
  outlines = pieces.map(piece => sides_of(piece.corners))
  entry = try sampled(stroke).first_where(spot => outlines.any(sides => surrounds(sides, spot)))
  close = hinges.filter(line => line.distance(entry) <= reach)
  hinge = try close.min_by(line => line.distance(entry) + line.distance(tip) / 20.0)

  // A used-up edge is now the edge of a flap, whose paper may be on the other side from the line.
  is_behind = stroke.all(spot => (spot - hinge.from).dot(hinge.inward()) < 0.01)
  if is_behind { Line { from: hinge.to, to: hinge.from } } else { hinge }
}

// Where a pin goes. A straight edge draws it more strongly than the grid does.
pub fn snapped(hinges: [Line], spot: Spot, uses_grid: Bool) -> Spot {
  on_grid = if uses_grid { spot.rounded(grid_mm) } else { spot }
  edge = hinge_near(hinges, spot) else return on_grid
  if edge.distance(spot) <= grid_mm / 2.0 { edge.nearest(on_grid) } else { on_grid }
}

// Whether the line began on an edge that's no hinge, and is within reach of that edge's cut again.
pub fn is_back_without_hinge(sheet: Sheet, pieces: [Piece], stroke: Stroke) -> Bool {
  // Following the line can be slow, and most pins are near no edge.
  last = stroke.spots.last() else return false
  if pieces.all(piece => depth_in(sides_of(piece.corners), last).abs() > reach) { return false }
  course = course_of(sheet, stroke) catch _ { return false }
  not may_start_hinge(sheet, course) and sheet.cuts.any(cut => {
    [course.start.spot, course.end.spot].all(
      spot => edge_in_reach(edges_along(cut.path), spot) is not none
    )
  })
}

// The pins with each end moved onto the tip that it was aimed at, if that's what makes them a cut.
// A pin can't snap to a tip as it's placed, since it may be meant for the paper beside that tip.
pub fn pinned_to_tips(
  sheet: Sheet,
  pieces: [Piece],
  pins: [Spot],
  aims: [Spot; 2],
  shaped: fn([Spot]) -> List<Spot>,
) -> List<Spot>? {
  // Following the line can be slow, and most lines are near no tip.
  if not pieces.any(piece => aims.any(aim => tip_near(sheet, piece, aim) is not none)) {
    return none
  }

  piece = piece_under(pieces, shaped(pins))
  var moved: List<Spot> = pins
  if tip_near(sheet, piece, aims[0]) is some(tip) { moved[0] = tip }
  if tip_near(sheet, piece, aims[1]) is some(tip) { moved[pins.size - 1] = tip }
  if moved == pins or is_cut(sheet, shaped(pins), uses_tips: false) { return none }
  if is_cut(sheet, shaped(moved)) { moved } else { none }
}

// The closest spot within reach that's all that the piece has left there of a used-up edge.
fn tip_near(sheet: Sheet, piece: Piece, spot: Spot) -> Spot? {
  home = piece.to_home(spot)
  tips = sheet.cuts.flat_map(cut => [cut.hinge.from, cut.hinge.to].filter(end => {
    spot_of(end).distance(home) <= reach and sheet.has_only_a_tip(piece.number, end, cut.hinge)
  }))

  piece.to_table(try tips.map(spot_of).min_by(tip => tip.distance(home)))
}

// This is only a trial, so it doesn't divide a curve into short steps.
fn is_cut(take sheet: Sheet, take line: List<Spot>, uses_tips: Bool = true) -> Bool {
  cut_along(edit sheet, Stroke.plain(line), uses_tips: uses_tips) catch _ { return false }
  true
}
