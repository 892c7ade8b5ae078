// Works out what to say of a line that's left uncut, and which edges to point at.
import ./course { Course, edge_in_reach }
import ./gaps { runs_in_gap }
import ./layout { lay_out }
import ./plane { Line, line_of }
import ./refusal { Refusal }
import ./sheet { Sheet }
import ./straight { straight_edges }
import ./strokes { Stroke }

// `edges` are the ones to point at, on the table, while the reason is explained.
pub data Miss { reason: Refusal, edges: List<Line> = [] }

pub fn why_no_hinge(sheet: Sheet, course: Course) -> Miss {
  Course { piece, start, end, .. } = course
  outline = sheet.pieces[piece.number]
  (first, second) = (edge_in_reach(outline, start.spot), edge_in_reach(outline, end.spot))
  straight = straight_edges(sheet, piece.number)
  reason: Refusal = match (first, second) {
    (none, none) => :island
    (none, some(_)) => :starts_inside
    (some(_), none) => :ends_inside
    (some(a), some(b)) => if straight.has(a) and straight.has(b) {
      :two_edges
    } else {
      :curved_edge
    }
  }

  reached = [first, second].filter_map(edge => edge)
  Miss { reason, edges: reached.map(edge => piece.line_to_table(line_of(edge))) }
}

// A refused line that runs in a gap is told so, whatever its ends ran into.
pub fn Miss.unless_in_gap(self, sheet: Sheet, stroke: Stroke) -> Miss {
  if runs_in_gap(lay_out(sheet), stroke.spots) { Miss { ..self, reason: :in_gap } } else { self }
}
