// Says in words where each piece went, for the page and for the cutting guide.
import ./grid { Edge, edges_along, side }
import ./layout { Piece }
import ./sheet { Sheet }

// For example "flipped over the top edge", or "flipped back into place".
pub fn journey(sheet: Sheet, piece: Piece) -> Text {
  if piece.is_in_place() { "flipped back into place" } else { "flipped {route(sheet, piece)}" }
}

// The flips that take a piece from the uncut sheet to the design, less those that cancel out.
pub fn route(sheet: Sheet, piece: Piece) -> Text {
  var hinges = List<Edge>()
  for flip in piece.flips {
    hinge = sheet.cuts[flip.number - 1].hinge
    if hinges.last() is some(previous) and previous.has_on_its_line(hinge) {
      _ = hinges.pop()
    } else {
      hinges.push(hinge)
    }
  }

  hinges.map(hinge => "over {hinge_name(sheet, hinge)}").join(", then ")
}

pub fn hinge_name(sheet: Sheet, hinge: Edge) -> Text {
  if hinge.from.y == 0 and hinge.to.y == 0 { return "the top edge" }
  if hinge.from.x == side and hinge.to.x == side { return "the right edge" }
  if hinge.from.y == side and hinge.to.y == side { return "the bottom edge" }
  if hinge.from.x == 0 and hinge.to.x == 0 { return "the left edge" }

  // A hinge that reaches from one edge to another is named for the cut that it starts on.
  at = cut_with_edge(sheet, edge => edge.has(hinge.from) and edge.has(hinge.to))
    else cut_with_edge(sheet, edge => edge.has(hinge.from) and edge.has_on_its_line(hinge))
    else panic("every inner edge was made by a cut")
  "an edge of cut {at + 1}"
}

fn cut_with_edge(sheet: Sheet, suits: fn(Edge) -> Bool) -> Int? {
  sheet.cuts.find_where(cut => edges_along(cut.path).any(suits))
}
