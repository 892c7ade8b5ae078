// Which edges count as straight, and so can be a hinge: those of 8 mm or more, and shorter ones
// that are in line with an earlier hinge, as is what that hinge has left of a long one.
//
// The rule is asked in two ways. The scissors ask before a cut is made, of a piece's outline.
// Adjust asks afterward, when that outline has been cut away, so it goes by the cuts' lines.
import ./followers { support_of }
import ./grid { Edge, units_per_mm }
import ./plane { line_of }
import ./sheet { Cut, Sheet }

const shortest_straight = 8 * units_per_mm
pub const shortest_straight_mm = F64(shortest_straight) / F64(units_per_mm)

pub fn is_long(edge: Edge) -> Bool { not edge.is_shorter_than(shortest_straight) }

// The edges of a piece that a new cut may hinge on. A step of a curve can be in line with a hinge
// elsewhere by chance, so a short edge that's apart from that hinge mustn't be in a bend.
pub fn straight_edges(sheet: Sheet, piece: Int) -> List<Edge> {
  outline = sheet.pieces[piece]
  var straight = List<Edge>()
  for at, edge in outline {
    is_straight = is_long(edge) or sheet.cuts.any(cut => {
      cut.hinge.is_in_line_with(edge)
        and (cut.hinge.has(edge.from) or cut.hinge.has(edge.to) or not is_in_a_bend(outline, at))
    })

    if is_straight { straight.push(edge) }
  }

  straight
}

// Whether a short edge next to this one goes the same way, to within 10°.
fn is_in_a_bend(outline: [Edge], at: Int) -> Bool {
  [at - 1, at + 1].map(other => outline[other.floor_mod(outline.size)]).any(next => {
    not is_long(next)
      and line_of(next).inward().dot(line_of(outline[at]).inward()) > 10.0.to_radians().cos()
  })
}

// Whether a cut that has been made hinges on a straight edge. It measures the whole edge, as that
// was cut. With no outline to look along it doesn't ask about bends, so it's a little more lenient.
pub fn has_straight_hinge(cuts: [Cut], number: Int) -> Bool {
  hinge = cuts[number - 1].hinge
  cuts[..number - 1].any(earlier => earlier.hinge.is_in_line_with(hinge))
    or [hinge.from, hinge.to].all(end => is_long(support_of(cuts, number, end).edge))
}
