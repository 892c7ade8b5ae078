// Cuts the sheet along a line that was drawn on the table. course.stet follows the line,
// landings.stet finds its hinge, grain.stet rounds it to a path, and miss.stet explains a refusal.
// All of that only proposes a path, and Sheet.cut decides.
import ./course { Course, course_of }
import ./curves { in_short_steps }
import ./grain { exact_path }
import ./grid { Edge, Point }
import ./landings { hinge_at_tips, hinge_on_edges }
import ./miss { Miss, why_no_hinge }
import ./refusal { Refusal }
import ./sheet { Sheet }
import ./strokes { Stroke }
import ./wedge { steered_path }

pub fn cut_along(edit sheet: Sheet, stroke: Stroke, uses_tips: Bool = true) fails Miss {
  claim if fails { identical(sheet, old sheet) } else { sheet.cuts.size == old sheet.cuts.size + 1 }

  course = course_of(sheet, stroke) catch reason {
    fail Miss { reason }.unless_in_gap(sheet, stroke)
  }

  cut_course(edit sheet, course, uses_tips) catch miss { fail miss.unless_in_gap(sheet, stroke) }
}

// A line is joined to a tip only if it can't be cut from the paper along an edge.
fn cut_course(edit sheet: Sheet, course: Course, uses_tips: Bool) fails Miss {
  claim if fails { identical(sheet, old sheet) } else { sheet.cuts.size == old sheet.cuts.size + 1 }

  cut_from_edges(edit sheet, course) catch miss {
    if not uses_tips { fail miss }
    hinge = hinge_at_tips(sheet, course) else fail miss
    cut_from_tips(edit sheet, course, hinge) catch reason {
      // The first reason stands, unless it was that the line had no hinge.
      fail if miss.reason is :two_edges | :curved_edge { Miss { reason } } else { miss }
    }
  }
}

fn cut_from_edges(edit sheet: Sheet, course: Course) fails Miss {
  hinge = hinge_on_edges(sheet, course) else fail why_no_hinge(sheet, course)
  if hinge.from == hinge.to { fail Miss { reason: :too_small } }
  cut_path(edit sheet, course, exact_path(hinge.from, course.middle, hinge.to)) catch reason {
    fail Miss { reason }
  }
}

// The line is cut as it was drawn if it can be, and is otherwise steered in at its ends.
fn cut_from_tips(edit sheet: Sheet, course: Course, hinge: Edge) fails Refusal {
  cut_path(edit sheet, course, exact_path(hinge.from, course.middle, hinge.to)) catch _ {
    outline = sheet.pieces[course.piece.number]
    cut_path(edit sheet, course, steered_path(outline, hinge.from, course.middle, hinge.to))
  }
}

fn cut_path(edit sheet: Sheet, course: Course, path: [Point]) fails Refusal {
  if course.flats is some(flats) { sheet.cut(in_short_steps(path, flats)) } else { sheet.cut(path) }
}
