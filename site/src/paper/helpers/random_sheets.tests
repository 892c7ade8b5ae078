// Sheets that have been cut at random, for the tests to share.
import random

import ../grid { Edge, Point, side, units_per_mm }
import ../layout { lay_out }
import ../plane { Spot, line_of }
import ../scissors { cut_along }
import ../sheet { Sheet }
import ../straight { straight_edges }
import ../strokes { Stroke, steadied }

// Ruled cuts join the dots of a coarse grid, so they often share their ends or fall in line. Drawn
// ones go through the scissors, and have curves and awkward slopes. Stepped ones turn only at right
// angles, so a door often has part of another's hinge, and they keep clear of all sides but the
// top. Fanned ones mostly start at an end of an earlier hinge, so they use up their edges. Older
// ones are drawn, but their curves aren't divided into short steps, as in an older file.
pub type Style = ruled | drawn | stepped | fanned | older

const dot_spacing = 10 * units_per_mm

pub fn random_sheet(style: Style, seed: u32, cuts: Int = 14, tries: Int = 20_000) -> Sheet {
  var rng = random.new(seed), sheet = Sheet()
  for _ in 0..tries {
    if sheet.cuts.size == cuts { return sheet }
    match style {
      :ruled => sheet.cut(ruled_path(sheet, edit rng)) catch _ {}
      :drawn => cut_along(edit sheet, random_stroke(sheet, edit rng)) catch _ {}
      :older => cut_along(edit sheet, Stroke.plain(random_stroke(sheet, edit rng).spots)) catch _ {}
      :stepped => sheet.cut(stepped_path(sheet, edit rng)) catch _ {}
      :fanned => sheet.cut(fanned_path(sheet, edit rng)) catch _ {}
    }
  }

  panic("the sheet refuses nearly every cut")
}

// A dot on each of two edges that are in line, so a path may go round any gaps between them. The
// first of the edges is returned too.
fn ends_in_line(sheet: Sheet, edit rng: random.Rng) -> (Edge, Point, Point) {
  piece = sheet.pieces[rng.below(sheet.pieces.size)]
  first = piece[rng.below(piece.size)]
  in_line = piece.filter(edge => edge.is_in_line_with(first))
  last = in_line[rng.below(in_line.size)]
  (first, dot_on(first, edit rng), dot_on(last, edit rng))
}

fn stepped_path(sheet: Sheet, edit rng: random.Rng) -> List<Point> {
  (first, start, end) = ends_in_line(sheet, edit rng)
  var path: List<Point> = [start], here = start, is_across = first.from.x == first.to.x
  for left in reverse 0..2 + rng.below(4) {
    step = (rng.below(9) - 4) * dot_spacing
    (x, y) = if left == 0 { (end.x, end.y) } else { (here.x + step, here.y + step) }
    if is_across { here.x = x.clamp(0, side) } else { here.y = y.clamp(0, side) }
    path.push(here)
    is_across = not is_across
  }

  path.push(end)
  if path.all(point => 0 < point.x < side and point.y < side) { path } else { [] }
}

fn ruled_path(sheet: Sheet, edit rng: random.Rng) -> List<Point> {
  (first, start, end) = ends_in_line(sheet, edit rng)
  inward = line_of(first).inward() * F64(1 + rng.below(7))
  var path: List<Point> = [start]
  for anchor in [start, end] {
    for _ in 0..rng.below(3) { path.push(dot_near(anchor, inward, edit rng)) }
  }

  path + [end]
}

fn fanned_path(sheet: Sheet, edit rng: random.Rng) -> List<Point> {
  if sheet.cuts.is_empty() or rng.below(8) == 0 { return ruled_path(sheet, edit rng) }
  hinges = sheet.cuts.map(cut => cut.hinge)
  first = hinges[rng.below(hinges.size)]
  in_line = (hinges + sheet.pieces.flat_map(piece => piece)).filter(it => it.is_in_line_with(first))
  last = in_line[rng.below(in_line.size)]
  start = [first.from, first.to][rng.below(2)]
  end = [last.from, last.to, dot_on(last, edit rng)][rng.below(3)]
  inward = line_of(first).inward() * F64(1 + rng.below(7))
  [start, dot_near(dot_on(first, edit rng), inward, edit rng), end]
}

fn dot_on(edge: Edge, edit rng: random.Rng) -> Point {
  (across, down) = (edge.to.x - edge.from.x, edge.to.y - edge.from.y)
  steps = across.gcd(down) / dot_spacing
  step = rng.below(steps + 1)
  Point { x: edge.from.x + across / steps * step, y: edge.from.y + down / steps * step }
}

// `offset` is counted in dots.
fn dot_near(anchor: Point, offset: Spot, edit rng: random.Rng) -> Point {
  x = anchor.x + (offset.x.round().to_int_clamped() + rng.below(5) - 2) * dot_spacing
  y = anchor.y + (offset.y.round().to_int_clamped() + rng.below(5) - 2) * dot_spacing
  Point { x: x.clamp(0, side), y: y.clamp(0, side) }
}

// A line from a random straight edge back to it, which may run into anything on its way.
pub fn random_stroke(sheet: Sheet, edit rng: random.Rng) -> Stroke {
  piece = lay_out(sheet)[rng.below(sheet.pieces.size)]
  edges = straight_edges(sheet, piece.number)
  line = line_of(edges.get(rng.below(edges.size + 1)) else return Stroke.plain([]))
  depth = rng.float() * line.length() * 0.6
  pins = [-1.0, depth, depth * rng.float(), -1.0].map(inward => {
    piece.to_table(line.from.toward(line.to, rng.float()) + line.inward() * inward)
  })

  match rng.below(4) {
    0 => Stroke.curve(pins)
    1 => Stroke.plain(steadied(pins))
    else => Stroke.plain(pins)
  }
}
