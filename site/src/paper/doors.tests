// A door takes along what hangs from it, so the order of the cuts doesn't change the design.
import random

import ./grid { Edge, Point, edges_along, side }
import ./helpers/random_sheets { Style, random_sheet }
import ./helpers/samples { notch, path, sheet_with, whole_corners }
import ./layout { lay_out }
import ./outline { square, winding }
import ./plane { Spot, spot_of }
import ./scissors { cut_along }
import ./sheet { Sheet }
import ./strokes { Stroke }

// Where a scatter of the sheet's points have gone, whatever the pieces are numbered.
fn landings(sheet: Sheet) -> List<Spot> {
  pieces = lay_out(sheet)
  var found = List<Spot>()
  for x in 7001..side by 149_999 {
    for y in 3001..side by 149_999 {
      point = Point { x, y }
      at = sheet.pieces.find_where(piece => winding(piece, point) == 1)
        else panic("a scrap is lost")
      found.push(pieces[at].to_table(spot_of(point)))
    }
  }

  found
}

fn look_alike(a: Sheet, b: Sheet) -> Bool {
  others = landings(b)
  for at, spot in landings(a) {
    if spot.distance(others[at]) > 1e-6 { return false }
  }

  lay_out(a).map(piece => piece.area).sorted() == lay_out(b).map(piece => piece.area).sorted()
}

// Each `order` from 0 to one less than the number of orders gives a different one.
fn in_order(take paths: List<List<Point>>, order: Int) -> List<List<Point>> {
  var ordered = List<List<Point>>(), rest = order
  for left in reverse 1..=paths.size {
    ordered.push(paths.remove(rest % left))
    rest /= left
  }

  ordered
}

test "four nested bands come out the same in all 24 orders, on any edge" {
  peak = path([(10, 0), (80, 70), (150, 0)])

  // The last two are on a slanted cut edge, one on the square and one on the flap.
  ((x, y), (across, down), needs_peak) = each(
    ((20, 0), (1, 0), false),
    ((150, 20), (0, 1), false),
    ((130, 150), (-1, 0), false),
    ((0, 130), (0, -1), false),
    ((25, 15), (1, 1), true),
    ((75, 65), (-1, -1), true),
  )
  bands = List.filled_by(4, band => {
    corners = [(2 + 5 * band, 0), (23, 20 - 4 * band), (48 - 5 * band, 0)]
    path(corners.map(((on, off)) => (x + on * across - off * down, y + on * down + off * across)))
  })

  first = List.filled(if needs_peak { 1 } else { 0 }, peak)
  inward = sheet_with(first + bands)
  expect look_alike(sheet_with(first + in_order(bands, each(0..24))), inward)
}

// Pointed bands from the outside in. Each end is as likely to be shared with the last band as not.
// `edge` is 60 dots long, and its paper is on the right.
fn random_fan(edge: Edge, edit rng: random.Rng) -> List<List<Point>> {
  (across, down) = ((edge.to.x - edge.from.x) / 60, (edge.to.y - edge.from.y) / 60)
  var fan = List<List<Point>>(), left = 0, right = 60
  for depth in [24, 18, 12, 6] {
    left += rng.below(2) * (1 + rng.below(3))
    right -= rng.below(2) * (1 + rng.below(3))
    fan.push([(left, 0), (30, depth), (right, 0)].map(((on, off)) => Point {
      x: edge.from.x + on * across - off * down,
      y: edge.from.y + on * down + off * across,
    }))
  }

  fan
}

// The cuts that make an edge, and a fan on each side of that edge that has paper.
fn random_fans(edit rng: random.Rng) -> (List<List<Point>>, List<List<Point>>) {
  if rng.below(2) == 0 { return ([], random_fan(square()[rng.below(4)], edit rng)) }
  gap = [path([(10, 0), (70, 60), (150, 0)]), notch(45, 105, 50)][rng.below(2)]
  edge = edges_along(gap)[gap.size - 3]
  ([gap], random_fan(edge, edit rng) + random_fan(edge.reversed(), edit rng))
}

test "nested bands come out the same in any order, whichever ends they share" (seed: u32) {
  var rng = random.new(seed)
  (first, inward) = random_fans(edit rng)
  var shuffled = inward.map(band => if rng.below(2) == 0 { band } else { band.reversed() })
  rng.shuffle(edit shuffled)
  expect look_alike(sheet_with(first + shuffled), sheet_with(first + inward))
}

test "nested bands come out the same in any order, each drawn where its paper lies" (seed: u32) {
  var rng = random.new(seed)
  (first, inward) = random_fans(edit rng)
  var shuffled = copy inward, sheet = sheet_with(first)
  rng.shuffle(edit shuffled)
  for band in shuffled {
    holder = sheet.pieces.find_where(piece => winding(piece, band[1]) == 1) else panic("it's lost")
    on_table = band.map(point => lay_out(sheet)[holder].to_table(spot_of(point)))
    cut_along(edit sheet, Stroke.plain(on_table))
  }

  expect look_alike(sheet, sheet_with(first + inward))
}

test "a band goes round petals that have used up the edge between them, in any order" {
  bands = [(0, 75, 60, 150), (60, 100, 20, 150), (0, 40, 10, 60), (60, 100, 10, 150)].map(
    ((left, peak, depth, right)) => path([(left, 0), (peak, depth), (right, 0)])
  )
  expect look_alike(sheet_with(in_order(bands, each(0..24))), sheet_with(bands))
}

test "a door takes along a flap that hinges on a cut edge" {
  (gap, door) = (notch(60, 100, 50), notch(20, 120, 70))
  flap = path([(60, 10), (40, 20), (60, 40)])
  cuts = each([gap, flap, door], [gap, door, flap], [door, gap, flap])
  pieces = lay_out(sheet_with(cuts))
  [from_gap, from_flap] = [gap, flap].map(
    cut => pieces[1 + (cuts.find(cut) else panic("it's cut"))]
  ) else panic("there are two")
  expect whole_corners(from_flap.corners) == [(60, -40), (60, -10), (80, -20)]
  expect from_gap.is_in_place()
}

test "a door on a cut edge takes along a flap, and the flap that hangs from that" {
  gap = notch(60, 140, 80)
  flap = path([(60, 20), (40, 20), (40, 60), (60, 60)])
  tab = path([(40, 30), (45, 35), (40, 50)])
  door = path([(60, 10), (20, 10), (20, 70), (60, 70)])
  pieces = lay_out(sheet_with([gap, flap, tab, door]))
  expect pieces[2].is_in_place()
  expect whole_corners(pieces[3].corners) == [(35, 35), (40, 30), (40, 50)]
}

test "a flap stays where it is if a door has only one end of its hinge" {
  gap = path([(40, 0), (40, 10), (30, 10), (30, 20), (80, 20), (80, 0)])
  flap = path([(35, 20), (40, 30), (40, 50), (70, 20)])
  door = path([(40, 5), (10, 5), (10, 45), (40, 45)])
  expect lay_out(sheet_with([gap, flap, door]))[2] == lay_out(sheet_with([gap, flap]))[2]
}

test "a door round a flap takes it along, even if an earlier door has carried off an end of its hinge" {
  gap = path([(40, 0), (40, 10), (30, 10), (30, 20), (80, 20), (80, 0)])
  flap = path([(35, 20), (40, 30), (40, 50), (70, 20)])
  door = path([(40, 5), (10, 5), (10, 45), (40, 45)])
  pieces = lay_out(sheet_with([gap, flap, door, notch(5, 145, 100)]))
  expect whole_corners(pieces[2].corners) == [(35, -20), (40, -10), (40, 10), (70, -20)]
}

test "a flap that has lost both ends of its hinge stays where it is, until a door goes round it" {
  gap = path([(40, 0), (40, 10), (30, 10), (30, 20), (90, 20), (90, 10), (80, 10), (80, 0)])
  flap = path([(35, 20), (40, 30), (40, 50), (80, 50), (80, 30), (85, 20)])
  doors = [(40, 10), (80, 110)].map(((on, off)) => path([(on, 5), (off, 5), (off, 45), (on, 45)]))
  (cuts, outer) = ([gap, flap] + doors, notch(5, 145, 100))
  expect lay_out(sheet_with(cuts))[2] == lay_out(sheet_with([gap, flap]))[2]
  expect look_alike(sheet_with(cuts + [outer]), sheet_with([outer] + cuts))
}

test "a flap stays where it is if a door that's cut from it has an end of its own hinge" {
  gap = path([(0, 50), (20, 50), (40, 30), (0, 30)])
  flap = path([(0, 50), (30, 90), (40, 50), (20, 50)])
  door = path([(10, 50), (30, 70), (30, 50)])
  pieces = lay_out(sheet_with([gap, flap, door]))
  expect pieces[2].flips == lay_out(sheet_with([gap, flap]))[2].flips
  expect pieces[3].is_in_place()
}

fn touch(a: [Point], b: [Point]) -> Bool {
  others = edges_along(b)
  edges_along(a).any(edge => others.any(other => edge.meets(other)))
}

test "cuts that don't touch can change places" (style: Style, seed: u32) {
  sheet = random_sheet(style, seed)
  var paths = sheet.cuts.map(cut => cut.path), rng = random.new(seed)
  for _ in 0..200 {
    at = rng.below(paths.size - 1)
    if not touch(paths[at], paths[at + 1]) { paths.swap(at, at + 1) }
  }

  expect look_alike(sheet_with(paths), sheet)
}

test "a door that's cut round a whole design mirrors every piece of it" (seed: u32) {
  // So many cuts nearly fill the grid, and the last ones can be slow to find a place.
  design = random_sheet(:stepped, seed, cuts: 30, tries: 1_000_000)
  pieces = lay_out(sheet_with(design.cuts.map(cut => cut.path) + [notch(5, 145, 145)]))
  for piece in lay_out(design)[1..] {
    mirrored = piece.corners.map(corner => Spot(corner.x, -corner.y))
    expect whole_corners(pieces[piece.number].corners) == whole_corners(mirrored)
  }
}
