// Compares adjusting with a slow model, which traces the moved lines and cuts them from a new
// sheet.
import random

import ./adjust { adjust }
import ./grid { Point, edges_along }
import ./helpers/random_sheets { Style, random_sheet }
import ./outline { square }
import ./plane { Line, Spot, depth_in, line_of, nearest_point, sides_of, spot_of }
import ./sheet { Cut, Sheet }
import ./sizes { depth_of, width_of }
import ./stretch { Change }

fn is_inside(cut: Cut, outer: Cut) -> Bool {
  sides = sides_of(outer.path.map(spot_of))
  cut.path.all(point => depth_in(sides, spot_of(point)) > -1e-9)
}

// A hinge is on the edge that's under it just inside an end. If there's none, it's over a gap, and
// is on the edge that's just outside.
fn hinges_on(cuts: [Cut], at: Int, leader: Int) -> Bool {
  hinge = line_of(cuts[at].hinge)
  earlier = square() + cuts[..at].flat_map(cut => edges_along(cut.path))
  leader < at and [hinge, Line { from: hinge.to, to: hinge.from }].any(way => {
    is_on_edge = earlier.any(edge => runs_along(line_of(edge), way, 1e-4))
    edges_along(cuts[leader].path).any(edge => {
      runs_along(line_of(edge), way, if is_on_edge { 1e-4 } else { -1e-4 })
    })
  })
}

fn runs_along(edge: Line, hinge: Line, distance: F64) -> Bool {
  edge.distance(hinge.from) < 1e-10 and edge.distance(hinge.at(distance)) < 1e-10
}

fn goes_along(cuts: [Cut], picked: Int) -> List<Bool> {
  var goes = List.filled_by(cuts.size, at => at == picked)
  for _ in cuts {
    for leader, outer in cuts {
      for at, cut in cuts {
        if goes[leader] and not goes[at] {
          goes[at] = is_inside(cut, outer) or hinges_on(cuts, at, leader)
        }
      }
    }
  }

  goes
}

// How far a cut's two ends are along a hinge, and how far it reaches from that hinge's line.
data Place { start: F64, end: F64, depth: F64 }

fn place_of(cut: Cut, hinge: Line) -> Place {
  var depth = 0.0
  for spot in cut.path.map(spot_of) { depth = max(depth, hinge.foot(spot).distance(spot)) }
  along = hinge.at(1.0) - hinge.from
  (start, end) = (spot_of(cut.hinge.from) - hinge.from, spot_of(cut.hinge.to) - hinge.from)
  Place { start: start.dot(along), end: end.dot(along), depth }
}

fn asked_for(cut: Cut, change: Change) -> Place {
  was = place_of(cut, line_of(cut.hinge))
  match change {
    :slide(by) => Place { ..was, start: by, end: was.end + by }
    :move_start(by) => Place { ..was, start: by }
    :move_end(by) => Place { ..was, end: was.end + by }
    :width(size) => Place { ..was, start: (was.end - size) / 2.0, end: (was.end + size) / 2.0 }
    :depth(depth) => Place { ..was, depth }
    :mirror => Place { ..was, start: was.end, end: 0.0 }
  }
}

fn traced(cuts: [Cut], picked: Int, now: Place) -> List<List<Spot>> {
  hinge = line_of(cuts[picked].hinge)
  (was, goes) = (place_of(cuts[picked], hinge), goes_along(cuts, picked))
  List.filled_by(cuts.size, at => cuts[at].path.map(spot_of).map(spot => {
    if not goes[at] { return spot }
    along = now.start + (now.end - now.start) * hinge.share(spot)
    across = (spot - hinge.from).dot(hinge.inward()) * now.depth / was.depth
    hinge.at(along) + hinge.inward() * across
  }))
}

fn cut_out(lines: [List<Spot>]) -> Sheet? {
  var sheet = Sheet()
  for line in lines {
    if line.any(spot => spot_of(nearest_point(spot)).distance(spot) > 1e-6) { return none }
    sheet.cut(line.map(nearest_point)) catch _ { return none }
  }

  sheet
}

fn random_change(cut: Cut, edit rng: random.Rng) -> Change {
  (by, share) = (rng.float() * 20.0 - 10.0, 0.7 + 0.6 * rng.float())
  [
    Change.slide(by),
    :move_start(by),
    :move_end(by),
    :width((width_of(cut) * share).ceil()),
    :depth((depth_of(cut) * share).ceil()),
    :mirror,
  ][rng.below(6)]
}

test "the cuts that go along end up where the model says, and no other moves at all" (
  style: Style,
  seed: u32,
) {
  compare_with_model(style, seed)
}

test "a long cut on a hinge of 4 mm ends up where the model says" {
  compare_with_model(:older, 2_184_851_594)
}

test "upright edges that are in line but off the grain end up where the model says" {
  compare_with_model(:stepped, 65_537)
}

fn compare_with_model(style: Style, seed: u32) {
  var rng = random.new(seed), sheet = random_sheet(style, seed, cuts: 8)
  for _ in 0..12 {
    (was, picked) = (copy sheet, rng.below(8))
    change = random_change(was.cuts[picked], edit rng)
    adjust(edit sheet, picked + 1, change) catch _ {
      expect sheet == was
      continue
    }

    // The size that's asked for is rounded, and the drawing is stretched to the rounded size.
    asked = asked_for(was.cuts[picked], change)
    var got = place_of(sheet.cuts[picked], line_of(was.cuts[picked].hinge))
    if change == :mirror { got = Place { ..got, start: got.end, end: got.start } }
    expect got.start.is_near(asked.start, 0.25) and got.end.is_near(asked.end, 0.25)
    expect got.depth.is_near(asked.depth, 0.25)
    if change is not :depth(_) { got.depth = asked.depth }

    goes = goes_along(was.cuts, picked)
    for at, line in traced(was.cuts, picked, got) {
      path = sheet.cuts[at].path
      if not goes[at] { expect path == was.cuts[at].path }
      expect [path, path.reversed()].any(way => is_close(way, line))
    }

    expect cut_out(sheet.cuts.map(cut => cut.path.map(spot_of))) == sheet
  }
}

// The path has a point by each spot, in order. It may have another that's just short of one.
fn is_close(path: [Point], line: [Spot]) -> Bool {
  var at = 0
  for spot in line {
    if at < path.size and line.size < path.size and is_spare(path, at) { at += 1 }
    if at == path.size or spot_of(path[at]).distance(spot) > 0.3 { return false }
    at += 1
  }

  at == path.size
}

fn is_spare(path: [Point], at: Int) -> Bool {
  0 < at < path.size - 1
    and Line { from: spot_of(path[at - 1]), to: spot_of(path[at + 1]) }.distance(spot_of(path[at]))
      < 0.1
    and spot_of(path[at]).distance(spot_of(path[at + 1])).is_near(0.5, 0.1)
}

fn adjusted(take sheet: Sheet, picked: Int, change: Change) -> Sheet? {
  adjust(edit sheet, picked + 1, change) catch _ { return none }
  sheet
}

test "a change that needs no rounding is made just when its lines could be cut" (seed: u32) {
  var rng = random.new(seed)
  sheet = random_sheet([Style.ruled, :stepped, :fanned][rng.below(3)], seed, cuts: 8)
  for picked, cut in sheet.cuts {
    if cut.hinge.from.x != cut.hinge.to.x and cut.hinge.from.y != cut.hinge.to.y { continue }
    (width, depth) = (width_of(cut), depth_of(cut))
    slide = Change.slide(F64(5 * rng.below(13) - 30))
    for change in [slide, :mirror, :move_end(width), :width(2.0 * width), :depth(2.0 * depth)] {
      expect adjusted(sheet, picked, change)
        == cut_out(traced(sheet.cuts, picked, asked_for(cut, change)))
    }
  }
}
