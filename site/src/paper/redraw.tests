import random

import ./adjust { adjust }
import ./examples
import ./followers { going_along }
import ./helpers/random_sheets { Style, random_sheet }
import ./helpers/samples { path, sheet_with }
import ./miss { Miss }
import ./scissors { cut_along }
import ./sheet { Sheet }
import ./sizes { width_of }
import ./strokes { Stroke, steadied }

fn farthest_apart(a: Sheet, b: Sheet) -> F64 {
  var gap = 0.0
  for number, cut in a.cuts {
    for at, point in cut.path {
      gap = max(gap, spot_of(point).distance(spot_of(b.cuts[number].path[at])))
    }
  }

  gap
}

// A slightly smaller size, which is hardly ever a round number.
fn shrinking(cut: Cut, edit rng: random.Rng) -> Change {
  share = 0.85 + 0.1 * rng.float()
  if rng.below(2) == 0 { :width(width_of(cut) * share) } else { :depth(depth_of(cut) * share) }
}

// Doors on slanted edges, each of which hinges on the one before.
fn chain_of_doors(edit rng: random.Rng) -> Sheet {
  var sheet = Sheet()
  peak = Spot(70.0 + rng.float() * 9.0, 110.0)
  cut_along(edit sheet, Stroke.plain([Spot(50.0, 0.0), peak, Spot(100.0, 0.0)]))
  for at in 0..3 {
    sides = edges_along(sheet.cuts[at].path).map(line_of)
    edge = sides.max_by(it => it.length()) else panic("a cut has edges")
    pins = [(0.1, 0.0), (0.4 + rng.float() / 5.0, 0.2), (0.9, 0.0)].map(((on, off)) => {
      edge.from.toward(edge.to, on) + edge.inward() * (off * edge.length())
    })

    cut_along(edit sheet, Stroke.plain(pins))
  }

  sheet
}

test "doors on slanted edges are never refused for a rounding, and don't creep" (seed: u32) {
  expect creep_of_doors(seed) < 0.25
}

test "doors don't creep if the depth rounds another way once it's been rounded" {
  expect creep_of_doors(4115) < 0.25
}

test "a door's edge of under 8 mm gains no corner through many changes" {
  expect creep_of_doors(262_164) < 0.25
}

// How far the doors end up from where they were drawn, after a change is made and reversed 20
// times.
fn creep_of_doors(seed: u32) -> F64 fails Fault | Miss {
  var rng = random.new(seed)
  drawn = chain_of_doors(edit rng)
  picked = 1 + rng.below(3)
  cut = drawn.cuts[picked - 1]
  there = shrinking(cut, edit rng)
  back: Change = if there is :width(_) { :width(width_of(cut)) } else { :depth(depth_of(cut)) }
  var sheet = copy drawn
  for _ in 0..20 {
    adjust(edit sheet, picked, there)
    adjust(edit sheet, picked, back)
  }

  farthest_apart(drawn, sheet)
}

test "every straight edge can still take a hinge after a change" (style: Style, seed: u32) {
  expect edges_take_hinges(style, seed)
}

test "an edge that only reaches 8 mm by rounding can take a hinge" {
  expect edges_take_hinges(:older, 2_605_922_295)
}

test "an edge can still take a hinge if its corner has to stay in line with another cut" {
  expect edges_take_hinges(:ruled, 1_591_763_334)
}

fn edges_take_hinges(style: Style, seed: u32) -> Bool {
  var rng = random.new(seed), sheet = random_sheet(style, seed, cuts: 6)
  for picked in 1..=6 {
    adjust(edit sheet, picked, shrinking(sheet.cuts[picked - 1], edit rng)) catch _ {}
  }

  sheet.cuts.flat_map(cut => edges_along(cut.path)).all(edge => {
    length = line_of(edge).length()
    length < 8.0 or length / F64(edge.steps()) < 0.25
  })
}

test "level and upright edges stay that way" (seed: u32) { expect stays_square(seed) }

test "level and upright edges stay that way if they end on a hinge that two edges share" {
  expect stays_square(2_575_913_037)
}

fn stays_square(seed: u32) -> Bool {
  var rng = random.new(seed), sheet = random_sheet(:stepped, seed, cuts: 6)
  for picked in 1..=6 {
    adjust(edit sheet, picked, shrinking(sheet.cuts[picked - 1], edit rng)) catch _ {}
  }

  edges = sheet.cuts.flat_map(cut => edges_along(cut.path))
  edges.all(edge => edge.from.x == edge.to.x or edge.from.y == edge.to.y)
}

test "the bands of a tight fan keep clear of each other" (seed: u32) {
  expect shrink_tight_fan(seed) succeeds
}

test "two bands that the grain would push together keep clear of each other" {
  expect shrink_tight_fan(1_235_096_993) succeeds
}

fn shrink_tight_fan(seed: u32) fails Fault {
  var rng = random.new(seed), sheet = Sheet()
  for (depth, end) in [(60.0, 120.0), (-57.0, 115.0), (54.0, 110.0), (-51.0, 105.0)] {
    pins = [Spot(30.0, 0.0), Spot(70.0 + rng.float(), depth), Spot(end, 0.0)]
    line = if seed % 2 == 0 { Stroke.plain(steadied(pins)) } else { Stroke.curve(pins) }
    cut_along(edit sheet, line) catch _ {}
  }

  for _ in 0..8 { adjust(edit sheet, 1, shrinking(sheet.cuts[0], edit rng)) }
}

test "a curve that's made very shallow keeps its shape for when it's made deep again" {
  lotus = examples.all[1].pattern.cut_out()
  var sheet = copy lotus
  for depth in [10.0, 65.0] { adjust(edit sheet, 1, :depth(depth)) }
  expect farthest_apart(lotus, sheet) < 0.2
}

test "every cut of every example can be made smaller, or slid, with no fault from rounding" {
  sheet = examples.all[each(0..4)].pattern.cut_out()
  for picked in 1..=sheet.cuts.size {
    var alone = Sheet()
    group = going_along(sheet.cuts, picked).sorted()
    for number in group {
      alone.cut(sheet.cuts[number - 1].path) catch _ {}
    }

    if alone.cuts.size < group.size { continue }
    first = alone.cuts[0]
    for change in [
      Change.depth(depth_of(first) * 0.713),
      :width(width_of(first) * 0.871),
      :slide(1.0),
    ] {
      expect adjust(edit alone, 1, change) succeeds
    }
  }
}

test "a door on an edge with no whole points but its ends is refused, and isn't bent to fit" {
  peak = Point { x: 1_000_003, y: 1_500_007 }
  door = [Point { x: 600_000, y: 0 }] + path([(20, 50)]) + [peak]
  var sheet = sheet_with([[door[0], peak] + path([(100, 0)]), door])
  expect adjust(edit sheet, 2, :width(40.0)) fails Fault.loses_hinge(2)
}

test "two slanted edges that share a hinge stay in line" (seed: u32) {
  dented = path([(20, 0), (40, 30), (55, 30), (60, 60), (80, 90), (110, 0)])
  door = path([(30, 15), (60, 10), (80, 40), (70, 75)])
  var rng = random.new(seed), sheet = sheet_with([dented, door])
  for _ in 0..6 {
    expect adjust(edit sheet, 1, shrinking(sheet.cuts[0], edit rng)) succeeds
  }
}

test "the edges of two cuts that share a hinge stay in line, whichever is changed" (seed: u32) {
  gap = path([(40, 0), (80, 30), (50, 70), (10, 40), (20, 0)])
  beside = path([(74, 38), (114, 68), (90, 100), (50, 70)])
  door = path([(30, 55), (35, 90), (70, 85)])
  var rng = random.new(seed), sheet = sheet_with([gap, beside, door])
  expect adjust(edit sheet, 2, :depth(40.0 + rng.float() * 9.0)) succeeds
  for _ in 0..4 {
    expect adjust(edit sheet, 1, shrinking(sheet.cuts[0], edit rng)) succeeds
  }
}
