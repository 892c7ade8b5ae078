import random

import ./grain { grain, is_on_grain }
import ./grid { edges_along, side }
import ./helpers/random_sheets { Style, random_sheet, random_stroke }
import ./helpers/samples {
  after_cutting, line_through, notch, path, reason_for, sheet_with, spots, whole_corners,
}
import ./layout { lay_out }
import ./outline { winding }
import ./plane { Spot, sides_of, spot_of, surrounds }
import ./strokes { steadied }

test "an end may overshoot its edge, meet it or stop just short" {
  (first, last) = (each(-20, 0, 3), each(-7, 0, 4))
  stroke = line_through([(40, first), (40, 30), (100, 30), (100, last)])
  expect after_cutting(Sheet(), stroke) == sheet_with([notch(40, 100, 30)])
}

test "a slanted line is cut from where it crosses the edge" {
  sheet = after_cutting(Sheet(), line_through([(13, -7), (60, 40), (111, -11)]))
  expect sheet.cuts[0].path == path([(20, 0), (60, 40), (100, 0)])
}

test "an end by a corner goes to the edge that the other end is on" {
  sheet = after_cutting(Sheet(), line_through([(1, 3), (40, 40), (80, 0)]))
  expect sheet.cuts[0].path == path([(1, 0), (1, 3), (40, 40), (80, 0)])
}

test "a line over a flap cuts the flap where it lies" {
  sheet = after_cutting(
    sheet_with([notch(40, 100, 30)]),
    line_through([(50, 9), (50, -20), (80, -20), (80, 9)]),
  )
  expect sheet == sheet_with([notch(40, 100, 30), notch(50, 80, 20)])
}

test "an edge at an awkward slope takes hinges side by side, and their edges take more" {
  var sheet = after_cutting(Sheet(), line_through([(11, 0), (48, 71), (137, 0)]))
  sheet = after_cutting(sheet, line_through([(120, 10), (130, 50), (90, 35)]))
  sheet = after_cutting(sheet, line_through([(90, 35), (95, 80), (60, 58)]))
  sheet = after_cutting(sheet, line_through([(120, 20), (145, 25), (125, 40)]))
  expect sheet.cuts.map(cut => cut.holder) == [0, 0, 0, 0]
}

test "each line that has no hinge gets its own reason" {
  expect reason_for(Sheet(), line_through([])) == :misses_paper
  expect reason_for(Sheet(), line_through([(10, -9), (90, -30)])) == :misses_paper
  expect reason_for(Sheet(), line_through([(10, 0), (90, 0)])) == :misses_paper
  expect reason_for(Sheet(), line_through([(50, 50), (90, 50), (70, 90), (50, 50)])) == :island
  expect reason_for(Sheet(), line_through([(50, 5), (70, 50), (90, 0)])) == :starts_inside
  expect reason_for(Sheet(), line_through([(50, 0), (70, 50), (90, 5)])) == :ends_inside
  expect reason_for(Sheet(), line_through([(50, -5), (-5, 50)])) == :two_edges
  expect reason_for(Sheet(), line_through([(50, -5), (50, 155)])) == :two_edges
  expect reason_for(Sheet(), line_through([(30, 0), (60, 40), (30, 40), (60, 0)]))
    == :crosses_itself
  expect reason_for(Sheet(), line_through([(30, 0), (40, 20), (50, -9), (60, 20), (70, 0)]))
    == :leaves_paper
  expect reason_for(Sheet(), line_through([(50, 0), (70, 50), (30, 50), (50, 0)])) == :too_small
  expect reason_for(Sheet(), line_through(List.filled_by(40, i => (i, i % 2 * 140)))) == :too_long
}

test "a line across a narrow band starts on one edge and ends on another" {
  band = sheet_with([notch(30, 120, 60), notch(33, 117, 57)])
  expect reason_for(band, line_through([(50, -62), (100, -55)])) == :two_edges
}

test "an end that just misses a corner, and leaves by the next edge, still goes to that corner" {
  sheet = after_cutting(Sheet(), line_through([(100, 0), (60, 33), (-10, -2)]))
  expect [sheet.cuts[0].hinge.from, sheet.cuts[0].hinge.to] == path([(0, 0), (100, 0)])
}

test "a curved edge is no hinge" {
  curve = Stroke.curve(spots([(40, 0), (50, 25), (75, 35), (100, 25), (110, 0)]))
  arch = after_cutting(Sheet(), each(curve, Stroke.plain(curve.spots)))
  expect reason_for(arch, line_through([(60, 20), (75, 70), (90, 20)])) == :curved_edge
}

test "the short stretch of a side that's left between two gaps isn't called curved" {
  sheet = sheet_with([notch(20, 40, 10), notch(45, 60, 10)])
  expect reason_for(sheet, line_through([(42, -5), (42, 30), (-5, 30)])) == :two_edges
}

test "a cut between two edges of a flap points at both, where they lie" {
  var sheet = sheet_with([notch(40, 100, 30)])
  cut_along(edit sheet, line_through([(30, -10), (70, -40)])) catch miss {
    ends = miss.edges.map(line => whole_corners([line.from, line.to]))
    expect ends == [[(40, -30), (40, 0)], [(40, -30), (100, -30)]]
  }

  expect sheet.cuts.size == 1
}

test "after a long session of cutting, every scrap is in exactly one piece" {
  set_time_limit(120s)
  var rng = random.new(each(1, 2, 3, 4)), sheet = Sheet()
  for _ in 0..300 {
    cut_along(edit sheet, random_stroke(sheet, edit rng)) catch _ {}
  }

  expect sheet.cuts.size >= 15
  for x in 701..side by 59_999 {
    for y in 301..side by 59_999 {
      windings = sheet.pieces.map(piece => winding(piece, Point { x, y }))
      expect windings.filter(turns => turns != 0) == [1]
    }
  }

  // Each piece still touches the one that it hangs from, at both ends of its hinge.
  pieces = lay_out(sheet)
  for at, cut in sheet.cuts {
    for end in [spot_of(cut.hinge.from), spot_of(cut.hinge.to)] {
      expect pieces[at + 1].to_table(end).distance(pieces[cut.holder].to_table(end)) < 1e-6
    }
  }
}

test "a shaky hand can still cut nested bands" {
  var rng = random.new(each(1, 2, 3, 4, 5, 6, 7, 8)), sheet = Sheet()
  for radius in [50.0, -38.0, 26.0, -14.0] {
    (first, last) = (rng.float() * 0.1 - 0.05, 3.09 + rng.float() * 0.1)
    var trail = List<Spot>()
    for step in 0..=40 {
      angle = first + (last - first) * F64(step) / 40.0
      trail.push(Spot(75.0 + rng.float(), rng.float()) + Spot(angle.cos(), angle.sin()) * radius)
    }

    cut_along(edit sheet, Stroke.plain(steadied(trail)))
  }

  expect lay_out(sheet).map(piece => piece.is_in_place()) == [true, false, true, false, true]
}

const fan = [path([(40, 0), (75, 60), (110, 0)]), path([(40, 0), (60, 15), (80, 0)])]

test "an end within 4 mm of a tip is joined to it, on the paper or off it" {
  angle = F64(each(0..24)) * 15.0.to_radians()
  start = Spot(40.0, 0.0) + Spot(angle.cos(), angle.sin()) * each(0.5, 2.0, 3.99)
  line = [start] + spots([(70, -40), (100, 0)])
  hinge = after_cutting(sheet_with(fan), Stroke.plain(each(line, line.reversed()))).cuts[2].hinge
  expect [hinge.from, hinge.to] == path([(40, 0), (100, 0)])
}

test "a line that comes through a tip is joined to it, however far it overshoots" {
  sheet = after_cutting(sheet_with(fan), line_through([(25, 20), (70, -40), (115, 20)]))
  expect sheet == sheet_with(fan + [path([(40, 0), (70, 40), (100, 0)])])
}

test "an end isn't joined to a tip from further off, or by way of a gap" {
  starts = [Spot(42.5, -3.25), Spot(44.1, 0.0), Spot(35.9, 0.0)]
  for start in starts {
    expect after_cutting(
      sheet_with(fan),
      Stroke.plain([start] + spots([(70, -40), (100, 0)])),
    ) fails Miss { reason: :two_edges, .. }
  }

  expect reason_for(sheet_with(fan), line_through([(40, 0), (65, -2), (75, -30), (100, 0)]))
    == :two_edges
}

test "a line that joins two tips but only grazes the paper isn't cut as a hair" {
  sheet = sheet_with([path([(0, 0), (75, 3), (150, 0)])])
  expect reason_for(sheet, line_through([(0, 0), (60, 1), (75, 5), (90, 1), (150, 0)]))
    == :two_edges
}

test "an end is joined from beyond a corner only if that's all that's left of its edge" {
  sheet = sheet_with([notch(40, 100, 30), path([(40, 30), (70, 50), (100, 30)])])
  expect reason_for(sheet, line_through([(37, -30), (44, -10), (96, -10), (103, -30)]))
    == :two_edges
}

test "a line from a tip is refused for the same reasons as any other" {
  expect reason_for(sheet_with(fan), line_through([(40, 0), (70, -40), (85, -20)])) == :ends_inside
  expect reason_for(sheet_with(fan), line_through([(40, 0), (70, -40), (110, -40)])) == :two_edges
  expect reason_for(sheet_with(fan), line_through([(40, 0), (85, -35), (70, -45), (100, 0)]))
    == :crosses_itself
}

test "a door on the edge beside a tip still hinges on that edge" {
  door = line_through([(42, -3), (60, -25), (54, -24)])
  expect after_cutting(sheet_with(fan), door).cuts[2].hinge
    .is_in_line_with(Edge { from: fan[0][1], to: fan[0][0] })
}

test "bands that part at less than a degree are cut in either order" {
  (outer, inner) = ([(0, 0), (80, 70), (150, 0)], [(0, 0), (75, 65), (140, 0)])
  on_flap = line_through(inner.map(((x, y)) => (x, -y)))
  expect after_cutting(sheet_with([path(outer)]), on_flap) == sheet_with([path(outer), path(inner)])
  expect after_cutting(sheet_with([path(inner)]), line_through(outer))
    == sheet_with([path(inner), path(outer)])
}

test "a curve between two others is joined to their tips, from anywhere within 4 mm" (seed: u32) {
  var rng = random.new(seed), sheet = Sheet()
  depth = 25.0 + 35.0 * rng.float()
  for (peak, slip) in [(depth, 0.0), (-depth / 3.0, 0.0), (-depth * 2.0 / 3.0, 3.99)] {
    [start, end] = [40.0, 110.0].map(x => {
      angle = (360.0 * rng.float()).to_radians()
      Spot(x, 0.0) + Spot(angle.cos(), angle.sin()) * (slip * rng.float())
    }) else panic("there are two")

    cut_along(edit sheet, Stroke.curve([start, Spot(75.0, peak), end]))
  }

  expect sheet.cuts.map(cut => cut.hinge) == List.filled(3, sheet.cuts[0].hinge)
}

test "a line finds its way to a tip past the kink that a shaky hand has left there" {
  // The kink is the first corner of the earlier cut, in twentieths of a millimeter.
  (x, y) = each((1, 14), (3, 12), (6, 40), (20, 2))
  kinked = path([(0, 0)]) + [Point { x: x * grain, y: y * grain }] + path([(75, 20), (150, 0)])
  sheet = after_cutting(
    sheet_with([kinked]),
    Stroke.plain(
      [each(Spot(2.0, -1.0), Spot(-2.0, 1.0), Spot(1.0, 2.0))] + spots([(75, 50), (150, 0)])
    ),
  )
  expect sheet.cuts[1].hinge == sheet.cuts[0].hinge
  expect lay_out(sheet)[2].area.is_near(2250.0, 150.0)
}

test "an end that stops just over 4 mm short isn't joined" {
  stroke = spots([(40, 0), (70, 40)]) + [Spot(100.0, 4.1)]
  expect after_cutting(Sheet(), Stroke.plain(stroke)) fails Miss { reason: :ends_inside, .. }
}

test "a line may be 5 m long, and no longer" {
  // 49 runs of 98 mm and 49 steps of 2 mm, after a first run of 100 mm, come to 5,000 mm.
  var comb: List<(Int, Int)> = [(10, 0)]
  for tooth in 0..49 {
    y = if tooth % 2 == 0 { 100 } else { 2 }
    comb += [(10 + 2 * tooth, y), (12 + 2 * tooth, y)]
  }

  expect reason_for(Sheet(), line_through(comb + [(108, 2)])) is none
  expect reason_for(Sheet(), line_through(comb + [(108, 1)])) == :too_long
}

test "where two pieces lie double, a line cuts the one on top" {
  sheet = sheet_with([notch(60, 70, 80), path([(60, 20), (10, 20), (10, 60), (60, 60)])])
  expect after_cutting(sheet, line_through([(108, 30), (90, 40), (108, 50)])).cuts[2].holder == 2
}

test "a cut is made where its line was drawn, on any piece" (style: Style, seed: u32) {
  sheet = random_sheet(style, seed)
  var rng = random.new(seed), cuts = 0
  while cuts < 3 {
    stroke = random_stroke(sheet, edit rng)
    undivided = Stroke.plain(stroke.spots)
    cut = (after_cutting(sheet, undivided) catch _ { continue }).cuts[sheet.cuts.size]
    cuts += 1

    // A curve gets more points than these, which are exactly on the edges between them.
    (steps, edges) =
      (after_cutting(sheet, stroke).cuts[sheet.cuts.size].path, edges_along(cut.path))
    expect steps.filter(point => cut.path.has(point)) == cut.path
    expect steps.all(point => edges.any(edge => edge.has(point)))

    (holder, drawn) = (lay_out(sheet)[cut.holder], sides_of(stroke.spots))
    is_from_tip = [cut.hinge.from, cut.hinge.to].any(end => {
      sheet.cuts.any(earlier => earlier.hinge.from == end or earlier.hinge.to == end)
    })

    for at, point in cut.path {
      spot = holder.to_table(spot_of(point))

      // An end may go 4 mm to its edge, and 1 mm on to a corner. So may the way in to a tip, whose
      // points are off the grain. The rest are only rounded.
      is_joined = at == 0 or at == cut.path.size - 1 or (is_from_tip and not is_on_grain(point))
      slack = if is_joined { 5.0 } else { 0.05 }
      expect drawn[..drawn.size - 1].any(line => line.distance(spot) <= slack)
    }
  }
}

test "a line that runs on past the paper hinges where it crosses the edge, or by a corner" (
  style: Style,
  seed: u32,
) {
  sheet = random_sheet(style, seed)
  pieces = lay_out(sheet)
  var rng = random.new(seed), cuts = 0
  while cuts < 8 {
    stroke = random_stroke(sheet, edit rng)
    ends = [stroke.spots.first(), stroke.spots.last()].filter_map(end => end)
    if pieces.any(piece => ends.any(end => surrounds(sides_of(piece.corners), end))) { continue }
    cut = (after_cutting(sheet, stroke) catch _ { continue }).cuts[sheet.cuts.size]
    cuts += 1
    (holder, drawn) = (pieces[cut.holder], sides_of(stroke.spots)[..stroke.spots.size - 1])
    for end in [cut.hinge.from, cut.hinge.to].map(point => holder.to_table(spot_of(point))) {
      // The line is followed in steps of a millimeter.
      is_crossed = drawn.any(line => line.distance(end) <= 1.0)
      expect is_crossed or holder.corners.any(corner => corner.distance(end) <= 4.05)
    }
  }
}
