// Changes a cut that has been made, by cutting every line again from a whole sheet.
import ./fault { Fault }
import ./followers { going_along }
import ./crossings { crosses_itself, touch }
import ./grid { Edge, Point, edges_along }
import ./outline { double_area, square }
import ./plane { spot_of }
import ./redraw { Rounding, attainable, redrawn }
import ./refusal { Refusal }
import ./sheet { Cut, Sheet, shortest_hinge, smallest_area }
import ./straight { has_straight_hinge }
import ./stretch { Change }
import ./strokes { longest_stroke }
import ./symmetry { Repeat }
import ./twins { Twin, twins_by_side }

// `moved` has the numbers of the cuts that went along, with the picked one and its twins.
pub data Report { moved: List<Int>, sides_without_twin: Int }

pub fn adjust(
  edit sheet: Sheet,
  picked: Int,
  change: Change,
  repeat: Repeat = :once,
) -> ignorable Report fails Fault {
  claim if fails { identical(sheet, old sheet) } else { sheet.cuts.size == old sheet.cuts.size }

  // A cut that doesn't go along keeps its number and its line.
  claim if succeeds {
    every at, cut in old sheet.cuts {
      goes_along(old sheet.cuts, at + 1, picked, repeat) or runs_along(sheet.cuts[at], cut.path)
    }
  }

  // Every piece hinges between its cut's ends.
  claim if succeeds {
    every cut in sheet.cuts { runs_along(cut, cut.path) }
  }

  sides = twins_by_side(sheet.cuts, picked, repeat)
  leaders = [Twin { number: picked }] + sides.flat_map(twins => twins)
  moved = new_lines(sheet.cuts, leaders, change, :tidy)
  next = cut_again(sheet.cuts, moved) catch fault {
    // A stretch can't make its own cuts cross, but rounding can if they're a hair apart.
    if fault is not :crosses(_, _) or not fault.cuts().all(number => moved.has(number)) {
      fail fault
    }

    cut_again(sheet.cuts, new_lines(sheet.cuts, leaders, change, :close))
  }

  check_scissors(sheet.cuts, next.cuts)
  sheet = next
  Report { moved: moved.keys(), sides_without_twin: sides.count(twins => twins.is_empty()) }
}

spec fn goes_along(cuts: [Cut], number: Int, picked: Int, repeat: Repeat) -> Bool {
  going_along(cuts, picked).has(number) or any side in twins_by_side(cuts, picked, repeat) {
    any twin in side { going_along(cuts, twin.number).has(number) }
  }
}

// The cut is that line, from either end, and its hinge joins those ends.
spec fn runs_along(cut: Cut, line: [Point]) -> Bool {
  (cut.path == line or cut.path == line.reversed())
    and cut.path.first() == cut.hinge.from
    and cut.path.last() == cut.hinge.to
}

// The new line of each cut that goes along with one of the leaders, by its number.
fn new_lines(
  cuts: [Cut],
  leaders: [Twin],
  change: Change,
  rounding: Rounding,
) -> Map<Int, List<Point>> fails Fault {
  claim if succeeds {
    every number, _ in result {
      any leader in leaders { going_along(cuts, leader.number).has(number) }
    }
  }

  var moved = Map<Int, List<Point>>()

  // Of two twins that are nested, the outer one goes first and takes the other along.
  groups = leaders.map(leader => (leader, going_along(cuts, leader.number)))
  for (leader, group) in groups.sorted_by(((_, group)) => -group.size) {
    if moved.has(leader.number) { continue }
    stretch = attainable(cuts, leader.number, leader.version_of(change), rounding)
    for number, line in redrawn(cuts, group, stretch, rounding) {
      if moved.get(number) is some(other) and other != line { fail Fault.pulled_two_ways(number) }
      moved[number] = line
    }
  }

  moved
}

fn cut_again(cuts: [Cut], moved: Map<Int, List<Point>>) -> Sheet fails Fault {
  claim if succeeds { result.cuts.size == cuts.size }
  claim if succeeds {
    every at, cut in cuts { runs_along(result.cuts[at], moved.get(at + 1) else cut.path) }
  }

  var sheet = Sheet()
  for at, cut in cuts {
    line = moved.get(at + 1) else cut.path
    sheet.cut(line) catch reason { fail fault_of(line, reason, sheet.cuts, moved) }
  }

  sheet
}

// Why a line was refused after the `earlier` cuts. Of two that cross, one that moved is at fault.
fn fault_of(line: [Point], reason: Refusal, earlier: [Cut], moved: Map<Int, List<Point>>) -> Fault {
  (number, seam) = (earlier.size + 1, edges_along(line))
  back = Edge { from: line[line.size - 1], to: line[0] }
  is_tiny = back.is_shorter_than(shortest_hinge)
    or (double_area(seam) + back.sweep()).abs() < 2 * smallest_area
  if is_tiny or reason == :too_small { return :too_small(number) }
  if crosses_itself(seam) { return :crosses(number, number) }
  ends = [back.from, back.to]
  if earlier.find_where(cut => touch(seam, edges_along(cut.path), ends)) is some(at) {
    return if moved.has(number) { :crosses(number, at + 1) } else { :crosses(at + 1, number) }
  }

  if touch(seam, square(), ends) { :leaves_paper(number) } else { :loses_hinge(number) }
}

// The scissors have two rules that the sheet doesn't. A cut from a file may break them already.
fn check_scissors(was: [Cut], now: [Cut]) fails Fault {
  for at, cut in now {
    number = at + 1
    if is_too_long(cut) and not is_too_long(was[at]) { fail Fault.too_long(number) }
    if not has_straight_hinge(now, number) and has_straight_hinge(was, number) {
      fail Fault.loses_hinge(number)
    }
  }
}

fn is_too_long(cut: Cut) -> Bool { strokes.length(cut.path.map(spot_of)) > longest_stroke }
