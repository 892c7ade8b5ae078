// Gives the cuts new numbers, by cutting every line again from a whole sheet. The numbers are the
// order of cutting, so they go round the square only as far as that gives the same design.
import ./grid { Edge, Point, edges_along }
import ./order { is_in_order, round_the_square }
import ./outline { square }
import ./sheet { Cut, Sheet }

// `old_numbers` has the number that each piece had before, and begins with the square's 0.
pub data Renumbered { sheet: Sheet, old_numbers: List<Int> }

// How many cuts got a new number.
pub fn Renumbered.changed(self) -> Int {
  List.filled_by(@old_numbers.size, number => number).count(it => @old_numbers[it] != it)
}

// Which cuts are held back can depend on their numbers. So this goes on until there's nothing left
// for a second press to do. The first cut that a round moves is replaced by one that's earlier
// round the square, so the rounds come to an end.
pub fn renumbered(sheet: Sheet) -> Renumbered {
  claim keeps_design(sheet, result)
  claim improved(result.sheet) is none
  claim if improved(sheet) is none { identical(result.sheet, sheet) and result.changed() == 0 }

  var best = Renumbered { sheet, old_numbers: List.filled_by(sheet.pieces.size, number => number) }
  loop {
    next = improved(best.sheet) else return best
    old_numbers = next.old_numbers.map(number => best.old_numbers[number])
    best = Renumbered { sheet: next.sheet, old_numbers }
  }
}

pub proof fn second_press_changes_nothing(sheet: Sheet) {
  claim if renumbered(sheet) returns once {
    if renumbered(once.sheet) returns twice {
      identical(twice.sheet, once.sheet) and twice.changed() == 0
    }
  }
}

// No piece is lost or added, and the square stays the square. Each piece has the edges that it had,
// its cut has the same line and hinge, and it hangs from the same piece.
spec fn keeps_design(was: Sheet, now: Renumbered) -> Bool {
  Renumbered { sheet, old_numbers } = now
  sheet.pieces.size == was.pieces.size
    and old_numbers.size == was.pieces.size
    and old_numbers[0] == 0
    and (every number in 0..was.pieces.size { old_numbers.has(number) })
    and (every number, outline in sheet.pieces {
      was.pieces.get(old_numbers[number]) is some(before) and is_permutation(outline, before)
    })
    and every at, cut in sheet.cuts {
      was.cuts.get(old_numbers[at + 1] - 1) is some(before)
        and cut.path == before.path
        and cut.hinge == before.hinge
        and old_numbers[cut.holder] == before.holder
    }
}

// The same design in an order that's nearer to the aim, if one is found.
fn improved(sheet: Sheet) -> Renumbered? {
  claim if result is some(next) { keeps_design(sheet, next) }

  if is_in_order(sheet.cuts) { return none }
  aim = round_the_square(sheet.cuts)

  // The cuts of each queue keep their order. There are none until a cut has come out wrong.
  var queues = List<List<Int>>(), spoiled = List<Int>()
  loop {
    next = cut_in_turn(sheet.cuts, aim, queues)
    if is_same_design(sheet, next) {
      return if next.changed() > 0 { next } else { none }
    }

    number = try first_spoiled(sheet.cuts, next)
    neighbors = ending_on(sheet.cuts, number)
    match spoiled.count(it => it == number) {
      // Nearly always, a band that shares an end with it has used up its edge.
      0 => queues += neighbors.filter(it => it > number).map(later => [number, later])
      1 => queues.push(neighbors)
      else => return none
    }

    spoiled.push(number)
  }
}

// Always makes the first of the waiting cuts that can be made, and stops when none can.
fn cut_in_turn(cuts: [Cut], take waiting: List<Int>, queues: [List<Int>]) -> Renumbered {
  claim result.old_numbers.size == result.sheet.pieces.size and result.old_numbers[0] == 0

  var next = Renumbered { sheet: Sheet(), old_numbers: [0] }

  // Trying a cut is slow, so none is tried while it has an end that no edge has reached.
  var unreached = cuts.flat_map(ends_of).filter(end => not is_on(end, square()))
  loop {
    at = waiting.find_where(number => {
      not ends_of(cuts[number - 1]).any(end => unreached.has(end))
        and not is_held_back(number, waiting, queues)
        and makes(edit next.sheet, cuts[number - 1])
    }) else return next

    line = edges_along(cuts[waiting[at] - 1].path)
    unreached.retain(end => not is_on(end, line))
    next.old_numbers.push(waiting.remove(at))
  }
}

fn ends_of(cut: Cut) -> List<Point> { [cut.hinge.from, cut.hinge.to] }

fn is_on(point: Point, line: [Edge]) -> Bool { line.any(edge => edge.has(point)) }

fn is_held_back(number: Int, waiting: [Int], queues: [List<Int>]) -> Bool {
  queues.any(queue => queue.has(number) and queue.any(it => it < number and waiting.has(it)))
}

fn makes(edit sheet: Sheet, cut: Cut) -> Bool {
  sheet.cut(cut.path) catch _ { return false }
  true
}

// The old number of the first cut that couldn't be made, or else of one that hangs differently.
fn first_spoiled(cuts: [Cut], next: Renumbered) -> Int? {
  for number in 1..=cuts.size {
    if not next.old_numbers.has(number) { return number }
  }

  for at, cut in next.sheet.cuts {
    number = next.old_numbers[at + 1]
    if next.as_it_was(cut) != cuts[number - 1] { return number }
  }

  none
}

// The cuts that have an end on this one's line, itself among them.
fn ending_on(cuts: [Cut], number: Int) -> List<Int> {
  line = edges_along(cuts[number - 1].path)
  numbers = List.filled_by(cuts.size, at => at + 1)
  numbers.filter(other => ends_of(cuts[other - 1]).any(end => is_on(end, line)))
}

fn is_same_design(was: Sheet, now: Renumbered) -> Bool {
  require now.old_numbers.size == now.sheet.pieces.size and now.old_numbers[0] == 0
  claim if result { keeps_design(was, now) }

  if now.sheet.cuts.size != was.cuts.size { return false }
  for number in 0..was.pieces.size {
    if not now.old_numbers.has(number) { return false }
  }

  for at, cut in now.sheet.cuts {
    if now.as_it_was(cut) != was.cuts[now.old_numbers[at + 1] - 1] { return false }
  }

  for number, outline in now.sheet.pieces {
    if not is_same_ring(outline, was.pieces[now.old_numbers[number]]) { return false }
  }

  true
}

// The cut, with its holder's old number.
fn Renumbered.as_it_was(self, cut: Cut) -> Cut { Cut { ..cut, holder: @old_numbers[cut.holder] } }

// Where an outline begins depends on which cut was the last to divide it.
fn is_same_ring(a: [Edge], b: [Edge]) -> Bool {
  claim if result { is_permutation(a, b) }

  start = a.find(b[0]) else return false
  a[start..] + a[..start] == b
}
