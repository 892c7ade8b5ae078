// Gives the cuts new numbers, by cutting every line again from a whole sheet. The numbers are the
// order of cutting, so they go round the square only as far as that gives the same design.
import ./grid { Edge }
import ./order { round_the_square }
import ./sheet { Cut, Sheet }

// `old_numbers` has the number that each piece had before, and begins with the square's 0.
pub data Renumbered { sheet: Sheet, old_numbers: List<Int> }

// How many cuts got a new number.
pub fn Renumbered.changed(self) -> Int {
  List.filled_by(@old_numbers.size, number => number).count(it => @old_numbers[it] != it)
}

pub fn renumbered(sheet: Sheet) -> Renumbered {
  improved(sheet)
    else Renumbered { sheet, old_numbers: List.filled_by(sheet.pieces.size, number => number) }
}

// The same design in an order that's nearer to the aim, if one is found.
fn improved(sheet: Sheet) -> Renumbered? {
  aim = round_the_square(sheet.cuts)
  if aim == aim.sorted() { return none }
  next = cut_in_turn(sheet.cuts, aim)
  if is_same_design(sheet, next) and next.changed() > 0 { next } else { none }
}

// Always makes the first of the waiting cuts that can be made, and stops when none can.
fn cut_in_turn(cuts: [Cut], take waiting: List<Int>) -> Renumbered {
  var next = Renumbered { sheet: Sheet(), old_numbers: [0] }, at = 0
  while at < waiting.size {
    next.sheet.cut(cuts[waiting[at] - 1].path) catch _ {
      at += 1
      continue
    }

    next.old_numbers.push(waiting.remove(at))
    at = 0
  }

  next
}

fn is_same_design(was: Sheet, now: Renumbered) -> Bool {
  if now.sheet.cuts.size != was.cuts.size { return false }
  for at, cut in now.sheet.cuts {
    if now.as_it_was(cut) != was.cuts[now.old_numbers[at + 1] - 1] { return false }
  }

  for number, outline in now.sheet.pieces {
    if not is_same_ring(outline, was.pieces[now.old_numbers[number]]) { return false }
  }

  true
}

// The cut, with its holder's old number.
fn Renumbered.as_it_was(self, cut: Cut) -> Cut { Cut { ..cut, holder: @old_numbers[cut.holder] } }

// Where an outline begins depends on which cut was the last to divide it.
fn is_same_ring(a: [Edge], b: [Edge]) -> Bool {
  start = a.find(b[0]) else return false
  a[start..] + a[..start] == b
}
