// The versions of the design that Undo and Redo step through.
import extra/undo { History }

import ./paper/sheet { Sheet }

// Two sheets alone can't show that Renumber came between them, since Mirror can swap two cuts'
// lines too.
pub data Version { sheet: Sheet, renumberings: Int = 0 }

var steps = History<Version>.new(max_steps: 200)

pub live can_undo = @steps.can_undo()
pub live can_redo = @steps.can_redo()

// This is one step of Undo, unless it changes nothing.
pub fn change(edit version: Version, next: Sheet, is_renumbered: Bool) {
  @steps.change(edit version, it => {
    it.sheet = next
    if is_renumbered { it.renumberings += 1 }
  })
}

// These two return false if there's no such step.
pub fn step_back(edit version: Version) -> Bool { @steps.undo(edit version) }

pub fn step_forward(edit version: Version) -> Bool { @steps.redo(edit version) }

pub fn clear() { @steps.clear() }

// The number that a cut has now, given the one that it had a step away. If cuts have come, gone or
// been renumbered, it's found by its line.
pub fn Version.number_of(self, was: Version, number: Int) -> Int? {
  if @sheet.cuts.size == was.sheet.cuts.size and @renumberings == was.renumberings { return number }
  line = was.sheet.cuts[number - 1].path
  @sheet.cuts.find_where(cut => cut.path == line).map(at => at + 1)
}
