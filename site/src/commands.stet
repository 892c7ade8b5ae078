// What the buttons and the keyboard's shortcuts do. They come through here so that a half-made line
// or drag is dropped whenever one of them changes the sheet.
import ./drag
import ./hand { Tool }
import ./paper/examples { Example }
import ./studio

pub type Action =
  | choose(Tool)
  | unpin
  | drop
  | undo
  | redo
  | new_sheet
  | remove(Int)
  | mirror
  | renumber
  | replay
  | show(Example)

pub fn run(action: Action) {
  was = copy studio.sheet
  match action {
    :choose(tool) => hand.choose(tool)
    :unpin => hand.unpin()
    :drop => drop()
    :undo if drag.trial is not none => drag.drop()
    :undo => if hand.marks.is_empty() { studio.undo() } else { hand.unpin() }
    :redo => studio.redo()
    :new_sheet => studio.start_over()
    :remove(number) => studio.remove(number)
    :mirror => studio.change_picked(:mirror, hand.repeat)
    :renumber => studio.renumber()
    :replay => studio.replay()
    :show(example) => studio.open(example.name, example.pattern.cut_out())
  }

  if studio.sheet != was { drop() }
}

fn drop() {
  hand.drop()
  drag.drop()
}
