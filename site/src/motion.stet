// The swing of a door. It only changes what's drawn, so it can be stopped at any moment.
import math { pi }

import ./paper/layout { Piece, lay_out }
import ./paper/pattern { stages }
import ./paper/sheet { Sheet }

// The doors of cut `first` and of any later cuts open together.
pub data Swing { pieces: List<Piece>, first: Int, progress: F64 = 0.0 }

pub var swing: Swing? = none

pub fn Swing.shown(self) -> List<Piece> {
  @pieces.map(piece => Piece { ..piece, corners: piece.corners_during(@first, @progress) })
}

// How upright the door is, from 0 to 1.
pub fn Swing.lift(self) -> F64 { (@progress * pi).sin() }

pub fn play(sheet: Sheet, first: Int) {
  if Window.matches_media("(prefers-reduced-motion: reduce)") { return }
  animate([Swing { pieces: lay_out(sheet), first }], 700ms)
}

// A replay is asked for, so it plays even if motion is reduced.
pub fn replay(sheet: Sheet) {
  animate(stages(sheet).map(it => Swing { pieces: lay_out(it), first: it.cuts.size }), 420ms)
}

action animate(swings: List<Swing>, duration: Duration) {
  restart if running

  for next in swings {
    @swing = next
    began = await Window.next_frame()
    loop {
      time = (await Window.next_frame() - began) / F64(duration.ms())
      if time >= 1.0 { break }
      if edit @swing is some(door) { door.progress = time * time * (3.0 - 2.0 * time) }
    }
  }

  @swing = none
}

pub fn settle() {
  animate.stop()
  @swing = none
}
