// The swing of a door. It only changes what's drawn, so it can be stopped at any moment.
import math { pi }

import ./paper/layout { Piece, lay_out }
import ./paper/sheet { Sheet }

const swing_ms = 700.0

// `pieces` are those of the sheet just after this cut.
pub data Swing { pieces: List<Piece>, cut: Int, progress: F64 = 0.0 }

pub var swing: Swing? = none

pub fn Swing.shown(self) -> List<Piece> {
  @pieces.map(piece => Piece { ..piece, corners: piece.corners_during(@cut, @progress) })
}

// How upright the door is, from 0 to 1.
pub fn Swing.lift(self) -> F64 { (@progress * pi).sin() }

// Swings open the last cut of each sheet in turn.
pub action play(sheets: List<Sheet>) {
  restart if running

  @swing = none
  if Window.matches_media("(prefers-reduced-motion: reduce)") { return }
  duration = if sheets.size == 1 { swing_ms } else { swing_ms * 0.6 }
  for sheet in sheets {
    @swing = Swing { pieces: lay_out(sheet), cut: sheet.cuts.size }
    began = await Window.next_frame()
    loop {
      time = (await Window.next_frame() - began) / duration
      if time >= 1.0 { break }
      if edit @swing is some(door) { door.progress = time * time * (3.0 - 2.0 * time) }
    }
  }

  @swing = none
}

pub fn settle() {
  play.stop()
  @swing = none
}
