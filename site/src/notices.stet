// What the page has to say about the last thing that was done.
import ./paper/fault { Fault }
import ./paper/miss { Miss }
import ./paper/plane { Spot }

// An outcome is anything that wasn't refused, even if it changed nothing.
pub type Notice =
  | quiet
  | outcome(title: Text, detail: Text)
  | cut_refused(miss: Miss, line: List<Spot>)
  | change_refused(Fault)

pub var current = Notice.quiet

var outlasts_pick = false

pub fn say(take notice: Notice) { @current = notice }

pub fn clear() {
  @current = :quiet
  @outlasts_pick = false
}

// Picking another piece clears the notice. This spares it from the next pick only.
pub fn keep_through_next_pick() { @outlasts_pick = true }

pub fn after_pick(is_another: Bool) {
  if is_another and not @outlasts_pick { clear() }
  @outlasts_pick = false
}
