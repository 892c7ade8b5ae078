// Each reason for leaving the paper uncut, with what a student is told about it.
pub table Refusal | title: Str                                         | advice: Str {
  misses_paper    | "That line doesn't cut into the paper."            | "Start on an edge, travel over the dark paper, and come back to that edge."
  in_gap          | "That line doesn't cut into the paper."            | "The paper there has flipped, so draw on the flap."
  island          | "That shape never reaches an edge."                | "An island has nothing to hinge on. Start on an edge, and come back to it."
  starts_inside   | "That cut starts in the middle of the paper."      | "Scissors have to come in from an edge, so start on one or just outside it."
  ends_inside     | "That cut stops in the middle of the paper."       | "A slit frees nothing. Carry on until you're back at the edge where you started."
  two_edges       | "That cut starts on one edge and ends on another." | "A door can't swing on two edges at once. Come back to the edge where you started."
  curved_edge     | "That edge is too curved or too short to be a hinge." | "A door needs a straight hinge. Start and end on one straight edge."
  blocked_hinge   | "Paper sticks out between the two ends of that cut." | "A hinge has to run straight from one end to the other, with nothing in its way."
  crosses_itself  | "That cut crosses itself."                         | "The loop would drop out with nothing to hinge on. Keep the line clear of itself."
  leaves_paper    | "That cut leaves the paper and comes back."        | "It would free more than one piece. Cut one at a time, and steer round the gaps."
  too_small       | "That piece or its hinge is too small to flip."    | "Leave more room between the two ends, and cut further in."
  too_long        | "That cut has too many twists to keep."            | "Try making it as a few shorter cuts."
  different_cut   | "It would have been a different cut there."        | "Repeat makes only the same cut, so draw that side by itself."
  sheet_full      | "This sheet has all the cuts it can hold."         | "Remove one, or start a new sheet."
}
