// The design that's being worked on, and what the page has to say about the last thing done to it.
import ./motion
import ./paper/aim { possible_hinges }
import ./paper/collisions { collisions_among }
import ./paper/layout { lay_out }
import ./paper/plane { Spot }
import ./paper/scissors { Miss, cut_along }
import ./paper/sheet { Sheet }
import ./paper/wording { journey }

pub type Notice = quiet | done(title: Text, detail: Text) | refused(miss: Miss, stroke: List<Spot>)

pub var sheet = Sheet()
pub var notice = Notice.quiet

pub live pieces = lay_out(@sheet)
pub live collisions = collisions_among(@pieces)
pub live hinges = possible_hinges(@sheet, @pieces)

pub fn cut(stroke: [Spot]) {
  var next = @sheet
  cut_along(edit next, stroke) catch miss {
    @notice = :refused(miss, stroke)
    return
  }

  @sheet = next
  motion.play([@sheet])
  announce(@sheet.cuts.size)
}

fn announce(number: Int) {
  struck = @collisions.first_where(it => {
    @pieces[it.over].swings_with(number) or @pieces[it.under].swings_with(number)
  })

  detail: Text = if struck is some(collision) {
    "{collision.sentence()} The stripes show where the paper lies double."
  } else {
    "Cut that piece again from the same edge, and its middle flips the other way."
  }

  @notice = :done("Piece {number} {journey(@sheet, @pieces[number])}.", detail)
}

pub fn clear_notice() { @notice = :quiet }
