// What the page says of Undo, and what Undo then does.
import random
import test_tabs { BrowserTab, open_tab }

import ./helpers/page {
  areas, blank_sheet, click_at, coaching, cut_straight, drag, enter, guide_lines, headline,
  open_last_download, tab_adjusting, tab_with,
}
import ./paper/helpers/samples { notch, path }

with test_tabs

const peaks: List<List<(Int, Int)>> = [
  [(20, 0), (35, 30), (50, 0)],
  [(90, 0), (105, 20), (120, 0)],
  [(0, 50), (20, 70), (0, 90)],
]

fn says_no_cut_changed(tab: BrowserTab) -> Bool {
  headline(tab) == "No cut changed." and not coaching(tab).contains("Undo")
}

test "a mirror, a size and a file that change no cut say so, and leave Redo alone" {
  tab = blank_sheet()
  cut_straight(tab, peaks)
  for control in ["Undo", "Adjust"] { tab.click(control) }
  click_at(tab, [(35, -10)])
  tab.click("Mirror")
  expect says_no_cut_changed(tab)
  for control in ["Piece 2", "Piece 1"] { tab.click(control) }
  enter(tab, "Depth", "30.0")
  expect says_no_cut_changed(tab)
  for control in ["Piece 2", "Save design"] { tab.click(control) }
  open_last_download(tab)
  expect says_no_cut_changed(tab)
  tab.click("Redo")
  expect areas(tab) == [21_350, 450, 300, 400]
}

test "the example that's already there says that no cut changed" {
  tab = open_tab("/")
  tab.click("Garden")
  expect says_no_cut_changed(tab) and tab.is_disabled("Undo")
}

test "a drag that ends where it began says that no cut changed, in place of the last promise" {
  tab = tab_adjusting(peaks, (35, -10))
  enter(tab, "Depth", "40")
  expect coaching(tab) == "Cut 1 is adjusted. Undo will take it back."
  drag(tab, each([(35, -10), (45, -10), (35, -10)], [(35, -10), (35, -30)]))
  expect says_no_cut_changed(tab) and areas(tab) == [21_200, 600, 300, 400]
}

test "an arrow key that's square to the hinge says that no cut changed" {
  tab = tab_with([notch(20, 50, 30)])
  for control in ["Adjust", "Piece 1"] { tab.click(control) }
  for key in ["right", "up"] { tab.press(key) }
  expect says_no_cut_changed(tab) and guide_lines(tab) == ["25,0 25,30 55,30 55,0"]
}

test "a mirror that does change a cut promises an Undo, which takes back only that" {
  tab = tab_adjusting([[(20, 0), (25, 30), (50, 0)], peaks[1]], (28, -10))
  tab.click("Mirror")
  expect coaching(tab) == "Cut 1 is mirrored. Undo will take it back."
  expect guide_lines(tab) == ["20,0 45,30 50,0", "90,0 105,20 120,0"]
  tab.click("Undo")
  expect guide_lines(tab) == ["20,0 25,30 50,0", "90,0 105,20 120,0"]
}

test "Undo keeps the last 200 steps, and each arrow key is one" {
  set_time_limit(120s)
  tab = tab_with([path([(20, 0), (25, 20), (30, 0)])])
  for control in ["Adjust", "Snap to a grid", "Piece 1"] { tab.click(control) }
  for key in List.filled(101, "right") + List.filled(100, "left") { tab.press(key) }
  for _ in 0..200 {
    expect not tab.is_disabled("Undo")
    tab.click("Undo")
  }

  expect tab.is_disabled("Undo") and guide_lines(tab) == ["21,0 26,20 31,0"]
}

type Step =
  | mirror
  | size
  | nudge
  | carry_and_return
  | open
  | example
  | remove
  | renumber
  | undo
  | redo

fn cuts_of(tab: BrowserTab) -> Text { tab.stored(:local, "pattern") else panic("it's been stored") }

// Returns false if the step's control isn't there to be used.
fn take_step(tab: BrowserTab, step: Step, edit rng: random.Rng) -> Bool {
  number = 1 + rng.below(2)
  if not tab.is_visible("Piece {number}") and step is not :open | :example | :undo | :redo {
    return false
  }

  if step is :mirror | :size | :nudge | :carry_and_return { tab.click("Piece {number}") }
  match step {
    :mirror => tab.click("Mirror")
    :size => enter(tab, ["Width", "Depth"][rng.below(2)], ["30.0", "20.0", "200"][rng.below(3)])
    :nudge => tab.press("right")
    :carry_and_return => {
      tab.key_down("shift")
      for key in ["right", "left"] { tab.press(key) }
      tab.key_up("shift")
    }
    :open => {
      if rng.below(2) == 0 { tab.click("Save design") }
      open_last_download(tab)
    }
    :example => tab.click("Shutters")
    :remove => tab.click("Remove cut {number}")
    :renumber => tab.click("Renumber")
    :undo => tab.press("ctrl+z")
    :redo => tab.press("ctrl+shift+z")
  }

  true
}

test "whatever is done, a promised Undo gives back the cuts from just before it" {
  set_time_limit(120s)
  tab = tab_with([path([(90, 0), (95, 20), (120, 0)]), notch(20, 50, 30)])
  tab.set_frame_rate(4)
  for control in ["Adjust", "Save design"] { tab.click(control) }
  var rng = random.new(each(0..16)), past = List<Text>(), future = List<Text>()
  for _ in 0..20 {
    (step, before) = (Step.all[rng.below(Step.all.size)], cuts_of(tab))
    if not take_step(tab, step, edit rng) { continue }
    after = cuts_of(tab)
    if step == :undo {
      if past.pop() is some(earlier) {
        expect after == earlier
        future.push(before)
      }
    } else if step == :redo {
      if future.pop() is some(later) {
        expect after == later
        past.push(before)
      }
    } else if after != before {
      past.push(before)
      future.clear()
    } else {
      words = coaching(tab)
      expect not words.contains("Undo")
      expect ["No cut changed.", "No number changes.", "Nothing was changed."].any(
        it => words.contains(it)
      )
    }

    expect tab.is_disabled("Undo") == past.is_empty()
      and tab.is_disabled("Redo") == future.is_empty()
    if coaching(tab).contains("Undo") and step is not :undo | :redo {
      tab.click("Undo")
      expect cuts_of(tab) == before
      tab.click("Redo")
    }
  }
}
