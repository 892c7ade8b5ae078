// What the page says of Undo, and what Undo then does.
import test_tabs { BrowserTab, open_tab }

import ./gestures {
  areas, blank_sheet, click_at, coaching, drag, enter, guide_lines, headline, open_last_download,
  rule, tab_adjusting,
}

with test_tabs

const peaks: List<List<(Int, Int)>> = [
  [(20, 0), (35, 30), (50, 0)],
  [(90, 0), (105, 20), (120, 0)],
  [(0, 50), (20, 70), (0, 90)],
]

fn says_no_cut_changed(tab: BrowserTab) -> Bool {
  headline(tab) == "No cut changed." and not coaching(tab).contains("Undo")
}

test "a mirror, a size and a file that change no cut say so, and leave Redo alone" {
  tab = blank_sheet()
  rule(tab, peaks)
  for control in ["Undo", "Adjust"] { tab.click(control) }
  click_at(tab, [(35, -10)])
  tab.click("Mirror")
  expect says_no_cut_changed(tab)
  for control in ["Piece 2", "Piece 1"] { tab.click(control) }
  enter(tab, "Depth", "30.0")
  expect says_no_cut_changed(tab)
  for control in ["Piece 2", "Save design"] { tab.click(control) }
  open_last_download(tab)
  expect says_no_cut_changed(tab)
  tab.click("Redo")
  expect areas(tab) == [21_350, 450, 300, 400]
}

test "so does the example that's already there" {
  tab = open_tab("/")
  tab.click("Garden")
  expect says_no_cut_changed(tab) and tab.is_disabled("Undo")
}

test "so does a drag that ends where it began, in place of the last change's promise" {
  tab = tab_adjusting(peaks, (35, -10))
  enter(tab, "Depth", "40")
  expect coaching(tab) == "Cut 1 is adjusted. Undo will take it back."
  drag(tab, each([(35, -10), (45, -10), (35, -10)], [(35, -10), (35, -30)]))
  expect says_no_cut_changed(tab) and areas(tab) == [21_200, 600, 300, 400]
}

test "a mirror that does change a cut promises an Undo, which takes back only that" {
  tab = tab_adjusting([[(20, 0), (25, 30), (50, 0)], peaks[1]], (28, -10))
  tab.click("Mirror")
  expect coaching(tab) == "Cut 1 is mirrored. Undo will take it back."
  expect guide_lines(tab) == ["20,0 45,30 50,0", "90,0 105,20 120,0"]
  tab.click("Undo")
  expect guide_lines(tab) == ["20,0 25,30 50,0", "90,0 105,20 120,0"]
}
