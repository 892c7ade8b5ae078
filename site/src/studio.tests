import test_tabs { css, open_tab, wait }

import ./helpers/page {
  begin_drag, blank_sheet, click_at, drag, headline, open_last_download, piece_bounds, piece_count,
  tab_storing, tab_with,
}
import ./paper/grid { Point }
import ./paper/helpers/samples { corner_band, jagged_tooth, wobbly_band }

with test_tabs

const top_notch = [(30, -9), (30, 40), (110, 40), (110, -9)]
const left_notch = [(-9, 80), (20, 80), (20, 120), (-9, 120)]

test "a cut and a new sheet can each be undone and redone" {
  tab = blank_sheet()
  expect tab.is_disabled("Redo") and tab.is_disabled("New sheet")
  drag(tab, top_notch)
  drag(tab, left_notch)
  tab.click("New sheet")
  expect piece_count(tab) == 1
  tab.click("Undo")
  expect piece_count(tab) == 3
  tab.press("ctrl+z")
  expect piece_count(tab) == 2
  tab.click("Redo")
  expect piece_bounds(tab, 2) == [-20, 80, 0, 120]
}

test "undoing in the middle of a swing leaves no door behind" {
  tab = blank_sheet()
  begin_drag(tab, top_notch)
  tab.pointer_up()
  wait(200ms)
  tab.click("Undo")
  expect piece_count(tab) == 1 and tab.count(css(".door")) == 0
}

test "Undo takes back a pin before it takes back a cut" {
  tab = blank_sheet()
  drag(tab, top_notch)
  tab.click("Straight")
  click_at(tab, left_notch[..2])
  tab.click("Undo")
  expect piece_count(tab) == 2 and tab.count(css(".pin")) == 1
  tab.click("New sheet")
  expect tab.count(css(".pin")) == 0
}

test "the design and its paper outlast a reload" {
  tab = blank_sheet()
  drag(tab, top_notch)
  drag(tab, left_notch)
  tab.click("Undo")
  tab.click("Indigo")
  tab.reload()
  expect piece_count(tab) == 2 and piece_bounds(tab, 1) == [30, -40, 110, 0]
  expect tab.attribute(css("#stage .paper"), "fill") == "#1b2a5c"
}

test "two tabs share one sheet, and neither can undo the other's work" {
  first = blank_sheet()
  drag(first, top_notch)
  second = open_tab("/")
  drag(second, left_notch)
  expect piece_count(first) == 3 and piece_count(second) == 3
  expect first.is_disabled("Undo")
}

test "cutting goes on when the browser can't save" {
  tab = blank_sheet()
  tab.set_storage_full(true)
  drag(tab, top_notch)
  expect piece_count(tab) == 2
}

test "the page takes a 99th cut, and explains why it won't take another" {
  set_time_limit(120s)
  tab = tab_with(List.filled_by(98, number => wobbly_band(number)))
  drag(tab, [(30, 159), (40, 130), (50, 159)])
  expect headline(tab) == "Piece 99 flipped over the bottom edge."
  drag(tab, [(70, 159), (80, 130), (90, 159)])
  expect headline(tab) == "This sheet has all the cuts it can hold."
  tab.reload()
  expect piece_count(tab) == 100
}

// These take a few seconds for each step. The time limit is what finds a step that takes minutes.
test "the fullest sheet of cuts side by side can be loaded, changed, saved and printed" {
  set_time_limit(120s)
  change_save_and_print(List.filled_by(99, number => jagged_tooth(number)))
}

test "the fullest sheet of nested cuts can be loaded, changed, saved and printed" {
  set_time_limit(120s)
  change_save_and_print(List.filled_by(99, number => wobbly_band(number, steps: 1497)))
}

test "the fullest sheet of bands on a used-up edge can be loaded, changed, saved and printed" {
  set_time_limit(120s)
  change_save_and_print(List.filled_by(99, number => corner_band(number)))
}

fn change_save_and_print(paths: [List<Point>]) {
  expect paths.all(path => path.size == 1500)
  tab = tab_storing(paths)
  tab.set_reduced_motion(true)
  tab.click("Save design")
  tab.click("Remove cut 5")
  expect piece_count(tab) == 99
  open_last_download(tab)
  tab.click("Cutting guide")
  expect tab.count(css(".guide li")) == 99
}
