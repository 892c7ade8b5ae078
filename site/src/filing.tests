import test_tabs { css, wait }

import ./helpers/page {
  areas, blank_sheet, cut_straight, headline, open_file, open_last_download, piece_bounds,
  piece_count, tab_with,
}
import ./paper/helpers/samples { notch, wobbly_band }

with test_tabs

test "a saved design shows each piece where it lies, and opens again" {
  tab = tab_with([notch(30, 120, 60), notch(45, 105, 30)])
  tab.click("Pine")
  tab.click("Save design")
  text = tab.downloads()[0].text()
  expect text.starts_with(`<svg xmlns="http://www.w3.org/2000/svg" width="310mm"`)
  expect text.split_text("<path").list().size == 1 + 3
  expect text.contains("120,-60 30,-60") and text.contains("105,30 45,30")

  tab.click("New sheet")
  tab.click("Ink")
  open_last_download(tab)
  expect headline(tab) == "This is mine.svg."
  expect piece_count(tab) == 3 and piece_bounds(tab, 2) == [45, 0, 105, 30]
  expect tab.attribute(css("#stage .paper"), "fill") == "#143b30"
}

test "a file brings its paper even if no cut changes, and Undo leaves the paper alone" {
  tab = blank_sheet()
  cut_straight(tab, [[(20, 0), (35, 30), (50, 0)]])
  for control in ["Pine", "Save design", "Ink"] { tab.click(control) }
  open_last_download(tab)
  expect headline(tab) == "No cut changed." and tab.attribute("Pine", "aria-pressed") == "true"
  tab.click("Ink")
  cut_straight(tab, [[(90, 0), (105, 20), (120, 0)]])
  open_last_download(tab)
  expect areas(tab) == [22_050, 450] and tab.attribute("Pine", "aria-pressed") == "true"
  tab.click("Undo")
  expect areas(tab) == [21_750, 450, 300] and tab.attribute("Pine", "aria-pressed") == "true"
}

test "a saved guide has the numbered template and the steps" {
  tab = tab_with([notch(30, 120, 60), notch(45, 105, 30)])
  tab.click("Save guide")
  wait(1s)
  text = tab.downloads()[0].text()
  expect text.contains(`d="M45,0 45,30 105,30 105,0"`) and text.contains(">2</text>")
  expect text.contains("<li>Cut from the top edge. Leave it in place.</li>")
}

test "a file that isn't a whole design is refused, and the sheet stays as it was" {
  text = each(
    "<svg></svg>",
    `<svg><metadata>ink {"cuts":[[[0,0],[5`,
    `<svg><metadata>ink {"cuts":[[[0,900000],[800000,800000],[900000,0]]]}</metadata></svg>`,
  )
  tab = tab_with([notch(30, 120, 60)])
  open_file(tab, "odd.svg", text.bytes)
  expect tab.has_text(css(".toasts"), "odd.svg isn't a design that was saved here")
  expect piece_count(tab) == 2
}

test "a design with many curved cuts opens exactly as it was saved" {
  tab = tab_with([])
  tab.click("Lotus")
  tab.click("Save design")
  saved = tab.downloads()[0]
  tab.click("New sheet")
  open_last_download(tab)
  tab.reload()
  tab.click("Save design")
  expect piece_count(tab) == 25 and tab.downloads().last() == saved
}

test "a full sheet opens whole" {
  set_time_limit(120s)
  tab = tab_with(List.filled_by(99, number => wobbly_band(number)))
  tab.set_reduced_motion(true)
  tab.click("Save design")
  tab.click("New sheet")
  expect piece_count(tab) == 1
  open_last_download(tab)
  expect piece_count(tab) == 100
}
