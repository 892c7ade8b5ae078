import test_tabs { css, open_tab, wait }

import ./helpers/page {
  areas, bounds_of, click_at, coaching, cut_straight, enter, guide_lines, headline,
  open_last_download, piece_count, sizes, tab_adjusting, tab_storing, tab_with,
}
import ./paper/helpers/samples { corner_band, jagged_tooth, notch, two_peaks, wobbly_band }

with test_tabs

test "a click picks a piece, but not the square or the table, and never cuts" {
  tab = tab_adjusting([[(30, 0), (50, 40), (70, 0)]], (50, -20))
  expect sizes(tab) == "40 by 40" and bounds_of(tab, ".picked") == [30, -40, 70, 0]
  expect tab.attribute("Piece 1", "aria-pressed") == "true"
  click_at(tab, [each((100, 100), (50, 20), (-30, 80))])
  expect tab.count(css(".picked")) == 0 and not tab.is_visible("Mirror")
  click_at(tab, [(90, 0), (110, 40), (130, 0)])
  tab.press("down")
  tab.press("enter")
  expect piece_count(tab) == 2 and tab.count(css(".pin")) == 0
}

test "a fan is mirrored and made shallower, until a band would cross" {
  fan: List<List<(Int, Int)>> = [
    [(40, 0), (75, 60), (110, 0)],
    [(40, 0), (60, -15), (80, 0)],
    [(40, 0), (70, -40), (100, 0)],
  ]
  tab = tab_adjusting(fan, (75, -50))
  tab.click("Mirror")
  expect headline(tab) == "Cut 1 is mirrored, with 2 other cuts."
  expect guide_lines(tab)[1..] == ["70,0 90,15 110,0", "50,0 80,40 110,0"]
  enter(tab, "Depth", "30")
  expect areas(tab) == [21_450, 450, 150, 450]
  tab.click("Piece 3")
  enter(tab, "Depth", "10")
  expect areas(tab) == [21_450, 750, 75, 225]
  enter(tab, "Depth", "40")
  expect headline(tab) == "Cut 3 would cross cut 1." and tab.count(css(".at-fault")) == 2
  expect areas(tab) == [21_450, 750, 75, 225] and sizes(tab) == "60 by 10"
}

test "a size that's no good is explained, and leaves Undo as it was" {
  tab = tab_adjusting(two_peaks, (35, -10))
  for (field, typed, reason) in [
    ("Width", "1", "Cut 1 would leave a piece or a hinge too small to flip."),
    ("Depth", "0", "The Depth of cut 1 has to be a positive number."),
    ("Depth", "-10", "The Depth of cut 1 has to be a positive number."),
    ("Width", "wide", "The Width of cut 1 has to be a positive number."),
    ("Depth", "", "The Depth of cut 1 has to be a positive number."),
  ] {
    enter(tab, field, typed)
    expect headline(tab) == reason and sizes(tab) == "30 by 30"
  }

  enter(tab, "Width", "30.0")
  tab.click("Undo")
  expect areas(tab) == [22_050, 450]
}

test "a door on a slanted edge follows it, and is where it was after 40 changes" {
  set_time_limit(120s)
  tab = tab_adjusting([[(30, 0), (90, 80), (90, 0)], [(45, 20), (40, 55), (75, 60)]], (80, -20))
  tab.click("Piece 2")
  expect sizes(tab) == "50 by 25"
  tab.click("Piece 1")
  enter(tab, "Depth", "60")
  expect guide_lines(tab)[1] == "45,15 40,41.25 75,45"
  expect tab.has_text(css(".offcuts"), "flipped over an edge of cut 1")
  for at in 0..40 {
    enter(tab, "Depth", ["37", "80"][at % 2])
    expect headline(tab) == "Cut 1 is adjusted, with 1 other cut."
  }

  expect guide_lines(tab) == ["30,0 90,80 90,0", "45,20 40,55 75,60"]
}

test "a new cut can hinge on an edge that has been stretched to an awkward slope" {
  tab = tab_adjusting([[(30, 0), (90, 80), (100, 0)]], (80, -20))
  enter(tab, "Width", "73.3")
  enter(tab, "Depth", "77.7")
  cut_straight(tab, [[(44, 20), (30, 55), (76, 60)]])
  expect headline(tab) == "Piece 2 flipped over an edge of cut 1."
}

test "Four sides changes each twin in one step, and says how many sides had none" {
  tab = tab_with([])
  tab.click("Four sides")
  cut_straight(tab, [[(50, 0), (75, 30), (100, 0)]])
  tab.click("Remove cut 3")
  tab.click("Adjust")
  tab.click("Piece 1")
  enter(tab, "Depth", "50")
  expect areas(tab) == [18_750, 1250, 1250, 1250]
  expect tab.texts(css(".coach span")) == ["1 side had no twin to change."]
  enter(tab, "Depth", "80")
  expect headline(tab) == "Cut 2 would cross cut 1."
  tab.click("Undo")
  expect areas(tab) == [20_250, 750, 750, 750] and sizes(tab) == "50 by 30"
  tab.click("One side")
  enter(tab, "Depth", "50")
  expect areas(tab) == [19_750, 1250, 750, 750]
}

test "a size may have a comma, and a cut with no twins is changed by itself" {
  tab = tab_adjusting([[(50, 0), (75, 30), (100, 0)]], (75, -10))
  tab.click("Four sides")
  enter(tab, "Depth", "12,4")
  expect coaching(tab) == "Cut 1 is adjusted. 3 sides had no twin to change."
  expect sizes(tab) == "50 by 12.4" and areas(tab) == [22_190, 310]
}

test "Lotus's petals are made shallower, and the guide, the balance and the saved design follow" {
  set_time_limit(120s)
  tab = open_tab("/")
  tab.set_reduced_motion(true)
  tab.click("Lotus")
  (before, balance) = (guide_lines(tab), tab.texts(css(".balance span")))
  for control in ["Adjust", "Piece 1", "Four sides"] { tab.click(control) }
  expect sizes(tab) == "66 by 65"
  enter(tab, "Depth", "40")
  (after, shallow) = (guide_lines(tab), areas(tab))
  for at, line in after { expect (line == before[at]) == (at % 6 >= 4) }
  expect shallow.size == 25 and (shallow[0] - 13_435).abs() <= 5 and (shallow[1] - 636).abs() <= 1
  expect after[0].contains(" 75,40 ") and tab.texts(css(".balance span")) != balance

  tab.click("Save design")
  tab.click("New sheet")
  open_last_download(tab)
  expect guide_lines(tab) == after and areas(tab) == shallow
  tab.reload()
  tab.click("Replay")
  wait(15s)
  expect areas(tab) == shallow
}

test "the pick stays with its cut when others are removed, and goes when that cut does" {
  tab = tab_with([notch(10, 20, 10), notch(30, 50, 20), notch(60, 90, 30)])
  for control in ["Adjust", "Piece 2", "Remove cut 1"] { tab.click(control) }
  expect sizes(tab) == "20 by 20" and tab.attribute("Piece 1", "aria-pressed") == "true"
  tab.click("Undo")
  expect sizes(tab) == "20 by 20" and tab.attribute("Piece 2", "aria-pressed") == "true"
  tab.click(each("Remove cut 2", "New sheet", "Garden", "Curve"))
  expect not tab.is_visible("Mirror")
}

test "the pick goes when another tab changes the sheet" {
  tab = tab_with([notch(10, 20, 10), notch(30, 50, 20)])
  for control in ["Adjust", "Piece 2"] { tab.click(control) }
  open_tab("/").click("Remove cut 2")
  expect piece_count(tab) == 2 and not tab.is_visible("Mirror")
}

test "Undo's keys work in a field once its size is entered" {
  tab = tab_with([notch(30, 50, 20)])
  for control in ["Adjust", "Piece 1"] { tab.click(control) }
  enter(tab, "Depth", "35")
  tab.press("ctrl+z")
  expect sizes(tab) == "20 by 20"
  tab.press("ctrl+shift+z")
  expect sizes(tab) == "20 by 35"
}

// Each change takes a few seconds. The time limit is what finds one that takes minutes.
test "the fullest sheet of nested cuts can be adjusted as one drawing" {
  set_time_limit(120s)
  tab = tab_storing(List.filled_by(99, number => wobbly_band(number, steps: 1497)))
  for control in ["Adjust", "Four sides", "Piece 1"] { tab.click(control) }
  enter(tab, "Depth", "93")
  expect headline(tab) == "Cut 1 is adjusted, with 98 other cuts." and sizes(tab) == "149 by 93"
}

test "the fullest sheet of bands that share both ends can be adjusted as one drawing" {
  set_time_limit(120s)
  tab = tab_storing(List.filled_by(99, number => corner_band(number)))
  for control in ["Adjust", "Piece 99"] { tab.click(control) }
  enter(tab, "Width", "131")
  expect headline(tab) == "Cut 99 is adjusted, with 98 other cuts."
}

test "one cut of the fullest sheet of cuts side by side can be adjusted with its twin" {
  set_time_limit(120s)
  tab = tab_storing(List.filled_by(99, number => jagged_tooth(number)))
  for control in ["Adjust", "Two sides", "Piece 9"] { tab.click(control) }
  enter(tab, "Depth", "50")
  expect headline(tab) == "Cut 9 is adjusted, with 1 other cut."
}

test "pressing things at random with a piece picked breaks nothing" {
  set_time_limit(120s)
  tab = open_tab("/")
  for control in ["Shutters", "Adjust", "Piece 3"] { tab.click(control) }
  tab.run_random_steps(60)
}
