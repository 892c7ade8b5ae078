// What the page tests share. Their measurements are millimeters on the table.
import json
import test_tabs { BrowserTab, css, open_tab, wait }

import ../paper/grid { Point }
import ../paper/helpers/samples { sheet_with, whole_corners }
import ../paper/pattern { Pattern, pattern_of }
import ../paper/plane { Spot, sides_of }

pub fn tab_with(paths: [List<Point>]) -> BrowserTab {
  tab = open_tab("/")
  tab.store(:local, "pattern", json.encode(pattern_of(sheet_with(paths))))
  tab
}

// The page does the cutting, which is too slow to do in the test as well.
pub fn tab_storing(paths: [List<Point>]) -> BrowserTab {
  tab = open_tab("/")
  cuts = paths.map(path => path.map(point => (point.x, point.y)))
  tab.store(:local, "pattern", json.encode(Pattern { cuts }))
  tab
}

pub fn blank_sheet() -> BrowserTab { tab_with([]) }

pub fn point(tab: BrowserTab, x: Int, y: Int) { tab.point_at(css("#stage"), F64(x), F64(y)) }

pub fn begin_drag(tab: BrowserTab, corners: [(Int, Int)]) {
  for at, (x, y) in corners {
    point(tab, x, y)
    if at == 0 { tab.pointer_down() }
  }
}

pub fn drag(tab: BrowserTab, corners: [(Int, Int)]) {
  begin_drag(tab, corners)
  tab.pointer_up()
  wait(2s)
}

pub fn headline(tab: BrowserTab) -> Text { tab.texts(css(".coach strong")).join("") }

pub fn detail(tab: BrowserTab) -> Text { tab.texts(css(".coach p > span")).join("") }

// Both of the lines under the table.
pub fn coaching(tab: BrowserTab) -> Text { tab.texts(css(".coach p > *")).join(" ") }

pub fn piece_count(tab: BrowserTab) -> Int { tab.count(css("#stage .piece")) }

pub fn corners_of(tab: BrowserTab, selector: Str) -> List<Spot> {
  data = tab.attribute(css(selector), "d") else panic("that isn't a path")
  data.replace("M", "").replace("Z", "").split(' ').list().map(pair => {
    (x, y) = pair.cut(',')
    Spot(x.to_float() else panic("no x"), y?.to_float() else panic("no y"))
  })
}

// The left, top, right and bottom of a drawn path.
pub fn bounds_of(tab: BrowserTab, selector: Str) -> List<Int> {
  corners = corners_of(tab, selector)
  xs = corners.map(spot => spot.x.round().to_int_clamped()).sorted()
  ys = corners.map(spot => spot.y.round().to_int_clamped()).sorted()
  [xs[0], ys[0], xs[xs.size - 1], ys[ys.size - 1]]
}

pub fn piece_bounds(tab: BrowserTab, number: Int) -> List<Int> {
  bounds_of(tab, "#stage [data-piece='{number}']")
}

pub fn click_at(tab: BrowserTab, corners: [(Int, Int)]) {
  for (x, y) in corners {
    point(tab, x, y)
    tab.pointer_down()
    tab.pointer_up()
  }

  wait(2s)
}

pub fn tap_at(tab: BrowserTab, spot: (Int, Int)) {
  tab.finger_down(css("#stage"), F64(spot.0), F64(spot.1))
  tab.finger_up()
}

// The name of the list's row that's marked as picked, which is empty if there's none.
pub fn picked(tab: BrowserTab) -> Text {
  tab.texts(css(".pick[aria-pressed=true] strong")).join("")
}

pub fn piece_corners(tab: BrowserTab, number: Int) -> List<(Int, Int)> {
  whole_corners(corners_of(tab, "#stage [data-piece='{number}']"))
}

// The area of the square as it's drawn, and then of each piece, to the nearest square millimeter.
pub fn areas(tab: BrowserTab) -> List<Int> {
  List.filled_by(piece_count(tab), number => {
    var doubled = 0.0
    for line in sides_of(corners_of(tab, "#stage [data-piece='{number}']")) {
      doubled += line.from.x * line.to.y - line.to.x * line.from.y
    }

    (doubled.abs() / 2.0).round().to_int_clamped()
  })
}

pub fn journeys(tab: BrowserTab) -> List<Text> { tab.texts(css(".offcuts small")) }

// Clicks out each line with the Straight tool.
pub fn cut_straight(tab: BrowserTab, lines: [List<(Int, Int)>]) {
  tab.click("Straight")
  for line in lines { click_at(tab, line) }
}

// Cuts the lines, and then picks a piece by a click with the Adjust tool.
pub fn tab_adjusting(lines: [List<(Int, Int)>], click: (Int, Int)) -> BrowserTab {
  tab = blank_sheet()
  tab.set_reduced_motion(true)
  cut_straight(tab, lines)
  tab.click("Adjust")
  click_at(tab, [click])
  tab
}

pub fn enter(tab: BrowserTab, field: Str, text: Str) {
  tab.type(field, text)
  tab.press("enter")
}

pub fn open_file(tab: BrowserTab, name: Str, contents: [u8]) {
  tab.add_file(name, "image/svg+xml", contents)
  tab.type(css("input[type=file]"), name)
  wait(1s)
}

pub fn open_last_download(tab: BrowserTab) {
  file = tab.downloads().last() else panic("nothing was saved")
  open_file(tab, "mine.svg", file.body)
}

pub fn sizes(tab: BrowserTab) -> Text { "{tab.value("Width")} by {tab.value("Depth")}" }

// How each cut runs on the guide, from its upper or left end.
pub fn guide_lines(tab: BrowserTab) -> List<Text> {
  tab.click("Cutting guide")
  lines = List.filled_by(tab.count(css(".cut")), at => {
    line = corners_of(tab, ".cut:nth-child({at + 1})").map(spot => (spot.x, spot.y))
    forward = if line[0] < line[line.size - 1] { line } else { line.reversed() }
    forward.map(((x, y)) => "{x},{y}").join(" ")
  })

  tab.click("Design")
  lines
}
