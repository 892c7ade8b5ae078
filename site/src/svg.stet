// The text of SVG attributes. Every drawing is measured in millimeters.
import ./paper/layout { center }
import ./paper/plane { Bounds, Line, Spot, bounds_of }

pub fn open_path(spots: [Spot]) -> Text {
  if spots.is_empty() { return "" }
  "M{spots.map(spot => "{number(spot.x)},{number(spot.y)}").join(" ")}"
}

pub fn closed_path(corners: [Spot]) -> Text { "{open_path(corners)}Z" }

pub fn line_path(line: Line) -> Text { open_path([line.from, line.to]) }

// A square that reaches `extent` each way from the middle of the sheet.
pub fn view_box(extent: F64) -> Text {
  [center.x - extent, center.y - extent, 2.0 * extent, 2.0 * extent].map(number).join(" ")
}

// A box that just holds the corners.
pub fn view_box_round(corners: [Spot]) -> Text {
  Bounds { low, high } = bounds_of(corners)
  [low.x, low.y, high.x - low.x, high.y - low.y].map(number).join(" ")
}

// Adding zero turns a negative zero into a plain one.
fn number(value: F64) -> Text { "{value.round_to(2) + 0.0}" }

expect closed_path([Spot(-0.001, 2.5), Spot(30.0, -4.126)]) == "M0,2.5 30,-4.13Z"
expect view_box(100.0) == "-25 -25 200 200"
expect view_box_round([Spot(5.0, 0.0), Spot(2.0, -9.0), Spot(8.0, -1.0)]) == "2 -9 6 9"
