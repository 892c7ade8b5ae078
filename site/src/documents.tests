import ./paper/helpers/random_sheets { Style, random_sheet }
import ./paper/helpers/samples { notch, sheet_with }
import ./paper/plane { Spot }

// The numbers in each attribute that has this name.
fn numbers_in(text: Str, name: Str) -> List<List<F64>> {
  text.split_text(" {name}=\"").list()[1..].map(rest => {
    value = rest.cut('"').0.replace("M", "").replace("Z", "").replace(",", " ")
    value.split(' ').list().map(word => word.to_float() else panic("that isn't a number"))
  })
}

test "any design opens as it was saved" (style: Style, seed: u32, paper: Stock) {
  sheet = random_sheet(style, seed)
  expect read_design(design_text(sheet, paper)) == some((sheet, paper))
}

test "a whole sheet opens as it was saved" {
  expect read_design(design_text(Sheet(), :plum)) == some((Sheet(), Stock.plum))
}

test "a saved picture shows each piece once, where it lies, and crops none" (
  style: Style,
  seed: u32,
) {
  sheet = random_sheet(style, seed)
  text = design_text(sheet, :ink)
  [[left, top, width, height]] = numbers_in(text, "viewBox") else panic("there's one view box")
  drawn = numbers_in(text, "d")
  expect drawn.size == sheet.pieces.size
  for piece in lay_out(sheet) {
    corners = drawn[piece.number].chunks(2).list().map(pair => Spot(pair[0], pair[1]))
    expect corners.size == piece.corners.size
    for at, corner in corners {
      expect corner.distance(piece.corners[at]) < 0.01
      expect left < corner.x < left + width and top < corner.y < top + height
    }
  }
}

test "a saved picture has dark pieces on light paper" {
  text = design_text(Sheet(), :pine)
  expect text.contains(`height="300%" fill="#f2f0d5"/>`)
    and text.contains(`<g fill="#143b30"><path`)
}

test "a file that's cut short opens whole, or not at all" {
  sheet = sheet_with([notch(30, 120, 60), notch(45, 105, 30)])
  text = design_text(sheet, :ink)
  for size in 0..text.size {
    start = text.first_bytes(size)
    expect read_design(start) == (if start.has('}') { some((sheet, Stock.ink)) } else { none })
  }
}
