// The numbered cutting guide. It's shown, printed and saved from this one view.
import ./drawings { Overlaps, Pieces }
import ./paper/collisions { Collision, collisions_among }
import ./paper/grid { side_mm }
import ./paper/labels
import ./paper/layout { Piece, extent, lay_out }
import ./paper/plane { Spot, line_of, spot_of }
import ./paper/sheet { Sheet }
import ./paper/wording { hinge_name, route }
import ./svg { line_path, open_path, view_box }

pub view Guide(sheet: Sheet) {
  pieces = lay_out(sheet)
  overlaps = collisions_among(pieces)

  <article class="guide light">
    <header>
      <h2>"Cutting guide"</h2>
      <p>
        "Print this at 100%, and clip it to a {side_mm / 10} cm square of dark paper. Cut along the "
        "numbered lines, and put the square back together on a light sheet. Then flip the pieces as "
        "listed, and glue down every scrap."
      </p>
    </header>
    <figure class="template">
      <Template sheet={sheet}/>
      <figcaption>"Solid lines are cuts, and dots are hinges."</figcaption>
    </figure>
    <figure class="finished">
      <Finished pieces={pieces} overlaps={overlaps}/>
      <figcaption>
        "It fits on a light sheet {(extent(pieces) / 5.0).ceil().to_fixed(0)} cm square."
      </figcaption>
    </figure>
    if sheet.cuts.is_empty() {
      <p>"There are no cuts yet. Make one, and it will be numbered here."</p>
    }
    <ol>
      for piece in pieces[1..] {
        <Step sheet={sheet} piece={piece} overlaps={overlaps}/>
      }
    </ol>
  </article>
}

view Step(sheet: Sheet, piece: Piece, overlaps: [Collision]) {
  <li>
    "Cut from {hinge_name(sheet, sheet.cuts[piece.number - 1].hinge)}. "
    if piece.is_in_place() { "Leave it in place." } else { "Flip it {route(sheet, piece)}." }
    for overlap in overlaps.filter(it => it.over == piece.number) key overlap.under {
      <strong>" {overlap.sentence()}"</strong>
    }
  </li>
}

// The uncut sheet at its true size, with a margin for numbers that are near its edge.
view Template(sheet: Sheet) {
  size = side_mm + 8

  <svg
    width="{size}mm"
    height="{size}mm"
    viewBox={view_box(F64(size) / 2.0)}
    role="img"
    aria-label="The cuts"
  >
    <rect width={side_mm} height={side_mm} fill="#f4f2ee" stroke="#777" stroke-width="0.25"/>
    <g fill="none" stroke-linecap="round" stroke-linejoin="round">
      for at, cut in sheet.cuts key at {
        <path class="cut" d={open_path(cut.path.map(spot_of))} stroke="#111" stroke-width="0.45"/>
      }
      for at, hinge in labels.outer_hinges(sheet) key at {
        <path
          class="fold"
          d={line_path(line_of(hinge))}
          stroke="#0b7f84"
          stroke-width="1.1"
          stroke-dasharray="0 2"
        />
      }
    </g>
    // A number can be as large as its cut, so the lines have to show through it.
    for at, spot in labels.on_cuts(sheet) key at {
      <Number number={at + 1} spot={spot} radius={3.0} opacity={0.65}/>
    }
  </svg>
}

view Finished(pieces: [Piece], overlaps: [Collision]) {
  <svg viewBox={view_box(extent(pieces) + 6.0)} role="img" aria-label="The finished design">
    <Pieces pieces={pieces} color="#2b292e"/>
    <Overlaps pieces={pieces} collisions={overlaps}/>
    for at, spot in labels.on_pieces(pieces[1..]) key at {
      <Number number={at + 1} spot={spot} radius={5.0}/>
    }
  </svg>
}

view Number(number: Int, spot: Spot, radius: F64, opacity: F64 = 1.0) {
  <circle
    cx={spot.x}
    cy={spot.y}
    r={radius}
    fill="white"
    fill-opacity={opacity}
    stroke="#b8431f"
    stroke-width={radius / 9.0}
  />
  <text x={spot.x} y={spot.y} dy="0.35em" font-size={radius * 1.2} text-anchor="middle" fill="#111">
    "{number}"
  </text>
}
