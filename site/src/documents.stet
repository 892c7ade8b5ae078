// The files that the page saves. A design is an SVG picture that also carries its cuts, so the one
// file can be shown anywhere and opened here again.
import json

import ./paper/layout { extent, lay_out }
import ./paper/pattern { Pattern, pattern_of }
import ./paper/sheet { Sheet }
import ./stock { Stock }
import ./svg { closed_path, view_box }

const guide_head: Str = embed "guide_head.html"

pub fn design_text(sheet: Sheet, paper: Stock) -> Text {
  pieces = lay_out(sheet)
  half = extent(pieces).ceil() + 20.0
  paths = pieces.map(piece => "<path d=\"{closed_path(piece.corners)}\"/>")

  // Nothing here needs escaping, since it's all numbers and the page's own words.
  """
    <svg xmlns="http://www.w3.org/2000/svg" width="{2.0 * half}mm" viewBox="{view_box(half)}">
    <metadata>{paper.name} {json.encode(pattern_of(sheet))}</metadata>
    <rect x="-100%" y="-100%" width="300%" height="300%" fill="{paper.light}"/>
    <g fill="{paper.dark}">{paths.join("")}</g>
    </svg>
    """
}

// This is none unless every cut in the file can be made.
pub fn read_design(text: Str) -> (Sheet, Stock)? {
  (_, rest) = text.cut_text("<metadata>")
  (metadata, _) = (try rest).cut('<')
  (name, cuts) = metadata.cut(' ')
  found = try json.try_decode<Pattern>(try cuts)
  made = found.cut_out()
  if made.cuts.size != found.cuts.size { return none }
  (made, try Stock.from_name(name))
}

// `article` is the HTML of the guide as the page draws it.
pub fn guide_text(article: Str) -> Text { "{guide_head}<body>{article}</body>\n</html>\n" }
