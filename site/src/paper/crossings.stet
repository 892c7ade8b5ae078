// Finds whether a cut runs into itself or an outline. A full sheet has far too many edges to try
// every pair, so this halves the cut, and tries each half against just the edges that come near it.
import ./grid { Coordinate, Edge, Point, side }
import ./outline { keeps_clear }

pub fn touch(seam: [Edge], arc: [Edge], allowed: [Point]) -> Bool {
  claim result == (any step in seam {
    any edge in arc { step.meets(edge, allowed: allowed) }
  })

  if seam.size <= 4 {
    return seam.any(step => arc.any(edge => step.meets(edge, allowed: allowed)))
  }

  frame = frame_round(seam)
  nearby = arc.filter(edge => not frame.misses(edge))
  half = seam.size / 2
  touch(seam[..half], nearby, allowed) or touch(seam[half..], nearby, allowed)
}

pub fn crosses_itself(seam: [Edge]) -> Bool {
  claim result == not keeps_clear(seam)

  if seam.size <= 2 {
    return seam.any(step => step.from == step.to)
      or (seam.size == 2 and seam[1].meets(seam[0], allowed: [seam[1].from]))
  }

  // Both halves have the middle step, so each two that are joined are in one half together.
  middle = seam.size / 2
  crosses_itself(seam[..middle + 1])
    or crosses_itself(seam[middle..])
    or touch(seam[middle + 1..], seam[..middle], [])
}

data Frame { left: Coordinate, top: Coordinate, right: Coordinate, bottom: Coordinate }

fn frame_round(edges: [Edge]) -> Frame {
  claim every edge in edges { result.has(edge.from) and result.has(edge.to) }

  var frame = Frame { left: side, top: side, right: 0, bottom: 0 }
  for edge in edges {
    frame.left = min(frame.left, min(edge.from.x, edge.to.x))
    frame.top = min(frame.top, min(edge.from.y, edge.to.y))
    frame.right = max(frame.right, max(edge.from.x, edge.to.x))
    frame.bottom = max(frame.bottom, max(edge.from.y, edge.to.y))
  }

  frame
}

spec fn Frame.has(self, point: Point) -> Bool {
  @left <= point.x <= @right and @top <= point.y <= @bottom
}

fn Frame.misses(self, edge: Edge) -> Bool {
  max(edge.from.x, edge.to.x) < @left
    or min(edge.from.x, edge.to.x) > @right
    or max(edge.from.y, edge.to.y) < @top
    or min(edge.from.y, edge.to.y) > @bottom
}
