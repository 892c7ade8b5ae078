import ./grid { edges_along }
import ./helpers/samples { path, sheet_with }

test "an edge is straight from 8 mm, or if it's in line with an earlier hinge" {
  gap = path([(40, 0), (40, 8), (60, 8), (70, 7), (70, 0)])
  [left, _, _, right] = edges_along(gap) else panic("it has four edges")
  straight = straight_edges(sheet_with([gap, path([(43, 8), (50, 20), (57, 8)])]), 0)
  expect straight.has(left) and not straight.has(right)
  expect straight.has(Edge { from: gap[1], to: path([(43, 8)])[0] })
}
