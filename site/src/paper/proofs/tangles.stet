// Why a cut leaves no outline that crosses or touches itself.
part of outline

// A point that's partway along an edge is between its ends, as any line sees them.
proof fn lies_between(line: Edge, edge: Edge, corner: Point) {
  require is_partway(corner, edge)
  claim straddles(edge, line)
    or sign(line.turn(corner)) == sign(line.turn(edge.from) + line.turn(edge.to))

  partway_by_levels(corner, edge)
  turn_by_ends(line, edge, corner)
  product_sign(line.turn(corner), drop(edge))
  product_sign(edge.turn(corner), drop(line))
  product_sign(line.turn(edge.from), level(edge.to) - level(corner))
  product_sign(line.turn(edge.to), level(corner) - level(edge.from))
}

spec fn is_half(half: Edge, edge: Edge, corner: Point) -> Bool {
  is_partway(corner, edge)
    and (half == Edge { from: edge.from, to: corner } or half == Edge { from: corner, to: edge.to })
}

proof fn half_has_same_sides(half: Edge, edge: Edge, corner: Point, point: Point) {
  require is_half(half, edge, corner)
  claim sign(half.turn(point)) == sign(edge.turn(point))
  claim if is_partway(point, half) { is_partway(point, edge) }

  partway_by_levels(corner, edge)
  prove edge.turn(half.from) == 0 and edge.turn(half.to) == 0
  prove edge.turn(point) * drop(half) == half.turn(point) * drop(edge)
  product_sign(edge.turn(point), drop(half))
  product_sign(half.turn(point), drop(edge))
}

proof fn in_line_both_ways(a: Edge, b: Edge) {
  require a.from != a.to
  claim if a.turn(b.from) == 0 and a.turn(b.to) == 0 { b.turn(a.from) == 0 and b.turn(a.to) == 0 }
}

// Edges that shared such a point would either cross there, or overlap along one line.
proof fn share_no_inner_point(a: Edge, b: Edge, point: Point) {
  require are_apart(a, b) and is_partway(point, a)
  claim not is_partway(point, b)

  if is_partway(point, b) {
    partway_by_levels(point, a)
    partway_by_levels(point, b)
    lies_between(a, b, point)
    lies_between(b, a, point)
    partway_by_levels(a.from, b)
    partway_by_levels(a.to, b)
    partway_by_levels(b.from, a)
    partway_by_levels(b.to, a)
  }
}

proof fn half_stays_apart(half: Edge, edge: Edge, corner: Point, other: Edge) {
  require is_half(half, edge, corner) and are_apart(edge, other)
  claim are_apart(half, other) and are_apart(other, half)

  half_has_same_sides(half, edge, corner, other.from)
  half_has_same_sides(half, edge, corner, other.to)
  lies_between(other, edge, corner)
  share_no_inner_point(edge, other, corner)
}

proof fn halving_keeps_untangled(outline: [Edge], at: Int, corner: Point) {
  require 0 <= at < outline.size and is_partway(corner, outline[at])

  spec first = Edge { from: outline[at].from, to: corner }
  spec second = Edge { from: corner, to: outline[at].to }
  claim if is_untangled(outline) {
    is_untangled(outline[..at] + [first, second] + outline[at + 1..])
  }

  if is_untangled(outline) {
    prove every i, other in outline {
      if i != at {
        are_apart(first, other)
          and are_apart(other, first)
          and are_apart(second, other)
          and are_apart(other, second)
      }
    } by {
      half_stays_apart(first, outline[at], corner, other)
      half_stays_apart(second, outline[at], corner, other)
    }
  }
}

// No step of the cut meets another, except where it's joined to the next.
pub spec fn keeps_clear(seam: [Edge]) -> Bool {
  every at, step in seam {
    step.from != step.to
      and (at == 0 or not step.meets(seam[at - 1], allowed: [step.from]))
      and every earlier in 0..at - 1 { not step.meets(seam[earlier]) }
  }
}

proof fn clear_steps_are_apart(step: Edge, earlier: Edge) {
  require step.from != step.to and earlier.from != earlier.to
  require not step.meets(earlier)
    or (earlier.to == step.from and not step.meets(earlier, allowed: [step.from]))
  claim are_apart(step, earlier) and are_apart(earlier, step)
  claim are_apart(step.reversed(), earlier.reversed())
    and are_apart(earlier.reversed(), step.reversed())
}

// The edge can have the hinge's start only as its own start, and the hinge's end as its own end.
spec fn stays_between(edge: Edge, hinge: Edge) -> Bool {
  edge.to != hinge.from
    and edge.from != hinge.to
    and not is_partway(hinge.from, edge)
    and not is_partway(hinge.to, edge)
}

proof fn arc_stays_between(arc: [Edge], hinge: Edge, at: Int) {
  require is_untangled(arc) and leads(arc, hinge.from, hinge.to) and hinge.from != hinge.to
  require 0 <= at < arc.size
  claim stays_between(arc[at], hinge) and (arc.size == 1 or arc[at] != hinge)
}

proof fn step_is_apart(step: Edge, edge: Edge, hinge: Edge) {
  require stays_between(step, hinge) and step != hinge
  require not step.meets(edge, allowed: [hinge.from, hinge.to])
  claim if stays_between(edge, hinge.reversed()) { are_apart(step, edge) and are_apart(edge, step) }
  claim if stays_between(edge, hinge) {
    are_apart(step.reversed(), edge) and are_apart(edge, step.reversed())
  }
}

spec fn is_other_side(back: [Edge], seam: [Edge]) -> Bool {
  back.size == seam.size and every at, edge in back { edge == seam[seam.size - 1 - at].reversed() }
}

proof fn seam_is_untangled(seam: [Edge], back: [Edge], hinge: Edge) {
  require keeps_clear(seam) and leads(seam, hinge.from, hinge.to) and is_other_side(back, seam)
  claim is_untangled(seam) and is_untangled(back)

  prove every i, a in seam {
    every j, b in seam {
      if i != j { are_apart(a, b) and are_apart(a.reversed(), b.reversed()) }
    }
  } by {
    clear_steps_are_apart(seam[max(i, j)], seam[min(i, j)])
  }
}

// A seam that keeps clear of itself and of both arcs makes an untangled outline with each.
pub proof fn seam_closes_both(seam: [Edge], back: [Edge], near: [Edge], far: [Edge], hinge: Edge) {
  require keeps_clear(seam) and leads(seam, hinge.from, hinge.to) and is_other_side(back, seam)
  require seam.size >= 2 and hinge.from != hinge.to
  require is_untangled(near) and leads(near, hinge.from, hinge.to)
  require is_untangled(far) and leads(far, hinge.to, hinge.from)
  require every step in seam {
    (every edge in near { not step.meets(edge, allowed: [hinge.from, hinge.to]) })
      and every edge in far { not step.meets(edge, allowed: [hinge.from, hinge.to]) }
  }

  claim is_untangled(seam + far) and is_untangled(near + back)

  seam_is_untangled(seam, back, hinge)
  prove every i, step in seam {
    every j, edge in far { are_apart(step, edge) and are_apart(edge, step) }
  } by {
    arc_stays_between(seam, hinge, i)
    arc_stays_between(far, hinge.reversed(), j)
    step_is_apart(step, edge, hinge)
  }

  prove every j, edge in near {
    every i, step in back { are_apart(step, edge) and are_apart(edge, step) }
  } by {
    arc_stays_between(seam, hinge, seam.size - 1 - i)
    arc_stays_between(near, hinge, j)
    step_is_apart(seam[seam.size - 1 - i], edge, hinge)
  }
}
