// Finds the cuts that go along when one is adjusted. It looks only at their lines on the uncut
// sheet, so it doesn't matter which piece hangs from which.
import ./grid { Edge, Point, edges_along }
import ./outline { square, winding }
import ./sheet { Cut }

// An edge that a hinge lies on. It belongs to cut `number`, or to the square if that's 0, and
// is the one at index `at` there.
pub data Support { number: Int, at: Int, edge: Edge }

// The edge under one end of a cut's hinge. Where two edges in line meet at that end, it's the one
// that the hinge runs along.
pub fn support_of(cuts: [Cut], number: Int, end: Point) -> Support {
  hinge = cuts[number - 1].hinge
  var found = List<Support>()
  for earlier in 0..number {
    for at, edge in if earlier == 0 { square() } else { edges_along(cuts[earlier - 1].path) } {
      if edge.has(end) and hinge.has_on_its_line(edge) {
        found.push(Support { number: earlier, at, edge })
      }
    }
  }

  found.max_by(it => overlap(hinge, it.edge)) else panic("every hinge ends on an earlier edge")
}

fn overlap(hinge: Edge, edge: Edge) -> Int {
  (a, b) = (hinge.progress(edge.from), hinge.progress(edge.to))
  min(max(a, b), hinge.progress(hinge.to)) - max(min(a, b), 0)
}

// The numbers of the picked cut, of those that it takes along, and so on for each of those.
pub fn going_along(cuts: [Cut], picked: Int) -> List<Int> {
  claim result.first() == picked

  // None is left behind, and none comes unless one that's already going takes it.
  claim every leader in result {
    every number in 1..=cuts.size { result.has(number) or not takes_along(cuts, leader, number) }
  }

  claim every at in 1..result.size {
    any leader in result[..at] { takes_along(cuts, leader, result[at]) }
  }

  var group: List<Int> = [picked], done = 0
  while done < group.size {
    leader = group[done]
    for number in 1..=cuts.size {
      if not group.has(number) and takes_along(cuts, leader, number) { group.push(number) }
    }

    done += 1
  }

  group
}

fn takes_along(cuts: [Cut], leader: Int, other: Int) -> Bool {
  is_inside(cuts[other - 1], cuts[leader - 1]) or hinges_on(cuts, other, leader)
}

fn hinges_on(cuts: [Cut], number: Int, leader: Int) -> Bool {
  Cut { hinge, .. } = cuts[number - 1]

  // Finding a support is slow, and few hinges are in line with any of the leader's edges.
  edges_along(cuts[leader - 1].path).any(edge => hinge.has_on_its_line(edge))
    and [hinge.from, hinge.to].any(end => support_of(cuts, number, end).number == leader)
}

// Whether all of the cut is between the outer one and that one's hinge. Cuts never cross, so it
// could only get out by way of that hinge.
fn is_inside(cut: Cut, outer: Cut) -> Bool {
  ring = edges_along(outer.path + [outer.hinge.from])
  is_within(cut.path[1], ring) and edges_along(cut.path).all(edge => {
    not edge.meets(outer.hinge) or (is_within(edge.from, ring) and is_within(edge.to, ring))
  })
}

fn is_within(point: Point, ring: [Edge]) -> Bool {
  winding(ring, point) != 0 or ring.any(edge => edge.has(point))
}
