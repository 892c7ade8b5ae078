// Why a new door, which comes between its holder and some earlier flaps, never makes a ring.
part of sheet

proof fn door_keeps_hanging(was: [Cut], now: [Cut]) {
  require hangs_from_square(was) and now.size == was.size + 1 and now[was.size].holder <= was.size
  require every at, cut in was {
    now[at].holder == cut.holder
      or (now[at].holder == now.size and cut.holder == now[was.size].holder)
  }

  claim hangs_from_square(now)

  // The pieces that were deeper than the holder move down a rank, to make room for the door.
  level = depth(was, now[was.size].holder, was.size)
  ranks = range_list(0, now.size + 1).map(piece => {
    earlier = depth(was, piece, was.size)
    if piece == now.size { level + 1 } else if earlier > level { earlier + 1 } else { earlier }
  })

  prove every at, cut in now {
    depth(now, at + 1, now.size) == depth(now, cut.holder, now.size) + 1
  } by {
    limit_is_ample(now, ranks, cut.holder, was.size)
  }
}

spec fn is_ranked(cuts: [Cut], ranks: [Int]) -> Bool {
  ranks.size == cuts.size + 1
    and (every rank in ranks { 0 <= rank <= cuts.size })
    and every at, cut in cuts {
      cut.holder <= cuts.size and ranks[cut.holder] < ranks[at + 1]
    }
}

proof fn limit_is_ample(cuts: [Cut], ranks: [Int], piece: Int, limit: Int) {
  require is_ranked(cuts, ranks) and 0 <= piece <= cuts.size and ranks[piece] <= limit
  claim depth(cuts, piece, limit + 1) == depth(cuts, piece, limit)
  decreases limit

  if piece > 0 {
    limit_is_ample(cuts, ranks, cuts[piece - 1].holder, limit - 1)
  }
}
