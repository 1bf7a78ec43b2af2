// Why shares that tile each parent and each lot are right. A point is in as many shares as parents,
// and in as many shares as lots.
part of shares

pub spec fn pieces_of(shares: [Share], lot: Int, parent: Int) -> List<Ring> {
  own = shares.filter(share => share.lot == lot)
  own.filter(share => share.parent == parent).map(share => share.boundary)
}

// The shares of a lot and a parent are just the land that's in both.
pub spec fn are_exact(shares: [Share], parents: [Ring], lots: [Ring]) -> Bool {
  every lot in 0..lots.size {
    every parent in 0..parents.size {
      plane.tile_overlap(pieces_of(shares, lot, parent), lots[lot], parents[parent])
    }
  }
}

spec fn count_at(shares: [Share], whole: Whole, at: Int, point: Point) -> Int {
  shares.count(share => share.position(whole) == at and covers(share.boundary, point))
}

spec fn are_tiled(shares: [Share], rings: [Ring], whole: Whole) -> Bool {
  every at, ring in rings {
    every point: Point {
      count_at(shares, whole, at, point) == Int(covers(ring, point))
    }
  }
}

proof fn counts_add_up(shares: [Share], rings: [Ring], whole: Whole, point: Point, end: Int) {
  require are_tiled(shares, rings, whole), 0 <= end <= rings.size
  decreases end
  claim rings[..end].count(ring => covers(ring, point))
    == shares.count(share => 0 <= share.position(whole) < end and covers(share.boundary, point))

  if end > 0 {
    counts_add_up(shares, rings, whole, point, end - 1)
    prove count_at(shares, whole, end - 1, point) == Int(covers(rings[end - 1], point))
  }
}

proof fn all_are_counted(shares: [Share], rings: [Ring], whole: Whole, point: Point) {
  require are_tiled(shares, rings, whole)
  require every share in shares { 0 <= share.position(whole) < rings.size }
  claim rings.count(ring => covers(ring, point))
    == shares.count(share => covers(share.boundary, point))

  counts_add_up(shares, rings, whole, point, rings.size)
}

// At most one share has the point, so the lot's and the parent's are the same one.
proof fn one_share(shares: [Share], lot: Int, parent: Int, point: Point) {
  require shares.count(share => covers(share.boundary, point)) <= 1
  claim pieces_of(shares, lot, parent).count(piece => covers(piece, point)) == Int(
    count_at(shares, :lot, lot, point) == 1 and count_at(shares, :parent, parent, point) == 1
  )

  both = shares.count(
    share => share.lot == lot and share.parent == parent and covers(share.boundary, point)
  )
  all = shares.count(share => covers(share.boundary, point))
  (in_lot, in_parent) =
    (count_at(shares, :lot, lot, point), count_at(shares, :parent, parent, point))
  prove pieces_of(shares, lot, parent).count(piece => covers(piece, point)) == both
  prove both <= in_lot <= all
  prove both <= in_parent <= all
  prove in_lot + in_parent <= all + both
}

proof fn both_are_tiled(shares: [Share], parents: [Ring], lots: [Ring]) {
  require are_tiled(shares, parents, :parent), are_tiled(shares, lots, :lot)
  require every share in shares {
    0 <= share.lot < lots.size and 0 <= share.parent < parents.size
  }

  claim plane.cover_alike(lots, parents)
  claim if plane.are_apart(parents) { are_exact(shares, parents, lots) }

  prove every point: Point {
    lots.count(lot => covers(lot, point)) == parents.count(parent => covers(parent, point))
  } by {
    // Both sides count the shares that have the point.
    all_are_counted(shares, parents, :parent, point)
    all_are_counted(shares, lots, :lot, point)
  }

  if not plane.are_apart(parents) { return }
  prove every lot in 0..lots.size {
    every parent in 0..parents.size {
      every point: Point {
        pieces_of(shares, lot, parent).count(piece => covers(piece, point))
          == Int(covers(lots[lot], point) and covers(parents[parent], point))
      }
    }
  } by {
    // The point is in at most one parent, and so in at most one share.
    all_are_counted(shares, parents, :parent, point)
    one_share(shares, lot, parent, point)
  }
}
