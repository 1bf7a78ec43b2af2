// The land that each lot of a replat takes from each parent.
//
// The overlay proposes these pieces, and seams.stet checks them. If the same pieces tile every
// parent and every lot, then the lots cover just the parents' land, and each piece is where it says
// it is.
part proofs/shares

import ./geometry { Point, Ring }
import ./outline
import ./overlay { Region }
import ./plane { covers }
import ./seams

// A connected piece of land that's in one lot and one parent, which are given by their positions.
// Neither of those has a hole or touches itself, so nor does this.
pub data Share { lot: Int, parent: Int, boundary: Ring }

// The regions are from an overlay of the parents and then the lots, and each is in one of both.
pub fn of(regions: [Region], points: [Point], parent_count: Int) -> List<Share> {
  regions.map(region => {
    [parent, layer] = region.layers else panic("it's in one parent and one lot")
    boundary = Ring.of(outline.of(region, points).boundary) else panic("a region has an outline")
    Share { lot: layer - parent_count, parent, boundary }
  })
}

pub fn fit(shares: [Share], parents: [Ring], lots: [Ring]) -> Bool {
  claim if result {
    plane.cover_alike(lots, parents) and every lot in lots { plane.is_simple(lot) }
  }

  claim if result {
    every share in shares { plane.is_simple(share.boundary) }
  }

  claim if result and plane.are_apart(parents) { are_exact(shares, parents, lots) }

  if not shares.all(share => 0 <= share.lot < lots.size and 0 <= share.parent < parents.size) {
    return false
  }

  if not tile_each(shares, parents, :parent) or not tile_each(shares, lots, :lot) { return false }
  proof both_are_tiled(shares, parents, lots)
  true
}

type Whole = parent | lot

fn Share.position(self, whole: Whole) -> Int {
  match whole {
    :parent => @parent
    :lot => @lot
  }
}

fn tile_each(shares: [Share], rings: [Ring], whole: Whole) -> Bool {
  claim if result {
    are_tiled(shares, rings, whole) and every ring in rings { plane.is_simple(ring) }
  }

  claim if result {
    every share in shares {
      if 0 <= share.position(whole) < rings.size { plane.is_simple(share.boundary) }
    }
  }

  for at, ring in rings {
    invariant every share in shares {
      if 0 <= share.position(whole) < at { plane.is_simple(share.boundary) }
    }

    invariant are_tiled(shares, rings[..at], whole)
      and every i in 0..at { plane.is_simple(rings[i]) }

    own = shares.filter(share => share.position(whole) == at)
    if not seams.is_tiling(ring, own.map(share => copy share.boundary)) { return false }
  }

  true
}
