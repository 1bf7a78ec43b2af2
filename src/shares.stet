// The land that each lot of a replat takes from each parent.
//
// The overlay proposes these pieces, and seams.stet checks them. If the same pieces tile every
// parent and every lot, then the lots cover just the parents' land, and each piece is where it says
// it is.
import ./geometry { Point, Ring }
import ./outline
import ./overlay { Region }
import ./seams

// A connected piece of land that's in one lot and one parent, which are given by their positions.
// Neither of those has a hole or touches itself, so nor does this.
pub data Share { lot: Int, parent: Int, boundary: Ring }

// The regions are from an overlay of the parents and then the lots, and each is in one of both.
pub fn of(regions: [Region], points: [Point], parent_count: Int) -> List<Share> {
  regions.map(region => {
    [parent, layer] = region.layers else panic("it's in one parent and one lot")
    boundary = Ring.of(outline.of(region, points).boundary) else panic("a region has an outline")
    Share { lot: layer - parent_count, parent, boundary }
  })
}

pub fn fit(shares: [Share], parents: [Ring], lots: [Ring]) -> Bool {
  shares.all(share => 0 <= share.lot < lots.size and 0 <= share.parent < parents.size)
    and tile_each(shares, parents, :parent)
    and tile_each(shares, lots, :lot)
}

type Whole = parent | lot

fn Share.position(self, whole: Whole) -> Int {
  match whole {
    :parent => @parent
    :lot => @lot
  }
}

fn tile_each(shares: [Share], rings: [Ring], whole: Whole) -> Bool {
  for at, ring in rings {
    own = shares.filter(share => share.position(whole) == at)
    if not seams.is_tiling(ring, own.map(share => copy share.boundary)) { return false }
  }

  true
}
