// Checks a filing's lots against its parents.
import json { Json }
import sql { Row }
import ./fraction { Fraction }
import ./geometry { Point, Polygon, Ring }
import ./limits
import ./overlay { Region, TooTangled }
import ./plane { covers }
import ./refusal
import ./shares { Share }
import ./status { ParcelStatus }
import ./tiling { Defect, LotNumber, Tangle, WrongParent }

// A parcel that a filing would retire. Two owners are the same if their keys are, as in a search.
pub data Parent is Row {
  id: Int,
  owner: Text,
  owner_key: Text,
  boundary: json.AsText<Polygon>,
  status: ParcelStatus,
  retired_by: Int?,
}

// A retired parcel has one approved filing, and an active one has none.
pub fn Parent.is_consistent(self) -> Bool { (@status is :retired) == (@retired_by is not none) }

// A replat has several parents, and an ordinary filing has one.
pub fn is_replat(parent_count: Int) -> Bool { parent_count > 1 }

// `owner_from` has a parent's id for each lot.
pub data Plat { lots: List<Polygon>, owner_from: List<Int> } where lots.size == owner_from.size

// All the land that one lot takes from one parent of another owner.
pub data Transfer is Json { lot: LotNumber, parent_id: Int, from: Text, to: Text, area: Fraction }

// The lots may be registered if there are no defects. Only then are there transfers, and
// `parent_ids` has, for each lot, the parents that it shares land with.
pub data Findings {
  defects: List<Defect>,
  transfers: List<Transfer> = [],
  parent_ids: List<List<Int>> = [],
}

// The parents are in order of id, and don't overlap.
pub fn examine(parents: [Parent], plat: Plat, minimum: Fraction) -> Findings {
  require plat.owner_from.all(id => parents.any(parent => parent.id == id))
  claim if succeeds and result.defects.is_empty() { is_sound(parents, plat.lots, minimum) }
  claim if succeeds and result.defects.is_empty() and plane.are_apart(land_of(parents)) {
    are_transfers_of(result.transfers, parents, plat)
  }

  // An ordinary filing has just the defects of its tiling, and no transfers.
  claim if parents is [parent] {
    if tiling.defects(parent.boundary.value, plat.lots, minimum) returns defects {
      succeeds and result.defects == defects and result.transfers.is_empty()
    }
  }

  {
    if is_replat(parents.size) { return examine_replat(parents, plat, minimum) }
    parent = parents[0]
    defects = tiling.defects(parent.boundary.value, plat.lots, minimum)
    Findings { defects, parent_ids: List.filled(plat.lots.size, [parent.id]) }
  } catch Tangle(tangle) {
    fail refusal.tangled_filing(tangle)
  }
}

// Like `examine`, but no lot is a sliver, since no area is below zero.
pub fn examine_without_minimum(parents: [Parent], plat: Plat) -> Findings {
  examine(parents, plat, Fraction.whole(0))
}

fn examine_replat(parents: [Parent], plat: Plat, minimum: Fraction) -> Findings {
  claim if succeeds and result.defects.is_empty() { is_sound(parents, plat.lots, minimum) }
  claim if succeeds and result.defects.is_empty() and plane.are_apart(land_of(parents)) {
    are_transfers_of(result.transfers, parents, plat)
  }

  if parents.sum(parent => parent.boundary.value.size) > limits.max_parent_corners {
    fail refusal.too_large()
  }

  (parent_boundaries, lots) = (boundaries_of(parents), plat.lots)
  (laid, regions) = overlay.merging(
    parent_boundaries + lots,
    parent_boundaries.size,
  ) catch TooTangled(_) {
    fail tiling.tangle_of(lots)
  }

  defects = tiling.land_defects(laid)
    + tiling.area_defects(parent_boundaries, lots, minimum, tiling.crossed_lots(laid))
    + wrong_parents(parents, plat, regions)
  if not defects.is_empty() { return Findings { defects } }
  if laid.crossings > limits.max_crossings { fail refusal.too_many_crossings() }

  found = shares.of(regions, laid.points, parent_boundaries.size)
  if not shares.fit(found, parent_boundaries, lots) {
    panic("lots with no defects tile their parents")
  }

  parent_ids = List.filled_by(lots.size, lot => ids_under(lot, parents, found))
  Findings { defects, transfers: transfers_of(parents, plat, found), parent_ids }
}

pub fn named(parents: [Parent], id: Int) -> read Parent {
  claim parents.first_where(parent => parent.id == id) == result

  parents.first_where(parent => parent.id == id) else panic("an owner is from one of the parents")
}

pub fn boundaries_of(parents: [Parent]) -> List<Polygon> {
  claim result == land_of(parents)

  parents.map(parent => copy parent.boundary.value)
}

// The regions are from an overlay of the parents and then the lots.
fn wrong_parents(parents: [Parent], plat: Plat, regions: [Region]) -> List<Defect> {
  var has_shared = List.filled(plat.lots.size, false)
  for region in regions {
    parent = parents.get(region.layers[0]) else continue
    for layer in region.layers[1..] {
      lot = layer - parents.size
      if plat.owner_from[lot] == parent.id { has_shared[lot] = true }
    }
  }

  var found = List<Defect>()
  for lot, parent_id in plat.owner_from {
    if not has_shared[lot] {
      found.push(:wrong_parent(WrongParent { lot: lot + 1, parent_id }))
    }
  }

  found
}

fn ids_under(lot: Int, parents: [Parent], found: [Share]) -> List<Int> {
  ids = found.filter(share => share.lot == lot).map(share => parents[share.parent].id)
  Set.of(ids).keys().sorted()
}

fn transfers_of(parents: [Parent], plat: Plat, found: [Share]) -> List<Transfer> {
  spec is_exact = are_shares_of(found, parents, plat)
  claim if is_exact { are_transfers_of(result, parents, plat) }

  var transfers = List<Transfer>()
  for lot in 0..plat.lots.size {
    invariant if is_exact {
      every earlier in 0..lot {
        every giver in parents { is_listed(transfers, earlier, giver, parents, plat) }
      }
    }

    transfers.append(transfers_to(lot, parents, plat, found))
  }

  transfers
}

fn transfers_to(lot: Int, parents: [Parent], plat: Plat, found: [Share]) -> List<Transfer> {
  require 0 <= lot < plat.lots.size
  spec is_exact = are_shares_of(found, parents, plat)
  claim if is_exact {
    every transfer in result { is_true(transfer, parents, plat) }
  }

  claim if is_exact {
    every giver in parents { is_listed(result, lot, giver, parents, plat) }
  }

  (taker, own) = (named(parents, plat.owner_from[lot]), found.filter(share => share.lot == lot))
  var transfers = List<Transfer>()
  for at, giver in parents {
    invariant if is_exact {
      every transfer in transfers { is_true(transfer, parents, plat) }
    }

    invariant if is_exact {
      every i in 0..at { is_listed(transfers, lot, parents[i], parents, plat) }
    }

    if giver.owner_key == taker.owner_key { continue }
    pieces = own.filter(share => share.parent == at).map(share => copy share.boundary)
    prove pieces == shares.pieces_of(found, lot, at)
    prove if is_exact {
      plane.tile_overlap(pieces, plat.lots[lot], giver.boundary.value)
    }

    if pieces.is_empty() { continue }
    area = tiling.total_area(pieces)
    prove if is_exact {
      is_area_of(area, pieces, plat.lots[lot], giver.boundary.value)
    }

    transfers.push(Transfer {
      lot: lot + 1,
      parent_id: giver.id,
      from: giver.owner,
      to: taker.owner,
      area,
    })
  }

  transfers
}

// ## What the findings mean

pub spec fn land_of(parents: [Parent]) -> List<Polygon> {
  parents.map(parent => parent.boundary.value)
}

// No land is left to nobody, given to two lots or taken from a neighbor, and no area is gained or
// lost. No lot is a sliver, or meets itself.
pub spec fn is_sound(parents: [Parent], lots: [Polygon], minimum: Fraction) -> Bool {
  plane.cover_alike(lots, land_of(parents))
    and tiling.areas_add_up(land_of(parents), lots)
    and every lot in lots { plane.is_simple(lot) and not tiling.is_sliver(lot, minimum) }
}

// The parent that the lot at this position has its owner from.
pub spec fn taker_of(lot: Int, parents: [Parent], plat: Plat) -> Parent? {
  id = try plat.owner_from.get(lot)
  parents.first_where(parent => parent.id == id)
}

// All the land that changes owners is listed, and nothing else is.
pub spec fn are_transfers_of(transfers: [Transfer], parents: [Parent], plat: Plat) -> Bool {
  every transfer in transfers { is_true(transfer, parents, plat) }
    and every lot in 0..plat.lots.size {
      every giver in parents { is_listed(transfers, lot, giver, parents, plat) }
    }
}

// There's a transfer from the parent to the lot, unless they have one owner or no point in common.
spec fn is_listed(
  transfers: [Transfer],
  lot: Int,
  giver: Parent,
  parents: [Parent],
  plat: Plat,
) -> Bool {
  boundary = plat.lots.get(lot) else return false
  transfers.any(transfer => transfer.lot == lot + 1 and transfer.parent_id == giver.id)
    or taker_of(lot, parents, plat)?.owner_key == giver.owner_key
    or every point: Point {
      not (covers(boundary, point) and covers(giver.boundary.value, point))
    }
}

// It names two different owners, and has the area of the land that its lot and its parent share.
spec fn is_true(transfer: Transfer, parents: [Parent], plat: Plat) -> Bool {
  boundary = plat.lots.get(transfer.lot - 1) else return false
  taker = taker_of(transfer.lot - 1, parents, plat) else return false
  any giver in parents {
    giver.id == transfer.parent_id
      and giver.owner_key != taker.owner_key
      and transfer.from == giver.owner
      and transfer.to == taker.owner
      and any pieces: List<Ring> {
        is_area_of(transfer.area, pieces, boundary, giver.boundary.value)
      }
  }
}

// The pieces make up the land that's in both a and b, and this is their area.
spec fn is_area_of(area: Fraction, pieces: [Ring], a: Ring, b: Ring) -> Bool {
  opaque

  plane.tile_overlap(pieces, a, b)
    and not pieces.is_empty()
    and every piece in pieces { plane.is_simple(piece) }
    and area.value().is_same_as(tiling.area_of_first(pieces, pieces.size))
}

spec fn are_shares_of(found: [Share], parents: [Parent], plat: Plat) -> Bool {
  shares.are_exact(found, land_of(parents), plat.lots)
    and every share in found { plane.is_simple(share.boundary) }
}
