// Checks a filing's lots against its parents. A replat has several, and any other filing has one.
import json { Json }
import sql { Row }
import ./fraction { Fraction }
import ./geometry { Polygon }
import ./limits
import ./overlay { Region, TooTangled }
import ./refusal
import ./shares { Share }
import ./tiling { Defect, LotNumber, Tangle, WrongParent }

// Two owners are the same if their keys are, as in a search.
pub data Parent is Row { id: Int, owner: Text, owner_key: Text, boundary: json.AsText<Polygon> }

// `owner_from` has a parent's id for each lot.
pub data Plat { lots: List<Polygon>, owner_from: List<Int> }

// All the land that one lot takes from one parent of another owner.
pub data Transfer is Json { lot: LotNumber, parent_id: Int, from: Text, to: Text, area: Fraction }

// The lots may be registered if there are no defects. Only then are there transfers, and
// `parent_ids` has, for each lot, the parents that it shares land with.
pub data Findings {
  defects: List<Defect>,
  transfers: List<Transfer> = [],
  parent_ids: List<List<Int>> = [],
}

// The parents are in order of id, and don't overlap.
pub fn examine(parents: [Parent], plat: Plat, minimum: Fraction) -> Findings {
  {
    [parent] = parents else return examine_replat(parents, plat, minimum)
    defects = tiling.defects(parent.boundary.value, plat.lots, minimum)
    Findings { defects, parent_ids: List.filled(plat.lots.size, [parent.id]) }
  } catch Tangle(tangle) {
    fail refusal.tangled_filing(tangle)
  }
}

fn examine_replat(parents: [Parent], plat: Plat, minimum: Fraction) -> Findings {
  if parents.sum(parent => parent.boundary.value.size) > limits.max_parent_corners {
    fail refusal.too_large()
  }

  (land, lots) = (boundaries_of(parents), plat.lots)
  (laid, regions) = overlay.merging(land + lots, land.size) catch TooTangled(_) {
    fail tiling.tangle_of(lots)
  }

  defects = tiling.land_defects(laid)
    + tiling.area_defects(land, lots, minimum, tiling.crossed_lots(laid))
    + wrong_parents(parents, plat, regions)
  if not defects.is_empty() { return Findings { defects } }
  if laid.crossings > limits.max_crossings { fail Tangle { defects: [] } }

  found = shares.of(regions, laid.points, land.size)
  if not shares.fit(found, land, lots) { panic("lots with no defects tile their parents") }

  var findings = Findings { defects }
  for lot, owner_from in plat.owner_from {
    own = found.filter(share => share.lot == lot)
    findings.transfers.append(transfers_to(lot + 1, named(parents, owner_from), parents, own))
    findings.parent_ids.push(ids_under(parents, own))
  }

  findings
}

pub fn named(parents: [Parent], id: Int) -> read Parent {
  parents.first_where(parent => parent.id == id) else panic("an owner is from one of the parents")
}

pub fn boundaries_of(parents: [Parent]) -> List<Polygon> {
  parents.map(parent => copy parent.boundary.value)
}

// The regions are from an overlay of the parents and then the lots.
fn wrong_parents(parents: [Parent], plat: Plat, regions: [Region]) -> List<Defect> {
  var has_shared = List.filled(plat.lots.size, false)
  for region in regions {
    parent = parents.get(region.layers[0]) else continue
    for layer in region.layers[1..] {
      lot = layer - parents.size
      if plat.owner_from[lot] == parent.id { has_shared[lot] = true }
    }
  }

  var found = List<Defect>()
  for lot, parent_id in plat.owner_from {
    if not has_shared[lot] {
      found.push(:wrong_parent(WrongParent { lot: lot + 1, parent_id }))
    }
  }

  found
}

// `own` has the lot's shares.
fn transfers_to(lot: LotNumber, taker: Parent, parents: [Parent], own: [Share]) -> List<Transfer> {
  var found = List<Transfer>()
  for at, giver in parents {
    if giver.owner_key == taker.owner_key { continue }
    land = own.filter(share => share.parent == at).map(share => copy share.boundary)
    if land.is_empty() { continue }
    area = tiling.total_area(land)
    found.push(Transfer { lot, parent_id: giver.id, from: giver.owner, to: taker.owner, area })
  }

  found
}

fn ids_under(parents: [Parent], own: [Share]) -> List<Int> {
  Set.of(own.map(share => parents[share.parent].id)).keys().sorted()
}
