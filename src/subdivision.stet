// Approving a filing, as a change to plain values. approvals.stet locks, loads and saves them.
import error
import sql { Row }
import ./fraction { Fraction }
import ./geometry { Point }
import ./plane { covers }
import ./plat { Parent, Plat, Transfer, land_of }
import ./refusal
import ./shape { Shape }
import ./status { FilingStatus }
import ./tiling { LotNumber }

pub data Decision is Row {
  status: FilingStatus,
  is_held: Bool,
  decided_by: Text?,
  decided_at: Moment?,
  deed: Text?,
}

// A filing's parents, in order of id, and how each filing for any of them stands, by its id.
pub data Docket { parents: List<Parent>, decisions: Map<Int, Decision> }

pub data Approval { filing_id: Int, plat: Plat, deed: Text?, clerk_id: Text, at: Moment }

pub data Lot is Row {
  made_by: Int,
  parent_id: Int,
  parent_ids: List<Int>,
  lot_number: LotNumber,
  owner: Text,
  shape: Shape,
}

pub data Outcome { lots: List<Lot>, transfers: List<Transfer> }

// Retires the parents, and returns the lots to register. Their other pending filings could never be
// approved after that, so they leave the clerks' queue.
pub fn Docket.approve(edit self, approval: Approval, min_lot_area: Fraction) -> Outcome {
  spec parents = old @parents
  spec filed_lots = approval.plat.lots

  // Only active parcels are divided, by a pending filing, and that retires them all.
  claim if succeeds {
    @parents.size == (old @parents).size and every at, was in old @parents {
      was.status is :active
        and @parents[at] == Parent { ..was, status: :retired, retired_by: approval.filing_id }
    }
  }

  claim if succeeds {
    (old @decisions).get(approval.filing_id)?.status == :pending
      and @decisions.get(approval.filing_id)?.status == :approved
  }

  // A held filing is never approved.
  claim if (old @decisions).get(approval.filing_id)?.is_held == true { fails }

  // Any other pending filing for active parcels is approved whenever it has no defects, and has
  // a deed if it needs one.
  claim if (old @parents).all(was => was.status is :active)
      and (old @decisions).get(approval.filing_id)?.status == :pending
      and (old @decisions).get(approval.filing_id)?.is_held == false {
    if plat.examine(parents, approval.plat, min_lot_area) returns findings {
      succeeds
        == (findings.defects.is_empty()
          and (findings.transfers.is_empty() or approval.deed is not none))
    }
  }

  // Its pending rivals are superseded, by the same clerk. Decided filings stay as they were.
  claim if succeeds {
    every id: Int {
      match (old @decisions).get(id) {
        some(was) if was.status is :pending => @decisions.get(id) == Decision {
          status: if id == approval.filing_id { :approved } else { :superseded },
          is_held: false,
          decided_by: approval.clerk_id,
          decided_at: approval.at,
          deed: if id == approval.filing_id { approval.deed } else { none },
        }
        unchanged => @decisions.get(id) == unchanged
      }
    }
  }

  claim if fails { identical(self, old self) }

  // The lots are those that were filed, and they pass against the parents as they now stand.
  claim if succeeds {
    result.lots.size == filed_lots.size and every at, lot in result.lots {
      lot.shape.boundary.value == filed_lots[at]
        and lot.made_by == approval.filing_id
        and lot.parent_id == approval.plat.owner_from[at]
        and plat.taker_of(at, parents, approval.plat)?.owner == lot.owner
        and lot.lot_number == at + 1
        and lot.shape.area.value().is_same_as(geometry.shoelace(filed_lots[at]))
    }
  }

  claim if succeeds {
    plat.examine(parents, approval.plat, min_lot_area).defects.is_empty()
  }

  // So no area is gained or lost, and nobody is left with a sliver.
  claim if succeeds { tiling.areas_add_up(land_of(parents), filed_lots) }

  claim if succeeds {
    every lot in result.lots { not tiling.is_sliver(lot.shape.boundary.value, min_lot_area) }
  }

  // No land is left to nobody, given to two lots or taken from a neighbor.
  claim if succeeds { plane.cover_alike(filed_lots, land_of(parents)) }

  claim if succeeds {
    every lot in result.lots { plane.is_simple(lot.shape.boundary.value) }
  }

  // The transfers give exactly the land that passes to another owner, and need a deed.
  claim if succeeds and plane.are_apart(land_of(parents)) {
    plat.are_transfers_of(result.transfers, parents, approval.plat)
  }

  claim if succeeds and approval.deed is none { result.transfers.is_empty() }

  // So without a deed, nobody's land ends up in a lot of another owner's.
  claim if succeeds and approval.deed is none and plane.are_apart(land_of(parents)) {
    every at, lot in filed_lots {
      every parent in parents {
        plat.taker_of(at, parents, approval.plat)?.owner_key == parent.owner_key
          or every point: Point {
            not (covers(lot, point) and covers(parent.boundary.value, point))
          }
      }
    }
  }

  filed = @decisions.get(approval.filing_id) else fail error.not_found()
  if filed.status is not :pending { fail refusal.decided() }
  if filed.is_held { fail refusal.held() }
  if @parents.any(parent => parent.status is :retired) { fail refusal.retired() }

  findings = plat.examine(@parents, approval.plat, min_lot_area)
  if not findings.defects.is_empty() { fail refusal.defects(findings.defects) }
  if not findings.transfers.is_empty() and approval.deed is none { fail refusal.needs_deed() }

  Plat { lots, owner_from } = approval.plat
  made = List.filled_by(lots.size, at => Lot {
    made_by: approval.filing_id,
    parent_id: owner_from[at],
    parent_ids: findings.parent_ids[at],
    lot_number: at + 1,
    owner: plat.named(@parents, owner_from[at]).owner,
    shape: Shape.of(lots[at]),
  })

  for edit parent in @parents {
    (parent.status, parent.retired_by) = (:retired, approval.filing_id)
  }

  for id, edit decision in @decisions {
    if decision.status is not :pending { continue }
    status: FilingStatus = if id == approval.filing_id { :approved } else { :superseded }
    decision = Decision {
      status,
      is_held: false,
      decided_by: approval.clerk_id,
      decided_at: approval.at,
      deed: if id == approval.filing_id { approval.deed } else { none },
    }
  }

  Outcome { lots: made, transfers: findings.transfers }
}
