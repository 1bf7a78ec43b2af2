// Approving a filing, as a change to plain values. approvals.stet locks, loads and saves them.
import error
import json
import maps
import sql { Row }
import ./filings
import ./fraction { Fraction }
import ./geometry { Polygon }
import ./parcels
import ./plane
import ./refusal
import ./shape { Shape }
import ./tiling { LotNumber, Tangle }

pub data Parent is Row { owner: Text, status: parcels.Status, boundary: json.AsText<Polygon> }

pub data Decision is Row {
  status: filings.Status,
  is_held: Bool,
  decided_by: Text?,
  decided_at: Moment?,
}

// A parcel, and how each filing for it stands, by the filing's id.
pub data Docket { parent: Parent? = none, decisions: Map<Int, Decision> = Map() }

// A retired parcel has one approved filing, and an active one has none.
pub fn Docket.is_consistent(self) -> Bool {
  approved = maps.count(@decisions, decision => decision.status is :approved)
  approved == if @parent?.status == :retired { 1 } else { 0 }
}

pub data Approval { filing_id: Int, parent_id: Int, lots: filings.Lots, clerk_id: Text, at: Moment }
pub data Lot is Row { parent_id: Int, lot_number: LotNumber, owner: Text, shape: Shape }

// Retires the parent, and returns the lots to register, which keep its owner. Its other pending
// filings could never be approved after that, so they leave the clerks' queue.
pub fn Docket.approve(edit self, approval: Approval, min_lot_area: Fraction) -> List<Lot> {
  // Only an active parcel is divided, by a pending filing, and that retires it.
  claim if succeeds {
    (old @parent) is some(was)
      and was.status is :active
      and @parent == Parent { ..was, status: :retired }
  }

  claim if succeeds {
    (old @decisions).get(approval.filing_id)?.status == :pending
      and @decisions.get(approval.filing_id)?.status == :approved
  }

  // A held filing is never approved.
  claim if (old @decisions).get(approval.filing_id)?.is_held == true { fails }

  // Any other pending filing for an active parcel is approved whenever it has no defects.
  claim if (old @parent) is some(was)
      and was.status is :active
      and (old @decisions).get(approval.filing_id)?.status == :pending
      and (old @decisions).get(approval.filing_id)?.is_held == false {
    if tiling.defects(was.boundary.value, approval.lots, min_lot_area) returns defects {
      succeeds == defects.is_empty()
    }
  }

  // Its pending rivals are superseded, by the same clerk. Decided filings stay as they were.
  claim if succeeds {
    every id: Int {
      match (old @decisions).get(id) {
        some(was) if was.status is :pending => @decisions.get(id) == Decision {
          status: if id == approval.filing_id { :approved } else { :superseded },
          is_held: false,
          decided_by: approval.clerk_id,
          decided_at: approval.at,
        }
        unchanged => @decisions.get(id) == unchanged
      }
    }
  }

  claim if fails { identical(self, old self) }

  // The lots are those that were filed, and they pass against the parent as it now stands.
  claim if succeeds and @parent is some(parent) {
    result.size == approval.lots.size and every at, lot in result {
      lot.shape.boundary.value == approval.lots[at]
        and lot.owner == parent.owner
        and lot.parent_id == approval.parent_id
        and lot.lot_number == at + 1
        and lot.shape.area.value().is_same_as(geometry.shoelace(approval.lots[at]))
    }
  }

  claim if succeeds and @parent is some(parent) {
    tiling.defects(parent.boundary.value, approval.lots, min_lot_area).is_empty()
  }

  // So no owner gains or loses any area, and nobody is left with a sliver.
  claim if succeeds and @parent is some(parent) {
    tiling.areas_add_up([parent.boundary.value], approval.lots)
  }

  claim if succeeds {
    every lot in result { not tiling.is_sliver(lot.shape.boundary.value, min_lot_area) }
  }

  // No land is left to nobody, given to two lots or taken from a neighbor.
  claim if succeeds and @parent is some(parent) { plane.tile(approval.lots, parent.boundary.value) }

  claim if succeeds {
    every lot in result { plane.is_simple(lot.shape.boundary.value) }
  }

  edit parent = @parent else fail error.not_found()
  filed = @decisions.get(approval.filing_id) else fail error.not_found()
  if filed.status is not :pending { fail refusal.decided() }
  if filed.is_held { fail refusal.held() }
  if parent.status is :retired { fail refusal.retired() }
  check_tiling(parent.boundary.value, approval.lots, min_lot_area)

  parent.status = :retired
  for id, edit decision in @decisions {
    if decision.status is not :pending { continue }
    status: filings.Status = if id == approval.filing_id { :approved } else { :superseded }
    decision = Decision {
      status,
      is_held: false,
      decided_by: approval.clerk_id,
      decided_at: approval.at,
    }
  }

  List.filled_by(approval.lots.size, at => Lot {
    parent_id: approval.parent_id,
    lot_number: at + 1,
    owner: parent.owner,
    shape: Shape.of(approval.lots[at]),
  })
}

fn check_tiling(parent: Polygon, lots: [Polygon], minimum: Fraction) {
  defects = tiling.defects(parent, lots, minimum) catch Tangle(tangle) {
    fail refusal.tangled_filing(tangle)
  }

  if defects.is_empty() { return }
  e = error.new(422, "The lots don't properly tile the parent as it now stands.", code: "defects")
  fail refusal.with_details(e, "defects", defects)
}
