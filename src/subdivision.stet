// Approving a filing, as a change to plain values. approvals.stet locks, loads and saves them.
import error
import json
import maps
import sql { Row }
import ./filings
import ./fraction { Fraction }
import ./geometry { Polygon }
import ./overlay { TooTangled }
import ./parcels
import ./refusal
import ./shape { Shape }
import ./tiling

pub data Parent is Row { owner: Text, status: parcels.Status, boundary: json.AsText<Polygon> }
pub data Lot is Row { lot_number: tiling.LotNumber, owner: Text, shape: Shape }
pub data Decision is Row { status: filings.Status, decided_by: Text?, decided_at: Moment? }

// A parcel, with its lots and with how each filing for it stands. The Maps' keys are rows' ids.
pub data Family {
  parent: Parent? = none,
  lots: Map<Int, Lot> = Map(),
  decisions: Map<Int, Decision> = Map(),
}

// Either nothing has happened to the parcel, or all of one subdivision has.
pub fn Family.is_consistent(self) -> Bool {
  parent = @parent else return @lots.is_empty() and @decisions.is_empty()
  approved = maps.count(@decisions, decision => decision.status is :approved)
  match parent.status {
    :active => @lots.is_empty() and approved == 0
    :retired => not @lots.is_empty() and approved == 1
  }
}

pub data Approval { filing_id: Int, lots: filings.Lots, clerk_id: Text, at: Moment }

// Retires the parent and adds the lots, which keep its owner. Its other pending filings could never
// be approved after that, so they leave the clerks' queue.
pub fn Family.approve(edit self, approval: Approval, min_lot_area: Fraction) {
  edit parent = @parent else fail error.not_found()
  filed = @decisions.get(approval.filing_id) else fail error.not_found()
  if filed.status is not :pending { fail refusal.decided() }
  if parent.status is :retired { fail refusal.retired() }
  check_tiling(parent.boundary.value, approval.lots, min_lot_area)

  parent.status = :retired
  for at, boundary in approval.lots {
    maps.add(edit @lots, Lot { lot_number: at + 1, owner: parent.owner, shape: Shape.of(boundary) })
  }

  for id, edit decision in @decisions {
    if decision.status is not :pending { continue }
    status: filings.Status = if id == approval.filing_id { :approved } else { :superseded }
    decision = Decision { status, decided_by: approval.clerk_id, decided_at: approval.at }
  }
}

fn check_tiling(parent: Polygon, lots: [Polygon], minimum: Fraction) {
  defects = tiling.defects(parent, lots, minimum) catch TooTangled(_) { fail refusal.too_tangled() }
  if defects.is_empty() { return }
  e = error.new(422, "The lots don't properly tile the parent as it now stands.", code: "defects")
  fail refusal.with_details(e, "defects", defects)
}
