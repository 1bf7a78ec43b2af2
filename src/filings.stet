// Surveyors submit filings, and clerks read them.
import error
import json { Json }
import sql { Row }
import server/db { Tx }
import server/http { CallKey, Created, Request }
import server/row
import server/row_ids { Id }
import server/verbs { Verbs }
import ./access { Filings, Surveyor }
import ./county
import ./geometry { Polygon }
import ./limits
import ./overlay { TooTangled }
import ./parcels
import ./refusal
import ./tiling { Defect }

pub fn add_routes(edit router: http.Router<Text>) {
  router.with(limits.for_geometry, group => {
    group.change_after("POST /filings", check_submission, submit)
  })
}

// A filing is superseded when another for the same parent is approved.
pub type Status = pending | approved | rejected | superseded
pub Status is Json, Row

pub type Lots = List<Polygon>
  where 1 <= it.sum(lot => lot.size) <= limits.max_filing_corners,
    "must have at least one lot, and up to 10000 corners in all"

data NewFiling is Json { parent_id: Int, lots: Lots }
data Submission { filing: NewFiling, defects: List<Defect> }

data Receipt is Json { id: Id<Filings>, status: Status, defects: List<Defect> }
Receipt is row_ids.Searchable { skip defects }

// The defects are only advice, so they're found before the transaction. Approval looks again.
fn check_submission(
  surveyor: Surveyor,
  take _key: CallKey,
  request: Request,
  filing: NewFiling,
) -> Submission {
  parent = parcels.boundary_of(surveyor.caller, filing.parent_id)
  Submission { filing, defects: find_defects(request, parent, filing.lots) }
}

fn find_defects(request: Request, parent: Polygon, lots: Lots) -> List<Defect> {
  minimum = county.min_lot_area()
  request.compute(() => tiling.defects(parent, lots, minimum) catch TooTangled(_) {
    fail refusal.too_tangled()
  })
}

fn submit(surveyor: Surveyor, edit tx: Tx, submission: Submission) -> Created<Receipt> {
  NewFiling { parent_id, lots } = submission.filing
  parent = error.found(tx.find<parcels.Parcel>(access.parcels(surveyor.caller), parent_id))
  if parent.status is :retired { fail refusal.retired() }

  own = access.own_filings(surveyor)
  waiting = row.required(tx.one<Int>("select count(*) from {own} where status = 'pending'"))
  if waiting >= limits.max_pending_filings {
    fail error.conflict("Too many of your filings await approval.", code: "too_many_pending")
  }

  id = row.required(tx.execute_one<Id<Filings>>("""
    insert into {own} (parent_id, surveyor_id, lots)
    values ({parent_id}, {surveyor.caller.id}, {json.AsText(lots)}) returning id
    """))
  Created(Receipt { id, status: :pending, defects: submission.defects })
}
