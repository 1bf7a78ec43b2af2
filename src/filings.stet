// Surveyors submit filings, and clerks review them.
import error
import format { Flat }
import json { Json }
import sql { Row }
import server/db { Page, Tx }
import server/http { CallKey, Created, Request }
import server/owned
import server/row
import server/row_ids { Id }
import server/verbs { Verbs }
import ./access { Clerk, Filings, Surveyor, User }
import ./county
import ./geometry { Polygon }
import ./limits
import ./parcels
import ./refusal
import ./tiling { Defect, Tangle }

pub fn add_routes(edit router: http.Router<Text>) {
  router.with(limits.for_reports, group => {
    group.change_after("POST /filings", check_submission, submit)
    group.read("GET /filings/:id", show)
    group.read("GET /filings/:id/defects", report)
  })

  router.read("GET /filings", list)
  router.change("POST /filings/:id/reject", reject)
  router.change("POST /filings/:id/confirm", confirm)
}

// A filing is superseded when another for the same parent is approved.
pub type Status = pending | approved | rejected | superseded
pub Status is Json, Row

pub type Lots = List<Polygon>
  where 1 <= it.sum(lot => lot.size) <= limits.max_filing_corners,
    "must have at least one lot, and up to 10000 corners in all"

data NewFiling is Json { parent_id: Int, lots: Lots }
data Submission { filing: NewFiling, defects: List<Defect> }

data Receipt is Json { id: Id<Filings>, status: Status, is_held: Bool, defects: List<Defect> }
Receipt is row_ids.Searchable { skip defects }

// The defects are only advice, so they're found before the transaction. Approval looks again.
fn check_submission(
  surveyor: Surveyor,
  take _key: CallKey,
  request: Request,
  filing: NewFiling,
) -> Submission {
  parent = parcels.boundary_of(surveyor.caller, filing.parent_id)
  Submission { filing, defects: find_defects(request, parent, filing.lots) }
}

fn find_defects(request: Request, parent: Polygon, lots: Lots) -> List<Defect> {
  minimum = county.min_lot_area()
  request.compute(() => tiling.defects(parent, lots, minimum) catch Tangle(tangle) {
    fail refusal.tangled_filing(tangle)
  })
}

fn submit(surveyor: Surveyor, edit tx: Tx, submission: Submission) -> Created<Receipt> {
  NewFiling { parent_id, lots } = submission.filing
  parent = error.found(tx.find<parcels.Parcel>(access.parcels(surveyor.caller), parent_id))
  if parent.status is :retired { fail refusal.retired() }

  parent_ids: List<Int> = [parent_id]
  own = access.own_filings(surveyor)
  waiting = row.required(tx.one<Int>("select count(*) from {own} where status = 'pending'"))
  if waiting >= limits.max_pending_filings {
    fail error.conflict("Too many of your filings await approval.", code: "too_many_pending")
  }

  id = row.required(tx.execute_one<Id<Filings>>("""
    insert into {own} (parent_id, parent_ids, surveyor_id, lots)
    values ({parent_id}, {parent_ids}::bigint[], {surveyor.caller.id}, {json.AsText(lots)}) returning id
    """))
  tx.execute("""
    insert into {access.filing_parents(surveyor)} (parent_id, filing_id)
    select unnest({parent_ids}::bigint[]), {id}
    """)
  Created(Receipt { id, status: :pending, is_held: false, defects: submission.defects })
}

// The last four fields are null while it's pending. Only a rejection has a reason, and only an
// approval can have a deed.
pub data Filing {
  id: Id<Filings>,
  parent_id: Int?,
  parent_ids: List<Int>,
  surveyor_id: Text,
  filed_at: Moment,
  status: Status,
  is_held: Bool,
  decided_by: Text?,
  decided_at: Moment?,
  reason: Text?,
  deed: Text?,
}

pub Filing is Json { writes_null = true }
pub Filing is Row

pub const columns: Sql = """
  id, parent_id, parent_ids, surveyor_id, filed_at, status, is_held, decided_by, decided_at, reason, deed
  """

data Filter is http.Query {
  status: Status? = none,
  parent_id: Int? = none,
  surveyor_id: Text? = none,
}

// Oldest first, so that `?status=pending` is the clerks' queue.
fn list(user: User, filter: Filter, paging: owned.Wanted<100>) -> Page<Filing> {
  var rows = access.visible_filings(user)
  if filter.status is some(status) { rows = rows.where("status = {status}") }
  if filter.parent_id is some(id) { rows = access.naming(rows, [id]) }
  if filter.surveyor_id is some(id) { rows = rows.where("surveyor_id = {id}") }
  db.page<Filing>(rows, "id", paging.page())
}

pub data Stored is Row { filing: Filing, lots: json.AsText<Lots> }
data WithLots is Json { filing: Flat<Filing>, lots: Lots }

fn show(user: User, id: Int) -> WithLots {
  stored = error.found(db.find<Stored>(access.visible_filings(user), id))
  WithLots { filing: Flat(stored.filing), lots: stored.lots.value }
}

data Report is Json { defects: List<Defect> }

// A report is never saved, so it's always about the parent as it now stands.
fn report(user: User, request: Request, id: Int) -> Report {
  stored = error.found(db.find<Stored>(access.visible_filings(user), id))
  parent = parcels.boundary_of(user.caller, stored.filing.parent_ids[0])
  Report { defects: find_defects(request, parent, stored.lots.value) }
}

type Reason = Text
  where not it.is_blank() and it.char_count() <= 2_000, "must have 1 to 2000 characters"

data Rejection is Json { reason: Reason }

fn reject(clerk: Clerk, edit tx: Tx, id: Int, rejection: Rejection) -> Filing {
  filings = access.all_filings(clerk)
  if error.found(tx.find<Filing>(filings, id)).status is not :pending { fail refusal.decided() }
  row.required(tx.execute_one<Filing>("""
    update {filings}
    set status = 'rejected', is_held = false,
      decided_by = {clerk.id}, decided_at = now(), reason = {rejection.reason}
    where id = {id}
    returning {columns}
    """))
}

// Call this in the change that cuts a surveyor off, since a thief may have made any of these.
pub fn hold_pending(clerk: Clerk, edit tx: Tx, surveyor_id: Str) {
  tx.execute("""
    update {access.all_filings(clerk)} set is_held = true
    where surveyor_id = {surveyor_id} and status = 'pending'
    """)
}

fn confirm(surveyor: Surveyor, edit tx: Tx, id: Int) {
  own = access.own_filings(surveyor)
  filing = error.found(tx.find<Filing>(own, id))
  if filing.status is not :pending { fail refusal.decided() }
  if filing.is_held {
    tx.must_change("update {own} set is_held = false where id = {id}")
  }
}
