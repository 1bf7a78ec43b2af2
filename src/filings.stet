// Surveyors submit filings, and clerks review them.
import error
import format { Flat }
import json { Json }
import sql { Row }
import server/db { Page, Tx }
import server/http { CallKey, Created, Request }
import server/owned
import server/row
import server/row_ids { Id }
import server/verbs { Verbs }
import ./access { Filings, Parcels, Surveyor, User }
import ./boundaries
import ./county
import ./fraction { Fraction }
import ./geometry { Polygon }
import ./limits
import ./plat { Plat, Transfer }
import ./refusal
import ./reopenings { Reopening }
import ./subdivision { Parent }
import ./tiling { Defect }

pub fn add_routes(edit router: http.Router<Text>) {
  router.with(limits.for_reports, group => {
    group.change_after("POST /filings", check_submission, submit)
    group.query("GET /filings/:id", show)
    group.read("GET /filings/:id/defects", report)
  })

  router.read("GET /filings", list)
}

// A filing is superseded when another for any of its parents is approved.
pub type Status = pending | approved | rejected | superseded
pub Status is Json, Row

pub type Lots = List<Polygon>
  where 1 <= it.sum(lot => lot.size) <= limits.max_filing_corners,
    "must have at least one lot, and up to 10000 corners in all"

type ParentIds = List<Int>
  where 2 <= it.size <= limits.max_parents and Set.of(it).size == it.size,
    "must name 2 to 100 different parcels"

// An ordinary filing has `parent_id`, and a replat has the next two fields.
data NewFiling is Json {
  parent_id: Int?,
  parent_ids: ParentIds?,
  owner_from: List<Int>?,
  lots: Lots,
}

// In ascending order. Fails if the fields are mixed in any other way.
fn NewFiling.parents(self) -> List<Int> {
  if @parent_ids is none and @owner_from is none {
    return [error.check_field("parent_id", @parent_id, "is needed, unless there are parent_ids")]
  }

  ids = error.check_field("parent_ids", @parent_ids, "must go with owner_from")
  if @parent_id is not none {
    fail error.bad_request("Give parent_id or parent_ids, and not both.")
  }

  if @owner_from is some(sources)
      and sources.size == @lots.size
      and sources.all(id => ids.has(id)) {
    return ids.sorted()
  }

  fail error.bad_request("owner_from must name one of parent_ids for each lot.")
}

fn plat_of(lots: Lots, parent_ids: [Int], owner_from: List<Int>?) -> Plat {
  Plat { lots, owner_from: owner_from else List.filled(lots.size, parent_ids[0]) }
}

data Submission { filing: NewFiling, parent_ids: List<Int>, report: Report }
data Report is Json { defects: List<Defect>, transfers: List<Transfer> }

data Receipt { id: Id<Filings>, status: Status, is_held: Bool, deed: Text?, report: Flat<Report> }
Receipt is Json { writes_null = true }
Receipt is row_ids.Searchable { skip report }

// The report is only advice, so it's made before the transaction. Approval looks again.
fn check_submission(
  surveyor: Surveyor,
  take _key: CallKey,
  request: Request,
  filing: NewFiling,
) -> Submission {
  parent_ids = filing.parents()
  parents = boundaries.parents(access.parcels(surveyor.caller), parent_ids)

  // A retired parcel overlaps its own lots, so a replat that names one can't be checked.
  if parents.size > 1 and parents.any(parent => parent.status is :retired) {
    fail refusal.retired()
  }

  filed = plat_of(filing.lots, parent_ids, filing.owner_from)
  minimum = county.min_lot_area()
  Submission { filing, parent_ids, report: report_on(request, parents, filed, minimum) }
}

fn report_on(request: Request, parents: [Parent], filed: Plat, minimum: Fraction) -> Report {
  request.compute(() => {
    findings = plat.examine(parents.map(parent => copy parent.land), filed, minimum)
    Report { defects: take findings.defects, transfers: take findings.transfers }
  })
}

// Call these two in any change that makes a filing pending.
pub fn check_parents_are_active(edit tx: Tx, parcels: sql.Rows<Parcels>, parent_ids: [Int]) {
  retired = row.required(tx.one<Int>("""
    select count(*) from {parcels} where id = any({parent_ids}) and status = 'retired'
    """))
  if retired > 0 { fail refusal.retired() }
}

pub fn is_queue_full(edit tx: Tx, of_surveyor: sql.Rows<Filings>) -> Bool {
  waiting = row.required(tx.one<Int>("select count(*) from {of_surveyor} where status = 'pending'"))
  waiting >= limits.max_pending_filings
}

fn submit(surveyor: Surveyor, edit tx: Tx, submission: Submission) -> Created<Receipt> {
  NewFiling { parent_id, owner_from, lots, .. } = submission.filing
  parent_ids = submission.parent_ids
  own = access.own_filings(surveyor)
  check_parents_are_active(edit tx, access.parcels(surveyor.caller), parent_ids)
  if is_queue_full(edit tx, own.read_only()) {
    fail error.conflict("Too many of your filings await approval.", code: "too_many_pending")
  }

  id = row.required(tx.execute_one<Id<Filings>>("""
    insert into {own} (parent_id, parent_ids, surveyor_id)
    values ({parent_id}, {parent_ids}::bigint[], {surveyor.caller.id}) returning id
    """))
  tx.execute("""
    insert into {access.own_plats(surveyor)} (filing_id, lots, owner_from)
    values ({id}, {json.AsText(lots)}, nullif({owner_from else []}::bigint[], array[]::bigint[]))
    """)
  if parent_id is none {
    tx.execute("""
      insert into {access.replat_parents(surveyor)} (parent_id, filing_id)
      select unnest({parent_ids}::bigint[]), {id}
      """)
  }

  Created(Receipt {
    id,
    status: :pending,
    is_held: false,
    deed: none,
    report: Flat(submission.report),
  })
}

// A replat has no `parent_id`. The last four fields are null while it's pending. Only a rejection
// has a reason, and only an approval can have a deed.
pub data Filing {
  id: Id<Filings>,
  parent_id: Int?,
  parent_ids: List<Int>,
  surveyor_id: Text,
  filed_at: Moment,
  status: Status,
  is_held: Bool,
  decided_by: Text?,
  decided_at: Moment?,
  reason: Text?,
  deed: Text?,
}

pub Filing is Json { writes_null = true }
pub Filing is Row

pub const columns: Sql = """
  id, parent_id, parent_ids, surveyor_id, filed_at, status, is_held, decided_by, decided_at, reason, deed
  """

data Filter is http.Query {
  status: Status? = none,
  parent_id: Int? = none,
  surveyor_id: Text? = none,
}

// Oldest first, so that `?status=pending` is the clerks' queue.
fn list(user: User, filter: Filter, paging: owned.Wanted<100>) -> Page<Filing> {
  var rows = access.visible_filings(user)
  if filter.status is some(status) { rows = rows.where("status = {status}") }
  if filter.parent_id is some(id) { rows = access.naming(rows, [id]) }
  if filter.surveyor_id is some(id) { rows = rows.where("surveyor_id = {id}") }
  db.page<Filing>(rows, "id", paging.page())
}

pub data Stored is Row { filing: Filing, lots: json.AsText<Lots>, owner_from: List<Int>? }

pub fn select_stored(filings: sql.Rows<Filings>, id: Int) -> sql.Statement<Stored> {
  """
    select {columns}, lots, owner_from
    from {filings} join {access.plats_of(filings)} on filing_id = id where id = {id}
    """
}

pub fn Stored.plat(self) -> Plat { plat_of(@lots.value, @filing.parent_ids, @owner_from) }

data InFull {
  filing: Flat<Filing>,
  lots: Lots,
  owner_from: List<Int>?,
  reopenings: List<Reopening>,
}

InFull is Json { writes_null = true }

// Both reads see one moment, so a rejection that's being taken back shows up just once.
fn show(user: User, edit tx: Tx, id: Int) -> InFull {
  stored = error.found(tx.one<Stored>(select_stored(access.visible_filings(user), id)))
  InFull {
    filing: Flat(stored.filing),
    lots: stored.lots.value,
    owner_from: stored.owner_from,
    reopenings: reopenings.of(edit tx, user, id),
  }
}

// A report is never saved, so it's always about the parents as they now stand. An approved filing's
// can no longer change, and it has met the only minimum that counts for it. So with none, its
// report is what its approval found.
fn report(user: User, request: Request, id: Int) -> Report {
  stored = error.found(db.one<Stored>(select_stored(access.visible_filings(user), id)))
  parents = boundaries.parents(access.parcels(user.caller), stored.filing.parent_ids)
  is_approved = stored.filing.status is :approved
  minimum = if is_approved { Fraction.whole(0) } else { county.min_lot_area() }
  report_on(request, parents, stored.plat(), minimum)
}
