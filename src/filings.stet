// Filings as they're stored, listed and shown. Submissions, approvals, rejections and holds change
// them, and each of those has a file of its own.
import error
import format { Flat }
import json { Json }
import sql { Row }
import server/db { Page, Tx }
import server/http
import server/owned
import server/row
import server/row_ids { Id }
import server/verbs { Verbs }
import ./access { Filings, Parcels, User }
import ./geometry { Polygon }
import ./limits
import ./plat { Plat }
import ./refusal
import ./reopenings { Reopening }
import ./status { FilingStatus }

pub fn add_routes(edit router: http.Router<Text>) {
  router.read("GET /filings", list)
  router.with(limits.for_reports, group => group.query("GET /filings/:id", show))
}

pub type Lots = List<Polygon>
  where 1 <= it.sum(lot => lot.size) <= limits.max_filing_corners,
    "must have at least one lot, and up to 10000 corners in all"

// A replat has no `parent_id`. The last four fields are null while it's pending. Only a rejection
// has a reason, and only an approval can have a deed.
pub data Filing {
  id: Id<Filings>,
  parent_id: Int?,
  parent_ids: List<Int>,
  surveyor_id: Text,
  filed_at: Moment,
  status: FilingStatus,
  is_held: Bool,
  decided_by: Text?,
  decided_at: Moment?,
  reason: Text?,
  deed: Text?,
}

pub Filing is Json { writes_null = true }
pub Filing is Row

pub const columns: Sql = """
  id, parent_id, parent_ids, surveyor_id, filed_at, status, is_held, decided_by, decided_at, reason, deed
  """

data Filter is http.Query {
  status: FilingStatus? = none,
  parent_id: Int? = none,
  surveyor_id: Text? = none,
}

// Oldest first, so that `?status=pending` is the clerks' queue.
fn list(user: User, filter: Filter, paging: owned.Wanted<100>) -> Page<Filing> {
  var rows = access.visible_filings(user)
  if filter.status is some(status) { rows = rows.where("status = {status}") }
  if filter.parent_id is some(id) { rows = access.naming(rows, [id]) }
  if filter.surveyor_id is some(id) { rows = rows.where("surveyor_id = {id}") }
  db.page<Filing>(rows, "id", paging.page())
}

pub data Stored is Row { filing: Filing, lots: json.AsText<Lots>, owner_from: List<Int>? }

pub fn select_stored(filings: sql.Rows<Filings>, id: Int) -> sql.Statement<Stored> {
  """
    select {columns}, lots, owner_from
    from {filings} join {access.plats_of(filings)} on filing_id = id where id = {id}
    """
}

pub fn plat_of(lots: Lots, parent_ids: [Int], owner_from: List<Int>?) -> Plat {
  Plat { lots, owner_from: owner_from else List.filled(lots.size, parent_ids[0]) }
}

pub fn Stored.plat(self) -> Plat { plat_of(@lots.value, @filing.parent_ids, @owner_from) }

data InFull {
  filing: Flat<Filing>,
  lots: Lots,
  owner_from: List<Int>?,
  reopenings: List<Reopening>,
}

InFull is Json { writes_null = true }

// Both reads see one moment, so a rejection that's being taken back shows up just once.
fn show(user: User, edit tx: Tx, id: Int) -> InFull {
  stored = error.found(tx.one<Stored>(select_stored(access.visible_filings(user), id)))
  InFull {
    filing: Flat(stored.filing),
    lots: stored.lots.value,
    owner_from: stored.owner_from,
    reopenings: reopenings.of(edit tx, user, id),
  }
}

// Call these two in any change that makes a filing pending.
pub fn check_parents_are_active(edit tx: Tx, parcels: sql.Rows<Parcels>, parent_ids: [Int]) {
  retired = row.required(tx.one<Int>("""
    select count(*) from {parcels} where id = any({parent_ids}) and status = 'retired'
    """))
  if retired > 0 { fail refusal.retired() }
}

pub fn is_queue_full(edit tx: Tx, of_surveyor: sql.Rows<Filings>) -> Bool {
  waiting = row.required(tx.one<Int>("select count(*) from {of_surveyor} where status = 'pending'"))
  waiting >= limits.max_pending_filings
}
