// A surveyor submits a filing, and is told at once of its defects and transfers.
import error
import format { Flat }
import json { Json }
import server/db { Tx }
import server/http { CallKey, Created, Request }
import server/row
import server/row_ids { Id }
import server/verbs { Verbs }
import ./access { Filings, Surveyor }
import ./boundaries
import ./filings { Lots }
import ./limits
import ./plat { Plat }
import ./refusal
import ./reports { Report }
import ./status { FilingStatus }

pub fn add_routes(edit router: http.Router<Text>) {
  router.with(limits.for_reports, group => {
    group.change_after("POST /filings", check_submission, submit)
  })
}

type ParentIds = List<Int>
  where 2 <= it.size <= limits.max_parents and Set.of(it).size == it.size,
    "must name 2 to 100 different parcels"

// An ordinary filing has `parent_id`, and a replat has the next two fields.
data NewFiling is Json {
  parent_id: Int?,
  parent_ids: ParentIds?,
  owner_from: List<Int>?,
  lots: Lots,
}

// In ascending order. Fails if the fields are mixed in any other way.
fn NewFiling.parents(self) -> List<Int> {
  if @parent_ids is none and @owner_from is none {
    return [error.check_field("parent_id", @parent_id, "is needed, unless there are parent_ids")]
  }

  ids = error.check_field("parent_ids", @parent_ids, "must go with owner_from")
  if @parent_id is not none {
    fail error.bad_request("Give parent_id or parent_ids, and not both.")
  }

  if @owner_from is some(sources)
      and sources.size == @lots.size
      and sources.all(id => ids.has(id)) {
    return ids.sorted()
  }

  fail error.bad_request("owner_from must name one of parent_ids for each lot.")
}

data Submission { parent_ids: List<Int>, plat: Plat, report: Report }

data Receipt {
  id: Id<Filings>,
  status: FilingStatus,
  is_held: Bool,
  deed: Text?,
  report: Flat<Report>,
}

Receipt is Json { writes_null = true }
Receipt is row_ids.Searchable { skip report }

// The report is only advice, so it's made before the transaction. Approval looks again.
fn check_submission(
  surveyor: Surveyor,
  take _key: CallKey,
  request: Request,
  filing: NewFiling,
) -> Submission {
  parent_ids = filing.parents()
  parents = boundaries.parents(access.parcels(surveyor.caller), parent_ids)

  // A retired parcel overlaps its own lots, so a replat that names one can't be checked.
  if plat.is_replat(parents.size) and parents.any(parent => parent.status is :retired) {
    fail refusal.retired()
  }

  filed = filings.plat_of(filing.lots, parent_ids, filing.owner_from)
  Submission { parent_ids, plat: filed, report: reports.as_of_now(request, parents, filed) }
}

fn submit(surveyor: Surveyor, edit tx: Tx, submission: Submission) -> Created<Receipt> {
  parent_ids = submission.parent_ids
  own = access.own_filings(surveyor)
  filings.check_parents_are_active(edit tx, access.parcels(surveyor.caller), parent_ids)
  if filings.is_queue_full(edit tx, own.read_only()) { fail refusal.own_queue_full() }

  // Only an ordinary filing stores a `parent_id`, and only a replat stores `owner_from`.
  is_replat = plat.is_replat(parent_ids.size)
  parent_id: Int? = if is_replat { none } else { parent_ids[0] }
  Plat { lots, owner_from } = submission.plat
  id = row.required(tx.execute_one<Id<Filings>>("""
    insert into {own} (parent_id, parent_ids, surveyor_id)
    values ({parent_id}, {parent_ids}::bigint[], {surveyor.caller.id}) returning id
    """))
  tx.execute("""
    insert into {access.own_plats(surveyor)} (filing_id, lots, owner_from)
    values ({id}, {json.AsText(lots)}, case when {is_replat} then {owner_from}::bigint[] end)
    """)
  if is_replat {
    tx.execute("""
      insert into {access.replat_parents(surveyor)} (parent_id, filing_id)
      select unnest({parent_ids}::bigint[]), {id}
      """)
  }

  Created(Receipt {
    id,
    status: :pending,
    is_held: false,
    deed: none,
    report: Flat(submission.report),
  })
}
