// A clerk takes a rejection back, and the filing keeps a record of it.
import error
import json { Json }
import sql { Row }
import server/db { Tx }
import server/http
import server/row
import server/verbs { Verbs }
import ./access { Clerk, User }
import ./filings { Filing }

pub fn add_routes(edit router: http.Router<Text>) {
  router.change("POST /filings/:id/reopen", reopen)
}

fn reopen(clerk: Clerk, edit tx: Tx, id: Int) -> Filing {
  all = access.all_filings(clerk)
  filing = error.found(tx.find<Filing>(all, id))
  if filing.status is not :rejected {
    fail error.conflict("Only a rejected filing can be reopened.", code: "not_rejected")
  }

  filings.check_parents_are_active(edit tx, access.all_parcels(clerk), filing.parent_ids)
  if filings.is_queue_full(edit tx, all.read_only().where("surveyor_id = {filing.surveyor_id}")) {
    fail error.conflict(
      "Too many of its surveyor's filings await approval.",
      code: "too_many_pending",
    )
  }

  tx.execute("""
    insert into {access.all_reopenings(clerk)} (filing_id, reason, decided_by, decided_at, reopened_by)
    select id, reason, decided_by, decided_at, {clerk.id} from {all} where id = {id}
    """)

  // It's held if it was when it was rejected, or if its surveyor has been cut off since.
  row.required(tx.execute_one<Filing>("""
    update {all}
    set status = 'pending', decided_by = null, decided_at = null, reason = null, clear_of_cut_offs = null,
      is_held = clear_of_cut_offs is distinct from (
        select cut_offs from {access.surveyors(clerk)} where surveyor.id = filing.surveyor_id)
    where id = {id}
    returning {filings.columns}
    """))
}

// The first three fields are the rejection's.
pub data Reopening {
  reason: Text,
  decided_by: Text,
  decided_at: Moment,
  reopened_by: Text,
  reopened_at: Moment,
}

pub Reopening is Json, Row

// Oldest first.
pub fn of(edit tx: Tx, user: User, filing_id: Int) -> List<Reopening> {
  tx.all<Reopening>("""
    select reason, decided_by, decided_at, reopened_by, reopened_at
    from {access.reopenings_of(user, filing_id)} order by id
    """)
}
