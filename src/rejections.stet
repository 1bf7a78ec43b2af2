// A clerk rejects a filing, or takes a rejection back.
import error
import json { Json }
import server/db { Tx }
import server/http
import server/row
import server/verbs { Verbs }
import ./access { Clerk }
import ./filings { Filing }
import ./holds
import ./refusal
import ./reopenings

pub fn add_routes(edit router: http.Router<Text>) {
  router.change("POST /filings/:id/reject", reject)
  router.change("POST /filings/:id/reopen", reopen)
}

type Reason = Text
  where not it.is_blank() and it.char_count() <= 2_000, "must have 1 to 2000 characters"

data Rejection is Json { reason: Reason }

fn reject(clerk: Clerk, edit tx: Tx, id: Int, rejection: Rejection) -> Filing {
  all = access.all_filings(clerk)
  if error.found(tx.find<Filing>(all, id)).status is not :pending { fail refusal.decided() }
  row.required(tx.execute_one<Filing>("""
    update {all}
    set status = 'rejected', decided_by = {clerk.id}, decided_at = now(), reason = {rejection.reason},
      {holds.on_rejection(clerk)}
    where id = {id}
    returning {filings.columns}
    """))
}

fn reopen(clerk: Clerk, edit tx: Tx, id: Int) -> Filing {
  all = access.all_filings(clerk)
  filing = error.found(tx.find<Filing>(all, id))
  if filing.status is not :rejected { fail refusal.not_rejected() }

  filings.check_parents_are_active(edit tx, access.all_parcels(clerk), filing.parent_ids)
  if filings.is_queue_full(edit tx, all.read_only().where("surveyor_id = {filing.surveyor_id}")) {
    fail refusal.surveyors_queue_full()
  }

  reopenings.record(edit tx, clerk, id)
  row.required(tx.execute_one<Filing>("""
    update {all}
    set status = 'pending', decided_by = null, decided_at = null, reason = null,
      {holds.on_reopening(clerk)}
    where id = {id}
    returning {filings.columns}
    """))
}
