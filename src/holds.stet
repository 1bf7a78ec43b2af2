// When a filing is held. The office cuts a surveyor off by ending their sign-ins, suspending them
// or resetting their password, and a thief may have made any filing of theirs until then. So a
// pending filing is held just if its surveyor has been cut off since making or last confirming it.
// `Docket.approve` refuses a held filing.
//
// Only a pending filing has `is_held` set, but a rejected one may become pending again. So a
// surveyor's `cut_offs` are counted, and a rejected filing's `clear_of_cut_offs` is what that count
// was when it was rejected. That's null if it was held then, or if an older build left it in doubt.
import error
import sql
import server/db { Tx }
import server/http
import server/verbs { Verbs }
import ./access { Clerk, Filings, Surveyor }
import ./filings { Filing }
import ./refusal

pub fn add_routes(edit router: http.Router<Text>) {
  router.change("POST /filings/:id/confirm", confirm)
}

// Call this in the change that cuts a surveyor off.
pub fn on_cut_off(clerk: Clerk, edit tx: Tx, surveyor_id: Str) {
  tx.execute(
    "update {access.surveyors(clerk)} set cut_offs = cut_offs + 1 where id = {surveyor_id}"
  )
  tx.execute("""
    update {access.all_filings(clerk)} set is_held = true
    where surveyor_id = {surveyor_id} and status = 'pending'
    """)
}

fn confirm(surveyor: Surveyor, edit tx: Tx, id: Int) {
  own = access.own_filings(surveyor)
  filing = error.found(tx.find<Filing>(own, id))
  if filing.status is not :pending { fail refusal.decided() }
  if filing.is_held {
    tx.must_change("update {own} set is_held = false where id = {id}")
  }
}

// Columns to set in the update that rejects a filing.
pub fn on_rejection(clerk: Clerk) -> sql.Assign<Filings, sql.Everyone> {
  """
    is_held = false, clear_of_cut_offs = case when not is_held then (
      select cut_offs from {access.surveyors(clerk)} where surveyor.id = filing.surveyor_id) end
    """
}

// Columns to set in the update that reopens one. It's held unless the count is still the same.
pub fn on_reopening(clerk: Clerk) -> sql.Assign<Filings, sql.Everyone> {
  """
    clear_of_cut_offs = null, is_held = clear_of_cut_offs is distinct from (
      select cut_offs from {access.surveyors(clerk)} where surveyor.id = filing.surveyor_id)
    """
}
