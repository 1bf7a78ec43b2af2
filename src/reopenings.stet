// A filing's record of the rejections that were taken back.
import json { Json }
import sql { Row }
import server/db { Tx }
import ./access { Clerk, User }

// The first three fields are the rejection's.
pub data Reopening {
  reason: Text,
  decided_by: Text,
  decided_at: Moment,
  reopened_by: Text,
  reopened_at: Moment,
}

pub Reopening is Json, Row

// Call this while the filing still has its rejection.
pub fn record(edit tx: Tx, clerk: Clerk, filing_id: Int) {
  tx.execute("""
    insert into {access.all_reopenings(clerk)} (filing_id, reason, decided_by, decided_at, reopened_by)
    select id, reason, decided_by, decided_at, {clerk.id}
    from {access.all_filings(clerk)} where id = {filing_id}
    """)
}

// Oldest first.
pub fn of(edit tx: Tx, user: User, filing_id: Int) -> List<Reopening> {
  tx.all<Reopening>("""
    select reason, decided_by, decided_at, reopened_by, reopened_at
    from {access.reopenings_of(user, filing_id)} order by id
    """)
}
