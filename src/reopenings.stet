// A clerk takes a rejection back, and the filing keeps a record of it.
import json { Json }
import sql { Row }
import server/db { Tx }
import ./access { User }

// The first three fields are the rejection's.
pub data Reopening {
  reason: Text,
  decided_by: Text,
  decided_at: Moment,
  reopened_by: Text,
  reopened_at: Moment,
}

pub Reopening is Json, Row

// Oldest first.
pub fn of(edit tx: Tx, user: User, filing_id: Int) -> List<Reopening> {
  tx.all<Reopening>("""
    select reason, decided_by, decided_at, reopened_by, reopened_at
    from {access.reopenings_of(user, filing_id)} order by id
    """)
}
