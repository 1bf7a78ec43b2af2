// A clerk approves a filing, in one change that holds its parent's lock.
import error
import json { Json }
import server/db { Tx }
import server/db_group
import server/http
import server/row
import server/verbs { Verbs }
import ./access { Clerk }
import ./county
import ./filings
import ./limits
import ./subdivision { Approval, Docket }

pub fn add_routes(edit router: http.Router<Text>) {
  router.with(limits.for_reports, group => group.change("POST /filings/:id/approve", approve))
}

// A row can be in only one group, and each lot is the parent in a group of its own. So the lots are
// inserted beside this one, in the transaction that holds its lock.
fn tables_of(edit docket: Docket, edit tables: db_group.Tables) {
  tables.row("parcel (id)", edit docket.parent)
  tables.rows("filing (parent_id, id)", edit docket.decisions)
}

// The new parcels' ids are in the order of the filing's lots.
data Approved is Json { status: filings.Status, parent_id: Int, lot_ids: List<Int> }

fn approve(clerk: Clerk, edit tx: Tx, id: Int) -> Approved {
  // A filing's parent and lots never change, so they can be read before the lock is taken.
  stored = error.found(tx.find<filings.Stored>(access.all_filings(clerk), id))
  parent_id = stored.filing.parent_id
  now = row.required(tx.one<Moment>("select now()"))
  approval = Approval {
    filing_id: id,
    parent_id,
    lots: stored.lots.value,
    clerk_id: clerk.id,
    at: now,
  }

  minimum = county.min_lot_area()

  key = db_group.key(["{parent_id}"])
  (lots, _) = db_group.update(edit tx, key, Docket {}, tables_of, Docket.is_consistent, docket => {
    docket.approve(approval, minimum)
  })

  own_lots = access.lots_of(clerk, parent_id)
  _ = tx.insert_all(own_lots, lots)
  lot_ids = tx.all<Int>("select id from {own_lots} order by lot_number")
  Approved { status: :approved, parent_id, lot_ids }
}
