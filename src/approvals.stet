// A clerk approves a filing, in one change that holds its parents' locks.
import error
import json { Json }
import sql { Row }
import server/db { Tx }
import server/db_group
import server/http
import server/row
import server/row_ids
import server/verbs { Verbs }
import ./access { Clerk }
import ./county
import ./filings
import ./limits
import ./plat { Parent, Transfer }
import ./status { FilingStatus }
import ./subdivision { Approval, Decision, Docket }

pub fn add_routes(edit router: http.Router<Text>) {
  router.with(limits.for_reports, group => group.change("POST /filings/:id/approve", approve))
}

type Deed = Text where not it.is_blank() and it.char_count() <= 200, "must have 1 to 200 characters"

data Terms is Json { deed: Deed? }

// The new parcels' ids are in the order of the filing's lots.
data Approved {
  status: FilingStatus,
  parent_id: Int?,
  parent_ids: List<Int>,
  lot_ids: List<Int>,
  deed: Text?,
  transfers: List<Transfer>,
}

Approved is Json { writes_null = true }

Approved is row_ids.Searchable {
  skip deed
  skip transfers
}

fn approve(
  clerk: Clerk,
  edit tx: Tx,
  id: Int,
  body: http.Body,
  terms: http.Later<Terms>,
) -> Approved {
  deed: Text? = if body.bytes.is_empty() { none } else { terms.read().deed }

  // A filing's parents and lots never change, so they can be read before the locks are taken.
  all = access.all_filings(clerk).read_only()
  stored = error.found(tx.one<filings.Stored>(filings.select_stored(all, id)))
  filings.Filing { parent_id, parent_ids, .. } = stored.filing
  now = row.required(tx.one<Moment>("select now()"))
  approval = Approval { filing_id: id, plat: stored.plat(), deed, clerk_id: clerk.id, at: now }
  minimum = county.min_lot_area()

  outcome = update_docket(edit tx, clerk, parent_ids, docket => docket.approve(approval, minimum))

  own_lots = access.lots_of(clerk, id)
  _ = tx.insert_all(own_lots, outcome.lots)
  lot_ids = tx.all<Int>("select id from {own_lots} order by lot_number")
  Approved { status: :approved, parent_id, parent_ids, lot_ids, deed, transfers: outcome.transfers }
}

data Decided is Row { id: Int, decision: Decision }

// Each parent is a group. A row can be in only one, but a replat has several parents, and each lot
// is a parent in its turn. So filings and lots are saved beside the groups, in the same
// transaction.
fn update_docket<T: Copy + Owned>(
  edit tx: Tx,
  clerk: Clerk,
  parent_ids: [Int],
  change: pure fn(edit Docket) -> T fails error.Error,
) -> T {
  all = access.all_filings(clerk)
  before = tx.all<Decided>("""
    select id, status, is_held, decided_by, decided_at, deed
    from {access.naming(all.read_only(), parent_ids)} order by id
    """)

  empty = List<Parent?>.filled(parent_ids.size, none)
  ((outcome, after), _) = db_group.update_several(
    edit tx,
    empty,
    (parents, groups) => {
      for at, edit parent in parents {
        groups.add(db_group.key(["{parent_ids[at]}"]), edit parent, tables_of, is_consistent)
      }
    },
    parents => {
      var docket = Docket {
        parents: parents.map(parent => parent else panic("a filing's parents are registered")),
        decisions: Map.of(before, filing => (filing.id, copy filing.decision)),
      }

      changed = change(edit docket)
      parents = docket.parents.map(parent => some(parent))
      (changed, docket.decisions)
    },
  )

  for filing in before {
    tx.save(all, filing, Decided { id: filing.id, decision: after[filing.id] })
  }

  outcome
}

fn tables_of(edit parent: Parent?, edit tables: db_group.Tables) {
  tables.row("parcel (id)", edit parent)
}

fn is_consistent(parent: Parent?) -> Bool { parent?.is_consistent() == true }
