// A filing's report of defects and transfers. It's never saved, but worked out for each request.
import error
import json { Json }
import server/db
import server/http { Request }
import server/verbs { Verbs }
import ./access { User }
import ./boundaries
import ./county
import ./filings { Stored }
import ./limits
import ./plat { Findings, Parent, Plat, Transfer }
import ./tiling { Defect }

pub fn add_routes(edit router: http.Router<Text>) {
  router.with(limits.for_reports, group => group.read("GET /filings/:id/defects", show))
}

pub data Report is Json { defects: List<Defect>, transfers: List<Transfer> }

fn Report.of(take findings: Findings) -> Report {
  Report { defects: take findings.defects, transfers: take findings.transfers }
}

fn show(user: User, request: Request, id: Int) -> Report {
  stored = error.found(db.one<Stored>(filings.select_stored(access.visible_filings(user), id)))
  parents = boundaries.parents(access.parcels(user.caller), stored.filing.parent_ids)
  if stored.filing.status is :approved {
    as_approved(request, parents, stored.plat())
  } else {
    as_of_now(request, parents, stored.plat())
  }
}

pub fn as_of_now(request: Request, parents: [Parent], filed: Plat) -> Report {
  minimum = county.min_lot_area()
  request.compute(() => Report.of(plat.examine(parents, filed, minimum)))
}

// This finds what the approval did, since neither the lots nor the retired parents can change. The
// minimum can, so it's left out. The lots met the one that was set when they were approved.
fn as_approved(request: Request, parents: [Parent], filed: Plat) -> Report {
  request.compute(() => Report.of(plat.examine_without_minimum(parents, filed)))
}
