// Clerks trace a lot back through its subdivisions and replats.
import error
import json { Json }
import sql { Row }
import server/db { Tx }
import server/http
import server/verbs { Verbs }
import ./access { Clerk }
import ./filings { Filing }
import ./limits
import ./parcels { Parcel }

pub fn add_routes(edit router: http.Router<Text>) {
  router.with(limits.for_reports, group => group.query("GET /parcels/:id/lineage", trace_back))
}

// A parcel, and the approved filing that made it. An original parcel has none.
data Link is Json { parcel: Parcel, made_by: Filing? }

// The chain follows `parent_id`, from the parcel that was asked about to an original one. The
// ancestors are all the earlier parcels that `parent_ids` leads to, highest id first.
data Lineage is Json { chain: List<Link>, ancestors: List<Link> }

data Traced is Row { parcel: Parcel, made_by: Int? }

fn trace_back(clerk: Clerk, edit tx: Tx, id: Int) -> Lineage {
  // Replats can give a parcel countless paths to one ancestor, so this takes each only once.
  all = access.all_parcels(clerk)
  traced = tx.all<Traced>("""
    with recursive ancestor (id) as (
      select {id}
      union
      select unnest(parcel.parent_ids) from ancestor join {all} using (id))
    select {parcels.columns}, made_by from {all} join ancestor using (id) order by id desc
    """)
  if traced.is_empty() { fail error.not_found() }

  approved = tx.all<Filing>("""
    select {filings.columns} from {access.all_filings(clerk)}
    where id = any({traced.filter_map(each => each.made_by)})
    """)
  by_id = Map.of(approved, filing => (filing.id.value, copy filing))
  links = traced.map(each => {
    filing_id = each.made_by else return Link { parcel: each.parcel, made_by: none }
    Link { parcel: each.parcel, made_by: by_id[filing_id] }
  })

  // A parcel is registered after its parents, so it comes before them here.
  var chain = List<Link>(), next: Int? = id
  for link in links {
    if next != link.parcel.id.value { continue }
    chain.push(link)
    next = link.parcel.parent_id
  }

  Lineage { chain, ancestors: links[1..] }
}
