// Clerks trace a lot back through its chain of subdivisions.
import error
import json { Json }
import server/db { Tx }
import server/http
import server/verbs { Verbs }
import ./access { Clerk }
import ./filings { Filing }
import ./parcels { Parcel }

pub fn add_routes(edit router: http.Router<Text>) {
  router.query("GET /parcels/:id/lineage", trace_back)
}

// A parcel, and the approved filing that made it. An original parcel has none.
data Link is Json { parcel: Parcel, made_by: Filing? }

// It begins with the parcel that was asked about, and ends with an original one.
data Lineage is Json { chain: List<Link> }

fn trace_back(clerk: Clerk, edit tx: Tx, id: Int) -> Lineage {
  all = access.all_parcels(clerk)
  chain = tx.all<Parcel>("""
    with recursive ancestor (id, depth) as (
      select {id}, 0
      union all
      select parcel.parent_id, depth + 1 from ancestor join {all} using (id))
    select {parcels.columns}
    from {all} join ancestor using (id) order by depth
    """)
  if chain.is_empty() { fail error.not_found() }

  approved = tx.all<Filing>("""
    select {filings.columns}
    from {access.all_filings(clerk)}
    where id in (select made_by from {all} where id = any({chain.map(parcel => parcel.id)}))
    """)
  by_parent = Map.of_pairs(
    approved.flat_map(filing => filing.parent_ids.map(parent => (parent, copy filing)))
  )
  links = chain.map(parcel => {
    parent_id = parcel.parent_id else return Link { parcel, made_by: none }
    Link { parcel, made_by: by_parent.get(parent_id) else panic("a lot comes from a filing") }
  })

  Lineage { chain: links }
}
