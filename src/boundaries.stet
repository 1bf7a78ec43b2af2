// Reads the boundaries of many parcels. There's no limit to how many are near one place, so they
// can be too much to hold at once.
import error
import json
import sql { Row }
import server/db { Tx }
import ./access { Parcels }
import ./geometry { Polygon }
import ./plat { Parent }

pub data Bounded is Row { id: Int, boundary: json.AsText<Polygon> }

// A condition on a parcel's columns.
pub type Wanted = sql.Fragment<Bounded>

const batch_size = 100

// The batches are in order of id.
pub fn each_batch(
  edit tx: Tx,
  parcels: sql.Rows<Parcels>,
  wanted: Wanted,
  visit: fn([Bounded]) fails error.Error,
) {
  all_ids = tx.all<Int>("select id from {parcels} where {wanted} order by id")
  for ids in all_ids.chunks(batch_size) {
    visit(tx.all<Bounded>("select id, boundary from {parcels} where id = any({ids})"))
  }
}

// A filing's parents, in order of id, or 404. There are few enough to read in one statement, which
// sees them all at one moment, so that no two overlap however they're being corrected.
pub fn parents(parcels: sql.Rows<Parcels>, ids: [Int]) -> List<Parent> {
  found = db.all<Parent>("""
    select id, owner, owner_key, boundary, status, retired_by
    from {parcels} where id = any({ids}) order by id
    """)
  if found.size < ids.size { fail error.not_found() }
  found
}
