// The parcels on the register. An original parcel is one that a clerk entered, and every other is a
// lot from a subdivision or a replat.
import error
import format { Flat }
import json { Json }
import sql { Row }
import server/db { Tx }
import server/http { Created, SignedIn }
import server/row
import server/row_ids { Id }
import server/verbs { Verbs }
import ./access { Clerk, Parcels }
import ./boundaries { Bounded }
import ./geometry { Polygon }
import ./limits
import ./overlay { TooTangled }
import ./refusal
import ./shape { Shape }
import ./status { ParcelStatus }

pub fn add_routes(edit router: http.Router<Text>) {
  router.read("GET /parcels/:id", show)
  router.with(limits.for_geometry, group => {
    group.change("POST /parcels", register)
    group.change("PUT /parcels/:id/boundary", correct)
  })
}

// The area is kept as its text, since a long fraction is slow to read.
pub data Parcel {
  id: Id<Parcels>,
  parent_id: Int?,
  parent_ids: List<Int>,
  lot_number: Int?,
  owner: Text,
  status: ParcelStatus,
  area: Text,
}

pub Parcel is Json { writes_null = true }
pub Parcel is Row

pub const columns: Sql = "id, parent_id, parent_ids, lot_number, owner, status, area"

data Stored is Row { parcel: Parcel, boundary: json.AsText<Polygon> }
data WithBoundary is Json { parcel: Flat<Parcel>, boundary: Polygon }

fn show(caller: SignedIn<Text>, id: Int) -> WithBoundary {
  stored = error.found(db.find<Stored>(access.parcels(caller), id))
  WithBoundary { parcel: Flat(stored.parcel), boundary: stored.boundary.value }
}

type Owner = Text
  where not it.is_blank() and it.char_count() <= 200, "must have 1 to 200 characters"

data NewParcel is Json { owner: Owner, boundary: Polygon }

fn register(clerk: Clerk, edit tx: Tx, new: NewParcel) -> Created<Parcel> {
  shape = Shape.of(new.boundary)
  check_original(edit tx, clerk, shape)
  Created(row.required(tx.execute_one<Parcel>("""
    insert into {access.original_parcels(clerk)} (owner, boundary, area, area_key, west, south, east, north)
    values ({new.owner}, {shape.boundary}, {shape.area}, {shape.area_key}::numeric,
      {shape.west}::numeric, {shape.south}::numeric, {shape.east}::numeric, {shape.north}::numeric)
    returning {columns}
    """)))
}

data Correction is Json { boundary: Polygon }
data Surveyed is Row { id: Int, shape: Shape }

// For a resurvey. Pending filings stay as they are, and are judged against the new boundary.
fn correct(clerk: Clerk, edit tx: Tx, id: Int, correction: Correction) -> Parcel {
  parcels = access.all_parcels(clerk)
  parcel = error.found(tx.find<Parcel>(parcels, id))
  if parcel.status is :retired { fail refusal.retired() }
  if parcel.parent_id is not none { fail refusal.not_original() }

  shape = Shape.of(correction.boundary)
  check_original(edit tx, clerk, shape, replacing: id)

  before = row.required(tx.find<Surveyed>(parcels, id))
  tx.save(access.original_parcels(clerk), before, Surveyed { id, shape })
  tx.execute("""
    insert into {access.corrections(clerk)} (parcel_id, former_boundary, corrected_by)
    values ({id}, {before.shape.boundary}, {clerk.id})
    """)
  Parcel { ..parcel, area: "{shape.area}" }
}

// Refuses a boundary that crosses itself or takes in registered land. Lots tile their parents, so
// the original parcels cover all of that, counting those that are retired.
fn check_original(edit tx: Tx, clerk: Clerk, shape: Shape, replacing: Int? = none) {
  crossings = overlay_of([shape.boundary.value]).self_crossings
  if not crossings.is_empty() {
    fail refusal.self_crossing(crossings.map(crossing => copy crossing.at))
  }

  // A serializable transaction doesn't protect what it reads through a GiST index. So all that add
  // land to the register write this one row, and take turns.
  tx.must_change("update {access.county_map(clerk)} set edition = edition + 1")

  nearby: boundaries.Wanted = """
    extent && box(point({shape.west}::numeric, {shape.south}::numeric),
      point({shape.east}::numeric, {shape.north}::numeric))
      and id is distinct from {replacing}
    """
  boundaries.each_batch(edit tx, access.original_parcels(clerk).read_only(), nearby, neighbors => {
    check_is_clear_of(shape.boundary.value, neighbors)
  })
}

fn check_is_clear_of(boundary: Polygon, neighbors: [Bounded]) {
  laid = overlay_of([boundary] + neighbors.map(neighbor => copy neighbor.boundary.value))

  // Neighbors never overlap, so a region's second layer is a neighbor under the new boundary.
  taken = laid.regions.flat_map(region => region.layers[1..].map(layer => neighbors[layer - 1].id))
  if not taken.is_empty() { fail refusal.land_taken(Set.of(taken).keys().sorted()) }
}

fn overlay_of(polygons: [Polygon]) -> overlay.Overlay {
  overlay.of(polygons) catch TooTangled(_) { fail refusal.too_tangled() }
}
