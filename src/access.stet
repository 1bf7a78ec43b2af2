// Who is calling, and which rows they may reach. A statement takes each table from one of these
// functions, so a handler can't forget whose rows they are.
import error
import json { Json }
import sql
import server/http
import server/row_ids
import server/tables
import server/verbs

// ## Callers

// In order of rank, since the library knows a role by its number. A registrar is the office's head
// clerk, and can do all that a clerk can.
pub type Role = surveyor | clerk | registrar
pub Role is Json

pub type Clerk = http.Staff<Text>
pub type User = http.MaybeStaff<Text>  // a surveyor or a clerk

pub check Registrar { pub clerk: Clerk }

pub Registrar is verbs.Caller<Text> {
  checks = ["registrar"]
  role = Int(Role.registrar)
  fn admit(take by: Clerk, _given: (), edit _tx: verbs.NoDatabase) -> Registrar {
    Registrar { clerk: by }
  }
}

// Clerks outrank surveyors, but hold no license, so they can't file.
pub check Surveyor { pub caller: http.SignedIn<Text> }

pub Surveyor is verbs.Caller<Text> {
  checks = ["surveyor"]
  fn admit(take by: http.SignedIn<Text>, _given: (), edit _tx: verbs.NoDatabase) -> Surveyor {
    if by.role != Int(Role.surveyor) { fail error.forbidden("Only a surveyor may do that.") }
    Surveyor { caller: by }
  }
}

// ## Tables

pub type Surveyors {}

Surveyors is tables.Shared {
  name = "surveyor"
  fixed = ["id"]
}

pub fn surveyors(_: Clerk) -> sql.Writable<Surveyors, sql.Everyone> { Surveyors.rows() }

pub type Parcels {}

Parcels is tables.Shared {
  name = "parcel"
  fixed = ["id", "parent_id", "parent_ids", "made_by"]
}

pub Parcels is row_ids.Table {
  Key = Int
  fn column() -> row_ids.Column { Parcels.whole().ids_in("id") }
}

// A surveyor needs a parcel's boundary to divide it, so anyone who's signed in may read them all.
pub fn parcels(_: http.SignedIn<Text>) -> sql.Rows<Parcels> { Parcels.rows().read_only() }

pub fn all_parcels(_: Clerk) -> sql.Rows<Parcels> { Parcels.rows().read_only() }

pub fn lots_of(_: Clerk, filing_id: Int) -> sql.Writable<Parcels, sql.Everyone> {
  Parcels.rows().restrict_to("made_by = {filing_id}")
}

pub fn original_parcels(_: Clerk) -> sql.Writable<Parcels, sql.Everyone> {
  Parcels.rows().restrict_to("parent_id is null")
}

pub type Corrections {}
Corrections is tables.Shared { name = "correction" }

pub fn corrections(_: Clerk) -> sql.Writable<Corrections, sql.Everyone> { Corrections.rows() }

pub type CountyMap {}
CountyMap is tables.Shared { name = "county_map" }

pub fn county_map(_: Clerk) -> sql.Writable<CountyMap, sql.Everyone> { CountyMap.rows() }

pub type Filings {}

Filings is tables.Shared {
  name = "filing"
  fixed = ["id", "parent_id", "parent_ids", "surveyor_id"]
}

pub Filings is row_ids.Table {
  Key = Int
  fn column() -> row_ids.Column { Filings.whole().ids_in("id") }
}

pub fn own_filings(surveyor: Surveyor) -> sql.Writable<Filings, sql.Everyone> {
  Filings.rows().restrict_to("surveyor_id = {surveyor.caller.id}")
}

pub fn all_filings(_: Clerk) -> sql.Writable<Filings, sql.Everyone> { Filings.rows() }

// Clerks see every filing, and a surveyor only their own.
pub fn visible_filings(user: User) -> sql.Rows<Filings> {
  if user.staff is some(clerk) { return all_filings(clerk).read_only() }
  Filings.rows().where("surveyor_id = {user.caller.id}").read_only()
}

pub type Plats {}

Plats is tables.Shared {
  name = "plat"
  fixed = ["filing_id", "lots", "owner_from"]
}

pub fn own_plats(surveyor: Surveyor) -> sql.Writable<Plats, sql.Everyone> {
  Plats.rows().where("filing_id in (select filing.id from {own_filings(surveyor)})")
}

// They're seen by whoever sees the filings.
pub fn plats_of(filings: sql.Rows<Filings>) -> sql.Rows<Plats> {
  Plats.rows().where("filing_id in (select filing.id from {filings})").read_only()
}

pub type Reopenings {}
Reopenings is tables.Shared { name = "reopening" }

pub fn all_reopenings(_: Clerk) -> sql.Writable<Reopenings, sql.Everyone> { Reopenings.rows() }

// They're seen by whoever sees the filing.
pub fn reopenings_of(user: User, filing_id: Int) -> sql.Rows<Reopenings> {
  Reopenings.rows()
    .where("filing_id = (select id from {visible_filings(user)} where filing.id = {filing_id})")
    .read_only()
}

pub type ReplatParents {}
ReplatParents is tables.Shared { name = "replat_parent" }

pub fn replat_parents(_: Surveyor) -> sql.Writable<ReplatParents, sql.Everyone> {
  ReplatParents.rows()
}

// Keeps the filings that have any of these parents.
pub fn naming(filings: sql.Rows<Filings>, parent_ids: [Int]) -> sql.Rows<Filings> {
  filings.where("""
    id = any(array(
      select ordinary.id from {Filings.rows()} ordinary where ordinary.parent_id = any({parent_ids})
      union all
      select named.filing_id from {ReplatParents.rows()} named where named.parent_id = any({parent_ids})))
    """)
}
