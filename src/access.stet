// Who is calling, and which rows they may reach. A statement takes each table from one of these
// functions, so a handler can't forget whose rows they are.
import json { Json }
import sql
import server/http
import server/tables
import server/verbs

// ## Callers

// In order of rank, since the library knows a role by its number. A registrar is the office's head
// clerk, and can do all that a clerk can.
pub type Role = surveyor | clerk | registrar
pub Role is Json

pub type Clerk = http.Staff<Text>

pub check Registrar { pub clerk: Clerk }

pub Registrar is verbs.Caller<Text> {
  checks = ["registrar"]
  role = Int(Role.registrar)
  fn admit(take by: Clerk, _given: (), edit _tx: verbs.NoDatabase) -> Registrar {
    Registrar { clerk: by }
  }
}

// ## Tables

pub type Surveyors {}

Surveyors is tables.Shared {
  name = "surveyor"
  fixed = ["id"]
}

pub fn surveyors(_: Clerk) -> sql.Writable<Surveyors, sql.Everyone> { Surveyors.rows() }
