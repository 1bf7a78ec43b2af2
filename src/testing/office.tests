// Helpers for tests that run the real server beside an empty database, on a simulated network and
// clock.
import json
import sql
import server/db { Schema }
import server/scenarios { Reply, TestClient, anonymous, as_user }
import server/test_db
import ../database
import ../main
import ./notation
import ./replies { ids_in }

pub fn settings() -> List<Text> {
  ["MIN_LOT_AREA=1000", "REGISTRAR_NAME=rita", "REGISTRAR_PASSWORD={password_of("rita")}"]
}

pub fn with_server(scene: fn()) {
  test_db.run(main.main, database.Migrations.steps, settings: settings(), scene)
}

// How many rows the query finds.
pub fn count(query: Sql) -> Int { test_db.rows(query).size }

// Whether the database refuses the change, because of this rule.
pub fn breaks(rule: Str, change: fn(edit db.Tx)) -> Bool {
  db.transaction(tx => change(edit tx)) catch e { return "{e}".contains(rule) }
  false
}

pub fn password_of(name: Str) -> Text { "the password of {name}" }

pub fn try_log_in(name: Str, password: Str) -> Reply {
  anonymous().post("/login", json.object().put("name", name).put("password", password).finish())
}

pub fn signed_in(name: Str) -> TestClient {
  as_user(name).with_login(try_log_in(name, password_of(name)))
}

pub fn clerk_json(name: Str) -> Text {
  json.object().put("name", name).put("password", password_of(name)).finish()
}

pub fn surveyor_json(name: Str, license: Str) -> Text {
  json.object()
    .put("name", name)
    .put("password", password_of(name))
    .put("license", license)
    .finish()
}

pub fn new_clerk(name: Str) -> TestClient {
  expect signed_in("rita").post("/clerks", clerk_json(name)).status() == 201
  signed_in(name)
}

pub fn new_surveyor(clerk: TestClient, name: Str) -> TestClient {
  expect clerk.post("/surveyors", surveyor_json(name, "LS-{name}")).status() == 201
  signed_in(name)
}

pub fn account_id(name: Str) -> Text { try_log_in(name, password_of(name)).text_at("id") }

// `boundary` is written as for `shapes.points`.
pub fn try_register(clerk: TestClient, boundary: Str, owner: Str = "Ann Lee") -> Reply {
  body = json.object().put("owner", owner).put("boundary", notation.points(boundary)).finish()
  clerk.post("/parcels", body)
}

pub fn new_parcel(clerk: TestClient, boundary: Str, owner: Str = "Ann Lee") -> Int {
  try_register(clerk, boundary, owner).int_at("id")
}

pub const square: Str = "0,0 100,0 100,100 0,100"
pub const halves: [Str] = ["0,0 50,0 50,100 0,100", "50,0 100,0 100,100 50,100"]

pub const thirds: [Str] = [
  "0,0 100,0 100,100/3 0,100/3",
  "0,100/3 100,100/3 100,200/3 0,200/3",
  "0,200/3 100,200/3 100,100 0,100",
]

pub fn try_file(surveyor: TestClient, parent_id: Int, lots: [Str]) -> Reply {
  boundaries = lots.map(lot => notation.points(lot))
  surveyor.post(
    "/filings",
    json.object().put("parent_id", parent_id).put("lots", boundaries).finish(),
  )
}

pub fn new_filing(surveyor: TestClient, parent_id: Int, lots: [Str]) -> Int {
  try_file(surveyor, parent_id, lots).int_at("id")
}

pub fn try_replat(
  surveyor: TestClient,
  parent_ids: [Int],
  lots: [Str],
  owner_from: [Int],
) -> Reply {
  body = json.object()
    .put("parent_ids", parent_ids.map(id => id))
    .put("owner_from", owner_from.map(id => id))
    .put("lots", lots.map(lot => notation.points(lot)))
  surveyor.post("/filings", body.finish())
}

pub fn new_replat(surveyor: TestClient, parent_ids: [Int], lots: [Str], owner_from: [Int]) -> Int {
  try_replat(surveyor, parent_ids, lots, owner_from).int_at("id")
}

// A clerk, a surveyor, and the id of a parcel whose boundary is `square`.
pub fn open_office() -> (TestClient, TestClient, Int) {
  cleo = new_clerk("cleo")
  (cleo, new_surveyor(cleo, "sam"), new_parcel(cleo, square))
}

// Registers a square of 100 feet to each owner, from `square` eastward, with ids from 1. The scene
// is given a clerk and a surveyor.
pub fn with_squares(owners: [Str], scene: fn(TestClient, TestClient)) {
  with_server(() => {
    cleo = new_clerk("cleo")
    for at, owner in owners {
      expect new_parcel(cleo, notation.rectangle(100 * at, 0, 100 * at + 100, 100), owner) == at + 1
    }

    scene(cleo, new_surveyor(cleo, "sam"))
  })
}

// The ids of the first three squares.
pub const a = 1
pub const b = 2
pub const c = 3

pub const ann_and_bo: [Str] = ["Ann Lee", "Bo Diaz"]
pub const halves_of_b: [Str] = ["100,0 150,0 150,100 100,100", "150,0 200,0 200,100 150,100"]

// A replat's lots, in which A takes 20 feet from B.
pub const wider_a: [Str] = ["0,0 120,0 120,100 0,100", "120,0 200,0 200,100 120,100"]

pub fn try_approve(clerk: TestClient, filing_id: Int) -> Reply {
  clerk.post("/filings/{filing_id}/approve", "")
}

pub fn try_approve_with(clerk: TestClient, filing_id: Int, deed: Str) -> Reply {
  clerk.post("/filings/{filing_id}/approve", json.object().put("deed", deed).finish())
}

// Files and approves a subdivision, and returns the ids of its lots.
pub fn subdivide(
  clerk: TestClient,
  surveyor: TestClient,
  parent_id: Int,
  lots: [Str],
) -> List<Int> {
  approved = try_approve(clerk, new_filing(surveyor, parent_id, lots))
  List.filled_by(lots.size, at => approved.int_at("lot_ids.{at}"))
}

pub fn try_correct(clerk: TestClient, id: Int, boundary: Str) -> Reply {
  clerk.put(
    "/parcels/{id}/boundary",
    json.object().put("boundary", notation.points(boundary)).finish(),
  )
}

// The ids of the parcels that a search finds.
pub fn matching(clerk: TestClient, filter: Str) -> List<Int> {
  ids_in(clerk.get("/parcels?filter={filter.percent_encode()}"))
}

pub fn owned_by(clerk: TestClient, name: Str, comparison: Str = "=") -> List<Int> {
  matching(clerk, "owner {comparison} {json.quote(name)}")
}

pub fn try_reject(clerk: TestClient, filing_id: Int, reason: Str = "No fee.") -> Reply {
  clerk.post("/filings/{filing_id}/reject", json.object().put("reason", reason).finish())
}

pub fn try_reopen(clerk: TestClient, filing_id: Int) -> Reply {
  clerk.post("/filings/{filing_id}/reopen", "")
}

pub fn try_confirm(surveyor: TestClient, filing_id: Int) -> Reply {
  surveyor.post("/filings/{filing_id}/confirm", "")
}

pub fn try_change_password(client: TestClient, from: Str, to: Str) -> Reply {
  client.post("/password", json.object().put("old_password", from).put("new_password", to).finish())
}

pub fn try_reset(registrar: TestClient, account_id: Str, to: Str) -> Reply {
  registrar.put("/accounts/{account_id}/password", json.object().put("new_password", to).finish())
}

// The ways in which the office can cut a surveyor off.
pub type CutOff = end_sign_ins | suspend | reset

// A reset is to the password that the surveyor began with, so that `signed_in` still works.
pub fn try_cut_off(clerk: TestClient, account_id: Str, way: CutOff, name: Str = "sam") -> Reply {
  match way {
    :end_sign_ins => clerk.delete("/accounts/{account_id}/sessions")
    :suspend => clerk.put("/accounts/{account_id}/suspension", "")
    :reset => try_reset(clerk, account_id, password_of(name))
  }
}

// Lifts any suspension, and signs in again.
pub fn let_back(clerk: TestClient, account_id: Str, name: Str) -> TestClient {
  expect clerk.delete("/accounts/{account_id}/suspension").status() == 204
  signed_in(name)
}
