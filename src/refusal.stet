// Every refusal that has a code of the registry's own. Others, such as a plain 400 or 404, get
// theirs from the library.
import error
import json { Json }
import server/http
import ./geometry { Point }
import ./tiling { Defect, Tangle }

// The server's reply to every failure.
pub fn reply(request: http.Request, e: error.Error) -> http.Response {
  (member, details) = e.attachments().first() else return http.json_errors(request, e)
  body = json.object()
    .put("error", e.public_message())
    .put("code", e.client_code())
    .raw(member, details.utf8() else panic("JSON is UTF-8"))
  http.json(e.status, body.finish())
}

// A refusal can say where the trouble is, in a member of its own beside the message.
fn with_details<T: Json>(take e: error.Error, member: Str, details: T) -> error.Error {
  error.with_attachment(e, member, json.encode(details).into_bytes())
}

// ## Parcels

pub fn retired() -> error.Error {
  error.conflict("That parcel has been subdivided.", code: "retired")
}

pub fn not_original() -> error.Error {
  error.conflict("A lot's boundary is fixed by its subdivision.", code: "not_original")
}

pub fn self_crossing(at: List<Point>) -> error.Error {
  e = error.new(422, "The boundary crosses or touches itself.", code: "self_crossing")
  with_details(e, "at", at)
}

pub fn land_taken(parcel_ids: List<Int>) -> error.Error {
  e = error.conflict("The boundary takes in land that's registered.", code: "land_taken")
  with_details(e, "parcels", parcel_ids)
}

pub fn too_tangled() -> error.Error {
  error.new(422, "The boundaries cross too often to list what's wrong.", code: "too_tangled")
}

// ## A filing's lots

pub fn defects(found: List<Defect>) -> error.Error {
  e = error.new(422, "The lots don't properly tile the parent as it now stands.", code: "defects")
  with_details(e, "defects", found)
}

pub fn tangled_filing(tangle: Tangle) -> error.Error {
  with_details(too_tangled(), "defects", tangle.defects)
}

// A replat has no defects, but its old and new lines cross over `limits.max_crossings` times.
pub fn too_many_crossings() -> error.Error {
  with_details(too_tangled(), "defects", List<Defect>())
}

pub fn too_large() -> error.Error {
  error.new(422, "The parents have over 10000 corners in all.", code: "too_large")
}

pub fn needs_deed() -> error.Error {
  error.conflict(
    "That filing passes land to another owner, so it needs a deed.",
    code: "needs_deed",
  )
}

// ## How a filing stands

pub fn decided() -> error.Error {
  error.conflict("That filing no longer awaits approval.", code: "decided")
}

pub fn held() -> error.Error {
  error.conflict("That filing is held until its surveyor confirms it.", code: "held")
}

pub fn not_rejected() -> error.Error {
  error.conflict("Only a rejected filing can be reopened.", code: "not_rejected")
}

// For the surveyor who files.
pub fn own_queue_full() -> error.Error {
  error.conflict("Too many of your filings await approval.", code: "too_many_pending")
}

// For the clerk who reopens.
pub fn surveyors_queue_full() -> error.Error {
  error.conflict("Too many of its surveyor's filings await approval.", code: "too_many_pending")
}
