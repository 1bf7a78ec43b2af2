// A refusal can say where the trouble is, in a member of its own beside the message.
import error
import json { Json }
import server/http
import ./tiling { Defect, Tangle }

pub fn with_details<T: Json>(take e: error.Error, member: Str, details: T) -> error.Error {
  error.with_attachment(e, member, json.encode(details).into_bytes())
}

// The server's reply to every failure.
pub fn reply(request: http.Request, e: error.Error) -> http.Response {
  (member, details) = e.attachments().first() else return http.json_errors(request, e)
  body = json.object()
    .put("error", e.public_message())
    .put("code", e.client_code())
    .raw(member, details.utf8() else panic("JSON is UTF-8"))
  http.json(e.status, body.finish())
}

pub fn retired() -> error.Error {
  error.conflict("That parcel has been subdivided.", code: "retired")
}

pub fn defects(found: List<Defect>) -> error.Error {
  e = error.new(422, "The lots don't properly tile the parent as it now stands.", code: "defects")
  with_details(e, "defects", found)
}

pub fn too_tangled() -> error.Error {
  error.new(422, "The boundaries cross too often to list what's wrong.", code: "too_tangled")
}

pub fn too_large() -> error.Error {
  error.new(422, "The parents have over 10000 corners in all.", code: "too_large")
}

pub fn tangled_filing(tangle: Tangle) -> error.Error {
  with_details(too_tangled(), "defects", tangle.defects)
}

pub fn held() -> error.Error {
  error.conflict("That filing is held until its surveyor confirms it.", code: "held")
}

pub fn needs_deed() -> error.Error {
  error.conflict(
    "That filing passes land to another owner, so it needs a deed.",
    code: "needs_deed",
  )
}

pub fn decided() -> error.Error {
  error.conflict("That filing no longer awaits approval.", code: "decided")
}
