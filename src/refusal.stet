// A refusal can say where the trouble is, in a member of its own beside the message.
import error
import json { Json }
import server/http

pub fn with_details<T: Json>(take e: error.Error, member: Str, details: T) -> error.Error {
  error.with_attachment(e, member, json.encode(details).into_bytes())
}

// The server's reply to every failure.
pub fn reply(request: http.Request, e: error.Error) -> http.Response {
  (member, details) = e.attachments().first() else return http.json_errors(request, e)
  body = json.object()
    .put("error", e.public_message())
    .put("code", e.client_code())
    .raw(member, details.utf8() else panic("JSON is UTF-8"))
  http.json(e.status, body.finish())
}
