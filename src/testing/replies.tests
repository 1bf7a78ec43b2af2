// Helpers that read the server's replies.
import json
import server/scenarios { Reply }

// As in "409 held".
pub fn refusal_of(reply: Reply) -> Text { "{reply.status()} {reply.text_at("code")}" }

// Each item of the list at `path`, as a reply whose body is just that item.
pub fn items_at(reply: Reply, path: Str) -> List<Reply> {
  List.filled_by(reply.int_at("{path}.size"), at => {
    Reply { end: reply.end, body: reply.json_at("{path}.{at}") }
  })
}

// One field from each item of the list at `path`.
pub fn fields_at(reply: Reply, path: Str, field: Str) -> List<Text> {
  items_at(reply, path).map(item => item.text_at(field))
}

pub fn ints_at(reply: Reply, path: Str) -> List<Int> { json.decode<List<Int>>(reply.json_at(path)) }

// The ids on a page of parcels or filings.
pub fn ids_in(page: Reply) -> List<Int> { items_at(page, "items").map(item => item.int_at("id")) }

// The parcels' ids in a lineage's "chain" or "ancestors".
pub fn parcels_in(lineage: Reply, list: Str) -> List<Int> {
  items_at(lineage, list).map(link => link.int_at("parcel.id"))
}

// Each listed filing's status, and whether it's held, as in "pending true".
pub fn standings_in(page: Reply) -> List<Text> {
  items_at(page, "items").map(filing => "{filing.text_at("status")} {filing.json_at("is_held")}")
}
