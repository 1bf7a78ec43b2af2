// What the office does when a surveyor's tablet is stolen.
import keys { FakeKeys }
import server/scenarios
import ./office { account_id, halves, new_filing, open_office, try_approve, with_server }

with scenarios
with Keys, KeyChecks = FakeKeys.with_keys([("DATABASE_URL", "".bytes)])

test "a thief's filing isn't approved once the surveyor is cut off" {
  with_server(() => {
    (cleo, stolen, parent) = open_office()
    (id, account) = (new_filing(stolen, parent, halves), "/accounts/{account_id("sam")}")
    expect cleo.delete("{account}/sessions").status() == 204
    expect cleo.put("{account}/suspension", "").status() == 204

    refused = try_approve(cleo, id)
    expect refused.status() == 409 and refused.text_at("code") == "held"
    expect cleo.get("/parcels/{parent}").text_at("status") == "active"
  })
}
