import keys { FakeKeys }
import server/scenarios
import ./testing/notation { points }
import ./testing/office { halves, new_filing, new_surveyor, open_office, with_server }

with scenarios
with Keys, KeyChecks = FakeKeys.with_keys([("DATABASE_URL", "".bytes)])

test "a clerk reviews every filing, and a surveyor sees only their own" {
  with_server(() => {
    (cleo, sam, parent) = open_office()
    sue = new_surveyor(cleo, "sue")
    (sams, sues) = (new_filing(sam, parent, halves), new_filing(sue, parent, halves[..1]))

    queue = cleo.get("/filings?status=pending")
    expect queue.int_at("items.size") == 2 and queue.int_at("items.0.id") == sams
    expect cleo.get("/filings/{sues}").json_at("lots") == json.encode([points(halves[0])])
    expect cleo.get("/filings/{sues}/defects").text_at("defects.0.kind") == "gap"
    expect cleo.get("/filings?parent_id={parent + 1}").int_at("items.size") == 0

    by_sue = "/filings?surveyor_id={office.account_id("sue")}"
    expect cleo.get(by_sue).int_at("items.0.id") == sues
      and sam.get(by_sue).int_at("items.size") == 0
    expect sam.get("/filings").int_at("items.size") == 1
    expect sam.get("/filings/{sams}").status() == 200 and sam.get("/filings/{sues}").status() == 404
    expect sam.get("/filings/{sues}/defects").status() == 404
  })
}
