import keys { FakeKeys }
import server/scenarios
import ./testing/office { halves, new_filing, open_office, subdivide, with_server }

with scenarios
with Keys, KeyChecks = FakeKeys.with_keys([("DATABASE_URL", "".bytes)])

test "a lot is traced back to the original parcel, through the filings that were approved" {
  with_server(() => {
    (cleo, sam, original) = open_office()
    rival = new_filing(sam, original, halves)
    east = subdivide(cleo, sam, original, halves)[1]
    corner = subdivide(cleo, sam, east, ["50,0 100,0 100,100", "50,0 100,100 50,100"])[0]

    lineage = cleo.get("/parcels/{corner}/lineage")
    expect lineage.int_at("chain.size") == 3
    expect [0, 1, 2].map(at => lineage.int_at("chain.{at}.parcel.id")) == [corner, east, original]
    expect [0, 1].map(at => lineage.int_at("chain.{at}.made_by.id")) == [rival + 2, rival + 1]
    expect lineage.text_at("chain.0.made_by.surveyor_id") == office.account_id("sam")
    expect lineage.text_at("chain.0.made_by.decided_by") == office.account_id("cleo")
    expect lineage.json_at("chain.0.made_by.is_held") == "false"

    expect cleo.get("/parcels/{original}/lineage").int_at("chain.size") == 1
    expect cleo.get("/parcels/99/lineage").status() == 404
    expect sam.get("/parcels/{corner}/lineage").status() == 403
  })
}
