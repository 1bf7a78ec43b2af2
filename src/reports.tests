import keys { FakeKeys }
import server/scenarios { start }
import ./testing/notation { rectangle }
import ./testing/office {
  a, ann_and_bo, b, halves, halves_of_b, new_filing, new_replat, try_approve, try_approve_with,
  wider_a, with_squares,
}

with scenarios
with Keys, KeyChecks = FakeKeys.with_keys([("DATABASE_URL", "".bytes)])

test "a higher minimum finds slivers in a pending filing, and none in an approved one" {
  with_squares(ann_and_bo, (cleo, sam) => {
    (f, g) = (new_filing(sam, a, halves), new_filing(sam, b, halves_of_b))
    expect try_approve(cleo, f).status() == 200

    start(["MIN_LOT_AREA=9000"])
    expect cleo.get("/filings/{f}/defects").body == `{"defects":[],"transfers":[]}`

    report = cleo.get("/filings/{g}/defects")
    expect report.int_at("defects.size") == 2 and try_approve(cleo, g).status() == 422
    for at in 0..2 {
      expect report.text_at("defects.{at}.kind") == "sliver"
      expect report.text_at("defects.{at}.area") == "5000"
    }
  })
}

test "a higher minimum leaves an approved replat's report as its approval gave it" {
  is_divided_since = each(false, true)
  with_squares(ann_and_bo, (cleo, sam) => {
    id = new_replat(sam, [a, b], wider_a, [a, b])
    lot = try_approve_with(cleo, id, "Book 12, page 40").int_at("lot_ids.0")
    if is_divided_since {
      _ = office.subdivide(cleo, sam, lot, [rectangle(0, 0, 60, 100), rectangle(60, 0, 120, 100)])
    }

    start(["MIN_LOT_AREA=9000"])
    report = cleo.get("/filings/{id}/defects")
    expect report.json_at("transfers")
      == `[{"lot":1,"parent_id":2,"from":"Bo Diaz","to":"Ann Lee","area":"2000"}]`
    expect report.json_at("defects") == "[]"
  })
}
