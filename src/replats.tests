// Filings with several parents, from the surveyor's request to the lots on the register.
import json
import keys { FakeKeys }
import server/scenarios { Reply, TestClient }
import server/test_db
import ./plat
import ./testing/notation { points, rectangle, strip }
import ./testing/office {
  a, ann_and_bo, b, c, count, new_filing, new_parcel, new_replat, try_approve, try_approve_with,
  try_correct, try_file, try_replat, wider_a, with_squares,
}
import ./testing/replies { fields_at, ids_in, ints_at, parcels_in, refusal_of }

with scenarios
with Keys, KeyChecks = FakeKeys.with_keys([("DATABASE_URL", "".bytes)])

const owners: [Str] = ["Ann Lee", "ANN LEE", "Bo Diaz"]
const a_and_b: Str = "0,0 200,0 200,100 0,100"
const moved_line: [Str] = ["100,0 190,0 220,100 100,100", "190,0 300,0 300,100 220,100"]
const halves_of_c: [Str] = ["200,0 250,0 250,100 200,100", "250,0 300,0 300,100 250,100"]
const deed: Str = "Book 12, page 40"

fn statuses(client: TestClient, table: Str, ids: [Int]) -> List<Text> {
  ids.map(id => client.get("/{table}/{id}").text_at("status"))
}

fn is_sound(reply: Reply) -> Bool { reply.json_at("defects") == "[]" }

// Whether its defects are just this piece of land, and that the areas differ.
fn has_only(reply: Reply, kind: Str, boundary: Str, parent_area: Str, lots_area: Str) -> Bool {
  reply.int_at("defects.size") == 2
    and reply.text_at("defects.0.kind") == kind
    and reply.json_at("defects.0.boundary") == json.encode(points(boundary))
    and reply.text_at("defects.1.kind") == "areas_differ"
    and reply.text_at("defects.1.parent_area") == parent_area
    and reply.text_at("defects.1.lots_area") == lots_area
}

test "one owner's parcels are merged, with no deed" {
  with_squares(owners, (cleo, sam) => {
    filed = try_replat(sam, [b, a], [a_and_b], [a])
    expect filed.status() == 201 and is_sound(filed) and filed.json_at("transfers") == "[]"

    id = filed.int_at("id")
    filing = sam.get("/filings/{id}")
    expect filing.json_at("parent_id") == "null" and ints_at(filing, "parent_ids") == [a, b]
    expect ints_at(filing, "owner_from") == [a]
    expect [a, b, c].map(parent => ids_in(sam.get("/filings?parent_id={parent}")).size) == [1, 1, 0]

    approved = try_approve(cleo, id)
    expect approved.json_at("parent_id") == "null" and ints_at(approved, "parent_ids") == [a, b]
    expect sam.get("/filings/{id}").json_at("deed") == "null"
    expect statuses(sam, "parcels", [a, b, c]) == ["retired", "retired", "active"]

    m = approved.int_at("lot_ids.0")
    lot = sam.get("/parcels/{m}")
    expect lot.text_at("area") == "20000" and lot.text_at("owner") == "Ann Lee"
    expect lot.int_at("parent_id") == a and ints_at(lot, "parent_ids") == [a, b]
    lineage = cleo.get("/parcels/{m}/lineage")
    expect parcels_in(lineage, "chain") == [m, a] and parcels_in(lineage, "ancestors") == [b, a]
    expect ids_in(cleo.get("/parcels?from={b}")) == [m]
    expect refusal_of(try_correct(cleo, m, a_and_b)) == "409 not_original"
  })
}

test "a line is moved between neighbors, with a deed" {
  with_squares(owners, (cleo, sam) => {
    transfers = `[{"lot":1,"parent_id":3,"from":"Bo Diaz","to":"ANN LEE","area":"2000/3"},`
      + `{"lot":2,"parent_id":2,"from":"ANN LEE","to":"Bo Diaz","area":"500/3"}]`
    filed = try_replat(sam, [b, c], moved_line, [b, c])
    id = filed.int_at("id")
    expect is_sound(filed) and filed.json_at("transfers") == transfers
    expect cleo.get("/filings/{id}/defects").json_at("transfers") == transfers

    expect refusal_of(try_approve(cleo, id)) == "409 needs_deed"
    expect try_approve_with(cleo, id, " ").status() == 400
    expect statuses(sam, "filings", [id]) == ["pending"]

    approved = try_approve_with(cleo, id, deed)
    expect approved.json_at("transfers") == transfers
    expect cleo.get("/filings/{id}/defects").json_at("transfers") == transfers
    for at, (area, owner) in [("10500", "ANN LEE"), ("9500", "Bo Diaz")] {
      lineage = cleo.get("/parcels/{approved.int_at("lot_ids.{at}")}/lineage")
      expect lineage.text_at("chain.0.parcel.area") == area
      expect lineage.text_at("chain.0.parcel.owner") == owner
      expect ints_at(lineage, "chain.0.parcel.parent_ids") == [b, c]
      expect lineage.text_at("chain.0.made_by.deed") == deed
    }
  })
}

test "a faulty replat is kept, has no transfers, and is refused with or without a deed" {
  with_squares(owners, (cleo, sam) => {
    gap = try_replat(sam, [a, b], [rectangle(0, 0, 200, 40), rectangle(0, 50, 200, 100)], [a, b])
    expect has_only(gap, "gap", rectangle(0, 40, 200, 50), "20000", "18000")

    spill = try_replat(sam, [a, c], [rectangle(0, 0, 300, 100)], [a])
    expect has_only(spill, "outside_parent", rectangle(100, 0, 200, 100), "20000", "30000")

    squares = [rectangle(100, 0, 200, 100), rectangle(200, 0, 300, 100)]
    given_away = try_replat(sam, [b, c], squares, [c, c])
    expect given_away.json_at("defects") == `[{"kind":"wrong_parent","lot":1,"parent_id":3}]`

    for filed in [gap, spill, given_away] {
      id = filed.int_at("id")
      expect filed.status() == 201 and filed.json_at("transfers") == "[]"
      for refused in [try_approve(cleo, id), try_approve_with(cleo, id, deed)] {
        expect refusal_of(refused) == "422 defects"
        expect refused.json_at("defects") == filed.json_at("defects")
      }
    }
  })
}

test "an approval supersedes just the filings that share a parent with it" {
  with_squares(owners, (cleo, sam) => {
    merger = new_replat(sam, [b, a], [a_and_b], [a])
    moved = new_replat(sam, [b, c], moved_line, [b, c])
    (cut_of_a, cut_of_c) = (new_filing(sam, a, office.halves), new_filing(sam, c, halves_of_c))
    expect try_approve_with(cleo, moved, deed).status() == 200
    expect statuses(sam, "filings", [merger, moved, cut_of_a, cut_of_c])
      == ["superseded", "approved", "pending", "superseded"]
    expect statuses(sam, "parcels", [a]) == ["active"]
    expect refusal_of(try_replat(sam, [b, a], [a_and_b], [a])) == "409 retired"

    // Parcel 4 is a lot of that replat, and overlaps B.
    expect refusal_of(try_replat(sam, [b, 4], [a_and_b], [b])) == "409 retired"
    with_lot = new_replat(sam, [a, 4], ["0,0 190,0 220,100 0,100"], [4])
    expect try_approve(cleo, cut_of_a).status() == 200
    expect statuses(sam, "filings", [with_lot]) == ["superseded"]
    expect statuses(sam, "parcels", [4]) == ["active"]
  })
}

test "a superseded replat still has its report, and can't be rejected" {
  with_squares(ann_and_bo, (cleo, sam) => {
    id = new_replat(sam, [b, a], wider_a.reversed(), [b, a])
    _ = office.subdivide(cleo, sam, a, office.halves)
    expect statuses(sam, "filings", [id]) == ["superseded"]
    expect statuses(sam, "parcels", [b]) == ["active"]

    report = sam.get("/filings/{id}/defects")
    expect is_sound(report)
    expect report.json_at("transfers")
      == `[{"lot":2,"parent_id":2,"from":"Bo Diaz","to":"Ann Lee","area":"2000"}]`
    expect refusal_of(office.try_reject(cleo, id)) == "409 decided"
  })
}

test "an original parcel may be under the minimum, and can be merged but not filed whole" {
  with_squares(ann_and_bo, (cleo, sam) => {
    small = rectangle(0, -10, 10, 0)
    expect office.try_register(cleo, small, "Ann Lee").status() == 201
    whole = try_file(sam, c, [small])
    expect whole.status() == 201 and fields_at(whole, "defects", "kind") == ["sliver"]
    expect whole.text_at("defects.0.area") == "100" and whole.text_at("defects.0.minimum") == "1000"
    expect try_approve(cleo, whole.int_at("id")).status() == 422

    merger = new_replat(sam, [a, c], ["0,-10 10,-10 10,0 100,0 100,100 0,100"], [c])
    approved = try_approve(cleo, merger)
    expect approved.status() == 200
    expect sam.get("/parcels/{approved.int_at("lot_ids.0")}").text_at("area") == "10100"
    expect statuses(sam, "filings", [whole.int_at("id")]) == ["superseded"]
  })
}

test "a replat is judged by its parents as they stand, and is held like any filing" {
  with_squares(owners, (cleo, sam) => {
    id = new_replat(sam, [b, a], [a_and_b], [a])
    expect try_correct(cleo, b, rectangle(101, 0, 200, 100)).status() == 200
    refused = try_approve(cleo, id)
    expect refused.status() == 422
    expect has_only(refused, "outside_parent", rectangle(100, 0, 101, 100), "19900", "20000")

    moved = new_replat(sam, [b, c], moved_line, [b, c])
    expect try_correct(cleo, b, rectangle(100, 0, 200, 100)).status() == 200
    expect office.try_cut_off(cleo, office.account_id("sam"), :end_sign_ins).status() == 204
    expect [id, moved].map(held => refusal_of(try_approve(cleo, held))) == ["409 held", "409 held"]
    expect office.try_confirm(office.signed_in("sam"), id).status() == 204
    expect try_approve(cleo, id).status() == 200
    expect refusal_of(try_approve(cleo, moved)) == "409 decided"
  })
}

test "parents may surround a neighbor, and a lot's are just those that it shares land with" {
  with_squares(owners, (cleo, sam) => {
    var outer = List.filled_by(9, n => {
      (x, y) = (100 * (n % 3), 1000 + 100 * (n / 3))
      new_parcel(cleo, rectangle(x, y, x + 100, y + 100))
    })

    middle = outer.remove(4)
    block = try_replat(sam, outer, [rectangle(0, 1000, 300, 1300)], [outer[0]])
    expect has_only(block, "outside_parent", rectangle(100, 1100, 200, 1200), "80000", "90000")

    lots = [(0, 100), (300, 200)].map(((back, inner)) => {
      "{back},1000 150,1000 150,1100 {inner},1100 {inner},1200 150,1200 150,1300 {back},1300"
    })

    approved =
      try_approve(cleo, new_replat(sam, outer, lots.map(lot => lot[..]), [outer[0], outer[2]]))
    for id in ints_at(approved, "lot_ids") {
      lot = sam.get("/parcels/{id}")
      expect lot.text_at("area") == "40000" and lot.int_at("parent_ids.size") == 5
    }

    expect statuses(sam, "parcels", [middle]) == ["active"]

    thirds = [office.halves[0], office.halves[1], "100,0 200,0 200,100 100,100"]
    ids = ints_at(try_approve(cleo, new_replat(sam, [a, b], thirds, [a, a, b])), "lot_ids")
    expect ids.map(id => sam.get("/parcels/{id}").json_at("parent_ids")) == ["[1]", "[1]", "[2]"]
  })
}

test "a lot is traced and found only through the parents that it shares land with" {
  with_squares(owners, (cleo, sam) => {
    lots = [rectangle(0, 0, 50, 100), rectangle(50, 0, 250, 100), rectangle(250, 0, 300, 100)]
    id = new_replat(sam, [a, b, c], lots, [a, c, c])
    expect ints_at(try_approve_with(cleo, id, deed), "lot_ids") == [4, 5, 6]
    expect office.subdivide(cleo, sam, 5, [lots[1]]) == [7]

    expect parcels_in(cleo.get("/parcels/4/lineage"), "ancestors") == [a]
    expect parcels_in(cleo.get("/parcels/{a}/lineage"), "ancestors").is_empty()
    lineage = cleo.get("/parcels/7/lineage")
    expect parcels_in(lineage, "chain") == [7, 5, c]
      and parcels_in(lineage, "ancestors") == [5, c, b, a]
    expect lineage.json_at("ancestors.0") == lineage.json_at("chain.1")
    expect lineage.json_at("ancestors.1") == lineage.json_at("chain.2")
    expect lineage.int_at("ancestors.0.made_by.id") == id

    expect [a, b, c, 4, 5, 99].map(from => ids_in(cleo.get("/parcels?from={from}")).sorted())
      == [[4, 5], [5], [5, 6], [], [7], []]
    expect ids_in(cleo.get("/parcels?from={a}&sort=-area")) == [5, 4]
    expect ids_in(cleo.get("/parcels?from={a}&x=10&y=10")) == [4]
    expect ids_in(cleo.get("/parcels?from={a}&filter=parent_id={c}")) == [5]
    expect ids_in(cleo.get("/parcels?filter=parent_id={b}")).is_empty()
  })
}

test "after forty replats of the same land, each ancestor is listed once" {
  set_time_limit(120s)
  with_squares(owners, (cleo, sam) => {
    var ids: List<Int> = [a, b]
    for round in 0..40 {
      lots = if round % 2 == 0 {
        [rectangle(0, 0, 200, 50), rectangle(0, 50, 200, 100)]
      } else {
        [rectangle(0, 0, 100, 100), rectangle(100, 0, 200, 100)]
      }

      ids = ints_at(try_approve(cleo, new_replat(sam, ids, lots, ids)), "lot_ids")
    }

    lineage = cleo.get("/parcels/{ids[1]}/lineage")
    expect lineage.int_at("chain.size") == 41
    expect parcels_in(lineage, "ancestors") == List.filled_by(78, at => 81 - at) + [b, a]
  })
}

test "thirty owners' strips are turned a quarter" {
  set_time_limit(120s)
  with_squares(owners, (cleo, sam) => {
    strips = List.filled_by(30, n => {
      new_parcel(cleo, rectangle(0, 1000 + 100 * n, 3000, 1100 + 100 * n), "Owner {n}")
    })

    lots = List.filled_by(30, n => rectangle(100 * n, 1000, 100 * n + 100, 4000))
    filed = try_replat(sam, strips, lots, strips)
    transfers = json.decode<List<plat.Transfer>>(filed.json_at("transfers"))
    expect transfers.size == 870 and transfers.all(transfer => "{transfer.area}" == "10000")
    expect try_approve_with(cleo, filed.int_at("id"), deed).json_at("transfers")
      == filed.json_at("transfers")
  })
}

fn try_file_with(surveyor: TestClient, fields: Str, lots: [Str] = [a_and_b]) -> Reply {
  surveyor.post("/filings", "\{{fields}, \"lots\": {json.encode(lots.map(lot => points(lot)))}\}")
}

test "any other mix of parent fields is refused, and so is an unknown parent" {
  with_squares(owners, (cleo, sam) => {
    for fields in [
      `"parent_ids": [1], "owner_from": [1]`,
      `"parent_ids": [1, 1], "owner_from": [1]`,
      `"parent_ids": [1, 2, 1], "owner_from": [1]`,
      `"parent_id": 1, "parent_ids": [1, 2]`,
      `"parent_id": 1, "parent_ids": [1, 2], "owner_from": [1]`,
      `"parent_id": 1, "owner_from": [1]`,
      `"parent_id": null`,
      `"owner_from": [1]`,
      `"parent_ids": [1, 2]`,
      `"parent_ids": [1, 2], "owner_from": []`,
      `"parent_ids": [1, 2], "owner_from": [1, 2]`,
      `"parent_ids": [1, 2], "owner_from": [3]`,
      `"parent_ids": [1, 999999], "owner_from": [3]`,
    ] {
      expect try_file_with(sam, fields).status() == 400
    }

    ids = List.filled_by(101, at => at + 1)
    expect try_replat(sam, ids, [a_and_b], [a]).status() == 400
    expect try_replat(sam, ids[..100], [a_and_b], [a]).status() == 404
    expect try_replat(sam, [a, 999999], [a_and_b], [a]).status() == 404
    expect test_db.rows("select id from filing").is_empty()

    _ = office.subdivide(cleo, sam, a, office.halves)
    expect try_replat(sam, [a, 999999], [a_and_b], [a]).status() == 404
  })
}

test "a parent field that's null counts as left out" {
  with_squares(ann_and_bo, (_, sam) => {
    ordinary =
      try_file_with(sam, `"parent_id": 1, "parent_ids": null, "owner_from": null`, office.halves)
    replat = try_file_with(
      sam,
      `"parent_id": null, "parent_ids": [2, 1], "owner_from": [2, 1]`,
      wider_a.reversed(),
    )
    shown = [ordinary, replat].map(filed => {
      expect filed.status() == 201
      filing = sam.get("/filings/{filed.int_at("id")}")
      ["parent_id", "parent_ids", "owner_from"].map(field => filing.json_at(field))
    })

    expect shown == [["1", "[1]", "null"], ["null", "[1,2]", "[2,1]"]]
  })
}

test "parents with over 10,000 corners are refused whenever a replat is checked" {
  set_time_limit(120s)
  with_squares(owners, (cleo, sam) => {
    var ids = List.filled_by(10, n => new_parcel(cleo, strip(200 + n)))
    ids.push(new_parcel(cleo, rectangle(0, 210, 997, 211)))
    (block, first) = (rectangle(0, 200, 997, 211), ids[0])
    expect try_correct(cleo, first, rectangle(0, 200, 997, 201)).status() == 200
    filed = try_replat(sam, ids, [block], [first])
    expect is_sound(filed)

    for (id, y) in [(first, 200), (ids[10], 210)] { _ = try_correct(cleo, id, strip(y)) }

    for refused in [
      try_replat(sam, ids, [block], [first]),
      sam.get("/filings/{filed.int_at("id")}/defects"),
      try_approve(cleo, filed.int_at("id")),
    ] {
      expect refusal_of(refused) == "422 too_large"
    }

    _ = office.subdivide(cleo, sam, c, halves_of_c)
    expect refusal_of(try_replat(sam, ids + [c], [block], [first])) == "409 retired"
  })
}

test "an ordinary filing has its one parent in parent_ids, and no transfers" {
  with_squares(owners, (cleo, sam) => {
    filed = try_file(sam, c, halves_of_c)
    approved = try_approve(cleo, filed.int_at("id"))
    expect filed.json_at("transfers") == "[]" and approved.json_at("transfers") == "[]"

    lots = ints_at(approved, "lot_ids").map(id => sam.get("/parcels/{id}"))
    for shown in lots + [approved, sam.get("/filings/{filed.int_at("id")}")] {
      expect shown.int_at("parent_id") == c and ints_at(shown, "parent_ids") == [c]
    }

    expect sam.get("/parcels/{c}").json_at("parent_ids") == "[]"
  })
}

test "whatever fails, a replat is approved whole or not at all" {
  set_time_limit(5m)
  with_squares(owners, (cleo, sam) => {
    _ = new_replat(sam, [a, b], [a_and_b], [a])
    id = new_replat(sam, [b, c], moved_line, [b, c])
    reply = simulate(() => try_approve_with(cleo, id, deed))

    saved = [
      count("select id from parcel where status = 'retired'"),
      count("select id from parcel where parent_id is not null"),
      count("select id from filing where status <> 'pending'"),
    ]
    expect saved == [2, 2, 2] or (saved == [0, 0, 0] and reply.end is not :status(200))
  })
}

test "a tablet that retries a replat gets the first reply, even once it's approved" {
  with_squares(owners, (cleo, sam) => {
    tablet = sam.with_header("idempotency-key", "k")
    first = try_replat(tablet, [b, c], moved_line, [b, c])
    expect try_approve_with(cleo, first.int_at("id"), deed).status() == 200
    expect try_replat(tablet, [b, c], moved_line, [b, c]).body == first.body
  })
}
