import json
import keys { FakeKeys }
import tasks
import server/scenarios { Reply, TestClient, anonymous, wait }
import server/test_db
import ./reopenings { Reopening }
import ./testing/notation { points, rectangle }
import ./testing/office {
  a, account_id, ann_and_bo, b, count, halves, halves_of_b, new_clerk, new_filing, new_replat,
  open_office, try_approve, try_reject, try_reopen, wider_a, with_server, with_squares,
}
import ./testing/replies { fields_at, ids_in, ints_at, refusal_of }

with scenarios
with Keys, KeyChecks = FakeKeys.with_keys([("DATABASE_URL", "".bytes)])

fn lot_areas(client: TestClient, approved: Reply) -> List<Text> {
  ints_at(approved, "lot_ids").map(id => client.get("/parcels/{id}").text_at("area"))
}

test "a clerk rejects a filing once, and its surveyor sees why" {
  with_server(() => {
    (cleo, sam, parent) = open_office()
    id = new_filing(sam, parent, halves)
    why = "The east lot has no road."
    expect try_reject(sam, id, why).status() == 403
    expect try_reject(cleo, id, why).text_at("status") == "rejected"
    expect try_reject(cleo, id, why).status() == 409
    expect try_reject(cleo, id + 1, why).status() == 404

    seen = sam.get("/filings/{id}")
    expect seen.text_at("reason") == why
    expect seen.text_at("decided_by") == office.account_id("cleo")
    expect cleo.get("/filings?status=pending").int_at("items.size") == 0
  })
}

test "a reason has up to 2,000 characters, and isn't blank" {
  with_server(() => {
    (cleo, sam, parent) = open_office()
    id = new_filing(sam, parent, halves)
    reasons: List<Text> = ["é".repeat(2001), " ", "é".repeat(2000)]
    expect reasons.map(reason => try_reject(cleo, id, reason).status()) == [400, 400, 200]
  })
}

test "the wrong filing is rejected, and gets its place back" {
  with_squares(ann_and_bo, (cleo, sam) => {
    dan = new_clerk("dan")
    (f, g) = (new_filing(sam, a, halves), new_filing(sam, b, halves_of_b))
    queue = cleo.get("/filings?status=pending")
    expect ids_in(queue) == [f, g]

    wait(1h)
    rejected = try_reject(cleo, f, "Wrong file")
    wait(1h)
    reopened = try_reopen(dan, f)
    expect reopened.status() == 200 and reopened.text_at("status") == "pending"
    expect ["reason", "decided_by", "decided_at"].all(field => reopened.json_at(field) == "null")
    expect reopened.body == queue.json_at("items.0")
    expect cleo.get("/filings?status=pending").body == queue.body
    expect lot_areas(cleo, try_approve(cleo, f)) == ["5000", "5000"]

    shown = cleo.get("/filings/{f}")
    expect fields_at(shown, "reopenings", "reason") == ["Wrong file"]
    expect shown.text_at("reopenings.0.decided_by") == account_id("cleo")
    expect shown.text_at("reopenings.0.decided_at") == rejected.text_at("decided_at")
    expect shown.text_at("reopenings.0.reopened_by") == account_id("dan")
    entry = json.decode<Reopening>(shown.json_at("reopenings.0"))
    expect 1h <= entry.reopened_at - entry.decided_at < 61m
    expect cleo.get("/filings/{g}").json_at("reopenings") == "[]"
  })
}

test "a filing is reopened with its defects, and approved once the register is corrected" {
  with_squares(ann_and_bo, (cleo, sam) => {
    id = new_filing(sam, a, ["0,0 50,0 50,90 0,90", "50,0 100,0 100,90 50,90"])
    expect try_reject(cleo, id).status() == 200 and try_reopen(cleo, id).status() == 200

    refused = try_approve(cleo, id)
    expect refused.status() == 422
      and fields_at(refused, "defects", "kind") == ["gap", "areas_differ"]
    expect refused.json_at("defects.0.boundary") == json.encode(points(rectangle(0, 90, 100, 100)))
    expect refused.text_at("defects.1.parent_area") == "10000"
    expect refused.text_at("defects.1.lots_area") == "9000"

    expect office.try_correct(cleo, a, rectangle(0, 0, 100, 90)).status() == 200
    expect lot_areas(cleo, try_approve(cleo, id)) == ["4500", "4500"]
  })
}

test "every rejection is kept, oldest first" {
  with_squares(ann_and_bo, (cleo, sam) => {
    id = new_filing(sam, a, halves)
    for reason in ["First", "Second"] {
      expect try_reject(cleo, id, reason).status() == 200 and try_reopen(cleo, id).status() == 200
    }

    expect try_reject(cleo, id, "Third").status() == 200
    shown = cleo.get("/filings/{id}")
    expect shown.text_at("status") == "rejected" and shown.text_at("reason") == "Third"
    expect fields_at(shown, "reopenings", "reason") == ["First", "Second"]
    expect sam.get("/filings/{id}").body == shown.body
  })
}

test "a reopened replat still needs its deed" {
  with_squares(ann_and_bo, (cleo, sam) => {
    id = new_replat(sam, [a, b], wider_a, [a, b])
    expect try_reject(cleo, id).status() == 200 and try_reopen(cleo, id).status() == 200
    expect refusal_of(try_approve(cleo, id)) == "409 needs_deed"
    expect office.try_approve_with(cleo, id, "Book 1").json_at("transfers")
      == `[{"lot":1,"parent_id":2,"from":"Bo Diaz","to":"Ann Lee","area":"2000"}]`
  })
}

test "it's too late once any parent is retired, and a filing that's in time is superseded" {
  with_squares(ann_and_bo, (cleo, sam) => {
    [late, in_time] =
      [0, 1].map(_ => new_replat(sam, [a, b], wider_a, [a, b])) else panic("there are two")
    g = new_filing(sam, b, halves_of_b)
    expect try_reject(cleo, late).status() == 200 and try_reject(cleo, in_time).status() == 200
    expect try_reopen(cleo, in_time).status() == 200 and try_approve(cleo, g).status() == 200

    expect refusal_of(try_reopen(cleo, late)) == "409 retired"
    shown = cleo.get("/filings/{late}")
    expect shown.text_at("status") == "rejected" and shown.text_at("reason") == "No fee."
    expect shown.json_at("reopenings") == "[]"
    expect cleo.get("/filings/{in_time}").text_at("status") == "superseded"
  })
}

test "only a clerk reopens, and only a rejected filing" {
  with_squares(ann_and_bo, (cleo, sam) => {
    (clerks, f) = ([cleo, new_clerk("dan")], new_filing(sam, a, halves))
    expect try_reject(cleo, f).status() == 200
    before = test_db.rows("select * from filing")
    expect try_reopen(sam, f).status() == 403 and try_reopen(anonymous(), f).status() == 401
    expect try_reopen(cleo, 999999).status() == 404
    expect test_db.rows("select * from filing") == before

    replies = simulate(only: [], () => tasks.map_index(2, i => try_reopen(clerks[i], f)))
      .sorted_by(reply => reply.status())
    expect replies[0].status() == 200 and refusal_of(replies[1]) == "409 not_rejected"
    expect cleo.get("/filings/{f}").int_at("reopenings.size") == 1

    rival = new_filing(sam, a, halves)
    expect try_approve(cleo, f).status() == 200
    for id in [f, rival] {
      expect refusal_of(try_reopen(cleo, id)) == "409 not_rejected"
    }
  })
}

test "whatever fails, a rejection is on the filing or in its record" {
  set_time_limit(120s)
  with_squares(ann_and_bo, (cleo, sam) => {
    id = new_filing(sam, a, halves)
    expect try_reject(cleo, id).status() == 200
    reply = simulate(() => try_reopen(cleo, id))

    recorded = count("select id from reopening where reason = 'No fee.'")
    expect count("select id from filing where reason = 'No fee.'") == 1 - recorded
    expect count("select id from filing where status = 'pending'") == recorded
    if reply.end is :status(200) { expect recorded == 1 }
  })
}
