import keys { FakeKeys }
import tasks
import server/scenarios { start }
import ./testing/notation { points }
import ./testing/office {
  count, halves, new_clerk, new_filing, open_office, subdivide, thirds, try_approve,
  try_approve_with, try_correct, try_file, try_reject, with_server,
}

with scenarios
with Keys, KeyChecks = FakeKeys.with_keys([("DATABASE_URL", "".bytes)])

test "approval retires the parent and registers each lot under a new id" {
  with_server(() => {
    (cleo, sam, parent) = open_office()
    ids = subdivide(cleo, sam, parent, thirds)
    expect sam.get("/parcels/{parent}").text_at("status") == "retired"
    expect sam.get("/filings").text_at("items.0.status") == "approved"
    for at, id in ids {
      lot = sam.get("/parcels/{id}")
      expect lot.text_at("status") == "active" and lot.text_at("owner") == "Ann Lee"
      expect lot.int_at("parent_id") == parent and lot.int_at("lot_number") == at + 1
      expect lot.text_at("area") == "10000/3"
        and lot.json_at("boundary") == json.encode(points(thirds[at]))
    }
  })
}

test "a faulty filing is refused with its defects, and stays pending" {
  with_server(() => {
    (cleo, sam, parent) = open_office()
    id = new_filing(sam, parent, [thirds[0], thirds[2]])
    refused = try_approve(cleo, id)
    expect refused.status() == 422 and refused.text_at("defects.0.kind") == "gap"
    expect refused.json_at("defects.0.boundary") == json.encode(points(thirds[1]))
    expect cleo.get("/filings/{id}").text_at("status") == "pending"
    expect count("select id from parcel where status = 'active'") == 1

    sliver =
      new_filing(sam, parent, ["0,0 9.999,0 9.999,100 0,100", "9.999,0 100,0 100,100 9.999,100"])
    expect try_approve(cleo, sliver).text_at("defects.0.kind") == "sliver"
  })
}

test "only a clerk approves, and only a pending filing" {
  with_server(() => {
    (cleo, sam, parent) = open_office()
    id = new_filing(sam, parent, halves)
    expect try_approve(sam, id).status() == 403 and try_approve(cleo, id + 1).status() == 404
    expect try_reject(cleo, id).status() == 200
    expect try_approve(cleo, id).status() == 409
  })
}

test "any approval may take a deed, which only that filing then shows" {
  with_server(() => {
    (cleo, sam, parent) = open_office()
    (id, rival) = (new_filing(sam, parent, halves), new_filing(sam, parent, thirds))
    expect sam.get("/filings/{id}").json_at("deed") == "null"
    for deed in ["", " ", "\u{a0}\t", "é".repeat(201), "Book\u{0}"] {
      expect try_approve_with(cleo, id, deed).status() == 400
    }

    expect cleo.post("/filings/{id}/approve", `{"deeds": "Book 1"}`).status() == 400

    deed = "é".repeat(200)
    approved = try_approve_with(cleo, id, deed)
    expect approved.text_at("deed") == deed and approved.json_at("transfers") == "[]"
    expect sam.get("/filings/{id}").text_at("deed") == deed
    expect sam.get("/filings").text_at("items.0.deed") == deed
    expect sam.get("/filings/{rival}").json_at("deed") == "null"
  })
}

test "an approval needs no body, and no deed in one" {
  with_server(() => {
    (cleo, sam, parent) = open_office()
    id = new_filing(sam, parent, halves)
    approved = cleo.post("/filings/{id}/approve", each("", `{}`, `{"deed": null}`))
    expect approved.status() == 200 and approved.json_at("deed") == "null"
  })
}

test "a retired parcel is never divided again" {
  with_server(() => {
    (cleo, sam, parent) = open_office()
    (first, second) = (new_filing(sam, parent, halves), new_filing(sam, parent, thirds))
    expect try_approve(cleo, first).status() == 200
    expect try_approve(cleo, first).status() == 409 and try_approve(cleo, second).status() == 409
    expect cleo.get("/filings/{second}").text_at("status") == "superseded"
    expect try_file(sam, parent, thirds).text_at("code") == "retired"
    expect count("select id from parcel") == 3
  })
}

test "when two clerks approve rival filings as a third comes in, only one divides the parcel" {
  set_time_limit(120s)
  with_server(() => {
    (cleo, sam, parent) = open_office()
    (clerks, ids) = (
      [cleo, new_clerk("carl")],
      [new_filing(sam, parent, halves), new_filing(sam, parent, thirds)],
    )
    statuses = simulate(only: [], () => tasks.map_index(3, i => {
      if i < 2 {
        try_approve(clerks[i], ids[i]).status()
      } else {
        try_file(sam, parent, halves).status()
      }
    }))

    expect statuses[..2].sorted() == [200, 409]
    expect count("select id from parcel where status = 'active'")
      == if statuses[0] == 200 { 2 } else { 3 }
    expect count("select id from filing where status = 'pending'") == 0
  })
}

test "whatever fails, an approval is saved whole or not at all" {
  set_time_limit(120s)
  with_server(() => {
    (cleo, sam, parent) = open_office()
    id = new_filing(sam, parent, thirds)
    reply = simulate(() => try_approve(cleo, id))

    retired = count("select id from parcel where status = 'retired'")
    expect count("select id from parcel where parent_id is not null") == 3 * retired
    expect count("select id from filing where status = 'approved'") == retired
    if reply.end is :status(200) { expect retired == 1 }
  })
}

const wider: Str = "0,0 101,0 101,100 0,100"

test "a filing is judged against the parent as it stands at approval" {
  with_server(() => {
    (cleo, sam, parent) = open_office()
    fitted_then = new_filing(sam, parent, halves)
    fits_now = try_file(sam, parent, [halves[0], "50,0 101,0 101,100 50,100"])
    expect fits_now.text_at("defects.0.kind") == "outside_parent"
    expect try_correct(cleo, parent, wider).status() == 200

    gap = json.encode(points("100,0 101,0 101,100 100,100"))
    expect sam.get("/filings/{fitted_then}/defects").json_at("defects.0.boundary") == gap
    expect try_approve(cleo, fitted_then).json_at("defects.0.boundary") == gap
    expect try_approve(cleo, fits_now.int_at("id")).status() == 200
  })
}

test "when a correction races an approval, only one of them happens" {
  set_time_limit(120s)
  with_server(() => {
    (cleo, sam, parent) = open_office()
    (carl, id) = (new_clerk("carl"), new_filing(sam, parent, halves))
    statuses = simulate(only: [], () => tasks.map_index(2, i => {
      if i == 0 {
        try_approve(cleo, id).status()
      } else {
        try_correct(carl, parent, wider).status()
      }
    }))

    expect statuses == [200, 409] or statuses == [422, 200]
    expect cleo.get("/parcels/{parent}").text_at("area")
      == if statuses[0] == 200 { "10000" } else { "10100" }
  })
}

const with_strip: [Str] = ["0,0 1,0 1,100 0,100", "1,0 100,0 100,100 1,100"]

test "a filing is judged by the minimum that's set at approval" {
  with_server(() => {
    (cleo, sam, parent) = open_office()
    (sound_then, too_small_then) =
      (try_file(sam, parent, thirds), try_file(sam, parent, with_strip))
    expect sound_then.int_at("defects.size") == 0
    expect too_small_then.text_at("defects.0.kind") == "sliver"

    start(["MIN_LOT_AREA=3333.34"])
    refused = try_approve(cleo, sound_then.int_at("id"))
    expect refused.status() == 422 and refused.int_at("defects.size") == 3
    expect refused.text_at("defects.0.minimum") == "166667/50"

    start(["MIN_LOT_AREA=100"])
    expect try_approve(cleo, too_small_then.int_at("id")).status() == 200
  })
}
