// What the office does when a surveyor's tablet is stolen.
import keys { FakeKeys }
import server/scenarios { TestClient, as_user }
import ./testing/office {
  CutOff, a, account_id, ann_and_bo, b, halves, halves_of_b, let_back, new_filing, new_parcel,
  new_surveyor, open_office, password_of, signed_in, try_approve, try_change_password, try_confirm,
  try_cut_off, try_file, try_log_in, try_reject, try_reopen, try_reset, with_server, with_squares,
}
import ./testing/replies { refusal_of, standings_in }

with scenarios
with Keys, KeyChecks = FakeKeys.with_keys([("DATABASE_URL", "".bytes)])

test "a thief's filing isn't approved once the surveyor is cut off" {
  with_server(() => {
    (cleo, stolen, parent) = open_office()
    (id, account) = (new_filing(stolen, parent, halves), "/accounts/{account_id("sam")}")
    expect cleo.delete("{account}/sessions").status() == 204
    expect cleo.put("{account}/suspension", "").status() == 204

    refused = try_approve(cleo, id)
    expect refusal_of(refused) == "409 held"
    expect cleo.get("/parcels/{parent}").text_at("status") == "active"
  })
}

fn is_held(client: TestClient, id: Int) -> Bool {
  client.get("/filings/{id}").json_at("is_held") == "true"
}

test "a surveyor's filings are held until they confirm them" {
  with_server(() => {
    (cleo, stolen, p) = open_office()
    (una, account) = (new_surveyor(cleo, "una"), account_id("sam"))
    q = new_parcel(cleo, "100,0 200,0 200,100 100,100")
    (west, east) = ("100,0 150,0 150,100 100,100", "150,0 200,0 200,100 150,100")
    receipts = [
      try_file(stolen, p, halves),
      try_file(stolen, q, [west]),
      try_file(una, q, [west, east]),
    ]
    expect receipts.all(receipt => receipt.json_at("is_held") == "false")
    [sound, faulty, unas] =
      receipts.map(receipt => receipt.int_at("id")) else panic("there are three")

    // Ending Sam's sign-ins holds his, sound or not.
    expect try_cut_off(cleo, account, :end_sign_ins).status() == 204
    expect standings_in(cleo.get("/filings?status=pending"))
      == ["pending true", "pending true", "pending false"]
    for id in [sound, faulty] {
      refused = try_approve(cleo, id)
      expect refusal_of(refused) == "409 held"
    }

    expect cleo.get("/parcels/{p}").text_at("status") == "active"
    expect try_approve(cleo, unas).status() == 200
    expect standings_in(cleo.get("/filings"))
      == ["pending true", "superseded false", "approved false"]

    // Only Sam releases one.
    expect [cleo, una, stolen].map(client => try_confirm(client, sound).status()) == [403, 404, 401]
    sam = signed_in("sam")
    expect is_held(sam, sound)
    expect try_confirm(sam, sound).status() == 204 and try_confirm(sam, sound).status() == 204
    decided = try_confirm(sam, faulty)
    expect refusal_of(decided) == "409 decided"

    // A password of his own choosing holds nothing, and a suspension does even once it's lifted.
    expect try_change_password(sam, password_of("sam"), "known only to sam").status() == 200
    expect not is_held(cleo, sound)
    expect try_cut_off(cleo, account, :suspend).status() == 204
    expect cleo.delete("/accounts/{account}/suspension").status() == 204
    expect try_approve(cleo, sound).text_at("code") == "held"
  })
}

test "a held filing can be rejected, and is then no longer held" {
  with_server(() => {
    (cleo, stolen, parent) = open_office()
    id = new_filing(stolen, parent, halves)
    expect try_cut_off(cleo, account_id("sam"), :suspend).status() == 204
    rejected = try_reject(cleo, id, "Filed by a thief.")
    expect rejected.text_at("status") == "rejected" and rejected.json_at("is_held") == "false"
  })
}

test "rejecting and reopening doesn't release a thief's filing" {
  (way, is_rejected_first) = (each(CutOff.all), each(false, true))
  with_squares(ann_and_bo, (cleo, stolen) => {
    (id, account) = (new_filing(stolen, a, halves), account_id("sam"))
    unas = new_filing(new_surveyor(cleo, "una"), b, halves_of_b)
    expect try_reject(cleo, unas).status() == 200
    if is_rejected_first { expect try_reject(cleo, id).status() == 200 }
    expect try_cut_off(signed_in("rita"), account, way).status() == 204
    if not is_rejected_first { expect try_reject(cleo, id).status() == 200 }

    sam = let_back(cleo, account, "sam")
    expect try_reopen(cleo, id).json_at("is_held") == "true"
    expect refusal_of(try_approve(cleo, id)) == "409 held"
    expect try_reopen(cleo, unas).json_at("is_held") == "false"

    // Sam's confirmation outlasts another rejection.
    expect try_confirm(sam, id).status() == 204 and try_reject(cleo, id).status() == 200
    expect try_reopen(cleo, id).json_at("is_held") == "false"
    expect try_approve(cleo, id).status() == 200
  })
}

test "a repeat after a cut-off gets the first reply, and releases nothing" {
  with_server(() => {
    (cleo, sam, parent) = open_office()
    first = try_file(sam.with_header("idempotency-key", "k"), parent, halves)
    expect try_cut_off(cleo, account_id("sam"), :end_sign_ins).status() == 204

    again = try_file(signed_in("sam").with_header("idempotency-key", "k"), parent, halves)
    expect again.status() == 201 and again.body == first.body
    expect again.json_at("is_held") == "false"
    expect standings_in(cleo.get("/filings")) == ["pending true"]
    expect refusal_of(try_approve(cleo, first.int_at("id"))) == "409 held"
  })
}

test "a surveyor gets their account back from a thief who changed the password" {
  with_server(() => {
    (cleo, sam, parent) = open_office()
    (rita, una, account) = (signed_in("rita"), new_surveyor(cleo, "una"), account_id("sam"))
    id = new_filing(sam, parent, halves)
    expect try_cut_off(cleo, account, :end_sign_ins).status() == 204

    (stolen, thiefs, sams) = (signed_in("sam"), "known only to a thief", "back with sam at last")
    expect try_confirm(stolen, id).status() == 204
    thief = as_user("thief").with_login(try_change_password(stolen, password_of("sam"), thiefs))

    // A refused reset changes nothing.
    expect try_reset(cleo, account, sams).status() == 403
    expect try_reset(una, account, sams).status() == 403
    too_short = try_reset(rita, account, "x")
    expect refusal_of(too_short) == "400 bad_password"
    expect not is_held(thief, id) and try_log_in("sam", thiefs).status() == 200

    expect try_reset(rita, account, sams).status() == 204
    expect thief.get("/filings").status() == 401 and try_log_in("sam", thiefs).status() == 401
    expect is_held(cleo, id)

    expect try_confirm(as_user("sam").with_login(try_log_in("sam", sams)), id).status() == 204
    approved = try_approve(cleo, id)
    expect approved.int_at("lot_ids.size") == 2
    for at in 0..2 {
      expect cleo.get("/parcels/{approved.int_at("lot_ids.{at}")}").text_at("area") == "5000"
    }
  })
}
