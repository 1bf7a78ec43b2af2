import json
import keys { FakeKeys }
import server/access_test { Customer }
import server/scenarios { as_user, fill_in_path, served_routes }
import server/test_db
import server/two_worlds
import ./testing/office {
  halves, new_clerk, new_filing, new_parcel, new_surveyor, open_office, password_of, signed_in,
  try_confirm, try_correct, try_register, try_reject, with_server,
}

with scenarios
with Keys, KeyChecks = FakeKeys.with_keys([("DATABASE_URL", "".bytes)])

// A surveyor with a filing that was rejected twice and two pending ones, for land that's apart from
// the other's.
fn set_up_surveyor(name: Str) -> Customer {
  clerk = new_clerk("clerk-of-{name}")
  first = new_surveyor(clerk, name)
  change =
    json.object().put("old_password", password_of(name)).put("new_password", "only {name} knows")
  surveyor = as_user(name).with_login(first.post("/password", change.finish()))
  boundary = if name == access_test.names[0] { "0,0 90,0 0,90" } else { "0,0 -90,0 0,-90" }
  parent = new_parcel(clerk, boundary)
  rejected = new_filing(surveyor, parent, [boundary, boundary])
  _ = office.try_reject(clerk, rejected, "No road for {name}.")
  _ = office.try_reopen(clerk, rejected)
  _ = office.try_reject(clerk, rejected, "No fee from {name}.")
  _ = try_confirm(surveyor, new_filing(surveyor, parent, [boundary]))
  _ = try_correct(clerk, parent, boundary)
  beside = if name == access_test.names[0] { "90,0 90,90 0,90" } else { "-90,0 -90,-90 0,-90" }
  other = new_parcel(clerk, beside)
  _ = office.new_replat(surveyor, [parent, other], [boundary, beside], [parent, other])
  _ = clerk.get("/parcels?filter=area>1&sort=area&x=0&y=0")

  Customer {
    people: [surveyor],
    staff: [signed_in("rita"), clerk],
    staff_only: [
      "/accounts/*", "/clerks", "/surveyors", "/filings/:id/approve", "/filings/:id/reject",
      "/filings/:id/reopen", "/parcels", "/parcels/:id/boundary", "/parcels/:id/lineage",
    ],
    refused: [
      (clerk, "POST /filings"),
      (clerk, "POST /filings/:id/confirm"),
      (clerk, "POST /clerks"),
      (clerk, "PUT /accounts/:id/password"),
    ],
    never_changes: [
      ([surveyor], "select * from parcel"),
      ([surveyor], "select * from filing where status <> 'pending'"),
      ([surveyor], "select * from reopening"),
    ],
  }
}

// This finds each route by itself, including any that are added later.
test "no route lets a surveyor do a clerk's work, or reach another's filings" {
  set_time_limit(5m)
  access_test.run(
    with_server,
    set_up_surveyor,
    [
      :shared("/parcels/:id"),
      :shared_input("POST /filings", "parent_id"),
      // A replat may be for anyone's parcels too. The ids in its lists are inputs with no name.
      :shared_input("POST /filings", ""),
      :shared_input("POST /filings", "x"),
      :shared_input("POST /filings", "y"),
    ],
    read_rows: test_db.rows,
  )
}

// That test can't compare the rows around a request that only works once, or send x and y together.
test "a surveyor can't register, reject or search, and trying changes nothing" {
  with_server(() => {
    (cleo, sam, parent) = open_office()
    (id, beside) = (new_filing(sam, parent, halves), "0,0 -1,0 0,-1")
    search = "/parcels?x=1&y=1"
    before = (test_db.rows("select * from parcel"), test_db.rows("select * from filing"))
    expect try_register(sam, beside).status() == 403 and try_reject(sam, id).status() == 403
    expect sam.get(search).status() == 403
    expect (test_db.rows("select * from parcel"), test_db.rows("select * from filing")) == before

    expect try_register(cleo, beside).status() == 201 and try_reject(cleo, id).status() == 200
    expect cleo.get(search).int_at("items.0.id") == parent
  })
}

test "no route takes a sign-in that a clerk has ended" {
  with_server(() => {
    (cleo, sam, parent) = open_office()
    id = new_filing(sam, parent, halves)
    expect cleo.delete("/accounts/{office.account_id("sam")}/sessions").status() == 204

    var still_open = List<Text>()
    for (method, pattern) in served_routes() {
      for path in fill_in_path(pattern, ["{id}"]) {
        body = if method is "POST" | "PUT" { "\{}" } else { "" }
        if sam.call(method, path, body).status() != 401 { still_open.push("{method} {pattern}") }
      }
    }

    expect still_open.sorted() == ["GET /healthz", "POST /login"]
  })
}

// Filings are numbered in one series, so a surveyor can tell that another has filed something.
test "a surveyor can't tell which parcel another has filed for, or with what lots" {
  set_time_limit(5m)
  two_worlds.run(with_server, worlds => {
    (cleo, sam, parent) = open_office()
    (sue, other) = (new_surveyor(cleo, "sue"), new_parcel(cleo, "0,0 -90,0 0,-90"))
    _ = worlds.secretly_either(
      owner: sue,
      outsiders: [sam],
      () => office.try_file(sue, parent, halves),
      () => office.try_file(sue, other, ["0,0 -90,0 0,-80"]),
    )
    _ = new_filing(sam, parent, halves)
    worlds.also_get(["/filings?limit=1", "/filings?parent_id={parent}&limit=1"])
  })
}
