import keys { FakeKeys }
import server/access_test { Customer }
import server/scenarios
import server/test_db
import ./office { new_clerk, new_filing, new_parcel, new_surveyor, signed_in, with_server }

with scenarios
with Keys, KeyChecks = FakeKeys.with_keys([("DATABASE_URL", "".bytes)])

// A surveyor with a rejected filing and a pending one, for a parcel that's apart from the other's.
fn set_up_surveyor(name: Str) -> Customer {
  clerk = new_clerk("clerk-of-{name}")
  surveyor = new_surveyor(clerk, name)
  boundary = if name == access_test.names[0] { "0,0 90,0 0,90" } else { "0,0 -90,0 0,-90" }
  parent = new_parcel(clerk, boundary)
  rejected = new_filing(surveyor, parent, [boundary, boundary])
  _ = clerk.post("/filings/{rejected}/reject", `{"reason": "No fee from ` + name + `."}`)
  _ = new_filing(surveyor, parent, [boundary])
  _ = office.try_correct(clerk, parent, boundary)
  _ = clerk.get("/parcels?filter=area>1&sort=area&x=0&y=0")

  Customer {
    people: [surveyor],
    staff: [signed_in("rita"), clerk],
    staff_only: [
      "/accounts/*", "/clerks", "/surveyors", "/filings/:id/approve", "/filings/:id/reject",
      "/parcels", "/parcels/:id/boundary", "/parcels/:id/lineage",
    ],
    never_changes: [
      ([surveyor], "select * from parcel"),
      ([surveyor], "select * from filing where status <> 'pending'"),
    ],
  }
}

// This finds each route by itself, including any that are added later.
test "no route lets a surveyor do a clerk's work, or reach another's filings" {
  set_time_limit(5m)
  access_test.run(
    with_server,
    set_up_surveyor,
    // It would end the sign-in that's being tried. See accounts.tests.
    [
      :untested("POST /password"),
      :shared("/parcels/:id"),
      :shared_input("POST /filings", "parent_id"),
    ],
    read_rows: test_db.rows,
  )
}
