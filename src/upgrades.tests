// The server starts on rows that an older build saved, and runs the migrations that came later.
import json
import keys { FakeKeys }
import server/db { Tx }
import server/scenarios { anonymous, becomes_true, start, wait }
import server/test_db
import ./database/migrations
import ./main
import ./shape { Shape }
import ./testing/notation { points, polygon, rectangle }
import ./testing/office {
  CutOff, account_id, ann_and_bo, breaks, count, new_clerk, owned_by, password_of, signed_in,
  square, surveyor_json, try_approve, try_cut_off, try_reopen, try_replat, try_reset, with_squares,
}
import ./testing/replies { items_at, standings_in }

with scenarios
with Keys, KeyChecks = FakeKeys.with_keys([("DATABASE_URL", "".bytes)])
with db.Pool = db.new_pool(), db.Db = test_db.of_scene()

// Has `save` fill a database from before filings could be held. An hour later the server starts,
// and upgrades that.
fn with_upgraded_server(save: fn(edit Tx), scene: fn()) {
  (steps, settings) = (migrations.before_holds, office.settings())
  test_db.run(main.main, steps, autostart: false, settings: settings, () => {
    db.transaction(tx => save(edit tx))
    wait(1h)
    start_until_ready([])
    scene()
  })
}

// In these scenes, `start` returns before the server listens.
fn start_until_ready(settings: [Text]) {
  start(settings)
  expect becomes_true(1m, () => anonymous().get("/healthz").end is :status(200))
}

// ## Rows as that build saved them

// Their id is their name.
fn save_surveyor(
  edit tx: Tx,
  name: Str,
  license: Str,
  is_suspended: Bool = false,
  sign_outs: Int = 0,
) {
  tx.execute("""
    insert into st_member (id, name, login_name, stamp, disabled, sign_outs)
    values ({name}, {name}, {name}, '-', {is_suspended}, {sign_outs})
    """)
  tx.execute("insert into surveyor values ({name}, {license})")
}

fn save_parcel(
  edit tx: Tx,
  boundary: Str,
  owner: Str = "Ann Lee",
  status: Str = "active",
  parent_id: Int? = none,
  lot_number: Int? = none,
) {
  shape = Shape.of(polygon(boundary))
  tx.execute("""
    insert into parcel (owner, status, parent_id, lot_number, boundary, area, area_key, west, south, east, north)
    values ({owner}, {status}, {parent_id}, {lot_number}, {shape.boundary}, {shape.area}, {shape.area_key}::numeric,
      {shape.west}::numeric, {shape.south}::numeric, {shape.east}::numeric, {shape.north}::numeric)
    """)
}

fn save_filing(
  edit tx: Tx,
  surveyor: Str,
  status: Str,
  parent_id: Int = 1,
  lots: [Str] = [square],
) {
  boundaries = json.AsText(lots.map(lot => points(lot)))
  tx.execute("""
    insert into filing (parent_id, surveyor_id, lots, status, reason, decided_by, decided_at)
    select {parent_id}, {surveyor}, {boundaries}, status, rejection.*
    from (values ({status})) filed (status)
      left join (select 'No fee.', min(id), now() from st_member) rejection on status = 'rejected'
    """)
}

// ## Holds

fn before_holds(edit tx: Tx) {
  save_parcel(edit tx, square)
  for name in ["sam", "una"] {
    save_surveyor(edit tx, name, "LS-{name}", is_suspended: name == "sam")
    for status in ["pending", "rejected"] { save_filing(edit tx, name, status) }
  }
}

test "an upgrade holds the pending filings of surveyors who are already suspended" {
  with_upgraded_server(before_holds, () => {
    expect standings_in(signed_in("rita").get("/filings"))
      == ["pending true", "rejected false", "pending false", "rejected false"]
  })
}

// ## Licenses

fn sharing_a_license(edit tx: Tx) {
  save_surveyor(edit tx, "sam", "LS-1")
  save_surveyor(edit tx, "sue", " ls-1 ")
}

test "accounts that shared a license before an upgrade keep working, and no more can join them" {
  with_upgraded_server(sharing_a_license, () => {
    rita = signed_in("rita")
    parent = office.new_parcel(rita, square)
    for at, (name, license) in [("sam", "LS-1"), ("sue", " ls-1 ")] {
      expect rita.get("/surveyors").text_at("items.{at}.license") == license
      expect try_reset(rita, name, password_of(name)).status() == 204
      expect office.try_file(signed_in(name), parent, office.halves).status() == 201
    }

    for license in ["LS-1", " ls-1 ", "Ls-1"] {
      refused = rita.post("/surveyors", surveyor_json("una", license))
      expect refused.status() == 409 and refused.contains("Another surveyor has that license.")
    }
  })
}

// ## Replats

// Parcel 1 was cut in two, and its west half was registered again whole. The east half has a
// pending filing.
fn before_replats(edit tx: Tx) {
  (whole, west, east) = ("0,0 200,0 100,100", "0,0 100,0 100,100", "100,0 200,0 100,100")
  save_parcel(edit tx, whole, status: "retired")
  save_parcel(edit tx, west, status: "retired", parent_id: 1, lot_number: 1)
  save_parcel(edit tx, east, parent_id: 1, lot_number: 2)
  save_parcel(edit tx, west, parent_id: 2, lot_number: 1)

  save_surveyor(edit tx, "sam", "LS-1")
  save_filing(edit tx, "sam", "superseded", 1, [whole])
  save_filing(edit tx, "sam", "approved", 1, [west, east])
  save_filing(edit tx, "sam", "approved", 2, [west])
  save_filing(edit tx, "sam", "pending", 3, [east])
}

test "an upgrade gives old parcels and filings their parent_ids, and they go on working" {
  with_upgraded_server(before_replats, () => {
    rita = signed_in("rita")
    pages: List<(Text, List<Text>)> = [
      ("/parcels?sort=id", ["null []", "1 [1]", "1 [1]", "2 [2]"]),
      ("/filings", ["1 [1]", "1 [1]", "2 [2]", "3 [3]"]),
      ("/filings?parent_id=1", ["1 [1]", "1 [1]"]),
    ]
    for (path, parents) in pages {
      items = items_at(rita.get(path), "items")
      expect items.map(item => "{item.json_at("parent_id")} {item.json_at("parent_ids")}")
        == parents
    }

    lineage = rita.get("/parcels/4/lineage")
    expect [0, 1].map(at => lineage.int_at("chain.{at}.made_by.id")) == [3, 2]
    expect office.try_approve(rita, 4).json_at("parent_ids") == "[3]"
    expect breaks("retired_parcel_is_final", tx => tx.execute("update parcel set area = '1'"))
    expect breaks("decision_is_final", tx => tx.execute("update filing set reason = 'None.'"))
  })
}

test "a higher minimum finds no defects in what an older build approved" {
  with_upgraded_server(before_replats, () => {
    start_until_ready(["MIN_LOT_AREA=20000"])
    rita = signed_in("rita")
    expect [1, 2, 3, 4].map(id => rita.get("/filings/{id}/defects").int_at("defects.size"))
      == [1, 0, 0, 1]
  })
}

// ## Reopenings

// Each surveyor has a rejected filing. Ada was never cut off. Bea was, but has been signed in since
// before she filed. Cy has only signed in since he filed, Di isn't signed in, and Ed is suspended.
fn before_reopenings(edit tx: Tx) {
  save_parcel(edit tx, square)
  for (name, sign_outs) in [("ada", 0), ("bea", 1), ("cy", 1), ("di", 1), ("ed", 0)] {
    save_surveyor(edit tx, name, "LS-{name}", is_suspended: name == "ed", sign_outs: sign_outs)
    save_filing(edit tx, name, "rejected")
  }

  tx.execute("""
    insert into st_session (sum, who, stamp, born, idle, ends)
    select who::bytea, who, '-', now() + age, 0, now() + interval '1 day'
    from (values ('bea', interval '-1 minute'), ('cy', interval '1 minute')) session (who, age)
    """)
}

test "an older build's rejection comes back held, unless no cut-off can have followed the filing" {
  with_upgraded_server(before_reopenings, () => {
    rita = signed_in("rita")
    expect List.filled_by(5, at => try_reopen(rita, at + 1).json_at("is_held"))
      == ["false", "false", "true", "true", "true"]
  })
}

// That upgrade relies on this.
test "each cut-off adds to the surveyor's sign_outs, and leaves them no session" {
  way = each(CutOff.all)
  with_squares(ann_and_bo, (_, _) => {
    expect try_cut_off(signed_in("rita"), account_id("sam"), way).status() == 204
    expect count("""
      select id from st_member
      where name = 'sam' and sign_outs = 1 and not exists (select 1 from st_session where who = id)
      """)
      == 1
  })
}

// ## Owners

fn demirs(edit tx: Tx) {
  save_parcel(edit tx, square, "Ali Demir")
  save_parcel(edit tx, rectangle(100, 0, 200, 100), "ALİ DEMİR")
}

test "Ali Demir in capitals is the same owner, even on parcels that an older build registered" {
  with_upgraded_server(demirs, () => {
    cleo = new_clerk("cleo")
    expect owned_by(cleo, "Ali Demir") == [1, 2] and owned_by(cleo, "ALİ DEMİR") == [1, 2]
    expect owned_by(cleo, "demir", "contains") == [1, 2]

    sam = office.new_surveyor(cleo, "sam")
    merger = try_replat(sam, [1, 2], [rectangle(0, 0, 200, 100)], [2])
    expect merger.json_at("transfers") == "[]"
    lot = try_approve(cleo, merger.int_at("id")).int_at("lot_ids.0")
    expect sam.get("/parcels/{lot}").text_at("owner") == "ALİ DEMİR"
  })
}
