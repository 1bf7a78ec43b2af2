// Two requests that touch the same rows, with one begun at each stage of the other. The database is
// made slow, so that their statements interleave in a different way for each head start.
import keys { FakeKeys }
import sql
import tasks
import server/db
import server/scenarios { Reply, TestClient, as_user, set_peer, wait }
import server/test_db
import ./testing/office {
  CutOff, count, halves, let_back, new_clerk, new_filing, new_parcel, open_office, signed_in,
  try_approve, try_confirm, try_correct, try_cut_off, try_file, try_register, try_reject,
  try_reopen, with_server,
}

with scenarios
with Keys, KeyChecks = FakeKeys.with_keys([("DATABASE_URL", "".bytes)])

const round_trip = 10ms

// Each test expects both outcomes, which shows that this is long enough for either to win.
const longest_lag = 14

// The second starts this many round trips after the first, or before it if that's negative.
fn racing_replies(
  lag: Int,
  first: concurrent fn() -> Reply,
  second: concurrent fn() -> Reply,
) -> List<Reply> {
  set_peer("sql", :slow(round_trip))
  replies = tasks.map_index(2, i => {
    wait(round_trip * max(if i == 0 { -lag } else { lag }, 0))
    if i == 0 { first() } else { second() }
  })

  set_peer("sql", :ok)
  replies
}

fn race(lag: Int, first: concurrent fn() -> Reply, second: concurrent fn() -> Reply) -> List<Int> {
  racing_replies(lag, first, second).map(reply => reply.status())
}

// Plays a round for each lag, and returns the outcomes that were seen.
fn outcomes(round: fn(Int) -> List<Int>) -> List<List<Int>> {
  var seen = Set<List<Int>>()
  for lag in -longest_lag..=longest_lag { seen.add(round(lag)) }

  seen.keys().sorted()
}

// Each round has land of its own, to the south of the office's first parcel.
fn land(lag: Int, from: Int, to: Int) -> Text {
  x = lag * 100
  "{x},{-from} {x + 100},{-from} {x + 100},{-to} {x},{-to}"
}

test "a filing is rejected or approved, but never both" {
  set_time_limit(120s)
  with_server(() => {
    (cleo, sam, _) = open_office()
    carl = new_clerk("carl")
    seen = outcomes(lag => {
      parent = new_parcel(cleo, land(lag, 0, 100))
      id = new_filing(sam, parent, [land(lag, 0, 50), land(lag, 50, 100)])
      statuses = race(lag, () => try_approve(cleo, id), () => try_reject(carl, id))

      saved =
        (sam.get("/filings/{id}").text_at("status"), sam.get("/parcels/{parent}").text_at("status"))
      expect saved
        == if statuses[0] == 200 { ("approved", "retired") } else { ("rejected", "active") }
      statuses
    })

    expect seen == [[200, 409], [409, 200]]
  })
}

test "of two rival filings, one is approved and the other superseded" {
  set_time_limit(120s)
  with_server(() => {
    (cleo, sam, _) = open_office()
    carl = new_clerk("carl")
    seen = outcomes(lag => {
      parent = new_parcel(cleo, land(lag, 0, 100))
      ids = [30, 60].map(cut => new_filing(sam, parent, [land(lag, 0, cut), land(lag, cut, 100)]))
      statuses = race(lag, () => try_approve(cleo, ids[0]), () => try_approve(carl, ids[1]))

      saved = ids.map(id => sam.get("/filings/{id}").text_at("status"))
      expect saved
        == if statuses[0] == 200 { ["approved", "superseded"] } else { ["superseded", "approved"] }
      statuses
    })

    expect seen == [[200, 409], [409, 200]]
  })
}

// Three parcels in a row, from north to south.
fn three_parcels(clerk: TestClient, lag: Int) -> List<Int> {
  List.filled_by(3, n => new_parcel(clerk, land(lag, 100 * n, 100 * n + 100), "Owner {n}"))
}

// Joins the parcel at this position to the next.
fn try_merge(surveyor: TestClient, lag: Int, parcels: [Int], at: Int) -> Reply {
  lot = land(lag, 100 * at, 100 * at + 200)
  office.try_replat(surveyor, parcels[at..at + 2], [lot], [parcels[at]])
}

fn try_deed(clerk: TestClient, id: Int) -> Reply { office.try_approve_with(clerk, id, "Book 1") }

fn active(client: TestClient, parcels: [Int]) -> List<Bool> {
  parcels.map(id => client.get("/parcels/{id}").text_at("status") == "active")
}

test "of two filings that share one parent, the loser's other parent stays active" {
  set_time_limit(120s)
  is_rival_a_replat = each(true, false)
  with_server(() => {
    (cleo, sam, _) = open_office()
    carl = new_clerk("carl")
    seen = outcomes(lag => {
      parcels = three_parcels(cleo, lag)
      merger = try_merge(sam, lag, parcels, 0).int_at("id")
      rival = if is_rival_a_replat {
        try_merge(sam, lag, parcels, 1).int_at("id")
      } else {
        new_filing(sam, parcels[1], [land(lag, 100, 200)])
      }

      statuses = race(lag, () => try_deed(cleo, merger), () => try_deed(carl, rival))
      expect active(sam, parcels)
        == if statuses[0] == 200 {
          [false, false, true]
        } else {
          [true, false, not is_rival_a_replat]
        }

      statuses
    })

    expect seen == [[200, 409], [409, 200]]
    expect count("select id from filing where status = 'pending'") == 0
  })
}

test "two approvals that supersede the same replat both succeed" {
  set_time_limit(120s)
  with_server(() => {
    (cleo, sam, _) = open_office()
    carl = new_clerk("carl")
    seen = outcomes(lag => {
      parcels = three_parcels(cleo, lag)
      merger = try_merge(sam, lag, parcels, 0).int_at("id")
      ids = [0, 1].map(at => new_filing(sam, parcels[at], [land(lag, 100 * at, 100 * at + 100)]))
      statuses = race(lag, () => try_approve(cleo, ids[0]), () => try_approve(carl, ids[1]))
      expect sam.get("/filings/{merger}").text_at("status") == "superseded"
      statuses
    })

    expect seen == [[200, 200]]
  })
}

test "a replat that comes in as one of its parents is retired isn't left pending" {
  set_time_limit(120s)
  with_server(() => {
    (cleo, sam, _) = open_office()
    seen = outcomes(lag => {
      parcels = three_parcels(cleo, lag)
      id = try_merge(sam, lag, parcels, 0).int_at("id")
      race(lag, () => try_deed(cleo, id), () => try_merge(sam, lag, parcels, 1))
    })

    expect seen == [[200, 201], [200, 409]]
    expect count("select id from filing where status = 'pending'") == 0
  })
}

test "a filing that's reopened as one of its parents is retired isn't left pending" {
  set_time_limit(120s)
  is_a_replat = each(true, false)
  with_server(() => {
    (cleo, sam, _) = open_office()
    carl = new_clerk("carl")
    seen = outcomes(lag => {
      parcels = three_parcels(cleo, lag)
      rival = new_filing(sam, parcels[1], [land(lag, 100, 150), land(lag, 150, 200)])
      id = if is_a_replat {
        try_merge(sam, lag, parcels, 0).int_at("id")
      } else {
        new_filing(sam, parcels[1], [land(lag, 100, 200)])
      }

      expect try_reject(cleo, id).status() == 200
      statuses = race(lag, () => try_approve(cleo, rival), () => try_reopen(carl, id))
      saved = sam.get("/filings/{id}")
      expect (saved.text_at("status"), saved.int_at("reopenings.size"))
        == if statuses[1] == 200 { ("superseded", 1) } else { ("rejected", 0) }
      statuses
    })

    expect seen == [[200, 200], [200, 409]]
  })
}

test "when two clerks reopen one filing, its rejection is recorded once" {
  set_time_limit(120s)
  with_server(() => {
    (cleo, sam, parent) = open_office()
    carl = new_clerk("carl")
    seen = outcomes(lag => {
      id = new_filing(sam, parent, halves)
      expect try_reject(cleo, id).status() == 200
      statuses = race(lag, () => try_reopen(cleo, id), () => try_reopen(carl, id))
      expect sam.get("/filings/{id}").int_at("reopenings.size") == 1
      statuses
    })

    expect seen == [[200, 409], [409, 200]]
  })
}

test "a filing that's read as it's being reopened shows its rejection just once" {
  set_time_limit(120s)
  with_server(() => {
    (cleo, sam, parent) = open_office()
    seen = outcomes(lag => {
      id = new_filing(sam, parent, halves)
      expect try_reject(cleo, id).status() == 200
      shown = racing_replies(lag, () => sam.get("/filings/{id}"), () => try_reopen(cleo, id))[0]
      [Int(shown.json_at("reason") != "null"), shown.int_at("reopenings.size")]
    })

    expect seen == [[0, 1], [1, 0]]
  })
}

test "a reopened filing and a new one never both get their surveyor's last place" {
  set_time_limit(120s)
  with_server(() => {
    (cleo, sam, parent) = open_office()
    id = new_filing(sam, parent, halves)
    expect try_reject(cleo, id).status() == 200
    with db.Pool = db.new_pool(), db.Db = test_db.of_scene() {
      db.transaction(tx => tx.execute("""
        with added as (
          insert into filing (parent_id, parent_ids, surveyor_id)
          select parent_id, parent_ids, surveyor_id from filing, generate_series(1, 999) returning id)
        insert into plat (filing_id, lots) select id, lots from added, plat
        """))
    }

    seen = outcomes(lag => {
      replies = racing_replies(lag, () => try_reopen(cleo, id), () => try_file(sam, parent, halves))
      (winner, loser) = if replies[0].status() == 200 { (0, 1) } else { (1, 0) }
      expect replies[loser].text_at("code") == "too_many_pending"
      expect try_reject(cleo, replies[winner].int_at("id")).status() == 200
      replies.map(reply => reply.status())
    })

    expect seen == [[200, 409], [409, 201]]
  })
}

test "a replat is never approved for a parent that has just been corrected" {
  set_time_limit(120s)
  with_server(() => {
    (cleo, sam, _) = open_office()
    carl = new_clerk("carl")
    seen = outcomes(lag => {
      parcels = three_parcels(cleo, lag)
      id = try_merge(sam, lag, parcels, 0).int_at("id")
      statuses = race(
        lag,
        () => try_deed(cleo, id),
        () => try_correct(carl, parcels[1], land(lag, 100, 150)),
      )
      expect active(sam, parcels) == [statuses[0] != 200, statuses[0] != 200, true]
      statuses
    })

    expect seen == [[200, 409], [422, 200]]
  })
}

test "lots are never registered for a boundary that has just been corrected" {
  set_time_limit(120s)
  with_server(() => {
    (cleo, sam, _) = open_office()
    carl = new_clerk("carl")
    seen = outcomes(lag => {
      parent = new_parcel(cleo, land(lag, 0, 100))
      id = new_filing(sam, parent, [land(lag, 0, 50), land(lag, 50, 100)])
      statuses =
        race(lag, () => try_approve(cleo, id), () => try_correct(carl, parent, land(lag, 0, 150)))

      parcel = sam.get("/parcels/{parent}")
      expect (parcel.text_at("status"), parcel.text_at("area"))
        == if statuses[0] == 200 { ("retired", "10000") } else { ("active", "15000") }
      statuses
    })

    expect seen == [[200, 409], [422, 200]]
  })
}

test "a correction and a registration never get the same land" {
  set_time_limit(120s)
  with_server(() => {
    (cleo, carl) = (new_clerk("cleo"), new_clerk("carl"))
    seen = outcomes(lag => {
      id = new_parcel(cleo, land(lag, 0, 100))
      before = count("select id from parcel")
      statuses = race(
        lag,
        () => try_correct(cleo, id, land(lag, 0, 150)),
        () => try_register(carl, land(lag, 120, 130)),
      )

      saved = (cleo.get("/parcels/{id}").text_at("area"), count("select id from parcel") - before)
      expect saved == if statuses[0] == 200 { ("15000", 0) } else { ("10000", 1) }
      statuses
    })

    expect seen == [[200, 409], [409, 201]]
  })
}

test "no filing is saved after a clerk is told that its sign-in has ended" {
  set_time_limit(120s)
  with_server(() => {
    (cleo, _, parent) = open_office()
    sessions = "/accounts/{office.account_id("sam")}/sessions"
    seen = outcomes(lag => {
      (tablet, before) = (signed_in("sam"), count("select id from filing"))
      statuses = race(
        lag,
        () => try_file(tablet, parent, halves),
        () => {
          ended = cleo.delete(sessions)
          when_told = count("select id from filing")
          wait(1s)
          expect count("select id from filing") == when_told
          ended
        },
      )

      expect count("select id from filing") - before == Int(statuses[0] == 201)
      statuses
    })

    expect seen == [[201, 204], [401, 204]]
  })
}

test "a filing is refused if its sign-in ends while it's being uploaded" {
  with_server(() => {
    (cleo, sam, parent) = open_office()
    sessions = "/accounts/{office.account_id("sam")}/sessions"
    expect race(
      100,
      () => try_file(sam.with_slow_body(10s), parent, halves),
      () => cleo.delete(sessions),
    ) == [401, 204]
    expect count("select id from filing") == 0
  })
}

test "a filing that races its surveyor's cut-off is held, if it's saved at all" {
  set_time_limit(120s)
  way = each(CutOff.all)
  with_server(() => {
    (cleo, _, parent) = open_office()
    (rita, account) = (signed_in("rita"), office.account_id("sam"))
    seen = outcomes(lag => {
      tablet = let_back(cleo, account, "sam")
      statuses =
        race(lag, () => try_file(tablet, parent, halves), () => try_cut_off(rita, account, way))

      newest = test_db.rows("select id from filing order by id desc").first() else return statuses
      expect cleo.post("/filings/{newest[0] else ""}/approve", "").text_at("code") == "held"
      statuses
    })

    expect seen == [[201, 204], [401, 204]]
  })
}

test "a confirmation that races its surveyor's cut-off releases nothing" {
  set_time_limit(120s)
  (way, was_held) = (each(CutOff.all), each(true, false))
  with_server(() => {
    (cleo, sam, parent) = open_office()
    (rita, account) = (signed_in("rita"), office.account_id("sam"))
    id = new_filing(sam, parent, halves)
    expect try_cut_off(rita, account, way).status() == 204
    seen = outcomes(lag => {
      tablet = let_back(cleo, account, "sam")
      if not was_held { expect try_confirm(tablet, id).status() == 204 }
      statuses = race(lag, () => try_confirm(tablet, id), () => try_cut_off(rita, account, way))
      expect try_approve(cleo, id).text_at("code") == "held"
      statuses
    })

    expect seen == [[204, 204], [401, 204]]
  })
}

test "a filing whose rejection or reopening races its surveyor's cut-off comes back held" {
  set_time_limit(120s)
  (way, races_reopening) = (each(CutOff.all), each(true, false))
  with_server(() => {
    (cleo, _, parent) = open_office()
    (rita, account) = (signed_in("rita"), office.account_id("sam"))
    seen = outcomes(lag => {
      id = new_filing(let_back(cleo, account, "sam"), parent, halves)
      if races_reopening { expect try_reject(cleo, id).status() == 200 }
      statuses = race(
        lag,
        () => if races_reopening { try_reopen(cleo, id) } else { try_reject(cleo, id) },
        () => try_cut_off(rita, account, way),
      )

      if not races_reopening { expect try_reopen(cleo, id).status() == 200 }
      expect try_approve(cleo, id).text_at("code") == "held"
      statuses
    })

    expect seen == [[200, 204]]
  })
}

test "no filing is approved after a clerk is told that its surveyor is cut off" {
  set_time_limit(120s)
  way = each(CutOff.all)
  with_server(() => {
    (cleo, _, _) = open_office()
    (rita, account) = (signed_in("rita"), office.account_id("sam"))
    approved: Sql = "select id from filing where status = 'approved'"
    seen = outcomes(lag => {
      parent = new_parcel(cleo, land(lag, 0, 100))
      id = new_filing(let_back(cleo, account, "sam"), parent, [land(lag, 0, 100)])
      statuses = race(
        lag,
        () => try_approve(cleo, id),
        () => {
          told = try_cut_off(rita, account, way)
          when_told = count(approved)
          wait(1s)
          expect count(approved) == when_told
          told
        },
      )

      saved = cleo.get("/filings/{id}")
      expect (saved.text_at("status"), saved.json_at("is_held"))
        == if statuses[0] == 200 { ("approved", "false") } else { ("pending", "true") }
      statuses
    })

    expect seen == [[200, 204], [409, 204]]
  })
}

test "a thief who races a reset, by signing in or changing the password, is left with nothing" {
  set_time_limit(120s)
  changes_password = each(false, true)
  with_server(() => {
    _ = open_office()
    (rita, account) = (signed_in("rita"), office.account_id("sam"))
    (stolen, thiefs, sams) = (office.password_of("sam"), "known to a thief", "known only to sam")
    seen = outcomes(lag => {
      expect office.try_reset(rita, account, stolen).status() == 204
      tablet = signed_in("sam")
      replies = racing_replies(
        lag,
        () => if changes_password {
          office.try_change_password(tablet, stolen, thiefs)
        } else {
          office.try_log_in("sam", stolen)
        },
        () => office.try_reset(rita, account, sams),
      )

      expect tablet.get("/filings").status() == 401
      if replies[0].status() == 200 {
        expect as_user("thief").with_login(replies[0]).get("/filings").status() == 401
      }

      expect [stolen[..], thiefs, sams].map(password => office.try_log_in("sam", password).status())
        == [401, 401, 200]
      replies.map(reply => reply.status())
    })

    // A change gets 403 if the reset comes after its sign-in is checked, but before its password
    // is.
    expect seen
      == if changes_password {
        [[200, 204], [401, 204], [403, 204]]
      } else {
        [[200, 204], [401, 204]]
      }
  })
}

test "when two clerks add one license in two spellings, only one succeeds" {
  set_time_limit(120s)
  with_server(() => {
    (cleo, carl) = (new_clerk("cleo"), new_clerk("carl"))
    seen = outcomes(
      lag => race(
        lag,
        () => cleo.post("/surveyors", office.surveyor_json("sam{lag}", "LS {lag}")),
        () => carl.post("/surveyors", office.surveyor_json("sue{lag}", " ls {lag}")),
      )
    )

    expect seen == [[201, 409], [409, 201]]
  })
}
