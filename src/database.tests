// No route can break these rules, so the tests send statements of their own, as another program
// could.
import error
import keys { FakeKeys }
import server/db { Tx }
import server/scenarios
import server/test_db
import ./testing/notation
import ./testing/office {
  breaks, halves, new_filing, open_office, subdivide, thirds, try_reject, with_server,
}

with scenarios
with Keys, KeyChecks = FakeKeys.with_keys([("DATABASE_URL", "".bytes)])

// Retires parcel 1 and gives it the lots of filing 1, but approves whichever filing it's told to.
fn divide_by_hand(edit tx: Tx, approving: Int?) {
  by = approving else 1
  tx.execute("update parcel set status = 'retired', retired_by = {by} where id = 1")
  tx.execute("update filing set status = 'approved' where id = {approving}")
  tx.execute("""
    insert into parcel (made_by, parent_id, parent_ids, lot_number, boundary,
      owner, area, area_key, west, south, east, north)
    select {by}, 1, array[1], number, boundary, 'Ann Lee', '0', 0, 0, 0, 0, 0
    from plat, jsonb_array_elements(lots) with ordinality as lot (boundary, number) where filing_id = 1
    """)
}

test "a parcel is retired only with the lots of an approved filing" {
  with_server(() => {
    (_, sam, parent) = open_office()
    (filed, rival) = (new_filing(sam, parent, halves), new_filing(sam, parent, halves.reversed()))
    with db.Pool = db.new_pool(), db.Db = test_db.of_scene() {
      expect breaks("approval_retires_its_parents", tx => divide_by_hand(edit tx, none))
      expect breaks("approval_makes_its_lots", tx => divide_by_hand(edit tx, rival))
      expect db.transaction(
        tx => tx.execute("update filing set status = 'approved' where id = 1")
      ) fails _
      expect db.transaction(tx => divide_by_hand(edit tx, filed)) succeeds
    }
  })
}

test "the database itself refuses a second subdivision, or half of one" {
  with_server(() => {
    (cleo, sam, parent) = open_office()
    _ = new_filing(sam, parent, thirds)
    _ = subdivide(cleo, sam, parent, halves)
    with db.Pool = db.new_pool(), db.Db = test_db.of_scene() {
      expect db.transaction(
        tx => tx.execute(
          "update parcel set status = 'active', retired_by = null where parent_id is null"
        )
      ) fails _
      expect db.transaction(
        tx => tx.execute("update parcel set status = 'retired' where lot_number = 1")
      ) fails _
      expect db.transaction(tx => tx.execute("update filing set status = 'pending'")) fails _
      expect db.transaction(tx => tx.execute("""
        insert into filing (parent_id, parent_ids, surveyor_id, status)
        select parent_id, parent_ids, surveyor_id, 'approved' from filing where status = 'superseded'
        """)) fails error.Error { cause: :duplicate("one_approved_filing"), .. }
    }
  })
}

test "a held filing can't be approved, and a decided one can't be held" {
  with_server(() => {
    (cleo, sam, parent) = open_office()
    _ = new_filing(sam, parent, halves)
    expect office.try_cut_off(cleo, office.account_id("sam"), :end_sign_ins).status() == 204
    with db.Pool = db.new_pool(), db.Db = test_db.of_scene() {
      expect db.transaction(
        tx => tx.execute("update filing set status = 'rejected'")
      ) fails error.Error { cause: :constraint("only_pending_is_held"), .. }

      expect breaks("held_is_not_approved", tx => {
        tx.execute("update filing set status = 'approved', is_held = false")
        divide_by_hand(edit tx, none)
      })
    }
  })
}

test "no part of a saved subdivision can be removed or altered" {
  with_server(() => {
    (cleo, sam, parent) = open_office()
    _ = subdivide(cleo, sam, parent, halves)
    with db.Pool = db.new_pool(), db.Db = test_db.of_scene() {
      expect db.transaction(tx => tx.execute("delete from filing")) fails error.Error {
        cause: :foreign_key(_),
        ..,
      }

      expect breaks(
        "approval_makes_its_lots",
        tx => tx.execute("delete from parcel where lot_number = 2"),
      )
      expect breaks(
        "approval_makes_its_lots",
        tx => tx.execute("update parcel set lot_number = 3 where lot_number = 2"),
      )
      expect breaks(
        "retired_parcel_is_final",
        tx => tx.execute("update parcel set boundary = '[]' where id = 1"),
      )
      expect breaks("decision_is_final", tx => tx.execute("update filing set decided_by = null"))
    }
  })
}

test "a filing keeps its plat, which has owner_from just if it's a replat, and only of its parents" {
  with_server(() => {
    (cleo, sam, ours) = open_office()
    theirs = office.new_parcel(cleo, notation.rectangle(100, 0, 200, 100))
    ordinary = new_filing(sam, ours, halves)
    replat = office.new_replat(sam, [ours, theirs], [office.square], [ours])
    with db.Pool = db.new_pool(), db.Db = test_db.of_scene() {
      expect breaks("plat_is_final", tx => tx.execute("update plat set lots = '[]'"))
      expect breaks("filing_has_its_plat", tx => tx.execute("delete from plat"))

      misfits: List<(Int, List<Int>)> = [(ordinary, [ours]), (replat, []), (replat, [99])]
      for (id, owner_from) in misfits {
        expect breaks("filing_has_its_plat", tx => {
          tx.execute("delete from plat where filing_id = {id}")
          tx.execute("""
            insert into plat values ({id}, '[]', nullif({owner_from}::bigint[], array[]::bigint[]))
            """)
        })
      }
    }
  })
}

// Makes filing 1 pending, and records that it had been rejected for this reason.
fn reopen_by_hand(edit tx: Tx, reason: Str?) {
  tx.execute("""
    insert into reopening (filing_id, reason, decided_by, decided_at, reopened_by)
    select id, {reason}, decided_by, decided_at, decided_by from filing
    where id = 1 and {reason}::text is not null
    """)
  tx.execute("""
    update filing set status = 'pending', reason = null, decided_by = null, decided_at = null
    where id = 1
    """)
}

test "a rejection is undone only if it's recorded, and that record is final" {
  with_server(() => {
    (cleo, sam, parent) = open_office()
    id = new_filing(sam, parent, halves)
    expect try_reject(cleo, id).status() == 200
    expect sam.get("/filings/{id}").json_at("reopenings") == "[]"
    with db.Pool = db.new_pool(), db.Db = test_db.of_scene() {
      rule = "decision_is_final_unless_reopened"
      expect breaks(rule, tx => tx.execute("update filing set reason = 'No road.'"))
      expect breaks(rule, tx => reopen_by_hand(edit tx, none))
      expect breaks(rule, tx => reopen_by_hand(edit tx, "No road."))
      expect db.transaction(tx => reopen_by_hand(edit tx, "No fee.")) succeeds

      expect breaks("reopening_is_final", tx => tx.execute("update reopening set reason = '-'"))
      expect breaks("reopening_is_kept", tx => tx.execute("delete from reopening"))
    }

    expect sam.get("/filings/{id}").text_at("reopenings.0.reason") == "No fee."
  })
}

test "a superseded filing can't be made pending, even with a record" {
  with_server(() => {
    (cleo, sam, parent) = open_office()
    _ = new_filing(sam, parent, halves)
    with db.Pool = db.new_pool(), db.Db = test_db.of_scene() {
      // The reason is there to match the record's, and stays when the filing is superseded.
      db.transaction(tx => tx.execute("update filing set reason = 'No fee.'"))
      _ = subdivide(cleo, sam, parent, halves)
      expect breaks("decision_is_final_unless_reopened", tx => reopen_by_hand(edit tx, "No fee."))
    }
  })
}

// Merges parcels 1 and 2 as filing 1 asks, but retires and names only the parents that it's given.
fn merge_by_hand(edit tx: Tx, retiring: [Int], naming: [Int], deed: Str?) {
  tx.execute("update parcel set status = 'retired', retired_by = 1 where id = any({retiring})")
  tx.execute("update filing set status = 'approved', deed = {deed} where id = 1")
  tx.execute("""
    insert into parcel (made_by, parent_id, parent_ids, lot_number, boundary,
      owner, area, area_key, west, south, east, north)
    select 1, {naming[0]}, {naming}::bigint[], 1, lots -> 0, 'Ann Lee', '0', 0, 0, 0, 0, 0
    from plat where filing_id = 1
    """)
}

test "a replat retires all of its parents, none of them twice, and passes land only by a deed" {
  with_server(() => {
    (cleo, sam, ours) = open_office()
    theirs = office.new_parcel(cleo, notation.rectangle(100, 0, 200, 100), "Bo Diaz")
    both = [ours, theirs]
    for _ in 0..2 {
      _ = office.new_replat(sam, both, [notation.rectangle(0, 0, 200, 100)], [ours])
    }

    with db.Pool = db.new_pool(), db.Db = test_db.of_scene() {
      expect breaks("approval_retires_its_parents", tx => merge_by_hand(edit tx, [ours], both, "1"))
      expect breaks("approval_makes_its_lots", tx => merge_by_hand(edit tx, both, [ours], "1"))
      expect breaks(
        "approval_makes_its_lots",
        tx => merge_by_hand(edit tx, both, [theirs, ours], "1"),
      )
      expect breaks("replat_transfer_has_a_deed", tx => merge_by_hand(edit tx, both, both, none))
      expect db.transaction(tx => merge_by_hand(edit tx, both, both, "1")) succeeds
      expect breaks(
        "approval_retires_its_parents",
        tx => tx.execute("update filing set status = 'approved', deed = '2' where id = 2"),
      )
    }
  })
}
