// No route can break these rules, so the tests send statements of their own, as another program
// could.
import error
import keys { FakeKeys }
import server/db { Tx }
import server/scenarios
import server/test_db
import ./office { halves, new_filing, open_office, subdivide, with_server }

with scenarios
with Keys, KeyChecks = FakeKeys.with_keys([("DATABASE_URL", "".bytes)])

fn breaks(rule: Str, change: fn(edit Tx)) -> Bool {
  db.transaction(tx => change(edit tx)) catch e { return "{e}".contains(rule) }
  false
}

// Retires parcel 1 and gives it the lots of filing 1, but approves whichever filing it's told to.
fn divide_by_hand(edit tx: Tx, approving: Int?) {
  tx.execute("update parcel set status = 'retired' where id = 1")
  tx.execute("update filing set status = 'approved' where id = {approving}")
  tx.execute("""
    insert into parcel (parent_id, lot_number, boundary, owner, area, area_key, west, south, east, north)
    select 1, number, boundary, 'Ann Lee', '0', 0, 0, 0, 0, 0
    from filing, jsonb_array_elements(lots) with ordinality as lot (boundary, number) where id = 1
    """)
}

test "a parcel is retired only with the lots of an approved filing" {
  with_server(() => {
    (_, sam, parent) = open_office()
    (filed, rival) = (new_filing(sam, parent, halves), new_filing(sam, parent, halves.reversed()))
    with db.Pool = db.new_pool(), db.Db = test_db.of_scene() {
      expect breaks("retired_just_if_approved", tx => divide_by_hand(edit tx, none))
      expect breaks("lots_are_those_filed", tx => divide_by_hand(edit tx, rival))
      expect db.transaction(
        tx => tx.execute("update filing set status = 'approved' where id = 1")
      ) fails _
      expect db.transaction(tx => divide_by_hand(edit tx, filed)) succeeds
    }
  })
}

test "a held filing can't be approved, and a decided one can't be held" {
  with_server(() => {
    (cleo, sam, parent) = open_office()
    _ = new_filing(sam, parent, halves)
    expect office.try_cut_off(cleo, office.account_id("sam"), :end_sign_ins).status() == 204
    with db.Pool = db.new_pool(), db.Db = test_db.of_scene() {
      expect db.transaction(
        tx => tx.execute("update filing set status = 'rejected'")
      ) fails error.Error { cause: :constraint("only_pending_is_held"), .. }

      expect breaks("held_is_not_approved", tx => {
        tx.execute("update filing set status = 'approved', is_held = false")
        divide_by_hand(edit tx, none)
      })
    }
  })
}

test "no part of a saved subdivision can be removed or altered" {
  with_server(() => {
    (cleo, sam, parent) = open_office()
    _ = subdivide(cleo, sam, parent, halves)
    with db.Pool = db.new_pool(), db.Db = test_db.of_scene() {
      expect breaks("retired_just_if_approved", tx => tx.execute("delete from filing"))
      expect breaks(
        "lots_are_those_filed",
        tx => tx.execute("delete from parcel where lot_number = 2"),
      )
      expect breaks(
        "lots_are_those_filed",
        tx => tx.execute("update parcel set lot_number = 3 where lot_number = 2"),
      )
      expect breaks(
        "retired_parcel_is_final",
        tx => tx.execute("update parcel set boundary = '[]' where id = 1"),
      )
      expect breaks("decision_is_final", tx => tx.execute("update filing set decided_by = null"))
    }
  })
}
