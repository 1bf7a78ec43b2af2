import ./testing/notation { active_parent, number, polygon }

fn with_status(status: FilingStatus) -> Decision {
  Decision { status, is_held: false, decided_by: none, decided_at: none, deed: none }
}

// Filings 1 and 2 are pending, and 3 was rejected.
fn undivided() -> Docket {
  Docket {
    parents: [active_parent(7, "Ann Lee", polygon("0,0 6,0 6,6 0,6"))],
    decisions: Map.of_pairs([
      (1, with_status(:pending)),
      (2, with_status(:pending)),
      (3, with_status(:rejected)),
    ]),
  }
}

fn approval_of(filing_id: Int, lots: [Str] = ["0,0 6,0 6,6", "0,0 6,6 0,6"]) -> Approval {
  filed = Plat { lots: lots.map(lot => polygon(lot)), owner_from: lots.map(_ => 7) }
  Approval { filing_id, plat: filed, deed: none, clerk_id: "cleo", at: Moment.epoch() }
}

test "approval retires the parent, makes its lots and supersedes its other filings" {
  var docket = undivided()
  expect docket.parents[0].is_consistent()
  lots = docket.approve(approval_of(2), number("18")).lots
  expect docket.parents[0].retired_by == 2 and docket.parents[0].is_consistent()
  expect lots.map(lot => "{lot.lot_number} {lot.owner} {lot.shape.area}")
    == ["1 Ann Lee 18", "2 Ann Lee 18"]
  expect docket.decisions.values().map(decision => decision.status)
    == [:superseded, :approved, :rejected]
}

test "a refused approval changes nothing" {
  var docket = undivided()
  expect docket.approve(approval_of(1, ["0,0 6,0 6,6"]), number("1")) fails error.Error {
    status: 422,
    ..,
  }

  expect docket.approve(approval_of(1), number("18.01")) fails error.Error { status: 422, .. }
  expect docket.approve(approval_of(3), number("1")) fails error.Error { status: 409, .. }
  expect docket.approve(approval_of(4), number("1")) fails error.Error { status: 404, .. }
  expect docket == undivided()
}

test "a retired parent isn't divided again, even by a filing that's still pending" {
  var docket = undivided()
  _ = docket.approve(approval_of(1), number("1"))
  docket.decisions[4] = with_status(:pending)
  expect docket.approve(approval_of(4), number("1")) fails error.Error { status: 409, .. }
}

test "a replat retires all of its parents or none, and passes land on only with a deed" {
  var docket = undivided()
  docket.parents.push(active_parent(8, "Bo Diaz", polygon("6,0 9,0 9,6 6,6")))
  (before, merger) = (copy docket, approval_of(1, ["0,0 9,0 9,6 0,6"]))
  with_deed = Approval { ..merger, deed: "Book 1" }
  expect docket.approve(merger, number("1")) fails error.Error { status: 409, .. }
  expect docket == before

  var partly_retired = copy docket
  partly_retired.parents[1].status = :retired
  expect partly_retired.approve(with_deed, number("1")) fails error.Error { status: 409, .. }

  outcome = docket.approve(with_deed, number("1"))
  expect outcome.transfers.map(each => "{each.from} to {each.to}: {each.area}")
    == ["Bo Diaz to Ann Lee: 18"]
  expect docket.parents.all(parent => parent.status is :retired and parent.retired_by == 1)
  expect docket.decisions.values().map(decision => decision.deed else "-") == ["Book 1", "-", "-"]
}
