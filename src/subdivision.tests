import ./shapes { number, polygon }

fn with_status(status: filings.Status) -> Decision {
  Decision { status, decided_by: none, decided_at: none }
}

// Filings 1 and 2 are pending, and 3 was rejected.
fn undivided() -> Family {
  boundary = json.AsText(polygon("0,0 6,0 6,6 0,6"))
  Family {
    parent: Parent { owner: "Ann Lee", status: :active, boundary },
    decisions: Map.of_pairs([
      (1, with_status(:pending)),
      (2, with_status(:pending)),
      (3, with_status(:rejected)),
    ]),
  }
}

fn approval_of(filing_id: Int, lots: [Str] = ["0,0 6,0 6,6", "0,0 6,6 0,6"]) -> Approval {
  boundaries = filings.Lots.of(lots.map(lot => polygon(lot))) else panic("not a filing's lots")
  Approval { filing_id, lots: boundaries, clerk_id: "cleo", at: Moment.epoch() }
}

test "approval retires the parent, adds its lots and supersedes its other filings" {
  var family = undivided()
  expect family.is_consistent()
  family.approve(approval_of(2), number("18"))
  expect family.parent?.status == :retired and family.is_consistent()
  expect family.lots.values().map(lot => "{lot.lot_number} {lot.owner} {lot.shape.area}")
    == ["1 Ann Lee 18", "2 Ann Lee 18"]
  expect family.decisions.values().map(decision => decision.status)
    == [:superseded, :approved, :rejected]
}

test "a refused approval changes nothing" {
  var family = undivided()
  expect family.approve(approval_of(1, ["0,0 6,0 6,6"]), number("1")) fails error.Error {
    status: 422,
    ..,
  }

  expect family.approve(approval_of(1), number("18.01")) fails error.Error { status: 422, .. }
  expect family.approve(approval_of(3), number("1")) fails error.Error { status: 409, .. }
  expect family.approve(approval_of(4), number("1")) fails error.Error { status: 404, .. }
  expect family == undivided()
}

test "a retired parent isn't divided again, even by a filing that's still pending" {
  var family = undivided()
  family.approve(approval_of(1), number("1"))
  family.decisions[4] = with_status(:pending)
  expect family.approve(approval_of(4), number("1")) fails error.Error { status: 409, .. }
}
