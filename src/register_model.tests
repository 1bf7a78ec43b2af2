// Runs generated steps on the server and on a plain model, whose parcels are strips along one road.
import json
import keys { FakeKeys }
import random
import sql
import server/scenarios { Reply, TestClient, start }
import server/test_db
import ./testing/office {
  new_clerk, new_surveyor, try_approve, try_approve_with, try_correct, try_file, try_register,
  try_replat, with_server,
}
import ./plat
import ./testing/replies { fields_at, parcels_in }

with scenarios
with Keys, KeyChecks = FakeKeys.with_keys([("DATABASE_URL", "".bytes)])

// Each unit of frontage is 500 square feet, and the county minimum begins at 1000.
data Strip { west: Int, east: Int }

fn Strip.text(self) -> Text { "{@west},0 {@east},0 {@east},500 {@west},500" }

fn Strip.shared_with(self, other: Strip) -> Int {
  max(min(@east, other.east) - max(@west, other.west), 0)
}

// Parents are given by their positions.
data Parcel { strip: Strip, owner: Text, parents: List<Int> = [], is_retired: Bool = false }

data Filing {
  parents: List<Int>,
  lots: List<Strip>,
  owner_from: List<Int>,
  status: Text = "pending",
  reasons: List<Text> = [],  // of every rejection, oldest first
}

// A row's id is its position plus one. Each method returns the status that the server should give.
type Model { parcels: List<Parcel> = [], filings: List<Filing> = [], minimum: Int = 1000 }

fn Model.is_taken(self, strip: Strip, except: Int? = none) -> Bool {
  for at, parcel in @parcels {
    overlaps = parcel.strip.west < strip.east and strip.west < parcel.strip.east
    if overlaps and not parcel.is_retired and at != except { return true }
  }

  false
}

fn Model.register(edit self, strip: Strip, owner: Str) -> Int {
  if @is_taken(strip) { return 409 }
  @parcels.push(Parcel { strip, owner })
  201
}

fn Model.correct(edit self, at: Int, strip: Strip) -> Int {
  if not @parcels[at].parents.is_empty()
      or @parcels[at].is_retired
      or @is_taken(strip, except: at) {
    return 409
  }

  @parcels[at].strip = strip
  200
}

fn Model.file(edit self, filing: Filing) -> Int {
  if filing.parents.any(parent => @parcels[parent].is_retired) { return 409 }
  @filings.push(filing)
  201
}

fn Model.reject(edit self, at: Int, reason: Str) -> Int {
  if @filings[at].status != "pending" { return 409 }
  @filings[at].status = "rejected"
  @filings[at].reasons.push(reason)
  200
}

// Returns the refusal's code, if there is one.
fn Model.reopen(edit self, at: Int) -> Text? {
  if @filings[at].status != "rejected" { return "not_rejected" }
  if @filings[at].parents.any(parent => @parcels[parent].is_retired) { return "retired" }
  @filings[at].status = "pending"
  none
}

fn Model.is_sound(self, filing: Filing) -> Bool {
  for x in 0..40 {
    unit = Strip { west: x, east: x + 1 }
    in_parents = filing.parents.sum(parent => @parcels[parent].strip.shared_with(unit))
    if filing.lots.sum(lot => lot.shared_with(unit)) != in_parents { return false }
  }

  for at, lot in filing.lots {
    if lot.shared_with(@parcels[filing.owner_from[at]].strip) == 0 { return false }
  }

  filing.lots.all(lot => 500 * (lot.east - lot.west) >= @minimum)
}

fn Model.transfers(self, filing: Filing) -> List<Text> {
  var found = List<Text>()
  for at, lot in filing.lots {
    for parent in filing.parents {
      (from, to) = (@parcels[parent].owner, @parcels[filing.owner_from[at]].owner)
      area = 500 * lot.shared_with(@parcels[parent].strip)
      if area > 0 and not from.equals_no_case_ascii(to) {
        found.push("{at + 1} {parent + 1} {from} {to} {area}")
      }
    }
  }

  found
}

fn Model.approve(edit self, at: Int, has_deed: Bool) -> Int {
  filed = copy @filings[at]
  if filed.status != "pending" { return 409 }
  if not @is_sound(filed) { return 422 }
  if not has_deed and not @transfers(filed).is_empty() { return 409 }

  for parent in filed.parents { @parcels[parent].is_retired = true }

  for n, strip in filed.lots {
    parents = filed.parents.filter(parent => strip.shared_with(@parcels[parent].strip) > 0)
    @parcels.push(Parcel { strip, owner: @parcels[filed.owner_from[n]].owner, parents })
  }

  for edit filing in @filings {
    is_rival = filing.parents.any(parent => filed.parents.has(parent))
    if is_rival and filing.status == "pending" { filing.status = "superseded" }
  }

  @filings[at].status = "approved"
  200
}

// Highest first.
fn Model.ancestors(self, at: Int) -> List<Int> {
  all = @parcels[at].parents.flat_map(parent => [parent] + @ancestors(parent))
  Set.of(all).keys().sorted().reversed()
}

// Two or three parcels, which are usually active and next to each other, are cut up afresh.
fn Model.random_replat(self, edit rng: random.Rng) -> Filing? {
  in_order = List
    .filled_by(@parcels.size, at => at)
    .filter(at => not @parcels[at].is_retired or rng.below(20) == 0)
    .sorted_by(at => @parcels[at].strip.west)
  if in_order.size < 2 { return none }
  parents = in_order[rng.below(in_order.size - 1)..].first_items(2 + rng.below(2))

  var lots = List<Strip>(), owner_from = List<Int>()
  for parent in parents {
    strip = @parcels[parent].strip
    if edit lots.last() is some(last) and last.east == strip.west {
      last.east = strip.west + 1 + rng.below(strip.east - strip.west)
      if last.east == strip.east { continue }
      lots.push(Strip { west: last.east, east: strip.east })
    } else {
      lots.push(strip)
    }

    owner_from.push(if rng.below(8) == 0 { parents[0] } else { parent })
  }

  Filing { parents: parents.sorted(), lots, owner_from }
}

fn random_strip(edit rng: random.Rng) -> Strip {
  west = 4 * rng.below(6)
  Strip { west, east: west + 4 + 4 * rng.below(3) }
}

const all_parcels: Sql = "select * from parcel order by id"
const all_filings: Sql = "select * from filing order by id"

// Whatever the answer, no other row changes.
fn reopen(at: Int, edit model: Model, clerk: TestClient) {
  (parcels, filings) = (test_db.rows(all_parcels), test_db.rows(all_filings))
  reply = office.try_reopen(clerk, at + 1)
  var expected = filings
  if model.reopen(at) is some(code) {
    expect reply.status() == 409 and reply.text_at("code") == code
  } else {
    expect reply.status() == 200
    expected[at] = test_db.rows(all_filings)[at]
  }

  expect test_db.rows(all_parcels) == parcels and test_db.rows(all_filings) == expected
}

fn take_step(edit rng: random.Rng, edit model: Model, clerk: TestClient, surveyor: TestClient) {
  kind = if model.parcels.is_empty() {
    0
  } else {
    rng.below(if model.filings.is_empty() { 6 } else { 13 })
  }

  if kind == 0 {
    (strip, owner) = (random_strip(edit rng), ["Ann", "ANN", "Bo"][rng.below(3)])
    expect try_register(clerk, strip.text(), owner).status() == model.register(strip, owner)
  } else if kind == 1 {
    (at, strip) = (rng.below(model.parcels.size), random_strip(edit rng))
    expect try_correct(clerk, at + 1, strip.text()).status() == model.correct(at, strip)
  } else if kind < 4 and model.random_replat(edit rng) is some(filing) {
    (ids, owner_from) = (filing.parents.map(at => at + 1), filing.owner_from.map(at => at + 1))
    texts = filing.lots.map(lot => lot.text())
    expect try_replat(surveyor, ids, texts, owner_from).status() == model.file(filing)
  } else if kind < 6 {
    at = rng.below(model.parcels.size)
    Strip { west, east } = model.parcels[at].strip
    cut = west + 1 + rng.below(east - west - 1)
    slip = if rng.below(4) == 0 { 1 } else { 0 }
    lots = [Strip { west, east: cut + slip }, Strip { west: cut, east }]
    texts = lots.map(lot => lot.text())
    expect try_file(surveyor, at + 1, [texts[0], texts[1]]).status()
      == model.file(Filing { parents: [at], lots, owner_from: [at, at] })
  } else if kind < 8 {
    (at, reason) = (rng.below(model.filings.size), "Reason {rng.below(100)}")
    expect office.try_reject(clerk, at + 1, reason).status() == model.reject(at, reason)
  } else if kind < 10 {
    from = rng.below(model.filings.size)
    reopen(
      from + (model.filings[from..].find_where(filing => filing.status == "rejected") else 0),
      edit model,
      clerk,
    )
  } else {
    at = rng.below(model.filings.size)
    has_deed = rng.below(3) > 0
    reply = if has_deed {
      try_approve_with(clerk, at + 1, "Book 1")
    } else {
      try_approve(clerk, at + 1)
    }

    expect reply.status() == model.approve(at, has_deed)
    if reply.status() == 200 {
      expect transfers_in(reply) == model.transfers(model.filings[at])
    }
  }
}

fn transfers_in(reply: Reply) -> List<Text> {
  transfers = json.decode<List<plat.Transfer>>(reply.json_at("transfers"))
  transfers.map(each => "{each.lot} {each.parent_id} {each.from} {each.to} {each.area}")
}

// An approved filing's report is what its approval gave, and any other's is as of now.
fn check_reports(model: Model, clerk: TestClient) {
  for at, filing in model.filings {
    report = clerk.get("/filings/{at + 1}/defects")
    is_sound = filing.status == "approved" or model.is_sound(filing)
    expect (report.int_at("defects.size") == 0) == is_sound
    expect transfers_in(report) == if is_sound { model.transfers(filing) } else { [] }
  }
}

fn saved(query: Sql) -> List<Text> {
  test_db.rows(query).map(row => row[0] else panic("it isn't null"))
}

type Seed = u8 where it < 48

test "the register agrees with a plain model, whatever clerks and surveyors do" (seed: Seed) {
  set_time_limit(120s)
  with_server(() => {
    cleo = new_clerk("cleo")
    sam = new_surveyor(cleo, "sam")
    var rng = random.new(seed), model = Model {}

    // Half of the runs begin with three neighbors, so that there's more to replat.
    for west in [4, 8, 16] {
      if seed < 24 { break }
      (strip, owner) = (Strip { west, east: 2 * west }, ["Ann", "ANN", "Bo"][rng.below(3)])
      expect try_register(cleo, strip.text(), owner).status() == model.register(strip, owner)
    }

    for _ in 0..65 { take_step(edit rng, edit model, cleo, sam) }

    expect saved("select status from filing order by id")
      == model.filings.map(filing => copy filing.status)
    expect saved("select concat_ws(' ', west, east, area, status, owner) from parcel order by id")
      == model.parcels.map(parcel => {
        Strip { west, east } = parcel.strip
        "{west} {east} {500 * (east - west)} {if parcel.is_retired { "retired" } else { "active" }} {parcel.owner}"
      })

    for at, filing in model.filings {
      shown = sam.get("/filings/{at + 1}")
      var reasons = fields_at(shown, "reopenings", "reason")
      if filing.status == "rejected" { reasons.push(shown.text_at("reason")) }
      expect reasons == filing.reasons
    }

    for at in 0..model.parcels.size {
      lineage = cleo.get("/parcels/{at + 1}/lineage")
      expect lineage.json_at("chain.0.parcel.parent_ids")
        == json.encode(model.parcels[at].parents.map(parent => parent + 1))
      expect parcels_in(lineage, "ancestors").map(id => id - 1) == model.ancestors(at)
    }

    for minimum in [500, 1500 + 500 * rng.below(10)] {
      model.minimum = minimum
      start(["MIN_LOT_AREA={minimum}"])
      check_reports(model, cleo)
    }
  })
}
