// Runs generated steps on the server and on a plain model, whose parcels are strips along one road.
import keys { FakeKeys }
import random
import sql
import server/scenarios { TestClient }
import server/test_db
import ./office {
  new_clerk, new_surveyor, try_approve, try_correct, try_file, try_register, with_server,
}

with scenarios
with Keys, KeyChecks = FakeKeys.with_keys([("DATABASE_URL", "".bytes)])

// Each unit of frontage is 500 square feet, and the county minimum is 1000.
data Strip { west: Int, east: Int }

fn Strip.text(self) -> Text { "{@west},0 {@east},0 {@east},500 {@west},500" }

data Parcel { strip: Strip, is_lot: Bool = false, is_retired: Bool = false }
data Filing { parent: Int, lots: List<Strip>, status: Text = "pending" }

// A row's id is its position plus one. Each method returns the status that the server should give.
type Model { parcels: List<Parcel> = [], filings: List<Filing> = [] }

fn Model.is_taken(self, strip: Strip, except: Int? = none) -> Bool {
  for at, parcel in @parcels {
    overlaps = parcel.strip.west < strip.east and strip.west < parcel.strip.east
    if overlaps and not parcel.is_retired and at != except { return true }
  }

  false
}

fn Model.register(edit self, strip: Strip) -> Int {
  if @is_taken(strip) { return 409 }
  @parcels.push(Parcel { strip })
  201
}

fn Model.correct(edit self, at: Int, strip: Strip) -> Int {
  if @parcels[at].is_lot or @parcels[at].is_retired or @is_taken(strip, except: at) { return 409 }
  @parcels[at].strip = strip
  200
}

fn Model.file(edit self, parent: Int, lots: [Strip]) -> Int {
  if @parcels[parent].is_retired { return 409 }
  @filings.push(Filing { parent, lots: copy lots })
  201
}

fn Model.reject(edit self, at: Int) -> Int {
  if @filings[at].status != "pending" { return 409 }
  @filings[at].status = "rejected"
  200
}

fn Model.approve(edit self, at: Int) -> Int {
  Filing { parent, lots, status } = copy @filings[at]
  if status != "pending" { return 409 }
  whole = @parcels[parent].strip
  fits = lots[0].west == whole.west and lots[0].east == lots[1].west and lots[1].east == whole.east
  if not fits or lots.any(lot => lot.east - lot.west < 2) { return 422 }

  @parcels[parent].is_retired = true
  for strip in lots { @parcels.push(Parcel { strip, is_lot: true }) }

  for edit filing in @filings {
    if filing.parent == parent and filing.status == "pending" { filing.status = "superseded" }
  }

  @filings[at].status = "approved"
  200
}

fn random_strip(edit rng: random.Rng) -> Strip {
  west = 4 * rng.below(6)
  Strip { west, east: west + 4 + 4 * rng.below(3) }
}

fn take_step(edit rng: random.Rng, edit model: Model, clerk: TestClient, surveyor: TestClient) {
  kind = if model.parcels.is_empty() {
    0
  } else {
    rng.below(if model.filings.is_empty() { 6 } else { 10 })
  }

  if kind == 0 {
    strip = random_strip(edit rng)
    expect try_register(clerk, strip.text()).status() == model.register(strip)
  } else if kind == 1 {
    (at, strip) = (rng.below(model.parcels.size), random_strip(edit rng))
    expect try_correct(clerk, at + 1, strip.text()).status() == model.correct(at, strip)
  } else if kind < 6 {
    at = rng.below(model.parcels.size)
    Strip { west, east } = model.parcels[at].strip
    cut = west + 1 + rng.below(east - west - 1)
    slip = if rng.below(4) == 0 { 1 } else { 0 }
    lots = [Strip { west, east: cut + slip }, Strip { west: cut, east }]
    texts = lots.map(lot => lot.text())
    expect try_file(surveyor, at + 1, [texts[0], texts[1]]).status() == model.file(at, lots)
  } else if kind == 6 {
    at = rng.below(model.filings.size)
    expect clerk.post("/filings/{at + 1}/reject", `{"reason": "No fee."}`).status()
      == model.reject(at)
  } else {
    at = rng.below(model.filings.size)
    expect try_approve(clerk, at + 1).status() == model.approve(at)
  }
}

fn saved(query: Sql) -> List<Text> {
  test_db.rows(query).map(row => row[0] else panic("it isn't null"))
}

type Seed = u8 where it < 24

test "the register agrees with a plain model, whatever clerks and surveyors do" (seed: Seed) {
  set_time_limit(120s)
  with_server(() => {
    cleo = new_clerk("cleo")
    sam = new_surveyor(cleo, "sam")
    var rng = random.new(seed), model = Model {}
    for _ in 0..50 { take_step(edit rng, edit model, cleo, sam) }

    expect saved("select status from filing order by id")
      == model.filings.map(filing => copy filing.status)
    expect saved("select concat_ws(' ', west, east, area, status) from parcel order by id")
      == model.parcels.map(parcel => {
        Strip { west, east } = parcel.strip
        "{west} {east} {500 * (east - west)} {if parcel.is_retired { "retired" } else { "active" }}"
      })
  })
}
