// Runs generated steps on the server and on a plain model, which goes by when things happened.
import keys { FakeKeys }
import random { Rng }
import server/scenarios { TestClient }
import ./testing/office {
  CutOff, let_back, new_filing, new_parcel, new_surveyor, password_of, signed_in, try_approve,
  try_change_password, try_confirm, try_cut_off, try_reject, with_server,
}
import ./testing/replies { refusal_of, standings_in }

with scenarios
with Keys, KeyChecks = FakeKeys.with_keys([("DATABASE_URL", "".bytes)])

// A time is the number of a step.
data Surveyor { name: Text, id: Text, tablet: TestClient, cut_off_at: Int = -1 }

// `vouched_at` is when it was made, or last confirmed.
data Filing { by: Int, parent: Int, is_sound: Bool, vouched_at: Int, status: Text = "pending" }

// A filing's id is its position plus one. Each is made for `parent`, the one active parcel, as one
// lot.
type Model {
  rita: TestClient,
  surveyors: List<Surveyor>,
  parent: Int,
  filings: List<Filing> = [],
  now: Int = 0,
}

fn Model.is_held(self, filing: Filing) -> Bool {
  filing.status == "pending" and filing.vouched_at < @surveyors[filing.by].cut_off_at
}

fn Model.file(edit self, by: Int, is_sound: Bool) {
  lot = if is_sound { office.square } else { office.halves[0] }
  expect new_filing(@surveyors[by].tablet, @parent, [lot]) == @filings.size + 1
  @filings.push(Filing { by, parent: @parent, is_sound, vouched_at: @now })
}

fn Model.cut_off(edit self, who: Int, way: CutOff) {
  edit surveyor = @surveyors[who]
  expect try_cut_off(@rita, surveyor.id, way, surveyor.name).status() == 204
  surveyor.cut_off_at = @now
  surveyor.tablet = let_back(@rita, surveyor.id, surveyor.name)
}

// What surveyors do to their own sign-ins holds nothing.
fn Model.sign_in_again(edit self, who: Int, changes_password: Bool) {
  edit surveyor = @surveyors[who]
  if changes_password {
    password = password_of(surveyor.name)
    expect try_change_password(surveyor.tablet, password, password).status() == 200
  } else {
    expect surveyor.tablet.post("/logout", "").status() == 204
  }

  surveyor.tablet = signed_in(surveyor.name)
}

fn Model.confirm(edit self, who: Int, at: Int) {
  edit filing = @filings[at]
  status = try_confirm(@surveyors[who].tablet, at + 1).status()
  expect status
    == if filing.by != who { 404 } else if filing.status == "pending" { 204 } else { 409 }
  if status == 204 { filing.vouched_at = @now }
}

fn Model.reject(edit self, at: Int) {
  status = try_reject(@rita, at + 1).status()
  expect status == if @filings[at].status == "pending" { 200 } else { 409 }
  if status == 200 { @filings[at].status = "rejected" }
}

// Reopening vouches for nothing.
fn Model.reopen(edit self, at: Int) {
  edit filing = @filings[at]
  status = office.try_reopen(@rita, at + 1).status()
  expect status == if filing.status == "rejected" and filing.parent == @parent { 200 } else { 409 }
  if status == 200 { filing.status = "pending" }
}

fn Model.approve(edit self, at: Int) {
  reply = try_approve(@rita, at + 1)
  if @filings[at].status != "pending" {
    expect reply.text_at("code") == "decided"
  } else if @is_held(@filings[at]) {
    expect refusal_of(reply) == "409 held"
  } else if not @filings[at].is_sound {
    expect reply.text_at("code") == "defects"
  } else {
    for edit filing in @filings {
      if filing.status == "pending" { filing.status = "superseded" }
    }

    @filings[at].status = "approved"
    @parent = reply.int_at("lot_ids.0")
  }
}

fn Model.take_step(edit self, edit rng: Rng) {
  @now += 1
  who = rng.below(@surveyors.size)
  if @filings.is_empty() { return @file(who, true) }

  recent = @filings.size - 1 - rng.below(min(@filings.size, 3))
  match rng.below(16) {
    0..=2 => @file(who, rng.below(4) > 0)
    3..=4 => @cut_off(who, CutOff.all[rng.below(CutOff.all.size)])
    5 => @sign_in_again(who, rng.below(2) == 0)
    6..=8 => @confirm(who, recent)
    9..=11 => @reject(recent)
    12..=13 => @reopen(@filings.find_last_where(filing => filing.status == "rejected") else recent)
    else => @approve(recent)
  }
}

type Seed = u8 where it < 16

test "a filing is held from its surveyor's last cut-off until they confirm it" (seed: Seed) {
  set_time_limit(120s)
  with_server(() => {
    rita = signed_in("rita")
    surveyors = ["sam", "una"].map(name => {
      tablet = new_surveyor(rita, name)
      Surveyor { name, id: office.account_id(name), tablet }
    })

    var rng = random.new(seed)
    var model = Model { rita, surveyors, parent: new_parcel(rita, office.square) }
    for _ in 0..54 {
      model.take_step(edit rng)
      expect standings_in(rita.get("/filings"))
        == model.filings.map(filing => "{filing.status} {model.is_held(filing)}")
    }
  })
}
