import keys { FakeKeys }
import unicode
import server/scenarios { TestClient, anonymous, as_user, day, kill, start, wait }
import ./testing/office {
  new_clerk, new_surveyor, clerk_json, signed_in, password_of, surveyor_json, try_log_in, try_reset,
  with_server,
}
import ./testing/replies { fields_at }

with scenarios

// The test database accepts any client, so its password is empty.
with Keys, KeyChecks = FakeKeys.with_keys([("DATABASE_URL", "".bytes)])

test "the first registrar comes from the settings, and needs their password" {
  with_server(() => {
    expect try_log_in("rita", password_of("rita")).text_at("role") == "registrar"
    expect try_log_in("rita", "a guess").status() == 401
    expect try_log_in("nobody", password_of("rita")).status() == 401
  })
}

test "a registrar adds clerks, and a clerk adds surveyors" {
  with_server(() => {
    cleo = new_clerk("cleo")
    sam = new_surveyor(cleo, "sam")
    expect try_log_in("cleo", password_of("cleo")).text_at("role") == "clerk"
    expect try_log_in("sam", password_of("sam")).text_at("role") == "surveyor"
    expect cleo.get("/surveyors").text_at("items.0.license") == "LS-sam"

    expect cleo.post("/clerks", clerk_json("carl")).status() == 403
    expect sam.post("/surveyors", surveyor_json("sue", "LS-2")).status() == 403
    expect sam.get("/surveyors").status() == 403
    expect anonymous().post("/surveyors", surveyor_json("sue", "LS-2")).status() == 401
  })
}

test "no two surveyors share a name or a license" {
  with_server(() => {
    cleo = new_clerk("cleo")
    _ = new_surveyor(cleo, "sam")
    expect cleo.post("/surveyors", surveyor_json("Sam", "LS-2")).status() == 409
    expect cleo.post("/surveyors", surveyor_json("sue", "LS-sam")).status() == 409
    expect try_log_in("sue", password_of("sue")).status() == 401
  })
}

test "a suspended surveyor's license can't be used again in another spelling" {
  with_server(() => {
    cleo = new_clerk("cleo")
    sam = cleo.post("/surveyors", surveyor_json("sam", "LS-1")).text_at("id")
    expect cleo.put("/accounts/{sam}/suspension", "").status() == 204
    for license in ["LS-1", "ls-1", " LS-1 ", " ls-1 "] {
      expect cleo.post("/surveyors", surveyor_json("sue", license)).status() == 409
      expect try_log_in("sue", password_of("sue")).status() == 401
    }

    expect cleo.post("/surveyors", surveyor_json("sue", "LS-01")).status() == 201
    expect cleo.post("/surveyors", surveyor_json("una", "ls-2")).status() == 201
    expect fields_at(cleo.get("/surveyors"), "items", "license") == ["LS-1", "LS-01", "ls-2"]
  })
}

// No two of these are the same license.
const licenses: [Str] = [
  "Ls-1", "Ls -1", "Ls1", "Ls-1.", "Peña 7", "Pena 7", "Οδός-3", "Straße 9", "Лс-4",
]

test "licenses are the same just if they differ in case, or in spaces at either end" {
  (before, after) = each(("", ""), (" ", ""), ("", "  "), ("\t", "\n"), ("\u{a0}", "\u{3000}"))
  with_server(() => {
    cleo = new_clerk("cleo")
    for at, license in licenses {
      typed = "{before}{license}{after}"
      expect cleo.post("/surveyors", surveyor_json("first{at}", typed)).status() == 201
      expect cleo.get("/surveyors").text_at("items.{at}.license") == typed
      for again in [license[..], unicode.upper(license), unicode.lower(license), " {license} "] {
        expect cleo.post("/surveyors", surveyor_json("second{at}", again)).status() == 409
      }
    }

    expect cleo.get("/accounts").int_at("items.size") == 2 + licenses.size
  })
}

test "a surveyor needs a license that isn't blank" {
  with_server(() => {
    added = new_clerk("cleo").post("/surveyors", surveyor_json("sam", each("", " ", "\t\n")))
    expect added.status() == 400 and added.text_at("field") == "license"
  })
}

test "a license has up to 100 characters" {
  with_server(() => {
    rita = signed_in("rita")
    expect rita.post("/surveyors", surveyor_json("sam", "é".repeat(101))).status() == 400
    expect rita.post("/surveyors", surveyor_json("sam", "é".repeat(100))).status() == 201
  })
}

test "in a license, a dotted capital I is a letter of its own" {
  with_server(() => {
    rita = signed_in("rita")
    expect rita.post("/surveyors", surveyor_json("sam", "LI-1")).status() == 201
    expect rita.post("/surveyors", surveyor_json("sue", "li-1")).status() == 409
    expect rita.post("/surveyors", surveyor_json("una", "Lİ-1")).status() == 201
  })
}

test "logging out ends one sign-in, and a new password ends the rest" {
  with_server(() => {
    (first, second, third) = (new_clerk("cleo"), signed_in("cleo"), signed_in("cleo"))
    expect first.post("/logout", "").status() == 204
    expect first.get("/surveyors").status() == 401 and second.get("/surveyors").status() == 200

    change = `{"old_password": "the password of cleo", "new_password": "known only to cleo"}`
    renewed = as_user("cleo").with_login(second.post("/password", change))
    expect third.get("/surveyors").status() == 401 and renewed.get("/surveyors").status() == 200
    expect try_log_in("cleo", password_of("cleo")).status() == 401
    expect try_log_in("cleo", "known only to cleo").status() == 200
  })
}

// A surveyor is refused this route with 403, and a stranger with 401.
fn is_signed_in(client: TestClient) -> Bool { client.get("/accounts").status() != 401 }

test "a sign-in lasts 30 days, whether or not it's used" {
  with_server(() => {
    (busy, idle) = (new_surveyor(new_clerk("cleo"), "sam"), signed_in("sam"))
    wait(29 * day)
    expect is_signed_in(busy)
    wait(day - 1m)
    expect is_signed_in(busy) and is_signed_in(idle)
    wait(2m)
    expect not is_signed_in(busy) and not is_signed_in(idle) and is_signed_in(signed_in("sam"))
  })
}

test "a clerk ends all of one surveyor's sign-ins, and a restart doesn't bring them back" {
  with_server(() => {
    cleo = new_clerk("cleo")
    (stolen, spare, sue) = (new_surveyor(cleo, "sam"), signed_in("sam"), new_surveyor(cleo, "sue"))
    sessions = "/accounts/{office.account_id("sam")}/sessions"
    expect sue.delete(sessions).status() == 403 and is_signed_in(stolen)

    expect cleo.delete(sessions).status() == 204
    expect not is_signed_in(stolen) and not is_signed_in(spare)

    kill()
    start([])
    expect not is_signed_in(stolen) and is_signed_in(sue) and is_signed_in(signed_in("sam"))
    expect cleo.delete("/accounts/nobody/sessions").status() == 404
  })
}

test "a suspended surveyor can't sign in until they're reinstated" {
  with_server(() => {
    cleo = new_clerk("cleo")
    sam = new_surveyor(cleo, "sam")
    suspension = "/accounts/{office.account_id("sam")}/suspension"
    expect cleo.put(suspension, "").status() == 204
    expect not is_signed_in(sam) and try_log_in("sam", password_of("sam")).status() == 403
    expect cleo.get("/accounts").json_at("items.2.is_suspended") == "true"

    expect cleo.delete(suspension).status() == 204
    expect not is_signed_in(sam) and is_signed_in(signed_in("sam"))
  })
}

test "only a registrar can shut a clerk out" {
  with_server(() => {
    (cleo, carl) = (new_clerk("cleo"), new_clerk("carl"))
    account = "/accounts/{office.account_id("carl")}"
    expect cleo.delete("{account}/sessions").status() == 403
    expect cleo.put("{account}/suspension", "").status() == 403 and is_signed_in(carl)
    expect signed_in("rita").put("{account}/suspension", "").status() == 204
    expect not is_signed_in(carl)
  })
}

test "only a registrar resets a password, and only a surveyor's or an ordinary clerk's" {
  (by, whose) = (each("rita", "cleo", "sam"), each("rita", "cleo", "carl", "sam", "una"))
  with_server(() => {
    cleo = new_clerk("cleo")
    _ = (new_clerk("carl"), new_surveyor(cleo, "sam"), new_surveyor(cleo, "una"))
    (earlier, is_allowed) = (signed_in(whose), by == "rita" and whose != "rita")
    expect try_reset(signed_in(by), office.account_id(whose), "a new password").status()
      == if is_allowed { 204 } else { 403 }

    expect is_signed_in(earlier) != is_allowed
    expect [try_log_in(whose, password_of(whose)), try_log_in(whose, "a new password")].map(
      reply => reply.status()
    ) == if is_allowed { [401, 200] } else { [200, 401] }
  })
}

test "a reset needs an account that exists, and leaves a suspension as it is" {
  with_server(() => {
    (rita, cleo) = (signed_in("rita"), new_clerk("cleo"))
    expect try_reset(rita, "nobody", "a new password").status() == 404

    _ = new_surveyor(cleo, "sam")
    account = office.account_id("sam")
    expect cleo.put("/accounts/{account}/suspension", "").status() == 204
    expect try_reset(rita, account, "a new password").status() == 204
    expect try_log_in("sam", "a new password").status() == 403
    expect cleo.delete("/accounts/{account}/suspension").status() == 204
    expect try_log_in("sam", "a new password").status() == 200
  })
}
