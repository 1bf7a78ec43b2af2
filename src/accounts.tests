import keys { FakeKeys }
import server/scenarios { anonymous, as_user }
import ./office {
  new_clerk, new_surveyor, clerk_json, signed_in, password_of, surveyor_json, try_log_in,
  with_server,
}

with scenarios

// The test database accepts any client, so its password is empty.
with Keys, KeyChecks = FakeKeys.with_keys([("DATABASE_URL", "".bytes)])

test "the first registrar comes from the settings, and needs their password" {
  with_server(() => {
    expect try_log_in("rita", password_of("rita")).text_at("role") == "registrar"
    expect try_log_in("rita", "a guess").status() == 401
    expect try_log_in("nobody", password_of("rita")).status() == 401
  })
}

test "a registrar adds clerks, and a clerk adds surveyors" {
  with_server(() => {
    cleo = new_clerk("cleo")
    sam = new_surveyor(cleo, "sam")
    expect try_log_in("cleo", password_of("cleo")).text_at("role") == "clerk"
    expect try_log_in("sam", password_of("sam")).text_at("role") == "surveyor"
    expect cleo.get("/surveyors").text_at("items.0.license") == "LS-sam"

    expect cleo.post("/clerks", clerk_json("carl")).status() == 403
    expect sam.post("/surveyors", surveyor_json("sue", "LS-2")).status() == 403
    expect sam.get("/surveyors").status() == 403
    expect anonymous().post("/surveyors", surveyor_json("sue", "LS-2")).status() == 401
  })
}

test "no two surveyors share a name or a license" {
  with_server(() => {
    cleo = new_clerk("cleo")
    _ = new_surveyor(cleo, "sam")
    expect cleo.post("/surveyors", surveyor_json("Sam", "LS-2")).status() == 409
    expect cleo.post("/surveyors", surveyor_json("sue", "LS-sam")).status() == 409
    expect try_log_in("sue", password_of("sue")).status() == 401
  })
}

test "logging out ends one sign-in, and a new password ends the rest" {
  with_server(() => {
    (first, second, third) = (new_clerk("cleo"), signed_in("cleo"), signed_in("cleo"))
    expect first.post("/logout", "").status() == 204
    expect first.get("/surveyors").status() == 401 and second.get("/surveyors").status() == 200

    change = `{"old_password": "the password of cleo", "new_password": "known only to cleo"}`
    renewed = as_user("cleo").with_login(second.post("/password", change))
    expect third.get("/surveyors").status() == 401 and renewed.get("/surveyors").status() == 200
    expect try_log_in("cleo", password_of("cleo")).status() == 401
    expect try_log_in("cleo", "known only to cleo").status() == 200
  })
}
