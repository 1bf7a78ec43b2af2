// These tests run the real server beside an empty database, on a simulated network and clock.
import json
import keys { FakeKeys }
import server/db { Schema }
import server/scenarios { Reply, TestClient, anonymous, as_user }
import server/test_db

with scenarios

// The test database accepts any client, so its password is empty.
with Keys, KeyChecks = FakeKeys.with_keys([("DATABASE_URL", "".bytes)])

fn with_server(scene: fn()) {
  given = ["REGISTRAR_NAME=rita", "REGISTRAR_PASSWORD=the password of rita"]
  test_db.run(main, database.Migrations.steps, settings: given, scene)
}

fn try_log_in(name: Str, password: Str) -> Reply {
  anonymous().post("/login", json.object().put("name", name).put("password", password).finish())
}

test "the first registrar comes from the settings, and needs their password" {
  with_server(() => {
    expect try_log_in("rita", "the password of rita").text_at("role") == "registrar"
    expect try_log_in("rita", "a guess").status() == 401
    expect try_log_in("nobody", "the password of rita").status() == 401
  })
}
