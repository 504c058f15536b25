// The real server beside an empty database, on a simulated network and clock. The scenes of each
// feature are beside its routes, and start from these helpers.
import json
import keys { FakeKeys }
import server/db { Schema }
import server/scenarios { TestClient, anonymous, as_user, becomes_true, set_peer }
import server/test_db

const admin_token: Str = "the admin's token for tests"

// The test database accepts any client, so its password is empty.
pub fn fake_keys() -> FakeKeys {
  FakeKeys.with_keys([("DATABASE_URL", "".bytes), ("ADMIN_TOKEN", admin_token.bytes)])
}

with scenarios
with Keys, KeyChecks = fake_keys()

// The clock starts on 2027-03-01.
pub fn with_server(scene: fn()) { test_db.run(main, database.Migrations.steps, scene) }

fn with_token(name: Str, token: Str) -> TestClient {
  as_user(name).with_header("authorization", "Bearer {token}")
}

pub fn manager() -> TestClient { with_token("admin", admin_token) }

pub fn hire(name: Str, role: Str) -> TestClient {
  body = json.object().text("name", name).text("role", role).finish()
  id = manager().post("/accounts", body).int_at("id")
  with_token(name, manager().post("/accounts/{id}/token", "").text_at("token"))
}

test "only the manager hands out tokens, and a new token ends the last one" {
  with_server(() => {
    ann = hire("ann", "clerk")
    expect ann.get("/buildings").status() == 200 and anonymous().get("/buildings").status() == 401
    expect ann.post("/accounts/2/token", "").status() == 403
    expect manager().post("/accounts/2/token", "").status() == 201
    expect ann.get("/buildings").status() == 401
  })
}

test "the manager shuts out someone who has left" {
  with_server(() => {
    ann = hire("ann", "clerk")
    expect manager().get("/accounts").json_at("items.1") == `{"id":2,"name":"ann","role":"clerk"}`
    expect manager().delete("/accounts/2/token").status() == 204
    expect ann.get("/buildings").status() == 401
  })
}

test "without its database the server lets nobody in, and then carries on" {
  with_server(() => {
    ann = hire("ann", "clerk")
    set_peer("sql", :down)
    expect ann.get("/buildings").status() == 503 and manager().get("/buildings").status() == 503
    expect anonymous().get("/healthz").status() == 200

    set_peer("sql", :ok)
    expect becomes_true(1m, () => ann.get("/buildings").status() == 200)
  })
}
