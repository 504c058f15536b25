// The real server beside an empty database, on a simulated network and clock. The scenes of each
// feature are beside its routes, and start from here.
import json
import keys { FakeKeys }
import sql
import server/db
import server/scenarios { TestClient, as_user }
import server/test_db
import ../database
import ../main

const admin_token: Str = "the admin's token for tests"

// The test database accepts any client, so its password is empty.
pub fn fake_keys() -> FakeKeys {
  FakeKeys.with_keys([("DATABASE_URL", "".bytes), ("ADMIN_TOKEN", admin_token.bytes)])
}

// The clock starts on 2027-03-01.
pub fn with_server(scene: fn()) { test_db.run(main.main, database.Migrations.steps, scene) }

pub fn with_token(name: Str, token: Str) -> TestClient {
  as_user(name).with_header("authorization", "Bearer {token}")
}

pub fn manager() -> TestClient { with_token("admin", admin_token) }

pub fn hire(name: Str, role: Str) -> TestClient {
  body = json.object().text("name", name).text("role", role).finish()
  id = manager().post("/accounts", body).int_at("id")
  with_token(name, manager().post("/accounts/{id}/token", "").text_at("token"))
}

// Sends statements straight to the database, as a faulty route might.
pub fn is_refused(statements: [Sql]) -> Bool {
  with db.Pool = db.new_pool(), db.Db = test_db.of_scene() {
    db.transaction(tx => for text in statements { tx.execute(db.unchecked(copy text)) }) catch e {
      expect e.code.starts_with("23")  // It broke a rule, and wasn't just mistyped.
      return true
    }
  }

  false
}

// ## Buildings and meters

pub const main_meter: Str = """
  \{"name":"Main","unit":"kWh","first_day":"2026-01-01",
   "device":\{"serial":"A1","digits":5,"start":99000}}
  """

// Adds building 1, with meter 1 in it.
pub fn add_headquarters() {
  expect manager().post("/buildings", `{"name":"HQ"}`).status() == 201
  expect manager().post("/buildings/1/meters", main_meter).status() == 201
}

// Runs a scene with building 1, its meter 1, and utilities 1 and 2.
pub fn at_headquarters(scene: fn()) {
  with_server(() => {
    add_headquarters()
    for name in [`{"name":"Power"}`, `{"name":"Rival"}`] {
      expect manager().post("/utilities", name).status() == 201
    }

    scene()
  })
}

// Adds another meter to building 1.
pub fn add_annex() {
  expect manager().post("/buildings/1/meters", main_meter.replace("Main", "Annex")).status() == 201
}

// Adds building 2, which has no meter.
pub fn add_depot() {
  expect manager().post("/buildings", `{"name":"Depot"}`).status() == 201
}

// Adds building 2 with one meter, and returns that meter's id.
pub fn add_metered_depot() -> Int {
  add_depot()
  manager().post("/buildings/2/meters", main_meter).int_at("id")
}
