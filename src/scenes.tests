// Helpers for the tests that run the real server beside an empty database, on a simulated network
// and clock. Each scene begins on 2027-03-01.
import json
import keys { FakeKeys }
import server/db { Schema }
import server/scenarios { TestClient, as_user }
import server/test_db
import ./database
import ./main

const librarian_token: Str = "the librarian's token for tests"

// The test database accepts any client, so its password is empty.
pub fn server_keys() -> FakeKeys {
  FakeKeys.with_keys([("DATABASE_URL", "".bytes), ("LIBRARIAN_TOKEN", librarian_token.bytes)])
}

pub fn with_server(scene: fn()) { test_db.run(main.main, database.Migrations.steps, scene) }

pub fn with_token(name: Str, token: Str) -> TestClient {
  as_user(name).with_header("authorization", "Bearer {token}")
}

pub fn librarian() -> TestClient { with_token("librarian", librarian_token) }

pub fn add_gardener(name: Str) -> TestClient {
  body = json.object().put("name", name).put("role", "gardener").finish()
  id = librarian().post("/accounts", body).int_at("id")
  with_token(name, librarian().post("/accounts/{id}/token", "").text_at("token"))
}
