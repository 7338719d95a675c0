// These tests run the real server beside an empty database, on a simulated network and clock. Each
// scene starts on Monday 2027-03-01.
import json
import keys { FakeKeys }
import server/db { Schema }
import server/scenarios { Reply, TestClient, anonymous, as_user }
import server/test_db

with scenarios

const admin_token: Str = "the admin's token for tests"

// The test database accepts any client, so its password is empty.
with Keys, KeyChecks =
  FakeKeys.with_keys([("DATABASE_URL", "".bytes), ("ADMIN_TOKEN", admin_token.bytes)])

fn with_server(scene: fn()) { test_db.run(main, database.Migrations.steps, scene) }

fn with_token(name: Str, token: Str) -> TestClient {
  as_user(name).with_header("authorization", "Bearer {token}")
}

fn keeper() -> TestClient { with_token("admin", admin_token) }

fn add_researcher(name: Str) -> TestClient {
  body = json.object().put("name", name).put("role", "researcher").finish()
  id = keeper().post("/accounts", body).int_at("id")
  with_token(name, keeper().post("/accounts/{id}/token", "").text_at("token"))
}

// ## Accounts

test "only keepers hand out tokens, and a new token ends the last one" {
  with_server(() => {
    ann = add_researcher("ann")
    expect anonymous().post("/accounts/2/token", "").status() == 401
    expect ann.post("/accounts/2/token", "").status() == 403
    expect keeper().post("/accounts/2/token", "").status() == 201
    expect ann.post("/accounts/2/token", "").status() == 401
  })
}

// ## Incubators

test "a keeper adds an incubator, under a name of its own" {
  with_server(() => {
    body = `{"name":"A","capacity":4}`
    expect add_researcher("ann").post("/incubators", body).status() == 403
    expect keeper().post("/incubators", body).int_at("capacity") == 4
    expect keeper().post("/incubators", body).text_at("code") == "name_taken"
    expect keeper().post("/incubators", `{"name":"B","capacity":-1}`).status() == 400
  })
}
