// These tests run the real server beside an empty database, on a simulated network and clock. Each
// scene starts on Monday 2027-03-01.
import json
import keys { FakeKeys }
import server/db { Schema }
import server/scenarios { Reply, TestClient, anonymous, as_user }
import server/test_db

with scenarios

const admin_token: Str = "the admin's token for tests"

// The test database accepts any client, so its password is empty.
with Keys, KeyChecks =
  FakeKeys.with_keys([("DATABASE_URL", "".bytes), ("ADMIN_TOKEN", admin_token.bytes)])

fn with_server(scene: fn()) { test_db.run(main, database.Migrations.steps, scene) }

fn with_token(name: Str, token: Str) -> TestClient {
  as_user(name).with_header("authorization", "Bearer {token}")
}

fn keeper() -> TestClient { with_token("admin", admin_token) }

fn add_researcher(name: Str) -> TestClient {
  body = json.object().put("name", name).put("role", "researcher").finish()
  id = keeper().post("/accounts", body).int_at("id")
  with_token(name, keeper().post("/accounts/{id}/token", "").text_at("token"))
}

// ## Accounts

test "only keepers hand out tokens, and a new token ends the last one" {
  with_server(() => {
    ann = add_researcher("ann")
    expect anonymous().post("/accounts/2/token", "").status() == 401
    expect ann.post("/accounts/2/token", "").status() == 403
    expect keeper().post("/accounts/2/token", "").status() == 201
    expect ann.post("/accounts/2/token", "").status() == 401
  })
}

// ## Incubators

fn add_incubator(name: Str, celsius: Int, capacity: Int = 10) -> Int {
  body = json.object().put("name", name).put("celsius", celsius).put("capacity", capacity)
  keeper().post("/incubators", body.finish()).int_at("id")
}

test "a keeper adds an incubator, under a name of its own" {
  with_server(() => {
    body = `{"name":"A","capacity":4,"celsius":25}`
    expect add_researcher("ann").post("/incubators", body).status() == 403
    expect keeper().post("/incubators", body).int_at("capacity") == 4
    expect keeper().post("/incubators", body).text_at("code") == "name_taken"
    expect keeper().post("/incubators", `{"name":"B","capacity":-1,"celsius":25}`).status() == 400
  })
}

test "an incubator can be resized, but not given another's name" {
  with_server(() => {
    _ = (add_incubator("A", 25), add_incubator("B", 20))
    changed = keeper().patch("/incubators/1", `{"capacity":0}`)
    expect changed.body == `{"id":1,"name":"A","capacity":0,"celsius":25.0}`
    expect keeper().patch("/incubators/1", `{"name":"B"}`).status() == 409
    expect keeper().patch("/incubators/3", `{"name":"C"}`).status() == 404
  })
}

test "an incubator is at its latest day's temperature, and a day's reading can be corrected" {
  with_server(() => {
    path = "/incubators/{add_incubator("A", 25)}/temperatures"
    expect keeper().post(path, `{"celsius":26.5}`).status() == 201
    expect keeper().post(path, `{"celsius":18,"day":"2027-02-20"}`).status() == 201
    expect keeper().post(path, `{"celsius":18,"day":"2027-03-02"}`).status() == 400
    expect keeper().post(path, `{"celsius":250}`).status() == 400

    expect keeper().get("/incubators").json_at("items.0.celsius") == "26.5"
    expect keeper().get(path).json_at("items")
      == `[{"day":"2027-03-01","celsius":26.5},{"day":"2027-02-20","celsius":18.0}]`
  })
}

test "the day is that of the lab's time zone" {
  test_db.run(main, database.Migrations.steps, settings: ["TZ=HST10"], () => {
    path = "/incubators/{add_incubator("A", 25)}/temperatures"
    expect keeper().get(path).text_at("items.0.day") == "2027-02-28"
  })
}
