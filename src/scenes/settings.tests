// Scenes about accounts, incubators and the colony's settings.
import server/scenarios { anonymous }
import /src/main { with_server }
import ./helpers { add_incubator, add_researcher, keeper, on_saturday, with_token }

with main

// ## Accounts

test "only keepers hand out tokens, and a new token ends the last one" {
  with_server(() => {
    ann = add_researcher("ann")
    expect anonymous().post("/accounts/2/token", "").status() == 401
    expect ann.post("/accounts/2/token", "").status() == 403
    expect keeper().post("/accounts/2/token", "").status() == 201
    expect ann.post("/accounts/2/token", "").status() == 401
  })
}

test "a repeated request for a token gives a new one, even with the same key" {
  on_saturday(() => {
    _ = keeper().post("/accounts", `{"name":"ann","role":"researcher"}`)
    client = keeper().with_header("idempotency-key", "k")
    (first, second) = (client.post("/accounts/2/token", ""), client.post("/accounts/2/token", ""))
    expect first.status() == 201 and second.status() == 201
    expect with_token("ann", first.text_at("token")).get("/colony").status() == 401
    expect with_token("ann", second.text_at("token")).get("/colony").status() == 200
  })
}

// ## Incubators

test "a keeper adds an incubator, under a name of its own" {
  with_server(() => {
    body = `{"name":"A","capacity":4,"celsius":25}`
    expect add_researcher("ann").post("/incubators", body).status() == 403
    expect keeper().post("/incubators", body).int_at("capacity") == 4
    expect keeper().post("/incubators", body).text_at("code") == "name_taken"
    expect keeper().post("/incubators", `{"name":"B","capacity":-1,"celsius":25}`).status() == 400
  })
}

test "an incubator can be resized, but not given another's name" {
  with_server(() => {
    _ = (add_incubator("A", 25), add_incubator("B", 20))
    changed = keeper().patch("/incubators/1", `{"capacity":0}`)
    expect changed.body == `{"id":1,"name":"A","capacity":0,"celsius":25.0,"first_celsius":25.0}`
    expect keeper().patch("/incubators/1", `{"name":"B"}`).status() == 409
    expect keeper().patch("/incubators/3", `{"name":"C"}`).status() == 404
  })
}

test "an incubator is at its latest day's temperature, and a day's reading can be corrected" {
  with_server(() => {
    path = "/incubators/{add_incubator("A", 25)}/temperatures"
    expect keeper().post(path, `{"celsius":26.5}`).status() == 201
    expect keeper().post(path, `{"celsius":18,"day":"2027-02-20"}`).status() == 201
    expect keeper().post(path, `{"celsius":18,"day":"2027-03-02"}`).status() == 400
    expect keeper().post(path, `{"celsius":250}`).status() == 400

    expect keeper().get("/incubators").json_at("items.0.celsius") == "26.5"
    expect keeper().get(path).json_at("items")
      == `[{"day":"2027-03-01","celsius":26.5},{"day":"2027-02-20","celsius":18.0}]`
  })
}

// ## The colony's settings

test "a keeper changes some settings, and they have to make sense together" {
  with_server(() => {
    expect keeper().patch("/colony", `{"limits":{"max_celsius":28.5}}`).status() == 200
    for body in [
      `{"limits":{"max_celsius":24}}`,
      `{"growth":{"base_celsius":24.5}}`,
      `{"growth":{"peak_celsius":9}}`,
      `{"breeder_ages":{"min_age":6}}`,
      `{"guessed_survival":{"egg":0}}`,
      `{"breeders_per_week":0}`,
    ] {
      expect keeper().patch("/colony", body).status() == 400
    }

    expect keeper().get("/colony").json_at("limits") == `{"min_celsius":18.0,"max_celsius":28.5}`
  })
}
