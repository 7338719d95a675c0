// The helpers that scenes share. One that serves a single subject is beside its tests.
import json
import time { Date }
import zone
import server/scenarios { Reply, TestClient, as_user, kill, start, wait }
import /src/calendar
import /src/main { admin_token, with_server }

// ## Days

pub fn skip_days(days: Int) {
  kill()
  wait(24h * days)
  start([])
}

// `with_server` starts a scene on Monday 2027-03-01. These start it later, and set nothing up.
pub fn on_saturday(scene: fn()) { after_days(5, scene) }
pub fn on_sunday(scene: fn()) { after_days(6, scene) }

pub fn after_days(days: Int, scene: fn()) {
  with_server(() => {
    skip_days(days)
    scene()
  })
}

// These three go by the scene's clock, so they follow any days that it has skipped.
pub fn today() -> Text { in_days(0) }
pub fn days_ago(days: Int) -> Text { in_days(-days) }
pub fn in_days(days: Int) -> Text { "{calendar.after(lab_today(), days)}" }

fn days_until(day: json.Node) -> Int { time.days_between(lab_today(), day.decode<Date>()) }

pub fn lab_today() -> Date { zone.Zone.new_utc().to_local(Clock.now()).date }

// ## Callers

pub fn with_token(name: Str, token: Str) -> TestClient {
  as_user(name).with_header("authorization", "Bearer {token}")
}

pub fn keeper() -> TestClient { with_token("admin", admin_token) }

pub fn add_researcher(name: Str) -> TestClient {
  body = json.object().put("name", name).put("role", "researcher").finish()
  id = keeper().post("/accounts", body).int_at("id")
  with_token(name, keeper().post("/accounts/{id}/token", "").text_at("token"))
}

// ## Recording

pub fn add_incubator(name: Str, celsius: Int, capacity: Int = 10) -> Int {
  body = json.object().put("name", name).put("celsius", celsius).put("capacity", capacity)
  keeper().post("/incubators", body.finish()).int_at("id")
}

// At 25 °C the usual one spreads a tray evenly over four days.
pub fn set_spread(degree_days: F64 = 28.5) {
  body = json.object().object("growth", json.object().put("spread_degree_days", degree_days))
  expect keeper().patch("/colony", body.finish()).status() == 200
}

// Adds a batch, and returns it as it's shown. `field` is "eggs", "larvae" or "pupae".
pub fn enter(field: Str, count: Int, day: Str, incubator_id: Int = 1) -> Reply {
  body = json.object().put(field, count).put("day", day).put("incubator_id", incubator_id)
  batch = keeper().post("/batches", body.finish())
  expect batch.status() == 201
  batch
}

pub fn tray_of(new_batch: Reply) -> Int { new_batch.int_at("trays.0.id") }

pub fn move(tray_id: Int, incubator_id: Int, day: Str) -> Reply {
  body = json.object().put("incubator_id", incubator_id).put("day", day)
  keeper().post("/trays/{tray_id}/moves", body.finish())
}

// Posts to one of a tray's routes, such as "deaths".
pub fn record(tray_id: Int, what: Str, body: Str) -> Reply {
  keeper().post("/trays/{tray_id}/{what}", body)
}

fn record_count(tray_id: Int, what: Str, count: Int, day: Str) {
  body = json.object().put("count", count).put("day", day)
  expect record(tray_id, what, body.finish()).status() == 201
}

pub fn emerge(tray_id: Int, count: Int, day: Str) {
  record_count(tray_id, "emergences", count, day)
}

pub fn split(tray_id: Int, count: Int, day: Str) { record_count(tray_id, "splits", count, day) }

// Has all that are still developing in a batch emerge.
pub fn finish_batch(batch_id: Int) {
  for tray in json.parse(keeper().get("/batches/{batch_id}").body).at("trays").items() {
    count = tray.at("developing").int()
    if count == 0 { continue }

    body = json.object().put("count", count).finish()
    expect record(tray.at("id").int(), "emergences", body).status() == 201
  }
}

pub fn correct(field: Str, count: Int, batch_id: Int = 1) -> Reply {
  keeper().patch("/batches/{batch_id}", json.object().put(field, count).finish())
}

const usual_ages: (Int, Int) = (2, 4)

pub fn try_booking(
  client: TestClient,
  moths: Int,
  day: Str,
  ages: (Int, Int) = usual_ages,
) -> Reply {
  range = json.object().put("min_age", ages.0).put("max_age", ages.1)
  body = json.object().put("title", "Plume tracking").put("day", day).put("moths", moths)
  client.post("/experiments", body.object("ages", range).finish())
}

// The keeper makes this booking, and it has to be accepted.
pub fn book(moths: Int, day: Str, ages: (Int, Int) = usual_ages) {
  expect try_booking(keeper(), moths, day, ages).status() == 201
}

// Flies adults that emerged in tray 1 on 2027-02-26, which are 3 days old as a scene starts.
pub fn fly(count: Int, experiment_id: Int = 1) -> Reply {
  body = json.object().put("experiment_id", experiment_id).put("count", count)
  record(1, "flights", body.put("emerged_on", "2027-02-26").finish())
}

// ## Reading batches

// Returns how many of a batch are living, used, dead and transferred.
pub fn counts(batch_id: Int) -> List<Int> {
  batch = keeper().get("/batches/{batch_id}")
  ["living", "used", "dead", "transferred"].map(field => batch.int_at(field))
}

pub fn whole_estimate(batch_id: Int, tray: Int = 0) -> Text {
  keeper().get("/batches/{batch_id}").json_at("trays.{tray}.estimate")
}

// Leaves out an estimate's last field, which goes by survival as well as development.
pub fn without_emergence(whole: Str) -> Text { whole.cut_text(`,"emergence":`).0 + "\}" }

pub fn estimate(batch_id: Int, tray: Int = 0) -> Text {
  without_emergence(whole_estimate(batch_id, tray))
}

// Returns each tray's estimate, if it has one.
pub fn estimates(batch_id: Int) -> List<Text?> {
  batch = json.parse(keeper().get("/batches/{batch_id}").body)
  batch.at("trays").items().map(tray => {
    if tray.at("developing").int() > 0 { tray.at("estimate").json() } else { none }
  })
}

// Returns a tray's moths, with the days until they emerge.
pub fn emergence(batch_id: Int, tray: Int = 0) -> List<(Int, Int)> {
  shown = json.parse(whole_estimate(batch_id, tray))
  shown.at("emergence").items().map(due => (days_until(due.at("day")), due.at("moths").int()))
}

// ## Reading what has been learned

// Returns the learned rates for eggs, larvae and pupae.
pub fn stage_rates() -> List<Text> {
  learned = keeper().get("/survival")
  ["egg", "larva", "pupa"].map(stage => learned.json_at("rates.{stage}"))
}

// Returns the survivors and the deaths that have been learned from, for each stage in turn.
pub fn outcomes() -> List<Int> {
  learned = keeper().get("/survival")
  ["egg", "larva", "pupa", "adult_days"].flat_map(stage => {
    ["survived", "died"].map(outcome => learned.int_at("evidence.{stage}.{outcome}"))
  })
}

// ## Reading the plan

pub fn plan() -> Reply { keeper().get("/plan") }

// Returns a booking's `assigned`, `from_moves` and `short`.
pub fn provided(experiment: Int = 0) -> List<Int> {
  planned = plan()
  ["assigned", "from_moves", "short"].map(field => {
    planned.int_at("experiments.{experiment}.{field}")
  })
}

// Returns a demand's `to_set_aside` and its `short`.
pub fn set_aside_and_short(demand: Str) -> (Int, Int) {
  planned = plan()
  (planned.int_at("{demand}.to_set_aside"), planned.int_at("{demand}.short"))
}

// Returns the moths that are assigned to the first experiment, with the days until they emerge.
pub fn assigned_days() -> List<(Int, Int)> {
  planned = json.parse(plan().body)
  shares = planned.at("experiments").item(0).at("trays").items()
  shares.map(share => (days_until(share.at("emerge_on")), share.at("moths").int()))
}

// Returns how many moths the plan counts on that haven't emerged yet.
pub fn moths_forecast() -> Int {
  planned = json.parse(plan().body)
  var moths = 0
  for list in ["breeders", "experiments"] {
    for demand in planned.at(list).items() {
      for share in demand.at("trays").items() {
        if share.at("is_forecast").bool() { moths += share.at("moths").int() }
      }
    }
  }

  moths
}

// Returns each of the plan's moves as its tray, its count and the days until it's due. All have to
// be splits into incubator 2.
pub fn splits_into_b() -> List<(Int, Int, Int)> {
  json.parse(plan().body).at("moves").items().map(move => {
    expect move.at("is_split").bool() and move.at("to_incubator_id").int() == 2
    (move.at("tray_id").int(), move.at("count").int(), days_until(move.at("emerge_on")))
  })
}

// ## Following the plan

// Makes the plan's moves, and starts today's eggs in incubator 1.
pub fn follow_plan() {
  planned = json.parse(plan().body)
  for suggested in planned.at("moves").items() {
    var body = json.object().put("incubator_id", suggested.at("to_incubator_id").int())
    is_split = suggested.at("is_split").bool()
    if is_split { body = body.put("count", suggested.at("count").int()) }
    what = if is_split { "splits" } else { "moves" }
    expect record(suggested.at("tray_id").int(), what, body.finish()).status() <= 201
  }

  today = planned.at("today").text()
  for due in planned.at("eggs_to_start").item(0).at("days").items() {
    if due.at("day").text() == today { _ = enter("eggs", due.at("eggs").int(), today) }
  }
}

// Takes the moths that the plan lists for one demand, if they've emerged and are old enough.
pub fn take_moths(today: Date, planned: json.Node, min_age: Int, experiment_id: Int?) {
  var wanted = planned.at("wanted").int()
  for share in planned.at("trays").items() {
    emerged_on = share.at("emerge_on").decode<Date>()
    count = min(share.at("moths").int(), wanted)
    if count == 0 or time.days_between(emerged_on, today) < min_age { continue }

    body = json.object().put("count", count).put("emerged_on", "{emerged_on}")
    tray = share.at("tray_id").int()
    reply = match experiment_id {
      some(id) => record(tray, "flights", body.put("experiment_id", id).finish())
      none => record(tray, "breeders", body.finish())
    }

    expect reply.status() == 201
    wanted -= count
  }
}

// ## Types for generated tests

pub type Handful = Int where 1 <= it <= 12
pub type DaysAgo = Int where 0 <= it <= 5
pub type EarlyStage = egg | larva | pupa
