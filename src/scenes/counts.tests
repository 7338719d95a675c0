// Scenes about batches, their trays, and the entries that change their counts.
import json
import tasks
import /src/main { with_server }
import ./helpers {
  Handful, add_incubator, add_researcher, book, correct, counts, days_ago, enter, keeper, move,
  on_saturday, record, today, tray_of,
}

with main

// ## Batches and trays

test "collected eggs start a batch in one tray" {
  with_server(() => {
    _ = enter("eggs", 100, today(), add_incubator("A", 25))
    batch = add_researcher("ann").get("/batches/1")
    expect batch.int_at("living") == 100 and batch.int_at("trays.0.developing") == 100
    expect keeper().get("/batches/2").status() == 404

    expect keeper().post("/batches", `{"eggs":0,"incubator_id":1}`).status() == 400
    expect keeper().post("/batches", `{"eggs":5,"incubator_id":2}`).status() == 404
    expect keeper().get("/batches").json_at("items")
      == `[{"id":1,"collected_on":"2027-03-01","eggs":100,"living":100}]`
  })
}

test "batches are listed a hundred at a time, newest first" {
  on_saturday(() => {
    _ = add_incubator("A", 25, capacity: 20)
    for _ in 0..101 { _ = enter("eggs", 10, today()) }

    first = json.parse(keeper().get("/batches").body)
    expect first.at("items").items().map(batch => batch.at("id").int())
      == List.filled_by(100, at => 101 - at)

    rest = json.parse(keeper().get("/batches?after={first.at("next").text()}").body)
    expect rest.at("items").items().map(batch => batch.at("id").int()) == [1]
    expect rest.at("next").opt_text() is none
  })
}

test "a tray is where its latest move put it, whatever order the moves are recorded in" {
  with_server(() => {
    (a, b, c) = (add_incubator("A", 25), add_incubator("B", 20), add_incubator("C", 28))
    tray = tray_of(enter("eggs", 100, "2027-02-20", a))
    expect move(tray, b, "2027-02-25").int_at("incubator_id") == b
    expect move(tray, c, "2027-02-22").int_at("incubator_id") == b
    expect move(tray, c, "2027-02-25").int_at("incubator_id") == c
    expect move(tray, a, "2027-02-19").text_at("code") == "too_early"
    expect move(tray, a, "2027-03-02").text_at("code") == "in_the_future"
  })
}

test "keepers who enter batches at once are each shown their own" {
  with_server(() => {
    _ = add_incubator("A", 25)
    moths = tasks.map_index(8, at => {
      enter("pupae", (at + 1) * 100, days_ago(10)).int_at("trays.0.estimate.emergence.0.moths")
    })

    expect moths == List.filled_by(8, at => (at + 1) * 81)
  })
}

// ## Entries

test "a batch accounts for every egg" {
  with_server(() => {
    tray = tray_of(enter("eggs", 100, "2027-01-15", add_incubator("A", 25)))
    _ = record(tray, "deaths", `{"count":10,"stage":"egg"}`)
    _ = record(tray, "transfers", `{"count":20,"stage":"larva"}`)
    _ = record(tray, "emergences", `{"count":30}`)
    _ = record(tray, "emergences", `{"count":15,"day":"2027-02-27"}`)
    _ = record(tray, "deaths", `{"count":1,"stage":"adult","emerged_on":"2027-03-01"}`)
    _ = record(tray, "breeders", `{"count":12,"emerged_on":"2027-02-27"}`)

    expect counts(1) == [57, 12, 11, 20]
    batch = keeper().get("/batches/1")
    expect batch.int_at("trays.0.developing") == 25
    expect batch.json_at("trays.0.adults")
      == `[{"emerged_on":"2027-02-27","count":3},{"emerged_on":"2027-03-01","count":29}]`
  })
}

test "a record of insects that aren't there is refused" {
  with_server(() => {
    tray = tray_of(enter("eggs", 10, "2027-01-15", add_incubator("A", 25)))
    _ = record(tray, "emergences", `{"count":4,"day":"2027-02-27"}`)

    for (what, body, status) in [
      ("deaths", `{"count":7,"stage":"pupa"}`, 409),
      ("emergences", `{"count":7}`, 409),
      ("breeders", `{"count":5,"emerged_on":"2027-02-27"}`, 409),
      ("breeders", `{"count":1,"emerged_on":"2027-02-28"}`, 409),
      ("breeders", `{"count":1,"emerged_on":"2027-02-27","day":"2027-02-26"}`, 409),
      ("deaths", `{"count":1,"stage":"adult"}`, 400),
      ("deaths", `{"count":1,"stage":"pupa","emerged_on":"2027-02-27"}`, 400),
      ("deaths", `{"count":-1,"stage":"pupa"}`, 400),
    ] {
      expect record(tray, what, body).status() == status
    }

    expect counts(1) == [10, 0, 0, 0]
  })
}

test "a split shares a batch between trays, and a refused one leaves no tray behind" {
  with_server(() => {
    (a, b) = (add_incubator("A", 25), add_incubator("B", 20))
    tray = tray_of(enter("eggs", 100, "2027-02-20", a))
    _ = move(tray, b, "2027-02-25")
    expect record(tray, "splits", `{"count":30,"day":"2027-02-22"}`).int_at("new_tray_id") == 2
    expect record(tray, "splits", `{"count":71}`).text_at("code") == "too_few"

    batch = keeper().get("/batches/1")
    expect counts(1) == [100, 0, 0, 0] and batch.int_at("trays.size") == 2
    expect batch.int_at("trays.0.developing") == 70 and batch.int_at("trays.0.incubator_id") == b
    expect batch.int_at("trays.1.developing") == 30 and batch.int_at("trays.1.incubator_id") == a
  })
}

test "a split on the day of a move stays in the new incubator" {
  with_server(() => {
    (a, b) = (add_incubator("A", 25), add_incubator("B", 20))
    tray = tray_of(enter("eggs", 100, "2027-02-20", a))
    _ = (move(tray, b, "2027-03-01"), record(tray, "splits", `{"count":30}`))
    expect keeper().get("/batches/1").int_at("trays.1.incubator_id") == b
  })
}

test "mistakes are undone, unless later entries depend on them" {
  with_server(() => {
    tray = tray_of(enter("eggs", 100, "2027-01-15", add_incubator("A", 25)))
    _ = record(tray, "emergences", `{"count":30}`)
    _ = record(tray, "splits", `{"count":20,"emerged_on":"2027-03-01"}`)
    _ = record(2, "deaths", `{"count":15,"stage":"adult","emerged_on":"2027-03-01"}`)
    expect keeper().get("/batches/1/entries").int_at("items.size") == 3

    expect keeper().delete("/entries/1").text_at("code") == "too_few"
    expect keeper().delete("/entries/2").text_at("code") == "too_few"
    expect keeper().delete("/batches/1").text_at("code") == "has_entries"
    for id in [3, 2, 1] { expect keeper().delete("/entries/{id}").status() == 204 }
    expect keeper().delete("/entries/1").status() == 404
    expect keeper().get("/batches/1").int_at("trays.0.developing") == 100

    expect keeper().delete("/batches/1").status() == 204
    expect keeper().get("/batches/1").status() == 404
  })
}

test "keepers who record at once can't take the same insects" {
  with_server(() => {
    tray = tray_of(enter("eggs", 10, today(), add_incubator("A", 25)))
    statuses = tasks.map_index(4, _ => record(tray, "deaths", `{"count":4,"stage":"egg"}`).status())
    expect statuses.sorted() == [201, 201, 409, 409]
    expect counts(1) == [2, 0, 8, 0]
  })
}

test "a retry doesn't count deaths twice, even if a reply is lost" {
  with_server(() => {
    path = "/trays/{tray_of(enter("eggs", 10, today(), add_incubator("A", 25)))}/deaths"
    (client, body) = (keeper().with_header("idempotency-key", "k"), `{"count":4,"stage":"egg"}`)
    _ = simulate(only: [:lost_reply], () => client.post(path, body))
    expect client.post(path, body).status() == 201
    expect counts(1) == [6, 0, 4, 0]
  })
}

// ## Against a plain tally

type Happening = emergence | split | death | transfer | breeding | flight | undoing | correction

data Step { happening: Happening, tray: u8, is_adult: Bool, count: Handful }
type Steps = List<Step> where it.size <= 12

// A model's entry. A place is "used", "dead", "transferred", or a tray's pupae or adults.
data Shift { id: Int, from: Text, to: Text, count: Int }

// Returns the step's route and body, and the places that it should take insects from and to.
fn Step.request(self, tray: Int, next_tray: Int) -> (Text, Text, Text, Text) {
  is_adult = @happening is :breeding | :flight or (@is_adult and @happening != :emergence)
  stage = if is_adult { "adult" } else { "pupa" }
  var body = json.object().put("count", @count)
  if is_adult { body = body.put("emerged_on", "2027-02-26") }
  if @happening is :death | :transfer { body = body.put("stage", stage) }
  if @happening is :emergence | :split { body = body.put("day", "2027-02-26") }
  if @happening is :flight { body = body.put("experiment_id", 1) }

  (route, to): (Text, Text) = match @happening {
    :emergence => ("emergences", "adult {tray}")
    :split => ("splits", "{stage} {next_tray}")
    :death => ("deaths", "dead")
    :transfer => ("transfers", "transferred")
    :breeding => ("breeders", "used")
    :flight => ("flights", "used")
    :undoing | :correction => panic("that isn't posted")
  }

  (route, body.finish(), "{stage} {tray}", to)
}

// Returns a batch's count in each place that has any.
fn shown_counts(batch_id: Int) -> Map<Text, Int> {
  batch = json.parse(keeper().get("/batches/{batch_id}").body)
  var shown = Map<Text, Int>()
  for place in ["used", "dead", "transferred"] { shown[place] = batch.at(place).int() }
  for tray in batch.at("trays").items() {
    id = tray.at("id").int()
    shown["pupa {id}"] = tray.at("developing").int()
    for adults in tray.at("adults").items() { shown["adult {id}"] = adults.at("count").int() }
  }

  shown.retain((_, count) => count > 0)
  shown
}

test "a batch's counts agree with a plain tally, whatever is recorded, undone or corrected" (
  steps: Steps,
) {
  set_time_limit(120s)
  with_server(() => {
    var tray_ids: List<Int> = [tray_of(enter("eggs", 40, "2027-01-15", add_incubator("A", 25)))]
    var made = List<Shift>()
    _ = record(1, "emergences", `{"count":20,"day":"2027-02-26"}`)
    var model = Map<Text, Int>()
    (model["pupa 1"], model["adult 1"]) = (20, 20)

    // These moths are too old to breed, so none are reserved.
    _ = keeper().patch("/colony", `{"breeder_ages":{"min_age":0,"max_age":0}}`)
    book(100, "2027-03-01")

    var next_tray = 2, starting_count = 40
    for step in steps {
      if step.happening == :undoing {
        if made.is_empty() { continue }
        at = Int(step.tray) % made.size
        Shift { id, from, to, count } = made[at]
        is_possible = (model.get(to) else 0) >= count
        expect keeper().delete("/entries/{id}").status() == if is_possible { 204 } else { 409 }
        if is_possible {
          model.get_or_insert(to, 0) -= count
          model.get_or_insert(from, 0) += count
          made.remove(at)
        }
      } else if step.happening == :correction {
        // From 18, which is always too few, to 47.
        count = 16 + Int(step.tray) % 8 + step.count * 2
        left = model["pupa 1"] + count - starting_count
        expect correct("eggs", count).status() == if left >= 0 { 200 } else { 409 }
        if left >= 0 { (model["pupa 1"], starting_count) = (left, count) }
      } else {
        tray = tray_ids[Int(step.tray) % tray_ids.size]
        (route, body, from, to) = step.request(tray, next_tray)
        is_possible = (model.get(from) else 0) >= step.count
        reply = record(tray, route, body)
        expect reply.status() == if is_possible { 201 } else { 409 }
        if is_possible {
          model.get_or_insert(from, 0) -= step.count
          model.get_or_insert(to, 0) += step.count
          made.push(Shift { id: reply.int_at("id"), from, to, count: step.count })
          if step.happening == :split { tray_ids.push(next_tray) }
        }

        if step.happening == :split { next_tray += 1 }  // A refused split uses up an id too.
      }

      expect shown_counts(1) == model.filter((_, count) => count > 0)
      expect keeper().get("/batches").int_at("items.0.eggs") == starting_count
    }
  })
}
