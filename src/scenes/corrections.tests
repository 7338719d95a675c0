// Scenes about correcting a miscounted batch.
import json
import tasks
import server/scenarios { anonymous }
import /src/main { with_server }
import ./helpers {
  EarlyStage, add_incubator, add_researcher, book, correct, counts, days_ago, emerge, emergence,
  enter, finish_batch, fly, in_days, keeper, move, on_saturday, on_sunday, plan, provided, record,
  set_spread, stage_rates, today, tray_of,
}
import ./rounds { Part, Round, SpreadAge, TestTray, play }

with main

// Returns how many insects are developing in each of batch 1's trays.
fn developing() -> List<Int> {
  batch = json.parse(keeper().get("/batches/1").body)
  batch.at("trays").items().map(tray => tray.at("developing").int())
}

fn bodies_of(paths: [Str]) -> List<Text> { paths.map(path => keeper().get(path).body) }

test "a corrected count is shown, forecast and planned for at once" {
  on_sunday(() => {
    _ = (add_incubator("A", 25), enter("pupae", 200, days_ago(10)))
    book(100, in_days(12))
    expect provided() == [109, 0, 0]

    corrected = correct("pupae", 100)
    expect corrected.status() == 200 and corrected.body == keeper().get("/batches/1").body
    expect corrected.int_at("pupae") == 100 and corrected.int_at("living") == 100
    expect keeper().get("/batches").json_at("items")
      == `[{"id":1,"collected_on":"2027-02-25","pupae":100,"living":100}]`
    expect emergence(1) == [(10, 81)] and provided() == [35, 0, 74]
    for (week, days) in [(2, 8), (3, 15)] {
      expect plan().text_at("breeders.{week}.week_of") == in_days(days)
      expect plan().int_at("breeders.{week}.assigned") == 23
    }

    expect correct("pupae", 300).status() == 200
    expect emergence(1) == [(10, 243)] and provided() == [109, 0, 0]
  })
}

test "a correction goes to the first tray, and keeps entries that can still be undone" {
  on_sunday(() => {
    _ = (add_incubator("A", 25), enter("eggs", 200, days_ago(10)))
    _ = record(1, "splits", `{"count":50}`)
    _ = record(1, "deaths", `{"count":20,"stage":"larva"}`)
    entries = keeper().get("/batches/1/entries")
    expect entries.int_at("items.size") == 2

    expect correct("eggs", 260).status() == 200
    expect counts(1) == [240, 0, 20, 0] and developing() == [190, 50]
    expect keeper().get("/batches/1/entries").body == entries.body
    expect correct("eggs", 150).status() == 200 and developing() == [80, 50]
    expect keeper().delete("/entries/1").status() == 204 and developing() == [130, 0]
  })
}

test "a finished batch that's corrected upward is developing again, and teaches accordingly" {
  on_sunday(() => {
    _ = (add_incubator("A", 25), enter("eggs", 100, days_ago(45)))
    dead_eggs = json.object().put("count", 20).put("stage", "egg").put("day", days_ago(41))
    _ = (record(1, "deaths", dead_eggs.finish()), record(1, "emergences", `{"count":80}`))
    expect stage_rates()[0] == "0.8000" and keeper().get("/timing").int_at("adults") == 80

    expect correct("eggs", 120).status() == 200 and developing() == [20]
    expect stage_rates()[0] == "0.8285" and stage_rates()[2] == "0.9000"
    expect keeper().get("/timing").int_at("adults") == 0

    _ = record(1, "deaths", `{"count":20,"stage":"pupa"}`)
    expect stage_rates()[2] == "0.8166" and keeper().get("/timing").int_at("adults") == 80
  })
}

test "a correction shares out a split's earlier adults afresh, and can be taken back" {
  on_sunday(() => {
    _ = (add_incubator("A", 25), enter("pupae", 200, days_ago(20)))
    _ = (record(1, "emergences", `{"count":40}`), record(1, "splits", `{"count":80}`))
    expect emergence(1, 0) == [(0, 61)] and emergence(1, 1) == [(0, 61)]
    before = bodies_of(["/batches/1", "/plan"])

    expect correct("pupae", 280).status() == 200 and developing() == [160, 80]
    expect emergence(1, 0) == [(0, 124)] and emergence(1, 1) == [(0, 62)]
    expect correct("pupae", 200).status() == 200
    expect bodies_of(["/batches/1", "/plan"]) == before
  })
}

test "a correction can be repeated, and isn't an entry" {
  on_sunday(() => {
    _ = (add_incubator("A", 25), enter("larvae", 90, today()))
    for _ in 0..2 {
      corrected = correct("larvae", 900)
      expect corrected.status() == 200
      expect corrected.int_at("larvae") == 900 and corrected.int_at("living") == 900
    }

    expect keeper().get("/batches/1/entries").int_at("items.size") == 0
    expect keeper().delete("/batches/1").status() == 204
  })
}

test "a correction needs a keeper, a batch, and one possible count of its first stage" {
  on_sunday(() => {
    _ = add_incubator("A", 25)
    entered = enter("eggs", 200, today())
    for body in [
      `{}`,
      `{"eggs":0}`,
      `{"eggs":1000001}`,
      `{"eggs":2.5}`,
      `{"eggs":null}`,
      `{"pupae":210}`,
      `{"eggs":210,"larvae":210}`,
      `{"eggs":210,"eggs":220}`,
      `{"eggs":210,"incubator_id":1}`,
    ] {
      expect keeper().patch("/batches/1", body).status() == 400
    }

    expect add_researcher("ann").patch("/batches/1", `{"eggs":210}`).status() == 403
    expect anonymous().patch("/batches/1", `{"eggs":210}`).status() == 401
    expect correct("eggs", 210, batch_id: 99).status() == 404
    expect keeper().get("/batches/1").body == entered.body
  })
}

test "a correction can empty the first tray, but can't take insects that have left it" {
  on_sunday(() => {
    _ = (add_incubator("A", 25), enter("pupae", 200, days_ago(20)))
    _ = (record(1, "splits", `{"count":100}`), record(1, "emergences", `{"count":30}`))
    _ = record(1, "deaths", `{"count":20,"stage":"pupa"}`)
    before = keeper().get("/batches/1")

    refused = correct("pupae", 149)
    expect refused.status() == 409 and refused.text_at("code") == "too_few"
    expect refused.text_at("error") == "The first tray's entries already account for 150 insects."
    expect keeper().get("/batches/1").body == before.body

    expect correct("pupae", 150).status() == 200 and developing() == [0, 100]
    expect keeper().delete("/entries/1").status() == 204
    expect correct("pupae", 50).status() == 200 and developing() == [0, 0]
  })
}

test "a correction is believed after a flight that it would have stopped, and the lack shows" {
  with_server(() => {
    _ = (add_incubator("A", 25), enter("pupae", 100, days_ago(20)))
    emerge(1, 40, "2027-02-26")
    book(40, "2027-03-01")
    expect fly(40).status() == 201 and plan().int_at("breeders.0.short") == 0

    expect correct("pupae", 40).status() == 200 and counts(1) == [0, 40, 0, 0]
    expect plan().int_at("breeders.0.short") == 21
  })
}

// ## At once, and again

test "a correction and records that are made at once can't both take the same insects" {
  with_server(() => {
    tray = tray_of(enter("eggs", 10, today(), add_incubator("A", 25)))
    statuses = simulate(only: [], () => tasks.map_index(3, at => {
      if at == 1 { return correct("eggs", 5).status() }
      record(tray, "deaths", `{"count":4,"stage":"egg"}`).status()
    }))

    // The last of the three is refused, whichever it is.
    is_corrected = statuses[1] == 200
    expect statuses.sorted() == if is_corrected { [200, 201, 409] } else { [201, 201, 409] }
    expect counts(1) == if is_corrected { [1, 0, 4, 0] } else { [2, 0, 8, 0] }
  })
}

test "keepers who correct at once are each shown their own count, and one of those stays" {
  with_server(() => {
    tray = tray_of(enter("eggs", 10, today(), add_incubator("A", 25)))
    _ = record(tray, "deaths", `{"count":4,"stage":"egg"}`)
    living = tasks.map_index(4, at => correct("eggs", (at + 1) * 100).int_at("living"))
    expect living == [96, 196, 296, 396]

    batch = keeper().get("/batches/1")
    expect living.has(batch.int_at("living")) and developing() == [batch.int_at("eggs") - 4]
  })
}

test "a retry doesn't bring back a count that has since been corrected again" {
  with_server(() => {
    _ = enter("eggs", 10, today(), add_incubator("A", 25))
    client = keeper().with_header("idempotency-key", "k")
    _ = simulate(only: [:lost_reply], () => client.patch("/batches/1", `{"eggs":20}`))
    expect client.patch("/batches/1", `{"eggs":20}`).status() == 200 and developing() == [20]

    _ = correct("eggs", 30)
    expect client.patch("/batches/1", `{"eggs":20}`).status() == 200 and developing() == [30]
  })
}

// ## Against a batch that was counted right

type Miscount = Int where 1 <= it <= 400

// A batch and what happens to it. It's corrected before the round at `noticed_at`, or after all.
data Story {
  first_stage: EarlyStage,
  days_old: SpreadAge,
  has_spread: Bool,
  rounds: [Round; 3],
  transfers: [Part; 3],
  noticed_at: u8,
}

// Tells the story of batch 2 on a new service, and returns all that the service then says. Its
// entries take no more than `fewest` insects. It's corrected if it wasn't entered as `right`.
fn Story.answers(self, entered: Int, right: Int, fewest: Int) -> List<Text> {
  (field, days_before) = match @first_stage {
    :egg => ("eggs", 0)
    :larva => ("larvae", 4)
    :pupa => ("pupae", 22)
  }

  var answers = List<Text>()
  on_saturday(() => {
    if @has_spread { set_spread() }
    _ = (add_incubator("A", 25), add_incubator("B", 30), enter("eggs", 70, days_ago(30)))
    _ = enter(field, entered, days_ago(@days_old - days_before))
    _ = move(2, 2, days_ago(2))
    book(150, in_days(2), ages: (0, 5))

    first = TestTray { id: 2, developing: fewest, days_old: 5 }
    play(first, @rounds, transfers: @transfers, pause => {
      if entered != right and pause == :between_rounds(Int(@noticed_at) % (@rounds.size + 1)) {
        expect correct(field, right, batch_id: 2).status() == 200
      }
    })

    paths: List<Str> = [
      "/batches", "/batches/1", "/batches/2", "/batches/2/entries", "/survival", "/timing", "/plan",
    ]
    answers = bodies_of(paths)
    finish_batch(2)
    answers.append(bodies_of(paths))
  })

  answers
}

test "a corrected batch is answered for as if it had been entered with that count" (
  story: Story,
  wrong: Miscount,
  right: Miscount,
) {
  set_time_limit(120s)
  fewest = min(wrong, right)
  expect story.answers(wrong, right, fewest) == story.answers(right, right, fewest)
}
