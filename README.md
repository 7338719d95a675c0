# Moths Ready on the Day

An HTTP service on Postgres that follows batches of research moths through incubators and life stages. It learns their survival, estimates when each tray will emerge, reserves the colony's breeders, assigns the rest to booked flight experiments, suggests moves to warmer or cooler incubators, and says how many eggs to start each week.

## Running it
It needs Postgres 14 or later to be installed. This builds it, and serves it at http://127.0.0.1:8080 on a development database:

    stet build
    export ADMIN_TOKEN=$(openssl rand -hex 16)
    kit/bin/with-database tmp/main &

To use a database of your own, set `DATABASE_URL` and run `tmp/main`. `TZ` is the lab's time zone, `HOST` and `PORT` say where to listen, and `HOSTS` lists the names that it answers to.

`ADMIN_TOKEN` signs in the first keeper. This adds an incubator, books 30 moths for 45 days from now, asks for the plan, and records a batch of eggs:

    api() { curl -s "127.0.0.1:8080$1" -H "Authorization: Bearer $ADMIN_TOKEN" "${@:2}"; echo; }
    api /incubators --json '{"name": "A", "capacity": 12, "celsius": 25}'
    api /experiments --json '{"title": "Plume tracking", "day": "'$(date -d '45 days' +%F)'",
      "moths": 30, "ages": {"min_age": 2, "max_age": 4}}'
    api /plan
    api /batches --json '{"eggs": 150, "incubator_id": 1}'

The first settings are rough guesses for *Manduca sexta*. See them with `api /colony`, and set your own before you rely on a plan:

    api /colony -X PATCH --json '{"breeders_per_week": 30, "limits": {"max_celsius": 28}}'

## Routes
Anyone who's signed in may read everything and book experiments. A booking is changed by whoever made it, or by a keeper, and every other write is for keepers. A field marked `?` is optional, and a record's `day` is today unless it's given. A write that's repeated with the same `Idempotency-Key` header is done once. Lists give `items` and a `next` to pass as `?after=`.

| Route | Body, or what it gives |
|-|-|
| `POST /accounts` | `name`, `role` (`researcher` or `keeper`) |
| `POST /accounts/:id/token` | Gives a new bearer token, and ends the last |
| `GET`, `PATCH /colony` | Degree-days for each stage, first guesses at survival, temperature limits, breeders and the margin |
| `GET`, `POST /incubators` | `name`, `capacity` in trays, `celsius` |
| `PATCH /incubators/:id` | `name?`, `capacity?` |
| `GET`, `POST /incubators/:id/temperatures` | `celsius`, `day?` |
| `GET`, `POST /batches` | `eggs`, `incubator_id`, `day?` |
| `GET`, `DELETE /batches/:id` | Its counts, and each tray's adults, estimated stage and due day |
| `POST /trays/:id/moves` | `incubator_id`, `day?` |
| `POST /trays/:id/splits` | `count`, `emerged_on?` to take adults, `incubator_id?`, `day?` |
| `POST /trays/:id/emergences` | `count`, `day?` |
| `POST /trays/:id/deaths`, `/transfers` | `count`, `stage` (`egg`, `larva`, `pupa` or `adult`), `emerged_on` for adults, `day?` |
| `POST /trays/:id/breeders` | `count`, `emerged_on`, `day?`, for adults put in the mating cage |
| `POST /trays/:id/flights` | `count`, `emerged_on`, `experiment_id` |
| `GET /batches/:id/entries` | Its splits, emergences, deaths, transfers, breeders and flights |
| `DELETE /entries/:id` | Undoes one of those |
| `GET`, `POST /experiments` | `title`, `day`, `moths`, `ages` (`min_age` and `max_age`). The list takes `?from=DAY` |
| `GET`, `PATCH`, `DELETE /experiments/:id` | |
| `GET /survival` | The rates that have been learned, and their evidence |
| `GET /plan` | See below |
| `GET /healthz` | Needs no token |

## Splitting a tray that has begun to emerge
The adults that came out before a split are taken off both trays' forecasts, in proportion to their insects, and keep both from being overdue. **Adults count as having come out before a split if they're dated on an earlier day, or were recorded before it.** So record a day's events in the order that they happened.

## Reading a plan
- `eggs_to_start` has the eggs still to start in each of 26 weeks, and on which days. They're to be kept at the colony's `rearing_celsius`.
- `experiments` and `breeders` have an item for each booking and each week. `wanted` is the moths that it has yet to take, and `to_set_aside` adds some for adults that die while they wait. That's met by moths `assigned` from `trays`, then by a `start` of new eggs or, if it's too late for those, `from_moves`. **`short` is what will be missing even if the plan is followed.** If you make the moves and start the eggs on their days, and the insects do as forecast, no later plan shows more. NOTES.md has an open question about breeders that die while they wait.
- A `start` or a move can help by an exchange: its moths go to an earlier demand, which gives up others of the right age. So an experiment that's too late for eggs may still have a `start` today, and it's only `assigned` those moths once the eggs are recorded.
- While some week is short of breeders, experiments aren't promised the insects that may yet be moved for it, and moves and starts have some extra. `short` can then fall as the days pass.
- `moves` are to be made today, in any order. If `is_split`, split `count` insects into the other incubator, and otherwise move the tray.
- `incubators` shows how full each is and whether it's within the limits, and `overdue_trays` are those that need counting.

## What's proved, and what isn't
Proved, for every input:
- A batch's starting count equals its living insects plus those used, dead or transferred out. An entry takes exactly its count from one place to another, and is refused just if there aren't that many. Loading and saving the counts is only tested, but the database also checks the sum at every commit.
- Dividing a tray's insects, and its adults in proportion, never adds an adult to the forecast and loses at most one. Working out from the entries which adults came before each split is only tested.
- In a plan, each week's breeders are assigned exactly as many moths as if no experiment were booked.
- No moth is assigned twice, and an experiment is only assigned moths whose day of emergence gives them its ages. Each exchange or withdrawal that the planner's searches propose is checked as it's made. The days and numbers that are forecast for a tray are estimates, and those are only tested.
- Every suggested move is to a temperature within the limits, and no incubator is sent more trays than it has room for. Reading the incubators' temperatures and counting their trays is only tested.
- For a given shortfall and chance of survival, the eggs asked for are the fewest that are expected to be enough. A demand's own eggs are asked for whenever there's still time, for a day that gives moths of the right age. Working out the shortfall, starting eggs early or for an exchange, and adding extra are only tested.

Only tested:
- That each demand gets the most that it can without costing an earlier one a moth, against a slow model.
- That a flight is refused just if it would cost a breeder, including when two are recorded at once.
- That no later plan shows a demand shorter, over eight weeks in generated labs, whether the keeper follows each day's plan or only the first. In those labs the forecasts come exactly true, and adults don't die.
- That a keeper who follows the plan has the moths on the day, over generated bookings and one whole season, and that moves give what they promise.
- That a recorded split keeps the forecast and what's overdue, over generated histories with late records and undoing.
- Degree-days (against a model), learned survival, roles, retries, and the JSON that's sent.

test/large_lab.py runs the built server with 1,000 trays and 1,000 experiments. With 10,000 trays and 2,000 experiments a plan took about half a second, or under four seconds when most experiments were short.
