# Moths Ready on the Day

An HTTP service on Postgres that follows batches of research moths through incubators and life stages. It learns their survival and timing, estimates how many will emerge from each tray on each day, reserves the colony's breeders, assigns the rest to booked flight experiments, suggests moves to warmer or cooler incubators, and says how many eggs to start each week.

## Running it
It needs Postgres 14 or later to be installed. This builds it, and serves it at http://127.0.0.1:8080 on a development database:

    stet build
    export ADMIN_TOKEN=$(openssl rand -hex 16)
    kit/bin/with-database tmp/main &

To use a database of your own, set `DATABASE_URL` and run `tmp/main`. `TZ` is the lab's time zone, `HOST` and `PORT` say where to listen, and `HOSTS` lists the names that it answers to.

`ADMIN_TOKEN` signs in the first keeper. This adds an incubator, books 30 moths for 45 days from now, asks for the plan, and records a batch of eggs:

    api() { curl -s "127.0.0.1:8080$1" -H "Authorization: Bearer $ADMIN_TOKEN" "${@:2}"; echo; }
    api /incubators --json '{"name": "A", "capacity": 12, "celsius": 25}'
    api /experiments --json '{"title": "Plume tracking", "day": "'$(date -d '45 days' +%F)'",
      "moths": 30, "ages": {"min_age": 2, "max_age": 4}}'
    api /plan
    api /batches --json '{"eggs": 150, "incubator_id": 1}'

To enter insects that you already have, give `larvae` or `pupae` in place of `eggs`, and the day that they hatched or pupated, as near as you know. Such a batch only teaches the survival of later stages. Enter adults as pupae, and then record their emergence.

    api /batches --json '{"pupae": 200, "incubator_id": 1, "day": "'$(date -d '10 days ago' +%F)'"}'

If you miscounted a batch, give the right count, in the field that it began with. The difference goes to its first tray, and its entries stay as they are. To take a correction back, correct it again.

    api /batches/1 -X PATCH --json '{"eggs": 180}'

The temperature that an incubator is added with covers all the days before its earliest reading, and no reading changes that. If it was really warmer or cooler then, correct it. An incubator from before there was a `first_celsius` has that of its earliest reading.

    api /incubators/1 -X PATCH --json '{"first_celsius": 22}'

The first settings are rough guesses for *Manduca sexta*. See them with `api /colony`, and set your own before you rely on a plan:

    api /colony -X PATCH --json '{"breeders_per_week": 30, "limits": {"max_celsius": 28}}'

At first a whole tray is forecast to emerge on one day. If yours take several, guess how many degree-days an adult may be early or late by. Batches of eggs then correct that guess, once you've recorded every insect in them as emerged, dead or transferred.

    api /colony -X PATCH --json '{"growth": {"spread_degree_days": 45}}'
    api /timing

## Routes
Anyone who's signed in may read everything and book experiments. A booking is changed by whoever made it, or by a keeper, and every other write is for keepers. A field marked `?` is optional, and a record's `day` is today unless it's given. A write that's repeated with the same `Idempotency-Key` header is done once. Lists give `items` and a `next` to pass as `?after=`.

| Route | Body, or what it gives |
|-|-|
| `POST /accounts` | `name`, `role` (`researcher` or `keeper`) |
| `POST /accounts/:id/token` | Gives a new bearer token, and ends the last |
| `GET`, `PATCH /colony` | Degree-days for each stage and their spread, first guesses at survival, temperature limits, breeders and the margin |
| `GET`, `POST /incubators` | `name`, `capacity` in trays, `celsius`. It's shown with its latest `celsius`, and with the one that it was added with as `first_celsius` |
| `PATCH /incubators/:id` | `name?`, `capacity?`, `first_celsius?` |
| `GET`, `POST /incubators/:id/temperatures` | `celsius`, `day?` |
| `GET`, `POST /batches` | One of `eggs`, `larvae` and `pupae`, `incubator_id`, `day?`. The batch is shown with that field, and its day as `collected_on` |
| `GET`, `DELETE /batches/:id` | Its counts, and each tray's adults and `estimate`: its stage, its due day, and an `emergence` that lists each `day` with its `moths` |
| `PATCH /batches/:id` | The right starting count, as the one of `eggs`, `larvae` and `pupae` that it began with, such as `{"eggs": 180}`. Gives the batch. A count that would leave its first tray with fewer than 0 developing gets 409 `too_few` |
| `POST /trays/:id/moves` | `incubator_id`, `day?` |
| `POST /trays/:id/splits` | `count`, `emerged_on?` to take adults, `incubator_id?`, `day?` |
| `POST /trays/:id/emergences` | `count`, `day?` |
| `POST /trays/:id/deaths`, `/transfers` | `count`, `stage` (`egg`, `larva`, `pupa` or `adult`), `emerged_on` for adults, `day?`. A stage before the batch's first gets 409 `before_first_stage` |
| `POST /trays/:id/breeders` | `count`, `emerged_on`, `day?`, for adults put in the mating cage |
| `POST /trays/:id/flights` | `count`, `emerged_on`, `experiment_id` |
| `GET /batches/:id/entries` | Its splits, emergences, deaths, transfers, breeders and flights |
| `DELETE /entries/:id` | Undoes one of those |
| `GET`, `POST /experiments` | `title`, `day`, `moths`, `ages` (`min_age` and `max_age`). The list takes `?from=DAY` |
| `GET`, `PATCH`, `DELETE /experiments/:id` | |
| `GET /survival` | The rates that have been learned, and their evidence |
| `GET /timing` | The `degree_days` that each twentieth of a tray needs to emerge, and how many `adults` they were learned from |
| `GET /plan` | See below |
| `GET /healthz` | Needs no token |

## Splitting a tray that has begun to emerge
The adults that came out before a split are taken off both trays' forecasts, in proportion to their insects, and keep both from being overdue. **Adults count as having come out before a split if they're dated on an earlier day, or were recorded before it.** No other entry changes that. So record a day's events in the order that they happened.

## Reading a plan
- `eggs_to_start` has the eggs still to start in each of 26 weeks, and on which days. They're to be kept at the colony's `rearing_celsius`.
- `experiments` and `breeders` have an item for each booking and each week. `wanted` is the moths that it has yet to take, and `to_set_aside` adds some for adults that die while they wait. That's met by moths `assigned` from `trays`, which lists a tray once for each of its days, then by a `start` of new eggs or, if it's too late for those, `from_moves`. **`short` is what will be missing even if the plan is followed.** If you make the moves and start the eggs on their days, and the insects emerge day by day as forecast, no later plan shows more. The exceptions are a corrected count, newly learned survival or timing, larvae that die late, eggs or pupae that are found dead early, and the limits below.
- A tray that has given more adults than were due, even allowing for the margin, is ahead of its forecast. Each morning those are taken off that day first, so a demand for that day's moths may show a `short` until they come out.
- A `start` or a move only counts on its moths of the right age, so `short` may fall once it's recorded.
- A move for a booking goes by each day's moths, so its `emerge_on` needn't suit the booking. It may take insects that the same booking was assigned, if that gives it more in all. `assigned` and `trays` then show only the moths that stay, and `from_moves` has the others.
- **The search can miss a move.** One for the breeders is only suggested if its `emerge_on` suits the week, and never takes insects whose moths that week needs. What's held for short weeks goes by `emerge_on` too. One for a booking leaves enough in the tray for everyone else, so the search may still miss a move that needs another booking, or a week, to give up its moths, even if the move would replace them.
- A week's `to_set_aside` only allows for the wait until its breeders can first be caged, so cage them on that day. Adults that die at the expected rate may still show as a small `short`:
  - from rounding to whole insects,
  - if they die before they're old enough to breed. The allowance stays at `min_age` days until they're caged, so that goes for any that die in the last `min_age` days before Monday too,
  - or if they're caged late.
- A week's `start` is only its next one, and it may have another. `eggs_to_start` has them all.
- A `start` or a move can help by an exchange: its moths go to an earlier demand, which gives up others of the right age. So an experiment that's too late for eggs may still have a `start` today, and it's only `assigned` those moths once the eggs are recorded.
- While some week is short of breeders, experiments aren't promised the insects that may yet be moved for it, and moves and starts have some extra. `short` can then fall as the days pass. A flight that would leave less held for that week gets 409 `reserved_for_breeding`.
- **Places are kept for short weeks too, even if a booking then goes without its move.** Each such week keeps one in an incubator for every tray that could be steered into it there, and one for new eggs if they could be, but no more than the moths that it lacks. Incubators at the same temperature share those. That rule has limits:
  - It's cautious. It counts trays that other weeks need, and keeps places at every temperature that could help, so some are never used.
  - It doesn't allow for a second split of the same tray for the same week, or for temperatures that you change later.
  - It only binds moves. Eggs that are started for a booking can still fill the incubator that a later move needs.
  - With any amount of room, rounding can leave a week that's already short with a breeder or two fewer than if nothing were booked.
- `moves` are to be made today, in any order. If `is_split`, split `count` insects into the other incubator, and otherwise move the tray. Record them before the day's flights and breeders, since a plan that's made after those may choose other moves. A flight that would lose the breeders a move gets 409 `moves_come_first` until then.
- `incubators` shows how full each is and whether it's within the limits, and `overdue_trays` are those that need counting.

## What's proved, and what isn't
The proofs are about the calculations, and say nothing of a call that panics. The code that loads their numbers, saves their answers and shows them as JSON is only tested. They take as given each tray's degree-days and chance of emerging, and the learned survival and timing. They also assume that new eggs are kept at `rearing_celsius`, and **nothing checks that an incubator is at that temperature, or has room for them.**

Each rule about plans is proved of one plan at a time. What later plans do is only tested.

Proved, for every input:
- **Counts.** A batch's starting count equals its living insects plus those used, dead or transferred out. The database also checks that at every commit. An entry takes exactly its count from its own tray, and gets `too_few` exactly when there aren't that many. Deaths go to the dead, transfers to the transferred, and breeders and flights to the used. Insects that emerge or are split off stay alive. One module, the ledger, writes all entries and living counts.
- **Corrections.** A correction sets the starting count, and gives the whole difference to one tray's developing insects. It changes none of the batch's other counts, and gets `too_few` exactly when that one would go below zero. A correction that's allowed after an entry gives the same counts as if it had come first, so long as the entry didn't add to those insects. Tests check that no entry does, that the tray is the batch's first, and that other batches are left alone.
- **Breeders.** A plan assigns each week's breeders exactly as many moths from trays as if no experiment were booked. That it leaves them no shorter once its moves are counted is only tested.
- **Ages.** A plan lists every week for 26 weeks or more, and every booking from today on. A booking is only assigned moths that are of its ages on its day. A week is only assigned moths that are of breeding age on some day that's left of it.
- **Waiting.** A week's `to_set_aside` is the fewest moths that are expected to leave its `wanted` alive. That allows for the longest that one could wait, if each is caged on the first day that it can be. The chance of living that long is only tested, as is an experiment's `to_set_aside`.
- **Forecasts.** Each twentieth of a tray is due on the first day that it has the degree-days that it needs. It isn't counted on if that's over a year away, or the tray is overdue. Until adults come out, each day has its twentieths of the expected survivors, rounded down. A tray's days together never have more moths than it has insects, or than it's expected to have left with no margin taken off. Which days lose the adults that have come out, and that no day is left out, are only tested.
- **No moth twice.** No more moths are assigned from a tray, for any day, than were counted or forecast there. Its moves take no more insects than it has, and those that stay are expected to give all that's assigned from it on each day. So no moth is promised both where it is and from a move.
- **Moves.** Every move is to a temperature within the colony's limits, and no incubator is sent more trays than it has room for. No move takes a place once it's kept for a short week, but that the right places are kept is only tested. No tray is moved that's overdue or has begun to emerge. A move's insects are due on the day that it says, and there are enough for the moths that it promises on each day. Choosing a booking's move takes no assigned moth from a week, or from another booking. That a move takes no more insects than it needs is only tested.
- **`short`.** A plan's trays, moves and eggs are enough to give every demand its `to_set_aside` less its `short`, all at once and of the right ages. That may take exchanges, so a demand may not get the very `trays` that are listed. `short` is 0 whenever eggs that are started today would be due in time. That it's otherwise no larger than it has to be is only tested, and the search for moves can miss some.
- **Eggs.** No start is in the past. Each allows for every stage's losses and the margin, unless those leave an egg a chance below 0.0001. With no spread, guessed or learned, a start is the fewest eggs that are expected to give the moths that it's for, before any extra is added for a short week. With a spread, it's only proved that one egg fewer would give fewer moths on some day, and tests check that it's the fewest. Which day is chosen, and how many extra, are only tested.
- **Larvae and pupae.** A batch that began as larvae or pupae teaches nothing about the survival of that stage, or an earlier one. That it develops like eggs of its age, and teaches the later stages as they would, is only tested.
- **Splits.** A split shares the adults that have come out of a tray between the two trays, in proportion to their insects, and gives both the same day of last emergence. If both stay in the same incubator, that never adds a moth to any day's forecast. Which adults came out before a split is only tested, among generated entries on any days. Passing the shares down through several splits, and into each tray's forecast, is only tested. Rounding may lose moths:
  - With no spread, a day loses at most one.
  - With a spread, today loses at most one, and so does any day if no adult has come out yet. For other trays and days, tests check that it's at most one, **or two if the day's moths divide exactly between the trays.**

Checked at run time:
- **Flights.** Each of today's flights is checked by working out the breeders and their moves, with and without its moths. It's proved that no route records one without that check, on the lab as it is in the same transaction. It's also proved that a flight which passes leaves each week as many moths, both from trays and from the moves that are chosen for the breeders. Tests check that the right moths are left out for the comparison, that the next plan shows those moves, that a flight leaves what's held for short weeks, and that no harmless flight is refused. Transfers aren't checked, and nor are flights that are recorded on a later day.
- A booking only gives up moths to a move after a trial has shown that it then lacks fewer. That the plan does as the trial did is only tested.
- Each exchange or withdrawal that the planner's searches propose is checked as it's made.

Only tested:
- That each demand gets the most that it can without costing an earlier one a moth, against a slow model.
- That each demand's `assigned`, `from_moves`, eggs and `short` add up to its `to_set_aside`. With a spread, only that it has a `start` if the others fall short.
- That no later plan shows a demand shorter, over eight weeks in generated labs, whether the keeper follows each day's plan or only the first. Eggs, larvae and pupae die there, either at the expected rates or as fast as the forecast allows. Where survival is learned too, the promise is held from each change in the rates until the next. In other labs, the adults that are set aside die at the expected rate, rounded down, and a week's stop dying `min_age` days before its Monday. Each of those is also run with a guessed or learned spread, which stays the same all season, and so are labs whose bookings compete for a few trays. If new rates leave a tray ahead of its forecast, no promise is held until it has caught up.
- That a keeper who follows the plan has the moths on the day, over generated bookings and one whole season, and that the plan's own flights are allowed once its moves are made.
- That a keeper who follows each plan cages as many breeders in every week as if nothing were booked, over seven weeks in 800 generated labs with few places to steer insects in.
- That a booking's move gives it the most that a split could under those rules, with the fewest insects, by trying every count in generated labs with a spread, one tray and no short week. With several incubators, that a booking is filled if one split would fill it.
- That no week is left short while one more move would help it at no cost to another, by trying each move in generated labs with no spread.
- That a batch's counts agree with a plain tally, and that a recorded split keeps the forecast and what's overdue, over generated histories with undoing. The tally has corrections too.
- That a corrected batch has the forecasts, learned survival, timing and plan that it would have had if it were entered with that count, against a second service, over generated histories.
- That a reading only changes the degree-days from its own day until the next reading, over generated readings in any order.
- Records, corrections and flights that are made at once.
- Degree-days, the timing and what emerged adults do to a forecast (each against a model), which batches teach the timing, the chance of larvae and pupae, learned survival (with deaths and transfers in any order, and adults against a tally of the days that are over), roles and retries.

test/large_lab.py runs the built server with 1,000 trays and 1,000 experiments, with and without a spread, and checks its plans' JSON against these rules. With 10,000 trays in 40 incubators and 2,000 experiments, a plan took 0.2 to 0.4 s, or 1 to 2 s with a spread and most experiments short. With a margin of 90%, where thousands of trays each have a moth or two to spare, it took 2 to 6 s. Asking that lab for 100,000 breeders a week, with a spread, took 10 s. Showing, adding or correcting a batch reads the whole lab, to learn from it. That took 0.08 s there, and 0.7 s once 10,000 finished batches were added, when a plan took 3 s. test/many_incubators.py runs the server with thousands of incubators, since the search for moves grows with trays times incubators.
