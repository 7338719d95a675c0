# Moths Ready on the Day

This service helps an insect flight group have moths of the right age on the days that its wind tunnel is booked. Researchers book experiments, and keepers record what happens to each tray of insects. The service then gives the keepers a plan, which says how many eggs to start and when, which moths go to which experiment, and which trays to move somewhere warmer or cooler. The breeders that continue the colony are always reserved first.

It's an HTTP service that keeps its data in Postgres.

**Put new eggs in an incubator that's at the colony's `rearing_celsius`,** which is 25 °C until you change it. The plan counts on that. Eggs at another temperature emerge on other days, so the plan may ask for them again.

## From an empty database to a plan
You need Stet and Postgres 14 or later. The example also uses bash, curl, jq and GNU date. First build the service, and start it on a development database:

    stet build
    export ADMIN_TOKEN=$(openssl rand -hex 16)
    kit/bin/with-database tmp/main &
    until curl -sf -o /dev/null 127.0.0.1:8080/healthz; do sleep 1; done

`ADMIN_TOKEN` signs in the first keeper, who is account 1. Now add an incubator, book 30 moths for 45 days from now, and ask for the plan:

    api() { curl -s "127.0.0.1:8080$1" -H "Authorization: Bearer $ADMIN_TOKEN" "${@:2}"; echo; }
    api /incubators --json '{"name": "A", "capacity": 20, "celsius": 25}'
    api /experiments --json '{"title": "Plume tracking", "day": "'$(date -d '45 days' +%F)'",
      "moths": 30, "ages": {"min_age": 2, "max_age": 4}}'
    api /plan | jq -c '.eggs_to_start[0], .experiments[0]'

On Saturday 2027-01-09, the last command printed this. The number of eggs depends on the day of the week.

    {"week_of":"2027-01-04","eggs":164,"days":[{"day":"2027-01-09","eggs":164}]}
    {"id":1,"day":"2027-02-23","wanted":30,"to_set_aside":33,"assigned":0,"trays":[],"from_moves":0,"start":{"day":"2027-01-09","eggs":68},"short":0}

The plan asks for 164 eggs today. Of those, 68 should give the experiment 33 moths, so that 30 are still alive on its day. The rest are for two weeks' breeders. So the keeper collects those eggs, puts them in incubator A, and records the batch:

    eggs=$(api /plan | jq '.eggs_to_start[0].days[0].eggs')
    api /batches --json '{"eggs": '$eggs', "incubator_id": 1}'
    api /plan | jq -c '.experiments[0] | {assigned, short}'

That ends with `{"assigned":33,"short":0}`, so the experiment is provided for. From here on, the keeper does this each day:
1. Record the deaths and the adults that have emerged.
2. Ask for the plan. Make and record its moves, and start its eggs for today.
3. Record the day's flights, and the breeders that go into the mating cage.

To use a database of your own, set `DATABASE_URL` and run `tmp/main`. `TZ` is the lab's time zone, `HOST` and `PORT` say where to listen, and `HOSTS` lists the names that the service answers to.

## Words used here
- A **batch** is the eggs, larvae or pupae that were entered together. It begins in one **tray**, and a **split** puts some of a tray's insects in a new one.
- **Degree-days** measure the warmth that a tray has had. An insect emerges as an adult once it has had enough.
- The service forecasts a tray in 20 equal parts, from the fastest insects to the slowest. Each part is a **twentieth**, and the **timing** is the degree-days that each needs. If they differ there's a **spread**, and a tray emerges over several days.
- The **margin** is the share of forecast adults that a plan doesn't count on.
- A **demand** is one booking, or one week's breeders. It's **short** if it won't get all its moths.
- In an **exchange**, one demand takes other moths, so that a second can have those that it gives up.
- Moths are **held** when they're kept from experiments, because a later plan may move them for a week that's short of breeders. Places in incubators are **kept** for the same reason.

## Setting up your lab
The first settings are rough guesses for *Manduca sexta*. See them with `api /colony`, and set your own before you rely on a plan. The service then learns survival and timing from your records.

    api /colony -X PATCH --json '{"breeders_per_week": 30, "limits": {"max_celsius": 28}}'

At first there's no spread. If your trays emerge over several days, set `growth.spread_degree_days` to how far an adult may be early or late. A batch of eggs teaches the timing once all its insects are recorded as emerged, dead or transferred.

To enter insects that you already have, give `larvae` or `pupae` in place of `eggs`, with the day that they hatched or pupated. Enter adults as pupae, and then record their emergence. Such a batch only teaches the survival of later stages.

The temperature that you add an incubator with covers all the days before its earliest reading. If it was really warmer or cooler then, correct its `first_celsius`.

Record a day's events in the order that they happened, because it matters when you split a tray that has begun to emerge. **Adults count as having come out before a split if they're dated on an earlier day, or were recorded before it.** Those adults are taken off both trays' forecasts, in proportion to their insects.

## Reading a plan
`eggs_to_start` lists the eggs that are still to be started in each of 26 weeks, and their days.

`experiments` and `breeders` have an item for each demand:

| Field | What it says |
|-|-|
| `wanted` | The moths that it has yet to take |
| `to_set_aside` | Those, and some more for adults that die while they wait. Cage breeders on the first day that you can, since only that wait is allowed for |
| `assigned`, `trays` | The moths that it has from trays. A tray is listed once for each of its days |
| `start` | Its next eggs. It may have later ones, and `eggs_to_start` has them all |
| `from_moves` | The moths that it gets from moves, if it's too late for eggs |
| `short` | **What will be missing even if you follow the plan** |

If you follow the plan and the insects emerge as forecast, no later plan shows a larger `short`, apart from the limits below. It may fall once eggs or a move are recorded, or once fewer moths are held. Eggs and moves can help by an exchange, so a booking may have a `start` that's too late for it, or a move whose `emerge_on` doesn't suit it.

`moves` are to be made today, in any order. If `is_split` is true, split `count` insects into the other incubator, and otherwise move the whole tray. `incubators` shows how full each one is and whether it's within your temperature limits. `overdue_trays` should have emerged by now, and need counting.

A flight gets 409 `reserved_for_breeding` if it would take breeders, or leave fewer moths held. It gets 409 `moves_come_first` if it would lose the breeders a move that you haven't recorded yet.

## Routes
Anyone who's signed in may read everything and book experiments. A booking can be changed by whoever made it, or by a keeper. Every other write is for keepers.

A field marked `?` is optional, and a record's `day` is today unless you give it. A write that's repeated with the same `Idempotency-Key` header is done once, except for a request for a token. Lists give `items`, and a `next` to pass as `?after=`.

| Route | Body, or what it gives |
|-|-|
| `POST /accounts` | `name`, `role` (`researcher` or `keeper`) |
| `POST /accounts/:id/token` | Gives a new bearer token, and ends the last |
| `GET`, `PATCH /colony` | The settings |
| `GET`, `POST /incubators` | `name`, `capacity` in trays, `celsius`. It's shown with its latest `celsius`, and its `first_celsius` |
| `PATCH /incubators/:id` | `name?`, `capacity?`, `first_celsius?` |
| `GET`, `POST /incubators/:id/temperatures` | `celsius`, `day?` |
| `GET`, `POST /batches` | One of `eggs`, `larvae` and `pupae`, `incubator_id`, `day?`. The day is shown as `collected_on` |
| `GET`, `DELETE /batches/:id` | Its counts, and each tray's adults and `estimate`, which has its stage, its due day and each day's moths |
| `PATCH /batches/:id` | Corrects a miscount, as in `{"eggs": 180}`, in the field that the batch began with. The difference goes to its first tray, or gets 409 `too_few` if that has too few still developing |
| `POST /trays/:id/moves` | `incubator_id`, `day?` |
| `POST /trays/:id/splits` | `count`, `emerged_on?` to take adults, `incubator_id?`, `day?` |
| `POST /trays/:id/emergences` | `count`, `day?` |
| `POST /trays/:id/deaths`, `/transfers` | `count`, `stage` (`egg`, `larva`, `pupa` or `adult`), `emerged_on` for adults, `day?`. A stage before the batch's first gets 409 `before_first_stage` |
| `POST /trays/:id/breeders` | `count`, `emerged_on`, `day?`, for adults put in the mating cage |
| `POST /trays/:id/flights` | `count`, `emerged_on`, `experiment_id` |
| `GET /batches/:id/entries` | Its splits, emergences, deaths, transfers, breeders and flights |
| `DELETE /entries/:id` | Undoes one of those |
| `GET`, `POST /experiments` | `title`, `day`, `moths`, `ages` (`min_age` and `max_age`). The list takes `?from=DAY` |
| `GET`, `PATCH`, `DELETE /experiments/:id` | One booking |
| `GET /survival` | The rates that have been learned, and their evidence |
| `GET /timing` | Each twentieth's `degree_days`, and how many `adults` they were learned from |
| `GET /plan` | See above |
| `GET /healthz` | Needs no token |

## Limits
The worst come first.

1. **Eggs are promised even if there's nowhere to rear them.** Nothing checks that an incubator is at `rearing_celsius`, or has room. With only one at 22 °C, the plan asks for the same eggs again once you've recorded them, and still shows `short` 0.
2. **A booking's eggs can fill the incubator that a later move for the breeders needs.** Places are only kept from other moves. If that incubator is small, this can cost a whole week's breeders.
3. **A week can go without breeders that one split would give it.** A move for a week is only suggested if its `emerge_on` suits that week, even when its first or last moths would do, and never takes insects whose moths that week needs. What's held goes by `emerge_on` too.
4. **Only today's flights are stopped from taking the breeders.** A transfer isn't checked, and nor is a flight that's recorded on a later day.
5. **One straggler brings an overdue tray back.** If one adult comes out of 200 dead pupae, 161 more are forecast, and a flight may then take the real breeders. So record dead pupae.
6. **Changing `ADMIN_TOKEN` doesn't end a token that account 1 was given.** To end it, ask `POST /accounts/1/token` for another. No route lists the accounts.
7. **Breeders of any age count for the week.** Caging 20 moths that are 40 days old fills it, whatever `breeder_ages` says.
8. **Some records teach the wrong survival or timing.**
   - Deaths that you haven't recorded count as survival. Entering 200 eggs from 25 days ago lowers each week's eggs from 48 to 30.
   - Giving away a tray's late pupae teaches that all insects are early.
   - Entering adults that emerged some days ago teaches that adults don't die.
   - An adult that's found dead counts as having lived until that day.
9. **One booking can take another's moths.** Any researcher's new booking is served first if its moths have to emerge sooner. A flight may also take more moths than were booked.
10. **A booking can be left short when it could be filled.** Eggs are only planned at `rearing_celsius`, and only if they'd be due in time, though warmer eggs or a batch's first moths might do. The search can also miss a move that needs another demand to give up its moths.
11. **A move that's recorded late doesn't take along a tray that was split off afterwards.** Record a move for that tray too.
12. **A `short` can grow even if you follow the plan.**
    - A new booking, a setting, a corrected count, or newly learned survival or timing can raise it. So can larvae that die late.
    - Eggs or pupae that are found dead early come on top of their stage's expected losses. Finding 10 dead of 100 pupae lowers their forecast from 81 to 72.
    - If a tray gives more adults than were due, even allowing for the margin, the extra ones come off the next morning's forecast. That day's demands may look short until more come out.
    - Adults that die at the expected rate can leave a week a little short. That comes from rounding, from caging them late, or from deaths before they're old enough to breed or in the last `min_age` days before its Monday.
13. **A booking can still cost a short week some breeders, though that's rare.**
    - A booking gets its move even where rounding may cost that week a breeder or two.
    - With a spread, an allowed flight can leave a week shorter once a place comes free. That was seen in 1 of 20,000 generated labs.
    - No place is kept for a second split of one tray for the same week, or for temperatures that you change later.
14. **A plan can be very cautious.**
    - What's held can be a lot. In an empty lab with a spread and a warm incubator, booking one moth raised a day's eggs from 97 to 283.
    - A booking may go without its move for a kept place that's never used.
    - Wide ages are costly. 30 moths in 120 days need 68 eggs if they're aged 2 to 4, and 719 if they're aged 0 to 365.
15. **A repeated request for a token gives a new one,** even with the same `Idempotency-Key`, and the first stops working.
16. **A split can lose a moth from each day's forecast, by rounding.** With a spread it can lose two, if that day's moths divide exactly between the trays.

## What's proved, and what's only tested
The proofs cover the calculations for one plan at a time, on every input, unless a call panics. They take as given each tray's degree-days and chance of emerging, and the learned survival and timing. They assume that new eggs are kept at `rearing_celsius`. Loading the numbers, saving them and showing them as JSON are only tested.

### Proved
- **Counts add up.** A batch's starting count equals its living insects plus those used, dead or transferred out, which the database also checks. An entry takes exactly its count from its own tray to the right total, and is refused exactly when there are too few. Only the ledger module writes entries and living counts.
- **A correction changes only the starting count and one tray's developing insects,** and is refused exactly when those would go below zero. It gives the same counts after an entry as before it, unless the entry added to those insects. Tests check that no entry does, that the tray is the batch's first, and that other batches are left alone.
- **Breeders come first.** Each week is assigned as many moths from trays as if nothing were booked. That it's no shorter once moves are counted is only tested.
- **Moths are the right age.** A plan lists at least 26 weeks, and every booking from today on. Each is only assigned moths that are of its ages on its day, or on a day that's left of its week.
- **A week sets aside the fewest moths that allow for its longest wait.** The chance of living that long is only tested, and so is a booking's `to_set_aside`.
- **A forecast follows the timing.** Each twentieth is due on the first day that it has its degree-days, unless that's over a year away or the tray is overdue. Until adults come out, each day has its twentieths of the expected survivors, rounded down. A tray's days never add up to more than its insects, or than it's expected to have left. Which days lose the adults that have come out, and that no day is left out, are only tested.
- **No moth is promised twice.** No more are assigned from a tray, on any day, than were counted or forecast there. Its moves take no more insects than it has, and those that stay are expected to give all that's assigned from it.
- **Each move is within your temperature limits and its incubator's room,** and takes no place once that's kept. No tray is moved that's overdue or has begun to emerge. A move is due on the day that it says, and has enough insects for the moths that it promises. A booking's move takes no assigned moth from any other demand. That the right places are kept, and that a move is no larger than it needs to be, are only tested.
- **`short` is never too small.** A plan's trays, moves and eggs are enough to give every demand its `to_set_aside` less its `short`, though that may take exchanges. `short` is 0 whenever today's eggs would be due in time. That it's otherwise no larger than it has to be is only tested.
- **No eggs are asked for in the past, and each start allows for every stage's losses and the margin,** unless those leave an egg a chance below 0.0001. With no spread, a start is the fewest eggs that will do, before any extra for a short week. With one, it's only proved that one egg fewer would give fewer moths on some day. The choice of day, and the extra, are only tested.
- **Larvae and pupae teach nothing about the survival of their own stage, or an earlier one.** That they otherwise behave as eggs of their age would is only tested.
- **A split within one incubator adds no moth to any day.** It shares the adults that have come out in proportion to the trays' insects. A day loses at most one moth if there's no spread, if it's today, or if no adult has come out. Tests check the other days, which adults came before a split, and how shares pass through several splits into each forecast.

### Checked on every call
- **Each of today's flights** is checked by working out the breeders and their moves, with and without its moths. It's proved that no route skips that check, that it sees the lab in the same transaction, and that a flight which passes leaves each week as many moths from trays and from the breeders' moves. Tests check that the right moths are left out, that the next plan shows those moves, that what's held is left, and that no harmless flight is refused.
- **A booking only gives up moths to a move** after a trial shows that it then lacks fewer. That the plan does as the trial did is only tested.
- **Each exchange** is checked as it's made.

### Only tested
- A keeper who follows the plan has the moths on the day, and the plan's own flights are allowed.
- No later plan shows a demand shorter, over eight weeks in generated labs where insects die as expected, within limit 12.
- A keeper cages as many breeders as if nothing were booked, over seven weeks in 800 generated labs with little room.
- Each demand gets the most that it can without costing an earlier one a moth. Its trays, moves, eggs and `short` add up to its `to_set_aside`, though with a spread that's checked more loosely.
- In labs with one tray, a spread and no short week, a booking gets the best split that there is. In small labs with no spread, no week is left short that one more move would help at no cost to another.
- A corrected batch gets the same answers as one that was entered with the right count.
- A reading only changes the degree-days from its own day until the next reading.
- Tests also cover degree-days, learned survival and timing, undoing, roles, retries, and callers who write at the same time.

## For programmers
NOTES.md has the rules, and AGENTS.md says how the code is laid out. Before a change lands, run `stet prove --thorough` and `stet test --thorough --scripts`.

The scripts in test/ run the built service on large labs. With 10,000 trays and 2,000 bookings, a plan took under half a second, 1 to 2 s with a spread, and up to 10 s with extreme settings.
