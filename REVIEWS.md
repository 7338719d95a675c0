# Reviews
The first review's bug, and the second's bugs 1 to 3 and limit 2, have since been fixed. The owner settled bug 4 as it's built. The other limits stand.

## 2027-01-09, at c8e43fe
One bug was found. Every input below starts on a new service with the first settings, on a Saturday, with one incubator at 25 °C unless it says otherwise.

### Bug: a booking's move can cost the colony a whole week's breeders
**Input.** Incubator A is at 25 °C with room for 20 trays, and B is at 18 °C with room for 1. Enter these in A, in order: 100 `pupae` dated 3 days ago, 60 `pupae` dated 12 days ago, 60 `pupae` dated 15 days ago, 60 `eggs` dated 12 days ago, and 60 `eggs` dated 5 days ago. Book 20 moths aged 4 to 5, in 20 days. Then follow each day's plan for 29 days, and record the adults as they're forecast, and each tray's other pupae as dead. The week to watch begins on day 23, and the first plan shows it `short` 23, with or without the booking.

**The right answer.** That week gets its 20 breeders, as it does if nothing is booked. Then the plan of day 5 splits 29 from tray 1 into B, and the week has `short` 0 from there on. SPEC.md reserves the breeders before any experiment is served. NOTES.md's rules 2 and 4 say that no experiment, and no move for a booking, costs the colony a breeder.

**What it did.** The first plan splits 29 from tray 2 into B, for the booking. That tray has B's only place until its moths fly on day 20, and no plan suggests a move for the breeders. The experiment flies all 20, and the week gets **0 of its 20 breeders**. Nothing says that the booking is the reason.

This was seen in a test of the whole server, on its simulated clock. To see it on a running one, enter the lab as it is on day 7: date each batch 7 days earlier, and record 48 emerging from tray 3 two days ago. The week that begins in 16 days has `from_moves` 21 and `short` 0. Book for 13 days from now, and record the booking's split, dated 7 days ago. Now that week has `short` 21, and the booking has 0.

### For the owner to decide
README.md or NOTES.md names each of these limits, except as noted. They're listed because they could hurt, worst first.

1. **A week can go without breeders that one split would give it.** With `spread_degree_days` 57, a second incubator at 30 °C and 600 `pupae` dated today, the week that begins in 9 days has `short` 23, and there's no move. Split 150 into the warm one, and it's assigned all 23.
2. **Eggs are promised even if there's nowhere to rear them.** With only an incubator at 22 °C, 30 moths aged 2 to 4 in 45 days have `short` 0, and the plan asks for 164 eggs today. Record those there, and it asks for 164 again, still with `short` 0 and nothing assigned. It's also `short` 0 if the only incubator is at 25 °C and has no room.
3. **A booking is given up on when eggs would still fill it.** With a spread of 45, 30 moths aged 2 to 4 in 43 days have `short` 33 and no `start`. Start 300 eggs today, and it's 0. With no spread, the same goes for a booking in 36 days, and 200 eggs in an incubator at 30 °C.
4. **Deaths that haven't been recorded yet are learned as survival.** Enter 200 `eggs` dated 25 days ago. Egg and larval survival go from 0.8 and 0.75 to 0.98, and each week's eggs fall from 48 to 30.
5. **Giving away a tray's late pupae teaches that all insects are early.** With a spread of 45, enter 200 `eggs` dated 40 days ago. Record 20 emerging yesterday and 30 today, and transfer the other 150. New eggs were due in 42 days, and are now due in 40, with 15 twentieths in their first two days.
6. **A new booking can take all the moths of one that was made first.** With 200 `pupae` dated 10 days ago, 30 moths aged 2 to 4 in 13 days are assigned 33. Book 200 for the day before, and the first has none. Any researcher may book.
7. **What's held for short weeks can be a lot.** With a spread of 45, a second incubator at 30 °C and no insects, booking one moth in 100 days raises today's eggs from 97 to 283, and Monday's from 55 to 241.
8. **Only today's flights are stopped from taking the breeders.** Of 50 adults, 42 were reserved, and a flight of all 50 was refused. A transfer of all 50 was accepted, and left two weeks with none.
9. **Recording dead pupae early counts them twice.** Finding 10 dead of 100, which is just the expected loss, lowers the forecast from 81 to 72.
10. **Breeders of any age count for the week.** Caging 20 moths that are 40 days old takes its `short` from 21 to 0, though `breeder_ages` is 1 to 5. Neither file says so.
11. **A repeated `POST /accounts/:id/token` isn't done once.** With the same `Idempotency-Key`, it gives a second token and ends the first. The code means to, but README.md gives no exception.

### What was tried, and held
- Odd text, numbers, dates and ids, unknown and repeated fields, and paging through every list.
- Strangers, researchers on each other's bookings, repeated keys, and up to 24 callers who add, correct or record at once. Six flights at once never took the breeders. After a kill during writes, each of 347 retried deaths was counted once.
- 254 corrected batches, with splits, moves, past days and undoing. Each had the batch, plan, survival and timing of one that was entered with the right count.
- 10,000 living and 10,000 finished batches, with two years of daily temperatures, put in by SQL. A plan took 0.5 s.
- These ran on a copy of the server that differed only in having its day set from outside:
  - 6,300 generated labs, in which the plan's moves, eggs and flights were recorded. None was refused, and no `short` grew.
  - 224 seasons of 50 days with no deaths. One `short` grew by 1, after newly learned timing had asked for eggs that the script didn't start.
  - 388 seasons with and without their bookings. None lost a breeder, so the bug above takes a particular lab.
  - 1,500 labs with up to 300 trays, 600 bookings and 400,000 insects in a tray. No plan failed, or took over 1.5 s.

## 2027-01-09, a second review, at d269065
Four more bugs were found, and each was seen on the running server as it's committed. The one above is still open. Inputs start as they do above.

### Bug 1: an unrelated entry makes later adults count as having come out before a split
**Input.** Add incubator B at 18 °C. Enter 200 `pupae` dated 21 days ago in the first incubator, and then record these for tray 1, in order:
1. One dead pupa, today.
2. A split of 100 into B, dated 8 days ago.
3. 90 emerging, dated yesterday.

Book 74 moths aged 1 to 3 for today, and 20 aged 0 to 2 in 5 days.

**The right answer.** The 90 are dated after the split and recorded after it, so by README.md's rule in bold they're tray 1's alone. Tray 1 has no more to give, and tray 2 is forecast 81 in 6 days. Today's booking is assigned 69, and a flight of 74 gets 409 `reserved_for_breeding`. A split of 26 from tray 2 fills the other booking. That's what the program says if the dead pupa is recorded second, or last, or not at all.

**What it did.** Tray 1 is forecast 5 more today, and tray 2, where nothing has emerged, only 65. Today's booking is assigned 74 and **the flight is accepted, which leaves 16 adults for this week's 20 breeders**. The other booking has no move, and `short` 21.

### Bug 2: a flight can take the moths that the plan holds back for the breeders
**Input.** Add incubator B at 18 °C with room for 1, and enter:
1. 50 `pupae` dated 22 days ago, in the first incubator. Record all 50 emerging two days ago, and 20 of those as breeders today.
2. 30 `pupae` dated 17 days ago, in the first incubator.
3. 10 `pupae` dated 60 days ago, in B. They're overdue.

Book 30 moths aged 2 to 4 for today. The plan assigns it only 9, since the week that begins in 9 days is short. Fly all 30 from tray 1. Then record B's 10 pupae as dead, which frees its place.

**The right answer.** The flight is refused, by NOTES.md's rule 2 and its rule on what's held back from experiments. With no flight, or a flight of 9, the plan then splits 26 into B, and that week has `short` 0.

**What it did.** The flight gets 201, and that week ends with `from_moves` 3 and **`short` 18**. NOTES.md's rule on refusing a flight only counts the moves that can be made today, so it disagrees with rule 2 here.

### Bug 3: a few adults that die on the day they emerge multiply the eggs to start
**Input.** Enter 220 `pupae` dated 20 days ago, and record 200 emerging today. Book 30 moths aged 2 to 4 in 45 days. The plan asks for 164 eggs today. Now record 10 of the adults as dead, today.

**The right answer.** 190 of 200 are alive, so `adult_per_day` is about 0.95, or stays at 0.98 until the day is over. It's 0.9527 if the same records are all dated a day earlier.

**What it did.** `GET /survival` has 0 survived and 10 died, and `adult_per_day` 0.6533. The booking's `to_set_aside` goes from 33 to 165, and **the plan asks for 1,036 eggs today**. Even 2 dead of 200, which is better than the guess, lowers the rate to 0.8909 and asks for 249. It lasts for that day, and matters most on a new service, which has seen few adults.

### Bug 4: changing the larvae's degree-days moves the due day of pupae
**Input.** Enter 100 `eggs` dated 42 days ago, and record all 100 emerging today. Enter 100 `pupae` dated today, which are due in 20 days. Set `growth.larva_degree_days` to 360.

**The right answer.** They're still due in 20 days. NOTES.md says of such a batch that "changing those stages' degree-days doesn't change its due day".

**What it did.** They're due in 14. The owner may prefer that once timing has been learned, and then it's NOTES.md that's wrong.

### For the owner to decide
These are in addition to the 11 above, worst first. NOTES.md's rules allow the first six.

1. **One straggler brings a dead tray back, and frees the breeders for a flight.** 200 `pupae` dated 40 days ago are overdue, and a flight of another tray's 40 adults is refused. Record one emerging, and 161 more are forecast today. The flight is then accepted, and leaves one real moth for two weeks' breeders.
2. **One past reading can replace an incubator's whole history.** Add an incubator, and 200 `eggs` dated 30 days ago. They're pupae, due in 12 days. Record 5 °C for yesterday, as after a power cut, and they're eggs with 0 degree-days, due in 42. Turning it down to 18 °C on the day that it's added makes them due in 49.
3. **Entering the adults that you already have teaches that adults don't die.** Enter 100 as README.md says, emerged 10 days ago. `adult_per_day` goes to 0.9996, and 30 moths aged 8 to 10 have 31 set aside, where they had 37.
4. **A move that's recorded late doesn't take along a tray that was split off afterwards.** Enter 200 `eggs` dated 30 days ago, and split off 100, dated 20 days ago, with no `incubator_id`. Then record that the first tray went to 18 °C 25 days ago. The new tray is still shown at 25 °C, and is due 30 days before its parent.
5. **Booking moths of any age costs ten times the eggs.** 30 moths in 120 days need 68 eggs if they're aged 2 to 4, and 719 if they're aged 0 to 365. In 300 days it's 617,284.
6. **A flight may take more than was booked.** A booking for 30 flew 90, and left the day's other booking 10 of its 60.
7. **An adult that's found dead is counted as having lived until that day.** If 1,000 emerged yesterday and all are dead today, `adult_per_day` is 0.5047.
8. **Changing `ADMIN_TOKEN` doesn't lock out whoever had it.** A token from `POST /accounts/1/token` still works as a keeper's afterwards, and no route lists the accounts.

### What was tried, and held
- Dropped database connections, a dump and restore, another date style and time zone in the database, and a restart with `TZ` a day behind the latest records.
- 819 generated labs with other species, spreads up to 95% of the pupal stage, incubators below the base temperature, and up to 400 bookings over a year, with ages up to 365. No plan failed, or took over 1.5 s.
- Five years of daily temperatures, and about 10,000 trays whose last pupae were never recorded, put in by SQL. Survival, timing, a batch and the plan each took under 1 s. With 4,000, nine callers added batches, readings and deaths at once, and none failed.
- 432 seasons, each with and without its bookings, on a copy of the server that differed only in having its day set from outside. They had eggs that take 7 to 42 days, breeding ages from 0 to 35, and every weekday as the first. 153 had a spread. There was plenty of room, nothing was learned, and only pupae died. No `short` grew, none of the plan's flights was refused, and no booking cost a breeder.
