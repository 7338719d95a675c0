# Reviews

## 2027-01-09, at c8e43fe
One bug was found. Every input below starts on a new service with the first settings, on a Saturday, with one incubator at 25 °C unless it says otherwise.

### Bug: a booking's move can cost the colony a whole week's breeders
**Input.** Incubator A is at 25 °C with room for 20 trays, and B is at 18 °C with room for 1. Enter these in A, in order: 100 `pupae` dated 3 days ago, 60 `pupae` dated 12 days ago, 60 `pupae` dated 15 days ago, 60 `eggs` dated 12 days ago, and 60 `eggs` dated 5 days ago. Book 20 moths aged 4 to 5, in 20 days. Then follow each day's plan for 29 days, and record the adults as they're forecast, and each tray's other pupae as dead. The week to watch begins on day 23, and the first plan shows it `short` 23, with or without the booking.

**The right answer.** That week gets its 20 breeders, as it does if nothing is booked. Then the plan of day 5 splits 29 from tray 1 into B, and the week has `short` 0 from there on. SPEC.md reserves the breeders before any experiment is served. NOTES.md's rules 2 and 4 say that no experiment, and no move for a booking, costs the colony a breeder.

**What it did.** The first plan splits 29 from tray 2 into B, for the booking. That tray has B's only place until its moths fly on day 20, and no plan suggests a move for the breeders. The experiment flies all 20, and the week gets **0 of its 20 breeders**. Nothing says that the booking is the reason.

This was seen in a test of the whole server, on its simulated clock. To see it on a running one, enter the lab as it is on day 7: date each batch 7 days earlier, and record 48 emerging from tray 3 two days ago. The week that begins in 16 days has `from_moves` 21 and `short` 0. Book for 13 days from now, and record the booking's split, dated 7 days ago. Now that week has `short` 21, and the booking has 0.

### For the owner to decide
README.md or NOTES.md names each of these limits, except as noted. They're listed because they could hurt, worst first.

1. **A week can go without breeders that one split would give it.** With `spread_degree_days` 57, a second incubator at 30 °C and 600 `pupae` dated today, the week that begins in 9 days has `short` 23, and there's no move. Split 150 into the warm one, and it's assigned all 23.
2. **Eggs are promised even if there's nowhere to rear them.** With only an incubator at 22 °C, 30 moths aged 2 to 4 in 45 days have `short` 0, and the plan asks for 164 eggs today. Record those there, and it asks for 164 again, still with `short` 0 and nothing assigned. It's also `short` 0 if the only incubator is at 25 °C and has no room.
3. **A booking is given up on when eggs would still fill it.** With a spread of 45, 30 moths aged 2 to 4 in 43 days have `short` 33 and no `start`. Start 300 eggs today, and it's 0. With no spread, the same goes for a booking in 36 days, and 200 eggs in an incubator at 30 °C.
4. **Deaths that haven't been recorded yet are learned as survival.** Enter 200 `eggs` dated 25 days ago. Egg and larval survival go from 0.8 and 0.75 to 0.98, and each week's eggs fall from 48 to 30.
5. **Giving away a tray's late pupae teaches that all insects are early.** With a spread of 45, enter 200 `eggs` dated 40 days ago. Record 20 emerging yesterday and 30 today, and transfer the other 150. New eggs were due in 42 days, and are now due in 40, with 15 twentieths in their first two days.
6. **A new booking can take all the moths of one that was made first.** With 200 `pupae` dated 10 days ago, 30 moths aged 2 to 4 in 13 days are assigned 33. Book 200 for the day before, and the first has none. Any researcher may book.
7. **What's held for short weeks can be a lot.** With a spread of 45, a second incubator at 30 °C and no insects, booking one moth in 100 days raises today's eggs from 97 to 283, and Monday's from 55 to 241.
8. **Only today's flights are stopped from taking the breeders.** Of 50 adults, 42 were reserved, and a flight of all 50 was refused. A transfer of all 50 was accepted, and left two weeks with none.
9. **Recording dead pupae early counts them twice.** Finding 10 dead of 100, which is just the expected loss, lowers the forecast from 81 to 72.
10. **Breeders of any age count for the week.** Caging 20 moths that are 40 days old takes its `short` from 21 to 0, though `breeder_ages` is 1 to 5. Neither file says so.
11. **A repeated `POST /accounts/:id/token` isn't done once.** With the same `Idempotency-Key`, it gives a second token and ends the first. The code means to, but README.md gives no exception.

### What was tried, and held
- Odd text, numbers, dates and ids, unknown and repeated fields, and paging through every list.
- Strangers, researchers on each other's bookings, repeated keys, and up to 24 callers who add, correct or record at once. Six flights at once never took the breeders. After a kill during writes, each of 347 retried deaths was counted once.
- 254 corrected batches, with splits, moves, past days and undoing. Each had the batch, plan, survival and timing of one that was entered with the right count.
- 10,000 living and 10,000 finished batches, with two years of daily temperatures, put in by SQL. A plan took 0.5 s.
- These ran on a copy of the server that differed only in having its day set from outside:
  - 6,300 generated labs, in which the plan's moves, eggs and flights were recorded. None was refused, and no `short` grew.
  - 224 seasons of 50 days with no deaths. One `short` grew by 1, after newly learned timing had asked for eggs that the script didn't start.
  - 388 seasons with and without their bookings. None lost a breeder, so the bug above takes a particular lab.
  - 1,500 labs with up to 300 trays, 600 bookings and 400,000 insects in a tray. No plan failed, or took over 1.5 s.
