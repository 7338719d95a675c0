# Notes

## What must always hold
1. No insect goes missing or is counted twice. A batch's starting count equals its living insects plus those used, dead or transferred out, and no count is below zero.
2. No booking costs the colony a breeder, today or later, by its move or by a flight that's recorded on its day. Breeders are reserved before any experiment is served. README.md gives the limits.
3. No moth is promised twice, such as both where it is and from a move, or promised for a day on which it's forecast to be the wrong age.
4. No suggested move puts a tray outside my temperature limits, or in an incubator that has no room for it. No move for a booking costs the colony a breeder, or another booking a moth that it's assigned.
5. If I start the eggs that I'm told to, and they do as forecast, there are enough moths on the day.
6. If I follow the plan and the insects emerge day by day as forecast, nothing ends up shorter than the plan told me. That includes adults that die at the expected rate, within the limits that README.md gives.
7. A tray's days together never promise more adults than it's expected to have left, and splitting it never adds a moth to any day.
8. Only a keeper changes the colony's records, and no other researcher can change my booking.
9. Entering larvae or pupae never changes what's learned about the stage that they came in, or an earlier one.
10. Once a batch is corrected, the service answers as if I had entered it with that count in the first place. No other batch's counts change.
11. Recording a temperature never changes the degree-days that a tray had before that day.
12. Adults count as having come out before a split exactly when they're dated on an earlier day, or were recorded before it.

## Other rules that a user would notice
Records:
- One service keeps one colony of one species. Time goes by whole days, weeks begin on Monday, and a moth is 0 days old on the day that it emerges.
- A shelf is an incubator: one temperature, and room for so many trays. A shelf that runs warmer than the rest of its cabinet is registered as an incubator of its own.
- A move that a keeper has really made is recorded even if the incubator is full or outside the limits. Those only bind suggestions.
- A batch begins as eggs, larvae or pupae. A death or transfer in an earlier stage than that is refused, in any of its trays.
- A record can be dated in the past, but not in the future or before its tray was started.
- A temperature holds until the incubator's next reading. Adding an incubator also records its temperature as that day's reading, which correcting `first_celsius` leaves alone. A tray spends each day in one incubator. A second reading or move for the same day replaces the first.
- A tray that's split off shares its parent's temperatures before the split, even those that are recorded later.
- A tray takes up one place for as long as anything in it is alive.
- An entry can be undone unless its insects have since gone elsewhere. A batch can be deleted only if it has no entries.
- A batch's starting count can be corrected, but not the stage that it began in. The difference goes to its first tray's developing insects, even if it had none left. A batch that was finished then stops teaching the timing until those are recorded too.
- A correction to fewer insects than have left the first tray gets 409 `too_few`. So if 150 of 200 eggs were split off, the batch can't be corrected to 149 until the split is undone.
- A correction isn't an entry, and the earlier count isn't kept. It leaves every entry as it is, even a flight that the right count would have had refused for the breeders' sake. Those moths are already gone, so the plan shows the week as short.
- Breeders and flown moths count as used, so a moth flies once.
- A flight is dated on its experiment's day, and its moths have to be of that experiment's ages. After that, the booking can't be canceled, or change its day or ages.
- A flight today is refused if it would leave any week with fewer breeders, counting those that are forecast, and those from the moves that are chosen for the breeders before any experiment is served. It's also refused if it would leave less held for a short week, even where the incubator that could help is full today. If the next plan would merely choose worse moves for them, the flight is refused until today's have been recorded. It may take moths that the plan gave another experiment, and so undo a move that was suggested for one. A flight that's recorded on a later day isn't refused, since those moths are already gone, and nor is a transfer.
- A batch has at most 1,000,000 insects, a booking at most 100,000 moths, an age is at most 365 days, and temperatures go from -20 to 60 °C in tenths.

Estimates:
- Development is in degree-days above the base temperature, and gets no faster above the peak. Hatching and pupating go by the keeper's degree-days, and only emergence is learned.
- The keeper's guess counts as 20 insects, whose needs are evenly spaced from `spread_degree_days` below the three stages' total to that far above. The spread is at least 0, and below `pupa_degree_days`.
- A batch that began as eggs in the last two years adds its adults, once nothing in it is still developing. Each needed the mean of its tray's degree-days on the day that it emerged and the day before, by the current settings. Needs are rounded up to a tenth, and one that's `pupa_degree_days` or more from the total is left out as a mistake.
- With all N in order of need, the kth twentieth of every tray needs what the insect at place N × (2k − 1) / 40, rounded up, did. It's due on the first day that its tray has those degree-days, if the incubator stays as it is, and gives a twentieth of the tray's forecast adults. Each day's moths are rounded down, once, at the end.
- A tray's `due_on`, a move's `emerge_on` and the timing of eggs go by the tenth twentieth.
- A batch of larvae or pupae begins with the degree-days of the earlier stages, by the current settings. So changing those stages' degree-days doesn't change its due day until timing has been learned, and after that it may.
- A twentieth isn't counted on if it would take over a year. Nor is a tray that's overdue: its last twentieth is more than three days late, with no emergence in the last three.
- Adults that have come out are taken off the forecast for today and the days before, and any that are late are expected today. Those that only make up the margin of their own day, or earlier ones, don't lower a later day's forecast. Any more come off the days after today, in proportion.
- Adults that came early on an earlier day come off today first. So if a tray of 40, 40, 40 and 40 gives 65 on its first day, it shows 33, 33 and 33 that evening, and 20, 40 and 40 the next morning.
- A split of developing insects within one incubator leaves each day's forecast as it was, in all, except for what rounding loses, which is about one adult on each. The new tray takes its share of the adults that came out before the split, by its number of insects. It's overdue when its parent would have been, and has begun to emerge if its parent had. From then on each tray has its own history.
- With a spread, a split may rarely lose two of a day's moths. If a tray has given just what was due, and a later day's moths divide exactly, both trays round down, since each one's share of the adults is kept to a millionth. So 21 can become 6 and 13.
- Survival is learned from batches of the last two years, and a stage counts once the whole batch is past it. So the pupae that never emerge have to be recorded as dead. The keeper's guess counts as 20 insects.
- A day's adult deaths are only learned from once that day is over, as are its survivors. Counts and assignments lose the dead at once.
- A batch of larvae or pupae only teaches the stages after the one that it began in, adults included. Its two years run from the day that they hatched or pupated.
- Insects that are transferred out take their share of that stage's deaths so far, so giving some away neither raises nor lowers the batch's rate. Entries go by their days, and then as they were recorded.
- Dead larvae are expected to be recorded as they die, and dead eggs and pupae by the end of their stage. A forecast allows for all of the egg or pupal stage's losses until that stage ends, and for the larval losses that are still to come.
- Larvae are taken to die evenly with degree-days. If they die at a steady number a day, the forecast is up to 2% too high half way through, at the first settings, and a `short` can rise a little.
- Eggs and pupae that are found dead early come on top of their stage's expected losses. So recording 10 dead of 100 pupae lowers their forecast from 81 to 72 until they emerge. Pupae that are transferred out of an emerging tray are taken to be sound, so its expected losses all fall on those that stay.
- The margin is taken off forecast adults, and not off those that have been seen.

Plans:
- A plan is worked out afresh each time, so its assignments can change with any record. A new booking, a setting, a corrected count or a change in learned survival or timing can make a shortfall grow.
- The keeper says how many breeders are needed in each week. That number doesn't grow by itself when more eggs are wanted, and moths have no sex.
- After the breeders, the experiment whose moths have to emerge soonest is served first, and then the one that was booked first. One may be partly served.
- An experiment's moths are set aside as if they'd wait as long as its ages allow.
- Breeders are set aside as if they'll be caged on the first day that they can be. That wait is the days until the week's Monday, or their `min_age` if that's more, and never more than their `max_age` or the days until its Sunday. It stays at `min_age` even for moths that are already old enough. Plans and the check on flights both go by it.
- Eggs are timed for the middle of the ages. The breeders' are brought forward if they'd otherwise take an experiment's moths, whether those come from eggs or from a move. Eggs are only planned at the rearing temperature. No room is kept for them, so a move can take the last place there on a day when eggs are to be started.
- Assignments and the check on flights go by each day's moths, so a tray may be listed for several days.
- A start or a move has the fewest insects whose moths of the right age make up what's lacking, or else give the most, once earlier demands have taken theirs. Its other moths aren't counted on for that demand until it's recorded. An earlier demand isn't promised what it would take from another's start, so its `short` may fall then.
- If eggs have been learned to take over a year at the rearing temperature, it's too late for eggs for every demand, and none are asked for.
- A move for a booking goes by each day's moths, to a warmer incubator or a cooler one, whether or not its `emerge_on` suits the booking. One for the breeders is only suggested if its `emerge_on` suits the week. No move is suggested whose `emerge_on` would be over a year away.
- With a spread, a booking first has the moths of the right age that the moves already listed will give anyway. Then it takes the move that's likely to give the most of what it lacks. If an earlier demand that's short would take that move's moths, it's promised the other days' first.
- A move for a booking may take insects whose moths are assigned to that booking, if it then has more in all, and more of the tray's twentieths would be of its ages in the other incubator. Its `assigned` and `trays` show only the moths that stay, and `from_moves` has the others. Other demands may be given the days that it gives up, unless a booking that's still short could then take a later one's moths.
- Otherwise a move leaves enough behind for each day that's assigned. Demands take the oldest moths first, but when a move is wanted they're spread evenly over the days of a tray that suit them, so that more of it can go. For a booking's move, they'll take whichever of that tray's days let the most go.
- An experiment that's too late for eggs of its own is still given a `start` today, if those eggs would free moths for it that the breeders or an earlier experiment have now.
- A move is suggested only if it's too late for eggs, and one for an experiment leaves enough in the tray for every other booking and week. One for the breeders may take another week's insects, if spare ones can stand in, but never those whose moths its own week needs. The breeders' moves are chosen before any experiment is served, and spare the trays that experiments could use unless that would cost some week a moth, or take a place that's kept for a short week. The search is greedy, so it can miss a combination that would help more.
- If an earlier demand that's short would get a move's moths by an exchange, the move has enough for that demand first, and says so. If it's due on the booking's days, it's suggested even when that leaves the booking nothing.
- Where more insects would cost a booking about as many moths as they'd give it, a large split may be a moth or two from the best.
- While a week is short of breeders and it's too late for its eggs, a later plan may move insects for it. So twice what it lacks is held back from experiments, out of each tray that any incubator within the limits could steer into that week, even one that's full today. Trays that develop alike count as one. Moves and eggs get that many extra, and nothing is held if no experiment is booked.
- If the twentieths' needs differ, what's held is shared among the tray's days. For each moth that a week lacks, it's one more than the moths that it could take to get one into that week, in the coolest incubator within the limits. That's three if at least half of a tray is sure to emerge in the week that it's due in. Each such week adds 20 for rounding, and a move for an experiment leaves 21 more in such a tray. That larger hold is the usual extra, even where it doubles the extra eggs. A split that would give a week only part of what it lacks, at a worse rate than that, isn't suggested.
- A booking gets its move even where rounding may cost a short week a breeder or two. README.md gives that limit.
- Where an incubator has fewer places than are kept for short weeks, a booking can't even share a move that's made for the breeders, since its moths could be there for longer.
- A tray that has begun to emerge is never suggested for a move, and the place that a move frees isn't offered to another in the same plan.
