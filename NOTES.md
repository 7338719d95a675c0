# Notes

## What must always hold
1. No insect goes missing or is counted twice. A batch's starting count equals its living insects plus those used, dead or transferred out, and no count is below zero.
2. Breeders are reserved before any experiment is served. No booking costs the colony a breeder, today or later, by its move or by a flight that's recorded on its day. Nor does its move cost another booking a moth that it's assigned. README.md gives the limits.
3. No moth is promised twice, such as both where it is and from a move, or for a day on which it's forecast to be the wrong age.
4. No suggested move puts a tray outside the temperature limits, or in an incubator that has no room for it.
5. If the keeper follows the plan, starting its eggs and making its moves, and the insects do as forecast, nothing ends up shorter than the plan said. That includes adults that die at the expected rate. README.md gives the limits.
6. A tray's days together never promise more adults than it's expected to have left, and splitting it never adds a moth to any day.
7. Only a keeper changes the colony's records, and no researcher can change another's booking.
8. Entering larvae or pupae never changes what's learned about the stage that they came in, or an earlier one.
9. Once a batch is corrected, the service answers as if it had been entered with that count. No other batch's counts change.
10. Recording a temperature never changes the degree-days that a tray had before that day.
11. Adults count as having come out before a split exactly when they're dated on an earlier day, or were recorded before it.

## Other rules that a user would notice
These use README.md's words.

### Records
- One service keeps one colony of one species. Time goes by whole days, weeks begin on Monday, and a moth is 0 days old on the day that it emerges.
- An incubator has one temperature, so a shelf that runs warmer than its cabinet is registered as an incubator of its own. A tray takes up one place while anything in it is alive.
- A move that a keeper has made is recorded even if the incubator is full or outside the limits.
- A record can be dated in the past, but not in the future or before its tray was started.
- A temperature holds until the incubator's next reading, and a tray spends each day in one incubator. A second reading or move for the same day replaces the first.
- Adding an incubator sets both its `first_celsius` and that day's reading, which are corrected separately. One from before there was a `first_celsius` has that of its earliest reading.
- A tray that's split off shares its parent's temperatures before the split, even those that are recorded later.
- An entry can be undone unless its insects have since gone elsewhere. A batch can be deleted only if it has no entries.
- A correction isn't an entry, and the earlier count isn't kept. It's accepted even if a flight would have been refused with the right count. It can give a finished batch developing insects again, and that batch then stops teaching the timing.
- Breeders and flown moths count as used, so a moth flies once.
- A flight is dated on its experiment's day, and its moths have to be of that experiment's ages. They may be ones that the plan gave another experiment. While a booking has a flight, it can't be canceled, or change its day or ages.
- A batch has at most 1,000,000 insects, and a booking at most 100,000 moths. An age is at most 365 days, and temperatures go from -20 to 60 °C in tenths.

### Timing
- Development is in degree-days above the base temperature, and gets no faster above the peak. Hatching and pupating go by the keeper's degree-days, and only emergence is learned.
- The keeper's guess counts as 20 insects, evenly spaced from `spread_degree_days` below the three stages' total to that far above. The spread is at least 0, and below `pupa_degree_days`.
- Finished batches of eggs from the last two years add their adults. Each needed the mean of its tray's degree-days on the day that it emerged and the day before, by the current settings, rounded up to a tenth. One that's `pupa_degree_days` or more from the total is left out as a mistake.
- With all N in order, the kth twentieth needs what the insect at place N × (2k − 1) / 40, rounded up, did. A tray's `due_on`, a move's `emerge_on` and the days for eggs go by the tenth.
- Larvae or pupae begin with the degree-days of the earlier stages, by the current settings. So changing those can move their due day once timing has been learned.
- A tray is overdue if its last twentieth is more than three days late, with no emergence in the last three.

### Forecasts
- A forecast assumes that the tray's incubator stays as it is. The margin is taken off forecast adults, and not off those that have been seen. Each day's moths are rounded down once, at the end.
- Late adults are expected today. Adults that have come out are taken off today and the days before. Those that only make up the margin of their own day, or earlier ones, lower no later day, and any more come off the later days in proportion. So if a tray of 40, 40, 40 and 40 gives 65 on its first day, it shows 33, 33 and 33 that evening, and 20, 40 and 40 the next morning.
- A new tray of developing insects is overdue when its parent would have been, and has begun to emerge if its parent had. From then on each has its own history.
- A forecast allows for all of the egg or pupal stage's losses until that stage ends, and for the larval losses that are still to come. Larvae are taken to die evenly with degree-days, and to be recorded as they do. Pupae that are transferred out of an emerging tray are taken to be sound.

### Survival
- Survival is learned from the batches of the last two years, by the day that each was entered with. A stage counts once the whole batch is past it, and the keeper's guess counts as 20 insects.
- A day's adult deaths and survivors are only learned from once that day is over. Counts and assignments lose the dead at once.
- Insects that are transferred out take their share of that stage's deaths so far, so giving some away doesn't change the batch's rate. Entries go by their days, and then as they were recorded.

### Assigning moths
- A plan is worked out afresh each time, so its assignments can change with any record.
- The keeper says how many breeders a week needs. That number doesn't grow when more eggs are wanted, and moths have no sex.
- After the breeders, the experiment whose moths have to emerge soonest is served first, and then the one that was booked first. One may be partly served. Demands take the oldest moths first.
- An experiment's moths are set aside as if they'd wait as long as its ages allow. A week's wait is the days until its Monday, or `min_age` if that's more, but never more than `max_age` or the days until its Sunday. That goes for moths that are already old enough too.

### Eggs
- Eggs are timed for the middle of the ages. The breeders' are brought forward if they'd otherwise take an experiment's moths, whether those come from eggs or from a move.
- An experiment that's too late for its own eggs still has a `start` today, if those would free moths for it by an exchange.
- If eggs have been learned to take over a year, none are asked for.
- A start or a move has the fewest insects whose moths of the right age make up what's lacking, or else give the most, once earlier demands that are short have taken theirs. Its other moths aren't counted on for that demand until it's recorded. A move lists those earlier demands in its `helps`, but they aren't promised what they'd take from a start.

### Moves
- A move is only suggested if it's too late for eggs, and never if it would be due over a year away. The place that it frees isn't offered to another in the same plan. The search is greedy, so it can miss a combination that would help more.
- A move leaves enough behind for each day that's assigned. Demands take other days of its tray that suit them, if that lets more go.
- The breeders' moves are chosen first, and may take another week's insects if spare ones can stand in. They spare the trays that experiments could use, unless that would cost some week a moth or take a kept place.
- A booking's move goes by each day's moths, to a warmer incubator or a cooler one. With a spread, the booking first has the moths that listed moves will give anyway, and then the move that's likely to give the most of what it lacks. A large split may be a moth or two from the best.
- If an earlier demand that's short would take a booking's moved moths, it's promised the other days' first. A move that's due on the booking's days is suggested even if that leaves the booking nothing.
- A booking's move may take its own assigned insects, if it then has more in all, and more of the tray's twentieths would be of its ages. Its `assigned` then shows only the moths that stay. Other demands may have the days that it gives up, unless a booking that's still short could then take a later one's moths.

### Short weeks
These apply while an experiment is booked, and a week is short of breeders and too late for eggs.
- Twice what the week lacks is held, out of each tray that any incubator within the limits could steer into it, even one that's full today. Trays that develop alike count as one. Bookings' moves, and eggs, get that many extra.
- With a spread, what's held is shared among the tray's days. For each moth that's lacking, it's one more than the moths that it could take to get one into that week in the coolest incubator, which is three if at least half of a tray is sure to emerge in its week. Each week adds 20 for rounding, and a booking's move leaves 21 more in such a tray. Booked or not, a split that would give a week only part of what it lacks, at a worse rate than that, isn't suggested.
- At each temperature, the week keeps a place for every tray that could be steered into it there, and one for new eggs if they could be, but no more than the moths that it lacks. Where there are fewer places than that, a booking can't even share a move that's made for the breeders.
