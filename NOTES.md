# Notes

## Open questions about the spec
- **Is a shelf the same as an incubator?** Here it is: one temperature, and room for so many trays. A shelf that runs warmer than the rest of its cabinet is registered as an incubator of its own.
- **How many breeders continue the colony?** The keeper says, as so many adults in each week. That number doesn't grow by itself when more eggs are wanted, and moths have no sex here.
- **Do the limits and the space bind the keeper too?** Only suggestions are bound. A move that a keeper has really made is recorded even if the incubator is full or too warm, since refusing it would falsify the tray's temperatures.

## What must always hold
1. No insect goes missing or is counted twice. A batch's starting count equals its living insects plus those used, dead or transferred out, and no count is below zero.
2. No experiment costs the colony a breeder. Breeders are reserved before any experiment is served.
3. No moth is promised twice, or promised for a day on which it's the wrong age.
4. No suggested move puts a tray outside my temperature limits, or in an incubator that has no room for it.
5. If I start the eggs that I'm told to, and they do as forecast, there are enough moths on the day.
6. Only a keeper changes the colony's records, and no other researcher can change my booking.
