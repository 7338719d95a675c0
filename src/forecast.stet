// When a tray's developing insects will emerge, and how many of them can be counted on.
import time { Date }
import ./calendar
import ./census { Count }
import ./colony { Colony }
import ./development { Celsius, DegreeDays, Growth }
import ./survival { Chance, Survival }

// The insects in one tray that haven't emerged yet.
pub data Brood {
  batch_id: Int,
  tray_id: Int,
  incubator_id: Int,
  celsius: Celsius,
  count: Count,
  emerged: Count,  // How many adults have already come out of this tray.
  heat: DegreeDays,
  is_overdue: Bool,
}

// Adults don't all come out on the estimated day, so a tray has this long before it's given up on.
const grace_days = 3

// An overdue tray should have emerged a while ago, and nothing has come out of it lately. What's
// left in it is likely to be dead. `heat_before` gives the heat that it had before a day.
pub fn is_overdue(
  growth: Growth,
  today: Date,
  last_emerged_on: Date?,
  heat_before: fn(Date) -> DegreeDays,
) -> Bool {
  cutoff = calendar.after(today, -grace_days - 1)
  if last_emerged_on is some(day) and day > cutoff { return false }
  heat_before(cutoff) >= growth.heat_to_emerge()
}

// Returns the days until they emerge if they stay where they are, or none if they aren't expected.
pub fn Brood.days_to_emerge(self, growth: Growth) -> Int? {
  if @is_overdue { none } else { growth.days_to_emerge(@heat, @celsius) }
}

// Returns each insect's chance of becoming an adult, less the keeper's margin.
//
// Dead larvae are seen as they die, so only the rest of that stage's losses are still to come. Dead
// eggs and pupae only show when the others hatch or emerge.
pub fn chance_to_emerge(colony: Colony, rates: Survival, heat: DegreeDays) -> Chance {
  growth = colony.growth
  colony.with_margin(match growth.stage_at(heat) {
    :egg => rates.egg_to_adult()
    :larva => {
      loss = 10_000 - rates.larva.units
      to_come =
        (loss * (growth.heat_to_pupate() - heat).units).ceil_div(growth.larva_degree_days.units)
      survival.both(Chance.units(10_000 - to_come), rates.pupa)
    }
    :pupa | :adult => rates.pupa
  })
}

// Adults that have emerged use up the forecast, so that the dead pupae they leave aren't counted
// on.
pub fn Brood.expected_adults(self, chance: Chance) -> Size {
  // No more adults are counted on than there are insects.
  claim result <= @count

  max(survival.survivors(@count + @emerged, chance) - @emerged, 0)
}
