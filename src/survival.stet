// Learns what share of insects survive each stage, and works out numbers from those shares.
import json { Json }
import sql { Row }
import ./census { PositiveCount }
import ./development { FirstStage, Stage }

// A chance is never zero, so that some number of eggs is always enough.
pub type Chance = Decimal(4) where 0.0001 <= it <= 1

// A chance of 1, in its units, which are ten-thousandths.
pub const certain = 10_000

// Returns the chance that both things happen, rounded down as far as a chance can be.
pub fn both(first: Chance, second: Chance) -> Chance {
  claim first.units * second.units < (result.units + 1) * 10_000
  claim result.units == 1 or result.units * 10_000 <= first.units * second.units

  Chance.units(max(first.units * second.units / certain, 1))
}

// Returns how many of `count` insects are expected to survive, rounded down.
pub fn survivors(count: Size, chance: Chance) -> Size {
  claim result * 10_000 <= count * chance.units < (result + 1) * 10_000

  count * chance.units / certain
}

// Returns the fewest insects of which `wanted` are expected to survive.
pub fn needed_for(wanted: Size, chance: Chance) -> Size {
  claim result * chance.units >= wanted * 10_000
  claim (result - 1) * chance.units < wanted * 10_000

  (wanted * certain).ceil_div(chance.units)
}

// The chance of getting through each stage, and an adult's chance of living one more day.
pub data Survival { egg: Chance, larva: Chance, pupa: Chance, adult_per_day: Chance }
pub Survival is Json, Row

pub fn Survival.egg_to_adult(self) -> Chance {
  spec exact = @egg.units * @larva.units * @pupa.units
  claim result.units == 1 or result.units * 100_000_000 <= exact
  claim exact < (result.units + 2) * 100_000_000

  later = both(@larva, @pupa)
  both(@egg, later)
}

pub fn Survival.adult_for(self, days: Int) -> Chance {
  var chance: Chance = 1
  for _ in 0..days { chance = both(chance, @adult_per_day) }

  chance
}

// ## Learning

pub data Outcomes is Json { survived: Size = 0, died: Size = 0 }

// What has been seen of each stage. For adults, each day that one lived is an outcome.
pub data Evidence is Json {
  egg: Outcomes = Outcomes {},
  larva: Outcomes = Outcomes {},
  pupa: Outcomes = Outcomes {},
  adult_days: Outcomes = Outcomes {},
}

// Insects that left for good, once so many of the batch had died in the same stage.
pub data Transfer { count: PositiveCount, died_before: Size }

// How many of a batch's insects have got to one stage, and no further. The transfers are in order.
pub data Fates { living: Size = 0, died: Size = 0, transfers: List<Transfer> = [] }

pub fn Fates.add_transfer(edit self, count: PositiveCount) {
  @transfers.push(Transfer { count, died_before: @died })
}

pub data BatchFates {
  first_stage: FirstStage = :egg,
  egg: Fates = Fates {},
  larva: Fates = Fates {},
  pupa: Fates = Fates {},
  adult: Fates = Fates {},
  emerged: Size = 0,
  adult_days: Size = 0,
}

pub fn BatchFates.at(self, stage: Stage) -> edit Fates {
  match stage {
    :egg => @egg
    :larva => @larva
    :pupa => @pupa
    :adult => @adult
  }
}

fn Fates.total(self) -> Size { @living + @died + @transfers.sum(transfer => transfer.count) }

// Returns the deaths to set against the insects that were seen to survive the stage, rounded up. A
// transfer takes its share of the deaths so far, or those that stay would be charged with them all.
// This gives the Kaplan-Meier estimate.
fn Fates.deaths_beside(self, survived: Size) -> Size {
  var alive = @total() + survived, counted = 0, millionths = 0
  for Transfer { count, died_before } in @transfers {
    alive -= died_before - counted
    millionths += (died_before - counted) * 1_000_000
    counted = died_before

    millionths = millionths * (alive - count) / alive
    alive -= count
  }

  millionths.ceil_div(1_000_000) + @died - counted
}

// A stage only counts once the whole batch is past it. Until then its deaths would be known and its
// survivors wouldn't. Insects that were transferred out tell nothing about the stage they left in.
// Nor do larvae or pupae about the stage they came in, since the keeper only has its survivors.
pub fn Evidence.add_batch(edit self, batch: BatchFates) {
  // Larvae or pupae teach nothing about the stage that they came in, or an earlier one.
  claim if batch.first_stage != :egg { @egg == old @egg and @larva == old @larva }
  claim if batch.first_stage == :pupa { @pupa == old @pupa }

  pupated = batch.pupa.total() + batch.emerged
  hatched = batch.larva.total() + pupated

  @adult_days.add(batch.adult_days, batch.adult.died)
  if batch.egg.living > 0 { return }
  if batch.first_stage == :egg { @egg.add(hatched, batch.egg.deaths_beside(hatched)) }
  if batch.larva.living > 0 { return }
  if batch.first_stage == :egg { @larva.add(pupated, batch.larva.deaths_beside(pupated)) }
  if batch.pupa.living > 0 or batch.first_stage == :pupa { return }
  @pupa.add(batch.emerged, batch.pupa.deaths_beside(batch.emerged))
}

fn Outcomes.add(edit self, survived: Size, died: Size) {
  @survived += survived
  @died += died
}

// The keeper's first guess counts as this many outcomes, so that a few insects can't sway a rate.
const guess_weight = 20

fn Outcomes.chance(self, guess: Chance) -> Chance {
  // Good news never lowers a rate below the guess, and bad news never raises it.
  claim if @died == 0 { result >= guess }
  claim if @survived == 0 { result <= guess }

  weighted = @survived * certain + guess_weight * guess.units
  Chance.units(max(weighted / (@survived + @died + guess_weight), 1))
}

pub fn Evidence.survival(self, guess: Survival) -> Survival {
  Survival {
    egg: @egg.chance(guess.egg),
    larva: @larva.chance(guess.larva),
    pupa: @pupa.chance(guess.pupa),
    adult_per_day: @adult_days.chance(guess.adult_per_day),
  }
}
