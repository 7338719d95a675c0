// Where each of a batch's insects is. Every change takes some from one place and puts them in
// another, or corrects one place along with the starting count, so the batch always adds up.
part proofs/census

import sql { Row }
import time { Date }

// A number of insects from one batch.
pub type Count = Int where 0 <= it <= 1_000_000
pub type PositiveCount = Count where it >= 1

// The living insects in a tray that are counted together: the adults that emerged on one day, or
// else all those that are still developing.
pub data Cohort { tray_id: Int, emerged_on: Date? }
pub Cohort is Row

pub type Place = alive(Cohort) | used | dead | transferred

pub type Census {
  pub readonly starting_count: Count,
  pub readonly living: Map<Cohort, Count>,
  pub readonly used: Count,
  pub readonly dead: Count,
  pub readonly transferred: Count,
}
  // The starting count equals the living insects plus those used, dead or transferred out.
  claim @starting_count == @living.values().sum() + @used + @dead + @transferred

// Returns none if the counts don't add up.
pub fn Census.of(
  starting_count: Count,
  take living: Map<Cohort, Count>,
  used: Count,
  dead: Count,
  transferred: Count,
) -> Census? {
  if starting_count != living.values().sum() + used + dead + transferred { return none }
  Census { starting_count, living, used, dead, transferred }
}

pub fn Census.count(self, place: Place) -> Count {
  match place {
    :alive(cohort) => @living.get(cohort) else 0
    :used => @used
    :dead => @dead
    :transferred => @transferred
  }
}

// Takes `count` insects from one place to another. Returns false if there aren't that many.
pub fn Census.shift(edit self, from: Place, to: Place, count: Count) -> Bool {
  require from != to

  claim result == (count <= (old self).count(from))
  claim @starting_count == old @starting_count
  claim if not result { identical(self, old self) }
  claim if result {
    @count(from) == (old self).count(from) - count and @count(to) == (old self).count(to) + count
  }

  claim every other: Place {
    other == from or other == to or @count(other) == (old self).count(other)
  }

  if count > @count(from) { return false }

  match from {
    :alive(cohort) => @living.get_or_insert(cohort, 0) -= count
    :used => @used -= count
    :dead => @dead -= count
    :transferred => @transferred -= count
  }

  match to {
    :alive(cohort) => @living.get_or_insert(cohort, 0) += count
    :used => @used += count
    :dead => @dead += count
    :transferred => @transferred += count
  }

  true
}

// Returns how many of the batch's insects are no longer in the cohort that they all began in.
pub fn Census.gone_from(self, first: Cohort) -> Count { @starting_count - @count(:alive(first)) }

// Corrects the starting count, and gives the difference to the cohort that the batch began in.
// Returns false if more than that many have left it.
pub fn Census.correct(edit self, first: Cohort, starting_count: PositiveCount) -> Bool {
  spec corrected = (old self).count(:alive(first)) + starting_count - old @starting_count
  claim result == (corrected >= 0)
  claim if not result { identical(self, old self) }
  claim if result {
    @starting_count == starting_count and @count(:alive(first)) == corrected
  }

  claim every other: Place {
    other == :alive(first) or @count(other) == (old self).count(other)
  }

  gone = @gone_from(first)
  if starting_count < gone { return false }

  @living[first] = starting_count - gone
  @starting_count = starting_count
  true
}
