// Finds how many insects to move, when more of them both give more moths and cost more. Each is
// rounded day by day, so the difference goes up and down, and halving alone would miss the best.

// The counts from `low` to `high`. None gives more than the last, or costs less than the first.
data Range { low: Size, high: Size, gives: Size, costs: Size }

fn Range.at_best(self, wanted: Size) -> Int { min(@gives - @costs, wanted) }

// Where insects give just what they cost, no range can be ruled out. Keeping only so many stops the
// search from trying every count of a large tray, for a moth or two of rounding.
const most_ranges = 256

// Returns the first count up to `most` that gains the most of what's `wanted`, or none if none
// gains anything. Neither function may fall as the count rises. A cost of none can't be paid.
pub fn fewest_for_most(
  most: Size,
  wanted: Size,
  gives: fn(Size) -> Size,
  costs: fn(Size) -> Size?,
) -> Size? {
  var ranges: List<Range> = [Range { low: 0, high: most, gives: gives(most), costs: try costs(0) }]
  while ranges.pop() is some(range) and range.at_best(wanted) > 0 {
    if range.low == range.high { return range.low }

    middle = (range.low + range.high) / 2
    ranges.push(Range { ..range, high: middle, gives: gives(middle) })
    if costs(middle + 1) is some(cost) {
      ranges.push(Range { ..range, low: middle + 1, costs: cost })
    }

    ranges.sort_by(next => (next.at_best(wanted), -next.low))
    if ranges.size > most_ranges { _ = ranges.remove(0) }
  }

  none
}

type Step = Int where 0 <= it <= 3

test "it finds what trying every count does" (steps: [(Step, Step); 30], wanted: u8, limit: u8) {
  gives = List.filled_by(31, count => steps[..count].sum(step => step.0))
  costs = List.filled_by(31, count => steps[..count].sum(step => step.1))
  var best: Size? = none, gain = 0
  for count in 0..=min(Int(limit), 30) {
    if min(gives[count] - costs[count], Int(wanted)) > gain {
      best = count
      gain = min(gives[count] - costs[count], Int(wanted))
    }
  }

  found = fewest_for_most(
    30,
    wanted,
    count => gives[count],
    count => {
      if count <= limit { costs[count] } else { none }
    },
  )

  expect found == best
}

test "it doesn't try every count of a million insects that give about what they cost" {
  var tries = 0
  gained = fewest_for_most(
    1_000_000,
    100,
    count => {
      tries += 1
      count / 7 + count / 7
    },
    count => count * 2 / 7,
  )

  expect gained is none and tries < 10_000
}
