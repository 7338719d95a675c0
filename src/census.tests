fn developing_in(tray_id: Int) -> Cohort { Cohort { tray_id, emerged_on: none } }

fn hundred_eggs() -> Census {
  Census.of(100, Map.of_pairs([(developing_in(1), 100)]), 0, 0, 0) else panic("that adds up")
}

expect Census.of(100, Map.of_pairs([(developing_in(1), 90)]), 5, 4, 0) is none

test "a shift takes only insects that are there" {
  var census = hundred_eggs()
  expect census.shift(:alive(developing_in(1)), :alive(developing_in(2)), 30)
  expect not census.shift(:alive(developing_in(2)), :dead, 31)
  expect census.shift(:alive(developing_in(2)), :dead, 30)
  expect not census.shift(:alive(developing_in(3)), :used, 1)
  expect census.count(:alive(developing_in(1))) == 70 and census.dead == 30
}

test "a correction changes only the first cohort, and can't take insects that have left it" {
  var census = hundred_eggs()
  expect census.shift(:alive(developing_in(1)), :alive(developing_in(2)), 30)
  expect census.shift(:alive(developing_in(1)), :dead, 10)

  expect not census.correct(developing_in(1), 39) and census.starting_count == 100
  expect census.correct(developing_in(1), 40) and census.count(:alive(developing_in(1))) == 0
  expect census.correct(developing_in(1), 1_000_000)
  expect census.count(:alive(developing_in(1))) == 999_960
  expect census.count(:alive(developing_in(2))) == 30 and census.dead == 10
}
