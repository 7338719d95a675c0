import ./fixtures { even_odds }

expect even_odds.egg_to_adult() == 0.5
expect Survival { ..even_odds, adult_per_day: 0.9 }.adult_for(2) == 0.81
expect survivors(9, 0.5) == 4 and needed_for(10, 0.3) == 34
expect both(0.0001, 0.0001) == 0.0001

fn evidence_of(batch: BatchFates) -> Evidence {
  var evidence = Evidence {}
  evidence.add_batch(batch)
  evidence
}

expect Evidence {}.survival(even_odds) == even_odds

test "a finished batch teaches every stage" {
  evidence = evidence_of(BatchFates {
    egg: Fates { died: 80 },
    larva: Fates { died: 20, transfers: [Transfer { count: 20, died_before: 0 }] },
    pupa: Fates { died: 30 },
    adult: Fates { died: 10 },
    emerged: 30,
    adult_days: 170,
  })

  expect evidence.egg == Outcomes { survived: 100, died: 80 }
  expect evidence.larva == Outcomes { survived: 60, died: 20 }
  expect evidence.survival(even_odds)
    == Survival { egg: 0.58, larva: 0.725, pupa: 0.625, adult_per_day: 0.95 }
}

test "transfers of one insect at a time teach the same as one of them all" {
  var singly = Fates { died: 250_000 }, at_once = Fates { died: 250_000 }
  for _ in 0..1000 { singly.add_transfer(1) }
  at_once.add_transfer(1000)

  expect singly.deaths_beside(749_000) == 249_667 and at_once.deaths_beside(749_000) == 249_667
}

test "a stage teaches nothing while some of the batch have yet to finish it" {
  larvae = BatchFates { egg: Fates { died: 5 }, larva: Fates { living: 50, died: 45 } }
  expect evidence_of(larvae) == Evidence { egg: Outcomes { survived: 95, died: 5 } }
  expect evidence_of(BatchFates { ..larvae, egg: Fates { living: 1 } }) == Evidence {}

  emerging = BatchFates { pupa: Fates { living: 1, died: 9 }, emerged: 40 }
  expect evidence_of(emerging).pupa == Outcomes {}
}
