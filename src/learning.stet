// Gathers what recent batches say about survival, and about when adults emerge.
import json { Json }
import sql { Row }
import time { Date }
import server/db { Tx }
import server/http
import server/verbs { Verbs }
import ./access { Member }
import ./broods
import ./calendar
import ./colony { Colony }
import ./colony_routes
import ./development { FirstStage, Growth, Stage }
import ./forecast { Brood }
import ./ledger { Kind }
import ./survival { BatchFates, Chance, Evidence, Survival }
import ./timing { Sample, Timing }

pub fn add_routes(edit router: http.Router<Text>) {
  router.query("GET /survival", show_survival)
  router.with(http.Options { cpu: 10s }, group => group.query("GET /timing", show_timing))
}

// All that forecasts go by. Even one tray's depends on the others, since they teach survival.
pub data Learned { colony: Colony, rates: Survival, timing: Timing, broods: List<Brood> }

pub fn load(edit tx: Tx, today: Date) -> Learned {
  colony = colony_routes.load(edit tx)
  timing = load_timing(edit tx, colony.growth, today)
  developing = broods.load(edit tx, colony.growth, timing, today)
  rates = load_evidence(edit tx, colony.growth, today, developing).survival(colony.guessed_survival)
  Learned { colony, rates, timing, broods: developing }
}

// ## Survival

data SurvivalView is Json { rates: Survival, egg_to_adult: Chance, evidence: Evidence }

fn show_survival(_: Member, edit tx: Tx) -> SurvivalView {
  (colony, today) = (colony_routes.load(edit tx), calendar.today())

  // Only their stages matter here, and those don't go by the timing that has been learned.
  developing = broods.load(edit tx, colony.growth, Timing(colony.growth, []), today)
  evidence = load_evidence(edit tx, colony.growth, today, developing)
  rates = evidence.survival(colony.guessed_survival)
  SurvivalView { rates, egg_to_adult: rates.egg_to_adult(), evidence }
}

// Older batches are forgotten, since a colony's health and its diet change.
const days_remembered = 730

// `days_ago` is the days from each entry until today, added up over its insects. Splits have no
// stage, and are left out.
data Total is Row { batch_id: Int, kind: Kind, stage: Stage, count: Size, days_ago: Size }

data RecentBatch is Row { id: Int, first_stage: FirstStage }

fn load_evidence(edit tx: Tx, growth: Growth, today: Date, developing: [Brood]) -> Evidence {
  since = calendar.after(today, -days_remembered)

  // Entries are added up between one transfer and the next, so that each transfer keeps its place.
  // The adults that die today wait until the day is over, as those that live through it do.
  totals = tx.all<Total>("""
    select batch_id, kind, stage, sum(count)::bigint as count,
      sum(count * greatest({today}::date - day, 0))::bigint as days_ago
    from (
      select batch_id, kind, stage, count, day,
        count(*) filter (where kind = 'transferred')
          over (partition by batch_id order by day, entry.id) as transfers
      from {access.entries()} join {access.batches()} on batch.id = entry.batch_id
      where collected_on >= {since} and stage is not null
        and not (kind = 'died' and stage = 'adult' and day >= {today})
    ) entry
    group by batch_id, transfers, kind, stage order by batch_id, transfers, kind <> 'transferred'
    """)

  var recorded = Map<Int, BatchFates>()
  for batch in totals.chunks_by(total => total.batch_id) {
    recorded[batch[0].batch_id] = recorded_fates(batch)
  }

  var living = Map<(Int, Stage), Int>()
  for brood in developing {
    living.get_or_insert((brood.batch_id, growth.stage_at(brood.heat)), 0) += brood.count
  }

  recent = tx.all<RecentBatch>("select * from {access.batches()} where collected_on >= {since}")
  var evidence = Evidence {}
  for RecentBatch { id, first_stage } in recent {
    edit fates = recorded.get_or_insert(id, BatchFates {})
    fates.first_stage = first_stage
    for stage in Stage.all { fates.at(stage).living = living.get((id, stage)) else 0 }

    evidence.add_batch(fates)
  }

  evidence
}

// An adult has lived the days since it emerged, less the days since it died or left.
fn recorded_fates(totals: [Total]) -> BatchFates {
  var fates = BatchFates {}, adult_days = 0
  for total in totals {
    match total.kind {
      :emerged => fates.emerged += total.count
      :died => fates.at(total.stage).died += total.count
      :transferred => fates.at(total.stage).add_transfer(total.count)
      :split | :bred | :flown => {}
    }

    if total.stage == :adult {
      adult_days += if total.kind == :emerged { total.days_ago } else { -total.days_ago }
    }
  }

  BatchFates { ..fates, adult_days }
}

// ## Timing

fn show_timing(_: Member, edit tx: Tx) -> Timing {
  load_timing(edit tx, colony_routes.load(edit tx).growth, calendar.today())
}

// The adults that came out of one tray on one day.
data DayOfAdults is Row { batch_id: Int, tray_id: Int, day: Date, count: Size }

// A batch only counts once nothing in it is developing, since its fastest insects come out first.
// Larvae and pupae never do, since their earlier heat is a guess.
fn load_timing(edit tx: Tx, growth: Growth, today: Date) -> Timing {
  emergences = tx.all<DayOfAdults>("""
    select batch_id, tray_id, day, sum(count)::bigint as count
    from {access.entries()} join {access.batches()} on batch.id = entry.batch_id
    where kind = 'emerged' and first_stage = 'egg'
      and collected_on >= {calendar.after(today, -days_remembered)}
      and batch_id not in (
        select batch_id from {access.cohorts()} where emerged_on is null and living > 0)
    group by batch_id, tray_id, day
    """)

  batch_ids = Set.of(emergences.map(emergence => emergence.batch_id)).keys()
  past = broods.load_temperatures(edit tx, batch_ids) else return Timing(growth, [])
  samples = emergences.map((DayOfAdults { tray_id, day, count, .. }) => {
    heat_the_day_before = past.heat_before(growth, tray_id, calendar.after(day, -1))
    Sample.between(heat_the_day_before, past.heat_before(growth, tray_id, day), count)
  })

  Timing(growth, samples)
}
