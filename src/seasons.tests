// A lab that lives through the days, with a keeper who can follow its plans. It stands in for the
// database and the insects, so a test can run weeks of plans quickly.
import ./allocation { Lot }
import ./census { Count }
import ./crop
import ./emergence { Emerged }
import ./fixtures { adults, brood }
import ./forecast { Brood, Forecast, Turnout, Turnouts }
import ./lab { Adults, Lab, Purpose, Source }
import ./moves { IncubatorStatus }
import ./planner { Plan, make_plan }
import ./shares { Share }
import ./survival { BatchFates, Chance, Evidence, Survival }

// With the worst luck, as many die as can without lowering a tray's forecast. With fair luck they
// die at the expected rates, rounded down, and the margin turns out not to have been needed.
pub type Luck = worst | fair

// A lab in which the insects do as they're forecast to. Each incubator's id is its position plus
// one, and the first is at the rearing temperature.
pub data Season {
  state: Lab,
  luck: Luck,
  today: Int = 0,
  next_tray_id: Int = 100,
  fates: Map<Int, BatchFates> = Map(),  // These are by batch, and leave out the living.
}

fn Season.add_tray(edit self, insects: Brood) {
  @state.broods.push(Brood { ..insects, tray_id: @next_tray_id })
  @next_tray_id += 1
}

pub fn Season.count_trays(edit self) {
  for edit each_incubator in @state.incubators { each_incubator.trays = 0 }
  for tray in @state.broods { @state.incubators[tray.incubator_id - 1].trays += 1 }
}

// ## What the keeper does

pub fn Season.plan(edit self) -> Plan {
  @count_trays()
  make_plan(@state)
}

pub fn Season.make_moves(edit self, plan: Plan) {
  for move in plan.moves.list {
    tray_id = plan.moves.trays[move.from].brood.tray_id
    at = @state.broods.find_where(tray => tray.tray_id == tray_id) else panic("it's there")
    IncubatorStatus { incubator_id, celsius, .. } = @state.incubators[move.to]
    @state.broods[at].count -= move.count()
    @add_tray(Brood { ..@state.broods[at], count: move.count(), incubator_id, celsius })
  }

  @state.broods.retain(tray => tray.count > 0)
}

pub fn Season.start_eggs(edit self, count: Int?) {
  if count is some(eggs) { @add_tray(brood(@next_tray_id, eggs, 0)) }
}

pub fn is_source_of(cage: Adults, source: Source) -> Bool {
  cage.tray_id == source.tray_id and cage.day == source.lot.day
}

// Today's experiments fly their moths, and this week's breeders are caged once they're old enough.
pub fn Season.take_moths(edit self, plan: Plan) {
  for provision in plan.provisions {
    for Share { source, moths, .. } in provision.shares {
      is_taken = match provision.demand.purpose {
        :breeders(monday) => monday <= 0 and @state.colony.breeder_ages.allow(-source.lot.day)
        :held(_) => false
        :experiment(id) => @state.bookings.any(booked => booked.id == id and booked.day == 0)
      }

      if not is_taken { continue }
      if provision.demand.purpose is :breeders(_) { @state.bred_this_week += moths }
      edit cage =
        @state.adults.first_where(cage => is_source_of(cage, source)) else panic("they've emerged")
      cage.count -= moths
    }
  }
}

// ## What the insects do

// The adults that are still set aside die at the expected rate, rounded down for each demand. A
// week's are spared once its Monday is within `min_age` days, which is a limit in README.md.
pub fn Season.lose_adults(edit self, plan: Plan) {
  for provision in plan.provisions {
    is_waiting = match provision.demand.purpose {
      :breeders(monday) => monday > @state.colony.breeder_ages.min_age
      :held(_) => true
      :experiment(id) => @state.bookings.any(booked => booked.id == id and booked.day > 0)
    }

    for Share { source, moths, .. } in provision.shares {
      if not is_waiting or source.is_forecast() { continue }
      edit cage =
        @state.adults.first_where(cage => is_source_of(cage, source)) else panic("they've emerged")
      cage.count -= moths * (10_000 - @state.rates.adult_per_day.units) / 10_000
    }
  }
}

pub fn Season.next_day(edit self) {
  @today += 1
  edit state = @state
  state.monday = if state.monday == -6 { 0 } else { state.monday - 1 }
  if state.monday == 0 { state.bred_this_week = 0 }
  for edit booked in state.bookings { booked.day -= 1 }
  for edit cage in state.adults { cage.day -= 1 }
  state.bookings.retain(booked => booked.day >= 0)

  @develop()
}

// Eggs die as they're due to hatch, and larvae each day.
fn Season.develop(edit self) {
  (colony, rates, growth) = (@state.colony, @state.rates, @state.colony.growth)
  for edit tray in @state.broods {
    edit fates = @fates.get_or_insert(tray.batch_id, BatchFates {})
    stage = growth.stage_at(tray.heat)
    before = tray.forecast(colony, rates, @state.timing)
    tray.heat += growth.heat_per_day(tray.celsius)
    chance = forecast.chance_to_emerge(colony, rates, tray.heat)

    if chance != before.chance {
      living = match @luck {
        :worst => fewest_to_keep(before, chance)
        :fair => (tray.count * before.chance.units).ceil_div(chance.units)
      }

      fates.at(stage).died += tray.count - living
      tray.count = living
    }
  }

  @emerge()
}

// Returns the fewest insects that give as many moths at a new chance, in all and on each day.
fn fewest_to_keep(before: Forecast, chance: Chance) -> Int {
  var living = survival.needed_for(survival.survivors(before.count, before.chance), chance)
  for Lot { day, moths } in before.lots() {
    living = max(living, crop.insects_for(moths, chance, before.spread.twentieths_on(day)))
  }

  living
}

// Today's adults come out. The pupae that are left after a tray's last twentieth are found dead.
pub fn Season.emerge(edit self) {
  for edit tray in @state.broods {
    expected = tray.forecast(@state.colony, @state.rates, @state.timing)
    due = expected.spread.twentieths_on(0)
    if due == 0 { continue }

    emerged = tray.emerged.units / 1_000_000
    sound = (tray.count + emerged) * @state.rates.pupa.units * due
    count = match @luck {
      :worst => expected.moths_on(0)
      :fair => max((if due == 20 { sound.ceil_div(200_000) } else { sound / 200_000 }) - emerged, 0)
    }

    if edit @state.adults.first_where(cage => cage.tray_id == tray.tray_id and cage.day == 0)
        is some(cage) {
      cage.count += count
    } else {
      @state.adults.push(adults(tray.tray_id, count, 0))
    }

    if count > 0 { tray.add_adults(count) }

    edit fates = @fates.get_or_insert(tray.batch_id, BatchFates {})
    fates.emerged += count
    if due == 20 { fates.pupa.died += replace(edit tray.count, 0) }
  }

  @state.broods.retain(tray => tray.count > 0)
}

fn Brood.add_adults(edit self, count: Count) {
  turnout = Turnout { heat: @heat, adults: Emerged.units(count * 1_000_000) }
  @count -= count
  @emerged += turnout.adults
  @turnouts = Turnouts { count: @count, days: @turnouts.days + [turnout] }
  @has_begun_to_emerge = true
}

// ## What a test can ask

pub fn Season.learned_rates(self) -> Survival {
  var by_batch = copy @fates, evidence = Evidence {}
  for tray in @state.broods {
    stage = @state.colony.growth.stage_at(tray.heat)
    by_batch.get_or_insert(tray.batch_id, BatchFates {}).at(stage).living += tray.count
  }

  for _, fates in by_batch { evidence.add_batch(fates) }

  evidence.survival(@state.colony.guessed_survival)
}

// Returns whether adults that have come out are lowering some tray's later days.
pub fn Season.is_any_tray_ahead(self) -> Bool {
  @state.broods.any(tray => {
    expected = @state.forecast_of(tray)
    (brood, due) = (tray.count * 1_000_000 + tray.emerged.units, expected.spread.twentieths_on(0))
    tray.emerged.units * 200_000 - expected.in_margin > brood * expected.chance.units * due
  })
}

// Returns each demand's shortfall. Weeks are counted from the first day, so they keep their names.
pub fn Season.shortfalls(self, plan: Plan) -> Map<Purpose, Int> {
  var found = Map<Purpose, Int>()
  for provision in plan.provisions {
    match provision.demand.purpose {
      :breeders(monday) => found[:breeders(monday + @today)] = provision.short
      :experiment(id) => found[:experiment(id)] = provision.short
      :held(_) => {}
    }
  }

  found
}

pub fn Season.shorter_than(self, promised: Map<Purpose, Int>, plan: Plan) -> Purpose? {
  for purpose, short in @shortfalls(plan) {
    if promised.get(purpose) is some(most) and short > most { return purpose }
  }

  none
}
