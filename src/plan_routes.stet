// Loads the lab as it is today, and shows the plan for it. A plan is never saved, so it always
// follows the latest records.
import format
import json { Json }
import time { Date }
import server/db { Tx }
import server/http
import server/row
import server/verbs { Verbs }
import ./access { Member }
import ./calendar
import ./development { Celsius }
import ./experiments
import ./incubators
import ./lab { Adults, Booking, Lab }
import ./learning
import ./moves { IncubatorStatus, Move }
import ./planner { Plan, Provision }
import ./trays

pub fn add_routes(edit router: http.Router<Text>) {
  router.with(http.Options { cpu: 10s }, group => group.read("GET /plan", show_plan))
}

pub fn load_lab(edit tx: Tx, today: Date) -> Lab {
  learned = learning.load(edit tx, today)
  bred_this_week = row.required(tx.one<Size>("""
    select coalesce(sum(count), 0)::bigint from {access.entries()}
    where kind = 'bred' and day >= {today.monday()}
    """))
  adults = tx.all<Adults>("""
    select batch_id, tray_id, emerged_on - {today}::date as day, living as count
    from {access.cohorts()} where emerged_on is not null and living > 0 order by tray_id
    """)
  bookings = tx.all<Booking>("""
    select id, day - {today}::date as day, greatest(moths - flown, 0) as moths, min_age, max_age
    from {experiments.current()} experiment where day >= {today} order by id
    """)

  Lab {
    colony: learned.colony,
    rates: learned.rates,
    timing: learned.timing,
    monday: time.days_between(today, today.monday()),
    bred_this_week,
    broods: learned.broods,
    adults,
    bookings,
    incubators: load_incubators(edit tx),
  }
}

fn load_incubators(edit tx: Tx) -> List<IncubatorStatus> {
  tx.all<IncubatorStatus>("""
    select incubator.id as incubator_id, celsius, capacity, coalesce(occupied.trays, 0) as trays
    from {incubators.current()} incubator left join (
      select tray.incubator_id, count(*) as trays from {trays.current()} tray
      where tray.id in (select cohort.tray_id from {access.cohorts()} where cohort.living > 0)
      group by tray.incubator_id
    ) occupied on occupied.incubator_id = incubator.id
    order by incubator.id
    """)
}

fn show_plan(_: Member, request: http.Request) -> PlanView {
  today = calendar.today()
  state = db.snapshot(tx => load_lab(edit tx, today))
  request.compute(() => view(planner.make_plan(state), state, today))
}

// ## How a plan is shown

data PlanView is Json {
  today: Date,
  eggs_to_start: List<WeekView>,
  experiments: List<ExperimentView>,
  breeders: List<BreedersView>,
  moves: List<MoveView>,
  incubators: List<IncubatorView>,
  overdue_trays: List<Int>,
}

data WeekView is Json { week_of: Date, eggs: Int, days: List<StartView> }
data StartView is Json { day: Date, eggs: Int }
data ExperimentView is Json { id: Int, day: Date, provision: format.Flat<ProvisionView> }
data BreedersView is Json { week_of: Date, provision: format.Flat<ProvisionView> }

data ProvisionView is Json {
  wanted: Int,
  to_set_aside: Int,
  assigned: Int,
  trays: List<ShareView>,
  from_moves: Int,
  start: StartView?,
  short: Int,
}

data ShareView is Json {
  batch_id: Int,
  tray_id: Int,
  emerge_on: Date,
  is_forecast: Bool,
  moths: Int,
}

data MoveView is Json {
  tray_id: Int,
  count: Int,
  is_split: Bool,
  from_incubator_id: Int,
  to_incubator_id: Int,
  to_celsius: Celsius,
  emerge_on: Date,
  helps: List<HelpView>,
}

// It's either for an experiment, or for the breeders of a week.
data HelpView is Json { experiment_id: Int? = none, breeders_of: Date? = none, moths: Int }

data IncubatorView is Json { incubator: format.Flat<IncubatorStatus>, is_within_limits: Bool }

fn view(plan: Plan, state: Lab, today: Date) -> PlanView {
  days = Map.of(state.bookings, booking => (booking.id, calendar.after(today, booking.day)))
  var shown = PlanView {
    today,
    eggs_to_start: view_weeks(plan, state.monday, today),
    experiments: [],
    breeders: [],
    moves: plan.moves.list.map(move => view_move(move, plan, today)),
    incubators: state.incubators.map(incubator => IncubatorView {
      incubator: format.Flat(incubator),
      is_within_limits: state.colony.limits.allow(incubator.celsius),
    }),
    overdue_trays: state.broods.filter(brood => brood.is_overdue).map(brood => brood.tray_id),
  }

  for each_one in plan.provisions {
    provision = format.Flat(view_provision(each_one, today))
    match each_one.demand.purpose {
      :breeders(monday) =>
        shown.breeders.push(BreedersView { week_of: calendar.after(today, monday), provision })
      :held(_) => {}
      :experiment(id) => {
        day = days.get(id) else panic("only bookings are planned for")
        shown.experiments.push(ExperimentView { id, day, provision })
      }
    }
  }

  shown.experiments.sort_by(experiment => (experiment.day, experiment.id))
  shown
}

fn view_weeks(plan: Plan, this_monday: Int, today: Date) -> List<WeekView> {
  by_day = plan.eggs_by_day()
  List.filled_by(lab.weeks_ahead, week => {
    monday = this_monday + week * 7
    var days = List<StartView>()
    for day in monday..monday + 7 {
      if by_day.get(day) is some(eggs) {
        days.push(StartView { day: calendar.after(today, day), eggs })
      }
    }

    WeekView { week_of: calendar.after(today, monday), eggs: days.sum(start => start.eggs), days }
  })
}

fn view_provision(provision: Provision, today: Date) -> ProvisionView {
  ProvisionView {
    wanted: provision.demand.wanted,
    to_set_aside: provision.demand.need.moths,
    assigned: provision.assigned(),
    trays: provision.shares.map(share => ShareView {
      batch_id: share.source.batch_id,
      tray_id: share.source.tray_id,
      emerge_on: calendar.after(today, share.source.lot.day),
      is_forecast: share.source.is_forecast(),
      moths: share.moths,
    }),
    from_moves: provision.from_moves,
    start: provision.start()
      .map(start => StartView { day: calendar.after(today, start.day), eggs: start.eggs }),
    short: provision.short,
  }
}

fn view_move(move: Move, plan: Plan, today: Date) -> MoveView {
  (brood, incubator) = (plan.moves.trays[move.from].brood, plan.moves.incubators[move.to])
  MoveView {
    tray_id: brood.tray_id,
    count: move.count(),
    is_split: plan.moves.is_split(move),
    from_incubator_id: brood.incubator_id,
    to_incubator_id: incubator.incubator_id,
    to_celsius: incubator.celsius,
    emerge_on: calendar.after(today, move.day),
    helps: move.helps.filter_map(help => match plan.provisions[help.need].demand.purpose {
      :held(_) => none
      :experiment(id) => HelpView { experiment_id: id, moths: help.moths() }
      :breeders(monday) => HelpView {
        breeders_of: calendar.after(today, monday),
        moths: help.moths(),
      }
    }),
  }
}
