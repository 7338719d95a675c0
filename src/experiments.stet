// Flight experiments, each of which needs so many adults of certain ages on one day.
import error
import json { Json }
import sql { Row, Rows }
import time { Date }
import server/db { Page, Tx }
import server/http { Created, MaybeStaff }
import server/owned
import server/row
import server/row_ids { Id }
import server/verbs { Verbs }
import ./access { Experiments, Member }
import ./calendar
import ./colony { Ages, Moths }

pub fn add_routes(edit router: http.Router<Text>) {
  router.read("GET /experiments", list_experiments)
  router.change("POST /experiments", book)
  router.query("GET /experiments/:id", show_experiment)
  router.change("PATCH /experiments/:id", rebook)
  router.change("DELETE /experiments/:id", cancel)
}

type Title = Text where 1 <= it.char_count() <= 200

pub data Experiment is Json, Row {
  id: Id<Experiments>,
  title: Title,
  day: Date,
  moths: Moths,
  ages: Ages,
  booked_by: Int,
  flown: Size,
}

// Each experiment, with the number of moths that it has had.
pub fn current() -> Rows<Experiment> {
  """
    select id, title, day, moths, min_age, max_age, booked_by,
      (select coalesce(sum(count), 0)::bigint from {access.entries()}
        where entry.experiment_id = experiment.id) as flown
    from {access.experiments()}
    """
}

pub fn find(edit tx: Tx, id: Int) -> Experiment {
  tx.find<Experiment>(current(), id) else fail error.new(404, "There's no such experiment.")
}

data Filter is http.Query { from: Date? = none }

fn list_experiments(_: Member, filter: Filter, paging: owned.Wanted<100>) -> Page<Experiment> {
  var rows = current()
  if filter.from is some(day) { rows = rows.where("day >= {day}") }

  db.page<Experiment>(rows, "day, id", paging.page())
}

fn show_experiment(_: Member, edit tx: Tx, id: Int) -> Experiment { find(edit tx, id) }

data NewExperiment is Json { title: Title, day: Date, moths: Moths, ages: Ages }

fn refuse_past(day: Date) {
  if day < calendar.today() {
    fail error.bad_request("That day has passed.", code: "in_the_past")
  }
}

fn book(member: Member, edit tx: Tx, new: NewExperiment) -> Created<Experiment> {
  refuse_past(new.day)
  id = row.required(tx.execute_one<Int>("""
    insert into {access.own_experiments(member)} (title, day, moths, min_age, max_age, booked_by)
    values ({new.title}, {new.day}, {new.moths}, {new.ages.min_age}, {new.ages.max_age},
      {access.account_id(member)})
    returning id
    """))
  Created(find(edit tx, id))
}

fn refuse_flown(flown: Size) {
  if flown > 0 {
    fail error.conflict("That experiment has flown moths.", code: "already_flown")
  }
}

fn rebook(
  user: MaybeStaff<Text>,
  edit tx: Tx,
  id: Int,
  patch: http.Patch<NewExperiment>,
) -> Experiment {
  Experiment { title, day, moths, ages, flown, .. } = find(edit tx, id)
  new = patch.applied_to(NewExperiment { title, day, moths, ages })
  if new.day != day { refuse_past(new.day) }
  if new.day != day or new.ages != ages { refuse_flown(flown) }

  tx.must_change("""
    update {access.experiments_to_change(user)}
    set title = {new.title}, day = {new.day}, moths = {new.moths}, min_age = {new.ages.min_age},
      max_age = {new.ages.max_age}
    where id = {id}
    """)
  find(edit tx, id)
}

fn cancel(user: MaybeStaff<Text>, edit tx: Tx, id: Int) {
  refuse_flown(find(edit tx, id).flown)
  tx.must_change("delete from {access.experiments_to_change(user)} where id = {id}")
}
