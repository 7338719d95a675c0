// Shows and changes the colony's settings, which are the one row of their table.
import sql { Row }
import server/db { Tx }
import server/http
import server/row
import server/verbs { Verbs }
import ./access { Keeper, Member }
import ./colony { Colony }

pub fn add_routes(edit router: http.Router<Text>) {
  router.query("GET /colony", show_colony)
  router.change("PATCH /colony", change_colony)
}

data Saved is Row { id: Int, colony: Colony }

fn load_row(edit tx: Tx) -> Saved {
  row.required(tx.one<Saved>("select * from {access.colony()}"))
}

pub fn load(edit tx: Tx) -> Colony { load_row(edit tx).colony }

fn show_colony(_: Member, edit tx: Tx) -> Colony { load(edit tx) }

fn change_colony(keeper: Keeper, edit tx: Tx, patch: http.Patch<Colony>) -> Colony {
  before = load_row(edit tx)
  after = Saved { ..before, colony: patch.applied_to(before.colony) }
  tx.save(access.colony_to_change(keeper), before, after)
  after.colony
}
