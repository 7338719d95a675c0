// Incubators, each of which has one temperature at a time and room for so many trays.
import error
import json { Json }
import sql { Row }
import server/db { Tx }
import server/http { Created }
import server/row_ids { Id }
import server/verbs { Verbs }
import ./access { Incubators, Keeper }

pub fn add_routes(edit router: http.Router<Text>) {
  router.change("POST /incubators", add_incubator)
}

type Name = Text where 1 <= it.char_count() <= 100

// How many trays an incubator has room for.
pub type Capacity = Int where 0 <= it <= 100_000

pub data Incubator is Json, Row { id: Id<Incubators>, name: Text, capacity: Capacity }

data NewIncubator is Json { name: Name, capacity: Capacity }

fn add_incubator(keeper: Keeper, edit tx: Tx, new: NewIncubator) -> Created<Incubator> {
  added = tx.execute_one<Incubator>("""
    insert into {access.incubators_to_change(keeper)} (name, capacity)
    values ({new.name}, {new.capacity})
    on conflict (name) do nothing returning *
    """)
    else fail error.conflict("Another incubator has that name.", code: "name_taken")

  Created(added)
}
