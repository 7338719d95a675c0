// Who is calling, and which rows they may reach. The whole group may read the lab's records, but a
// statement can only change a table through a function here, which asks for proof of the right to.

import json { Json }
import keys
import sql { Everyone, Row, Rows, Writable }
import server/auth
import server/http { MaybeStaff, SignedIn, Staff }
import server/row_ids
import server/tables

// ## Callers

// In order of rank, since the library knows a role by its number.
pub type Role = researcher | keeper
pub Role is Json
pub Role is Row

// Anyone in the group, whether a researcher or a keeper.
pub type Member = SignedIn<Text>
pub type Keeper = Staff<Text>

// The first migration adds this account, which is a keeper's.
const admin_id: Str = "1"

data TokenOwner is Row { id: Int, role: Role }

// The admin's token is a setting. Every other is stored, as its hash.
pub fn sign_in(request: http.SignInRequest, admin_token: keys.Key) -> auth.SignIn<Text> {
  proof = auth.verify_key("ADMIN_TOKEN", request.bearer(), admin_token) catch e {
    return auth.key_unavailable(e)
  }

  if proof is not none {
    return auth.by_proof_lookup(proof, _ => :found(copy admin_id, Int(Role.keeper)))
  }

  auth.by_hash(request.bearer(), hash => {
    owner = Accounts.whole().find_by_token<TokenOwner>("token_hash", hash) else return :unknown
    :found("{owner.id}", Int(owner.role))
  })
}

pub fn account_id(member: Member) -> Int {
  member.id.to_int() else panic("sign_in gives each caller their account's id")
}

// ## Tables

pub type Accounts {}

Accounts is tables.OfMember {
  name = "account"
  member_column = "id"
}

pub fn accounts_to_change(keeper: Keeper) -> Writable<Accounts, Everyone> {
  Accounts.whole().for_staff(keeper)
}

pub type Incubators {}
Incubators is tables.Shared { name = "incubator" }

pub Incubators is row_ids.Table {
  Key = Int
  fn column() -> row_ids.Column { Incubators.whole().ids_in("id") }
}

pub fn incubators() -> Rows<Incubators> { Incubators.rows().read_only() }
pub fn incubators_to_change(_: Keeper) -> Writable<Incubators, Everyone> { Incubators.rows() }

pub type Readings {}
Readings is tables.Shared { name = "reading" }

pub fn readings() -> Rows<Readings> { Readings.rows().read_only() }
pub fn readings_to_change(_: Keeper) -> Writable<Readings, Everyone> { Readings.rows() }

pub type Batches {}
Batches is tables.Shared { name = "batch" }

pub fn batches() -> Rows<Batches> { Batches.rows().read_only() }
pub fn batches_to_change(_: Keeper) -> Writable<Batches, Everyone> { Batches.rows() }

pub type Trays {}
Trays is tables.Shared { name = "tray" }

pub fn trays() -> Rows<Trays> { Trays.rows().read_only() }
pub fn trays_to_change(_: Keeper) -> Writable<Trays, Everyone> { Trays.rows() }

pub type Stays {}
Stays is tables.Shared { name = "stay" }

pub fn stays() -> Rows<Stays> { Stays.rows().read_only() }
pub fn stays_to_change(_: Keeper) -> Writable<Stays, Everyone> { Stays.rows() }

pub type Cohorts {}
Cohorts is tables.Shared { name = "cohort" }

pub fn cohorts() -> Rows<Cohorts> { Cohorts.rows().read_only() }
pub fn cohorts_to_change(_: Keeper) -> Writable<Cohorts, Everyone> { Cohorts.rows() }

pub type Entries {}
Entries is tables.Shared { name = "entry" }

pub fn entries() -> Rows<Entries> { Entries.rows().read_only() }
pub fn entries_to_change(_: Keeper) -> Writable<Entries, Everyone> { Entries.rows() }

pub type Colonies {}
Colonies is tables.Shared { name = "colony" }

pub fn colony() -> Rows<Colonies> { Colonies.rows().read_only() }
pub fn colony_to_change(_: Keeper) -> Writable<Colonies, Everyone> { Colonies.rows() }

pub type Experiments {}

Experiments is tables.Shared {
  name = "experiment"
  fixed = ["booked_by"]
}

pub Experiments is row_ids.Table {
  Key = Int
  fn column() -> row_ids.Column { Experiments.whole().ids_in("id") }
}

pub fn experiments() -> Rows<Experiments> { Experiments.rows().read_only() }

pub fn own_experiments(member: Member) -> Writable<Experiments, Everyone> {
  Experiments.rows().restrict_to("booked_by = {account_id(member)}")
}

// A keeper may change any booking, and a researcher only their own.
pub fn experiments_to_change(user: MaybeStaff<Text>) -> Writable<Experiments, Everyone> {
  if user.staff is none { own_experiments(user.caller) } else { Experiments.rows() }
}
