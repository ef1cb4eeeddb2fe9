// Who is calling, and which rows they may reach. Everyone who's signed in may read the building's
// data. A statement takes each table from one of these functions, so a handler can only write to an
// officer's table if it has an Officer to pass.

import json { Json }
import keys
import sql { Row }
import server/auth
import server/http { SignedIn }
import server/owned
import server/row_ids
import server/tables

// ## Callers

pub type User = SignedIn<Text>

// The library's word for the privileged role is "staff", which here means everyone else.
pub type Officer = http.Staff<Text>

// The library keeps a caller's id as text.
pub fn account_id(caller_id: Str) -> Int {
  caller_id.to_int() else panic("sign_in only gives out account numbers")
}

// In order of rank, since the library knows a role by its number.
pub type Role = staff | officer
pub Role is Json
pub Role is Row

// The first migration adds this account, which is an officer.
pub const admin_id = 1

data TokenOwner is Row { id: Int, role: Role }

// The admin's token is a setting. Every other is stored, as its hash.
pub fn sign_in(request: http.SignInRequest, admin_token: keys.Key) -> auth.SignIn<Text> {
  proof = auth.verify_key("ADMIN_TOKEN", request.bearer(), admin_token) catch e {
    return auth.key_unavailable(e)
  }

  if proof is not none {
    return auth.by_proof_lookup(proof, _ => :found("{admin_id}", Int(Role.officer)))
  }

  auth.by_hash(request.bearer(), hash => {
    owner = Accounts.whole().find_by_token<TokenOwner>("token_hash", hash) else return :unknown
    :found("{owner.id}", Int(owner.role))
  })
}

// ## Tables

// A list's `after` and `limit`, from the query string.
pub type Paging = owned.Wanted<100>

pub type Writable<T: sql.Named> = sql.Writable<T, sql.Everyone>

pub type Accounts {}

Accounts is tables.OfMember {
  name = "account"
  member_column = "id"
}

pub fn accounts_for_officer(officer: Officer) -> Writable<Accounts> {
  Accounts.whole().for_staff(officer)
}

pub type Locations {}
Locations is tables.Shared { name = "location" }

pub fn locations() -> sql.Rows<Locations> { Locations.rows().read_only() }
pub fn locations_for_officer(_: Officer) -> Writable<Locations> { Locations.rows() }

pub type Classes {}
Classes is tables.Shared { name = "class" }

pub fn classes() -> sql.Rows<Classes> { Classes.rows().read_only() }
pub fn classes_for_officer(_: Officer) -> Writable<Classes> { Classes.rows() }

pub type CountingChanges {}
CountingChanges is tables.Shared { name = "counting_change" }

pub fn counting_changes() -> sql.Rows<CountingChanges> { CountingChanges.rows().read_only() }

pub fn counting_changes_for_officer(_: Officer) -> Writable<CountingChanges> {
  CountingChanges.rows()
}

pub type Groups {}
Groups is tables.Shared { name = "class_group" }

pub fn groups() -> sql.Rows<Groups> { Groups.rows().read_only() }
pub fn groups_for_officer(_: Officer) -> Writable<Groups> { Groups.rows() }

pub type MemberChanges {}
MemberChanges is tables.Shared { name = "member_change" }

pub fn member_changes() -> sql.Rows<MemberChanges> { MemberChanges.rows().read_only() }
pub fn member_changes_for_officer(_: Officer) -> Writable<MemberChanges> { MemberChanges.rows() }

pub type LimitChanges {}
LimitChanges is tables.Shared { name = "limit_change" }

pub fn limit_changes() -> sql.Rows<LimitChanges> { LimitChanges.rows().read_only() }
pub fn limit_changes_for_officer(_: Officer) -> Writable<LimitChanges> { LimitChanges.rows() }

pub type SeparationChanges {}
SeparationChanges is tables.Shared { name = "separation_change" }

pub fn separation_changes() -> sql.Rows<SeparationChanges> { SeparationChanges.rows().read_only() }

pub fn separation_changes_for_officer(_: Officer) -> Writable<SeparationChanges> {
  SeparationChanges.rows()
}

// Staff and officers alike write to the rest.

pub type Containers {}
Containers is tables.Shared { name = "container" }

pub fn containers() -> Writable<Containers> { Containers.rows() }

pub type Events {}
Events is tables.Shared { name = "event" }

pub fn events() -> Writable<Events> { Events.rows() }

pub type EventContainers {}
EventContainers is tables.Shared { name = "event_container" }

pub fn event_containers() -> Writable<EventContainers> { EventContainers.rows() }

pub type Stays {}
Stays is tables.Shared { name = "stay" }

pub fn stays() -> Writable<Stays> { Stays.rows() }

pub type Plans {}
Plans is tables.Shared { name = "plan" }

pub Plans is row_ids.Table {
  Key = Int
  fn column() -> row_ids.Column { Plans.whole().ids_in("id") }
}

pub fn plans() -> Writable<Plans> { Plans.rows() }
