// Who is calling, and which tables they may reach. A statement takes each table from one of these
// functions, and each function takes the kind of caller who may use it.

import error
import json { Json }
import keys
import sql { Row }
import server/auth
import server/http { SignedIn, Staff }
import server/row_ids
import server/tables
import server/verbs

// ## Callers

// The library knows a role by its position, and the last is its "staff".
pub type Role = facilities | clerk | manager
pub Role is Json
pub Role is Row

pub type Manager = Staff<Text>

// One of the facilities staff, or a manager.
pub check Facilities { pub readonly account_id: Int }

pub Facilities is verbs.Caller<Text> {
  checks = ["not a clerk"]
  fn admit(take by: SignedIn<Text>, _given: (), edit _tx: verbs.NoDatabase) -> Facilities {
    require_role(by, :facilities)
    Facilities { account_id: account_id(by.id) }
  }
}

// A clerk, or a manager.
pub check Clerk { pub readonly account_id: Int }

pub Clerk is verbs.Caller<Text> {
  checks = ["not facilities staff"]
  fn admit(take by: SignedIn<Text>, _given: (), edit _tx: verbs.NoDatabase) -> Clerk {
    require_role(by, :clerk)
    Clerk { account_id: account_id(by.id) }
  }
}

pub fn as_clerk(manager: Manager) -> Clerk { Clerk { account_id: account_id(manager.id) } }

fn require_role(caller: SignedIn<Text>, role: Role) {
  if caller.role != Int(role) and caller.role != Int(Role.manager) { fail error.forbidden() }
}

fn account_id(caller_id: Str) -> Int {
  caller_id.to_int() else panic("sign_in names a caller by their account's id")
}

// The first migration adds this account, which is a manager's.
const admin_id: Str = "1"

data TokenOwner is Row { id: Int, role: Role }

// The admin's token is a setting. Every other is stored, as its hash.
pub fn sign_in(request: http.SignInRequest, admin_token: keys.Key) -> auth.SignIn<Text> {
  proof = auth.verify_key("ADMIN_TOKEN", request.bearer(), admin_token) catch e {
    return auth.key_unavailable(e)
  }

  if proof is not none {
    return auth.by_proof_lookup(proof, _ => :found(copy admin_id, Int(Role.manager)))
  }

  auth.by_hash(request.bearer(), hash => {
    owner = Accounts.whole().find_by_token<TokenOwner>("token_hash", hash) else return :unknown
    :found("{owner.id}", Int(owner.role))
  })
}

// ## Tables
// The whole team shares every row, so a caller's role alone decides what they reach.

pub type Table<T> = sql.Writable<T, sql.Everyone>

pub type Accounts {}

Accounts is tables.OfMember {
  name = "account"
  member_column = "id"
}

pub fn accounts(manager: Manager) -> Table<Accounts> { Accounts.whole().for_staff(manager) }

pub type Buildings {}
Buildings is tables.Shared { name = "building" }

// A change that replies with a row's text needs that row's Id, which such a line allows.
pub Buildings is row_ids.Table {
  Key = Int
  fn column() -> row_ids.Column { Buildings.whole().ids_in("id") }
}

pub fn buildings() -> sql.Rows<Buildings> { Buildings.rows().read_only() }
pub fn editable_buildings(_: Manager) -> Table<Buildings> { Buildings.rows() }
pub fn lockable_buildings(_: Clerk) -> Table<Buildings> { Buildings.rows() }

pub type Meters {}

Meters is tables.Shared {
  name = "meter"
  fixed = ["building_id"]
}

pub Meters is row_ids.Table {
  Key = Int
  fn column() -> row_ids.Column { Meters.whole().ids_in("id") }
}

pub fn meters() -> sql.Rows<Meters> { Meters.rows().read_only() }
pub fn editable_meters(_: Facilities) -> Table<Meters> { Meters.rows() }

pub type Readings {}

Readings is tables.Shared {
  name = "reading"
  fixed = ["meter_id", "day"]
}

pub fn readings() -> sql.Rows<Readings> { Readings.rows().read_only() }
pub fn editable_readings(_: Facilities) -> Table<Readings> { Readings.rows() }

pub type Utilities {}
Utilities is tables.Shared { name = "utility" }

pub Utilities is row_ids.Table {
  Key = Int
  fn column() -> row_ids.Column { Utilities.whole().ids_in("id") }
}

pub fn utilities(_: Clerk) -> Table<Utilities> { Utilities.rows() }

pub type Bills {}

Bills is tables.Shared {
  name = "bill"
  fixed = ["building_id", "utility_id", "number", "issued_on", "is_correction", "cancels", "total"]
}

pub Bills is row_ids.Table {
  Key = Int
  fn column() -> row_ids.Column { Bills.whole().ids_in("id") }
}

pub fn bills(_: Clerk) -> Table<Bills> { Bills.rows() }

pub type Lines {}

Lines is tables.Shared {
  name = "line"
  fixed = [
    "bill_id", "meter_id", "kind", "first_day", "last_day", "is_estimated", "quantity", "rate",
    "amount",
  ]
}

pub fn lines(_: Clerk) -> Table<Lines> { Lines.rows() }

pub type Payments {}
Payments is tables.Shared { name = "payment" }

pub Payments is row_ids.Table {
  Key = Int
  fn column() -> row_ids.Column { Payments.whole().ids_in("id") }
}

pub fn payments(_: Clerk) -> sql.Rows<Payments> { Payments.rows().read_only() }
pub fn editable_payments(_: Clerk) -> Table<Payments> { Payments.rows() }

pub type Settlements {}

Settlements is tables.Shared {
  name = "settlement"
  fixed = ["building_id", "utility_id", "amount", "paid_on", "reference", "entered_by"]
}

pub Settlements is row_ids.Table {
  Key = Int
  fn column() -> row_ids.Column { Settlements.whole().ids_in("id") }
}

pub fn settlements(_: Clerk) -> Table<Settlements> { Settlements.rows() }
