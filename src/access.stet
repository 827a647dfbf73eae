// Who is calling, and which tables they may reach. A statement takes each table from this module.

import json { Json }
import keys
import sql { Row }
import server/auth
import server/http { SignedIn, Staff }
import server/row_ids
import server/tables
import server/verbs

// ## Callers

// In order of rank, since the library knows a role by its number. A manager is what it calls staff.
pub type Role = operator | inspector | manager
pub Role is Json
pub Role is Row

// An inspector or a manager.
pub type Inspector = verbs.HasRole<Text, 1>
expect Int(Role.inspector) == 1

// The first migration adds this account, which is a manager.
const admin_id: Str = "1"

data TokenOwner is Row { id: Int, role: Role }

// The admin's token is a setting. Every other is stored, as its hash.
pub fn sign_in(request: http.SignInRequest, admin_token: keys.Key) -> auth.SignIn<Text> {
  proof = auth.verify_key("ADMIN_TOKEN", request.bearer(), admin_token) catch e {
    return auth.key_unavailable(e)
  }

  if proof is not none {
    return auth.by_proof_lookup(proof, _ => :found(copy admin_id, Int(Role.manager)))
  }

  auth.by_hash(request.bearer(), hash => {
    owner = Accounts.whole().find_by_token<TokenOwner>("token_hash", hash) else return :unknown
    :found("{owner.id}", Int(owner.role))
  })
}

pub fn account_id(caller: SignedIn<Text>) -> Int {
  caller.id.to_int() else panic("sign_in names each caller by their account's id")
}

// ## Tables
// There's one shop, so everyone who's signed in shares every table but the accounts.

pub type Accounts {}

Accounts is tables.OfMember {
  name = "account"
  member_column = "id"
}

pub fn accounts_for_staff(staff: Staff<Text>) -> sql.Writable<Accounts, sql.Everyone> {
  Accounts.whole().for_staff(staff)
}

pub type Sheets {}
Sheets is tables.Shared { name = "sheet" }

pub Sheets is row_ids.Table {
  Key = Int
  fn column() -> row_ids.Column { Sheets.whole().ids_in("id") }
}

pub fn sheets() -> sql.Writable<Sheets, sql.Everyone> { Sheets.rows() }

pub type Pieces {}
Pieces is tables.Shared { name = "piece" }

pub Pieces is row_ids.Table {
  Key = Int
  fn column() -> row_ids.Column { Pieces.whole().ids_in("id") }
}

pub fn pieces() -> sql.Writable<Pieces, sql.Everyone> { Pieces.rows() }

pub type Cuts {}
Cuts is tables.Shared { name = "cut" }

pub fn cuts() -> sql.Writable<Cuts, sql.Everyone> { Cuts.rows() }

pub type Cabinets {}
Cabinets is tables.Shared { name = "cabinet" }

pub Cabinets is row_ids.Table {
  Key = Int
  fn column() -> row_ids.Column { Cabinets.whole().ids_in("id") }
}

pub fn cabinets() -> sql.Writable<Cabinets, sql.Everyone> { Cabinets.rows() }

pub type Panels {}
Panels is tables.Shared { name = "panel" }

pub Panels is row_ids.Table {
  Key = Int
  fn column() -> row_ids.Column { Panels.whole().ids_in("id") }
}

pub fn panels() -> sql.Writable<Panels, sql.Everyone> { Panels.rows() }

pub type Defects {}
Defects is tables.Shared { name = "defect" }

pub Defects is row_ids.Table {
  Key = Int
  fn column() -> row_ids.Column { Defects.whole().ids_in("id") }
}

pub fn defects() -> sql.Writable<Defects, sql.Everyone> { Defects.rows() }

pub type Remakes {}
Remakes is tables.Shared { name = "remake" }

pub Remakes is row_ids.Table {
  Key = Int
  fn column() -> row_ids.Column { Remakes.whole().ids_in("id") }
}

pub fn remakes() -> sql.Writable<Remakes, sql.Everyone> { Remakes.rows() }
