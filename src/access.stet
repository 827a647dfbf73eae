// Who is calling, and which tables they may reach. A statement takes each table from this module.

import error
import json { Json }
import keys
import sql { Row }
import server/auth
import server/db { Tx }
import server/http { SignedIn, Staff }
import server/row_ids
import server/tables
import server/verbs

// ## Callers

// In order of rank, since the library knows a role by its number. A manager is what it calls staff.
pub type Role = operator | inspector | manager
pub Role is Json
pub Role is Row

// The first migration adds this account, which is a manager.
pub const admin_id = 1

// Whose token a request came with. The admin's is a setting, and every other is stored as its hash.
pub type Bearer { account_id: Int, token_hash: [u8; 32]? }

fn Bearer.name(self) -> Text { "{@account_id}" }

data TokenOwner is Row { id: Int, role: Role }

pub fn sign_in(request: http.SignInRequest, admin_token: keys.Key) -> auth.SignIn<Bearer> {
  proof = auth.verify_key("ADMIN_TOKEN", request.bearer(), admin_token) catch e {
    return auth.key_unavailable(e)
  }

  if proof is not none {
    admin = Bearer { account_id: admin_id, token_hash: none }
    return auth.by_proof_lookup_with_id(proof, _ => :found(admin, Int(Role.manager)), Bearer.name)
  }

  auth.by_hash_with_id(request.bearer(), find_bearer, Bearer.name)
}

fn find_bearer(take token_hash: [u8; 32]) -> auth.LookupResult<Bearer> {
  owner = Accounts.whole().find_by_token<TokenOwner>("token_hash", token_hash) else return :unknown
  :found(Bearer { account_id: owner.id, token_hash }, Int(owner.role))
}

// `sign_in` runs before a request's body has arrived, and its token may have been replaced since.
// So each kind of caller is admitted by this, in the handler's own transaction.
fn check_token(edit tx: Tx, caller: SignedIn<Bearer>) {
  hash = caller.id.token_hash else return
  if tx.one<Int>("select id from {Accounts.readable(caller.owner())} where token_hash = {hash}")
      is none {
    fail error.new(401, "That token has been replaced.")
  }
}

// Anyone who has an account.
pub check Worker { pub readonly account_id: Int }

pub Worker is verbs.Caller<Bearer> {
  checks = ["token"]
  fn admit(take by: SignedIn<Bearer>, _given: (), edit tx: Tx) -> Worker {
    check_token(edit tx, by)
    Worker { account_id: by.id.account_id }
  }
}

// An inspector or a manager.
pub check Inspector { pub readonly account_id: Int }

pub Inspector is verbs.Caller<Bearer> {
  checks = ["token"]
  role = Int(Role.inspector)
  fn admit(take by: SignedIn<Bearer>, _given: (), edit tx: Tx) -> Inspector {
    check_token(edit tx, by)
    Inspector { account_id: by.id.account_id }
  }
}

pub check Manager { staff: Staff<Bearer> }

pub Manager is verbs.Caller<Bearer> {
  checks = ["token"]
  fn admit(take by: Staff<Bearer>, _given: (), edit tx: Tx) -> Manager {
    check_token(edit tx, http.caller_of_staff(by))
    Manager { staff: by }
  }
}

// ## Tables
// There's one shop, so everyone who's signed in shares every table but the accounts.

pub type Accounts {}

Accounts is tables.OfMember {
  name = "account"
  member_column = "id"
}

pub fn accounts(manager: Manager) -> sql.Writable<Accounts, sql.Everyone> {
  Accounts.whole().for_staff(manager.staff)
}

pub type Sheets {}
Sheets is tables.Shared { name = "sheet" }

pub Sheets is row_ids.Table {
  Key = Int
  fn column() -> row_ids.Column { Sheets.whole().ids_in("id") }
}

pub fn sheets() -> sql.Writable<Sheets, sql.Everyone> { Sheets.rows() }

pub type Pieces {}
Pieces is tables.Shared { name = "piece" }

pub Pieces is row_ids.Table {
  Key = Int
  fn column() -> row_ids.Column { Pieces.whole().ids_in("id") }
}

pub fn pieces() -> sql.Writable<Pieces, sql.Everyone> { Pieces.rows() }

pub type Cuts {}
Cuts is tables.Shared { name = "cut" }

pub fn cuts() -> sql.Writable<Cuts, sql.Everyone> { Cuts.rows() }

pub type Cabinets {}
Cabinets is tables.Shared { name = "cabinet" }

pub Cabinets is row_ids.Table {
  Key = Int
  fn column() -> row_ids.Column { Cabinets.whole().ids_in("id") }
}

pub fn cabinets() -> sql.Writable<Cabinets, sql.Everyone> { Cabinets.rows() }

pub type Panels {}
Panels is tables.Shared { name = "panel" }

pub Panels is row_ids.Table {
  Key = Int
  fn column() -> row_ids.Column { Panels.whole().ids_in("id") }
}

pub fn panels() -> sql.Writable<Panels, sql.Everyone> { Panels.rows() }

pub type Defects {}
Defects is tables.Shared { name = "defect" }

pub Defects is row_ids.Table {
  Key = Int
  fn column() -> row_ids.Column { Defects.whole().ids_in("id") }
}

pub fn defects() -> sql.Writable<Defects, sql.Everyone> { Defects.rows() }

pub type Remakes {}
Remakes is tables.Shared { name = "remake" }

pub Remakes is row_ids.Table {
  Key = Int
  fn column() -> row_ids.Column { Remakes.whole().ids_in("id") }
}

pub fn remakes() -> sql.Writable<Remakes, sql.Everyone> { Remakes.rows() }
