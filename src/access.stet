// Who is calling, and which tables they may change. All who work at the yard may read its records.

import json { Json }
import keys
import sql { Row }
import server/auth
import server/http { MaybeStaff, SignedIn, Staff }
import server/row_ids { Id }
import server/tables

// ## Callers

// The library knows a role by its number. The manager is its `Staff`, and so has to come last.
pub type Role = clerk | hand | manager
pub Role is Json
pub Role is Row

// The first migration adds this account, which is a manager's.
const admin_id: Str = "1"

data TokenOwner is Row { id: Int, role: Role }

// The admin's token is a setting. Every other is stored, as its hash.
pub fn sign_in(request: http.SignInRequest, admin_token: keys.Key) -> auth.SignIn<Text> {
  proof = auth.verify_key("ADMIN_TOKEN", request.bearer(), admin_token) catch e {
    return auth.key_unavailable(e)
  }

  if proof is not none {
    return auth.by_proof_lookup(proof, _ => :found(copy admin_id, Int(Role.manager)))
  }

  auth.by_hash(request.bearer(), hash => {
    owner = Accounts.whole().find_by_token<TokenOwner>("token_hash", hash) else return :unknown
    :found("{owner.id}", Int(owner.role))
  })
}

// ## Tables

pub type Accounts {}

Accounts is tables.OfMember {
  name = "account"
  member_column = "id"
}

pub fn accounts_to_change(manager: Staff<Text>) -> sql.Writable<Accounts, sql.Everyone> {
  Accounts.whole().for_staff(manager)
}

pub type Materials {}
Materials is tables.Shared { name = "material" }

pub Materials is row_ids.Table {
  Key = Int
  fn column() -> row_ids.Column { Materials.whole().ids_in("id") }
}

pub fn materials() -> sql.Rows<Materials> { Materials.rows().read_only() }

pub fn materials_to_change(_: Staff<Text>) -> sql.Writable<Materials, sql.Everyone> {
  Materials.rows()
}

pub type Yard {}
Yard is tables.Shared { name = "yard" }

pub fn yard() -> sql.Rows<Yard> { Yard.rows().read_only() }
pub fn yard_to_change(_: Staff<Text>) -> sql.Writable<Yard, sql.Everyone> { Yard.rows() }
