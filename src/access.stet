// Who is calling, and which tables they may change. All who work at the yard may read its records.

import error
import json { Json }
import keys
import sql { Row }
import server/auth
import server/http { MaybeStaff, SignedIn, Staff }
import server/row_ids { Id }
import server/tables
import server/verbs { NoDatabase }

// ## Callers

// The library knows a role by its number. The manager is its `Staff`, and so has to come last.
pub type Role = clerk | hand | manager
pub Role is Json
pub Role is Row

// The first migration adds this account, which is a manager's.
const admin_id: Str = "1"

data TokenOwner is Row { id: Int, role: Role }

// The admin's token is a setting. Every other is stored, as its hash.
pub fn sign_in(request: http.SignInRequest, admin_token: keys.Key) -> auth.SignIn<Text> {
  proof = auth.verify_key("ADMIN_TOKEN", request.bearer(), admin_token) catch e {
    return auth.key_unavailable(e)
  }

  if proof is not none {
    return auth.by_proof_lookup(proof, _ => :found(copy admin_id, Int(Role.manager)))
  }

  auth.by_hash(request.bearer(), hash => {
    owner = Accounts.whole().find_by_token<TokenOwner>("token_hash", hash) else return :unknown
    :found("{owner.id}", Int(owner.role))
  })
}

// Anyone who works at the yard, with the account that the journal names.
pub check Worker { pub readonly id: Int }

// A manager may do either job.
pub check Clerk { pub readonly worker: Worker }
pub check Hand { pub readonly worker: Worker }

fn worker_of(by: SignedIn<Text>) -> Worker {
  Worker { id: by.id.to_int() else panic("sign_in only gives an account's number") }
}

fn worker_as(by: SignedIn<Text>, role: Role) -> Worker {
  claim fails == (by.role != Int(role) and by.role != Int(Role.manager))

  if by.role != Int(role) and by.role != Int(Role.manager) { fail error.forbidden() }
  worker_of(by)
}

pub Worker is verbs.Caller<Text> {
  checks = []
  fn admit(take by: SignedIn<Text>, _given: (), edit _tx: NoDatabase) -> Worker { worker_of(by) }
}

pub Clerk is verbs.Caller<Text> {
  checks = ["clerk"]
  fn admit(take by: SignedIn<Text>, _given: (), edit _tx: NoDatabase) -> Clerk {
    Clerk { worker: worker_as(by, :clerk) }
  }
}

pub Hand is verbs.Caller<Text> {
  checks = ["hand"]
  fn admit(take by: SignedIn<Text>, _given: (), edit _tx: NoDatabase) -> Hand {
    Hand { worker: worker_as(by, :hand) }
  }
}

// ## Tables

pub type Accounts {}

Accounts is tables.OfMember {
  name = "account"
  member_column = "id"
}

pub fn accounts(manager: Staff<Text>) -> sql.Writable<Accounts, sql.Everyone> {
  Accounts.whole().for_staff(manager)
}

pub type Materials {}
Materials is tables.Shared { name = "material" }

pub Materials is row_ids.Table {
  Key = Int
  fn column() -> row_ids.Column { Materials.whole().ids_in("id") }
}

pub fn materials() -> sql.Rows<Materials> { Materials.rows().read_only() }

pub fn materials_to_change(_: Staff<Text>) -> sql.Writable<Materials, sql.Everyone> {
  Materials.rows()
}

pub type Yard {}
Yard is tables.Shared { name = "yard" }

pub fn yard() -> sql.Rows<Yard> { Yard.rows().read_only() }
pub fn yard_to_change(_: Staff<Text>) -> sql.Writable<Yard, sql.Everyone> { Yard.rows() }

pub type Lots {}
Lots is tables.Shared { name = "lot" }

pub Lots is row_ids.Table {
  Key = Int
  fn column() -> row_ids.Column { Lots.whole().ids_in("id") }
}

pub fn lots() -> sql.Rows<Lots> { Lots.rows().read_only() }
pub fn lots_to_change(_: Worker) -> sql.Writable<Lots, sql.Everyone> { Lots.rows() }

pub type Windrows {}
Windrows is tables.Shared { name = "windrow" }

pub fn rows() -> sql.Rows<Windrows> { Windrows.rows().read_only() }
pub fn rows_to_change(_: Worker) -> sql.Writable<Windrows, sql.Everyone> { Windrows.rows() }

pub type Ingredients {}
Ingredients is tables.Shared { name = "ingredient" }

pub fn ingredients() -> sql.Rows<Ingredients> { Ingredients.rows().read_only() }

pub fn ingredients_to_change(_: Worker) -> sql.Writable<Ingredients, sql.Everyone> {
  Ingredients.rows()
}

pub type Journal {}
Journal is tables.Shared { name = "entry" }

pub fn journal() -> sql.Rows<Journal> { Journal.rows().read_only() }
pub fn journal_to_change(_: Worker) -> sql.Writable<Journal, sql.Everyone> { Journal.rows() }
