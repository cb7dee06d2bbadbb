// Who is calling, and which tables they may change. All who work at the yard may read its records.

import error
import json { Json }
import keys
import sql { Row }
import server/auth
import server/db { Tx }
import server/http { SignedIn, Staff }
import server/row_ids { Id }
import server/tables
import server/verbs
import ./compost/progress { Day }
import ./journal { Action }

// ## Callers

// The library knows a role by its number. The manager is its `Staff`, and so has to come last.
pub type Role = clerk | hand | manager
pub Role is Json
pub Role is Row

// An account, and the stored token that it signed in with. ADMIN_TOKEN isn't one of those.
pub type Badge { account_id: Int, token_hash: [u8; 32]? }

fn Badge.account(self) -> Text { "{@account_id}" }

// The first migration adds this account, which is a manager's.
const admin = Badge { account_id: 1, token_hash: none }

data TokenOwner is Row { id: Int, role: Role }

// The admin's token is a setting. Every other is stored, as its hash.
pub fn sign_in(request: http.SignInRequest, admin_token: keys.Key) -> auth.SignIn<Badge> {
  proof = auth.verify_key("ADMIN_TOKEN", request.bearer(), admin_token) catch e {
    return auth.key_unavailable(e)
  }

  if proof is not none {
    return auth.by_proof_lookup_with_id(proof, _ => :found(admin, Int(Role.manager)), Badge.account)
  }

  auth.by_hash_with_id(request.bearer(), find_by_token, Badge.account)
}

fn find_by_token(take hash: [u8; 32]) -> auth.LookupResult<Badge> {
  owner = Accounts.whole().find_by_token<TokenOwner>("token_hash", hash) else return :unknown
  :found(Badge { account_id: owner.id, token_hash: hash }, Int(owner.role))
}

// Someone who still works at the yard, with the account that the journal names. Every change to a
// table starts from one of these.
pub check Worker { pub readonly id: Int }

// A manager may do either job.
pub check Clerk { pub readonly worker: Worker }
pub check Hand { pub readonly worker: Worker, pub readonly is_manager: Bool }
pub check Manager { staff: Staff<Badge> }

// Anyone may ask to correct a job. They only count as a worker once `may_correct` allows it.
pub check Corrector { worker: Worker, role: Role }

// A token can be ended after `sign_in` has seen it, so the write's own transaction looks again.
fn worker_of(by: SignedIn<Badge>, edit tx: Tx) -> Worker {
  if by.id.token_hash is some(hash) {
    own = Accounts.readable(by.owner())
    if tx.one<Int>("select id from {own} where token_hash = {hash}") is none {
      fail error.new(401, "That token has been ended.")
    }
  }

  Worker { id: by.id.account_id }
}

fn require_role(by: SignedIn<Badge>, role: Role) {
  claim fails == (by.role != Int(role) and by.role != Int(Role.manager))

  if by.role != Int(role) and by.role != Int(Role.manager) { fail error.forbidden() }
}

pub Worker is verbs.Caller<Badge> {
  checks = []
  fn admit(take by: SignedIn<Badge>, _given: (), edit tx: Tx) -> Worker { worker_of(by, edit tx) }
}

pub Clerk is verbs.Caller<Badge> {
  checks = ["clerk"]
  fn admit(take by: SignedIn<Badge>, _given: (), edit tx: Tx) -> Clerk {
    require_role(by, :clerk)
    Clerk { worker: worker_of(by, edit tx) }
  }
}

pub Hand is verbs.Caller<Badge> {
  checks = ["hand"]
  fn admit(take by: SignedIn<Badge>, _given: (), edit tx: Tx) -> Hand {
    require_role(by, :hand)
    Hand { worker: worker_of(by, edit tx), is_manager: by.role == Int(Role.manager) }
  }
}

pub Corrector is verbs.Caller<Badge> {
  checks = []
  fn admit(take by: SignedIn<Badge>, _given: (), edit tx: Tx) -> Corrector {
    Corrector { worker: worker_of(by, edit tx), role: Role.all[by.role] }
  }
}

pub Manager is verbs.Caller<Badge> {
  checks = []
  fn admit(take by: Staff<Badge>, _given: (), edit tx: Tx) -> Manager {
    _ = worker_of(http.caller_of_staff(by), edit tx)
    Manager { staff: by }
  }
}

// Call this before adding an account, which has no id yet, or giving out one's token.
pub fn Manager.require_may_let_in(self, role: Role, account_id: Int? = none) {
  own_id = @staff.id.account_id
  if role == :manager and own_id != admin.account_id and account_id != own_id {
    fail error.new(403, "Only account 1 can let another person in as a manager.")
  }
}

// What decides who may correct a job. Its action is that of its first entry.
pub data Authorship { action: Action, account_id: Int, day: Day, corrected_by: List<Int> }

// Only a manager can correct another's job, so that's who anyone else that corrected it was.
fn may_correct(role: Role, account_id: Int, job: Authorship, today: Day) -> Bool {
  claim if role == :manager { result }
  claim if role != :manager {
    result
      == (job.account_id == account_id
        and job.day == today
        and every other in job.corrected_by { other == account_id }
        and (role == :clerk and job.action is :received | :sold
          or role == :hand and job.action is :probed | :turned))
  }

  is_own_kind = match role {
    :manager => return true
    :clerk => job.action is :received | :sold
    :hand => job.action is :probed | :turned
  }

  is_own_kind
    and job.account_id == account_id
    and job.day == today
    and job.corrected_by.all(other => other == account_id)
}

pub fn Corrector.admit_to(self, job: Authorship, today: Day) -> Worker {
  if not may_correct(@role, @worker.id, job, today) { fail error.forbidden() }
  @worker
}

// ## Tables

pub type Accounts {}

Accounts is tables.OfMember {
  name = "account"
  member_column = "id"
}

pub fn accounts(manager: Staff<Badge>) -> sql.Rows<Accounts> {
  Accounts.whole().for_staff(manager).read_only()
}

pub fn accounts_to_change(manager: Manager) -> sql.Writable<Accounts, sql.Everyone> {
  Accounts.whole().for_staff(manager.staff)
}

pub data HandId { id: Int }
pub HandId is Row

// Whoever makes a correction, it has to know which later weighings were a hand's. No reply shows
// these, and an account's role never changes.
pub fn hands() -> sql.Rows<HandId> { Accounts.whole().any_owner_read<HandId>("role = 'hand'") }

pub type Materials {}
Materials is tables.Shared { name = "material" }

pub Materials is row_ids.Table {
  Key = Int
  fn column() -> row_ids.Column { Materials.whole().ids_in("id") }
}

pub fn materials() -> sql.Rows<Materials> { Materials.rows().read_only() }

pub fn materials_to_change(_: Manager) -> sql.Writable<Materials, sql.Everyone> { Materials.rows() }

pub type Yard {}
Yard is tables.Shared { name = "yard" }

pub fn yard() -> sql.Rows<Yard> { Yard.rows().read_only() }
pub fn yard_to_change(_: Manager) -> sql.Writable<Yard, sql.Everyone> { Yard.rows() }

pub type Lots {}
Lots is tables.Shared { name = "lot" }

pub Lots is row_ids.Table {
  Key = Int
  fn column() -> row_ids.Column { Lots.whole().ids_in("id") }
}

pub fn lots() -> sql.Rows<Lots> { Lots.rows().read_only() }
pub fn lots_to_change(_: Worker) -> sql.Writable<Lots, sql.Everyone> { Lots.rows() }

pub type Windrows {}
Windrows is tables.Shared { name = "windrow" }

pub fn rows() -> sql.Rows<Windrows> { Windrows.rows().read_only() }
pub fn rows_to_change(_: Worker) -> sql.Writable<Windrows, sql.Everyone> { Windrows.rows() }

pub type Ingredients {}
Ingredients is tables.Shared { name = "ingredient" }

pub fn ingredients() -> sql.Rows<Ingredients> { Ingredients.rows().read_only() }

pub fn ingredients_to_change(_: Worker) -> sql.Writable<Ingredients, sql.Everyone> {
  Ingredients.rows()
}

pub type Journal {}
Journal is tables.Shared { name = "entry" }

pub fn journal() -> sql.Rows<Journal> { Journal.rows().read_only() }
pub fn journal_to_change(_: Worker) -> sql.Writable<Journal, sql.Everyone> { Journal.rows() }

pub type Corrections {}
Corrections is tables.Shared { name = "correction" }

pub fn corrections() -> sql.Rows<Corrections> { Corrections.rows().read_only() }

pub fn corrections_to_change(_: Worker) -> sql.Writable<Corrections, sql.Everyone> {
  Corrections.rows()
}

pub type Amendments {}
Amendments is tables.Shared { name = "amendment" }

pub fn amendments() -> sql.Rows<Amendments> { Amendments.rows().read_only() }

pub fn amendments_to_change(_: Worker) -> sql.Writable<Amendments, sql.Everyone> {
  Amendments.rows()
}
