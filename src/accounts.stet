// The manager adds accounts, and hands out their tokens.
import error
import json { Json }
import sql { Row }
import server/auth
import server/db { Page, Tx }
import server/http { Created, Staff }
import server/owned
import server/row
import server/verbs { Verbs }
import ./access { Badge, Manager, Role }

pub fn add_routes(edit router: http.Router<Badge>) {
  router.read("GET /accounts", list_accounts)
  router.change("POST /accounts", add_account)

  // A token is never stored, so a retry can't be sent the same one. It gets a new one.
  router.change("POST /accounts/:id/token", replace_token, key: :ignored)
  router.change("DELETE /accounts/:id/token", remove_token)
}

pub type Name = Text where 1 <= it.char_count() <= 100, not it.is_blank(), "can't be blank"

data Account is Json, Row { id: Int, name: Text, role: Role }

fn list_accounts(manager: Staff<Badge>, paging: owned.Wanted<100>) -> Page<Account> {
  db.page<Account>(access.accounts(manager), "id", paging.page())
}

data NewAccount is Json { name: Name, role: Role }
data Added is Json, Row { id: Int }

fn add_account(manager: Manager, edit tx: Tx, new: NewAccount) -> Created<Added> {
  manager.require_may_let_in(new.role)
  Created(row.required(tx.execute_one<Added>("""
    insert into {access.accounts_to_change(manager)} (name, role) values ({new.name}, {new.role})
    returning *
    """)))
}

// The account's last token stops working.
fn replace_token(manager: Manager, edit tx: Tx, id: Int) -> http.Response {
  account = error.found(tx.find<Account>(access.accounts_to_change(manager), id))
  manager.require_may_let_in(account.role, id)

  token = auth.new_token()
  tx.must_change(
    "update {access.accounts_to_change(manager)} set token_hash = {token.hash} where id = {id}"
  )
  http.json_with_token(201, "token", token)
}

// This is for someone who has left. Their account stays, since the journal names it. `must_change`
// fails with 404 if no row matches.
fn remove_token(manager: Manager, edit tx: Tx, id: Int) {
  tx.must_change(
    "update {access.accounts_to_change(manager)} set token_hash = null where id = {id}"
  )
}
