// Managers add, list and close accounts, and hand out their tokens.
import error
import json { Json }
import sql { Row }
import server/auth
import server/db { Page, Tx }
import server/http { Created }
import server/row
import server/row_ids { Id }
import ./access { Accounts }
import ./callers { Manager }
import ./paging { Paging }
import ./routes { Verbs }
import ./sign_in { Identity, Role }
import ./units { Name }
import ./vessels

pub fn add_routes(edit router: http.Router<Identity>) {
  router.query("GET /accounts", list_accounts)
  router.change("POST /accounts", add_account)
  router.change("POST /accounts/:id/close", close_account)

  // A token is never stored, so a retry can't be sent the same one. It gets a new one.
  router.change("POST /accounts/:id/token", replace_token, key: :ignored)
}

data Account is Json, Row {
  id: Id<Accounts>,
  name: Text,
  role: Role,
  is_closed: Bool,
  vessel_id: Int?,
}

data Filter is http.Query { vessel_id: Int? = none }

fn list_accounts(manager: Manager, edit tx: Tx, filter: Filter, paging: Paging) -> Page<Account> {
  var rows = access.accounts(manager).read_only()
  if filter.vessel_id is some(id) { rows = rows.where("vessel_id = {id}") }
  tx.page<Account>(rows, "id", paging.page())
}

data NewAccount is Json { name: Name, role: Role, vessel_id: Int? = none }
  where (role is :skipper) == (vessel_id is not none),
    "a skipper needs a vessel_id, and nobody else may have one"

data Added is Json, Row { id: Int }

fn add_account(manager: Manager, edit tx: Tx, new: NewAccount) -> Created<Added> {
  if new.vessel_id is some(id) { _ = vessels.find(manager, edit tx, id) }
  Created(row.required(tx.execute_one<Added>("""
    insert into {access.accounts(manager)} (name, role, vessel_id)
    values ({new.name}, {new.role}, {new.vessel_id}) returning *
    """)))
}

// No route can end the first manager's token.
fn refuse_admin(id: Int) {
  if id == sign_in.admin_id {
    fail error.conflict("this account's token is the ADMIN_TOKEN setting", code: "token_is_setting")
  }
}

fn close_account(manager: Manager, edit tx: Tx, id: Int) -> Account {
  refuse_admin(id)
  error.found(tx.execute_one<Account>("""
    update {access.accounts(manager)} set is_closed = true, token_hash = null
    where id = {id} returning *
    """))
}

// The account's last token stops working.
fn replace_token(manager: Manager, edit tx: Tx, id: Int) -> http.Response {
  refuse_admin(id)
  accounts = access.accounts(manager)
  if error.found(tx.find<Account>(accounts, id)).is_closed {
    fail error.conflict("this account is closed", code: "closed")
  }

  token = auth.new_token()
  tx.must_change("update {accounts} set token_hash = {token.hash} where id = {id}")
  http.json_with_token(201, "token", token)
}
