// Managers add accounts, and hand out their tokens.
import error
import json { Json }
import sql { Row }
import server/auth
import server/db { Tx }
import server/http { Created }
import server/row
import server/verbs { Verbs }
import ./access { Manager, Role }
import ./units { Name }
import ./vessels

pub fn add_routes(edit router: http.Router<Text>) {
  router.change("POST /accounts", add_account)

  // A token is never stored, so a retry can't be sent the same one. It gets a new one.
  router.change("POST /accounts/:id/token", replace_token, key: :ignored)
}

data NewAccount is Json { name: Name, role: Role, vessel_id: Int? = none }
  where (role is :skipper) == (vessel_id is not none),
    "a skipper needs a vessel_id, and nobody else may have one"

data Added is Json, Row { id: Int }

fn add_account(manager: Manager, edit tx: Tx, new: NewAccount) -> Created<Added> {
  if new.vessel_id is some(id) { _ = vessels.find(manager, edit tx, id) }
  Created(row.required(tx.execute_one<Added>("""
    insert into {access.accounts(manager)} (name, role, vessel_id)
    values ({new.name}, {new.role}, {new.vessel_id}) returning *
    """)))
}

// The account's last token stops working. `must_change` fails with 404 if no row matches.
fn replace_token(manager: Manager, edit tx: Tx, id: Int) -> http.Response {
  if id == access.admin_id {
    fail error.conflict("this account's token is the ADMIN_TOKEN setting", code: "token_is_setting")
  }

  token = auth.new_token()
  tx.must_change("update {access.accounts(manager)} set token_hash = {token.hash} where id = {id}")
  http.json_with_token(201, "token", token)
}
