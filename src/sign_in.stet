// Finds the account that a request's token belongs to.
import error
import json { Json }
import keys
import sql { Row }
import server/auth
import server/db { Tx }
import server/http
import server/row
import ./access

// In order of rank, since the library knows a role by its number.
pub type Role = skipper | scientist | manager
pub Role is Json
pub Role is Row

// An account, and the token that it signed in with. The first manager's has no stored hash.
pub type Identity { account_id: Int, token_hash: [u8; 32]? }

// The first migration adds this account, which is a manager.
pub const admin_id = 1

// The admin's token is a setting. Every other is stored, as its hash.
pub fn by_token(request: http.SignInRequest, admin_token: keys.Key) -> auth.SignIn<Identity> {
  proof = auth.verify_key("ADMIN_TOKEN", request.bearer(), admin_token) catch e {
    return auth.key_unavailable(e)
  }

  if proof is not none {
    admin = Identity { account_id: admin_id, token_hash: none }
    return auth.by_proof_lookup_with_id(proof, _ => :found(admin, Int(Role.manager)), account_of)
  }

  auth.by_hash_with_id(request.bearer(), find_owner, account_of)
}

data TokenOwner is Row { id: Int, role: Role }

fn find_owner(take token_hash: [u8; 32]) -> auth.LookupResult<Identity> {
  owner = access.account_with_token<TokenOwner>(token_hash) else return :unknown
  :found(Identity { account_id: owner.id, token_hash }, Int(owner.role))
}

// Idempotency keys go by this, so they outlast a token.
fn account_of(caller: Identity) -> Text { "{caller.account_id}" }

pub data Standing is Row { id: Int, vessel_id: Int?, is_closed: Bool, has_same_token: Bool }

// A request signs in before its body is read, and the account may have been closed or given a new
// token since. So every caller that can write is looked up again, in the write's own transaction.
pub fn check_again(caller: Identity, edit tx: Tx) -> Standing {
  account = row.required(tx.one<Standing>("""
    select id, vessel_id, is_closed,
      token_hash is not distinct from {caller.token_hash} as has_same_token
    from {access.accounts_for_sign_in()} where id = {caller.account_id}
    """))

  if account.is_closed { fail error.new(401, code: "closed") }
  if not account.has_same_token { fail error.new(401, code: "token_replaced") }
  account
}
