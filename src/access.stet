// Who is calling, and which rows they may reach. A statement takes each table from one of these
// functions, so a handler can't forget whose rows they are.

import error
import json { Json }
import keys
import sql { Row }
import server/auth
import server/db { Tx }
import server/http { SignedIn, Staff }
import server/row
import server/row_ids
import server/tables
import server/verbs

// ## Callers

// In order of rank, since the library knows a role by its number.
pub type Role = skipper | scientist | manager
pub Role is Json
pub Role is Row

// An account, and the token that it signed in with. The first manager's has no stored hash.
pub type Identity { account_id: Int, token_hash: [u8; 32]? }

pub check Manager { pub account_id: Int }

pub Manager is verbs.Caller<Identity> {
  checks = ["manager"]
  fn admit(take by: Staff<Identity>, _given: (), edit tx: Tx) -> Manager {
    Manager { account_id: still_signed_in(by.id, edit tx).id }
  }
}

// A scientist or a manager.
pub type Analyst = verbs.HasRole<Identity, 1>

expect Int(Role.scientist) == 1

// The right to write one vessel's records. As a route's caller, it's that vessel's skipper.
pub check ForVessel { pub vessel_id: Int }

pub ForVessel is verbs.Caller<Identity> {
  checks = ["skipper"]
  fn admit(take by: SignedIn<Identity>, _given: (), edit tx: Tx) -> ForVessel {
    ForVessel { vessel_id: vessel_of(by, edit tx) }
  }
}

pub fn act_for(_: Manager, vessel_id: Int) -> ForVessel { ForVessel { vessel_id } }

// Someone who may read vessels' records. A manager reads them all, and a skipper only their own.
pub check Viewer { only_vessel: Int? }

pub Viewer is verbs.Caller<Identity> {
  checks = ["skipper or manager"]
  fn admit(take by: SignedIn<Identity>, _given: (), edit tx: Tx) -> Viewer {
    if by.role == Int(Role.manager) { return Viewer { only_vessel: none } }
    Viewer { only_vessel: vessel_of(by, edit tx) }
  }
}

pub fn as_viewer(_: Manager) -> Viewer { Viewer { only_vessel: none } }

// Fails with 403 unless the caller is a skipper.
fn vessel_of(caller: SignedIn<Identity>, edit tx: Tx) -> Int {
  still_signed_in(caller.id, edit tx).vessel_id else fail error.forbidden()
}

data Standing is Row { id: Int, vessel_id: Int?, is_closed: Bool, has_same_token: Bool }

// A request signs in before its body is read, and the account may have been closed or given a new
// token since. So every caller that can write is looked up again, in the write's own transaction.
fn still_signed_in(caller: Identity, edit tx: Tx) -> Standing {
  account = row.required(tx.one<Standing>("""
    select id, vessel_id, is_closed,
      token_hash is not distinct from {caller.token_hash} as has_same_token
    from {Accounts.rows()} where id = {caller.account_id}
    """))

  if account.is_closed { fail error.new(401, code: "closed") }
  if not account.has_same_token { fail error.new(401, code: "token_replaced") }
  account
}

// The usual order of a request's steps, except that a write whose token has ended always gets 401.
// The library would say 503 for a body that's over 3 s late, and 409 for a used idempotency key.
pub data EndedTokenFirst {}

pub EndedTokenFirst is http.Order<Identity> {
  fn answer(
    self,
    edit arrived: http.Arrived<Identity>,
    steps: http.OrderSteps<Identity>,
  ) -> http.Response {
    arrived.require_path()
    route = arrived.require_route()
    caller = arrived.caller()
    arrived.run(steps, route) catch e {
      if route.writes and e.cause is :not_started | :already_done and caller is some(identity) {
        _ = db.snapshot(tx => still_signed_in(identity, edit tx))
      }

      fail e
    }
  }
}

// The first migration adds this account, which is a manager.
pub const admin_id = 1

data TokenOwner is Row { id: Int, role: Role }

// The admin's token is a setting. Every other is stored, as its hash.
pub fn sign_in(request: http.SignInRequest, admin_token: keys.Key) -> auth.SignIn<Identity> {
  proof = auth.verify_key("ADMIN_TOKEN", request.bearer(), admin_token) catch e {
    return auth.key_unavailable(e)
  }

  if proof is not none {
    admin = Identity { account_id: admin_id, token_hash: none }
    return auth.by_proof_lookup_with_id(proof, _ => :found(admin, Int(Role.manager)), account_of)
  }

  auth.by_hash_with_id(request.bearer(), find_owner, account_of)
}

fn find_owner(take token_hash: [u8; 32]) -> auth.LookupResult<Identity> {
  owner = Accounts.whole().find_by_token<TokenOwner>("token_hash", token_hash) else return :unknown
  :found(Identity { account_id: owner.id, token_hash }, Int(owner.role))
}

// Idempotency keys go by this, so they outlast a token.
fn account_of(caller: Identity) -> Text { "{caller.account_id}" }

// ## Tables

pub type Accounts {}
Accounts is tables.Shared { name = "account" }

pub Accounts is row_ids.Table {
  Key = Int
  fn column() -> row_ids.Column { Accounts.whole().ids_in("id") }
}

pub fn accounts(_: Manager) -> sql.Writable<Accounts, sql.Everyone> { Accounts.rows() }

pub type Gears {}
Gears is tables.Shared { name = "gear" }

pub fn gears() -> sql.Rows<Gears> { Gears.rows().read_only() }

pub fn gears_to_edit(_: Manager) -> sql.Writable<Gears, sql.Everyone> { Gears.rows() }

pub type Vessels {}
Vessels is tables.Shared { name = "vessel" }

pub Vessels is row_ids.Table {
  Key = Int
  fn column() -> row_ids.Column { Vessels.whole().ids_in("id") }
}

pub fn vessels(_: Manager) -> sql.Writable<Vessels, sql.Everyone> { Vessels.rows() }

pub fn visible_vessels(viewer: Viewer) -> sql.Rows<Vessels> {
  id = viewer.only_vessel else return Vessels.rows().read_only()
  Vessels.rows().where("id = {id}").read_only()
}

pub type AddressTurns {}
AddressTurns is tables.Shared { name = "address_turn" }

// These rows are only locks, so they need no caller.
pub fn address_turns() -> sql.Writable<AddressTurns, sql.Everyone> { AddressTurns.rows() }

pub type Hauls {}

Hauls is tables.Shared {
  name = "haul"
  fixed = ["vessel_id"]
}

pub Hauls is row_ids.Table {
  Key = Int
  fn column() -> row_ids.Column { Hauls.whole().ids_in("id") }
}

// Quotas, landings and rates take their hauls from here, so none can count a void one.
fn counted_hauls() -> sql.Writable<Hauls, sql.Everyone> { Hauls.rows().where("voided_at is null") }

pub fn hauls_of(vessel: ForVessel) -> sql.Writable<Hauls, sql.Everyone> {
  counted_hauls().restrict_to("vessel_id = {vessel.vessel_id}")
}

pub fn hauls_to_void(_: Manager) -> sql.Writable<Hauls, sql.Everyone> { Hauls.rows() }

pub fn visible_hauls(viewer: Viewer) -> sql.Rows<Hauls> {
  id = viewer.only_vessel else return Hauls.rows().read_only()
  Hauls.rows().where("vessel_id = {id}").read_only()
}

pub fn visible_counted_hauls(viewer: Viewer) -> sql.Rows<Hauls> {
  id = viewer.only_vessel else return counted_hauls().read_only()
  counted_hauls().where("vessel_id = {id}").read_only()
}

// Every vessel's. Nothing that's made from these may say which vessel a haul is from.
pub fn hauls_for_rates(_: Analyst) -> sql.Rows<Hauls> { counted_hauls().read_only() }

pub type Seasons {}
Seasons is tables.Shared { name = "season" }

pub Seasons is row_ids.Table {
  Key = Int
  fn column() -> row_ids.Column { Seasons.whole().ids_in("id") }
}

pub fn seasons() -> sql.Rows<Seasons> { Seasons.rows().read_only() }

pub fn seasons_to_edit(_: Manager) -> sql.Writable<Seasons, sql.Everyone> { Seasons.rows() }

pub type Quotas {}

Quotas is tables.Shared {
  name = "quota"
  fixed = ["vessel_id", "season_id"]
}

pub fn quotas_of(vessel: ForVessel) -> sql.Writable<Quotas, sql.Everyone> {
  Quotas.rows().restrict_to("vessel_id = {vessel.vessel_id}")
}

pub fn visible_quotas(viewer: Viewer) -> sql.Rows<Quotas> {
  id = viewer.only_vessel else return Quotas.rows().read_only()
  Quotas.rows().where("vessel_id = {id}").read_only()
}

pub type SpeciesQuotas {}

SpeciesQuotas is tables.Shared {
  name = "species_quota"
  fixed = ["vessel_id", "season_id", "species"]
}

pub fn species_quotas_of(vessel: ForVessel) -> sql.Writable<SpeciesQuotas, sql.Everyone> {
  SpeciesQuotas.rows().restrict_to("vessel_id = {vessel.vessel_id}")
}

pub fn visible_species_quotas(viewer: Viewer) -> sql.Rows<SpeciesQuotas> {
  id = viewer.only_vessel else return SpeciesQuotas.rows().read_only()
  SpeciesQuotas.rows().where("vessel_id = {id}").read_only()
}

pub type SpeciesLandings {}

SpeciesLandings is tables.Shared {
  name = "species_landing"
  fixed = ["vessel_id", "season_id", "species", "haul_id", "landed_kg"]
}

pub fn species_landings_of(vessel: ForVessel) -> sql.Writable<SpeciesLandings, sql.Everyone> {
  SpeciesLandings.rows().restrict_to("vessel_id = {vessel.vessel_id}")
}

pub fn visible_species_landings(viewer: Viewer) -> sql.Rows<SpeciesLandings> {
  id = viewer.only_vessel else return SpeciesLandings.rows().read_only()
  SpeciesLandings.rows().where("vessel_id = {id}").read_only()
}

pub type Warnings {}

Warnings is tables.Shared {
  name = "warning"
  fixed = ["vessel_id", "season_id", "species", "fraction"]
}

pub fn warnings_of(vessel: ForVessel) -> sql.Writable<Warnings, sql.Everyone> {
  Warnings.rows().restrict_to("vessel_id = {vessel.vessel_id}")
}

pub fn visible_warnings(viewer: Viewer) -> sql.Rows<Warnings> {
  id = viewer.only_vessel else return Warnings.rows().read_only()
  Warnings.rows().where("vessel_id = {id}").read_only()
}

// These two have no caller. package.stet lets only mailer.stet use them.
pub fn warnings_for_job() -> sql.Writable<Warnings, sql.Everyone> { Warnings.rows() }

pub fn vessels_for_job() -> sql.Rows<Vessels> { Vessels.rows().read_only() }
