// A warning is a row that's added when a vessel's landings reach a threshold, and is never removed.
// So each threshold is warned of once in a season, however the quota changes afterward.
import json { Json }
import sql { Row }
import server/db { Page, Tx }
import server/http
import ./access
import ./callers { ForVessel, Viewer }
import ./limits { Fraction, Limit }
import ./paging { Paging }
import ./quotas { Quota, Scope }
import ./routes { Verbs }
import ./sign_in { Identity }
import ./units { Code, Kg }

pub fn add_routes(edit router: http.Router<Identity>) {
  router.query("GET /warnings", list_warnings)
}

pub fn raise_due(edit tx: Tx, vessel: ForVessel, quota: Quota) {
  rows = access.warnings_of(vessel)
  warned = tx.all<Fraction>(
    "select fraction from {rows} where season_id = {quota.season_id} and species = {quota.scope}"
  )

  due = limits.due_warnings(quota.limit_kg, quota.landed_kg, quota.warning_fractions, warned)
  for fraction in due {
    tx.execute("""
      insert into {rows} (id, vessel_id, season_id, species, fraction, limit_kg, landed_kg)
      values ({new_id()}, {quota.vessel_id}, {quota.season_id}, {quota.scope}, {fraction},
        {quota.limit_kg}, {quota.landed_kg})
      """)
  }
}

// A gap in counted ids would tell a skipper that other vessels had reached their thresholds. It has
// 53 bits, so that JavaScript reads it exactly.
fn new_id() -> Int { Random.below(1 << 53) }

// How far a warning's mail has got. An `unconfirmed` one may have arrived, so it's never sent
// again.
pub type Delivery = waiting | unconfirmed | sent | refused
pub Delivery is Json
pub Delivery is Row

// The weights are as they were when it was raised.
pub data Warning {
  id: Int,
  vessel_id: Int,
  season_id: Int,
  scope: Scope = quotas.overall,
  fraction: Fraction,
  limit_kg: Limit,
  landed_kg: Kg,
  raised_at: Moment,
  delivery: Delivery,
}

pub Warning is Row { scope as "species" }

pub Warning is Json {
  scope as "species"
  omits_defaults = true
}

data Filter is http.Query {
  vessel_id: Int? = none,
  species: Code? = none,
  delivery: Delivery? = none,
}

fn list_warnings(viewer: Viewer, edit tx: Tx, filter: Filter, paging: Paging) -> Page<Warning> {
  var rows = access.visible_warnings(viewer)
  if filter.vessel_id is some(id) { rows = rows.where("vessel_id = {id}") }
  if filter.species is some(species) { rows = rows.where("species = {species}") }
  if filter.delivery is some(delivery) { rows = rows.where("delivery = {delivery}") }
  tx.page<Warning>(rows, "raised_at, fraction, vessel_id, species, id", paging.page())
}
