// A quota limits what a vessel may land in a season, overall or of one species. This module keeps
// each one's total, flags and warnings up to date, and ledger.stet stores them.
import json { Json }
import sql { Row }
import time { Date }
import server/db { Page, Tx }
import server/http
import server/row_ids
import ./callers { ForVessel, Manager, Viewer }
import ./ledger { Landing }
import ./limits { Fraction, Limit }
import ./paging { Paging }
import ./routes { Verbs }
import ./seasons { Season }
import ./sign_in { Identity }
import ./units { Catch, Code, Kg, Weight }
import ./vessels
import ./warnings

pub fn add_routes(edit router: http.Router<Identity>) {
  router.query("GET /quotas", list_quotas)
  router.change("PUT /vessels/:vessel_id/quotas/:season_id", set_overall)
  router.change("DELETE /vessels/:vessel_id/quotas/:season_id", remove_overall)
  router.change("PUT /vessels/:vessel_id/quotas/:season_id/:species", set_for_species)
  router.change("DELETE /vessels/:vessel_id/quotas/:season_id/:species", remove_for_species)
}

// What a quota counts. It's one species, or else `overall`.
pub type Scope = distinct Text

// It sorts before any species, and is left out of a reply.
pub const overall: Scope = ""

pub data Quota {
  vessel_id: Int,
  season_id: Int,
  scope: Scope = overall,
  limit_kg: Limit,
  warning_fractions: List<Fraction>,
  landed_kg: Kg,
}

pub Quota is Row { scope as "species" }

Quota is Json {
  scope as "species"
  omits_defaults = true
}

Quota is row_ids.Searchable { skip scope }

// ## Counting hauls
// `add_haul`, `drop_haul` and `add_days` each cover all of the vessel's quotas. Call one in the
// same transaction as the change that it counts.

pub fn add_haul(edit tx: Tx, vessel: ForVessel, haul_id: Int, hauled_on: Date, catch_kg: Catch) {
  season = seasons.containing(edit tx, hauled_on) else return
  var landed = Map<Scope, Weight>()
  for species, weight in catch_kg {
    if weight > 0 { landed[Scope(species)] = weight }
  }

  for quota in ledger.find(edit tx, vessel, season, landed.keys() + [overall]) {
    if quota.scope == overall {
      _ = review(edit tx, vessel, season, quota)
    } else {
      add_last_landing(edit tx, vessel, quota, haul_id, landed[quota.scope])
    }
  }
}

// A haul may count in thousands of species' quotas, which is too many to review. It's each one's
// last, so no earlier flag changes: of two reports that write one quota at once, one is run again,
// and gets a new id.
fn add_last_landing(edit tx: Tx, vessel: ForVessel, quota: Quota, haul_id: Int, landed_kg: Weight) {
  is_flagged = limits.is_over(quota.limit_kg, quota.landed_kg, landed_kg)
  ledger.add_species_landing(edit tx, vessel, quota, Landing { haul_id, landed_kg, is_flagged })
  _ = set_total(edit tx, vessel, quota, quota.landed_kg + landed_kg)
}

// Takes a haul that has just been voided off each quota that counted it.
pub fn drop_haul(edit tx: Tx, vessel: ForVessel, haul_id: Int, hauled_on: Date) {
  season = seasons.containing(edit tx, hauled_on) else return

  // The overall quota goes first, as in a report, so that requests lock rows in one order.
  review_each(edit tx, vessel, season, ledger.find(edit tx, vessel, season, [overall]))
  counted_in = ledger.drop_species_landings(edit tx, vessel, haul_id)
  review_each(edit tx, vessel, season, ledger.find(edit tx, vessel, season, counted_in))
}

// Counts the hauls on the days that a season has gained. They may have been reported before some
// that are counted already, so any flag can change.
pub fn add_days(edit tx: Tx, vessel: ForVessel, before: Season, after: Season) {
  ledger.add_days(edit tx, vessel, before, after)
  review_each(edit tx, vessel, after, ledger.find_all(edit tx, vessel, after))
}

fn review_each(edit tx: Tx, vessel: ForVessel, season: Season, quotas: [Quota]) {
  for quota in quotas { _ = review(edit tx, vessel, season, quota) }
}

// Brings a quota's total, flags and warnings up to date. It works from all of the quota's landings,
// so it doesn't matter whether they or the quota came first.
fn review(edit tx: Tx, vessel: ForVessel, season: Season, quota: Quota) -> Quota {
  landings = ledger.landings(edit tx, vessel, season, quota.scope)
  weights = landings.map(landing => landing.landed_kg)
  var wrongly_flagged = List<Int>()
  for at, is_over in limits.flags(quota.limit_kg, weights) {
    if is_over != landings[at].is_flagged { wrongly_flagged.push(landings[at].haul_id) }
  }

  ledger.flip_flags(edit tx, vessel, quota, wrongly_flagged)
  set_total(edit tx, vessel, quota, weights.sum())
}

// Also raises any warnings that are then due.
fn set_total(edit tx: Tx, vessel: ForVessel, before: Quota, landed_kg: Kg) -> Quota {
  quota = Quota { ..copy before, landed_kg }
  ledger.save_total(edit tx, vessel, quota)
  warnings.raise_due(edit tx, vessel, quota)
  quota
}

// ## Handlers

type Thresholds = List<Fraction> where not it.is_empty(), "needs at least one fraction"

data Terms { limit_kg: Limit, warning_fractions: Thresholds? = none }
Terms is Json { null_is_none = false }

fn set_overall(
  manager: Manager,
  edit tx: Tx,
  vessel_id: Int,
  season_id: Int,
  terms: Terms,
) -> Quota {
  set_quota(manager, edit tx, vessel_id, season_id, overall, terms)
}

fn set_for_species(
  manager: Manager,
  edit tx: Tx,
  vessel_id: Int,
  season_id: Int,
  species: Code,
  terms: Terms,
) -> Quota {
  set_quota(manager, edit tx, vessel_id, season_id, Scope(species), terms)
}

fn set_quota(
  manager: Manager,
  edit tx: Tx,
  vessel_id: Int,
  season_id: Int,
  scope: Scope,
  terms: Terms,
) -> Quota {
  _ = vessels.find(manager, edit tx, vessel_id)
  season = seasons.find(edit tx, season_id)
  vessel = callers.act_for(manager, vessel_id)
  existing = ledger.find(edit tx, vessel, season, [scope])
  fractions: List<Fraction> =
    terms.warning_fractions else existing.first()?.warning_fractions else [0.8, 1]
  quota = ledger.save_terms(edit tx, vessel, season, scope, terms.limit_kg, fractions)
  review(edit tx, vessel, season, quota)
}

fn remove_overall(manager: Manager, edit tx: Tx, vessel_id: Int, season_id: Int) {
  ledger.remove(edit tx, callers.act_for(manager, vessel_id), season_id, overall)
}

fn remove_for_species(
  manager: Manager,
  edit tx: Tx,
  vessel_id: Int,
  season_id: Int,
  species: Code,
) {
  ledger.remove(edit tx, callers.act_for(manager, vessel_id), season_id, Scope(species))
}

data Filter is http.Query { vessel_id: Int? = none, season_id: Int? = none, species: Code? = none }

fn list_quotas(viewer: Viewer, edit tx: Tx, filter: Filter, paging: Paging) -> Page<Quota> {
  var rows = ledger.visible(viewer)
  if filter.vessel_id is some(id) { rows = rows.where("vessel_id = {id}") }
  if filter.season_id is some(id) { rows = rows.where("season_id = {id}") }
  if filter.species is some(species) { rows = rows.where("species = {species}") }
  tx.page<Quota>(rows, "vessel_id, season_id, species", paging.page())
}
