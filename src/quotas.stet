// Tracks each vessel's landings against its overall quota for a season, and lists its quotas of
// both kinds. species_quotas.stet tracks the others.
import error
import json { Json }
import sql { Row }
import server/db { Page, Tx }
import server/http
import server/row
import server/row_ids
import ./access { ForVessel, Identity, Manager, Viewer }
import ./limits { Fraction, Limit }
import ./paging { Paging }
import ./routes { Verbs }
import ./seasons { Season }
import ./units { Code, Kg, Weight }
import ./vessels
import ./warnings

pub fn add_routes(edit router: http.Router<Identity>) {
  router.query("GET /quotas", list_quotas)
  router.change("PUT /vessels/:vessel_id/quotas/:season_id", set_quota)
  router.change("DELETE /vessels/:vessel_id/quotas/:season_id", remove_quota)
}

// The species of an overall quota. It sorts before any other, and is left out of a reply.
pub const overall: Text = ""

pub data Quota is Row {
  vessel_id: Int,
  season_id: Int,
  species: Text = overall,
  limit_kg: Limit,
  warning_fractions: List<Fraction>,
  landed_kg: Kg,
}

Quota is Json { omits_defaults = true }
Quota is row_ids.Searchable { skip species }

// What a haul adds to one quota, and whether it's flagged under that quota.
pub data Landing is Row { id: Int, landed_kg: Weight, is_over_quota: Bool }

// Returns the ids of the landings whose flags have to change. They're all of one quota's, in order.
pub fn wrongly_flagged(limit: Limit, landings: [Landing]) -> List<Int> {
  var ids = List<Int>()
  for at, is_over in limits.flags(limit, landings.map(landing => landing.landed_kg)) {
    if is_over != landings[at].is_over_quota { ids.push(landings[at].id) }
  }

  ids
}

fn find(edit tx: Tx, vessel: ForVessel, season: Season) -> Quota? {
  tx.one<Quota>(
    "select *, '' as species from {access.quotas_of(vessel)} where season_id = {season.id}"
  )
}

// Brings the overall quota's total, flags and warnings up to date. Call it in any transaction that
// adds or voids a haul, sets that quota or gives its season more hauls. It works from all of the
// season's hauls that count, so it doesn't matter which came first. Returns none if the vessel has
// no overall quota for the season.
pub fn review(edit tx: Tx, vessel: ForVessel, season: Season) -> Quota? {
  (quotas, hauls) = (access.quotas_of(vessel), access.hauls_of(vessel))
  before = try find(edit tx, vessel, season)
  landings = tx.all<Landing>("""
    select id, landed_kg, is_over_quota from {hauls}
    where hauled_on between {season.first_day} and {season.last_day} order by id
    """)

  changed = wrongly_flagged(before.limit_kg, landings)
  if not changed.is_empty() {
    tx.execute("update {hauls} set is_over_quota = not is_over_quota where id = any({changed})")
  }

  quota = Quota { ..copy before, landed_kg: landings.map(landing => landing.landed_kg).sum() }
  tx.execute("""
    update {quotas} set landed_kg = {quota.landed_kg}
    where season_id = {season.id} and landed_kg <> {quota.landed_kg}
    """)

  warnings.raise_due(edit tx, vessel, quota)
  quota
}

pub type Thresholds = List<Fraction> where not it.is_empty(), "needs at least one fraction"

pub data Terms { limit_kg: Limit, warning_fractions: Thresholds? = none }
pub Terms is Json { null_is_none = false }

pub fn Terms.fractions_for(self, existing: Quota?) -> List<Fraction> {
  @warning_fractions else existing?.warning_fractions else [0.8, 1]
}

fn set_quota(manager: Manager, edit tx: Tx, vessel_id: Int, season_id: Int, terms: Terms) -> Quota {
  _ = vessels.find(manager, edit tx, vessel_id)
  season = error.found(tx.find<Season>(access.seasons(), season_id))
  vessel = access.act_for(manager, vessel_id)
  fractions = terms.fractions_for(find(edit tx, vessel, season))
  tx.execute("""
    insert into {access.quotas_of(vessel)} (vessel_id, season_id, limit_kg, warning_fractions)
    values ({vessel_id}, {season_id}, {terms.limit_kg}, {fractions}::numeric[])
    on conflict (vessel_id, season_id) do update
    set limit_kg = excluded.limit_kg, warning_fractions = excluded.warning_fractions
    """)

  row.required(review(edit tx, vessel, season))
}

// Its warnings stay, so that setting it again can't repeat them.
fn remove_quota(manager: Manager, edit tx: Tx, vessel_id: Int, season_id: Int) {
  season = error.found(tx.find<Season>(access.seasons(), season_id))
  vessel = access.act_for(manager, vessel_id)
  tx.must_change("delete from {access.quotas_of(vessel)} where season_id = {season_id}")
  tx.execute("""
    update {access.hauls_of(vessel)} set is_over_quota = false
    where is_over_quota and hauled_on between {season.first_day} and {season.last_day}
    """)
}

data Filter is http.Query { vessel_id: Int? = none, season_id: Int? = none, species: Code? = none }

fn list_quotas(viewer: Viewer, edit tx: Tx, filter: Filter, paging: Paging) -> Page<Quota> {
  var rows: sql.Rows<Quota> = """
    select vessel_id, season_id, '' as species, limit_kg, warning_fractions, landed_kg
    from {access.visible_quotas(viewer)}
    union all
    select vessel_id, season_id, species, limit_kg, warning_fractions, landed_kg
    from {access.visible_species_quotas(viewer)}
    """

  if filter.vessel_id is some(id) { rows = rows.where("vessel_id = {id}") }
  if filter.season_id is some(id) { rows = rows.where("season_id = {id}") }
  if filter.species is some(species) { rows = rows.where("species = {species}") }
  tx.page<Quota>(rows, "vessel_id, season_id, species", paging.page())
}
