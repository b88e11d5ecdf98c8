// Tracks a vessel's landings of one species against its quota for that species.
//
// Each such quota has a row for every haul that counts in it, with that species' weight. A catch
// can name thousands of species, so reading the season's catches for each quota would be too slow.
import error
import sql { Row }
import server/db { Tx }
import server/http
import server/row
import ./access { ForVessel, Identity, Manager, SpeciesLandings }
import ./limits
import ./quotas { Landing, Quota, Terms }
import ./routes { Verbs }
import ./seasons { Season }
import ./units { Catch, Code, Kg }
import ./vessels
import ./warnings

pub fn add_routes(edit router: http.Router<Identity>) {
  router.change("PUT /vessels/:vessel_id/quotas/:season_id/:species", set_quota)
  router.change("DELETE /vessels/:vessel_id/quotas/:season_id/:species", remove_quota)
}

// Counts a new haul in the quota of each species that it lands. It's each one's last, so no earlier
// flag changes: of two reports that write one quota at once, one is run again, and gets a new id.
pub fn add_haul(edit tx: Tx, vessel: ForVessel, season: Season, haul_id: Int, catch_kg: Catch) {
  landed = catch_kg.keys().filter(species => catch_kg[species] > 0)
  for quota in quotas_for(edit tx, vessel, season, landed) {
    weight = catch_kg[quota.species]
    tx.execute("""
      insert into {access.species_landings_of(vessel)}
        (vessel_id, season_id, species, haul_id, landed_kg, is_over_quota)
      values ({vessel.vessel_id}, {season.id}, {quota.species}, {haul_id}, {weight},
        {limits.is_over(quota.limit_kg, quota.landed_kg, weight)})
      """)

    _ = set_total(edit tx, vessel, quota, quota.landed_kg + weight)
  }
}

// Takes a void haul off each quota that counted it.
pub fn drop_haul(edit tx: Tx, vessel: ForVessel, season: Season, haul_id: Int) {
  counted = tx.execute_all<Code>(
    "delete from {access.species_landings_of(vessel)} where haul_id = {haul_id} returning species"
  )

  for quota in quotas_for(edit tx, vessel, season, counted) { _ = review(edit tx, vessel, quota) }
}

// Counts the hauls on the days that a season has gained. They may have been reported before some
// that are counted already, so any flag can change.
pub fn add_days(edit tx: Tx, vessel: ForVessel, before: Season, after: Season) {
  in_season = access.species_quotas_of(vessel).where("season_id = {after.id}")
  tx.execute("""
    insert into {access.species_landings_of(vessel)}
      (vessel_id, season_id, species, haul_id, landed_kg)
    select quota.vessel_id, quota.season_id, quota.species, haul.id,
      (haul.catch_kg ->> quota.species)::numeric
    from {access.hauls_of(vessel)}, {in_season} quota
    where {after.hauls_outside(before)} and (haul.catch_kg ->> quota.species)::numeric > 0
    """)

  for quota in tx.all<Quota>("select * from {in_season} order by species") {
    _ = review(edit tx, vessel, quota)
  }
}

// They're in order, so that two requests can't each wait for a row that the other has changed.
fn quotas_for(edit tx: Tx, vessel: ForVessel, season: Season, species: [Code]) -> List<Quota> {
  tx.all<Quota>("""
    select * from {access.species_quotas_of(vessel)}
    where season_id = {season.id} and species = any({species}) order by species
    """)
}

// Brings the quota's total, flags and warnings up to date, from all of its landings.
fn review(edit tx: Tx, vessel: ForVessel, before: Quota) -> Quota {
  rows = access.species_landings_of(vessel)
    .where("season_id = {before.season_id} and species = {before.species}")
  landings =
    tx.all<Landing>("select haul_id as id, landed_kg, is_over_quota from {rows} order by haul_id")

  changed = quotas.wrongly_flagged(before.limit_kg, landings)
  if not changed.is_empty() {
    tx.execute("update {rows} set is_over_quota = not is_over_quota where haul_id = any({changed})")
  }

  set_total(edit tx, vessel, before, landings.map(landing => landing.landed_kg).sum())
}

// Also raises any warnings that are then due.
fn set_total(edit tx: Tx, vessel: ForVessel, before: Quota, landed_kg: Kg) -> Quota {
  quota = Quota { ..copy before, landed_kg }
  tx.execute("""
    update {access.species_quotas_of(vessel)} set landed_kg = {quota.landed_kg}
    where season_id = {quota.season_id} and species = {quota.species}
    """)

  warnings.raise_due(edit tx, vessel, quota)
  quota
}

data Overrun is Row { haul_id: Int, species: List<Code> }

// For each of these hauls that's over any species' quota, those species in order.
pub fn overruns(
  edit tx: Tx,
  landings: sql.Rows<SpeciesLandings>,
  haul_ids: [Int],
) -> Map<Int, List<Code>> {
  found = tx.all<Overrun>("""
    select haul_id, array_agg(species order by species) as species from {landings}
    where is_over_quota and haul_id = any({haul_ids}) group by haul_id
    """)

  Map.of(found, overrun => (overrun.haul_id, copy overrun.species))
}

fn set_quota(
  manager: Manager,
  edit tx: Tx,
  vessel_id: Int,
  season_id: Int,
  species: Code,
  terms: Terms,
) -> Quota {
  _ = vessels.find(manager, edit tx, vessel_id)
  season = error.found(tx.find<Season>(access.seasons(), season_id))
  vessel = access.act_for(manager, vessel_id)
  fractions = terms.fractions_for(quotas_for(edit tx, vessel, season, [species]).first())
  quota = row.required(tx.execute_one<Quota>("""
    insert into {access.species_quotas_of(vessel)}
      (vessel_id, season_id, species, limit_kg, warning_fractions)
    values ({vessel_id}, {season_id}, {species}, {terms.limit_kg}, {fractions}::numeric[])
    on conflict (vessel_id, season_id, species) do update
    set limit_kg = excluded.limit_kg, warning_fractions = excluded.warning_fractions
    returning *
    """))

  tx.execute("""
    insert into {access.species_landings_of(vessel)}
      (vessel_id, season_id, species, haul_id, landed_kg)
    select vessel_id, {season_id}, {species}, id, (catch_kg ->> {species})::numeric
    from {access.hauls_of(vessel)}
    where hauled_on between {season.first_day} and {season.last_day}
      and (catch_kg ->> {species})::numeric > 0
    on conflict do nothing
    """)

  review(edit tx, vessel, quota)
}

// Its landings and their flags go with it, by their foreign key. Its warnings stay.
fn remove_quota(manager: Manager, edit tx: Tx, vessel_id: Int, season_id: Int, species: Code) {
  tx.must_change("""
    delete from {access.species_quotas_of(access.act_for(manager, vessel_id))}
    where season_id = {season_id} and species = {species}
    """)
}
