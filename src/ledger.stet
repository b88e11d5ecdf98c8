// Stores quotas and their landings for quotas.stet, and decides nothing about them.
//
// An overall quota is a row of `quota`, and its landings are its season's hauls themselves. A
// species' quota is a row of `species_quota`, and has a row in `species_landing` for each haul that
// counts in it. A catch can name thousands of species, so reading the season's catches for each of
// those quotas would be too slow.
import sql { Row }
import server/db { Tx }
import server/row
import ./access { Hauls, Quotas, SpeciesQuotas }
import ./callers { ForVessel, Viewer }
import ./limits { Fraction, Limit }
import ./quotas { Quota, Scope, overall }
import ./seasons { Season }
import ./units { Code, Weight }

// ## Quotas

fn both_kinds(
  overall_rows: sql.Rows<Quotas>,
  species_rows: sql.Rows<SpeciesQuotas>,
) -> sql.Rows<Quota> {
  """
    select vessel_id, season_id, {overall}::text collate "C" as species,
      limit_kg, warning_fractions, landed_kg
    from {overall_rows}
    union all
    select vessel_id, season_id, species, limit_kg, warning_fractions, landed_kg from {species_rows}
    """
}

pub fn visible(viewer: Viewer) -> sql.Rows<Quota> {
  both_kinds(access.visible_quotas(viewer), access.visible_species_quotas(viewer))
}

fn in_season(vessel: ForVessel, season: Season) -> sql.Rows<Quota> {
  both_kinds(access.quotas_of(vessel).read_only(), access.species_quotas_of(vessel).read_only())
    .where("season_id = {season.id}")
}

// Returns the quotas that the vessel has for these scopes. They're in order, with the overall one
// first, so that two requests can't each wait for a row that the other has changed.
pub fn find(edit tx: Tx, vessel: ForVessel, season: Season, scopes: [Scope]) -> List<Quota> {
  tx.all<Quota>(
    "select * from {in_season(vessel, season)} found where species = any({scopes}) order by species"
  )
}

pub fn find_all(edit tx: Tx, vessel: ForVessel, season: Season) -> List<Quota> {
  tx.all<Quota>("select * from {in_season(vessel, season)} found order by species")
}

// Adds the quota with its landings, or changes its terms. Its total and flags then need a review.
pub fn save_terms(
  edit tx: Tx,
  vessel: ForVessel,
  season: Season,
  scope: Scope,
  limit_kg: Limit,
  fractions: [Fraction],
) -> Quota {
  if scope == overall {
    return row.required(tx.execute_one<Quota>("""
      insert into {access.quotas_of(vessel)} (vessel_id, season_id, limit_kg, warning_fractions)
      values ({vessel.vessel_id}, {season.id}, {limit_kg}, {fractions}::numeric[])
      on conflict (vessel_id, season_id) do update
      set limit_kg = excluded.limit_kg, warning_fractions = excluded.warning_fractions
      returning *, {overall}::text as species
      """))
  }

  quota = row.required(tx.execute_one<Quota>("""
    insert into {access.species_quotas_of(vessel)}
      (vessel_id, season_id, species, limit_kg, warning_fractions)
    values ({vessel.vessel_id}, {season.id}, {scope}, {limit_kg}, {fractions}::numeric[])
    on conflict (vessel_id, season_id, species) do update
    set limit_kg = excluded.limit_kg, warning_fractions = excluded.warning_fractions
    returning *
    """))

  tx.execute("""
    insert into {access.species_landings_of(vessel)}
      (vessel_id, season_id, species, haul_id, landed_kg)
    select vessel_id, {season.id}, {scope}, id, (catch_kg ->> {scope})::numeric
    from {hauls_in(vessel, season)} where (catch_kg ->> {scope})::numeric > 0
    on conflict do nothing
    """)

  quota
}

// A total that hasn't changed isn't written, since the database would then check it again.
pub fn save_total(edit tx: Tx, vessel: ForVessel, quota: Quota) {
  if quota.scope == overall {
    tx.execute("""
      update {access.quotas_of(vessel)} set landed_kg = {quota.landed_kg}
      where season_id = {quota.season_id} and landed_kg <> {quota.landed_kg}
      """)
  } else {
    tx.execute("""
      update {access.species_quotas_of(vessel)} set landed_kg = {quota.landed_kg}
      where season_id = {quota.season_id} and species = {quota.scope}
        and landed_kg <> {quota.landed_kg}
      """)
  }
}

// Fails with 404 if there's no such quota. Its flags go with it. Its warnings stay, so that setting
// it again can't repeat them.
pub fn remove(edit tx: Tx, vessel: ForVessel, season_id: Int, scope: Scope) {
  if scope == overall {
    season = seasons.find(edit tx, season_id)
    tx.must_change("delete from {access.quotas_of(vessel)} where season_id = {season_id}")
    tx.execute("update {hauls_in(vessel, season)} set is_over_quota = false where is_over_quota")
  } else {
    // Its landings are deleted too, by their foreign key.
    tx.must_change("""
      delete from {access.species_quotas_of(vessel)}
      where season_id = {season_id} and species = {scope}
      """)
  }
}

// ## Landings

// What a haul adds to one quota, and whether it's flagged under that quota.
pub data Landing { haul_id: Int, landed_kg: Weight, is_flagged: Bool }
Landing is Row { is_flagged as "is_over_quota" }

fn hauls_in(vessel: ForVessel, season: Season) -> sql.Writable<Hauls, sql.Everyone> {
  access.hauls_of(vessel).where("hauled_on between {season.first_day} and {season.last_day}")
}

// All of one quota's, in the order they were reported.
pub fn landings(edit tx: Tx, vessel: ForVessel, season: Season, scope: Scope) -> List<Landing> {
  if scope == overall {
    tx.all<Landing>(
      "select id as haul_id, landed_kg, is_over_quota from {hauls_in(vessel, season)} order by id"
    )
  } else {
    tx.all<Landing>("""
      select haul_id, landed_kg, is_over_quota from {access.species_landings_of(vessel)}
      where season_id = {season.id} and species = {scope} order by haul_id
      """)
  }
}

pub fn flip_flags(edit tx: Tx, vessel: ForVessel, quota: Quota, haul_ids: [Int]) {
  if haul_ids.is_empty() { return }
  if quota.scope == overall {
    tx.execute("""
      update {access.hauls_of(vessel)} set is_over_quota = not is_over_quota
      where id = any({haul_ids})
      """)
  } else {
    tx.execute("""
      update {access.species_landings_of(vessel)} set is_over_quota = not is_over_quota
      where season_id = {quota.season_id} and species = {quota.scope} and haul_id = any({haul_ids})
      """)
  }
}

// ## Keeping `species_landing` in step with the hauls

pub fn add_species_landing(edit tx: Tx, vessel: ForVessel, quota: Quota, landing: Landing) {
  tx.execute("""
    insert into {access.species_landings_of(vessel)}
      (vessel_id, season_id, species, haul_id, landed_kg, is_over_quota)
    values ({vessel.vessel_id}, {quota.season_id}, {quota.scope}, {landing.haul_id},
      {landing.landed_kg}, {landing.is_flagged})
    """)
}

// Returns the scope of each quota that has lost one.
pub fn drop_species_landings(edit tx: Tx, vessel: ForVessel, haul_id: Int) -> List<Scope> {
  tx.execute_all<Scope>(
    "delete from {access.species_landings_of(vessel)} where haul_id = {haul_id} returning species"
  )
}

// Adds the landings on the days that a season has gained. Their flags then need a review.
pub fn add_days(edit tx: Tx, vessel: ForVessel, before: Season, after: Season) {
  species_quotas = access.species_quotas_of(vessel).where("season_id = {after.id}")
  tx.execute("""
    insert into {access.species_landings_of(vessel)}
      (vessel_id, season_id, species, haul_id, landed_kg)
    select quota.vessel_id, quota.season_id, quota.species, haul.id,
      (haul.catch_kg ->> quota.species)::numeric
    from {access.hauls_of(vessel)}, {species_quotas} quota
    where {after.hauls_outside(before)} and (haul.catch_kg ->> quota.species)::numeric > 0
    """)
}
