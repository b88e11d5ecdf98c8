// Puts together a haul's flags under each of its quotas, for a reply or a filter.
//
// The API and the tables both have an `is_over_quota`. In the API it means over any quota. In
// `haul` it means over the overall quota, and in `species_landing` over that species' quota. So the
// code calls these `is_over_any_quota`, `is_over_overall` and `over_quota_species`.
import format
import json { Json }
import sql { Row }
import server/db { Tx }
import server/row
import ./access { Hauls, SpeciesLandings }
import ./callers { ForVessel, Viewer }
import ./units { Code }

pub data Flags { is_over_any_quota: Bool, over_quota_species: List<Code> }
pub Flags is Json { is_over_any_quota as "is_over_quota" }

pub fn combine(is_over_overall: Bool, take over_quota_species: List<Code>) -> format.Flat<Flags> {
  is_over_any_quota = is_over_overall or not over_quota_species.is_empty()
  format.Flat(Flags { is_over_any_quota, over_quota_species })
}

pub fn of_haul(edit tx: Tx, vessel: ForVessel, id: Int) -> format.Flat<Flags> {
  is_over_overall = row.required(
    tx.one<Bool>("select is_over_quota from {access.hauls_of(vessel)} where id = {id}")
  )
  landings = access.species_landings_of(vessel).read_only()
  combine(is_over_overall, species_by_haul(edit tx, landings, [id]).swap_remove(id) else [])
}

data Overrun is Row { haul_id: Int, species: List<Code> }

// For each of these hauls that's over any species' quota, those species in order.
pub fn species_by_haul(
  edit tx: Tx,
  landings: sql.Rows<SpeciesLandings>,
  haul_ids: [Int],
) -> Map<Int, List<Code>> {
  found = tx.all<Overrun>("""
    select haul_id, array_agg(species order by species) as species from {landings}
    where is_over_quota and haul_id = any({haul_ids}) group by haul_id
    """)

  Map.of(found, overrun => (overrun.haul_id, copy overrun.species))
}

// Keeps the hauls that are over any quota, or else those that are over none.
pub fn filter(viewer: Viewer, hauls: sql.Rows<Hauls>, is_over_any_quota: Bool) -> sql.Rows<Hauls> {
  over_overall: sql.Where<Hauls> = "is_over_quota"
  over_a_species: sql.Where<Hauls> = """
    exists (
      select 1 from {access.visible_species_landings(viewer)} landing
      where landing.haul_id = haul.id and landing.is_over_quota)
    """

  if is_over_any_quota {
    hauls.where_any([over_overall, over_a_species])
  } else {
    hauls.where("not {over_overall} and not {over_a_species}")
  }
}
