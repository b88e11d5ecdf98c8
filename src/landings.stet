// Lists what each vessel has landed of each species, so that a misspelt one can be seen.
import json { Json }
import sql { Row }
import server/db { Page, Tx }
import server/http
import ./access
import ./callers { Viewer }
import ./paging { Paging }
import ./routes { Verbs }
import ./seasons { Season }
import ./sign_in { Identity }
import ./units { Code, Kg }

pub fn add_routes(edit router: http.Router<Identity>) {
  router.query("GET /landings", list_landings)
}

data Landed is Json, Row { vessel_id: Int, species: Code, landed_kg: Kg, has_quota: Bool }

data Filter is http.Query { season_id: Int, vessel_id: Int? = none, has_quota: Bool? = none }

fn list_landings(viewer: Viewer, edit tx: Tx, filter: Filter, paging: Paging) -> Page<Landed> {
  season = tx.find<Season>(access.seasons(), filter.season_id)
    else return Page { items: [], next: none }

  // It adds up one vessel at a time, so that a page needn't read the whole fleet's catches.
  var rows: sql.Rows<Landed> = """
    select vessel.id as vessel_id, total.species, total.landed_kg,
      exists (
        select 1 from {access.visible_species_quotas(viewer)} quota
        where quota.vessel_id = vessel.id and quota.season_id = {season.id}
          and quota.species = total.species) as has_quota
    from {access.visible_vessels(viewer)}, lateral (
      select caught.key collate "C" as species, sum(caught.value::numeric) as landed_kg
      from {access.visible_counted_hauls(viewer)}, jsonb_each(haul.catch_kg) caught
      where haul.vessel_id = vessel.id
        and haul.hauled_on between {season.first_day} and {season.last_day}
      group by 1) total
    where total.landed_kg > 0
    """

  if first_vessel(viewer, edit tx, paging) is some(id) { rows = rows.where("vessel_id >= {id}") }
  if filter.vessel_id is some(id) { rows = rows.where("vessel_id = {id}") }
  if filter.has_quota is some(has_quota) { rows = rows.where("has_quota = {has_quota}") }
  tx.page<Landed>(rows, "vessel_id, species", paging.page())
}

data Place is Row { vessel_id: Int, species: Text }

// The vessel that a page starts in. From the cursor alone, Postgres would add up every earlier
// vessel's catches too. This asks the same cursor of a row for each vessel that follows all of its
// species.
fn first_vessel(viewer: Viewer, edit tx: Tx, paging: Paging) -> Int? {
  ends: sql.Rows<Place> = """
    select id as vessel_id, '~' collate "C" as species from {access.visible_vessels(viewer)}
    """

  wanted = db.PageRequest { after: paging.page().after, limit: 1 }
  tx.page<Place>(ends, "vessel_id, species", wanted).items.first()?.vessel_id
}
