// Skippers report their hauls. A haul's whole catch counts as landed.
import error
import json { Json }
import sql { Row }
import time { Date }
import server/db { Page, Tx }
import server/http { Created }
import server/row
import server/verbs { Verbs }
import ./access { ForVessel, Viewer }
import ./effort { Effort }
import ./paging { Paging }
import ./quotas
import ./seasons
import ./units { Catch, Code, Day, Minutes, Weight }

pub fn add_routes(edit router: http.Router<Text>) {
  router.change("POST /hauls", report_haul)

  // A page of the largest hauls has 750,000 weights.
  router.with(http.Options { cpu: 2s }, group => group.query("GET /hauls", list_hauls))
}

data NewHaul is Json {
  hauled_on: Day,
  area: Code,
  gear: Code,
  effort: Effort,
  soak_minutes: Minutes,
  catch_kg: Catch,
}

data Receipt is Json, Row { id: Int, landed_kg: Weight, is_over_quota: Bool }

// It may already be tomorrow where the vessel is.
fn is_in_future(day: Date, now: Moment) -> Bool { time.days_between(time.date(now), day) > 1 }

fn report_haul(vessel: ForVessel, edit tx: Tx, new: NewHaul) -> Created<Receipt> {
  if is_in_future(new.hauled_on, Clock.now()) {
    fail error.with_field(error.bad_request("hauled_on is in the future"), "hauled_on")
  }

  landed = error.check_field(
    "catch_kg",
    Weight.of(new.catch_kg.values().sum()),
    "adds up to more than 10,000,000 kg",
  )

  // It's saved before any quota is looked at, and no quota can refuse it.
  hauls = access.hauls_of(vessel)
  id = row.required(tx.execute_one<Int>("""
    insert into {hauls}
      (vessel_id, hauled_on, area, gear, effort, soak_minutes, catch_kg, landed_kg)
    values ({vessel.vessel_id}, {new.hauled_on}, {new.area}, {new.gear}, {new.effort},
      {new.soak_minutes}, {json.AsText(copy new.catch_kg)}, {landed})
    returning id
    """))

  if seasons.containing(edit tx, new.hauled_on) is some(season) {
    _ = quotas.review(edit tx, vessel, season)
  }

  Created(row.required(tx.find<Receipt>(hauls, id)))
}

data Haul is Json, Row {
  id: Int,
  vessel_id: Int,
  hauled_on: Date,
  area: Code,
  gear: Code,
  effort: Effort,
  soak_minutes: Minutes,
  catch_kg: json.AsText<Catch>,
  landed_kg: Weight,
  is_over_quota: Bool,
}

data Filter is http.Query { vessel_id: Int? = none, is_over_quota: Bool? = none }

fn list_hauls(viewer: Viewer, edit tx: Tx, filter: Filter, paging: Paging) -> Page<Haul> {
  var rows = access.visible_hauls(viewer)
  if filter.vessel_id is some(id) { rows = rows.where("vessel_id = {id}") }
  if filter.is_over_quota is some(is_over) { rows = rows.where("is_over_quota = {is_over}") }
  tx.page<Haul>(rows, "id", paging.page())
}
