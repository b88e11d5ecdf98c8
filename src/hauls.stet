// Skippers report their hauls, and managers void any that are wrong. A haul's whole catch counts as
// landed.
import error
import format
import json { Json }
import sql { Row }
import time { Date }
import server/db { Page, Tx }
import server/http { Created }
import server/row
import server/row_ids { Id }
import server/verbs { Verbs }
import ./access { ForVessel, Hauls, Manager, Viewer }
import ./effort { Effort }
import ./paging { Paging }
import ./quotas
import ./seasons
import ./species_quotas
import ./units { Catch, Code, Day, Minutes, Weight }

pub fn add_routes(edit router: http.Router<Text>) {
  router.change("POST /hauls", report_haul)
  router.change("POST /hauls/:id/void", void_haul)

  // A page of the largest hauls has 750,000 weights.
  router.with(http.Options { cpu: 2s }, group => group.query("GET /hauls", list_hauls))
}

data NewHaul is Json {
  hauled_on: Day,
  area: Code,
  gear: Code,
  effort: Effort,
  soak_minutes: Minutes,
  catch_kg: Catch,
}

data Receipt is Json, Row { id: Int, landed_kg: Weight, is_over_quota: Bool }

// It may already be tomorrow where the vessel is.
fn is_in_future(day: Date, now: Moment) -> Bool { time.days_between(time.date(now), day) > 1 }

fn report_haul(vessel: ForVessel, edit tx: Tx, new: NewHaul) -> Created<Receipt> {
  if is_in_future(new.hauled_on, Clock.now()) {
    fail error.with_field(error.bad_request("hauled_on is in the future"), "hauled_on")
  }

  landed = error.check_field(
    "catch_kg",
    Weight.of(new.catch_kg.values().sum()),
    "adds up to more than 10,000,000 kg",
  )

  // It's saved before any quota is looked at, and no quota can refuse it.
  hauls = access.hauls_of(vessel)
  id = row.required(tx.execute_one<Int>("""
    insert into {hauls}
      (vessel_id, hauled_on, area, gear, effort, soak_minutes, catch_kg, landed_kg)
    values ({vessel.vessel_id}, {new.hauled_on}, {new.area}, {new.gear}, {new.effort},
      {new.soak_minutes}, {json.AsText(copy new.catch_kg)}, {landed})
    returning id
    """))

  if seasons.containing(edit tx, new.hauled_on) is some(season) {
    _ = quotas.review(edit tx, vessel, season)
    species_quotas.add_haul(edit tx, vessel, season, id, new.catch_kg)
  }

  Created(row.required(tx.find<Receipt>(hauls, id)))
}

data Haul is Json, Row {
  id: Id<Hauls>,
  vessel_id: Int,
  hauled_on: Date,
  area: Code,
  gear: Code,
  effort: Effort,
  soak_minutes: Minutes,
  catch_kg: json.AsText<Catch>,
  landed_kg: Weight,
  is_over_quota: Bool,
}

// The database keeps these three all set or all null.
data HaulRow is Row { haul: Haul, voided_at: Moment?, voided_by: Int?, void_reason: Text? }

data Void is Json { at: Moment, by: Int, reason: Text }
data Listed is Json { haul: format.Flat<Haul>, voided: Void? }
Listed is row_ids.Searchable { skip voided }

fn HaulRow.voided(self) -> Void? {
  Void { at: try @voided_at, by: try @voided_by, reason: try @void_reason }
}

fn HaulRow.listed(take self) -> Listed {
  Listed { voided: @voided(), haul: format.Flat(take @haul) }
}

type Reason = Text where 1 <= it.char_count() <= 200

data NewVoid is Json { reason: Reason }

fn void_haul(manager: Manager, edit tx: Tx, id: Int, new: NewVoid) -> Listed {
  hauls = access.hauls_to_void(manager)
  before = error.found(tx.find<HaulRow>(hauls, id))
  if before.voided_at is not none {
    fail error.conflict("this haul is void already", code: "already_void")
  }

  after = row.required(tx.execute_one<HaulRow>("""
    update {hauls}
    set voided_at = now(), voided_by = {manager.account_id}, void_reason = {new.reason},
      is_over_quota = false
    where id = {id} returning *
    """))

  if seasons.containing(edit tx, after.haul.hauled_on) is some(season) {
    vessel = access.act_for(manager, after.haul.vessel_id)
    _ = quotas.review(edit tx, vessel, season)
    species_quotas.drop_haul(edit tx, vessel, season, id)
  }

  after.listed()
}

data Filter is http.Query {
  vessel_id: Int? = none,
  is_over_quota: Bool? = none,
  is_void: Bool? = none,
}

fn list_hauls(viewer: Viewer, edit tx: Tx, filter: Filter, paging: Paging) -> Page<Listed> {
  var rows = access.visible_hauls(viewer)
  if filter.vessel_id is some(id) { rows = rows.where("vessel_id = {id}") }
  if filter.is_over_quota is some(is_over) { rows = rows.where("is_over_quota = {is_over}") }
  if filter.is_void is some(is_void) {
    rows = rows.where(if is_void { "voided_at is not null" } else { "voided_at is null" })
  }

  page = tx.page<HaulRow>(rows, "id", paging.page())
  var items = List<Listed>()
  for found in take page.items { items.push(found.listed()) }
  Page { items, next: page.next }
}
