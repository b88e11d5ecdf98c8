// Skippers report their hauls, and managers void any that are wrong. A haul's whole catch counts as
// landed.
import error
import format
import json { Json }
import sql { Row }
import time { Date }
import server/db { Page, Tx }
import server/http { Created }
import server/row
import server/row_ids { Id }
import ./access { Hauls }
import ./callers { ForVessel, Manager, Viewer }
import ./effort { Effort }
import ./flags { Flags }
import ./paging { Paging }
import ./quotas
import ./routes { Verbs }
import ./sign_in { Identity }
import ./units { Catch, Code, Day, Minutes, Weight }

pub fn add_routes(edit router: http.Router<Identity>) {
  router.change("POST /hauls", report_haul)
  router.change("POST /hauls/:id/void", void_haul)

  // A page of the largest hauls has 750,000 weights.
  router.with(http.Options { cpu: 2s }, group => group.query("GET /hauls", list_hauls))
}

data NewHaul is Json {
  hauled_on: Day,
  area: Code,
  gear: Code,
  effort: Effort,
  soak_minutes: Minutes,
  catch_kg: Catch,
}

data Receipt is Json { id: Int, landed_kg: Weight, flags: format.Flat<Flags> }
Receipt is row_ids.Searchable { skip flags }

// It may already be tomorrow where the vessel is.
fn is_in_future(day: Date, now: Moment) -> Bool { time.days_between(time.date(now), day) > 1 }

fn report_haul(vessel: ForVessel, edit tx: Tx, new: NewHaul) -> Created<Receipt> {
  if is_in_future(new.hauled_on, Clock.now()) {
    fail error.with_field(error.bad_request("hauled_on is in the future"), "hauled_on")
  }

  landed = error.check_field(
    "catch_kg",
    Weight.of(new.catch_kg.values().sum()),
    "adds up to more than 10,000,000 kg",
  )

  // It's saved before any quota is looked at, and no quota can refuse it.
  id = row.required(tx.execute_one<Int>("""
    insert into {access.hauls_of(vessel)}
      (vessel_id, hauled_on, area, gear, effort, soak_minutes, catch_kg, landed_kg)
    values ({vessel.vessel_id}, {new.hauled_on}, {new.area}, {new.gear}, {new.effort},
      {new.soak_minutes}, {json.AsText(copy new.catch_kg)}, {landed})
    returning id
    """))

  quotas.add_haul(edit tx, vessel, id, new.hauled_on, new.catch_kg)
  Created(Receipt { id, landed_kg: landed, flags: flags.of_haul(edit tx, vessel, id) })
}

data Haul is Json, Row {
  id: Id<Hauls>,
  vessel_id: Int,
  hauled_on: Date,
  area: Code,
  gear: Code,
  effort: Effort,
  soak_minutes: Minutes,
  catch_kg: json.AsText<Catch>,
  landed_kg: Weight,
}

// The database keeps the last three all set or all null.
data HaulRow {
  haul: Haul,
  is_over_overall: Bool,
  voided_at: Moment?,
  voided_by: Int?,
  void_reason: Text?,
}

HaulRow is Row { is_over_overall as "is_over_quota" }

data Void is Json { at: Moment, by: Int, reason: Text }
data Listed is Json { haul: format.Flat<Haul>, flags: format.Flat<Flags>, voided: Void? }

Listed is row_ids.Searchable {
  skip flags
  skip voided
}

fn HaulRow.voided(self) -> Void? {
  Void { at: try @voided_at, by: try @voided_by, reason: try @void_reason }
}

fn HaulRow.listed(take self, take over_quota_species: List<Code>) -> Listed {
  Listed {
    flags: flags.combine(@is_over_overall, over_quota_species),
    voided: @voided(),
    haul: format.Flat(take @haul),
  }
}

type Reason = Text where 1 <= it.char_count() <= 200

data NewVoid is Json { reason: Reason }

fn void_haul(manager: Manager, edit tx: Tx, id: Int, new: NewVoid) -> Listed {
  hauls = access.hauls_to_void(manager)
  before = error.found(tx.find<HaulRow>(hauls, id))
  if before.voided_at is not none {
    fail error.conflict("this haul is void already", code: "already_void")
  }

  // The database won't hold a void haul that's flagged, so this also clears its overall flag.
  after = row.required(tx.execute_one<HaulRow>("""
    update {hauls}
    set voided_at = now(), voided_by = {manager.account_id}, void_reason = {new.reason},
      is_over_quota = false
    where id = {id} returning *
    """))

  vessel = callers.act_for(manager, after.haul.vessel_id)
  quotas.drop_haul(edit tx, vessel, id, after.haul.hauled_on)
  after.listed(over_quota_species: [])
}

data Filter { vessel_id: Int? = none, is_over_any_quota: Bool? = none, is_void: Bool? = none }
Filter is http.Query { is_over_any_quota as "is_over_quota" }

fn list_hauls(viewer: Viewer, edit tx: Tx, filter: Filter, paging: Paging) -> Page<Listed> {
  var rows = access.visible_hauls(viewer)
  if filter.vessel_id is some(id) { rows = rows.where("vessel_id = {id}") }
  if filter.is_over_any_quota is some(is_over) { rows = flags.filter(viewer, rows, is_over) }
  if filter.is_void is some(is_void) {
    rows = rows.where(if is_void { "voided_at is not null" } else { "voided_at is null" })
  }

  page = tx.page<HaulRow>(rows, "id", paging.page())
  ids = page.items.map(found => found.haul.id.value)
  var overruns = flags.species_by_haul(edit tx, access.visible_species_landings(viewer), ids)
  var items = List<Listed>()
  for found in take page.items {
    species = overruns.swap_remove(found.haul.id.value) else []
    items.push(found.listed(species))
  }

  Page { items, next: page.next }
}
