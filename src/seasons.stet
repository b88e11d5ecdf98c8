// Managers set the seasons. They never overlap, so a landing counts in one season at most.
import error
import json { Json }
import sql { Row }
import time { Date }
import server/db { Page, Tx }
import server/http { Created, SignedIn }
import server/row
import server/row_ids { Id }
import ./access { Hauls, Seasons }
import ./callers { Manager }
import ./paging { Paging }
import ./quotas
import ./routes { Verbs }
import ./sign_in { Identity }
import ./units { Day, Name }

pub fn add_routes(edit router: http.Router<Identity>) {
  router.read("GET /seasons", list_seasons)
  router.change("POST /seasons", add_season)
  router.change("DELETE /seasons/:id", remove_season)

  // New days are checked against every quota in the season.
  router.with(
    http.Options { time_limit: 5m },
    group => group.change("PUT /seasons/:id", replace_season),
  )
}

// It includes both of its days.
pub data Season is Json, Row { id: Id<Seasons>, name: Text, first_day: Date, last_day: Date }

data NewSeason is Json { name: Name, first_day: Day, last_day: Day }
  where first_day <= last_day, "last_day is before first_day"

// The hauls that are in this season and not in the other.
pub fn Season.hauls_outside(self, other: Season) -> sql.Fragment<Hauls> {
  """
    hauled_on between {@first_day} and {@last_day}
      and hauled_on not between {other.first_day} and {other.last_day}
    """
}

// Fails with 404 if there's no such season.
pub fn find(edit tx: Tx, id: Int) -> Season { error.found(tx.find<Season>(access.seasons(), id)) }

pub fn containing(edit tx: Tx, day: Date) -> Season? {
  tx.one<Season>("select * from {access.seasons()} where {day} between first_day and last_day")
}

fn list_seasons(_: SignedIn<Identity>, paging: Paging) -> Page<Season> {
  db.page<Season>(access.seasons(), "id", paging.page())
}

fn overlap() -> error.Error {
  error.conflict("another season has some of those days", code: "overlap")
}

fn add_season(manager: Manager, edit tx: Tx, new: NewSeason) -> Created<Season> {
  added = tx.execute_one<Season>("""
    insert into {access.seasons_to_edit(manager)} (name, first_day, last_day)
    values ({new.name}, {new.first_day}, {new.last_day})
    on conflict do nothing returning *
    """)
    else fail overlap()

  Created(added)
}

fn replace_season(manager: Manager, edit tx: Tx, id: Int, new: NewSeason) -> Season {
  before = find(edit tx, id)
  if new.first_day != before.first_day or new.last_day != before.last_day {
    hold_reports(manager, edit tx)
  }

  // The constraint also sees a change that another manager hasn't yet committed.
  changed = tx.try_execute_all<Season>("""
    update {access.seasons_to_edit(manager)}
    set name = {new.name}, first_day = {new.first_day}, last_day = {new.last_day}
    where id = {id} returning *
    """) catch error.Error { cause: :duplicate(_), .. } {
    fail overlap()
  }

  after = row.required(changed.first())
  refuse_lost_hauls(manager, edit tx, before, after)
  count_gained_hauls(manager, edit tx, before, after)
  after
}

// New days can take seconds to count, and any report that was saved meanwhile would make that start
// again. So reports wait for this transaction, at their foreign key to the vessel.
fn hold_reports(manager: Manager, edit tx: Tx) {
  _ = tx.all<Int>("select id from {access.vessels(manager)} order by id for update")
}

data LostHaul is Row { id: Int, vessel_id: Int }

// Only a void may take a haul off a quota.
fn refuse_lost_hauls(manager: Manager, edit tx: Tx, before: Season, after: Season) {
  viewer = callers.as_viewer(manager)
  lost = tx.one<LostHaul>("""
    select id, vessel_id from {access.visible_counted_hauls(viewer)}
    where {before.hauls_outside(after)} and haul.landed_kg > 0
      and (
        exists (
          select 1 from {access.visible_quotas(viewer)} quota
          where quota.vessel_id = haul.vessel_id and quota.season_id = {before.id})
        or exists (
          select 1 from {access.visible_species_landings(viewer)} landing
          where landing.haul_id = haul.id))
    order by hauled_on, id limit 1
    """)
    else return

  fail error.conflict(
    "those days leave out haul {lost.id}, which counts in a quota of vessel {lost.vessel_id}",
    code: "counted_haul",
  )
}

// Hauls may have been reported on the new days while those were in no season, or in another.
fn count_gained_hauls(manager: Manager, edit tx: Tx, before: Season, after: Season) {
  vessel_ids = tx.all<Int>("""
    select distinct vessel_id from {access.visible_counted_hauls(callers.as_viewer(manager))}
    where {after.hauls_outside(before)} order by vessel_id
    """)

  for vessel_id in vessel_ids {
    quotas.add_days(edit tx, callers.act_for(manager, vessel_id), before, after)
  }
}

// A season that has quotas or warnings gets 409, from their foreign keys.
fn remove_season(manager: Manager, edit tx: Tx, id: Int) {
  tx.must_change("delete from {access.seasons_to_edit(manager)} where id = {id}")
}
