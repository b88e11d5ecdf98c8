// Managers set the seasons. They never overlap, so a landing counts in one season at most.
import error
import json { Json }
import sql { Row }
import time { Date }
import server/db { Page, Tx }
import server/http { Created, SignedIn }
import server/row_ids { Id }
import server/verbs { Verbs }
import ./access { Manager, Seasons }
import ./paging { Paging }
import ./units { Day, Name }

pub fn add_routes(edit router: http.Router<Text>) {
  router.read("GET /seasons", list_seasons)
  router.change("POST /seasons", add_season)
  router.change("DELETE /seasons/:id", remove_season)
}

// It includes both of its days.
pub data Season is Json, Row { id: Id<Seasons>, name: Text, first_day: Date, last_day: Date }

data NewSeason is Json { name: Name, first_day: Day, last_day: Day }
  where first_day <= last_day, "last_day is before first_day"

pub fn containing(edit tx: Tx, day: Date) -> Season? {
  tx.one<Season>("select * from {access.seasons()} where {day} between first_day and last_day")
}

fn list_seasons(_: SignedIn<Text>, paging: Paging) -> Page<Season> {
  db.page<Season>(access.seasons(), "id", paging.page())
}

fn add_season(manager: Manager, edit tx: Tx, new: NewSeason) -> Created<Season> {
  added = tx.execute_one<Season>("""
    insert into {access.seasons_to_edit(manager)} (name, first_day, last_day)
    values ({new.name}, {new.first_day}, {new.last_day})
    on conflict do nothing returning *
    """)
    else fail error.conflict("another season has some of those days", code: "overlap")

  Created(added)
}

// A season that has quotas or warnings gets 409, from their foreign keys.
fn remove_season(manager: Manager, edit tx: Tx, id: Int) {
  tx.must_change("delete from {access.seasons_to_edit(manager)} where id = {id}")
}
