// Managers set each gear's conversion to standard effort.
import json { Json }
import sql { Row }
import server/db { Page, Tx }
import server/http { SignedIn }
import ./access
import ./callers { Manager }
import ./effort { Conversion }
import ./paging { Paging }
import ./routes { Verbs }
import ./sign_in { Identity }
import ./units { Code }

pub fn add_routes(edit router: http.Router<Identity>) {
  router.read("GET /gears", list_gears)
  router.change("PUT /gears/:code", set_gear)
  router.change("DELETE /gears/:code", withdraw_gear)
}

data Gear is Json, Row { code: Code, conversion: Conversion }

pub fn conversions() -> Map<Code, Conversion> {
  Map.of(db.all<Gear>("select * from {access.gears()}"), gear => (copy gear.code, gear.conversion))
}

fn list_gears(_: SignedIn<Identity>, paging: Paging) -> Page<Gear> {
  db.page<Gear>(access.gears(), "code", paging.page())
}

fn set_gear(manager: Manager, edit tx: Tx, code: Code, conversion: Conversion) -> Conversion {
  tx.execute("""
    insert into {access.gears_to_edit(manager)}
      (code, factor, standard_soak_minutes, saturation_minutes)
    values
      ({code}, {conversion.factor}, {conversion.standard_soak_minutes}, {conversion.saturation_minutes})
    on conflict (code) do update set
      factor = excluded.factor,
      standard_soak_minutes = excluded.standard_soak_minutes,
      saturation_minutes = excluded.saturation_minutes
    """)

  conversion
}

fn withdraw_gear(manager: Manager, edit tx: Tx, code: Code) {
  tx.must_change("delete from {access.gears_to_edit(manager)} where code = {code}")
}
