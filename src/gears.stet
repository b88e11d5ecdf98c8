// Managers set each gear's conversion to standard effort.
import server/db { Tx }
import server/http
import server/verbs { Verbs }
import ./access { Manager }
import ./effort { Conversion }
import ./units { Code }

pub fn add_routes(edit router: http.Router<Text>) { router.change("PUT /gears/:code", set_gear) }

fn set_gear(manager: Manager, edit tx: Tx, code: Code, conversion: Conversion) -> Conversion {
  tx.execute("""
    insert into {access.gears_to_edit(manager)}
      (code, factor, standard_soak_minutes, saturation_minutes)
    values
      ({code}, {conversion.factor}, {conversion.standard_soak_minutes}, {conversion.saturation_minutes})
    on conflict (code) do update set
      factor = excluded.factor,
      standard_soak_minutes = excluded.standard_soak_minutes,
      saturation_minutes = excluded.saturation_minutes
    """)

  conversion
}
