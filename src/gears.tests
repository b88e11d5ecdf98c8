import keys { KeyChecks }
import server/scenarios
import server/test_db
import ./helpers { add_scientist, manager, test_keys, with_server }

with scenarios
with Keys, KeyChecks = test_keys()

test "a manager sets and replaces a gear's conversion" {
  with_server(() => {
    expect manager().put("/gears/pot", `{"factor":2,"standard_soak_minutes":1440}`).status() == 200
    expect manager().put("/gears/pot", `{"factor":0.25}`).status() == 200
    expect add_scientist("sam").put("/gears/pot", `{"factor":9}`).status() == 403
    expect test_db.rows("select factor, standard_soak_minutes from gear") == [["0.250000", none]]
  })
}

test "a conversion that makes no sense is refused" {
  with_server(() => {
    for body in [
      `{}`,
      `{"factor":0}`,
      `{"factor":-1}`,
      `{"factor":0.0000001}`,
      `{"factor":1,"standard_soak_minutes":0}`,
      `{"factor":1,"saturation_minutes":60}`,
    ] {
      expect manager().put("/gears/pot", body).status() == 400
    }
  })
}

test "anyone who is signed in sees the conversions, until a manager withdraws them" {
  with_server(() => {
    sam = add_scientist("sam")
    _ = manager().put("/gears/pot", `{"factor":2,"standard_soak_minutes":1440}`)
    expect sam.get("/gears").json_at("items")
      == `[{"code":"pot","conversion":{"factor":2.000000,"standard_soak_minutes":1440}}]`

    expect sam.delete("/gears/pot").status() == 403
    expect manager().delete("/gears/pot").status() == 204
    expect manager().delete("/gears/pot").status() == 404
    expect sam.get("/gears").int_at("items.size") == 0
  })
}
