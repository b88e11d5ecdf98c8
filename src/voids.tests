import keys { KeyChecks }
import sql { Sql }
import server/scenarios
import ./helpers {
  Report, add_boat, add_scientist, add_season, insert_haul, manager, test_keys, with_server,
  write_directly,
}

with scenarios
with Keys, KeyChecks = test_keys()

fn set_void(id: Int, by: Int? = 1, reason: Str? = "mistyped") -> Sql {
  """
    update haul set voided_at = now(), voided_by = {by}, void_reason = {reason}, is_over_quota = false
    where id = {id}
    """
}

test "the database takes a void only if it records a manager and a reason" {
  with_server(() => {
    _ = add_boat("ann").report(Report {})
    _ = add_scientist("sam")
    for by in [2, 3] {
      expect write_directly([set_void(1, by)]).contains("only_managers_void")
    }

    for write in [
      set_void(1, by: none),
      set_void(1, by: 9),
      set_void(1, reason: none),
      set_void(1, reason: ""),
      set_void(1, reason: "x".repeat(201)),
      "update haul set voided_by = 1, void_reason = 'mistyped'",
    ] {
      expect write_directly([write]) != "saved"
    }

    born_void: Sql = """
      insert into haul (vessel_id, hauled_on, area, gear, effort, soak_minutes, catch_kg, landed_kg,
        voided_at, voided_by, void_reason)
      values (1, '2027-03-01', '4a', 'trawl', 1, 60, '\{}', 0, now(), 1, 'mistyped')
      """
    expect write_directly([born_void]).contains("new_haul_is_not_void")
    expect write_directly([set_void(1), "update haul set area = '4b'"]).contains("haul_is_final")
    expect write_directly([set_void(1)]) == "saved"
  })
}

test "the database refuses to undo or reword a void, or to change its haul" {
  with_server(() => {
    _ = add_boat("ann").report(Report {})
    _ = manager().post("/accounts", `{"name":"max","role":"manager"}`)
    expect write_directly([set_void(1)]) == "saved"
    changes: List<Sql> = [
      "voided_at = null, voided_by = null, void_reason = null",
      "voided_at = voided_at - interval '1 second'",
      "voided_by = 3",
      "void_reason = 'another'",
    ]

    for change in changes {
      expect write_directly(["update haul set {change}"]).contains("void_is_final")
    }

    expect write_directly(["update haul set effort = 0"]).contains("haul_is_final")
    expect write_directly(["delete from haul"]).contains("haul_is_never_dropped")
  })
}

test "the database refuses a total or a flag that still counts a void haul" {
  with_server(() => {
    ann = add_boat("ann")
    _ = ann.set_quota(add_season(), 100)
    for kg in ["60", "50", "45", "10"] { _ = ann.land(kg) }

    (recount, unflag): (Sql, Sql) =
      ("update quota set landed_kg = 105", "update haul set is_over_quota = false where id < 4")
    expect write_directly([set_void(4)]).contains("void_haul_is_off_total")
    expect write_directly([set_void(1), recount]).contains("overrun_is_flagged_from_its_crossing")
    expect write_directly([set_void(1), recount, unflag]) == "saved"

    expect write_directly(["update haul set is_over_quota = true where id = 1"]) != "saved"
    expect write_directly(["update quota set landed_kg = 165"]).contains("changed_quota_adds_up")
    expect write_directly([insert_haul(`{}`, 0)]) == "saved"
  })
}
