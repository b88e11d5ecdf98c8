import json
import keys { KeyChecks }
import sql { Sql }
import tasks
import server/scenarios { checkpoint, set_peer, wait }
import ./helpers {
  Report, add_boat, add_manager, add_scientist, add_season, boat_with_quota, insert_haul, manager,
  rate_rows, set_void, test_keys, void, with_server, write_directly,
}

with scenarios
with Keys, KeyChecks = test_keys()

test "a void haul is listed as it was reported, with who voided it, when and why" {
  with_server(() => {
    ann = add_boat("ann")
    for _ in 0..2 { _ = ann.report(Report { catch_kg: `{"cod":7,"had":3}` }) }
    max = add_manager("max")
    before = ann.skipper.get("/hauls")
    expect not before.contains("void")

    reason = "æ".repeat(200)
    reply = void(1, reason, by: max)
    expect reply.is_time_near("voided.at", 0s)
    voided = json.object().put("at", reply.text_at("voided.at")).put("by", 3).put("reason", reason)
    as_reported = before.json_at("items.0")
    expect reply.body == "{as_reported.trim_suffix("}")},\"voided\":{voided.finish()}}"
    expect ann.skipper.get("/hauls?is_void=true").json_at("items") == "[{reply.body}]"
    expect ann.skipper.get("/hauls?is_void=false").json_at("items")
      == "[{before.json_at("items.1")}]"
  })
}

test "a void puts the total, flags and rate right, and only a new fraction then warns again" {
  with_server(() => {
    ann = boat_with_quota(2000)
    _ = manager().put("/gears/trawl", `{"factor":1}`)
    ids = [`{"cod":300}`, `{"cod":8000}`, `{"cod":200}`].map(
      catch_kg => ann.report(Report { effort: "10", catch_kg }).int_at("id")
    )
    expect ann.flagged(["landed_kg"]) == ["8000.000", "200.000"]
    expect ann.warned() == ["- 0.800", "- 1.000"]

    expect void(ids[1], "typed 8000 for 800").status() == 200
    expect ann.totals() == ["- 500.000"] and ann.flagged(["id"]).is_empty()
    expect rate_rows("?area=4a") == ["2027-03-01,4a,cod,500.000,20,25,2,0"]
    expect ann.listed("/hauls", ["id"]).size == 3 and ann.warned() == ["- 0.800", "- 1.000"]
    expect ann.listed("/hauls?is_void=true", ["landed_kg"]) == ["8000.000"]
    voided = ann.skipper.get("/hauls?is_void=true")
    expect voided.int_at("items.0.voided.by") == 1
    expect voided.text_at("items.0.voided.reason") == "typed 8000 for 800"

    for kg in ["800", "400"] { _ = ann.land(kg) }
    expect ann.totals() == ["- 1700.000"] and ann.warned().size == 2

    _ = manager().put("/vessels/1/quotas/1", `{"limit_kg":2000,"warning_fractions":[0.9,0.99]}`)
    _ = ann.land("100")
    expect ann.warned() == ["- 0.800", "- 1.000", "- 0.900"]
    expect ann.listed("/warnings", ["landed_kg"])[2] == "1800.000"
  })
}

test "a void haul counts in no quota, whether that's set before or after the void" {
  with_server(() => {
    (ann, season) = (add_boat("ann"), add_season())
    ids = ["600", "500", "450", "100", "70"].map(kg => ann.land(kg).int_at("id"))
    _ = void(ids[4])
    _ = ann.set_quota(season, 1000)
    expect ann.totals() == ["- 1650.000"]
    expect ann.flagged(["landed_kg"]) == ["500.000", "450.000", "100.000"]

    _ = void(ids[0])
    expect ann.totals() == ["- 1050.000"] and ann.flagged(["landed_kg"]) == ["100.000"]
  })
}

test "a void haul with no factor is no longer listed, and is in no rate once its gear has one" {
  with_server(() => {
    ann = boat_with_quota(1000)
    _ = manager().put("/gears/trawl", `{"factor":1}`)
    _ = ann.land("800")
    id = ann.report(Report { area: "4c", gear: "dredge", catch_kg: `{"cod":5}` }).int_at("id")
    expect rate_rows("?area=4c").size == 1 and ann.totals() == ["- 805.000"]

    _ = void(id)
    expect rate_rows("?area=4c").is_empty() and ann.totals() == ["- 800.000"]
    expect manager().get("/hauls-without-factor").int_at("items.size") == 0
    expect manager().put("/gears/dredge", `{"factor":1}`).status() == 200
    expect rate_rows("?area=4c").is_empty()
  })
}

test "a void needs a manager, a reason and a haul that isn't void, and otherwise changes nothing" {
  with_server(() => {
    (ann, sam) = (boat_with_quota(2000), add_scientist("sam"))
    (kept, voided) = (ann.land("300").int_at("id"), ann.land("8000").int_at("id"))
    _ = void(voided)

    before = ann.skipper.get("/hauls").body
    for client in [ann.skipper, sam] { expect void(kept, by: client).status() == 403 }
    for reason in ["", "x".repeat(201)] { expect void(kept, reason).status() == 400 }
    expect void(voided, "another reason").status() == 409
    expect void(999_999).status() == 404
    expect ann.skipper.get("/hauls").body == before and ann.totals() == ["- 300.000"]
  })
}

test "a void that's retried under its key gets its first reply" {
  with_server(() => {
    _ = add_boat("ann").report(Report {})
    retrying = manager().with_header("idempotency-key", "k")
    first = void(1, by: retrying)
    expect first.status() == 200 and void(1, by: retrying).body == first.body
  })
}

test "a warning is still mailed after its haul is voided, and isn't raised again" {
  with_server(() => {
    (ann, since) = (boat_with_quota(100), checkpoint())
    set_peer("smtp", :down)
    _ = ann.land("80")
    wait(3s)
    expect void(1).status() == 200

    set_peer("smtp", :ok)
    wait(1m)
    expect since.outgoing_calls("MAIL").size == 1
    _ = ann.land("80")
    wait(3s)
    expect since.outgoing_calls("MAIL").size == 1
  })
}

test "two managers void one haul as another is landed, and one void is kept" {
  with_server(() => {
    (ann, managers) = (boat_with_quota(100), [manager(), add_manager("max")])
    for kg in ["90", "60"] { _ = ann.land(kg) }
    statuses = simulate(only: [], () => tasks.map_index(3, i => {
      if i < 2 { void(1, "from {i}", by: managers[i]).status() } else { ann.land("50").status() }
    }))

    expect statuses.sorted() == [200, 201, 409]
    hauls = ann.skipper.get("/hauls")
    expect hauls.text_at("items.0.voided.reason") == "from {statuses.find(200) else -1}"
    expect List.filled_by(3, at => hauls.json_at("items.{at}.is_over_quota"))
      == ["false", "false", "true"]
    expect ann.skipper.get("/quotas").json_at("items.0.landed_kg") == "110.000"
  })
}

test "a haul is voided as its quota is first set, and doesn't count in it" {
  with_server(() => {
    (ann, season) = (add_boat("ann"), add_season())
    for kg in ["90", "60"] { _ = ann.land(kg) }
    statuses = simulate(only: [], () => tasks.map_index(2, i => {
      if i == 0 { void(1).status() } else { ann.set_quota(season, 100).status() }
    }))

    expect statuses == [200, 200]
    expect ann.skipper.get("/quotas").json_at("items.0.landed_kg") == "60.000"
    expect ann.skipper.get("/hauls?is_over_quota=true").int_at("items.size") == 0
  })
}

test "the database takes a void only if it records a manager and a reason" {
  with_server(() => {
    _ = add_boat("ann").report(Report {})
    _ = add_scientist("sam")
    for by in [2, 3] {
      expect write_directly([set_void(1, by)]).contains("only_managers_void")
    }

    for write in [
      set_void(1, by: none),
      set_void(1, by: 9),
      set_void(1, reason: none),
      set_void(1, reason: ""),
      set_void(1, reason: "x".repeat(201)),
      "update haul set voided_by = 1, void_reason = 'mistyped'",
    ] {
      expect write_directly([write]) != "saved"
    }

    born_void: Sql = """
      insert into haul (vessel_id, hauled_on, area, gear, effort, soak_minutes, catch_kg, landed_kg,
        voided_at, voided_by, void_reason)
      values (1, '2027-03-01', '4a', 'trawl', 1, 60, '\{}', 0, now(), 1, 'mistyped')
      """
    expect write_directly([born_void]).contains("new_haul_is_not_void")
    expect write_directly([set_void(1), "update haul set area = '4b'"]).contains("haul_is_final")
    expect write_directly([set_void(1)]) == "saved"
  })
}

test "the database refuses to undo or reword a void, or to change its haul" {
  with_server(() => {
    _ = add_boat("ann").report(Report {})
    _ = add_manager("max")
    expect write_directly([set_void(1)]) == "saved"
    changes: List<Sql> = [
      "voided_at = null, voided_by = null, void_reason = null",
      "voided_at = voided_at - interval '1 second'",
      "voided_by = 3",
      "void_reason = 'another'",
    ]

    for change in changes {
      expect write_directly(["update haul set {change}"]).contains("void_is_final")
    }

    expect write_directly(["update haul set effort = 0"]).contains("haul_is_final")
    expect write_directly(["delete from haul"]).contains("haul_is_never_dropped")
  })
}

test "the database refuses a total or a flag that still counts a void haul" {
  with_server(() => {
    ann = boat_with_quota(100)
    for kg in ["60", "50", "45", "10"] { _ = ann.land(kg) }

    (recount, unflag): (Sql, Sql) =
      ("update quota set landed_kg = 105", "update haul set is_over_quota = false where id < 4")
    expect write_directly([set_void(4)]).contains("void_haul_is_off_total")
    expect write_directly([set_void(1), recount]).contains("overrun_is_flagged_from_its_crossing")
    expect write_directly([set_void(1), recount, unflag]) == "saved"

    expect write_directly(["update haul set is_over_quota = true where id = 1"]) != "saved"
    expect write_directly(["update quota set landed_kg = 165"]).contains("changed_quota_adds_up")
    expect write_directly([insert_haul(`{}`, 0)]) == "saved"
  })
}
