import keys { KeyChecks }
import sql { Sql }
import server/scenarios
import ./helpers {
  Boat, Report, add_boat, add_scientist, insert_haul, manager, post_season, test_keys, with_server,
  write_directly,
}

with scenarios
with Keys, KeyChecks = test_keys()

test "a haul is kept as it was reported, and all of its species are landed" {
  with_server(() => {
    ann = add_boat("ann")
    receipt = ann.report(Report { effort: "2.5", catch_kg: `{"cod":10.25,"had":4}` })
    expect receipt.status() == 201 and receipt.json_at("landed_kg") == "14.250"

    listed = ann.skipper.get("/hauls")
    expect listed.json_at("items.0.effort") == "2.500"
    expect listed.json_at("items.0.catch_kg") == `{"cod":10.250,"had":4.000}`
  })
}

test "a manager sees every vessel's hauls, a skipper only their own, and a scientist none" {
  with_server(() => {
    (ann, bo, sam) = (add_boat("ann"), add_boat("bo"), add_scientist("sam"))
    _ = ann.report(Report {})
    expect manager().get("/hauls").int_at("items.size") == 1
    expect manager().get("/hauls?vessel_id={bo.id}").int_at("items.size") == 0
    expect bo.skipper.get("/hauls?vessel_id={ann.id}").int_at("items.size") == 0
    expect sam.get("/hauls").status() == 403
    expect Boat { id: ann.id, skipper: sam }.report(Report {}).status() == 403
  })
}

test "a report that can't be true is refused" {
  with_server(() => {
    ann = add_boat("ann")
    for haul in [
      Report { effort: "-1" },
      Report { soak_minutes: "-1" },
      Report { catch_kg: `{"cod":-1}` },
      Report { catch_kg: `{"COD":1}` },
      Report { catch_kg: `{"cod":900,"cod":1}` },
      Report { catch_kg: `{"cod":10000000,"had":0.001}` },
      Report { hauled_on: "2027-03-03" },
      Report { hauled_on: "0000-01-01" },
    ] {
      expect ann.report(haul).status() == 400
    }

    expect ann.report(Report { hauled_on: "2027-03-02", catch_kg: "\{}" }).status() == 201
  })
}

test "a retry under one key doesn't land the catch twice, even if a reply is lost" {
  with_server(() => {
    ann = add_boat("ann").with_key()
    _ = simulate(only: [:lost_reply], () => ann.report(Report {}))
    expect ann.report(Report {}).status() == 201
    expect ann.skipper.get("/hauls").int_at("items.size") == 1
  })
}

test "another report under a key that's been used is refused, and lands nothing" {
  with_server(() => {
    una = add_boat("Una")
    _ = una.set_quota(post_season("2020-01-01", "2020-03-31").int_at("id"), 1000)
    _ = una.land("125", "2020-03-04")
    keyed = una.with_key()
    expect keyed.land("875", "2020-02-05").json_at("is_over_quota") == "false"

    refused = keyed.land("876", "2020-02-05")
    expect refused.status() == 409 and refused.text_at("code") == "key_reused"
    expect una.listed("/hauls", ["landed_kg"]) == ["125.000", "875.000"]
    expect una.totals() == ["- 1000.000"]
  })
}

test "the database refuses to drop a haul" {
  with_server(() => {
    _ = add_boat("ann").report(Report {})
    expect write_directly(["delete from haul"]).contains("haul_is_never_dropped")
    expect manager().get("/hauls").int_at("items.size") == 1
  })
}

test "the database refuses to change what was reported" {
  with_server(() => {
    (ann, _) = (add_boat("ann"), add_boat("bo"))
    _ = ann.report(Report {})
    before = manager().get("/hauls").body
    changes: List<Sql> = [
      "id = 9",
      "vessel_id = 2",
      "hauled_on = '2020-01-01'",
      "area = '4b'",
      "gear = 'pot'",
      "effort = 0",
      "soak_minutes = 0",
      "catch_kg = '\{}'",
      "landed_kg = 0",
      "catch_kg = '\{}', landed_kg = 0",
    ]

    for change in changes {
      expect write_directly(["update haul set {change}"]).contains("haul_is_final")
    }

    expect manager().get("/hauls").body == before
  })
}

test "the database refuses a haul that lands more or less than its catch" {
  with_server(() => {
    _ = add_boat("ann")
    for (catch_kg, landed_kg) in [
      (`{"cod":7,"had":3.001}`, 10),
      (`{"cod":7}`, 10),
      (`{}`, 10),
      (`{"cod":7,"had":-7}`, 0),
      (`{"cod":null}`, 0),
    ] {
      expect write_directly([insert_haul(catch_kg, landed_kg)]).contains("whole_catch_is_landed")
    }

    expect write_directly([insert_haul(`{"cod":7,"had":3}`, 10)]) == "saved"
  })
}
