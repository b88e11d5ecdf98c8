import keys { KeyChecks }
import sql { Sql }
import tasks
import server/scenarios
import ./helpers {
  Boat, Report, add_boat, add_season, boat_with_quota, insert_haul, manager, move_season,
  post_season, test_keys, with_server, write_directly,
}

with scenarios
with Keys, KeyChecks = test_keys()

fn landed(boat: Boat, season_id: Int) -> Text {
  boat.skipper.get("/quotas?season_id={season_id}").json_at("items.0.landed_kg")
}

test "a landing that crosses the quota is recorded and flagged, and so are later ones" {
  with_server(() => {
    (ann, season) = (add_boat("ann"), add_season())
    expect ann.set_quota(season, 100).status() == 200
    expect ann.land("100").json_at("is_over_quota") == "false"

    crossing = ann.land("0.001")
    expect crossing.status() == 201 and crossing.json_at("is_over_quota") == "true"
    _ = ann.land("50")
    expect ann.flagged(["id"]) == ["2", "3"] and landed(ann, season) == "150.001"
  })
}

test "a haul that's in no rate still counts against the quota" {
  with_server(() => {
    (ann, season) = (add_boat("ann"), add_season())
    _ = ann.set_quota(season, 15)
    _ = ann.report(Report { gear: "unknown" })
    _ = ann.report(Report { effort: "0" })
    expect ann.flagged(["id"]) == ["2"]
  })
}

test "a landing counts only for its own vessel and season" {
  with_server(() => {
    (ann, bo) = (add_boat("ann"), add_boat("bo"))
    (last, this) = (post_season("2026-06-01", "2026-12-31").int_at("id"), add_season())
    for season in [last, this] { _ = ann.set_quota(season, 100) }
    _ = bo.land("500")
    _ = ann.land("1", "2026-05-31")
    _ = ann.land("2", "2026-06-01")
    _ = ann.land("4", "2026-12-31")
    _ = ann.land("8", "2027-01-01")
    expect landed(ann, last) == "6.000" and landed(ann, this) == "8.000"
    expect bo.flagged(["id"]).is_empty() and bo.skipper.get("/quotas").int_at("items.size") == 0
  })
}

test "the flags follow a quota that's set late or changed" {
  with_server(() => {
    ann = add_boat("ann")
    for _ in 0..3 { _ = ann.land("40") }

    season = add_season()
    expect ann.set_quota(season, 100).json_at("landed_kg") == "120.000"
    expect ann.flagged(["id"]) == ["3"]
    _ = ann.set_quota(season, 50)
    expect ann.flagged(["id"]) == ["2", "3"]
    _ = ann.set_quota(season, 120)
    expect ann.flagged(["id"]).is_empty()
  })
}

test "only a manager sets a quota, for a vessel and a season that exist and then stay" {
  with_server(() => {
    (ann, season) = (add_boat("ann"), add_season())
    expect ann.skipper.put("/vessels/{ann.id}/quotas/{season}", `{"limit_kg":9}`).status() == 403
    expect manager().put("/vessels/9/quotas/{season}", `{"limit_kg":9}`).status() == 404
    expect ann.set_quota(9, 100).status() == 404
    expect ann.set_quota(season, -1).status() == 400
    expect ann.set_quota(season, 0).status() == 200
    expect manager().delete("/seasons/{season}").status() == 409
  })
}

test "removing a quota clears its flags, and no other vessel's or season's" {
  with_server(() => {
    (ann, bo) = (add_boat("ann"), add_boat("bo"))
    (last, this) = (post_season("2026-01-01", "2026-12-31").int_at("id"), add_season())
    for season in [last, this] { _ = ann.set_quota(season, 10) }
    _ = bo.set_quota(this, 10)
    for day in ["2026-12-31", "2027-01-01"] { _ = ann.land("20", day) }
    _ = bo.land("20")

    expect ann.remove_quota(this).status() == 204
    expect ann.flagged(["id"]) == ["1"] and bo.flagged(["id"]) == ["3"]
    expect ann.skipper.get("/quotas").int_at("items.size") == 1
    for season in [this, 9] { expect ann.remove_quota(season).status() == 404 }
    expect manager().delete("/vessels/9/quotas/{last}").status() == 404
  })
}

test "a quota is removed as a landing crosses it, and nothing is left flagged" {
  with_server(() => {
    (ann, season) = (add_boat("ann"), add_season())
    _ = ann.set_quota(season, 10)
    statuses = simulate(only: [], () => tasks.map_index(2, i => {
      if i == 0 { ann.remove_quota(season).status() } else { ann.land("60").status() }
    }))

    expect statuses == [204, 201] and ann.flagged(["id"]).is_empty()
  })
}

test "two landings and their quota all arrive at once, and the later landing is flagged" {
  with_server(() => {
    (ann, season) = (add_boat("ann"), add_season())
    statuses = simulate(only: [], () => tasks.map_index(3, i => {
      if i == 0 { ann.set_quota(season, 100).status() } else { ann.land("60").status() }
    }))

    expect statuses == [200, 201, 201] and landed(ann, season) == "120.000"
    expect ann.flagged(["id"]) == [ann.listed("/hauls", ["id"])[1]]
  })
}

test "the database refuses a total that isn't the sum of the season's hauls" {
  with_server(() => {
    (ann, bo, season) = (add_boat("ann"), add_boat("bo"), add_season())
    _ = ann.set_quota(season, 100)
    for boat in [ann, bo] { _ = boat.land("10") }

    // These are what a route would do if it forgot to review the quota.
    for day in ["2027-01-01", "2027-12-31"] {
      expect write_directly([insert_haul(`{"cod":5}`, 5, day)]).contains("new_haul_is_in_total")
    }

    new_quota: Sql = "insert into quota (vessel_id, season_id, limit_kg) values (2, 1, 100)"
    expect write_directly([new_quota]).contains("new_quota_adds_up")

    for kg in [9, 11] {
      expect write_directly(["update quota set landed_kg = {kg}"]).contains("changed_quota_adds_up")
    }

    expect write_directly([insert_haul(`{"cod":5}`, 5, "2026-12-31")]) == "saved"
    expect write_directly([insert_haul(`{"cod":5}`, 5), "update quota set landed_kg = 15"])
      == "saved"
  })
}

test "the database refuses to move a quota's days apart from its season's" {
  with_server(() => {
    (ann, season) = (add_boat("ann"), add_season())
    _ = ann.set_quota(season, 100)
    _ = ann.set_species_quota(season, "cod", 100)
    moves: List<Sql> = [
      "update quota set last_day = '2027-01-02'",
      "update species_quota set last_day = '2027-01-02'",
    ]

    for move in moves {
      expect write_directly([move]).contains("a link to another record")
    }
  })
}

test "the database refuses a season's new days if they take a haul off a quota, or miss one" {
  with_server(() => {
    ann = boat_with_quota(100)
    _ = ann.land("10", "2027-02-01")
    _ = ann.land("5", "2026-12-31")

    for (first_day, last_day) in [("2027-02-02", "2027-12-31"), ("2027-01-01", "2027-01-31")] {
      expect write_directly([move_season(first_day, last_day), "update quota set landed_kg = 0"])
        .contains("quota_keeps_its_hauls")
    }

    longer = move_season("2026-12-31", "2027-02-01")
    expect write_directly([longer]).contains("changed_quota_adds_up")
    expect write_directly([longer, "update quota set landed_kg = 15"]) == "saved"
  })
}

test "the database refuses an overrun that isn't flagged from the landing that crossed the quota" {
  with_server(() => {
    ann = boat_with_quota(100)
    for kg in ["60", "40", "1", "0", "5"] { _ = ann.land(kg) }

    rule = "overrun_is_flagged_from_its_crossing"
    for id in 1..=5 {
      flip: Sql = "update haul set is_over_quota = not is_over_quota where id = {id}"
      expect write_directly([flip]).contains(rule)
    }

    for limit_kg in [99, 101] {
      expect write_directly(["update quota set limit_kg = {limit_kg}"]).contains(rule)
    }

    counted: Sql = "update quota set landed_kg = 111"
    expect write_directly([insert_haul(`{"cod":5}`, 5), counted]).contains(rule)
    expect ann.flagged(["id"]) == ["3", "5"]
  })
}

test "the database refuses a flag on a vessel that's within its quota, or has none" {
  with_server(() => {
    (ann, bo, season) = (add_boat("ann"), add_boat("bo"), add_season())
    for boat in [ann, bo] { _ = boat.set_quota(season, 100) }
    _ = ann.land("101")
    _ = ann.land("500", "2026-12-31")
    _ = bo.land("100")

    writes: List<Sql> = [
      "update quota set limit_kg = 101 where vessel_id = 1",
      "delete from quota where vessel_id = 1",
      "update haul set is_over_quota = true where id = 2",
      "update haul set is_over_quota = true where id = 3",
      insert_haul(`{"cod":5}`, 5, "2026-12-31", is_over_quota: true),
    ]

    for write in writes {
      expect write_directly([write]).contains("only_overruns_are_flagged")
    }
  })
}
