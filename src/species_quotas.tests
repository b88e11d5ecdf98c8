import keys { KeyChecks }
import sql { Sql }
import tasks
import server/scenarios { Checkpoint, Reply, checkpoint, last_as_reply }
import ./helpers {
  Boat, Report, add_boat, add_scientist, add_season, insert_haul, listed, mails_to, manager,
  move_season, post_season, set_void, test_keys, void, with_server, write_directly,
}

with scenarios
with Keys, KeyChecks = test_keys()

// ## Setting, listing and removing

test "a species' quota counts that species alone, in earlier and later hauls that aren't void" {
  with_server(() => {
    (ann, bo, season) = (add_boat("ann"), add_boat("bo"), add_season())
    for catch_kg in [`{"cod":1,"had":100}`, `{"cod":2}`, `{"cod":0,"codd":200}`] {
      _ = ann.land_catch(catch_kg)
    }

    _ = void(2)
    _ = bo.land("400")
    _ = ann.land("800", "2026-12-31")
    expect ann.set_species_quota(season, "cod", 1000).body
      == `{"vessel_id":1,"season_id":1,"species":"cod","limit_kg":1000.000,`
        + `"warning_fractions":[0.800,1.000],"landed_kg":1.000}`

    _ = ann.set_quota(season, 1000)
    _ = ann.report(Report { effort: "0", catch_kg: `{"cod":4.001,"had":10}` })
    _ = ann.land("800", "2026-12-31")
    _ = bo.land("400")
    expect ann.totals() == ["- 315.001", "cod 5.001"] and bo.totals().is_empty()

    _ = void(1)
    expect ann.set_species_quota(season, "cod", 900).json_at("landed_kg") == "4.001"
    expect ann.totals() == ["- 214.001", "cod 4.001"]
  })
}

test "quotas are paged by vessel, season and species, with the overall one first" {
  with_server(() => {
    (ann, bo) = (add_boat("ann"), add_boat("bo"))
    (first, second) = (add_season(), post_season("2026-01-01", "2026-12-31").int_at("id"))
    _ = bo.set_species_quota(first, "ab", 1)
    _ = ann.set_quota(second, 1)
    for species in ["ab", "a_c", "a-d", "0"] { _ = ann.set_species_quota(first, species, 1) }
    _ = ann.set_quota(first, 1)

    fields: List<Str> = ["vessel_id", "season_id", "species"]
    expect listed(manager(), "/quotas?limit=1", fields)
      == ["1 1 -", "1 1 0", "1 1 a-d", "1 1 a_c", "1 1 ab", "1 2 -", "2 1 ab"]
    expect listed(manager(), "/quotas?species=ab", fields) == ["1 1 ab", "2 1 ab"]
    expect bo.listed("/quotas?species=ab", fields) == ["2 1 ab"]
    expect manager().get("/quotas?species=AB").status() == 400
  })
}

test "a species' quota is removed alone, and keeps its season until then" {
  with_server(() => {
    (ann, bo, season) = (add_boat("ann"), add_boat("bo"), add_season())
    for boat in [ann, bo] { _ = boat.set_species_quota(season, "cod", 100) }
    _ = ann.set_species_quota(season, "had", 100)
    _ = ann.set_quota(season, 100)
    _ = ann.land_catch(`{"cod":1,"had":2}`)

    for status in [204, 404] {
      expect ann.remove_species_quota(season, "cod").status() == status
    }

    expect ann.totals() == ["- 3.000", "had 2.000"] and bo.totals() == ["cod 0.000"]
    _ = ann.remove_quota(season)
    expect ann.totals() == ["had 2.000"]

    _ = ann.remove_species_quota(season, "had")
    expect manager().delete("/seasons/{season}").status() == 409
    _ = bo.remove_species_quota(season, "cod")
    expect manager().delete("/seasons/{season}").status() == 204
  })
}

test "a malformed species is refused as a malformed gear is, and so are bad terms" {
  with_server(() => {
    (ann, season) = (add_boat("ann"), add_season())
    for code in ["COD", "-cod", "c%20d", "", "c".repeat(41)] {
      expect manager().put("/gears/{code}", `{"factor":1}`).status() == 404
      expect ann.set_species_quota(season, code, 100).status() == 404
      expect ann.remove_species_quota(season, code).status() == 404
    }

    for terms in [`{"limit_kg":-1}`, `{"limit_kg":1,"warning_fractions":[]}`] {
      expect manager().put("/vessels/1/quotas/1/cod", terms).status() == 400
    }

    expect ann.totals().is_empty()
  })
}

test "only a manager sets or removes a species' quota, for a vessel and a season that exist" {
  with_server(() => {
    (fay, sam, season) = (add_boat("Fay"), add_scientist("sam"), add_season())
    _ = fay.set_species_quota(season, "skate", 0)
    (path, terms) = ("/vessels/{fay.id}/quotas/{season}/skate", `{"limit_kg":9}`)
    for client in [fay.skipper, sam] {
      expect client.put(path, terms).status() == 403 and client.delete(path).status() == 403
    }

    for unknown in ["/vessels/99/quotas/{season}/skate", "/vessels/{fay.id}/quotas/99/skate"] {
      expect manager().put(unknown, terms).status() == 404
      expect manager().delete(unknown).status() == 404
    }
  })
}

// ## Flags and warnings

const id_and_flags: List<Str> = ["id", "is_over_quota", "over_quota_species"]
const weight_and_flags: List<Str> = ["landed_kg", "is_over_quota", "over_quota_species"]

test "a haul is over the quota of each species that it lands and leaves above its limit" {
  with_server(() => {
    (ann, season) = (add_boat("ann"), add_season())
    for species in ["had", "cod"] { _ = ann.set_species_quota(season, species, 100) }
    for (catch_kg, over) in [
      (`{"cod":100,"pok":500}`, `[]`),
      (`{"cod":0.001,"had":100}`, `["cod"]`),
      (`{"cod":0,"pok":1}`, `[]`),
      (`{"had":1,"cod":1}`, `["cod","had"]`),
    ] {
      receipt = ann.land_catch(catch_kg)
      expect receipt.status() == 201 and receipt.json_at("over_quota_species") == over
      expect receipt.json_at("is_over_quota") == "{over != "[]"}"
    }

    // A report that meets the mailer is run again, and skips an id.
    ids = ann.listed("/hauls", ["id"])
    expect ann.flagged(id_and_flags) == ["{ids[1]} true [cod]", "{ids[3]} true [cod,had]"]
    expect ann.listed("/hauls?is_over_quota=false", ["id", "is_over_quota", "over_quota_species"])
      == ["{ids[0]} false []", "{ids[2]} false []"]
  })
}

test "a species that SQL could take for a null or a position has a quota like any other" {
  with_server(() => {
    (ann, season, species) = (add_boat("ann"), add_season(), each("null", "0", "overall"))
    _ = ann.land_catch("\{\"{species}\":1}")
    _ = ann.set_species_quota(season, species, 1)
    expect ann.land_catch("\{\"{species}\":2}").json_at("over_quota_species") == "[\"{species}\"]"
    expect void(1).status() == 200 and ann.totals() == ["{species} 2.000"]
  })
}

test "each quota's flags follow its own limit, voids and removal" {
  with_server(() => {
    (ann, season) = (add_boat("ann"), add_season())
    for catch_kg in [`{"cod":60}`, `{"cod":60,"had":60}`, `{"had":60}`, `{"pok":1}`] {
      _ = ann.land_catch(catch_kg)
    }

    for species in ["cod", "had"] { _ = ann.set_species_quota(season, species, 100) }
    _ = ann.set_quota(season, 200)
    expect ann.flagged(id_and_flags) == ["2 true [cod]", "3 true [had]", "4 true []"]
    expect ann.listed("/hauls?is_over_quota=false", ["id"]) == ["1"]

    _ = ann.remove_quota(season)
    _ = ann.set_species_quota(season, "had", 50)
    expect ann.flagged(id_and_flags) == ["2 true [cod,had]", "3 true [had]"]
    _ = void(1)
    expect ann.flagged(id_and_flags) == ["2 true [had]", "3 true [had]"]

    voided = void(2)
    expect voided.json_at("is_over_quota") == "false"
    expect voided.json_at("over_quota_species") == "[]"
      and ann.flagged(id_and_flags) == ["3 true [had]"]
    _ = ann.remove_species_quota(season, "had")
    expect ann.flagged(id_and_flags).is_empty()
  })
}

fn flags_of(receipt: Reply) -> Text {
  "{receipt.json_at("is_over_quota")} {receipt.json_at("over_quota_species")}"
}

fn reach_one_species_threshold(eve: Boat, season: Int, since: Checkpoint) {
  _ = eve.set_species_quota(season, "cod", 1000)
  _ = eve.set_species_quota(season, "had", 2000)
  _ = eve.land_catch(`{"cod":799.999,"had":100}`)
  expect eve.warned().is_empty()

  _ = eve.land_catch(`{"cod":0.001,"had":1400}`)
  expect eve.listed("/warnings", ["species", "fraction", "limit_kg", "landed_kg"])
    == ["cod 0.800 1000.000 800.000"]
  expect mails_to("Eve", since) == 1
  expect last_as_reply(since.outgoing_calls("MAIL")).header("subject")
    == "Eve has reached 80% of its cod quota for 2027"
}

fn cross_one_species_quota(eve: Boat) {
  expect flags_of(eve.land_catch(`{"cod":200,"had":100}`)) == "false []"
  expect eve.warned() == ["cod 0.800", "had 0.800", "cod 1.000"]
  expect flags_of(eve.land_catch(`{"cod":50,"had":10}`)) == `true ["cod"]`
  expect flags_of(eve.land_catch(`{"cod":0,"had":20}`)) == "false []"
}

fn add_an_overall_quota(eve: Boat, season: Int) {
  _ = eve.set_quota(season, 2670)
  expect eve.flagged(weight_and_flags) == ["60.000 true [cod]", "20.000 true []"]
  expect eve.warned() == ["cod 0.800", "had 0.800", "cod 1.000", "- 0.800", "- 1.000"]
  expect eve.totals() == ["- 2680.000", "cod 1050.000", "had 1630.000"]
  expect eve.listed("/quotas?species=cod", ["species"]) == ["cod"]
  expect eve.listed("/warnings?species=cod", ["species"]) == ["cod", "cod"]
}

fn void_a_haul_and_cross_two_quotas(eve: Boat) {
  expect void(eve.skipper.get("/hauls").int_at("items.2.id")).status() == 200
  expect eve.totals() == ["- 2380.000", "cod 850.000", "had 1530.000"]
  expect eve.flagged(weight_and_flags).is_empty() and eve.warned().size == 5

  expect flags_of(eve.land_catch(`{"cod":151,"had":471}`)) == `true ["cod","had"]`
  expect eve.listed("/warnings", ["species", "fraction", "landed_kg"])[5..]
    == ["had 1.000 2001.000"]
}

fn remove_quotas_and_set_one_again(eve: Boat, season: Int, since: Checkpoint) {
  for status in [204, 404] {
    expect eve.remove_quota(season).status() == status
    expect eve.remove_species_quota(season, "cod").status() == status
  }

  expect eve.flagged(weight_and_flags) == ["622.000 true [had]"]
  expect eve.set_species_quota(season, "cod", 820).json_at("landed_kg") == "1001.000"
  expect eve.flagged(weight_and_flags) == ["60.000 true [cod]", "622.000 true [cod,had]"]
  expect eve.warned().size == 6 and mails_to("Eve", since) == 6
}

test "a vessel's three quotas each keep their own total, flags and warnings through a season" {
  set_time_limit(120s)
  with_server(() => {
    _ = manager().put("/gears/trawl", `{"factor":1}`)
    season = post_season("2027-01-01", "2027-12-31", name: "2027").int_at("id")
    (eve, since) = (add_boat("Eve"), checkpoint())
    reach_one_species_threshold(eve, season, since)
    cross_one_species_quota(eve)
    add_an_overall_quota(eve, season)
    void_a_haul_and_cross_two_quotas(eve)
    remove_quotas_and_set_one_again(eve, season, since)
    expect eve.listed("/landings?season_id={season}", ["species", "landed_kg", "has_quota"])
      == ["cod 1001.000 true", "had 2001.000 true"]
  })
}

test "a species' quota of 0 kg is crossed only by that species, and each season warns by itself" {
  with_server(() => {
    (fay, season) = (add_boat("Fay"), add_season())
    _ = fay.set_species_quota(season, "skate", 0)
    expect flags_of(fay.land_catch(`{"cod":500,"skate":0}`)) == "false []"
    expect fay.warned().is_empty()
    expect flags_of(fay.land_catch(`{"skate":2}`)) == `true ["skate"]`
    expect fay.warned() == ["skate 0.800", "skate 1.000"]
    early = fay.report(Report { hauled_on: "2026-12-31", catch_kg: `{"skate":5}` })
    expect flags_of(early) == "false []" and fay.totals() == ["skate 2.000"]

    earlier = post_season("2026-01-01", "2026-12-31").int_at("id")
    expect fay.set_species_quota(earlier, "skate", 5).json_at("landed_kg") == "5.000"
    expect fay.flagged(["hauled_on"]) == ["2027-03-01"]
    expect fay.listed("/warnings", ["season_id", "fraction"])[2..]
      == ["{earlier} 0.800", "{earlier} 1.000"]

    // Once the quota is removed, its warnings still keep the season.
    expect manager().delete("/seasons/{earlier}").status() == 409
    expect fay.remove_species_quota(earlier, "skate").status() == 204
    expect manager().delete("/seasons/{earlier}").status() == 409
  })
}

// ## Requests at once

test "two landings, a void and their species' quota all arrive at once" {
  with_server(() => {
    (ann, season) = (add_boat("ann"), add_season())
    _ = ann.land("50")
    statuses = simulate(only: [], () => tasks.map_index(4, i => match i {
      0 => ann.set_species_quota(season, "cod", 100).status()
      1 => void(1).status()
      else => ann.land("60").status()
    }))

    expect statuses == [200, 200, 201, 201] and ann.totals() == ["cod 120.000"]
    expect ann.flagged(id_and_flags)
      == ["{ann.skipper.get("/hauls").int_at("items.2.id")} true [cod]"]
  })
}

test "of three landings at once, the two with the later ids are over the species' quota" {
  with_server(() => {
    ann = add_boat("ann")
    _ = ann.set_species_quota(add_season(), "cod", 100)
    statuses = simulate(only: [], () => tasks.map_index(3, _ => ann.land("60").status()))
    expect statuses == [201, 201, 201] and ann.totals() == ["cod 180.000"]
    expect ann.listed("/hauls", ["over_quota_species"]) == ["[]", "[cod]", "[cod]"]
  })
}

test "a species' quota is removed as a landing crosses it, and nothing is left flagged" {
  with_server(() => {
    (ann, season) = (add_boat("ann"), add_season())
    _ = ann.set_species_quota(season, "cod", 10)
    statuses = simulate(only: [], () => tasks.map_index(2, i => {
      if i == 0 {
        ann.remove_species_quota(season, "cod").status()
      } else {
        ann.land("60").status()
      }
    }))

    expect statuses == [204, 201] and ann.flagged(id_and_flags).is_empty()
  })
}

// ## The database's rules

// It's in the first vessel's cod quota.
fn insert_landing(haul_id: Int, kg: Int) -> Sql {
  """
    insert into species_landing (vessel_id, season_id, species, haul_id, landed_kg)
    values (1, 1, 'cod', {haul_id}, {kg})
    """
}

fn write_total(kg: Int) -> Sql { "update species_quota set landed_kg = {kg}" }

test "the database refuses a species' total that leaves out any of its landings" {
  with_server(() => {
    ann = add_boat("ann")
    _ = ann.set_species_quota(add_season(), "cod", 100)
    _ = ann.land_catch(`{"cod":10,"had":5}`)

    new_quota: Sql =
      "insert into species_quota (vessel_id, season_id, species, limit_kg) values (1, 1, 'had', 9)"
    expect write_directly([new_quota]).contains("new_species_quota_has_its_landings")
    for kg in [9, 15] {
      expect write_directly([write_total(kg)]).contains("species_quota_adds_up")
    }

    expect write_directly(["delete from species_landing", write_total(0)])
      .contains("species_landing_is_kept")
    expect write_directly(["update species_landing set landed_kg = 9", write_total(9)])
      .contains("species_landing_is_final")
    for day in ["2027-01-01", "2027-12-31"] {
      expect write_directly([insert_haul(`{"cod":5}`, 5, day)])
        .contains("new_haul_is_in_species_quotas")
    }

    expect write_directly([insert_haul(`{"cod":0,"had":5}`, 5)]) == "saved"
  })
}

test "the database refuses to count anything else in a species' total" {
  with_server(() => {
    (ann, bo, season) = (add_boat("ann"), add_boat("bo"), add_season())
    _ = ann.set_species_quota(season, "cod", 100)
    _ = ann.land_catch(`{"had":5}`)
    _ = bo.land("5")
    _ = ann.land("5", "2026-12-31")
    _ = void(ann.land("5").int_at("id"))
    for id in 1..=4 {
      expect write_directly([insert_landing(id, 5), write_total(5)])
        .contains("species_landing_is_real")
    }

    expect write_directly(["update species_quota set species = 'had'"])
      .contains("species_quota_is_never_moved")
    expect write_directly([insert_haul(`{"cod":4}`, 4), insert_landing(5, 5), write_total(5)])
      .contains("species_landing_is_real")

    id = ann.land("5").int_at("id")
    expect write_directly([set_void(id)]).contains("void_haul_is_off_species_quotas")
    expect write_directly([set_void(id), "delete from species_landing", write_total(0)]) == "saved"
  })
}

test "the database refuses a season's new days if they take off a species' landing, or miss one" {
  with_server(() => {
    ann = add_boat("ann")
    _ = ann.set_species_quota(add_season(), "cod", 100)
    _ = ann.land("10", "2027-02-01")
    _ = ann.land("5", "2026-12-31")
    _ = ann.land_catch(`{"cod":0,"had":5}`)

    for (first_day, last_day) in [("2027-02-02", "2027-12-31"), ("2027-01-01", "2027-01-31")] {
      expect write_directly([move_season(first_day, last_day)])
        .contains("species_quota_keeps_its_hauls")
    }

    longer = move_season("2026-12-31", "2027-02-01")
    expect write_directly([longer]).contains("species_quota_counts_its_new_days")
    expect write_directly([longer, insert_landing(2, 5), write_total(15)]) == "saved"
  })
}

test "the database refuses a species' flags unless they start at the landing that crossed it" {
  with_server(() => {
    ann = add_boat("ann")
    _ = ann.set_species_quota(add_season(), "cod", 100)
    for kg in ["60", "40", "1", "5"] { _ = ann.land(kg) }

    rule = "species_overrun_is_flagged"
    for id in 1..=4 {
      flip: Sql =
        "update species_landing set is_over_quota = not is_over_quota where haul_id = {id}"
      expect write_directly([flip]).contains(rule)
    }

    for limit_kg in [99, 101, 106] {
      expect write_directly(["update species_quota set limit_kg = {limit_kg}"]).contains(rule)
    }

    expect write_directly([insert_haul(`{"cod":5}`, 5), insert_landing(5, 5), write_total(111)])
      .contains(rule)
  })
}
