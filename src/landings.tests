import keys { KeyChecks }
import server/scenarios
import ./helpers {
  Report, add_boat, add_scientist, add_season, listed, manager, post_season, test_keys, void,
  with_server,
}

with scenarios
with Keys, KeyChecks = test_keys()

const fields: List<Str> = ["vessel_id", "species", "landed_kg", "has_quota"]

test "each species that a vessel has landed in the season is listed, apart from void hauls" {
  with_server(() => {
    (ann, season) = (add_boat("ann"), add_season())
    _ = ann.land("1", "2026-12-31")
    _ = ann.land("2", "2027-01-01")
    _ = ann.report(Report { effort: "0", catch_kg: `{"cod":4,"codd":0.001,"had":0}` })
    _ = void(ann.land_catch(`{"cod":8,"pok":8}`).int_at("id"))
    _ = ann.set_species_quota(season, "skate", 100)
    expect ann.listed("/landings?season_id={season}", fields)
      == ["1 cod 6.000 false", "1 codd 0.001 false"]

    expect manager().get("/landings").status() == 400
    expect ann.listed("/landings?season_id=9", fields).is_empty()
  })
}

test "landings are paged by vessel and species, and say which have that season's own quota" {
  with_server(() => {
    (ann, bo, season) = (add_boat("ann"), add_boat("bo"), add_season())
    _ = bo.land_catch(`{"ab":4,"0":5}`)
    _ = ann.land_catch(`{"ab":1,"a_c":2,"a-d":3}`)
    _ = ann.set_quota(season, 100)
    _ = ann.set_species_quota(season, "ab", 100)
    _ = ann.set_species_quota(post_season("2026-01-01", "2026-12-31").int_at("id"), "a_c", 100)

    path = "/landings?season_id={season}&limit=1"
    hers: List<Text> = ["2 0 5.000 false", "2 ab 4.000 false"]
    expect listed(manager(), path, fields)
      == ["1 a-d 3.000 false", "1 a_c 2.000 false", "1 ab 1.000 true", hers[0], hers[1]]
    expect listed(manager(), "{path}&has_quota=true", fields) == ["1 ab 1.000 true"]
    expect listed(manager(), "{path}&has_quota=false", ["species"]) == ["a-d", "a_c", "0", "ab"]
    expect listed(manager(), "{path}&vessel_id={bo.id}", fields) == hers
    expect bo.listed(path, fields) == hers
    expect bo.listed("{path}&vessel_id={ann.id}", fields).is_empty()
  })
}

test "a misspelt species is listed as having no quota, until its haul is voided" {
  with_server(() => {
    (eve, fay, season) = (add_boat("Eve"), add_boat("Fay"), add_season())
    _ = fay.set_species_quota(season, "skate", 0)
    _ = fay.land_catch(`{"cod":500,"skate":2}`)
    misspelt = fay.land_catch(`{"codd":40,"had":0}`).int_at("id")

    path = "/landings?season_id={season}"
    (cod, codd, skate) = ("2 cod 500.000 false", "2 codd 40.000 false", "2 skate 2.000 true")
    expect fay.listed(path, fields) == [cod, codd, skate]
    expect fay.listed("{path}&has_quota=false", fields) == [cod, codd]
    _ = void(misspelt)
    expect fay.listed(path, fields) == [cod, skate]

    expect eve.listed("{path}&vessel_id={fay.id}", fields).is_empty()
    expect add_scientist("sam").get(path).status() == 403
  })
}
