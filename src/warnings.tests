import keys { KeyChecks }
import sql { Sql }
import tasks
import server/scenarios { checkpoint, set_peer, wait }
import ./helpers {
  add_boat, add_season, boat_with_quota, insert_haul, listed, mails_to, manager, post_season,
  put_season, test_keys, void, with_server, write_directly,
}

with scenarios
with Keys, KeyChecks = test_keys()

test "a vessel is warned once at each threshold, as soon as it's reached" {
  with_server(() => {
    (ann, bo) = (add_boat("ann"), add_boat("bo"))
    _ = ann.set_quota(add_season(), 100)
    _ = ann.land("79.999")
    expect ann.warned().is_empty()
    _ = ann.land("0.001")
    expect ann.warned() == ["- 0.800"]
    _ = ann.land("10")
    expect ann.warned() == ["- 0.800"]
    for _ in 0..2 { _ = ann.land("10") }
    expect ann.warned() == ["- 0.800", "- 1.000"] and bo.warned().is_empty()
  })
}

test "lowering a quota can raise a warning, but changing it again can't repeat that" {
  with_server(() => {
    (ann, season) = (add_boat("ann"), add_season())
    _ = ann.set_quota(season, 1000)
    _ = ann.land("90")
    _ = ann.set_quota(season, 100)
    expect ann.warned() == ["- 0.800"]
    _ = ann.set_quota(season, 200)
    _ = ann.land("90")
    expect ann.warned() == ["- 0.800"]
  })
}

test "a quota of 0 kg uses up no warning while nothing has been landed" {
  with_server(() => {
    (ann, since) = (boat_with_quota(0), checkpoint())
    expect ann.land("0").json_at("is_over_quota") == "false"
    expect ann.warned().is_empty() and mails_to("ann", since) == 0

    _ = ann.set_quota(1, 1000)
    _ = ann.land("800")
    expect ann.listed("/warnings", ["fraction", "limit_kg", "landed_kg"])
      == ["0.800 1000.000 800.000"]
    expect mails_to("ann", since) == 1
  })
}

test "the least landing under a quota of 0 kg is flagged, and raises every warning" {
  with_server(() => {
    ann = boat_with_quota(0)
    expect ann.land("0.001").json_at("is_over_quota") == "true"
    expect ann.warned() == ["- 0.800", "- 1.000"]
  })
}

test "a removed quota's warnings stay, are mailed, keep their season, and aren't raised again" {
  with_server(() => {
    (ann, season, since) = (add_boat("ann"), add_season(), checkpoint())
    _ = ann.set_quota(season, 100)
    set_peer("smtp", :down)
    _ = ann.land("80")
    wait(3s)
    expect ann.remove_quota(season).status() == 204
    expect manager().delete("/seasons/{season}").status() == 409

    set_peer("smtp", :ok)
    wait(1m)
    expect since.outgoing_calls("MAIL").size == 1
    _ = ann.set_quota(season, 80)
    expect ann.warned() == ["- 0.800", "- 1.000"]
  })
}

test "a manager chooses the thresholds, and each season has its own warnings" {
  with_server(() => {
    ann = add_boat("ann")
    for season in [post_season("2026-01-01", "2026-12-31").int_at("id"), add_season()] {
      path = "/vessels/{ann.id}/quotas/{season}"
      for fractions in ["[]", "[0]", "[1.001]", "null"] {
        body = "\{\"limit_kg\":100,\"warning_fractions\":{fractions}}"
        expect manager().put(path, body).status() == 400
      }

      _ = manager().put(path, `{"limit_kg":100,"warning_fractions":[0.5,0.50,0.9]}`)
    }

    _ = ann.land("300", "2026-07-01")
    _ = ann.land("50")
    expect ann.warned() == ["- 0.500", "- 0.900", "- 0.500"]
  })
}

fn fractions_after(path: Str, terms: Str) -> Text {
  manager().put(path, terms).json_at("warning_fractions")
}

test "a quota keeps its thresholds when only its limit is sent, unless it was removed" {
  with_server(() => {
    (ann, overall, cod) = (boat_with_quota(5000), "/vessels/1/quotas/1", "/vessels/1/quotas/1/cod")
    fields: List<Str> = ["species", "fraction", "landed_kg"]
    _ = manager().put(cod, `{"limit_kg":1000,"warning_fractions":[0.5,0.6]}`)
    _ = ann.land_catch(`{"cod":400,"had":900}`)

    expect fractions_after(cod, `{"limit_kg":1100}`) == "[0.500,0.600]" and ann.warned().is_empty()
    _ = ann.land("300")
    expect ann.listed("/warnings", fields) == ["cod 0.500 700.000", "cod 0.600 700.000"]

    expect fractions_after(overall, `{"limit_kg":6000,"warning_fractions":[0.9]}`) == "[0.900]"
    expect fractions_after(overall, `{"limit_kg":1700}`) == "[0.900]"
    expect ann.listed("/warnings", fields)[2..] == ["- 0.900 1600.000"]

    expect manager().delete(cod).status() == 204
    expect fractions_after(cod, `{"limit_kg":1100}`) == "[0.800,1.000]" and ann.warned().size == 3
  })
}

test "a manager pages through warnings in the order they were raised, lowest threshold first" {
  with_server(() => {
    (boats, season) = ([add_boat("ann"), add_boat("bo")], add_season())
    for boat in reverse boats {
      _ = boat.land("1")
      _ = manager()
        .put("/vessels/{boat.id}/quotas/{season}", `{"limit_kg":0,"warning_fractions":[1,0.5]}`)
    }

    var query = "limit=1"
    for at, expected in ["2 0.500", "2 1.000", "1 0.500", "1 1.000"] {
      page = manager().get("/warnings?{query}")
      expect "{page.int_at("items.0.vessel_id")} {page.json_at("items.0.fraction")}" == expected
      if at < 3 { query = "limit=1&after={page.text_at("next")}" }
    }
  })
}

test "the warnings that a season's new days raise go by fraction, and then in their quotas' order" {
  with_server(() => {
    (boats, season) = ([add_boat("ann"), add_boat("bo")], add_season())
    for boat in reverse boats {
      _ = boat.set_species_quota(season, "cod", 10)
      _ = boat.set_quota(season, 10)
      _ = boat.land("10", "2026-12-31")
    }

    _ = put_season(season, "2026-12-31", "2027-12-31")
    expect listed(manager(), "/warnings?limit=1", ["fraction", "vessel_id", "species"]) == [
      "0.800 1 -", "0.800 1 cod", "0.800 2 -", "0.800 2 cod",
      "1.000 1 -", "1.000 1 cod", "1.000 2 -", "1.000 2 cod",
    ]
  })
}

test "landings that reach a threshold at once raise one warning" {
  with_server(() => {
    ann = boat_with_quota(100)
    _ = ann.land("40")
    statuses = simulate(only: [], () => tasks.map_index(3, _ => ann.land("19.9").status()))
    expect statuses == [201, 201, 201] and ann.warned() == ["- 0.800"]
  })
}

test "each quota warns by its own total, once, whatever is voided, removed or set again" {
  with_server(() => {
    (ann, season) = (add_boat("ann"), add_season())
    for species in ["cod", "had"] { _ = ann.set_species_quota(season, species, 100) }
    _ = ann.set_species_quota(season, "skate", 0)
    _ = ann.land_catch(`{"cod":79.999,"pok":500,"skate":0}`)
    expect ann.warned().is_empty()
    _ = ann.land("0.001")
    expect ann.warned() == ["cod 0.800"]

    _ = void(2)
    _ = ann.remove_species_quota(season, "cod")
    _ = ann.set_species_quota(season, "cod", 90)
    _ = ann.land_catch(`{"cod":1,"had":80}`)
    _ = ann.set_quota(season, 800)
    expect ann.warned() == ["cod 0.800", "had 0.800", "- 0.800"]
    expect ann.listed("/warnings?species=had", ["limit_kg", "landed_kg"]) == ["100.000 80.000"]
  })
}

test "warnings that are raised together are listed by fraction, and then as their quotas are" {
  with_server(() => {
    (ann, season) = (add_boat("ann"), add_season())
    for species in ["ab", "a_c", "a-d"] { _ = ann.set_species_quota(season, species, 1) }
    _ = ann.set_quota(season, 1)
    _ = ann.land_catch(`{"ab":1,"a_c":1,"a-d":1}`)
    expect ann.warned() == [
      "- 0.800", "a-d 0.800", "a_c 0.800", "ab 0.800", "- 1.000", "a-d 1.000", "a_c 1.000",
      "ab 1.000",
    ]
  })
}

test "landings that reach a species' threshold as its quota is set again raise one warning" {
  with_server(() => {
    (ann, season) = (add_boat("ann"), add_season())
    _ = ann.set_species_quota(season, "cod", 100)
    _ = ann.land("60")
    statuses = simulate(only: [], () => tasks.map_index(3, i => {
      if i > 0 { return ann.land("19.9").status() }
      expect ann.remove_species_quota(season, "cod").status() == 204
      ann.set_species_quota(season, "cod", 100).status()
    }))

    expect statuses == [200, 201, 201] and ann.warned() == ["cod 0.800"]
  })
}

fn insert_warning(
  fraction: limits.Fraction,
  limit_kg: Int,
  landed_kg: Int,
  species: Str = "",
) -> Sql {
  """
    insert into warning (vessel_id, season_id, species, fraction, limit_kg, landed_kg)
    values (1, 1, {species}, {fraction}, {limit_kg}, {landed_kg})
    """
}

test "the database refuses to repeat, forget or move a warning" {
  with_server(() => {
    (ann, season) = (add_boat("ann"), add_season())
    _ = ann.set_quota(season, 100)
    _ = ann.land("80")
    expect write_directly([insert_warning(0.8, 100, 80)]).contains("already")

    // No threshold is reached now, so only the rule that's named can refuse each of these.
    _ = ann.set_quota(season, 1000)
    expect write_directly(["delete from warning"]).contains("warning_is_never_forgotten")
    changes: List<Sql> = ["id = 9", "fraction = 0.5", "limit_kg = 1", "landed_kg = 99"]
    for change in changes {
      expect write_directly(["update warning set {change}"]).contains("warning_is_final")
    }

    expect write_directly(["update warning set species = 'cod'"]).contains("keeps_its_species")
    expect ann.warned() == ["- 0.800"]
  })
}

test "the database refuses to leave a reached threshold without its warning" {
  with_server(() => {
    ann = boat_with_quota(100)
    _ = ann.land("72")

    rule = "reached_threshold_is_warned_of"
    expect write_directly(["update quota set limit_kg = 90"]).contains(rule)
    expect write_directly(["update quota set warning_fractions = '\{0.72, 1}'"]).contains(rule)

    landing: List<Sql> = [insert_haul(`{"cod":8}`, 8), "update quota set landed_kg = 80"]
    expect write_directly(landing).contains(rule)
    expect write_directly(landing + [insert_warning(0.8, 100, 80)]) == "saved"
  })
}

test "the database refuses a warning that isn't due" {
  with_server(() => {
    ann = boat_with_quota(100)
    _ = ann.land("72")
    for early in [
      insert_warning(0.8, 100, 80),
      insert_warning(0.8, 90, 72),
      insert_warning(0.5, 100, 72),
    ] {
      expect write_directly([early]).contains("warning_is_never_early")
    }

    expect write_directly([insert_warning(0.8, 100, 72)]) != "saved"
    expect ann.warned().is_empty()
  })
}

test "the database refuses a warning for a vessel that has landed nothing" {
  with_server(() => {
    _ = boat_with_quota(100)
    writes: List<Sql> = [
      "update quota set limit_kg = 0, warning_fractions = '\{1}'",
      insert_warning(1, 0, 0),
    ]

    expect write_directly(writes).contains("warning_needs_a_landing")
  })
}

test "the database doesn't let one quota's warning or total stand in for another's" {
  with_server(() => {
    (ann, season) = (add_boat("ann"), add_season())
    _ = ann.set_quota(season, 1000)
    _ = ann.set_species_quota(season, "cod", 100)
    _ = ann.set_species_quota(season, "had", 200)
    _ = ann.land_catch(`{"cod":80,"had":80}`)
    expect write_directly([insert_warning(0.8, 100, 80, "cod")]).contains("already")
    for species in ["", "had", "pok"] {
      expect write_directly([insert_warning(0.8, 100, 80, species)])
        .contains("warning_is_never_early")
    }

    expect write_directly(["update quota set limit_kg = 200"])
      .contains("reached_threshold_is_warned_of")
    lower_had: Sql = "update species_quota set limit_kg = 100 where species = 'had'"
    expect write_directly([lower_had]).contains("species_threshold_is_warned_of")
    expect write_directly([lower_had, insert_warning(0.8, 100, 80, "had")]) == "saved"
  })
}
