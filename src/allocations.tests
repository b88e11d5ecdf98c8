// Two vessels' season under quotas by species. Each part goes on from the last.
import keys { KeyChecks }
import server/scenarios { Checkpoint, Reply, TestClient, checkpoint, last_as_reply, wait }
import ./helpers {
  Boat, Report, add_boat, add_scientist, mails_to, manager, post_season, test_keys, void,
  with_server,
}

with scenarios
with Keys, KeyChecks = test_keys()

const season = 1

fn haul(boat: Boat, catch_kg: Str, gear: Str = "trawl", hauled_on: Str = "2026-06-03") -> Reply {
  boat.report(Report { hauled_on, area: "6a", gear, effort: "10", catch_kg })
}

fn flags(receipt: Reply) -> Text {
  "{receipt.json_at("is_over_quota")} {receipt.json_at("over_quota_species")}"
}

// Each is known by its weight. Eve's fourth, fifth and sixth are 60, 20 and 622 kg.
fn flagged(boat: Boat) -> List<Text> {
  boat.flagged(["landed_kg", "is_over_quota", "over_quota_species"])
}

fn landings(boat: Boat, filter: Str = "") -> List<Text> {
  boat.listed("/landings?season_id={season}{filter}", ["species", "landed_kg", "has_quota"])
}

fn reach_one_species_threshold(eve: Boat, since: Checkpoint) {
  _ = eve.set_species_quota(season, "cod", 1000)
  _ = eve.set_species_quota(season, "had", 2000)
  _ = haul(eve, `{"cod":799.999,"had":100}`)
  expect eve.warned().is_empty()

  _ = haul(eve, `{"cod":0.001,"had":1400}`)
  expect eve.listed("/warnings", ["species", "fraction", "limit_kg", "landed_kg"])
    == ["cod 0.800 1000.000 800.000"]
  expect mails_to("Eve", since) == 1
  expect last_as_reply(since.outgoing_calls("MAIL")).header("subject")
    == "Eve has reached 80% of its cod quota for 2026"
}

fn cross_one_species_quota(eve: Boat) {
  expect flags(haul(eve, `{"cod":200,"had":100}`)) == "false []"
  expect eve.warned() == ["cod 0.800", "had 0.800", "cod 1.000"]
  expect flags(haul(eve, `{"cod":50,"had":10}`)) == `true ["cod"]`
  expect flags(haul(eve, `{"cod":0,"had":20}`)) == "false []"
}

fn add_an_overall_quota(eve: Boat) {
  _ = eve.set_quota(season, 2670)
  expect flagged(eve) == ["60.000 true [cod]", "20.000 true []"]
  expect eve.warned() == ["cod 0.800", "had 0.800", "cod 1.000", "- 0.800", "- 1.000"]
  expect eve.totals() == ["- 2680.000", "cod 1050.000", "had 1630.000"]
  expect eve.listed("/quotas?species=cod", ["species"]) == ["cod"]
  expect eve.listed("/warnings?species=cod", ["species"]) == ["cod", "cod"]
}

fn void_a_haul_and_cross_two_quotas(eve: Boat) {
  expect void(eve.skipper.get("/hauls").int_at("items.2.id")).status() == 200
  expect eve.totals() == ["- 2380.000", "cod 850.000", "had 1530.000"]
  expect flagged(eve).is_empty() and eve.warned().size == 5

  expect flags(haul(eve, `{"cod":151,"had":471}`)) == `true ["cod","had"]`
  expect eve.listed("/warnings", ["species", "fraction", "landed_kg"])[5..]
    == ["had 1.000 2001.000"]
}

fn remove_quotas_and_set_one_again(eve: Boat, since: Checkpoint) {
  for status in [204, 404] {
    expect eve.remove_quota(season).status() == status
    expect eve.remove_species_quota(season, "cod").status() == status
  }

  expect flagged(eve) == ["622.000 true [had]"]
  expect eve.set_species_quota(season, "cod", 820).json_at("landed_kg") == "1001.000"
  expect flagged(eve) == ["60.000 true [cod]", "622.000 true [cod,had]"]
  expect eve.warned().size == 6 and mails_to("Eve", since) == 6
}

fn land_under_a_quota_of_no_skate(fay: Boat) {
  _ = fay.set_species_quota(season, "skate", 0)
  expect flags(haul(fay, `{"cod":500,"skate":0}`)) == "false []" and fay.warned().is_empty()
  expect flags(haul(fay, `{"skate":2}`, gear: "seine")) == `true ["skate"]`
  expect fay.warned() == ["skate 0.800", "skate 1.000"]
  expect flags(haul(fay, `{"skate":5}`, hauled_on: "2025-12-31")) == "false []"
  expect fay.totals() == ["skate 2.000"]
}

fn find_a_misspelt_species(eve: Boat, fay: Boat, sam: TestClient) {
  id = haul(fay, `{"codd":40,"had":0}`).int_at("id")
  expect landings(fay) == ["cod 500.000 false", "codd 40.000 false", "skate 2.000 true"]
  expect landings(fay, "&has_quota=false") == ["cod 500.000 false", "codd 40.000 false"]
  _ = void(id)
  expect landings(fay) == ["cod 500.000 false", "skate 2.000 true"]

  expect landings(eve) == ["cod 1001.000 true", "had 2001.000 true"]
  expect landings(eve, "&vessel_id={fay.id}").is_empty()
  expect sam.get("/landings?season_id={season}").status() == 403
  expect manager().get("/landings").status() == 400
}

fn refuse_changes(fay: Boat, sam: TestClient) {
  (path, terms) = ("/vessels/{fay.id}/quotas/{season}/skate", `{"limit_kg":9}`)
  for client in [fay.skipper, sam] {
    expect client.put(path, terms).status() == 403 and client.delete(path).status() == 403
  }

  for unknown in ["/vessels/99/quotas/{season}/skate", "/vessels/{fay.id}/quotas/99/skate"] {
    expect manager().put(unknown, terms).status() == 404
    expect manager().delete(unknown).status() == 404
  }
}

fn add_an_earlier_season(fay: Boat) {
  earlier = post_season("2025-01-01", "2025-12-31").int_at("id")
  expect fay.set_species_quota(earlier, "skate", 5).json_at("landed_kg") == "5.000"
  expect fay.flagged(["hauled_on"]) == ["2026-06-03"]
  expect fay.listed("/warnings", ["season_id", "fraction"])[2..]
    == ["{earlier} 0.800", "{earlier} 1.000"]

  expect manager().delete("/seasons/{earlier}").status() == 409
  expect fay.remove_species_quota(earlier, "skate").status() == 204
  expect manager().delete("/seasons/{earlier}").status() == 409
}

test "two vessels fish a season under quotas by species" {
  set_time_limit(120s)
  with_server(() => {
    _ = manager().put("/gears/trawl", `{"factor":1}`)
    days = `{"name":"2026","first_day":"2026-01-01","last_day":"2026-12-31"}`
    expect manager().post("/seasons", days).int_at("id") == season

    (eve, fay, sam, since) = (add_boat("Eve"), add_boat("Fay"), add_scientist("sam"), checkpoint())
    reach_one_species_threshold(eve, since)
    cross_one_species_quota(eve)
    add_an_overall_quota(eve)
    void_a_haul_and_cross_two_quotas(eve)
    remove_quotas_and_set_one_again(eve, since)
    land_under_a_quota_of_no_skate(fay)
    find_a_misspelt_species(eve, fay, sam)
    refuse_changes(fay, sam)
    add_an_earlier_season(fay)
  })
}
