// Who may see and change what.
import json
import keys { KeyChecks }
import server/access_test { Customer }
import server/scenarios { Reply, anonymous }
import server/two_worlds
import ./helpers {
  Boat, Report, add_boat, add_scientist, add_season, manager, post_season, test_keys, with_server,
}

with scenarios
with Keys, KeyChecks = test_keys()

fn with_two_seasons(scene: fn()) {
  with_server(() => {
    for year in [2026, 2027] { _ = post_season("{year}-01-01", "{year}-12-31") }
    scene()
  })
}

fn set_up_vessel(name: Str) -> Customer {
  (boat, seasons) = (add_boat(name), manager().get("/seasons"))
  for at, hauled_on in ["2026-03-01", "2027-03-01"] {
    _ = boat.set_quota(seasons.int_at("items.{at}.id"), 10)
    _ = boat.set_species_quota(seasons.int_at("items.{at}.id"), "cod", 5)
    _ = boat.report(Report { hauled_on, area: name })
  }

  _ = boat.report(Report { hauled_on: "2026-03-01", catch_kg: "\{\"{name}\":1}" })

  // The access test repeats these requests, and looks for leaks in their replies. By itself it
  // doesn't get past the first page of every list, so it would miss a leak on a later one.
  landings = "/landings?season_id={seasons.int_at("items.0.id")}&"
  for list in ["/hauls?", "/quotas?", "/warnings?", landings[..]] {
    _ = boat.skipper.get("{list}after={boat.skipper.get("{list}limit=1").text_at("next")}")
  }

  for role in ["scientist", "manager"] {
    _ = manager().post("/accounts", json.object().put("name", role).put("role", role).finish())
  }

  Customer {
    people: [boat.skipper],
    staff: [manager()],
    staff_only: [
      "/accounts/*", "/vessels/*", "/hauls/:id/void", "/catch-rates", "/hauls-without-factor",
    ],
  }
}

// This finds each route by itself, including any that are added later.
test "each route keeps vessels apart" {
  set_time_limit(5m)
  access_test.run(with_two_seasons, set_up_vessel, [
    :shared("/gears/*"),
    :shared("/seasons/*"),
    // A manager's call would sign the skipper out of the rest of this test. See accounts.tests.
    :untested("POST /accounts/:id/token"),
  ])
}

test "a scientist reads no vessel's records, and only a manager changes the settings" {
  with_server(() => {
    (ann, sam) = (add_boat("ann").skipper, add_scientist("sam"))
    for path in ["/vessels", "/hauls", "/quotas", "/warnings", "/landings?season_id=1"] {
      expect sam.get(path).status() == 403
    }

    for client in [ann, sam] {
      expect client.put("/gears/pot", `{"factor":1}`).status() == 403
      expect client.delete("/gears/pot").status() == 403
      expect client.post("/seasons", "").status() == 403
      expect client.put("/seasons/1", "").status() == 403
      expect client.delete("/seasons/1").status() == 403
      expect client.put("/vessels/1/quotas/1", `{"limit_kg":1}`).status() == 403
      expect client.delete("/vessels/1/quotas/1").status() == 403
      expect client.put("/vessels/1/quotas/1/cod", `{"limit_kg":1}`).status() == 403
      expect client.delete("/vessels/1/quotas/1/cod").status() == 403
    }
  })
}

test "nothing that a skipper is sent depends on what another vessel caught" {
  set_time_limit(5m)
  two_worlds.run(with_server, worlds => {
    (ann, bo, season) = (add_boat("ann"), add_boat("bo"), add_season())
    for boat in [ann, bo] {
      _ = boat.set_quota(season, 100)
      _ = boat.set_species_quota(season, "had", 100)
    }

    _ = worlds.secretly_either(
      owner: ann.skipper,
      outsiders: [bo.skipper, anonymous()],
      () => ann.land("1"),
      () => ann.report(Report { area: "4b", gear: "pot", catch_kg: `{"had":500}` }),
    )

    _ = bo.land("90")
    for outsider in [bo.skipper, anonymous()] { _ = outsider.delete("/seasons/{season}") }
    worlds.also_get([
      "/hauls?vessel_id={ann.id}",
      "/hauls?is_over_quota=true",
      "/landings?season_id={season}",
      "/landings?season_id={season}&vessel_id={ann.id}",
      "/quotas?vessel_id={ann.id}",
      "/warnings?vessel_id={ann.id}",
    ])
  })
}

// One haul is in a rate, and the other is listed for having no factor.
fn report_trawl_and_seine(boat: Boat) -> Reply {
  _ = boat.report(Report {})
  boat.report(Report { gear: "seine" })
}

test "nothing that a scientist is sent says which vessel a haul is from" {
  set_time_limit(5m)
  two_worlds.run(with_server, worlds => {
    (ann, bo, sam) = (add_boat("ann"), add_boat("bo"), add_scientist("sam"))
    _ = ann.set_quota(add_season(), 10)
    _ = manager().put("/gears/trawl", `{"factor":2}`)

    _ = worlds.secretly_either(
      owner: manager(),
      outsiders: [sam],
      () => report_trawl_and_seine(ann),
      () => report_trawl_and_seine(bo),
    )

    _ = sam.delete("/seasons/1")
  })
}
