// One season's mistakes, and how a manager puts them right. Each part goes on from the last.
import keys { KeyChecks }
import server/scenarios { Checkpoint, Reply, checkpoint, wait }
import ./helpers { Boat, Report, add_boat, manager, post_season, test_keys, with_server }

with scenarios
with Keys, KeyChecks = test_keys()

const season = 1

fn haul(boat: Boat, kg: Str, area: Str = "4b", gear: Str = "trawl") -> Reply {
  boat.report(Report {
    hauled_on: "2026-06-03",
    area,
    gear,
    effort: "10",
    catch_kg: "\{\"cod\":{kg}}",
  })
}

// One field of each item in a list.
fn column(boat: Boat, path: Str, field: Str) -> List<Text> {
  page = boat.skipper.get(path)
  List.filled_by(page.int_at("items.size"), at => page.json_at("items.{at}.{field}"))
}

fn mails_to(name: Str, since: Checkpoint) -> Int {
  wait(3s)
  since.outgoing_calls("MAIL {name}@example.com").size
}

fn wait_for_an_allocation(annie: Boat) {
  since = checkpoint()
  _ = annie.set_quota(season, 0)
  expect haul(annie, "0").json_at("is_over_quota") == "false"
  expect column(annie, "/warnings", "fraction").is_empty() and mails_to("annie", since) == 0

  _ = annie.set_quota(season, 1000)
  _ = haul(annie, "800")
  expect column(annie, "/warnings", "fraction") == ["0.800"]
  expect column(annie, "/warnings", "limit_kg") == ["1000.000"]
  expect column(annie, "/warnings", "landed_kg") == ["800.000"]
  expect mails_to("annie", since) == 1
}

fn land_under_a_quota_of_nothing(cara: Boat) {
  _ = cara.set_quota(season, 0)
  expect haul(cara, "0.001").json_at("is_over_quota") == "true"
  expect column(cara, "/warnings", "fraction") == ["0.800", "1.000"]
}

test "a season's mistakes are put right" {
  set_time_limit(120s)
  with_server(() => {
    _ = manager().put("/gears/trawl", `{"factor":1}`)
    expect post_season("2026-01-01", "2026-12-31").int_at("id") == season

    annie = add_boat("annie")
    wait_for_an_allocation(annie)
    land_under_a_quota_of_nothing(add_boat("cara"))
  })
}
