// A season is renamed, extended and shortened while a vessel fishes it. Each part goes on from the
// last.
import keys { KeyChecks }
import server/scenarios { Checkpoint, Reply, anonymous, checkpoint, last_as_reply, wait }
import ./helpers {
  Boat, Report, add_boat, add_scientist, listed, mails_to, manager, post_season, put_season,
  snapshot, test_keys, vessel_lists, with_server,
}

with scenarios
with Keys, KeyChecks = test_keys()

const spring = 1
const autumn = 2

fn land_cod(gus: Boat, kg: Int, hauled_on: Str) -> Reply {
  gus.report(Report { hauled_on, area: "6a", effort: "10", catch_kg: "\{\"cod\":{kg}}" })
}

fn seasons() -> List<Text> {
  listed(manager(), "/seasons", ["name", "first_day", "last_day"])
}

fn correct_the_name(gus: Boat, since: Checkpoint) {
  _ = gus.set_species_quota(spring, "cod", 1000)
  _ = gus.set_quota(spring, 5000)
  _ = land_cod(gus, 800, "2022-04-10")
  expect mails_to("Gus", since) == 1 and gus.listed("/warnings", ["delivery"]) == ["sent"]

  before = snapshot(vessel_lists, by: gus.skipper)
  for _ in 0..2 {
    renamed = put_season(spring, "2022-03-01", "2022-05-31", name: "Spring")
    expect renamed.status() == 200
    expect renamed.body
      == `{"id":1,"name":"Spring","first_day":"2022-03-01","last_day":"2022-05-31"}`
    expect mails_to("Gus", since) == 1 and snapshot(vessel_lists, by: gus.skipper) == before
  }
}

fn extend_by_a_week(gus: Boat, since: Checkpoint) {
  expect put_season(spring, "2022-03-01", "2022-06-07", name: "Spring").status() == 200
  expect gus.totals() == ["- 800.000", "cod 800.000"]

  expect land_cod(gus, 250, "2022-06-07").json_at("over_quota_species") == `["cod"]`
  expect gus.totals() == ["- 1050.000", "cod 1050.000"] and mails_to("Gus", since) == 2
  expect last_as_reply(since.outgoing_calls("MAIL")).header("subject")
    == "Gus has reached 100% of its cod quota for Spring"

  expect land_cod(gus, 10, "2022-06-08").json_at("is_over_quota") == "false"
  expect gus.totals() == ["- 1050.000", "cod 1050.000"]
  expect gus.listed("/landings?season_id={spring}", ["species", "landed_kg"]) == ["cod 1050.000"]
}

fn open_a_month_later(gus: Boat) {
  before = snapshot(vessel_lists, by: gus.skipper)
  expect put_season(spring, "2022-04-01", "2022-06-07", name: "Spring").status() == 200
  expect snapshot(vessel_lists, by: gus.skipper) == before

  expect land_cod(gus, 5, "2022-03-31").json_at("is_over_quota") == "false"
  expect gus.totals() == ["- 1050.000", "cod 1050.000"]
  expect post_season("2022-03-01", "2022-03-30").status() == 201
}

fn move_autumn() {
  refused = put_season(autumn, "2022-06-07", "2022-11-30", name: "Late")
  expect refused.status() == 409 and refused.text_at("code") == "overlap"
  expect seasons()[1] == "Autumn 2022-09-01 2022-11-30"

  expect put_season(autumn, "2022-12-01", "2022-12-01", name: "Late").status() == 200
  expect seasons()[1] == "Late 2022-12-01 2022-12-01"
}

fn refuse_changes(gus: Boat) {
  path = "/seasons/{spring}"
  for bad in [
    `{"name":"Spring","first_day":"2022-04-01","last_day":"2022-03-31"}`,
    `{"first_day":"2022-04-01","last_day":"2022-06-07"}`,
    `{"name":"Spring","first_day":"1899-12-31","last_day":"2022-06-07"}`,
  ] {
    refused = manager().put(path, bad)
    expect refused.status() == 400 and refused.body == manager().post("/seasons", bad).body
  }

  good = `{"name":"Spring","first_day":"2022-04-01","last_day":"2022-06-30"}`
  expect manager().put("/seasons/999999", good).status() == 404
  for client in [gus.skipper, add_scientist("sam")] {
    expect client.put(path, good).status() == 403
  }

  expect anonymous().put(path, good).status() == 401
  expect seasons()[0] == "Spring 2022-04-01 2022-06-07" and manager().delete(path).status() == 409
}

test "a manager changes a season that a vessel is fishing" {
  with_server(() => {
    for season in [
      `{"name":"Sprng","first_day":"2022-03-01","last_day":"2022-05-31"}`,
      `{"name":"Autumn","first_day":"2022-09-01","last_day":"2022-11-30"}`,
    ] {
      expect manager().post("/seasons", season).status() == 201
    }

    (gus, since) = (add_boat("Gus"), checkpoint())
    correct_the_name(gus, since)
    extend_by_a_week(gus, since)
    open_a_month_later(gus)
    move_autumn()
    refuse_changes(gus)
  })
}
