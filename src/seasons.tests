import keys { KeyChecks }
import tasks
import server/scenarios {
  anonymous, checkpoint, count_writes_containing, last_as_reply, set_peer, wait,
}
import ./helpers {
  Boat, Report, add_boat, add_scientist, boat_with_quota, listed, mails_to, manager, post_season,
  put_season, snapshot, start_copy, test_keys, vessel_lists, void, with_server,
}

with scenarios
with Keys, KeyChecks = test_keys()

// ## Adding a season

test "no day is in two seasons" {
  with_server(() => {
    id = post_season("2027-01-01", "2027-06-30").int_at("id")
    expect post_season("2027-06-30", "2027-12-31").status() == 409
    expect post_season("2026-01-01", "2028-01-01").status() == 409
    expect post_season("2027-08-02", "2027-08-01").status() == 400
    expect post_season("2027-07-01", "2027-07-01").status() == 201

    expect manager().delete("/seasons/{id}").status() == 204
    expect post_season("2027-02-01", "2027-06-30").status() == 201
    expect manager().get("/seasons").int_at("items.size") == 2
  })
}

test "of two overlapping seasons that are added at once, only one is kept" {
  with_server(() => {
    statuses = tasks.map_index(2, i => post_season("2027-01-0{i + 1}", "2027-12-31").status())
    expect statuses.sorted() == [201, 409]
  })
}

// ## Changing a season

fn seasons_listed() -> List<Text> { listed(manager(), "/seasons", ["first_day", "last_day"]) }

test "a season may move over its own days and up to another's, but not onto them" {
  with_server(() => {
    id = post_season("2027-03-01", "2027-03-31").int_at("id")
    _ = post_season("2027-05-01", "2027-05-31")
    before = snapshot()
    for (first_day, last_day) in [
      ("2027-03-01", "2027-05-01"),
      ("2027-05-31", "2027-06-30"),
      ("2027-05-10", "2027-05-10"),
      ("1900-01-01", "9999-12-31"),
    ] {
      refused = put_season(id, first_day, last_day)
      expect refused.status() == 409 and refused.text_at("code") == "overlap"
      expect snapshot() == before
    }

    changed = put_season(id, "2027-03-02", "2027-04-30")
    expect changed.status() == 200 and changed.body == manager().get("/seasons").json_at("items.0")
    expect seasons_listed() == ["2027-03-02 2027-04-30", "2027-05-01 2027-05-31"]
    expect post_season("2027-03-01", "2027-03-01").status() == 201
  })
}

test "a season's name changes with its days, or else neither does" {
  with_server(() => {
    _ = post_season("2022-04-01", "2022-06-07")
    autumn = post_season("2022-09-01", "2022-11-30", name: "Autumn").int_at("id")
    fields: List<Str> = ["name", "first_day", "last_day"]

    refused = put_season(autumn, "2022-06-07", "2022-11-30", name: "Late")
    expect refused.status() == 409 and refused.text_at("code") == "overlap"
    expect listed(manager(), "/seasons", fields)[1] == "Autumn 2022-09-01 2022-11-30"

    expect put_season(autumn, "2022-12-01", "2022-12-01", name: "Late").status() == 200
    expect listed(manager(), "/seasons", fields)[1] == "Late 2022-12-01 2022-12-01"
  })
}

// Season 1 has a misspelt name, and Gus has been warned at 80% of his cod quota for it.
fn boat_fishing_in_spring() -> Boat {
  (gus, spring) = (add_boat("Gus"), post_season("2022-03-01", "2022-05-31", name: "Sprng"))
  expect spring.status() == 201
  _ = gus.set_species_quota(1, "cod", 1000)
  _ = gus.set_quota(1, 5000)
  _ = gus.land("800", "2022-04-10")
  gus
}

test "a new name changes no record and sends no mail again" {
  with_server(() => {
    (since, gus) = (checkpoint(), boat_fishing_in_spring())
    expect mails_to("Gus", since) == 1 and gus.listed("/warnings", ["delivery"]) == ["sent"]

    before = snapshot(vessel_lists, by: gus.skipper)
    for _ in 0..2 {
      renamed = put_season(1, "2022-03-01", "2022-05-31", name: "Spring")
      expect renamed.status() == 200
      expect renamed.body
        == `{"id":1,"name":"Spring","first_day":"2022-03-01","last_day":"2022-05-31"}`
      expect mails_to("Gus", since) == 1 and snapshot(vessel_lists, by: gus.skipper) == before
    }
  })
}

test "later reports count on the days that a season has gained, and not on those it has given up" {
  with_server(() => {
    (since, gus) = (checkpoint(), boat_fishing_in_spring())
    expect mails_to("Gus", since) == 1
    expect put_season(1, "2022-03-01", "2022-06-07", name: "Spring").status() == 200
    expect gus.totals() == ["- 800.000", "cod 800.000"]

    expect gus.land("250", "2022-06-07").json_at("over_quota_species") == `["cod"]`
    expect gus.totals() == ["- 1050.000", "cod 1050.000"] and mails_to("Gus", since) == 2
    expect last_as_reply(since.outgoing_calls("MAIL")).header("subject")
      == "Gus has reached 100% of its cod quota for Spring"

    expect gus.land("10", "2022-06-08").json_at("is_over_quota") == "false"
    expect gus.totals() == ["- 1050.000", "cod 1050.000"]
    expect gus.listed("/landings?season_id=1", ["species", "landed_kg"]) == ["cod 1050.000"]

    before = snapshot(vessel_lists, by: gus.skipper)
    expect put_season(1, "2022-04-01", "2022-06-07", name: "Spring").status() == 200
    expect snapshot(vessel_lists, by: gus.skipper) == before

    expect gus.land("5", "2022-03-31").json_at("is_over_quota") == "false"
    expect gus.totals() == ["- 1050.000", "cod 1050.000"]
    expect post_season("2022-03-01", "2022-03-30").status() == 201
  })
}

test "a change needs a manager, a season that exists, and a body that would do for a new one" {
  with_server(() => {
    (gus, path) = (boat_fishing_in_spring(), "/seasons/1")
    before = snapshot(["/seasons"])
    for bad in [
      `{"name":"Spring","first_day":"2022-04-01","last_day":"2022-03-31"}`,
      `{"first_day":"2022-04-01","last_day":"2022-06-07"}`,
      `{"name":"Spring","first_day":"1899-12-31","last_day":"2022-06-07"}`,
    ] {
      refused = manager().put(path, bad)
      expect refused.status() == 400 and refused.body == manager().post("/seasons", bad).body
    }

    good = `{"name":"Spring","first_day":"2022-04-01","last_day":"2022-06-30"}`
    expect manager().put("/seasons/999999", good).status() == 404
    for client in [gus.skipper, add_scientist("sam")] {
      expect client.put(path, good).status() == 403
    }

    expect anonymous().put(path, good).status() == 401
    expect snapshot(["/seasons"]) == before and manager().delete(path).status() == 409
  })
}

test "hauls on the days that a season gains count at once, in the order they were reported" {
  with_server(() => {
    (ann, bo) = (add_boat("ann"), add_boat("bo"))
    season = post_season("2027-02-01", "2027-02-10").int_at("id")
    _ = ann.set_quota(season, 200)
    for boat in [ann, bo] { _ = boat.set_species_quota(season, "cod", 100) }
    _ = ann.report(Report { hauled_on: "2027-02-17", catch_kg: `{"cod":50,"had":50}` })
    _ = ann.land("60", "2027-02-05")
    _ = ann.report(Report { hauled_on: "2027-01-31", catch_kg: `{"cod":0,"had":41}` })
    _ = void(ann.land("500", "2027-02-11").int_at("id"))
    for day in ["2027-01-30", "2027-02-18"] { _ = ann.land("500", day) }
    _ = bo.land("1", "2027-02-11")

    since = checkpoint()
    for _ in 0..2 {
      expect put_season(season, "2027-01-31", "2027-02-17").status() == 200
      expect ann.totals() == ["- 201.000", "cod 110.000"] and bo.totals() == ["cod 1.000"]
      expect ann.flagged(["id", "over_quota_species"]) == ["2 [cod]", "3 []"]
      expect ann.warned() == ["- 0.800", "cod 0.800", "- 1.000", "cod 1.000"]
      wait(3s)
      expect since.outgoing_calls("MAIL").size == 4
    }

    expect last_as_reply(since.outgoing_calls("MAIL")).header("subject").ends_with("for changed")
  })
}

test "a season can't give up the day of a haul that counts in a quota, until that's voided" {
  with_server(() => {
    (ann, season) = (add_boat("ann"), helpers.add_season())
    _ = if each(true, false) {
      ann.set_quota(season, 10)
    } else {
      ann.set_species_quota(season, "cod", 10)
    }

    _ = ann.land("500", "2026-12-31")
    _ = ann.land("20", "2027-02-01")
    wait(3s)
    (before, vessel_before) = (snapshot(), snapshot(vessel_lists))
    for (first_day, last_day) in [
      ("2027-02-02", "2027-12-31"),
      ("2026-12-31", "2027-01-31"),
      ("2025-01-01", "2025-12-31"),
    ] {
      refused = put_season(season, first_day, last_day)
      expect refused.status() == 409 and refused.text_at("code") == "counted_haul"
      expect refused.contains("haul 2, which counts in a quota of vessel 1")
      expect snapshot() == before
    }

    expect put_season(season, "2027-02-01", "2027-02-01").status() == 200
    expect snapshot(vessel_lists) == vessel_before

    _ = void(2)
    expect put_season(season, "2027-02-02", "2027-12-31").status() == 200
    expect ann.listed("/warnings", ["fraction"]) == ["0.800", "1.000"]
  })
}

test "of the hauls that a change would leave out, the earliest is named, and not the first reported" {
  with_server(() => {
    (una, winter) = (add_boat("Una"), post_season("2020-01-01", "2020-03-31").int_at("id"))
    _ = una.set_quota(winter, 1000)
    _ = una.land("125", "2020-03-04")
    earliest = una.land("875", "2020-02-05").int_at("id")

    refused = put_season(winter, "2020-01-01", "2020-01-31")
    expect refused.status() == 409 and refused.text_at("code") == "counted_haul"
    expect refused.contains("leave out haul {earliest},")
  })
}

test "a haul that adds to none of its season's quotas can move to the next season" {
  with_server(() => {
    (ann, bo, cy) = (add_boat("ann"), add_boat("bo"), add_boat("cy"))
    (first, next) = (post_season("2026-01-01", "2026-12-31").int_at("id"), helpers.add_season())
    _ = ann.set_quota(first, 100)
    _ = bo.set_species_quota(first, "had", 100)
    for boat in [bo, cy] { _ = boat.set_quota(next, 100) }
    _ = ann.land("0", "2026-12-31")
    _ = bo.report(Report { hauled_on: "2026-12-31", catch_kg: `{"cod":1,"had":0}` })
    _ = cy.land("2", "2026-12-31")

    expect put_season(first, "2026-01-01", "2026-12-30").status() == 200
    expect put_season(next, "2026-12-31", "2027-12-31").status() == 200
    expect bo.totals() == ["had 0.000", "- 1.000"] and cy.totals() == ["- 2.000"]
  })
}

test "a season that's changed on one copy has its new days on another at once" {
  with_server(() => {
    (_, at_second) = start_copy(9002, boat_with_quota(100))
    _ = at_second.land("1", "2027-02-01")
    expect put_season(1, "2026-12-31", "2027-02-28").status() == 200
    _ = at_second.land("2", "2026-12-31")
    _ = at_second.land("4", "2027-03-01")
    expect at_second.listed("/quotas", ["landed_kg"]) == ["3.000"]
  })
}

test "a mail that's still waiting when its season is renamed has the new name" {
  with_server(() => {
    (ann, season, since) = (add_boat("ann"), helpers.add_season(), checkpoint())
    _ = ann.set_quota(season, 100)
    set_peer("smtp", :down)
    _ = ann.land("80")
    wait(3s)
    _ = put_season(season, "2027-01-01", "2027-12-31", name: "Spring")

    set_peer("smtp", :ok)
    wait(1m)
    expect since.outgoing_calls("MAIL").size == 1
    expect last_as_reply(since.outgoing_calls("MAIL")).header("subject")
      == "ann has reached 80% of its quota for Spring"
  })
}

// ## Requests at once

test "two managers go for the same days at once, and one is told of the overlap" {
  with_server(() => {
    first = post_season("2027-01-01", "2027-01-31").int_at("id")
    second = post_season("2027-03-01", "2027-03-31").int_at("id")
    is_new = each(false, true)
    replies = simulate(only: [], () => tasks.map_index(2, i => {
      if i == 0 {
        put_season(first, "2027-01-01", "2027-02-14")
      } else if is_new {
        post_season("2027-02-14", "2027-02-28")
      } else {
        put_season(second, "2027-02-14", "2027-03-31")
      }
    }))

    expect replies.count(reply => reply.status() == 409 and reply.text_at("code") == "overlap") == 1
    expect seasons_listed()
      == if replies[0].status() == 200 {
        ["2027-01-01 2027-02-14", "2027-03-01 2027-03-31"]
      } else if is_new {
        ["2027-01-01 2027-01-31", "2027-03-01 2027-03-31", "2027-02-14 2027-02-28"]
      } else {
        ["2027-01-01 2027-01-31", "2027-02-14 2027-03-31"]
      }
  })
}

test "a season gains a day as a haul on it and a new quota arrive, and each haul counts once" {
  with_server(() => {
    (ann, season) = (add_boat("ann"), helpers.add_season())
    _ = ann.set_quota(season, 1000)
    _ = ann.land("60", "2026-12-31")
    statuses = simulate(only: [], () => tasks.map_index(3, i => match i {
      0 => put_season(season, "2026-12-31", "2027-12-31").status()
      1 => ann.set_species_quota(season, "cod", 100).status()
      else => ann.land("60", "2026-12-31").status()
    }))

    expect statuses == [200, 200, 201] and ann.totals() == ["- 120.000", "cod 120.000"]
    expect ann.listed("/hauls", ["over_quota_species"]) == ["[]", "[cod]"]
  })
}

test "a season gives up a day as a haul on it arrives, and is refused just if that was counted" {
  with_server(() => {
    (ann, season) = (add_boat("ann"), helpers.add_season())
    _ = ann.set_quota(season, 10)
    _ = ann.set_species_quota(season, "cod", 10)
    replies = simulate(only: [], () => tasks.map_index(2, i => {
      if i == 0 { put_season(season, "2027-01-01", "2027-02-28") } else { ann.land("60") }
    }))

    if replies[1].json_at("is_over_quota") == "true" {
      expect replies[0].status() == 409 and ann.totals() == ["- 60.000", "cod 60.000"]
    } else {
      expect replies[0].status() == 200 and ann.totals() == ["- 0.000", "cod 0.000"]
    }
  })
}

test "a season gives up a haul's day as a quota is set, and is refused just if that counted it" {
  with_server(() => {
    (ann, season) = (add_boat("ann"), helpers.add_season())
    _ = ann.land("60")
    replies = simulate(only: [], () => tasks.map_index(2, i => {
      if i == 0 {
        put_season(season, "2027-01-01", "2027-02-28")
      } else {
        ann.set_species_quota(season, "cod", 100)
      }
    }))

    counted = replies[1].json_at("landed_kg")
    expect replies[0].status() == if counted == "60.000" { 409 } else { 200 }
    expect ann.totals() == ["cod {counted}"]
  })
}

// ## A change while warnings are being mailed

// Each has a haul in the season, and one on the day before it.
fn fleet_with_early_hauls() -> List<Boat> {
  (boats, season) = (["ann", "bo", "cy"].map(name => add_boat(name)), helpers.add_season())
  for boat in boats {
    _ = boat.set_quota(season, 1000)
    _ = boat.set_species_quota(season, "cod", 1000)
    _ = boat.land("50")
    _ = boat.land("1", "2026-12-31")
  }

  boats
}

// It has then reached 1% of its quota, 2%, and so on.
fn raise_warnings(boat: Boat, count: Int) {
  fractions = List.filled_by(count, at => "0.{(at + 1).zero_pad(2)}").join(",")
  terms = "\{\"limit_kg\":100,\"warning_fractions\":[{fractions}]}"
  expect manager().put("/vessels/{boat.id}/quotas/1", terms).status() == 200
}

// A slow database makes this take seconds, as a large fleet would.
fn add_early_day_slowly() -> Int {
  set_peer("sql", :slow(200ms))
  days = `{"name":"a day longer","first_day":"2026-12-31","last_day":"2027-12-31"}`
  status = manager().with_timeout(5m).put("/seasons/1", days).status()
  set_peer("sql", :ok)
  status
}

test "a season is extended while its warnings are being mailed, and each is mailed once" {
  set_time_limit(120s)
  with_server(() => {
    (boats, since) = (fleet_with_early_hauls(), checkpoint())
    set_peer("smtp", :slow(1s))
    for boat in boats { raise_warnings(boat, 50) }
    expect add_early_day_slowly() == 200
    for boat in boats { expect boat.totals() == ["- 51.000", "cod 51.000"] }

    wait(1m)
    expect listed(manager(), "/warnings", ["delivery"]) == List.filled(150, "sent")
    expect since.outgoing_calls("MAIL").size == 150
  })
}

test "whatever becomes of the mail, it never makes a change of days start again" {
  set_time_limit(120s)
  with_server(() => {
    boats = fleet_with_early_hauls()

    // The change raises a warning of its own, among those that are being mailed.
    _ = boats[0].set_species_quota(1, "cod", 51)
    set_peer("smtp", each(:ok, :slow(1s), :down, :status(451), :status(550), :drop, :stall))
    for boat in boats { raise_warnings(boat, 20) }
    expect add_early_day_slowly() == 200 and count_writes_containing("a day longer") == 1
    expect boats[0].listed("/warnings?species=cod", ["fraction"]) == ["0.800", "1.000"]
  })
}
