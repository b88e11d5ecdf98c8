// One season's mistakes, and how a manager puts them right. Each part goes on from the last.
import keys { KeyChecks }
import server/scenarios { Checkpoint, Reply, TestClient, checkpoint, kill, start, wait }
import ./helpers {
  Boat, Report, add_boat, add_scientist, add_skipper, mails_to, manager, post_season, rate_rows,
  test_keys, void, with_server,
}

with scenarios
with Keys, KeyChecks = test_keys()

const season = 1

fn haul(boat: Boat, kg: Str, area: Str = "4b", gear: Str = "trawl") -> Reply {
  boat.report(Report {
    hauled_on: "2026-06-03",
    area,
    gear,
    effort: "10",
    catch_kg: "\{\"cod\":{kg}}",
  })
}

fn wait_for_an_allocation(annie: Boat) {
  since = checkpoint()
  _ = annie.set_quota(season, 0)
  expect haul(annie, "0").json_at("is_over_quota") == "false"
  expect annie.listed("/warnings", ["fraction"]).is_empty() and mails_to("annie", since) == 0

  _ = annie.set_quota(season, 1000)
  _ = haul(annie, "800")
  expect annie.listed("/warnings", ["fraction"]) == ["0.800"]
  expect annie.listed("/warnings", ["limit_kg"]) == ["1000.000"]
  expect annie.listed("/warnings", ["landed_kg"]) == ["800.000"]
  expect mails_to("annie", since) == 1
}

fn land_under_a_quota_of_nothing(cara: Boat) {
  _ = cara.set_quota(season, 0)
  expect haul(cara, "0.001").json_at("is_over_quota") == "true"
  expect cara.listed("/warnings", ["fraction"]) == ["0.800", "1.000"]
}

fn void_a_mistyped_haul(bess: Boat) {
  _ = bess.set_quota(season, 2000)
  ids = ["300", "8000", "200"].map(kg => haul(bess, kg, "4a").int_at("id"))
  expect bess.flagged(["landed_kg"]) == ["8000.000", "200.000"]
  expect bess.listed("/warnings", ["fraction"]) == ["0.800", "1.000"]

  expect void(ids[1], "typed 8000 for 800").status() == 200
  expect bess.totals() == ["- 500.000"] and bess.flagged(["landed_kg"]).is_empty()
  expect rate_rows("?area=4a") == ["2026-06-01,4a,cod,500.000,20,25,2,0"]
  expect bess.listed("/hauls", ["id"]).size == 3
  expect bess.listed("/warnings", ["fraction"]) == ["0.800", "1.000"]
  expect bess.listed("/hauls?is_void=true", ["landed_kg"]) == ["8000.000"]
  voided = bess.skipper.get("/hauls?is_void=true")
  expect voided.int_at("items.0.voided.by") == 1
  expect voided.text_at("items.0.voided.reason") == "typed 8000 for 800"
}

fn warn_again_at_a_new_fraction(bess: Boat) {
  for kg in ["800", "400"] { _ = haul(bess, kg) }
  expect bess.totals() == ["- 1700.000"] and bess.listed("/warnings", ["fraction"]).size == 2

  terms = `{"limit_kg":2000,"warning_fractions":[0.9,0.99]}`
  _ = manager().put("/vessels/{bess.id}/quotas/{season}", terms)
  _ = haul(bess, "100")
  expect bess.listed("/warnings", ["fraction"]) == ["0.800", "1.000", "0.900"]
  expect bess.listed("/warnings", ["landed_kg"])[2] == "1800.000"
}

fn void_before_and_after_a_quota(dee: Boat) {
  ids = ["600", "500", "450", "100", "70"].map(kg => haul(dee, kg).int_at("id"))
  _ = void(ids[4])
  _ = dee.set_quota(season, 1000)
  expect dee.totals() == ["- 1650.000"]
    and dee.flagged(["landed_kg"]) == ["500.000", "450.000", "100.000"]

  _ = void(ids[0])
  expect dee.totals() == ["- 1050.000"] and dee.flagged(["landed_kg"]) == ["100.000"]
}

fn void_a_haul_with_no_factor(annie: Boat) {
  id = haul(annie, "5", "4c", "dredge").int_at("id")
  expect rate_rows("?area=4c").size == 1 and annie.totals() == ["- 805.000"]

  _ = void(id)
  expect rate_rows("?area=4c").is_empty() and annie.totals() == ["- 800.000"]
  expect manager().get("/hauls-without-factor").int_at("items.size") == 0
  expect manager().put("/gears/dredge", `{"factor":1}`).status() == 200
  expect rate_rows("?area=4c").is_empty()
}

fn refuse_voids(bess: Boat, sam: TestClient) {
  before = bess.skipper.get("/hauls")
  (of_300_kg, of_8000_kg) = (before.int_at("items.0.id"), before.int_at("items.1.id"))
  for client in [bess.skipper, sam] { expect void(of_300_kg, by: client).status() == 403 }
  for reason in ["", "x".repeat(201)] { expect void(of_300_kg, reason).status() == 400 }
  expect void(of_8000_kg, "another reason").status() == 409
  expect void(999_999).status() == 404
  expect bess.skipper.get("/hauls").body == before.body and bess.totals() == ["- 1800.000"]
}

fn close_a_skippers_account(bess: Boat, sam: TestClient) {
  accounts = manager().get("/accounts")
  expect accounts.int_at("items.0.id") == 1 and accounts.text_at("items.0.role") == "manager"
  hers = manager().get("/accounts?vessel_id={bess.id}")
  expect hers.int_at("items.size") == 1 and hers.text_at("items.0.name") == "bess"

  account = "/accounts/{hers.int_at("items.0.id")}"
  for client in [bess.skipper, sam] {
    expect client.get("/accounts").status() == 403
    expect client.post("{account}/close", "").status() == 403
  }

  for _ in 0..2 {
    closed = manager().post("{account}/close", "")
    expect closed.status() == 200 and closed.json_at("is_closed") == "true"
  }

  expect bess.skipper.get("/hauls").status() == 401
  kill()
  start([])
  expect bess.skipper.get("/hauls").status() == 401
  expect manager().post("{account}/token", "").status() == 409

  relief = Boat { id: bess.id, skipper: add_skipper("relief", bess.id) }
  expect relief.listed("/hauls", ["id"]).size == 6 and relief.listed("/warnings", ["id"]).size == 3
  expect manager().post("/accounts/1/close", "").status() == 409
}

test "a season's mistakes are put right" {
  set_time_limit(120s)
  with_server(() => {
    _ = manager().put("/gears/trawl", `{"factor":1}`)
    expect post_season("2026-01-01", "2026-12-31").int_at("id") == season

    (annie, bess, sam) = (add_boat("annie"), add_boat("bess"), add_scientist("sam"))
    wait_for_an_allocation(annie)
    land_under_a_quota_of_nothing(add_boat("cara"))
    void_a_mistyped_haul(bess)
    warn_again_at_a_new_fraction(bess)
    void_before_and_after_a_quota(add_boat("dee"))
    void_a_haul_with_no_factor(annie)
    refuse_voids(bess, sam)
    close_a_skippers_account(bess, sam)
  })
}
