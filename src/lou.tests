// A manager mistypes some requests, and then changes Lou's limits. Each part goes on from the last.
import keys { KeyChecks }
import server/scenarios { Reply, anonymous }
import ./helpers { Boat, add_boat, manager, post_season, test_keys, with_server }

with scenarios
with Keys, KeyChecks = test_keys()

const overall_quota: Str = "/vessels/1/quotas/1"
const cod_quota: Str = "/vessels/1/quotas/1/cod"

fn haul(hauled_on: Str, catch_kg: Str) -> Text {
  """
    \{"hauled_on":"{hauled_on}","area":"6a","gear":"trawl","effort":10,"soak_minutes":0,
    "catch_kg":{catch_kg}}
    """
}

fn warnings(lou: Boat) -> List<Text> {
  lou.listed("/warnings", ["species", "fraction", "landed_kg"])
}

fn refused_field(reply: Reply) -> Text {
  expect reply.status() == 400
  reply.text_at("field")
}

fn put_the_species_in_the_query(lou: Boat) {
  (target, before) = ("{overall_quota}?species=cod", lou.skipper.get("/quotas").body)
  expect refused_field(manager().put(target, `{"limit_kg":1200}`)) == "species"
  expect refused_field(manager().delete(target)) == "species"
  expect lou.skipper.get("/quotas").body == before and warnings(lou).is_empty()
}

fn make_up_filters(lou: Boat) {
  for (target, field) in [
    ("/catch-rates?species=cod", "species"),
    ("/catch-rates?form=2022-01-01", "form"),
    ("/catch-rates?limit=1", "limit"),
    ("/warnings?season_id=9", "season_id"),
    ("/gears?x=1", "x"),
  ] {
    expect refused_field(manager().get(target)) == field
  }

  expect refused_field(lou.skipper.post("/hauls?x=1", haul("2021-04-01", `{"cod":1}`))) == "x"
  expect lou.listed("/hauls", ["id"]) == ["1"]
  expect manager().get("/quotas?vessel_id={lou.id}&species=cod&limit=1").status() == 200
  expect anonymous().get("/healthz?x=1").status() == 200
}

fn fractions_after(path: Str, terms: Str) -> Text {
  manager().put(path, terms).json_at("warning_fractions")
}

fn change_the_limits(lou: Boat) {
  expect fractions_after(cod_quota, `{"limit_kg":1100}`) == "[0.500,0.600]"
    and warnings(lou).is_empty()
  _ = lou.skipper.post("/hauls", haul("2021-04-02", `{"cod":300}`))
  expect warnings(lou) == ["cod 0.500 700.000", "cod 0.600 700.000"]

  expect fractions_after(overall_quota, `{"limit_kg":6000,"warning_fractions":[0.9]}`) == "[0.900]"
  expect fractions_after(overall_quota, `{"limit_kg":1700}`) == "[0.900]"
  expect warnings(lou)[2..] == ["- 0.900 1600.000"]

  expect manager().delete(cod_quota).status() == 204
  expect fractions_after(cod_quota, `{"limit_kg":1100}`) == "[0.800,1.000]"
    and warnings(lou).size == 3
}

test "a vessel's quotas change only as a manager asked" {
  with_server(() => {
    (lou, _) = (add_boat("Lou"), post_season("2021-03-01", "2021-05-31"))
    _ = manager().put(overall_quota, `{"limit_kg":5000}`)
    _ = manager().put(cod_quota, `{"limit_kg":1000,"warning_fractions":[0.5,0.6]}`)
    _ = lou.skipper.post("/hauls", haul("2021-04-01", `{"cod":400,"had":900}`))

    put_the_species_in_the_query(lou)
    make_up_filters(lou)
    change_the_limits(lou)
  })
}
