import keys { KeyChecks }
import server/scenarios
import ./helpers { Report, add_boat, add_scientist, manager, rate_rows, test_keys, with_server }

with scenarios
with Keys, KeyChecks = test_keys()

fn set_gears() {
  _ = manager().put("/gears/trawl", `{"factor":2}`)
  _ = manager().put("/gears/pot", `{"factor":0.1,"standard_soak_minutes":1440}`)
}

test "vessels with different gears and soaks share one rate for each area, week and species" {
  with_server(() => {
    set_gears()
    (ann, bo) = (add_boat("ann"), add_boat("bo"))
    _ = ann.report(Report { area: "4b", effort: "0.25" })
    _ = ann.report(Report { catch_kg: `{"had":5,"cod":100}` })
    _ = bo.report(Report {
      gear: "pot",
      effort: "40",
      soak_minutes: "2880",
      catch_kg: `{"cod":20}`,
    })

    expect add_scientist("sam").get("/catch-rates").body.lines() == [
      "week,area,species,catch_kg,standard_effort,kg_per_standard_unit,hauls,hauls_without_factor",
      "2027-03-01,4a,cod,120.000,10,12,2,0",
      "2027-03-01,4a,had,5.000,10,0.5,2,0",
      "2027-03-01,4b,cod,10.000,0.5,20,1,0",
    ]

    expect ann.skipper.get("/catch-rates").status() == 403
  })
}

test "a week runs from Monday to Sunday, and a filter takes whole weeks" {
  with_server(() => {
    set_gears()
    ann = add_boat("ann")
    for day in ["2027-01-04", "2027-01-03", "2026-12-28", "2026-12-27", "1900-01-01"] {
      _ = ann.report(Report { hauled_on: day })
    }

    new_year = "2026-12-28,4a,cod,20.000,4,5,2,0"
    expect rate_rows().map(line => Text(line[..10]))
      == ["1900-01-01", "2026-12-21", "2026-12-28", "2027-01-04"]
    expect rate_rows("?from=2026-12-31&to=2026-12-31") == [new_year]
    expect rate_rows("?from=1900-01-01&to=9999-12-31&area=4a").size == 4
    expect rate_rows("?area=4b").is_empty()
  })
}

test "a gear may saturate before its standard soak, and `from` may be later than `to`" {
  with_server(() => {
    creel = `{"factor":2,"standard_soak_minutes":120,"saturation_minutes":60}`
    expect manager().put("/gears/creel", creel).status() == 200
    una = add_boat("Una")
    for (hauled_on, catch_kg) in [("2020-03-04", `{"cod":125}`), ("2020-02-05", `{"cod":875}`)] {
      _ = una.report(Report {
        hauled_on,
        area: "7b",
        gear: "creel",
        effort: "10",
        soak_minutes: "600",
        catch_kg,
      })
    }

    march = "2020-03-02,7b,cod,125.000,10,12.5,1,0"
    expect rate_rows("?area=7b") == ["2020-02-03,7b,cod,875.000,10,87.5,1,0", march]
    expect rate_rows("?area=7b&from=2020-03-08&to=2020-03-02") == [march]
    expect rate_rows("?area=7b&from=2020-03-09&to=2020-03-08").is_empty()
  })
}

test "a haul with zero effort adds to no rate, and one that caught nothing adds its effort" {
  with_server(() => {
    set_gears()
    ann = add_boat("ann")
    _ = ann.report(Report { effort: "0" })
    expect rate_rows().is_empty()

    _ = ann.report(Report { catch_kg: "\{}" })
    expect rate_rows() == ["2027-03-01,4a,,,2,,1,0"]

    _ = ann.report(Report {})
    expect rate_rows() == ["2027-03-01,4a,cod,10.000,4,2.5,2,0"]

    _ = ann.report(Report { area: "4b", catch_kg: `{"had":0}` })
    expect rate_rows("?area=4b") == ["2027-03-01,4b,had,0.000,2,0,1,0"]
  })
}

test "a haul is left out and listed for as long as its gear has no factor" {
  with_server(() => {
    set_gears()
    (ann, sam) = (add_boat("ann"), add_scientist("sam"))
    _ = ann.report(Report {})
    _ = ann.report(Report { gear: "seine", catch_kg: `{"cod":50}` })
    _ = ann.report(Report { gear: "seine", area: "4b" })
    without_seine: List<Text> = ["2027-03-01,4a,cod,10.000,2,5,1,1", "2027-03-01,4b,,,0,,0,1"]
    expect rate_rows() == without_seine
    expect sam.get("/hauls-without-factor?area=4a").json_at("items")
      == `[{"id":2,"hauled_on":"2027-03-01","area":"4a","gear":"seine"}]`
    expect ann.skipper.get("/hauls-without-factor").status() == 403

    _ = manager().put("/gears/seine", `{"factor":4}`)
    expect rate_rows()
      == ["2027-03-01,4a,cod,60.000,6,10,2,0", "2027-03-01,4b,cod,10.000,4,2.5,1,0"]
    expect sam.get("/hauls-without-factor").int_at("items.size") == 0

    _ = manager().delete("/gears/seine")
    expect rate_rows() == without_seine
    expect sam.get("/hauls-without-factor").int_at("items.size") == 2
  })
}
