import keys { KeyChecks }
import tasks
import server/scenarios
import ./helpers { manager, post_season, test_keys, with_server }

with scenarios
with Keys, KeyChecks = test_keys()

test "no day is in two seasons" {
  with_server(() => {
    id = post_season("2027-01-01", "2027-06-30").int_at("id")
    expect post_season("2027-06-30", "2027-12-31").status() == 409
    expect post_season("2026-01-01", "2028-01-01").status() == 409
    expect post_season("2027-08-02", "2027-08-01").status() == 400
    expect post_season("2027-07-01", "2027-07-01").status() == 201

    expect manager().delete("/seasons/{id}").status() == 204
    expect post_season("2027-02-01", "2027-06-30").status() == 201
    expect manager().get("/seasons").int_at("items.size") == 2
  })
}

test "of two overlapping seasons that are added at once, only one is kept" {
  with_server(() => {
    statuses = tasks.map_index(2, i => post_season("2027-01-0{i + 1}", "2027-12-31").status())
    expect statuses.sorted() == [201, 409]
  })
}
