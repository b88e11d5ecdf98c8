import keys { KeyChecks }
import tasks
import server/scenarios
import server/test_db
import ./helpers { Boat, add_boat, add_season, manager, post_season, test_keys, with_server }

with scenarios
with Keys, KeyChecks = test_keys()

fn warned_of(boat: Boat) -> List<Text> {
  page = boat.skipper.get("/warnings")
  List.filled_by(page.int_at("items.size"), at => page.json_at("items.{at}.fraction"))
}

test "a vessel is warned once at each threshold, as soon as it's reached" {
  with_server(() => {
    (ann, bo) = (add_boat("ann"), add_boat("bo"))
    _ = ann.set_quota(add_season(), 100)
    _ = ann.land("79.999")
    expect warned_of(ann).is_empty()
    _ = ann.land("0.001")
    expect warned_of(ann) == ["0.800"]
    _ = ann.land("10")
    expect warned_of(ann) == ["0.800"]
    for _ in 0..2 { _ = ann.land("10") }
    expect warned_of(ann) == ["0.800", "1.000"] and warned_of(bo).is_empty()
  })
}

test "lowering a quota can raise a warning, but changing it again can't repeat that" {
  with_server(() => {
    (ann, season) = (add_boat("ann"), add_season())
    _ = ann.set_quota(season, 1000)
    _ = ann.land("90")
    _ = ann.set_quota(season, 100)
    expect warned_of(ann) == ["0.800"]
    _ = ann.set_quota(season, 200)
    _ = ann.land("90")
    expect warned_of(ann) == ["0.800"]
  })
}

test "a manager chooses the thresholds, and each season has its own warnings" {
  with_server(() => {
    ann = add_boat("ann")
    for season in [post_season("2026-01-01", "2026-12-31").int_at("id"), add_season()] {
      path = "/vessels/{ann.id}/quotas/{season}"
      for fractions in ["[]", "[0]", "[1.001]"] {
        body = "\{\"limit_kg\":100,\"warning_fractions\":{fractions}}"
        expect manager().put(path, body).status() == 400
      }

      _ = manager().put(path, `{"limit_kg":100,"warning_fractions":[0.5,0.50,0.9]}`)
    }

    _ = ann.land("300", "2026-07-01")
    _ = ann.land("50")
    expect warned_of(ann) == ["0.500", "0.900", "0.500"]
  })
}

test "landings that reach a threshold at once raise one warning" {
  with_server(() => {
    ann = add_boat("ann")
    _ = ann.set_quota(add_season(), 100)
    _ = ann.land("40")
    statuses = simulate(only: [], () => tasks.map_index(3, _ => ann.land("19.9").status()))
    expect statuses == [201, 201, 201] and warned_of(ann) == ["0.800"]
  })
}

test "the database refuses to repeat or forget a warning" {
  with_server(() => {
    ann = add_boat("ann")
    _ = ann.set_quota(add_season(), 100)
    _ = ann.land("80")
    with db.Pool = db.new_pool(), db.Db = test_db.of_scene() {
      expect db.transaction(tx => tx.execute("delete from warning")) fails _
      expect db.transaction(tx => tx.execute("""
        insert into warning (vessel_id, season_id, fraction, limit_kg, landed_kg)
        values (1, 1, 0.8, 100, 90)
        """)) fails _
    }

    expect warned_of(ann) == ["0.800"]
  })
}
