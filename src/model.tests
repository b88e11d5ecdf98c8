// Takes generated steps on the server and on a plain model of SPEC.md and NOTES.md, and compares
// them. The model shares no code with the server. Its few round numbers often tie with a threshold.
import json { Json }
import keys { KeyChecks }
import server/scenarios { checkpoint, wait }
import ./helpers { Boat, Report, add_boat, manager, post_season, test_keys, void, with_server }

with scenarios
with Keys, KeyChecks = test_keys()

type Vessel = ann | bo
type Gear = trawl | pot

table Season | year: Int {
  last       | 2026
  this       | 2027
}

// Each is at the edge of a season, and shares its week with a day on the other side.
table Day      | date: Str    | season: Season? | monday: Str {
  before       | "2025-12-31" | none            | "2025-12-29"
  opening      | "2026-01-01" | some(:last)     | "2025-12-29"
  closing      | "2026-12-31" | some(:last)     | "2026-12-28"
  next_opening | "2027-01-01" | some(:this)     | "2026-12-28"
}

table Thresholds | as_json: Str | percents: List<Int> {
  usual          | "[0.8,1]"    | [80, 100]
  early          | "[0.5,0.8]"  | [50, 80]
}

type Tens = Int where 0 <= it <= 5
type Small = Int where 0 <= it <= 2

data Haul { vessel: Vessel, day: Day, gear: Gear, effort: Small, tens_of_kg: Tens }
data Terms { vessel: Vessel, season: Season, fifties_of_kg: Small, thresholds: Thresholds }

// A factor of 0 withdraws the gear's. A void counts round the hauls that aren't void yet.
type Step =
  | report(Haul)
  | void(Tens)
  | set_quota(Terms)
  | set_factor(Gear, Small)
  | save_details(Vessel)

type Steps = List<Step> where it.size <= 30

// A void haul is taken out of `hauls`, as if it had never been reported.
type Model {
  hauls: List<Haul> = [],
  haul_ids: List<Int> = [],
  voided: List<Haul> = [],
  quotas: Map<(Vessel, Season), Terms> = Map(),
  factors: Map<Gear, Int> = Map(),
  season_ids: Map<Season, Int> = Map(),
  warned: Set<(Vessel, Season, Int)> = Set(),
}

fn landed_kg(hauls: [Haul], vessel: Vessel, season: Season) -> Int {
  hauls
    .filter(haul => haul.vessel == vessel and haul.day.season == season)
    .sum(haul => haul.tens_of_kg * 10)
}

fn Model.is_flagged(self, at: Int) -> Bool {
  haul = @hauls[at]
  season = haul.day.season else return false
  terms = @quotas.get((haul.vessel, season)) else return false
  haul.tens_of_kg > 0
    and landed_kg(@hauls[..at + 1], haul.vessel, season) > terms.fifties_of_kg * 50
}

fn Model.warn(edit self) {
  for (vessel, season), terms in @quotas {
    total = landed_kg(@hauls, vessel, season)
    for percent in terms.thresholds.percents {
      if total > 0 and total * 100 >= terms.fifties_of_kg * 50 * percent {
        @warned.add((vessel, season, percent))
      }
    }
  }
}

// Every step is a valid request, so the server has to accept it.
fn Model.take_step(edit self, boats: [Boat], step: Step) {
  match step {
    :report(haul) => {
      receipt = boats[Int(haul.vessel)].report(Report {
        hauled_on: haul.day.date,
        gear: haul.gear.name,
        effort: "{haul.effort}",
        catch_kg: "\{\"cod\":{haul.tens_of_kg * 10}}",
      })

      @hauls.push(haul)
      expect receipt.status() == 201
      expect receipt.json_at("is_over_quota") == "{@is_flagged(@hauls.size - 1)}"
      @haul_ids.push(receipt.int_at("id"))
    }
    :void(count) => if not @hauls.is_empty() {
      at = count % @hauls.size
      expect void(@haul_ids.remove(at)).status() == 200
      @voided.push(@hauls.remove(at))
    }
    :set_quota(terms) => {
      // So a season may be added after its hauls.
      year = terms.season.year
      season_id = @season_ids.get_or_insert_by(
        terms.season,
        () => post_season("{year}-01-01", "{year}-12-31").int_at("id"),
      )

      path = "/vessels/{boats[Int(terms.vessel)].id}/quotas/{season_id}"
      (limit_kg, fractions) = (terms.fifties_of_kg * 50, terms.thresholds.as_json)
      body = "\{\"limit_kg\":{limit_kg},\"warning_fractions\":{fractions}}"
      expect manager().put(path, body).status() == 200
      @quotas[(terms.vessel, terms.season)] = terms
    }
    :set_factor(gear, 0) => if @factors.swap_remove(gear) is not none {
      expect manager().delete("/gears/{gear.name}").status() == 204
    }
    :set_factor(gear, factor) => {
      expect manager().put("/gears/{gear.name}", "\{\"factor\":{factor}}").status() == 200
      @factors[gear] = factor
    }
    :save_details(vessel) => {
      body = json.object().put("name", "new").put("skipper_email", "{vessel.name}@example.com")
      expect manager().put("/vessels/{boats[Int(vessel)].id}", body.finish()).status() == 200
    }
  }

  @warn()
}

data ListedHaul is Json { is_over_quota: Bool }
data ListedQuota is Json { season_id: Int, landed_kg: F64 }
data ListedWarning is Json { season_id: Int, fraction: F64 }

fn listed<T: Json + Owned>(boat: Boat, path: Str) -> List<T> {
  json.decode<List<T>>(boat.skipper.get(path).json_at("items"))
}

fn Model.check_vessel(self, boat: Boat, vessel: Vessel) {
  var flags = List<Bool>()
  for at, haul in @hauls {
    if haul.vessel == vessel { flags.push(@is_flagged(at)) }
  }

  (voided, counted) = (
    listed<ListedHaul>(boat, "/hauls?is_void=true"),
    listed<ListedHaul>(boat, "/hauls?is_void=false"),
  )

  expect counted.map(haul => haul.is_over_quota) == flags
  expect voided.map(haul => haul.is_over_quota)
    == List.filled(@voided.count(haul => haul.vessel == vessel), false)

  totals = @quotas.keys()
    .filter(key => key.0 == vessel)
    .map(key => (@season_ids[key.1], F64(landed_kg(@hauls, vessel, key.1))))
  expect listed<ListedQuota>(boat, "/quotas").map(quota => (quota.season_id, quota.landed_kg))
    == totals.sorted_by(total => total.0)

  warned = @warned.keys()
    .filter(key => key.0 == vessel)
    .map(key => (@season_ids[key.1], F64(key.2) / 100.0))
  expect listed<ListedWarning>(boat, "/warnings").map(it => (it.season_id, it.fraction)) == warned
}

fn Model.check_rates(self) {
  var rows = List<Text>()
  for monday in ["2025-12-29", "2026-12-28"] {
    week = @hauls.filter(haul => haul.day.monday == monday)
    left_out = week.count(haul => not @factors.has(haul.gear))
    counted = week.filter(haul => @factors.has(haul.gear) and haul.effort > 0)
    kg = counted.sum(haul => haul.tens_of_kg * 10)
    effort = counted.sum(haul => haul.effort * @factors[haul.gear])
    if not counted.is_empty() {
      rate = F64(kg) / F64(effort)
      rows.push("{monday},4a,cod,{kg}.000,{effort},{rate},{counted.size},{left_out}")
    } else if left_out > 0 {
      rows.push("{monday},4a,,,0,,0,{left_out}")
    }
  }

  expect manager().get("/catch-rates").body.lines()[1..].map(line => Text(line)) == rows
  expect manager().get("/hauls-without-factor").int_at("items.size")
    == @hauls.count(haul => not @factors.has(haul.gear))
}

test "the server agrees with a plain model" (steps: Steps) {
  set_time_limit(5m)
  with_server(() => {
    (boats, since) = (Vessel.all.map(vessel => add_boat(vessel.name)), checkpoint())
    var model = Model {}
    for step in steps {
      model.take_step(boats, step)
      for vessel in Vessel.all { model.check_vessel(boats[Int(vessel)], vessel) }
      model.check_rates()
    }

    wait(3s)
    for vessel in Vessel.all {
      expect since.outgoing_calls("MAIL {vessel.name}@example.com").size
        == model.warned.count(key => key.0 == vessel)
    }
  })
}
