// Takes generated steps on the server and on a plain model of SPEC.md and NOTES.md, and compares
// them. The model shares no code with the server. Its few round numbers often tie with a threshold.
import json { Json }
import keys { KeyChecks }
import server/scenarios { checkpoint, wait }
import ./helpers { Boat, Report, add_boat, manager, post_season, test_keys, void, with_server }

with scenarios
with Keys, KeyChecks = test_keys()

type Vessel = ann | bo
type Gear = trawl | pot

// What a quota counts, in the order that quotas are listed.
type Counted = overall | cod | had

table Season | year: Int {
  last       | 2026
  this       | 2027
}

// Each is at the edge of a season, and shares its week with a day on the other side.
table Day      | date: Str    | season: Season? | monday: Str {
  before       | "2025-12-31" | none            | "2025-12-29"
  opening      | "2026-01-01" | some(:last)     | "2025-12-29"
  closing      | "2026-12-31" | some(:last)     | "2026-12-28"
  next_opening | "2027-01-01" | some(:this)     | "2026-12-28"
}

table Thresholds | as_json: Str | percents: List<Int> {
  usual          | "[0.8,1]"    | [80, 100]
  early          | "[0.5,0.8]"  | [50, 80]
}

type Tens = Int where 0 <= it <= 5
type Small = Int where 0 <= it <= 2

// It names cod even at 0 kg, and haddock only if it caught some.
data Haul {
  vessel: Vessel,
  day: Day,
  gear: Gear,
  effort: Small,
  tens_of_cod: Tens,
  tens_of_had: Tens,
}

fn Haul.kg(self, counted: Counted) -> Int {
  match counted {
    :overall => (@tens_of_cod + @tens_of_had) * 10
    :cod => @tens_of_cod * 10
    :had => @tens_of_had * 10
  }
}

data Terms {
  vessel: Vessel,
  season: Season,
  counted: Counted,
  fifties_of_kg: Small,
  thresholds: Thresholds,
}

// A factor of 0 withdraws the gear's. A void counts round the hauls that aren't void yet, and a
// removal round the quotas.
type Step =
  | report(Haul)
  | void(Tens)
  | set_quota(Terms)
  | remove_quota(Tens)
  | set_factor(Gear, Small)
  | save_details(Vessel)

type Steps = List<Step> where it.size <= 30

// A void haul is taken out of `hauls`, as if it had never been reported.
type Model {
  hauls: List<Haul> = [],
  haul_ids: List<Int> = [],
  voided: List<Haul> = [],
  quotas: Map<(Vessel, Season, Counted), Terms> = Map(),
  factors: Map<Gear, Int> = Map(),
  season_ids: Map<Season, Int> = Map(),
  warned: Set<(Vessel, Season, Counted, Int)> = Set(),
}

fn landed_kg(hauls: [Haul], vessel: Vessel, season: Season, counted: Counted) -> Int {
  hauls
    .filter(haul => haul.vessel == vessel and haul.day.season == season)
    .sum(haul => haul.kg(counted))
}

fn Model.is_over(self, at: Int, counted: Counted) -> Bool {
  haul = @hauls[at]
  season = haul.day.season else return false
  terms = @quotas.get((haul.vessel, season, counted)) else return false
  haul.kg(counted) > 0
    and landed_kg(@hauls[..at + 1], haul.vessel, season, counted) > terms.fifties_of_kg * 50
}

data Flags is Json { is_over_quota: Bool, over_quota_species: List<Text> }

fn Model.flags(self, at: Int) -> Flags {
  over = Counted.all.filter(counted => @is_over(at, counted))
  Flags {
    is_over_quota: not over.is_empty(),
    over_quota_species: over.filter(counted => counted != :overall).map(it => Text(it.name)),
  }
}

fn Model.warn(edit self) {
  for percent in [50, 80, 100] {
    for counted in Counted.all {
      for (vessel, season, other), terms in @quotas {
        if other != counted or not terms.thresholds.percents.has(percent) { continue }
        total = landed_kg(@hauls, vessel, season, counted)
        if total > 0 and total * 100 >= terms.fifties_of_kg * 50 * percent {
          @warned.add((vessel, season, counted, percent))
        }
      }
    }
  }
}

fn quota_path(boat: Boat, season_id: Int, counted: Counted) -> Text {
  species = if counted == :overall { "" } else { "/{counted.name}" }
  "/vessels/{boat.id}/quotas/{season_id}{species}"
}

// Every step is a valid request, so the server has to accept it.
fn Model.take_step(edit self, boats: [Boat], step: Step) {
  match step {
    :report(haul) => {
      had = if haul.kg(:had) > 0 { ",\"had\":{haul.kg(:had)}" } else { "" }
      receipt = boats[Int(haul.vessel)].report(Report {
        hauled_on: haul.day.date,
        gear: haul.gear.name,
        effort: "{haul.effort}",
        catch_kg: "\{\"cod\":{haul.kg(:cod)}{had}}",
      })

      @hauls.push(haul)
      expect receipt.status() == 201
      expect json.decode<Flags>(receipt.body) == @flags(@hauls.size - 1)
      @haul_ids.push(receipt.int_at("id"))
    }
    :void(count) => if not @hauls.is_empty() {
      at = count % @hauls.size
      expect void(@haul_ids.remove(at)).status() == 200
      @voided.push(@hauls.remove(at))
    }
    :set_quota(terms) => {
      // So a season may be added after its hauls.
      year = terms.season.year
      season_id = @season_ids.get_or_insert_by(
        terms.season,
        () => post_season("{year}-01-01", "{year}-12-31").int_at("id"),
      )

      path = quota_path(boats[Int(terms.vessel)], season_id, terms.counted)
      (limit_kg, fractions) = (terms.fifties_of_kg * 50, terms.thresholds.as_json)
      body = "\{\"limit_kg\":{limit_kg},\"warning_fractions\":{fractions}}"
      expect manager().put(path, body).status() == 200
      @quotas[(terms.vessel, terms.season, terms.counted)] = terms
    }
    :remove_quota(count) => if not @quotas.is_empty() {
      (vessel, season, counted) = @quotas.keys()[count % @quotas.size]
      path = quota_path(boats[Int(vessel)], @season_ids[season], counted)
      expect manager().delete(path).status() == 204
      _ = @quotas.swap_remove((vessel, season, counted))
    }
    :set_factor(gear, 0) => if @factors.swap_remove(gear) is not none {
      expect manager().delete("/gears/{gear.name}").status() == 204
    }
    :set_factor(gear, factor) => {
      expect manager().put("/gears/{gear.name}", "\{\"factor\":{factor}}").status() == 200
      @factors[gear] = factor
    }
    :save_details(vessel) => {
      body = json.object().put("name", "new").put("skipper_email", "{vessel.name}@example.com")
      expect manager().put("/vessels/{boats[Int(vessel)].id}", body.finish()).status() == 200
    }
  }

  @warn()
}

data ListedQuota is Json { season_id: Int, species: Text = "overall", landed_kg: F64 }
data ListedWarning is Json { season_id: Int, species: Text = "overall", fraction: F64 }
data ListedLanding is Json { species: Text, landed_kg: F64, has_quota: Bool }

fn listed<T: Json + Owned>(boat: Boat, path: Str) -> List<T> {
  json.decode<List<T>>(boat.skipper.get(path).json_at("items"))
}

fn Model.check_vessel(self, boat: Boat, vessel: Vessel) {
  var flags = List<Flags>()
  for at, haul in @hauls {
    if haul.vessel == vessel { flags.push(@flags(at)) }
  }

  unflagged = Flags { is_over_quota: false, over_quota_species: [] }
  expect listed<Flags>(boat, "/hauls?is_void=false") == flags
  expect listed<Flags>(boat, "/hauls?is_over_quota=true") == flags.filter(it => it.is_over_quota)
  expect listed<Flags>(boat, "/hauls?is_void=true")
    == List.filled(@voided.count(haul => haul.vessel == vessel), unflagged)

  totals = @quotas.keys()
    .filter(key => key.0 == vessel)
    .sorted_by(key => (@season_ids[key.1], Int(key.2)))
    .map(((_, season, counted)) => ListedQuota {
      season_id: @season_ids[season],
      species: counted.name,
      landed_kg: F64(landed_kg(@hauls, vessel, season, counted)),
    })

  expect listed<ListedQuota>(boat, "/quotas") == totals

  warned = @warned.keys()
    .filter(key => key.0 == vessel)
    .map(((_, season, counted, percent)) => ListedWarning {
      season_id: @season_ids[season],
      species: counted.name,
      fraction: F64(percent) / 100.0,
    })

  expect listed<ListedWarning>(boat, "/warnings") == warned
}

fn Model.check_landings(self, boat: Boat, vessel: Vessel) {
  for season, id in @season_ids {
    landings = [Counted.cod, :had].map(species => ListedLanding {
      species: species.name,
      landed_kg: F64(landed_kg(@hauls, vessel, season, species)),
      has_quota: @quotas.has((vessel, season, species)),
    })

    expect listed<ListedLanding>(boat, "/landings?season_id={id}")
      == landings.filter(landing => landing.landed_kg > 0.0)
  }
}

fn Model.check_rates(self) {
  var rows = List<Text>()
  for monday in ["2025-12-29", "2026-12-28"] {
    week = @hauls.filter(haul => haul.day.monday == monday)
    left_out = week.count(haul => not @factors.has(haul.gear))
    counted = week.filter(haul => @factors.has(haul.gear) and haul.effort > 0)
    effort = counted.sum(haul => haul.effort * @factors[haul.gear])
    if not counted.is_empty() {
      for species in [Counted.cod, :had] {
        kg = counted.sum(haul => haul.kg(species))
        if species == :had and kg == 0 { continue }
        rate = F64(kg) / F64(effort)
        rows.push("{monday},4a,{species.name},{kg}.000,{effort},{rate},{counted.size},{left_out}")
      }
    } else if left_out > 0 {
      rows.push("{monday},4a,,,0,,0,{left_out}")
    }
  }

  expect manager().get("/catch-rates").body.lines()[1..].map(line => Text(line)) == rows
  expect manager().get("/hauls-without-factor").int_at("items.size")
    == @hauls.count(haul => not @factors.has(haul.gear))
}

test "the server agrees with a plain model" (steps: Steps) {
  set_time_limit(5m)
  with_server(() => {
    (boats, since) = (Vessel.all.map(vessel => add_boat(vessel.name)), checkpoint())
    var model = Model {}
    for step in steps {
      model.take_step(boats, step)
      for vessel in Vessel.all {
        model.check_vessel(boats[Int(vessel)], vessel)
        model.check_landings(boats[Int(vessel)], vessel)
      }

      model.check_rates()
    }

    wait(3s)
    for vessel in Vessel.all {
      expect since.outgoing_calls("MAIL {vessel.name}@example.com").size
        == model.warned.count(key => key.0 == vessel)
    }
  })
}
