// Takes generated steps on the server and on a plain model of SPEC.md and NOTES.md, and compares
// them. The model shares no code with the server. Its few round numbers often tie with a threshold.
import json { Json }
import keys { KeyChecks }
import server/scenarios { checkpoint, wait }
import ./helpers {
  Boat, Report, add_boat, manager, post_season, put_season, rate_rows, test_keys, void, with_server,
}

with scenarios
with Keys, KeyChecks = test_keys()

type Vessel = ann | bo
type Gear = trawl | pot

// What a quota counts, in the order that quotas are listed.
type Counted = overall | cod | had

table Season | year: Int {
  last       | 2026
  this       | 2027
}

// Each is at the edge of a new season, and shares its week with a day on the other side.
table Day      | date: Str    | monday: Str {
  before       | "2025-12-31" | "2025-12-29"
  opening      | "2026-01-01" | "2025-12-29"
  closing      | "2026-12-31" | "2026-12-28"
  next_opening | "2027-01-01" | "2026-12-28"
}

fn days_from(one: Day, other: Day) -> List<Day> {
  Day.all.filter(day => min(Int(one), Int(other)) <= Int(day) <= max(Int(one), Int(other)))
}

table Thresholds | as_json: Str | percents: List<Int> {
  usual          | "[0.8,1]"    | [80, 100]
  early          | "[0.5,0.8]"  | [50, 80]
}

type Tens = Int where 0 <= it <= 5
type Small = Int where 0 <= it <= 2

// It names cod even at 0 kg, and haddock only if it caught some.
data Haul {
  vessel: Vessel,
  day: Day,
  gear: Gear,
  effort: Small,
  tens_of_cod: Tens,
  tens_of_had: Tens,
}

fn Haul.kg(self, counted: Counted) -> Int {
  match counted {
    :overall => (@tens_of_cod + @tens_of_had) * 10
    :cod => @tens_of_cod * 10
    :had => @tens_of_had * 10
  }
}

data Terms {
  vessel: Vessel,
  season: Season,
  counted: Counted,
  fifties_of_kg: Small,
  thresholds: Thresholds?,
}

data Quota { limit_kg: Int, thresholds: Thresholds }

// A factor of 0 withdraws the gear's. A void counts round the hauls that aren't void yet, and a
// removal or a new limit round the quotas.
type Step =
  | report(Haul)
  | void(Tens)
  | set_quota(Terms)
  | set_limit(Tens, Small)
  | remove_quota(Tens)
  | set_days(Season, Day, Day)
  | set_factor(Gear, Small)
  | save_details(Vessel)

type Steps = List<Step> where it.size <= 30

// A void haul is taken out of `hauls`, as if it had never been reported.
type Model {
  hauls: List<Haul> = [],
  haul_ids: List<Int> = [],
  voided: List<Haul> = [],
  quotas: Map<(Vessel, Season, Counted), Quota> = Map(),
  factors: Map<Gear, Int> = Map(),
  season_ids: Map<Season, Int> = Map(),
  days: Map<Season, List<Day>> = Map(),
  warned: Set<(Vessel, Season, Counted, Int)> = Set(),
}

fn landed_kg(hauls: [Haul], vessel: Vessel, days: [Day], counted: Counted) -> Int {
  hauls.filter(haul => haul.vessel == vessel and days.has(haul.day)).sum(haul => haul.kg(counted))
}

fn Model.is_over(self, at: Int, counted: Counted) -> Bool {
  haul = @hauls[at]
  season = @days.keys().first_where(it => @days[it].has(haul.day)) else return false
  quota = @quotas.get((haul.vessel, season, counted)) else return false
  haul.kg(counted) > 0
    and landed_kg(@hauls[..at + 1], haul.vessel, @days[season], counted) > quota.limit_kg
}

data Flags is Json { is_over_quota: Bool, over_quota_species: List<Text> }

fn Model.flags(self, at: Int) -> Flags {
  over = Counted.all.filter(counted => @is_over(at, counted))
  Flags {
    is_over_quota: not over.is_empty(),
    over_quota_species: over.filter(counted => counted != :overall).map(it => Text(it.name)),
  }
}

fn Model.warn(edit self) {
  for percent in [50, 80, 100] {
    for counted in Counted.all {
      for (vessel, season, other), quota in @quotas {
        if other != counted or not quota.thresholds.percents.has(percent) { continue }
        total = landed_kg(@hauls, vessel, @days[season], counted)
        if total > 0 and total * 100 >= quota.limit_kg * percent {
          @warned.add((vessel, season, counted, percent))
        }
      }
    }
  }
}

fn quota_path(boat: Boat, season_id: Int, counted: Counted) -> Text {
  species = if counted == :overall { "" } else { "/{counted.name}" }
  "/vessels/{boat.id}/quotas/{season_id}{species}"
}

// A season is added when it's first needed, which may be after its hauls.
fn Model.season_id(edit self, season: Season) -> Int {
  if not @season_ids.has(season) {
    @season_ids[season] = post_season("{season.year}-01-01", "{season.year}-12-31").int_at("id")
    @days[season] = Day.all.filter(day => day.date.starts_with("{season.year}"))
  }

  @season_ids[season]
}

// The code that a change to these days is refused with.
fn Model.refusal(self, season: Season, days: [Day]) -> Text? {
  if @days.any((other, taken) => other != season and days.any(day => taken.has(day))) {
    return "overlap"
  }

  given_up = @days[season].filter(day => not days.has(day))
  for (vessel, other, counted), _ in @quotas {
    if other == season and landed_kg(@hauls, vessel, given_up, counted) > 0 {
      return "counted_haul"
    }
  }

  none
}

fn Model.set_days(edit self, season: Season, days: [Day]) {
  // Once one has moved, there may be no room to add the other.
  ids = Season.all.map(it => @season_id(it))
  reply = put_season(ids[Int(season)], days[0].date, days[days.size - 1].date)
  if @refusal(season, days) is some(code) {
    expect reply.status() == 409 and reply.text_at("code") == code
  } else {
    expect reply.status() == 200
    @days[season] = copy days
  }
}

fn Model.set_quota(edit self, boats: [Boat], terms: Terms) {
  path = quota_path(boats[Int(terms.vessel)], @season_id(terms.season), terms.counted)
  limit_kg = terms.fifties_of_kg * 50
  fractions = terms.thresholds.map(sent => ",\"warning_fractions\":{sent.as_json}") else ""
  expect manager().put(path, "\{\"limit_kg\":{limit_kg}{fractions}}").status() == 200

  key = (terms.vessel, terms.season, terms.counted)
  thresholds = terms.thresholds else @quotas.get(key)?.thresholds else :usual
  @quotas[key] = Quota { limit_kg, thresholds }
}

// The server has to accept every step, apart from some changes of days.
fn Model.take_step(edit self, boats: [Boat], step: Step) {
  match step {
    :report(haul) => {
      had = if haul.kg(:had) > 0 { ",\"had\":{haul.kg(:had)}" } else { "" }
      receipt = boats[Int(haul.vessel)].report(Report {
        hauled_on: haul.day.date,
        gear: haul.gear.name,
        effort: "{haul.effort}",
        catch_kg: "\{\"cod\":{haul.kg(:cod)}{had}}",
      })

      @hauls.push(haul)
      expect receipt.status() == 201
      expect json.decode<Flags>(receipt.body) == @flags(@hauls.size - 1)
      @haul_ids.push(receipt.int_at("id"))
    }
    :void(count) => if not @hauls.is_empty() {
      at = count % @hauls.size
      expect void(@haul_ids.remove(at)).status() == 200
      @voided.push(@hauls.remove(at))
    }
    :set_quota(terms) => @set_quota(boats, terms)
    :set_limit(count, fifties_of_kg) => if not @quotas.is_empty() {
      (vessel, season, counted) = @quotas.keys()[count % @quotas.size]
      @set_quota(boats, Terms { vessel, season, counted, fifties_of_kg, thresholds: none })
    }
    :remove_quota(count) => if not @quotas.is_empty() {
      (vessel, season, counted) = @quotas.keys()[count % @quotas.size]
      path = quota_path(boats[Int(vessel)], @season_ids[season], counted)
      expect manager().delete(path).status() == 204
      _ = @quotas.swap_remove((vessel, season, counted))
    }
    :set_days(season, one, other) => @set_days(season, days_from(one, other))
    :set_factor(gear, 0) => if @factors.swap_remove(gear) is not none {
      expect manager().delete("/gears/{gear.name}").status() == 204
    }
    :set_factor(gear, factor) => {
      expect manager().put("/gears/{gear.name}", "\{\"factor\":{factor}}").status() == 200
      @factors[gear] = factor
    }
    :save_details(vessel) => {
      body = json.object().put("name", "new").put("skipper_email", "{vessel.name}@example.com")
      expect manager().put("/vessels/{boats[Int(vessel)].id}", body.finish()).status() == 200
    }
  }

  @warn()
}

data ListedQuota is Json {
  season_id: Int,
  species: Text = "overall",
  warning_fractions: List<F64>,
  landed_kg: F64,
}

data ListedWarning is Json { season_id: Int, species: Text = "overall", fraction: F64 }
data ListedLanding is Json { species: Text, landed_kg: F64, has_quota: Bool }

fn listed<T: Json + Owned>(boat: Boat, path: Str) -> List<T> {
  json.decode<List<T>>(boat.skipper.get(path).json_at("items"))
}

fn Model.check_vessel(self, boat: Boat, vessel: Vessel) {
  var flags = List<Flags>()
  for at, haul in @hauls {
    if haul.vessel == vessel { flags.push(@flags(at)) }
  }

  unflagged = Flags { is_over_quota: false, over_quota_species: [] }
  expect listed<Flags>(boat, "/hauls?is_void=false") == flags
  expect listed<Flags>(boat, "/hauls?is_over_quota=true") == flags.filter(it => it.is_over_quota)
  expect listed<Flags>(boat, "/hauls?is_void=true")
    == List.filled(@voided.count(haul => haul.vessel == vessel), unflagged)

  totals = @quotas.keys()
    .filter(key => key.0 == vessel)
    .sorted_by(key => (@season_ids[key.1], Int(key.2)))
    .map(((_, season, counted)) => ListedQuota {
      season_id: @season_ids[season],
      species: counted.name,
      warning_fractions: @quotas[(vessel, season, counted)].thresholds.percents.map(
        it => F64(it) / 100.0
      ),
      landed_kg: F64(landed_kg(@hauls, vessel, @days[season], counted)),
    })

  expect listed<ListedQuota>(boat, "/quotas") == totals

  warned = @warned.keys()
    .filter(key => key.0 == vessel)
    .map(((_, season, counted, percent)) => ListedWarning {
      season_id: @season_ids[season],
      species: counted.name,
      fraction: F64(percent) / 100.0,
    })

  expect listed<ListedWarning>(boat, "/warnings") == warned
}

fn Model.check_landings(self, boat: Boat, vessel: Vessel) {
  for season, id in @season_ids {
    landings = [Counted.cod, :had].map(species => ListedLanding {
      species: species.name,
      landed_kg: F64(landed_kg(@hauls, vessel, @days[season], species)),
      has_quota: @quotas.has((vessel, season, species)),
    })

    expect listed<ListedLanding>(boat, "/landings?season_id={id}")
      == landings.filter(landing => landing.landed_kg > 0.0)
  }
}

fn Model.check_rates(self) {
  var rows = List<Text>()
  for monday in ["2025-12-29", "2026-12-28"] {
    week = @hauls.filter(haul => haul.day.monday == monday)
    left_out = week.count(haul => not @factors.has(haul.gear))
    counted = week.filter(haul => @factors.has(haul.gear) and haul.effort > 0)
    effort = counted.sum(haul => haul.effort * @factors[haul.gear])
    if not counted.is_empty() {
      for species in [Counted.cod, :had] {
        kg = counted.sum(haul => haul.kg(species))
        if species == :had and kg == 0 { continue }
        rate = F64(kg) / F64(effort)
        rows.push("{monday},4a,{species.name},{kg}.000,{effort},{rate},{counted.size},{left_out}")
      }
    } else if left_out > 0 {
      rows.push("{monday},4a,,,0,,0,{left_out}")
    }
  }

  expect rate_rows() == rows
  expect manager().get("/hauls-without-factor").int_at("items.size")
    == @hauls.count(haul => not @factors.has(haul.gear))
}

test "the server agrees with a plain model" (steps: Steps) {
  set_time_limit(5m)
  with_server(() => {
    (boats, since) = (Vessel.all.map(vessel => add_boat(vessel.name)), checkpoint())
    var model = Model {}
    for step in steps {
      model.take_step(boats, step)
      for vessel in Vessel.all {
        model.check_vessel(boats[Int(vessel)], vessel)
        model.check_landings(boats[Int(vessel)], vessel)
      }

      model.check_rates()
    }

    wait(3s)
    for vessel in Vessel.all {
      expect since.outgoing_calls("MAIL {vessel.name}@example.com").size
        == model.warned.count(key => key.0 == vessel)
    }
  })
}
