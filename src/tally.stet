// Adds up the hauls of one area and week. This is the only code that decides which hauls count
// toward a rate.
import ./effort { Conversion, Effort, StandardEffort }
import ./units { Catch, Code, Kg, Minutes }

pub data Haul { gear: Code, effort: Effort, soak_minutes: Minutes, catch_kg: Catch }

// `hauls`, `effort` and `catch_kg` cover only the hauls that count.
pub type Tally {
  pub readonly hauls: Int = 0,
  pub readonly effort: StandardEffort = 0,
  pub readonly catch_kg: Map<Code, Kg> = Map(),
  pub readonly hauls_without_factor: Int = 0,
}
  // So no rate divides by zero.
  claim @catch_kg.is_empty() or @effort > 0
  claim every _, weight in @catch_kg { weight >= 0 }

pub fn Tally.new() -> Tally {
  claim result.hauls == 0 and result.effort == 0 and result.catch_kg.is_empty()
  claim result.hauls_without_factor == 0

  Tally {}
}

pub fn Tally.add(edit self, haul: Haul, conversions: Map<Code, Conversion>) {
  // A haul with no factor is counted as left out, and changes nothing else.
  claim if not conversions.has(haul.gear) {
    identical(self, Tally { ..old self, hauls_without_factor: old @hauls_without_factor + 1 })
  }

  // A haul with zero effort adds to no rate.
  claim if haul.effort == 0 {
    @hauls == old @hauls and @effort == old @effort and identical(@catch_kg, old @catch_kg)
  }

  // Otherwise its effort and its catch go in together, or neither does.
  claim if conversions.get(haul.gear) is some(conversion) {
    added = conversion.standardize(haul.effort, haul.soak_minutes)
    if added == 0 {
      identical(self, old self)
    } else {
      @hauls == old @hauls + 1
        and @effort == old @effort + added
        and @hauls_without_factor == old @hauls_without_factor
        and every species: Code {
          (@catch_kg.get(species) else 0)
            == ((old @catch_kg).get(species) else 0) + (haul.catch_kg.get(species) else 0)
        }
    }
  }

  conversion = conversions.get(haul.gear) else {
    @hauls_without_factor += 1
    return
  }

  added = conversion.standardize(haul.effort, haul.soak_minutes)
  if added == 0 { return }

  @hauls += 1
  @effort += added
  for species, weight in haul.catch_kg { @catch_kg.get_or_insert(species, 0) += weight }
}

// Forgets the catch of the other species, to save memory.
pub fn Tally.keep_species_before(edit self, end: Str) {
  // The rates that are left don't change.
  claim @hauls == old @hauls and @effort == old @effort
  claim @hauls_without_factor == old @hauls_without_factor
  claim every species: Code {
    @catch_kg.get(species) == if species < end { (old @catch_kg).get(species) } else { none }
  }

  @catch_kg.retain((species, _) => species < end)
}

// In kilograms per standard unit. The effort is that of every haul that counts, including those
// that caught none of this species. Returns none if no haul counts.
pub fn Tally.rate(self, species: Code) -> F64? {
  claim (result is none) == (@effort == 0)

  // The rate times the effort gives back the catch, to 14 digits, and no rate is below zero.
  claim if result is some(rate) {
    kg = F64(@catch_kg.get(species) else 0)
    rate >= 0.0 and (rate * F64(@effort) / 1e9 - kg).abs() <= kg * 1e-14 + 1e-20
  }

  if @effort == 0 { return none }
  caught = @catch_kg.get(species) else 0
  kg_per_unit(F64(caught), F64(@effort))
}

fn kg_per_unit(kg: F64, billionths: F64) -> F64 {
  // Every Kg and StandardEffort is under these. The prover can't follow their conversion to floats.
  require 0.0 <= kg <= 1e16, 1.0 <= billionths <= 1e39

  claim result >= 0.0 and (result * billionths / 1e9 - kg).abs() <= kg * 1e-14 + 1e-20

  kg * F64(effort.billionths_per_unit) / billionths
}
