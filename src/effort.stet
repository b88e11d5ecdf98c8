// Converts a gear's own effort to the standard unit.
import json { Json }
import sql { Row }
import ./units { Minutes }

// In whatever its gear is counted by, such as hours towed, metres of net or pots.
pub type Effort = Decimal(3) where 0 <= it <= 1_000_000

// In billionths of a standard unit, which is exact for an Effort times a Factor.
pub type StandardEffort = i128 where it >= 0

pub const billionths_per_unit = 1_000_000_000

// Writes it in standard units, exactly.
pub fn in_units(standard: StandardEffort) -> Text {
  fraction = Int(standard % billionths_per_unit).zero_pad(9)
  "{standard / billionths_per_unit}.{fraction}".without_trailing_zeros()
}

pub type Factor = Decimal(6) where 0 < it <= 1_000_000
pub type SoakSetting = Minutes where it > 0

// One unit of a gear's effort, soaked for the standard time, is `factor` standard units. If there's
// no standard time, the soak makes no difference. A saturated gear catches no more, so any time
// after that doesn't count.
pub data Conversion is Json, Row {
  factor: Factor,
  standard_soak_minutes: SoakSetting? = none,
  saturation_minutes: SoakSetting? = none,
}
  where saturation_minutes is none or standard_soak_minutes is not none,
    "saturation_minutes needs standard_soak_minutes"

// Rounds up, so that a haul with the least effort isn't mistaken for one with none.
pub fn Conversion.standardize(self, effort: Effort, soak: Minutes) -> StandardEffort {
  claim never panics  // So it always fits StandardEffort, and is never below zero.
  claim (result == 0) == (effort == 0 or (soak == 0 and @standard_soak_minutes is not none))
  claim if @standard_soak_minutes is none { result == effort.units * @factor.units }
  claim if @standard_soak_minutes is some(standard) {
    (result - 1) * standard
      < effort.units * @factor.units * min(soak, @saturation_minutes else soak)
      <= result * standard
  }

  unscaled = i128(effort.units) * i128(@factor.units)
  standard = @standard_soak_minutes else return unscaled
  fishing = if @saturation_minutes is some(most) and soak > most { most } else { soak }
  (unscaled * fishing + standard - 1) / standard
}
