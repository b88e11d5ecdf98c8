// Converts a gear's own effort to the standard unit.
import json { Json }
import sql { Row }
import ./units { Minutes }

pub type Factor = Decimal(6) where 0 < it <= 1_000_000
pub type SoakSetting = Minutes where it > 0

// One unit of a gear's effort, soaked for the standard time, is `factor` standard units. If there's
// no standard time, the soak makes no difference. A saturated gear catches no more, so any time
// after that doesn't count.
pub data Conversion is Json, Row {
  factor: Factor,
  standard_soak_minutes: SoakSetting? = none,
  saturation_minutes: SoakSetting? = none,
}
  where saturation_minutes is none or standard_soak_minutes is not none,
    "saturation_minutes needs standard_soak_minutes"
