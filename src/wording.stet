// What a warning's mail says.
import time
import ./limits { Fraction }
import ./quotas
import ./units { Kg }
import ./warnings { Warning }

pub fn subject(warning: Warning, vessel: Str, season: Str) -> Text {
  "{vessel} has reached {percent(warning.fraction)} of its {quota_name(warning)} for {season}"
}

pub fn body(warning: Warning, vessel: Str, season: Str) -> Text {
  left = warning.limit_kg - warning.landed_kg
  standing = if left < 0 { "{kilograms(-left)} over" } else { "{kilograms(left)} left" }
  """
    {vessel} has landed {kilograms(warning.landed_kg)} of its {quota_name(warning)} of {kilograms(warning.limit_kg)} for {season}.
    That is {standing}, as of {time.date(warning.raised_at)}.

    Keep reporting every haul. A landing that crosses the quota is recorded and flagged.
    """
}

fn quota_name(warning: Warning) -> Text {
  if warning.scope == quotas.overall { "quota" } else { "{warning.scope} quota" }
}

fn percent(fraction: Fraction) -> Text { "{"{fraction * 100}".without_trailing_zeros()}%" }

fn kilograms(weight: Kg) -> Text { "{weight.text().without_trailing_zeros().with_commas()} kg" }
