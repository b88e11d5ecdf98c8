// What a quota means for a season's landings.
import ./units { Kg, Weight }

pub type Limit = Kg where 0 <= it <= 1_000_000_000_000

// The share of a limit at which a vessel is warned.
pub type Fraction = Decimal(3) where 0 < it <= 1

// Says whether a landing is flagged, given the total of those that were reported before it.
pub fn is_over(limit: Limit, before: Kg, weight: Weight) -> Bool {
  claim result == (weight > 0 and before + weight > limit)

  weight > 0 and before > limit - weight
}

// Says which of the landings, in the order they were reported, are flagged. Those are the one that
// crosses the limit, and each later one that lands anything. Reaching the limit isn't crossing it.
pub fn flags(limit: Limit, landings: [Weight]) -> List<Bool> {
  claim result.size == landings.size
  claim every at in 0..landings.size {
    result[at] == (landings[at] > 0 and landings[..at].sum() + landings[at] > limit)
  }

  // No overrun goes unflagged, and nobody who kept to their quota is flagged.
  claim result.has(true) == (landings.sum() > limit)

  var flagged = List<Bool>(), landed: Kg = 0
  for weight in landings {
    flagged.push(is_over(limit, landed, weight))
    landed += weight
  }

  flagged
}

// Returns the thresholds that the landings have reached, apart from those already warned of. A
// vessel that has landed nothing has reached none, even of a limit of 0.
pub fn due_warnings(
  limit: Limit,
  landed: Kg,
  thresholds: [Fraction],
  warned: [Fraction],
) -> List<Fraction> {
  claim every fraction: Fraction {
    result.has(fraction)
      == (thresholds.has(fraction)
        and not warned.has(fraction)
        and landed > 0
        and landed.units * 1000 >= limit.units * fraction.units)
  }

  // Nobody is warned twice, even if a threshold is listed twice.
  claim every fraction in result { result.count(other => other == fraction) == 1 }

  // Nobody is warned who has landed nothing, whatever their quota is.
  claim if landed <= 0 { result.is_empty() }

  // Nobody uses up a quota without every one of its warnings.
  claim if landed > 0 and landed >= limit {
    every fraction in thresholds { warned.has(fraction) or result.has(fraction) }
  }

  var due = List<Fraction>()
  for fraction in thresholds {
    is_reached = landed > 0 and i128(landed.units) * 1000 >= i128(limit.units) * fraction.units
    if is_reached and not warned.has(fraction) { due.push_unique(fraction) }
  }

  due
}
