// What a quota means for a season's landings.
import ./units { Kg, Weight }

pub type Limit = Kg where 0 <= it <= 1_000_000_000_000

// Says which of the landings, in the order they were reported, are flagged. Those are the one that
// crosses the limit, and each later one that lands anything. Reaching the limit isn't crossing it.
pub fn flags(limit: Limit, landings: [Weight]) -> List<Bool> {
  claim result.size == landings.size
  claim every at in 0..landings.size {
    result[at] == (landings[at] > 0 and landings[..at].sum() + landings[at] > limit)
  }

  // No overrun goes unflagged, and nobody who kept to their quota is flagged.
  claim result.has(true) == (landings.sum() > limit)

  var flagged = List<Bool>(), landed: Kg = 0
  for weight in landings {
    landed += weight
    flagged.push(weight > 0 and landed > limit)
  }

  flagged
}
