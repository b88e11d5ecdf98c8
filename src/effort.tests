const trawl = Conversion { factor: 2.5 }
const pot = Conversion { factor: 0.1, standard_soak_minutes: 1440, saturation_minutes: 2880 }

fn whole(units: Int) -> i128 { i128(units) * billionths_per_unit }

test "the soak makes no difference to a gear with no standard soak" {
  expect trawl.standardize(4, each(0, 60, 100_000)) == whole(10)
}

test "effort grows with the soak until the gear is saturated" {
  expect pot.standardize(100, 0) == 0
  expect pot.standardize(100, 720) == whole(5)
  expect pot.standardize(100, 1440) == whole(10)
  expect pot.standardize(100, each(2880, 2881, 527_040)) == whole(20)
}

test "the least effort still counts, and the greatest is exact" {
  least = Conversion { factor: 0.000001, standard_soak_minutes: 527_040 }
  expect least.standardize(0.001, 1) == 1

  greatest = Conversion { factor: 1_000_000, standard_soak_minutes: 1 }
  expect greatest.standardize(1_000_000, 527_040) == whole(527_040_000_000_000_000)
}

test "a longer soak is never less effort" (
  gear: Conversion,
  effort: Effort,
  a: Minutes,
  b: Minutes,
) {
  expect gear.standardize(effort, min(a, b)) <= gear.standardize(effort, max(a, b))
}

expect in_units(0) == "0" and in_units(1) == "0.000000001"
expect in_units(whole(100)) == "100" and in_units(12_500_000_000) == "12.5"
