fn tally_of(hauls: [Haul]) -> Tally {
  var conversions = Map<Code, Conversion>(), tally = Tally()
  conversions["trawl"] = Conversion { factor: 2 }
  conversions["pot"] = Conversion { factor: 0.1, standard_soak_minutes: 1440 }
  for haul in hauls { tally.add(haul, conversions) }
  tally
}

fn haul(
  gear: Code,
  effort: Effort,
  soak_minutes: Minutes,
  species: Code,
  kg: units.Weight,
) -> Haul {
  var catch_kg = Catch()
  catch_kg[species] = kg
  Haul { gear, effort, soak_minutes, catch_kg }
}

test "a rate is the total catch over the total standard effort, and not a mean of rates" {
  tally = tally_of([haul("trawl", 1, 60, "cod", 100), haul("pot", 40, 2880, "cod", 20)])
  expect tally.hauls == 2 and tally.rate("cod") == 12.0
}

test "a haul that caught none of a species lowers its rate" {
  tally = tally_of([haul("trawl", 1, 60, "cod", 100), haul("trawl", 4, 60, "had", 5)])
  expect tally.rate("cod") == 10.0 and tally.rate("had") == 0.5 and tally.rate("ple") == 0.0
}

test "a haul with no factor, no effort or no soak leaves the rate alone" {
  left_out = each(
    haul("seine", 1, 60, "cod", 999),
    haul("trawl", 0, 60, "cod", 999),
    haul("pot", 40, 0, "cod", 999),
  )

  expect tally_of([left_out]).rate("cod") is none
  expect tally_of([haul("trawl", 1, 60, "cod", 100), left_out]).rate("cod") == 50.0
}

fn rate_of(kg: Kg, standard: StandardEffort) -> F64? {
  require kg >= 0, standard > 0

  var catch_kg = Map<Code, Kg>()
  catch_kg["cod"] = kg
  Tally { hauls: 1, effort: standard, catch_kg }.rate("cod")
}

test "the least and the greatest totals have a rate" {
  expect rate_of(9_223_372_036_854_775.807, 1) == 9.223372036854776e24
  expect rate_of(0.001, i128.max_value()) == 5.8774717541114375e-33
  expect rate_of(0, 1) == 0.0
}
