type Letter = a | b | c | d | e
type Gear = trawl | seine
type Small = Int where 0 <= it <= 2

// A seine has no factor.
data Drawn { area: Letter, gear: Gear, effort: Small, catches: List<(Letter, Small)> }

fn code(name: Str) -> Code { Code.of(Text(name)) else panic("it's a code") }

fn Drawn.haul(self) -> Haul {
  var catch_kg = units.Catch()
  for (species, kg) in @catches { catch_kg[code(species.name)] = units.Kg(kg) }
  Haul { gear: code(@gear.name), effort: effort.Effort(@effort), soak_minutes: 60, catch_kg }
}

fn trawl_only() -> Map<Code, Conversion> {
  var conversions = Map<Code, Conversion>()
  conversions["trawl"] = Conversion { factor: 2 }
  conversions
}

// All that the table could say of it.
fn rows(area: Code, total: Tally) -> List<Text> {
  whole = "{area} {total.hauls} {total.effort} {total.hauls_without_factor}"
  if total.catch_kg.is_empty() { return [whole] }
  total.catch_kg.keys().sorted().map(species => "{whole} {species} {total.catch_kg[species]}")
}

type FewPlaces = MaxPlaces where it <= 12

test "a week has the same rows however it's cut into parts" (hauls: List<Drawn>, most: FewPlaces) {
  var whole = Map<Code, Tally>()
  for drawn in hauls {
    whole.get_or_insert(code(drawn.area.name), Tally()).add(drawn.haul(), trawl_only())
  }

  // The database may return them in another order each time.
  var shown = List<Text>(), stored = copy hauls
  each_area(
    trawl_only(),
    most,
    add => {
      stored.reverse()
      for drawn in stored { add(code(drawn.area.name), drawn.haul()) }
    },
    (area, total) => shown.append(rows(area, total)),
  )

  expect shown == whole.keys().sorted().flat_map(area => rows(area, whole[area]))
}

// A void between two reads can take away the species that an area had left to show.
test "an area is shown to have caught nothing only if it has no other row, whatever is voided" (
  kept: List<Drawn>,
  voided: List<Drawn>,
  reads_before_void: Small,
  most: FewPlaces,
) {
  var shown = Map<Code, List<Bool>>(), reads = 0
  each_area(
    trawl_only(),
    most,
    add => {
      for drawn in kept { add(code(drawn.area.name), drawn.haul()) }
      if reads <= reads_before_void {
        for drawn in voided { add(code(drawn.area.name), drawn.haul()) }
      }

      reads += 1
    },
    (area, total) => shown.get_or_insert(area, []).push(total.catch_kg.is_empty()),
  )

  for _, caught_nothing in shown {
    expect caught_nothing == [true] or not caught_nothing.has(true)
  }

  for drawn in kept { expect shown.has(code(drawn.area.name)) }
}
