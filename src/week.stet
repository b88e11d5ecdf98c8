// Tallies a week's hauls by area, in bounded memory. Skippers choose the areas and the species, so
// nothing limits how many rows a week has. One with too many is tallied in parts, and its hauls are
// read again for each.
import ./effort { Conversion }
import ./tally { Haul, Tally }
import ./units { Code }

// An area and a species, in the table's order. An area begins at the empty species.
type Place = (Text, Text)

// With fewer, half of a part might not get past its start.
pub type MaxPlaces = Int where it >= 4

// The tallies of the places from `start` up to `end`, which moves back whenever they're too many.
// Each has the effort of its whole area, even if some of that area's species are in another part.
type Part { start: Place, end: Place? = none, areas: Map<Code, Tally> = Map(), places: Int = 0 }

fn Part.is_before_end(self, area: Str, species: Str) -> Bool {
  end = @end else return true
  (area, species) < (end.0[..], end.1[..])
}

fn Part.has(self, area: Str, species: Str) -> Bool {
  (@start.0[..], @start.1[..]) <= (area, species) and @is_before_end(area, species)
}

fn Part.add(edit self, area: Code, take haul: Haul, conversions: Map<Code, Conversion>) {
  if area < @start.0 or not @is_before_end(area, "") { return }
  haul.catch_kg.retain((species, _) => @has(area, species))

  if not @areas.has(area) { @places += 1 }
  edit total = @areas.get_or_insert(area, Tally())
  species_before = total.catch_kg.size
  total.add(haul, conversions)
  @places += total.catch_kg.size - species_before
}

fn Part.middle(self) -> Place {
  var places = List<(Str, Str)>()
  for area, total in @areas {
    places.push((area, ""))
    for species, _ in total.catch_kg { places.push((area, species)) }
  }

  places.sort()
  (area, species) = places[@places / 2]
  (Text(area), Text(species))
}

// Leaves the second half for a later part.
fn Part.halve(edit self) {
  (last_area, species) = @middle()
  @areas.retain((area, _) => (area[..], "") < (last_area[..], species[..]))
  for area, edit total in @areas {
    if area == last_area { total.keep_species_before(species) }
  }

  @end = (last_area, species)
  @places /= 2
}

// Calls `show` with each area's tally, in order. An area that spans parts is shown once for each,
// with the next of its species. `read_hauls` has to pass on all of the week's hauls at each call.
pub fn each_area<E>(
  conversions: Map<Code, Conversion>,
  max_places: MaxPlaces,
  read_hauls: fn(fn(Code, take Haul)) fails E,
  show: fn(Code, Tally) fails E,
) fails E {
  var next: Place? = ("", ""), last_shown = ""
  while next.take() is some(start) {
    var part = Part { start }
    read_hauls((area, haul) => {
      part.add(area, haul, conversions)
      while part.places > max_places { part.halve() }
    })

    for area in part.areas.keys().sorted() {
      // If it has species in another part, it mustn't be shown as having caught nothing. That can
      // be an earlier part, since the rest may have been voided between two reads.
      total = part.areas[area]
      is_in_other_part = area == last_shown or (part.end is some(end) and end.0 == area)
      if total.catch_kg.is_empty() and is_in_other_part { continue }
      show(area, total)
      last_shown = area
    }

    next = part.end
  }
}
