// Publishes catch per standard unit by area and week, as CSV. Rates are worked out from the hauls
// at each download, so a factor that's set or corrected later applies to earlier hauls too.
import csv
import json { Json }
import sql { Row }
import time { Date }
import server/compression
import server/db { Page }
import server/http
import ./access { Hauls }
import ./callers { Analyst }
import ./effort { Effort }
import ./gears
import ./paging { Paging }
import ./routes { Verbs }
import ./sign_in { Identity }
import ./tally { Haul, Tally }
import ./units { Catch, Code, Day, Minutes }
import ./week

pub fn add_routes(edit router: http.Router<Identity>) {
  // It may sort `max_places` rows between one read or write and the next.
  router.with(http.Options { cpu: 2s }, group => group.stream("GET /catch-rates", download_rates))
  router.read("GET /hauls-without-factor", list_without_factor)
}

// `from` and `to` each stand for their whole week, so that no rate covers part of one.
data Filter is http.Query { from: Day? = none, to: Day? = none, area: Code? = none }

fn chosen_hauls(analyst: Analyst, filter: Filter) -> sql.Rows<Hauls> {
  var rows = access.hauls_for_rates(analyst)
  if filter.from is some(day) { rows = rows.where("hauled_on >= {day.monday()}") }
  if filter.to is some(day) { rows = rows.where("hauled_on < {day.monday()}::date + 7") }
  if filter.area is some(area) { rows = rows.where("area = {area}") }
  rows
}

const columns: List<Text> = [
  "week", "area", "species", "catch_kg", "standard_effort", "kg_per_standard_unit", "hauls",
  "hauls_without_factor",
]

// How many areas and species a download holds at once. A real fleet's week has far fewer.
const max_places = 200_000

// It reads a week at a time, and holds no connection while a slow client reads. The factors are
// read once, so that the whole table is in one unit.
fn download_rates(analyst: Analyst, edit out: http.Stream, request: http.Request, filter: Filter) {
  hauls = chosen_hauls(analyst, filter)
  conversions = gears.conversions()

  // The table has no secret for its compressed length to give away.
  compression.send_gzipped(request, edit out, http.download("catch-rates.csv", []), add => {
    var writer = csv.Writer.for_programs(',')
    writer.write_row(columns)
    add(writer.take_text())

    var next = db.one<Date>("select hauled_on from {hauls} order by hauled_on limit 1")
    while next is some(day) {
      monday = day.monday()
      week.each_area(
        conversions,
        max_places,
        count => read_week(hauls, monday, count),
        (area, total) => each_row(monday, area, total, cells => {
          writer.write_row(cells)
          add(writer.take_text())
        }),
      )

      next = db.one<Date>("""
        select hauled_on from {hauls} where hauled_on >= {monday}::date + 7
        order by hauled_on limit 1
        """)
    }
  })
}

data HaulRow is Row {
  area: Code,
  gear: Code,
  effort: Effort,
  soak_minutes: Minutes,
  catch_kg: json.AsText<Catch>,
}

fn read_week(hauls: sql.Rows<Hauls>, monday: Date, add: fn(Code, take Haul)) {
  db.each_batch<HaulRow>(
    """
      select area, gear, effort, soak_minutes, catch_kg from {hauls}
      where hauled_on >= {monday} and hauled_on < {monday}::date + 7
      """,
    batch => {
      for found in take batch {
        HaulRow { area, gear, effort: amount, soak_minutes, catch_kg } = take found
        add(area, Haul { gear, effort: amount, soak_minutes, catch_kg: catch_kg.value })
      }
    },
  )
}

// A row for each species. If there's none, one row with no species still shows the effort that
// caught nothing, and the hauls that were left out.
fn each_row<E>(monday: Date, area: Code, total: Tally, write: fn([Text]) fails E) fails E {
  standard_effort = effort.in_units(total.effort)
  if total.catch_kg.is_empty() and (total.hauls > 0 or total.hauls_without_factor > 0) {
    write([
      "{monday}",
      area,
      "",
      "",
      standard_effort,
      "",
      "{total.hauls}",
      "{total.hauls_without_factor}",
    ])
  }

  for species in total.catch_kg.keys().sorted() {
    rate = total.rate(species) else panic("a tally that has a catch has effort")
    write([
      "{monday}",
      area,
      species,
      "{total.catch_kg[species]}",
      standard_effort,
      "{rate}",
      "{total.hauls}",
      "{total.hauls_without_factor}",
    ])
  }
}

data LeftOut is Json, Row { id: Int, hauled_on: Date, area: Code, gear: Code }

// The hauls that the table's last column counts, for the same filter.
fn list_without_factor(analyst: Analyst, filter: Filter, paging: Paging) -> Page<LeftOut> {
  rows = chosen_hauls(analyst, filter)
    .where("not exists (select 1 from {access.gears()} known where known.code = haul.gear)")
  db.page<LeftOut>(rows, "id", paging.page())
}
