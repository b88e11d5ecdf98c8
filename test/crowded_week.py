#!/usr/bin/env python3
"""A skipper chooses the areas and species in a report, and a haul is never removed. So the table has
to download in full whatever has been reported. Each of these weeks has more rows than the server has
memory for, so a download can't pass by holding a whole week or a whole area."""
import gzip
import random
from collections import Counter
from service import Vessel, call, running, send

MEMORY, HAULS, SPECIES_EACH = "64M", 200, 5000


def check_week(vessel, monday, hauls):
    """Each haul is an area and its species, and catches 1 kg of each with one unit of effort."""
    for area, species in hauls:
        vessel.report(hauled_on=monday, area=area, soak_minutes=60, catch_kg=dict.fromkeys(species, 1))

    efforts = Counter(area for area, _ in hauls)
    catches = Counter(f"{area},{name}" for area, species in hauls for name in species)
    reply = send("GET", f"/catch-rates?from={monday}&to={monday}", headers={"accept-encoding": "gzip"})
    rows = gzip.decompress(reply.read()).decode().splitlines()[1:]
    assert len(rows) == len(catches)
    for row, key in zip(rows, sorted(catches)):
        week, area, name, kg, effort, rate, counted, left_out = row.split(",")
        assert (week, f"{area},{name}", kg, left_out) == (monday, key, f"{catches[key]}.000", "0"), row
        assert int(effort) == int(counted) == efforts[area], row
        assert float(rate) == catches[key] / efforts[area], row


def draw_hauls(rng, areas, species):
    return [
        (f"{rng.randrange(areas):x}", [f"{n:x}" for n in rng.sample(range(species), SPECIES_EACH)])
        for _ in range(HAULS)
    ]


with running(STET_MEMORY=MEMORY):
    call("PUT", "/gears/trawl", {"factor": 1})
    vessel, rng = Vessel("ann"), random.Random(1)

    # Each haul's species sort before all of the earlier ones.
    descending = [
        ("4a", [f"{haul:03}-{n:x}" for n in range(SPECIES_EACH)]) for haul in reversed(range(HAULS))
    ]
    check_week(vessel, "2024-01-01", descending)
    check_week(vessel, "2024-01-08", draw_hauls(rng, areas=3, species=2_000_000))
    check_week(vessel, "2024-01-15", draw_hauls(rng, areas=10_000, species=SPECIES_EACH))
