#!/usr/bin/env python3
"""A skipper chooses the areas and species in a report, and a haul is never removed. So the table has
to download in full whatever has been reported."""
import gzip
from service import call, running, send


def add_skipper():
    vessel = call("POST", "/vessels", {"name": "Annie", "skipper_email": "ann@example.com"})["id"]
    account = call("POST", "/accounts", {"name": "Ann", "role": "skipper", "vessel_id": vessel})
    return call("POST", f"/accounts/{account['id']}/token")["token"]


def check_week(token, monday, hauls):
    """Each haul is an area and its species, and catches 1 kg of each with one unit of effort."""
    for area, species in hauls:
        haul = {"hauled_on": monday, "area": area, "gear": "trawl", "effort": 1, "soak_minutes": 60}
        call("POST", "/hauls", {**haul, "catch_kg": dict.fromkeys(species, 1)}, token)

    reply = send("GET", f"/catch-rates?from={monday}&to={monday}", headers={"accept-encoding": "gzip"})
    rows = gzip.decompress(reply.read()).splitlines()[1:]
    assert len(rows) == len({(area, name) for area, species in hauls for name in species})


with running():
    call("PUT", "/gears/trawl", {"factor": 1})
    token = add_skipper()
    new_species = [("4a", [f"{haul * 5000 + n:x}" for n in range(5000)]) for haul in range(200)]
    check_week(token, "2024-01-01", new_species)
