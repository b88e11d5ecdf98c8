#!/usr/bin/env python3
"""Runs the built server while a fleet reports at once, and compares what it publishes with exact
fractions. It does that again once managers have voided some of the hauls. Then it sends the largest
values that a report may have."""
import csv
import datetime
import gzip
import io
import math
import random
from collections import defaultdict
from concurrent.futures import ThreadPoolExecutor
from fractions import Fraction

from service import Vessel, add_season, call, list_all, running, send, wait_until

VESSELS, HAULS_EACH = 12, 200
LIMITS_KG = {None: 100_000, "cod": 20_000, "had": 35_000}  # None is the overall quota.
GEARS = {
    "trawl": {"factor": 2.5},
    "gillnet": {"factor": 0.0007, "standard_soak_minutes": 700},
    "pot": {"factor": 0.03, "standard_soak_minutes": 1440, "saturation_minutes": 2880},
}


def download(query=""):
    reply = send("GET", f"/catch-rates{query}", headers={"accept-encoding": "gzip"})
    assert reply.headers["content-encoding"] == "gzip"
    text = gzip.decompress(reply.read())
    assert text == send("GET", f"/catch-rates{query}").read()
    return list(csv.DictReader(io.StringIO(text.decode())))


def random_haul(rng):
    caught = rng.sample(["cod", "had", "ple", "cre"], rng.randrange(4))
    return {
        "hauled_on": str(datetime.date(2024, 1, 1) + datetime.timedelta(rng.randrange(366))),
        "area": rng.choice(["4a", "4b", "6a", "7.d", "7-d"]),
        "gear": rng.choice([*GEARS, "seine"]),
        "effort": 0 if rng.random() < 0.1 else rng.randrange(1, 500_000) / 1000,
        "soak_minutes": 0 if rng.random() < 0.1 else rng.randrange(5000),
        "catch_kg": {species: rng.randrange(900_000) / 1000 for species in caught},
    }


def exact(number):
    return Fraction(str(number))


def standard_effort(haul):
    gear = GEARS[haul["gear"]]
    effort = exact(haul["effort"]) * exact(gear["factor"])
    if "standard_soak_minutes" in gear:
        soak = min(haul["soak_minutes"], gear.get("saturation_minutes", math.inf))
        effort *= Fraction(soak, gear["standard_soak_minutes"])
    return Fraction(math.ceil(effort * 10**9), 10**9)


def check_rates(hauls):
    cells = defaultdict(list)
    for haul in hauls:
        day = datetime.date.fromisoformat(haul["hauled_on"])
        cells[str(day - datetime.timedelta(day.weekday())), haul["area"]].append(haul)

    rows = iter(download())
    for (week, area), cell in sorted(cells.items()):
        left_out = [haul for haul in cell if haul["gear"] not in GEARS]
        counted = [haul for haul in cell if haul["gear"] in GEARS and standard_effort(haul) > 0]
        if not counted and not left_out:
            continue
        effort = sum(map(standard_effort, counted))
        for species in sorted({name for haul in counted for name in haul["catch_kg"]}) or [""]:
            row = next(rows)
            assert (row["week"], row["area"], row["species"]) == (week, area, species), row
            assert Fraction(row["standard_effort"]) == effort, row
            assert int(row["hauls"]) == len(counted), row
            assert int(row["hauls_without_factor"]) == len(left_out), row
            if species:
                kg = sum(exact(haul["catch_kg"].get(species, 0)) for haul in counted)
                assert Fraction(row["catch_kg"]) == kg, row
                assert math.isclose(float(row["kg_per_standard_unit"]), kg / effort, rel_tol=1e-14)

    assert next(rows, None) is None
    listed = list(list_all("/hauls-without-factor"))
    assert len(listed) == sum(haul["gear"] not in GEARS for haul in hauls)


def check_quotas(reports, voided=()):
    hauls = list(list_all("/hauls"))
    assert len(hauls) == len(reports)
    landed = defaultdict(Fraction)
    for haul in hauls:
        assert ("voided" in haul) == (haul["id"] in voided), haul
        catch = {} if haul["id"] in voided else haul["catch_kg"]
        over = []
        for species, limit_kg in LIMITS_KG.items():
            kg = catch.get(species, 0) if species else sum(catch.values())
            landed[haul["vessel_id"], species] += kg
            if kg > 0 and landed[haul["vessel_id"], species] > limit_kg:
                over.append(species)
        assert haul["is_over_quota"] == bool(over), haul
        assert haul["over_quota_species"] == [species for species in over if species], haul

    quotas = list_all("/quotas")
    assert {(it["vessel_id"], it.get("species")): it["landed_kg"] for it in quotas} == landed
    return landed


def check_warnings(landed):
    due = sorted(
        (vessel, species or "", fraction)
        for (vessel, species), kg in landed.items()
        for fraction in [Fraction(4, 5), 1]
        if kg >= fraction * LIMITS_KG[species]
    )
    raised = [(it["vessel_id"], it.get("species", ""), it["fraction"]) for it in list_all("/warnings")]
    assert due and due == sorted(raised)
    wait_until(lambda: all(it["delivery"] == "sent" for it in list_all("/warnings")))


def check_largest(vessel):
    call("PUT", "/gears/huge", {"factor": 1_000_000, "standard_soak_minutes": 1})
    catch = {f"{n:x}": 1 for n in range(7500)}  # nearly 64 KiB
    catch["0"] = 10_000_000 - 7499
    vessel.set_quotas({"0": 10**9})
    haul = {"hauled_on": "2024-06-03", "area": "z" * 40, "gear": "huge", "catch_kg": catch}
    for _ in range(200):
        last = vessel.report(**haul, effort=1_000_000, soak_minutes=527_040)

    assert last["over_quota_species"] == ["0"]
    landings = call("GET", "/landings?season_id=1", token=vessel.token)["items"]
    assert (landings[0]["landed_kg"], landings[0]["has_quota"]) == (200 * catch["0"], True)
    rows = download(f"?area={haul['area']}")
    assert len(rows) == 7500 and rows[0]["catch_kg"] == f"{200 * catch['0']}.000"
    assert rows[0]["standard_effort"] == str(200 * 527_040 * 10**12)
    assert len(list(list_all("/hauls"))) == VESSELS * HAULS_EACH + 200

    voided = call("POST", f"/hauls/{last['id']}/void", {"reason": "\U0001f41f" * 200})
    assert voided["catch_kg"] == catch and voided["voided"]["reason"] == "\U0001f41f" * 200
    assert download(f"?area={haul['area']}")[0]["catch_kg"] == f"{199 * catch['0']}.000"


def main():
    for code, conversion in GEARS.items():
        call("PUT", f"/gears/{code}", conversion)
    add_season()
    vessels = [Vessel(f"boat{n}") for n in range(VESSELS)]
    for vessel in vessels:
        vessel.set_quotas(LIMITS_KG)

    rng = random.Random(1)
    reports = [(random_haul(rng), vessel.token) for vessel in vessels for _ in range(HAULS_EACH)]
    rng.shuffle(reports)
    with ThreadPoolExecutor(16) as pool:
        ids = list(pool.map(lambda report: call("POST", "/hauls", *report)["id"], reports))

    check_rates([haul for haul, _ in reports])
    landed = check_quotas(reports)
    check_warnings(landed)

    voided = rng.sample(ids, len(ids) // 5)
    with ThreadPoolExecutor(16) as pool:
        list(pool.map(lambda id: call("POST", f"/hauls/{id}/void", {"reason": "mistyped"}), voided))

    check_rates([haul for id, (haul, _) in zip(ids, reports) if id not in voided])
    check_quotas(reports, voided)
    check_warnings(landed)
    check_largest(vessels[0])


with running():
    main()
