#!/usr/bin/env python3
"""Extends a season over 1,000 hauls that each count in 41 quotas, which takes seconds, while the
fleet goes on reporting on the extra days. All of it has to be accepted and counted exactly."""
import threading
import time
from collections import Counter
from concurrent.futures import ThreadPoolExecutor

from service import SEASON, Vessel, add_season, call, list_all, running

VESSELS, HAULS_EACH = 10, 100
# Every vessel crosses the first.
LIMITS_KG = {f"quota{n:02}": 10_000 if n else 60 for n in range(40)}
CATCH_KG = dict.fromkeys(LIMITS_KG, 1)


def extend_during_reports(vessels):
    done = threading.Event()

    def keep_reporting(vessel):
        while not done.wait(0.2):
            vessel.report(catch_kg=CATCH_KG)

    with ThreadPoolExecutor(len(vessels)) as pool:
        skippers = pool.map(keep_reporting, vessels)
        start = time.monotonic()
        try:
            call("PUT", "/seasons/1", {**SEASON, "last_day": "2024-06-07"})
        finally:
            done.set()
        print(f"the change took {time.monotonic() - start:.1f} s")
        list(skippers)


def main():
    add_season(last_day="2024-05-31")
    vessels = [Vessel(f"boat{n}") for n in range(VESSELS)]
    for vessel in vessels:
        vessel.set_quotas({None: 1_000_000, **LIMITS_KG})
    for vessel in vessels * HAULS_EACH:
        vessel.report(catch_kg=CATCH_KG)
    extend_during_reports(vessels[:3])

    hauls = Counter()
    for haul in list_all("/hauls"):
        hauls[haul["vessel_id"]] += 1
        over = [species for species, kg in LIMITS_KG.items() if hauls[haul["vessel_id"]] > kg]
        assert haul["over_quota_species"] == over, haul

    assert hauls.total() > VESSELS * HAULS_EACH
    totals = [it["landed_kg"] for it in list_all("/quotas")]
    assert totals == [kg for _, n in sorted(hauls.items()) for kg in [n * 40] + [n] * 40]
    assert len(list(list_all("/warnings"))) == 2 * VESSELS


with running():
    main()
