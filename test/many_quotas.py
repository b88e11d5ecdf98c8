#!/usr/bin/env python3
"""Times the reports of a vessel that has 40 species quotas and 2,000 hauls in a season. Every haul
lands all 40 and a long list of others, and the flags and totals have to be exact."""
import statistics
import time
from concurrent.futures import ThreadPoolExecutor

from service import Vessel, add_season, call, list_all, running

HAULS = 2000
# Every fourth is crossed, each at its own haul.
LIMITS_KG = {f"quota{n:02}": 10_000 if n % 4 else 50 * n for n in range(40)}
CATCH_KG = dict.fromkeys([*LIMITS_KG, *(f"other{n}" for n in range(60))], 1)


def main():
    add_season()
    vessel = Vessel("ann")

    def time_report():
        start = time.monotonic()
        vessel.report(catch_kg=CATCH_KG)
        return time.monotonic() - start

    with ThreadPoolExecutor(4) as pool:
        list(pool.map(lambda _: time_report(), range(HAULS)))

    vessel.set_quotas({None: 1_000_000, **LIMITS_KG})

    seconds = [time_report() for _ in range(9)]
    print("reports took", *(f"{it:.2f}" for it in seconds), "s")
    assert statistics.median(seconds) < 1, seconds

    first = next(list_all("/hauls"))
    call("POST", f"/hauls/{first['id']}/void", {"reason": "mistyped"})
    counted = list(list_all("/hauls?is_void=false"))
    assert len(counted) == HAULS + 8
    for so_far, listed in enumerate(counted, 1):
        over = [species for species, limit_kg in LIMITS_KG.items() if so_far > limit_kg]
        assert listed["over_quota_species"] == over, so_far

    totals = [it["landed_kg"] for it in list_all("/quotas")]
    assert totals == [len(counted) * len(CATCH_KG)] + [len(counted)] * 40
    assert [
        (it["species"], it["landed_kg"], it["has_quota"])
        for it in list_all("/landings?season_id=1")
    ] == [(species, len(counted), species in LIMITS_KG) for species in sorted(CATCH_KG)]


with running():
    main()
