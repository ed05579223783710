#!/usr/bin/env python3
"""Runs seasons again at a higher search limit, as README.md advises, and checks that a manager could
have acted on the first report."""

from seasons import plain_season, run


def firm_grants(report):
    return [grant for grant in report["grants"] if not grant["waits_on"]]


for seed in [817, 2589]:
    first, _ = run(plain_season(seed))
    rerun, _ = run(plain_season(seed), "--search-limit", "200000000")
    moved = [grant["study"] for grant in firm_grants(first) if grant not in rerun["grants"]]
    assert not moved, f"season {seed} doesn't keep {moved}"
