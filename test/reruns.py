#!/usr/bin/env python3
"""Runs seasons again at a higher search limit, as README.md advises, and checks that a manager could
have acted on the first report."""

from forests import plain_season
from program import run


def firm_grants(report):
    return [grant for grant in report["grants"] if not grant["waits_on"]]


# Few seasons leave a proposal undecided at the default limit, and these two do. In each, a rerun
# once took plots from a firm grant, and gave them to another proposal for overlapping years.
for seed in [817, 2589]:
    first, _ = run(plain_season(seed))
    rerun, _ = run(plain_season(seed), "--search-limit", "200000000")
    moved = [grant["study"] for grant in firm_grants(first) if grant not in rerun["grants"]]
    assert not moved, f"season {seed} doesn't keep {moved}"
