#!/usr/bin/env python3
"""Checks that a small grant treats only disturbed ground, where scattered plots of it would do. It
prints how often the search gives up, which README.md gives."""

import random

from grids import grid, proposal
from seasons import TREATMENTS, distance, plain_season, run


def undisturbed_plots_treated(request, disturbed, sets):
    for plot in disturbed:
        plot["disturbed"] = True
    report, _ = run(request | {"proposals": [proposal(sets)]})
    return report["grants"][0]["undisturbed_plots_treated"]


for seed in [3, 18, 27]:
    request = grid(15)
    disturbed = random.Random(seed).sample(request["plots"], 18)
    assert undisturbed_plots_treated(request, disturbed, sets=5) == 0, f"seed {seed}"


def reaches(treatment, source, target):
    a, b = source["bounds"], target["bounds"]
    is_downhill = a["west"] == b["west"] and a["south"] > b["south"]
    limits, apart = TREATMENTS[treatment], distance(source, target)
    return apart <= limits["buffer_m"] or (is_downhill and apart <= limits["downhill_m"])


def random_grant(rng, plots, sets):
    """Returns the treated plots of a whole grant. A comparison plot's treatment is None."""

    def interfere(one, other):
        return one[1] is other[1] or (
            one[0] != other[0] and any(a[0] and reaches(*a, b[1]) for a, b in [(one, other), (other, one)])
        )

    chosen = []
    for treatment in [*TREATMENTS, None] * sets:
        free = [plot for plot in plots if not any(interfere((treatment, plot), other) for other in chosen)]
        if not free:
            return random_grant(rng, plots, sets)
        chosen.append((treatment, rng.choice(free)))
    return [plot for treatment, plot in chosen if treatment]


# Each forest hides a grant on disturbed ground, among a few more disturbed plots that may mislead.
missed = []
for seed in range(300):
    rng, request = random.Random(seed), grid(15)
    sets = rng.randint(3, 5)
    disturbed = random_grant(rng, request["plots"], sets) + rng.sample(request["plots"], rng.randint(0, 5))
    if undisturbed_plots_treated(request, disturbed, sets) > 0:
        missed.append(seed)
assert not missed, f"{len(missed)} grants treat undisturbed ground that they don't need: {missed}"

reports, times = zip(*(run(plain_season(seed)) for seed in range(30)))
grants = [grant for report in reports for grant in report["grants"]]
in_doubt = [grant for grant in grants if not grant["is_least_disturbing"]]
treating = [grant for grant in in_doubt if grant["undisturbed_plots_treated"] > 0]
print(f"{len(in_doubt)} of {len(grants)} grants are in doubt, and {len(treating)} of those treat undisturbed ground")
print(f"{sum(times) / len(times):.1f} s a season, and at most {max(times):.1f} s")
assert 0 < len(in_doubt) < len(grants) / 5 and max(times) < 10
