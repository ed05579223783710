#!/usr/bin/env python3
"""Checks that a small grant treats only disturbed ground, where scattered plots of it would do. It
prints how often the search gives up, which README.md gives."""

import random

from forests import TREATMENT_NAMES, grid, plain_season, proposal
from program import run
from reach import Map

SIDE = 15
forest = Map(grid(SIDE))
names = list(forest.plots)


def undisturbed_plots_treated(disturbed, sets):
    request = grid(SIDE)
    for plot in request["plots"]:
        if plot["name"] in disturbed:
            plot["disturbed"] = True
    report, _ = run(request | {"proposals": [proposal(sets)]})
    return report["grants"][0]["undisturbed_plots_treated"]


# With these seeds, the search once gave up too soon, and treated undisturbed ground.
for seed in [3, 18, 27]:
    disturbed = random.Random(seed).sample(names, 18)
    assert undisturbed_plots_treated(disturbed, sets=5) == 0, f"seed {seed}"


def random_grant(rng, sets):
    """Returns the treated plots of a whole grant. A comparison plot's treatment is None."""

    def reaches(one, other):
        treatment, plot = one
        return treatment is not None and other[1] in forest.reach(plot, treatment)

    def interfere(one, other):
        return one[1] == other[1] or (one[0] != other[0] and (reaches(one, other) or reaches(other, one)))

    chosen = []
    for treatment in [*TREATMENT_NAMES, None] * sets:
        free = [plot for plot in names if not any(interfere((treatment, plot), other) for other in chosen)]
        if not free:
            return random_grant(rng, sets)
        chosen.append((treatment, rng.choice(free)))
    return [plot for treatment, plot in chosen if treatment]


# Each forest hides a grant on disturbed ground, among a few more disturbed plots that may mislead.
missed = []
for seed in range(300):
    rng = random.Random(seed)
    sets = rng.randint(3, 5)
    disturbed = random_grant(rng, sets) + rng.sample(names, rng.randint(0, 5))
    if undisturbed_plots_treated(disturbed, sets) > 0:
        missed.append(seed)
assert not missed, f"{len(missed)} grants treat undisturbed ground that they don't need: {missed}"

reports, times = zip(*(run(plain_season(seed)) for seed in range(30)))
grants = [grant for report in reports for grant in report["grants"]]
in_doubt = [grant for grant in grants if not grant["is_least_disturbing"]]
treating = [grant for grant in in_doubt if grant["undisturbed_plots_treated"] > 0]
print(f"{len(in_doubt)} of {len(grants)} grants are in doubt, and {len(treating)} of those treat undisturbed ground")
print(f"{sum(times) / len(times):.1f} s a season, and at most {max(times):.1f} s")
assert 0 < len(in_doubt) < len(grants) / 5 and max(times) < 10
