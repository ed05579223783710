#!/usr/bin/env python3
"""Checks that a small grant treats only disturbed ground, where scattered plots of it would do."""

import random

from grids import grid, proposal
from seasons import run


def undisturbed_plots_treated(request, disturbed, sets):
    for plot in disturbed:
        plot["disturbed"] = True
    report, _ = run(request | {"proposals": [proposal(sets)]})
    return report["grants"][0]["undisturbed_plots_treated"]


for seed in [3, 18, 27]:
    request = grid(15)
    disturbed = random.Random(seed).sample(request["plots"], 18)
    assert undisturbed_plots_treated(request, disturbed, sets=5) == 0, f"seed {seed}"
