#!/usr/bin/env python3
"""Times the refusal of one large proposal, on a forest that's crowded with experiments."""

import random

from forests import grid, proposal
from program import run


def crowded(side, experiment_count, wanted, seed=0):
    request = grid(side)
    held = random.Random(seed).sample(request["plots"], 2 * experiment_count)
    experiments = [
        {
            "name": f"experiment {n}",
            "years": {"first": 2020, "last": 2035},
            "treated": [{"plot": held[2 * n]["name"], "treatment": "burn"}],
            "controls": [held[2 * n + 1]["name"]],
        }
        for n in range(experiment_count)
    ]
    return request | {"experiments": experiments, "proposals": [wanted]}


def timely_refusal(request, most_seconds):
    report, seconds = run(request)
    [refusal] = report["refusals"]
    print(
        f"{len(request['plots'])} plots, {len(request['experiments'])} experiments, {refusal['study']}:",
        f"{seconds:.1f} s, and would fit without {len(refusal['would_fit_without'])}",
    )
    assert refusal["reason"] == "blocked" and seconds < most_seconds
    return refusal


STRICT = {"independent": True, "set_within_m": 500}

refusal = timely_refusal(crowded(50, 300, proposal(30) | STRICT), most_seconds=10)
assert len(refusal["blocked_by"]) == 300 and len(refusal["would_fit_without"]) <= 126

refusal = timely_refusal(crowded(70, 600, proposal(30) | STRICT), most_seconds=20)
assert len(refusal["blocked_by"]) == 600 and len(refusal["would_fit_without"]) <= 131

# Any such refusal is quick, and haste doesn't make its advice false.
for seed in range(1, 7):
    rng = random.Random(seed)
    side = rng.randint(30, 50)
    conditions = {"independent": True, "set_within_m": rng.choice([None, 400, 500, 800])}
    request = crowded(side, side * side // 8, proposal(side * side // rng.randint(70, 100)) | conditions, seed)
    giving_way = timely_refusal(request, most_seconds=10)["would_fit_without"]
    staying = [each for each in request["experiments"] if each["name"] not in giving_way]
    assert len(staying) > len(request["experiments"]) / 3
    report, _ = run(request | {"experiments": staying})
    assert all(refusal["reason"] == "undecided" for refusal in report["refusals"])
