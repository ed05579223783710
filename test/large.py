#!/usr/bin/env python3
"""Runs the built program on a large forest, and checks its JSON report against the request."""

import json
import math
import os
import random
import subprocess
import time
from functools import cache

SIDE = 50  # The forest is a square of 2,500 one-hectare plots, sloping to the south.
rng = random.Random(1)

treatments = {
    "thin": {"buffer_m": 20, "downhill_m": 0, "recovery_years": 8},
    "burn": {"buffer_m": 130, "downhill_m": 200, "recovery_years": 10},
    "fertilize": {"buffer_m": 30, "downhill_m": 600, "recovery_years": 5},
}

plots = {
    f"{x}-{y}": {
        "bounds": {"west": x * 110, "south": y * 110, "east": x * 110 + 100, "north": y * 110 + 100},
        "soil": ["sand", "loam", "clay"][(x // 7 + y // 9) % 3],
        "trees": ["oak", "pine"][x // 11 % 2],
        "drainage": "moist",
        "drains_to": [f"{min(x + rng.randrange(2), SIDE - 1)}-{y - 1}"] if y else [],
        "disturbed": rng.randrange(6) == 0,
    }
    for y in range(SIDE)
    for x in range(SIDE)
}


def years_from(earliest, spread):
    first = earliest + rng.randrange(spread)
    return {"first": first, "last": first + rng.randrange(8)}


def named(entries):
    return [{"name": name, **entry} for name, entry in entries.items()]


def run(experiments, proposals):
    request = {
        "plots": named(plots),
        "treatments": named(treatments),
        "experiments": named(experiments),
        "proposals": named(proposals),
    }
    start = time.monotonic()
    output = subprocess.check_output(
        [os.environ["PROGRAM"], "-", "--json"], input=json.dumps(request).encode()
    )
    print(f"{len(plots)} plots, {len(proposals)} proposals: {time.monotonic() - start:.1f} s")
    return json.loads(output)


def distance(one, other):
    a, b = plots[one]["bounds"], plots[other]["bounds"]
    return math.hypot(
        max(0, a["west"] - b["east"], b["west"] - a["east"]),
        max(0, a["south"] - b["north"], b["south"] - a["north"]),
    )


@cache
def below(plot):
    return frozenset([plot]).union(*map(below, plots[plot]["drains_to"]))


@cache
def reach(plot, treatment):
    limits = treatments[treatment]
    return {other for other in plots if distance(plot, other) <= limits["buffer_m"]} | {
        other for other in below(plot) if distance(plot, other) <= limits["downhill_m"]
    }


def plot_years(study):
    """Returns the (plot, year) pairs that a study has protected, and those that it affects."""
    first, last = study["years"]["first"], study["years"]["last"]
    affected, held, end = set(), list(study["controls"]), max(last, study.get("protected_until", last))
    for entry in study["treated"]:
        recovered = last + treatments[entry["treatment"]]["recovery_years"]
        touched = reach(entry["plot"], entry["treatment"])
        affected |= {(plot, year) for plot in touched for year in range(first, recovered + 1)}
        held.append(entry["plot"])
        end = max(end, recovered)
    return {(plot, year) for plot in held for year in range(first, end + 1)}, affected


def check(experiments, proposals):
    report = run(experiments, proposals)
    assert sorted(each["study"] for each in report["grants"] + report["refusals"]) == sorted(proposals)

    earlier = [plot_years(study) for study in experiments.values()]
    for grant in report["grants"]:
        proposal = proposals[grant["study"]]
        assert len(grant["sets"]) == proposal["sets"]
        for each in grant["sets"]:
            assert [entry["treatment"] for entry in each["treated"]] == proposal["treatments"]
            assert len(each["controls"]) == 1
            for plot in each["controls"] + [entry["plot"] for entry in each["treated"]]:
                assert (plots[plot]["soil"], plots[plot]["trees"]) == (each["soil"], each["trees"])

        treated = [entry for each in grant["sets"] for entry in each["treated"]]
        controls = [plot for each in grant["sets"] for plot in each["controls"]]
        assert len({entry["plot"] for entry in treated} | set(controls)) == len(treated) + len(controls)
        assert all(reach(entry["plot"], entry["treatment"]).isdisjoint(controls) for entry in treated)

        protected, affected = plot_years(proposal | {"treated": treated, "controls": controls})
        assert grant["protected_until"] == max(year for _, year in protected)
        for other_protected, other_affected in earlier:
            assert protected.isdisjoint(other_protected) and protected.isdisjoint(other_affected)
            assert affected.isdisjoint(other_protected)
        earlier.append((protected, affected))
    return report


experiments = {
    f"experiment {n}": {
        "years": years_from(2000, 27),
        "treated": [{"plot": plot, "treatment": "burn"} for plot in rng.sample(list(plots), 3)],
        "controls": rng.sample(list(plots), 3),
    }
    for n in range(25)
}
proposals = {
    f"proposal {n}": {
        "priority": rng.randint(1, 10),
        "years": years_from(2027, 10),
        "sets": rng.randint(2, 8),
        "treatments": rng.sample(list(treatments), rng.choice([1, 1, 1, 2, 3])),
        "trees": rng.choice([[], ["oak"], ["pine"]]),
    }
    for n in range(150)
}
crowded = check(experiments, proposals)
assert len(crowded["grants"]) >= 40 and len(crowded["refusals"]) >= 40
for refusal in crowded["refusals"]:
    assert refusal["reason"] == "blocked" and refusal["lists_every_blocker"]
    assert refusal["would_fit_without"]
    assert set(refusal["would_fit_without"]) <= {each["study"] for each in refusal["blocked_by"]}

# One study that takes two fifths of the forest.
huge = check({}, {"huge": {"priority": 1, "years": years_from(2027, 1), "sets": 500, "treatments": ["burn"]}})
assert len(huge["grants"]) == 1


def timed(experiments, proposals):
    """Returns the report, and the processor time that it took."""
    before = os.times().children_user
    report = run(experiments, proposals)
    return report, os.times().children_user - before


# A treatment that reaches far costs little to the proposals that it has nothing to do with.
_, usual_time = timed(experiments, proposals)
treatments["spray"] = {"buffer_m": 3000, "downhill_m": 0, "recovery_years": 1}
sprayed = {"years": years_from(1990, 1), "treated": [{"plot": "0-0", "treatment": "spray"}]}
spraying = {"priority": 11, "years": years_from(2100, 1), "sets": 1, "treatments": ["spray"]}
for user, more_experiments, more_proposals in [
    ("nobody", {}, {}),
    ("an experiment", {"sprayed": sprayed}, {}),
    ("a proposal", {}, {"spraying": spraying}),
]:
    report, seconds = timed(experiments | more_experiments, proposals | more_proposals)
    assert seconds < 3 * usual_time, f"{seconds:.0f} s when {user} sprays, and {usual_time:.0f} s without"
    assert len(report["grants"]) == len(crowded["grants"]) + len(more_proposals)
    assert report == crowded or user != "nobody"


def with_protection(studies):
    return {
        name: study | {"protected_until": max(rng.randint(2020, 2070), study["years"]["last"])}
        for name, study in studies.items()
    }


# Every study gives a year, which may be before or after it recovers. The proposals are spread out,
# so that they'd otherwise take each other's plots in turn.
spread_out = {name: proposal | {"years": years_from(2027, 50)} for name, proposal in proposals.items()}
watched = check(with_protection(experiments), with_protection(spread_out))
assert len(watched["grants"]) >= 40 and len(watched["refusals"]) >= 10
