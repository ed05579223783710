#!/usr/bin/env python3
"""Runs the built program on seasons whose proposals have all four conditions, and checks each JSON
report against its request. It prints the measurements that README.md gives."""

import json
import math
import os
import random
import subprocess
from collections import Counter
from itertools import combinations

TREATMENTS = {
    "thin": {"buffer_m": 20, "downhill_m": 0, "recovery_years": 8},
    "burn": {"buffer_m": 130, "downhill_m": 200, "recovery_years": 10},
    "fertilize": {"buffer_m": 30, "downhill_m": 600, "recovery_years": 5},
}


def season(seed, side, proposal_count):
    """Returns a request for a square forest that slopes to the south."""
    rng = random.Random(seed)

    def years_from(earliest, spread):
        first = earliest + rng.randrange(spread)
        return {"first": first, "last": first + rng.randrange(8)}

    patch, spread = rng.choice([3, 5, 8, 15]), rng.choice([10, 40])
    plots = [
        {
            "name": f"{x}-{y}",
            "bounds": {
                "west": x * 110,
                "south": y * 110,
                "east": x * 110 + rng.choice([60, 80, 100, 100, 100]),
                "north": y * 110 + 100,
            },
            "soil": ["sand", "loam", "clay"][(x // patch + y // patch) % 3],
            "trees": ["oak", "pine"][x // 8 % 2],
            "drainage": "moist",
            "drains_to": [f"{min(x + rng.randrange(2), side - 1)}-{y - 1}"] if y else [],
            "disturbed": rng.randrange(6) == 0,
        }
        for y in range(side)
        for x in range(side)
    ]
    experiments = [
        {
            "name": f"experiment {n}",
            "years": years_from(2000, 27),
            "treated": [{"plot": plot["name"], "treatment": "burn"} for plot in rng.sample(plots, 3)],
            "controls": [plot["name"] for plot in rng.sample(plots, 3)],
        }
        for n in range(3)
    ]
    proposals = [
        {
            "name": f"proposal {n}",
            "priority": rng.randint(1, 10),
            "years": years_from(2027, spread),
            "sets": rng.randint(3, 6),
            "treatments": rng.sample(list(TREATMENTS), rng.randint(1, 3)),
            "trees": rng.choice([[], ["oak"], ["pine"]]),
            "independent": True,
            "undisturbed": True,
            "set_within_m": rng.choice([150, 250, 350, 500]),
            "min_area_m2": rng.choice([6000, 8000]),
        }
        for n in range(proposal_count)
    ]
    treatments = [{"name": name, **limits} for name, limits in TREATMENTS.items()]
    return {"plots": plots, "treatments": treatments, "experiments": experiments, "proposals": proposals}


def plain_season(seed):
    """Returns a season of 225 plots and 25 proposals that have no conditions."""
    request = season(seed, side=15, proposal_count=25)
    for proposal in request["proposals"]:
        for condition in ["independent", "undisturbed", "set_within_m", "min_area_m2"]:
            del proposal[condition]
    return request


def run(request, *options):
    """Returns the report, and the processor time that it took."""
    before = os.times().children_user
    result = subprocess.run(
        [os.environ["PROGRAM"], "-", "--json", *options], input=json.dumps(request).encode(), stdout=subprocess.PIPE
    )
    report = json.loads(result.stdout)
    is_undecided = any(refusal["reason"] == "undecided" for refusal in report["refusals"])
    assert result.returncode == (3 if is_undecided else 0)
    return report, os.times().children_user - before


def distance(one, other):
    a, b = one["bounds"], other["bounds"]
    return math.hypot(
        max(0, a["west"] - b["east"], b["west"] - a["east"]),
        max(0, a["south"] - b["north"], b["south"] - a["north"]),
    )


def check_conditions(request, report):
    plots = {plot["name"]: plot for plot in request["plots"]}
    proposals = {proposal["name"]: proposal for proposal in request["proposals"]}

    def drains(source, target):
        return source == target or any(drains(below, target) for below in plots[source]["drains_to"])

    def reaches(entry, target):
        limits, apart = TREATMENTS[entry["treatment"]], distance(plots[entry["plot"]], plots[target])
        return apart <= limits["buffer_m"] or (apart <= limits["downhill_m"] and drains(entry["plot"], target))

    grants = [
        grant | {"treated": [entry for each in grant["sets"] for entry in each["treated"]]}
        for grant in report["grants"]
    ]
    for grant in grants:
        proposal = proposals[grant["study"]]
        sets = [[entry["plot"] for entry in each["treated"]] + each["controls"] for each in grant["sets"]]
        held = {name for names in sets for name in names}
        assert len(held) == proposal["sets"] * (len(proposal["treatments"]) + 1)
        for names in sets:
            assert all(distance(plots[a], plots[b]) <= proposal["set_within_m"] for a, b in combinations(names, 2))

        for name in held:
            bounds = plots[name]["bounds"]
            assert (bounds["east"] - bounds["west"]) * (bounds["north"] - bounds["south"]) >= proposal["min_area_m2"]
            assert not any(reaches(entry, name) for entry in grant["treated"] if entry["plot"] != name)
            assert not plots[name]["disturbed"]

        for study in request["experiments"] + grants:
            if study["years"]["first"] < grant["years"]["first"]:
                assert held.isdisjoint(entry["plot"] for entry in study["treated"])


def check_dropping(request, refusal):
    """The proposal is granted if it comes back without a condition that its refusal named."""
    for condition in refusal["would_fit_dropping"]:
        proposals = [
            {field: value for field, value in each.items() if (each["name"], field) != (refusal["study"], condition)}
            for each in request["proposals"]
        ]
        report, _ = run(request | {"proposals": proposals})
        assert refusal["study"] in [grant["study"] for grant in report["grants"]]


def main():
    counts, times = Counter(), []
    for seed in range(20):
        request = season(seed, side=15, proposal_count=25)
        report, seconds = run(request)
        times.append(seconds)
        check_conditions(request, report)
        advised = [refusal for refusal in report["refusals"] if refusal["would_fit_dropping"]]
        if seed < 5:
            check_dropping(request, advised[0])

        counts.update({"granted": len(report["grants"]), "told what to drop": len(advised)})
        for refusal in report["refusals"]:
            counts[refusal["reason"]] += 1
            for flag in ["lists_every_blocker", "each_must_give_way", "lists_every_condition"]:
                counts[f"not {flag}"] += not refusal[flag]

    mean = sum(times) / len(times)
    print(f"{mean:.1f} s a season, and at most {max(times):.1f} s: {dict(counts)}")
    assert mean < 10
    assert counts["undecided"] <= 10 and counts["granted"] >= 100

    request = season(0, side=32, proposal_count=100)
    report, seconds = run(request)
    print(f"1024 plots, 100 proposals: {seconds:.1f} s")
    check_conditions(request, report)
    assert len(report["grants"]) >= 20


if __name__ == "__main__":
    main()
