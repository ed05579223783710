#!/usr/bin/env python3
"""Runs the built program on seasons whose proposals have all four conditions, and checks each JSON
report against its request. It prints the measurements that README.md gives."""

from collections import Counter
from itertools import combinations

from forests import season
from program import run
from reach import Map, by_name


def check_conditions(request, report):
    forest, proposals = Map(request), by_name(request["proposals"])
    grants = [
        grant | {"treated": [entry for each in grant["sets"] for entry in each["treated"]]}
        for grant in report["grants"]
    ]
    for grant in grants:
        proposal = proposals[grant["study"]]
        sets = [[entry["plot"] for entry in each["treated"]] + each["controls"] for each in grant["sets"]]
        held = {name for names in sets for name in names}
        assert len(held) == proposal["sets"] * (len(proposal["treatments"]) + 1)
        for names in sets:
            assert all(forest.distance(a, b) <= proposal["set_within_m"] for a, b in combinations(names, 2))

        for name in held:
            bounds = forest.plots[name]["bounds"]
            assert (bounds["east"] - bounds["west"]) * (bounds["north"] - bounds["south"]) >= proposal["min_area_m2"]
            assert not any(name in forest.reach(**entry) for entry in grant["treated"] if entry["plot"] != name)
            assert not forest.plots[name]["disturbed"]

        for study in request["experiments"] + grants:
            if study["years"]["first"] < grant["years"]["first"]:
                assert held.isdisjoint(entry["plot"] for entry in study["treated"])


def check_dropping(request, refusal):
    """The proposal is granted if it comes back without a condition that its refusal named."""
    for condition in refusal["would_fit_dropping"]:
        proposals = [
            {field: value for field, value in each.items() if (each["name"], field) != (refusal["study"], condition)}
            for each in request["proposals"]
        ]
        report, _ = run(request | {"proposals": proposals})
        assert refusal["study"] in [grant["study"] for grant in report["grants"]]


counts, times = Counter(), []
for seed in range(20):
    request = season(seed, side=15, proposal_count=25)
    report, seconds = run(request)
    times.append(seconds)
    check_conditions(request, report)
    advised = [refusal for refusal in report["refusals"] if refusal["would_fit_dropping"]]
    if seed < 5:
        check_dropping(request, advised[0])

    counts.update({"granted": len(report["grants"]), "told what to drop": len(advised)})
    for refusal in report["refusals"]:
        counts[refusal["reason"]] += 1
        for flag in ["lists_every_blocker", "each_must_give_way", "lists_every_condition"]:
            counts[f"not {flag}"] += not refusal[flag]

mean = sum(times) / len(times)
print(f"{mean:.1f} s a season, and at most {max(times):.1f} s: {dict(counts)}")
assert mean < 10
assert counts["undecided"] <= 10 and counts["granted"] >= 100

request = season(0, side=32, proposal_count=100)
report, seconds = run(request)
print(f"1024 plots, 100 proposals: {seconds:.1f} s")
check_conditions(request, report)
assert len(report["grants"]) >= 20
