#!/usr/bin/env python3
"""Runs the built program on a large forest, and checks its JSON report against the request."""

import random

from forests import TREATMENT_NAMES, hillside, old_burns, years_from
from program import run
from reach import Map, by_name

rng = random.Random(1)
ground = hillside(rng, side=50, soil_patch=(7, 9), tree_band=11)
forest = Map(ground)


def decide_all(request):
    """Returns a report in which nothing is undecided, and the processor time that it took."""
    report, seconds = run(request)
    print(f"{len(request['plots'])} plots, {len(request['proposals'])} proposals: {seconds:.1f} s")
    assert all(refusal["reason"] != "undecided" for refusal in report["refusals"])
    return report, seconds


def plot_years(study):
    """Returns the (plot, year) pairs that a study has protected, and those that it affects."""
    first, last = study["years"]["first"], study["years"]["last"]
    affected, held, end = set(), list(study["controls"]), max(last, study.get("protected_until", last))
    for entry in study["treated"]:
        recovered = last + forest.treatments[entry["treatment"]]["recovery_years"]
        touched = forest.reach(**entry)
        affected |= {(plot, year) for plot in touched for year in range(first, recovered + 1)}
        held.append(entry["plot"])
        end = max(end, recovered)
    return {(plot, year) for plot in held for year in range(first, end + 1)}, affected


def check(request):
    report, _ = decide_all(request)
    proposals = by_name(request["proposals"])
    assert sorted(each["study"] for each in report["grants"] + report["refusals"]) == sorted(proposals)

    earlier = [plot_years(study) for study in request["experiments"]]
    for grant in report["grants"]:
        proposal = proposals[grant["study"]]
        assert len(grant["sets"]) == proposal["sets"]
        for each in grant["sets"]:
            assert [entry["treatment"] for entry in each["treated"]] == proposal["treatments"]
            assert len(each["controls"]) == 1
            for plot in each["controls"] + [entry["plot"] for entry in each["treated"]]:
                assert (forest.plots[plot]["soil"], forest.plots[plot]["trees"]) == (each["soil"], each["trees"])

        treated = [entry for each in grant["sets"] for entry in each["treated"]]
        controls = [plot for each in grant["sets"] for plot in each["controls"]]
        assert len({entry["plot"] for entry in treated} | set(controls)) == len(treated) + len(controls)
        assert all(forest.reach(**entry).isdisjoint(controls) for entry in treated)

        protected, affected = plot_years(proposal | {"treated": treated, "controls": controls})
        assert grant["protected_until"] == max(year for _, year in protected)
        for other_protected, other_affected in earlier:
            assert protected.isdisjoint(other_protected) and protected.isdisjoint(other_affected)
            assert affected.isdisjoint(other_protected)
        earlier.append((protected, affected))
    return report


experiments = old_burns(rng, ground["plots"], 25)
proposals = [
    {
        "name": f"proposal {n}",
        "priority": rng.randint(1, 10),
        "years": years_from(rng, 2027, 10),
        "sets": rng.randint(2, 8),
        "treatments": rng.sample(TREATMENT_NAMES, rng.choice([1, 1, 1, 2, 3])),
        "trees": rng.choice([[], ["oak"], ["pine"]]),
    }
    for n in range(150)
]
usual = ground | {"experiments": experiments, "proposals": proposals}
crowded = check(usual)
assert len(crowded["grants"]) >= 40 and len(crowded["refusals"]) >= 40
for refusal in crowded["refusals"]:
    assert refusal["reason"] == "blocked" and refusal["lists_every_blocker"]
    assert refusal["would_fit_without"]
    assert set(refusal["would_fit_without"]) <= {each["study"] for each in refusal["blocked_by"]}

# One study that takes two fifths of the forest.
huge = {"name": "huge", "priority": 1, "years": years_from(rng, 2027, 1), "sets": 500, "treatments": ["burn"]}
assert len(check(ground | {"experiments": [], "proposals": [huge]})["grants"]) == 1

# A treatment that reaches far costs little to the proposals that it has nothing to do with.
_, usual_time = decide_all(usual)
spray = {"name": "spray", "buffer_m": 3000, "downhill_m": 0, "recovery_years": 1}
with_spray = ground | {"treatments": ground["treatments"] + [spray]}
sprayed = {"name": "sprayed", "years": years_from(rng, 1990, 1), "treated": [{"plot": "0-0", "treatment": "spray"}]}
spraying = {"name": "spraying", "priority": 11, "years": years_from(rng, 2100, 1), "sets": 1, "treatments": ["spray"]}
for user, more_experiments, more_proposals in [
    ("nobody", [], []),
    ("an experiment", [sprayed], []),
    ("a proposal", [], [spraying]),
]:
    studies = {"experiments": experiments + more_experiments, "proposals": proposals + more_proposals}
    report, seconds = decide_all(with_spray | studies)
    assert seconds < 3 * usual_time, f"{seconds:.0f} s when {user} sprays, and {usual_time:.0f} s without"
    assert len(report["grants"]) == len(crowded["grants"]) + len(more_proposals)
    assert report == crowded or user != "nobody"


def with_protection(studies):
    return [study | {"protected_until": max(rng.randint(2020, 2070), study["years"]["last"])} for study in studies]


# Every study gives a year, which may be before or after it recovers. The proposals are spread out,
# so that they'd otherwise take each other's plots in turn.
spread_out = [proposal | {"years": years_from(rng, 2027, 50)} for proposal in proposals]
watched = check(with_spray | {"experiments": with_protection(experiments), "proposals": with_protection(spread_out)})
assert len(watched["grants"]) >= 40 and len(watched["refusals"]) >= 10
