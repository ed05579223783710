"""Draws the scripts' requests. Their seeds and README.md's measurements rely on the order of each
random draw here."""

import random

TREATMENTS = [
    {"name": "thin", "buffer_m": 20, "downhill_m": 0, "recovery_years": 8},
    {"name": "burn", "buffer_m": 130, "downhill_m": 200, "recovery_years": 10},
    {"name": "fertilize", "buffer_m": 30, "downhill_m": 600, "recovery_years": 5},
]
TREATMENT_NAMES = [treatment["name"] for treatment in TREATMENTS]


def grid(side):
    """Returns a request with no studies, for a square of matching 100 m plots that are 10 m apart
    and drain due south."""
    plots = [
        {
            "name": f"{x}-{y}",
            "bounds": {"west": x * 110, "south": y * 110, "east": x * 110 + 100, "north": y * 110 + 100},
            "soil": "loam",
            "trees": "oak",
            "drainage": "moist",
            "drains_to": [f"{x}-{y - 1}"] if y else [],
        }
        for y in range(side)
        for x in range(side)
    ]
    return {"plots": plots, "treatments": TREATMENTS}


def hillside(rng, side, soil_patch, tree_band, draw_width=lambda: 100):
    """Returns a grid whose soils lie in patches of so many plots across and up, and whose trees lie
    in bands. Water drains south or southeast, and about a sixth of the plots are disturbed."""
    request, (across, up) = grid(side), soil_patch
    for at, plot in enumerate(request["plots"]):
        y, x = divmod(at, side)
        plot["bounds"]["east"] = plot["bounds"]["west"] + draw_width()
        plot["soil"] = ["sand", "loam", "clay"][(x // across + y // up) % 3]
        plot["trees"] = ["oak", "pine"][x // tree_band % 2]
        plot["drains_to"] = [f"{min(x + rng.randrange(2), side - 1)}-{y - 1}"] if y else []
        plot["disturbed"] = rng.randrange(6) == 0
    return request


def years_from(rng, earliest, spread):
    first = earliest + rng.randrange(spread)
    return {"first": first, "last": first + rng.randrange(8)}


def old_burns(rng, plots, count):
    """Returns experiments that each burned three plots, and compared them with three."""
    return [
        {
            "name": f"experiment {n}",
            "years": years_from(rng, 2000, 27),
            "treated": [{"plot": plot["name"], "treatment": "burn"} for plot in rng.sample(plots, 3)],
            "controls": [plot["name"] for plot in rng.sample(plots, 3)],
        }
        for n in range(count)
    ]


def proposal(sets):
    """Returns a proposal for sets of all three treatments."""
    years = {"first": 2027, "last": 2030}
    return {"name": f"{sets} sets", "priority": 1, "years": years, "sets": sets, "treatments": TREATMENT_NAMES}


def season(seed, side, proposal_count):
    """Returns a request for a hillside, whose proposals each have all four conditions."""
    rng = random.Random(seed)
    patch, spread = rng.choice([3, 5, 8, 15]), rng.choice([10, 40])
    forest = hillside(rng, side, (patch, patch), tree_band=8, draw_width=lambda: rng.choice([60, 80, 100, 100, 100]))
    experiments = old_burns(rng, forest["plots"], 3)
    proposals = [
        {
            "name": f"proposal {n}",
            "priority": rng.randint(1, 10),
            "years": years_from(rng, 2027, spread),
            "sets": rng.randint(3, 6),
            "treatments": rng.sample(TREATMENT_NAMES, rng.randint(1, 3)),
            "trees": rng.choice([[], ["oak"], ["pine"]]),
            "independent": True,
            "undisturbed": True,
            "set_within_m": rng.choice([150, 250, 350, 500]),
            "min_area_m2": rng.choice([6000, 8000]),
        }
        for n in range(proposal_count)
    ]
    return forest | {"experiments": experiments, "proposals": proposals}


def plain_season(seed):
    """Returns a season of 225 plots and 25 proposals that have no conditions."""
    request = season(seed, side=15, proposal_count=25)
    for each in request["proposals"]:
        for condition in ["independent", "undisturbed", "set_within_m", "min_area_m2"]:
            del each[condition]
    return request
