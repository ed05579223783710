"""The grids of matching plots that REVIEWS.md describes."""

from seasons import TREATMENTS


def grid(side):
    """Returns a request with no studies, for a square forest that drains due south."""
    plots = [
        {
            "name": f"{x}-{y}",
            "bounds": {"west": x * 110, "south": y * 110, "east": x * 110 + 100, "north": y * 110 + 100},
            "soil": "loam",
            "trees": "oak",
            "drainage": "moist",
            "drains_to": [f"{x}-{y - 1}"] if y else [],
        }
        for y in range(side)
        for x in range(side)
    ]
    return {"plots": plots, "treatments": [{"name": name, **limits} for name, limits in TREATMENTS.items()]}


def proposal(sets):
    years = {"first": 2027, "last": 2030}
    return {"name": f"{sets} sets", "priority": 1, "years": years, "sets": sets, "treatments": list(TREATMENTS)}
