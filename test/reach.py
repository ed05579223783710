"""Works out distance and reach from a request alone, to check the program's reports against."""

import math
from functools import cache


def by_name(entries):
    return {entry["name"]: entry for entry in entries}


class Map:
    """A request's plots and treatments. The methods take their names."""

    def __init__(self, request):
        self.plots, self.treatments = by_name(request["plots"]), by_name(request["treatments"])

    def distance(self, one, other):
        a, b = self.plots[one]["bounds"], self.plots[other]["bounds"]
        return math.hypot(
            max(0, a["west"] - b["east"], b["west"] - a["east"]),
            max(0, a["south"] - b["north"], b["south"] - a["north"]),
        )

    @cache
    def below(self, plot):
        """Returns the plot, and those that its water gets to. No drawn forest drains in a loop."""
        return frozenset([plot]).union(*map(self.below, self.plots[plot]["drains_to"]))

    @cache
    def reach(self, plot, treatment):
        """Returns the plots that treating this one reaches, itself included."""
        limits = self.treatments[treatment]
        buffered = {other for other in self.plots if self.distance(plot, other) <= limits["buffer_m"]}
        return buffered | {other for other in self.below(plot) if self.distance(plot, other) <= limits["downhill_m"]}
