#!/usr/bin/env python3
"""Searches for offers among thousands of varieties and plantings, on the built server."""
from concurrent.futures import ThreadPoolExecutor

from harness import LIBRARIAN, add, add_gardener, add_plot, add_variety, call, day, two_servers


def search_a_busy_town():
    """Neighbors have a relative in flower on every day, so each variety is tried and ruled out."""
    species_id = add(LIBRARIAN, "/species", {"name": "Solanum lycopersicum"})["id"]
    for i in range(2_500):
        add_variety(species_id, f"Tomato {i}", "2021-09-01", days_to_last_flower=30)

    # They register their plantings in the order that they'll sow them.
    for first in [0, 1_000]:
        neighbor = add_gardener()
        plots = [add_plot(neighbor, -45) for _ in range(20)]
        for i in range(1_000):
            sown = (first + i) // 5
            crop = {"plot_id": plots[i // 50], "species_id": species_id, "area_m2": 1}
            add(neighbor, "/plantings", {**crop, "sow_on": day(sown), "clear_on": day(sown + 14)})

    gardener = add_gardener()
    for _ in range(20):
        add_plot(gardener, -45)

    def search(_):
        return call(gardener, "/offers?after=2021-01-01_0")

    # With 12 at once, one of a server's four cores has at least three long searches.
    for callers in [1, 12]:
        with ThreadPoolExecutor(callers) as pool:
            replies = list(pool.map(search, range(callers)))
        assert replies == [(200, {"items": []})] * callers, replies


with two_servers():
    search_a_busy_town()
