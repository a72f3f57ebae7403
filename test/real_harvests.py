#!/usr/bin/env python3
"""Races harvests against late plantings on two copies of the built server, and reopens many at once."""
from concurrent.futures import ThreadPoolExecutor

from harness import LIBRARIAN, add, add_gardener, add_plot, add_variety, call, day, today, two_servers


def add_cress(species):
    """It's ripe on the day that it's sown."""
    species_id = add(LIBRARIAN, "/species", {"name": species})["id"]
    quick = {"min_plants": 500, "days_to_last_flower": 0, "days_to_maturity": 0}
    return species_id, add_variety(species_id, "Cress", **quick)


def sow(gardener, plot_id, variety_id):
    """Returns the path for reporting its harvest."""
    body = {"plot_id": plot_id, "variety_id": variety_id, "sow_on": today()}
    return f"/commitments/{add(gardener, '/commitments', body)['id']}/harvest"


def plant(gardener, plot_id, species_id):
    crop = {"plot_id": plot_id, "species_id": species_id, "area_m2": 1}
    return add(gardener, "/plantings", {**crop, "sow_on": day(-9), "clear_on": day(9)})


def stock(variety_id):
    varieties = call(LIBRARIAN, "/varieties")[1]["items"]
    return next((v["stock_harvested_on"], v["renewals"]) for v in varieties if v["id"] == variety_id)


def race_late_warnings():
    """Whichever comes first, warned seed ends up pending and at risk, and doesn't date the stock."""
    species_id, variety_id = add_cress("Lepidium sativum")
    keeper, neighbor = add_gardener(), add_gardener()
    for latitude in range(20):
        path = sow(keeper, add_plot(keeper, latitude), variety_id)
        plot_id = add_plot(neighbor, latitude)

        def report_and_accept():
            reported = call(keeper, path, {"plants": 500}, copy=1)[1]
            return call(LIBRARIAN, f"/harvests/{reported['id']}/decision", {"accept": True}, copy=1)

        if latitude % 2:
            add(keeper, path, {"plants": 0})
        with ThreadPoolExecutor(2) as pool:
            decided = pool.submit(report_and_accept)
            assert len(plant(neighbor, plot_id, species_id)["warnings"]) == 1
        status, reply = decided.result()
        assert status == 200 or reply["code"] == "at_risk", reply
        harvest = call(keeper, "/harvests")[1]["items"][0]
        assert (harvest["status"], harvest["at_risk"]) == ("pending", True), harvest
    assert stock(variety_id) == ("2020-09-01", 20)


def reopen_a_full_plot():
    species_id, variety_id = add_cress("Barbarea verna")
    keeper, neighbor = add_gardener(), add_gardener()
    plot_id = add_plot(keeper, 45)
    for _ in range(500):
        harvest = add(keeper, sow(keeper, plot_id, variety_id), {"plants": 500})
        assert call(LIBRARIAN, f"/harvests/{harvest['id']}/decision", {"accept": True})[0] == 200
    assert stock(variety_id) == (harvest["ripe_on"], 0)

    assert len(plant(neighbor, add_plot(neighbor, 45), species_id)["warnings"]) == 500
    assert stock(variety_id) == ("2020-09-01", 500)


with two_servers():
    race_late_warnings()
    reopen_a_full_plot()
