#!/usr/bin/env python3
"""Runs two copies of the built server on one database. Races them, and fills quotas and the catalog."""
from concurrent.futures import ThreadPoolExecutor

from harness import LIBRARIAN, add, add_gardener, add_plot, add_variety, call, day, today, two_servers


def race_for_one_neighborhood():
    species_id = add(LIBRARIAN, "/species", {"name": "Beta vulgaris"})["id"]
    entrants = [(add_gardener(), add_variety(species_id, f"Beet {i}")) for i in range(8)]
    for latitude in range(15):
        plots = [add_plot(gardener, latitude) for gardener, _ in entrants]
        sow_on = day(10) if latitude < 10 else day(-50)

        def commit(i):
            gardener, variety_id = entrants[i]
            body = {"plot_id": plots[i], "variety_id": variety_id, "sow_on": sow_on}
            status, reply = call(gardener, "/commitments", body, copy=i)
            return "approved" if status == 201 else reply.get("code", str(status))

        with ThreadPoolExecutor(8) as pool:
            outcomes = sorted(pool.map(commit, range(8)))
        assert outcomes == ["approved"] + ["would_cross"] * 7, outcomes


def race_plantings_against_commitments():
    """A commitment is refused unless it came before every planting, and then each one warns it."""
    species_id = add(LIBRARIAN, "/species", {"name": "Brassica oleracea"})["id"]
    variety_id = add_variety(species_id, "Kale")
    gardeners = [add_gardener() for _ in range(6)]
    for latitude in range(20):
        plots = [add_plot(gardener, latitude) for gardener in gardeners]

        def send(i):
            crop = {"plot_id": plots[i], "sow_on": day(10)}
            if i < 4:
                return call(gardeners[i], "/commitments", {**crop, "variety_id": variety_id}, copy=i)
            crop.update(species_id=species_id, area_m2=1, clear_on=day(20))
            return call(gardeners[i], "/plantings", crop, copy=i)

        with ThreadPoolExecutor(6) as pool:
            replies = list(pool.map(send, range(6)))
        assert [status for status, _ in replies[4:]] == [201, 201], replies
        for gardener, (status, reply) in zip(gardeners, replies[:4]):
            if status == 201:
                warnings = call(gardener, f"/warnings?commitment_id={reply['id']}")[1]["items"]
                assert len(warnings) == 2, (replies, warnings)
            else:
                assert reply.get("code") == "would_cross", replies


def race_withdrawals():
    """One withdrawal of sown plants succeeds and leaves a planting. The others find nothing."""
    variety_id = add_variety(add(LIBRARIAN, "/species", {"name": "Allium cepa"})["id"], "Onion")
    gardener = add_gardener()
    for _ in range(10):
        body = {"plot_id": add_plot(gardener, 0), "variety_id": variety_id, "sow_on": today()}
        path = f"/commitments/{add(gardener, '/commitments', body)['id']}"

        def withdraw(i):
            return call(gardener if i < 2 else LIBRARIAN, path, copy=i, method="DELETE")[0]

        with ThreadPoolExecutor(4) as pool:
            statuses = sorted(pool.map(withdraw, range(4)))
        assert statuses == [204, 404, 404, 404], statuses
    assert len(call(gardener, "/plantings")[1]["items"]) == 10


def race_warnings_against_tidying_up():
    """Ripe seed is either withdrawn before a planting can warn it, or stays with its warning."""
    species_id = add(LIBRARIAN, "/species", {"name": "Lepidium sativum"})["id"]
    variety_id = add_variety(species_id, "Cress", days_to_last_flower=0, days_to_maturity=0)
    keeper, neighbor = add_gardener(), add_gardener()
    for latitude in range(20):
        plots = [add_plot(gardener, latitude) for gardener in [keeper, neighbor]]
        sow_on = today()
        body = {"plot_id": plots[0], "variety_id": variety_id, "sow_on": sow_on}
        commitment_id = add(keeper, "/commitments", body)["id"]
        crop = {"plot_id": plots[1], "species_id": species_id, "area_m2": 1, "sow_on": sow_on}

        with ThreadPoolExecutor(2) as pool:
            planted = pool.submit(add, neighbor, "/plantings", {**crop, "clear_on": day(9)})
            withdrawn = pool.submit(call, keeper, f"/commitments/{commitment_id}", None, 1, "DELETE")
        kept = call(LIBRARIAN, f"/warnings?commitment_id={commitment_id}")[1]["items"]
        outcome = (len(planted.result()["warnings"]), withdrawn.result()[0], len(kept))
        assert outcome in [(0, 204, 0), (1, 409, 1)], outcome


def fill_the_quotas():
    species_id = add(LIBRARIAN, "/species", {"name": "Zea mays"})["id"]
    for i in range(300):
        add_variety(species_id, f"Corn {i}")
    gardener = add_gardener()
    plots = [add_plot(gardener, 45) for _ in range(20)]

    def planting(plot_id, i):
        dates = {"sow_on": day(2), "clear_on": "9999-12-31", "flowers_until": day(2 + i % 300)}
        return {"plot_id": plot_id, "species_id": species_id, "area_m2": 1, **dates}

    for i in range(500):
        add(gardener, "/plantings", planting(plots[0], i))
    assert call(gardener, "/plantings", planting(plots[0], 0))[1]["code"] == "too_many_crops"
    for i in range(499):
        add(gardener, "/plantings", planting(plots[1], i))
    assert call(gardener, "/plantings", planting(plots[2], 0))[0] == 429

    # Each planting ends a day after the last, so the search tries every day until they're over. The
    # first plot has its 500 crops, and is left out.
    status, page = call(gardener, "/offers?after=2020-09-01_8")
    assert status == 200 and len(page["items"]) == 100, (status, page)
    for offer in page["items"]:
        openings = [(plot["plot_id"], plot["sow_on"]) for plot in offer["plots"]]
        assert openings == [(plot_id, day(302)) for plot_id in plots[1:]], offer


def fill_a_plot_with_sown_seed():
    """The slowest seed fills a plot's quota, and one commitment is warned many times and withdrawn."""
    species_id = add(LIBRARIAN, "/species", {"name": "Daucus carota"})["id"]
    variety_id = add_variety(species_id, "Carrot", min_plants=500)
    keeper, neighbor = add_gardener(), add_gardener()
    body = {"plot_id": add_plot(keeper, -30), "variety_id": variety_id, "sow_on": day(-59)}
    for _ in range(500):
        assert add(keeper, "/commitments", body)["ripe_on"] == day(671)
    assert call(keeper, "/commitments", body)[1]["code"] == "too_many_crops"

    body["plot_id"] = add_plot(keeper, -40)
    commitment_id = add(keeper, "/commitments", body)["id"]
    crop = {"plot_id": add_plot(neighbor, -40), "species_id": species_id, "area_m2": 1}
    for i in range(500):
        flowering = {"sow_on": day(-59 + i % 25), "flowers_until": day(-30 + i // 25)}
        planting = add(neighbor, "/plantings", {**crop, **flowering, "clear_on": day(9)})
        assert call(LIBRARIAN, f"/plantings/{planting['id']}", method="DELETE")[0] == 204
    assert call(keeper, f"/commitments/{commitment_id}", method="DELETE")[0] == 204
    assert call(keeper, "/commitments", body)[1]["code"] == "would_cross"
    add(keeper, "/commitments", {**body, "sow_on": day(-10)})


def race_sown_seed_against_removals():
    """A relative that has flowered is in the way before, while and after it's removed."""
    species_id = add(LIBRARIAN, "/species", {"name": "Secale cereale"})["id"]
    variety_id = add_variety(species_id, "Rye")
    keeper, neighbor = add_gardener(), add_gardener()
    for latitude in range(20):
        body = {"plot_id": add_plot(keeper, latitude), "variety_id": variety_id, "sow_on": day(-9)}
        crop = {"plot_id": add_plot(neighbor, latitude), "species_id": species_id, "area_m2": 1}
        planting = add(neighbor, "/plantings", {**crop, "sow_on": day(-9), "clear_on": day(9)})

        with ThreadPoolExecutor(3) as pool:
            commits = [pool.submit(call, keeper, "/commitments", body, copy) for copy in range(2)]
            assert call(neighbor, f"/plantings/{planting['id']}", method="DELETE")[0] == 204
        replies = [commit.result() for commit in commits] + [call(keeper, "/commitments", body)]
        assert [reply.get("code") for _, reply in replies] == ["would_cross"] * 3, replies


def remove_an_hours_plantings():
    """Each flowered on other days, and they all count once they and their plot are gone."""
    species_id = add(LIBRARIAN, "/species", {"name": "Spinacia oleracea"})["id"]
    variety_id = add_variety(species_id, "Spinach")
    keeper, neighbor = add_gardener(), add_gardener()
    crop = {"plot_id": add_plot(neighbor, -50), "species_id": species_id, "area_m2": 1}
    for i in range(1_000):
        flowering = {"sow_on": day(-100 - i), "flowers_until": day(-59 + i % 40)}
        planting = add(neighbor, "/plantings", {**crop, **flowering, "clear_on": day(9)})
        assert call(neighbor, f"/plantings/{planting['id']}", method="DELETE")[0] == 204
    assert call(neighbor, f"/plots/{crop['plot_id']}", method="DELETE")[0] == 204

    body = {"plot_id": add_plot(keeper, -50), "variety_id": variety_id}
    for sown in [-59, -20]:
        assert call(keeper, "/commitments", {**body, "sow_on": day(sown)})[1]["code"] == "would_cross"
    add(keeper, "/commitments", {**body, "sow_on": day(-19)})


with two_servers():
    race_for_one_neighborhood()
    fill_the_quotas()
    race_plantings_against_commitments()
    race_withdrawals()
    race_warnings_against_tidying_up()
    fill_a_plot_with_sown_seed()
    race_sown_seed_against_removals()
    remove_an_hours_plantings()
