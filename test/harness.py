"""What the scripts share: two copies of the built server on one database, and calls to them."""
import json
import os
import subprocess
import time
import urllib.error
import urllib.request
from contextlib import contextmanager
from datetime import date, datetime, timedelta, timezone

LIBRARIAN = "the-librarians-token-for-scripts"
PORTS = [int(os.environ["PORT"]), int(os.environ["PORT"]) + 1]


def today():
    """For a date that has to be today's, even if midnight has passed since the script began."""
    return str(datetime.now(timezone.utc).date())


FIRST_DAY = date.fromisoformat(today())


def day(number):
    """Counts from the day that the script began, so a number always gives the same date."""
    return str(FIRST_DAY + timedelta(number))


def call(token, path, body=None, copy=0, method=None):
    request = urllib.request.Request(
        f"http://127.0.0.1:{PORTS[copy % 2]}{path}",
        data=None if body is None else json.dumps(body).encode(),
        headers={"authorization": f"Bearer {token}", "content-type": "application/json"},
        method=method,
    )
    try:
        with urllib.request.urlopen(request, timeout=60) as reply:
            return reply.status, None if reply.status == 204 else json.load(reply)
    except urllib.error.HTTPError as refusal:
        return refusal.code, json.load(refusal)


def add(token, path, body):
    status, reply = call(token, path, body)
    assert status == 201, (path, status, reply)
    return reply


def add_gardener():
    account = add(LIBRARIAN, "/accounts", {"name": "gardener", "role": "gardener"})
    return add(LIBRARIAN, f"/accounts/{account['id']}/token", {})["token"]


def add_plot(gardener, latitude, area_m2=2_500):
    season = {"opens_on": "01-01", "closes_on": "12-31"}
    plot = {"name": "n" * 100, "address": "a" * 300, "area_m2": area_m2, "season": season}
    return add(gardener, "/plots", {**plot, "latitude": latitude, "longitude": 7})["id"]


def add_variety(species_id, name, stock_harvested_on="2020-09-01", **other_needs):
    needs = {
        "min_plants": 125_000,
        "area_per_plant_m2": 0.01,
        "days_to_first_flower": 0,
        "days_to_last_flower": 730,
        "days_to_maturity": 730,
        "isolation_m": 50_000,
        **other_needs,
    }
    variety = {"species_id": species_id, "name": name, "stock_harvested_on": stock_harvested_on}
    return add(LIBRARIAN, "/varieties", {**variety, "needs": needs})["id"]


def wait_until_up(port):
    for _ in range(600):
        try:
            return urllib.request.urlopen(f"http://127.0.0.1:{port}/healthz").close()
        except OSError:
            time.sleep(0.1)
    raise TimeoutError("the server didn't start")


@contextmanager
def two_servers():
    servers = [
        subprocess.Popen(
            [os.environ["PROGRAM"]],
            env={**os.environ, "PORT": str(port), "LIBRARIAN_TOKEN": LIBRARIAN},
        )
        for port in PORTS
    ]
    try:
        for port in PORTS:
            wait_until_up(port)
        yield
    finally:
        for server in servers:
            server.terminate()
            server.wait()
