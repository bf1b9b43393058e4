#!/usr/bin/env python3
# Plans a day for a cooperative as large as all of Galicia, about 3,300 rafts, and audits the list.
import json
import os
import random
import subprocess
from collections import Counter
from datetime import date, timedelta

GRADES = ["small", "medium", "large", "extra"]
rng = random.Random(1)
zones = [f"zone {n}" for n in range(50)]
closed = zones[:20]
owners = {f"owner {n}": {"boat_kg": rng.randrange(5000, 20000)} for n in range(2000)}
names = list(owners)
rafts = {
    f"raft {n}": {
        "owner": names[n % len(names)],
        "zone": rng.choice(zones),
        "grade": rng.choice(GRADES),
        "stock_kg": rng.randrange(40000),
    }
    for n in range(3300)
}
orders = {
    f"order {n}": {"buyer": "Cannery", "grade": rng.choice(GRADES), "kg": rng.randrange(2000, 40000)}
    for n in range(200)
}
closures = [{"zone": zone, "from": "2027-03-01", "through": "2027-03-10"} for zone in closed]
day = {
    "date": "2027-03-10", "min_load_kg": 1000, "catch_up_percent": 25, "zones": zones,
    "closures": closures, "owners": owners, "rafts": rafts, "orders": orders,
}


# Returns the loads for the day with these changes, and the seconds of processor time that it took.
def run(standing, tomorrow, **changes):
    with open("day.json", "w") as file:
        json.dump({**day, **changes}, file)
    command = [os.environ["PROGRAM"], "plan", "day.json", "--standing", standing, "--save", tomorrow]
    before = os.times().children_user
    loads = json.loads(subprocess.check_output(command + ["--json"]))["list"]["loads"]
    return loads, os.times().children_user - before


def plan(standing, tomorrow, **changes):
    loads, _ = run(standing, tomorrow, **changes)
    harvested, delivered = Counter(), Counter()
    for load in loads:
        raft, order = rafts[load["raft"]], orders[load["order"]]
        assert GRADES.index(raft["grade"]) >= GRADES.index(order["grade"])
        assert 1000 <= load["kg"] <= owners[raft["owner"]]["boat_kg"]
        harvested[load["raft"]] += load["kg"]
        delivered[load["order"]] += load["kg"]
    assert all(kg <= rafts[name]["stock_kg"] for name, kg in harvested.items())
    assert all(order["kg"] - 1000 < delivered[name] <= order["kg"] for name, order in orders.items())
    return loads


def catch_up_kg(loads):
    return sum(load["kg"] for load in loads if load["turn"] == "catch_up")


with open("sales.json", "w") as file:
    json.dump([{"owner": name, "kg": rng.randrange(50000)} for name in names], file)
subprocess.check_call([os.environ["PROGRAM"], "sales", "sales.json", "--save", "start.json"])

loads = plan("start.json", "closed.json")
assert not any(rafts[load["raft"]]["zone"] in closed for load in loads)

# What's owed is more than a tenth of the next day's orders, and less than a quarter.
ordered = sum(order["kg"] for order in orders.values())
loads = plan("closed.json", "reopened.json", date="2027-03-11", catch_up_percent=10)
assert ordered // 10 - 1000 < catch_up_kg(loads) <= ordered // 10

loads = plan("closed.json", "reopened.json", date="2027-03-11")
assert 0 < catch_up_kg(loads) <= ordered // 4
with open("reopened.json") as file:
    assert all(account["owed_kg"] == 0 for account in json.load(file)["accounts"].values())


def daily_closures(first, days):
    dates = [str(first + timedelta(n)) for n in range(days)]
    return [{"zone": rng.choice(zones), "from": each, "through": each} for each in dates]


def expect_within(seconds, limit, what):
    assert seconds < limit + 1, f"{what}: {seconds:.1f} s, where {limit:.1f} s should do"


# Entries that have no bearing on the day change neither its loads nor, by much, its time.
loads, seconds = run("start.json", "timed.json")
for what, changes in {
    "past closures": {"closures": daily_closures(date(2017, 1, 1), 3650) + closures},
    "future closures": {"closures": daily_closures(date(2028, 1, 1), 3650) + closures},
    "repeated closures": {"closures": sorted(closures * 200, key=lambda each: each["zone"])},
    "unused zones": {"zones": [f"unused {n}" for n in range(3000)] + zones},
    "declines that don't come up": {"declines": [{"owner": n, "after_loads": 99} for n in names]},
}.items():
    padded_loads, padded_seconds = run("start.json", "timed.json", **changes)
    assert padded_loads == loads, what
    expect_within(padded_seconds, 3 * seconds, what)


def time_loads(count):
    owner = names[0]
    loads, seconds = run(
        "start.json", "timed.json", closures=[], owners={owner: {"boat_kg": 1000}},
        rafts={"raft": {"owner": owner, "zone": zones[0], "grade": "small", "stock_kg": 10**9}},
        orders={"order": {"buyer": "Cannery", "grade": "small", "kg": 1000 * count}},
        declines=[{"owner": owner, "after_loads": count}],
    )
    assert len(loads) == count
    return seconds


# A load takes no longer for the loads before it.
expect_within(time_loads(100_000), 3 * 20 * time_loads(5000), "many loads")
