#!/usr/bin/env python3
# Plans and settles a day for a cooperative as large as all of Galicia, about 3,300 rafts, starts
# a new season, and audits each.
import json
import os
import random
import subprocess
from collections import Counter
from datetime import date, timedelta
from fractions import Fraction

GRADES = ["small", "medium", "large", "extra"]
rng = random.Random(1)
zones = [f"zone {n}" for n in range(50)]
closed = zones[:20]
owners = {f"owner {n}": {"boat_kg": rng.randrange(5000, 20000)} for n in range(2000)}
names = list(owners)
rafts = {
    f"raft {n}": {
        "owner": names[n % len(names)],
        "zone": rng.choice(zones),
        "grade": rng.choice(GRADES),
        "stock_kg": rng.randrange(40000),
    }
    for n in range(3300)
}
orders = {
    f"order {n}": {"buyer": "Cannery", "grade": rng.choice(GRADES), "kg": rng.randrange(2000, 40000)}
    for n in range(200)
}
closures = [{"zone": zone, "from": "2027-03-01", "through": "2027-03-10"} for zone in closed]
day = {
    "date": "2027-03-10", "min_load_kg": 1000, "catch_up_percent": 25, "zones": zones,
    "closures": closures, "owners": owners, "rafts": rafts, "orders": orders,
}


# Returns the loads for the day with these changes, and the seconds of processor time that it took.
def run(standing, tomorrow, **changes):
    with open("day.json", "w") as file:
        json.dump({**day, **changes}, file)
    command = [os.environ["PROGRAM"], "plan", "day.json", "--standing", standing, "--save", tomorrow]
    before = os.times().children_user
    loads = json.loads(subprocess.check_output(command + ["--json"]))["list"]["loads"]
    return loads, os.times().children_user - before


def plan(standing, tomorrow, **changes):
    loads, _ = run(standing, tomorrow, **changes)
    harvested, delivered = Counter(), Counter()
    for load in loads:
        raft, order = rafts[load["raft"]], orders[load["order"]]
        assert GRADES.index(raft["grade"]) >= GRADES.index(order["grade"])
        assert 1000 <= load["kg"] <= owners[raft["owner"]]["boat_kg"]
        harvested[load["raft"]] += load["kg"]
        delivered[load["order"]] += load["kg"]
    assert all(kg <= rafts[name]["stock_kg"] for name, kg in harvested.items())
    assert all(order["kg"] - 1000 < delivered[name] <= order["kg"] for name, order in orders.items())
    return loads


def catch_up_kg(loads):
    return sum(load["kg"] for load in loads if load["turn"] == "catch_up")


with open("sales.json", "w") as file:
    json.dump([{"owner": name, "kg": rng.randrange(50000)} for name in names], file)
subprocess.check_call([os.environ["PROGRAM"], "sales", "sales.json", "--save", "start.json"])

loads = plan("start.json", "closed.json")
assert not any(rafts[load["raft"]]["zone"] in closed for load in loads)

# What's owed is more than a tenth of the next day's orders, and less than a quarter.
ordered = sum(order["kg"] for order in orders.values())
loads = plan("closed.json", "reopened.json", date="2027-03-11", catch_up_percent=10)
assert ordered // 10 - 1000 < catch_up_kg(loads) <= ordered // 10

loads = plan("closed.json", "reopened.json", date="2027-03-11")
assert 0 < catch_up_kg(loads) <= ordered // 4
with open("reopened.json") as file:
    assert all(account["owed_kg"] == 0 for account in json.load(file)["accounts"].values())


def daily_closures(first, days):
    dates = [str(first + timedelta(n)) for n in range(days)]
    return [{"zone": rng.choice(zones), "from": each, "through": each} for each in dates]


def expect_within(seconds, limit, what):
    assert seconds < limit + 1, f"{what}: {seconds:.1f} s, where {limit:.1f} s should do"


# Entries that have no bearing on the day change neither its loads nor, by much, its time.
loads, seconds = run("start.json", "timed.json")
for what, changes in {
    "past closures": {"closures": daily_closures(date(2017, 1, 1), 3650) + closures},
    "future closures": {"closures": daily_closures(date(2028, 1, 1), 3650) + closures},
    "repeated closures": {"closures": sorted(closures * 200, key=lambda each: each["zone"])},
    "unused zones": {"zones": [f"unused {n}" for n in range(3000)] + zones},
    "declines that don't come up": {"declines": [{"owner": n, "after_loads": 99} for n in names]},
}.items():
    padded_loads, padded_seconds = run("start.json", "timed.json", **changes)
    assert padded_loads == loads, what
    expect_within(padded_seconds, 3 * seconds, what)


def time_loads(count):
    owner = names[0]
    loads, seconds = run(
        "start.json", "timed.json", closures=[], owners={owner: {"boat_kg": 1000}},
        rafts={"raft": {"owner": owner, "zone": zones[0], "grade": "small", "stock_kg": 10**9}},
        orders={"order": {"buyer": "Cannery", "grade": "small", "kg": 1000 * count}},
        declines=[{"owner": owner, "after_loads": count}],
    )
    assert len(loads) == count
    return seconds


# A load takes no longer for the loads before it.
expect_within(time_loads(100_000), 3 * 20 * time_loads(5000), "many loads")


def read(name):
    with open(name) as file:
        return json.load(file)


# Returns the settled accounts, and the seconds of processor time that it took.
def settle(weighings):
    with open("landed.json", "w") as file:
        json.dump(weighings, file)
    command = [os.environ["PROGRAM"], "settle", "day.json", "--standing", "start.json"]
    command += ["--landed", "landed.json", "--save", "settled.json", "--next", "next.json"]
    before = os.times().children_user
    subprocess.check_call(command, stdout=subprocess.DEVNULL)
    return read("settled.json")["accounts"], os.times().children_user - before


loads, seconds = run("start.json", "planned.json")
morning, planned = read("start.json")["accounts"], read("planned.json")["accounts"]
listed = [{key: load[key] for key in ["order", "raft", "kg"]} for load in loads]
assert settle(listed)[0] == planned

lost = json.loads(subprocess.check_output(
    [os.environ["PROGRAM"], "plan", "day.json", "--standing", "start.json", "--json"]
))["list"]["lost_kg"]
raft_counts = Counter(raft["owner"] for raft in rafts.values())
usable = [n for n, raft in rafts.items() if raft["zone"] not in closed and raft["grade"] == "extra"]


# Buyers cancel most of each load of these kinds, and there are 100,000 unlisted weighings.
# Returns the least rise per raft.
def audit_light(turns):
    weighings = [
        {**each, "kg": each["kg"] // 50, "why": "buyer"} if load["turn"] in turns else each
        for load, each in zip(loads, listed)
    ] + [
        {"order": order, "raft": rng.choice(usable), "kg": rng.randrange(100)}
        for order in orders for _ in range(500)
    ]
    settled, settled_seconds = settle(weighings)
    expect_within(settled_seconds, 5 * seconds, "many weighings")

    landed, by_raft, catch_up, sold, paid = Counter(), Counter(), Counter(), Counter(), Counter()
    for each in weighings:
        landed[each["order"], rafts[each["raft"]]["owner"]] += each["kg"]
        by_raft[each["raft"]] += each["kg"]
    for load in loads:
        catch_up[load["order"], load["owner"]] += catch_up_kg([load])
    for (order, name), kg in landed.items():
        sold[name] += kg
        paid[name] += min(kg, catch_up[order, name])

    # Nobody was owed anything in the morning, and nobody declines.
    rises = []
    for name in names:
        taken_off = lost.get(name, 0) - planned[name]["owed_kg"]
        paid[name] = min(paid[name], taken_off)
        if sold[name] - paid[name] < planned[name]["sold_kg"] - morning[name]["sold_kg"] - taken_off:
            rises.append(Fraction(sold[name] - paid[name], raft_counts[name]))
    least = min(rises)
    for name in names:
        owed = max(min(lost.get(name, 0), int(least * raft_counts[name])) - paid[name], 0)
        sold_kg = morning[name]["sold_kg"] + sold[name]
        assert settled[name] == {"sold_kg": sold_kg, "declined_kg": 0, "owed_kg": owed, "carried_kg": 0}, name

    left = {n: {**r, "stock_kg": max(r["stock_kg"] - by_raft[n], 0)} for n, r in rafts.items()}
    changes = {"date": "2027-03-11", "rafts": left, "orders": {}, "declines": []}
    assert read("next.json") == {**day, **changes}
    return least


# An owner who lands no more than their catch-up hasn't risen, which strikes off every lost turn.
assert audit_light(["ordinary", "catch_up"]) == 0
assert audit_light(["ordinary"]) > 0

# A new season starts the morning after the closure, while turns are still owed.
with open("day.json", "w") as file:
    json.dump({**day, "date": "2027-03-11"}, file)
for standing, output in [("planned.json", "season.json"), ("season.json", "again.json")]:
    command = [os.environ["PROGRAM"], "season", "day.json", "--standing", standing, "--save", output]
    before = os.times().children_user
    subprocess.check_call(command, stdout=subprocess.DEVNULL)
    expect_within(os.times().children_user - before, seconds, "a new season")
assert read("again.json") == read("season.json")

fresh = read("season.json")["accounts"]
assert fresh == {
    name: {"sold_kg": 0, "declined_kg": 0, "owed_kg": old["owed_kg"], "carried_kg": old["owed_kg"]}
    for name, old in planned.items()
}
assert catch_up_kg(plan("season.json", "reopened.json", date="2027-03-11")) > 0
