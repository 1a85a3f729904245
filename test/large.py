#!/usr/bin/env python3
"""Runs the built program on a large plant, and checks that its statement adds up.

Its arguments are the number of processes, and the steps, ideas and daily records of each.
Every other process has setups, starting with the second.
"""
import datetime
import decimal
import json
import os
import random
import subprocess
import sys

process_count, step_count, idea_count, day_count = map(int, sys.argv[1:] or (10, 10, 50, 1826))
random.seed(1)
steps = [f"step {n}" for n in range(step_count)]
teams = [f"team {n}" for n in range(100)]
minimum = 5000


def day(number):
    return str(datetime.date(2020, 1, 1) + datetime.timedelta(number))


def record(first, last, efficiency, has_setups):
    good = random.randrange(4000, 6000) * (last - first + 1)
    usage = {
        step: {
            "scrapped": round(good * random.uniform(0.018, 0.022) * efficiency),
            "machine_hours": round(good * random.uniform(0.0029, 0.0031) * efficiency, 3),
        }
        for step in steps
    }
    if has_setups:
        for figures in usage.values():
            figures["setups"] = random.randint(1, 4) * (last - first + 1)
            hours_each = random.uniform(0.9, 1.1) * efficiency
            figures["setup_hours"] = round(figures["setups"] * hours_each, 3)
    return {"from": day(first), "to": day(last), "good_pieces": good, "steps": usage}


def idea(name):
    adopted = random.randrange(day_count)
    changed = random.sample(steps, random.randint(1, 2))
    return {
        "name": name,
        "team": random.choice(teams),
        "changes": {step: {"scrap_cut_percent": 5} for step in changed},
        "adopted": day(adopted),
        "withdrawn": day(adopted + random.randrange(700)) if random.random() < 0.2 else None,
        "forecast_pieces": 2_000_000,
        "advance": 500,
    }


def process(name, has_setups):
    return {
        "name": name,
        "steps": [{"name": s, "material_price": 0.125, "machine_hour_price": 61.5} for s in steps],
        "baseline": record(-365, -1, 1, has_setups),
        "output": [record(n, n, 1 - 0.4 * n / day_count, has_setups) for n in range(day_count)],
        "ideas": [idea(f"{name}, idea {n}") for n in range(idea_count)],
    }


plant = {
    "scale": {
        "bands": [{"above": 0, "percent": 20}, {"above": 10000, "percent": 7.5}],
        "minimum_saving": minimum,
    },
    "teams": [{"name": t, "members": [{"name": n} for n in "abc"]} for t in teams],
    "processes": [process(f"process {n}", n % 2 == 1) for n in range(process_count)],
}
with open("plant.json", "w") as file:
    json.dump(plant, file)

command = [os.environ["PROGRAM"], "plant.json", "--json"]
statement = json.loads(subprocess.check_output(command), parse_float=decimal.Decimal)

assert len(statement["processes"]) == process_count
for each in statement["processes"]:
    assert len(each["ideas"]) == idea_count
    assert sum(i["verified_saving"] for i in each["ideas"]) == each["verified_saving"] > 0
    costs = each["reconciliation"]
    assert costs.pop("actual_cost") == sum(costs.values())

ideas = [i for each in statement["processes"] for i in each["ideas"]]
members = [m for team in statement["teams"] for m in team["members"]]
for figure in "final_award", "balance":
    settled = sum(i["settlement"][figure] for i in ideas if "settlement" in i)
    assert sum(m[figure] for m in members) == settled

for each in ideas:
    if "settlement" in each:
        short = max(minimum - each["award_year"]["saving"], 0)
        assert each["settlement"]["short_of_minimum"] == short
        assert (each["settlement"]["earned"] == 0) == (short > 0)
