#!/usr/bin/env python3
# Runs the built program against made-up cities, and compares its lists with what was really wrong.
import json
import os
import pathlib
import sys

sys.dont_write_bytecode = True
sys.path.insert(0, str(pathlib.Path(__file__).resolve().parent.parent / "demo"))
from city import City


def listed(city):
    result = city.run([os.environ["PROGRAM"], "--json"], capture_output=True)
    assert result.returncode == 0, result.stderr
    report = json.loads(result.stdout)
    bikes = [bike for pickup in report["pickups"] for bike in pickup["bikes"]] + report["away"]
    return {bike["bike"]: bike for bike in bikes}, {(dock["station"], dock["dock"]) for dock in report["docks"]}


# In the demo's city it finds every fault, blames nothing else, and sends the van to the right docks.
town = City()
bikes, docks = listed(town)
assert bikes.keys() == town.broken.keys(), (bikes, town.broken)
assert docks == town.jammed, (docks, town.jammed)
for name, bike in bikes.items():
    assert town.docks[bike["station"]][bike["dock"]] == name, bike

# Among 4,800 bikes and 168,000 trips, chance hides a few faults and frames a few sound bikes.
city = City(stations=400)
bikes, docks = listed(city)
for found, real in (bikes.keys(), city.broken.keys()), (docks, city.jammed):
    right = len(found & real)
    assert right >= 0.9 * len(real) and right >= 0.95 * len(found), (right, len(real), len(found))
