#!/usr/bin/env python3
# Runs the built program against a made-up city of 4,800 bikes, 40% of them electric.
import pathlib
import sys

sys.dont_write_bytecode = True
sys.path.insert(0, str(pathlib.Path(__file__).resolve().parent.parent / "demo"))
from city import City
from reports import listed, report_of

# Plain bikes earn points so slowly here that some jammed docks haven't enough yet, as README.md's
# limits say. A battery may have been swapped since it was reported.
city = City(stations=400)
report = report_of(city)
bikes, docks = listed(report)
flat = {bike for here in city.docks.values() for bike in here.values() if city.is_flat(bike)}
for found, real, share_found, share_right in [
    (bikes.keys(), city.broken.keys(), 0.9, 0.95),
    (docks, city.jammed, 0.7, 0.95),
    ({battery["bike"] for battery in report["batteries"]}, flat - bikes.keys(), 0.95, 0.9),
]:
    right = len(found & real)
    assert right > 0 and right >= share_found * len(real) and right >= share_right * len(found), (right, len(real), len(found))
