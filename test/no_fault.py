#!/usr/bin/env python3
# Runs the built program against a made-up city of 4,800 bikes, 40% of them electric, before and
# after the workshop has seen to every bike that it lists.
import pathlib
import sys
import time

sys.dont_write_bytecode = True
sys.path.insert(0, str(pathlib.Path(__file__).resolve().parent.parent / "demo"))
from city import City, stamp
from reports import listed, report_of

city = City(stations=400)
bikes, docks_before = listed(report_of(city))
for bike in bikes:
    city.record("/repairs", {"bike": bike, "completed_at": stamp(time.time()), "no_fault": bike not in city.broken})
bikes_after, docks_after = listed(report_of(city))

# Each jammed dock that sent a sound bike to the workshop is now listed, and little else is new.
traps = {(bike["station"], bike["dock"]) for name, bike in bikes.items() if name not in city.broken} & city.jammed
assert traps and not traps & docks_before and traps | docks_before <= docks_after, (traps, docks_before, docks_after)
right = len(docks_after & city.jammed)
assert right >= 0.8 * len(city.jammed) and right >= 0.95 * len(docks_after), (right, len(city.jammed), len(docks_after))
assert not bikes_after, bikes_after
