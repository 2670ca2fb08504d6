#!/usr/bin/env python3
# Runs the built program against made-up cities, and compares its lists with what was really wrong.
import copy
import json
import pathlib
import sys
import time

sys.dont_write_bytecode = True
sys.path.insert(0, str(pathlib.Path(__file__).resolve().parent.parent / "demo"))
from city import HOUR, City, stamp
from reports import listed, report_of


def with_outage(city, hours_ago, hours=8):
    """The same city, with some hours of events and trips lost at every station."""
    start = time.time() - hours_ago * HOUR
    first, last = stamp(start), stamp(start + hours * HOUR)
    partial = copy.copy(city)
    partial.lists = {
        **city.lists,
        "/dock-events": [e for e in city.lists["/dock-events"] if not first <= json.loads(e)["at"] < last],
        "/trips": [t for t in city.lists["/trips"] if not first <= json.loads(t)["start"]["at"] < last],
    }
    return partial


def docks_in_silence(city, report):
    """The unconfirmed docks of the stations whose events have stopped, or of a bike that has since come to one."""
    last_heard = {event["station"]: event["at"] for event in map(json.loads, city.lists["/dock-events"])}
    silent = {station: at for station, at in last_heard.items() if at < stamp(time.time() - 2 * HOUR)}
    trips = map(json.loads, city.lists["/trips"])
    visitors = {trip["bike"] for trip in trips if (end := trip["end"])["station"] in silent and end["at"] > silent[end["station"]]}
    return {(dock["station"], dock["dock"]) for dock in report["unconfirmed"]["docks"] if dock["station"] in silent or visitors & set(dock["bikes"])}


# In the demo's city, with or without its electric bikes, it finds every fault, blames nothing else,
# and sends the van to the right docks.
for town in City(electric=0), City():
    report = report_of(town)
    bikes, docks = listed(report)
    assert bikes.keys() == town.broken.keys(), (bikes, town.broken)
    assert docks == town.jammed, (docks, town.jammed)
    assert bool(report["batteries"]) == bool(town.charges)
    places = {bike: (station, dock) for station, here in town.docks.items() for dock, bike in here.items()}
    for bike in [*bikes.values(), *report["batteries"]]:
        assert places.get(bike["bike"]) == (None if bike in report["away"] else (bike["station"], bike["dock"])), bike

# Among 4,800 bikes and 168,000 trips, chance hides a few faults and frames a few sound bikes. A few
# stations are silent at the end, and a dock that they put in doubt can only be unconfirmed.
city = City(stations=400, electric=0)
report = report_of(city)
bikes, docks = listed(report)
for found, in_doubt, real in (bikes.keys(), set(), city.broken.keys()), (docks, docks_in_silence(city, report), city.jammed):
    right = len(found & real)
    assert right + len(in_doubt & real) >= 0.9 * len(real) and right >= 0.95 * len(found), (right, in_doubt, len(real), len(found))

# Among 1,800 bikes, an outage puts nothing on a list. An early one hides jammed docks' refusals, a
# late one hides the rides that clear sound bikes, and the last is still going on.
city = City(stations=150, electric=0)
bikes, docks = listed(report_of(city))
for hours_ago in 150, 20, 8:
    bikes_left, docks_left = listed(report_of(with_outage(city, hours_ago)))
    assert bikes_left.keys() <= bikes.keys() and docks_left <= docks, hours_ago
    if hours_ago == 150:
        assert len(bikes_left) >= 0.8 * len(bikes), (len(bikes_left), len(bikes))

# When two hours of yesterday are lost, or the feed is three hours stale, the van still has
# somewhere to go.
for hours_ago, hours in (20, 2), (3, 3):
    report = report_of(with_outage(city, hours_ago, hours))
    (sure_bikes, sure_docks), (other_bikes, other_docks) = listed(report), listed(report["unconfirmed"])
    assert not sure_bikes.keys() & other_bikes.keys() and not sure_docks & other_docks, hours_ago
    for shown, whole in (sure_bikes.keys() | other_bikes.keys(), bikes.keys()), (sure_docks | other_docks, docks):
        right = len(shown & whole)
        assert right >= 0.9 * len(whole) and right >= 0.9 * len(shown), (hours_ago, right, len(whole), len(shown))
