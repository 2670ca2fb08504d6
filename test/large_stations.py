#!/usr/bin/env python3
# Runs the built program against 126,000 trips at 60 stations of 60 sound bikes. slow/memory.py measures that.
import sys

sys.dont_write_bytecode = True
from reports import listed, report_of
from sound_city import SoundCity

report = report_of(SoundCity(stations=60, bikes=60, trips=2_100))
assert report["coverage"] == {"departures": 126_000, "reconstructed": 126_000, "interrupted_stations": 0}, report["coverage"]
assert listed(report["unconfirmed"]) == ({}, set()), report["unconfirmed"]

# Chance frames a few sound bikes among 3,600.
bikes, docks = listed(report)
assert len(bikes) <= 3 and not docks, (bikes, docks)
