# A whole week's feed of sound bikes, at stations of one size.
import itertools
import pathlib
import random
import sys
import time

sys.path.insert(0, str(pathlib.Path(__file__).resolve().parent.parent / "demo"))
from city import DAY, HOUR, Servers, stamp

RIDE = 600


class SoundCity(Servers):
    """At random times, a rider takes any of a station's bikes, and brings it back to its dock ten minutes later."""

    def __init__(self, stations, bikes, trips, hours_stale=0):
        super().__init__()
        self.random = random.Random(1)

        # The hour's margin keeps the first records inside the days of a run that starts later.
        now = int(time.time()) - 60
        start, end = now - 7 * DAY + HOUR, now - hours_stale * HOUR
        for n in range(stations):
            self.add_station(f"Station {n + 1:03}", [f"B{n * bikes + m + 1:05}" for m in range(bikes)], trips, start, end)

    def add_station(self, station, bikes, trips, start, end):
        departures = [self.random.randrange(start + 1, end - RIDE) for _ in range(trips)]
        agenda = [(at, "snapshot") for at in range(start, end, HOUR)]
        agenda += [(at, "undocked") for at in departures] + [(at + RIDE, "docked") for at in departures]
        standing = [{"dock": str(n + 1), "bike": bike} for n, bike in enumerate(bikes)]
        away = []
        for seq, (at, kind) in zip(itertools.count(1), sorted(agenda)):
            if kind == "snapshot":
                change = {"bikes": standing}
            elif kind == "docked":
                change = away.pop(0)
                standing.append(change)
            else:
                away.append(standing.pop(self.random.randrange(len(standing))))
                change = {**away[-1], "trip": f"T{len(self.lists['/trips']) + 1}"}
                stops = {"start": {"station": station, "at": stamp(at)}, "end": {"station": station, "at": stamp(at + RIDE)}}
                self.record("/trips", {"id": change["trip"], "bike": change["bike"], "by": "rider", **stops})
            self.record("/dock-events", {"station": station, "seq": seq, "at": stamp(at), "change": {"type": kind, **change}})
