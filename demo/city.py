"""A made-up city with planted faults, which stands in for the feed and the workshop.

    python3 demo/city.py PROGRAM [ARGUMENTS]

runs the program against it, and then prints what was really wrong.
"""
import heapq
import http.server
import json
import os
import random
import subprocess
import sys
import threading
import time
import urllib.parse

HOUR = 3600
DAY = 24 * HOUR
DOCKS = 24
BIKES_PER_STATION = 12
PAGE = 2000

# How likely a rider is to take such a bike, compared with a sound one, and to bring it straight back.
FAULTS = {None: (1, 0.02), "flat tire": (0.02, 0.9), "slipping gears": (1, 0.85)}

# The same for an electric bike, compared with a plain one, and for one whose battery is flat.
CHARGED = (3, 0)
FLAT = (0.05, 0.7)
LOW_CHARGE = 20


def stamp(at):
    return time.strftime("%Y-%m-%dT%H:%M:%SZ", time.gmtime(at))


class Servers:
    """Stands in for the feed and the workshop, and serves whatever has been recorded."""

    def __init__(self):
        self.lists = {"/dock-events": [], "/trips": [], "/repairs": []}

    def record(self, path, item):
        self.lists[path].append(json.dumps(item))

    def run(self, command, port=0, **options):
        """Serves the city on the loopback address for as long as the command runs."""
        lists = self.lists

        class Handler(http.server.BaseHTTPRequestHandler):
            def do_GET(self):
                url = urllib.parse.urlsplit(self.path)
                items = lists[url.path]
                start = int(dict(urllib.parse.parse_qsl(url.query)).get("cursor", 0))
                cursor = json.dumps(str(start + PAGE) if start + PAGE < len(items) else None)
                body = f'{{"items":[{",".join(items[start:start + PAGE])}],"next":{cursor}}}'.encode()
                self.send_response(200)
                self.send_header("Content-Length", str(len(body)))
                self.end_headers()
                self.wfile.write(body)

            def log_message(self, *_):
                pass

        with http.server.ThreadingHTTPServer(("127.0.0.1", port), Handler) as server:
            threading.Thread(target=server.serve_forever, daemon=True).start()
            url = f"http://127.0.0.1:{server.server_port}"
            try:
                return subprocess.run(command, env={**os.environ, "FEED_URL": url, "WORKSHOP_URL": url}, **options)
            finally:
                server.shutdown()


class City(Servers):
    """The last week, with hourly snapshots, staff moves, repairs, battery swaps and a feed that loses records."""

    def __init__(self, stations=20, rides_per_bike_per_day=5, seed=1, electric=0.4):
        super().__init__()
        self.random = random.Random(seed)
        self.docks = {f"Station {n + 1:02}": {} for n in range(stations)}
        self.names = list(self.docks)
        self.seq = dict.fromkeys(self.names, 0)
        self.broken = {}
        self.jammed = set()
        self.agenda = []
        self.planned = 0
        self.trips = 0

        bikes = [f"B{n + 1:04}" for n in range(stations * BIKES_PER_STATION)]
        for n, bike in enumerate(bikes):
            self.docks[self.names[n % stations]][str(n // stations + 1)] = bike
        electric_bikes = self.random.sample(bikes, round(len(bikes) * electric))
        self.charges = {bike: self.random.randint(LOW_CHARGE, 100) for bike in electric_bikes}

        end = int(time.time()) - 60
        start = end - 7 * DAY + HOUR
        self.outages = {name: self.random.randrange(start, end) for name in self.names[::4]}
        for name in self.names:
            for at in range(start, end, HOUR):
                self.plan(at, self.snapshot, name)
        for _ in range(len(bikes) * rides_per_bike_per_day * 7):
            self.plan(self.random.randrange(start + 1, end), self.ride)
        for _ in range(len(bikes) // 2):
            self.plan(self.random.randrange(start + 1, end), self.rebalance)

        for n, bike in enumerate(self.random.sample(bikes, len(bikes) // 25)):
            fault = "flat tire" if n % 2 else "slipping gears"
            self.plan(self.random.randrange(start, start + 3 * DAY), self.break_bike, bike, fault)
            if n % 3 == 0:
                self.plan(end - self.random.randrange(HOUR, DAY), self.repair, bike)
        for name in self.random.sample(self.names, stations // 10):
            dock = str(self.random.randint(1, BIKES_PER_STATION))
            self.jammed.add((name, dock))
            self.plan(start + 3 * DAY, self.move_by_staff, name, dock)

        while self.agenda and self.agenda[0][0] < end:
            self.now, _, action, arguments = heapq.heappop(self.agenda)
            action(*arguments)

    def plan(self, at, action, *arguments):
        self.planned += 1
        heapq.heappush(self.agenda, (at, self.planned, action, arguments))

    def report(self, station, **change):
        self.seq[station] += 1
        is_offline = 0 <= self.now - self.outages.get(station, 0) < 8 * HOUR
        if not is_offline and self.random.random() > 0.002:
            event = {"station": station, "seq": self.seq[station], "at": stamp(self.now), "change": change}
            self.record("/dock-events", event)

    def charge(self, bike):
        return {"charge": self.charges[bike]} if bike in self.charges else {}

    def parked(self, dock, bike):
        """A city with no electric bikes sends no kinds."""
        kind = {"kind": "electric" if bike in self.charges else "plain"} if self.charges else {}
        return {"dock": dock, "bike": bike, **kind, **self.charge(bike)}

    def is_flat(self, bike):
        return bike in self.charges and self.charges[bike] < LOW_CHARGE

    def snapshot(self, station):
        bikes = [self.parked(dock, bike) for dock, bike in self.docks[station].items()]
        self.report(station, type="snapshot", bikes=bikes)

    def break_bike(self, bike, fault):
        self.broken[bike] = fault

    def repair(self, bike):
        del self.broken[bike]
        self.record("/repairs", {"bike": bike, "completed_at": stamp(self.now)})

    def drain(self, bike, seconds):
        was_flat = self.is_flat(bike)
        self.charges[bike] = max(self.charges[bike] - seconds // 300, 0)
        if self.is_flat(bike) and not was_flat:
            self.plan(self.now + self.random.randrange(HOUR, 36 * HOUR), self.swap_battery, bike)

    def swap_battery(self, bike):
        self.charges[bike] = 100

    def habits(self, bike):
        """How likely a rider is to take this bike, and to bring it straight back."""
        appeal, returns = FAULTS[self.broken.get(bike)]
        if bike not in self.charges:
            return appeal, returns
        battery = FLAT if self.is_flat(bike) else CHARGED
        return appeal * battery[0], max(returns, battery[1])

    def ride(self):
        station = self.random.choice(self.names)
        docks = [dock for dock in self.docks[station] if (station, dock) not in self.jammed]
        habits = [self.habits(self.docks[station][dock]) for dock in docks]
        appeal = [habit[0] for habit in habits]
        if self.random.random() >= sum(appeal):
            return
        [n] = self.random.choices(range(len(docks)), appeal)
        if self.random.random() < habits[n][1]:
            self.leave(station, docks[n], "rider", station, self.random.randint(20, 150))
        else:
            self.leave(station, docks[n], "rider", self.destination(), self.random.randint(300, 1800))

    def destination(self):
        return min(self.random.sample(self.names, 2), key=lambda name: len(self.docks[name]))

    def rebalance(self):
        self.move_by_staff(self.random.choice(self.names), str(self.random.randint(1, DOCKS)))

    def move_by_staff(self, station, dock):
        if dock in self.docks[station]:
            self.leave(station, dock, "staff", self.destination(), HOUR)

    def leave(self, station, dock, by, destination, seconds):
        bike = self.docks[station].pop(dock)
        self.trips += 1
        trip = {"id": f"T{self.trips}", "bike": bike, "by": by, "start": {"station": station, "at": stamp(self.now)}}
        self.report(station, type="undocked", dock=dock, bike=bike, trip=trip["id"], **self.charge(bike))
        if by == "rider" and bike in self.charges:
            self.drain(bike, seconds)
        self.plan(self.now + seconds, self.arrive, trip, destination)

    def arrive(self, trip, station):
        free = [str(n) for n in range(1, DOCKS + 1) if str(n) not in self.docks[station]]
        if not free:
            return self.plan(self.now + 300, self.arrive, trip, self.destination())
        dock = self.random.choice(free)
        self.docks[station][dock] = trip["bike"]
        self.report(station, type="docked", **self.parked(dock, trip["bike"]))
        self.record("/trips", {**trip, "end": {"station": station, "at": stamp(self.now)}})


if __name__ == "__main__":
    if len(sys.argv) < 2:
        sys.exit(__doc__)
    city = City()
    code = city.run(sys.argv[1:]).returncode
    print("\nReally broken:", ", ".join(f"{bike} ({fault})" for bike, fault in sorted(city.broken.items())), file=sys.stderr)
    print("Really jammed:", ", ".join(f"{name} dock {dock}" for name, dock in sorted(city.jammed)), file=sys.stderr)
    print("Really flat:", ", ".join(sorted(filter(city.is_flat, city.charges))), file=sys.stderr)
    sys.exit(code)
