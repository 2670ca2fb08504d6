#!/usr/bin/env python3
# Measures the built program's memory and time, and checks README.md's limits on the memory. The gate
# doesn't run this, so run it by hand:
#
#     stet build && PROGRAM=tmp/main slow/memory.py
import os
import pathlib
import sys

sys.dont_write_bytecode = True
sys.path.insert(0, str(pathlib.Path(__file__).resolve().parent.parent / "test"))
from sound_city import SoundCity

# A child starts with its parent's peak of memory, so a small parent has to measure it.
MEASURE = """
import resource, subprocess, sys
subprocess.run(sys.argv[1:], stdout=subprocess.DEVNULL, check=True)
used = resource.getrusage(resource.RUSAGE_CHILDREN)
print(used.ru_maxrss * 1024 / 1e9, used.ru_utime + used.ru_stime)
"""

# Each city, and the most GB that its run may take. A stale feed puts all of the evidence in doubt.
CITIES = [
    (dict(stations=60, bikes=60, trips=2_100), 1 / 3),
    (dict(stations=2_380, bikes=12, trips=420), 2.5),
    (dict(stations=476, bikes=60, trips=2_100), 2.5),
    (dict(stations=476, bikes=60, trips=2_100, hours_stale=3), 2.5),
    (dict(stations=12, bikes=300, trips=10_500), None),
    (dict(stations=4, bikes=900, trips=31_500), None),
]

fits = True
for city, limit in CITIES:
    result = SoundCity(**city).run([sys.executable, "-c", MEASURE, os.environ["PROGRAM"]], capture_output=True)
    assert result.returncode == 0, result.stderr
    memory, seconds = map(float, result.stdout.split())
    is_over = limit is not None and memory > limit
    fits &= not is_over
    print(f"{city}: {seconds:.0f} s, {memory:.2f} GB" + ", TOO MUCH" * is_over, flush=True)
sys.exit(0 if fits else 1)
