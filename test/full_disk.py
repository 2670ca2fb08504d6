#!/usr/bin/env python3
# Runs the built program against servers that are fine, with its output going to a full disk.
import os
import pathlib
import subprocess
import sys

sys.dont_write_bytecode = True
from sound_city import SoundCity

if not os.path.exists("/dev/full"):
    pathlib.Path(os.environ["SKIP_FILE"]).write_text("this machine has no /dev/full")
    sys.exit(0)

with open("/dev/full", "w") as full:
    result = SoundCity(stations=2, bikes=12, trips=30).run([os.environ["PROGRAM"]], stdout=full, stderr=subprocess.PIPE)
assert result.returncode == 3 and b"the lists are incomplete" in result.stderr, result
