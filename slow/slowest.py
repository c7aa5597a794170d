#!/usr/bin/env python3
"""Times the slowest known rules within the limits, which README.md quotes.

After `stet build`, run it as `PROGRAM=tmp/main slow/slowest.py`.
"""
import os
import subprocess
import time

BUDDING = "F[++++X][----X]" * 100
ZIGZAG = "F" * 200 + "<" + "F++++++++F--------" * 50

start = time.monotonic()
command = [os.environ["PROGRAM"], "--fork", BUDDING, "--curl", BUDDING, "--feather", ZIGZAG]
subprocess.run(command, check=True, stdout=subprocess.DEVNULL)
print(f"The slowest known rules took {time.monotonic() - start:.0f} seconds.")
