#!/usr/bin/env python3
# Runs the built program, $PROGRAM, on the longest report: the most segments, each of which breaks
# the most heating rules. Its 12 GB are counted as they go by.
import os
import struct
import subprocess
import zlib

SEGMENTS = 0xFFFF
PROGRAM = os.environ["PROGRAM"]

# No ramp rate is a number, which breaks every heating rule.
data = b"PMRX" + struct.pack("<HHH", 1, SEGMENTS, 1)
data += struct.pack("<BeBeBe", 5, float("nan"), 1, 600, 3, 10) * SEGMENTS
data += struct.pack("<Be", 9, 200) + struct.pack("<Be", 10, 0) * 4
with open("r", "wb") as file:
    file.write(data + struct.pack("<I", zlib.crc32(data)))

ranges = subprocess.check_output([PROGRAM, "--rules"]).splitlines(keepends=True)[8:16]
band = "heating between 1 °C and 2 °C limits ramp rate to 2 °C/min"
with open("plant.txt", "wb") as file:
    file.writelines(ranges + [f"rule {number}: {band}\n".encode() for number in range(17, 1000)])

run = subprocess.Popen([PROGRAM, "--all", "--plant", "plant.txt", "r"], stdout=subprocess.PIPE)
count = int(subprocess.check_output(["wc", "-l"], stdin=run.stdout))

# Each segment breaks the ramp's range too.
assert (run.wait(), count) == (1, (983 + 1) * SEGMENTS), (run.returncode, count)
