#!/usr/bin/env python3
"""Runs a full CD's worth of 24-bit stereo through the built program: 80 minutes, or 1.3 GB."""
import filecmp
import os
import random
import resource
import shutil
import subprocess
import time

RATE = 44_100
SECONDS = 400
GAP = range(100, 103)  # These seconds of each track are silent.
TRACKS = [f"{number:02}.raw" for number in range(1, 13)]


def finish(folder, *options):
    fades = [word for name in TRACKS for word in ("--fade-out", name, "8s")]
    command = [os.environ["PROGRAM"], "--from=24", "--bits=16", f"--out={folder}"]
    start = time.monotonic()
    report = subprocess.check_output([*command, *fades, *options, *TRACKS], text=True)
    print(f"{folder}: {time.monotonic() - start:.2f} s")
    return report


# The music is white noise, which reaches full scale.
second = random.Random(1).randbytes(6 * RATE)
with open(TRACKS[0], "wb") as file:
    for at in range(SECONDS):
        file.write(bytes(len(second)) if at in GAP else second)
for name in TRACKS[1:]:
    os.link(TRACKS[0], name)

report = finish("usual")
assert report.startswith("Gain: -0.000"), report
assert report.count("1 (3.000 s)  dithered  -96.3 dBFS") == len(TRACKS), report

# Memory goes by the block size, and not by the size of a track. This is in kilobytes.
assert resource.getrusage(resource.RUSAGE_CHILDREN).ru_maxrss < 100_000

for name in TRACKS:
    assert os.path.getsize(f"usual/{name}") == 4 * RATE * SECONDS
    with open(f"usual/{name}", "rb") as file:
        file.seek(4 * RATE * GAP.start)
        assert not any(file.read(4 * RATE * len(GAP)))

# The same music gets other noise in another track.
assert not filecmp.cmp(f"usual/{TRACKS[0]}", f"usual/{TRACKS[1]}", shallow=False)

assert finish("odd", "--block=10007") == report
for name in TRACKS:
    assert filecmp.cmp(f"usual/{name}", f"odd/{name}", shallow=False)

shutil.rmtree("usual")
shutil.rmtree("odd")

report = finish("asked", "--seed=5", "--gain", "-1.5dB")
assert report.startswith("Gain: -1.500000 dB, as asked\n"), report
assert report.count("-1.50 dBFS  1 (3.000 s)  dithered  -96.3 dBFS") == len(TRACKS), report
shutil.rmtree("asked")
