#!/usr/bin/env python3
"""Measures what a listener would hear in the built program's output.

The plain version shares the program's idea of dither, so this judges the sound itself.
"""
import cmath
import math
import os
import statistics
import struct
import subprocess
import tempfile

RATE = 48_000
WINDOW = 4096
WINDOWS = 64
TONE_BIN = 85  # About 1 kHz, with a whole number of cycles in a window.


def finish(samples, *runs):
    """Takes 24-bit mono samples through runs that end at 16 bits, as a track called `take`.

    Each run is a depth and any options. Returns the finished samples and the last report.
    """
    folder, stored_bits = tempfile.mkdtemp(dir="."), 24
    with open(f"{folder}/take", "wb") as file:
        file.write(b"".join(n.to_bytes(3, "little", signed=True) for n in samples))
    for bits, *options in map(str.split, runs):
        command = [os.environ["PROGRAM"], f"--from={stored_bits}", f"--bits={bits}", *options]
        command += ["--channels=1", f"--rate={RATE}", "--out=next", "take"]
        report = subprocess.check_output(command, cwd=folder, text=True)
        folder, stored_bits = f"{folder}/next", 8 * math.ceil(int(bits) / 8)
    with open(f"{folder}/take", "rb") as file:
        return struct.unpack(f"<{len(samples)}h", file.read()), report


def fft(xs):
    if len(xs) == 1:
        return xs
    even, odd = fft(xs[::2]), fft(xs[1::2])
    odd = [x * cmath.exp(-2j * math.pi * k / len(xs)) for k, x in enumerate(odd)]
    return [a + b for a, b in zip(even, odd)] + [a - b for a, b in zip(even, odd)]


def windows(xs):
    return [xs[at : at + WINDOW] for at in range(0, len(xs), WINDOW)]


def tallest_spike_db(errors):
    """How far the loudest frequency in the error stands above the usual one."""
    spectra = [fft(window) for window in windows(errors)]
    power = [sum(abs(spectrum[k]) ** 2 for spectrum in spectra) for k in range(WINDOW // 2)]
    return 10 * math.log10(max(power) / statistics.median(power))


def loudest_harmonic_dbfs(samples):
    """The loudest harmonic of 1 kHz, in 16-bit samples."""
    cycle = [sum(samples[at::48]) for at in range(48)]
    loudest = max(
        abs(sum(n * cmath.exp(-2j * math.pi * khz * at / 48) for at, n in enumerate(cycle)))
        for khz in range(2, 24)
    )
    return 20 * math.log10(2 * loudest / len(samples) / 32768)


def rms(xs):
    return math.sqrt(statistics.fmean(x * x for x in xs))


def tone(steps):
    turn = 2 * math.pi * TONE_BIN / WINDOW
    return [round(256 * steps * math.sin(turn * i)) for i in range(1, WINDOW * WINDOWS + 1)]


# Plain rounding gives a quiet tone loud harmonics. With dither, the error is a flat hiss.
quiet = tone(1.2)
assert tallest_spike_db([round(n / 256) - n / 256 for n in quiet]) > 20
finished, report = finish(quiet, "16")
errors = [after - before / 256 for before, after in zip(quiet, finished)]
assert tallest_spike_db(errors) < 2.5, tallest_spike_db(errors)
assert f"{20 * math.log10(rms(errors) / 32768):.1f} dBFS" in report, report
assert abs(float(report.split()[-2]) - max(map(abs, errors))) < 0.01, report

# A tone that plain rounding would erase is still there, at its own level.
faint = tone(0.25)
finished, _ = finish(faint, "16")
level = sum(a * b / 256 for a, b in zip(finished, faint)) / sum((b / 256) ** 2 for b in faint)
assert abs(level - 1) < 0.03, level

# The hiss stays steady while a fade takes a tone down to nothing.
ending = tone(4)
finished, _ = finish(ending, f"16 --fade-out take {len(ending) * 10**6 // RATE}us")
wanted = [n / 256 * (len(ending) - 1 - i) / len(ending) for i, n in enumerate(ending)]
for window in windows([after - before for before, after in zip(wanted, finished)]):
    assert abs(rms(window) - 0.5) < 0.025, rms(window)

# A finished track can be finished again. Hiss alone measures up to about -143 dBFS here.
long_tone = [round(256 * math.sin(2 * math.pi * i / 48)) for i in range(48)] * 30_000
for runs in (
    ["16", "16 --gain -6"],
    ["16", "16 --fade-out take 30s"],
    ["20", "16"],
    ["20", "16", "16 --gain -1"],
):
    finished, _ = finish(long_tone, *runs)
    harmonic = loudest_harmonic_dbfs(finished)
    assert harmonic < -140, (runs, harmonic)

# The hiss of eight stems adds up as unrelated noise does, though they're finished one at a time.
stems = [tone(steps) for steps in range(10, 18)]
mix = map(sum, zip(*(finish(stem, "16")[0] for stem in stems)))
hiss = rms([after - sum(before) / 256 for after, before in zip(mix, zip(*stems))])
assert abs(20 * math.log10(hiss / 32768) + 87.3) < 0.1, 20 * math.log10(hiss / 32768)
