#!/usr/bin/env python3
"""Tries the built program on WAVs that another library writes and reads, and on the largest."""
import os
import random
import resource
import shutil
import struct
import subprocess
import wave


def run(*words):
    shutil.rmtree("out", ignore_errors=True)
    command = [os.environ["PROGRAM"], "--out=out", *words]
    return subprocess.run(command, capture_output=True, text=True)


def finish(*words):
    outcome = run(*words)
    assert outcome.returncode == 0, outcome
    return outcome.stdout


def header(name, size):
    return name + struct.pack("<I", size)


def start_wav(file, tag, width, rest_size):
    """Writes as far as the end of a mono format chunk."""
    file.write(header(b"RIFF", 28 + rest_size) + b"WAVE" + header(b"fmt ", 16))
    file.write(struct.pack("<HHIIHH", tag, 1, 48_000, 48_000 * width, width, 8 * width))


def read(path):
    with open(path, "rb") as file:
        return file.read()


def flip_signs(samples):
    return bytes(byte ^ 0x80 for byte in samples)


# Python's own reader finds the samples that the same music gets as a raw track.
for width in (1, 2, 3, 4):
    music = random.Random(width).randbytes(3 * width * 1001)
    with open("take.raw", "wb") as file:
        file.write(music)
    with wave.open("take.wav", "wb") as file:
        file.setparams((3, width, 22_050, 0, "NONE", ""))
        file.writeframes(flip_signs(music) if width == 1 else music)
    for bits in (5, 8, 16, 20):
        finish(f"--bits={bits}", f"--from={8 * width}", "--channels=3", "--rate=22050", "take.raw")
        wanted = read("out/take.raw")
        finish(f"--bits={bits}", "take.wav")
        with wave.open("out/take.wav") as file:
            assert file.getparams()[:4] == (3, (bits + 7) // 8, 22_050, 1001)
            assert file.readframes(1001) == (flip_signs(wanted) if bits <= 8 else wanted)

# The longest WAV of floating point, whose only sound is an over at its very end.
frames = (2**32 - 37) // 4
with open("long.wav", "wb") as file:
    start_wav(file, tag=3, width=4, rest_size=8 + 4 * frames)
    file.write(header(b"data", 4 * frames))
    file.seek(4 * (frames - 1), os.SEEK_CUR)
    file.write(struct.pack("<f", -16.0))
assert finish("--bits=24", "long.wav").startswith("Gain: -24.0824")
with wave.open("out/long.wav") as file:
    assert file.getnframes() == frames
    file.setpos(frames - 2)
    last_two = file.readframes(2)
    assert last_two[:3] == bytes(3)
    assert int.from_bytes(last_two[3:], "little", signed=True) <= 2 - 2**23

# At 24 bits, these 16-bit frames just fit in a WAV, and one more doesn't.
most_frames = (2**32 - 38) // 3
for frames, exit_code in ((most_frames, 0), (most_frames + 1, 2)):
    with open("long.wav", "wb") as file:
        start_wav(file, tag=1, width=2, rest_size=8 + 2 * frames)
        file.write(header(b"data", 2 * frames))
        file.truncate(44 + 2 * frames)
    outcome = run("--bits=24", "long.wav")
    assert outcome.returncode == exit_code, outcome
    if exit_code == 0:
        assert os.path.getsize("out/long.wav") == 44 + 3 * frames
    else:
        assert "long.wav: once finished, it would be too large" in outcome.stderr
        assert not os.path.exists("out")

# Neither a picture of 200 MB nor ten million markers is held in memory.
megabyte = random.Random(5).randbytes(1_000_000)
markers = (header(b"note", 1) + b"x\0") * 100_000
with open("tagged.wav", "wb") as file:
    start_wav(file, tag=1, width=2, rest_size=8 + 200 * len(megabyte) + 12 + 100 * len(markers))
    file.write(header(b"id3 ", 200 * len(megabyte)))
    file.writelines([megabyte] * 200)
    file.write(header(b"data", 4) + b"1234")
    file.writelines([markers] * 100)
finish("--bits=16", "tagged.wav")
subprocess.run(["cmp", "tagged.wav", "out/tagged.wav"], check=True)

# This is in kilobytes.
assert resource.getrusage(resource.RUSAGE_CHILDREN).ru_maxrss < 50_000

shutil.rmtree("out")
os.remove("long.wav")
os.remove("tagged.wav")
