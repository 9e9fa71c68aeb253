# Reviews

## 2027-01-09, at af3e287

### Bug: finishing the program's own output again distorts quiet music

**Input.** A quiet tone is finished for a CD, and that CD is then turned down for streaming. No
`--seed` is typed.

```sh
python3 - <<'END'
import math, wave
tone = [round(256 * math.sin(2 * math.pi * i / 48)) for i in range(30 * 48000)]  # 1 kHz, -90.3 dBFS
with wave.open("t.wav", "wb") as file:
    file.setparams((1, 3, 48000, 0, "NONE", ""))
    file.writeframes(b"".join(n.to_bytes(3, "little", signed=True) for n in tone))
END
fewerbits --bits 16 --out cd t.wav
fewerbits --bits 16 --gain -1 --out web cd/t.wav
python3 - <<'END'
import array, cmath, math, wave
for name in "cd/t.wav", "web/t.wav":
    samples = array.array("h", wave.open(name).readframes(1 << 30))
    for khz in 3, 5, 7:
        total = sum(sum(samples[k::48]) * cmath.exp(-2j * math.pi * khz * k / 48) for k in range(48))
        print(name, khz, "kHz:", round(20 * math.log10(2 * abs(total) / len(samples) / 32768), 1))
END
```

**The right answer.** No harmonics. Rule 6 in NOTES.md says that quiet endings aren't distorted, and
that all that rounding leaves is a steady hiss. cd/t.wav has none: at 3, 5 and 7 kHz it's at -148
dBFS or lower, which is the hiss's own level in this measurement.

**What it did.** It exits 0 and says `dithered`, with an RMS error of -96.8 dBFS and no warning. But
web/t.wav has harmonics, up to 27 dB above that level, and its hiss is 2 dB louder than it is with
another seed. A fade, or a gain that the program chooses, does it too. These are in dBFS:

| Second run, on cd/t.wav | 3 kHz | 5 kHz | 7 kHz | The highest of them with `--seed 1` |
|-|-|-|-|-|
| `--gain -1` | -126.7 | -121.3 | -133.3 | -151.7 |
| `--gain -6` | -115.6 | -126.2 | -126.7 | -148.6 |
| `--fade-out t.wav 30s` | -118.5 | -148.2 | -137.3 | -146.8 |
| No option, and a second track that peaks at 2.0 | -115.6 | -126.1 | -126.7 | -149.2 |

Tones at -87, -78 and -70 dBFS show it too. One run with `--gain -1`, straight from t.wav, is clean.
Whoever fixes it should know that rule 11 promises the last two rows their present bytes.

### For the owner to decide

I saw each of these. All but the last are gaps that README.md or NOTES.md names.
- **An album's own figure may be refused as its `--gain`.** A float WAV of 0.5, 1.3, 0.75 and 0.25,
  at `--bits 16`, reports -2.279264 dB. With `--gain -2.279264` it exits 2, and advises -2.279265.
  A bonus track as loud as its album meets this, and that's one of the two uses in the ticket.
- **A change during a run that keeps the file's size and time is missed.** In a long WAV of 16-bit
  music in 24 bits, I wrote 24-bit music over the last second during the second pass, and put the
  time back. It exited 0, and called the track `unchanged`, so that second got no dither.
- **With `--from`, any unknown file is finished as samples.** Raw floats that peak at -20 dBFS came
  out as noise that peaks at -4.79, with exit 0. A made-up MP3 with no tag came out at full scale.
- **Ctrl-C leaves the unfinished album in a hidden folder**, until the next run for that output.
- **A peak is wrong below about -170 dBFS.** With `--from 24 --bits 16 --gain -60`, a track of 1 and
  -1 shows -186.64 dBFS for -198.47, and one of 1, 0, 2 and 3 shows `silent`. That's far under the
  hiss, and the samples are right.

### Tried, with nothing found
- 6,000 random albums against a separate Python version, comparing every byte, the report, and the
  advice in a refusal. They had every encoding and depth, up to 255 channels, overs, fades, gaps at
  the 10 ms edge, odd chunks and pad bytes, and gains a millionth either side of the highest safe one.
- About 50 spellings of `--gain`, and odd fade times, track names and output names.
- A WAV cut at every byte, 4,000 with damaged bytes, two joined, and one inside another's chunk.
  The damaged ones that were accepted came through a second run unchanged.
- A track that's cut, replaced or removed during a run, links, a pipe, a limit on file size, the
  output's name being taken, and 1,200 races of three runs with different gains.
- A 4 GB float WAV (3 to 8 s), 2 GB of silence, 1.2 million gaps, and 5,000 tracks.

Not tried: files from a real editor, and any processor but this one's kind.

## 2027-01-09, a second review, at 9970f25

### Bug: taking an album down in two steps distorts quiet music, with no gain or fade

This is a wider case of the bug above, which is still there. README.md's warning names only a track
that's turned down or faded, so it tells the user that this case is clean.

**Input.** A 20-bit master is made, and then a CD from that master. Only `--bits` is typed.

```sh
python3 - <<'END'
import math, wave
tone = [round(256 * math.sin(2 * math.pi * i / 48)) for i in range(30 * 48000)]  # 1 kHz, -90.3 dBFS
with wave.open("t.wav", "wb") as file:
    file.setparams((1, 3, 48000, 0, "NONE", ""))
    file.writeframes(b"".join(n.to_bytes(3, "little", signed=True) for n in tone))
END
fewerbits --bits 20 --out master t.wav
fewerbits --bits 16 --out cd master/t.wav
python3 - <<'END'
import array, cmath, math, wave
samples = array.array("h", wave.open("cd/t.wav").readframes(1 << 30))
for khz in 5, 7, 9:
    total = sum(sum(samples[k::48]) * cmath.exp(-2j * math.pi * khz * k / 48) for k in range(48))
    print(khz, "kHz:", round(20 * math.log10(2 * abs(total) / len(samples) / 32768), 1))
END
```

**The right answer.** No harmonics, by rule 6 in NOTES.md. master/t.wav has none, and nor does a CD
that's made straight from t.wav.

**What it did.** Both runs exit 0 and say `Gain: 0 dB` and `dithered`, and the CD's RMS error is an
ordinary -96.4 dBFS. But the CD has harmonics of -131.5, -127.8 and -129.1 dBFS. These are the
highest from 2 to 23 kHz, in dBFS. The last two columns are just the hiss in this measurement.

| Depths | The tone | Highest harmonic | With `--seed 1` in the second run | In one run |
|-|-|-|-|-|
| 24, 20, 16 | -90 dBFS | -127.8 | -146.5 | -147.5 |
| 24, 20, 16 | -70 dBFS | -127.7 | -145.2 | -147.4 |
| 24, 18, 16 | -90 dBFS | -118.6 | -143.7 | -147.5 |
| 24, 16, 12 | -66 dBFS | -103.5 | -122.4 | -122.8 |

Floating point to 24 bits and then to 16 showed nothing. No run here has `--gain`, so rule 11
promises every one of them its present bytes, and the owner has to choose between rules 6 and 11.

### For the owner to decide

I saw each of these.
- **The hiss flickers at the end of a reverb tail.** An undithered tail breaks into runs of zeros,
  and each of 10 ms is a gap, so rule 4 beats rule 6's "steady". With `--bits 16 --gain -1`, a 24-bit
  tail of low-passed noise that falls 12 dB a second had its hiss cut out 12 times in 0.7 s. The
  same tail in 16 bits had it cut out 20 times.
- **Tracks that are finished in separate runs all get the same noise,** since each is the first on
  its command line. Eight stems that were finished one at a time, and then summed, had hiss at -79.7
  dBFS. Finished in one run, they had -87.3.
- **Loudness tags go stale.** After `--gain -6`, a `bext` chunk still says -9 LUFS and a true peak of
  -0.1 dB, on a track that now peaks at -6.41. Rule 9 asks for that, but nothing warns of it.
- **"Couldn't save the album" may be said of one that's there.** If the very last sync fails (strace's
  `-e inject=fsync:error=EIO`), it exits 1 with that message and no report. The folder is whole, and
  trying again gives "it already exists".
- **A fade time with more than six places is refused,** such as `0.333333333s`, as if it weren't a
  length of time. NOTES.md says that a fade's time is rounded to the nearest frame.
- **A tiny gain is reported as `-0.000000 dB`,** for a 32-bit peak of 2^31 - 380 at `--bits 24`.

### Tried, with nothing found
- 2,000 random albums, comparing every byte and the report with those of the code for processors
  without AVX2 (by hiding it from a scratch copy of the program), and of the other way of saving,
  for a very long folder name. The 1,149 without `--gain` also match the build at 10ea37a (rule 11).
- About 700 runs with system calls set to fail: reads, writes, syncs, opens, closes, the rename and
  new threads. None left part of an album as the output. Stalls of 130 s did no harm.
- The noise of 16 million samples, at every lag: against itself, another track and other seeds.
- Track names with every byte, of 255 bytes, or alike but for case, accents or bytes that aren't
  UTF-8. Only one named like the hidden folder was refused.
- One core, few open files, closed standard streams, `..` after a link, an output on another disk,
  `--block` of 1 and of 2^63 - 1, five million chunks, and the speed of `--gain` on a 2 GB album.

Not tried: files from a real editor, ARM processors, and a real FAT or network disk. This review
wasn't asked to check README.md's list of what's proved.
