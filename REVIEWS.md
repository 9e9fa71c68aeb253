# Reviews

## 2027-01-09, at af3e287

### Bug: finishing the program's own output again distorts quiet music

**Input.** A quiet tone is finished for a CD, and that CD is then turned down for streaming. No
`--seed` is typed.

```sh
python3 - <<'END'
import math, wave
tone = [round(256 * math.sin(2 * math.pi * i / 48)) for i in range(30 * 48000)]  # 1 kHz, -90.3 dBFS
with wave.open("t.wav", "wb") as file:
    file.setparams((1, 3, 48000, 0, "NONE", ""))
    file.writeframes(b"".join(n.to_bytes(3, "little", signed=True) for n in tone))
END
fewerbits --bits 16 --out cd t.wav
fewerbits --bits 16 --gain -1 --out web cd/t.wav
python3 - <<'END'
import array, cmath, math, wave
for name in "cd/t.wav", "web/t.wav":
    samples = array.array("h", wave.open(name).readframes(1 << 30))
    for khz in 3, 5, 7:
        total = sum(sum(samples[k::48]) * cmath.exp(-2j * math.pi * khz * k / 48) for k in range(48))
        print(name, khz, "kHz:", round(20 * math.log10(2 * abs(total) / len(samples) / 32768), 1))
END
```

**The right answer.** No harmonics. Rule 6 in NOTES.md says that quiet endings aren't distorted, and
that all that rounding leaves is a steady hiss. cd/t.wav has none: at 3, 5 and 7 kHz it's at -148
dBFS or lower, which is the hiss's own level in this measurement.

**What it did.** It exits 0 and says `dithered`, with an RMS error of -96.8 dBFS and no warning. But
web/t.wav has harmonics, up to 27 dB above that level, and its hiss is 2 dB louder than it is with
another seed. A fade, or a gain that the program chooses, does it too. These are in dBFS:

| Second run, on cd/t.wav | 3 kHz | 5 kHz | 7 kHz | The highest of them with `--seed 1` |
|-|-|-|-|-|
| `--gain -1` | -126.7 | -121.3 | -133.3 | -151.7 |
| `--gain -6` | -115.6 | -126.2 | -126.7 | -148.6 |
| `--fade-out t.wav 30s` | -118.5 | -148.2 | -137.3 | -146.8 |
| No option, and a second track that peaks at 2.0 | -115.6 | -126.1 | -126.7 | -149.2 |

Tones at -87, -78 and -70 dBFS show it too. One run with `--gain -1`, straight from t.wav, is clean.
Whoever fixes it should know that rule 11 promises the last two rows their present bytes.

### For the owner to decide

I saw each of these. All but the last are gaps that README.md or NOTES.md names.
- **An album's own figure may be refused as its `--gain`.** A float WAV of 0.5, 1.3, 0.75 and 0.25,
  at `--bits 16`, reports -2.279264 dB. With `--gain -2.279264` it exits 2, and advises -2.279265.
  A bonus track as loud as its album meets this, and that's one of the two uses in the ticket.
- **A change during a run that keeps the file's size and time is missed.** In a long WAV of 16-bit
  music in 24 bits, I wrote 24-bit music over the last second during the second pass, and put the
  time back. It exited 0, and called the track `unchanged`, so that second got no dither.
- **With `--from`, any unknown file is finished as samples.** Raw floats that peak at -20 dBFS came
  out as noise that peaks at -4.79, with exit 0. A made-up MP3 with no tag came out at full scale.
- **Ctrl-C leaves the unfinished album in a hidden folder**, until the next run for that output.
- **A peak is wrong below about -170 dBFS.** With `--from 24 --bits 16 --gain -60`, a track of 1 and
  -1 shows -186.64 dBFS for -198.47, and one of 1, 0, 2 and 3 shows `silent`. That's far under the
  hiss, and the samples are right.

### Tried, with nothing found
- 6,000 random albums against a separate Python version, comparing every byte, the report, and the
  advice in a refusal. They had every encoding and depth, up to 255 channels, overs, fades, gaps at
  the 10 ms edge, odd chunks and pad bytes, and gains a millionth either side of the highest safe one.
- About 50 spellings of `--gain`, and odd fade times, track names and output names.
- A WAV cut at every byte, 4,000 with damaged bytes, two joined, and one inside another's chunk.
  The damaged ones that were accepted came through a second run unchanged.
- A track that's cut, replaced or removed during a run, links, a pipe, a limit on file size, the
  output's name being taken, and 1,200 races of three runs with different gains.
- A 4 GB float WAV (3 to 8 s), 2 GB of silence, 1.2 million gaps, and 5,000 tracks.

Not tried: files from a real editor, and any processor but this one's kind.
