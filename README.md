# fewerbits

Reduces an album's sample depth, with dither where it's needed. It finds how many bits each track
really uses, chooses one gain that can't clip, applies your fades, and adds triangular noise before
it rounds. Tracks that already fit keep their samples, and gaps of true silence stay silent.

## Running it

Build it with `stet build -o tmp/fewerbits`. Tracks are raw PCM: signed, little-endian and
interleaved, with no header. This makes two 24-bit stereo tracks, and finishes them for a CD:

```sh
cd tmp
python3 - <<'END'
import math
tone = [round(8e5 * math.cos(i // 2 / 16)) for i in range(2 * 44100 * 4)]
tracks = {"1-song.raw": tone + [0] * 88200 + tone, "2-old.raw": [n // 256 * 256 for n in tone]}
for name, samples in tracks.items():
    open(name, "wb").write(b"".join(n.to_bytes(3, "little", signed=True) for n in samples))
END
./fewerbits --from 24 --bits 16 --fade-out 1-song.raw 3s --out cd 1-song.raw 2-old.raw
```
```text
Gain: 0 dB
track       frames  bits         peak         gaps  result      RMS error  worst error
1-song.raw  396900    24  -20.41 dBFS  1 (1.000 s)  dithered   -96.3 dBFS     1.48 LSB
2-old.raw   176400    16  -20.41 dBFS         none  unchanged        none         none
```

`bits` is what the track really uses, and `peak` is its level after the gain and the fades. The
error is how far the dithered samples are from those that the gain and the fades called for. An LSB
is one step of the finished depth.

| Option | Meaning |
|-|-|
| `--from BITS` | What each raw sample is stored in: 8, 16, 24 or 32 |
| `--bits BITS` | The depth to finish at, from 2 to 24 |
| `--out FOLDER` | A new folder, which gets each track under its own name |
| `--fade-in TRACK TIME`, `--fade-out TRACK TIME` | A linear fade, such as `50ms` or `8s`. Repeat it for other tracks |
| `--channels N`, `--rate HZ` | 2 and 44100 by default |
| `--seed N` | Chooses the noise. It's 0 by default |
| `--block FRAMES` | How much is read at once. It only affects speed and memory |

Finished tracks are raw PCM too, in the fewest whole bytes. A 20-bit sample is at the top of three.
The exit code is 1 if a file couldn't be read or saved, 2 if an option or a track was refused, and 3
if the album was saved but its report was lost.

On four cores, a double album of 96 kHz, 24-bit stereo (160 minutes, or 5.5 GB) takes about a second
and 4 MB of memory, if its files are in the system's cache. A tenth of that goes on the first pass,
and the rest is the time that the disk takes to save the result.

## How sure it is

**Proved**
- The album's gain leaves room for any noise on the loudest samples that were found to need dither.
  It never turns a 16-bit album down by more than 0.0004 dB.
- No sample wraps around in the vector loops that dither. Each comes out at the target depth, and
  under 1.5 LSB from the one that was wanted.
- A finished block has just as many samples as the raw one.
- A track that was found to fit, with no gain or fade, has no dither in its plan. Nor does any frame
  of a gap that was found.

**Checked on every run**
- Samples are checked for headroom again as they're dithered, and a file's size and time are checked
  after each stretch of it is read. If either check fails, nothing is saved.

**Only tested**
- Finding a track's bits, peaks and gaps, the shape of its fades, carrying out its plan, and joining
  its blocks, from several cores, into a file of the right length. That the gain is no lower than it
  has to be.
- That a seed gives exactly the samples of the plain version, test/plain.stet, in blocks of any size.
  The built program is compared with it too, so that covers the real vector instructions.
- That the error is a flat and steady hiss, with no harmonics, and that the report measures it.
- That the album is saved whole or not at all, through a kill, a power cut, a failing disk or a
  second run, and that nothing is written over.
