# fewerbits

fewerbits is a command for a musician who has finished mixes and needs them with fewer bits, such as
16 for a CD. Simply rounding the samples would distort quiet endings, so it first adds a trace of
triangular noise, called dither. It also applies your fades, and chooses one gain for the album at
which nothing can clip. Tracks that already fit keep their samples, and gaps of true silence stay
silent.

## Finishing an album

Tracks are WAVs, of integers or of 32-bit floating point. To try it, run this from the project's
top. It builds the program, and makes two 24-bit mixes, one of which holds only 16-bit music:

```sh
stet build -o tmp/fewerbits
cd tmp
mkdir -p mixes
python3 - <<'END'
import math, wave
tone = [round(8e5 * math.cos(i // 2 / 16)) for i in range(2 * 44100 * 4)]
tracks = {"1-song.wav": tone + [0] * 88200 + tone, "2-old.wav": [n // 256 * 256 for n in tone]}
for name, samples in tracks.items():
    with wave.open(f"mixes/{name}", "wb") as file:
        file.setparams((2, 3, 44100, 0, "NONE", ""))
        file.writeframes(b"".join(n.to_bytes(3, "little", signed=True) for n in samples))
END
```

Then finish them at 16 bits, with a fade at the end of the first, into a new folder called `cd`:

```sh
./fewerbits --bits 16 --fade-out 1-song.wav 3s --out cd mixes/*.wav
```
```text
Gain: 0 dB
track       frames  bits         peak         gaps  result      RMS error  worst error
1-song.wav  396900    24  -20.41 dBFS  1 (1.000 s)  dithered   -96.3 dBFS     1.48 LSB
2-old.wav   176400    16  -20.41 dBFS         none  unchanged        none         none
```

In this report, `bits` is what the track really uses, and `peak` is its level after the gain and the
fades. The error is how far the dithered samples are from those that the gain and the fades called
for. An LSB is one step of the finished depth.

| Option | Meaning |
|-|-|
| `--bits BITS` | The depth to finish at, from 2 to 24 |
| `--out FOLDER` | A new folder, which gets each track under its own name |
| `--fade-in TRACK TIME`, `--fade-out TRACK TIME` | A linear fade, such as `50ms`, `8s` or `8.571428571s`. Repeat it for other tracks |
| `--gain DB` | The album's gain, from -60 to 0 with up to six decimal places, such as `-1` or `-1.5dB` |
| `--seed N` | The seed of every track's noise |
| `--from BITS` | What each sample of a raw track is stored in: 8, 16, 24 or 32. WAVs don't need it |
| `--channels N`, `--rate HZ` | For raw tracks, 2 and 44100 by default. A WAV has its own, and is refused if you type others |
| `--block FRAMES` | How much is read at once. It only affects speed and memory. A very small one takes more of both, above all in long silences |

## The details

### The gain

The album is never turned up, and by default it's only turned down as far as it has to be. Below
0 dB every track is turned down and dithered, even one that fits. Floating point may go over full
scale, by up to 16 times. The whole album is turned down to make room for those overs, and a track
that has one shows `over` as its `bits`.

When the program turns an album down, its report gives the highest figure that `--gain` would accept
for that album. The gain that's applied is within a millionth of a decibel of it.

To choose the gain yourself, add `--gain` with your own figure, or one from an earlier album's
report. Your gain is never changed, so if a sample could clip at it, the album is refused, and
you're told the highest lower gain that will do.

### The files

A track may also be raw PCM: signed, little-endian and interleaved, with no header. Those have to be
integers, since floating-point samples would come out as loud noise. For 24-bit stereo, type
`./fewerbits --from 24 --bits 16 --out FOLDER TRACK...`.

A finished track is the same kind of file as it was, and holds integers in the fewest whole bytes. A
20-bit sample is at the top of three. A WAV loses only its `fact`, `PEAK`, `levl` and `MD5 ` chunks,
which describe the old samples. Its other tags and its markers keep their bytes, so loudness tags
aren't updated after a gain.

### The noise

A gap is silence in all channels that lasts 10 ms or more, or is at an end of a track. Gaps get no
dither, so the hiss can flicker where an undithered tail breaks into gaps.

A track's noise depends on its seed and its place on the command line, so the same command on the
same music always gives the same samples. Without `--seed`, each track's seed comes from its own
samples. So a finished track gets new noise if you finish it again, and stems that you finish one at
a time each get their own. `--seed 0` repeats an album from when that was the default.

**Typing one seed for two runs shares their noise.** That distorts quiet music if one run finishes
the other's output, and adds hiss if you mix their tracks.

A track's own seed is the sum of the absolute values of all its samples, modulo 2^64. They're
counted in steps of a 32-bit integer, before any gain or fade, with overs at their full size, so a
24-bit sample of -3 adds 768. Two tracks that have the same sum also share their noise, if they have
the same place on their command lines. A stem and its copy do, even if that's inverted or moved in
time, and by a rare chance so may a track and its finished version. Type a `--seed` for one of those
runs.

### If it doesn't finish

The exit code is 1 if a file couldn't be read or saved, 2 if an option or a track was refused, and 3
if the album was saved but its report was lost. NOTES.md lists what's refused. A disk that fails at
the very last moment can leave the whole album there with exit 1.

Ctrl-C doesn't clean up. It leaves the unfinished tracks, which may be as large as the album, in a
hidden folder beside the output, called `.partial-tree-of-NAME`. The next run for that same output
removes it, or you can delete it yourself.

### Speed

On four cores, a raw double album of 96 kHz, 24-bit stereo (160 minutes, or 5.5 GB) takes about a
second and 4 MB of memory, if its files are in the system's cache. A tenth of that goes on the first
pass, and the rest is the time that the disk takes to save the result. WAVs take the same memory,
and up to a third longer.

## What's proved, and what's only tested

A proof covers every input, and a test covers just those that it tries. Some of both compare the
program with the *plain version*, test/plain.stet, which does the same job in a slow and simple way.

### Proved

These hold for runs that succeed, on files that don't change meanwhile.

- No sample clips, and no over is cut off. Each is at the target depth, and under 1.5 LSB from what
  the gain and the fades call for.
- Every track keeps its length: each sample is saved in its own place, and none is skipped.
- A track is found to fit if all of its samples do, and never otherwise. An over never fits. At a
  gain of 0 dB, a track that fits keeps every sample outside its fades.
- Gaps stay silent. Any other sample that isn't kept as it is gets the seed's noise before it's
  rounded.
- At the same gain, a seed gives exactly the plain version's samples, at any block size and in up to
  255 channels. Without `--gain`, the two also choose the same gain.
- Each track's seed is the one that you typed, or else the sum that's described above, in the plain
  version too.
- Without `--gain`, the gain is the highest, up to 0 dB, at which no noise could make a sample clip.
  An album with no overs that's finished at 16 bits is turned down by 0.0004 dB at most.
- With `--gain`, every track is multiplied by the one factor that's worked out from your figure. The
  check for headroom refuses that gain if some noise could make a sample clip, and never otherwise.
- A fade lasts the whole number of frames that's nearest to its time in whole microseconds, and
  never makes a sample louder. One of up to 2^32 frames is a straight line, to two parts in a
  billion.
- The same music gets the same samples and the same gain, however it's stored, with or without
  `--seed`. Once a file is known to be a WAV, only its data chunk becomes sound.
- A float is taken to the nearest step of 32 bits, ties to even. No album is finished that has one
  beyond ±16.0, or one that isn't a number.
- The chunks that a WAV keeps are gathered byte for byte and in order, before or after the samples
  as they were, and only the four that are named above are left out. Getting those bytes into the
  file is only tested.
- The report is given a figure for the gain that passes the album's check for headroom, as a
  `--gain` has to. That it's the highest, and is printed as `--gain` reads it, is only tested.
- The report starts from the gain that was used, and from each track's own peaks, gaps and errors.
  The errors are those of all its dithered samples, each measured to a 256th of an LSB. Working out
  the printed figures from these, including each peak after the gain, is only tested.

### Where the proofs stop

- They start from the options once they're parsed, and end at the calls that read and write files.
  They don't cover opening the right file in the new folder, the disk, or the compiler's vector
  code.
- They take it on trust that a file was rightly found to be a WAV or a raw track, and that a WAV's
  encoding, channels and rate were read correctly.
- If the new folder's name is very long, or someone's leftover is in the way, tracks are saved by
  other code. Their samples are worked out in the same way, but saving them and passing their errors
  to the report is only tested.
- They don't show that a run succeeds, only that the checks for headroom never stop one needlessly.

### Checked on every run

- Samples are checked for headroom again as they're dithered, and a file's size and time are checked
  after each stretch of it is read. If either check fails, nothing is saved. A change that keeps a
  file's size and time, and leaves headroom, would go unnoticed, and its samples might get no
  dither.
- A WAV's chunks are measured again as they're copied, and its size and time are checked after that.

### Only tested

- The noise is as good as random, so it leaves a flat and steady hiss with no distortion. Without
  `--seed`, that's also tried on second and third runs, and on stems from separate runs. It isn't so
  for two runs that share their noise.
- The album is saved whole or not at all, through a kill, a power cut, a failing disk or a second
  run, and nothing is written over.
- The command line is read rightly, each fade goes to its own track, and a WAV is told from a raw
  track. Other audio files are refused, and so is whatever else can't be used.
- The factor for `--gain` is the nearest to 10^(DB/20), which is tried on the five figures that are
  closest to a tie, among others. The plain version gets the same factor, and a refusal advises the
  highest gain that will do.
- A WAV's RIFF size is checked against its length and its last pad byte.
- A WAV's format chunk is read rightly, and the finished header has the right format and sizes.
  Python's `wave` reads the plain form back. The extensible form and floating point are only tried
  on files that were laid out from the format's description, and not on an editor's own.
- The built program gives the plain version's files, in 1 to 255 channels and on tracks long enough
  for several cores to share. That's tried with the widest vectors that the machine has, and again
  without AVX-512. On a machine that has AVX2, the code for older processors isn't run.

## Working on it

Start at `run` in src/album.stet, which has a run's steps in order. To read a file without its
proofs, run `stet doc FILE --code`.

src/model.stet says what each finished sample has to be, and src/rules.stet states the musician's
rules in its terms. src/chunk_model.stet is the model of a WAV's chunks. A module's own tests are
beside it, the whole command's are in src/end_to_end/ by topic, and the scripts in test/ try the
built program. To check everything, run `stet prove --thorough` and then
`stet test --thorough --scripts`.
