# fewerbits

Reduces an album's sample depth, with dither where it's needed. It finds how many bits each track
really uses, chooses one gain that can't clip, applies your fades, and adds triangular noise before
it rounds. Tracks that already fit keep their samples, and gaps of true silence stay silent.

## Running it

Build it with `stet build -o tmp/fewerbits`. Tracks are WAVs, of integers or of 32-bit floating
point, and each comes out as an integer WAV with its tags and markers:

```sh
tmp/fewerbits --bits 16 --fade-out 1-song.wav 8s --out cd mixes/*.wav
```

A track may also be raw PCM: signed, little-endian and interleaved, with no header. Those have to be
integers, since floating-point samples would come out as loud noise. This makes two 24-bit stereo
tracks, and finishes them for a CD:

```sh
cd tmp
python3 - <<'END'
import math
tone = [round(8e5 * math.cos(i // 2 / 16)) for i in range(2 * 44100 * 4)]
tracks = {"1-song.raw": tone + [0] * 88200 + tone, "2-old.raw": [n // 256 * 256 for n in tone]}
for name, samples in tracks.items():
    open(name, "wb").write(b"".join(n.to_bytes(3, "little", signed=True) for n in samples))
END
./fewerbits --from 24 --bits 16 --fade-out 1-song.raw 3s --out cd 1-song.raw 2-old.raw
```
```text
Gain: 0 dB
track       frames  bits         peak         gaps  result      RMS error  worst error
1-song.raw  396900    24  -20.41 dBFS  1 (1.000 s)  dithered   -96.3 dBFS     1.48 LSB
2-old.raw   176400    16  -20.41 dBFS         none  unchanged        none         none
```

`bits` is what the track really uses, and `peak` is its level after the gain and the fades. The
error is how far the dithered samples are from those that the gain and the fades called for. An LSB
is one step of the finished depth.

Floating point may go over full scale, by up to 16 times. Those overs are never cut off. The whole
album is turned down just enough for them, and a track that has one shows `over` as its `bits`.

To choose the gain yourself, add `--gain -1dB`, or the figure from an earlier album's report. Below
0 dB every track is turned down and dithered, even one that fits. Your gain is never changed, so if
a sample could clip at it, the album is refused, and you're told the highest lower gain that will
do. When the program turns an album down, its report gives the highest figure that `--gain` would
accept for that album. The gain that's applied is within a millionth of a decibel of it.

| Option | Meaning |
|-|-|
| `--from BITS` | What each raw sample is stored in: 8, 16, 24 or 32. It's only needed for raw tracks |
| `--bits BITS` | The depth to finish at, from 2 to 24 |
| `--out FOLDER` | A new folder, which gets each track under its own name |
| `--gain DB` | The album's gain, from -60 to 0 with up to six decimal places, such as `-1` or `-1.5dB`. By default it's the highest that can't clip |
| `--fade-in TRACK TIME`, `--fade-out TRACK TIME` | A linear fade, such as `50ms`, `8s` or `8.571428571s`. Repeat it for other tracks |
| `--channels N`, `--rate HZ` | For raw tracks, 2 and 44100 by default. A WAV has its own, and is refused if you type others |
| `--seed N` | Chooses the noise. By default each track has a seed of its own, as below |
| `--block FRAMES` | How much is read at once. It only affects speed and memory. A very small one takes more of both, above all in long silences |

A track's noise depends on its seed and its place on the command line. Without `--seed`, its seed is
the sum of the absolute values of all its samples, modulo 2^64. They're counted in steps of a 32-bit
integer, before any gain or fade, with overs at their full size, so a 24-bit sample of -3 adds 768.
The same command on the same music always gives the same samples. But a finished track gets new
noise if you finish it again, and stems that you finish one at a time each get their own.

A typed `--seed` is every track's, and `--seed 0` repeats an album from when that was the default.
**Typing one seed for two runs still shares their noise.** That distorts quiet music if one run
finishes the other's output, and adds hiss if you mix their tracks. Two tracks that have the same
sum also share their noise, if they have the same place. A stem and its inverted copy do, and by a
rare chance so may a track and its finished version. Type a `--seed` for one of those runs.

A finished track is the same kind of file as it was, in the fewest whole bytes. A 20-bit sample is
at the top of three. A WAV loses only its `fact`, `PEAK`, `levl` and `MD5 ` chunks, which describe
the old samples. Its other tags keep their bytes, so loudness tags aren't updated after a gain.
NOTES.md lists what's refused.

Gaps get no dither, so the hiss can flicker where an undithered tail breaks into gaps of 10 ms or
more.

The exit code is 1 if a file couldn't be read or saved, 2 if an option or a track was refused, and 3
if the album was saved but its report was lost. A disk that fails at the very last moment can leave
the whole album there with exit 1.

Ctrl-C doesn't clean up. It leaves the unfinished tracks, which may be as large as the album, in a
hidden folder beside the output, called `.partial-tree-of-NAME`. The next run for that same output
removes it, or you can delete it yourself.

On four cores, a double album of 96 kHz, 24-bit stereo (160 minutes, or 5.5 GB) takes about a second
and 4 MB of memory, if its files are in the system's cache. A tenth of that goes on the first pass,
and the rest is the time that the disk takes to save the result. WAVs take the same memory, and
up to a third longer.

## How sure it is

src/model.stet says what each finished sample has to be, and src/rules.stet states the rules below
in its terms. src/chunk_model.stet does the same for a WAV's chunks. The proofs are about runs that
succeed, on files that don't change meanwhile.

**Proved**
- At the same gain, a seed gives exactly the samples of the plain version, test/plain.stet, at any
  block size and in up to 255 channels. Without `--gain`, the two also choose the same gain.
- Each track's seed is the one that you typed, or else the sum that's described above, in the plain
  version too.
- The same music gets the same samples and the same gain, however it's stored, with or without
  `--seed`. Once a file is known to be a WAV, only its data chunk becomes sound.
- A float is taken to the nearest step of 32 bits, ties to even. No album is finished that has one
  beyond ±16.0, or one that isn't a number.
- No sample clips, and no over is cut off. Each is at the target depth, and under 1.5 LSB from what
  the gain and the fades call for.
- Without `--gain`, the gain is the highest, up to 0 dB, at which no noise could make a sample clip.
  An album with no overs that's finished at 16 bits is turned down by 0.0004 dB at most.
- With `--gain`, every track is multiplied by the one factor that's worked out from your figure. The
  check for headroom refuses that gain if some noise could make a sample clip, and never otherwise.
- A WAV's tags, markers and other chunks are gathered byte for byte and in order, before or after
  the samples as they were. Only the four about the old samples are left out. Getting those bytes
  into the file is only tested.
- Every track keeps its length: each sample is saved in its own place, and none is skipped.
- A track is found to fit if all of its samples do, and never otherwise. An over never fits. At a
  gain of 0 dB, a track that fits keeps every sample outside its fades.
- Silence in all channels stays silent, if it lasts 10 ms or is at an end of a track. Any other
  sample that isn't kept as it is gets the seed's noise before it's rounded. That this leaves no
  distortion is only tested, and doesn't hold for a second run with the same seed.
- A fade lasts the whole number of frames that's nearest to its time in whole microseconds, and
  never makes a sample louder. One of up to 2^32 frames is a straight line, to two parts in a
  billion.
- The report is given a figure for the gain that passes the album's check for headroom, as a
  `--gain` has to. That it's the highest, and is printed as `--gain` reads it, is only tested.
- The report starts from the gain that was used, and from each track's own peaks, gaps and errors.
  The errors are those of all its dithered samples, each measured to a 256th of an LSB. Working out
  the printed figures from these is only tested.

**Where the proofs stop**
- They start from the options once they're parsed, and end at the calls that read and write files.
  They don't cover opening the right file in the new folder, the disk, or the compiler's vector
  code.
- They take it on trust that a file was rightly found to be a WAV or a raw track, and that a WAV's
  encoding, channels and rate were read correctly.
- If the new folder's name is very long, or someone's leftover is in the way, tracks are saved by
  other code. Their samples are worked out in the same way, but saving them and passing their errors
  to the report is only tested.
- They don't show that a run succeeds, only that the checks for headroom never stop one needlessly.

**Checked on every run**
- Samples are checked for headroom again as they're dithered, and a file's size and time are checked
  after each stretch of it is read. If either check fails, nothing is saved. A change that keeps a
  file's size and time, and leaves headroom, would go unnoticed, and its samples might get no
  dither.
- A WAV's chunks are measured again as they're copied, and its size and time are checked after that.

**Only tested**
- Reading the command line, matching fades to tracks, telling a WAV from a raw track, and refusing
  other audio files and whatever else can't be used.
- The figures that the report prints, including each peak after the gain.
- That the factor for `--gain` is the nearest to 10^(DB/20), which is tried on the five figures that
  are closest to a tie, among others. Also that the plain version gets the same factor, and that a
  refusal advises the highest gain that will do.
- Checking a WAV's RIFF size against its length and its last pad byte.
- Reading a WAV's format chunk, and the format and the sizes in the finished header. Python's `wave`
  reads the plain form back. The extensible form and floating point are only tried on files that
  were laid out from the format's description, and not on an editor's own.
- That the built program gives the plain version's files, in 1 to 255 channels and on tracks long
  enough for several cores to share. That's tried with the widest vectors that the machine has, and
  again without AVX-512. On a machine that has AVX2, the code for older processors isn't run.
- That the noise is as good as random, so the error is a flat and steady hiss with no harmonics.
  Without `--seed`, that's also tried on second and third runs, and on stems from separate runs. It
  isn't so for two runs that share their noise, as described above.
- That the album is saved whole or not at all, through a kill, a power cut, a failing disk or a
  second run, and that nothing is written over.

To read a file without its proofs, run `stet doc FILE --code`.
