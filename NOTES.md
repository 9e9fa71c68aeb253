# Notes

## Rules that must always hold
1. No sample clips, however hot an accepted mix is.
2. Every track keeps its exact length.
3. A track that already fits, and needs no gain or fade, comes out with the very same samples.
4. My gaps of true silence stay silent.
5. The same command on the same music always gives the same samples. They're exactly the plain
   version's for that seed, whatever the block size, and a typed `--seed` gives the same bytes in
   every version of the program.
6. Quiet endings aren't distorted: all that rounding leaves is a steady hiss. Without `--seed`, that
   holds for a second or third run on a finished track too. The exception is two tracks that have
   the same sum and the same place on their command lines, since they share their noise.
7. The report tells the truth about the error that's left. Its gain is the one that every track got,
   shown as a figure that's always accepted as that album's `--gain`.
8. My recordings are never written over, and I get the whole album or none of it.
9. The container never changes the sound. A WAV gets exactly the samples that the same music would
   get as a raw track, and no header or tag ever becomes sound.
10. My tags and markers come through intact.

## Other rules
These are the ones that neither SPEC.md nor README.md gives.

### The gain and the report
- `--gain` takes a plain decimal. It may have a sign, so `+0` is zero, and needs a digit on only one
  side of its point. Its factor is a whole multiple of 2^-30, and all else goes as if the program
  had chosen that.
- A gain that could clip is refused whatever the seed, and the message names the first such track.
- With `--gain`, the gain line has that figure to six places, or `0` for zero, and ends "as asked".
  If the program turns down an album that has an over, it ends "to leave room for overs and dither".
- Peaks are measured after the fades, so a loud sample that's faded away doesn't lower the gain. A
  faded sample counts as a whole number of 32-bit steps, rounded down. The gain then lowers the
  reported peak by just its own decibels, so it never makes a track `silent`.
- The RMS error is `-Infinity dBFS` if no dithered sample has an error that can be measured.

### Samples, fades and gaps
- "The very same samples" may be stored in fewer or more bytes, as when 16-bit music arrives in a
  24-bit file. If they're stored as they were, each of their bytes stays the same.
- Bits, gaps and everything else go by a float's nearest 32-bit step. If that's 1.0 or more, or
  below -1.0, it's an over, and it still counts as one if it's faded away.
- A fade's time may have any number of decimal places. It's rounded down to a microsecond, and
  counted at its track's own rate. Its outermost frame is at zero, plus dither. Fades that overlap
  are multiplied.
- A fade names its track by the file's name alone, or by a path that ends in that name and leads to
  that very file.
- Gaps are found before the fades, and within each track.

### Files
- A WAV is known by its contents, and not by its name. It's a RIFF, plain or extensible, whose
  integers may be of one to four bytes. One-byte samples are unsigned, in and out. All the bits that
  a sample is stored in are read, even if the header declares fewer.
- A file that's neither a WAV nor one of the kinds below is taken for raw samples. Raw tracks never
  take their rate or channels from a WAV beside them.
- A finished WAV is declared at the size that its samples are stored in. It keeps its rate,
  channels, form and speaker layout. A chunk of odd size is padded with a zero.
- A WAV's last pad byte may be there or not, and the RIFF size may count it or not. The finished
  file is the same.
- An empty track is accepted.
- The output folder mustn't exist, even empty, and the folder above it has to.

### What else has the whole album refused
- A track isn't an ordinary file, ends partway through a frame, has over 255 channels, has the same
  name as another, or is raw when there's no `--from`.
- A track is another kind of audio file, and the advice is then to convert it to WAV. Those that are
  known are RIFX, RF64, BW64, Wave64, AIFF, CAF, AU, FLAC, Ogg, M4A and any that has an ID3 tag in
  front.
- A WAV has another encoding, or lacks exactly one format chunk and, later, exactly one data chunk.
- A WAV's sizes disagree. They do if its count of bytes a second isn't its rate times a frame's
  size, or if any byte but the last pad byte is after the RIFF chunk's end.
- A WAV would be too large once finished, as it is if its count of bytes a second wouldn't fit in
  the header.
- A sample isn't a number or is beyond ±16.0, even inside a fade.
- A fade is longer than its track, names no track, or is the second at that end.
