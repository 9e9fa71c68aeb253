# Notes

## Rules that must always hold
1. No sample clips, however hot an accepted mix is.
2. Every track keeps its exact length.
3. A track that already fits, and needs no gain or fade, comes out with the very same samples.
4. My gaps of true silence stay silent.
5. The same command on the same music always gives the same samples. They're exactly the plain
   version's for that seed, whatever the block size, and a typed `--seed` gives the same bytes in
   every version of the program.
6. Quiet endings aren't distorted: all that rounding leaves is a steady hiss. Without `--seed`, that
   holds for a second or third run on a finished track too. The exception is two tracks that have
   the same sum and the same place on their command lines, since they share their noise.
7. The report tells the truth about the error that's left. Its gain is the one that every track got,
   shown as a figure that's always accepted as that album's `--gain`.
8. My recordings are never written over, and I get the whole album or none of it.
9. The container never changes the sound. A WAV gets exactly the samples that the same music would
   get as a raw track, and no header or tag ever becomes sound.
10. My tags and markers come through intact.

## Other rules
- The gain never turns an album up. It's one gain for all, so if any track needs headroom, even the
  tracks that fit are turned down and dithered.
- `--gain` takes a plain decimal from -60 to 0, with at most six places, which may end in `dB`. It
  may have a sign, so `+0` is zero, and needs a digit on only one side of its point. Its factor is
  10^(DB/20), to the nearest multiple of 2^-30, and all else goes as if the program had chosen that.
- A gain that could clip is refused, with exit 2, and never lowered. The message names the first
  such track and the highest lower gain that the album has room for. "Could clip" means with any
  noise, so the seed makes no difference.
- With `--gain`, the gain line has that figure to six places, or `0` for zero, and ends "as asked".
- A track that fits, in an album that keeps its level, is dithered only inside its fades.
- "The very same samples" may be stored in fewer or more bytes, as when 16-bit music arrives in a
  24-bit file. If they're stored as they were, each of their bytes stays the same.
- Peaks are measured after the fades, so a loud sample that's faded away doesn't lower the gain. A
  faded sample counts as a whole number of 32-bit steps, rounded down. The gain then lowers the
  reported peak by just its own decibels, so it never makes a track `silent`.
- A floating-point sample is first taken to the nearest step of a 32-bit integer, ties to even, and
  is never limited to full scale. Bits, gaps and everything else go by that value.
- A value of 1.0 or more, or below -1.0, is an over. A track with one never fits, and its `bits` are
  `over`, even if the over is faded away. If there's such a track and the program chooses a gain
  below 0 dB, the gain line ends "to leave room for overs and dither".
- A fade's time may have any number of decimal places. It's rounded down to a microsecond, and then
  to the nearest frame, at its track's own rate. Its outermost frame is at zero, plus dither. Fades
  that overlap are multiplied.
- A fade names its track by the file's name alone, or by a path that ends in that name and leads to
  that very file. It's refused if it's longer than the track, names no track, or is the second at
  that end.
- A gap is 10 ms or more of zeros in every channel, or any run of them that starts or ends a track.
  Gaps are found before the fades, and within each track. One silent channel beside one that has
  sound is dithered.
- The noise depends on a track's place on the command line, so reordering tracks changes it.
- A WAV is known by its contents, and not by its name. It's a RIFF, plain or extensible, of integers
  of one to four bytes or 32-bit floating point. One-byte samples are unsigned, in and out. All the
  bits that a sample is stored in are read, even if the header declares fewer.
- `--from` describes only the raw tracks, and is needed only if there is one. Raw tracks never take
  their rate or channels from a WAV beside them.
- A finished WAV holds integers in the fewest whole bytes, and is declared at that size. It keeps
  its rate, channels, form and speaker layout. Its other chunks keep their bytes and their order,
  before or after the samples, but `fact`, `PEAK`, `levl` and `MD5 ` are dropped. A chunk of odd
  size is padded with a zero.
- The whole album is refused if a track isn't an ordinary file, ends partway through a frame, has
  over 255 channels, or has the same name as another. An empty track is accepted.
- It's also refused if a WAV has another encoding, lacks exactly one format chunk and, later,
  exactly one data chunk, has sizes that disagree, contradicts a typed `--rate` or `--channels`, or
  would be too large for a WAV once finished. So it is for a sample that isn't a number or is beyond
  ±16.0, even inside a fade.
- A WAV's sizes disagree if its count of bytes a second isn't its rate times a frame's size. It's
  too large if the finished count wouldn't fit in the header.
- A WAV's last pad byte may be there or not, and the RIFF size may count it or not. The finished
  file is the same. Any other byte after the RIFF chunk's end has the album refused.
- Other kinds of audio file are refused, with the advice to convert them to WAV. Those that are
  known are RIFX, RF64, BW64, Wave64, AIFF, CAF, AU, FLAC, Ogg, M4A and any that has an ID3 tag in
  front. Any other file is taken for raw samples.
- The output folder mustn't exist, even empty, and the folder above it has to.
