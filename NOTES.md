# Notes

## Open questions about the spec
- **What is a raw track?** Taken to be PCM with no header: signed integers, little-endian, with the
  channels interleaved, in one format for the whole album. Floating-point, big-endian or unsigned
  samples can't be told from those for sure, so they aren't refused, and come out as loud noise.
  Many editors mean floating point by "32-bit". Should there be an option to read that?
- **Should the gain ever turn an album up?** Taken as no. It's the highest gain up to 0 dB at which
  no noise could make a sample clip.
- **Does a track that fits keep its samples when another track needs headroom?** Taken as no, since
  the album has one gain. One 24-bit track at full scale turns a 16-bit album down by 0.0004 dB, and
  then every track is dithered.
- **How long is a gap?** Taken as 10 ms or more of exact zeros in every channel, or any run of them
  that starts or ends a track. Shorter runs are part of the music, and are dithered.
- **Does a change that keeps a file's size and time have to be noticed?** Taken as no. If one is
  made during a run, new samples may be cut short without dither, in a track that's reported as
  unchanged. Comparing a checksum from each pass would catch that, and would slow every run.
- **Should Ctrl-C clean up?** Taken as no. A run that's stopped leaves its unfinished tracks in the
  hidden folder .partial-tree-of-NAME, beside the output, until the next run for that same output.

## Rules that must always hold
1. No sample clips.
2. Every track keeps its exact length.
3. A track that already fits, and needs no gain or fade, comes out with the very same samples.
4. My gaps of true silence stay silent.
5. The same seed gives exactly the plain version's samples, whatever the block size.
6. Quiet endings aren't distorted: all that rounding leaves is a steady hiss, and the report tells
   the truth about it.
7. My recordings are never written over, and I get the whole album or none of it.

## Other rules
- A track that fits, in an album that keeps its level, is dithered only inside its fades.
- "The very same samples" may be stored in fewer or more bytes, as when 16-bit music arrives in a
  24-bit file. If the width stays the same, so does every byte.
- Peaks are measured after the fades, so a loud sample that's faded away doesn't lower the gain.
- A fade's time is rounded to the nearest frame. Its outermost frame is at zero, plus dither. Fades
  that overlap are multiplied.
- A fade names its track by the file's name alone, or by a path that ends in that name and leads to
  that very file. It's refused if it's longer than the track, names no track, or is the second at
  that end.
- Gaps are found before the fades, and within each track. One silent channel beside one that has
  sound is dithered.
- The noise depends on a track's place on the command line, so reordering tracks changes it.
- The whole album is refused if a track isn't an ordinary file, ends partway through a frame, has a
  header, or has the same name as another. An empty track is accepted.
- The headers that are known are WAV (with RIFX, RF64, BW64 and Wave64), AIFF, CAF, AU, FLAC, Ogg,
  M4A and an ID3 tag.
- The output folder mustn't exist, even empty, and the folder above it has to.
- A frame has up to 255 channels.
