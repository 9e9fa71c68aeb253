// Lemmas about cutting and joining the model's lists.
part of model

pub proof fn words_of_slice(bytes: [u8], width: Width, from: Int, to: Int) {
  require 0 <= from <= to, to * width <= bytes.size
  claim every i in 0..to - from {
    word(bytes[from * width..to * width], width, i) == word(bytes, width, from + i)
  } by {
    cases width
  }
}

proof fn word_of_joined(a: [u8], b: [u8], width: Width, i: Int) {
  require a.size % width == 0, 0 <= i
  claim word(a + b, width, i)
      == if i < a.size / width {
        word(a, width, i)
      } else {
        word(b, width, i - a.size / width)
      } by {
    cases width
  }
}

// Some whole frames, and the ones that follow them.
pub proof fn frames_join(track: Track, a: [u8], b: [u8], first_frame: Int, next_frame: Int) {
  spec width = track.format.width
  spec channels = track.format.channels

  require a.size == (next_frame - first_frame) * channels * width

  claim words(a + b, width) == words(a, width) + words(b, width)
  claim levels(track, a + b, first_frame)
    == levels(track, a, first_frame) + levels(track, b, next_frame)
  claim fading_levels(track, a + b, first_frame)
    == fading_levels(track, a, first_frame) + fading_levels(track, b, next_frame)

  spec count = (next_frame - first_frame) * channels
  prove a.size / width == count, a.size % width == 0 by { cases width }
  prove (a + b).size / width == count + b.size / width by { cases width }
  prove every i in 0..(a + b).size / width {
    word(a + b, width, i) == if i < count { word(a, width, i) } else { word(b, width, i - count) }
  } by {
    word_of_joined(a, b, width, i)
  }

  prove every i in count..(a + b).size / width {
    first_frame + i / channels == next_frame + (i - count) / channels
  }
}
