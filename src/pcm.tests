fn unpacked(bytes: [u8], encoding: IntegerEncoding) -> List<i32> {
  var words = List.filled(bytes.size / encoding.width, i32(0))
  unpack(bytes, encoding, edit words)
  words
}

test "a sample lands at the top of its word, with its sign" {
  expect unpacked([0x01, 0xff, 0x80], :signed8) == [1 << 24, -(1 << 24), i32.min_value()]
  expect unpacked([0x34, 0x12, 0xff, 0xff], :signed16) == [0x1234_0000, -(1 << 16)]
  expect unpacked([0x56, 0x34, 0x12, 0xff, 0xff, 0xff], :signed24) == [0x1234_5600, -(1 << 8)]
  expect unpacked([0x78, 0x56, 0x34, 0x12, 0xff, 0xff, 0xff, 0xff], :signed32) == [0x1234_5678, -1]
}

test "an unsigned byte is silent at 128" {
  expect unpacked([0x80, 0x81, 0x7f, 0, 0xff], :unsigned8)
    == [0, 1 << 24, -(1 << 24), i32.min_value(), 127 << 24]
}

fn word_of(sample: F32) -> Int { float_word(sample.bits()) }

test "a float's full scale is 1.0, and it isn't limited to that" {
  expect [word_of(0.0), word_of(-0.0), word_of(0.5), word_of(-1.0)] == [0, 0, 1 << 30, -1 << 31]
  expect [word_of(1.0), word_of(-2.5), word_of(16.0)] == [1 << 31, -5 << 30, loudest_word]
}

test "a float that's halfway between two words goes to the even one" {
  sign = each(1, -1)
  (halves, word) = each((1, 0), (3, 2), (5, 2), (7, 4), (0xff_ffff, 0x80_0000))
  expect word_of(F32(sign * halves).ldexp(-32)) == sign * word
}

test "a float that's beyond 16.0, or isn't a number, is past the loudest word" {
  sample = each(F32(16.0).nextafter(17.0), F32.max_value(), F32.infinity(), F32.nan())
  expect float_word(sample.bits() ^ each(u32(0), 1 << 31)).abs() > loudest_word
}

test "a float is rounded as the processor would round it" (sign_and_fraction: u32) {
  bits = (sign_and_fraction & 0x807f_ffff) | (u32(each(0..131)) << 23)
  expect F64(float_word(bits)) == F64(F32.from_bits(bits)).ldexp(31).round_half_even()
}

test "packing undoes unpacking" (bytes: List<u8>, encoding: IntegerEncoding) {
  whole_samples = bytes[..bytes.size.round_down(encoding.width)]
  var packed = List.filled(whole_samples.size, u8(0))
  pack(unpacked(whole_samples, encoding), encoding, edit packed)
  expect packed == whole_samples
}
