fn unpacked(bytes: [u8], encoding: Encoding) -> List<i32> {
  var words = List.filled(bytes.size / encoding.width, i32(0))
  unpack(bytes, encoding, edit words)
  words
}

test "a sample lands at the top of its word, with its sign" {
  expect unpacked([0x01, 0xff, 0x80], :signed8) == [1 << 24, -(1 << 24), i32.min_value()]
  expect unpacked([0x34, 0x12, 0xff, 0xff], :signed16) == [0x1234_0000, -(1 << 16)]
  expect unpacked([0x56, 0x34, 0x12, 0xff, 0xff, 0xff], :signed24) == [0x1234_5600, -(1 << 8)]
  expect unpacked([0x78, 0x56, 0x34, 0x12, 0xff, 0xff, 0xff, 0xff], :signed32) == [0x1234_5678, -1]
}

test "an unsigned byte is silent at 128" {
  expect unpacked([0x80, 0x81, 0x7f, 0, 0xff], :unsigned8)
    == [0, 1 << 24, -(1 << 24), i32.min_value(), 127 << 24]
}

test "packing undoes unpacking" (bytes: List<u8>, encoding: Encoding) {
  whole_samples = bytes[..bytes.size.round_down(encoding.width)]
  var packed = List.filled(whole_samples.size, u8(0))
  pack(unpacked(whole_samples, encoding), encoding, edit packed)
  expect packed == whole_samples
}

test "a header is told from samples that only look a little like one" {
  expect has_header(each("RIFF....WAVEfmt ", "RF64....WAVE", "FORM....AIFF", "FORM....AIFC"))
  expect has_header(concat(["fLaC", [0x80, 0, 0, 34, 0x10, 0, 0x10, 0]]))
  expect not has_header(each("", "RIFF", "RIFF....AIFF", "fLaC........"))
}
