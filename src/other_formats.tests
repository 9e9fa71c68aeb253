test "a header is told from samples that only look a little like one" {
  expect starts_one(each("RIFX....WAVEfmt ", "RF64....WAVE", "FORM....AIFF", "FORM....AIFC"))
  expect starts_one(concat(["fLaC", [0x80, 0, 0, 34, 0x10, 0, 0x10, 0]]))
  expect not starts_one(each("", "RIFF", "RIFF....AIFF", "fLaC........"))
}
