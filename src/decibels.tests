import /test/plain

fn factor(figure: Figure) -> Factor { Decibels { figure }.factor() }

test "a plain decimal is read, with or without dB" {
  (text, shown) = each(
    ("-1", "-1.000000"),
    ("-1.5", "-1.500000"),
    ("-1.938598", "-1.938598"),
    ("-0.000001", "-0.000001"),
    ("-.5", "-0.500000"),
    ("-06.", "-6.000000"),
    ("-60.000000", "-60.000000"),
    (each("0", "-0", "+0", "00", "0.0", "-0.000000"), "0"),
  )
  expect Decibels.read(text + each("", "dB")) is some(gain) and "{gain}" == shown
}

test "a gain is refused unless it's a plain decimal that's in range" {
  out_of_range = ["1", "+1", "0.000001", "-60.000001", "-18446744073709551616"]
  too_fine = ["-1.2345678", "-1.5000000", "0.0000000"]
  not_plain = ["", "-", ".", "--1", "-1e0", "-1E1", "nan", "-inf", "-1,5", "-1_0", "-1.2.3", "−1"]
  misspelled = ["dB", "-1 dB", "-1db", "-1dBdB", "-1dBFS", " -1", "-1 "]
  expect Decibels.read(each(each(out_of_range[..], too_fine, not_plain, misspelled))) is none
}

test "what's shown is read back" (gain: Decibels) { expect Decibels.read("{gain}") == gain }

test "every 20 dB is a tenth, and only zero keeps the level" {
  expect factor(0) == level.unity and factor(-0.000001) == level.unity - 124
  expect factor(-20) == 107_374_182 and factor(-40) == 10_737_418 and factor(-60) == 1_073_742
}

test "a factor is the nearest, as far as an F64 can tell" (figure: Figure) {
  exact = F64(level.unity) * F64(10.0).pow(F64(figure) / 20.0)
  expect (F64(factor(figure)) - exact).abs() < 0.500001
}

test "a factor is the plain version's, which is worked out in another way" (figure: Figure) {
  expect factor(figure) == plain.gain_of_cut(-figure.units)
}

// A search of all 60 million, in 113-bit floating point, found these. An F64 gets the first two
// wrong.
test "the figures whose factors are closest to a tie round the right way" {
  expect factor(-27.951338) == 42_986_587
  expect factor(-13.359389) == 230_637_764
  expect factor(-8.287157) == 413_563_326
  expect factor(-26.904693) == 48_491_456
  expect factor(-14.732255) == 196_918_772
}

test "the highest gain within a limit is, and the next one up isn't" (figure: Figure) {
  limit = max(factor(figure) - each(0, 1), factor(-60))
  highest = highest_within(limit).figure
  expect factor(highest) <= limit
  expect highest == 0 or factor(highest + 0.000001) > limit
}
