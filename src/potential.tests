test "the digits past the sixth decimal are under, at or over half a nanovolt" {
  (word, quarters) = each(
    ("0.0000014999999999999999999999999999999999999999", 5),
    ("+.00000150", 6),
    ("0.0000015000000000000000000000000000000000000001", 7),
    ("-15E-7", -6),
    ("-9e-7", -3),
    ("9e-8", 1),
    ("5e-8", 1),
    ("-1e-1000", -1),
    ("7e-99999999999999999999999999", 1),
  )
  expect read(word) is some(potential) and potential.quarters() == quarters
  expect read(word)?.text() == word
}

test "zeros past the sixth decimal change nothing, however they're written" {
  expect read(each("-0.0000000", "0e-1000", "0e-99999999999999999999999999")) == :whole(0)
  expect read(each("-2.5{"0".repeat(2000)}", "-25{"0".repeat(2000)}e-2001")) == :whole(-2.5)
}

test "a number is too large if its first six decimals don't fit" {
  expect read("9223372036854.7758079")?.quarters() == 4 * i128(Int.max_value()) + 3
  expect read("-9223372036854.7758089")?.quarters() == 4 * i128(Int.min_value()) - 3
  expect read(each("9223372036854.775808", "9223372036854.7758081", "-9223372036854.7758091"))
    is none
  expect read(each("1e30", "1e1000", "1e99999999999999999999999999", "{"9".repeat(50)}e-7")) is none
}

test "a word that's no number isn't read, however many decimals it has" {
  expect read(each("", ".", "e-7", "1e-", "--1e-7", "0.1234567x", "0.1234567.8", "1e-7.5")) is none
}
