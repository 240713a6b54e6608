fn number_in(line: Str) -> Answer? { read_answer(:total_size, line) }
fn bytes_in(line: Str) -> Answer? { read_answer(:contents([]), line) }

test "a number is read however it's spelled" {
  line =
    each("27", " 27\t", "027", "+27", "0x1b", "0X1B", "27 bytes", "27B", "27 byte", "0x1b bytes")
  expect number_in(line) == :number(27)
}

test "what isn't a number of bytes is refused" {
  line = each("", "bytes", "-4", "1 2", "1.5", "0x", "1c", "é", "99999999999999999999")
  expect number_in(line) is none
}

test "bytes are read however they're spelled" {
  line = each(
    "0a 00 b2 a1",
    "0A 00 B2 A1",
    "a 0 b2 a1",
    "0a00b2a1",
    "0a00  b2a1 ",
    "\{0x0a, 0x0, 0xb2, 0XA1}",
    "[0a|..|b2|a1]",
    "0a __ b2 a1",
    "0a--b2a1",
  )

  expect bytes_in(line) == :bytes([0x0a, 0, 0xb2, 0xa1])
}

test "what isn't a list of bytes is refused" {
  expect bytes_in(each("", ", ,", "123", "0x1234", "0x", "zz", "0a ?", "-1", "é")) is none
}

// Reading 6..0 as 60 00 would mark the student on bytes that they never gave.
test "a filler that would cut two bytes in half is refused" {
  expect bytes_in(each("6..0", "0..0", "a--b", "5a4__b")) is none
}

test "an answer that's typed as the tutor shows it is read back" (
  number: Size,
  first: u8,
  rest: List<u8>,
) {
  expect number_in(show(:number(number))) == :number(number)
  expect bytes_in(show(:bytes([first] + rest))) == :bytes([first] + rest)
}

test "no line makes reading panic" (line: Text) {
  _ = number_in(line)
  _ = bytes_in(line)
}
