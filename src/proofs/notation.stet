// Why the reader agrees with spelling.stet, and reads back what the tutor shows.
part of notation

proof fn blanks_are_trimmed(text: Str) {
  claim if spelling.numeral(text.trim_end()) is some(number) {
    spelling.is_numeral_and_blanks(text, number)
  }

  claim every number: Int {
    if spelling.is_numeral_and_blanks(text, number) { spelling.numeral(text.trim_end()) == number }
  }

  prove text.trim_end() == text.bytes[..text.trim_end().size]
  prove every end in 0..=text.size {
    if spelling.numeral(text.bytes[..end]) is not none {
      end > 0 and not spelling.is_blank(text[end - 1])
    }
  } by {
    numeral_ends_in_a_digit(text.bytes[..end])
  }
}

proof fn numeral_ends_in_a_digit(text: [u8]) {
  claim if spelling.numeral(text) is not none {
    text.size > 0 and digit_of(text[text.size - 1]) < 16
  }
}
