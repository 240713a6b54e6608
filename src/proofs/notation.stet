// Why the reader agrees with spelling.stet, and reads back what the tutor shows.
part of notation

proof fn blanks_are_trimmed(text: Str) {
  claim if spelling.numeral(text.trim_end()) is some(number) {
    spelling.is_numeral_and_blanks(text, number)
  }

  claim every number: Int {
    if spelling.is_numeral_and_blanks(text, number) { spelling.numeral(text.trim_end()) == number }
  }
}

proof fn tidy_text_is_unchanged(text: [u8]) {
  require text.size > 0, every c in text { c is not 'A'..='Z' }
  require digit_of(text[0]) < 16, digit_of(text[text.size - 1]) < 16
  claim text.trim().lower_ascii() == text
}

proof fn decimal_is_spelled(text: [u8], number: Int) {
  require 0 <= number <= Int.max_value(), text == signed_decimal(number)
  claim spelling.spells_number(text.trim().lower_ascii(), number)
}

proof fn joined_pairs_are_a_listing(pairs: [Text], bytes: [u8]) {
  require pairs.size == bytes.size, every at, pair in pairs { is_listing(pair, [bytes[at]]) }
  claim if bytes.size > 0 { is_listing(pairs.join(" "), bytes) }

  last = bytes.size - 1
  if last > 0 { joined_pairs_are_a_listing(pairs[..last], bytes[..last]) }
}

proof fn listing_is_spelled(text: [u8], bytes: [u8]) {
  require is_listing(text, bytes)
  claim spelling.spells_bytes(text, bytes)

  prove spelling.hex_byte(text[0], text[1]) == bytes[0]

  if bytes.size == 1 { return }

  listing_is_spelled(text[3..], bytes[1..])
}
