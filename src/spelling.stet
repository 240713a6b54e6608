// What a typed answer means, once it's trimmed and in lower case. This is only for claims, so it
// calls none of the code that it judges.

// A number is a numeral, and then perhaps a unit. A b that could be a hex digit isn't a unit.
pub spec fn spells_number(text: [u8], number: Int) -> Bool {
  if numeral(text) is some(whole) { return whole == number }
  any unit_at in 0..text.size {
    is_unit(text[unit_at..]) and is_numeral_and_blanks(text[..unit_at], number)
  }
}

pub spec fn is_numeral_and_blanks(text: [u8], number: Int) -> Bool {
  any end in 0..=text.size {
    numeral(text[..end]) == number and every at in end..text.size { is_blank(text[at]) }
  }
}

// A numeral is decimal, or hex after 0x, and may have a plus sign.
pub spec fn numeral(text: [u8]) -> Int? {
  match text {
    ['+', '0', 'x', ..] => text[3..].parse_digits(16)
    ['0', 'x', ..] => text[2..].parse_digits(16)
    ['+', ..] => text[1..].parse_digits(10)
    else => text.parse_digits(10)
  }
}

pub spec fn is_unit(text: [u8]) -> Bool { text == "b" or text == "byte" or text == "bytes" }

pub spec fn is_blank(c: u8) -> Bool { c is ' ' | '\t' | '\n' | '\r' | 12 }
