// What a typed answer means. This is only for claims, so it calls none of the code that it judges.
import ./exercise { Answer, Question }

// Capitals, and blanks around the answer, make no difference.
pub spec fn spells(line: [u8], answer: Answer, question: Question) -> Bool {
  text = line.trim().lower_ascii()
  match answer {
    :number(number) => question is not :contents(_) and spells_number(text, number)
    :bytes(bytes) => question is :contents(_) and spells_bytes(text, bytes)
  }
}

// A number is a numeral, and then perhaps a unit. A b that could be a hex digit isn't a unit.
pub spec fn spells_number(text: [u8], number: Int) -> Bool {
  if numeral(text) is some(whole) { return whole == number }
  any unit_at in 0..text.size {
    is_unit(text[unit_at..]) and is_numeral_and_blanks(text[..unit_at], number)
  }
}

pub spec fn is_numeral_and_blanks(text: [u8], number: Int) -> Bool {
  any end in 0..=text.size {
    numeral(text[..end]) == number and every at in end..text.size { is_blank(text[at]) }
  }
}

// A numeral is decimal, or hex after 0x, and may have a plus sign.
pub spec fn numeral(text: [u8]) -> Int? {
  match text {
    ['+', '0', 'x', ..] => text[3..].parse_digits(16)
    ['0', 'x', ..] => text[2..].parse_digits(16)
    ['+', ..] => text[1..].parse_digits(10)
    else => text.parse_digits(10)
  }
}

pub spec fn is_unit(text: [u8]) -> Bool { text == "b" or text == "byte" or text == "bytes" }

pub spec fn is_blank(c: u8) -> Bool { c is ' ' | '\t' | '\n' | '\r' | 12 }

// A list of bytes is made of words, and has at least one byte.
pub spec fn spells_bytes(text: [u8], bytes: [u8]) -> Bool {
  (every word in words_of(text) { is_byte_word(word) })
    and bytes == words_of(text).flat_map(word => bytes_of(word))
    and bytes.size > 0
}

pub spec fn words_of(text: [u8]) -> [[u8]] { text.split_where(c => is_separator(c)) }

pub spec fn is_separator(c: u8) -> Bool { c is ' ' | '\t' | ',' | '|' | '[' | ']' | '{' | '}' }

// A word is one byte, or else a run of pairs.
pub spec fn is_byte_word(word: [u8]) -> Bool {
  lone_byte(word) is not none
    or (word.size % 2 == 0 and every at in 0..word.size / 2 { pair(word, at) is not none })
}

pub spec fn bytes_of(word: [u8]) -> [u8] {
  if lone_byte(word) is some(byte) { return [byte] }
  range_list(0, word.size / 2).map(at => pair(word, at) else 0)
}

// One or two hex digits, perhaps after 0x.
pub spec fn lone_byte(word: [u8]) -> u8? {
  match word {
    [low] | ['0', 'x', low] => hex_byte('0', low)
    [high, low] | ['0', 'x', high, low] => hex_byte(high, low)
    else => none
  }
}

// Two hex digits, or a filler that means 00.
pub spec fn pair(word: [u8], at: Int) -> u8? {
  match (try word.get(2 * at), try word.get(2 * at + 1)) {
    ('.', '.') | ('_', '_') | ('-', '-') => 0
    (high, low) => hex_byte(high, low)
  }
}

pub spec fn hex_byte(high: u8, low: u8) -> u8? {
  if digit_of(high) < 16 and digit_of(low) < 16 {
    u8(16 * digit_of(high) + digit_of(low))
  } else {
    none
  }
}
