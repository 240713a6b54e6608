// How answers are typed and shown. Reading is generous, so that nobody is marked on their spelling.
import codec
import ./abi
import ./exercise { Answer, Question }
import ./layout { Layout }
import ./spelling

part proofs/notation

const byte_separators = ascii_set(" \t,|[]\{}")

pub fn show(answer: Answer) -> Text {
  claim if answer is :bytes(bytes) and bytes.size > 0 { is_listing(result, bytes) }

  match answer {
    :number(number) => "{number}"
    :bytes(bytes) => {
      pairs = bytes.map(byte => show_byte(byte))
      proof joined_pairs_are_a_listing(pairs, bytes)
      pairs.join(" ")
    }
  }
}

fn show_byte(byte: u8) -> Text {
  claim is_listing(result, [byte])

  codec.hex([byte])
}

// Each byte is two hex digits in lower case, and there's a space between bytes.
pub spec fn is_listing(text: [u8], bytes: [u8]) -> Bool {
  text.size == 3 * bytes.size - 1
    and (every c in text { c is not 'A'..='Z' })
    and every at, byte in bytes {
      spelling.hex_byte(text[3 * at], text[3 * at + 1]) == byte
        and (at == bytes.size - 1 or text[3 * at + 2] == ' ')
    }
}

// Every correct answer can be typed, in the way that the tutor shows it.
pub proof fn correct_answer_is_read_back(correct: Answer, question: Question, whole: Layout) {
  require abi.is_answer(correct, question, whole), whole.size > 0
  claim if show(correct) returns line { read_answer(question, line) == correct }

  if show(correct) returns line {
    match correct {
      :number(number) => decimal_is_spelled(line, number)
      :bytes(bytes) => {
        listing_is_spelled(line, bytes)
        tidy_text_is_unchanged(line)
      }
    }

    prove spelling.spells(line, correct, question)
  }
}

// Returns none if the line isn't an answer of the kind that the question asks for.
pub fn read_answer(question: Question, line: Str) -> Answer? {
  // Nobody is given an answer that they didn't type, and no answer that they did type is refused.
  claim if result is some(answer) { spelling.spells(line, answer, question) }
  claim every answer: Answer {
    if spelling.spells(line, answer, question) { result == answer }
  }

  text = line.trim().lower_ascii()
  if question is :contents(_) {
    :bytes(try read_bytes(text))
  } else {
    :number(try read_number(text))
  }
}

// Says how to type an answer, for someone whose line couldn't be read.
pub fn hint(question: Question) -> Str {
  if question is :contents(_) {
    "Type the bytes in hex, lowest address first, as in: 3f 00 b2 a1"
  } else {
    "Type a number of bytes, as in: 12"
  }
}

fn read_number(text: Str) -> Int? {
  proved require text.size == 0 or not spelling.is_blank(text[text.size - 1])
  claim if result is some(number) { spelling.spells_number(text, number) }
  claim every number: Int {
    if spelling.spells_number(text, number) { result == number }
  }

  // A hex number is tried whole first, since "0x1b" ends in what could be a unit.
  if read_digits(text) is some(number) { return number }
  digits = try without_unit(text)
  proof blanks_are_trimmed(digits)
  read_digits(digits)
}

fn without_unit(text: Str) -> Str? {
  claim if result is some(rest) {
    rest.size < text.size
      and rest.bytes == text.bytes[..rest.size]
      and spelling.is_unit(text.bytes[rest.size..])
  }

  claim every at in 0..text.size {
    if spelling.is_unit(text.bytes[at..]) { result?.size == at }
  }

  text.strip_suffix("bytes") else text.strip_suffix("byte") else text.strip_suffix("b")
}

fn read_digits(text: Str) -> Int? {
  claim result == spelling.numeral(text.trim_end())

  digits = text.trim_end().trim_prefix("+")
  if digits.strip_prefix("0x") is some(hex) {
    hex.parse_digits(16)
  } else {
    digits.parse_digits(10)
  }
}

fn read_bytes(text: Str) -> List<u8>? {
  claim if result is some(bytes) { spelling.spells_bytes(text, bytes) }
  claim every bytes: List<u8> {
    if spelling.spells_bytes(text, bytes) { result == bytes }
  }

  words = text.bytes.split_where(c => byte_separators.has(c))
  prove words == spelling.words_of(text)
  var bytes = List<u8>()
  for done, word in words {
    invariant every at in 0..done { spelling.is_byte_word(words[at]) }
    invariant bytes == words[..done].flat_map(each => spelling.bytes_of(each))

    bytes.append(try read_byte_word(word))
  }

  if bytes.is_empty() { none } else { bytes }
}

// A word is one byte, or a run of them as xxd prints it. A word such as 0x1234 is refused, because
// it's a number, and doesn't say which of its bytes is first.
fn read_byte_word(word: [u8]) -> List<u8>? {
  claim (result is not none) == spelling.is_byte_word(word)
  claim if result is some(bytes) { bytes == spelling.bytes_of(word) }

  digits = word.strip_prefix("0x") else word
  if 1 <= digits.size <= 2 and digits.parse_digits(16) is some(byte) { return [u8(byte)] }
  if word.size % 2 != 0 { return none }

  var bytes = List<u8>()
  for at in 0..word.size / 2 { bytes.push(try read_pair(word[2 * at], word[2 * at + 1])) }
  bytes
}

fn read_pair(high: u8, low: u8) -> u8? {
  if high == low and high is '.' | '_' | '-' { return 0 }
  u8((try high.to_digit(16)) * 16 + try low.to_digit(16))
}
