// Reads an exercise from the C and the questions that the tutor prints, as a student has to. It
// calls none of the code that prints them, or that names a record's parts.
import ./c_types { CType, Kind, Member, Part, Scalar }
import ./exercise { Exercise, Question, Store }

pub fn read_exercise(screen: Str) -> Exercise {
  start = screen.find_bytes("struct \{") else panic("expected a record")
  var words = Deque<Text>()
  for word in screen[start..].words() { words.push_back(word) }
  variable = read_declaration(edit words)
  expect variable.name == "v"

  record = variable.c_type
  var questions = List<Question>(), stores = List<Store>()
  for line in screen[start..].lines() {
    match line.cut('?').0.words().list() {
      ["Offset", "of", name, "in", "v"] => questions.push(:offset_of(part_named(record, name)))
      ["Size", "of", "v"] => questions.push(:total_size)
      ["Size", "of", name] => questions.push(:size_of(part_named(record, name)))
      ["Bytes", "of", "v"] => questions.push(:contents(stores))
      [name, "=", value] => {
        stores.push(Store {
          part: part_named(record, name),
          value: read_value(value) else panic("expected a hex constant"),
        })
      }
      else => {}
    }
  }

  Exercise { record, questions }
}

fn read_value(word: Str) -> u32? {
  digits = try (try word.strip_prefix("0x")).strip_suffix(";")
  u32.of(try digits.parse_digits(16))
}

fn next_word(edit words: Deque<Text>) -> Text { words.pop_front() else panic("the C ends early") }

fn read_declaration(edit words: Deque<Text>) -> Member {
  keyword = next_word(edit words)
  var c_type: CType = if Kind.from_name(keyword) is some(kind) {
    :record(kind, read_members(edit words))
  } else if keyword == "void" {
    :scalar(:pointer)
  } else {
    :scalar(Scalar.from_name(keyword) else panic("{keyword} isn't a type"))
  }

  word = next_word(edit words)
  expect word.starts_with("*") == (keyword == "void") and word.ends_with(";")
  (name, lengths) = name_and_subscripts(word[..word.size - 1].trim_prefix("*"))
  for length in reverse lengths { c_type = :array(c_type, length) }
  Member { name, c_type }
}

fn read_members(edit words: Deque<Text>) -> List<Member> {
  expect next_word(edit words) == "\{"
  var members = List<Member>()
  while words[0] != "}" {
    member = read_declaration(edit words)
    expect not members.any(earlier => earlier.name == member.name)
    members.push(member)
  }

  _ = next_word(edit words)
  members
}

// Takes apart text such as `b[2][3]`.
fn name_and_subscripts(text: Str) -> (Text, List<Int>) {
  pieces = text.split('[').list()
  subscripts =
    pieces[1..].map(piece => piece.strip_suffix("]")?.to_int() else panic("expected a subscript"))
  (pieces[0], subscripts)
}

// Returns the part that an expression such as `v.b[1].c` means in C.
pub fn part_named(record: CType, expression: Str) -> Part {
  name = expression.strip_prefix("v.") else panic("{expression} isn't in v")
  var c_type = copy record, route = List<Size>()
  for step in name.split('.') {
    (member, indexes) = name_and_subscripts(step)
    :record(_, members) = c_type else panic("{member} isn't in a record")
    at = members.find_where(each => each.name == member) else panic("no member is named {member}")
    route.push(at)
    c_type = members[at].c_type
    for index in indexes {
      :array(element, length) = c_type else panic("{member} isn't an array")
      expect index < length
      route.push(index)
      c_type = element
    }
  }

  Part { name, route, c_type }
}
