// Makes up exercises.
import random { Rng }
import ./c_types { CType, Kind, Member, Part, Scalar }
import ./exercise { Exercise, Question, Store }
import ./layout { lay_out }
import ./posing { are_well_posed }

// Level 1 has scalars and arrays, 2 adds nested structs and unions, and 3 nests them more deeply.
pub type Level = Int where 1 <= it <= top_level
pub const top_level = 3

// A record has to fit in a drawing, and one whose bytes are asked for has to be quick to type.
pub table Style | max_size: Int {
  offsets       | 48
  bytes         | 16
}

pub fn Style.other(self) -> Style {
  if self is :offsets { :bytes } else { :offsets }
}

const max_stores = 4

// A record with more scalars and nested parts than this is tedious, and its drawing is too tall.
const max_parts = 18

// Small scalars are listed twice, because it's the gaps after them that make an exercise.
const any_scalars: List<Scalar> = [
  :char,
  :char,
  :char,
  :short,
  :short,
  :int,
  :int,
  :long,
  :float,
  :double,
  :pointer,
]

const integer_scalars: List<Scalar> = [
  :char,
  :char,
  :char,
  :short,
  :short,
  :short,
  :int,
  :int,
  :long,
]

pub fn generate(edit rng: Rng, level: Level, style: Style) -> Exercise {
  claim are_well_posed(result.questions, result.record)
  claim result.name is none
  claim 0 < lay_out(result.record, :real).size <= style.max_size

  loop {
    var builder = Builder { rng: random.new(rng.next()), style, level }
    record = builder.outer_record()
    if is_worth_asking(record, style) {
      return Exercise { record, questions: questions_about(record, style, edit rng) }
    }
  }
}

fn is_worth_asking(record: CType, style: Style) -> Bool {
  size = lay_out(record, :real).size
  has_padding = size > lay_out(record, :one(:no_padding)).size
  has_padding and size <= style.max_size and record.parts().size <= max_parts
}

type Builder { rng: Rng, style: Style, level: Level, names_used: Size = 0 }

fn Builder.outer_record(edit self) -> CType {
  most_members = if @style is :offsets and @level == 1 {
    5
  } else if @style is :offsets {
    4
  } else {
    3
  }

  @record(:struct, @rng.between(most_members - 1, most_members), @level - 1)
}

// One member holds `depth` further levels of nesting, and the others are scalars or their arrays.
fn Builder.record(edit self, kind: Kind, member_count: Int, depth: Int) -> CType {
  nested_at = @rng.below(member_count)
  var members = List<Member>()
  for at in 0..member_count {
    // No name is used twice, so that a question can't be misread as being about another member.
    name = "{Char(u8(Int('a') + @names_used))}"
    @names_used += 1
    c_type = if depth > 0 and at == nested_at { @nested(depth) } else { @plain() }
    members.push(Member { name, c_type })
  }

  :record(kind, members)
}

// An array of records counts as two levels.
fn Builder.nested(edit self, depth: Int) -> CType {
  if depth == 2 and @rng.chance(0.5) { return :array(@nested(1), 2) }
  kind: Kind = if @rng.chance(0.4) { :union } else { :struct }
  @record(kind, @rng.between(2, 3), depth - 1)
}

fn Builder.plain(edit self) -> CType {
  choices = if @style is :bytes { integer_scalars[..] } else { any_scalars[..] }
  scalar = CType.scalar(choices[@rng.below(choices.size)])
  if @rng.chance(0.7) { return scalar }
  if @level > 1 and @rng.chance(0.25) { return :array(:array(scalar, @rng.between(2, 3)), 2) }
  :array(scalar, @rng.between(2, 5))
}

fn questions_about(record: CType, style: Style, edit rng: Rng) -> List<Question> {
  claim are_well_posed(result, record)

  parts = record.parts()
  layout = lay_out(record, :real)

  // An offset of 0 is too easy, and an array's first element only repeats the array's offset.
  later =
    parts.filter(part => layout.find(part.route).offset > 0 and not part.name.ends_with("[0]"))
  var questions =
    pick(later, if style is :bytes { 1 } else { 2 }, edit rng).map(part => Question.offset_of(part))
  if style is :offsets {
    records = parts.filter(part => part.c_type is :record(_, _))
    for part in pick(records, 1, edit rng) { questions.push(:size_of(part)) }
  }

  questions.push(:total_size)
  if style is :bytes { questions.push(:contents(stores_to(parts, edit rng))) }
  questions
}

// Returns up to `count` of the parts, in their order. An array's elements are much alike, so a
// second one is picked only if every other member has been.
fn pick(parts: [Part], count: Size, edit rng: Rng) -> List<Part> {
  claim every part in result { parts.has(part) }

  var seen = Set<Text>(), fresh = List<Part>(), repeats = List<Part>()
  for part in rng.sample(parts, parts.size) {
    member = part.name.split('.').map(step => step.cut('[').0).join(".")
    if seen.has(member) { repeats.push(part) } else { fresh.push(part) }
    seen.add(member)
  }

  (fresh + repeats).first_items(count).sorted_by(part => part.route)
}

fn stores_to(parts: [Part], edit rng: Rng) -> List<Store> {
  claim every store in result { parts.has(store.part) and posing.fits(store) }

  integers = parts.filter(part => part.c_type is :scalar(scalar) and scalar.is_integer)
  var unused = rng.sample(telling_bytes, 4 * max_stores)
  var stores = List<Store>()
  for part in pick(integers, max_stores, edit rng) {
    invariant every byte in unused { byte < 0x80 }

    var value = u32(0)

    // A long gets only four bytes, so that its value also fits the size that some students expect.
    for done in 0..min(lay_out(part.c_type, :real).size, 4) {
      // The sign bit of the bytes so far is clear.
      invariant done <= 4 and 2 * Int(value) < 1 << (8 * done)

      value = (value << 8) | u32(unused.pop() else panic("there are four bytes for each store"))
    }

    stores.push(Store { part, value })
  }

  stores
}

// Bytes that can't be taken for padding, that change if their digits are swapped, and that are
// below 0x80, so that any value made of them fits a signed integer.
const telling_bytes: List<u8> =
  List.filled_by(0x80, at => u8(at)).filter(byte => byte > 0x10 and byte % 16 != byte / 16)
