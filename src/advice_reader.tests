// Reads the tutor's advice as a student would, and checks what it says against a correct layout.
// A sentence that it doesn't know isn't taken as true, so reworded advice has to be read afresh.
import codec
import ./c_types { CType, Part }
import ./exercise { Exercise }
import ./layout { Span }
import ./literal_student { span_by_the_rules, work_by_the_words }

type Fact =
  | members_follow_in_order
  | members_start_together
  | aligned_like_most_aligned_member
  | aligned_like_widest_scalar
  | size_is_rounded_to_alignment
  | words_are_eight
  | offsets_add_up
  | elements_ascend
  | integers_are_little_endian

table meaning(sentence: Str) -> Fact? {
  "Each member starts at a multiple of its alignment, even if that leaves a gap" => :members_follow_in_order
  "A member only needs a multiple of its own alignment, so small ones share a word" => :members_follow_in_order
  "Each member keeps its own alignment"       => :members_follow_in_order
  "C keeps a struct's members in the order that they're declared" => :members_follow_in_order
  "Members stay in place"                     => :members_follow_in_order
  "A union's members share their bytes"       => :members_start_together
  "All of them start where the union does"    => :members_start_together
  "The most aligned member aligns the record" => :aligned_like_most_aligned_member
  "A record is aligned like its most aligned member, wherever that member is" => :aligned_like_most_aligned_member
  "However large an array or record is, it's aligned like its widest scalar" => :aligned_like_widest_scalar
  "A record's size is rounded up to its alignment, so arrays of it stay aligned" => :size_is_rounded_to_alignment
  "A record's size is only rounded up to its own alignment, which may be under 8" => :size_is_rounded_to_alignment
  "On x86-64, a long, a double and a pointer are each aligned to 8" => :words_are_eight
  "On x86-64 Linux, a long and a pointer each take 8 bytes" => :words_are_eight
  "For an offset in v, add the offset in v of the record that declares the member" => :offsets_add_up
  "Element 0 has the lowest address"          => :elements_ascend
  "Only the bytes within an integer are reversed" => :integers_are_little_endian
  "x86-64 is little-endian: an integer's least significant byte comes first" => :integers_are_little_endian
  "Little-endian reverses the bytes within each integer" => :integers_are_little_endian
  "Start at offset 0, with the first member's least significant byte" => :integers_are_little_endian
  "Byte order moves whole bytes, which are pairs of digits: 0x1234 is 34 12" => :integers_are_little_endian
  else                                        => none
}

pub fn untrue_sentences(advice: Str, exercise: Exercise) -> List<Text> {
  parts = [exercise.record.whole()] + exercise.record.parts()
  sentences = advice.trim_suffix(".").split_text(". ").map(sentence => "{sentence}")
  sentences.filter(sentence => {
    fact = meaning(sentence) else return true
    not parts.all(part => holds(fact, part, exercise))
  })
}

fn holds(fact: Fact, part: Part, exercise: Exercise) -> Bool {
  record = exercise.record
  span = span_by_the_rules(record, part)
  inner = part.children().map(child => span_by_the_rules(record, child))
  match (fact, part.c_type) {
    (:members_follow_in_order, :record(:struct, _)) => follow_in_order(inner, span.offset)
    (:members_start_together, :record(:union, _)) => inner.all(each => each.offset == span.offset)
    (:aligned_like_most_aligned_member, :record(_, _)) => {
      inner.map(each => each.alignment).max() == span.alignment
    }
    (:aligned_like_widest_scalar, :array(_, _) | :record(_, _)) => {
      scalars = part.c_type.parts().filter(each => each.c_type is :scalar(_))
      scalars.map(each => span_by_the_rules(part.c_type, each).size).max() == span.alignment
    }
    (:size_is_rounded_to_alignment, :record(_, _)) => {
      inner.map(each => each.end().round_up(span.alignment)).max() == span.end()
    }
    (:words_are_eight, :scalar(:long | :double | :pointer)) =>
      span.size == 8 and span.alignment == 8
    (:offsets_add_up, :record(_, _)) => {
      alone = part.c_type.whole().children().map(child => span_by_the_rules(part.c_type, child))
      alone.map(each => span.offset + each.offset) == inner.map(each => each.offset)
    }
    (:elements_ascend, :array(_, _)) => follow_in_order(inner, span.offset)
    (:integers_are_little_endian, :scalar(_)) => is_little_endian(part, span, exercise)
    else => true  // The fact isn't about this kind of part.
  }
}

fn follow_in_order(spans: [Span], start: Int) -> Bool {
  var free = start
  for span in spans {
    if span.offset != free.round_up(span.alignment) { return false }
    free = span.end()
  }

  true
}

// Only the last assignment is looked at, since a union lets it overwrite the others.
fn is_little_endian(part: Part, span: Span, exercise: Exercise) -> Bool {
  some(:contents(stores)) = exercise.questions.last() else return true
  store = stores.last() else panic("expected an assignment")
  if store.part != part { return true }
  some(:bytes(bytes)) = work_by_the_words(exercise, "").last() else panic("expected bytes")
  codec.hex(bytes[span.offset..span.end()].reversed()) == Int(store.value).hex(2 * span.size)
}
