// The misunderstandings that the tutor knows, and the sets of rules that a student might follow.

type Topic = alignment | record_end | unions | member_order | scalar_sizes | origin | byte_order

// A student who does just what a title says has to get the answers that the mistake gives.
pub table Mistake      | topic: Topic  | title: Str {
  no_padding           | :alignment    | "leaving out all padding"
  all_aligned_to_eight | :alignment    | "aligning every member, and so every record, to 8"
  all_as_most_aligned  | :alignment    | "aligning every member like the most aligned one in its record"
  aligned_to_four      | :alignment    | "never aligning to more than 4"
  aligned_to_size      | :alignment    | "aligning by whole size (3 or 4 bytes to 4, any larger to 8)"
  aligned_as_first     | :alignment    | "aligning a record like its first member"
  no_trailing_padding  | :record_end   | "forgetting trailing padding"
  rounded_to_eight     | :record_end   | "rounding every record's size up to 8"
  union_as_struct      | :unions       | "laying out a union like a struct"
  reordered            | :member_order | "sorting members, most aligned first (ties stay in order)"
  four_byte_words      | :scalar_sizes | "giving longs and pointers 4 bytes"
  inner_offsets        | :origin       | "measuring offsets from the inner record"
  big_endian           | :byte_order   | "putting the most significant byte first"
  record_reversed      | :byte_order   | "reversing the whole record's bytes instead of each integer's"
  listed_backward      | :byte_order   | "listing bytes from the highest address down"
  array_reversed       | :byte_order   | "counting array elements from the end, in assignments only"
  digits_reversed      | :byte_order   | "reversing hex digits instead of bytes"
}

// The real rules, or the real rules with one or two mistakes applied to them.
pub type Rules = real | one(Mistake) | two(Mistake, Mistake)

pub fn Rules.has(self, mistake: Mistake) -> Bool {
  match self {
    :real => false
    :one(only) => only == mistake
    :two(first, second) => first == mistake or second == mistake
  }
}

pub fn Rules.includes(self, other: Rules) -> Bool { other.mistakes().all(mistake => @has(mistake)) }

pub fn Rules.mistakes(self) -> List<Mistake> {
  match self {
    :real => []
    :one(only) => [only]
    :two(first, second) => [first, second]
  }
}

// Every mistake, and every two that make a pair.
pub const explanations: List<Rules> = list_explanations()

fn list_explanations() -> List<Rules> {
  var all = Mistake.all.map(mistake => Rules.one(mistake))
  for at, first in Mistake.all {
    for second in Mistake.all[at + 1..] {
      if is_pair(first, second) { all.push(:two(first, second)) }
    }
  }

  all
}

// Two mistakes on one topic contradict each other, or add up to another explanation, unless they
// have a row here. `first` is the one that's declared first.
table is_pair(first: Mistake, second: Mistake) -> Bool {
  :all_as_most_aligned | :aligned_to_four  => true
  :aligned_to_four     | :aligned_as_first => true
  :listed_backward     | :digits_reversed  => true
  :array_reversed      | _                 => true
  _                    | :array_reversed   => true
  _                    | _                 => first.topic != second.topic
}
