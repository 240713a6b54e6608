import ./samples { char, double, int, long, pointer, short, struct_of, union_of }

// Returns the offsets of a record's members, and then its size, as in "0 4 / 8".
fn outline(record: CType, rules: Rules = :real) -> Text {
  layout = lay_out(record, rules)
  members = record.parts().filter(part => part.route.size == 1)
  "{members.map(part => "{layout.find(part.route).offset}").join(" ")} / {layout.size}"
}

test "a struct is padded between its members and at its end" {
  expect outline(struct_of([char(), int(), short()])) == "0 4 8 / 12"
  expect outline(struct_of([char(), double(), char()])) == "0 8 16 / 24"
  expect outline(struct_of([char(), char(), char()])) == "0 1 2 / 3"
}

test "an array is aligned like one element" {
  expect outline(struct_of([char(), :array(short(), 3), char()])) == "0 2 8 / 10"
}

test "a union is as large as its largest member, rounded up" {
  expect outline(union_of([:array(char(), 5), int()])) == "0 0 / 8"
}

test "a nested struct keeps its trailing padding" {
  expect outline(struct_of([struct_of([long(), char()]), char()])) == "0 16 / 24"
}

test "a part is found through arrays and records" {
  record = struct_of([char(), :array(struct_of([int(), :array(short(), 3)]), 2)])
  expect lay_out(record, :real).find([1, 1, 1, 2]) == Span { offset: 24, size: 2, alignment: 2 }
}

test "each mistake about alignment, worked by hand" {
  record = struct_of([char(), short(), :array(char(), 3), double(), char()])
  expect outline(record) == "0 2 4 8 16 / 24"
  expect outline(record, :one(:no_padding)) == "0 1 3 6 14 / 15"
  expect outline(record, :one(:all_aligned_to_eight)) == "0 8 16 24 32 / 40"
  expect outline(record, :one(:aligned_to_four)) == "0 2 4 8 16 / 20"
  expect outline(struct_of([char(), char(), int()]), :one(:all_as_most_aligned)) == "0 4 8 / 12"
  expect outline(struct_of([char(), :array(char(), 3)]), :one(:aligned_to_size)) == "0 4 / 8"

  nested = struct_of([char(), struct_of([short(), int()])])
  expect outline(nested) == "0 4 / 12"
  expect outline(nested, :one(:aligned_as_first)) == "0 2 / 10"
}

test "each other mistake about layout, worked by hand" {
  record = struct_of([char(), int(), short()])
  expect outline(record, :one(:no_trailing_padding)) == "0 4 8 / 10"
  expect outline(struct_of([record, char()]), :one(:no_trailing_padding)) == "0 10 / 11"
  expect outline(record, :one(:rounded_to_eight)) == "0 4 8 / 16"
  expect outline(record, :one(:reordered)) == "6 0 4 / 8"
  expect outline(union_of([char(), int()]), :one(:union_as_struct)) == "0 4 / 8"
  expect outline(struct_of([long(), pointer(), double()]), :one(:four_byte_words)) == "0 4 8 / 16"
}

test "two mistakes apply together" {
  record = struct_of([char(), int(), short()])
  expect outline(record, :two(:no_padding, :rounded_to_eight)) == "0 1 5 / 8"
  expect outline(record, :two(:reordered, :no_trailing_padding)) == "6 0 4 / 7"
}

test "a bool takes 1 byte, and a long long takes 8 even if a long is given 4" {
  record = struct_of([:scalar(:bool), long(), char(), :scalar(:long_long), :scalar(:bool)])
  expect outline(record) == "0 8 16 24 32 / 40"
  expect outline(record, :one(:four_byte_words)) == "0 4 8 16 24 / 32"
}
