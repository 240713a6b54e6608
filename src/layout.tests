import ./samples { char, double, int, long, short, struct_of, union_of }

// Returns the offsets of a record's members, and then its size, as in "0 4 / 8".
fn outline(record: CType) -> Text {
  layout = lay_out(record)
  members = record.parts().filter(part => part.route.size == 1)
  "{members.map(part => "{layout.find(part.route).offset}").join(" ")} / {layout.size}"
}

test "a struct is padded between its members and at its end" {
  expect outline(struct_of([char(), int(), short()])) == "0 4 8 / 12"
  expect outline(struct_of([char(), double(), char()])) == "0 8 16 / 24"
  expect outline(struct_of([char(), char(), char()])) == "0 1 2 / 3"
}

test "an array is aligned like one element" {
  expect outline(struct_of([char(), :array(short(), 3), char()])) == "0 2 8 / 10"
}

test "a union is as large as its largest member, rounded up" {
  expect outline(union_of([:array(char(), 5), int()])) == "0 0 / 8"
}

test "a nested struct keeps its trailing padding" {
  expect outline(struct_of([struct_of([long(), char()]), char()])) == "0 16 / 24"
}

test "a part is found through arrays and records" {
  record = struct_of([char(), :array(struct_of([int(), :array(short(), 3)]), 2)])
  expect lay_out(record).find([1, 1, 1, 2]) == Span { offset: 24, size: 2, alignment: 2 }
}
