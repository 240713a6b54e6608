import ./c_types { CType }
import ./samples { char, int, struct_of, union_of }

fn asked_about(record: CType) -> Text {
  questions = exercise_on(Definition { name: "r", record }).questions
  questions.map(question => if question is :offset_of(part) { part.name } else { "size" }).join(" ")
}

test "each member but the first is asked about, and the last member of each one's last record" {
  inner = union_of([int(), struct_of([char(), char()])])
  expect asked_about(struct_of([int()])) == "size"
  expect asked_about(union_of([int(), :array(char(), 3)])) == "b size"
  expect asked_about(struct_of([inner, :array(:array(inner, 3), 2), struct_of([int()])]))
    == "a.b b b[1][2].b c c.a size"
}

test "six questions are all asked, and of more, just the first three and the last three" {
  expect asked_about(struct_of(List.filled(6, int()))) == "b c d e f size"
  expect asked_about(struct_of(List.filled(7, int()))) == "b c d f g size"
  expect asked_about(union_of(List.filled(26, int()))) == "b c d y z size"
}

test "questions are counted and not members, so a nested member may keep one of its two" {
  inner = struct_of([char(), int()])
  expect asked_about(struct_of([inner, inner, inner, inner])) == "a.b b b.b d d.b size"
  expect asked_about(struct_of([int(), int(), int(), inner, :array(inner, 2), int()]))
    == "b c d e[1].b f size"
}
