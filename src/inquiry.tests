import ./c_types { CType }
import ./exercise { Store }
import ./samples { char, double, int, part_of, short, struct_of }

// An attempt at a record's last offset and its size.
fn attempt_at(record: CType, offset: Int, size: Int) -> Attempt {
  last = record.whole().children().last() else panic("expected a member")
  Attempt {
    exercise: Exercise { record, questions: [:offset_of(last), :total_size] },
    given: [:number(offset), :number(size)],
  }
}

fn suspects_after(attempts: [Attempt]) -> List<Rules> {
  var inquiry = Inquiry.new()
  for attempt in attempts { inquiry.consider(attempt) }
  inquiry.suspects()
}

fn short_tail() -> Attempt { attempt_at(struct_of([char(), int(), char()]), 8, 9) }

test "nothing is suspected without evidence" { expect suspects_after([]) == [] }

test "every single mistake that fits is suspected, and later evidence narrows them" {
  expect suspects_after([short_tail()]) == [:one(:aligned_as_first), :one(:no_trailing_padding)]

  second = attempt_at(struct_of([int(), char()]), 4, 5)
  expect suspects_after([second]) == [:one(:no_padding), :one(:no_trailing_padding)]
  expect suspects_after([short_tail(), second]) == [:one(:no_trailing_padding)]
}

test "a mistake that would have spoiled a right answer isn't suspected" {
  // Leaving out all padding gives the size 6, but not the offset 8.
  expect suspects_after([attempt_at(struct_of([char(), int(), char()]), 8, 6)]) == []
}

test "two mistakes are suspected when one isn't enough" {
  attempt = attempt_at(struct_of([char(), double(), char()]), 12, 13)
  expect suspects_after([attempt])
    == [:two(:aligned_to_four, :aligned_as_first), :two(:aligned_to_four, :no_trailing_padding)]
}

test "evidence that contradicts the past starts the inquiry again" {
  var inquiry = Inquiry.new()
  inquiry.consider(short_tail())
  inquiry.consider(attempt_at(struct_of([char(), int(), char()]), 5, 6))
  expect inquiry.suspects() == [:one(:no_padding)] and inquiry.evidence.size == 1
}

test "bytes with one digit wrong, or one byte too many, are explained by nothing" {
  record = struct_of([char(), short()])
  exercise = Exercise {
    record,
    questions: [
      :contents([
        Store { part: part_of(record, "a"), value: 0x12 },
        Store { part: part_of(record, "b"), value: 0x3456 },
      ]),
    ],
  }

  expect suspects_after([Attempt { exercise, given: [:bytes([0x56, 0x34, 0, 0x12])] }])
    == [:one(:record_reversed)]
  expect suspects_after([Attempt { exercise, given: [:bytes([0x56, 0x34, 0, 0x13])] }]) == []
  expect suspects_after([Attempt { exercise, given: [:bytes([0x56, 0x34, 0, 0x12, 0])] }]) == []
}
