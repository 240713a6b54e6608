// An exercise is a record and some questions about it, which have answers under any set of rules.
import ./abi
import ./c_types { CType, Part }
import ./layout { Layout, lay_out }
import ./rules { Rules }

// `name` is the record's name in the student's file. One that the tutor made up has none.
pub data Exercise { record: CType, questions: List<Question>, name: Text? = none }

pub type Question =
  | offset_of(Part)
  | size_of(Part)
  | total_size
  | contents(List<Store>)  // the bytes of a record of zeros, after these assignments in order

// An assignment to an integer that is wide enough for the value.
pub data Store { part: Part, value: u32 }

pub type Answer = number(Int) | bytes(List<u8>)

// Returns what a student who follows these rules would answer to each question.
pub fn Exercise.answers(self, rules: Rules) -> List<Answer> {
  // The answers that a student is marked against are those that the ABI gives.
  claim result.size == @questions.size
  claim if rules is :real {
    abi.is_abi_layout(@record, lay_out(@record, rules)) and every at, question in @questions {
      abi.is_answer(result[at], question, lay_out(@record, rules))
    }
  }

  layout = lay_out(@record, rules)
  @questions.map(question => match question {
    :offset_of(part) => Answer.number(offset_of(@record, layout, part.route, rules))
    :size_of(part) => Answer.number(layout.find(part.route).size)
    :total_size => Answer.number(layout.size)
    :contents(stores) => Answer.bytes(contents(@record, layout, stores, rules))
  })
}

fn offset_of(record: CType, layout: Layout, route: [Size], rules: Rules) -> Int {
  offset = layout.find(route).offset
  if not rules.has(:inner_offsets) { return offset }

  var inner_record_depth = 0
  for depth in 0..route.size {
    if record.follow(route[..depth]) is :record(_, _) { inner_record_depth = depth }
  }

  offset - layout.find(route[..inner_record_depth]).offset
}

fn contents(record: CType, layout: Layout, stores: [Store], rules: Rules) -> List<u8> {
  claim if rules is :real { abi.is_memory_after(result, stores, layout) }

  var memory = List.filled(layout.size, u8(0))
  for done, store in stores {
    // Memory is right after each assignment, which is how C gets there too.
    invariant if rules is :real { abi.is_memory_after(memory, stores[..done], layout) }

    span = layout.find(stored_route(record, store.part.route, rules))
    memory[span.offset..span.end()].copy_from(encode(store.value, span.size, rules))
  }

  if rules.has(:record_reversed) or rules.has(:listed_backward) { memory.reverse() }
  memory
}

// Returns the route of the part whose memory an assignment changes.
fn stored_route(record: CType, route: [Size], rules: Rules) -> List<Size> {
  var stored = copy route
  if rules.has(:array_reversed) {
    for depth, step in route {
      if record.follow(route[..depth]) is :array(_, length) { stored[depth] = length - 1 - step }
    }
  }

  stored
}

fn encode(value: u32, size: Size, rules: Rules) -> List<u8> {
  claim result.size == size
  claim if rules is :real {
    every at, byte in result { byte == Int(value) / pow256(at) % 256 }
  }

  var bytes = copy u64(value).le_bytes()[..size]

  // Someone who reverses the whole record first writes each value the way that it reads.
  if rules.has(:big_endian) or rules.has(:record_reversed) { bytes.reverse() }
  if rules.has(:digits_reversed) { bytes.map(byte => byte.rotate_left(4)) } else { bytes }
}
