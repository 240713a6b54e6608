// A student who knows only what `help` says, and does just what a misunderstanding's printed name
// says on top of that. It's written from those words, so it calls none of the code that it checks.
// Words that it doesn't know change nothing, so a name that's reworded has to be read afresh here.
import codec
import ./c_types { CType, Kind, Member, Part }
import ./exercise { Answer, Exercise, Store }
import ./layout { Span }

// What a student takes a name about alignment to apply to, where its words don't say.
pub type Reading = members | records_too | elements_too

type Student { lines: List<Text>, reading: Reading = :members }

// `name` is one explanation, as the tutor prints it.
pub fn work_by_the_words(
  exercise: Exercise,
  name: Str,
  reading: Reading = :members,
) -> List<Answer> {
  lines = name.lines().map(line => "{line.trim().trim_prefix("* ").trim_prefix("together with ")}")
  student = Student { lines, reading }
  exercise.questions.map(question => match question {
    :offset_of(part) => Answer.number(student.offset(exercise.record, part.route, :asked))
    :size_of(part) => Answer.number(student.size(part.c_type))
    :total_size => Answer.number(student.size(exercise.record))
    :contents(stores) => Answer.bytes(student.bytes(exercise.record, stores))
  })
}

// Returns where a part is by the rules in `help`.
pub fn span_by_the_rules(record: CType, part: Part) -> Span {
  student = Student { lines: [] }
  Span {
    offset: student.offset(record, part.route, :asked),
    size: student.size(part.c_type),
    alignment: student.alignment(part.c_type),
  }
}

fn Student.is_told(self, words: Str) -> Bool { @lines.any(line => line == words) }

fn Student.size(self, c_type: CType) -> Int {
  match c_type {
    :scalar(:bool | :char) => 1
    :scalar(:short) => 2
    :scalar(:int | :float) => 4
    :scalar(:long | :pointer) if @is_told("giving longs and pointers 4 bytes") => 4
    :scalar(_) => 8
    :array(element, length) => @stride(element) * (length - 1) + @size(element)
    :record(kind, members) => {
      var end = 0
      for at, start in @starts(kind, members) { end = max(end, start + @size(members[at].c_type)) }
      if @is_told("rounding every record's size up to 8") { return end.round_up(8) }
      if @is_told("forgetting trailing padding") { return end }
      if @is_told("leaving out all padding") { return end }
      if @aligns_records_by_size() { return end.round_up(by_whole_size(end)) }
      end.round_up(@alignment(c_type))
    }
  }
}

fn Student.alignment(self, c_type: CType) -> Int {
  match c_type {
    :scalar(_) if @is_told("never aligning to more than 4") => min(@size(c_type), 4)
    :scalar(_) => @size(c_type)
    :array(element, _) => @alignment(element)
    :record(_, members) => {
      alignments = members.map(member => @alignment_among(members, member.c_type))
      if @is_told("aligning a record like its first member") {
        as_declared = @is_told("(the first member is the one that's declared first)")
        return alignments[if as_declared { 0 } else { @order(members)[0] }]
      }

      alignments.max() else panic("expected a member")
    }
  }
}

fn Student.alignment_among(self, members: [Member], c_type: CType) -> Int {
  if @is_told("aligning every member, and so every record, to 8") { return 8 }
  if @is_told("aligning every member like the most aligned one in its record") {
    return members.map(member => @alignment(member.c_type)).max() else panic("expected a member")
  }

  if @is_told("aligning by whole size (3 or 4 bytes to 4, any larger to 8)") {
    return by_whole_size(@size(c_type))
  }

  @alignment(c_type)
}

fn by_whole_size(size: Int) -> Int {
  if size is 3 | 4 { 4 } else if size > 4 { 8 } else { size }
}

// Each other name about alignment says what it applies to, or is a limit on every alignment.
fn Student.aligns_records_by_size(self) -> Bool {
  @reading is :records_too
    and @is_told("aligning by whole size (3 or 4 bytes to 4, any larger to 8)")
    and not @is_told("(this aligns members; a record's size rounds to its most aligned member)")
}

// Returns how far apart an array's elements are.
fn Student.stride(self, element: CType) -> Int {
  size = @size(element)
  if @reading is not :elements_too
      or innermost_element(element) is not :record(_, _)
      or @is_told("(array elements are back to back, so only the first has to be aligned)") {
    return size
  }

  if @is_told("aligning by whole size (3 or 4 bytes to 4, any larger to 8)")
      and not @is_told("(this aligns members; a record's size rounds to its most aligned member)") {
    return size.round_up(by_whole_size(size))
  }

  is_aligning = @lines.any(line => line.starts_with("aligning "))
  if is_aligning { size.round_up(@alignment(element)) } else { size }
}

// Returns the offset of each member in its record.
fn Student.starts(self, kind: Kind, members: [Member]) -> List<Int> {
  var starts = List.filled(members.size, 0), free = 0
  if kind is :union and not @is_told("laying out a union like a struct") { return starts }
  for at in @order(members) {
    if not @is_told("leaving out all padding") {
      free = free.round_up(@alignment_among(members, members[at].c_type))
    }

    starts[at] = free
    free += @size(members[at].c_type)
  }

  starts
}

fn Student.order(self, members: [Member]) -> List<Int> {
  declared = List.filled_by(members.size, at => at)
  if not @is_told("sorting members, most aligned first (ties stay in order)") { return declared }
  declared.sorted_by(at => -@sorting_alignment(members, members[at].c_type))
}

fn Student.sorting_alignment(self, members: [Member], c_type: CType) -> Int {
  real = Student { lines: [] }.alignment(c_type)
  if @is_told("(in sorting, every member keeps its real alignment)") { return real }
  if @is_told("(an array sorts as its element, a record by its largest member's alignment)") {
    :record(_, inner) = innermost_element(c_type) else return real
    largest = inner.max_by(member => @size(member.c_type)) else panic("expected a member")
    return @alignment_among(inner, largest.c_type)
  }

  if innermost_element(c_type) is :record(_, _) {
    if @is_told("(in sorting, every record's alignment counts as 1)") { return 1 }
  } else if @is_told("(in sorting, scalars and their arrays keep their real alignment)") {
    return real
  }

  @alignment_among(members, c_type)
}

fn innermost_element(c_type: CType) -> CType {
  if c_type is :array(element, _) { innermost_element(element) } else { c_type }
}

// Why a part's offset is wanted.
type Purpose = asked | assigned

fn Student.offset(self, record: CType, route: [Size], purpose: Purpose) -> Int {
  from_inner = purpose is :asked and @is_told("measuring offsets from the inner record")
  from_end =
    purpose is :assigned and @is_told("counting array elements from the end, in assignments only")
  var offset = 0
  for depth, step in route {
    match record.follow(route[..depth]) {
      :scalar(_) => panic("a route can't enter a scalar")
      :array(element, length) => {
        offset += @stride(element) * if from_end { length - 1 - step } else { step }
      }
      :record(kind, members) => {
        if from_inner { offset = 0 }
        offset += @starts(kind, members)[step]
      }
    }
  }

  offset
}

fn Student.bytes(self, record: CType, stores: [Store]) -> List<u8> {
  var memory = List.filled(@size(record), u8(0))
  for store in stores {
    start = @offset(record, store.part.route, :assigned)
    for at, byte in @integer_bytes(store) { memory[start + at] = byte }
  }

  if @is_told("reversing the whole record's bytes instead of each integer's") { memory.reverse() }
  if @is_told("listing bytes from the highest address down") { memory.reverse() }
  memory
}

fn Student.integer_bytes(self, store: Store) -> List<u8> {
  digits = Int(store.value).hex(2 * @size(store.part.c_type))
  if @is_told("reversing hex digits instead of bytes") { return paired(digits.bytes.reversed()) }
  if @is_told("putting the most significant byte first") { return paired(digits) }
  if @is_told("reversing the whole record's bytes instead of each integer's") {
    return paired(digits)
  }

  paired(digits).reversed()
}

fn paired(digits: [u8]) -> List<u8> { codec.from_hex(digits) else panic("expected whole bytes") }
