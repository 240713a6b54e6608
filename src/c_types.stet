// The part of C's type system that the exercises use, and how it's written as source code.
import ./posing { is_part_of }

// Sizes are those of x86-64 Linux, where a scalar's alignment is also its size. Types that
// are laid out alike under every set of rules share a row, so `long_long` is also `size_t`.
pub table Scalar | spelling: Str | size: Int | is_integer: Bool {
  bool           | "bool "       | 1         | false
  char           | "char "       | 1         | true
  short          | "short "      | 2         | true
  int            | "int "        | 4         | true
  long           | "long "       | 8         | true
  long_long      | "long long "  | 8         | true
  float          | "float "      | 4         | false
  double         | "double "     | 8         | false
  pointer        | "void *"      | 8         | false
}

pub type Kind = struct | union
pub type Length = Int where it >= 1
pub type CType = scalar(Scalar) | array(CType, Length) | record(Kind, List<Member>)

// `spelling` is how a student's file wrote the member's scalar type, such as `unsigned short`.
pub data Member { name: Text, c_type: CType, spelling: Text? = none }

// A record from a student's file. `name` is what its exercise is headed with.
pub data Definition { name: Text, record: CType }

// Something inside a record, such as `b[1].c`.
pub data Part {
  name: Text,
  // The position of the member or element to enter at each level, from the outside in.
  route: List<Size>,
  c_type: CType,
}

pub fn CType.whole(self) -> Part { Part { name: "", route: [], c_type: self } }

// Returns every member and element at any depth, each just before its own parts.
pub fn CType.parts(self) -> List<Part> {
  claim every part in result { is_part_of(part, self) }

  var parts = List<Part>()
  add_parts_of(@whole(), proof_only(self), edit parts)
  parts
}

fn add_parts_of(outer: Part, record: ProofOnly<CType>, edit parts: List<Part>) {
  proved require is_part_of(outer, record), every part in parts { is_part_of(part, record) }
  claim every part in parts { is_part_of(part, record) }

  for part in outer.children() {
    parts.push(part)
    add_parts_of(part, record, edit parts)
  }
}

// Returns the members of a record or the elements of an array.
pub fn Part.children(self) -> List<Part> {
  claim every at, child in result { child.route == @route + [at] }
  claim result.size == match @c_type {
    :scalar(_) => 0
    :array(_, length) => length
    :record(_, members) => members.size
  }

  claim every record: CType {
    if is_part_of(self, record) {
      every child in result { is_part_of(child, record) }
    }
  }

  List.filled_by(@c_type.child_count(), at => @child(at))
}

fn CType.child_count(self) -> Size {
  match self {
    :scalar(_) => 0
    :array(_, length) => length
    :record(_, members) => members.size
  }
}

pub fn Part.child(self, at: Size) -> Part {
  require at < @c_type.child_count()
  claim result.route == @route + [at]
  claim every record: CType {
    if is_part_of(self, record) { is_part_of(result, record) }
  }

  match @c_type {
    :scalar(_) => panic("a scalar has no parts")
    :array(element, _) => Part { name: "{@name}[{at}]", route: @route + [at], c_type: element }
    :record(_, members) => {
      member = members[at]
      name = if @route.is_empty() { member.name } else { "{@name}.{member.name}" }
      Part { name, route: @route + [at], c_type: member.c_type }
    }
  }
}

// These go through all of an array's dimensions. Any other part is its own first and last element.
pub fn Part.first_element(self) -> Part {
  if @c_type is :array(_, _) { @child(0).first_element() } else { self }
}

pub fn Part.last_element(self) -> Part {
  claim every record: CType {
    if is_part_of(self, record) { is_part_of(result, record) }
  }

  if @c_type is :array(_, length) { @child(length - 1).last_element() } else { self }
}

// Returns C source that declares a variable of this type, with no line break at its end.
pub fn CType.declare(self, name: Str, indent: Str, spelling: Text? = none) -> Text {
  match self {
    :scalar(_) if spelling is some(words) => "{indent}{words} {name};"
    :scalar(scalar) => "{indent}{scalar.spelling}{name};"
    :array(element, length) => element.declare("{name}[{length}]", indent, spelling)
    :record(kind, members) => {
      body =
        members.map(member => member.c_type.declare(member.name, "{indent}    ", member.spelling))
      "{indent}{kind.name} \{\n{body.join("\n")}\n{indent}} {name};"
    }
  }
}

// Returns the type of the part that a route leads to.
pub fn CType.follow(self, route: [Size]) -> read CType {
  [step, ..] = route else return self
  match self {
    :scalar(_) => panic("a route can't enter a scalar")
    :array(element, _) => element.follow(route[1..])
    :record(_, members) => members[step].c_type.follow(route[1..])
  }
}
