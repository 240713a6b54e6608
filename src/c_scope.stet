// What a student's file has declared so far, and C's rules for putting types together.
import ./c_headers
import ./c_names
import ./c_scalars { Spelled, Standard }
import ./c_tokens { Refusal, Token }
import ./c_types { CType, Kind, Length, Member }
import ./layout { lay_out }

// A record is known by its position in the scope, since it may be defined after it's first named.
pub type Base = void | scalar(Spelled) | record(Size)
pub type Layer = constant | pointer | array(Length) | function(parameters: Text)

// The layers go from the base outward, so `char *names[3]` has a pointer and then an array.
pub data Type { base: Base, layers: List<Layer> = [] }

fn Type.is_function(self) -> Bool { @layers.last() is some(:function(_)) }

type Record { kind: Kind, state: State = :declared }
type State = declared | being_defined | defined(CType, size: Size)

// The word, if any, that says what kind of name a declaration makes.
pub type Storage = typedef | static | extern | plain

pub fn is_prototype(storage: Storage, declared: Type) -> Bool {
  declared.is_function() and storage is not :typedef
}

// A function's type isn't kept, since nothing that's laid out depends on it.
type Meaning = typed(Storage, Type) | function

// As in C, tags are apart from the names of typedefs and variables.
pub type Scope {
  records: List<Record> = [],
  tags: Map<Text, Size> = Map(),
  names: Map<Text, Meaning> = Map(),
  taken_by_headers: Set<Text> = Set(),
}

// C only promises 12 layers. With no limit, a type that was deep enough would use up the stack, and
// the memory for a drawing grows with the square of the depth.
const max_layers = 64

pub fn Scope.new() -> Scope { Scope {} }

pub fn Scope.can_be_name(self, word: Str) -> Bool {
  not c_names.is_reserved(word) and not @taken_by_headers.has(word)
}

pub fn Scope.declare(edit self, name: Token, storage: Storage, declared: Type) {
  if is_prototype(storage, declared) { return @add_name(name, :function) }
  if storage is :static | :plain and @size_of(declared) is none {
    fail name.refusal("the type of {name.text} has no known size")
  }

  @add_name(name, :typed(storage, declared))
}

fn Scope.add_name(edit self, name: Token, meaning: Meaning) {
  agrees = match (@names.get_or_insert(name.text, meaning), meaning) {
    (:typed(earlier, first), :typed(later, second)) => {
      can_repeat(earlier, later) and first.is_same(second)
    }
    (:function, :function) => true
    else => false
  }

  if not agrees {
    fail name.refusal("{name.text} is already declared as something else")
  }
}

// C lets a name be declared again, with the same type.
table can_repeat(earlier: Storage, later: Storage) -> Bool {
  :typedef          | :typedef           => true
  :static           | :static or :extern => true
  :extern or :plain | :extern or :plain  => true
  _                 | _                  => false
}

fn Type.is_same(self, other: Type) -> Bool {
  @layers == other.layers and match (@base, other.base) {
    (:scalar(first), :scalar(second)) => first.identity == second.identity
    else => @base == other.base
  }
}

fn type_of(standard: Standard) -> Type { Type { base: :scalar(standard.spelled()) } }

// A type such as `size_t` needs no #include, but a file's own meaning for the name comes first.
pub fn Scope.type_named(edit self, name: Token) -> Type? {
  if not @names.has(name.text) {
    @declare(name, :typedef, type_of(try Standard.from_name(name.text)))
  }

  if @names.get(name.text) is some(:typed(:typedef, named)) { named } else { none }
}

pub fn Scope.include(edit self, header: Token) {
  for standard in c_headers.macro_types {
    name = standard.name
    if @names.get(name) is some(:typed(_, own)) and not own.is_same(type_of(standard)) {
      fail header.refusal(
        "{header.text} may redefine {name}, so put its typedef below the #include"
      )
    }
  }

  @taken_by_headers.extend(c_headers.words_taken_by(header.text))
  for standard in Standard.all.filter(each => c_headers.declares(header.text, each)) {
    @declare(
      Token { kind: :word, text: standard.name, line: header.line },
      :typedef,
      type_of(standard),
    )
  }
}

// Returns the record that a tag refers to, which is a new one if the tag is new or there's none.
pub fn Scope.record_for(edit self, kind: Kind, tag: Token?) -> Size {
  if tag is some(name) {
    if @tags.get(name.text) is some(id) {
      earlier = @records[id].kind
      if earlier != kind { fail name.refusal("{name.text} is already a {earlier.name}") }
      return id
    }

    @tags[name.text] = @records.size
  }

  @records.push(Record { kind })
  @records.size - 1
}

// Returns false if the record's definition has already begun.
pub fn Scope.begin_definition(edit self, id: Size) -> Bool {
  if @records[id].state is not :declared { return false }
  @records[id].state = :being_defined
  true
}

pub fn Scope.end_definition(edit self, id: Size, record: CType) {
  @records[id].state = :defined(record, lay_out(record, :real).size)
}

// Returns the type with one more layer on the outside.
pub fn Scope.derive(self, take inner: Type, layer: Layer, line: Int) -> Type {
  if inner.layers.size >= max_layers { fail Refusal { line, reason: "this is nested too deeply" } }
  match layer {
    :constant => return inner.as_constant()
    :pointer => {}
    :function(_) => if inner.layers.last() is some(:array(_) | :function(_)) {
      fail Refusal { line, reason: "a function can't return an array or a function" }
    }
    :array(length) => {
      size = @size_of(inner)
        else fail Refusal { line, reason: "this array's elements have no known size" }
      if (size.checked_mul(length) else Size.largest()) >= Size.largest() {
        fail Refusal { line, reason: "this array is too large" }
      }
    }
  }

  Type { ..inner, layers: inner.layers + [layer] }
}

// A constant array is an array of constants, and a second `const` changes nothing.
pub fn Type.as_constant(self) -> Type {
  if @is_function() { return self }
  last = @layers.find_last_where(layer => layer is not :array(_)) else -1
  var constant = copy self
  if @layers.get(last) != :constant { constant.layers.insert(last + 1, :constant) }
  constant
}

// Returns none for void, a function, and a record that isn't defined yet.
fn Scope.size_of(self, of: Type) -> Size? {
  var size: Size? = match of.base {
    :void => none
    :scalar(spelled) => spelled.scalar.size
    :record(id) => if @records[id].state is :defined(_, defined) { defined } else { none }
  }

  for layer in of.layers {
    match layer {
      :constant => {}
      :function(_) => size = none
      :pointer => size = c_types.Scalar.pointer.size
      :array(length) => size = (try size) * length
    }
  }

  size
}

// Returns a member as the tutor shows it, or none if its type has no size.
pub fn Scope.written_out(self, name: Str, of: Type) -> Member? {
  if of.is_function() { return none }
  last_pointer = of.layers.find_last_where(layer => layer is :pointer)
  var member = match of.base {
    _ if last_pointer is not none => Member { name, c_type: :scalar(:pointer) }
    :scalar(spelled) => Member { name, c_type: :scalar(spelled.scalar), spelling: spelled.spelling }
    :record(id) if @records[id].state is :defined(record, _) => Member { name, c_type: record }
    else => return none
  }

  for layer in of.layers[last_pointer else 0..] {
    if layer is :array(length) { member.c_type = :array(member.c_type, length) }
  }

  member
}
