// Reads the records that a student's C file defines, and refuses whatever it would have to guess.
import ./c_directives
import ./c_members { Body }
import ./c_names { Role }
import ./c_scalars
import ./c_scope { Layer, Scope, Storage, Type }
import ./c_tokens { Refusal, Token }
import ./c_types { CType, Definition, Kind, Length }

part c_declarations, c_parameters, c_specifiers

// The last token is the end of the file or a refusal, and is never consumed. `held_back` is a
// refusal that a prototype would be spared. `Reader.declaration` decides what becomes of it.
type Reader {
  tokens: List<Token>,
  at: Size = 0,
  scope: Scope = Scope.new(),
  held_back: Refusal? = none,
}

type Declarator { name: Token, layers: List<Layer> }

// Returns the records that are defined at the top level, in order.
pub fn read_records(file: [u8]) -> List<Definition> {
  var reader = Reader { tokens: c_directives.preprocess(c_tokens.tokenize(file)) }
  var definitions = List<Definition>()
  while reader.peek().kind is not :end {
    if reader.top_level_item() is some(definition) { definitions.push(definition) }
  }

  definitions
}

// Reads an `#include` or a declaration, and returns the record if that defines one.
fn Reader.top_level_item(edit self) -> Definition? {
  start = @peek()
  if start.kind is :header {
    @scope.include(start)
    @at += 1
    return none
  }

  var top_level = Place.top_level
  (specifiers, names) = @declaration(edit top_level)
  name = specifiers.tag else names.first() else fail start.refusal("this declares nothing")
  Definition { name, record: try specifiers.defined }
}

// Reads from `struct` or `union` to the end of the tag, or of the body if there is one.
fn Reader.record(edit self, kind: Kind) -> Specifiers {
  max_depth 200

  keyword = @peek()
  @at += 1
  name: Token? = if @peek().text == "\{" { none } else { @tag() }
  id = @scope.record_for(kind, name)
  tag = name.map(token => "{kind.name} {token.text}")
  base = Type { base: :record(id) }
  if not @eat("\{") { return Specifiers { base, tag } }
  if not @scope.begin_definition(id) {
    fail (name else keyword).refusal("{tag else kind.name} is already defined")
  }

  record = @members(Body.new(kind, keyword))
  @rule_out_macro(@peek())
  @scope.end_definition(id, record)
  Specifiers { base, tag, defined: record }
}

// Reads a record's members and its `}`, and returns the record.
fn Reader.members(edit self, take empty: Body) -> CType {
  var place = Place.record(empty)
  while not @eat("}") { _ = @declaration(edit place) }
  :record(body) = take place else panic("a declaration only adds to its place")
  body.finish()
}

// A macro before the `{` may stand in place of the tag, or after it.
fn Reader.tag(edit self) -> Token {
  tag = @name()
  if @peek().text == "\{" { @rule_out_macro(tag) }
  if @peek().kind is :word and @tokens[@at + 1].text == "\{" { @rule_out_macro(@peek()) }
  tag
}

// Beside a record's braces, a header's macro for an attribute would pass for a tag or a variable.
fn Reader.rule_out_macro(self, beside_brace: Token) {
  name = beside_brace.text
  if beside_brace.kind is :word and name.starts_with("__") and @scope.can_be_name(name) {
    fail beside_brace.refusal("{name} may be a macro that changes the layout")
  }
}

// Reads a declarator, and returns its name and that name's type.
fn Reader.named_type(edit self, base: Type) -> (Token, Type) {
  declarator = @declarator()
  var declared = copy base
  for layer in declarator.layers {
    declared = @scope.derive(declared, layer, declarator.name.line)
  }

  (declarator.name, declared)
}

// What follows a name binds more tightly than a `*` before it, unless parentheses say otherwise.
fn Reader.declarator(edit self) -> Declarator {
  max_depth 200

  var pointers = List<Layer>()
  while @eat("*") {
    pointers.push(:pointer)
    while @peek().text == "const" or @role() is some(:qualifier) {
      if @eat("const") {
        pointers.push(:constant)
      } else {
        @hold_back(@unexpected("a name"))
        @at += 1
      }
    }
  }

  is_nested = @eat("(")
  inner = if is_nested { @declarator() } else { Declarator { name: @name(), layers: [] } }
  if is_nested { @expect_symbol(")") }

  var suffixes = List<Layer>()
  while @peek().text is "[" | "(" {
    suffixes.push(if @eat("[") { :array(@length()) } else { :function(@parameters()) })
  }

  Declarator { name: inner.name, layers: pointers + suffixes.reversed() + inner.layers }
}

// Reads the rest of `[3]`.
fn Reader.length(edit self) -> Length {
  if Length.of(@peek().integer() else 0) is some(length) {
    @at += 1
    if @eat("]") { return length }
  }

  if @peek().kind is :refused { fail @unexpected("a length") }
  fail @peek().refusal("an array's length has to be a positive number, or #defined as one")
}

fn Reader.name(edit self) -> Token {
  token = @peek()
  if token.kind is not :word or not @scope.can_be_name(token.text) { fail @unexpected("a name") }
  @at += 1
  token
}

fn Reader.peek(self) -> Token { @tokens[@at] }

fn Reader.eat(edit self, text: Str) -> Bool {
  if @tokens[@at].text != text { return false }
  @at += 1
  true
}

fn Reader.expect_symbol(edit self, symbol: Str) {
  if not @eat(symbol) { fail @unexpected("'{symbol}'") }
}

fn Reader.unexpected(self, expected: Str) -> Refusal {
  token = @peek()
  token.refusal(match (token.kind, token.text[..]) {
    (:refused, reason) => "{reason}"
    (:end, _) => "the file ends in the middle of a declaration"
    (:header, _) => "#include is only supported between declarations"
    (_, ":") => "bit-fields aren't supported"
    (_, "=") => "initial values aren't supported"
    (_, "\{") if @at > 0 and @tokens[@at - 1].text == ")" => "a function's body isn't supported"
    (_, "enum") => "enums aren't supported"
    (_, "__attribute__" | "__attribute") => "attributes aren't supported"
    (_, word) if not @scope.can_be_name(word) => "{word} isn't supported here"
    (_, text) => "expected {expected}, not '{text}'"
  })
}
