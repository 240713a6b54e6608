// Reads the words that begin a declaration, such as `static const unsigned long`.
part of c_file

// What comes before the names in a declaration. `tag` is as in "struct node", and `defined` is the
// record if its body is here.
type Specifiers { base: Type, storage: Storage = :plain, tag: Text? = none, defined: CType? = none }

fn Specifiers.is_record(self) -> Bool { @tag is not none or @defined is not none }

// The specifiers so far. Their type is either `named` all at once, as a record or a typedef is, or
// spelled by `words` in any order, as `long unsigned` is.
type Gathered {
  named: Specifiers? = none,
  words: List<Token> = [],
  storage: Storage = :plain,
  is_constant: Bool = false,
}

fn Gathered.has_type(self) -> Bool { @named is not none or not @words.is_empty() }

fn Reader.specifiers(edit self) -> Specifiers {
  var so_far = Gathered {}
  while @peek().kind is :word {
    if @eat_known_word(edit so_far) or @eat_prototype_word(edit so_far) { continue }
    if so_far.has_type() { break }  // Even a typedef's name is then the name that's being declared.
    so_far.named = @known_type() else @prototype_type()
  }

  var specifiers = so_far.named else Specifiers { base: @scalar_type(so_far.words) }
  if so_far.is_constant { specifiers.base = specifiers.base.as_constant() }
  Specifiers { ..specifiers, storage: so_far.storage }
}

// Reads one word such as `const`, `static` or `long`, or returns false if none can come next.
fn Reader.eat_known_word(edit self, edit so_far: Gathered) -> Bool {
  word = @peek()
  if word.text == "const" {
    so_far.is_constant = true
  } else if so_far.storage is :plain and storage_for(word.text) is some(storage) {
    so_far.storage = storage
  } else if so_far.named is none and c_scalars.is_scalar_word(word.text) {
    so_far.words.push(word)
  } else {
    return false
  }

  @at += 1
  true
}

table storage_for(word: Str) -> Storage? {
  "typedef" => :typedef
  "static"  => :static
  "extern"  => :extern
  else      => none
}

// Reads a record, `void` or a typedef's name, or returns none if the next word begins none of
// those.
fn Reader.known_type(edit self) -> Specifiers? {
  word = @peek()
  if Kind.from_name(word.text) is some(kind) { return @record(kind) }
  base = if word.text == "void" { Type { base: :void } } else { try @scope.type_named(word) }
  @at += 1
  Specifiers { base }
}

// Reads one word that only a prototype may have, such as `volatile`, `inline` or `__int128`, or
// returns false if none can come next.
fn Reader.eat_prototype_word(edit self, edit so_far: Gathered) -> Bool {
  if @is_at_atomic_type() and not so_far.has_type() { return false }
  match @role() {
    some(:arithmetic) if so_far.named is none => so_far.words.push(@peek())
    some(:qualifier | :function_specifier) => @hold_back_qualifier(so_far)
    else => return false
  }

  @at += 1
  true
}

// Reads a type that only a prototype may return: an enum, `_Atomic(int)` or an unknown name.
fn Reader.prototype_type(edit self) -> Specifiers {
  word = @peek()
  if not c_names.is_reserved(word.text) {
    @at += 1
    return Specifiers { base: @unknown_type(word.refusal("unknown type {word.text}")) }
  }

  if word.text != "enum" and not @is_at_atomic_type() { fail @unexpected("a type") }
  base = @unknown_type(@unexpected("a type"))
  if @eat("enum") { _ = @name() } else { @skip_parameter_type() }
  Specifiers { base }
}

fn Reader.scalar_type(edit self, words: [Token]) -> Type {
  first = words.first() else fail @unexpected("a type")
  known = words.find_where(word => not c_scalars.is_scalar_word(word.text)) else words.size
  spelling = words[..known].map(word => word.text)
  spelled = c_scalars.from_words(spelling)
    else return @unknown_type(first.refusal("the type {spelling.join(" ")} isn't supported"))
  if words.get(known) is some(other) { return @unknown_type(unsupported_keyword(other, known > 0)) }

  Type { base: :scalar(spelled) }
}

// Stands in for a type that the tutor doesn't know, which only a prototype may return.
fn Reader.unknown_type(edit self, take refusal: Refusal) -> Type {
  @hold_back(refusal)
  Type { base: :void }
}

// Where a type is due, a keyword that comes from a header is like any other name from one.
fn unsupported_keyword(word: Token, follows_type: Bool) -> Refusal {
  if follows_type or c_names.is_reserved(word.text) {
    word.refusal("{word.text} isn't supported here")
  } else {
    word.refusal("unknown type {word.text}")
  }
}

// Returns the next word's role, if it's a keyword that only a prototype may have.
fn Reader.role(self) -> Role? {
  word = @tokens[@at].text
  role = try c_names.role_in_prototype(word)
  if @scope.can_be_name(word) { none } else { role }
}

fn Reader.is_at_scalar_word(self) -> Bool {
  @peek().kind is :word and (c_scalars.is_scalar_word(@peek().text) or @role() is some(:arithmetic))
}

// `_Atomic(int)` is a whole type, where `_Atomic` alone is a qualifier.
fn Reader.is_at_atomic_type(self) -> Bool {
  @tokens[@at].text == "_Atomic" and @tokens[@at + 1].text == "("
}
