// Reads a declaration, and decides which refusal it gets if there's more than one to choose from.
part of c_file

// Where a declaration is. In a record, its names are added to that record's members.
type Place = top_level | record(Body)

// Reads a declaration and its `;`, and returns its specifiers and the names that it declares.
//
// A word such as `FILE` or `volatile` is fine in a prototype, but it's read before the declaration
// is known to be one. So the refusal for the first such word is held back, and then:
// - It's given if any name after that word isn't a prototype's, or if there's no name at all.
// - It's given in place of any later fault, since the student is told of the first.
// - Otherwise it's dropped at the end of the declaration, even if the `;` there is missing.
fn Reader.declaration(edit self, edit place: Place) -> (Specifiers, List<Text>) {
  found = @up_to_semicolon(edit place) catch e {
    fail @held_back else match e {
      Refusal(refusal) => refusal
      TooDeep(_) => @peek().refusal("this is nested too deeply")
    }
  }

  @held_back = none
  if not @eat(";") { fail @missing_semicolon() }
  found
}

fn Reader.up_to_semicolon(edit self, edit place: Place) -> (Specifiers, List<Text>) {
  specifiers = if place is :top_level { @specifiers() } else { @member_specifiers() }
  var names = List<Text>()
  if @is_at_end(is_whole: can_stand_alone(specifiers, place)) {
    @rule_out_prototype()
    return (specifiers, names)
  }

  while names.is_empty() or @eat(",") {
    (name, declared) = @named_type(specifiers.base)
    is_prototype = place is :top_level and c_scope.is_prototype(specifiers.storage, declared)
    if not is_prototype { @rule_out_prototype() }
    match edit place {
      :top_level => @scope.declare(name, specifiers.storage, declared)
      :record(body) => body.add(name, declared, @scope)
    }

    names.push(name.text)
  }

  if not @is_at_end(is_whole: true) { fail @unexpected("';'") }
  (specifiers, names)
}

fn Reader.member_specifiers(edit self) -> Specifiers {
  start = @peek()
  specifiers = @specifiers()
  if specifiers.storage is not :plain {
    fail start.refusal("a member can't be declared with {specifiers.storage.name}")
  }

  if @peek().text == ";" { fail start.refusal("a member needs a name") }
  specifiers
}

fn Reader.rule_out_prototype(self) {
  if @held_back is some(refusal) { fail refusal }
}

fn Reader.hold_back(edit self, take refusal: Refusal) {
  if @held_back is none { @held_back = refusal }
}

// After a record, a word such as `inline` may belong to a prototype that returns the record. If it
// doesn't, and it can begin the next declaration, then the fault is the `;` before it.
fn Reader.hold_back_qualifier(edit self, before: Gathered) {
  if @held_back is not none { return }  // Looking ahead from every word of many would be slow.
  @held_back = if before.named?.is_record() == true and @is_at_declaration() {
    @missing_semicolon()
  } else {
    unsupported_keyword(@peek(), before.has_type())
  }
}

// A declaration ends at its `;`. One that's whole also ends where the next begins, and its `;` is
// then missing.
fn Reader.is_at_end(self, is_whole: Bool) -> Bool {
  @peek().text == ";" or (is_whole and @is_at_declaration())
}

// Returns whether the specifiers could be meant as a whole declaration, with no name after them.
fn can_stand_alone(specifiers: Specifiers, place: Place) -> Bool {
  match place {
    :top_level => specifiers.is_record()
    :record(_) => specifiers.defined is not none
  }
}

// Returns whether the next word is a keyword that begins a declaration that the tutor supports.
fn Reader.is_at_declaration(self) -> Bool {
  token = @peek()
  match (token.text[..], @role()) {
    _ if token.kind is not :word or @scope.can_be_name(token.text) => false
    ("struct" | "union" | "void" | "bool" | "const", _) | (_, some(:function_specifier)) => true
    ("enum", _) | (_, some(_)) => @looks_like_prototype()
    (word, _) => c_scalars.is_scalar_word(word) or storage_for(word) is not none
  }
}

// A prototype has a type and a name and then a `(`, apart from any stars and qualifiers.
fn Reader.looks_like_prototype(self) -> Bool {
  var words = 0
  for token in @tokens[@at..] {
    if token.text is "*" | "const" or c_names.role_in_prototype(token.text) is some(:qualifier) {
      continue
    }

    if token.kind is not :word { return token.text == "(" and words >= 2 }
    words += 1
  }

  panic("the last token isn't a word")
}

fn Reader.missing_semicolon(self) -> Refusal {
  @peek().refusal("expected ';', not '{@peek().text}'")
}
