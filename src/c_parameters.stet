// Passes over a function's parameters. Nothing that they declare is seen outside them, so they may
// have any types. But they have to be parameters, or a typo could pass for a pointer to a function.
part of c_file

// Reads a list and its parentheses, and returns it as it's written.
fn Reader.parameters(edit self) -> Text {
  max_depth 200

  start = @at
  @expect_symbol("(")
  var names = Set<Text>(), has_more = @peek().text != ")"
  while has_more {
    @skip_parameter_type()
    if @parameter_name() is some(name) {
      if names.has(name.text) { fail name.refusal("there's already a parameter {name.text}") }
      names.add(name.text)
    }

    has_more = @eat(",")
    if has_more and @peek().text == "." {
      for _ in 0..3 { @expect_symbol(".") }
      break
    }
  }

  @expect_symbol(")")
  @tokens[start..@at].map(token => token.text).join(" ")
}

fn Reader.skip_parameter_type(edit self) {
  @skip_qualifiers()
  if @peek().kind is not :word { fail @unexpected("a parameter") }
  if @eat("struct") or @eat("union") {
    _ = @tag()
  } else if @eat("enum") {
    _ = @name()
  } else if @eat("_Atomic") {
    _ = @parameters()
  } else if not @eat("void") and not @eat("bool") and not @is_at_scalar_word() {
    _ = @name()
  } else {
    while @is_at_scalar_word() {
      @at += 1
      @skip_qualifiers()
    }
  }

  @skip_qualifiers()
}

fn Reader.skip_qualifiers(edit self) {
  while @peek().text is "const" | "register" or @role() is some(:qualifier) {
    if @is_at_atomic_type() { break }
    @at += 1
  }
}

// Reads a parameter's declarator, which needn't have a name.
fn Reader.parameter_name(edit self) -> Token? {
  max_depth 200

  while @eat("*") { @skip_qualifiers() }
  var name: Token? = none
  if @peek().kind is :word {
    name = @name()
  } else if @peek().text == "(" and @tokens[@at + 1].text is "*" | "(" {
    @at += 1
    name = @parameter_name()
    @expect_symbol(")")
  }

  while @peek().text is "[" | "(" {
    if @eat("[") { @skip_parameter_length() } else { _ = @parameters() }
  }

  name
}

// A parameter's array is really a pointer, so its length may be any expression, or nothing.
fn Reader.skip_parameter_length(edit self) {
  max_depth 200

  var open_parentheses = 0
  loop {
    if @eat("[") {
      @skip_parameter_length()
    } else if @eat("(") {
      open_parentheses += 1
    } else if @eat(")") {
      open_parentheses -= 1
    } else if @peek().kind is :word | :number or @is_at_operator() {
      @at += 1
    } else if open_parentheses <= 0 or not @eat(",") {
      break
    }
  }

  @expect_symbol("]")
}

// Two of these symbols may be another way to write a bracket, a brace or `#`, as in `%:pragma`.
fn Reader.is_at_operator(self) -> Bool {
  @peek().kind is :symbol
    and "+-*/%<>=!~&|^?:.".contains(@peek().text)
    and "{@peek().text}{@tokens[@at + 1].text}" is not "<:" | ":>" | "<%" | "%>" | "%:" | "??"
}
