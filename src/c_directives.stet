// Carries out the few `#` lines that a student's file may have, and refuses the others.
import ./c_headers { Inclusion }
import ./c_names
import ./c_tokens { Refusal, Token, refused }

// An include guard's macro may have no value. `doubted_by` is a later header that may redefine it.
type Macro { value: Token?, doubted_by: Text? = none }

// The line of the include guard's `#ifndef`, and whether its `#define` has a number.
type Guard { line: Int, has_value: Bool, is_open: Bool = true }

type Preprocessor {
  output: List<Token> = [],
  macros: Map<Text, Macro> = Map(),
  guard: Guard? = none,
}

// Returns the tokens that are left for the compiler, with a `header` token for each `#include`. The
// last one is the end of the file, or else the first thing that's refused.
pub fn preprocess(lines: [List<Token>]) -> List<Token> {
  var preprocessor = Preprocessor {}
  preprocessor.read_all(lines) catch Refusal(refusal) {
    preprocessor.output.push(refused(refusal.line, refusal.reason))
  }

  preprocessor.output
}

fn Preprocessor.read_all(edit self, lines: [List<Token>]) {
  for at, tokens in lines {
    if tokens[0].text == "#" {
      @obey(tokens, lines[at + 1..])
    } else {
      for token in tokens { @output.push(@expand(token)) }
    }
  }

  if @guard is some(guard) and guard.is_open {
    fail Refusal { line: guard.line, reason: "this #ifndef has no #endif" }
  }

  @output.push(Token { kind: :end, text: "", line: lines.last()?.last()?.line else 1 })
}

fn Preprocessor.expand(self, token: Token) -> Token {
  if token.kind is :refused { fail token.refusal(token.text) }
  macro = @macros.get(token.text) else return token
  value = macro.value else fail token.refusal("{token.text} is the include guard's name")
  if macro.doubted_by is some(header) {
    fail token.refusal("{header} may redefine {token.text}, so put its #define below the #include")
  }

  Token { ..value, line: token.line }
}

const not_a_guard = "#ifndef is only supported as an include guard"

// `later` has the lines after this one.
fn Preprocessor.obey(edit self, tokens: [Token], later: [List<Token>]) {
  line = tokens[0].line
  if tokens.first_where(token => token.kind is :refused) is some(fault)
      and tokens[1].text != "include" {
    fail Refusal { line, reason: fault.text }
  }

  match tokens[1..].map(token => token.text[..]) {
    ["pragma", "once"] => {}
    ["include", _] if tokens[2].kind is :header => @include(tokens[2])
    ["define", _, _] if tokens[3].integer() is not none => @define(tokens[2], tokens[3])
    // Only the guard's own `#define` finds a guard and no macros.
    ["define", _] if @guard is not none and @macros.is_empty() => @define(tokens[2], none)
    ["ifndef", name] if @can_be_guard(name, later.first() else []) => {
      @guard = Guard { line, has_value: later[0].size > 3 }
    }
    ["endif"] if @guard is some(guard) and guard.is_open => {
      // Otherwise this was a default for a number, which the compiler's options may override.
      if guard.has_value and not later.is_empty() {
        fail Refusal { line: guard.line, reason: not_a_guard }
      }

      @guard = Guard { ..guard, is_open: false }
    }
    ["include", ..] => fail Refusal { line, reason: "only #include <...> is supported" }
    ["define", ..] => fail Refusal { line, reason: "only #define NAME number is supported" }
    ["ifndef", ..] => fail Refusal { line, reason: not_a_guard }
    else => fail Refusal { line, reason: "this # line isn't supported" }
  }
}

fn Preprocessor.include(edit self, header: Token) {
  inclusion = Inclusion(header.text, @macros)
  for name, edit macro in @macros {
    if inclusion.may_define(name) { macro.doubted_by = header.text }
  }

  @output.push(header)
}

// A guard comes before anything that the file defines, and its name can't be defined already.
fn Preprocessor.can_be_guard(self, name: Str, next_line: [Token]) -> Bool {
  @guard is none
    and @macros.is_empty()
    and not c_names.is_reserved(name)
    and @output.all(token => {
      token.kind is :header and not Inclusion(token.text, @macros).may_define(name)
    })
    and next_line.first_items(3).map(token => token.text[..]) == ["#", "define", name]
}

fn Preprocessor.define(edit self, name: Token, take value: Token?) {
  if name.kind is not :word or c_names.is_reserved(name.text) or name.text == "defined" {
    fail name.refusal("{name.text} can't be a macro's name")
  }

  if @macros.get(name.text) is some(earlier) and earlier.value?.text != value?.text {
    fail name.refusal("{name.text} is already defined as something else")
  }

  @macros[name.text] = Macro { value }
}
