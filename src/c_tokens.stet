// Splits a C file into tokens as a compiler does, and drops its comments.

// A place in a file that the tutor won't guess about.
pub data Refusal { line: Int, reason: Text }

// A fault becomes a `refused` token whose text is the reason. It's only reported once everything
// before it has been read, so that the student hears of the first one.
pub type TokenKind = word | number | symbol | header | refused | end
pub data Token { kind: TokenKind, text: Text, line: Int }

pub fn refused(line: Int, reason: Str) -> Token { Token { kind: :refused, text: reason, line } }

pub fn Token.refusal(self, reason: Str) -> Refusal { Refusal { line: @line, reason } }

const blanks = ascii_set_where(c => c is ' ' | '\t' | 0x0b | 0x0c)
const word_characters = ascii_set_where(c => c.is_letter() or c.is_digit() or c == '_')
const symbols = ascii_set("#\{}[]()<>*,;:.=+-/%&|^~!?")

// A file whose continued lines have been joined, and where each of its original lines starts.
type Source { text: List<u8>, line_starts: List<Int> }

// Returns the tokens of each line that has any. As in C, a line goes on past a line break that
// follows a backslash or is inside a comment.
pub fn tokenize(file: [u8]) -> List<List<Token>> {
  source = join_continued_lines(file.strip_prefix("\u{feff}") else file)
  var lines = List<List<Token>>(), tokens = List<Token>(), at = 0
  while at < source.text.size {
    rest = source.text[at..]
    if rest[0] == '\n' {
      if not tokens.is_empty() { lines.push(replace(edit tokens, [])) }
      at += 1
    } else if blanks.has(rest[0]) {
      at += 1
    } else if rest.starts_with("//") or rest.starts_with("/*") {
      at = source.skip_comment(at, edit tokens)
    } else {
      (kind, size) = measure_token(rest, tokens is [_, name] and name.text == "include")
      line = source.line_at(at)
      tokens.push(
        if kind is :refused {
          refused(line, "quotes and unusual characters are only allowed in comments")
        } else {
          Token { kind, text: rest[..size].utf8_lossy(), line }
        }
      )

      at += size
    }
  }

  if not tokens.is_empty() { lines.push(tokens) }
  lines
}

// gcc also ends a line at a lone CR, and allows blanks after the backslash.
fn join_continued_lines(file: [u8]) -> Source {
  var source = Source { text: [], line_starts: [] }
  for line in file.replace("\r\n", "\n").replace("\r", "\n").split('\n') {
    source.line_starts.push(source.text.size)
    if line.find_last_where(c => not blanks.has(c) and c != 0) is some(last)
        and line[last] == '\\' {
      source.text.extend(line[..last])
    } else {
      source.text.extend(line)
      source.text.push('\n')
    }
  }

  source
}

fn Source.line_at(self, at: Int) -> Int { @line_starts.partition_point(start => start <= at) }

// Returns where the comment ends.
fn Source.skip_comment(self, start: Int, edit tokens: List<Token>) -> Int {
  body = @text[start + 2..]
  size = if @text[start + 1] == '/' {
    body.find_or_end('\n')
  } else if body.find_bytes("*/") is some(close) {
    close + 2
  } else {
    tokens.push(refused(@line_at(start), "this comment never ends"))
    return @text.size
  }

  // Whether this trigraph is a backslash depends on the compiler's options.
  if body[..size].split('\n').any(line => line.trim_end().ends_with("??/")) {
    tokens.push(refused(@line_at(start), "this comment has ??/ where it may join two lines"))
  }

  start + 2 + size
}

// Returns the kind and the size of the token that the text starts with.
fn measure_token(text: [u8], follows_include: Bool) -> (TokenKind, Int) {
  first = text[0]
  if word_characters.has(first) {
    return (if first.is_digit() { :number } else { :word }, text.skip(0, word_characters))
  }

  if follows_include and first == '<' and text.cut('\n').0.find('>') is some(close) and close > 1 {
    return (:header, close + 1)
  }

  (if symbols.has(first) { :symbol } else { :refused }, 1)
}

const integer_suffixes: List<Text> = ["", "l", "L", "ll", "LL"]

// Returns the value of an integer constant, or none if the token isn't one. A value that's too
// large for a Size comes back as the largest Size, which no record has room for.
pub fn Token.integer(self) -> Size? {
  if @kind is not :number { return none }
  suffix_start = @text.bytes.find_where(c => c is 'u' | 'U' | 'l' | 'L') else @text.size
  suffix = @text[suffix_start..].replace("U", "u")
  if not integer_suffixes.has(suffix.strip_prefix("u") else suffix.trim_suffix("u")) { return none }

  digits = @text[..suffix_start].lower_ascii()
  if digits.strip_prefix("0x") is some(hex) { return hex.parse_size_clamped(16) }
  if digits.strip_prefix("0b") is some(binary) { return binary.parse_size_clamped(2) }
  digits.parse_size_clamped(if digits.starts_with("0") { 8 } else { 10 })
}
