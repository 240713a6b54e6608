// Shows each token with its line, as in "int@1 a@1 | b@2". A refused token is shown as "!".
fn outline(file: [u8]) -> Text {
  lines = tokenize(file).map(tokens => {
    tokens
      .map(token => "{if token.kind is :refused { "!" } else { token.text }}@{token.line}")
      .join(" ")
  })

  lines.join(" | ")
}

test "words, numbers and symbols are tokens, and a header's name is one" {
  expect outline("int*a_1[0x2u];\n\n# include <a//b.h>")
    == "int@1 *@1 a_1@1 [@1 0x2u@1 ]@1 ;@1 | #@3 include@3 <a//b.h>@3"
}

test "a comment separates tokens, and its lines are counted" {
  expect outline("a/* b\n c */d // e /*\nf /*/ // */ g") == "a@1 d@2 | f@3 g@3"
  expect outline(concat(["a /* caf", [u8(0xe9)], " isn't \"UTF-8\" */ b"])) == "a@1 b@1"
}

test "a backslash joins lines, even in a comment or a word" {
  expect outline("a // b \\\nc\nd") == "a@1 | d@3"
  expect outline("a // b \\ \t\r\nc\r\nd") == "a@1 | d@3"
  expect outline("/* a *\\\n/ lo\\\nng b /\\\n/ c") == "long@2 b@3"
}

test "a byte-order mark is dropped, and a line may end in CR or CR LF" {
  expect outline("\u{feff}a\r\nb // c\rd") == "a@1 | b@2 | d@3"
}

test "what compilers may read in different ways is refused" {
  expect outline("a\n/* b\nc") == "a@1 | !@2"
  expect outline("a // b??/\nc") == "a@1 !@1 | c@2"
  expect outline("a$b \" ' \\ @") == "a@1 !@1 b@1 !@1 !@1 !@1 !@1"
}

fn value_of(text: Str) -> Size? { tokenize(text)[0][0].integer() }

test value_of {
  "10"                      => 10
  "010"                     => 8
  "0"                       => 0
  "0X1f"                    => 31
  "0b101"                   => 5
  "12uLL"                   => 12
  "12lU"                    => 12
  "99999999999999999999999" => Size.largest()
  "08"                      => none
  "0x"                      => none
  "1e3"                     => none
  "1lL"                     => none
  "1ulu"                    => none
  "1_000"                   => none
  "ten"                     => none
}
